// The limits of memory, as the proofs need them.

// No list or Set is larger. So a loop that adds a key to a Set on each turn has to end, which
// `decreases memory.max_size - keys.size` shows without counting the keys that it could add.
pub const max_size = Size.largest()

// For a sum that can only overflow if it counts more than any machine could hold.
pub fn exceeded() -> never { panic("there's more than can fit in memory") }
