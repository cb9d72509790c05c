// For a sum that can only overflow if it counts more than any machine could hold.
pub fn exceeded() -> never { panic("there's more than can fit in memory") }
