pub type Length = Int where it >= 1

// Whether "tear" is "eye-water" or "water-eye".
pub type CompoundOrder = head_last | head_first

pub data Options {
  // The most letters that a word may have. A root that has more is never used.
  max_length: Length = 10,
  compound_order: CompoundOrder = :head_last,
}
