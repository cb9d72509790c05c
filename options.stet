pub type Length = Int where it >= 1

pub data Options {
  // The most letters that a word may have. A root that has more is never used.
  max_length: Length = 10,
}
