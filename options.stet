pub type Length = Int where it >= 1

// Whether "tear" is "eye-water" or "water-eye".
pub type CompoundOrder = head_last | head_first

// What to do about a word that would be over the length limit.
pub type Remedy = shorten | replace

pub data Options {
  // The most letters that a word may have. A root that has more is never used.
  max_length: Length = 10,
  // The remedy to try first. If it can't be done, or no root can be spared, the other is tried.
  remedy: Remedy = :shorten,
  // A stem is shortened by cutting it just after one of these, whatever its case or accents, or
  // after a letter that carries one of these as a vowel sign.
  vowels: Text = "aeiouæøœɶɑɐɒɛɘəɚɜɝɞɪɨʏɔɵɤʊʉɯʌ",
  // A meaning that's at least this frequent gets a spare root, if that makes its word shorter. With
  // none, that goes for the meanings that are more frequent than the average.
  common_frequency: Int? = none,
  compound_order: CompoundOrder = :head_last,
}
