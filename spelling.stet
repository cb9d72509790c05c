// How forms are written and measured.

import unicode

// Forms are kept in NFC, so that two which look the same are the same text.
pub fn normal(form: Str) -> Text { unicode.nfc(form) }

// Counts letters as a reader does, so a letter with its accents is one.
pub fn length(form: Str) -> Int { unicode.grapheme_count(form) }

pub fn begins_blank(form: Str) -> Bool {
  unicode.graphemes(form).first() is some(letter) and is_blank(letter)
}

pub fn ends_blank(form: Str) -> Bool {
  unicode.graphemes(form).last() is some(letter) and is_blank(letter)
}

fn is_blank(letter: Str) -> Bool {
  letter.char_list().all(char => char.is_space() or unicode.is_default_ignorable(char))
}

// The result is normalized again, since a part may begin with an accent, as a tone suffix does.
pub fn join(parts: [Text]) -> Text { normal(parts.join("")) }

// Cuts a form back to just after an earlier vowel, so "tokoro" gives "toko" and "selun" gives
// "selu". Cutting there never splits a pair such as "sh", or runs two stems' consonants together.
// A form with no known vowel loses one letter. Any blank letters that would be left at the end go
// too. Returns none if there's nothing more to cut.
pub fn clip(form: Str, vowels: Str) -> Text? {
  claim if result is some(clipped) { clipped.size < form.size }

  letters = unicode.graphemes(form).list()
  if letters.size <= 1 { return none }

  known = Vowels(vowels)
  is_vowel = letters.map(letter => known.has(letter))
  cut_after = if is_vowel.has(true) {
    try is_vowel[..letters.size - 1].find_last_where(it_is => it_is)
  } else {
    letters.size - 2
  }

  last_kept = try letters[..cut_after + 1].find_last_where(letter => not is_blank(letter))
  dropped = letters[last_kept + 1..]
  prove dropped.size > 0 and dropped[0].size > 0
  form.first_bytes(form.size - dropped.join("").size)
}

// The caller's vowels, taken apart as the letters that they're compared with are.
type Vowels { chars: List<Char>, signs: List<List<Char>> }

// The signs are picked out as they're written. Normalizing the list first would merge two that
// stand together, or find one inside a listed letter.
fn Vowels.new(listed: Str) -> Vowels {
  signs = listed.char_list().filter(char => is_vowel_sign(char))
  Vowels { chars: base_chars(listed), signs: signs.map(sign => base_chars("{sign}")) }
}

// Whether a letter is a listed one, whatever its case or accents, or carries a listed sign.
fn Vowels.has(self, letter: Str) -> Bool {
  parts = base_chars(letter)
  (parts.first() is some(base) and @chars.has(base))
    or @signs.any(sign => sign.all(char => parts.has(char)))
}

// The first and last code point of each range.
const alphabetic: List<Int> = unicode.property_ranges("Alphabetic") else panic("it's a property")

// A vowel sign clings to the letter before it, as an accent does, but Unicode calls it alphabetic.
fn is_vowel_sign(char: Char) -> Bool {
  length("a{char}") == 1
    and alphabetic.chunks(2).any(range => range is [first, last] and first <= Int(char) <= last)
}

// Puts each letter's accents after it, so that its first character is the same for "a" and "Á".
fn base_chars(text: Str) -> List<Char> { unicode.nfd(unicode.lower(text)).char_list() }
