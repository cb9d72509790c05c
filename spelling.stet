// How forms are written and measured.

import unicode

// Forms are kept in NFC, so that two which look the same are the same text.
pub fn normal(form: Str) -> Text { unicode.nfc(form) }

// Counts letters as a reader does, so a letter with its accents is one.
pub fn length(form: Str) -> Int { unicode.grapheme_count(form) }

pub fn begins_blank(form: Str) -> Bool {
  unicode.graphemes(form).first() is some(letter) and is_blank(letter)
}

pub fn ends_blank(form: Str) -> Bool {
  unicode.graphemes(form).last() is some(letter) and is_blank(letter)
}

fn is_blank(letter: Str) -> Bool {
  letter.char_list().all(char => char.is_space() or unicode.is_default_ignorable(char))
}

// The result is normalized again, since a part may begin with an accent, as a tone suffix does.
pub fn join(parts: [Text]) -> Text { normal(parts.join("")) }

// Cuts a form back to just after an earlier vowel, so "tokoro" gives "toko" and "selun" gives
// "selu". Cutting there never splits a pair such as "sh", or runs two stems' consonants together.
// A form with no known vowel loses one letter. Any blank letters that would be left at the end go
// too. Returns none if there's nothing more to cut.
pub fn clip(form: Str, vowels: Str) -> Text? {
  claim if result is some(clipped) { clipped.size < form.size }

  letters = unicode.graphemes(form).list()
  if letters.size <= 1 { return none }

  known = base_chars(vowels)
  is_vowel = letters.map(letter => base_chars(letter).first() is some(base) and known.has(base))
  cut_after = if is_vowel.has(true) {
    try is_vowel[..letters.size - 1].find_last_where(it_is => it_is)
  } else {
    letters.size - 2
  }

  last_kept = try letters[..cut_after + 1].find_last_where(letter => not is_blank(letter))
  dropped = letters[last_kept + 1..]
  prove dropped.size > 0 and dropped[0].size > 0
  form.first_bytes(form.size - dropped.join("").size)
}

// Puts each letter's accents after it, so that its first character is the same for "a" and "Á".
fn base_chars(text: Str) -> List<Char> { unicode.nfd(unicode.lower(text)).char_list() }
