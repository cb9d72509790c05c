// How forms are written and measured.

import unicode

// Forms are kept in NFC, so that two which look the same are the same text.
pub fn normal(form: Str) -> Text { unicode.nfc(form) }

// Counts letters as a reader does, so a letter with its accents is one.
pub fn length(form: Str) -> Int { unicode.grapheme_count(form) }

pub fn begins_blank(form: Str) -> Bool {
  unicode.graphemes(form).first() is some(letter) and is_blank(letter)
}

pub fn ends_blank(form: Str) -> Bool {
  unicode.graphemes(form).last() is some(letter) and is_blank(letter)
}

// Whether a letter is blank, or a text has only such letters. The empty text is blank too.
pub fn is_blank(text: Str) -> Bool {
  text.char_list().all(char => char.is_space() or unicode.is_default_ignorable(char))
}

// The result is normalized again, since a part may begin with an accent, as a tone suffix does.
pub fn join(parts: [Text]) -> Text { normal(parts.join("")) }

// The most letters that two forms can lose by being joined. The second may begin with an accent,
// and that may be a virama or a joiner, which ties the next letter on as well.
pub const most_fused = 2

// A form that's being clipped. It's split into letters once, however often it's cut.
pub type Stem { pub readonly letters: List<Str>, first_vowel: Int? }

pub fn Stem.new(form: Str, vowels: Vowels) -> Stem {
  letters = unicode.graphemes(form).list()
  Stem { first_vowel: letters.find_where(letter => vowels.has(letter)), letters }
}

pub fn Stem.form(self) -> Text { @letters.join("") }

// Cuts a form back to just after an earlier vowel, so "tokoro" gives "toko" and "selun" gives
// "selu". Cutting there never splits a pair such as "sh", or runs two stems' consonants together.
// A form with no known vowel loses one letter. Any blank letters that would be left at the end go
// too. Returns false if there's nothing more to cut.
pub fn Stem.clip(edit self, vowels: Vowels) -> Bool {
  claim if result { @letters.size < old @letters.size } else { @letters.size == old @letters.size }

  last = @letters.size - 1
  if last <= 0 or @first_vowel == last { return false }

  cut_after = if @first_vowel is some(at) and at < last {
    @letters[..last].find_last_where(letter => vowels.has(letter)) else return false
  } else {
    last - 1
  }

  last_kept =
    @letters[..cut_after + 1].find_last_where(letter => not is_blank(letter)) else return false
  @letters.truncate(last_kept + 1)
  true
}

// The caller's vowels, taken apart as the letters that they're compared with are.
pub type Vowels { chars: List<Char>, signs: List<List<Char>> }

// The signs are picked out as they're written. Normalizing the list first would merge two that
// stand together, or find one inside a listed letter.
pub fn Vowels.new(listed: Str) -> Vowels {
  signs = listed.char_list().filter(char => is_vowel_sign(char))
  Vowels { chars: base_chars(listed), signs: signs.map(sign => base_chars("{sign}")) }
}

// Whether a letter is a listed one, whatever its case or accents, or carries a listed sign.
fn Vowels.has(self, letter: Str) -> Bool {
  parts = base_chars(letter)
  (parts.first() is some(base) and @chars.has(base))
    or @signs.any(sign => sign.all(char => parts.has(char)))
}

// The first and last code point of each range.
const alphabetic: List<Int> = unicode.property_ranges("Alphabetic") else panic("it's a property")

// A vowel sign clings to the letter before it, as an accent does, but Unicode calls it alphabetic.
fn is_vowel_sign(char: Char) -> Bool {
  length("a{char}") == 1
    and alphabetic.chunks(2).any(range => range is [first, last] and first <= Int(char) <= last)
}

// Puts each letter's accents after it, so that its first character is the same for "a" and "Á".
fn base_chars(text: Str) -> List<Char> { unicode.nfd(unicode.lower(text)).char_list() }
