// Shortens a word by cutting its stems, one cut at a time.

import unicode
import ./spelling { Part, most_fused }

// A word, as far as it's been clipped. Its affixes are always kept whole.
pub type Clipping {
  prefix: Str,
  stems: List<Stem>,
  suffix: Str,
  affix_letters: Int,
  vowels: Vowels,
}

// It's split into letters once, however often it's cut.
data Stem { letters: List<Str>, first_vowel: Int? }

// The parts come in the order that they're written, so an affix is the first or the last.
pub fn Clipping.new(parts: [Part], listed_vowels: Str) -> Clipping {
  vowels = Vowels(listed_vowels)
  var stems = List<Stem>()
  for part in parts {
    if part.is_affix { continue }
    letters = unicode.graphemes(part.form).list()
    stems.push(Stem { first_vowel: letters.find_where(letter => vowels.has(letter)), letters })
  }

  prefix: Str = if parts is [first, ..] and first.is_affix { first.form } else { "" }
  suffix: Str = if parts is [.., last] and last.is_affix { last.form } else { "" }
  affix_letters = spelling.length(prefix) + spelling.length(suffix)
  Clipping { prefix, stems, suffix, affix_letters, vowels }
}

// The letters that are left in the stems. Each cut leaves fewer.
pub fn Clipping.stem_letters(self) -> i128 { @stems.sum(stem => i128(stem.letters.size)) }

// The letters of all the parts, each counted by itself. The word has no more than that.
fn Clipping.letters(self) -> i128 { @stem_letters() + @affix_letters }

fn Clipping.form(self) -> Text {
  var whole = copy @prefix
  for stem in @stems { whole += stem.letters.join("") }
  spelling.normal(whole + @suffix)
}

// The next form that may have no more than this many letters. Those that are sure to have more
// aren't spelled out, since a long word passes through hundreds.
pub fn Clipping.next_within(edit self, length: Int) -> Text? {
  claim if result is not none { @stem_letters() < (old self).stem_letters() }

  while @clip_longest_stem() {
    decreases @stem_letters()

    if @letters() - most_fused <= length { return @form() }
  }

  none
}

// Whether some later cut gives this form. Clipping goes on past one that fits, if that's taken.
pub fn Clipping.passes_through(take self, form: Str) -> Bool {
  length = spelling.length(form)
  while @next_within(length) is some(clipped) {
    decreases @stem_letters()

    if clipped == form { return true }
    if @letters() < length { break }
  }

  false
}

// Returns false if no stem can be cut any further.
fn Clipping.clip_longest_stem(edit self) -> Bool {
  claim if result { @stem_letters() < (old self).stem_letters() }

  for at in List.filled_by(@stems.size, at => at).sorted_by(at => -@stems[at].letters.size) {
    if @next_cut(@stems[at]) is some(kept) {
      @stems[at].letters.truncate(kept)
      return true
    }
  }

  false
}

// How many letters a stem keeps when it's cut back to just after an earlier vowel, so that "tokoro"
// gives "toko" and "selun" gives "selu". Cutting there never splits a pair such as "sh", or runs
// two stems' consonants together. A stem with no known vowel loses one letter. Any blank letters
// that would be left at the end go too. Returns none if there's nothing more to cut.
fn Clipping.next_cut(self, stem: Stem) -> Int? {
  claim if result is some(kept) { 0 < kept < stem.letters.size }

  last = stem.letters.size - 1
  if last <= 0 or stem.first_vowel == last { return none }

  cut_after = if stem.first_vowel is some(at) and at < last {
    try stem.letters[..last].find_last_where(letter => @vowels.has(letter))
  } else {
    last - 1
  }

  last_kept =
    try stem.letters[..cut_after + 1].find_last_where(letter => not spelling.is_blank(letter))
  last_kept + 1
}

// The caller's vowels, taken apart as the letters that they're compared with are.
type Vowels { chars: List<Char>, signs: List<List<Char>> }

// The signs are picked out as they're written. Normalizing the list first would merge two that
// stand together, or find one inside a listed letter.
fn Vowels.new(listed: Str) -> Vowels {
  signs = listed.char_list().filter(char => is_vowel_sign(char))
  Vowels { chars: base_chars(listed), signs: signs.map(sign => base_chars("{sign}")) }
}

// Whether a letter is a listed one, whatever its case or accents, or carries a listed sign.
fn Vowels.has(self, letter: Str) -> Bool {
  parts = base_chars(letter)
  (parts.first() is some(base) and @chars.has(base))
    or @signs.any(sign => sign.all(char => parts.has(char)))
}

// The first and last code point of each range.
const alphabetic: List<Int> = unicode.property_ranges("Alphabetic") else panic("it's a property")

// A vowel sign clings to the letter before it, as an accent does, but Unicode calls it alphabetic.
fn is_vowel_sign(char: Char) -> Bool {
  spelling.length("a{char}") == 1
    and alphabetic.chunks(2).any(range => range is [first, last] and first <= Int(char) <= last)
}

// Puts each letter's accents after it, so that its first character is the same for "a" and "Á".
fn base_chars(text: Str) -> List<Char> { unicode.nfd(unicode.lower(text)).char_list() }
