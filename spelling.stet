// How forms are written and measured.

import unicode

// Forms are kept in NFC, so that two which look the same are the same text.
pub fn normal(form: Str) -> Text { unicode.nfc(form) }

// Counts letters as a reader does, so a letter with its accents is one.
pub fn length(form: Str) -> Int { unicode.grapheme_count(form) }

pub fn begins_blank(form: Str) -> Bool {
  unicode.graphemes(form).first() is some(letter) and is_blank(letter)
}

pub fn ends_blank(form: Str) -> Bool {
  unicode.graphemes(form).last() is some(letter) and is_blank(letter)
}

// Whether a letter is blank, or a text has only such letters. The empty text is blank too.
pub fn is_blank(text: Str) -> Bool {
  text.char_list().all(char => char.is_space() or unicode.is_default_ignorable(char))
}

// One of the parts that a word is spelled from, which is an affix or else a stem.
pub data Part { form: Text, gloss: Text, is_affix: Bool = false }

// The result is normalized again, since a part may begin with an accent, as a tone suffix does.
pub fn join(parts: [Text]) -> Text { normal(parts.join("")) }

// The most letters that two forms can lose by being joined. The second may begin with an accent,
// and that may be a virama or a joiner, which ties the next letter on as well.
pub const most_fused = 2
