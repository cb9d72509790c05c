// How forms are written and measured.

import unicode

// Forms are kept in NFC, so that two which look the same are the same text.
pub fn normal(form: Str) -> Text { unicode.nfc(form) }

// Counts letters as a reader does, so a letter with its accents is one.
pub fn length(form: Str) -> Int { unicode.grapheme_count(form) }

// The result is normalized again, since a part may begin with an accent, as a tone suffix does.
pub fn join(parts: [Text]) -> Text { normal(parts.join("")) }
