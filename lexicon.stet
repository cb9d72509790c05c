// The words that have been coined so far.

import ./entry { Entry }

pub type Lexicon {
  // By meaning, in the order that they were coined.
  pub readonly entries: Map<Text, Entry> = Map(),
  // The meaning that each form was coined for.
  first_meanings: Map<Text, Text> = Map(),
}

pub fn Lexicon.new() -> Lexicon { Lexicon {} }

pub fn Lexicon.has_form(self, form: Str) -> Bool { @first_meanings.has(form) }

pub fn Lexicon.add(edit self, meaning: Str, take entry: Entry) {
  if not @has_form(entry.form) { @first_meanings[entry.form] = meaning }
  @entries[meaning] = entry
}
