// The words that have been coined so far, and the rules for adding another.

import ./entry { Entry, Obstacle }
import ./sketch { Link }
import ./spelling

pub type Lexicon {
  // By meaning, in the order that they were coined.
  pub readonly entries: Map<Text, Entry> = Map(),
  // The meaning that each form was coined for.
  first_meanings: Map<Text, Text> = Map(),
  // For each meaning, those that it's confusable with.
  rivals: Map<Text, List<Text>>,
  max_length: Int,
}

pub fn Lexicon.new(links: [Link], max_length: Int) -> Lexicon {
  var rivals = Map<Text, List<Text>>()
  for link in links {
    if link.kind is not :confusable_with { continue }
    rivals.get_or_insert(link.from, []).push(link.to)
    rivals.get_or_insert(link.to, []).push(link.from)
  }

  Lexicon { rivals, max_length }
}

pub fn Lexicon.has_form(self, form: Str) -> Bool { @first_meanings.has(form) }

pub fn Lexicon.first_meaning(self, form: Str) -> Str? { try @first_meanings.get(form) }

// Returns what stands in the way of giving this entry to a meaning, if anything does.
pub fn Lexicon.obstacle(self, meaning: Str, entry: Entry) -> Obstacle? {
  if spelling.length(entry.form) > @max_length { return :too_long(entry.form) }
  if @rival_with_form(meaning, entry.form) is some(rival) { return :confusable_with(rival) }
  if entry.origin is :built(:shared(_)) { return none }
  :form_taken(try @first_meaning(entry.form))
}

fn Lexicon.rival_with_form(self, meaning: Str, form: Str) -> Text? {
  for rival in try @rivals.get(meaning) {
    if @entries.get(rival) is some(entry) and entry.form == form { return rival }
  }

  none
}

pub fn Lexicon.add(edit self, meaning: Str, take entry: Entry) {
  require not @entries.has(meaning), @obstacle(meaning, entry) is none

  if not @has_form(entry.form) { @first_meanings[entry.form] = meaning }
  @entries[meaning] = entry
}
