// What a caller gets back.

import ./entry { Entry, Unreachable }

pub type Dictionary {
  // By meaning, in the order that they were coined.
  pub readonly entries: Map<Text, Entry>,
  // The meanings that have no word, in the sketch's order.
  pub readonly unreachable: Map<Text, Unreachable>,
  // The roots whose form no word has, shortest first.
  pub readonly unused_roots: List<Text>,
}

pub Dictionary is Equal

internal fn Dictionary.new(
  take entries: Map<Text, Entry>,
  take unreachable: Map<Text, Unreachable>,
  take unused_roots: List<Text>,
) -> Dictionary {
  Dictionary { entries, unreachable, unused_roots }
}

// Returns a meaning's word, if it has one.
pub fn Dictionary.form(self, meaning: Str) -> Str? { (try @entries.get(meaning)).form }
