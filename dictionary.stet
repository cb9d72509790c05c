// What a caller gets back.

import unicode
import ./entry { Entry, Unreachable }
import ./memory
import ./sketch { Word }
import ./spelling

pub type Dictionary {
  // By meaning, in the order that they were coined, so each comes after those it was made from.
  // The kept words are first.
  pub readonly entries: Map<Text, Entry>,
  // The meanings that have no word, in the sketch's order.
  pub readonly unreachable: Map<Text, Unreachable>,
  // The roots that aren't banned and whose form no word has, shortest first.
  pub readonly unused_roots: List<Text>,
}

pub Dictionary is Equal

// A root, and the meanings whose words come from it, nearest first. The first member is the one
// that the root was coined for.
pub data Family { root: Text, members: List<Text> }

internal fn Dictionary.new(
  take entries: Map<Text, Entry>,
  take unreachable: Map<Text, Unreachable>,
  take unused_roots: List<Text>,
) -> Dictionary {
  Dictionary { entries, unreachable, unused_roots }
}

// Returns a meaning's word, if it has one.
pub fn Dictionary.form(self, meaning: Str) -> Str? { (try @entries.get(meaning)).form }

// Returns each meaning that has a word, with its form, as a list that a sketch can keep.
pub fn Dictionary.words(self) -> List<Word> {
  @entries.map((meaning, entry) => Word(meaning, entry.form))
}

// Returns all that a word means, oldest first. It looks through the whole dictionary.
pub fn Dictionary.meanings_of(self, form: Str) -> List<Text> {
  wanted = spelling.normal(form)
  @entries.filter_map((meaning, entry) => if entry.form == wanted { some(meaning) } else { none })
}

// Returns a family for each root that's in use. A compound is in the families of both its parts.
pub fn Dictionary.families(self) -> List<Family> {
  var children = Map<Text, List<Text>>()
  for meaning, entry in @entries {
    for source in entry.sources() { children.get_or_insert(source, []).push(meaning) }
  }

  var families = List<Family>()
  for meaning, entry in @entries {
    if entry.origin is not :root(_) { continue }
    members = walk([copy meaning], name => children.get(name) else [])
    families.push(Family { root: entry.form, members })
  }

  families
}

// Returns the meanings that a meaning's word comes from, nearest first and back to the roots, or
// none if it has no word.
pub fn Dictionary.ancestors(self, meaning: Str) -> List<Text>? {
  walk((try @entries.get(meaning)).sources(), name => @sources_of(name))
}

fn Dictionary.sources_of(self, source: Str) -> List<Text> {
  (@entries.get(source) else panic("a word's sources have words")).sources()
}

// Returns the starts and all that they lead to, nearest first. It's here because the graph
// package's search isn't proved to end.
fn walk(starts: [Text], next: fn(Str) -> List<Text>) -> List<Text> {
  var found = Set.of(starts), done = 0
  while done < found.size {
    decreases memory.max_size - done

    found.extend(next(found.key_at(done)))
    done += 1
  }

  found.keys()
}

// A table with a line for each meaning: its word, the literal gloss and how it came about.
pub Dictionary is Shown {
  fn text(self) -> Text {
    var rows = List<List<Text>>()
    for meaning, entry in @entries {
      rows.push([meaning, entry.form, "'{entry.gloss}'", entry.history()])
    }

    for meaning, reason in @unreachable { rows.push([meaning, "-", "-", "unreachable: {reason}"]) }
    unicode.format_table(rows, [])
  }
}
