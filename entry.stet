// What a dictionary says about one meaning.

pub data Entry {
  form: Text,
  // What the word literally says. For a root, that's the meaning that it was coined for.
  gloss: Text,
  origin: Origin,
}

pub type Origin = root(RootReason)

// Why a meaning called for a root of its own.
pub type RootReason =
  | basic
  | no_sources  // Its links offer nothing to make a word from.

// Why a meaning has no word.
pub type Unreachable =
  | not_connected             // No chain of links joins it to a basic meaning.
  | out_of_roots(RootReason)  // It called for a root, and none was left.

pub fn Entry.root(meaning: Str, form: Str, take reason: RootReason) -> Entry {
  Entry { form, gloss: meaning, origin: :root(reason) }
}
