// Why what an entry says stays true as later ones are added.

part of record

// Whether `after` is `before` with one more entry at its end.
spec fn adds_one(before: Map<Text, Entry>, after: Map<Text, Entry>, added: Str) -> Bool {
  not before.has(added) and after.position(added) == before.size and every other: Text {
    other == added
      or (after.get(other) == before.get(other) and after.position(other) == before.position(other))
  }
}

pub proof fn adding_keeps_truth(
  sketch: Sketch,
  options: Options,
  before: Map<Text, Entry>,
  after: Map<Text, Entry>,
  added: Str,
) {
  require adds_one(before, after, added)
  claim every name, entry in after {
    has_sources = match entry.origin {
      :built(recipe) => recipe.is_ready(source => before.has(source))
      :root(_) => true
    }

    if has_sources and is_accurate(sketch, options, before, name, entry) {
      is_accurate(sketch, options, after, name, entry)
    }
  } by {
    adding_keeps_forms(sketch, options, before, after, added, name)
  }
}

proof fn adding_keeps_forms(
  sketch: Sketch,
  options: Options,
  before: Map<Text, Entry>,
  after: Map<Text, Entry>,
  added: Str,
  name: Str,
) {
  require adds_one(before, after, added), after.has(name)
  claim every form: Text {
    could_be(sketch, options, after, name, form) == could_be(sketch, options, before, name, form)
  }

  place = before.position(name) else before.size

  // The same recipes are open to the meaning, so they give the same forms.
  prove every recipe: Recipe {
    uses_first(after, place, recipe) == uses_first(before, place, recipe)
  }
}
