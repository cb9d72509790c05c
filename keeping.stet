// What a list of kept words has to be, for a dictionary to have them all.

part of sketch

pub spec fn Sketch.keeps(self, name: Str) -> Bool {
  any word in @kept { word.meaning == name }
}

pub spec fn Sketch.keeps_as(self, name: Str, form: Str) -> Bool {
  any word in @kept { word.meaning == name and unicode.nfc(word.form) == form }
}

spec fn Sketch.can_keep_its_words(self, options: Options) -> Bool {
  (every word in @kept {
    @lists(word.meaning) and is_usable(unicode.nfc(word.form), options)
  })
    and (every i in 0..@kept.size {
      every j in 0..i { @kept[i].meaning != @kept[j].meaning }
    })
    and (every link in @links {
      every form: Text {
        not (link.kind is :confusable_with
          and @keeps_as(link.from, form)
          and @keeps_as(link.to, form))
      }
    })
    and every form: Text { @is_one_word(form) }
}

spec fn is_usable(form: Str, options: Options) -> Bool {
  not form.is_empty()
    and not spelling.begins_blank(form)
    and not spelling.ends_blank(form)
    and unicode.grapheme_count(form) <= options.max_length
}

// Extension links among the meanings that are kept with this form lead from any two to one.
spec fn Sketch.is_one_word(self, form: Str) -> Bool {
  every a: Text {
    every b: Text {
      if @keeps_as(a, form) and @keeps_as(b, form) {
        any end: Text {
          @keeps_as(end, form) and @leads(form, a, end) and @leads(form, b, end)
        }
      }
    }
  }
}

// Whether a chain of those links, which may be empty, leads from one meaning to another. That's so
// if the first is in every set that has the second and that no such link leads into.
spec fn Sketch.leads(self, form: Str, from: Str, to: Str) -> Bool {
  opaque

  every names: Set<Text> {
    if names.has(to) and @has_every_sharer(form, names) { names.has(from) }
  }
}

spec fn Sketch.has_every_sharer(self, form: Str, names: Set<Text>) -> Bool {
  every from: Text {
    every to: Text {
      if @may_share(form, from, to) and names.has(to) { names.has(from) }
    }
  }
}

spec fn Sketch.may_share(self, form: Str, from: Str, to: Str) -> Bool {
  @keeps_as(from, form) and @keeps_as(to, form) and any link in @links {
    link.kind is :extension_of and link.from == from and link.to == to
  }
}

fn Sketch.check_kept(self, names: Set<Text>, options: Options) fails Problem {
  proved require every name: Text { names.has(name) == @lists(name) }
  claim succeeds == @can_keep_its_words(options)

  var forms = Map<Text, Text>()
  for word in @kept {
    form = spelling.normal(word.form)
    if not names.has(word.meaning) { fail :unknown_kept_meaning(word.meaning) }
    if forms.has(word.meaning) { fail :kept_twice(word.meaning) }
    if form.is_empty() { fail :kept_form_empty(word.meaning) }
    if spelling.begins_blank(form) { fail :kept_form_begins_blank(word.meaning) }
    if spelling.ends_blank(form) { fail :kept_form_ends_blank(word.meaning) }
    if spelling.length(form) > options.max_length { fail :kept_form_too_long(word.meaning) }
    forms[word.meaning] = form
  }

  var sharers = Map<Text, List<Text>>()
  for link in @links {
    form = forms.get(link.from) else continue
    if forms.get(link.to) != form { continue }
    if link.kind is :confusable_with { fail :kept_alike_but_confusable(link.from, link.to) }
    if link.kind is :extension_of { sharers.get_or_insert(link.to, []).push(link.from) }
  }

  for _, alike in forms.keys().group_by(name => forms[name]) {
    if strangers(alike, sharers) is some((a, b)) { fail :kept_alike_but_unrelated(a, b) }
  }
}

// Returns two of the meanings that have one form, if their links don't lead from both to one.
fn strangers(alike: [Text], sharers: Map<Text, List<Text>>) -> (Text, Text)? {
  // The last one that leads to no earlier one only leads to meanings that lead back to it.
  var end = copy try alike.first(), seen = Set<Text>()
  for name in alike {
    if seen.has(name) { continue }
    end = name
    add_with_sharers(edit seen, name, sharers)
  }

  var reached = Set<Text>()
  add_with_sharers(edit reached, end, sharers)
  (try alike.first_where(name => not reached.has(name)), end)
}

// Adds a meaning, and all that lead to it.
fn add_with_sharers(edit names: Set<Text>, meaning: Str, sharers: Map<Text, List<Text>>) {
  var pending: List<Text> = [meaning]
  while pending.pop() is some(name) {
    // A Set can only hold so many keys.
    decreases ((1 << 56) - names.size, pending.size)

    if names.add(name) { pending.extend(sharers.get(name) else []) }
  }
}
