// What a list of kept words has to be, for a dictionary to have them all.

part of sketch

pub spec fn Sketch.keeps(self, name: Str) -> Bool {
  any word in @kept { word.meaning == name }
}

pub spec fn Sketch.keeps_as(self, name: Str, form: Str) -> Bool {
  any word in @kept { word.meaning == name and unicode.nfc_spec(word.form) == form }
}

spec fn Sketch.are_kept_alike(self, a: Str, b: Str) -> Bool {
  any one in @kept {
    any other in @kept {
      one.meaning == a
        and other.meaning == b
        and unicode.nfc_spec(one.form) == unicode.nfc_spec(other.form)
    }
  }
}

pub spec fn Sketch.can_keep_each_word(self, options: Options) -> Bool {
  opaque

  (every word in @kept {
    form = unicode.nfc(word.form)
    @lists(word.meaning) and is_usable(form, options) and not @bans(form)
  })
    and every i in 0..@kept.size {
      every j in 0..i { @kept[i].meaning != @kept[j].meaning }
    }
}

spec fn is_usable(form: Str, options: Options) -> Bool {
  not form.is_empty()
    and not spelling.begins_blank(form)
    and not spelling.ends_blank(form)
    and unicode.grapheme_count(form) <= options.max_length
}

// Two meanings that are kept with one form aren't confusable, and lead to one meaning.
spec fn Sketch.can_share_its_forms(self) -> Bool {
  opaque

  (every link in @links {
    link.kind is not :confusable_with or not @are_kept_alike(link.from, link.to)
  })
    and every a: Text {
      every b: Text {
        if @are_kept_alike(a, b) { @lead_to_one(a, b) }
      }
    }
}

spec fn Sketch.lead_to_one(self, a: Str, b: Str) -> Bool {
  opaque

  any end: Text {
    @are_kept_alike(a, end) and @leads(a, end) and @leads(b, end)
  }
}

// Whether a chain of extension links among the meanings that are kept with one form leads from one
// to another, or they're the same. That's so if the first is in every set that has the second and
// that no such link leads into.
spec fn Sketch.leads(self, from: Str, to: Str) -> Bool {
  opaque

  every names: Set<Text> {
    if names.has(to) and @has_every_sharer(names) { names.has(from) }
  }
}

spec fn Sketch.has_every_sharer(self, names: Set<Text>) -> Bool {
  every link in @links {
    if link.kind is :extension_of and @are_kept_alike(link.from, link.to) and names.has(link.to) {
      names.has(link.from)
    }
  }
}

// Returns each kept meaning's form, in NFC.
fn Sketch.kept_forms(self, names: Set<Text>, options: Options) -> Map<Text, Text> fails Problem {
  proved require every name: Text { names.has(name) == @lists(name) }
  claim succeeds == @can_keep_each_word(options)
  claim if succeeds { @has_kept_forms(result) }

  banned = @banned_forms()
  var forms = Map<Text, Text>()
  for at, word in @kept {
    invariant every name: Text {
      forms.has(name) == any i in 0..at { @kept[i].meaning == name }
    }

    form = spelling.normal(word.form)
    if not names.has(word.meaning) { fail :unknown_kept_meaning(word.meaning) }
    if forms.has(word.meaning) { fail :kept_twice(word.meaning) }
    if form.is_empty() { fail :kept_form_empty(word.meaning) }
    if spelling.begins_blank(form) { fail :kept_form_begins_blank(word.meaning) }
    if spelling.ends_blank(form) { fail :kept_form_ends_blank(word.meaning) }
    if spelling.length(form) > options.max_length { fail :kept_form_too_long(word.meaning) }
    if banned.has(form) { fail :kept_form_banned(word.meaning) }
    forms[word.meaning] = form
  }

  forms
}

fn Sketch.check_shared_forms(self, forms: Map<Text, Text>) fails Problem {
  proved require @has_kept_forms(forms)
  claim succeeds == @can_share_its_forms()

  prove every a: Text {
    every b: Text { @are_kept_alike(a, b) == are_alike(forms, a, b) }
  }

  var sharers = Sharers()
  for at, link in @links {
    invariant holds_links(sharers, @links[..at], forms)
    invariant every done in @links[..at] {
      done.kind is not :confusable_with or not are_alike(forms, done.from, done.to)
    }

    if not are_alike(forms, link.from, link.to) { continue }
    if link.kind is :confusable_with { fail :kept_alike_but_confusable(link.from, link.to) }
    if link.kind is :extension_of { sharers.get_or_insert(link.to, []).push(link.from) }
  }

  proof same_chains(self, forms, sharers)
  if first_strangers(forms, sharers) is some((a, b)) { fail :kept_alike_but_unrelated(a, b) }
  prove every a: Text {
    every b: Text {
      if @are_kept_alike(a, b) { @lead_to_one(a, b) }
    }
  } by {
    ends_are_shared(self, forms, sharers, a, b)
  }
}

fn are_alike(forms: Map<Text, Text>, a: Str, b: Str) -> Bool {
  forms.get(a) is some(form) and forms.get(b) == form
}

// For each meaning, those that have its form and are extensions of it.
type Sharers = Map<Text, List<Text>>

// Returns two meanings that have one form, and whose links don't lead from both to one.
fn first_strangers(forms: Map<Text, Text>, sharers: Sharers) -> (Text, Text)? {
  claim if result is some((a, b)) {
    are_alike(forms, a, b) and every end: Text {
      not (are_alike(forms, a, end) and reaches(sharers, a, end) and reaches(sharers, b, end))
    }
  } else {
    every _, form in forms { has_one_end(forms, sharers, form) }
  }

  groups = forms.keys().group_by(name => forms[name])
  prove every form: Text {
    every name: Text {
      (groups.get(form) else []).has(name) == (forms.get(name) == form)
    }
  }

  for form, alike in groups {
    invariant every _, done in forms { _rest.has(done) or has_one_end(forms, sharers, done) }

    end = dead_end(alike, sharers) else continue
    var reached = Set<Text>()
    add_with_sharers(edit reached, end, sharers)
    if alike.first_where(name => not reached.has(name)) is some(name) { return (name, end) }
    prove is_end(forms, sharers, form, end)
  }

  none
}

// Returns one of these meanings that only leads to those of them that lead back to it. The last one
// that leads to no earlier one will do.
fn dead_end(names: [Text], sharers: Sharers) -> Text? {
  claim if result is some(end) {
    names.has(end) and every name in names {
      if reaches(sharers, end, name) { reaches(sharers, name, end) }
    }
  } else {
    names.is_empty()
  }

  var end = copy try names.first(), seen = Set<Text>()
  for at, name in names {
    invariant every done in names[..at] { seen.has(done) }
    invariant every other in seen {
      if reaches(sharers, end, other) { reaches(sharers, other, end) }
    }

    if seen.has(name) { continue }
    end = name
    add_with_sharers(edit seen, name, sharers)
  }

  end
}

// Adds a meaning, and all that lead to it.
fn add_with_sharers(edit names: Set<Text>, meaning: Str, sharers: Sharers) {
  proved require is_closed(sharers, names)
  claim is_closed(sharers, names)
  claim every name: Text {
    names.has(name) == ((old names).has(name) or reaches(sharers, name, meaning))
  }

  var pending: List<Text> = [meaning]
  while pending.pop() is some(name) {
    decreases (memory.max_size - names.size, pending.size)
    invariant names.has(meaning) or pending.has(meaning)
    invariant every found in old names { names.has(found) }
    invariant every found in names { (old names).has(found) or reaches(sharers, found, meaning) }
    invariant every found in pending { reaches(sharers, found, meaning) }
    invariant every to, others in sharers {
      every from in others { names.has(from) or pending.has(from) or not names.has(to) }
    }

    if names.add(name) and sharers.get(name) is some(others) { pending += others }
  }
}
