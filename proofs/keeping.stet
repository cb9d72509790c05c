// Why the check's own tables of forms and links say what the sketch does.

part of sketch

spec fn Sketch.has_kept_forms(self, forms: Map<Text, Text>) -> Bool {
  (every name, form in forms { @keeps_as(name, form) }) and every word in @kept {
    forms.get(word.meaning) is some(form) and form == unicode.nfc_spec(word.form)
  }
}

spec fn holds_links(sharers: Sharers, links: [Link], forms: Map<Text, Text>) -> Bool {
  every to: Text {
    every from: Text {
      (sharers.has(to) and sharers[to].has(from))
        == (are_alike(forms, from, to) and links.has(Link { from, kind: :extension_of, to }))
    }
  }
}

spec fn is_closed(sharers: Sharers, names: Set<Text>) -> Bool {
  every to, others in sharers {
    every from in others { names.has(from) or not names.has(to) }
  }
}

spec fn reaches(sharers: Sharers, from: Str, to: Str) -> Bool {
  opaque

  every names: Set<Text> {
    if names.has(to) and is_closed(sharers, names) { names.has(from) }
  }
}

spec fn has_one_end(forms: Map<Text, Text>, sharers: Sharers, form: Str) -> Bool {
  any end, _ in forms { is_end(forms, sharers, form, end) }
}

// Whether a meaning has this form, and all that have it lead there.
spec fn is_end(forms: Map<Text, Text>, sharers: Sharers, form: Str, end: Str) -> Bool {
  forms.get(end) == form
    and every name, other in forms { other != form or reaches(sharers, name, end) }
}

proof fn same_chains(sketch: Sketch, forms: Map<Text, Text>, sharers: Sharers) {
  require holds_links(sharers, sketch.links, forms),
    every a: Text {
      every b: Text { sketch.are_kept_alike(a, b) == are_alike(forms, a, b) }
    }

  claim every from: Text {
    every to: Text { sketch.leads(from, to) == reaches(sharers, from, to) }
  }

  prove every to, others in sharers {
    every from in others {
      sketch.are_kept_alike(from, to) and any link in sketch.links {
        link.kind is :extension_of and link.from == from and link.to == to
      }
    }
  }

  prove every names: Set<Text> { sketch.has_every_sharer(names) == is_closed(sharers, names) }
}

proof fn ends_are_shared(sketch: Sketch, forms: Map<Text, Text>, sharers: Sharers, a: Str, b: Str) {
  require every _, form in forms { has_one_end(forms, sharers, form) },
    every from: Text {
      every to: Text {
        sketch.leads(from, to) == reaches(sharers, from, to)
          and sketch.are_kept_alike(from, to) == are_alike(forms, from, to)
      }
    }

  claim if are_alike(forms, a, b) { sketch.lead_to_one(a, b) }
}
