// What an entry has to say about how its word came about. Only claims use this.

part proofs/record

import unicode
import ./entry { Entry, Recipe }
import ./options { CompoundOrder, Options }
import ./sketch { Link, Sketch }

// What an entry says of its origin and its length is so.
pub spec fn is_accurate(
  sketch: Sketch,
  options: Options,
  entries: Map<Text, Entry>,
  name: Str,
  entry: Entry,
) -> Bool {
  is_spelled(sketch, options, entries, name, entry)
    and is_recorded(sketch, options, entries, name, entry)
}

// A built word follows a recipe that the links offer, and is spelled as that recipe says. If it was
// shortened, that goes for the form that it had in full.
pub spec fn is_spelled(
  sketch: Sketch,
  options: Options,
  entries: Map<Text, Entry>,
  name: Str,
  entry: Entry,
) -> Bool {
  :built(recipe) = entry.origin else return true
  offers(sketch, name, recipe)
    and (entry.shortened_from else entry.form) == full_form(entries, recipe, options.compound_order)
}

// An entry names a long word if the limit forced a choice, and what it names is true. That goes for
// a banned form too.
pub spec fn is_recorded(
  sketch: Sketch,
  options: Options,
  entries: Map<Text, Entry>,
  name: Str,
  entry: Entry,
) -> Bool {
  match (entry.length_choice(), entry.origin) {
    (some(:shortened(full)), :built(_)) | (some(:replaced(full)), :root(_)) =>
      could_be(sketch, options, entries, name, full) and not fits(full, options)
    (some(_), _) => false
    (none, :built(_)) => could_be(sketch, options, entries, name, entry.form)
    (none, :root(:basic)) => any meaning in sketch.meanings {
      meaning.name == name and meaning.is_basic
    }
    (none, :root(:kept)) => sketch.keeps(name)
    (none, :root(:common)) => any form: Text {
      could_be(sketch, options, entries, name, form) and fits(form, options)
    }
    (none, :root(reason)) => (every form: Text {
      if could_be(sketch, options, entries, name, form) { fits(form, options) }
    })
      and if reason is :blocked(:banned(form)) {
        sketch.bans(form) and could_be(sketch, options, entries, name, form)
      }
  }
}

pub spec fn fits(form: Str, options: Options) -> Bool {
  unicode.grapheme_count(form) <= options.max_length
}

// Whether the links give a meaning this form, in full, from the words that are older than its own.
pub spec fn could_be(
  sketch: Sketch,
  options: Options,
  entries: Map<Text, Entry>,
  name: Str,
  form: Str,
) -> Bool {
  opaque

  any recipe: Recipe {
    offers(sketch, name, recipe)
      and uses_first(entries, entries.position(name) else entries.size, recipe)
      and form == full_form(entries, recipe, options.compound_order)
  }
}

pub spec fn offers(sketch: Sketch, name: Str, recipe: Recipe) -> Bool {
  opaque

  match recipe {
    :shared(source) => sketch.links.has(Link { from: name, kind: :extension_of, to: source })
    :derived(base, affix) => sketch.affixes.has(affix)
      and sketch.links.has(Link { from: name, kind: :derived(affix.role), to: base })
    :compound(modifier, head) => sketch.links.has(Link {
      from: name,
      kind: :related_to,
      to: modifier,
    }) and sketch.links.has(Link { from: name, kind: :kind_of, to: head })
  }
}

// Whether a recipe uses only words that are among the first `count`.
pub spec fn uses_first(entries: Map<Text, Entry>, count: Int, recipe: Recipe) -> Bool {
  match recipe {
    :shared(source) | :derived(source, _) => (entries.position(source) else count) < count
    :compound(modifier, head) => (entries.position(modifier) else count) < count
      and (entries.position(head) else count) < count
  }
}

pub spec fn full_form(entries: Map<Text, Entry>, recipe: Recipe, order: CompoundOrder) -> [u8] {
  normalized(match recipe {
    :shared(source) => form_of(entries, source)
    :derived(base, affix) => match affix.side {
      :prefix => affix.form.bytes + form_of(entries, base)
      :suffix => form_of(entries, base) + affix.form.bytes
    }
    :compound(modifier, head) => match order {
      :head_last => form_of(entries, modifier) + form_of(entries, head)
      :head_first => form_of(entries, head) + form_of(entries, modifier)
    }
  })
}

spec fn form_of(entries: Map<Text, Entry>, name: Str) -> [u8] {
  if entries.get(name) is some(entry) { entry.form.bytes } else { [] }
}

pub spec fn normalized(text: [u8]) -> [u8] {
  opaque

  unicode.nfc_spec(text)
}
