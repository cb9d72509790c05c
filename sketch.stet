// What a caller provides: meanings, their links, roots, affixes, words to keep and forms to ban.

part keeping, proofs/keeping

import unicode
import ./memory
import ./options { Options }
import ./spelling

// The raw material of a language.
pub data Sketch {
  meanings: List<Meaning>,
  links: List<Link> = [],
  roots: List<Text> = [],
  affixes: List<Affix> = [],
  // The words that are already in use, in any order.
  kept: List<Word> = [],
  // The forms that no whole word may have. They're compared in NFC, and case matters.
  banned: List<Text> = [],
}

// A frequency is a count on any scale, such as uses in a million words. The vocabulary grows
// outward from the basic meanings.
pub data Meaning { name: Text, frequency: Int, is_basic: Bool = false }

pub fn Meaning.new(name: Str, frequency: Int) -> Meaning { Meaning { name, frequency } }

pub fn Meaning.basic(name: Str, frequency: Int) -> Meaning {
  Meaning { name, frequency, is_basic: true }
}

// Reads as a sentence: Link("tear", :kind_of, "water") says that a tear is a kind of water. The
// word for `from` may then be made from the word for `to`.
pub data Link { from: Text, kind: LinkKind, to: Text }

pub fn Link.new(from: Str, take kind: LinkKind, to: Str) -> Link { Link { from, kind, to } }

pub type LinkKind =
  | kind_of          // `to` can be the head of a compound, as "water" is in "eye-water".
  | related_to       // `to` can be the modifier of a compound, as "eye" is in "eye-water".
  | derived(Text)    // `to` can take an affix that has this role, as in "hunt-AGENT".
  | extension_of     // The word for `to` can be stretched to cover `from` too.
  | confusable_with  // The two must never have the same form. This one works both ways.

// The role is what `derived` links ask for, and what a gloss shows. Several affixes may have one.
pub data Affix { role: Text, form: Text, side: Side }
pub type Side = prefix | suffix

pub fn Affix.prefix(role: Str, form: Str) -> Affix { Affix { role, form, side: :prefix } }

pub fn Affix.suffix(role: Str, form: Str) -> Affix { Affix { role, form, side: :suffix } }

pub data Word { meaning: Text, form: Text }

pub fn Word.new(meaning: Str, form: Str) -> Word { Word { meaning, form } }

// Why a sketch was refused. A number is a position in one of its lists, counted from 0.
pub type Problem =
  | blank_meaning(Int)
  | repeated_meaning(Text)
  | negative_frequency(Text)
  | unknown_meaning(Text)
  | link_to_itself(Text)
  | blank_link_role(Int)
  | blank_root(Int)
  | blank_affix(Int)
  // A letter that can't be seen at the edge of a word would make two forms look like one.
  | root_begins_blank(Int)
  | root_ends_blank(Int)
  | prefix_begins_blank(Int)
  | suffix_ends_blank(Int)
  // In a ban, it would leave the form that was meant free to be used.
  | ban_begins_blank(Int)
  | ban_ends_blank(Int)
  // Each of these names the meaning of a kept word.
  | unknown_kept_meaning(Text)
  | kept_twice(Text)
  | kept_form_empty(Text)
  | kept_form_begins_blank(Text)
  | kept_form_ends_blank(Text)
  | kept_form_too_long(Text)
  | kept_form_banned(Text)
  // These two meanings are kept with one form, and can't share a word.
  | kept_alike_but_confusable(Text, Text)
  | kept_alike_but_unrelated(Text, Text)

Problem is Shown {
  fn text(self) -> Text {
    stray = "a space or an invisible letter"
    match self {
      :blank_meaning(at) => "meanings[{at}] has no name"
      :repeated_meaning(name) => "the meaning \"{name}\" is listed twice"
      :negative_frequency(name) => "the meaning \"{name}\" has a negative frequency"
      :unknown_meaning(name) => "a link names \"{name}\", which isn't among the meanings"
      :link_to_itself(name) => "the meaning \"{name}\" is linked to itself"
      :blank_link_role(at) => "links[{at}] has a blank role"
      :blank_root(at) => "roots[{at}] is blank"
      :blank_affix(at) => "affixes[{at}] has a blank role or form"
      :root_begins_blank(at) => "roots[{at}] begins with {stray}"
      :root_ends_blank(at) => "roots[{at}] ends with {stray}"
      :prefix_begins_blank(at) => "affixes[{at}] is a prefix that begins with {stray}"
      :suffix_ends_blank(at) => "affixes[{at}] is a suffix that ends with {stray}"
      :ban_begins_blank(at) => "banned[{at}] begins with {stray}"
      :ban_ends_blank(at) => "banned[{at}] ends with {stray}"
      :unknown_kept_meaning(name) => "\"{name}\" is kept, but isn't among the meanings"
      :kept_twice(name) => "the meaning \"{name}\" is kept twice"
      :kept_form_empty(name) => "the kept form of \"{name}\" is empty"
      :kept_form_begins_blank(name) => "the kept form of \"{name}\" begins with {stray}"
      :kept_form_ends_blank(name) => "the kept form of \"{name}\" ends with {stray}"
      :kept_form_too_long(name) => "the kept form of \"{name}\" is over the length limit"
      :kept_form_banned(name) => "the kept form of \"{name}\" is banned"
      :kept_alike_but_confusable(a, b) =>
        "\"{a}\" and \"{b}\" are kept with one form, but are confusable"
      :kept_alike_but_unrelated(a, b) =>
        "\"{a}\" and \"{b}\" are kept with one form, but extension links among the meanings that "
          + "are kept with it don't lead from both to one meaning"
    }
  }
}

// Fails with the first mistake that it finds, so the order of these checks decides which of several
// is reported. The options give the length limit for kept words.
pub fn Sketch.check(self, options: Options = Options {}) fails Problem {
  claim succeeds == @is_sound(options)

  names = @meaning_names()
  @check_links(names)

  // The roots and affixes are gone through twice, so that a missing one is reported ahead of any
  // blank edge, even in an earlier one.
  @check_for_missing_forms()
  @check_edges()

  @check_shared_forms(@kept_forms(names, options))
  @check_bans()
}

// Checks the meanings, and returns their names.
fn Sketch.meaning_names(self) -> Set<Text> fails Problem {
  claim succeeds == @has_sound_meanings()
  claim if succeeds {
    every name: Text { result.has(name) == @lists(name) }
  }

  var names = Set<Text>()
  for at, meaning in @meanings {
    invariant every name: Text {
      names.has(name) == any i in 0..at { @meanings[i].name == name }
    }

    if spelling.is_blank(meaning.name) { fail :blank_meaning(at) }
    if names.has(meaning.name) { fail :repeated_meaning(meaning.name) }
    if meaning.frequency < 0 { fail :negative_frequency(meaning.name) }
    names.add(meaning.name)
  }

  names
}

fn Sketch.check_links(self, names: Set<Text>) fails Problem {
  proved require every name: Text { names.has(name) == @lists(name) }
  claim succeeds == @has_sound_links()

  for at, link in @links {
    if not names.has(link.from) { fail :unknown_meaning(link.from) }
    if not names.has(link.to) { fail :unknown_meaning(link.to) }
    if link.from == link.to { fail :link_to_itself(link.from) }
    if link.kind is :derived(role) and spelling.is_blank(role) { fail :blank_link_role(at) }
  }
}

// An affix with a blank role counts as missing too.
fn Sketch.check_for_missing_forms(self) fails Problem {
  claim succeeds == @has_no_missing_form()

  if @roots.find_where(root => is_missing(root)) is some(at) { fail :blank_root(at) }
  if @affixes.find_where(affix => spelling.is_blank(affix.role) or is_missing(affix.form))
      is some(at) {
    fail :blank_affix(at)
  }
}

// Whether a root or an affix is empty or only white space. `spelling.is_blank` would take in the
// invisible letters too. A form of those is still refused, but for its edge, so the difference only
// decides which problem is reported.
fn is_missing(form: Str) -> Bool { unicode.trim(form).is_empty() }

fn Sketch.check_edges(self) fails Problem {
  claim succeeds == @has_sound_edges()

  for at, root in @roots {
    if spelling.begins_blank(root) { fail :root_begins_blank(at) }
    if spelling.ends_blank(root) { fail :root_ends_blank(at) }
  }

  // The side where an affix meets its stem may have a space, as a particle does.
  for at, affix in @affixes {
    if affix.side is :prefix and spelling.begins_blank(affix.form) { fail :prefix_begins_blank(at) }
    if affix.side is :suffix and spelling.ends_blank(affix.form) { fail :suffix_ends_blank(at) }
  }
}

fn Sketch.check_bans(self) fails Problem {
  claim succeeds == @has_sound_bans()

  for at, form in @banned {
    if spelling.begins_blank(form) { fail :ban_begins_blank(at) }
    if spelling.ends_blank(form) { fail :ban_ends_blank(at) }
  }
}

pub spec fn Sketch.is_sound(self, options: Options) -> Bool {
  @has_sound_meanings()
    and @has_sound_links()
    and @has_no_missing_form()
    and @has_sound_edges()
    and @can_keep_each_word(options)
    and @can_share_its_forms()
    and @has_sound_bans()
}

spec fn Sketch.has_sound_meanings(self) -> Bool {
  opaque

  (every meaning in @meanings {
    not spelling.is_blank(meaning.name) and meaning.frequency >= 0
  })
    and every i in 0..@meanings.size {
      every j in 0..i { @meanings[i].name != @meanings[j].name }
    }
}

spec fn Sketch.has_sound_links(self) -> Bool {
  opaque

  (every link in @links {
    @lists(link.from) and @lists(link.to) and link.from != link.to
  })
    and every link in @links {
      if link.kind is :derived(role) { not spelling.is_blank(role) }
    }
}

spec fn Sketch.has_no_missing_form(self) -> Bool {
  opaque

  (every root in @roots { not is_missing(root) }) and every affix in @affixes {
    not spelling.is_blank(affix.role) and not is_missing(affix.form)
  }
}

spec fn Sketch.has_sound_edges(self) -> Bool {
  opaque

  (every root in @roots {
    not spelling.begins_blank(root) and not spelling.ends_blank(root)
  })
    and every affix in @affixes {
      match affix.side {
        :prefix => not spelling.begins_blank(affix.form)
        :suffix => not spelling.ends_blank(affix.form)
      }
    }
}

spec fn Sketch.has_sound_bans(self) -> Bool {
  opaque

  every form in @banned {
    not spelling.begins_blank(form) and not spelling.ends_blank(form)
  }
}

pub spec fn Sketch.lists(self, name: Str) -> Bool {
  any meaning in @meanings { meaning.name == name }
}

pub spec fn Sketch.bans(self, form: Str) -> Bool {
  any given in @banned { unicode.nfc_spec(given) == form }
}

internal fn Sketch.banned_forms(self) -> Set<Text> {
  claim every form: Text { result.has(form) == @bans(form) }

  Set.of(@banned.map(form => spelling.normal(form)))
}

// Whether a chain of links joins a meaning to a basic or a kept one. That's so if the meaning is in
// every set that has all of those and that no link leads out of.
pub spec fn Sketch.connects(self, name: Str) -> Bool {
  opaque

  every names: Set<Text> {
    if @is_closed(names) { names.has(name) }
  }
}

// Links are followed both ways. Being confusable doesn't make two meanings related.
pub spec fn Sketch.is_closed(self, names: Set<Text>) -> Bool {
  (every meaning in @meanings {
    if meaning.is_basic { names.has(meaning.name) }
  })
    and (every word in @kept { names.has(word.meaning) })
    and every link in @links {
      link.kind is :confusable_with or names.has(link.from) == names.has(link.to)
    }
}
