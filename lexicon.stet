// The words that have been coined so far, and the rules for adding another.

import ./entry { Entry, Obstacle, RootReason }
import ./sketch { Link }
import ./spelling

pub type Lexicon {
  // By meaning, in the order that they were coined.
  pub readonly entries: Map<Text, Entry> = Map(),
  // The meanings that have each form, beginning with the one that it was coined for.
  meanings: Map<Text, Set<Text>> = Map(),
  pub readonly rules: Rules,
}
  claim every name, entry in @entries {
    @meanings.has(entry.form) and @meanings[entry.form].has(name)
  }
  claim every form, names in @meanings {
    names.size > 0 and every name in names { @entries.has(name) and @entries[name].form == form }
  }
  claim every _, entry in @entries { spelling.length(entry.form) <= @rules.max_length }
  claim every _, entry in @entries { not @rules.bans(entry.form) }
  claim sources_come_first(@entries)
  claim every a, first in @entries {
    every b, second in @entries {
      if a != b and @rules.are_rivals(a, b) { first.form != second.form }
    }
  }

pub type Rules {
  pub readonly max_length: Int,
  // For each meaning, those that it's confusable with.
  rivals: Map<Text, List<Text>>,
  // It's frozen because every pass copies the rules, and a small language gets hundreds of passes.
  banned: Frozen<Set<Text>>,
}
  claim every a: Text {
    every b: Text { @are_rivals(a, b) == @are_rivals(b, a) }
  }

pub fn Rules.new(links: [Link], max_length: Int, take banned: Set<Text>) -> Rules {
  claim result.max_length == max_length
  claim every form: Text { result.bans(form) == (old banned).has(form) }
  claim every link in links {
    if link.kind is :confusable_with { result.are_rivals(link.from, link.to) }
  }

  claim every a: Text {
    every b: Text {
      if result.are_rivals(a, b) {
        any link in links {
          link.kind is :confusable_with
            and ((link.from == a and link.to == b) or (link.from == b and link.to == a))
        }
      }
    }
  }

  var rules = Rules { max_length, rivals: Map(), banned: Frozen.of(banned) }
  for link in links {
    if link.kind is :confusable_with { rules.add_rivals(link.from, link.to) }
  }

  rules
}

fn Rules.add_rivals(edit self, one: Str, other: Str) {
  claim every a: Text {
    every b: Text {
      @are_rivals(a, b)
        == ((old self).are_rivals(a, b) or (a == one and b == other) or (a == other and b == one))
    }
  }

  @rivals.get_or_insert(one, []).push(other)
  @rivals.get_or_insert(other, []).push(one)
}

pub spec fn Rules.are_rivals(self, a: Str, b: Str) -> Bool {
  @rivals.get(a) is some(rivals) and any rival in rivals { rival == b }
}

pub fn Rules.bans(self, form: Str) -> Bool { @banned.has(form) }

// Each word is made only from words that were coined before it, so none can derive from itself.
pub spec fn sources_come_first(entries: Map<Text, Entry>) -> Bool {
  every meaning, entry in entries {
    match entry.origin {
      :root(_) => true
      :built(:shared(source)) | :built(:derived(source, _)) => is_older(entries, source, meaning)
      :built(:compound(modifier, head)) =>
        is_older(entries, modifier, meaning) and is_older(entries, head, meaning)
    }
  }
}

spec fn is_older(entries: Map<Text, Entry>, a: Str, b: Str) -> Bool {
  entries.position(a) is some(earlier) and entries.position(b) is some(later) and earlier < later
}

pub fn Lexicon.new(take rules: Rules) -> Lexicon { Lexicon { rules } }

pub fn Lexicon.has_form(self, form: Str) -> Bool {
  claim result == any _, entry in @entries { entry.form == form }

  @meanings.has(form)
}

pub fn Lexicon.first_meaning(self, form: Str) -> Str? { (try @meanings.get(form)).key_at(0) }

// Whether a form could be a new root.
pub fn Lexicon.is_fresh(self, form: Str) -> Bool {
  not @has_form(form) and spelling.length(form) <= @rules.max_length and not @rules.bans(form)
}

// Returns what stands in the way of giving this entry to a meaning, if anything does.
pub fn Lexicon.obstacle(self, meaning: Str, entry: Entry) -> Obstacle? {
  claim if result is none { @permits(meaning, entry.form) }
  claim if result is some(:confusable_with(owner) | :form_taken(owner)) { @entries.has(owner) }
  claim (result is some(:too_long(_))) == (spelling.length(entry.form) > @rules.max_length)
  claim if result is some(:too_long(form)) { form == entry.form }
  claim if result is some(:banned(form)) { form == entry.form and @rules.bans(form) }

  if spelling.length(entry.form) > @rules.max_length { return :too_long(entry.form) }
  if @rules.bans(entry.form) { return :banned(entry.form) }
  if @rival_with_form(meaning, entry.form) is some(rival) { return :confusable_with(rival) }
  if entry.origin is :built(:shared(_)) { return none }
  :form_taken(try @first_meaning(entry.form))
}

fn Lexicon.rival_with_form(self, meaning: Str, form: Str) -> Text? {
  claim if result is none { @no_rival_has(meaning, form) }
  claim if result is some(rival) { @entries.has(rival) }

  for rival in try @rules.rivals.get(meaning) {
    if @entries.get(rival) is some(entry) and entry.form == form { return rival }
  }

  none
}

pub spec fn Lexicon.permits(self, meaning: Str, form: Str) -> Bool {
  spelling.length(form) <= @rules.max_length
    and not @rules.bans(form)
    and @no_rival_has(meaning, form)
}

spec fn Lexicon.no_rival_has(self, meaning: Str, form: Str) -> Bool {
  every other, entry in @entries {
    if @rules.are_rivals(meaning, other) { entry.form != form }
  }
}

pub spec fn Lexicon.has_sources(self, entry: Entry) -> Bool {
  every source in entry.sources() { @entries.has(source) }
}

pub spec fn Lexicon.built_count(self) -> Int {
  @entries.values().count(entry => entry.origin is :built(_))
}

pub fn Lexicon.add(edit self, meaning: Str, take entry: Entry) {
  proved require not @entries.has(meaning), @permits(meaning, entry.form), @has_sources(entry)
  claim identical(@rules, old @rules)
  claim @entries.get(meaning) == old entry
  claim every name: Text {
    @entries.position(name)
      == if name == meaning { old @entries.size } else { (old @entries).position(name) }
  }

  claim @entries.size == old @entries.size + 1
  claim every other: Text {
    other == meaning or @entries.get(other) == (old @entries).get(other)
  }

  claim every form: Text {
    @has_form(form) == (form == (old entry).form or (old self).has_form(form))
  }

  @meanings.get_or_insert(entry.form, Set()).add(meaning)
  @entries[meaning] = entry
}

// Gives a meaning a root in place of its word. It's for a word that no other is made from.
pub fn Lexicon.replace_with_root(edit self, meaning: Str, root: Str, take reason: RootReason) {
  proved require @entries.has(meaning), @entries[meaning].origin is :built(_), @is_fresh(root)
  claim identical(@rules, old @rules)
  claim @entries.get(meaning) == Entry { form: root, gloss: meaning, origin: :root(old reason) }
  claim every other: Text {
    other == meaning or @entries.get(other) == (old @entries).get(other)
  }

  claim @built_count() < (old self).built_count()
  claim @has_form(root) and every form: Text {
    form == (old @entries)[meaning].form or not (old self).has_form(form) or @has_form(form)
  }

  former = copy @entries[meaning].form
  @meanings[former].swap_remove(meaning)
  if @meanings[former].is_empty() { @meanings.swap_remove(former) }
  @meanings.get_or_insert(root, Set()).add(meaning)
  @entries[meaning] = Entry.root(meaning, root, reason)
}
