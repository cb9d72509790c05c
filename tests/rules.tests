// Grows tangled little languages, and holds each to the rules. The checks work from the sketch and
// the entries alone, in the plainest way, and call none of the package's helpers.

import vocabulary { Dictionary, Entry, Link, Options, Recipe, Sketch, grow }
import ./languages { Case, everyday_case, random_case, scarce_case }
import ./replay { audit }
import ./replaying { replayed }
import ../probes { coined_entries, heirs, first_pass_stages }

type Entries = Map<Text, Entry>

fn connected(sketch: Sketch) -> Set<Text> {
  var found = Set.of(sketch.meanings.filter(each => each.is_basic).map(each => each.name))
  found.extend(sketch.kept.map(word => word.meaning))
  for _ in sketch.meanings {
    for link in sketch.links {
      if link.kind is not :confusable_with and (found.has(link.from) or found.has(link.to)) {
        found.extend([link.from, link.to])
      }
    }
  }

  found
}

// Every word that the links give a meaning from these older words, before any shortening.
fn possible_words(case: Case, meaning: Str, older: Map<Text, Text>) -> List<(Recipe, Text)> {
  links = case.sketch.links.filter(link => link.from == meaning and older.has(link.to))
  var words = List<(Recipe, Text)>()
  for link in links {
    form = older[link.to]
    if link.kind is :extension_of { words.push((:shared(link.to), form)) }
    for affix in case.sketch.affixes.filter(affix => link.kind == :derived(affix.role)) {
      joined = if affix.side is :prefix { affix.form + form } else { form + affix.form }
      words.push((:derived(link.to, affix), joined))
    }

    for head in links.filter(head => link.kind is :related_to and head.kind is :kind_of) {
      is_last = case.options.compound_order is :head_last
      joined = if is_last { form + older[head.to] } else { older[head.to] + form }
      words.push((:compound(link.to, head.to), joined))
    }
  }

  words
}

// Those of the possible words that could be used as they stand.
fn usable_forms(case: Case, meaning: Str, older: Map<Text, Text>) -> List<Text> {
  possible_words(case, meaning, older)
    .filter(((recipe, form)) => {
      owners = older.filter((_, other) => other == form).keys()
      form.size <= case.options.max_length
        and not case.sketch.banned.has(form)
        and (recipe is :shared(_) or owners.is_empty())
        and not owners.any(owner => are_confusable(case.sketch, meaning, owner))
    })
    .map(((_, form)) => form)
}

fn unbanned_roots(case: Case) -> List<Text> {
  case.sketch.roots.filter(root => not case.sketch.banned.has(root))
}

fn are_confusable(sketch: Sketch, a: Str, b: Str) -> Bool {
  sketch.links.has(Link(a, :confusable_with, b)) or sketch.links.has(Link(b, :confusable_with, a))
}

// The roots that changed hands, which stood in the way of older words too. Each is under a name
// that no link has, until its new holder's turn.
fn handed_over(case: Case) -> Map<Text, Text> {
  Map.of_pairs(heirs(case.sketch, case.options).map((name, entry) => ("for {name}", entry.form)))
}

// Replays the entries in order. Each may use only older ones, so none derives from itself.
fn check_entries(case: Case, entries: Entries) {
  var older = handed_over(case)
  for meaning, entry in entries {
    older.swap_remove("for {meaning}")
    possible = possible_words(case, meaning, older)
    usable = usable_forms(case, meaning, older)
    overlong = possible.map(((_, form)) => form).filter(form => form.size > case.options.max_length)
    expect 1 <= entry.form.size <= case.options.max_length
    expect not case.sketch.banned.has(entry.form)
    expect older.values().has(entry.form) == (entry.origin is :built(:shared(_)))
    expect not older.any(
      (other, form) => form == entry.form and are_confusable(case.sketch, meaning, other)
    )

    match entry.origin {
      :root(:kept) => expect entry.is_kept
      :built(recipe) if entry.is_kept =>
        expect possible.has((recipe, entry.shortened_from else entry.form))
      :built(recipe) => {
        expect possible.has((recipe, entry.shortened_from else entry.form))
        expect usable.all(form => form.size >= entry.form.size)
      }
      :root(reason) => {
        expect case.sketch.roots.has(entry.form)
        if reason is :common { expect usable.all(form => form.size > entry.form.size) }
        if reason is :no_sources { expect possible.is_empty() }
        if reason is :blocked(_) { expect usable.is_empty() }
        if reason is :blocked(:banned(named)) {
          expect case.sketch.banned.has(named) and possible.any(((_, form)) => form == named)
        }
      }
    }

    was_forced = if entry.is_kept {
      entry.origin is :built(recipe) and not possible.has((recipe, entry.form))
    } else {
      usable.is_empty() and not overlong.is_empty() and entry.origin != :root(:basic)
    }

    match entry.length_choice() {
      some(:shortened(full)) | some(:replaced(full)) => expect was_forced and overlong.has(full)
      none => expect not was_forced
    }

    older[meaning] = entry.form
  }
}

// No word is shortened that could have been whole, had another been built before it.
fn check_shortening_waits(case: Case, entries: Entries) {
  var older = handed_over(case)
  for meaning, entry in entries {
    older.swap_remove("for {meaning}")
    for link in case.sketch.links.filter(link => link.from == meaning) {
      if entry.shortened_from is none or entry.is_kept or older.has(link.to) { continue }
      for form in usable_forms(case, link.to, older) {
        var with_source = copy older
        with_source[link.to] = form
        expect usable_forms(case, meaning, with_source).is_empty()
      }
    }

    older[meaning] = entry.form
  }
}

fn check_coverage(case: Case, dictionary: Dictionary) {
  expect dictionary.entries.size + dictionary.unreachable.size == case.sketch.meanings.size
  linked = connected(case.sketch)
  forms = Map.of_pairs(dictionary.entries.map((meaning, entry) => (meaning, entry.form)))
  unused = unbanned_roots(case).filter(root => not forms.values().has(root))
  expect Set.of(dictionary.unused_roots) == Set.of(unused)
  for meaning in case.sketch.meanings {
    reason = dictionary.unreachable.get(meaning.name)
    expect dictionary.entries.has(meaning.name) == (reason is none)
    expect (reason == :not_connected) == not linked.has(meaning.name)
    if reason is some(:out_of_roots(_)) {
      expect unused.all(root => root.size > case.options.max_length)
      expect usable_forms(case, meaning.name, forms).is_empty()
    }
  }
}

// Compares the dictionary with the one that results if nothing counts as common.
fn check_frequencies(case: Case, dictionary: Dictionary) {
  plain = grow(case.sketch, Options { ..case.options, common_frequency: 999, remedy: :shorten })
  expect plain.entries.all((meaning, _) => dictionary.entries.has(meaning))

  basics = case.sketch.meanings.filter(
    meaning => dictionary.entries.get(meaning.name)?.origin == :root(:basic)
  )

  for a in basics {
    for b in basics.filter(b => b.frequency < a.frequency) {
      expect dictionary.entries[a.name].form.size <= dictionary.entries[b.name].form.size
    }
  }
}

// The meanings whose form another had to pass over.
fn passed_over(case: Case, entries: Entries) -> Set<Text> {
  var older = Map<Text, Text>(), owners = Set<Text>()
  for meaning, entry in entries {
    usable = usable_forms(case, meaning, older)
    for (recipe, form) in possible_words(case, meaning, older) {
      if entry.is_kept { continue }
      if entry.origin == :root(:basic) or usable.any(other => other.size < form.size) { continue }
      if form.size > case.options.max_length and not has_spare_root(case, entries, meaning) {
        owners.extend(older.filter((_, other) => could_be_clipped_to(form, other)).keys())
      }

      for owner in older.filter((_, other) => other == form).keys() {
        if recipe is not :shared(_) or are_confusable(case.sketch, meaning, owner) {
          owners.add(owner)
        }
      }
    }

    older[meaning] = entry.form
  }

  owners
}

// Clipping keeps the start of each of a word's two parts.
fn could_be_clipped_to(full: Str, form: Str) -> Bool {
  for cut in 1..form.size {
    if full.starts_with(form[..cut]) and full[cut..].contains(form[cut..]) { return true }
  }

  false
}

// The built words that no other is made from, and whose form no other meaning had to pass over.
fn free_words(case: Case, coined: Entries, entries: Entries) -> Entries {
  var held = passed_over(case, coined)
  held.extend(case.sketch.kept.map(word => word.meaning))
  for _, entry in entries { held.extend(entry.sources()) }
  entries.filter((meaning, entry) => entry.origin is :built(_) and not held.has(meaning))
}

fn common_meanings(case: Case) -> Set<Text> {
  linked = connected(case.sketch)
  reached = case.sketch.meanings.filter(meaning => linked.has(meaning.name))
  common = reached.filter(meaning => match case.options.common_frequency {
    some(least) => meaning.frequency >= least
    none => meaning.frequency * reached.size > reached.sum(other => other.frequency)
  })

  Set.of(common.map(meaning => meaning.name))
}

// Whether a built word should give way to this root, if the root can be spared.
fn calls_for(case: Case, word: Entry, is_common: Bool, root: Str) -> Bool {
  would_replace = case.options.remedy is :replace and word.shortened_from is not none
  root.size <= case.options.max_length
    and (would_replace or (is_common and root.size < word.form.size))
}

fn check_unused_roots(case: Case, coined: Entries, entries: Entries) {
  common = common_meanings(case)
  forms = Set.of(entries.map((_, entry) => entry.form))
  unused = unbanned_roots(case).filter(root => not forms.has(root))
  for meaning, word in free_words(case, coined, entries) {
    expect not unused.any(root => calls_for(case, word, common.has(meaning), root))
  }
}

// Whether a meaning has a root although it could have had a word, if only by clipping each stem
// back to its first vowel.
fn has_spare_root(case: Case, entries: Entries, meaning: Str) -> Bool {
  origin = entries[meaning].origin
  if origin is not :root(:blocked(:too_long(_))) { return origin == :root(:common) }

  older = entries.keys().first_items(entries.position(meaning) else panic("it has a word"))
  whole = Map.of(older, name => (name, entries[name].form))
  clipped = Map.of(older, name => (name, first_syllable(whole[name])))
  drafts = possible_words(case, meaning, whole)
  possible_words(case, meaning, clipped).any(((recipe, form)) => {
    drafts.any(((other, full)) => other == recipe and full.size > case.options.max_length)
      and form.size <= case.options.max_length
      and not case.sketch.banned.has(form)
      and not whole.values().has(form)
      and not handed_over(case).values().has(form)
  })
}

fn first_syllable(form: Str) -> Text { form[..(form.find_in(ascii_set("aeiou")) else 0) + 1] }

// No meaning has a spare root that a free word ahead of it calls for. But the last step can't take
// back a root that it has given, for a word that only became free on the way.
fn check_turns(case: Case, coined: Entries, entries: Entries) {
  common = common_meanings(case)
  free = free_words(case, coined, entries)
  free_all_along = free_words(case, coined, coined)
  var ahead = List<Text>()
  for meaning in case.sketch.meanings.sorted_by(each => -each.frequency) {
    entry = entries.get(meaning.name) else continue
    if free.has(meaning.name) { ahead.push(meaning.name) }
    if entry.origin is not :root(_) { continue }

    callers = ahead.filter(name => calls_for(case, free[name], common.has(name), entry.form))
    if entry == coined[meaning.name] {
      expect callers.is_empty() or not has_spare_root(case, coined, meaning.name)
    } else {
      expect not callers.any(name => free_all_along.has(name))
    }
  }
}

// All that the last step may do is give a word that nothing is made from a root that it calls for.
fn check_last_step(case: Case, coined: Entries, entries: Entries) {
  expect entries.keys() == coined.keys()
  common = common_meanings(case)
  for meaning, entry in entries.filter((meaning, entry) => entry != coined[meaning]) {
    word = coined[meaning]
    expect word.origin is :built(_) and calls_for(case, word, common.has(meaning), entry.form)
    expect not entries.any((_, other) => other.sources().has(meaning))
    expect case.sketch.roots.has(entry.form) and entry.gloss == meaning
    expect entries.count((_, other) => other.form == entry.form) == 1
    expect not entries.any((_, other) => match other.origin {
      :root(:blocked(:form_taken(owner) | :confusable_with(owner))) => owner == meaning
      else => false
    })

    match word.shortened_from {
      some(full) => expect entry.length_choice() == :replaced(full)
      none => expect entry.origin == :root(:common)
    }
  }
}

fn check_families(dictionary: Dictionary) {
  families = dictionary.families()
  expect families.size == dictionary.entries.count((_, entry) => entry.origin is :root(_))
  for meaning, _ in dictionary.entries {
    ancestors = dictionary.ancestors(meaning) else panic("it has a word")
    expect not ancestors.has(meaning) and families.any(family => family.members.has(meaning))
    for family in families {
      founder = family.members[0]
      expect family.members.has(meaning) == (founder == meaning or ancestors.has(founder))
    }
  }
}

// The words that were kept are there, and keeping all the words changes none.
fn check_keeping(case: Case, dictionary: Dictionary) {
  kept = dictionary.words().filter(word => dictionary.entries[word.meaning].is_kept)
  expect Set.of(kept) == Set.of(case.sketch.kept)

  again = case.keeping_all(dictionary, 1).grown()
  expect Set.of(again.words()) == Set.of(dictionary.words())
  expect again.unreachable.keys() == dictionary.unreachable.keys()
  expect again.unused_roots == dictionary.unused_roots
}

fn check_rules(case: Case) {
  dictionary = replayed(case.sketch, case.options).dictionary
  audit(case.sketch, case.options, dictionary)

  coined = coined_entries(case.sketch, case.options)
  check_entries(case, coined)
  check_shortening_waits(case, coined)
  check_last_step(case, coined, dictionary.entries)
  check_coverage(case, dictionary)
  check_frequencies(case, dictionary)
  check_unused_roots(case, coined, dictionary.entries)
  check_turns(case, coined, dictionary.entries)
  check_families(dictionary)
  check_keeping(case, dictionary)
}

test "any language keeps the rules" (seed: u32) { check_rules(random_case(seed)) }

test "two thousand fixed languages keep the rules" {
  set_time_limit(120s)
  for seed in 0..2000 { check_rules(random_case(u32(seed))) }
}

test "fifty languages of an everyday size keep the rules" {
  set_time_limit(120s)
  for seed in 0..50 { check_rules(everyday_case(u32(seed))) }
}

test "fifty languages with far too few roots keep the rules" {
  set_time_limit(120s)
  for seed in 0..50 { check_rules(scarce_case(u32(seed))) }
}

test "any language keeps the rules in a later round" (seed: u32) {
  check_rules(random_case(seed).next_round(seed))
}

test "two thousand fixed languages keep the rules in a later round" {
  set_time_limit(120s)
  for seed in 0..2000 { check_rules(random_case(u32(seed)).next_round(u32(seed))) }
}

test "larger languages keep the rules in a later round, with enough roots or too few" {
  set_time_limit(120s)
  for seed in 0..25 {
    check_rules(everyday_case(u32(seed)).next_round(u32(seed)))
    check_rules(scarce_case(u32(seed)).next_round(u32(seed)))
  }
}

test "any language keeps the rules with some forms banned" (seed: u32) {
  check_rules(random_case(seed).with_bans(seed))
  check_rules(random_case(seed).next_round(seed).with_bans(seed))
}

test "two thousand fixed languages keep the rules with some forms banned, in either round" {
  set_time_limit(120s)
  is_later = each(false, true)
  var banned_reasons = 0
  for seed in List.filled_by(2000, n => u32(n)) {
    first = random_case(seed)
    case = (if is_later { first.next_round(seed) } else { first }).with_bans(seed)
    check_rules(case)
    banned_reasons += "{case.grown()}".count("is banned")
  }

  expect banned_reasons > 100
}

test "larger languages keep the rules with some forms banned, with enough roots or too few" {
  set_time_limit(120s)
  for seed in 0..25 {
    check_rules(everyday_case(u32(seed)).with_bans(u32(seed)))
    check_rules(scarce_case(u32(seed)).with_bans(u32(seed)))
  }
}

test "two thousand fixed languages leave the last step nothing to do" {
  set_time_limit(120s)
  for seed in 0..2000 {
    case = random_case(u32(seed))
    expect grow(case.sketch, case.options).entries == coined_entries(case.sketch, case.options)
  }
}

// Only a large language leaves the last step much to do, so this gives it every spare root.
test "the last step keeps the rules by itself" {
  set_time_limit(120s)
  for case in List.filled_by(2000, n => random_case(u32(n)))
      + List.filled_by(10, n => everyday_case(u32(n))) {
    (coined, entries) = first_pass_stages(case.sketch, case.options)
    check_last_step(case, coined, entries)
    check_unused_roots(case, coined, entries)
    check_turns(case, coined, entries)
  }
}

test "the random languages reach every outcome" {
  var text = ""
  for seed in 0..500 {
    case = random_case(u32(seed))
    text.add("{grow(case.sketch, case.options)}")
  }

  expect text.count(
    each(
      "root (basic)",
      "root (common)",
      "root (nothing to build on)",
      "is too long",
      "kept apart from",
      "would sound like",
      "shared with",
      "derived from",
      "compound of",
      "shortened from",
      "not linked",
      "no root left",
    )
  ) >= 5
}

test "some rare languages, whose spare roots are hard to place, keep the rules" {
  check_rules(random_case(each(3607, 16222, 70420, 81626, 141868, 180060, 197776, 198419)))
}

test "some rare languages, where a word passes over a root that changes hands, keep the rules" {
  check_rules(random_case(each(4985, 13227, 36052, 39940, 61488, 68618, 74963, 84023)))
}
