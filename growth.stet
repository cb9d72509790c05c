// One pass over a network, which gives a word to every meaning that it can.

part scarcity, proofs/growth, proofs/scarcity

import ./building { Attempt }
import ./entry { Entry, Recipe, RootReason }
import ./lexicon { Lexicon }
import ./plan { Plan }
import ./record { adding_keeps_truth, could_be, fits, full_form, is_accurate, offers }
import ./roots { RootSupply }
import ./setting { Setting }

pub type Growth {
  pub readonly setting: Frozen<Setting>,
  pub readonly lexicon: Lexicon,
  // The meanings that called for a root when none was left.
  pub readonly wanting: Map<Text, RootReason> = Map(),
  // For each meaning that had to pass over a form, the meanings that have those forms. One that
  // took a spare root has no use for them, and is left out.
  pub readonly passed_over: Map<Text, List<Text>> = Map(),
  // The meanings that took a root although a word could be built for them.
  pub readonly spared: Set<Text> = Set(),
  // Whether roots have changed hands since the pass.
  pub readonly is_handed_over: Bool = false,
  // The founders that have only just got their roots, from whatever was left or came free.
  pub readonly newcomers: Set<Text> = Set(),
  supply: RootSupply,
  favored: Set<Text>,
  replacements_left: Size,
}
  claim identical(@lexicon.rules, @setting.kept.rules)
  claim every name, _ in @lexicon.entries { @setting.network.meanings.has(name) }
  claim every name, _ in @wanting { @setting.network.meanings.has(name) }
  claim every _, reason in @wanting {
    if reason is :blocked(:banned(form)) { @lexicon.rules.bans(form) }
  }
  claim every name in @spared { @lexicon.entries.has(name) }
  claim every _, owners in @passed_over {
    every owner in owners { @lexicon.entries.has(owner) }
  }
  claim every name, entry in @lexicon.entries { is_true(@setting, @lexicon.entries, name, entry) }
  claim every name, entry in @setting.kept.entries { @lexicon.entries.get(name) == entry }
  claim every name, entry in @lexicon.entries { entry.is_kept == @setting.keeps(name) }

  // No root is lost, and a meaning only goes without one if none is free.
  claim every root in @setting.roots { @lexicon.has_form(root) or @supply.holds(root) }
  claim @wanting.is_empty() or @supply.free.is_empty()
  claim every method { @follows(old self) }

pub spec fn is_true(setting: Setting, entries: Map<Text, Entry>, name: Str, entry: Entry) -> Bool {
  is_accurate(setting.network.sketch, setting.options, entries, name, entry)
}

// What a pass never undoes.
spec fn Growth.follows(self, earlier: Growth) -> Bool {
  identical(@setting, earlier.setting)
    and identical(@supply.reserved, earlier.supply.reserved)
    and (not earlier.uses_only_needed_roots() or @uses_only_needed_roots())
    and (every name: Text {
      if earlier.is_settled(name) { @is_settled(name) }
    })
    and (every name, entry in earlier.lexicon.entries { @lexicon.entries.get(name) == entry })
    and every form: Text {
      if earlier.lexicon.has_form(form) { @lexicon.has_form(form) }
    }
}

// It has only the kept words so far.
fn Growth.new(setting: Frozen<Setting>, plan: Plan) -> Growth {
  Growth {
    setting,
    lexicon: copy setting.kept,
    supply: RootSupply(setting.roots, plan.reserved),
    favored: plan.favored,
    replacements_left: plan.replacements,
  }
}

pub fn Growth.run(setting: Frozen<Setting>, plan: Plan) -> Growth {
  proved require plan.suits(setting)
  claim identical(result.setting, setting)
  claim result.has_settled_all()
  claim if plan.offers_no_spares() { result.uses_only_needed_roots() }
  claim if plan.offers_no_spares() and plan.reserves_only_for_served_first() {
    result.wanting.is_empty() or result.has_used_every_root()
  }

  var growth = Growth(setting, plan)
  for name in plan.served_first {
    invariant every later: Text {
      if _rest.has(later) { not growth.has_word(later) }
    }

    invariant every holder, root in plan.reserved {
      if plan.served_first.has(holder) and not _rest.has(holder) {
        not growth.lexicon.is_fresh(root)
      }
    }

    proof nothing_to_build_on(setting, growth.lexicon.entries, name)
    growth.give_root(name, :no_sources)
  }

  groups = setting.network.outward_groups(name => growth.has_word(name))
  spec founded = growth
  for at, group in groups {
    invariant growth.follows(founded)
    invariant every done in groups[..at] {
      every name in done { growth.is_settled(name) }
    }

    growth.settle(group)
  }

  growth
}

pub spec fn Growth.is_settled(self, meaning: Str) -> Bool {
  @lexicon.entries.has(meaning) or @wanting.has(meaning)
}

// Every meaning has had its turn, though some may have no word.
pub spec fn Growth.has_settled_all(self) -> Bool {
  every name, _ in @setting.network.meanings { @is_settled(name) }
}

pub spec fn Growth.has_used_every_root(self) -> Bool {
  every root in @setting.roots { @lexicon.has_form(root) }
}

// No spare root has been spent, and none may be.
pub spec fn Growth.uses_only_needed_roots(self) -> Bool {
  @spared.is_empty()
    and @favored.is_empty()
    and @replacements_left == 0
    and every _, entry in @lexicon.entries { entry.origin is not :root(:common) }
}

// What each stage hands to the next, until the spare roots are spent. It has used only the roots
// that it needs, and left none unused while a meaning goes without.
pub spec fn Growth.is_baseline(self) -> Bool {
  @has_settled_all()
    and @uses_only_needed_roots()
    and (@has_used_every_root()
      or every name, _ in @setting.network.meanings { @lexicon.entries.has(name) })
}

spec fn Growth.needs_word(self, meaning: Str) -> Bool {
  @setting.network.meanings.has(meaning) and not @lexicon.entries.has(meaning)
}

fn Growth.has_word(self, meaning: Str) -> Bool { @lexicon.entries.has(meaning) }

// Builds what it can of a group. Whenever that stalls, the most frequent member that's left gets a
// root, which may let the others in a circle be built from it.
fn Growth.settle(edit self, group: [Text]) {
  proved require every name in group { @setting.network.meanings.has(name) }
  claim every name in group { @is_settled(name) }

  members = Set.of(group)
  @build_outward(members, group)
  for name in group { @take_turn(name, members) }
}

// Builds a meaning's word or else calls for a root, and then builds the members that it lets in.
fn Growth.take_turn(edit self, name: Str, members: Set<Text>) {
  proved require members.has(name),
    every member in members { @setting.network.meanings.has(member) }
  claim @is_settled(name)
  claim every other: Text {
    if @has_root(other) and not (old self).has_root(other) and (old self).uses_only_needed_roots() {
      other == name and ((old @wanting).is_empty() or @supply.reserved.has(name))
    }
  }

  if @has_word(name) { return }
  match @attempt(name) {
    :built(word) => @adopt(name, word)
    :failed(reason) => {
      @give_root(name, reason)
      if @setting.network.is_founder(name) and @has_word(name) { @newcomers.add(name) }
    }
  }

  if @has_word(name) { @build_outward(members, @waiting_on(members, [name])) }
}

// Tries to build each of the first meanings, and then the members that their words could help. One
// that would be shortened is put off until none can be built whole, since that may give it a word.
fn Growth.build_outward(edit self, members: Set<Text>, first: [Text]) {
  proved require every name in members { @setting.network.meanings.has(name) }
  proved require every name in first { members.has(name) }
  claim @adds_no_root_to(old self)

  var wave = copy first, put_off = Deque<Text>()
  loop {
    decreases (@setting.network.meanings.size - @lexicon.entries.size, wave.size, put_off.size)
    invariant every name in wave { members.has(name) }
    invariant every name in put_off { members.has(name) }
    invariant @adds_no_root_to(old self)

    may_shorten = wave.is_empty() or members.size == 1
    if wave.is_empty() { wave.push(put_off.pop_front() else break) }

    var coined = List<Text>()
    spec words = @lexicon.entries.size
    spec waiting = put_off.size
    for name in wave {
      invariant @adds_no_root_to(old self)
      invariant @lexicon.entries.size == words + coined.size
      invariant not may_shorten or put_off.size == waiting

      if @has_word(name) { continue }
      match @attempt(name) {
        :built(word) => if may_shorten or word.shortened_from is none {
          @adopt(name, word)
          coined.push(name)
        } else {
          put_off.push_back(name)
        }
        // One that has gone without a root may have a new reason, now that a source has a word.
        :failed(reason) => if @wanting.get(name) is some(:no_sources | :blocked(_)) {
          @wanting[name] = reason
        }
      }
    }

    proof no_more_words_than_meanings(self)
    wave = @waiting_on(members, coined)
  }
}

// The members that have no word yet and could be built from one of these, most frequent first.
fn Growth.waiting_on(self, members: Set<Text>, sources: [Text]) -> List<Text> {
  proved require every name in members { @setting.network.meanings.has(name) }
  claim every name in result { members.has(name) }
  claim if sources.is_empty() { result.is_empty() }

  dependents = sources.flat_map(source => @setting.network.dependents.get(source) else [])
  waiting = dependents.filter(name => members.has(name) and not @has_word(name))
  @setting.network.most_frequent_first(Set.of(waiting).keys())
}

fn Growth.attempt(edit self, meaning: Str) -> Attempt {
  proved require @needs_word(meaning)
  claim identical(@lexicon, old @lexicon) and identical(@wanting, old @wanting)
  claim match result {
    :built(word) => @may_adopt(meaning, word)
    :failed(reason) => @calls_for_root(meaning, reason)
  }

  sources = @setting.network.sources.get(meaning) else return :failed(:no_sources)
  recipes = sources.recipes(name => @has_word(name))
  proof recipes_give_every_form(@setting, @lexicon.entries, meaning, recipes)
  var owners = List<Text>()
  outcome = building.attempt(@lexicon, meaning, recipes, @setting.options, edit owners)
  if owners.is_empty() { @passed_over.swap_remove(meaning) } else { @passed_over[meaning] = owners }
  outcome
}

// Gives a meaning the word that was built for it, unless the plan has a root for it that's better.
fn Growth.adopt(edit self, meaning: Str, take word: Entry) {
  proved require @needs_word(meaning), @may_adopt(meaning, word)
  claim @has_word(meaning) and @lexicon.entries.size == old @lexicon.entries.size + 1
  claim @adds_no_root_to(old self)

  spec before = @lexicon.entries
  if @root_on_offer(meaning) is some(root) and @prefers_root(meaning, word, root) {
    if not @favored.has(meaning) { @replacements_left -= 1 }
    @lexicon.add(meaning, Entry.root(meaning, root, word.reason_for_spare_root()))
    @spared.add(meaning)
    @passed_over.swap_remove(meaning)
  } else {
    @lexicon.add(meaning, word)
  }

  proof adding_keeps_truth(
    @setting.network.sketch, @setting.options, before, @lexicon.entries, meaning,
  )
}

fn Growth.prefers_root(self, meaning: Str, word: Entry, root: Str) -> Bool {
  may_have_one =
    @favored.has(meaning) or (word.shortened_from is not none and @replacements_left > 0)
  may_have_one and @setting.demand.wants(meaning, word, root)
}

fn Growth.root_on_offer(edit self, meaning: Str) -> Text? {
  @supply.offer(meaning, form => @lexicon.is_fresh(form))
}

fn Growth.give_root(edit self, meaning: Str, why_not_built: RootReason) {
  proved require @needs_word(meaning),
    why_not_built is :no_sources | :blocked(_),
    @setting.network.meanings[meaning].is_basic or @calls_for_root(meaning, why_not_built)
  claim @is_settled(meaning)
  claim if @has_word(meaning) { (old @wanting).is_empty() or @supply.reserved.has(meaning) }
  claim if @supply.reserved.get(meaning) is some(root) { not @lexicon.is_fresh(root) }
  claim every other: Text {
    other == meaning or @has_word(other) == (old self).has_word(other)
  }

  reason: RootReason = if @setting.network.meanings[meaning].is_basic {
    :basic
  } else {
    why_not_built
  }

  if @root_on_offer(meaning) is some(root) {
    spec before = @lexicon.entries
    @lexicon.add(meaning, Entry.root(meaning, root, reason))
    proof adding_keeps_truth(
      @setting.network.sketch, @setting.options, before, @lexicon.entries, meaning,
    )
  } else {
    @wanting[meaning] = reason
  }
}
