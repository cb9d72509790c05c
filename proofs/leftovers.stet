// What the last step's counts and lines stand for.

part of leftovers

// The holds are counted truly, and each free word that wants a root is waiting in its line.
spec fn Leftovers.is_consistent(self, growth: Growth) -> Bool {
  identical(@lexicon.rules, growth.lexicon.rules)
    and @is_lined_up(growth.setting)
    and (every name: Text {
      @hold_count(name) == times_held(growth, @lexicon.entries, name)
    })
    and (every name, _ in @lexicon.entries { growth.lexicon.entries.has(name) })
    and every name, word in growth.lexicon.entries {
      @lexicon.entries.get(name) is some(entry)
        and (entry == word or (entry.replaces(word) and @hold_count(name) == 0))
    }
}

spec fn Leftovers.is_lined_up(self, setting: Setting) -> Bool {
  every longest: Int {
    every rank: Int {
      @times_waiting(longest, rank) == Int(@is_due(setting, longest, rank))
    }
  }
}

spec fn Leftovers.times_waiting(self, longest: Int, rank: Int) -> Int {
  if @waiting.get(longest) is some(ranks) { ranks.items().count_of(rank) } else { 0 }
}

spec fn Leftovers.is_due(self, setting: Setting, longest: Int, rank: Int) -> Bool {
  0 <= rank < setting.network.meanings.size
    and longest > 0
    and longest == @longest_due(setting, setting.network.meanings.key_at(rank))
}

spec fn Leftovers.longest_due(self, setting: Setting, name: Str) -> Int {
  word = @lexicon.entries.get(name) else return 0
  if @hold_count(name) == 0 { setting.demand.longest_root(name, word) } else { 0 }
}

spec fn Leftovers.hold_count(self, name: Str) -> Int { @holds.get(name) else 0 }

// The words that an entry holds in place: its sources, and those whose forms it passed over.
spec fn held_by_spec(growth: Growth, holder: Str) -> [Text] {
  word = growth.lexicon.entries.get(holder) else return []
  sources: [Text] = match word.origin {
    :root(_) => []
    :built(:shared(source) | :derived(source, _)) => [source]
    :built(:compound(modifier, head)) => [modifier, head]
  }

  sources + (growth.passed_over.get(holder) else [])
}

// How often a word is held by the entries that are still as the pass left them.
spec fn times_held(growth: Growth, entries: Map<Text, Entry>, name: Str) -> Int {
  times_held_by_first(growth, entries, name, growth.lexicon.entries.size)
}

spec fn times_held_by_first(
  growth: Growth,
  entries: Map<Text, Entry>,
  name: Str,
  count: Int,
) -> Int {
  claim result >= 0

  if not 0 < count <= growth.lexicon.entries.size { return 0 }
  holder = growth.lexicon.entries.key_at(count - 1)
  times_held_by_first(growth, entries, name, count - 1)
    + times_held_by(growth, entries, holder, name)
}

spec fn times_held_by(growth: Growth, entries: Map<Text, Entry>, holder: Str, name: Str) -> Int {
  is_unchanged = entries.get(holder) == growth.lexicon.entries.get(holder)
  if is_unchanged { held_by_spec(growth, holder).count_of(name) } else { 0 }
}

proof fn free_means_unheld(growth: Growth, entries: Map<Text, Entry>) {
  claim every name: Text {
    is_free(growth, entries, name) == (times_held(growth, entries, name) == 0)
  } by {
    unheld_by_first(growth, entries, name, growth.lexicon.entries.size)
  }
}

proof fn unheld_by_first(growth: Growth, entries: Map<Text, Entry>, name: Str, count: Int) {
  require 0 <= count <= growth.lexicon.entries.size
  claim (times_held_by_first(growth, entries, name, count) == 0) == every at in 0..count {
    times_held_by(growth, entries, growth.lexicon.entries.key_at(at), name) == 0
  }

  if count > 0 { unheld_by_first(growth, entries, name, count - 1) }
}

proof fn giving_up_releases(
  growth: Growth,
  before: Map<Text, Entry>,
  after: Map<Text, Entry>,
  holder: Str,
) {
  require changes_one(growth, before, after, holder)
  claim every name: Text {
    times_held(growth, after, name)
      == times_held(growth, before, name) - held_by_spec(growth, holder).count_of(name)
  } by {
    released_by_first(growth, before, after, holder, name, growth.lexicon.entries.size)
  }
}

proof fn released_by_first(
  growth: Growth,
  before: Map<Text, Entry>,
  after: Map<Text, Entry>,
  holder: Str,
  name: Str,
  count: Int,
) {
  require changes_one(growth, before, after, holder), 0 <= count <= growth.lexicon.entries.size
  claim times_held_by_first(growth, before, name, count)
      - times_held_by_first(growth, after, name, count)
    == if growth.lexicon.entries.position(holder) is some(at) and at < count {
      held_by_spec(growth, holder).count_of(name)
    } else {
      0
    }

  if count > 0 {
    released_by_first(growth, before, after, holder, name, count - 1)
  }
}

spec fn changes_one(
  growth: Growth,
  before: Map<Text, Entry>,
  after: Map<Text, Entry>,
  holder: Str,
) -> Bool {
  growth.lexicon.entries.has(holder)
    and before.get(holder) == growth.lexicon.entries.get(holder)
    and after.get(holder) != before.get(holder)
    and every other: Text { other == holder or after.get(other) == before.get(other) }
}

// A free word is no other's source, so changing it leaves them spelled as they say.
pub proof fn last_step_keeps_truth(growth: Growth, entries: Map<Text, Entry>) {
  require changes_only_free_words(growth, entries)
  claim every name, word in entries {
    is_spelled(growth.setting.network.sketch, growth.setting.options, entries, name, word)
  } by {
    prove every source: Text {
      if word.is_made_from(source) { entries.get(source) == growth.lexicon.entries.get(source) }
    }
  }

  claim every name, word in entries {
    is_recorded(
      growth.setting.network.sketch, growth.setting.options, growth.lexicon.entries, name, word,
    )
  }
}

// No pass and no last step changes a kept word.
pub proof fn kept_words_stay(growth: Growth, entries: Map<Text, Entry>) {
  require changes_only_free_words(growth, entries)
  claim every name, word in growth.setting.kept.entries { entries.get(name) == word }
  claim every name, word in entries { word.is_kept == growth.setting.keeps(name) }
  claim every _, word in entries {
    if word.is_kept {
      word.origin is :root(:kept) | :built(_) and every source: Text {
        if word.is_made_from(source) { growth.setting.keeps(source) }
      }
    }
  }
}
