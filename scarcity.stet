// Changes who has which root in a finished growth, without running another pass. Most words are
// carried over as they are, so this is less likely than a pass to cost a meaning its word.
//
// A handover moves roots from rare meanings to more frequent ones that have no word. It only takes
// a root that no other word comes from, so every built word stays. A trade does change the words
// that come from the traded roots, and builds those again.

part of growth

// Whether no meaning goes without a word while a rarer one has a root that it could give up.
pub fn Growth.is_fair(self) -> Bool {
  claim result == @has_none_outranked()

  @outranked().is_empty()
}

// Hands those roots, and any that are unused, to the most frequent meanings that need one.
pub fn Growth.handed_over(self) -> Growth {
  proved require @has_settled_all(), @uses_only_needed_roots()
  claim identical(result.setting, @setting) and result.is_baseline() and result.has_none_outranked()
  claim @only_gives_way_to_needier(result.lexicon.entries)

  first = @without(@losers())

  // Those are too few if a new word came to be spelled like one of those roots.
  second = first.without(first.outranked())
  third = second.with_final_reasons()
  proof giving_way_chains(self, first, second.lexicon.entries)
  proof giving_way_chains(self, second, third.lexicon.entries)

  // One that lined up again and got its own root back is no newcomer.
  changed = third.lexicon.entries.filter((name, word) => {
    @lexicon.entries.get(name)?.form != word.form and @setting.network.is_founder(name)
  })

  Growth { ..third, is_handed_over: true, newcomers: Set.of(changed.keys()) }
}

// Gives some founders each other's roots, and builds again only the words that come from those.
pub fn Growth.with_trades(self, trades: Map<Text, Text>) -> Growth {
  proved require @has_settled_all(), @uses_only_needed_roots()
  claim identical(result.setting, @setting)
    and result.has_settled_all()
    and result.uses_only_needed_roots()

  var growth = @carried_over(Set.of(trades.keys()), reserved: trades)
  network = @setting.network
  for name, _ in trades {
    if network.is_founder(name) and not growth.has_word(name) {
      proof nothing_to_build_on(@setting, growth.lexicon.entries, name)
      growth.give_root(name, :no_sources)
    }
  }

  growth.settle(network.meanings.keys().filter(name => not growth.has_word(name)))
  growth
}

// Whether these entries leave out a meaning that has a word here, and that needn't give way.
pub fn Growth.is_wronged_by(self, entries: Map<Text, Entry>) -> Bool {
  claim result != @only_gives_way_to_needier(entries)

  meanings = @setting.network.meanings
  highest = @highest_wordless_frequency()
  @lexicon.entries.any((name, entry) => {
    is_outdone = highest is some(frequency) and meanings[name].frequency < frequency
    not entries.has(name) and (meanings[name].is_basic or entry.is_kept or not is_outdone)
  })
}

// Finds the holders that have to give way, by trying it with a few more in each round, rarest
// first. What's built from one gain may need no root, or give a holder a reason to keep its own.
fn Growth.losers(self) -> Set<Text> {
  proved require @has_settled_all(), @uses_only_needed_roots()
  claim every name in result { @is_outranked(name) }

  rounds = @setting.tries()
  var trial = copy self
  for done in 0..rounds {
    invariant trial.has_settled_all() and trial.uses_only_needed_roots()

    holders = trial.outranked()
    unserved = trial.line_for_roots(holders)[holders.size..].filter(name => holders.has(name))
    if unserved.is_empty() { break }
    trial = trial.without(Set.of(unserved.last_items(unserved.size.ceil_div(rounds - done))))
  }

  @outranked().filter(name => trial.lexicon.entries.get(name)?.origin is not some(:root(_)))
}

// The meanings that aren't basic or kept, have a root that no other word comes from, and are rarer
// than one that has no word.
fn Growth.outranked(self) -> Set<Text> {
  claim every name: Text { result.has(name) == @is_outranked(name) }

  meanings = @setting.network.meanings
  highest = @highest_wordless_frequency() else return Set()
  var stems = Set<Text>()
  for _, entry in @lexicon.entries {
    invariant every name: Text {
      stems.has(name)
        == any done, other in @lexicon.entries { not _rest.has(done) and other.is_made_from(name) }
    }

    stems.extend(entry.sources())
  }

  holders = @lexicon.entries.filter((name, entry) => {
    entry.origin is :root(_)
      and not entry.is_kept
      and not stems.has(name)
      and not meanings[name].is_basic
      and meanings[name].frequency < highest
  })

  Set.of(holders.keys())
}

// Returns none if every meaning has a word.
fn Growth.highest_wordless_frequency(self) -> Int? {
  claim every name, meaning in @setting.network.meanings {
    @may_give_way(name)
      == (not meaning.is_basic
        and not @setting.keeps(name)
        and result is some(highest)
        and meaning.frequency < highest)
  }

  @setting.network.meanings
    .filter_map((name, meaning) => if @has_word(name) { none } else { some(meaning.frequency) })
    .max()
}

// These holders and the meanings with no word, most frequent first. Ties go by the order in which
// they called for a root.
fn Growth.line_for_roots(self, holders: Set<Text>) -> List<Text> {
  proved require every name in holders { @setting.network.meanings.has(name) }
  claim result.size >= holders.size
  claim every name: Text {
    result.has(name) == (holders.has(name) or (@wanting.has(name) and not @has_word(name)))
  }

  claim every later in 0..result.size {
    every earlier in 0..later { @frequency(result[earlier]) >= @frequency(result[later]) }
  }

  meanings = @setting.network.meanings
  var line = holders.keys() + @wanting.keys().filter(name => not @has_word(name))
  line.sort_with((a, b) => meanings[a].frequency > meanings[b].frequency)
  line
}

// Keeps every word but those of the losers, who line up again with the meanings that have none.
fn Growth.without(self, losers: Set<Text>) -> Growth {
  proved require @has_settled_all(),
    @uses_only_needed_roots(),
    every name in losers { @is_outranked(name) }
  claim identical(result.setting, @setting) and result.is_baseline()
  claim every name, _ in @lexicon.entries { losers.has(name) or result.has_word(name) }
  claim every name, _ in result.lexicon.entries {
    if result.is_outranked(name) { @is_outranked(name) and not losers.has(name) }
  }

  var growth = @carried_over(losers)
  line = @line_for_roots(losers)
  members = Set.of(line)
  spec kept = growth
  for at, name in line {
    invariant growth.follows(kept)
    invariant every done in line[..at] { growth.is_settled(done) }

    // Once one has gone without, no later one gets a root.
    invariant every holder: Text {
      if growth.has_root(holder) and not kept.has_word(holder) {
        every other in line {
          growth.has_word(other) or @frequency(other) <= @frequency(holder)
        }
      }
    }

    growth.take_turn(name, members)
  }

  prove @only_gives_way_to_needier(growth.lexicon.entries)
  prove every name, word in @lexicon.entries {
    word.origin is :root(_) or growth.lexicon.entries.get(name) == word
  }

  prove every name: Text {
    if growth.is_outranked(name) { kept.has_word(name) }
  }

  prove every name: Text {
    if growth.is_outranked(name) { @is_outranked(name) }
  } by {
    keeping_outranks_no_more(self, growth, name)
  }

  growth
}

// A reason for a root may name the meaning that has a form, and who that is isn't known until the
// roots have stopped moving. This works out each reason again, and changes no form.
fn Growth.with_final_reasons(self) -> Growth {
  proved require @is_baseline(), @has_none_outranked()
  claim identical(result.setting, @setting) and result.is_baseline() and result.has_none_outranked()
  claim every name: Text { result.has_word(name) == @has_word(name) }

  carried = @carried_over()
  proof same_words_same_standing(self, carried)

  var wanting = Map<Text, RootReason>()
  for name, reason in @wanting {
    invariant every done, _ in @wanting { _rest.has(done) or @has_word(done) or wanting.has(done) }

    if @has_word(name) { continue }
    wanting[name] = if reason is :basic { :basic } else { carried.why_not_built(name, self) }
  }

  prove every name, _ in @setting.network.meanings { carried.has_word(name) or wanting.has(name) }
  Growth { ..carried, wanting, supply: @supply }
}

// Starts afresh with the words that there are, apart from those that are left out and any that come
// from them. The meanings that have no word have yet to call for a root.
fn Growth.carried_over(
  self,
  left_out: Set<Text> = Set(),
  reserved: Map<Text, Text> = Map(),
) -> Growth {
  proved require @uses_only_needed_roots()
  claim result.is_part_of(self) and result.uses_only_needed_roots() and result.wanting.is_empty()
  claim identical(result.supply.reserved, reserved)
  claim if @builds_nothing_on(left_out) {
    every name: Text {
      result.has_word(name)
        == (@setting.keeps(name) or (@has_word(name) and not left_out.has(name)))
    }
  }

  var growth = Growth(@setting, Plan { served_first: Set(), reserved })
  for name, word in @lexicon.entries {
    invariant growth.is_part_of(self) and growth.uses_only_needed_roots()
    invariant growth.wanting.is_empty() and identical(growth.supply.reserved, reserved)
    invariant every other: Text {
      if growth.has_word(other) { @setting.keeps(other) or not _rest.has(other) }
    }

    invariant if @builds_nothing_on(left_out) {
      every other: Text {
        growth.has_word(other)
          == (@setting.keeps(other)
            or (@has_word(other) and not _rest.has(other) and not left_out.has(other)))
      }
    }

    if word.is_kept or left_out.has(name) { continue }
    if word.sources().all(source => growth.has_word(source)) { growth.carry(name, self) }
  }

  growth
}

// Gives a meaning the word that it had. A root's reason is worked out again, since the word that
// stood in its way may be gone.
fn Growth.carry(edit self, meaning: Str, earlier: Growth) {
  proved require @is_part_of(earlier),
    earlier.uses_only_needed_roots(),
    not @has_word(meaning),
    earlier.has_word(meaning),
    @lexicon.has_sources(earlier.lexicon.entries[meaning])
  claim @is_part_of(earlier) and identical(@wanting, old @wanting)
  claim every name: Text {
    @has_word(name) == (name == meaning or (old self).has_word(name))
  }

  var word = copy earlier.lexicon.entries[meaning]
  if word.origin is :root(old_reason) and old_reason is not :basic {
    word = Entry.root(meaning, word.form, @why_not_built(meaning, earlier))
  }

  if earlier.passed_over.get(meaning) is some(owners) {
    @passed_over[meaning] = owners.filter(owner => @has_word(owner))
  }

  spec before = @lexicon.entries
  prove is_true(@setting, before, meaning, word)
  @lexicon.add(meaning, word)
  proof adding_keeps_truth(
    @setting.network.sketch, @setting.options, before, @lexicon.entries, meaning,
  )
}

// Why a meaning calls for a root. A form that's free so far may be taken in the `finished` growth.
fn Growth.why_not_built(self, meaning: Str, finished: Growth) -> RootReason {
  proved require @needs_word(meaning), identical(finished.setting, @setting)
  claim @calls_for_root(meaning, result)

  offered = @setting.network.sources.get(meaning)
  recipes = offered.map(sources => sources.recipes(name => @has_word(name))) else []
  proof recipes_give_every_form(@setting, @lexicon.entries, meaning, recipes)
  building.why_not(@lexicon, finished.lexicon, meaning, recipes, @setting.options)
}
