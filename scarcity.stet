// Moves roots from rare meanings to more frequent ones that have no word. Only a root that no other
// word comes from is moved, so unlike another pass this changes no built word.

part of growth

// Each meaning that has a word here has one of these entries, unless it had to give way.
pub spec fn Growth.only_gives_way_to_needier(self, entries: Map<Text, Entry>) -> Bool {
  every name, _ in @lexicon.entries { entries.has(name) or @may_give_way(name) }
}

// Whether a meaning isn't basic, and a more frequent one has no word.
spec fn Growth.may_give_way(self, name: Str) -> Bool {
  @setting.network.meanings.get(name) is some(meaning)
    and not meaning.is_basic
    and any other, needy in @setting.network.meanings {
      not @lexicon.entries.has(other) and needy.frequency > meaning.frequency
    }
}

// Whether no meaning goes without a word while a rarer one has a root that it could give up.
pub fn Growth.is_fair(self) -> Bool { @outranked().is_empty() }

// Hands those roots, and any that are unused, to the most frequent meanings that need one.
pub fn Growth.handed_over(self, rounds: Size) -> Growth {
  first = @without(@losers(rounds))

  // Those are too few if a new word came to be spelled like one of those roots.
  second = first.without(first.outranked())

  // A root's reason may name the meaning that has a form, and only now is it known who does.
  second.without(Set())
}

// Finds the holders that have to give way, by trying it with a few more in each round, rarest
// first. What's built from one gain may need no root, or give a holder a reason to keep its own.
fn Growth.losers(self, rounds: Size) -> Set<Text> {
  var trial = copy self
  for done in 0..rounds {
    holders = trial.outranked()
    unserved = trial.line_for_roots(holders)[holders.size..].filter(name => holders.has(name))
    if unserved.is_empty() { break }
    trial = trial.without(Set.of(unserved.last_items(unserved.size.ceil_div(rounds - done))))
  }

  @outranked().filter(name => trial.lexicon.entries.get(name)?.origin is not some(:root(_)))
}

// The meanings that aren't basic, have a root that no other word comes from, and are rarer than
// one that has no word.
fn Growth.outranked(self) -> Set<Text> {
  meanings = @setting.network.meanings
  wordless = meanings.filter((name, _) => not @has_word(name))
  highest = wordless.map((_, meaning) => meaning.frequency).max() else return Set()
  stems = Set.of(@lexicon.entries.values().flat_map(entry => entry.sources()))
  holders = @lexicon.entries.filter((name, entry) => {
    entry.origin is :root(_)
      and not stems.has(name)
      and not meanings[name].is_basic
      and meanings[name].frequency < highest
  })

  Set.of(holders.keys())
}

// These holders and the meanings with no word, most frequent first. Ties go by the order in which
// they called for a root.
fn Growth.line_for_roots(self, holders: Set<Text>) -> List<Text> {
  meanings = @setting.network.meanings
  var line = holders.keys() + @wanting.keys().filter(name => not @has_word(name))
  line.sort_with((a, b) => meanings[a].frequency > meanings[b].frequency)
  line
}

// Keeps every word but those of the losers, who line up again with the meanings that have none.
fn Growth.without(self, losers: Set<Text>) -> Growth {
  var growth = Growth {
    setting: @setting,
    lexicon: Lexicon(@setting.rules),
    supply: RootSupply(@setting.roots, Map()),
    favored: Set(),
    replacements_left: 0,
  }

  for name, _ in @lexicon.entries {
    if not losers.has(name) { growth.keep(name, self) }
  }

  line = @line_for_roots(losers)
  members = Set.of(line)
  for name in line { growth.take_turn(name, members) }
  growth
}

// Gives a meaning the word that it had. A root's reason is worked out again, since the word that
// stood in its way may be gone.
fn Growth.keep(edit self, meaning: Str, earlier: Growth) {
  var word = copy earlier.lexicon.entries[meaning]
  if word.origin is :root(:blocked(_)) and @setting.network.sources.get(meaning) is some(sources) {
    recipes = sources.recipes(name => @has_word(name))
    reason = building.why_not(@lexicon, earlier.lexicon, meaning, recipes, @setting.options)
    word = Entry.root(meaning, word.form, reason)
  }

  if earlier.passed_over.get(meaning) is some(owners) {
    @passed_over[meaning] = owners.filter(owner => @has_word(owner))
  }

  @lexicon.add(meaning, word)
}
