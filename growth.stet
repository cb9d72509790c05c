// One pass over a network, which gives a word to every meaning that it can.

import ./building { Attempt }
import ./entry { Entry, RootReason }
import ./lexicon { Lexicon }
import ./network { Network }
import ./options { Options }
import ./roots { RootSupply }
import ./sketch { Meaning }

pub type Growth {
  pub readonly lexicon: Lexicon,
  // The meanings that called for a root when none was left.
  pub readonly wanting: Map<Text, RootReason>,
  supply: RootSupply,
  options: Options,
}

// The roots have to be different from each other, within the length limit, and shortest first.
pub fn Growth.run(
  network: Network,
  roots: [Text],
  take lexicon: Lexicon,
  options: Options,
) -> Growth {
  founders = founders_of(network, roots.size)
  supply = RootSupply(roots, founders.map(founder => founder.name))
  var growth = Growth { lexicon, wanting: Map(), supply, options }
  for founder in founders { growth.give_root(founder, :no_sources) }
  for group in network.outward_groups(name => growth.has_word(name)) {
    growth.settle(network, group)
  }

  growth
}

// Returns the meanings that get a root before any word is built, most frequent first. Those are the
// basic ones and then, while roots last, any others that have nothing to be built from.
fn founders_of(network: Network, root_count: Size) -> List<Meaning> {
  meanings = network.meanings.values()
  needy = meanings.filter(meaning => meaning.is_basic or not network.sources.has(meaning.name))
  by_need = needy.sorted_by(meaning => not meaning.is_basic)
  chosen = Set.of(by_need.first_items(root_count).map(meaning => meaning.name))
  needy.filter(meaning => chosen.has(meaning.name))
}

fn Growth.has_word(self, meaning: Str) -> Bool { @lexicon.entries.has(meaning) }

// Builds what it can of a group. Whenever that stalls, the most frequent member that's left gets a
// root, which may let the others in a circle be built from it.
fn Growth.settle(edit self, network: Network, group: [Text]) {
  members = Set.of(group)
  @build_outward(network, members, group)
  for name in group {
    if not @has_word(name) and @attempt(network, name) is :failed(reason) {
      @give_root(network.meanings[name], reason)
      if @has_word(name) {
        @build_outward(network, members, @waiting_on(network, members, [name]))
      }
    }
  }
}

// Tries to build each of the first meanings, and then the members that their words could help.
fn Growth.build_outward(edit self, network: Network, members: Set<Text>, first: [Text]) {
  var wave = copy first
  while not wave.is_empty() {
    var coined = List<Text>()
    for name in wave {
      if not @has_word(name) and @attempt(network, name) is :built(word) {
        @adopt(name, word)
        coined.push(name)
      }
    }

    wave = @waiting_on(network, members, coined)
  }
}

// The members that have no word yet and could be built from one of these, most frequent first.
fn Growth.waiting_on(self, network: Network, members: Set<Text>, sources: [Text]) -> List<Text> {
  dependents = sources.flat_map(source => network.dependents.get(source) else [])
  waiting = dependents.filter(name => members.has(name) and not @has_word(name))
  network.most_frequent_first(Set.of(waiting).keys())
}

fn Growth.attempt(self, network: Network, meaning: Str) -> Attempt {
  sources = network.sources.get(meaning) else return :failed(:no_sources)
  building.attempt(@lexicon, meaning, sources.recipes(name => @has_word(name)), @options)
}

// Gives a meaning the word that was built for it, unless a root is preferred and one is left.
fn Growth.adopt(edit self, meaning: Str, take word: Entry) {
  if word.shortened_from is some(full)
      and @options.remedy is :replace
      and @root_on_offer(meaning) is some(root) {
    @lexicon.add(meaning, Entry.root(meaning, root, :blocked(:too_long(full))))
  } else {
    @lexicon.add(meaning, word)
  }
}

fn Growth.root_on_offer(edit self, meaning: Str) -> Text? {
  @supply.offer(meaning, form => @lexicon.has_form(form))
}

fn Growth.give_root(edit self, meaning: Meaning, why_not_built: RootReason) {
  reason: RootReason = if meaning.is_basic { :basic } else { why_not_built }
  if @root_on_offer(meaning.name) is some(root) {
    @lexicon.add(meaning.name, Entry.root(meaning.name, root, reason))
  } else {
    @wanting[meaning.name] = reason
  }
}
