// One pass over a network, which gives a word to every meaning that it can.

import ./entry { Entry, RootReason }
import ./lexicon { Lexicon }
import ./network { Network }
import ./roots { RootSupply }
import ./sketch { Meaning }

pub type Growth {
  pub readonly lexicon: Lexicon,
  // The meanings that called for a root when none was left.
  pub readonly wanting: Map<Text, RootReason>,
  supply: RootSupply,
}

// The roots have to be different from each other, within the length limit, and shortest first.
pub fn Growth.run(network: Network, roots: [Text]) -> Growth {
  founders = founders_of(network, roots.size)
  supply = RootSupply(roots, founders.map(founder => founder.name))
  var growth = Growth { lexicon: Lexicon(), wanting: Map(), supply }
  for meaning in founders { growth.give_root(meaning) }
  for meaning in network.meanings {
    if not growth.has_word(meaning.name) { growth.give_root(meaning) }
  }

  growth
}

// Returns the meanings that get a root before any word is built, most frequent first. If there
// aren't enough roots, the basic meanings have the first call on them.
fn founders_of(network: Network, root_count: Size) -> List<Meaning> {
  by_need = network.meanings.sorted_by(meaning => not meaning.is_basic)
  chosen = Set.of(by_need.first_items(root_count).map(meaning => meaning.name))
  network.meanings.filter(meaning => chosen.has(meaning.name))
}

fn Growth.has_word(self, meaning: Str) -> Bool { @lexicon.entries.has(meaning) }

fn Growth.give_root(edit self, meaning: Meaning) {
  reason: RootReason = if meaning.is_basic { :basic } else { :no_sources }
  if @supply.offer(meaning.name, form => @lexicon.has_form(form)) is some(root) {
    @lexicon.add(meaning.name, Entry.root(meaning.name, root, reason))
  } else {
    @wanting[meaning.name] = reason
  }
}
