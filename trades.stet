// Finds the meanings that could have shorter roots than a pass gave them.

import ./growth { Growth }
import ./leftovers { Leftovers }
import ./roots { RootSupply }
import ./spelling

// Pairs the roots that would stay unused, shortest first, with the most frequent meanings that have
// longer ones. Each root that's given up is on offer in its turn.
pub fn for_unused_roots(growth: Growth, refused: Set<Text>, most: Int) -> Map<Text, Text> {
  roots = growth.setting.roots
  final = Leftovers.hand_out(growth).lexicon
  var unused = Set.of(roots.filter(root => growth.lexicon.is_fresh(root) and final.is_fresh(root)))
  var supply = RootSupply(roots, Map()), trades = Map<Text, Text>()
  for holding in holdings(growth).filter(holding => not refused.has(holding.meaning)) {
    if trades.size == most { break }
    root = supply.offer(holding.meaning, form => unused.has(form)) else break
    if spelling.length(root) < spelling.length(holding.root) {
      trades[holding.meaning] = root
      unused.swap_remove(root)
      unused.add(holding.root)
    }
  }

  trades
}

// Trades some meanings' roots among them, so that the more frequent have the shorter ones. A root
// that's already of the right length stays, so that as few words change as may be.
pub fn by_frequency(growth: Growth, may_trade: fn(Str) -> Bool) -> Map<Text, Text> {
  held = holdings(growth).filter(holding => may_trade(holding.meaning))
  lengths = held.map(holding => spelling.length(holding.root)).sorted()
  var misplaced = List<Holding>()
  for at, holding in held {
    if spelling.length(holding.root) != lengths[at] { misplaced.push(holding) }
  }

  shortest_first = misplaced.sorted_by(holding => spelling.length(holding.root))
  var trades = Map<Text, Text>()
  for at, holding in misplaced { trades[holding.meaning] = shortest_first[at].root }
  trades
}

// The founders that have a longer root than a less frequent one has.
pub fn slighted_founders(growth: Growth) -> List<Text> {
  network = growth.setting.network
  held = holdings(growth).filter(holding => network.is_founder(holding.meaning)).reversed()
  var slighted = List<Text>(), shortest = Int.max_value()
  for alike in held.chunks_by(holding => network.meanings.get(holding.meaning)?.frequency) {
    for holding in alike {
      if spelling.length(holding.root) > shortest { slighted.push(holding.meaning) }
    }

    for holding in alike { shortest = min(shortest, spelling.length(holding.root)) }
  }

  slighted
}

pub fn are_founders_in_order(growth: Growth) -> Bool { slighted_founders(growth).is_empty() }

pub fn root_holders(growth: Growth) -> List<Text> {
  holdings(growth).map(holding => holding.meaning)
}

data Holding { meaning: Text, root: Text }

// The meanings that have roots which they could trade, most frequent first.
fn holdings(growth: Growth) -> List<Holding> {
  growth.setting.network.meanings.filter_map((meaning, _) => {
    entry = try growth.lexicon.entries.get(meaning)
    if entry.origin is not :root(_) or entry.is_kept { return none }
    some(Holding { meaning, root: entry.form })
  })
}
