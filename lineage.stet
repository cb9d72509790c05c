// Puts the kept words in an order in which they could have been coined.

import ./entry { Entry }
import ./network { outward_groups }

// A kept word, with its position in the sketch's list and each history that fits it, best first.
pub data KeptWord { form: Text, position: Int, histories: List<Entry> }

// One way for a meaning to get its word. In a circle, the ready way with the least `turn` is next.
data Way { meaning: Text, form: Text, sources: List<Text>, is_shared: Bool, turn: Turn }
data Turn { is_fallback: Bool, is_clipped: Bool, position: Int }

Turn is Ordered

type Lineage {
  ways: Map<Text, List<Way>> = Map(),
  // For each meaning, the ways that need its word.
  uses: Map<Text, List<Way>> = Map(),
  // The meanings that have had their turns, in order, and their forms.
  done: Set<Text> = Set(),
  forms: Set<Text> = Set(),
}

// Each meaning comes after the sources of its best history, unless that would make a circle. One
// that comes before those of all its histories is to be a root. Ties keep the order of `words`.
pub fn coining_order(words: Map<Text, KeptWord>) -> Set<Text> {
  claim every name: Text { result.has(name) == words.has(name) }

  owners = possible_owners(words)
  var lineage = Lineage.of(words, owners)
  var pending = lineage.groups(words.keys()).reversed().map(group => (group, splits(words.size)))
  while pending.pop() is some((group, splits_left)) {
    decreases ((1 << 56) - lineage.done.size, pending.size)

    members = Set.of(group)
    lineage.spread(members, group.flat_map(name => lineage.ways.get(name) else []))
    for root in group.sorted_by(name => (not owners.has(name), words[name].position)) {
      if splits_left > 0 and group.any(name => lineage.done.has(name)) { break }
      if not lineage.done.has(root) {
        lineage.spread(members, lineage.coin(root, words[root].form))
      }
    }

    // What's left may be several smaller circles, and words that only come from those.
    left = group.filter(name => not lineage.done.has(name))
    if left.is_empty() { continue }
    pending += lineage.groups(left).reversed().map(part => (part, splits_left - 1))
  }

  lineage.done
}

// How deep to look for circles within circles. Each level may take time in proportion to all the
// words, so a large list gets fewer. Below that, whatever is left takes roots in the list's order.
fn splits(word_count: Size) -> Int { 1_000_000 / (word_count + 1) + 1 }

// The meanings that all the others with their form could share from. Only one of those can have the
// word as its own.
fn possible_owners(words: Map<Text, KeptWord>) -> Set<Text> {
  groups = outward_groups(Set.of(words.keys()), name => {
    shared = words[name].histories.filter(word => word.origin is :built(:shared(_)))
    shared.flat_map(word => word.sources())
  })

  var forms = Set<Text>(), owners = Set<Text>()
  for group in groups {
    if group.first() is some(name) and forms.add(words[name].form) { owners.extend(group) }
  }

  owners
}

fn Lineage.of(words: Map<Text, KeptWord>, owners: Set<Text>) -> Lineage {
  claim result.done.is_empty()

  var lineage = Lineage {}
  for meaning, kept in words {
    for rank, word in kept.histories {
      is_shared = word.origin is :built(:shared(_))
      if not is_shared and not owners.has(meaning) { continue }

      is_clipped = word.shortened_from is not none
      turn = Turn { is_fallback: rank > 0, is_clipped, position: kept.position }
      way = Way { meaning, form: kept.form, sources: word.sources(), is_shared, turn }
      for source in way.sources { lineage.uses.get_or_insert(source, []).push(way) }
      lineage.ways.get_or_insert(meaning, []).push(way)
    }
  }

  lineage
}

fn Lineage.groups(self, names: [Text]) -> List<List<Text>> {
  claim every name: Text {
    names.has(name) == any group in result { group.has(name) }
  }

  outward_groups(Set.of(names), name => (@ways.get(name) else []).flat_map(way => way.sources))
}

// Follows those of these ways that are ready, and then those that they open to the other members.
fn Lineage.spread(edit self, members: Set<Text>, first: [Way]) {
  claim @done.size >= old @done.size and every name in old @done { @done.has(name) }
  claim every name in @done { (old @done).has(name) or members.has(name) }

  var ready = Heap.of(@ready_among(first), goes_before)
  while ready.pop(goes_before) is some(way) {
    decreases ((1 << 56) - @done.size, ready.size)

    if @done.has(way.meaning) or not members.has(way.meaning) { continue }
    if @forms.has(way.form) and not way.is_shared { continue }
    for next in @ready_among(@coin(way.meaning, way.form)) { ready.push(next, goes_before) }
  }
}

// Gives a meaning its turn, and returns the ways that need its word.
fn Lineage.coin(edit self, meaning: Str, form: Str) -> List<Way> {
  @done.add(meaning)
  @forms.add(form)
  @uses.swap_remove(meaning) else []
}

fn Lineage.ready_among(self, ways: [Way]) -> List<Way> {
  ways.filter(way => way.sources.all(source => @done.has(source)))
}

fn goes_before(a: Way, b: Way) -> Bool { a.turn < b.turn }
