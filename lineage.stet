// Puts the kept words in an order in which they could have been coined.

import ./entry { Entry }
import ./memory
import ./network { outward_groups }

// A kept word, with its position in the sketch's list and each history that fits it, best first.
pub data KeptWord { form: Text, position: Int, histories: List<Entry> }

// One way for a meaning to get its word. In a circle, the ready way with the least `turn` is next.
data Way { meaning: Text, form: Text, sources: List<Text>, is_shared: Bool, turn: Turn }
data Turn { is_fallback: Bool, is_clipped: Bool, position: Int }

Turn is Ordered

// Meanings that could all come from one another, or one that's in no circle.
data Circle { members: List<Text>, splits_left: Size }

type Lineage {
  ways: Map<Text, List<Way>> = Map(),
  // For each meaning, the ways that need its word.
  uses: Map<Text, List<Way>> = Map(),
  // The meanings that have had their turns, in order, and their forms.
  done: Set<Text> = Set(),
  forms: Set<Text> = Set(),
}

// Each meaning comes after the sources of its best history, unless it has to go first in a circle.
// One that comes before those of all its histories is to be a root. Ties keep the order of `words`.
pub fn coining_order(words: Map<Text, KeptWord>) -> Set<Text> {
  claim every name: Text { result.has(name) == words.has(name) }

  owners = possible_owners(words)
  var lineage = Lineage.of(words, owners)
  var pending = lineage.circles(words.keys(), splits(words.size))
  while pending.pop() is some(circle) {
    decreases (memory.max_size - lineage.done.size, pending.size)
    invariant every name in lineage.done { words.has(name) }
    invariant every waiting in pending {
      every name in waiting.members { words.has(name) }
    }

    invariant every name, _ in words {
      lineage.done.has(name) or any waiting in pending { waiting.members.has(name) }
    }

    lineage.settle(circle, words, owners)

    // What's left may be several smaller circles, and words that only come from those.
    rest = circle.members.filter(name => not lineage.done.has(name))
    if not rest.is_empty() {
      pending += lineage.circles(rest, max(circle.splits_left - 1, 0))
    }
  }

  lineage.done
}

// How deep to look for circles within circles. Each level may take time in proportion to all the
// words, so a large list gets fewer. Below that, whatever is left takes roots in the list's order.
fn splits(word_count: Size) -> Size { 1_000_000 / (word_count + 1) + 1 }

// The meanings that all the others with their form could share from. Only one of those can have the
// word as its own.
fn possible_owners(words: Map<Text, KeptWord>) -> Set<Text> {
  var shares = Map<Text, List<Text>>()
  for name, kept in words {
    for word in kept.histories {
      if word.origin is :built(:shared(source)) { shares.get_or_insert(name, []).push(source) }
    }
  }

  // The first group with each form is the one that its others lead to.
  groups = outward_groups(Set.of(words.keys()), name => shares.get(name) else [])
  var forms = Set<Text>(), owners = Set<Text>()
  for group in groups {
    if group.first() is some(name) and forms.add(words[name].form) { owners.extend(group) }
  }

  owners
}

fn Lineage.of(words: Map<Text, KeptWord>, owners: Set<Text>) -> Lineage {
  claim result.done.is_empty()

  var lineage = Lineage {}
  for meaning, kept in words {
    for rank, word in kept.histories {
      is_shared = word.origin is :built(:shared(_))
      needs_itself = word.sources().any(source => words.get(source)?.form == kept.form)
      if not is_shared and (needs_itself or not owners.has(meaning)) { continue }

      is_clipped = word.shortened_from is not none
      turn = Turn { is_fallback: rank > 0, is_clipped, position: kept.position }
      way = Way { meaning, form: kept.form, sources: word.sources(), is_shared, turn }
      for source in way.sources { lineage.uses.get_or_insert(source, []).push(way) }
      lineage.ways.get_or_insert(meaning, []).push(way)
    }
  }

  lineage
}

// The first to work on is last.
fn Lineage.circles(self, names: [Text], splits_left: Size) -> List<Circle> {
  claim every name in names {
    any circle in result { circle.members.has(name) }
  }

  claim every circle in result {
    every name in circle.members { names.has(name) }
  }

  groups =
    outward_groups(Set.of(names), name => (@ways.get(name) else []).flat_map(way => way.sources))
  groups.reversed().map(members => Circle { members, splits_left })
}

// Builds what it can of a circle. If that's nothing, the first listed member that needn't share is
// a root. If the circle may not be split again, so is each later one that still has no word.
fn Lineage.settle(edit self, circle: Circle, words: Map<Text, KeptWord>, owners: Set<Text>) {
  proved require every name in circle.members { words.has(name) }
  claim @done.size >= old @done.size and every name in old @done { @done.has(name) }
  claim every name in @done { (old @done).has(name) or circle.members.has(name) }
  claim @done.size > old @done.size or every name in circle.members { @done.has(name) }

  members = Set.of(circle.members)
  done_before = @done.size
  @spread(members, circle.members.flat_map(name => @ways.get(name) else []))
  line = circle.members.sorted_by(name => (not owners.has(name), words[name].position))
  for at, root in line {
    invariant @done.size > done_before or every name in line[..at] { @done.has(name) }

    if circle.splits_left > 0 and @done.size > done_before { break }
    if not @done.has(root) { @spread(members, @coin(root, words[root].form)) }
  }
}

// Follows those of these ways that are ready, and then those that they open to the other members.
fn Lineage.spread(edit self, members: Set<Text>, first: [Way]) {
  claim @done.size >= old @done.size and every name in old @done { @done.has(name) }
  claim every name in @done { (old @done).has(name) or members.has(name) }

  var ready = Heap.of(@ready_among(first), goes_before)
  while ready.pop(goes_before) is some(way) {
    decreases (memory.max_size - @done.size, ready.size)

    if @done.has(way.meaning) or not members.has(way.meaning) { continue }
    if @forms.has(way.form) and not way.is_shared { continue }
    for next in @ready_among(@coin(way.meaning, way.form)) { ready.push(next, goes_before) }
  }
}

// Gives a meaning its turn, and returns the ways that need its word.
fn Lineage.coin(edit self, meaning: Str, form: Str) -> List<Way> {
  @done.add(meaning)
  @forms.add(form)
  @uses.swap_remove(meaning) else []
}

fn Lineage.ready_among(self, ways: [Way]) -> List<Way> {
  ways.filter(way => way.sources.all(source => @done.has(source)))
}

fn goes_before(a: Way, b: Way) -> Bool { a.turn < b.turn }
