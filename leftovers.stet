// The last step, which gives the roots that the passes left unused to words that are free to
// change. It touches no other entry, so unlike a pass it can't cost a meaning its word.

import ./growth { Growth }
import ./lexicon { Lexicon }
import ./setting { Setting }
import ./spelling

pub type Leftovers {
  pub readonly lexicon: Lexicon,
  // For each word, how often another is made from it or had to pass over its form. At 0, it's free.
  holds: Map<Text, Size>,
  // The ranks of the free words that want a root, by the longest root that each would take.
  waiting: Map<Int, Heap<Int>> = Map(),
}

pub fn Leftovers.hand_out(growth: Growth) -> Leftovers {
  claim identical(result.lexicon.rules, growth.lexicon.rules)
  claim if growth.has_used_every_root() { identical(result.lexicon, growth.lexicon) }
  claim every name: Text {
    result.lexicon.entries.has(name) == growth.lexicon.entries.has(name)
  }

  setting = growth.setting
  roots = setting.roots
  var leftovers = Leftovers { lexicon: growth.lexicon, holds: count_holds(growth) }
  for name, _ in growth.lexicon.entries { leftovers.line_up(name, setting) }

  // A word that's given up may have been spelled like a root, which is then unused again.
  places = Set.of(roots)
  var unused = Heap.of(List.filled_by(roots.size, at => at), is_less)
  while unused.pop(is_less) is some(at) {
    invariant if growth.has_used_every_root() { identical(leftovers.lexicon, growth.lexicon) }

    if not leftovers.lexicon.is_fresh(roots[at]) { continue }
    name = setting.network.meanings.key_at(leftovers.next_in_line(roots[at]) else break)
    word = copy leftovers.lexicon.entries[name]
    leftovers.lexicon.replace_with_root(name, roots[at], word.reason_for_spare_root())
    if places.position(word.form) is some(place) { unused.push(place, is_less) }
    for other in held_by(growth, name) {
      leftovers.holds[other] -= 1
      leftovers.line_up(other, setting)
    }
  }

  leftovers
}

// The meanings that are still waiting for a root that the pass spent on a less frequent one.
pub fn Leftovers.overtaken(self, growth: Growth) -> Set<Text> {
  network = growth.setting.network
  var found = Set<Text>()
  for longest, ranks in @waiting {
    takers = growth.spared.filter(name => spelling.length(@lexicon.entries[name].form) <= longest)
    last = takers.map(name => network.rank(name)).max() else continue
    for rank in ranks.unordered() {
      if rank < last { found.add(network.meanings.key_at(rank)) }
    }
  }

  found
}

fn count_holds(growth: Growth) -> Map<Text, Size> {
  var holds = Map<Text, Size>()
  for name, _ in growth.lexicon.entries {
    for other in held_by(growth, name) { holds.get_or_insert(other, 0) += 1 }
  }

  holds
}

// The meanings whose words can't change for as long as this one keeps its word.
fn held_by(growth: Growth, meaning: Str) -> List<Text> {
  growth.lexicon.entries[meaning].sources() + (growth.passed_over.get(meaning) else [])
}

// Adds a meaning to those that are waiting, if its word is free to change and would gain by a root.
fn Leftovers.line_up(edit self, meaning: Str, setting: Setting) {
  if @holds.get(meaning) is some(count) and count > 0 { return }
  longest = setting.demand.longest_root(meaning, @lexicon.entries[meaning])
  if longest > 0 {
    @waiting.get_or_insert(longest, Heap()).push(setting.network.rank(meaning), is_less)
  }
}

// Removes the most frequent of the waiting meanings that would take this root, and returns its
// rank.
fn Leftovers.next_in_line(edit self, root: Str) -> Int? {
  firsts = @waiting.filter_map((longest, ranks) => {
    if longest < spelling.length(root) { none } else { some((try ranks.peek(), longest)) }
  })

  (_, longest) = try firsts.min()
  @waiting[longest].pop(is_less)
}

fn is_less(a: Int, b: Int) -> Bool { a < b }
