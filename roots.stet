// Hands out roots, shortest first.

import ./spelling

// Returns each different root once, shortest first. Ties keep the caller's order.
pub fn sorted_roots(roots: [Text]) -> List<Text> {
  Set.of(roots.map(root => spelling.normal(root))).keys().sorted_by(root => spelling.length(root))
}

pub type RootSupply { reserved: Map<Text, Text>, free: Deque<Text> }

// Sets aside the first root for the first holder, the second for the second, and so on.
pub fn RootSupply.new(roots: [Text], holders: [Text]) -> RootSupply {
  var free = Deque.of(copy roots), reserved = Map<Text, Text>()
  for holder in holders { reserved[holder] = free.pop_front() else break }
  RootSupply { reserved, free }
}

pub fn RootSupply.has_reserved(self, meaning: Str) -> Bool { @reserved.has(meaning) }

// Returns the root that a meaning would get, which is its reserved one or else the shortest free
// one. A root stays on offer for as long as it's fresh.
pub fn RootSupply.offer(edit self, meaning: Str, is_fresh: fn(Str) -> Bool) -> Text? {
  claim if result is some(root) { is_fresh(root) }

  if @reserved.get(meaning) is some(root) and is_fresh(root) { return root }
  while @free.first() is some(root) {
    decreases @free.size

    if is_fresh(root) { return root }
    @free.pop_front()
  }

  none
}
