// Hands out roots, shortest first.

import ./spelling

// Returns each different root once, shortest first. Ties keep the caller's order.
pub fn sorted_roots(roots: [Text]) -> List<Text> {
  Set.of(roots.map(root => spelling.normal(root))).keys().sorted_by(root => spelling.length(root))
}

pub type RootSupply { reserved: Map<Text, Text>, free: Deque<Text> }

pub fn RootSupply.new(roots: [Text], reserved: Map<Text, Text>) -> RootSupply {
  set_aside = Set.of(reserved.values())
  RootSupply { reserved, free: Deque.of(roots.filter(root => not set_aside.has(root))) }
}

// Returns the root that a meaning would get, which is its reserved one or else the shortest free
// one. A root stays on offer for as long as it's fresh.
pub fn RootSupply.offer(edit self, meaning: Str, is_fresh: fn(Str) -> Bool) -> Text? {
  claim if result is some(root) { is_fresh(root) }

  if @reserved.get(meaning) is some(root) and is_fresh(root) { return root }
  while @free.first() is some(root) {
    decreases @free.size

    if is_fresh(root) { return root }
    @free.pop_front()
  }

  none
}
