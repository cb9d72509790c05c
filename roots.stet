// Hands out roots, shortest first.

import ./spelling

// Returns each different root once, shortest first. Ties keep the caller's order.
pub fn sorted_roots(roots: [Text]) -> List<Text> {
  claim every root in roots { result.has(spelling.normal(root)) }
  claim every root in result {
    any given in roots { root == spelling.normal(given) }
  }

  Set.of(roots.map(root => spelling.normal(root))).keys().sorted_by(root => spelling.length(root))
}

pub type RootSupply { pub readonly reserved: Map<Text, Text>, pub readonly free: Deque<Text> }

pub fn RootSupply.new(roots: [Text], reserved: Map<Text, Text>) -> RootSupply {
  claim identical(result.reserved, reserved)
  claim every root in roots { result.holds(root) }

  set_aside = Set.of(reserved.values())
  RootSupply { reserved, free: Deque.of(roots.filter(root => not set_aside.has(root))) }
}

pub spec fn RootSupply.holds(self, root: Str) -> Bool {
  @free.items().has(root) or any _, set_aside in @reserved { set_aside == root }
}

// Returns the root that a meaning would get, which is its reserved one or else the shortest free
// one. A root stays on offer for as long as it's fresh.
pub fn RootSupply.offer(edit self, meaning: Str, is_fresh: fn(Str) -> Bool) -> Text? {
  claim if result is some(root) { is_fresh(root) } else { @free.is_empty() }
  claim if @reserved.get(meaning) is some(root) and is_fresh(root) { result == root }
  claim if result is not none { @reserved.has(meaning) or not (old @free).is_empty() }
  claim identical(@reserved, old @reserved) and @free.size <= old @free.size
  claim every root in old @free { not is_fresh(root) or @free.items().has(root) }

  if @reserved.get(meaning) is some(root) and is_fresh(root) { return root }
  while @free.first() is some(root) {
    decreases @free.size

    if is_fresh(root) { return root }
    @free.pop_front()
  }

  none
}
