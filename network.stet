// The part of a sketch that can be reached from its basic meanings.

import graph
import ./sketch { Meaning, Sketch }
import ./sources { Sources, sources_by_meaning }

pub type Network {
  // By name, most frequent first. Ties keep the sketch's order.
  pub readonly meanings: Map<Text, Meaning>,
  // Only for the meanings whose links offer some way to build a word.
  pub readonly sources: Map<Text, Sources>,
  // For each source, the meanings that could be built from it.
  pub readonly dependents: Map<Text, List<Text>>,
}

pub fn Network.of(sketch: Sketch) -> Network {
  reached = reached_names(sketch)
  var meanings = sketch.meanings.filter(meaning => reached.has(meaning.name))
  meanings.sort_with((a, b) => a.frequency > b.frequency)

  sources = sources_by_meaning(sketch).filter((name, _) => reached.has(name))
  var dependents = Map<Text, List<Text>>()
  for name, offered in sources {
    for source in offered.names() { dependents.get_or_insert(source, []).push(name) }
  }

  Network { meanings: Map.of(meanings, meaning => (meaning.name, meaning)), sources, dependents }
}

// Follows links both ways. Being confusable doesn't make two meanings related.
fn reached_names(sketch: Sketch) -> Set<Text> {
  var neighbors = Map<Text, List<Text>>()
  for link in sketch.links {
    if link.kind is :confusable_with { continue }
    neighbors.get_or_insert(link.from, []).push(link.to)
    neighbors.get_or_insert(link.to, []).push(link.from)
  }

  basics = sketch.meanings.filter(meaning => meaning.is_basic).map(meaning => meaning.name)
  graph.reachable(basics, name => neighbors.get(name) else [])
}

pub fn Network.most_frequent_first(self, names: [Text]) -> List<Text> {
  names.sorted_by(name => @rank(name))
}

// The most frequent meaning has rank 0.
pub fn Network.rank(self, name: Str) -> Int {
  @meanings.position(name) else panic("only reached meanings are ranked")
}

// Puts the meanings that still need a word in groups, and the groups in the order to work on them:
// outward, a step at a time, and within a step most frequent first. So a meaning's sources come
// before it, unless their links form a circle. The members of a circle are one group, and any other
// meaning is alone in its group.
pub fn Network.outward_groups(self, has_word: fn(Str) -> Bool) -> List<List<Text>> {
  names = @meanings.keys().filter(name => not has_word(name))
  var edges = List<(Text, Text)>()
  for name in names {
    for source in @source_names(name) {
      if not has_word(source) { edges.push((name, source)) }
    }
  }

  var groups = List<List<Text>>(), steps = Map<Text, Int>()
  for group in graph.strongly_connected_components(names, edges) {
    earlier = group.flat_map(name => @source_names(name)).filter_map(source => steps.get(source))
    step = (earlier.max() else 0) + 1
    for name in group { steps[name] = step }
    groups.push(@most_frequent_first(group))
  }

  groups.sort_by(group => (steps[group[0]], @rank(group[0])))
  groups
}

fn Network.source_names(self, name: Str) -> List<Text> {
  @sources.get(name).map(offered => offered.names()) else []
}
