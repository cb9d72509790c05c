// The part of a sketch that can be reached from its basic meanings.

import graph
import ./sketch { Meaning, Sketch }

pub type Network {
  // Most frequent first. Ties keep the sketch's order.
  pub readonly meanings: List<Meaning>,
  reached: Set<Text>,
}

pub fn Network.of(sketch: Sketch) -> Network {
  reached = reached_names(sketch)
  var meanings = sketch.meanings.filter(meaning => reached.has(meaning.name))
  meanings.sort_with((a, b) => a.frequency > b.frequency)
  Network { meanings, reached }
}

pub fn Network.has(self, meaning: Str) -> Bool { @reached.has(meaning) }

// Follows links both ways. Being confusable doesn't make two meanings related.
fn reached_names(sketch: Sketch) -> Set<Text> {
  var neighbors = Map<Text, List<Text>>()
  for link in sketch.links {
    if link.kind is :confusable_with { continue }
    neighbors.get_or_insert(link.from, []).push(link.to)
    neighbors.get_or_insert(link.to, []).push(link.from)
  }

  basics = sketch.meanings.filter(meaning => meaning.is_basic).map(meaning => meaning.name)
  graph.reachable(basics, name => neighbors.get(name) else [])
}
