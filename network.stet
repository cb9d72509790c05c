// The part of a sketch that can be reached from its basic and kept meanings.

import graph
import ./entry { Recipe }
import ./record { offers }
import ./sketch { Link, Meaning, Sketch }
import ./sources { Sources, sources_by_meaning }

pub type Network {
  // By name, most frequent first. Ties keep the sketch's order.
  pub readonly meanings: Map<Text, Meaning>,
  // Only for the meanings whose links offer some way to build a word.
  pub readonly sources: Map<Text, Sources>,
  // For each source, the meanings that could be built from it.
  pub readonly dependents: Map<Text, List<Text>>,
  pub readonly sketch: ProofOnly<Sketch>,
}
  claim every name, meaning in @meanings { meaning.name == name and @sketch.meanings.has(meaning) }
  claim every name, _ in @meanings {
    every recipe: Recipe {
      offers(@sketch, name, recipe)
        == (@sources.get(name) is some(sources) and sources.allow(recipe))
    }
  }

pub fn Network.of(sketch: Sketch) -> Network {
  claim every name: Text {
    result.meanings.has(name) == (sketch.lists(name) and sketch.connects(name))
  }

  claim identical(result.sketch, sketch)

  reached = reached_names(sketch)
  var meanings = sketch.meanings.filter(meaning => reached.has(meaning.name))
  meanings.sort_with((a, b) => a.frequency > b.frequency)

  sources = sources_by_meaning(sketch).filter((name, _) => reached.has(name))
  var dependents = Map<Text, List<Text>>()
  for name, offered in sources {
    for source in offered.names() { dependents.get_or_insert(source, []).push(name) }
  }

  Network {
    meanings: Map.of(meanings, meaning => (meaning.name, meaning)),
    sources,
    dependents,
    sketch: proof_only(sketch),
  }
}

fn reached_names(sketch: Sketch) -> Set<Text> {
  claim sketch.is_closed(result)
  claim every name in result { sketch.connects(name) }

  var unvisited = neighbors(sketch.links), reached = Set<Text>()
  var pending = sketch.meanings.filter(meaning => meaning.is_basic).map(meaning => meaning.name)
  pending += sketch.kept.map(word => word.meaning)
  while pending.pop() is some(name) {
    decreases (unvisited.size, pending.size)
    invariant every found in pending { sketch.connects(found) }
    invariant every found in reached { sketch.connects(found) }
    invariant every one, others in unvisited {
      every other in others { are_linked(sketch.links, one, other) }
    }

    invariant every meaning in sketch.meanings {
      if meaning.is_basic { reached.has(meaning.name) or pending.has(meaning.name) }
    }

    invariant every word in sketch.kept { reached.has(word.meaning) or pending.has(word.meaning) }
    invariant every one: Text {
      every other: Text {
        if are_linked(sketch.links, one, other) {
          if reached.has(one) {
            reached.has(other) or pending.has(other)
          } else {
            unvisited.has(one) and unvisited[one].has(other)
          }
        }
      }
    }

    reached.add(name)
    if unvisited.swap_remove(name) is some(others) { pending += others }
  }

  reached
}

fn neighbors(links: [Link]) -> Map<Text, List<Text>> {
  claim every one: Text {
    every other: Text {
      are_linked(links, one, other) == (result.has(one) and result[one].has(other))
    }
  }

  var found = Map<Text, List<Text>>()
  for at, link in links {
    invariant every one: Text {
      every other: Text {
        are_linked(links[..at], one, other) == (found.has(one) and found[one].has(other))
      }
    }

    if link.kind is :confusable_with { continue }
    found.get_or_insert(link.from, []).push(link.to)
    found.get_or_insert(link.to, []).push(link.from)
  }

  found
}

spec fn are_linked(links: [Link], a: Str, b: Str) -> Bool {
  any link in links {
    link.kind is not :confusable_with
      and ((link.from == a and link.to == b) or (link.from == b and link.to == a))
  }
}

// A founder is a meaning that's basic, or whose links offer nothing to build on. So it's known to
// call for a root before any word is built, unless it's kept.
pub fn Network.is_founder(self, name: Str) -> Bool {
  @meanings.get(name) is some(meaning) and (meaning.is_basic or not @sources.has(name))
}

pub fn Network.most_frequent_first(self, names: [Text]) -> List<Text> {
  proved require every name in names { @meanings.has(name) }

  names.sorted_by(name => @rank(name))
}

// The most frequent meaning has rank 0.
pub fn Network.rank(self, name: Str) -> Int {
  proved require @meanings.has(name)
  claim 0 <= result < @meanings.size and @meanings.key_at(result) == name

  @meanings.position(name) else never
}

// The groups of the meanings that still need a word, with the most frequent first in each step.
pub fn Network.outward_groups(self, has_word: fn(Str) -> Bool) -> List<List<Text>> {
  claim every name, _ in @meanings {
    has_word(name) or any group in result { group.has(name) }
  }

  claim every group in result {
    every name in group { @meanings.has(name) }
  }

  names = Set.of(@meanings.keys().filter(name => not has_word(name)))
  outward_groups(names, name => @source_names(name))
}

// Puts meanings in groups, and the groups in the order to work on them: outward, a step at a time,
// and within a step in the order given. So a meaning's sources come before it, unless they form a
// circle. The members of a circle are one group, and any other meaning is alone in its group.
pub fn outward_groups(names: Set<Text>, sources_of: fn(Str) -> List<Text>) -> List<List<Text>> {
  claim every name in names {
    any group in result { group.has(name) }
  }

  claim every group in result {
    every name in group { names.has(name) }
  }

  needs = names.map(name => sources_of(name).filter_map(source => names.position(source)))
  circles = find_circles(needs)
  var members = Map<Int, List<Text>>()
  for at, name in names.keys() {
    invariant every done in 0..at {
      members.get(circles.labels[done]) is some(group) and group.has(names.key_at(done))
    }

    invariant every circle, group in members {
      0 <= circle < circles.count and every member in group { names.has(member) }
    }

    members.get_or_insert(circles.labels[at], []).push(name)
  }

  steps = steps_outward(needs, circles)
  order = members.keys().sorted_by(circle => steps[circle])
  groups = order.map(circle => members[circle])
  prove every circle, _ in members { order.has(circle) }
  prove every _, group in members { groups.has(group) }
  prove every name in names {
    any _, group in members { group.has(name) }
  }

  groups
}

fn find_circles(needs: [List<Int>]) -> graph.Components {
  proved require every sources in needs {
    every source in sources { 0 <= source < needs.size }
  }

  claim result.labels.size == needs.size
  claim never panics except [
    graph.Graph.add,
    graph.Graph.end_node,
    graph.components_of,
    graph.Graph.checked,
    graph.Graph.strongly_connected_components,
  ]

  graph.Graph.of_lists(needs).strongly_connected_components()
}

// For each circle, how many others lie on the longest path from it to the meanings that have words.
fn steps_outward(needs: [List<Int>], circles: graph.Components) -> List<Int> {
  proved require needs.size == circles.labels.size,
    every sources in needs {
      every source in sources { 0 <= source < needs.size }
    }

  claim result.size == circles.count

  var steps = List.filled(circles.count, 0)

  // In this order, a circle's members come after those of the circles that it needs.
  for done, member in circles.order {
    invariant every step in steps { step <= done }

    circle = circles.labels[member]
    earlier = needs[member].map(source => circles.labels[source]).filter(other => other != circle)
    if earlier.map(other => steps[other]).max() is some(last) {
      steps[circle] = max(steps[circle], last + 1)
    }
  }

  steps
}

fn Network.source_names(self, name: Str) -> List<Text> {
  @sources.get(name).map(offered => offered.names()) else []
}
