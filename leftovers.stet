// The last step, which gives the roots that the passes left unused to words that are free to
// change. It touches no other entry, so unlike a pass it can't cost a meaning its word.

part proofs/leftovers

import ./entry { Entry }
import ./growth { Growth }
import ./lexicon { Lexicon }
import ./memory
import ./record { is_recorded, is_spelled }
import ./setting { Setting }
import ./spelling

pub type Leftovers {
  pub readonly lexicon: Lexicon,
  // For each word, how often another is made from it or had to pass over its form. At 0, it's free.
  holds: Map<Text, Size>,
  // The ranks of the free words that want a root, by the longest root that each would take.
  waiting: Map<Int, Heap<Int>> = Map(),
}
  claim every _, ranks in @waiting {
    every rank in ranks.items() { rank >= 0 }
  }

pub fn Leftovers.hand_out(growth: Growth) -> Leftovers {
  claim identical(result.lexicon.rules, growth.lexicon.rules)
  claim if growth.has_used_every_root() { identical(result.lexicon, growth.lexicon) }
  claim never panics except [memory.exceeded]
  claim changes_only_free_words(growth, result.lexicon.entries)

  // No root is left that a free word would take.
  claim every name, word in result.lexicon.entries {
    if is_free(growth, result.lexicon.entries, name) {
      every root in growth.setting.roots {
        result.lexicon.has_form(root)
          or not 1 <= spelling.length(root) <= growth.setting.demand.longest_root(name, word)
      }
    }
  }

  roots = growth.setting.roots
  positions = List.filled_by(roots.size, at => at)
  places = Map.of(positions, at => (roots[at], at))
  var leftovers = Leftovers.lined_up(growth), unused = Heap.of(positions, is_less)
  while unused.pop(is_less) is some(at) {
    decreases (leftovers.lexicon.built_count(), unused.size)
    invariant leftovers.is_consistent(growth)
    invariant if growth.has_used_every_root() { identical(leftovers.lexicon, growth.lexicon) }
    invariant is_heap(unused.items(), is_less)
    invariant every place in unused.items() { 0 <= place < roots.size }
    invariant every root, place in places {
      leftovers.lexicon.has_form(root) or unused.items().has(place)
    }

    prove 0 <= at < roots.size
    if not leftovers.lexicon.is_fresh(roots[at]) { continue }
    given_up = leftovers.serve_next(roots[at], growth) else break

    // A word that's given up may have been spelled like a root, which is then unused again.
    if places.get(given_up) is some(place) { unused.push(place, is_less) }
  }

  proof free_means_unheld(growth, leftovers.lexicon.entries)
  leftovers
}

// Whether no entry is made from this word, or was chosen by passing over its form.
pub spec fn is_free(growth: Growth, entries: Map<Text, Entry>, name: Str) -> Bool {
  opaque

  every other, entry in growth.lexicon.entries {
    if entries.get(other) == entry {
      not entry.is_made_from(name) and not (growth.passed_over.get(other) else []).has(name)
    }
  }
}

// Each entry is as the pass left it, or is a root that says why it took the place of a free word.
pub spec fn changes_only_free_words(growth: Growth, entries: Map<Text, Entry>) -> Bool {
  (every name, _ in entries { growth.lexicon.entries.has(name) })
    and every name, word in growth.lexicon.entries {
      entries.get(name) is some(entry)
        and (entry == word or (entry.replaces(word) and is_free(growth, entries, name)))
    }
}

fn Leftovers.lined_up(growth: Growth) -> Leftovers {
  claim result.is_consistent(growth) and identical(result.lexicon, growth.lexicon)

  var leftovers = Leftovers { lexicon: growth.lexicon, holds: count_holds(growth) }
  for name, _ in growth.lexicon.entries {
    invariant every longest: Int {
      every rank: Int {
        leftovers.times_waiting(longest, rank) == Int(
          leftovers.is_due(growth.setting, longest, rank)
            and not _rest.has(growth.setting.network.meanings.key_at(rank))
        )
      }
    }

    leftovers.line_up(name, growth.setting)
  }

  leftovers
}

// Gives a root to the first in line for it, if there is one, and returns the form that it gave up.
fn Leftovers.serve_next(edit self, root: Str, growth: Growth) -> Text? {
  proved require @is_consistent(growth), @lexicon.is_fresh(root)
  claim @is_consistent(growth)
  claim if result is some(given_up) {
    @lexicon.has_form(root)
      and @lexicon.built_count() < (old self).lexicon.built_count()
      and every form: Text {
        form == given_up or not (old self).lexicon.has_form(form) or @lexicon.has_form(form)
      }
  } else {
    identical(self, old self) and every name, _ in @lexicon.entries {
      @longest_due(growth.setting, name) < max(spelling.length(root), 1)
    }
  }

  (rank, longest) = @first_in_line(root) else {
    prove every name, _ in @lexicon.entries {
      due = @longest_due(growth.setting, name)
      due <= 0 or @times_waiting(due, growth.setting.network.meanings.position(name) else -1) > 0
    }

    return none
  }

  prove @times_waiting(longest, rank) > 0
  @leave_line(longest)
  name = growth.setting.network.meanings.key_at(rank)
  word = copy @lexicon.entries[name]
  spec before = @lexicon.entries
  @lexicon.replace_with_root(name, root, word.reason_for_spare_root())
  proof giving_up_releases(growth, before, @lexicon.entries, name)
  prove @is_lined_up(growth.setting)
  @release(held_by(growth, name), growth.setting)
  prove @hold_count(name) == 0
  prove @lexicon.entries[name].replaces(growth.lexicon.entries[name])
  prove every other: Text { @hold_count(other) <= (old self).hold_count(other) }
  prove every other: Text {
    other == name or @lexicon.entries.get(other) == before.get(other)
  }

  word.form
}

// Takes one hold off each of these words, and lines up those that it frees.
fn Leftovers.release(edit self, held: [Text], setting: Setting) {
  proved require @is_lined_up(setting),
    every name: Text { held.count_of(name) <= @hold_count(name) },
    every name in held {
      @lexicon.entries.has(name) and setting.network.meanings.has(name)
    }

  claim @is_lined_up(setting) and identical(@lexicon, old @lexicon)
  claim every name: Text {
    @hold_count(name) == (old self).hold_count(name) - held.count_of(name)
  }

  for at, other in held {
    invariant @is_lined_up(setting)
    invariant every name: Text {
      @hold_count(name) == (old self).hold_count(name) - held[..at].count_of(name)
    }

    prove held[..at].count_of(other) < held.count_of(other) by {
      count_of_concat(held[..at], held[at..], other)
    }

    @holds[other] -= 1
    @line_up(other, setting)
  }
}

// The meanings that are still waiting for a root that the pass spent on a less frequent one.
pub fn Leftovers.overtaken(self, growth: Growth) -> Set<Text> {
  proved require every name in growth.spared { @lexicon.entries.has(name) }

  network = growth.setting.network
  var found = Set<Text>()
  for longest, ranks in @waiting {
    takers = growth.spared.filter(name => {
      prove @lexicon.entries.has(name)
      spelling.length(@lexicon.entries[name].form) <= longest
    })

    last = takers.map(name => network.rank(name)).max() else continue
    prove last < network.meanings.size
    for rank in ranks.unordered() {
      if rank < last { found.add(network.meanings.key_at(rank)) }
    }
  }

  found
}

fn count_holds(growth: Growth) -> Map<Text, Size> {
  claim every name: Text {
    (result.get(name) else 0) == times_held(growth, growth.lexicon.entries, name)
  }

  var holds = Map<Text, Size>()
  for at in 0..growth.lexicon.entries.size {
    invariant every name: Text {
      (holds.get(name) else 0) == times_held_by_first(growth, growth.lexicon.entries, name, at)
    }

    spec before = holds
    held = held_by(growth, growth.lexicon.entries.key_at(at))
    for done, other in held {
      invariant every name: Text {
        (holds.get(name) else 0) == (before.get(name) else 0) + held[..done].count_of(name)
      }

      edit count = holds.get_or_insert(other, 0)
      count = Size.of(count + 1) else memory.exceeded()
    }
  }

  holds
}

// The meanings whose words can't change for as long as this one keeps its word.
fn held_by(growth: Growth, meaning: Str) -> List<Text> {
  proved require growth.lexicon.entries.has(meaning)
  claim result == held_by_spec(growth, meaning)
  claim every name in result { growth.lexicon.entries.has(name) }

  growth.lexicon.entries[meaning].sources() + (growth.passed_over.get(meaning) else [])
}

// Adds a meaning to those that are waiting, if its word is free to change and would gain by a root.
fn Leftovers.line_up(edit self, meaning: Str, setting: Setting) {
  proved require @lexicon.entries.has(meaning), setting.network.meanings.has(meaning)
  claim identical(@lexicon, old @lexicon) and identical(@holds, old @holds)
  claim every longest: Int {
    every rank: Int {
      @times_waiting(longest, rank)
        == (old self).times_waiting(longest, rank) + Int(
          @is_due(setting, longest, rank) and setting.network.meanings.key_at(rank) == meaning
        )
    }
  }

  if @holds.get(meaning) is some(count) and count > 0 { return }
  longest = setting.demand.longest_root(meaning, @lexicon.entries[meaning])
  if longest > 0 {
    @waiting.get_or_insert(longest, Heap()).push(setting.network.rank(meaning), is_less)
  }
}

// The rank of the most frequent waiting meaning that would take this root, and the line it's in.
fn Leftovers.first_in_line(self, root: Str) -> (Int, Int)? {
  claim if result is some((rank, longest)) {
    @waiting.get(longest) is some(ranks) and ranks.items().first() == rank
  } else {
    every longest, ranks in @waiting { longest < spelling.length(root) or ranks.is_empty() }
  }

  firsts = @waiting.filter_map((longest, ranks) => {
    if longest < spelling.length(root) { none } else { some((try ranks.peek(), longest)) }
  })

  firsts.min()
}

fn Leftovers.leave_line(edit self, line: Int) {
  proved require @waiting.has(line), @waiting[line].size > 0
  claim identical(@lexicon, old @lexicon) and identical(@holds, old @holds)
  claim every longest: Int {
    every rank: Int {
      @times_waiting(longest, rank)
        == (old self).times_waiting(longest, rank)
          - Int(longest == line and rank == (old @waiting)[line].items()[0])
    }
  }

  @waiting[line].pop(is_less)
}

fn is_less(a: Int, b: Int) -> Bool { a < b }
