// Decides who the roots are for, before a pass begins.

import ./entry { Entry }
import ./network { Network }
import ./options { Options }
import ./spelling

pub data Plan {
  // They get their roots before any word is built.
  founders: Set<Text>,
  // Each has a root set aside in case it takes one. They're most frequent first, as the roots are
  // shortest first, and they include the founders.
  holders: List<Text>,
  // The holders that take their root whenever it's shorter than the word they could build.
  favored: Set<Text> = Set(),
  // How many other meanings may replace a long word that could have been shortened.
  replacements: Size = 0,
  // How many roots this plan may use beyond those that are needed.
  extra_roots: Size = 0,
}

// Uses a root only where nothing else will do. The basic meanings have the first call on them, and
// then any others that have nothing to be built from.
pub fn Plan.thrifty(network: Network, root_count: Size) -> Plan {
  meanings = network.meanings.values()
  needy = meanings.filter(meaning => meaning.is_basic or not network.sources.has(meaning.name))
  by_need = needy.sorted_by(meaning => not meaning.is_basic)
  chosen = Set.of(by_need.first_items(root_count).map(meaning => meaning.name))
  holders = needy.map(meaning => meaning.name).filter(name => chosen.has(name))
  Plan { founders: Set.of(holders), holders }
}

// Improves on a thrifty plan, given the entries that it led to, which have to cover the network.
// Up to `budget` more roots go to the most frequent of the meanings that would gain by one.
pub fn Plan.generous(
  self,
  network: Network,
  entries: Map<Text, Entry>,
  roots: [Text],
  budget: Size,
  options: Options,
) -> Plan {
  common = common_meanings(network, options)
  var holders = List<Text>(), left = budget
  for name, _ in network.meanings {
    entry = entries[name]
    if entry.origin is :root(_) {
      holders.push(name)
    } else if left > 0 and roots.get(holders.size) is some(root) {
      would_be_shorter = spelling.length(root) < spelling.length(entry.form)
      would_replace = options.remedy is :replace and entry.shortened_from is not none
      if (common.has(name) and would_be_shorter) or would_replace {
        holders.push(name)
        left -= 1
      }
    }
  }

  replacements = if options.remedy is :replace { left } else { 0 }
  favored = Set.of(holders.filter(name => common.has(name)))
  Plan { ..self, holders, favored, replacements, extra_roots: budget - left + replacements }
}

fn common_meanings(network: Network, options: Options) -> Set<Text> {
  var total: i128 = 0
  for _, meaning in network.meanings { total += meaning.frequency }

  common = network.meanings.filter((_, meaning) => match options.common_frequency {
    some(least) => meaning.frequency >= least
    none => i128(meaning.frequency) * network.meanings.size > total
  })

  Set.of(common.keys())
}
