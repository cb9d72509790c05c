// Runs parts of `grow`, so that a test can see what its last step changes.

import unicode
import ./vocabulary { Entry, Options, Sketch }
import ./demand { Demand }
import ./growth { Growth }
import ./leftovers { Leftovers }
import ./lexicon { Rules }
import ./network { Network }
import ./plan { Plan }
import ./roots { sorted_roots }
import ./search { best_growth }

// The entries as the passes left them.
pub fn coined_entries(sketch: Sketch, options: Options) -> Map<Text, Entry> {
  network = Network.of(sketch)
  rules = Rules(sketch.links, options.max_length)
  roots = usable_roots(sketch, options)
  best_growth(network, roots, rules, Demand.of(network, options), options).lexicon.entries
}

// The entries of a pass that spends no spare root, before the last step and after it.
pub fn thrifty_stages(sketch: Sketch, options: Options) -> (Map<Text, Entry>, Map<Text, Entry>) {
  network = Network.of(sketch)
  rules = Rules(sketch.links, options.max_length)
  roots = usable_roots(sketch, options)
  demand = Demand.of(network, options)
  growth = Growth.run(network, Plan.thrifty(network, roots), roots, rules, demand, options)
  leftovers = Leftovers.hand_out(growth, network, roots, demand)
  (growth.lexicon.entries, leftovers.lexicon.entries)
}

fn usable_roots(sketch: Sketch, options: Options) -> List<Text> {
  sorted_roots(sketch.roots).filter(root => unicode.grapheme_count(root) <= options.max_length)
}
