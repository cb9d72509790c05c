// What's worked out once from the caller's input, and stays the same in every pass.

import ./demand { Demand }
import ./lexicon { Rules }
import ./network { Network }
import ./options { Options }
import ./roots { sorted_roots }
import ./sketch { Sketch }
import ./spelling

pub type Setting {
  pub readonly network: Network,
  // Each different root that's within the length limit, shortest first.
  pub readonly roots: List<Text>,
  pub readonly rules: Rules,
  pub readonly demand: Demand,
  pub readonly options: Options,
}
  claim @rules.max_length == @options.max_length
  claim every root in @roots { spelling.length(root) <= @options.max_length }

pub fn Setting.of(sketch: Sketch, options: Options) -> Frozen<Setting> {
  network = Network.of(sketch)
  demand = Demand.of(network, options)
  roots = sorted_roots(sketch.roots).filter(root => spelling.length(root) <= options.max_length)
  rules = Rules(sketch.links, options.max_length)
  Frozen.of(Setting { network, roots, rules, demand, options })
}
