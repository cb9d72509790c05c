// What's worked out once from the caller's input, and stays the same in every pass.

import ./demand { Demand, is_common }
import ./lexicon { Rules }
import ./network { Network }
import ./options { Options }
import ./roots { sorted_roots }
import ./sketch { Sketch }
import ./spelling

pub type Setting {
  pub readonly network: Network,
  // Each different root that's within the length limit, shortest first.
  pub readonly roots: List<Text>,
  pub readonly rules: Rules,
  pub readonly demand: Demand,
  pub readonly options: Options,
}
  claim @rules.max_length == @options.max_length and identical(@demand.options, @options)
  claim every name: Text {
    @demand.common.has(name) == is_common(@network, @options, name)
  }
  claim every later in 0..@roots.size {
    every earlier in 0..later {
      spelling.length(@roots[earlier]) <= spelling.length(@roots[later])
    }
  }
  claim every root in @roots { spelling.length(root) <= @options.max_length }

pub fn Setting.of(sketch: Sketch, options: Options) -> Frozen<Setting> {
  claim identical(result.options, options) and identical(result.network.sketch, sketch)
  claim every name: Text {
    result.network.meanings.has(name) == (sketch.lists(name) and sketch.connects(name))
  }

  claim every link in sketch.links {
    if link.kind is :confusable_with { result.rules.are_rivals(link.from, link.to) }
  }

  claim every root in sketch.roots {
    spelling.length(spelling.normal(root)) > options.max_length
      or result.roots.has(spelling.normal(root))
  }

  network = Network.of(sketch)
  demand = Demand.of(network, options)
  roots = sorted_roots(sketch.roots).filter(root => spelling.length(root) <= options.max_length)
  rules = Rules(sketch.links, options.max_length)
  Frozen.of(Setting { network, roots, rules, demand, options })
}
