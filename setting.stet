// What's worked out once from the caller's input, and stays the same in every pass.

import unicode
import ./demand { Demand, is_common }
import ./history { is_kept_entry, kept_lexicon }
import ./lexicon { Lexicon }
import ./network { Network }
import ./options { Options }
import ./roots { sorted_roots }
import ./sketch { Sketch }
import ./spelling

pub type Setting {
  pub readonly network: Network,
  // Each different root that's within the length limit, and not banned or kept, shortest first.
  pub readonly roots: List<Text>,
  // The words that every pass begins with, and the rules for adding others.
  pub readonly kept: Lexicon,
  pub readonly demand: Demand,
  pub readonly options: Options,
}
  claim @kept.rules.max_length == @options.max_length and identical(@demand.options, @options)
  claim every form: Text { @kept.rules.bans(form) == @network.sketch.bans(form) }
  claim every name, entry in @kept.entries {
    @network.meanings.has(name)
      and is_kept_entry(@network.sketch, @options, @kept.entries, name, entry)
  }
  claim every name: Text {
    @demand.common.has(name) == is_common(@network, @options, name)
  }
  claim every later in 0..@roots.size {
    every earlier in 0..later {
      spelling.length(@roots[earlier]) <= spelling.length(@roots[later])
    }
  }
  claim every root in @roots { spelling.length(root) <= @options.max_length }
  claim every root in @roots { not @kept.rules.bans(root) }

pub fn Setting.of(sketch: Sketch, options: Options) -> Frozen<Setting> {
  proved require sketch.is_sound(options)
  claim identical(result.options, options) and identical(result.network.sketch, sketch)
  claim every name: Text {
    result.network.meanings.has(name) == (sketch.lists(name) and sketch.connects(name))
  }

  claim every name: Text { result.keeps(name) == sketch.keeps(name) }
  claim every word in sketch.kept {
    result.keeps(word.meaning) and result.kept.entries[word.meaning].form == unicode.nfc(word.form)
  }

  claim every link in sketch.links {
    if link.kind is :confusable_with { result.kept.rules.are_rivals(link.from, link.to) }
  }

  claim every root in sketch.roots {
    spelling.length(spelling.normal(root)) > options.max_length
      or sketch.bans(spelling.normal(root))
      or result.kept.has_form(spelling.normal(root))
      or result.roots.has(spelling.normal(root))
  }

  network = Network.of(sketch)
  demand = Demand.of(network, options)
  kept = kept_lexicon(sketch, network, options)
  roots = sorted_roots(sketch.roots).filter(root => kept.is_fresh(root))
  Frozen.of(Setting { network, roots, kept, demand, options })
}

pub fn Setting.keeps(self, meaning: Str) -> Bool { @kept.entries.has(meaning) }

// How often a stage may try again. Each try takes time in proportion to the network, so a large one
// gets fewer.
pub fn Setting.tries(self) -> Size { min(100_000 / (@network.meanings.size + 1), 100) + 1 }
