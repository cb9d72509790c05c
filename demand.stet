// Says which built words would gain by a root, if one can be spared.

import ./entry { Entry }
import ./network { Network }
import ./options { Options }
import ./spelling

pub type Demand { common: Set<Text>, options: Options }

pub fn Demand.of(network: Network, options: Options) -> Demand {
  var total: i128 = 0
  for _, meaning in network.meanings { total += meaning.frequency }

  common = network.meanings.filter((_, meaning) => match options.common_frequency {
    some(least) => meaning.frequency >= least
    none => i128(meaning.frequency) * network.meanings.size > total
  })

  Demand { common: Set.of(common.keys()), options }
}

pub fn Demand.wants(self, meaning: Str, word: Entry, root: Str) -> Bool {
  spelling.length(root) <= @longest_root(meaning, word)
}

// The most letters that a root may have and be better than this word, which is 0 if none would be.
pub fn Demand.longest_root(self, meaning: Str, word: Entry) -> Int {
  if word.origin is :root(_) { return 0 }
  if @options.remedy is :replace and word.shortened_from is not none { return @options.max_length }
  if @common.has(meaning) { spelling.length(word.form) - 1 } else { 0 }
}
