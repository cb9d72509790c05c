// Says which built words would gain by a root, if one can be spared.

import ./entry { Entry }
import ./network { Network }
import ./options { Options }
import ./spelling

pub type Demand { pub readonly common: Set<Text>, pub readonly options: Options }

pub spec fn is_common(network: Network, options: Options, name: Str) -> Bool {
  opaque

  meaning = network.meanings.get(name) else return false
  total = network.meanings.values().sum(each => each.frequency)
  match options.common_frequency {
    some(least) => meaning.frequency >= least
    none => meaning.frequency * network.meanings.size > total
  }
}

pub fn Demand.of(network: Network, options: Options) -> Demand {
  claim identical(result.options, options)
  claim every name: Text { result.common.has(name) == is_common(network, options, name) }

  var total: i128 = 0
  for at in 0..network.meanings.size {
    invariant total == network.meanings.values()[..at].sum(each => each.frequency)

    total += network.meanings.value_at(at).frequency
  }

  common = network.meanings.filter((_, meaning) => match options.common_frequency {
    some(least) => meaning.frequency >= least
    none => i128(meaning.frequency) * network.meanings.size > total
  })

  prove every name: Text { common.has(name) == is_common(network, options, name) }
  Demand { common: Set.of(common.keys()), options }
}

pub fn Demand.wants(self, meaning: Str, word: Entry, root: Str) -> Bool {
  spelling.length(root) <= @longest_root(meaning, word)
}

// The most letters that a root may have and be better than this word, which is 0 if none would be.
pub fn Demand.longest_root(self, meaning: Str, word: Entry) -> Int {
  if word.origin is :root(_) or word.is_kept { return 0 }
  if @options.remedy is :replace and word.shortened_from is not none { return @options.max_length }
  if @common.has(meaning) { spelling.length(word.form) - 1 } else { 0 }
}
