// Runs the stages that make passes over the network.

import ./founders { with_founders_in_order }
import ./growth { Growth }
import ./passes { first_pass, is_complete }
import ./setting { Setting }
import ./shortage { with_shortage_settled }
import ./spares { with_spare_roots }
import ./trades { slighted_founders }

pub fn best_growth(setting: Frozen<Setting>) -> Growth {
  claim identical(result.setting, setting)
  claim result.has_settled_all()
  claim is_complete(result) or (result.has_used_every_root() and result.uses_only_needed_roots())
  claim result.has_none_outranked()
  claim first_pass(setting).only_gives_way_to_needier(result.lexicon.entries)
  claim every name, _ in needed_growth(setting).lexicon.entries { result.lexicon.entries.has(name) }

  baseline = needed_growth(setting)
  if not is_complete(baseline) { return baseline }
  with_spare_roots(baseline)
}

// Spends no spare root either, but if the roots run short, it settles who goes without.
pub fn needed_growth(setting: Frozen<Setting>) -> Growth {
  claim identical(result.setting, setting) and result.is_baseline() and result.has_none_outranked()
  claim first_pass(setting).only_gives_way_to_needier(result.lexicon.entries)

  fair = with_shortage_settled(first_pass(setting))
  if slighted_founders(fair).is_empty() { return fair }

  // Dealing the spare roots may put the founders in order by itself, which costs no word.
  if is_complete(fair) and slighted_founders(with_spare_roots(fair)).is_empty() { return fair }

  with_founders_in_order(fair)
}
