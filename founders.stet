// Puts the founders' roots back in order of frequency, if settling a shortage has upset that.

import ./growth { Growth }
import ./passes { after_trades, first_pass, keeps_every_word }
import ./plan { Plan }
import ./shortage { with_any_handover }
import ./trades { by_frequency, slighted_founders }

// A founder that had no root may get one that came free, which can be of any length. The founders
// then have to trade theirs, and that may free another.
pub fn with_founders_in_order(take start: Growth) -> Growth {
  proved require start.is_baseline(), start.has_none_outranked()
  claim identical(result.setting, (old start).setting)
  claim result.is_baseline() and result.has_none_outranked()
  claim identical(result, old start)
    or first_pass(result.setting).only_gives_way_to_needier(result.lexicon.entries)

  setting = copy start.setting
  var growth = start
  for _ in 0..=setting.tries() {
    // One that has just got its root keeps it rather than cost a word. After a handover, a pass
    // for it has been tried already.
    slighted = slighted_founders(growth)
    are_all_new = slighted.all(name => growth.newcomers.has(name))
    if slighted.is_empty() or (are_all_new and growth.is_handed_over) { return growth }

    next = after_founders_trade(growth)
    if are_all_new and not keeps_every_word(next, growth) { return growth }

    // The order may cost a meaning its word, but one that had a word in the first pass may only
    // give way to a more frequent one.
    if first_pass(setting).is_wronged_by(next.lexicon.entries) { break }
    growth = next
  }

  // This is the fallback. In the first pass the founders have the shortest roots, so any of those
  // that's given up goes back to a founder ahead of all the rarer ones.
  first_pass(setting).handed_over()
}

// Runs the pass again with the founders' roots in order. If that costs a meaning its word, leaving
// the other words as they are may not. If both do, the order comes first.
fn after_founders_trade(growth: Growth) -> Growth {
  proved require growth.is_baseline()
  claim identical(result.setting, growth.setting)
    and result.is_baseline()
    and result.has_none_outranked()

  setting = growth.setting
  trades = by_frequency(growth, name => setting.network.is_founder(name))
  next = after_trades(growth, Plan.first(setting), trades)
  if not keeps_every_word(next, growth) {
    in_place = growth.with_trades(trades).handed_over()
    if keeps_every_word(in_place, growth) { return in_place }
  }

  with_any_handover(next)
}
