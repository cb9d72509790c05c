// Settles who goes without a word when the roots run short.

import ./dealing { dealt_by_frequency, dealt_by_frequency_if }
import ./growth { Growth, giving_way_chains }
import ./passes { after_trades, is_complete, keeps_every_word, wastes_no_root }
import ./plan { Plan }
import ./trades { by_frequency }

// Moves roots until it's fair, which is when no meaning goes without a word while a rarer one has a
// root that it could give up.
pub fn with_shortage_settled(take first: Growth) -> Growth {
  proved require first.is_baseline()
  claim identical(result.setting, (old first).setting)
  claim result.is_baseline() and result.has_none_outranked()
  claim (old first).only_gives_way_to_needier(result.lexicon.entries)

  // With no shortage, the needed roots are dealt later, along with the spare ones.
  if is_complete(first) { return first }

  spec given = first
  dealt = dealt_by_frequency(first)
  if dealt.is_fair() { return dealt }

  // The new holders have whichever roots were given up, so they're dealt in too.
  fair = dealt_by_frequency_if(made_fair(dealt), next => next.is_fair())
  proof giving_way_chains(given, dealt, fair.lexicon.entries)
  fair
}

// A root that's handed over comes after the other words, which might have been built on it. So this
// runs the pass again with the roots where they now are, unless that costs a meaning its word.
fn made_fair(start: Growth) -> Growth {
  proved require start.is_baseline()
  claim identical(result.setting, start.setting) and result.is_baseline()
  claim result.has_none_outranked() and start.only_gives_way_to_needier(result.lexicon.entries)

  setting = start.setting
  plan = Plan.first(setting)
  var growth = start.handed_over()
  for _ in 0..setting.tries() {
    invariant identical(growth.setting, setting) and growth.is_baseline()

    // A founder that got a root back may have another's, and theirs have to stay in order.
    trades = by_frequency(growth, name => plan.served_first.has(name))
    next = after_trades(growth, plan, trades)
    if not keeps_every_word(next, growth) { break }

    spec passed = next
    growth = with_any_handover(next)
    proof giving_way_chains(start, passed, growth.lexicon.entries)
    if not growth.is_handed_over { break }
  }

  growth
}

// Hands roots over after a pass, unless they're all with the right meanings already.
pub fn with_any_handover(take passed: Growth) -> Growth {
  proved require passed.has_settled_all(), passed.uses_only_needed_roots()
  claim identical(result.setting, (old passed).setting)
  claim result.is_baseline() and result.has_none_outranked()
  claim (old passed).only_gives_way_to_needier(result.lexicon.entries)

  if passed.is_fair() and wastes_no_root(passed) { passed } else { passed.handed_over() }
}
