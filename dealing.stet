// Gives the shorter roots to the more frequent of the meanings that need one.

import ./growth { Growth }
import ./passes { after_trades, effort, keeps_every_word, wastes_no_root }
import ./plan { Plan }
import ./trades { by_frequency, root_holders }

// The first pass only learns on the way who else needs a root, and gives them what the founders
// left. This deals them in by frequency, as far as that makes nothing worse.
pub fn dealt_by_frequency(take start: Growth) -> Growth {
  proved require start.is_baseline()
  claim identical(result.setting, (old start).setting) and result.is_baseline()
  claim every name, _ in (old start).lexicon.entries { result.lexicon.entries.has(name) }

  dealt_by_frequency_if(start, _ => true)
}

// Deals them in a batch at a time, and leaves out any whose pass is worse or isn't allowed.
pub fn dealt_by_frequency_if(take start: Growth, is_allowed: pure fn(Growth) -> Bool) -> Growth {
  proved require start.is_baseline()
  claim identical(result.setting, (old start).setting) and result.is_baseline()
  claim every name, _ in (old start).lexicon.entries { result.lexicon.entries.has(name) }
  claim identical(result, old start) or is_allowed(result)

  setting = copy start.setting
  plan = Plan.first(setting)
  var waiting = root_holders(start).filter(name => not plan.served_first.has(name))
  var growth = start, placed = copy plan.served_first
  var passes_left = setting.tries(), most = passes_left
  while passes_left > 0 and not waiting.is_empty() {
    decreases (passes_left, waiting.size)

    count = min(most, waiting.size)
    batch = Set.of(waiting[..count])
    trades = by_frequency(growth, name => placed.has(name) or batch.has(name))
    if not trades.is_empty() {
      passes_left -= 1
      next = after_trades(growth, plan, trades)
      if not is_no_worse(next, growth) or not is_allowed(next) {
        if count > 1 { most = count / 2 } else { waiting.remove(0) }
        continue
      }

      growth = next
    }

    placed.add_all(batch)
    waiting.remove_range(0, count)
    most = 2 * count
  }

  growth
}

fn is_no_worse(next: Growth, growth: Growth) -> Bool {
  keeps_every_word(next, growth) and wastes_no_root(next) and effort(next) <= effort(growth)
}
