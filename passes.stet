// Runs whole passes for the stages, and judges how they came out.
//
// A new root changes every word that's built on it, and so which words collide or run long. Only
// another pass can show whether the roots still go around.

import ./growth { Growth }
import ./memory
import ./plan { Plan }
import ./setting { Setting }
import ./spelling

// Gives the founders their roots, and any other meaning one only if it can't be built.
pub fn first_pass(setting: Frozen<Setting>) -> Growth {
  claim identical(result.setting, setting) and result.is_baseline()

  Growth.run(setting, Plan.first(setting))
}

// Runs the pass again with each root where it is now, apart from those that are traded.
pub fn after_trades(growth: Growth, first_plan: Plan, trades: Map<Text, Text>) -> Growth {
  proved require first_plan.suits(growth.setting)
  claim identical(result.setting, growth.setting) and result.has_settled_all()
  claim if growth.uses_only_needed_roots() { result.uses_only_needed_roots() }

  Growth.run(growth.setting, first_plan.traded(growth.lexicon.entries, growth.spared, trades))
}

// Every connected meaning has a word.
pub fn is_complete(growth: Growth) -> Bool {
  growth.setting.network.meanings.all((name, _) => growth.lexicon.entries.has(name))
}

pub fn keeps_every_word(next: Growth, growth: Growth) -> Bool {
  growth.lexicon.entries.all((name, _) => next.lexicon.entries.has(name))
}

// No meaning goes without a word beside an unused root.
pub fn wastes_no_root(growth: Growth) -> Bool {
  is_complete(growth) or growth.setting.roots.all(root => growth.lexicon.has_form(root))
}

// The letters that it takes to say every meaning as often as it occurs.
pub fn effort(growth: Growth) -> i128 {
  var letters: i128 = 0
  for name, entry in growth.lexicon.entries {
    spoken = i128(growth.setting.network.meanings[name].frequency) * spelling.length(entry.form)

    // A frequency has 63 bits, so this only overflows if the words have 2^64 letters in all.
    letters = letters.checked_add(spoken) else memory.exceeded()
  }

  letters
}
