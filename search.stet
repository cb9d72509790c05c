// Finds out how many roots can be spared, and spends them.

import ./demand { Demand }
import ./growth { Growth }
import ./lexicon { Rules }
import ./network { Network }
import ./options { Options }
import ./plan { Plan }
import ./spelling

// The roots have to be different from each other, within the length limit, and shortest first.
//
// A new root changes every word that's built on it, and so which words collide or run long. Only
// another pass can show whether the roots still go around, so this tries smaller and smaller
// budgets, and falls back on the thrifty pass.
pub fn best_growth(network: Network, roots: [Text], rules: Rules, options: Options) -> Growth {
  claim identical(result.lexicon.rules, rules)

  thrifty_plan = Plan.thrifty(network, roots)
  thrifty = Growth.run(network, thrifty_plan, roots, rules, options)
  if not is_complete(network, thrifty) { return thrifty }

  demand = Demand.of(network, options)
  var budget = min(roots.count(root => not thrifty.lexicon.has_form(root)), network.meanings.size)
  var cut = 0
  loop {
    decreases budget

    plan = thrifty_plan.generous(network, thrifty.lexicon.entries, roots, budget, demand, options)
    generous = Growth.run(network, plan, roots, rules, options)
    if is_acceptable(network, generous, thrifty, options) { return generous }
    if plan.extra_roots == 0 { return thrifty }

    // The cut starts small and doubles, so there are at most six of these passes.
    cut = max(2 * cut, plan.extra_roots.ceil_div(16))
    budget = max(plan.extra_roots - cut, 0)
  }
}

fn is_complete(network: Network, growth: Growth) -> Bool {
  network.meanings.all((name, _) => growth.lexicon.entries.has(name))
}

// A caller who prefers roots to shortened words has accepted that those may be longer.
fn is_acceptable(network: Network, generous: Growth, thrifty: Growth, options: Options) -> Bool {
  is_complete(network, generous)
    and (options.remedy is :replace or effort(network, generous) <= effort(network, thrifty))
}

// The letters that it takes to say every meaning as often as it occurs.
fn effort(network: Network, growth: Growth) -> i128 {
  var letters: i128 = 0
  for name, entry in growth.lexicon.entries {
    letters += i128(network.meanings[name].frequency) * spelling.length(entry.form)
  }

  letters
}
