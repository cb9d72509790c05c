// Finds out how many roots can be spared, and spends them.
//
// A new root changes every word that's built on it, and so which words collide or run long. Only
// another pass can show whether the roots still go around.

import ./demand { Demand }
import ./growth { Growth }
import ./leftovers { Leftovers }
import ./lexicon { Rules }
import ./network { Network }
import ./options { Options }
import ./plan { Plan }
import ./spelling

// What all the passes have in common.
type Search {
  network: read Network,
  roots: [Text],
  rules: read Rules,
  options: read Options,
  demand: read Demand,
  thrifty_plan: Plan,
  thrifty_effort: i128,
}

// The roots have to be different from each other, within the length limit, and shortest first.
pub fn best_growth(
  network: Network,
  roots: [Text],
  rules: Rules,
  demand: Demand,
  options: Options,
) -> Growth {
  claim identical(result.lexicon.rules, rules)

  thrifty_plan = Plan.thrifty(network, roots)
  thrifty = Growth.run(network, thrifty_plan, roots, rules, demand, options)
  if not is_complete(network, thrifty) { return thrifty }

  thrifty_effort = effort(network, thrifty)
  search = Search { network, roots, rules, options, demand, thrifty_plan, thrifty_effort }
  search.top_up(search.generous(thrifty))
}

// Deals all the roots again, with the spare ones among them. It tries smaller and smaller budgets,
// and falls back on the thrifty pass.
fn Search.generous(self, take thrifty: Growth) -> Growth {
  proved require identical(thrifty.lexicon.rules, @rules)
  claim identical(result.lexicon.rules, @rules)

  var budget = min(@unused_roots(thrifty).size, @network.meanings.size), cut = 0
  var overtaken = Set<Text>(), to_deal = copy @roots
  loop {
    decreases budget

    entries = thrifty.lexicon.entries
    plan = @thrifty_plan.generous(@network, entries, to_deal, budget, @demand, overtaken, @options)
    generous = @run(plan)
    if @is_affordable(generous) {
      found = @overtaken(generous)
      if found.is_empty() { return generous }
      overtaken.add_all(found)

      // If one of them had a root set aside, an earlier word came to be spelled like that root.
      spoiled = Set.of(found.filter_map(name => plan.reserved.get(name)))
      to_deal.retain(root => not spoiled.has(root))
    }

    if plan.extra_roots == 0 { return thrifty }

    // The cut starts small and doubles, so there are at most six of these passes.
    cut = max(2 * cut, plan.extra_roots.ceil_div(16))
    budget = max(plan.extra_roots - cut, 0)
  }
}

// Offers the roots that are still unused, while the others stay where they are. If that goes wrong,
// it offers half as many, until it finds the meaning that has to be passed over.
fn Search.top_up(self, take start: Growth) -> Growth {
  proved require identical(start.lexicon.rules, @rules)
  claim identical(result.lexicon.rules, @rules)

  var growth = start, refused = Set<Text>(), most = @roots.size
  var passes_left = top_up_passes(@network.meanings.size)
  while passes_left > 0 {
    offers = @offers(growth, refused, most)
    if offers.is_empty() { break }

    if @after_offers(growth, offers, refused, edit passes_left) is some(next) {
      growth = next
      most = 2 * offers.size
    } else if offers.size > 1 {
      most = offers.size / 2
    } else {
      refused.extend(offers.keys())
    }
  }

  growth
}

// Returns none if no offer is taken, or the result won't do. An offer can make a more frequent word
// want a root, and then it stands only if further offers serve that word too.
fn Search.after_offers(
  self,
  growth: Growth,
  offers: Map<Text, Text>,
  refused: Set<Text>,
  edit passes_left: Size,
) -> Growth? {
  claim if result is some(next) { identical(next.lexicon.rules, @rules) }
  decreases passes_left

  if offers.is_empty() or passes_left == 0 { return none }
  passes_left -= 1
  next = @run(@thrifty_plan.topped_up(growth.lexicon.entries, growth.spared, offers))
  if not @is_affordable(next) or not offers.any((name, _) => next.spared.has(name)) { return none }
  if @overtaken(next).is_empty() { return next }

  // allow(deep-input): each level uses up a pass, and there are about a hundred at most.
  @after_offers(next, @offers(next, refused, @roots.size), refused, edit passes_left)
}

// A pass takes time in proportion to the network, so a large one gets fewer.
fn top_up_passes(meaning_count: Size) -> Size { min(100_000 / (meaning_count + 1), 100) + 1 }

// Pairs the unused roots, shortest first, with the most frequent meanings that would gain by them.
fn Search.offers(self, growth: Growth, refused: Set<Text>, most: Int) -> Map<Text, Text> {
  unused = @unused_roots(growth)
  var offers = Map<Text, Text>()
  for name, _ in @network.meanings {
    root = unused.first_items(most).get(offers.size) else break
    if not refused.has(name) and @demand.wants(name, growth.lexicon.entries[name], root) {
      offers[name] = root
    }
  }

  offers
}

fn Search.run(self, plan: Plan) -> Growth {
  Growth.run(@network, plan, @roots, @rules, @demand, @options)
}

fn Search.unused_roots(self, growth: Growth) -> List<Text> {
  @roots.filter(root => not growth.lexicon.has_form(root))
}

// A caller who prefers roots to shortened words has accepted that those may be longer.
fn Search.is_affordable(self, growth: Growth) -> Bool {
  is_complete(@network, growth)
    and (@options.remedy is :replace or effort(@network, growth) <= @thrifty_effort)
}

// The free words that would lose a root to a less frequent meaning, if this pass were the last.
fn Search.overtaken(self, growth: Growth) -> Set<Text> {
  Leftovers.hand_out(growth, @network, @roots, @demand).overtaken(growth, @network)
}

fn is_complete(network: Network, growth: Growth) -> Bool {
  network.meanings.all((name, _) => growth.lexicon.entries.has(name))
}

// The letters that it takes to say every meaning as often as it occurs.
fn effort(network: Network, growth: Growth) -> i128 {
  var letters: i128 = 0
  for name, entry in growth.lexicon.entries {
    letters += i128(network.meanings[name].frequency) * spelling.length(entry.form)
  }

  letters
}
