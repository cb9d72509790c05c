// Finds out how many roots can be spared, and spends them.

import ./dealing { dealt_by_frequency }
import ./growth { Growth }
import ./leftovers { Leftovers }
import ./memory
import ./passes { after_trades, effort, is_complete }
import ./plan { Plan }
import ./setting { Setting }
import ./trades { are_founders_in_order, for_unused_roots }

// What all the passes have in common.
type Search { setting: Frozen<Setting>, first_plan: Plan, baseline_effort: i128 }
  claim @first_plan.suits(@setting)

// The baseline has spent no spare root, and is what each pass that does is judged against.
pub fn with_spare_roots(baseline: Growth) -> Growth {
  proved require is_complete(baseline), baseline.uses_only_needed_roots()
  claim identical(result.setting, baseline.setting)
  claim every name, _ in baseline.setting.network.meanings { result.lexicon.entries.has(name) }

  setting = baseline.setting
  search = Search { setting, first_plan: Plan.first(setting), baseline_effort: effort(baseline) }
  var passes_left = setting.tries()
  search.tighten(search.top_up(search.generous(baseline), edit passes_left))
}

// The search only ever keeps a pass that gave every meaning a word.
spec fn Search.accepts(self, growth: Growth) -> Bool {
  identical(growth.setting, @setting)
    and every name, _ in @setting.network.meanings { growth.lexicon.entries.has(name) }
}

// Deals all the roots again, with the spare ones among them. It tries smaller and smaller budgets,
// and falls back on the baseline.
fn Search.generous(self, baseline: Growth) -> Growth {
  proved require @accepts(baseline), baseline.uses_only_needed_roots()
  claim @accepts(result)

  var budget = min(@unused_roots(baseline).size, @setting.network.meanings.size), cut = 0
  var overtaken = Set<Text>(), to_deal = copy @setting.roots
  loop {
    decreases budget

    // A cut that leaves some budget is smaller than a list of roots, so it's safe to double.
    invariant budget == 0 or cut < memory.max_size

    entries = baseline.lexicon.entries
    plan = @first_plan.generous(@setting, entries, to_deal, budget, overtaken)
    generous = Growth.run(@setting, plan)
    if @is_affordable(generous) {
      found = overtaken_in(generous)

      // If too few roots are left to deal, a rare founder may pick up a short one that was left
      // out.
      if found.is_empty() and are_founders_in_order(generous) { return generous }
      overtaken.add_all(found)

      // If one of them had a root set aside, an earlier word came to be spelled like that root.
      spoiled = Set.of(found.filter_map(name => plan.reserved.get(name)))
      to_deal.retain(root => not spoiled.has(root))
    }

    if plan.extra_roots == 0 { return dealt_by_frequency(baseline) }

    // The cut starts small and doubles, so there are at most six of these passes.
    cut = max(2 * cut, plan.extra_roots.ceil_div(16))
    budget = max(plan.extra_roots - cut, 0)
  }
}

// Offers the roots that are still unused, while the others stay where they are. If that goes wrong,
// it offers half as many, until it finds the meaning that has to be passed over.
fn Search.top_up(self, take start: Growth, edit passes_left: Size) -> Growth {
  proved require @accepts(start)
  claim @accepts(result) and passes_left <= old passes_left

  var growth = start, refused = Set<Text>(), most = @setting.roots.size
  while passes_left > 0 {
    decreases passes_left

    offers = @offers(growth, refused, most)
    if offers.is_empty() { break }

    if @after_offers(growth, offers, refused, edit passes_left) is some(next) {
      growth = next
      most = 2 * offers.size
    } else if offers.size > 1 {
      most = offers.size / 2
    } else {
      refused.extend(offers.keys())
    }
  }

  growth
}

// Returns none if no offer is taken, or the result won't do. An offer can make a more frequent word
// want a root, and then it stands only if further offers serve that word too.
fn Search.after_offers(
  self,
  growth: Growth,
  offers: Map<Text, Text>,
  refused: Set<Text>,
  edit passes_left: Size,
) -> Growth? {
  claim if result is some(next) { @accepts(next) }
  claim passes_left <= max(old passes_left - Int(not offers.is_empty()), 0)

  var offered = copy offers
  var plan = @first_plan.topped_up(growth.lexicon.entries, growth.spared, offered)
  while not offered.is_empty() and passes_left > 0 {
    decreases passes_left

    passes_left -= 1
    next = Growth.run(@setting, plan)
    if not @is_affordable(next) or not offered.any((name, _) => next.spared.has(name)) { break }
    if overtaken_in(next).is_empty() { return next }

    offered = @offers(next, refused, @setting.roots.size)
    plan = @first_plan.topped_up(next.lexicon.entries, next.spared, offered)
  }

  none
}

// A root that was set aside and not taken may be shorter than some that were, so this trades those
// for it. If that goes wrong, it makes half as many trades, until it finds the one to leave out.
fn Search.tighten(self, take start: Growth) -> Growth {
  proved require @accepts(start)
  claim @accepts(result)

  var growth = start, refused = Set<Text>(), most = @setting.roots.size
  var passes_left = @setting.tries()
  while passes_left > 0 {
    decreases passes_left

    trades = for_unused_roots(growth, refused, most)
    if trades.is_empty() { break }

    passes_left -= 1
    next = after_trades(growth, @first_plan, trades)
    if @is_affordable(next) and overtaken_in(next).is_empty() {
      // The words that were built again may want roots of their own.
      growth = @top_up(next, edit passes_left)
      most = 2 * trades.size
    } else if trades.size > 1 {
      most = trades.size / 2
    } else if @first_plan.served_first.has(trades.key_at(0)) {
      // The founders' roots always stay in order of frequency.
      refused.add_all(@first_plan.served_first)
    } else {
      refused.extend(trades.keys())
    }
  }

  growth
}

// Pairs the unused roots, shortest first, with the most frequent meanings that would gain by them.
fn Search.offers(self, growth: Growth, refused: Set<Text>, most: Int) -> Map<Text, Text> {
  proved require @accepts(growth), most >= 0

  unused = @unused_roots(growth)
  var offers = Map<Text, Text>()
  for name, _ in @setting.network.meanings {
    root = unused.first_items(most).get(offers.size) else break
    if not refused.has(name) and @setting.demand.wants(name, growth.lexicon.entries[name], root) {
      offers[name] = root
    }
  }

  offers
}

fn Search.unused_roots(self, growth: Growth) -> List<Text> {
  @setting.roots.filter(root => not growth.lexicon.has_form(root))
}

// A caller who prefers roots to shortened words has accepted that those may be longer.
fn Search.is_affordable(self, growth: Growth) -> Bool {
  is_complete(growth)
    and (@setting.options.remedy is :replace or effort(growth) <= @baseline_effort)
}

// The free words that would lose a root to a less frequent meaning, if this pass were the last.
fn overtaken_in(growth: Growth) -> Set<Text> { Leftovers.hand_out(growth).overtaken(growth) }
