// Finds out how many roots can be spared, and spends them.
//
// A new root changes every word that's built on it, and so which words collide or run long. Only
// another pass can show whether the roots still go around.

import ./growth { Growth, giving_way_chains }
import ./leftovers { Leftovers }
import ./memory
import ./passes { after_trades, effort, first_pass, is_complete, keeps_every_word, wastes_no_root }
import ./plan { Plan }
import ./setting { Setting }
import ./trades { by_frequency, for_unused_roots, root_holders, slighted_founders }

// What all the passes have in common.
type Search { setting: Frozen<Setting>, first_plan: Plan, baseline_effort: i128 }
  claim @first_plan.suits(@setting)

pub fn best_growth(setting: Frozen<Setting>) -> Growth {
  claim identical(result.setting, setting)
  claim result.has_settled_all()
  claim is_complete(result) or (result.has_used_every_root() and result.uses_only_needed_roots())
  claim result.has_none_outranked()
  claim first_pass(setting).only_gives_way_to_needier(result.lexicon.entries)
  claim every name, _ in needed_growth(setting).lexicon.entries { result.lexicon.entries.has(name) }

  baseline = needed_growth(setting)
  if not is_complete(baseline) { return baseline }
  with_spare_roots(setting, baseline)
}

fn with_spare_roots(setting: Frozen<Setting>, baseline: Growth) -> Growth {
  proved require identical(baseline.setting, setting),
    is_complete(baseline),
    baseline.uses_only_needed_roots()
  claim identical(result.setting, setting)
  claim every name, _ in setting.network.meanings { result.lexicon.entries.has(name) }

  search = Search { setting, first_plan: Plan.first(setting), baseline_effort: effort(baseline) }
  var passes_left = setting.tries()
  search.tighten(search.top_up(search.generous(baseline), edit passes_left))
}

// Spends no spare root either, but if the roots run short, it settles who goes without.
pub fn needed_growth(setting: Frozen<Setting>) -> Growth {
  claim identical(result.setting, setting) and result.is_baseline() and result.has_none_outranked()
  claim first_pass(setting).only_gives_way_to_needier(result.lexicon.entries)

  fair = fair_growth(setting)
  if slighted_founders(fair).is_empty() { return fair }

  // Dealing the spare roots may put the founders in order by itself, which costs no word.
  if is_complete(fair) and slighted_founders(with_spare_roots(setting, fair)).is_empty() {
    return fair
  }

  with_founders_in_order(setting, fair)
}

// The first pass, with any scarce roots moved to the more frequent meanings.
fn fair_growth(setting: Frozen<Setting>) -> Growth {
  claim identical(result.setting, setting) and result.is_baseline() and result.has_none_outranked()
  claim first_pass(setting).only_gives_way_to_needier(result.lexicon.entries)

  var growth = first_pass(setting)
  if not is_complete(growth) { growth = in_order(growth) }
  if growth.is_fair() { return growth }

  fair = in_order(made_fair(growth), stays_fair: true)
  proof giving_way_chains(first_pass(setting), growth, fair.lexicon.entries)
  fair
}

// A founder that had no root may get one that came free, which can be of any length. The founders
// then have to trade theirs, and that may free another.
fn with_founders_in_order(setting: Frozen<Setting>, take start: Growth) -> Growth {
  proved require identical(start.setting, setting), start.is_baseline(), start.has_none_outranked()
  claim identical(result.setting, setting) and result.is_baseline() and result.has_none_outranked()
  claim identical(result, old start)
    or first_pass(setting).only_gives_way_to_needier(result.lexicon.entries)

  spec given = start
  var growth = start
  for _ in 0..=setting.tries() {
    invariant identical(growth.setting, setting)
      and growth.is_baseline()
      and growth.has_none_outranked()
    invariant identical(growth, given)
      or first_pass(setting).only_gives_way_to_needier(growth.lexicon.entries)

    // One that has just got its root keeps it rather than cost a word. After a handover, a pass
    // for it has been tried already.
    slighted = slighted_founders(growth)
    are_all_new = slighted.all(name => growth.newcomers.has(name))
    if slighted.is_empty() or (are_all_new and growth.is_handed_over) { return growth }

    next = after_founders_trade(growth)
    if are_all_new and not keeps_every_word(next, growth) { return growth }
    if first_pass(setting).is_wronged_by(next.lexicon.entries) { break }
    growth = next
  }

  // In the first pass the founders have the shortest roots, so any of those that's given up goes
  // back to a founder ahead of all the rarer ones.
  first_pass(setting).handed_over()
}

// Runs the pass again with the founders' roots in order. If that costs a meaning its word, leaving
// the other words as they are may not. If both do, the order comes first.
fn after_founders_trade(growth: Growth) -> Growth {
  proved require growth.is_baseline()
  claim identical(result.setting, growth.setting)
    and result.is_baseline()
    and result.has_none_outranked()

  setting = growth.setting
  trades = by_frequency(growth, name => setting.network.is_founder(name))
  next = after_trades(growth, Plan.first(setting), trades)
  if not keeps_every_word(next, growth) {
    in_place = growth.with_trades(trades).handed_over()
    if keeps_every_word(in_place, growth) { return in_place }
  }

  with_any_handover(next)
}

// A root that's handed over comes after the other words, which might have been built on it. So this
// runs the pass again with the roots where they now are, unless that costs a meaning its word.
fn made_fair(start: Growth) -> Growth {
  proved require start.is_baseline()
  claim identical(result.setting, start.setting) and result.is_baseline()
  claim result.has_none_outranked() and start.only_gives_way_to_needier(result.lexicon.entries)

  setting = start.setting
  plan = Plan.first(setting)
  var growth = start.handed_over()
  for _ in 0..setting.tries() {
    invariant identical(growth.setting, setting) and growth.is_baseline()
    invariant growth.has_none_outranked()
      and start.only_gives_way_to_needier(growth.lexicon.entries)

    // A founder that got a root back may have another's, and theirs have to stay in order.
    trades = by_frequency(growth, name => plan.served_first.has(name))
    next = after_trades(growth, plan, trades)
    if not keeps_every_word(next, growth) { break }

    spec passed = next
    growth = with_any_handover(next)
    proof giving_way_chains(start, passed, growth.lexicon.entries)
    if not growth.is_handed_over { break }
  }

  growth
}

// Hands roots over after a pass, unless they're all with the right meanings already.
pub fn with_any_handover(take passed: Growth) -> Growth {
  proved require passed.has_settled_all(), passed.uses_only_needed_roots()
  claim identical(result.setting, (old passed).setting)
  claim result.is_baseline() and result.has_none_outranked()
  claim (old passed).only_gives_way_to_needier(result.lexicon.entries)

  if passed.is_fair() and wastes_no_root(passed) { passed } else { passed.handed_over() }
}

// The first pass only learns on the way who else needs a root, and gives them what the founders
// left. This deals them in by frequency, a batch at a time, and leaves out any that won't go.
fn in_order(take baseline: Growth, stays_fair: Bool = false) -> Growth {
  proved require baseline.is_baseline()
  claim identical(result.setting, (old baseline).setting) and result.is_baseline()
  claim every name, _ in (old baseline).lexicon.entries { result.lexicon.entries.has(name) }
  claim if stays_fair and (old baseline).has_none_outranked() { result.has_none_outranked() }

  setting = copy baseline.setting
  plan = Plan.first(setting)
  var waiting = root_holders(baseline).filter(name => not plan.served_first.has(name))
  var growth = baseline, placed = copy plan.served_first
  var passes_left = setting.tries(), most = passes_left
  while passes_left > 0 and not waiting.is_empty() {
    decreases (passes_left, waiting.size)

    count = min(most, waiting.size)
    batch = Set.of(waiting[..count])
    trades = by_frequency(growth, name => placed.has(name) or batch.has(name))
    if not trades.is_empty() {
      passes_left -= 1
      next = after_trades(growth, plan, trades)
      if not is_no_worse(next, growth) or (stays_fair and not next.is_fair()) {
        if count > 1 { most = count / 2 } else { waiting.remove(0) }
        continue
      }

      growth = next
    }

    placed.add_all(batch)
    waiting.remove_range(0, count)
    most = 2 * count
  }

  growth
}

fn is_no_worse(next: Growth, growth: Growth) -> Bool {
  keeps_every_word(next, growth) and wastes_no_root(next) and effort(next) <= effort(growth)
}

// The search only ever keeps a pass that gave every meaning a word.
spec fn Search.accepts(self, growth: Growth) -> Bool {
  identical(growth.setting, @setting)
    and every name, _ in @setting.network.meanings { growth.lexicon.entries.has(name) }
}

// Deals all the roots again, with the spare ones among them. It tries smaller and smaller budgets,
// and falls back on the baseline.
fn Search.generous(self, baseline: Growth) -> Growth {
  proved require @accepts(baseline), baseline.uses_only_needed_roots()
  claim @accepts(result)

  var budget = min(@unused_roots(baseline).size, @setting.network.meanings.size), cut = 0
  var overtaken = Set<Text>(), to_deal = copy @setting.roots
  loop {
    decreases budget

    // A cut that leaves some budget is smaller than a list of roots, so it's safe to double.
    invariant budget == 0 or cut < memory.max_size

    entries = baseline.lexicon.entries
    plan = @first_plan.generous(@setting, entries, to_deal, budget, overtaken)
    generous = Growth.run(@setting, plan)
    if @is_affordable(generous) {
      found = overtaken_in(generous)

      // If too few roots are left to deal, a rare founder may pick up a short one that was left
      // out.
      if found.is_empty() and slighted_founders(generous).is_empty() { return generous }
      overtaken.add_all(found)

      // If one of them had a root set aside, an earlier word came to be spelled like that root.
      spoiled = Set.of(found.filter_map(name => plan.reserved.get(name)))
      to_deal.retain(root => not spoiled.has(root))
    }

    if plan.extra_roots == 0 { return in_order(baseline) }

    // The cut starts small and doubles, so there are at most six of these passes.
    cut = max(2 * cut, plan.extra_roots.ceil_div(16))
    budget = max(plan.extra_roots - cut, 0)
  }
}

// Offers the roots that are still unused, while the others stay where they are. If that goes wrong,
// it offers half as many, until it finds the meaning that has to be passed over.
fn Search.top_up(self, take start: Growth, edit passes_left: Size) -> Growth {
  proved require @accepts(start)
  claim @accepts(result) and passes_left <= old passes_left

  var growth = start, refused = Set<Text>(), most = @setting.roots.size
  while passes_left > 0 {
    decreases passes_left

    offers = @offers(growth, refused, most)
    if offers.is_empty() { break }

    if @after_offers(growth, offers, refused, edit passes_left) is some(next) {
      growth = next
      most = 2 * offers.size
    } else if offers.size > 1 {
      most = offers.size / 2
    } else {
      refused.extend(offers.keys())
    }
  }

  growth
}

// Returns none if no offer is taken, or the result won't do. An offer can make a more frequent word
// want a root, and then it stands only if further offers serve that word too.
fn Search.after_offers(
  self,
  growth: Growth,
  offers: Map<Text, Text>,
  refused: Set<Text>,
  edit passes_left: Size,
) -> Growth? {
  claim if result is some(next) { @accepts(next) }
  claim passes_left <= max(old passes_left - Int(not offers.is_empty()), 0)

  var offered = copy offers
  var plan = @first_plan.topped_up(growth.lexicon.entries, growth.spared, offered)
  while not offered.is_empty() and passes_left > 0 {
    decreases passes_left

    passes_left -= 1
    next = Growth.run(@setting, plan)
    if not @is_affordable(next) or not offered.any((name, _) => next.spared.has(name)) { break }
    if overtaken_in(next).is_empty() { return next }

    offered = @offers(next, refused, @setting.roots.size)
    plan = @first_plan.topped_up(next.lexicon.entries, next.spared, offered)
  }

  none
}

// A root that was set aside and not taken may be shorter than some that were, so this trades those
// for it. If that goes wrong, it makes half as many trades, until it finds the one to leave out.
fn Search.tighten(self, take start: Growth) -> Growth {
  proved require @accepts(start)
  claim @accepts(result)

  var growth = start, refused = Set<Text>(), most = @setting.roots.size
  var passes_left = @setting.tries()
  while passes_left > 0 {
    decreases passes_left

    trades = for_unused_roots(growth, refused, most)
    if trades.is_empty() { break }

    passes_left -= 1
    next = after_trades(growth, @first_plan, trades)
    if @is_affordable(next) and overtaken_in(next).is_empty() {
      // The words that were built again may want roots of their own.
      growth = @top_up(next, edit passes_left)
      most = 2 * trades.size
    } else if trades.size > 1 {
      most = trades.size / 2
    } else if @first_plan.served_first.has(trades.key_at(0)) {
      // The founders' roots always stay in order of frequency.
      refused.add_all(@first_plan.served_first)
    } else {
      refused.extend(trades.keys())
    }
  }

  growth
}

// Pairs the unused roots, shortest first, with the most frequent meanings that would gain by them.
fn Search.offers(self, growth: Growth, refused: Set<Text>, most: Int) -> Map<Text, Text> {
  proved require @accepts(growth), most >= 0

  unused = @unused_roots(growth)
  var offers = Map<Text, Text>()
  for name, _ in @setting.network.meanings {
    root = unused.first_items(most).get(offers.size) else break
    if not refused.has(name) and @setting.demand.wants(name, growth.lexicon.entries[name], root) {
      offers[name] = root
    }
  }

  offers
}

fn Search.unused_roots(self, growth: Growth) -> List<Text> {
  @setting.roots.filter(root => not growth.lexicon.has_form(root))
}

// A caller who prefers roots to shortened words has accepted that those may be longer.
fn Search.is_affordable(self, growth: Growth) -> Bool {
  is_complete(growth)
    and (@setting.options.remedy is :replace or effort(growth) <= @baseline_effort)
}

// The free words that would lose a root to a less frequent meaning, if this pass were the last.
fn overtaken_in(growth: Growth) -> Set<Text> { Leftovers.hand_out(growth).overtaken(growth) }
