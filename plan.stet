// Decides who the roots are for, before a pass begins.

import ./entry { Entry }
import ./setting { Setting }

pub data Plan {
  // The founders that get their roots before any word is built. That's all of those that aren't
  // kept, unless there are too few roots.
  served_first: Set<Text>,
  // The root that's set aside for each holder in case it takes one. Those served first have one.
  reserved: Map<Text, Text>,
  // The holders that take their root whenever it's better than the word they could build.
  favored: Set<Text> = Set(),
  // How many other meanings may replace a long word that could have been shortened.
  replacements: Size = 0,
  // How many roots this plan may use beyond those that are needed.
  extra_roots: Size = 0,
}

// This says for itself what a founder is, so that it checks `Network.is_founder` too.
pub spec fn Plan.suits(self, setting: Setting) -> Bool {
  every name in @served_first {
    setting.network.meanings.get(name) is some(meaning)
      and not setting.keeps(name)
      and (meaning.is_basic or not setting.network.sources.has(name))
  }
}

pub spec fn Plan.offers_no_spares(self) -> Bool { @favored.is_empty() and @replacements == 0 }

// So every root that it sets aside is sure to be taken.
pub spec fn Plan.reserves_only_for_served_first(self) -> Bool {
  every holder, _ in @reserved { @served_first.has(holder) }
}

// The plan of the first pass, which uses a root only where nothing else will do. The basic meanings
// have the first call on them, and then the other founders.
pub fn Plan.first(setting: Setting) -> Plan {
  claim result.suits(setting)
    and result.offers_no_spares()
    and result.reserves_only_for_served_first()

  network = setting.network
  founders = network.meanings
    .filter((name, _) => network.is_founder(name) and not setting.keeps(name))
    .values()
  by_need = founders.sorted_by(meaning => not meaning.is_basic)
  chosen = Set.of(by_need.first_items(setting.roots.size).map(meaning => meaning.name))
  holders = founders.map(meaning => meaning.name).filter(name => chosen.has(name))
  Plan { served_first: Set.of(holders), reserved: reserve(holders, setting.roots) }
}

// Improves on the first plan, given the entries that it led to, which have to cover the network.
// Up to `budget` more roots go to the most frequent of the meanings that would gain by one. The
// `overtaken` count among those, since dealing the roots afresh has made their words worse before.
pub fn Plan.generous(
  self,
  setting: Setting,
  entries: Map<Text, Entry>,
  roots: [Text],
  budget: Size,
  overtaken: Set<Text>,
) -> Plan {
  proved require every name, _ in setting.network.meanings { entries.has(name) }
  claim identical(result.served_first, @served_first) and result.extra_roots <= budget

  var holders = List<Text>(), favored = Set<Text>(), left = budget
  for name, _ in setting.network.meanings {
    entry = entries[name]
    if entry.is_kept { continue }
    if entry.origin is :root(_) {
      // Past the end of the budget, keeping a root that's no longer needed may overtake others.
      if left > 0 or overtaken.is_empty() { favored.add(name) }
      holders.push(name)
    } else if left > 0
        and roots.get(holders.size) is some(root)
        and (overtaken.has(name) or setting.demand.wants(name, entry, root)) {
      favored.add(name)
      holders.push(name)
      left -= 1
    }
  }

  replacements = if setting.options.remedy is :replace { left } else { 0 }
  reserved = reserve(holders, roots)
  Plan { ..self, reserved, favored, replacements, extra_roots: budget - left + replacements }
}

// Leaves each root that these entries have with its meaning, and sets aside those on offer too.
// A meaning that needed its root, and so isn't among the `spared`, keeps it only if it still does.
pub fn Plan.topped_up(
  self,
  entries: Map<Text, Entry>,
  spared: Set<Text>,
  offers: Map<Text, Text>,
) -> Plan {
  claim identical(result.served_first, @served_first)

  var reserved = copy offers
  for name, entry in entries {
    if entry.origin is :root(_) and not entry.is_kept { reserved[name] = entry.form }
  }

  Plan { served_first: @served_first, reserved, favored: Set.of(offers.keys()).union(spared) }
}

// Leaves each root that these entries have with its meaning, unless it's traded for another. A
// founder that has lost its root has no call on one.
pub fn Plan.traded(
  self,
  entries: Map<Text, Entry>,
  spared: Set<Text>,
  trades: Map<Text, Text>,
) -> Plan {
  claim every name in result.served_first { @served_first.has(name) }
  claim if spared.is_empty() { result.offers_no_spares() }

  var plan = @topped_up(entries, spared, Map())
  plan.served_first.retain(name => entries.has(name))
  for holder, root in trades { plan.reserved[holder] = root }
  plan
}

// The holders come most frequent first, and the roots shortest first.
fn reserve(holders: [Text], roots: [Text]) -> Map<Text, Text> {
  claim every holder, _ in result { holders.has(holder) }

  var reserved = Map<Text, Text>()
  for at, holder in holders { reserved[holder] = roots.get(at) else break }
  reserved
}
