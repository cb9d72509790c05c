// The stages of `grow`, in order. The last step comes after these, and is in leftovers.stet.

import ./founders { with_founders_in_order }
import ./growth { Growth }
import ./passes { first_pass, is_complete }
import ./setting { Setting }
import ./shortage { with_shortage_settled }
import ./spares { with_spare_roots }
import ./trades { are_founders_in_order }

pub fn best_growth(setting: Frozen<Setting>) -> Growth {
  claim identical(result.setting, setting) and result.has_settled_all()
  claim is_complete(result) or (result.has_used_every_root() and result.uses_only_needed_roots())
  claim result.has_none_outranked()
  claim first_pass(setting).only_gives_way_to_needier(result.lexicon.entries)

  // Spare roots cost no meaning its word, whether they're spent before a trade or after one.
  spec settled = with_shortage_settled(first_pass(setting))
  spec needs_no_trade = are_founders_in_order(settled)
    or (is_complete(settled) and are_founders_in_order(with_spare_roots(settled)))
  spec baseline = if needs_no_trade { settled } else { with_founders_in_order(settled) }
  claim every name, _ in baseline.lexicon.entries { result.lexicon.entries.has(name) }

  // 1. Only a pass can show who needs a root, and whether there are enough.
  first = first_pass(setting)

  // 2. That pass serves meanings as it comes to them. If some went without, frequency decides who.
  var growth = with_shortage_settled(first)

  // 3. A root that came free there may have gone to a founder, whatever its length.
  if not are_founders_in_order(growth) {
    // Their trade may cost a word. So if stage 4 puts them in order by itself, it's done instead.
    if is_complete(growth) {
      spent = with_spare_roots(growth)
      if are_founders_in_order(spent) { return spent }
    }

    growth = with_founders_in_order(growth)
  }

  // 4. No root is spare until every meaning has a word.
  if is_complete(growth) { with_spare_roots(growth) } else { growth }
}
