// A ban does no more than it has to.

import ./languages { Case, everyday_case, random_case, scarce_case }

// Whether a form is two or more pieces, each the beginning of a root, an affix or a kept form.
// Whatever a recipe spells is like that, whole or clipped, whoever has which root.
fn could_be_spelled(given: [Text], form: Str) -> Bool {
  var cuts = List<Int>()
  for end in 1..=form.size {
    starts = if end < form.size { cuts + [0] } else { cuts }
    if starts.any(start => given.any(whole => whole.starts_with(form[start..end]))) {
      cuts.push(end)
    }
  }

  cuts.has(form.size)
}

// The forms close to a language's own that are no root or kept word, and that it could never spell.
fn near_misses(case: Case) -> List<Text> {
  taken = case.sketch.roots + case.sketch.kept.map(word => word.form)
  given = taken + case.sketch.affixes.map(affix => affix.form)
  var forms: List<Text> = [""]
  for form in given + case.grown().words().map(word => word.form) {
    forms += [form.upper_ascii(), "{form} {form}", "{form}z", "i{form}"]
    for cut in 0..form.size { forms += [copy form[..cut], copy form[cut..]] }
  }

  forms.filter(form => not taken.has(form) and not could_be_spelled(given, form))
}

fn check_idle_bans(case: Case) {
  dictionary = case.grown()
  expect case.banning(case.sketch.banned + near_misses(case)).grown() == dictionary

  // No word could have a form that's over the limit.
  overlong = dictionary.entries.filter_map((_, entry) => match try entry.length_choice() {
    :shortened(full) | :replaced(full) => some(full)
  })

  expect case.banning(case.sketch.banned + overlong).grown().entries == dictionary.entries

  // Nor does it matter how often a form is banned, or whether a banned root is listed at all.
  var without_roots = case.banning(case.sketch.banned.reversed() + case.sketch.banned)
  without_roots.sketch.roots.retain(root => not case.sketch.banned.has(root))
  expect without_roots.grown() == dictionary
}

test "banning what could never be a word changes nothing in any language" (seed: u32) {
  case = random_case(seed)
  check_idle_bans(each(case, case.with_bans(seed), case.next_round(seed).with_bans(seed)))
}

test "banning what could never be a word changes nothing in thousands of fixed languages" {
  set_time_limit(120s)
  for seed in List.filled_by(2000, n => u32(n)) {
    check_idle_bans(random_case(seed))
    check_idle_bans(random_case(seed).next_round(seed).with_bans(seed))
    if seed < 20 {
      check_idle_bans(everyday_case(seed).with_bans(seed))
      check_idle_bans(scarce_case(seed).with_bans(seed))
    }
  }
}
