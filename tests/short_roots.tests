// Who gets the shorter roots.

import vocabulary { Affix, Dictionary, Link, Meaning, Options, Sketch, grow }
import ./languages { Case, crowded_case, roomy_case, scarce_case }
import ./replay { audit }
import ./samples { adding, kept_apart, tears }
import ../probes { slighted_in_fallback }

test "a short root that was set aside and not taken goes to a meaning that has a longer one" {
  // Grief would have gained by "wa", until the tear got a root for it to share.
  sketch = adding(
    tears(["u", "wa", "mil", "tokoro"], eye: 70, water: 80, tear: 200),
    meanings: [Meaning("grief", 190)],
    links: [Link("grief", :extension_of, "tear")],
  )

  dictionary = grow(sketch, Options { common_frequency: 10, remedy: each(:shorten, :replace) })
  expect dictionary.meanings_of("u") == ["tear", "grief"]
  expect dictionary.form("water") == "wa" and dictionary.form("eye") == "mil"
  expect dictionary.unused_roots == ["tokoro"]
}

fn check_shortest_are_used(case: Case) {
  dictionary = grow(case.sketch, case.options)
  for _, entry in dictionary.entries.filter((_, entry) => entry.origin is :root(_)) {
    expect dictionary.unused_roots.all(root => root.size >= entry.form.size)
  }
}

// A root can still be held back to keep the spare ones in turn, but only in about one language of
// 60,000, and in none of these.
test "where no words can clash, the roots in use are the shortest" {
  set_time_limit(120s)
  for seed in 0..3000 { check_shortest_are_used(roomy_case(u32(seed))) }
}

test "a trade that would put a spare root out of turn is left out, and the others are still made" {
  // If m2 had "nnn", m13 would share it, and want a root that the less frequent m18 has.
  case = roomy_case(7999)
  dictionary = grow(case.sketch, case.options)
  expect dictionary.form("m2") == "eeee" and dictionary.form("m15") == "ggg"
}

// "Say" and "speak" stretch each other's word, so one of them needs a root. So does a lisp.
fn sayings(roots: [Text]) -> Sketch {
  Sketch {
    meanings: [
      Meaning("say", 900),
      Meaning("speak", 500),
      Meaning.basic("tongue", 5),
      Meaning.basic("ear", 4),
      Meaning("lisp", 1),
    ],
    links: [
      Link("say", :extension_of, "speak"),
      Link("speak", :extension_of, "say"),
      Link("say", :related_to, "tongue"),
      Link("lisp", :extension_of, "tongue"),
      Link("lisp", :confusable_with, "tongue"),
    ],
    roots,
  }
}

test "the most frequent meaning gets the shortest root, even if a rare one is out of roots" {
  dictionary = grow(sayings(["u", "wa", "tokoro"]))
  expect dictionary.meanings_of("u") == ["say", "speak"]
  expect dictionary.form("tongue") == "wa" and dictionary.form("ear") == "tokoro"
  expect dictionary.unreachable.keys() == ["lisp"]
}

fn word_sizes(dictionary: Dictionary, root_sizes: Map<Text, Int>) -> Map<Text, Int> {
  var sizes = copy root_sizes
  for meaning, entry in dictionary.entries {
    if entry.origin is :built(:shared(source)) { sizes[meaning] = sizes[source] }
    if entry.origin is :built(:derived(base, affix)) {
      sizes[meaning] = sizes[base] + affix.form.size
    }
  }

  sizes
}

// The letters that it takes to say every meaning as often as it occurs, with roots of these sizes.
fn effort(case: Case, dictionary: Dictionary, root_sizes: Map<Text, Int>) -> Int {
  sizes = word_sizes(dictionary, root_sizes)
  case.sketch.meanings.sum(each => each.frequency * (sizes.get(each.name) else 0))
}

// Whether, with roots of these sizes, a rare holder's sharers would all have a shorter word from
// elsewhere, so that it would lose its root to a meaning that has none.
fn costs_a_word(case: Case, dictionary: Dictionary, root_sizes: Map<Text, Int>) -> Bool {
  sizes = word_sizes(dictionary, root_sizes)
  wordless = case.sketch.meanings.filter(each => dictionary.unreachable.has(each.name))
  case.sketch.meanings.any(holder => {
    sharers = dictionary.entries.filter((_, entry) => entry.sources().has(holder.name)).keys()
    root_sizes.has(holder.name)
      and not holder.is_basic
      and wordless.any(other => other.frequency > holder.frequency)
      and sharers.all(sharer => case.sketch.links.any(link => {
        link.from == sharer
          and link.kind is :extension_of
          and sizes.get(link.to) is some(size)
          and size < sizes[sharer]
      }))
  })
}

fn check_frequent_have_shorter(case: Case) {
  dictionary = grow(case.sketch, Options { ..case.options, common_frequency: 999 })
  holders = case.sketch.meanings
    .sorted_by(each => -each.frequency)
    .map(each => each.name)
    .filter(name => dictionary.entries.get(name)?.origin is some(:root(_)))
  actual = Map.of(holders, name => (name, dictionary.entries[name].form.size))
  sizes = actual.values().sorted()
  in_order = Map.of_pairs(List.filled_by(holders.size, at => (holders[at], sizes[at])))
  expect actual == in_order
    or effort(case, dictionary, actual) < effort(case, dictionary, in_order)
    or costs_a_word(case, dictionary, in_order)
}

test "where no words can clash, needed roots go by frequency unless speech is shorter otherwise" {
  set_time_limit(120s)
  for seed in 0..3000 { check_frequent_have_shorter(roomy_case(u32(seed))) }
}

test "roots aren't put in order if a rare meaning would then have to give up its own" {
  // If m1's root were longer than m3's, m2 would share m3's word, and m10 would take m1's root.
  case = roomy_case(88527)
  check_frequent_have_shorter(case)
  dictionary = grow(case.sketch, Options { ..case.options, common_frequency: 999 })
  expect dictionary.entries["m2"].origin == :built(:shared("m1"))
}

// Those that are basic, or whose links offer nothing, have roots in order of frequency.
fn check_founders_in_order(case: Case) {
  dictionary = grow(case.sketch, case.options)
  links = case.sketch.links.filter(link => link.kind is not :related_to | :confusable_with)
  buildable = Set.of(links.map(link => link.from))
  sizes = case.sketch.meanings
    .sorted_by(each => -each.frequency)
    .filter(each => each.is_basic or not buildable.has(each.name))
    .filter_map(each => dictionary.entries.get(each.name))
    .filter(entry => entry.origin is :root(_))
    .map(entry => entry.form.size)
  expect sizes.is_sorted()
}

test "meanings that are basic or have nothing to build on stay in order when roots change hands" {
  set_time_limit(120s)
  for seed in 0..20_000 { check_founders_in_order(roomy_case(u32(seed))) }

  // In these, one loses its root and then gets another's.
  for seed in [491, 2708, 3836] { check_founders_in_order(scarce_case(u32(seed))) }
}

test "needed roots go by frequency in any language where no words can clash" (seed: u32) {
  check_frequent_have_shorter(roomy_case(seed))
}

test "a root that comes free doesn't put a rare meaning ahead of a basic one" {
  // Road is "nike" until say takes the shortest root. That frees "nike" for foot, which had none.
  dictionary = grow(Sketch {
    meanings: [
      Meaning.basic("mouth", 68),
      Meaning.basic("go", 60),
      Meaning.basic("sun", 51),
      Meaning("speech", 96),
      Meaning("say", 83),
      Meaning("road", 52),
      Meaning("foot", 48),
      Meaning("lip", 44),
    ],
    links: [
      Link("say", :extension_of, "mouth"),
      Link("say", :confusable_with, "mouth"),
      Link("speech", :extension_of, "say"),
      Link("road", :derived("PLACE"), "go"),
      Link("foot", :related_to, "go"),
      Link("lip", :related_to, "mouth"),
    ],
    roots: ["o", "ni", "sul", "nike", "tokoro"],
    affixes: [Affix.suffix("PLACE", "ke")],
  })

  expect dictionary.form("sun") == "nike" and dictionary.form("foot") == "tokoro"
  expect dictionary.meanings_of("o") == ["say", "speech"] and dictionary.form("mouth") == "ni"
  expect dictionary.form("go") == "sul" and dictionary.form("road") == "sulke"
  expect dictionary.unreachable == Map.of_pairs([("lip", :out_of_roots(:no_sources))])
}

test "the founders' order comes first, even if their trade costs a meaning its word" {
  // Every meaning has a word while smoke is "ta" and water is "taa", but water is more frequent.
  // Once they trade, a river would be "taa" like smoke, and the one free root goes to road.
  dictionary = grow(Sketch {
    meanings: [
      Meaning.basic("water", 82),
      Meaning.basic("fire", 3),
      Meaning("river", 13),
      Meaning("smoke", 10),
      Meaning("road", 14),
      Meaning("cloud", 88),
    ],
    links: [
      Link("river", :derived("BIG"), "water"),
      Link("smoke", :related_to, "fire"),
      Link("road", :extension_of, "river"),
      Link("cloud", :derived("BIG"), "smoke"),
    ],
    roots: ["t", "ta", "taa", "kaaaaa"],
    affixes: [Affix.suffix("BIG", "a")],
  })

  expect dictionary.words().map(word => "{word.meaning} {word.form}")
    == ["water ta", "smoke taa", "fire kaaaaa", "cloud taaa", "road t"]
  expect dictionary.unreachable
    == Map.of_pairs([("river", :out_of_roots(:blocked(:form_taken("smoke"))))])
}

test "a founder that has just got a long root keeps it, if a trade would cost a word" {
  // Kiss loses "ka" to say, and then takes "taaaa" from lip. If it traded with water, a river would
  // be "taaaaa" like mouth.
  dictionary = grow(Sketch {
    meanings: [
      Meaning.basic("water", 64),
      Meaning.basic("mouth", 17),
      Meaning("river", 35),
      Meaning("say", 77),
      Meaning("lip", 54),
      Meaning("shout", 74),
      Meaning("kiss", 71),
    ],
    links: kept_apart("say", "mouth") + [
      Link("river", :derived("BIG"), "water"),
      Link("lip", :related_to, "mouth"),
      Link("shout", :derived("BIG"), "say"),
      Link("kiss", :related_to, "lip"),
    ],
    roots: ["ka", "ta", "taaaa", "taaaaa"],
    affixes: [Affix.suffix("BIG", "a")],
  })

  expect dictionary.form("kiss") == "taaaa" and dictionary.form("water") == "ta"
  expect dictionary.form("river") == "taa" and dictionary.unreachable.keys() == ["lip"]
}

fn check_crowded(seed: u32) {
  case = crowded_case(seed)
  audit(case.sketch, case.options, case.grown())
  expect slighted_in_fallback(case.sketch, case.options).is_empty()
}

test "the founders keep their order in any language whose roots come free" (seed: u32) {
  check_crowded(seed)
}

test "the founders keep their order in forty thousand languages whose roots come free" {
  set_time_limit(120s)
  for seed in 0..40_000 { check_crowded(u32(seed)) }
}

// The founders' order is seldom upset, so the seeds below were found by a search. `words` is how
// many meanings have a word before any trade, and should still have one in the end.
data Upset { seed: u32, words: Int }

test "the founders trade roots and no word is lost, in some rare languages" {
  upset = each(
    // One that had no root picks up a long one, and another pass makes the trade.
    Upset { seed: 17067, words: 15 },
    Upset { seed: 171756, words: 12 },
    // It picks up a long one, and a pass would cost a word, so they trade in place.
    Upset { seed: 24110, words: 14 },
    Upset { seed: 107270, words: 13 },
    // It picks up a short one, and another pass makes the trade.
    Upset { seed: 2385, words: 12 },
    Upset { seed: 13086, words: 13 },
    // It picks up a short one, and they trade in place.
    Upset { seed: 89181, words: 15 },
    Upset { seed: 1276009, words: 13 },
  )

  case = crowded_case(upset.seed)
  check_crowded(upset.seed)
  check_founders_in_order(case)
  expect case.grown().entries.size == upset.words
}

// These are larger languages like the one with smoke and water above.
test "the founders end in order, in some rare languages where their trade has to cost a word" {
  seed: u32 = each(32852, 41042, 103611, 440588, 1008894)
  check_crowded(seed)
  check_founders_in_order(crowded_case(seed))
}

// These are like the one with kiss and water.
test "a founder keeps a long new root and no word is lost, in some rare languages" {
  upset = each(
    Upset { seed: 7829, words: 8 },
    Upset { seed: 25270, words: 12 },
    Upset { seed: 25584, words: 13 },
  )

  check_crowded(upset.seed)
  expect crowded_case(upset.seed).grown().entries.size == upset.words
}
