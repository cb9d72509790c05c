// Who gets the roots that no meaning needs.

import vocabulary { Affix, Dictionary, Entry, Family, Link, Meaning, Options, Sketch, grow }
import ./samples { adding, compound, kept_apart, tears }

const replacing = Options { max_length: 6, remedy: :replace }

// A tear is eye-water, and rain is sky-water. The numbers are their frequencies.
fn waters(roots: [Text], tear: Int, rain: Int) -> Sketch {
  adding(
    tears(roots, eye: 250, water: 600, tear: tear),
    meanings: [Meaning.basic("sky", 140), Meaning("rain", rain)],
    links: compound("rain", "sky", "water"),
  )
}

fn weepers(others: [Meaning] = [], links: [Link] = []) -> Sketch {
  adding(
    waters(["wata", "mira", "soli", "lumo", "keni"], tear: 25, rain: 5),
    meanings: [Meaning("weeper", 10)] + others,
    links: [Link("weeper", :derived("AGENT"), "tear")] + links,
    affixes: [Affix.suffix("AGENT", "ri")],
  )
}

fn griefs(last_root: Str) -> Dictionary {
  sketch = adding(
    waters(["wa", "mi", "so", "lu", last_root], tear: 50, rain: 30),
    meanings: [Meaning("grief", 40)],
    links: [Link("grief", :extension_of, "tear")],
  )

  grow(sketch, Options { common_frequency: 10 })
}

// Each meaning's word and how it came about.
fn histories(dictionary: Dictionary) -> Set<Text> {
  Set.of(dictionary.entries.map((meaning, entry) => "{meaning}: {entry.form}, {entry.history()}"))
}

const with_tear_replaced: List<Text> = [
  "water: wata, root (basic)",
  "eye: mira, root (basic)",
  "sky: soli, root (basic)",
  "tear: lumo, root (mirawata is too long)",
  "weeper: lumori, derived from tear",
]

const with_tear_common: List<Text> = [
  "water: wa, root (basic)",
  "eye: mi, root (basic)",
  "sky: so, root (basic)",
  "tear: lu, root (common)",
  "grief: lu, shared with tear",
]

test "a root that one long word turns out not to need replaces another" {
  dictionary = grow(weepers(), replacing)
  expect histories(dictionary)
    == Set.of(with_tear_replaced + ["rain: keni, root (soliwata is too long)"])

  expect dictionary.entries["rain"].length_choice() == :replaced("soliwata")
  expect dictionary.entries["rain"].gloss == "rain" and dictionary.unused_roots.is_empty()
  expect dictionary.families().has(Family { root: "keni", members: ["rain"] })
}

test "of two long words, the more frequent is replaced" {
  dictionary = grow(weepers([Meaning("cloud", 2)], compound("cloud", "water", "sky")), replacing)
  expect histories(dictionary) == Set.of(
    with_tear_replaced + [
      "rain: keni, root (soliwata is too long)",
      "cloud: wasoli, compound of water and sky, shortened from watasoli",
    ]
  )
}

test "a meaning with no other way to get a word comes before a long word" {
  dictionary = grow(weepers([Meaning("sob", 1)], kept_apart("sob", "tear")), replacing)
  expect histories(dictionary) == Set.of(
    with_tear_replaced + [
      "sob: keni, root (kept apart from tear)",
      "rain: sowata, compound of sky and water, shortened from soliwata",
    ]
  )
}

test "a rare word stays shortened beside a spare root, unless the caller prefers roots" {
  dictionary = grow(weepers(), Options { max_length: 6 })
  expect histories(dictionary).has_all(Set.of([
    "tear: miwata, compound of eye and water, shortened from mirawata",
    "weeper: miwari, derived from tear, shortened from miwatari",
    "rain: sowata, compound of sky and water, shortened from soliwata",
  ]))

  expect dictionary.unused_roots == ["lumo", "keni"]
}

test "a root that one common meaning turns out not to need goes to another" {
  expect histories(griefs("ke")) == Set.of(with_tear_common + ["rain: ke, root (common)"])
  expect griefs("ke").unused_roots.is_empty()
}

test "a root that's no shorter than a common meaning's word stays unused" {
  expect histories(griefs("keni"))
    == Set.of(with_tear_common + ["rain: sowa, compound of sky and water"])

  expect griefs("keni").unused_roots == ["keni"]
}

// If the wave took "u", the sea would be "koko", which can't be cut to three letters.
fn waves(others: [Meaning] = [], links: [Link] = [], affixes: [Affix] = []) -> Dictionary {
  sketch = Sketch {
    meanings: [Meaning.basic("water", 5), Meaning("sea", 5), Meaning("wave", 50)] + others,
    links: compound("sea", "water", "water") + compound("wave", "sea", "water") + links,
    roots: ["u", "ko"],
    affixes,
  }

  grow(sketch, Options { max_length: 3 })
}

test "a common meaning that can't have the shortest root gets the one that's left" {
  dictionary = waves()
  expect dictionary.form("water") == "u" and dictionary.form("sea") == "uu"
  expect dictionary.entries["wave"] == Entry { form: "ko", gloss: "wave", origin: :root(:common) }
  expect dictionary.unused_roots.is_empty()
}

test "a word that another is made from gets the root that's left too, and the other follows it" {
  dictionary = waves([Meaning("surge", 1)], [Link("surge", :extension_of, "wave")])
  expect dictionary.meanings_of("ko") == ["wave", "surge"]
}

test "a free word gets its root even if building on that would cost a meaning its word" {
  // A ripple would be "kos" if it could be made from "ko", and then foam couldn't be cut to fit.
  links = [
    Link("ripple", :derived("SMALL"), "wave"),
    Link("ripple", :derived("MOVING"), "water"),
    Link("foam", :derived("STUFF"), "ripple"),
  ]

  affixes = [Affix.suffix("SMALL", "s"), Affix.suffix("MOVING", "ii"), Affix.suffix("STUFF", "ee")]
  dictionary = waves([Meaning("ripple", 1), Meaning("foam", 1)], links, affixes)
  expect dictionary.entries["wave"] == Entry { form: "ko", gloss: "wave", origin: :root(:common) }
  expect dictionary.form("ripple") == "uii" and dictionary.form("foam") == "uee"
}

test "a word that's given up in the last step frees a root whose turn has gone by" {
  // The wave is clipped to "tau" until then. If it had "kom" any sooner, a ripple would be "skom",
  // and foam and froth would both need roots.
  others = ["sea", "lake", "ripple", "foam", "froth"].map(name => Meaning(name, 1))
  sketch = Sketch {
    meanings: [Meaning.basic("water", 5), Meaning("wave", 50)] + others,
    links: compound("wave", "sea", "water") + [
      Link("sea", :derived("BIG"), "water"),
      Link("lake", :derived("PLACE"), "water"),
      Link("ripple", :derived("SMALL"), "wave"),
      Link("ripple", :derived("MOVING"), "water"),
      Link("foam", :derived("STUFF"), "ripple"),
      Link("froth", :derived("HEAP"), "ripple"),
    ],
    roots: ["u", "tau", "kom"],
    affixes: [
      Affix.prefix("BIG", "tat"),
      Affix.prefix("PLACE", "sta"),
      Affix.prefix("SMALL", "s"),
      Affix.suffix("MOVING", "iii"),
      Affix.suffix("STUFF", "eee"),
      Affix.suffix("HEAP", "aaa"),
    ],
  }

  dictionary = grow(sketch, Options { max_length: 4, remedy: :replace })
  expect dictionary.form("wave") == "kom" and dictionary.form("ripple") == "uiii"
  expect dictionary.form("foam") == "tau" and dictionary.form("froth") == "uaaa"
  expect dictionary.entries["foam"].length_choice() == :replaced("uiiieee")
  expect dictionary.unused_roots.is_empty()
}

test "a word that isn't free is passed over if its root would cost a meaning its word" {
  links = [Link("foam", :derived("STUFF"), "wave")]
  dictionary = waves([Meaning("foam", 1)], links, [Affix.suffix("STUFF", "ee")])
  expect dictionary.form("wave") == "uuu" and dictionary.form("foam") == "uee"
  expect dictionary.unused_roots == ["ko"]
}

test "a common meaning isn't left with a longer word so that a less frequent one can have a root" {
  // If foam took "u", water would be "ko", and so would the sea.
  sketch = Sketch {
    meanings: [Meaning.basic("water", 5), Meaning("sea", 50), Meaning("foam", 40)],
    links: [Link("sea", :extension_of, "water"), Link("foam", :derived("STUFF"), "water")],
    roots: ["u", "ko"],
    affixes: [Affix.suffix("STUFF", "mena")],
  }

  expect grow(sketch).form("sea") == "u" and grow(sketch).form("foam") == "ko"
}

test "a word isn't left shortened so that a less frequent one can be replaced" {
  // If rain took "mir", the eye would be "lumo", and a tear too long.
  sketch = adding(
    tears(["wat", "mir", "lumo"], eye: 10, water: 600, tear: 25),
    meanings: [Meaning("rain", 20)],
    links: [Link("rain", :derived("FALLING"), "water")],
    affixes: [Affix.suffix("FALLING", "kini")],
  )

  dictionary = grow(sketch, replacing)
  expect dictionary.form("tear") == "mirwat" and dictionary.form("rain") == "lumo"
}
