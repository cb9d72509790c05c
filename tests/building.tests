import vocabulary { Affix, Entry, Link, Meaning, Options, Sketch, grow }
import ./samples { adding, compound, tears }

// Gives "wa" to water, "mi" to eye and "sol" to salt, and leaves "kotan" free.
fn griefs(links: [Link], affixes: [Affix] = []) -> Sketch {
  others = [Meaning.basic("salt", 70), Meaning("grief", 2), Meaning("dirge", 1)]
  adding(tears(["wa", "mi", "sol", "kotan"], eye: 80, water: 90, tear: 3), others, links, affixes)
}

test "a tear is eye-water, or water-eye" {
  expect grow(griefs([])).entries["tear"]
    == Entry { form: "miwa", gloss: "eye-water", origin: :built(:compound("eye", "water")) }

  expect grow(griefs([]), Options { compound_order: :head_first }).entries["tear"]
    == Entry { form: "wami", gloss: "water-eye", origin: :built(:compound("eye", "water")) }
}

test "an affix goes on its own side of a word, even a compound" {
  (affix, form, gloss) = each(
    (Affix.suffix("STATE", "s"), "miwas", "tear-STATE"),
    (Affix.prefix("STATE", "e"), "emiwa", "STATE-tear"),
    (Affix.suffix("STATE", "\u{301}"), "miw\u{e1}", "tear-STATE"),
  )

  expect grow(griefs([Link("grief", :derived("STATE"), "tear")], [affix])).entries["grief"]
    == Entry { form, gloss, origin: :built(:derived("tear", affix)) }
}

test "a role with no affix, or half of a compound, leaves a meaning to a root" {
  link = Link("grief", each(:derived("STATE"), :kind_of, :related_to), "tear")
  expect grow(griefs([link])).entries["grief"].origin == :root(:no_sources)
}

test "a stretched word keeps its gloss, and as a stem is glossed by its first meaning" {
  links = [Link("grief", :extension_of, "tear"), Link("dirge", :derived("SONG"), "grief")]
  dictionary = grow(griefs(links, [Affix.suffix("SONG", "la")]))
  expect dictionary.entries["grief"].gloss == "eye-water"
  expect dictionary.entries["dirge"].gloss == "tear-SONG"
}

test "the shortest word wins, and a tie goes to the affix before the compound" {
  links = [
    Link("grief", :related_to, "salt"),
    Link("grief", :related_to, "water"),
    Link("grief", :kind_of, "eye"),
    Link("grief", :derived("STATE"), "eye"),
  ]

  expect grow(griefs(links, [Affix.suffix("STATE", "nes")])).form("grief") == "wami"
  expect grow(griefs(links, [Affix.suffix("STATE", "ne")])).form("grief") == "mine"
}

test "a form that's taken is passed over, for the next recipe or for a root" {
  links = compound("grief", "eye", "water")
  expect grow(griefs(links)).entries["grief"].origin == :root(:blocked(:form_taken("tear")))
  expect grow(griefs(links + [Link("grief", :related_to, "salt")])).form("grief") == "solwa"
}

test "confusable meanings don't get one form by chance" {
  links = [Link("grief", :derived("STATE"), "eye"), Link("tear", :confusable_with, "grief")]
  expect grow(griefs(links, [Affix.suffix("STATE", "wa")])).entries["grief"].origin
    == :root(:blocked(:confusable_with("tear")))
}

test "a root is passed over if a compound has come to be spelled like it" {
  var sketch = griefs(compound("grief", "eye", "water"))
  sketch.roots.push("miwa")
  expect grow(sketch).form("tear") == "miwa" and grow(sketch).form("grief") == "kotan"
}

test "a word can be doubled" {
  links = compound("grief", "tear", "tear")
  expect grow(griefs(links)).form("grief") == "miwamiwa"
}

test "of a role's affixes the shortest goes first, and of two alike the earlier" {
  (banned, hunter, hound) = each(
    ("", "moka 'AGENT-hunt'", "kari 'hunt-AGENT'"),
    ("moka", "kari 'hunt-AGENT'", "karin 'hunt-AGENT'"),
  )

  dictionary = grow(Sketch {
    meanings: [Meaning.basic("hunt", 9), Meaning("hunter", 2), Meaning("hound", 1)],
    links: [Link("hunter", :derived("AGENT"), "hunt"), Link("hound", :derived("AGENT"), "hunt")],
    roots: ["ka", "tokon"],
    affixes: [
      Affix.suffix("AGENT", "rin"),
      Affix.prefix("AGENT", "mo"),
      Affix.suffix("AGENT", "ri"),
    ],
    banned: [banned],
  })

  words = dictionary.entries.map((_, entry) => "{entry.form} '{entry.gloss}'")
  expect words == ["ka 'hunt'", hunter, hound] and dictionary.unused_roots == ["tokon"]
  expect dictionary.entries.keys() == ["hunt", "hunter", "hound"]
}
