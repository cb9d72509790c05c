import vocabulary { Affix, Dictionary, Family, Link, Meaning, Options, Sketch, grow }
import ./samples { adding, compound, tears }

fn sample() -> Dictionary {
  sketch = adding(
    tears(["wa", "mi", "sé"], eye: 80, water: 90, tear: 5),
    meanings: [
      Meaning("grief", 4),
      Meaning("mourner", 3),
      Meaning("sight", 2),
      Meaning("vision", 2),
      Meaning("quark", 1),
    ],
    links: [
      Link("grief", :extension_of, "tear"),
      Link("mourner", :derived("AGENT"), "grief"),
      Link("sight", :extension_of, "eye"),
      Link("sight", :confusable_with, "eye"),
      Link("vision", :kind_of, "sight"),
    ],
    affixes: [Affix.suffix("AGENT", "ri")],
  )

  grow(sketch, Options { max_length: 5 })
}

test "a compound and all that comes from it are in the families of both its roots" {
  expect sample().families() == [
    Family { root: "wa", members: ["water", "tear", "grief", "mourner"] },
    Family { root: "mi", members: ["eye", "tear", "grief", "mourner"] },
    Family { root: "sé", members: ["vision"] },
  ]
}

test "a word's ancestors go back to its roots" {
  expect sample().ancestors("mourner") == some(["grief", "tear", "eye", "water"])
  expect sample().ancestors("eye") == some([]) and sample().ancestors("quark") is none
}

test "a doubled word has its source once as an ancestor, and is once in its family" {
  dictionary = grow(Sketch {
    meanings: [Meaning.basic("tree", 9), Meaning("forest", 1)],
    links: compound("forest", "tree", "tree") + [Link("forest", :kind_of, "tree")],
    roots: ["mo"],
  })

  expect dictionary.form("forest") == "momo" and dictionary.entries["forest"].gloss == "tree-tree"
  expect dictionary.ancestors("forest") == some(["tree"])
  expect dictionary.families() == [Family { root: "mo", members: ["tree", "forest"] }]
}

test "a word can be looked up by its form" {
  expect sample().meanings_of("miwa") == ["tear", "grief"]
  expect sample().meanings_of("se\u{301}") == ["vision"] and sample().meanings_of("m").is_empty()
}

test "a dictionary prints as a table" {
  expect "{sample()}".lines() == [
    "water    wa    'water'       root (basic)",
    "eye      mi    'eye'         root (basic)",
    "vision   sé    'vision'      root (nothing to build on)",
    "tear     miwa  'eye-water'   compound of eye and water",
    "grief    miwa  'eye-water'   shared with tear",
    "mourner  miri  'tear-AGENT'  derived from grief, shortened from miwari",
    "sight    -     -             unreachable: no root left (kept apart from eye)",
    "quark    -     -             unreachable: not linked to a basic meaning",
  ]
}
