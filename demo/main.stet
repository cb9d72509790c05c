// Grows a small language from sixteen roots, and prints its dictionary and word families.

import vocabulary { Affix, Link, Meaning, Options, Sketch, grow }

const basic: List<(Text, Int)> = [
  ("person", 900),
  ("water", 600),
  ("see", 550),
  ("eat", 500),
  ("house", 400),
  ("sun", 350),
  ("fire", 300),
  ("eye", 250),
  ("tree", 200),
  ("stone", 150),
  ("moon", 120),
  ("tongue", 60),
]

const others: List<(Text, Int)> = [
  ("day", 700),
  ("food", 450),
  ("night", 300),
  ("language", 90),
  ("month", 80),
  ("wood", 70),
  ("forest", 60),
  ("mountain", 50),
  ("blind", 30),
  ("kitchen", 30),
  ("tear", 25),
  ("grief", 20),
  ("star", 20),
  ("witness", 15),
  ("twig", 10),
  ("spark", 10),
  ("charcoal", 8),
  ("volcano", 6),
  ("interpreter", 5),
  ("mourner", 4),
  ("lava", 3),
  ("pumice", 2),
  ("observatory", 1),
  ("algebra", 1),
]

fn compound(meaning: Str, modifier: Str, head: Str) -> List<Link> {
  [Link(meaning, :related_to, modifier), Link(meaning, :kind_of, head)]
}

fn links() -> List<Link> {
  stretched: List<Link> = [
    Link("language", :extension_of, "tongue"),
    Link("month", :extension_of, "moon"),
    Link("wood", :extension_of, "tree"),
    Link("day", :extension_of, "sun"),
    Link("grief", :extension_of, "tear"),
    Link("night", :extension_of, "moon"),
    Link("night", :confusable_with, "month"),
  ]

  derived: List<Link> = [
    Link("food", :derived("THING"), "eat"),
    Link("witness", :derived("AGENT"), "see"),
    Link("mourner", :derived("AGENT"), "grief"),
    Link("blind", :derived("WITHOUT"), "eye"),
    Link("mountain", :derived("BIG"), "stone"),
    Link("twig", :derived("SMALL"), "tree"),
    Link("spark", :derived("SMALL"), "fire"),
  ]

  stretched
    + derived
    + compound("tear", "eye", "water")
    + compound("forest", "tree", "tree")
    + compound("kitchen", "food", "house")
    + compound("star", "night", "spark")
    + compound("charcoal", "fire", "wood")
    + compound("volcano", "fire", "mountain")
    + compound("lava", "volcano", "water")
    + compound("pumice", "lava", "stone")
    + compound("interpreter", "language", "person")
    + compound("observatory", "star", "house")
}

fn main() {
  sketch = Sketch {
    meanings: basic.map(((name, frequency)) => Meaning.basic(name, frequency))
      + others.map(((name, frequency)) => Meaning(name, frequency)),
    links: links(),
    roots: "na wi su ko pe ha to le mir tal yen oku lum seta kiru doma".words()
      .map(root => copy root),
    affixes: [
      Affix.suffix("AGENT", "ri"),
      Affix.suffix("THING", "ma"),
      Affix.suffix("SMALL", "ni"),
      Affix.suffix("BIG", "go"),
      Affix.prefix("WITHOUT", "an"),
    ],
  }

  dictionary = grow(sketch, Options { max_length: 8 })
  Console.print("{dictionary}")
  for family in dictionary.families() {
    Console.print("{family.root}: {family.members.join(", ")}")
  }
}
