// Kept words that could come from one another.

import vocabulary { Affix, Link, Meaning, Options, Sketch, Word, grow }

// How each word came about, in alphabetical order.
fn histories(sketch: Sketch, max_length: Int = 10) -> List<Text> {
  entries = grow(sketch, Options { max_length }).entries
  entries.map((meaning, entry) => "{meaning}: {entry.history().trim_suffix(" (kept)")}").sorted()
}

fn days(order: Str) -> Sketch {
  Sketch {
    meanings: [Meaning("sun", 350), Meaning("day", 700), Meaning("date", 40)],
    links: [
      Link("sun", :extension_of, "day"),
      Link("day", :extension_of, "sun"),
      Link("date", :extension_of, "day"),
    ],
    kept: order.words().map(meaning => Word(meaning, "ke")),
  }
}

test "the first listed of a circle is its root, and not one that only comes from the circle" {
  expect histories(days("date sun day"))
    == ["date: shared with day", "day: shared with sun", "sun: root"]

  expect histories(days("date day sun"))
    == ["date: shared with day", "day: root", "sun: shared with day"]
}

// Gives one of the meanings an affix that makes "ke" out of "k".
fn with_a_base(take sketch: Sketch, meaning: Str) -> Sketch {
  sketch.meanings.push(Meaning("light", 1))
  sketch.links.push(Link(meaning, :derived("E"), "light"))
  sketch.affixes.push(Affix.suffix("E", "e"))
  sketch.kept.push(Word("light", "k"))
  sketch
}

test "a circle has no root if one of its members can be built from outside" {
  expect histories(with_a_base(days("date sun day"), "day"))
    == ["date: shared with day", "day: derived from light", "light: root", "sun: shared with day"]
}

test "a meaning that the others can't share from has to share, even if it could be built" {
  expect histories(with_a_base(days("date sun day"), "date"))
    == ["date: shared with day", "day: shared with sun", "light: root", "sun: root"]
}

test "in a circle, a word waits for its first link if it can" {
  var sketch = days("sun date day")
  sketch.links += [Link("date", :extension_of, "sun"), Link("day", :extension_of, "date")]
  expect histories(sketch) == ["date: shared with day", "day: shared with sun", "sun: root"]
}

// With a limit of 4, "mari" and "mako" can each be the other's first syllable and a suffix.
fn clipped(order: Str) -> Sketch {
  forms = Map.of_pairs([("a", "mari"), ("b", "mako"), ("twin", "mari"), ("c", "mama")])
  Sketch {
    meanings: forms.keys().map(name => Meaning(name, 1)),
    links: [
      Link("a", :derived("RI"), "b"),
      Link("b", :derived("KO"), "twin"),
      Link("twin", :extension_of, "a"),
      Link("c", :kind_of, "a"),
      Link("c", :related_to, "b"),
    ],
    affixes: [Affix.suffix("RI", "ri"), Affix.suffix("KO", "ko")],
    kept: order.words().map(meaning => Word(meaning, forms[meaning])),
  }
}

test "clipped words can make a circle, whose root is the first listed that needn't share" {
  expect histories(clipped("c twin b a"), 4) == [
    "a: derived from b, shortened from makori",
    "b: root",
    "c: compound of b and a, shortened from makomari",
    "twin: shared with a",
  ]

  expect histories(clipped("c twin a b"), 4)[..2]
    == ["a: root", "b: derived from twin, shortened from mariko"]
}

test "a circle within a circle has its own root, and what comes from it is built" {
  sketch = Sketch {
    meanings: [Meaning("a", 1), Meaning("b", 1), Meaning("c", 1), Meaning("d", 1)],
    links: [
      Link("a", :derived("RI"), "b"),
      Link("b", :derived("KO"), "c"),
      Link("c", :derived("TU"), "d"),
      Link("d", :kind_of, "c"),
      Link("d", :related_to, "a"),
    ],
    affixes: [Affix.suffix("RI", "ri"), Affix.suffix("KO", "ko"), Affix.suffix("TU", "tu")],
    kept: [Word("a", "mari"), Word("b", "mako"), Word("c", "matu"), Word("d", "mama")],
  }

  expect histories(sketch, 4) == [
    "a: root",
    "b: derived from c, shortened from matuko",
    "c: root",
    "d: compound of a and c, shortened from marimatu",
  ]
}
