// Spaces and invisible letters in roots and affixes.

import vocabulary { Affix, Link, Meaning, Sketch, grow }

fn sun_and_moon(roots: [Text], affixes: [Affix] = []) -> Sketch {
  Sketch {
    meanings: [Meaning.basic("sun", 100), Meaning.basic("moon", 50)],
    links: [Link("sun", :confusable_with, "moon")],
    roots,
    affixes,
  }
}

// Returns none if the sketch is accepted.
fn refusal(sketch: Sketch) -> Text? {
  _ = grow(sketch) catch problem { return "{problem}" }
  none
}

test "a root with a blank letter at either end is refused" {
  (root, edge) =
    each(("wa ", "ends"), ("wa\t", "ends"), ("\u{feff}wa", "begins"), ("\u{200b}", "begins"))

  expect refusal(sun_and_moon(["wa", root]))
    == "roots[1] {edge} with a space or an invisible letter"
}

test "an affix with a blank letter at its outer end is refused" {
  expect refusal(sun_and_moon(["wa", "mi"], [Affix.suffix("AGENT", "ri ")]))
    == "affixes[0] is a suffix that ends with a space or an invisible letter"

  expect refusal(sun_and_moon(["wa", "mi"], [Affix.prefix("AGENT", "\u{200b}")]))
    == "affixes[0] is a prefix that begins with a space or an invisible letter"
}

test "a space is allowed inside a root and beside a stem, and so is an accent alone" {
  dictionary = grow(Sketch {
    meanings: [Meaning.basic("hunt", 100), Meaning("hunter", 5)],
    links: [Link("hunter", :derived("AGENT"), "hunt")],
    roots: ["ta ki"],
    affixes: [Affix.suffix("AGENT", " ri"), Affix.suffix("PAST", "\u{301}")],
  })

  expect dictionary.form("hunt") == "ta ki" and dictionary.form("hunter") == "ta ki ri"
}

test "a name or a role may have spaces around it" {
  sketch = Sketch {
    meanings: [Meaning.basic("sun", 2), Meaning.basic("sun ", 1), Meaning.basic("\u{200b}", 1)],
    affixes: [Affix.suffix(" AGENT\u{200b}", "ri")],
  }

  expect refusal(sketch) is none
}
