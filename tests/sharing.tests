import vocabulary { Entry, Link, Meaning, Sketch, grow }

fn speech(links: [Link]) -> Sketch {
  Sketch {
    meanings: [Meaning.basic("tongue", 90), Meaning("language", 8), Meaning("dialect", 2)],
    links: [Link("language", :extension_of, "tongue")] + links,
    roots: ["lin", "sor", "tem"],
  }
}

test "a word is stretched along a chain of meanings" {
  dictionary = grow(speech([Link("dialect", :extension_of, "language")]))
  expect dictionary.entries["dialect"]
    == Entry { form: "lin", gloss: "tongue", origin: :built(:shared("language")) }

  expect dictionary.form("language") == "lin" and dictionary.unused_roots == ["sor", "tem"]
}

test "confusable meanings don't share a word, even by way of a third" {
  (a, b) = each(("dialect", "tongue"), ("tongue", "dialect"))
  links = [Link("dialect", :extension_of, "language"), Link(a, :confusable_with, b)]
  dictionary = grow(speech(links))
  expect dictionary.form("language") == "lin" and dictionary.form("dialect") == "sor"
  expect dictionary.entries["dialect"].origin == :root(:blocked(:confusable_with("tongue")))
}

test "of two confusable meanings that want one word, the more frequent gets it" {
  links = [Link("dialect", :extension_of, "tongue"), Link("dialect", :confusable_with, "language")]
  var sketch = speech(links)
  sketch.meanings.reverse()
  expect grow(sketch).form("language") == "lin" and grow(sketch).form("dialect") == "sor"

  sketch.roots = ["lin"]
  expect grow(sketch).unreachable
    == Map.of_pairs([("dialect", :out_of_roots(:blocked(:confusable_with("language"))))])
}

test "a circle of links is broken by one root, for its most frequent member" {
  dictionary = grow(Sketch {
    meanings: [
      Meaning.basic("sky", 99),
      Meaning("rent", 9),
      Meaning("month", 5),
      Meaning("moon", 7),
    ],
    links: [
      Link("moon", :related_to, "sky"),
      Link("moon", :extension_of, "month"),
      Link("month", :extension_of, "moon"),
      Link("rent", :extension_of, "month"),
    ],
    roots: ["ka", "lu", "po"],
  })

  expect dictionary.entries.keys() == ["sky", "moon", "month", "rent"]
  expect dictionary.entries["moon"].origin == :root(:no_sources)
  expect dictionary.form("rent") == "lu" and dictionary.unused_roots == ["po"]
}

test "a circle that has a way in needs no root" {
  links = [Link("language", :extension_of, "dialect"), Link("dialect", :extension_of, "language")]
  expect grow(speech(links)).unused_roots == ["sor", "tem"]
}

test "a basic meaning is built only if no root is left for it" {
  var sketch = speech([])
  sketch.meanings[1].is_basic = true
  expect grow(sketch).form("language") == "sor"

  sketch.roots = ["lin"]
  expect grow(sketch).form("language") == "lin"
}
