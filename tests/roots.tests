import vocabulary { Entry, Link, Meaning, Options, Sketch, grow }

test "the most frequent meanings get the shortest roots" {
  dictionary = grow(Sketch {
    meanings: [Meaning.basic("moon", 2), Meaning.basic("I", 90), Meaning.basic("water", 30)],
    roots: ["selun", "wasa", "mi", "tokoro"],
  })

  expect dictionary.entries["I"] == Entry { form: "mi", gloss: "I", origin: :root(:basic) }
  expect dictionary.form("water") == "wasa" and dictionary.form("moon") == "selun"
  expect dictionary.unreachable.is_empty() and dictionary.unused_roots == ["tokoro"]
}

test "ties go by the order of the lists" {
  dictionary = grow(Sketch {
    meanings: [Meaning.basic("sun", 5), Meaning.basic("moon", 5)],
    roots: ["zo", "ka"],
  })

  expect dictionary.form("sun") == "zo" and dictionary.form("moon") == "ka"
}

test "links lead both ways from a basic meaning, but being confusable leads nowhere" {
  dictionary = grow(Sketch {
    meanings: [Meaning.basic("water", 1), Meaning("tear", 1), Meaning("eye", 1), Meaning("I", 1)],
    links: [
      Link("tear", :related_to, "water"),
      Link("tear", :related_to, "eye"),
      Link("I", :confusable_with, "eye"),
    ],
    roots: ["wa", "lu", "mi", "ko"],
  })

  expect dictionary.entries["eye"].origin == :root(:no_sources)
  expect dictionary.unreachable == Map.of_pairs([("I", :not_connected)])
  expect dictionary.form("I") is none
}

test "when roots run short, basic meanings come first" {
  dictionary = grow(Sketch {
    meanings: [Meaning("sea", 99), Meaning.basic("salt", 1), Meaning.basic("water", 2)],
    links: [Link("sea", :kind_of, "water")],
    roots: ["wa"],
  })

  expect dictionary.entries.keys() == ["water"]
  expect dictionary.unreachable["sea"] == :out_of_roots(:no_sources)
  expect dictionary.unreachable["salt"] == :out_of_roots(:basic)
}

test "a root that's listed twice is used once, however its accent is encoded" {
  dictionary = grow(Sketch {
    meanings: [Meaning.basic("sun", 2), Meaning.basic("moon", 1)],
    roots: ["te\u{301}", "t\u{e9}"],
  })

  expect dictionary.form("sun") == "t\u{e9}" and dictionary.form("moon") is none
}

test "the length limit counts letters, and a root that's over it isn't used" {
  sketch = Sketch {
    meanings: [Meaning.basic("sun", 2), Meaning.basic("moon", 1)],
    roots: ["sol", "ŋɔ\u{303}"],
  }

  dictionary = grow(sketch, Options { max_length: 2 })
  expect dictionary.entries.keys() == ["sun"] and dictionary.unused_roots == ["sol"]
}

test "an empty sketch gives an empty dictionary, and one with a mistake gives none" {
  expect grow(Sketch { meanings: [] }).entries.is_empty()
  expect grow(Sketch { meanings: [Meaning("sun", -1)] }) fails :negative_frequency("sun")
}
