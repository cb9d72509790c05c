// Who goes without when the roots run short.

import vocabulary { Affix, Link, Meaning, Options, Sketch, grow }

// A uvula has nothing to be built from, and "say" can't share the word for "mouth".
fn mouths() -> Sketch {
  Sketch {
    meanings: [Meaning.basic("mouth", 100), Meaning("uvula", 0), Meaning("say", 900)],
    links: [Link("uvula", :related_to, "mouth")] + kept_apart("say", "mouth"),
    roots: ["wa", "tokoro"],
  }
}

fn kept_apart(meaning: Str, source: Str) -> List<Link> {
  [Link(meaning, :extension_of, source), Link(meaning, :confusable_with, source)]
}

test "a frequent meaning whose word is blocked gets the last root ahead of a rare one" {
  dictionary = grow(mouths())
  expect dictionary.form("say") == "wa" and dictionary.form("mouth") == "tokoro"
  expect dictionary.entries["say"].origin == :root(:blocked(:confusable_with("mouth")))
  expect dictionary.unreachable == Map.of_pairs([("uvula", :out_of_roots(:no_sources))])
}

test "so does one in a circle, and the rest of the circle is built from it" {
  var sketch = Sketch { ..mouths(), affixes: [Affix.suffix("THING", "ma")] }
  sketch.meanings.push(Meaning("word", 300))
  sketch.links = [
    Link("uvula", :related_to, "mouth"),
    Link("say", :related_to, "mouth"),
    Link("say", :extension_of, "word"),
    Link("word", :derived("THING"), "say"),
  ]

  dictionary = grow(sketch)
  expect dictionary.form("say") == "wa" and dictionary.form("word") == "wama"
  expect dictionary.form("mouth") == "tokoro"
  expect dictionary.unreachable == Map.of_pairs([("uvula", :out_of_roots(:no_sources))])
}

test "of two blocked meanings the more frequent gets the root, though it's further out" {
  dictionary = grow(Sketch {
    meanings: [
      Meaning.basic("night", 280),
      Meaning.basic("moon", 120),
      Meaning.basic("bird", 90),
      Meaning("month", 80),
      Meaning("star", 55),
      Meaning("week", 330),
      Meaning("bat", 6),
      Meaning("owl", 4),
    ],
    links: [
      Link("month", :extension_of, "moon"),
      Link("star", :derived("SMALL"), "moon"),
      Link("week", :derived("SMALL"), "month"),
      Link("bat", :kind_of, "bird"),
      Link("bat", :related_to, "night"),
      Link("owl", :kind_of, "bird"),
      Link("owl", :related_to, "night"),
    ],
    roots: ["ta", "lu", "mi", "ko"],
    affixes: [Affix.suffix("SMALL", "ni")],
  })

  expect dictionary.entries.get("week")?.origin == :root(:blocked(:form_taken("star")))
  expect dictionary.unreachable
    == Map.of_pairs([("owl", :out_of_roots(:blocked(:form_taken("bat"))))])
}

test "a rare meaning keeps a root that another word is built from" {
  dictionary = grow(Sketch {
    meanings: [
      Meaning.basic("mouth", 100),
      Meaning("breath", 1),
      Meaning("say", 900),
      Meaning("lisp", 5),
    ],
    links: [Link("breath", :related_to, "mouth"), Link("say", :derived("ACT"), "breath")]
      + kept_apart("lisp", "mouth"),
    roots: ["wa", "tokoro"],
    affixes: [Affix.suffix("ACT", "ma")],
  })

  expect dictionary.form("mouth") == "wa" and dictionary.form("breath") == "tokoro"
  expect dictionary.form("say") == "tokoroma" and dictionary.unreachable.keys() == ["lisp"]
}

test "a meaning keeps its root if it's basic, or as frequent as the one that goes without" {
  (uvula, its_form, mouth) =
    each((Meaning.basic("uvula", 0), "tokoro", "wa"), (Meaning("uvula", 900), "wa", "tokoro"))

  var sketch = mouths()
  sketch.meanings[1] = uvula
  dictionary = grow(sketch)
  expect dictionary.form("uvula") == its_form and dictionary.form("mouth") == mouth
  expect dictionary.unreachable.keys() == ["say"]
}

test "twenty thousand roots go to the frequent meanings" {
  set_time_limit(120s)
  var sketch = Sketch {
    meanings: [Meaning.basic("mouth", 100)],
    roots: List.filled_by(20_001, n => "r{n.zero_pad(5)}"),
  }

  for n in 0..20_000 {
    sketch.meanings += [Meaning("uvula {n}", 0), Meaning("say {n}", 900)]
    sketch.links += [Link("uvula {n}", :related_to, "mouth")] + kept_apart("say {n}", "mouth")
  }

  dictionary = grow(sketch)
  expect dictionary.entries.count((name, _) => name.starts_with("say")) == 20_000
  expect dictionary.entries.size == 20_001 and dictionary.entries.has("mouth")
  expect dictionary.entries.all((_, entry) => entry.origin is :root(_))
  expect dictionary.unreachable.all((_, reason) => reason == :out_of_roots(:no_sources))
}
