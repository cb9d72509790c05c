// Who goes without when the roots run short.

import vocabulary { Affix, Link, Meaning, Sketch, grow }
import ./samples { kept_apart }

// A uvula has nothing to be built from, and "say" can't share the word for "mouth".
fn mouths() -> Sketch {
  Sketch {
    meanings: [Meaning.basic("mouth", 100), Meaning("uvula", 0), Meaning("say", 900)],
    links: [Link("uvula", :related_to, "mouth")] + kept_apart("say", "mouth"),
    roots: ["wa", "tokoro"],
  }
}

test "a frequent meaning whose word is blocked gets the last root ahead of a rare one" {
  dictionary = grow(mouths())
  expect dictionary.form("say") == "wa" and dictionary.form("mouth") == "tokoro"
  expect dictionary.entries["say"].origin == :root(:blocked(:confusable_with("mouth")))
  expect dictionary.unreachable == Map.of_pairs([("uvula", :out_of_roots(:no_sources))])
}

test "a frequent meaning in a circle gets the last root, and the circle is built from it" {
  var sketch = Sketch { ..mouths(), affixes: [Affix.suffix("THING", "ma")] }
  sketch.meanings.push(Meaning("word", 300))
  sketch.links = [
    Link("uvula", :related_to, "mouth"),
    Link("say", :related_to, "mouth"),
    Link("say", :extension_of, "word"),
    Link("word", :derived("THING"), "say"),
  ]

  dictionary = grow(sketch)
  expect dictionary.form("say") == "wa" and dictionary.form("word") == "wama"
  expect dictionary.form("mouth") == "tokoro"
  expect dictionary.unreachable == Map.of_pairs([("uvula", :out_of_roots(:no_sources))])
}

test "of two blocked meanings the more frequent gets the root, though it's further out" {
  dictionary = grow(Sketch {
    meanings: [
      Meaning.basic("night", 280),
      Meaning.basic("moon", 120),
      Meaning.basic("bird", 90),
      Meaning("month", 80),
      Meaning("star", 55),
      Meaning("week", 330),
      Meaning("bat", 6),
      Meaning("owl", 4),
    ],
    links: [
      Link("month", :extension_of, "moon"),
      Link("star", :derived("SMALL"), "moon"),
      Link("week", :derived("SMALL"), "month"),
      Link("bat", :kind_of, "bird"),
      Link("bat", :related_to, "night"),
      Link("owl", :kind_of, "bird"),
      Link("owl", :related_to, "night"),
    ],
    roots: ["ta", "lu", "mi", "ko"],
    affixes: [Affix.suffix("SMALL", "ni")],
  })

  expect dictionary.entries.get("week")?.origin == :root(:blocked(:form_taken("star")))
  expect dictionary.unreachable
    == Map.of_pairs([("owl", :out_of_roots(:blocked(:form_taken("bat"))))])
}

test "a rare meaning keeps a root that another word is built from" {
  dictionary = grow(Sketch {
    meanings: [
      Meaning.basic("mouth", 100),
      Meaning("breath", 1),
      Meaning("say", 900),
      Meaning("lisp", 5),
    ],
    links: [Link("breath", :related_to, "mouth"), Link("say", :derived("ACT"), "breath")]
      + kept_apart("lisp", "mouth"),
    roots: ["wa", "tokoro"],
    affixes: [Affix.suffix("ACT", "ma")],
  })

  expect dictionary.form("mouth") == "wa" and dictionary.form("breath") == "tokoro"
  expect dictionary.form("say") == "tokoroma" and dictionary.unreachable.keys() == ["lisp"]
}

test "a meaning keeps its root if it's basic, or as frequent as the one that goes without" {
  (uvula, its_form, mouth) =
    each((Meaning.basic("uvula", 0), "tokoro", "wa"), (Meaning("uvula", 900), "wa", "tokoro"))

  var sketch = mouths()
  sketch.meanings[1] = uvula
  dictionary = grow(sketch)
  expect dictionary.form("uvula") == its_form and dictionary.form("mouth") == mouth
  expect dictionary.unreachable.keys() == ["say"]
}

// "Mouth" is basic, and the `lone` meanings have nothing to build on.
fn language(lone: [(Text, Int)], others: [(Text, Int)], links: [Link], roots: [Text]) -> Sketch {
  Sketch {
    meanings: [Meaning.basic("mouth", 1000)]
      + (lone + others).map(((name, frequency)) => Meaning(name, frequency)),
    links: lone.map(((name, _)) => Link(name, :related_to, "mouth")) + links,
    roots,
    affixes: [Affix.suffix("ACT", "ma")],
  }
}

test "the rarest holder gives way, and of two alike the later, while the others' roots stay put" {
  lone: List<(Text, Int)> = [("gum", 1), ("uvula", 1), ("lip", 2)]
  sketch = language(lone, [("say", 900)], kept_apart("say", "mouth"), ["wa", "li", "gu", "to"])
  dictionary = grow(sketch)
  expect dictionary.form("lip") == "li" and dictionary.form("gum") == "gu"
  expect dictionary.form("say") == "to" and dictionary.unreachable.keys() == ["uvula"]
}

test "a meaning that can be built from one that gains a root doesn't take a root too" {
  links = kept_apart("say", "mouth") + [Link("speech", :derived("ACT"), "say")]
  lone: List<(Text, Int)> = [("gum", 2), ("uvula", 1)]
  dictionary = grow(language(lone, [("say", 800), ("speech", 900)], links, ["wa", "gu", "to"]))
  expect dictionary.entries["speech"].origin is :built(:derived("say", _))
  expect dictionary.unreachable.keys() == ["uvula"]
}

test "a rare meaning keeps its root if another's gain lets a word be built on it" {
  links =
    kept_apart("say", "mouth") + [Link("lisp", :kind_of, "say"), Link("lisp", :related_to, "gum")]
  lone: List<(Text, Int)> = [("gum", 2), ("uvula", 1)]
  dictionary = grow(language(lone, [("say", 900), ("lisp", 5)], links, ["wa", "gu", "to"]))
  expect dictionary.form("lisp") == "guto" and dictionary.unreachable.keys() == ["uvula"]
}

test "a word is built again if a meaning that gains a root gives it a shorter one" {
  links = kept_apart("say", "mouth")
    + [Link("speech", :derived("ACT"), "mouth"), Link("speech", :extension_of, "say")]
  dictionary = grow(language([("uvula", 0)], [("say", 900), ("speech", 9)], links, ["wa", "to"]))
  expect dictionary.meanings_of("to") == ["say", "speech"]
}

test "a meaning that loses its root is built if it can be" {
  // Lick goes first in its circle, though taste then needs a root too, and lick can be made of
  // that.
  links = [Link("lick", :derived("ACT"), "taste"), Link("flavor", :extension_of, "taste")]
    + kept_apart("taste", "lick")
    + kept_apart("taste", "mouth")
    + kept_apart("say", "flavor")
  others: List<(Text, Int)> = [("lick", 5), ("taste", 4), ("flavor", 3), ("say", 900)]
  dictionary = grow(language([], others, links, ["wa", "li", "to"]))
  expect dictionary.entries["lick"].origin is :built(:derived("taste", _))
  expect dictionary.unreachable.is_empty()
}

test "a meaning loses its root although another was kept apart from it, and no reason names it" {
  links = kept_apart("gum", "uvula") + kept_apart("say", "gum")
  others: List<(Text, Int)> = [("gum", 50), ("say", 900)]
  dictionary = grow(language([("uvula", 0)], others, links, ["wa", "gu", "to"]))
  expect dictionary.entries["gum"].origin == :root(:no_sources)
  expect dictionary.entries["say"].origin == :root(:blocked(:confusable_with("gum")))
  expect dictionary.unreachable.keys() == ["uvula"]
}

test "a meaning in a circle that loses its root is listed with the reason that holds in the end" {
  // Lick has its turn first, when taste has no word yet.
  links = kept_apart("lick", "taste")
    + [Link("taste", :extension_of, "lick"), Link("flavor", :extension_of, "taste")]
    + kept_apart("say", "flavor")
    + [Link("lick", :related_to, "mouth")]
  others: List<(Text, Int)> = [("lick", 5), ("taste", 4), ("flavor", 3), ("say", 900)]
  dictionary = grow(language([], others, links, ["wa", "li", "to"]))
  expect dictionary.unreachable
    == Map.of_pairs([("lick", :out_of_roots(:blocked(:confusable_with("taste"))))])
}

test "a root that changes hands doesn't go to a rarer word that would be spelled like it" {
  links = [Link("bite", :derived("ACT"), "mouth"), Link("chew", :extension_of, "bite")]
    + kept_apart("say", "chew")
  others: List<(Text, Int)> = [("bite", 5), ("chew", 4), ("say", 900)]
  dictionary = grow(language([("uvula", 6)], others, links, ["wa", "wama"]))
  expect dictionary.form("say") == "wama"
  expect dictionary.unreachable["bite"] == :out_of_roots(:blocked(:form_taken("say")))

  // If bite has a root of its own, its reason names the new holder.
  dictionary_with_bite = grow(language([("uvula", 6)], others, links, ["wa", "wama", "tokoro"]))
  expect dictionary_with_bite.entries["bite"].origin == :root(:blocked(:form_taken("say")))
}

test "twenty thousand roots go to the frequent meanings" {
  set_time_limit(120s)
  var sketch = Sketch {
    meanings: [Meaning.basic("mouth", 100)],
    roots: List.filled_by(20_001, n => "r{n.zero_pad(5)}"),
  }

  for n in 0..20_000 {
    sketch.meanings += [Meaning("uvula {n}", 0), Meaning("say {n}", 900)]
    sketch.links += [Link("uvula {n}", :related_to, "mouth")] + kept_apart("say {n}", "mouth")
  }

  dictionary = grow(sketch)
  expect dictionary.entries.count((name, _) => name.starts_with("say")) == 20_000
  expect dictionary.entries.size == 20_001 and dictionary.entries.has("mouth")
  expect dictionary.entries.all((_, entry) => entry.origin is :root(_))
  expect dictionary.unreachable.all((_, reason) => reason == :out_of_roots(:no_sources))
}
