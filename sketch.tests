fn eye_and_tear() -> Sketch {
  Sketch {
    meanings: [Meaning.basic("eye", 9), Meaning("tear", 0)],
    links: [Link("tear", :related_to, "eye")],
    roots: ["mi"],
    affixes: [Affix.suffix("SMALL", "ki")],
  }
}

test "a sound sketch is accepted, even an empty one" {
  eye_and_tear().check()
  Sketch { meanings: [] }.check()
}

test "a meaning needs a name of its own, and a frequency that isn't negative" {
  (meaning, problem) = each(
    (Meaning(" ", 1), Problem.blank_meaning(2)),
    (Meaning("eye", 1), Problem.repeated_meaning("eye")),
    (Meaning("sea", -1), Problem.negative_frequency("sea")),
  )

  var sketch = eye_and_tear()
  sketch.meanings.push(meaning)
  expect sketch.check() fails problem
}

test "a link has to join two different meanings that are listed" {
  (link, problem) = each(
    (Link("sea", :kind_of, "eye"), Problem.unknown_meaning("sea")),
    (Link("eye", :confusable_with, "Tear"), Problem.unknown_meaning("Tear")),
    (Link("eye", :extension_of, "eye"), Problem.link_to_itself("eye")),
  )

  var sketch = eye_and_tear()
  sketch.links.push(link)
  expect sketch.check() fails problem
}

test "roots and affixes can't be blank" {
  expect Sketch { ..eye_and_tear(), roots: ["mi", each("", "\u{a0}")] }.check() fails :blank_root(1)

  affix = each(Affix.prefix("", "ki"), Affix.suffix("SMALL", ""))
  expect Sketch { ..eye_and_tear(), affixes: [affix] }.check() fails :blank_affix(0)
}

expect "{Problem.unknown_meaning("sea")}" == "a link names \"sea\", which isn't among the meanings"
