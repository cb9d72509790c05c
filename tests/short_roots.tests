// Who gets the shorter roots.

import vocabulary { Link, Meaning, Options, Sketch, grow }

test "a short root that was set aside and not taken goes to a meaning that has a longer one" {
  // Grief would have gained by "wa", until the tear got a root for it to share.
  sketch = Sketch {
    meanings: [
      Meaning("tear", 200),
      Meaning("grief", 190),
      Meaning.basic("water", 80),
      Meaning.basic("eye", 70),
    ],
    links: [
      Link("tear", :kind_of, "water"),
      Link("tear", :related_to, "eye"),
      Link("grief", :extension_of, "tear"),
    ],
    roots: ["u", "wa", "mil", "tokoro"],
  }

  dictionary = grow(sketch, Options { common_frequency: 10, remedy: each(:shorten, :replace) })
  expect dictionary.meanings_of("u") == ["tear", "grief"]
  expect dictionary.form("water") == "wa" and dictionary.form("eye") == "mil"
  expect dictionary.unused_roots == ["tokoro"]
}
