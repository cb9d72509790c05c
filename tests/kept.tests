// Kept words stay, and new words grow around them.

import vocabulary { Dictionary, Entry, Family, Link, Meaning, Sketch, Word, grow }
import ./languages { readme_case }

// Each meaning and its form, in alphabetical order.
fn forms(dictionary: Dictionary) -> Text {
  dictionary.entries.map((meaning, entry) => "{meaning} {entry.form}").sorted().join(", ")
}

test "a kept form needn't be a root, and new words are built on it" {
  dictionary = readme_case().keeping([Word("water", "akwa")]).grown()
  expect forms(dictionary)
    == "dialect lisa, eye wa, language mira, tear waakwa, tongue mira, water akwa, weeper waari"

  expect dictionary.unused_roots == ["tokon"]
  expect dictionary.entries["water"]
    == Entry { form: "akwa", gloss: "water", origin: :root(:kept), is_kept: true }

  expect dictionary.entries.count((_, entry) => entry.is_kept) == 1
  expect dictionary.families().has(Family { root: "akwa", members: ["water", "tear", "weeper"] })
}

test "a kept meaning is connected, uses up its root, and never gives way" {
  var case = readme_case().keeping([Word("algebra", "wa")])
  dictionary = case.grown()
  expect forms(dictionary)
    == "algebra wa, eye lisa, language tokon, tear limira, tongue tokon, water mira, weeper limiri"

  expect dictionary.unreachable.size == 1 and dictionary.unreachable["dialect"] is :out_of_roots(_)

  case.sketch.meanings.push(Meaning("equation", 3))
  case.sketch.links.push(Link("equation", :extension_of, "algebra"))
  larger = case.grown()
  expect larger.entries["equation"]
    == Entry { form: "wa", gloss: "algebra", origin: :built(:shared("algebra")) }

  expect larger.entries.filter((meaning, _) => meaning != "equation") == dictionary.entries
  expect larger.unreachable == dictionary.unreachable
}

test "with no basic meaning, only what's linked to a kept word gets one" {
  sketch = Sketch {
    meanings: [Meaning("sun", 9), Meaning("day", 5), Meaning("moon", 1)],
    links: [Link("day", :extension_of, "sun")],
    roots: ["tokon", "wa"],
  }

  empty = grow(sketch)
  expect empty.entries.is_empty() and empty.families().is_empty()
  expect empty.unused_roots == ["wa", "tokon"]

  dictionary = grow(Sketch { ..sketch, kept: [Word("day", "ke")] })
  expect dictionary.unused_roots == ["tokon"]
  expect "{dictionary}".lines() == [
    "day   ke  'day'  root (kept)",
    "sun   wa  'sun'  root (nothing to build on)",
    "moon  -   -      unreachable: not linked to a basic meaning",
  ]
}

test "no new word sounds like a kept one by chance" {
  dictionary = readme_case().keeping([Word("dialect", "mirawa")]).grown()
  expect forms(dictionary)
    == "dialect mirawa, eye mira, language lisa, tear tokon, tongue lisa, water wa, weeper tokori"

  expect dictionary.entries["dialect"].origin == :root(:kept)
  expect dictionary.entries["tear"].origin == :root(:blocked(:form_taken("dialect")))
}

test "a kept root isn't traded for a shorter one" {
  var case = readme_case().keeping([Word("water", "tokon")])
  case.sketch.roots += ["a", "e", "i", "o", "u", "ka", "ki", "ko"]
  expect case.grown().form("water") == "tokon" and not case.grown().unused_roots.has("tokon")
}

test "a kept form is put in NFC" {
  var case = readme_case().keeping([Word("water", "e\u{301}")])
  case.sketch.roots.push(each("\u{e9}", "e\u{301}"))
  dictionary = case.grown()
  expect dictionary.form("water") == "\u{e9}" and dictionary.meanings_of("\u{e9}") == ["water"]
  expect not dictionary.unused_roots.has("\u{e9}")
}
