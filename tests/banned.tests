// No word has a banned form.

import vocabulary { Affix, Dictionary, Entry, Link, Meaning, Options, Problem, Sketch, Word }
import ./languages { Case, readme_case }

// The entries that aren't as they are in README.md's language, with nothing banned.
fn changed(dictionary: Dictionary) -> Map<Text, Entry> {
  usual = readme_case().grown().entries
  dictionary.entries.filter((meaning, entry) => usual.get(meaning) != entry)
}

fn line_of(dictionary: Dictionary, meaning: Str) -> Text {
  lines = "{dictionary}".lines().map(line => line.words().list().join(" "))
  lines.first_where(line => line.starts_with("{meaning} ")) else panic("it's listed")
}

// "sight" is "see" with an accent.
fn tone_case() -> Case {
  sketch = Sketch {
    meanings: [Meaning.basic("see", 9), Meaning("sight", 1)],
    links: [Link("sight", :derived("THING"), "see")],
    roots: ["ka", "lomi"],
    affixes: [Affix.suffix("THING", "\u{301}")],
  }

  Case { sketch, options: Options {} }
}

test "a meaning whose only word is banned calls for a root, and says why" {
  dictionary = readme_case().banning(["mirawa"]).grown()
  expect changed(dictionary).keys() == ["tear", "weeper"] and dictionary.entries.size == 6
  expect dictionary.entries["tear"].origin == :root(:blocked(:banned("mirawa")))
  expect dictionary.entries["tear"].length_choice() is none
  expect line_of(dictionary, "tear") == "tear tokon 'tear' root (mirawa is banned)"
  expect dictionary.form("weeper") == "tokori"
  expect dictionary.entries["weeper"].shortened_from == "tokonri"
  expect dictionary.unreachable["dialect"] == :out_of_roots(:blocked(:confusable_with("language")))
}

test "if a word is banned, the next recipe is tried" {
  var case = readme_case()
  case.sketch.links.push(Link("tear", :derived("THING"), "eye"))
  case.sketch.affixes.push(Affix.suffix("THING", "ma"))
  expect case.grown().form("tear") == "mirama"
  expect case.banning(["mirama"]).grown() == readme_case().grown()
}

test "if a clipping is banned, shortening goes on to its next cut" {
  dictionary = readme_case().banning(["mirari"]).grown()
  expect changed(dictionary).keys() == ["weeper"] and dictionary.entries.size == 7
  expect dictionary.form("weeper") == "miri"
  expect dictionary.entries["weeper"].length_choice() == :shortened("mirawari")
}

test "if every cut is banned, a root replaces the word that's too long" {
  var case = readme_case().banning(["mirari", "miri"])
  case.sketch.roots.push("pelun")
  if each(false, true) { case.sketch.banned.push("mirawari") }
  dictionary = case.grown()
  expect changed(dictionary).keys() == ["weeper"] and dictionary.entries.size == 7
  expect dictionary.entries["weeper"].length_choice() == :replaced("mirawari")
  expect line_of(dictionary, "weeper") == "weeper pelun 'weeper' root (mirawari is too long)"
}

test "a word that's too long is named ahead of a shorter one that's banned" {
  var case = readme_case().banning(["wari", "mirari", "miri"])
  case.sketch.links.push(Link("weeper", :derived("AGENT"), "water"))
  expect case.grown().unreachable["weeper"] == :out_of_roots(:blocked(:too_long("mirawari")))
}

test "between a banned form and a taken one, the shorter is named, and then the earlier recipe's" {
  (suffix, reason) = each(("t", "wat is banned"), ("ti", "kept apart from language"))
  var case = readme_case().banning(["wat", "wati"])
  case.sketch.roots = ["wa", "mir", "lisa", "tokon"]
  case.sketch.links.push(Link("dialect", :derived("SMALL"), "water"))
  case.sketch.affixes.push(Affix.suffix("SMALL", suffix))
  expect case.grown().entries["dialect"].history() == "root ({reason})"
}

test "a ban is on a whole word, in its own case, and may be repeated or impossible" {
  banned: List<Text> = ["ra", "Mira", "mirawari", "", "zz", "zz"]
  expect readme_case().banning(banned).grown() == readme_case().grown()
}

test "forms are compared in NFC" {
  expect tone_case().grown().form("sight") == "k\u{e1}"

  dictionary = tone_case().banning([each("k\u{e1}", "ka\u{301}")]).grown()
  expect dictionary.form("see") == "ka" and dictionary.form("sight") == "lomi"
  expect dictionary.entries["sight"].origin == :root(:blocked(:banned("k\u{e1}")))
}

test "a banned root counts as left out" {
  var case = readme_case()
  case.sketch.roots.push("pelun")
  dictionary = case.banning(["wa"]).grown()
  expect dictionary.words().map(word => "{word.meaning} {word.form}").sorted().join(", ")
    == "dialect pelun, eye lisa, language tokon, tear limira, tongue tokon, water mira, "
      + "weeper limiri"

  expect dictionary.unused_roots.is_empty()

  case.sketch.roots.retain(root => root != "wa")
  expect dictionary == case.grown()
}

test "a banned root isn't spare, and isn't listed as unused even if it's over the limit" {
  root = each("o", "tokorono")
  var case = readme_case().banning([root])
  case.sketch.roots.push(root)
  case.options.remedy = :replace
  dictionary = case.grown()
  expect dictionary == readme_case().grown() and dictionary.unused_roots.is_empty()
  expect dictionary.entries["weeper"].length_choice() == :shortened("mirawari")
}

test "a root is banned however it's encoded" {
  var case = readme_case().banning([each("\u{e9}", "e\u{301}")])
  case.sketch.roots.push(each("\u{e9}", "e\u{301}"))
  expect case.grown() == readme_case().grown()
}

test "a meaning that's out of roots names the form that's banned" {
  dictionary = tone_case().banning([each("k\u{e1}", "ka\u{301}"), "lomi"]).grown()
  expect dictionary.form("see") == "ka" and dictionary.unused_roots.is_empty()
  expect dictionary.unreachable["sight"] == :out_of_roots(:blocked(:banned("k\u{e1}")))
  expect line_of(dictionary, "sight") == "sight - - unreachable: no root left (k\u{e1} is banned)"
}

test "a root with a stray space is refused even if it's banned" {
  var case = readme_case().banning(["pelun "])
  case.sketch.roots.push("pelun ")
  expect case.grown() fails :root_ends_blank(4)
}

test "a form can't be both kept and banned, whether it was built, a root or coined by hand" {
  (word, ban) = each(
    (Word("tear", "mirawa"), "mirawa"),
    (Word("water", "wa"), "wa"),
    (Word("algebra", "aljabr"), "aljabr"),
    (Word("water", "e\u{301}"), "\u{e9}"),
    (Word("water", "\u{e9}"), "e\u{301}"),
  )

  case = readme_case().keeping([Word("eye", "mira"), word]).banning([ban])
  expect case.grown() fails :kept_form_banned(word.meaning)
}

expect "{Problem.kept_form_banned("tear")}" == "the kept form of \"tear\" is banned"

test "keeping the other words lets a ban change just one" {
  kept = readme_case().grown().words().filter(word => word.form != "mirawa")
  var case = readme_case().keeping(kept).banning(["mirawa"])
  case.sketch.roots.push("pelun")
  dictionary = case.grown()
  expect Set.of(dictionary.words()) == Set.of(kept + [Word("tear", "pelun")])
  expect dictionary.entries["tear"].origin == :root(:blocked(:banned("mirawa")))
}

test "a kept word keeps its history if its full form or an earlier cut is banned" {
  words = readme_case().banning(["mirari"]).grown().words()
  dictionary = readme_case().keeping(words).banning(["mirari", "mirawari"]).grown()
  expect line_of(dictionary, "weeper")
    == "weeper miri 'tear-AGENT' derived from tear, shortened from mirawari (kept)"
}
