// How a kept word is said to have come about.

import vocabulary { Affix, Entry, Link, Meaning, Options, Word, grow }
import ./languages { Case, readme_case }
import ./samples { adding, tears }

fn all_seven_kept() -> Case {
  readme_case().keeping(readme_case().grown().words().sorted_by(word => word.meaning))
}

fn with_i() -> Case {
  var case = all_seven_kept()
  case.sketch.meanings.push(Meaning.basic("I", 999))
  case.sketch.roots.push("hu")
  case
}

test "kept words have the histories that they had, beside a new word" {
  (before, after) = (readme_case().grown(), with_i().grown())
  expect after.entries["I"] == Entry { form: "hu", gloss: "I", origin: :root(:basic) }
  for meaning, entry in before.entries {
    origin = if entry.origin is :root(_) { :root(:kept) } else { entry.origin }
    expect after.entries[meaning] == Entry { ..entry, origin, is_kept: true }
    expect after.ancestors(meaning) == before.ancestors(meaning)
  }

  expect after.families().filter(family => family.root != "hu") == before.families()
  expect after.unreachable == before.unreachable
}

test "the table shows which words were kept" {
  expect "{with_i().grown()}".lines() == [
    "water     wa      'water'       root (kept)",
    "eye       mira    'eye'         root (kept)",
    "tongue    lisa    'tongue'      root (kept)",
    "dialect   tokon   'dialect'     root (kept)",
    "language  lisa    'tongue'      shared with tongue (kept)",
    "tear      mirawa  'eye-water'   compound of eye and water (kept)",
    "weeper    mirari  'tear-AGENT'  derived from tear, shortened from mirawari (kept)",
    "I         hu      'I'           root (basic)",
    "algebra   -       -             unreachable: not linked to a basic meaning",
  ]
}

test "a kept word takes no spare root" {
  var case = all_seven_kept()
  case.sketch.roots.push("o")
  case.options = Options { ..case.options, remedy: :replace, common_frequency: 0 }
  expect case.grown().entries == all_seven_kept().grown().entries
  expect case.grown().unused_roots == ["o"]
}

test "a new word doesn't share a kept one that it's confusable with" {
  var case = readme_case().keeping([Word("dialect", "lisa"), Word("tongue", "lisa")])
  case.sketch.links.push(Link("dialect", :extension_of, "tongue"))
  entries = case.grown().entries
  expect entries["dialect"].origin == :built(:shared("tongue"))
  expect entries["language"].form == "tokon"
  expect entries["language"].origin == :root(:blocked(:confusable_with("dialect")))
}

// The entry for tear, which is "mikanwatero" in full, and is basic too.
fn kept_tear(form: Str, max_length: Int, links: [Link] = []) -> Entry {
  var sketch = adding(tears([]), [], links, [Affix.suffix("A", "wa")])
  for edit meaning in sketch.meanings { meaning.is_basic = true }
  sketch.kept = [Word("tear", form), Word("water", "watero"), Word("eye", "mikan")]
  grow(sketch, Options { max_length }).entries["tear"]
}

test "a kept word may be any form that shortening passes through, even a basic meaning's" {
  tear = kept_tear(each("mikanwate", "mikawate", "miwate", "miwa"), 10)
  expect tear.gloss == "eye-water" and tear.length_choice() == :shortened("mikanwatero")
}

test "a kept word is a plain root if the whole would fit, or if it's clipped another way" {
  (form, max_length) = each(("mikanwate", 11), ("mikawa", 10), ("lakrim", 10))
  expect kept_tear(form, max_length)
    == Entry { form, gloss: "tear", origin: :root(:kept), is_kept: true }
}

test "of two recipes that are clipped to a form, the shorter comes first, and then the affix" {
  expect kept_tear("miwa", 6, [Link("tear", :derived("A"), "eye")]).shortened_from == "mikanwa"

  var case =
    readme_case().keeping([Word("tear", "mirawa"), Word("eye", "mira"), Word("water", "wa")])
  case.sketch.links.push(Link("tear", :derived("WET"), "eye"))
  case.sketch.affixes.push(Affix.suffix("WET", "wa"))
  expect case.grown().entries["tear"].gloss == "eye-WET"
}

test "a whole compound comes before a clipped affix" {
  var sketch = adding(
    tears([], eye: 2, water: 1, tear: 9),
    meanings: [Meaning("sad", 3)],
    links: [Link("tear", :derived("WET"), "sad")],
    affixes: [Affix.suffix("WET", "wa")],
  )

  sketch.kept = [
    Word("sad", "miraku"),
    Word("tear", "mirawa"),
    Word("eye", "mira"),
    Word("water", "wa"),
  ]
  expect grow(sketch, Options { max_length: 6 }).entries["tear"].gloss == "eye-water"
}

test "a kept word isn't built from a word that isn't kept" {
  dictionary = readme_case().keeping([Word("tear", "mirawa"), Word("eye", "mira")]).grown()
  expect dictionary.form("water") == "wa" and dictionary.entries["tear"].origin == :root(:kept)
}
