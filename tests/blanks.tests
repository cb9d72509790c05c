// Spaces and invisible letters in forms, names and roles.

import unicode
import vocabulary { Affix, CompoundOrder, Entry, Link, Meaning, Options, Sketch, Word, grow }
import ./samples { refusal, tears }

fn sun_and_moon(roots: [Text], affixes: [Affix] = []) -> Sketch {
  Sketch {
    meanings: [Meaning.basic("sun", 100), Meaning.basic("moon", 50)],
    links: [Link("sun", :confusable_with, "moon")],
    roots,
    affixes,
  }
}

test "a root with a blank letter at either end is refused" {
  (root, edge) =
    each(("wa ", "ends"), ("wa\t", "ends"), ("\u{feff}wa", "begins"), ("\u{200b}", "begins"))

  expect refusal(sun_and_moon(["wa", root]))
    == "roots[1] {edge} with a space or an invisible letter"
}

test "an affix with a blank letter at its outer end is refused" {
  expect refusal(sun_and_moon(["wa", "mi"], [Affix.suffix("AGENT", "ri ")]))
    == "affixes[0] is a suffix that ends with a space or an invisible letter"

  expect refusal(sun_and_moon(["wa", "mi"], [Affix.prefix("AGENT", "\u{200b}")]))
    == "affixes[0] is a prefix that begins with a space or an invisible letter"
}

test "a root or an affix that's blank altogether is reported ahead of an earlier blank edge" {
  expect refusal(sun_and_moon(["wa ", ""])) == "roots[1] is blank"
  expect refusal(sun_and_moon(["wa "], [Affix.suffix("", "ri")]))
    == "affixes[0] has a blank role or form"
}

test "an affix's blank edge is reported ahead of a kept word's mistake, and that ahead of a ban's" {
  var sketch = Sketch {
    meanings: [Meaning.basic("sun", 9)],
    roots: ["wa"],
    affixes: [Affix.suffix("AGENT", "ri ")],
    kept: [Word("moon", "mi")],
    banned: ["mi "],
  }

  expect grow(sketch) fails :suffix_ends_blank(0)
  sketch.affixes = []
  expect grow(sketch) fails :unknown_kept_meaning("moon")
  sketch.kept = []
  expect grow(sketch) fails :ban_ends_blank(0)
}

test "a space is allowed inside a root and beside a stem, and so is an accent alone" {
  dictionary = grow(Sketch {
    meanings: [Meaning.basic("hunt", 100), Meaning("hunter", 5)],
    links: [Link("hunter", :derived("AGENT"), "hunt")],
    roots: ["ta ki"],
    affixes: [Affix.suffix("AGENT", " ri"), Affix.suffix("PAST", "\u{301}")],
  })

  expect dictionary.form("hunt") == "ta ki" and dictionary.form("hunter") == "ta ki ri"
}

// With no ban, a road is "nike".
fn roads(banned: [Text]) -> Sketch {
  Sketch {
    meanings: [Meaning.basic("go", 9), Meaning("road", 1)],
    links: [Link("road", :derived("PLACE"), "go")],
    roots: ["ni", "tokon"],
    affixes: [Affix.suffix("PLACE", "ke")],
    banned,
  }
}

test "a ban with a blank letter at either end is refused" {
  (ban, edge) =
    each(("nike\r", "ends"), ("nike ", "ends"), ("\u{feff}nike", "begins"), (" ", "begins"))

  expect refusal(roads(["zz", ban])) == "banned[1] {edge} with a space or an invisible letter"
}

test "a ban may be empty, or have a space inside it" {
  expect grow(roads(["", "ni ke"])).form("road") == "nike"
  expect grow(roads(["", "ni ke", "nike"])).form("road") == "tokon"
}

test "an invisible character that clings to a letter is accepted, and makes a different form" {
  expect grow(roads(["nike\u{200c}"])).form("road") == "nike"
  expect grow(sun_and_moon(["wa", "wa\u{200c}"])).form("moon") == "wa\u{200c}"
}

fn with_link_role(role: Str) -> Sketch {
  Sketch { ..tears(["mi", "wa", "to"]), links: [Link("tear", :derived(role), "eye")] }
}

test "a link with a blank role is refused, but one whose role no affix has isn't" {
  expect refusal(with_link_role(each("", " ", "\u{200b}"))) == "links[0] has a blank role"
  expect grow(with_link_role("THING")).form("tear") == "to"
}

test "a name or an affix's role that's only an invisible letter is refused" {
  expect grow(Sketch { meanings: [Meaning.basic("\u{200b}", 1)] }) fails :blank_meaning(0)
  expect grow(sun_and_moon([], [Affix.suffix("\u{200b}", "ri")])) fails :blank_affix(0)
}

test "a name or a role may have spaces around it" {
  sketch = Sketch {
    meanings: [Meaning.basic("sun", 2), Meaning.basic("sun ", 1), Meaning.basic("\u{200b}sun", 1)],
    affixes: [Affix.suffix(" AGENT\u{200b}", "ri")],
  }

  expect refusal(sketch) is none
}

// Holds a form to the rule in each of its uses.
fn check_form(form: Str, begins_blank: Bool, ends_blank: Bool) {
  expect (refusal(sun_and_moon([form])) is none) == not (begins_blank or ends_blank)
  expect (refusal(roads([form])) is none) == not (begins_blank or ends_blank)

  // An affix that's only white space is refused on either side.
  is_empty = form.char_list().all(char => char.is_space())
  expect (refusal(sun_and_moon([], [Affix.prefix("A", form)])) is none)
    == not (begins_blank or is_empty)
  expect (refusal(sun_and_moon([], [Affix.suffix("A", form)])) is none)
    == not (ends_blank or is_empty)
}

// Holds a text to the rule as a name, and as either kind of role.
fn check_label(label: Str, is_blank: Bool) {
  expect (refusal(Sketch { meanings: [Meaning.basic(label, 1)] }) is none) == not is_blank
  expect (refusal(sun_and_moon([], [Affix.suffix(label, "ri")])) is none) == not is_blank
  expect (refusal(with_link_role(label)) is none) == not is_blank
}

// Some of the blank ones join the letter before them, as the accent does, or the one after.
const blank_chars = " \t\r\n\u{a0}\u{3000}\u{ad}\u{200b}\u{200d}\u{fe0f}\u{feff}\u{115f}\u{3164}"
const visible_chars = "a-\u{301}\u{1161}\u{2800}👩"

test "a short form is refused just when an outer letter is blank, and a label when all are" {
  chars = (blank_chars + visible_chars).char_list().map(char => "{char}")
  for first in chars {
    for rest in chars.flat_map(second => chars.map(third => second + third) + [second]) + [""] {
      form = first + rest
      is_blank = unicode.graphemes(unicode.nfc(form))
        .map(letter => letter.char_list().all(char => blank_chars.char_list().has(char)))
      check_form(form, is_blank[0], is_blank[is_blank.size - 1])
      check_label(form, not is_blank.has(false))
    }
  }
}

test "every character that Unicode calls white space or default-ignorable is blank" {
  ranges = unicode.property_ranges(each("White_Space", "Default_Ignorable_Code_Point"))
  for range in (ranges else panic("it's a property")).chunks(2) {
    for code in range[0]..=range[1] {
      text = "{Char.of(u32(code)) else panic("it's a character")}"
      check_form(text, true, true)
      check_label(text, true)
    }
  }
}

test "clipping drops a space that it leaves at the end of a stem" {
  sketch = tears(["на", "ти ка"])
  (compound_order, form, full) = each(
    (CompoundOrder.head_last, "нати", "нати ка"),
    (CompoundOrder.head_first, "тина", "ти кана"),
  )

  options = Options { max_length: 5, compound_order }
  dictionary = grow(sketch, options)
  tear = dictionary.entries["tear"]
  expect tear.form == form and tear.length_choice() == :shortened(full)
  expect grow(Sketch { ..sketch, kept: dictionary.words() }, options).entries["tear"]
    == Entry { ..tear, is_kept: true }
}
