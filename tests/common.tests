import vocabulary { Link, Meaning, Options, Sketch, grow }
import ./samples { adding, compound, kept_apart, tears }

// The average frequency is 34, so "drink" is common. Both it and "tear" can be compounds.
fn drinks(roots: [Text]) -> Sketch {
  others = [Meaning("drink", 90), Meaning.basic("mouth", 20)]
  adding(tears(roots, eye: 15, water: 40, tear: 5), others, compound("drink", "mouth", "water"))
}

test "a common meaning gets a spare root, as short as its frequency earns" {
  dictionary = grow(drinks(["u", "wa", "bo", "mi", "ko"]))
  expect dictionary.form("drink") == "u" and dictionary.entries["drink"].origin == :root(:common)
  expect dictionary.form("tear") == "miwa" and dictionary.unused_roots == ["ko"]
}

test "the caller can say what's common" {
  sketch = drinks(["u", "wa", "bo", "mi", "ko"])
  expect grow(sketch, Options { common_frequency: 5 }).form("tear") == "ko"
  expect grow(sketch, Options { common_frequency: 6 }).form("tear") == "miwa"
  expect grow(sketch, Options { common_frequency: 91 }).form("drink") == "wau"
}

test "with one root to spare, the more frequent meaning gets it" {
  dictionary = grow(drinks(["u", "wa", "bo", "mi"]), Options { common_frequency: 0 })
  expect dictionary.form("drink") == "u" and dictionary.form("tear") == "miwa"
}

test "a root that another meaning needs isn't spare" {
  var sketch = drinks(["u", "wa", "bo", "mi"])
  sketch.links += kept_apart("sob", "tear")
  sketch.meanings.push(Meaning("sob", 1))
  expect grow(sketch).form("drink") == "wau" and grow(sketch).form("sob") == "mi"

  // Nor is it used to replace a word that can be shortened.
  sketch.roots = ["wata", "boka", "mika", "sobu"]
  dictionary = grow(sketch, Options { max_length: 6, remedy: :replace })
  expect dictionary.entries["drink"].length_choice() == :shortened("bokawata")
  expect dictionary.form("sob") == "sobu"
}

test "a spare root is held back if spending it would leave a meaning without a word" {
  // If "drink" took "u", a tear would be "stri" and "wa", which can't be cut to five letters.
  dictionary = grow(drinks(["u", "wa", "bo", "stri"]), Options { max_length: 5 })
  expect dictionary.form("drink") == "wau" and dictionary.form("tear") == "bou"
}

test "a spare root is held back if spending it would make speech longer on the whole" {
  // Saying everything takes 395 letters with "wau". With "u" it takes 395 here, and then 410.
  expect grow(drinks(["u", "wa", "bo", "strontium"])).form("drink") == "u"
  expect grow(drinks(["u", "wa", "bo", "strontiumo"])).form("drink") == "wau"
}

test "a common meaning shares a word if a root would be no shorter" {
  var sketch = drinks(["wa", "bo", "mi", "ko"])
  sketch.links.push(Link("drink", :extension_of, "water"))
  expect grow(sketch).entries["drink"].origin == :built(:shared("water"))
}

test "a common meaning's root is recorded as a replacement if its compound was too long" {
  drink = grow(drinks(["lapa", "wata", "boka", "mika"]), Options { max_length: 7 }).entries["drink"]
  expect drink.form == "lapa" and drink.length_choice() == :replaced("bokawata")
}

test "a meaning that turns out to need a root gets one as short as its frequency earns" {
  var sketch = drinks(["u", "wa", "bo", "mika"])
  sketch.links.retain(link => link != Link("drink", :kind_of, "water"))
  sketch.links += kept_apart("drink", "water")
  expect grow(sketch).form("drink") == "u"
}

test "the largest frequencies don't overflow" {
  var sketch = drinks(["u", "wa", "bo", "mi"])
  sketch.meanings.sort_by(meaning => -meaning.frequency)
  for at in 0..3 { sketch.meanings[at].frequency = Int.max_value() }
  expect grow(sketch).form("drink") == "u"
}
