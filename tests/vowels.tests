// Where a stem is cut, in scripts that write a vowel as a sign on a consonant.

import vocabulary { Entry, Link, Meaning, Options, Sketch, grow }

const devanagari = "अआइईउऊएऐओऔािीुूेैोौ"

// The shorter root goes to "eye", which comes first in the compound.
fn tear(roots: [Text], options: Options) -> Entry {
  sketch = Sketch {
    meanings: [Meaning.basic("eye", 9), Meaning.basic("water", 8), Meaning("tear", 1)],
    links: [Link("tear", :kind_of, "water"), Link("tear", :related_to, "eye")],
    roots,
  }

  grow(sketch, options).entries["tear"]
}

test "a stem keeps a syllable that ends in a listed vowel sign, if it fits" {
  word = tear(["आकाशी", "पानी"], Options { max_length: 4, vowels: devanagari })
  expect word.form == "पानीआका" and word.shortened_from == "पानीआकाशी"
}

test "a stem whose only vowels are listed signs is cut after one" {
  roots: List<Text> = ["किताबघर", "पानी"]
  expect tear(roots, Options { max_length: 6, vowels: devanagari }).form == "पानीकिता"
  expect tear(["ดีนก", "มี"], Options { max_length: 3, vowels: "\u{e35}" }).form == "มีดี"
}

test "a sign that isn't listed is no vowel" {
  expect tear(["किताबघर", "पानी"], Options { max_length: 6 }).form == "पानीकिताबघ"
}

test "an accent isn't a vowel sign" {
  expect tear(["mi", "tańke"], Options { max_length: 5, vowels: "aeiouáɛ\u{301}" }).form == "mita"
}
