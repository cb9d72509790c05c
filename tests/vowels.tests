// Where a stem is cut, in scripts that write a vowel as a sign on a consonant.

import random
import unicode
import vocabulary { Affix, Entry, Link, Meaning, Options, Sketch, grow }
import ./samples { tears }

const devanagari = "अआइईउऊएऐओऔािीुूेैोौ"

// The shorter root goes to "eye", which comes first in the compound.
fn tear(roots: [Text], options: Options) -> Entry { grow(tears(roots), options).entries["tear"] }

test "a stem keeps a syllable that ends in a listed vowel sign, if it fits" {
  word = tear(["आकाशी", "पानी"], Options { max_length: 4, vowels: devanagari })
  expect word.form == "पानीआका" and word.shortened_from == "पानीआकाशी"
}

test "a stem whose only vowels are listed signs is cut after one" {
  roots: List<Text> = ["किताबघर", "पानी"]
  expect tear(roots, Options { max_length: 6, vowels: devanagari }).form == "पानीकिता"
  expect tear(["ดีนก", "มี"], Options { max_length: 3, vowels: "\u{e35}" }).form == "มีดี"
}

test "a sign that isn't listed is no vowel" {
  expect tear(["किताबघर", "पानी"], Options { max_length: 6 }).form == "पानीकिताबघ"
}

test "an accent isn't a vowel sign" {
  expect tear(["mi", "tańke"], Options { max_length: 5, vowels: "aeiouáɛ\u{301}" }).form == "mita"
}

test "the anusvara is a vowel sign if it's listed" {
  (vowels, form) = each(("\u{93e}", "पाका"), ("\u{93e}\u{902}", "पाकाकं"))
  word = tear(["पा", "काकंतम"], Options { max_length: 4, vowels })
  expect word.form == form and word.shortened_from == "पाकाकंतम"
}

test "a space among the vowels counts as one" {
  (vowels, form) = each(("aeiou", "miti"), ("a e i o u", "mitik"))
  word = tear(["mi", "tik ka"], Options { max_length: 6, vowels })
  expect word.form == form and word.shortened_from == "mitik ka"
}

// What a user might list, and the letters that then are vowels and aren't. Each stays one letter.
data Script { listed: List<Text>, vowels: List<Text>, others: List<Text> }

const scripts: List<Script> = [
  // A nukta or a nasal doesn't hide a sign, and nor does a conjunct. A listed nukta isn't one.
  Script {
    listed: ["आ", "\u{93e}", "\u{93f}", "◌\u{941}", "\u{93c}"],
    vowels: ["आ", "का", "ज़ि", "मां", "स्तु"],
    others: ["क", "ज़", "मं", "के", "स्त", "इ"],
  },
  // Unicode classes U+0E33 as a letter and not a mark. A tone mark is an accent.
  Script {
    listed: ["\u{e35}", "\u{e38}", "\u{e33}", "\u{e48}"],
    vowels: ["ดี", "ดุ", "น้ำ", "ที่"],
    others: ["น", "ก่", "ดู"],
  },
  // Two signs that stand together in the list look like a third.
  Script { listed: ["\u{bc6}", "\u{bbe}"], vowels: ["கெ", "கா", "கொ"], others: ["க", "க்", "கி"] },
  // Listing a sign or a letter doesn't list the signs that Unicode could take it apart into.
  Script { listed: ["\u{bca}", "ஔ"], vowels: ["கொ", "ஔ"], others: ["கெ", "கா", "கௌ", "க்"] },
  Script { listed: ["أ", "\u{64e}"], vowels: ["أ", "بَ", "بَّ"], others: ["ب", "ؤ", "بِ", "بّ"] },
  Script { listed: ["á", "ɛ", "\u{301}"], vowels: ["a", "Á", "ɛ\u{301}"], others: ["ń", "k", "é"] },
  // The vowel in a Hangul syllable isn't a sign.
  Script { listed: ["나"], vowels: ["나"], others: ["가", "물"] },
]

// Spells a stem from letters that are known to be vowels or not, and tries it at every limit.
fn check_cuts(script: Script, seed: u32) {
  var rng = random.new(seed), listed = copy script.listed
  rng.shuffle(edit listed)
  all = script.vowels + script.others
  stem = List.filled_by(3 + rng.below(6), _ => all[rng.below(all.size)])
  has_vowel = stem.any(letter => script.vowels.has(letter))
  for room in 1..stem.size {
    // The prefix leaves just this much room.
    options = Options { max_length: stem.size, vowels: listed.join("") }
    sketch = Sketch {
      meanings: [Meaning.basic("water", 8), Meaning("tear", 1)],
      links: [Link("tear", :derived("SMALL"), "water")],
      roots: [stem.join("")],
      affixes: [Affix.prefix("SMALL", "-".repeat(stem.size - room))],
    }

    last = stem[..room].find_last_where(letter => script.vowels.has(letter) or not has_vowel)
    expect grow(sketch, options).entries.get("tear")?.form
      == last.map(at => unicode.nfc(sketch.affixes[0].form + stem[..at + 1].join("")))
  }
}

test "a stem is cut just after the last listed vowel that fits, however the list is ordered" {
  script = each(scripts)
  for seed in 0..300 { check_cuts(script, u32(seed)) }
}
