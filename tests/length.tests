import vocabulary { Affix, Entry, Link, Meaning, Options, Sketch, grow }
import ./samples { tears }

// With these, a tear is "mikanwatero" in full.
const long_roots: List<Text> = ["mikan", "watero", "lakrim"]

test "a compound that just fits is left alone" {
  tear = grow(tears(long_roots), Options {
    max_length: 11,
    remedy: each(:shorten, :replace),
  }).entries["tear"]

  expect tear.form == "mikanwatero" and tear.length_choice() is none
}

test "a compound that's too long loses the end of its longest stem, until it fits" {
  (max_length, form) = each((10, "mikanwate"), (8, "mikawate"), (7, "miwate"))
  tear = grow(tears(long_roots), Options { max_length }).entries["tear"]
  expect tear.form == form and tear.gloss == "eye-water"
  expect tear.origin == :built(:compound("eye", "water"))
  expect tear.length_choice() == :shortened("mikanwatero")
}

test "if the caller prefers a fresh root, a long word is shortened only when none is left" {
  options = Options { remedy: :replace }
  tear = grow(tears(long_roots), options).entries["tear"]
  expect tear.form == "lakrim" and tear.length_choice() == :replaced("mikanwatero")

  scarce = tears(["mikan", "watero"])
  expect grow(scarce, options).entries["tear"].length_choice() == :shortened("mikanwatero")
}

test "a compound that can't be cut enough is replaced, or else listed as unreachable" {
  options = Options { max_length: 4 }
  tear = grow(tears(["mi", "stra", "lakr"]), options).entries["tear"]
  expect tear == Entry { form: "lakr", gloss: "tear", origin: :root(:blocked(:too_long("mistra"))) }
  expect tear.length_choice() == :replaced("mistra")

  expect grow(tears(["mi", "stra"]), options).unreachable["tear"]
    == :out_of_roots(:blocked(:too_long("mistra")))
}

test "shortening goes on past a form that a confusable meaning has" {
  var sketch = tears(long_roots)
  sketch.meanings.push(Meaning("eye drops", 1))
  sketch.links += [
    Link("eye drops", :kind_of, "water"),
    Link("eye drops", :related_to, "eye"),
    Link("eye drops", :confusable_with, "tear"),
  ]

  expect grow(sketch).form("tear") == "mikanwate" and grow(sketch).form("eye drops") == "mikawate"
}

test "an affix is kept whole" {
  sketch = Sketch {
    ..tears(long_roots),
    links: [Link("tear", :derived("SMALL"), "eye")],
    affixes: [Affix.suffix("SMALL", "kinetto")],
  }

  expect grow(sketch).form("tear") == "mikinetto"
}

test "a recipe that fits is used before another is shortened" {
  var sketch = tears(long_roots)
  sketch.links.push(Link("tear", :derived("SMALL"), "water"))
  sketch.affixes.push(Affix.suffix("SMALL", "kine"))
  tear = grow(sketch).entries["tear"]
  expect tear.form == "waterokine" and tear.length_choice() is none
}

test "a replaced compound is recorded even if a shorter word was passed over too" {
  var sketch = tears(["mi", "stra", "lakr"])
  sketch.links += [Link("tear", :extension_of, "eye"), Link("tear", :confusable_with, "eye")]
  tear = grow(sketch, Options { max_length: 4 }).entries["tear"]
  expect tear.length_choice() == :replaced("mistra")
}

test "a stem is cut after one of IPA's vowels, and doesn't lose it" {
  sketch = tears(["mi", "stʏrɘk"])
  expect grow(sketch, Options { max_length: 7 }).form("tear") == "mistʏrɘ"
  expect grow(sketch, Options { max_length: 6 }).form("tear") == "mistʏ"
}

// The rows of IPA's chart, from close to open, and then its two r-colored vowels.
const ipa_vowels: List<Text> = ["iyɨʉɯu", "ɪʏʊ", "eøɘɵɤo", "ə", "ɛœɜɞʌɔ", "æɐ", "aɶɑɒ", "ɚɝ"]

test "every vowel on IPA's chart is known, apart from y, which many spellings use as a consonant" {
  vowel = each(ipa_vowels.join("").char_list())
  dictionary = grow(tears(["mi", "t{vowel}rk"]), Options { max_length: 5 })
  expect dictionary.form("tear") == if vowel == 'y' { "mityr" } else { "mit{vowel}" }
}

test "a word isn't shortened if it can share one with a meaning that's linked to it both ways" {
  var sketch = tears(["mikan", "watero"])
  sketch.meanings.push(Meaning("drop", each(2, 4)))
  sketch.links += [
    Link("drop", :extension_of, "water"),
    Link("drop", :extension_of, "tear"),
    Link("tear", :extension_of, "drop"),
  ]

  expect grow(sketch).entries["tear"]
    == Entry { form: "watero", gloss: "water", origin: :built(:shared("drop")) }
}
