// Grows dictionaries of 100,000 meanings, in the shapes most likely to be slow, and times them.

import random
import vocabulary { Affix, Dictionary, Link, LinkKind, Meaning, Options, Sketch, grow }

const size = 100_000

// Frequencies fall off as in real speech, and there's a root for every fourth meaning.
fn unlinked() -> Sketch {
  Sketch {
    meanings: List.filled_by(size, n => Meaning {
      name: "m{n}",
      frequency: 1_000_000 / (n + 1),
      is_basic: n < 200,
    }),
    roots: List.filled_by(size / 4, n => syllables(n)),
    affixes: [Affix.suffix("A", "ri"), Affix.prefix("B", "an")],
  }
}

fn syllables(number: Int) -> Text {
  var form = "", rest = number
  loop {
    form.add("{Char("ptkbdgmnslrvzh"[rest % 14])}{Char("aeiou"[rest / 14 % 5])}")
    rest /= 70
    if rest == 0 { return form }
  }
}

// Gives each meaning a compound and two more links, to the meanings that `pick` chooses for it.
fn linked(pick: fn(Int) -> Int) -> Sketch {
  extras: List<LinkKind> = [:derived("A"), :derived("B"), :extension_of, :related_to]
  var sketch = unlinked()
  for n in 200..size {
    for kind in [LinkKind.kind_of, LinkKind.related_to, LinkKind.confusable_with, extras[n % 4]] {
      to = pick(n)
      if to != n { sketch.links.push(Link("m{n}", kind, "m{to}")) }
    }
  }

  sketch
}

// Every meaning stretches one word, apart from the last, which is confusable with all the others.
fn hub() -> Sketch {
  var sketch = unlinked()
  for n in 200..size {
    sketch.links.push(Link("m{n}", :extension_of, "m0"))
    if n < size - 1 {
      sketch.links.push(Link("m{n}", :confusable_with, "m{size - 1}"))
    }
  }

  sketch
}

fn timed(shape: Str, sketch: Sketch, options: Options = Options {}) -> Dictionary {
  start = Clock.monotonic()
  dictionary = grow(sketch, options) catch e { panic("{e}") }
  Console.print("{shape}: {dictionary.entries.size} words in {Clock.monotonic() - start}")
  dictionary
}

fn covers(shape: Str, sketch: Sketch) -> Bool { timed(shape, sketch).entries.size == size }

// Far more words are too long than there are roots, so the most frequent should get them all.
fn replaces_the_most_frequent(shape: Str, sketch: Sketch) -> Bool {
  dictionary = timed(shape, sketch, Options { remedy: :replace })
  most_frequent = sketch.meanings[..1000].map(meaning => dictionary.entries[meaning.name])
  dictionary.entries.size == size
    and dictionary.unused_roots.is_empty()
    and most_frequent.count(word => word.shortened_from is not none) < 10
}

// With a root for every meaning, hardly a word should be left shortened. Here frequency has nothing
// to do with the links, so dealing the roots afresh changes most words.
fn replaces_nearly_all(shape: Str, take sketch: Sketch, edit rng: random.Rng) -> Bool {
  sketch.roots = List.filled_by(size, n => syllables(n))
  for edit meaning in sketch.meanings { meaning.frequency = rng.below(1000) }
  dictionary = timed(shape, sketch, Options { remedy: :replace, common_frequency: 100 })
  dictionary.entries.size == size
    and dictionary.entries.count((_, word) => word.shortened_from is not none) < size / 100
}

fn main() -> u8 {
  var rng = random.new(1)
  results = [
    covers("layers", linked(n => rng.below(n))),
    covers("one tangle", linked(_ => rng.below(size))),
    covers("a long chain", linked(n => n - 1 - rng.below(3))),
    covers("a hub", hub()),
    replaces_the_most_frequent("layers, with few roots", linked(n => rng.below(n))),
    replaces_nearly_all(
      "a long chain, with many roots",
      linked(n => n - 1 - rng.below(3)),
      edit rng,
    ),
  ]

  if results.has(false) { 1 } else { 0 }
}
