// Large languages, in the shapes most likely to be slow or to leave the last step much to do.

import random
import vocabulary { Affix, Link, LinkKind, Meaning, Options, Sketch, Word }

pub type Shape = layers | tangle | chain | hub | layers_with_few_roots | chain_with_many_roots

pub fn Shape.sketch(self, size: Size) -> Sketch {
  var rng = random.new(1)
  match self {
    :layers | :layers_with_few_roots => linked(size, n => rng.below(n))
    :tangle => linked(size, _ => rng.below(size))
    :chain => linked(size, n => n - 1 - rng.below(3))
    :hub => hub(size)
    // Here frequency has nothing to do with the links, so dealing the roots afresh changes most
    // words.
    :chain_with_many_roots => {
      var sketch = linked(size, n => n - 1 - rng.below(3))
      sketch.roots = List.filled_by(size, n => syllables(n))
      for edit meaning in sketch.meanings { meaning.frequency = rng.below(1000) }
      sketch
    }
  }
}

pub fn Shape.options(self) -> Options {
  match self {
    :layers | :tangle | :chain | :hub => Options {}
    :layers_with_few_roots => Options { remedy: :replace }
    :chain_with_many_roots => Options { remedy: :replace, common_frequency: 100 }
  }
}

// Languages that run out of roots, where the rare meanings call for them first.
pub type Shortage = layers | tangle | chain | rivals

pub fn Shortage.sketch(self, size: Size) -> Sketch {
  var rng = random.new(2)
  var sketch = match self {
    :layers => Shape.layers.sketch(size)
    :tangle => Shape.tangle.sketch(size)
    :chain => Shape.chain.sketch(size)
    :rivals => return rivals(size)
  }

  sketch.roots.truncate(200 + size / 50)
  for edit meaning in sketch.meanings { meaning.frequency = rng.below(1000) }
  sketch
}

// The limit is low, so that words are often spelled like each other, and like the roots.
pub fn Shortage.options(self) -> Options { Options { max_length: 5 } }

// The rarer half have nothing to build on, and the rest can't share the one word that's offered.
// The rarest of all could be a compound of any of those, but its head goes without a word.
fn rivals(size: Size) -> Sketch {
  var sketch = unlinked(size)
  sketch.roots = List.filled_by(size / 2, n => "{n}")
  last = "m{size - 1}"
  sketch.links.push(Link(last, :kind_of, "m{size - 2}"))
  for n in 200..size - 1 {
    if n < size / 2 {
      sketch.links += [Link("m{n}", :extension_of, "m0"), Link("m{n}", :confusable_with, "m0")]
      sketch.links.push(Link(last, :related_to, "m{n}"))
    } else {
      sketch.links.push(Link("m{n}", :related_to, "m0"))
    }
  }

  sketch
}

// Languages in which every word is a compound, so that the words grow until the limit stops them.
pub type Compounds = layers | chain

pub fn Compounds.sketch(self, size: Size) -> Sketch {
  var rng = random.new(1), sketch = unlinked(size)
  basics = if self is :chain { 2 } else { 200 }
  for n, edit meaning in sketch.meanings {
    meaning.is_basic = n < basics
    if meaning.is_basic { continue }
    (head, modifier) = if self is :chain { (n - 1, n - 2) } else { (rng.below(n), rng.below(n)) }
    sketch.links += [Link("m{n}", :kind_of, "m{head}"), Link("m{n}", :related_to, "m{modifier}")]
  }

  sketch
}

// Languages whose words are all kept, and could all come from one another.
pub type Circle = two_way_chain | ring | knot

pub fn Circle.sketch(self, size: Size) -> Sketch {
  var rng = random.new(3), sketch = unlinked(size)
  side = size.isqrt()
  for n in 0..size {
    name = "m{n}"
    match self {
      // Each one's first link leads away from the root.
      :two_way_chain => {
        if n + 1 < size { sketch.links.push(Link(name, :extension_of, "m{n + 1}")) }
        if n > 0 { sketch.links.push(Link(name, :extension_of, "m{n - 1}")) }
        sketch.kept.push(Word(name, "ke"))
      }
      :ring => {
        sketch.links.push(Link(name, :extension_of, "m{(n + 1) % size}"))
        sketch.kept.push(Word(name, "ke"))
      }
      // Each word is the first syllables of two others, so a root leaves most of the circle whole.
      :knot => {
        (first, second) = (n % side, n / side)
        for (kind, start) in [(LinkKind.related_to, first), (LinkKind.kind_of, second % side)] {
          to = start + side * rng.below(side)
          if to != n { sketch.links.push(Link(name, kind, "m{to}")) }
        }

        sketch.kept.push(Word(name, "{first.zero_pad(4)}a{second.zero_pad(4)}a"))
      }
    }
  }

  sketch
}

// Frequencies fall off as in real speech, and there's a root for every fourth meaning.
fn unlinked(size: Size) -> Sketch {
  Sketch {
    meanings: List.filled_by(size, n => Meaning {
      name: "m{n}",
      frequency: 1_000_000 / (n + 1),
      is_basic: n < 200,
    }),
    roots: List.filled_by(size / 4, n => syllables(n)),
    affixes: [Affix.suffix("A", "ri"), Affix.prefix("B", "an")],
  }
}

fn syllables(number: Int) -> Text {
  var form = "", rest = number
  loop {
    form.add("{Char("ptkbdgmnslrvzh"[rest % 14])}{Char("aeiou"[rest / 14 % 5])}")
    rest /= 70
    if rest == 0 { return form }
  }
}

// Gives each meaning a compound and two more links, to the meanings that `pick` chooses for it.
fn linked(size: Size, pick: fn(Int) -> Int) -> Sketch {
  extras: List<LinkKind> = [:derived("A"), :derived("B"), :extension_of, :related_to]
  var sketch = unlinked(size)
  for n in 200..size {
    for kind in [LinkKind.kind_of, LinkKind.related_to, LinkKind.confusable_with, extras[n % 4]] {
      to = pick(n)
      if to != n { sketch.links.push(Link("m{n}", kind, "m{to}")) }
    }
  }

  sketch
}

// Every meaning stretches one word, apart from the last, which is confusable with all the others.
fn hub(size: Size) -> Sketch {
  var sketch = unlinked(size)
  for n in 200..size {
    sketch.links.push(Link("m{n}", :extension_of, "m0"))
    if n < size - 1 {
      sketch.links.push(Link("m{n}", :confusable_with, "m{size - 1}"))
    }
  }

  sketch
}
