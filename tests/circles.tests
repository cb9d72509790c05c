// Kept words that could come from one another.

import graph
import random
import vocabulary { Affix, Link, LinkKind, Meaning, Options, Sketch, Word, grow }
import ./replay { replay }

// How each word came about, in alphabetical order.
fn histories(sketch: Sketch, max_length: Int = 10) -> List<Text> {
  entries = grow(sketch, Options { max_length }).entries
  entries.map((meaning, entry) => "{meaning}: {entry.history().trim_suffix(" (kept)")}").sorted()
}

fn days(order: Str) -> Sketch {
  Sketch {
    meanings: [Meaning("sun", 350), Meaning("day", 700), Meaning("date", 40)],
    links: [
      Link("sun", :extension_of, "day"),
      Link("day", :extension_of, "sun"),
      Link("date", :extension_of, "day"),
    ],
    kept: order.words().map(meaning => Word(meaning, "ke")),
  }
}

test "the first listed of a circle is its root, and not one that only comes from the circle" {
  expect histories(days("date sun day"))
    == ["date: shared with day", "day: shared with sun", "sun: root"]

  expect histories(days("date day sun"))
    == ["date: shared with day", "day: root", "sun: shared with day"]
}

// Gives one of the meanings an affix that makes "ke" out of "k".
fn with_a_base(take sketch: Sketch, meaning: Str) -> Sketch {
  sketch.meanings.push(Meaning("light", 1))
  sketch.links.push(Link(meaning, :derived("E"), "light"))
  sketch.affixes.push(Affix.suffix("E", "e"))
  sketch.kept.push(Word("light", "k"))
  sketch
}

test "a circle has no root if one of its members can be built from outside" {
  expect histories(with_a_base(days("date sun day"), "day"))
    == ["date: shared with day", "day: derived from light", "light: root", "sun: shared with day"]
}

test "a meaning that the others can't share from has to share, even if it could be built" {
  expect histories(with_a_base(days("date sun day"), "date"))
    == ["date: shared with day", "day: shared with sun", "light: root", "sun: root"]
}

test "in a circle, a word waits for its first link if it can" {
  var sketch = days("sun date day")
  sketch.links += [Link("date", :extension_of, "sun"), Link("day", :extension_of, "date")]
  expect histories(sketch) == ["date: shared with day", "day: shared with sun", "sun: root"]
}

// With a limit of 4, "mari" and "mako" can each be the other's first syllable and a suffix.
fn clipped(order: Str) -> Sketch {
  forms = Map.of_pairs([("a", "mari"), ("b", "mako"), ("twin", "mari"), ("c", "mama")])
  Sketch {
    meanings: forms.keys().map(name => Meaning(name, 1)),
    links: [
      Link("a", :derived("RI"), "b"),
      Link("b", :derived("KO"), "twin"),
      Link("twin", :extension_of, "a"),
      Link("c", :kind_of, "a"),
      Link("c", :related_to, "b"),
    ],
    affixes: [Affix.suffix("RI", "ri"), Affix.suffix("KO", "ko")],
    kept: order.words().map(meaning => Word(meaning, forms[meaning])),
  }
}

test "clipped words can make a circle, whose root is the first listed that needn't share" {
  expect histories(clipped("c twin b a"), 4) == [
    "a: derived from b, shortened from makori",
    "b: root",
    "c: compound of b and a, shortened from makomari",
    "twin: shared with a",
  ]

  expect histories(clipped("c twin a b"), 4)[..2]
    == ["a: root", "b: derived from twin, shortened from mariko"]
}

test "a circle within a circle has its own root, and what comes from it is built" {
  sketch = Sketch {
    meanings: [Meaning("a", 1), Meaning("b", 1), Meaning("c", 1), Meaning("d", 1)],
    links: [
      Link("a", :derived("RI"), "b"),
      Link("b", :derived("KO"), "c"),
      Link("c", :derived("TU"), "d"),
      Link("d", :kind_of, "c"),
      Link("d", :related_to, "a"),
    ],
    affixes: [Affix.suffix("RI", "ri"), Affix.suffix("KO", "ko"), Affix.suffix("TU", "tu")],
    kept: [Word("a", "mari"), Word("b", "mako"), Word("c", "matu"), Word("d", "mama")],
  }

  expect histories(sketch, 4) == [
    "a: root",
    "b: derived from c, shortened from matuko",
    "c: root",
    "d: compound of a and c, shortened from marimatu",
  ]
}

test "a recipe that needs the word itself makes no circle" {
  sketch = Sketch {
    meanings: [Meaning("a", 1), Meaning("twin", 1), Meaning("b", 1)],
    links: [
      Link("twin", :extension_of, "a"),
      Link("a", :related_to, "twin"),
      Link("a", :kind_of, "b"),
      Link("b", :derived("KO"), "a"),
    ],
    affixes: [Affix.suffix("KO", "ko")],
    kept: [Word("b", "mako"), Word("twin", "mama"), Word("a", "mama")],
  }

  expect histories(sketch, 4)
    == ["a: root", "b: derived from a, shortened from mamako", "twin: shared with a"]
}

// Each word has one or two syllables, and the limit is two, so that many links fit the forms.
fn knot(seed: u32) -> Sketch {
  syllables: List<Text> = ["ma", "ki", "tu"]
  var rng = random.new(seed)
  var sketch = Sketch { meanings: [], affixes: syllables.map(it => Affix.suffix(it, it)) }
  for n in 0..2 + rng.below(10) {
    form = List.filled_by(1 + min(rng.below(6), 1), _ => syllables[rng.below(3)]).join("")
    word = Word("m{n}", form)
    if rng.choice(sketch.kept.filter(other => other.form == form)) is some(older) {
      sketch.links.push(Link(word.meaning, :extension_of, older.meaning))
    }

    sketch.meanings.push(Meaning(word.meaning, rng.below(5)))
    sketch.kept.push(word)
  }

  for word in sketch.kept {
    for other in sketch.kept.filter(other => other != word) {
      (from, to) = (word.meaning, other.meaning)
      (start, end) = (other.form[..2], word.form[2..])
      if rng.below(2) == 0 and word.form == other.form {
        sketch.links.push(Link(from, :extension_of, to))
      }

      if rng.below(2) == 0 and word.form[..2] == start {
        sketch.links.push(Link(from, :related_to, to))
      }

      if rng.below(2) == 0 and end == start { sketch.links.push(Link(from, :kind_of, to)) }

      role = if end.is_empty() { "NO AFFIX" } else { end }
      if rng.below(12) == 0 { sketch.links.push(Link(from, :derived(role), to)) }
    }
  }

  rng.shuffle(edit sketch.links)
  rng.shuffle(edit sketch.kept)
  sketch
}

// What a knot's links can give a word from. Clipping leaves the first syllable of each stem.
type Knot { sketch: read Sketch, forms: Map<Text, Text> }

fn Knot.targets(self, meaning: Str, kind: LinkKind) -> List<Text> {
  @sketch.links.filter(link => link.from == meaning and link.kind == kind).map(link => link.to)
}

fn Knot.shares(self, meaning: Str) -> List<Text> {
  @targets(meaning, :extension_of).filter(other => @forms[other] == @forms[meaning])
}

fn Knot.can_own(self, meaning: Str) -> Bool {
  @forms.all((other, form) => {
    form != @forms[meaning] or graph.reachable([other], name => @shares(name)).has(meaning)
  })
}

// The sources of each recipe that the meaning could have, given which words there are.
fn Knot.recipes(self, meaning: Str, done: Set<Text>) -> List<List<Text>> {
  form = @forms[meaning]
  var recipes = @shares(meaning).map(other => List.filled(1, other))
  if not @can_own(meaning) or done.any(other => @forms[other] == form) { return recipes }

  bases = if form.size == 4 { @targets(meaning, :derived(form[2..])) } else { [] }
  for base in bases.filter(base => @forms[base] != form and @forms[base][..2] == form[..2]) {
    recipes.push([base])
  }

  for modifier in @targets(meaning, :related_to).filter(other => @forms[other] != form) {
    for head in @targets(meaning, :kind_of).filter(other => @forms[other] != form) {
      if @forms[modifier][..2] + @forms[head][..2] == form { recipes.push([modifier, head]) }
    }
  }

  recipes
}

// Builds whatever it can. When that stalls, it finds words that could only come from one another.
fn Knot.roots(self) -> Set<Text> {
  var done = Set<Text>(), roots = Set<Text>()
  while done.size < @forms.size {
    left = @forms.keys().filter(name => not done.has(name))
    if left.first_where(name => @recipes(name, done).any(it => done.has_all(Set.of(it))))
        is some(name) {
      done.add(name)
      continue
    }

    needs = Map.of(
      left,
      start => (
        start,
        graph.reachable([start], name => {
          @recipes(name, done).flat_map(it => it).filter(source => not done.has(source))
        }),
      ),
    )

    root = left.first_where(name => @can_own(name) and needs[name].all(it => needs[it].has(name)))
    roots.add(root else panic("some word is in a circle that needs no other"))
    done.add_all(roots)
  }

  roots
}

// Returns how many of the roots could have been built, but for a circle.
fn check_knot(seed: u32) -> Int {
  (sketch, options) = (knot(seed), Options { max_length: 4 })
  dictionary = grow(sketch, options)
  replay(sketch, options, dictionary, Set())

  model = Knot { sketch, forms: Map.of(sketch.kept, word => (word.meaning, word.form)) }
  roots = dictionary.entries.filter((_, entry) => entry.origin is :root(_)).keys()
  expect Set.of(roots) == model.roots()
  roots.count(root => not model.recipes(root, Set()).is_empty())
}

test "any knot of kept words has the roots that a slow search finds" (seed: u32) {
  expect check_knot(seed) succeeds
}

test "three thousand knots, many with several circles, have the roots that a slow search finds" {
  set_time_limit(120s)
  expect List.filled_by(3000, seed => check_knot(u32(seed))).count(circles => circles > 1) > 300
}
