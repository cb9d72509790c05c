// Makes up small languages from a seed.

import random
import vocabulary {
  Affix, Dictionary, Link, LinkKind, Meaning, Options, Remedy, Side, Sketch, Word, grow,
}

pub data Case { sketch: Sketch, options: Options }

// The language in README.md.
pub fn readme_case() -> Case {
  sketch = Sketch {
    meanings: [
      Meaning.basic("water", 600),
      Meaning.basic("eye", 250),
      Meaning.basic("tongue", 60),
      Meaning("language", 90),
      Meaning("tear", 25),
      Meaning("dialect", 8),
      Meaning("weeper", 2),
      Meaning("algebra", 1),
    ],
    links: [
      Link("tear", :kind_of, "water"),
      Link("tear", :related_to, "eye"),
      Link("weeper", :derived("AGENT"), "tear"),
      Link("language", :extension_of, "tongue"),
      Link("dialect", :extension_of, "language"),
      Link("dialect", :confusable_with, "language"),
    ],
    roots: ["wa", "mira", "lisa", "tokon"],
    affixes: [Affix.suffix("AGENT", "ri")],
  }

  Case { sketch, options: Options { max_length: 6 } }
}

pub fn Case.keeping(self, kept: [Word]) -> Case {
  Case { ..self, sketch: Sketch { ..@sketch, kept } }
}

pub fn Case.banning(self, banned: [Text]) -> Case {
  Case { ..self, sketch: Sketch { ..@sketch, banned } }
}

pub fn Case.grown(self) -> Dictionary { grow(@sketch, @options) }

pub fn Case.keeping_all(self, dictionary: Dictionary, seed: u32) -> Case {
  var rng = random.new(seed), words = dictionary.words()
  rng.shuffle(edit words)
  @keeping(words)
}

// A later round of a language. It keeps some of its words, and a few that were coined by hand, and
// has other frequencies and one more root.
pub fn Case.next_round(self, seed: u32) -> Case {
  var rng = random.new(seed), case = @keeping_all(@grown(), seed)
  dropped = Set.of(case.sketch.kept.map(word => word.form).filter(_ => rng.below(3) == 0))
  case.sketch.kept.retain(word => not dropped.has(word.form))
  for edit meaning in case.sketch.meanings {
    if rng.below(3) == 0 { meaning.frequency = rng.below(60) }
    word = Word(meaning.name, random_form(edit rng, min(@options.max_length, 4)))
    is_new =
      case.sketch.kept.all(other => other.meaning != word.meaning and other.form != word.form)
    if is_new and rng.below(8) == 0 { case.sketch.kept.push(word) }
  }

  case.sketch.roots.push(random_form(edit rng, 4))
  case
}

// Bans some of a language's words, and then some of those that it has instead, but no kept one. A
// few of the forms that were too long are banned as well.
pub fn Case.with_bans(self, seed: u32) -> Case {
  var rng = random.new(seed), case = copy self
  for _ in 0..=rng.below(3) {
    for _, entry in case.grown().entries {
      if @sketch.kept.any(word => word.form == entry.form) { continue }
      odds = if entry.origin is :root(_) { 12 } else { 3 }
      if rng.below(odds) == 0 { case.sketch.banned.push(entry.form) }
      if entry.shortened_from is some(full) and rng.below(3) == 0 { case.sketch.banned.push(full) }
    }
  }

  case
}

// There are few letters, so that forms often collide. They're ASCII, so a size is a length.
pub fn random_case(seed: u32) -> Case {
  var rng = random.new(seed), sketch = Sketch { meanings: [] }
  count = 2 + rng.below(12)
  for n in 0..count {
    frequency = 60 / (1 + rng.below(12)) - 5
    sketch.meanings.push(Meaning { name: "m{n}", frequency, is_basic: rng.below(4) == 0 })
  }

  kinds: List<LinkKind> = [
    :kind_of,
    :kind_of,
    :related_to,
    :related_to,
    :derived("A"),
    :derived("B"),
    :extension_of,
    :confusable_with,
  ]

  for _ in 0..rng.below(5 * count) {
    from = rng.below(count)
    to = (from + 1 + rng.below(count - 1)) % count
    sketch.links.push(Link("m{from}", kinds[rng.below(kinds.size)], "m{to}"))
  }

  for _ in 0..rng.below(2 * count) { sketch.roots.push(random_form(edit rng, 4)) }
  for _ in 0..rng.below(4) {
    role = ["A", "B"][rng.below(2)]
    form = random_form(edit rng, 2)
    sketch.affixes.push(Affix { role, form, side: [Side.prefix, Side.suffix][rng.below(2)] })
  }

  options = Options {
    max_length: 1 + rng.below(7),
    remedy: if rng.below(2) == 0 { :shorten } else { :replace },
    compound_order: if rng.below(2) == 0 { :head_last } else { :head_first },
    common_frequency: if rng.below(2) == 0 { none } else { some(rng.below(20)) },
  }

  Case { sketch, options }
}

fn random_form(edit rng: random.Rng, most: Int) -> Text {
  var form = ""
  for _ in 0..=rng.below(most) { form.add(["k", "t", "a", "i"][rng.below(4)]) }
  form
}

// 130 meanings, each made from earlier ones, and 60 roots of one or two syllables.
pub fn everyday_case(seed: u32) -> Case {
  var rng = random.new(seed)
  var sketch = Sketch { meanings: [], affixes: [Affix.suffix("A", "ri")] }
  for n in 0..130 {
    frequency = 3000 / (1 + n + rng.below(40))
    sketch.meanings.push(Meaning { name: "m{n}", frequency, is_basic: n < 25 })
    if n < 25 { continue }

    recipes: List<List<LinkKind>> = [[:kind_of, :related_to], [:derived("A")], [:extension_of]]
    for kind in recipes[max(rng.below(5) - 2, 0)] {
      sketch.links.push(Link("m{n}", kind, "m{rng.below(n)}"))
    }
  }

  for _ in 0..60 {
    syllables = List.filled_by(
      1 + min(rng.below(4), 1),
      _ => "{Char("ptkmnslw"[rng.below(8)])}{Char("aeiou"[rng.below(5)])}",
    )

    sketch.roots.push(syllables.join(""))
  }

  remedy = [Remedy.replace, Remedy.shorten][seed % 2]
  Case { sketch, options: Options { max_length: 6, remedy } }
}

// An everyday language with far too few roots, and frequencies that have little to do with its
// links. Some of its meanings are kept apart from their sources, and some have nothing to build on.
pub fn scarce_case(seed: u32) -> Case {
  var rng = random.new(seed), case = everyday_case(seed)
  case.sketch.roots.truncate(32 + rng.below(20))
  for edit meaning in case.sketch.meanings { meaning.frequency = 400 / (1 + rng.below(60)) }
  for link in copy case.sketch.links {
    if rng.below(4) == 0 {
      case.sketch.links.push(Link(link.from, :confusable_with, link.to))
    }

    if rng.below(40) == 0 {
      case.sketch.links.push(Link(link.to, :extension_of, link.from))
    }
  }

  case.sketch.links.retain(link => link.kind is not :kind_of or rng.below(10) > 0)
  case.options.max_length = 8
  case
}

// No two words can be spelled alike or run long, whoever gets which root. Each root is one letter
// repeated, and each derived meaning has an affix of its own.
pub fn roomy_case(seed: u32) -> Case {
  var rng = random.new(seed), sketch = Sketch { meanings: [Meaning.basic("m0", rng.below(100))] }
  for n in 1..=rng.below(20) {
    (name, older) = ("m{n}", "m{rng.below(n)}")
    sketch.meanings.push(Meaning { name, frequency: rng.below(100), is_basic: rng.below(5) == 0 })
    sketch.affixes.push(Affix.suffix(name, "{Char(u8('A' + n))}".repeat(1 + rng.below(3))))
    sketch.links += match rng.below(6) {
      0 | 1 => [Link(name, :derived(name), older)]
      2 => [Link(name, :extension_of, older)]
      3 => [Link(name, :extension_of, older), Link(name, :confusable_with, older)]
      4 => [Link(name, :extension_of, older), Link(older, :extension_of, name)]
      else => [Link(name, :related_to, older)]
    }
  }

  count = rng.below(sketch.meanings.size + 3)
  sketch.roots = List.filled_by(count, n => "{Char(u8('a' + n))}".repeat(1 + rng.below(6)))
  options = Options {
    max_length: 100,
    remedy: if rng.below(2) == 0 { :shorten } else { :replace },
    common_frequency: if rng.below(2) == 0 { none } else { some(rng.below(100)) },
  }

  Case { sketch, options }
}

// There are too few roots, and a derived word is often spelled like one of them. So a root may come
// free whenever others change hands.
pub fn crowded_case(seed: u32) -> Case {
  var rng = random.new(seed)
  var sketch = Sketch { meanings: [], affixes: [Affix.suffix("A", "a"), Affix.suffix("B", "ka")] }
  count = 6 + rng.below(14)
  basics = 1 + rng.below(4)
  for n in 0..count {
    name = "m{n}"
    sketch.meanings.push(Meaning { name, frequency: rng.below(100), is_basic: n < basics })
    if n < basics { continue }

    older = "m{rng.below(n)}"
    sketch.links += match rng.below(9) {
      0 | 1 => [Link(name, :derived("A"), older)]
      2 => [Link(name, :derived("B"), older)]
      3 => [Link(name, :extension_of, older)]
      4 | 5 => [Link(name, :extension_of, older), Link(name, :confusable_with, older)]
      else => [Link(name, :related_to, older)]
    }
  }

  for _ in 0..basics + 1 + rng.below(count / 2) {
    sketch.roots.push(["k", "t"][rng.below(2)] + "a".repeat(rng.below(7)))
  }

  Case { sketch, options: Options { max_length: 6 + rng.below(3) } }
}
