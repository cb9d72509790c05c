// The lists of kept words that are refused.

import random
import vocabulary { Link, LinkKind, Meaning, Options, Sketch, Word, grow }
import ./languages { readme_case }
import ./samples { refusal }

fn refusal_to_keep(kept: [Word]) -> Text? {
  case = readme_case().keeping(kept)
  refusal(case.sketch, case.options)
}

test "a kept meaning has to be in the sketch, and be kept once" {
  expect refusal_to_keep([Word("wine", "vi")]) == "\"wine\" is kept, but isn't among the meanings"
  expect refusal_to_keep([Word("water", "wa"), Word("water", each("wa", "akwa"))])
    == "the meaning \"water\" is kept twice"
}

test "a kept form can't be empty, blank at either end or over the limit" {
  (form, fault) = each(
    ("", "is empty"),
    ("wa ", "ends with a space or an invisible letter"),
    ("\u{200b}wa", "begins with a space or an invisible letter"),
    (" ", "begins with a space or an invisible letter"),
    ("tokorono", "is over the length limit"),
    ("tokoron", "is over the length limit"),
  )

  expect refusal_to_keep([Word("water", form)]) == "the kept form of \"water\" {fault}"
}

test "a kept form may just fit, or have a space inside" {
  expect refusal_to_keep([Word("water", each("tokoro", "wa ta", "e\u{301}".repeat(6)))]) is none
}

test "confusable meanings can't be kept with one form" {
  expect refusal_to_keep([
    Word("tongue", "lisa"),
    Word("language", "lisa"),
    Word("dialect", "lisa"),
  ]) == "\"dialect\" and \"language\" are kept with one form, but are confusable"
}

test "unrelated meanings can't be kept with one form, however it's encoded" {
  expect refusal_to_keep([Word("water", "\u{e9}"), Word("eye", "e\u{301}")])
    == "\"water\" and \"eye\" are kept with one form, but extension links among the meanings that "
      + "are kept with it don't lead from both to one meaning"
}

test "links through a meaning that isn't kept with the form don't count" {
  var kept: List<Word> = [Word("tongue", "lisa"), Word("dialect", "lisa")]
  if each(false, true) { kept.push(Word("language", "mira")) }
  expect readme_case().keeping(kept).grown() fails :kept_alike_but_unrelated("tongue", "dialect")
}

// A few meanings with tangled links, most of them kept with one of two forms.
fn tangle(seed: Int) -> Sketch {
  var rng = random.new(u32(seed))
  count = 2 + rng.below(6)
  var sketch = Sketch { meanings: List.filled_by(count, n => Meaning("m{n}", 1)) }
  for _ in 0..rng.below(4 * count) {
    from = rng.below(count)
    kind: LinkKind = if rng.below(8) == 0 { :kind_of } else { :extension_of }
    sketch.links.push(Link("m{from}", kind, "m{(from + 1 + rng.below(count - 1)) % count}"))
  }

  for n in 0..count {
    if rng.below(8) > 0 {
      sketch.kept.push(Word("m{n}", ["ka", "ka", "ka", "ti"][rng.below(4)]))
    }
  }

  sketch
}

// The meanings that extension links lead to, among those that are kept with this word's form.
fn ends(sketch: Sketch, word: Word) -> Set<Text> {
  var found = Set.of([word.meaning])
  for _ in sketch.kept {
    for link in sketch.links.filter(link => link.kind is :extension_of) {
      if found.has(link.from) and sketch.kept.has(Word(link.to, word.form)) { found.add(link.to) }
    }
  }

  found
}

fn are_strangers(sketch: Sketch, a: Word, b: Word) -> Bool {
  a.form == b.form and not ends(sketch, a).has_any(ends(sketch, b))
}

test "one form is refused just when two of its meanings lead to none in common, and it names them" {
  var refused = 0
  for sketch in List.filled_by(3000, seed => tangle(seed)) {
    words = Map.of(sketch.kept, word => (word.meaning, word))
    _ = grow(sketch, Options {}) catch problem {
      expect problem is :kept_alike_but_unrelated(a, b)
        and are_strangers(sketch, words[a], words[b])
      refused += 1
      continue
    }

    expect not sketch.kept.any(a => sketch.kept.any(b => are_strangers(sketch, a, b)))
  }

  expect 500 < refused < 2500
}
