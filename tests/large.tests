// Replays large languages exactly. test/large.stet has larger ones, but can't see the last step.

import vocabulary { Options, Sketch, grow }
import ./replay { replay }
import ./replaying { replayed }
import ./shapes { Circle, Compounds, Shape, Shortage }

test "a language of each shape replays" {
  set_time_limit(120s)
  shape = each(Shape.all)
  expect replayed(shape.sketch(3000), shape.options()) succeeds
}

test "a language of each shape replays when it's short of roots" {
  set_time_limit(120s)
  shortage = each(Shortage.all)
  sketch = shortage.sketch(3000)
  dictionary = grow(sketch, shortage.options())
  expect not dictionary.unreachable.is_empty()
  replay(sketch, shortage.options(), dictionary, Set())
}

test "a language of each shape replays with its older words kept, and with all of them" {
  set_time_limit(120s)
  shape = each(Shape.all)
  words = grow(shape.sketch(3000), shape.options()).words()
  for count in [300, 3000] {
    sketch = Sketch { ..shape.sketch(3000), kept: words[..count].reversed() }
    dictionary = replayed(sketch, shape.options()).dictionary
    expect dictionary.entries.count((_, word) => word.is_kept) == count
  }
}

test "a long circle of kept words replays" {
  set_time_limit(120s)
  sketch = each(Circle.all).sketch(3000)
  expect replay(sketch, Options {}, grow(sketch), Set()) succeeds
}

test "a language replays that's large enough to leave the last step much to do" {
  set_time_limit(300s)
  (shape, size) = each((Shape.layers_with_few_roots, 50_000), (Shape.chain_with_many_roots, 35_000))
  expect replayed(shape.sketch(size), shape.options()).late.size > 100
}

test "compounds of compounds replay under a long limit, and so do their words when they're kept" {
  set_time_limit(120s)
  sketch = Compounds.chain.sketch(150)
  options = Options { max_length: each(25, 60, 101), vowels: each("aeiou", "a", "") }
  dictionary = replayed(sketch, options).dictionary
  expect dictionary.entries.count((_, word) => word.shortened_from is not none) > 50

  kept = Sketch { ..sketch, kept: dictionary.words() }
  replay(kept, options, grow(kept, options), Set())
}
