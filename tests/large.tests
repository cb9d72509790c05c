// Replays large languages exactly. test/large.stet has larger ones, but can't see the last step.

import vocabulary { grow }
import ./replay { replay }
import ./shapes { Shape, Shortage }
import ../stages { late_meanings }

// Returns how many roots the last step gave out.
fn replayed(shape: Shape, size: Size) -> Int {
  sketch = shape.sketch(size)
  dictionary = grow(sketch, shape.options())
  late = late_meanings(sketch, shape.options(), dictionary.entries)
  replay(sketch, shape.options(), dictionary, late)
  late.size
}

test "a language of each shape replays" {
  set_time_limit(120s)
  expect replayed(each(Shape.all), 3000) succeeds
}

test "a language of each shape replays when it's short of roots" {
  set_time_limit(120s)
  shortage = each(Shortage.all)
  sketch = shortage.sketch(3000)
  dictionary = grow(sketch, shortage.options())
  expect not dictionary.unreachable.is_empty()
  replay(sketch, shortage.options(), dictionary, Set())
}

test "a language replays that's large enough to leave the last step much to do" {
  set_time_limit(300s)
  (shape, size) = each((Shape.layers_with_few_roots, 50_000), (Shape.chain_with_many_roots, 35_000))
  expect replayed(shape, size) > 100
}
