// Grows dictionaries of 100,000 meanings around kept words, times that, and checks every entry.

import random
import vocabulary { Dictionary, Options, Sketch, grow }
import ../tests/replay { audit }
import ../tests/shapes { Circle, Shape, Shortage }
import ../tests/timing { timed }

const size = 100_000

fn audited(label: Str, sketch: Sketch, options: Options) -> Dictionary {
  dictionary = timed(label, sketch, options)
  audit(sketch, options, dictionary)
  dictionary
}

// Keeps the oldest few of a dictionary's words, and then all of them in another order.
fn keeps_its_words(label: Str, sketch: Sketch, options: Options) -> Bool {
  dictionary = grow(sketch, options)
  var rng = random.new(1), kept = dictionary.words()
  _ = audited(label, Sketch { ..sketch, kept: kept[..1000] }, options)

  rng.shuffle(edit kept)
  again = audited(label, Sketch { ..sketch, kept }, options)
  Set.of(again.words()) == Set.of(kept)
    and again.unreachable.keys() == dictionary.unreachable.keys()
}

fn main() -> u8 {
  for circle in Circle.all {
    dictionary = audited("{circle}", circle.sketch(size), Options {})
    roots = dictionary.entries.count((_, entry) => entry.origin is :root(_))
    if roots > (if circle is :knot { size * 2 / 3 } else { 1 }) { return 1 }
  }

  if not keeps_its_words("tangle", Shape.tangle.sketch(size), Shape.tangle.options()) { return 1 }
  if not keeps_its_words("rivals", Shortage.rivals.sketch(size), Shortage.rivals.options()) {
    return 1
  }

  0
}
