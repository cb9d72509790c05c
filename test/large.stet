// Grows a dictionary of 100,000 meanings in each shape, times that, and checks every entry.

import vocabulary { Dictionary, Sketch }
import ../tests/replay { audit }
import ../tests/shapes { Shape }
import ../tests/timing { timed }

const size = 100_000

fn spends_its_roots(shape: Shape, sketch: Sketch, dictionary: Dictionary) -> Bool {
  match shape {
    :layers | :tangle | :chain | :hub => true
    // Far more words are too long than there are roots, so the most frequent should get them all.
    :layers_with_few_roots => {
      most_frequent = sketch.meanings[..1000].map(meaning => dictionary.entries[meaning.name])
      dictionary.unused_roots.is_empty()
        and most_frequent.count(word => word.shortened_from is not none) < 10
    }
    // With a root for every meaning, hardly a word should be left shortened.
    :chain_with_many_roots =>
      dictionary.entries.count((_, word) => word.shortened_from is not none) < size / 100
  }
}

fn main() -> u8 {
  for shape in Shape.all {
    sketch = shape.sketch(size)
    dictionary = timed("{shape}", sketch, shape.options())
    audit(sketch, shape.options(), dictionary)
    if dictionary.entries.size != size or not spends_its_roots(shape, sketch, dictionary) {
      return 1
    }
  }

  0
}
