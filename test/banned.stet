// Grows dictionaries with 100,000 banned forms, times that, and checks every entry.

import vocabulary { Dictionary, Options, Sketch, grow }
import ../tests/replay { audit }
import ../tests/shapes { Shape, Shortage }

const size = 100_000

// Every form that was built and one root in ten, and then other forms to make up the number.
fn bans_for(dictionary: Dictionary) -> List<Text> {
  var banned = Set<Text>()
  for at, entry in dictionary.entries.values() {
    is_banned = match entry.origin {
      :root(_) => at % 10 == 0
      :built(recipe) => recipe is not :shared(_)
    }

    if is_banned { banned.add(entry.form) }
  }

  banned.keys() + List.filled_by(size - banned.size, n => "e\u{301}{n}")
}

fn check(label: Str, plain: Sketch, options: Options) {
  sketch = Sketch { ..plain, banned: bans_for(grow(plain, options)) }
  start = Clock.monotonic()
  dictionary = grow(sketch, options)
  Console.print("{label}: {dictionary.entries.size} words in {Clock.monotonic() - start}")
  audit(sketch, options, dictionary)
}

fn main() {
  for shape in [Shape.tangle, Shape.chain_with_many_roots] {
    check("{shape}", shape.sketch(size), shape.options())
  }

  check("short of roots", Shortage.layers.sketch(size), Shortage.layers.options())

  // A small language gets far more passes than a large one.
  check("small", Shape.chain.sketch(1000), Shape.chain.options())
}
