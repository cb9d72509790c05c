// Grows dictionaries of 100,000 meanings from too few roots, times that, and checks every entry.

import vocabulary { grow }
import ../tests/replay { replay }
import ../tests/shapes { Shortage }

fn main() -> u8 {
  for shortage in Shortage.all {
    sketch = shortage.sketch(100_000)
    start = Clock.monotonic()
    dictionary = grow(sketch, shortage.options())
    Console.print("{shortage}: {dictionary.entries.size} words in {Clock.monotonic() - start}")

    // With no root to spare, the last step has nothing to do.
    replay(sketch, shortage.options(), dictionary, Set())
    if dictionary.unreachable.is_empty() { return 1 }
  }

  0
}
