// Grows dictionaries of 100,000 meanings from too few roots, times that, and checks every entry.

import ../tests/replay { replay }
import ../tests/shapes { Shortage }
import ../tests/timing { timed }

fn main() -> u8 {
  for shortage in Shortage.all {
    sketch = shortage.sketch(100_000)
    dictionary = timed("{shortage}", sketch, shortage.options())

    // With no root to spare, the last step has nothing to do.
    replay(sketch, shortage.options(), dictionary, Set())
    if dictionary.unreachable.is_empty() { return 1 }
  }

  0
}
