// Bans 100,000 forms in a language of 100,000 meanings, and in a small one. slow/ has more shapes.

import ../tests/many_bans { check_with_bans }
import ../tests/shapes { Shape }

fn main() {
  check_with_bans("tangle", Shape.tangle.sketch(100_000), Shape.tangle.options())

  // A small language gets far more passes than a large one.
  check_with_bans("small", Shape.chain.sketch(1000), Shape.chain.options())
}
