// Bans 100,000 forms in a language of 100,000 meanings, in every shape. The gate doesn't run this.

import ../tests/many_bans { check_with_bans }
import ../tests/shapes { Shape, Shortage }

fn main() {
  for shape in Shape.all {
    check_with_bans("{shape}", shape.sketch(100_000), shape.options())
  }

  for shortage in Shortage.all {
    check_with_bans("{shortage}, short of roots", shortage.sketch(100_000), shortage.options())
  }
}
