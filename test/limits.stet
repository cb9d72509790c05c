// Grows compounds of compounds under a length limit in the hundreds, and times that.

import vocabulary { Dictionary, Options, Sketch, grow }
import ../tests/shapes { Compounds }

data TooSlow { label: Text }

// These take a few seconds. They'd take minutes if a word cost the square of its length.
fn timed(label: Str, sketch: Sketch, options: Options) -> Dictionary {
  start = Clock.monotonic()
  dictionary = grow(sketch, options)
  took = Clock.monotonic() - start
  Console.print("{label}, limit {options.max_length}: {dictionary.entries.size} words in {took}")
  if took > 60s { fail TooSlow { label } }
  dictionary
}

// tests/replay.stet spells out every clipping, so it's too slow to check these.
fn checksum(dictionary: Dictionary) -> u64 {
  var sum: u64 = 0
  for meaning, entry in dictionary.entries {
    for byte in "{meaning}{entry.form}{entry.gloss}{entry.history()}".bytes {
      sum = sum *% 1_000_003 +% u64(byte)
    }
  }

  sum
}

fn main() -> u8 {
  options = Options { max_length: 999 }
  chain = timed("chain", Compounds.chain.sketch(10_000), options)
  layers = timed("layers", Compounds.layers.sketch(100_000), options)
  if checksum(chain) != 8_434_200_081_456_267_616 { return 1 }
  if checksum(layers) != 12_255_527_019_505_773_281 { return 1 }

  0
}
