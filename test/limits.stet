// Grows compounds of compounds under a length limit in the hundreds, and times that.

import vocabulary { Dictionary, Length, Options, Sketch }
import ../tests/shapes { Compounds, Shape }
import ../tests/timing { timed }

// The time allowed is over ten times what's needed, and too little if a word costs the square of
// its length.
fn in_time(label: Str, sketch: Sketch, options: Options) -> Dictionary {
  timed(label, sketch, options, allowed: if sketch.meanings.size < 10_000 { 15s } else { 90s })
}

// tests/replay.stet spells out every clipping, so it's too slow to check these.
fn checksum(dictionary: Dictionary) -> u64 {
  var sum: u64 = 0
  for meaning, entry in dictionary.entries {
    for byte in "{meaning}{entry.form}{entry.gloss}{entry.history()}".bytes {
      sum = sum *% 1_000_003 +% u64(byte)
    }
  }

  sum
}

// Long words are clipped when they're built, and again when they're kept. If the stems are kept in
// another order, no clipping is the word, and all have to be ruled out.
fn time_clipping(label: Str, sketch: Sketch, options: Options) {
  kept = Sketch { ..sketch, kept: in_time(label, sketch, options).words() }
  _ = in_time(label, kept, options)
  _ = in_time("{label}, as roots", kept, Options { ..options, compound_order: :head_first })
}

fn main() -> u8 {
  for shape in Shape.all {
    time_clipping("{shape}", shape.sketch(2000), Options { ..shape.options(), max_length: 1000 })
  }

  // The vowels are letters, or signs, or there are none.
  for (vowel, vowels) in [("a", "aeiou"), ("\u{93e}", "\u{93e}"), ("a", "")] {
    var sketch = Compounds.chain.sketch(2000)
    for edit root in sketch.roots { root = root.replace("a", vowel) }
    for max_length in [30, 300, 1000] {
      time_clipping("chain with vowels \"{vowels}\"", sketch, Options {
        max_length: Length(max_length),
        vowels,
      })
    }
  }

  options = Options { max_length: 999 }
  chain = in_time("chain", Compounds.chain.sketch(10_000), options)
  layers = in_time("layers", Compounds.layers.sketch(100_000), options)
  if checksum(chain) != 8_434_200_081_456_267_616 { return 1 }
  if checksum(layers) != 12_255_527_019_505_773_281 { return 1 }

  0
}
