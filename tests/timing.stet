// Times `grow` for the scripts in test/ and slow/.

import vocabulary { Dictionary, Options, Sketch, grow }

pub data TooSlow { label: Text }

// Grows a dictionary and prints how long that took. Fails if it's longer than `allowed`.
pub fn timed(
  label: Str,
  sketch: Sketch,
  options: Options,
  allowed: Duration? = none,
) -> Dictionary {
  start = Clock.monotonic()
  dictionary = grow(sketch, options)
  took = Clock.monotonic() - start
  counts = "{dictionary.entries.size} words, {sketch.kept.size} kept, limit {options.max_length}"
  Console.print("{label}: {counts}, in {took}")
  if allowed is some(most) and took > most { fail TooSlow { label } }
  dictionary
}
