// Grows a language and replays it exactly, which takes a look at the stages of `grow`.

import vocabulary { Dictionary, Options, Sketch, grow }
import ./replay { replay }
import ../probes { late_meanings }

// The `late` meanings got their roots in the last step.
pub data Replayed { dictionary: Dictionary, late: Set<Text> }

pub fn replayed(sketch: Sketch, options: Options) -> Replayed {
  dictionary = grow(sketch, options)
  late = late_meanings(sketch, options, dictionary.entries)
  replay(sketch, options, dictionary, late)
  Replayed { dictionary, late }
}
