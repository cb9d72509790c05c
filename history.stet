// Gives the kept words their entries.

import ./entry { Entry }
import ./lexicon { Lexicon, Rules }
import ./options { Options }
import ./sketch { Sketch }
import ./spelling

// The words that every pass begins with.
pub fn kept_lexicon(sketch: Sketch, options: Options) -> Lexicon {
  var lexicon = Lexicon(Rules(sketch.links, options.max_length))
  for word in sketch.kept {
    root = Entry.root(word.meaning, spelling.normal(word.form), :kept)
    lexicon.add(word.meaning, Entry { ..root, is_kept: true })
  }

  lexicon
}
