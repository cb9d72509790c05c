// Works out how the kept words came about, as far as their forms tell.

import ./building
import ./entry { Entry }
import ./lexicon { Lexicon, Rules }
import ./lineage { KeptWord, coining_order }
import ./network { Network }
import ./options { Options }
import ./sketch { Sketch }
import ./spelling

// The words that every pass begins with. Each is built from those before it, or else is a root.
pub fn kept_lexicon(sketch: Sketch, network: Network, options: Options) -> Lexicon {
  // Which recipes give a word's form doesn't depend on how their own words came about.
  var as_roots = Lexicon(Rules([], options.max_length))
  for word in sketch.kept {
    as_roots.add(word.meaning, Entry.root(word.meaning, spelling.normal(word.form), :kept))
  }

  var words = Map<Text, KeptWord>()
  for name, _ in network.meanings {
    position = as_roots.entries.position(name) else continue
    form = as_roots.entries[name].form
    histories = histories_of(name, form, as_roots, network, options)
    words[name] = KeptWord { form, position, histories }
  }

  var lexicon = Lexicon(Rules(sketch.links, options.max_length))
  for name in coining_order(words) {
    root = as_roots.entries[name]
    word = histories_of(name, root.form, lexicon, network, options).first() else root
    lexicon.add(name, Entry { ..word, is_kept: true })
  }

  lexicon
}

// Each way that a meaning's links give it this form from the words in a lexicon, best first.
fn histories_of(
  meaning: Str,
  form: Str,
  lexicon: Lexicon,
  network: Network,
  options: Options,
) -> List<Entry> {
  sources = network.sources.get(meaning) else return []
  building.words_with_form(
    lexicon,
    form,
    sources.recipes(name => lexicon.entries.has(name)),
    options,
  )
}
