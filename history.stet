// Works out how the kept words came about, as far as their forms tell.

import ./building
import ./entry { Entry }
import ./lexicon { Lexicon, Rules }
import ./lineage { KeptWord, coining_order }
import ./network { Network }
import ./options { Options }
import ./record { adding_keeps_truth, fits, is_accurate }
import ./sketch { Sketch }
import ./spelling

// It has the form that the sketch gives, and says truly how that came about.
pub spec fn is_kept_entry(
  sketch: Sketch,
  options: Options,
  entries: Map<Text, Entry>,
  name: Str,
  entry: Entry,
) -> Bool {
  entry.is_kept
    and sketch.keeps_as(name, entry.form)
    and entry.origin is :root(:kept) | :built(_)
    and is_accurate(sketch, options, entries, name, entry)
}

// The words that every pass begins with. Each is built from those before it, or else is a root.
pub fn kept_lexicon(sketch: Sketch, network: Network, options: Options) -> Lexicon {
  proved require sketch.is_sound(options),
    identical(network.sketch, sketch),
    every word in sketch.kept { network.meanings.has(word.meaning) }
  claim result.rules.max_length == options.max_length
  claim every form: Text { result.rules.bans(form) == sketch.bans(form) }
  claim every link in sketch.links {
    if link.kind is :confusable_with { result.rules.are_rivals(link.from, link.to) }
  }

  claim every name: Text { result.entries.has(name) == sketch.keeps(name) }
  claim every word in sketch.kept {
    result.entries.has(word.meaning)
      and result.entries[word.meaning].form == spelling.normal(word.form)
  }

  claim every name, entry in result.entries {
    is_kept_entry(sketch, options, result.entries, name, entry)
  }

  words = kept_words(sketch, network, options)
  var lexicon = Lexicon(Rules(sketch.links, options.max_length, sketch.banned_forms()))
  spec rules = lexicon.rules
  order = coining_order(words)
  for name in order {
    invariant identical(lexicon.rules, rules)
    invariant every other: Text {
      lexicon.entries.has(other) == (words.has(other) and not _rest.has(other))
    }

    invariant every other, entry in lexicon.entries {
      is_kept_entry(sketch, options, lexicon.entries, other, entry)
    }

    form = words[name].form
    word =
      histories_of(name, form, lexicon, network, options).first() else Entry.root(name, form, :kept)
    spec before = lexicon.entries
    lexicon.add(name, Entry { ..word, is_kept: true })
    proof adding_keeps_truth(sketch, options, before, lexicon.entries, name)
  }

  lexicon
}

// The kept words, most frequent first.
fn kept_words(sketch: Sketch, network: Network, options: Options) -> Map<Text, KeptWord> {
  proved require sketch.can_keep_each_word(options),
    every word in sketch.kept { network.meanings.has(word.meaning) }
  claim every word in sketch.kept { result.has(word.meaning) }
  claim every name, word in result { sketch.keeps_as(name, word.form) }

  // Which recipes give a word's form doesn't depend on how their own words came about.
  var as_roots = Lexicon(Rules([], options.max_length, Set()))
  for at, word in sketch.kept {
    invariant every name: Text {
      as_roots.entries.has(name) == any i in 0..at { sketch.kept[i].meaning == name }
    }

    invariant every name, root in as_roots.entries { sketch.keeps_as(name, root.form) }

    as_roots.add(word.meaning, Entry.root(word.meaning, spelling.normal(word.form), :kept))
  }

  var words = Map<Text, KeptWord>()
  for name, _ in network.meanings {
    invariant every other, _ in as_roots.entries { words.has(other) or _rest.has(other) }

    position = as_roots.entries.position(name) else continue
    form = as_roots.entries[name].form
    histories = histories_of(name, form, as_roots, network, options)
    words[name] = KeptWord { form, position, histories }
  }

  words
}

// Each way that a meaning's links give it this form from the words in a lexicon, best first.
fn histories_of(
  meaning: Str,
  form: Str,
  lexicon: Lexicon,
  network: Network,
  options: Options,
) -> List<Entry> {
  proved require network.meanings.has(meaning)
  claim every word in result {
    word.form == form and word.origin is :built(_) and lexicon.has_sources(word)
  }

  claim every word in result {
    if not lexicon.entries.has(meaning) and fits(form, options) {
      is_accurate(network.sketch, options, lexicon.entries, meaning, word)
    }
  }

  sources = network.sources.get(meaning) else return []
  building.words_with_form(
    lexicon,
    form,
    sources.recipes(name => lexicon.entries.has(name)),
    options,
  )
}
