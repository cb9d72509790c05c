// Grows a dictionary over a network of meanings, by compounding, deriving and stretching old words.

pub module

must only panic explicitly
must terminate

import graph
import unicode
import ./demand { is_common }
import ./dictionary
import ./entry
import ./founders { with_founders_in_order }
import ./growth { Growth }
import ./leftovers { Leftovers, changes_only_free_words, is_free }
import ./lexicon { Lexicon }
import ./memory
import ./options
import ./passes { first_pass, is_complete }
import ./record { is_recorded, is_spelled }
import ./roots { sorted_roots }
import ./setting { Setting }
import ./shortage { with_shortage_settled }
import ./sketch
import ./spares { with_spare_roots }
import ./stages { best_growth }
import ./trades { are_founders_in_order }

pub type Sketch = sketch.Sketch
pub type Meaning = sketch.Meaning
pub type Link = sketch.Link
pub type LinkKind = sketch.LinkKind
pub type Affix = sketch.Affix
pub type Side = sketch.Side
pub type Word = sketch.Word
pub type Problem = sketch.Problem

pub type Options = options.Options
pub type Length = options.Length
pub type Remedy = options.Remedy
pub type CompoundOrder = options.CompoundOrder

pub type Dictionary = dictionary.Dictionary
pub type Family = dictionary.Family
pub type Entry = entry.Entry
pub type Origin = entry.Origin
pub type Recipe = entry.Recipe
pub type RootReason = entry.RootReason
pub type Obstacle = entry.Obstacle
pub type LengthChoice = entry.LengthChoice
pub type Unreachable = entry.Unreachable

// Gives each meaning a word, or lists it as unreachable. The same input always gives the same
// dictionary. It fails only if the sketch has a mistake, and not for want of roots.
pub fn grow(sketch: Sketch, options: Options = Options {}) -> Dictionary fails Problem {
  claim terminates

  // The graph package's search for circles isn't proved not to panic, so its parts are let off.
  claim never panics except [
    memory.exceeded,
    graph.Graph.add,
    graph.Graph.end_node,
    graph.components_of,
    graph.Graph.checked,
    graph.Graph.strongly_connected_components,
  ]

  claim succeeds == sketch.is_sound(options)

  // Every meaning gets a word or is listed as unreachable, and never both.
  claim if succeeds {
    every meaning in sketch.meanings {
      result.entries.has(meaning.name) != result.unreachable.has(meaning.name)
    }
  }

  // Nothing is listed but the sketch's meanings.
  claim if succeeds {
    (every name, _ in result.entries { sketch.lists(name) })
      and every name, _ in result.unreachable { sketch.lists(name) }
  }

  // A kept word has just the form that was given, and only those words say that they were kept.
  claim if succeeds {
    every word in sketch.kept {
      result.entries.has(word.meaning)
        and result.entries[word.meaning].form == unicode.nfc(word.form)
    }
  }

  claim if succeeds {
    every name, word in result.entries { word.is_kept == sketch.keeps(name) }
  }

  // A kept word is built from other kept words alone, or else is a root because it was kept.
  claim if succeeds {
    every _, word in result.entries {
      if word.is_kept {
        word.origin is :root(:kept) | :built(_) and every source: Text {
          if word.is_made_from(source) { sketch.keeps(source) }
        }
      }
    }
  }

  // A meaning is listed as not connected just when no chain of links joins it to a basic or a kept
  // one.
  claim if succeeds {
    every meaning in sketch.meanings {
      (result.unreachable.get(meaning.name) == :not_connected) == not sketch.connects(meaning.name)
    }
  }

  // A connected meaning only goes without a word if every root within the limit is banned or is
  // some word's form.
  claim if succeeds and any _, reason in result.unreachable { reason is :out_of_roots(_) } {
    every root in sketch.roots {
      unicode.grapheme_count(unicode.nfc(root)) > options.max_length
        or sketch.bans(unicode.nfc(root))
        or any _, word in result.entries { word.form == unicode.nfc(root) }
    }
  }

  // No meaning is out of roots while a rarer one that isn't basic or kept holds a root that no
  // other word comes from.
  claim if succeeds {
    every needy in sketch.meanings {
      every holder in sketch.meanings {
        if result.unreachable.get(needy.name) is some(:out_of_roots(_))
            and holder.frequency < needy.frequency
            and not holder.is_basic
            and result.entries.get(holder.name) is some(word)
            and word.origin is :root(_)
            and not word.is_kept {
          any _, other in result.entries { other.is_made_from(holder.name) }
        }
      }
    }
  }

  // A meaning that has a word in the first pass only loses it if it isn't basic or kept, and a more
  // frequent one had none.
  claim if succeeds {
    first_pass(Setting.of(sketch, options)).only_gives_way_to_needier(result.entries)
  }

  // Spare roots cost no meaning its word. The baseline is what they're spent on, which comes after
  // the founders' trade if they need one.
  claim if succeeds {
    spec settled = with_shortage_settled(first_pass(Setting.of(sketch, options)))
    spec needs_no_trade = are_founders_in_order(settled)
      or (is_complete(settled) and are_founders_in_order(with_spare_roots(settled)))
    spec baseline = if needs_no_trade { settled } else { with_founders_in_order(settled) }
    every name, _ in baseline.lexicon.entries { result.entries.has(name) }
  }

  // While a meaning is out of roots, none has a root just for being common.
  claim if succeeds and any _, reason in result.unreachable { reason is :out_of_roots(_) } {
    every _, word in result.entries { word.origin is not :root(:common) }
  }

  // The unused roots are just those that aren't banned, and whose form no word has.
  claim if succeeds {
    every root: Text {
      result.unused_roots.has(root)
        == ((any given in sketch.roots { unicode.nfc(given) == root })
          and not sketch.bans(root)
          and every _, word in result.entries { word.form != root })
    }
  }

  // The last step only gives roots to free words, and says why.
  claim if succeeds {
    changes_only_free_words(best_growth(Setting.of(sketch, options)), result.entries)
  }

  // No root is unused that a word which is free to change should have had.
  claim if succeeds {
    spec growth = best_growth(Setting.of(sketch, options))
    every name, word in result.entries {
      if word.origin is :built(_) and not word.is_kept and is_free(growth, result.entries, name) {
        every root in result.unused_roots {
          letters = unicode.grapheme_count(root)
          would_replace = options.remedy is :replace and word.shortened_from is not none
          would_shorten = is_common(growth.setting.network, options, name)
            and letters < unicode.grapheme_count(word.form)
          if 1 <= letters <= options.max_length { not would_replace and not would_shorten }
        }
      }
    }
  }

  // No word derives from itself.
  claim if succeeds { lexicon.sources_come_first(result.entries) }

  // Confusable meanings never share a form.
  claim if succeeds {
    every link in sketch.links {
      if link.kind is :confusable_with
          and result.entries.has(link.from)
          and result.entries.has(link.to) {
        result.entries[link.from].form != result.entries[link.to].form
      }
    }
  }

  // No word has a banned form.
  claim if succeeds {
    every _, word in result.entries {
      every form in sketch.banned { word.form != unicode.nfc_spec(form) }
    }
  }

  // A meaning is only said to be out of roots for a ban that the sketch has.
  claim if succeeds {
    every _, reason in result.unreachable {
      if reason is :out_of_roots(:blocked(:banned(form))) { sketch.bans(form) }
    }
  }

  // No word is over the length limit.
  claim if succeeds {
    every _, word in result.entries { unicode.grapheme_count(word.form) <= options.max_length }
  }

  // A built word is spelled as its origin says, from the words that are in the dictionary.
  claim if succeeds {
    every name, word in result.entries { is_spelled(sketch, options, result.entries, name, word) }
  }

  // Each shortening or replacement is recorded, and a ban that's named is true. It's judged by the
  // older words as they were when the choice was made, which is before the last step.
  claim if succeeds {
    spec coined = best_growth(Setting.of(sketch, options)).lexicon.entries
    every name, word in result.entries { is_recorded(sketch, options, coined, name, word) }
  }

  sketch.check(options)
  setting = Setting.of(sketch, options)
  growth = best_growth(setting)
  words = Leftovers.hand_out(growth).lexicon
  prove identical(words.rules, setting.kept.rules) and words.rules.max_length == options.max_length
  prove every root in sketch.roots {
    form = unicode.nfc(root)
    unicode.grapheme_count(form) > options.max_length
      or sketch.bans(form)
      or words.has_form(form)
      or setting.roots.has(form)
  } by {
    leftovers.kept_words_stay(growth, words.entries)
  }

  prove every _, word in words.entries { unicode.grapheme_count(word.form) <= options.max_length }
  prove every form: Text { words.rules.bans(form) == sketch.bans(form) }
  prove every _, word in words.entries { not sketch.bans(word.form) }
  prove every link in sketch.links {
    if link.kind is :confusable_with {
      link.from != link.to and words.rules.are_rivals(link.from, link.to)
    }
  }

  prove identical(growth.setting.demand.options, options)
  prove every name: Text {
    growth.setting.demand.common.has(name) == is_common(growth.setting.network, options, name)
  }

  proof leftovers.last_step_keeps_truth(growth, words.entries)
  proof leftovers.kept_words_stay(growth, words.entries)
  unused = unused_roots(sketch, words)
  prove every root in unused {
    unicode.grapheme_count(root) > options.max_length or setting.roots.has(root)
  }

  // A common meaning's free word would take any root that's shorter, so none of those is unused.
  prove every name, word in words.entries {
    if word.origin is :built(_) and not word.is_kept and growth.setting.demand.common.has(name) {
      growth.setting.demand.longest_root(name, word) >= unicode.grapheme_count(word.form) - 1
    }
  }

  Dictionary(words.entries, without_words(sketch, growth), unused)
}

fn without_words(sketch: Sketch, growth: Growth) -> Map<Text, Unreachable> {
  proved require growth.has_settled_all()
  claim every name: Text {
    result.has(name) == (sketch.lists(name) and not growth.lexicon.entries.has(name))
  }

  claim every name, reason in result {
    (reason is :out_of_roots(_)) == growth.setting.network.meanings.has(name)
  }

  claim every name, reason in result {
    if reason is :out_of_roots(why) { growth.wanting.get(name) == why }
  }

  var unreachable = Map<Text, Unreachable>()
  for meaning in sketch.meanings {
    if growth.lexicon.entries.has(meaning.name) { continue }
    unreachable[meaning.name] = if growth.setting.network.meanings.has(meaning.name) {
      :out_of_roots(growth.wanting[meaning.name])
    } else {
      :not_connected
    }
  }

  unreachable
}

fn unused_roots(sketch: Sketch, words: Lexicon) -> List<Text> {
  claim every root in result {
    not words.has_form(root)
      and not words.rules.bans(root)
      and any given in sketch.roots { root == unicode.nfc(given) }
  }

  claim every root in sketch.roots {
    form = unicode.nfc(root)
    words.has_form(form) or words.rules.bans(form) or result.has(form)
  }

  sorted_roots(sketch.roots).filter(root => not words.has_form(root) and not words.rules.bans(root))
}
