// Makes a word out of older ones.

import ./entry { Entry, Recipe, RootReason }
import ./lexicon { Lexicon }
import ./options { CompoundOrder, Options }
import ./spelling

// What came of trying to build a word: one that can be used, or else why a root is called for.
pub type Attempt = built(Entry) | failed(RootReason)

// Chooses the shortest word that the recipes give and the lexicon allows. Ties go to the earlier
// recipe.
pub fn attempt(lexicon: Lexicon, meaning: Str, recipes: [Recipe], options: Options) -> Attempt {
  var words = recipes.map(recipe => spell(lexicon, recipe, options.compound_order))
  words.sort_by_int(word => spelling.length(word.form))
  for word in words {
    if lexicon.obstacle(meaning, word) is none { return :built(word) }
  }

  obstacles = words.filter_map(word => lexicon.obstacle(meaning, word))
  :failed(if obstacles.first() is some(obstacle) { :blocked(obstacle) } else { :no_sources })
}

fn spell(lexicon: Lexicon, recipe: Recipe, order: CompoundOrder) -> Entry {
  parts = parts_of(lexicon, recipe, order)
  form = spelling.join(parts.map(part => part.form))
  Entry { form, gloss: parts.map(part => part.gloss).join("-"), origin: :built(recipe) }
}

data Part { form: Text, gloss: Text }

// A word's parts, in the order that they're written.
fn parts_of(lexicon: Lexicon, recipe: Recipe, order: CompoundOrder) -> List<Part> {
  match recipe {
    :shared(source) => {
      word = lexicon.entries[source]
      [Part { form: word.form, gloss: word.gloss }]
    }
    :derived(base, affix) => {
      added = Part { form: affix.form, gloss: affix.role }
      match affix.side {
        :prefix => [added, stem(lexicon, base)]
        :suffix => [stem(lexicon, base), added]
      }
    }
    :compound(modifier, head) => match order {
      :head_last => [stem(lexicon, modifier), stem(lexicon, head)]
      :head_first => [stem(lexicon, head), stem(lexicon, modifier)]
    }
  }
}

// A stem is glossed by what it first meant, so "language" shows as "tongue" if it has that word.
fn stem(lexicon: Lexicon, meaning: Str) -> Part {
  form = lexicon.entries[meaning].form
  Part { form, gloss: lexicon.first_meaning(form) else panic("every form has a first meaning") }
}
