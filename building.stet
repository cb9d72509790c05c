// Makes a word out of older ones.

import ./entry { Entry, Recipe, RootReason }
import ./lexicon { Lexicon }
import ./spelling

// What came of trying to build a word: one that can be used, or else why a root is called for.
pub type Attempt = built(Entry) | failed(RootReason)

// Chooses the shortest word that the recipes give and the lexicon allows. Ties go to the earlier
// recipe.
pub fn attempt(lexicon: Lexicon, meaning: Str, recipes: [Recipe]) -> Attempt {
  var words = recipes.map(recipe => spell(lexicon, recipe))
  words.sort_by_int(word => spelling.length(word.form))
  for word in words {
    if lexicon.obstacle(meaning, word) is none { return :built(word) }
  }

  obstacles = words.filter_map(word => lexicon.obstacle(meaning, word))
  :failed(if obstacles.first() is some(obstacle) { :blocked(obstacle) } else { :no_sources })
}

fn spell(lexicon: Lexicon, recipe: Recipe) -> Entry {
  (form, gloss) = match recipe {
    :shared(source) => (lexicon.entries[source].form, lexicon.entries[source].gloss)
  }

  Entry { form, gloss, origin: :built(recipe) }
}
