// Makes a word out of older ones.

import ./clipping { Clipping }
import ./entry { Entry, Obstacle, Recipe, RootReason }
import ./lexicon { Lexicon }
import ./options { CompoundOrder, Options }
import ./record { fits, full_form, normalized }
import ./spelling { Part }

// What came of trying to build a word: one that can be used, or else why a root is called for.
pub type Attempt = built(Entry) | failed(RootReason)

// Chooses the shortest word that the recipes give and the lexicon allows, with ties going to the
// earlier recipe. Only if there's none does it shorten one that's too long. The meanings whose
// forms stood in the way are added to `passed_over`.
pub fn attempt(
  lexicon: Lexicon,
  meaning: Str,
  recipes: [Recipe],
  options: Options,
  edit passed_over: List<Text>,
) -> Attempt {
  proved require lexicon.rules.max_length == options.max_length,
    every recipe in recipes { recipe.is_ready(source => lexicon.entries.has(source)) }
  claim if result is :built(word) {
    lexicon.permits(meaning, word.form)
      and word.origin is :built(recipe)
      and recipes.has(recipe)
      and (word.shortened_from else word.form)
        == full_form(lexicon.entries, recipe, options.compound_order)
  }

  claim if result is :built(word) { not word.is_kept }
  claim if result is :built(word) and word.shortened_from is some(full) { not fits(full, options) }
  claim if result is :failed(reason) { explains(lexicon, recipes, options, reason) }
  claim every owner in passed_over { (old passed_over).has(owner) or lexicon.entries.has(owner) }

  drafts = drafts_of(lexicon, recipes, options.compound_order)
  var obstacles = List<Obstacle>()
  for done, candidate in drafts {
    invariant obstacles.size == done
    invariant every at in 0..done { lexicon.obstacle(meaning, drafts[at].word) == obstacles[at] }

    obstacle = lexicon.obstacle(meaning, candidate.word) else return :built(candidate.word)
    if obstacle.owner() is some(owner) { passed_over.push(owner) }
    obstacles.push(obstacle)
  }

  for at, candidate in drafts {
    if obstacles[at] is not :too_long(_) { continue }
    word = shorten(lexicon, meaning, candidate, options.vowels, edit passed_over) else continue
    return :built(word)
  }

  :failed(reason_among(obstacles))
}

// Why a meaning has a root and none of the words that its recipes give. A form that's free in the
// lexicon so far may be taken in the `finished` one.
pub fn why_not(
  lexicon: Lexicon,
  finished: Lexicon,
  meaning: Str,
  recipes: [Recipe],
  options: Options,
) -> RootReason {
  proved require lexicon.rules.max_length == options.max_length,
    identical(finished.rules, lexicon.rules),
    every recipe in recipes { recipe.is_ready(source => lexicon.entries.has(source)) }
  claim explains(lexicon, recipes, options, result)

  obstacles = drafts_of(lexicon, recipes, options.compound_order).filter_map(candidate => {
    lexicon.obstacle(meaning, candidate.word) else finished.obstacle(meaning, candidate.word)
  })

  reason_among(obstacles)
}

// The words of these recipes that have this form, whole or clipped, in the order that `attempt`
// prefers them.
pub fn words_with_form(
  lexicon: Lexicon,
  form: Str,
  recipes: [Recipe],
  options: Options,
) -> List<Entry> {
  proved require every recipe in recipes { recipe.is_ready(source => lexicon.entries.has(source)) }
  claim every word in result {
    word.form == form
      and word.origin is :built(recipe)
      and recipes.has(recipe)
      and (word.shortened_from else word.form)
        == full_form(lexicon.entries, recipe, options.compound_order)
      and if word.shortened_from is some(full) { not fits(full, options) }
  }

  var words = List<Entry>()
  for candidate in drafts_of(lexicon, recipes, options.compound_order) {
    full = candidate.word
    if full.form == form {
      words.push(full)
    } else if spelling.length(full.form) > options.max_length
        and Clipping(candidate.parts, options.vowels).passes_through(form) {
      words.push(Entry { ..full, form, shortened_from: full.form })
    }
  }

  words
}

// A reason for a root names a word that's over the limit just when the recipes give one. A form
// that it calls banned is, and the recipes give it.
pub spec fn explains(
  lexicon: Lexicon,
  recipes: [Recipe],
  options: Options,
  reason: RootReason,
) -> Bool {
  match reason {
    :basic | :kept | :common => false
    :blocked(:too_long(full)) => not fits(full, options) and any recipe in recipes {
      full == full_form(lexicon.entries, recipe, options.compound_order)
    }
    :blocked(_) | :no_sources => (every recipe in recipes {
      every form: Text {
        if form == full_form(lexicon.entries, recipe, options.compound_order) {
          fits(form, options)
        }
      }
    })
      and if reason is :blocked(:banned(form)) {
        lexicon.rules.bans(form) and any recipe in recipes {
          form == full_form(lexicon.entries, recipe, options.compound_order)
        }
      }
  }
}

// The length limit is named ahead of other obstacles, since that choice has to be recorded.
fn reason_among(obstacles: [Obstacle]) -> RootReason {
  obstacle = obstacles.min_by(obstacle => obstacle is not :too_long(_))
  if obstacle is some(found) { :blocked(found) } else { :no_sources }
}

// A word in full, and its parts in the order that they're written.
data Draft { word: Entry, parts: List<Part> }

// The recipes' words in the order that they're preferred: the shortest, and then the earliest.
fn drafts_of(lexicon: Lexicon, recipes: [Recipe], order: CompoundOrder) -> List<Draft> {
  proved require every recipe in recipes { recipe.is_ready(source => lexicon.entries.has(source)) }

  var drafts = recipes.map(recipe => draft(lexicon, recipe, order))
  drafts.sort_by_int(candidate => spelling.length(candidate.word.form))
  drafts
}

fn draft(lexicon: Lexicon, recipe: Recipe, order: CompoundOrder) -> Draft {
  proved require recipe.is_ready(source => lexicon.entries.has(source))
  claim result.word.origin == :built(recipe) and result.word.shortened_from is none
  claim not result.word.is_kept
  claim result.word.form == full_form(lexicon.entries, recipe, order)

  parts = parts_of(lexicon, recipe, order)
  gloss = parts.map(part => part.gloss).join("-")
  Draft { word: Entry { form: spell(parts), gloss, origin: :built(recipe) }, parts }
}

fn spell(parts: [Part]) -> Text {
  claim if parts.size == 1 { result == normalized(parts[0].form) }
  claim if parts.size == 2 {
    result == normalized(parts[0].form.bytes + parts[1].form.bytes)
  }

  spelling.join(parts.map(part => part.form))
}

// Clips the longest stem, again and again, until the lexicon allows the word.
fn shorten(
  lexicon: Lexicon,
  meaning: Str,
  full: Draft,
  vowels: Str,
  edit passed_over: List<Text>,
) -> Entry? {
  claim if result is some(word) {
    lexicon.permits(meaning, word.form)
      and word.origin == full.word.origin
      and word.shortened_from == full.word.form
      and word.is_kept == full.word.is_kept
  }

  claim every owner in passed_over { (old passed_over).has(owner) or lexicon.entries.has(owner) }

  var clipping = Clipping(full.parts, vowels)
  while clipping.next_within(lexicon.rules.max_length) is some(form) {
    decreases clipping.stem_letters()

    word = Entry { ..full.word, form, shortened_from: full.word.form }
    obstacle = lexicon.obstacle(meaning, word) else return word
    if obstacle.owner() is some(owner) { passed_over.push(owner) }
  }

  none
}

fn parts_of(lexicon: Lexicon, recipe: Recipe, order: CompoundOrder) -> List<Part> {
  proved require recipe.is_ready(source => lexicon.entries.has(source))

  match recipe {
    :shared(source) => {
      word = lexicon.entries[source]
      [Part { form: word.form, gloss: word.gloss }]
    }
    :derived(base, affix) => {
      added = Part { form: affix.form, gloss: affix.role, is_affix: true }
      match affix.side {
        :prefix => [added, stem(lexicon, base)]
        :suffix => [stem(lexicon, base), added]
      }
    }
    :compound(modifier, head) => match order {
      :head_last => [stem(lexicon, modifier), stem(lexicon, head)]
      :head_first => [stem(lexicon, head), stem(lexicon, modifier)]
    }
  }
}

// A stem is glossed by what it first meant, so "language" shows as "tongue" if it has that word.
fn stem(lexicon: Lexicon, meaning: Str) -> Part {
  proved require lexicon.entries.has(meaning)
  claim result.form == lexicon.entries[meaning].form

  form = lexicon.entries[meaning].form
  Part { form, gloss: lexicon.first_meaning(form) else never }
}
