// What a dictionary says about one meaning.

import ./sketch { Affix }

pub data Entry {
  form: Text,
  // What the word literally says, such as "eye-water" or "hunt-AGENT". For a root, that's the
  // meaning that it was coined for.
  gloss: Text,
  origin: Origin,
  // The form that the recipe gave, if that was over the length limit and had to be cut.
  shortened_from: Text? = none,
  // The sketch gave this form, and the rest of the entry was worked out from it.
  is_kept: Bool = false,
}

pub type Origin = root(RootReason) | built(Recipe)

// How a word is made from the words of other meanings, which it names.
pub type Recipe =
  | shared(Text)
  | derived(Text, Affix)
  | compound(Text, Text)  // The modifier and then the head, whichever is written first.

internal spec fn Recipe.is_ready(self, has_word: fn(Str) -> Bool) -> Bool {
  match self {
    :shared(source) | :derived(source, _) => has_word(source)
    :compound(modifier, head) => has_word(modifier) and has_word(head)
  }
}

// Why a meaning called for a root of its own.
pub type RootReason =
  | basic
  | kept  // It was kept, and no recipe gives its form from other kept words.
  | common  // A word could be built for it, but a root was spare and is shorter.
  | no_sources  // Its links offered nothing to build on, or only meanings that had no word yet.
  | blocked(Obstacle)  // A word could be built for it, but not used.

// Why a form can't be given to a meaning.
pub type Obstacle =
  | too_long(Text)         // This form is over the length limit.
  | confusable_with(Text)  // This meaning has the form, and the two are marked as confusable.
  | form_taken(Text)       // By chance, the form is already the word for this other meaning.
  | banned(Text)           // The sketch bans this form.

// The meaning that has the form, if that's what stands in the way.
internal fn Obstacle.owner(self) -> Text? {
  match self {
    :confusable_with(meaning) | :form_taken(meaning) => meaning
    :too_long(_) | :banned(_) => none
  }
}

// Why a meaning has no word.
pub type Unreachable =
  | not_connected             // No chain of links joins it to a basic or a kept meaning.
  | out_of_roots(RootReason)  // It called for a root, and none was left.

pub fn Entry.root(meaning: Str, form: Str, take reason: RootReason) -> Entry {
  Entry { form, gloss: meaning, origin: :root(reason) }
}

// Why a root that could be spared takes the place of this built word.
internal fn Entry.reason_for_spare_root(self) -> RootReason {
  @shortened_from.map(full => RootReason.blocked(:too_long(full))) else :common
}

// What was done about a word that was over the length limit. Each case holds that word.
pub type LengthChoice = shortened(Text) | replaced(Text)

// Returns none if the limit forced no choice for this meaning.
pub fn Entry.length_choice(self) -> LengthChoice? {
  if @origin is :root(:blocked(:too_long(full))) { return :replaced(full) }
  :shortened(try @shortened_from)
}

// The meanings whose words this one was made from.
pub fn Entry.sources(self) -> List<Text> {
  match @origin {
    :root(_) => []
    :built(:shared(source)) | :built(:derived(source, _)) => [source]
    :built(:compound(modifier, head)) => [modifier, head]
  }
}

internal spec fn Entry.is_made_from(self, meaning: Str) -> Bool {
  match @origin {
    :root(_) => false
    :built(:shared(source) | :derived(source, _)) => source == meaning
    :built(:compound(modifier, head)) => modifier == meaning or head == meaning
  }
}

// Whether this is a root that took the place of that built word, and says why.
internal spec fn Entry.replaces(self, word: Entry) -> Bool {
  if @is_kept or word.is_kept { return false }
  word.origin is :built(_) and @shortened_from is none and match word.shortened_from {
    some(full) => @origin is :root(:blocked(:too_long(named))) and named == full
    none => @origin is :root(:common)
  }
}

// Says in a few words how the word came about.
pub fn Entry.history(self) -> Text {
  var how: Text = match @origin {
    :root(reason) => "root ({reason})"
    :built(:shared(source)) => "shared with {source}"
    :built(:derived(base, _)) => "derived from {base}"
    :built(:compound(modifier, head)) => "compound of {modifier} and {head}"
  }

  if @shortened_from is some(full) { how += ", shortened from {full}" }
  if @is_kept and @origin is :built(_) { how += " (kept)" }
  how
}

pub RootReason is Shown {
  fn text(self) -> Text {
    match self {
      :basic => "basic"
      :kept => "kept"
      :common => "common"
      :no_sources => "nothing to build on"
      :blocked(:too_long(form)) => "{form} is too long"
      :blocked(:confusable_with(rival)) => "kept apart from {rival}"
      :blocked(:form_taken(owner)) => "would sound like {owner}"
      :blocked(:banned(form)) => "{form} is banned"
    }
  }
}

pub Unreachable is Shown {
  fn text(self) -> Text {
    match self {
      :not_connected => "not linked to a basic meaning"
      :out_of_roots(reason) => "no root left ({reason})"
    }
  }
}
