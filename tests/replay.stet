// Works out each entry of a dictionary again from those before it, as README.md and NOTES.md say.
// It calls none of the package's helpers, and is quick enough for 100,000 meanings.

import graph
import unicode
import vocabulary {
  Dictionary, Entry, Link, Meaning, Obstacle, Options, Recipe, RootReason, Sketch,
}

pub data Fault { meaning: Text, broken_rule: Text }

// Fails at the first thing that's wrong with what `grow` returned. The `late` meanings got their
// roots in the last step, so the entries after them were chosen beside the words that they gave up.
pub fn replay(sketch: Sketch, options: Options, dictionary: Dictionary, late: Set<Text>) {
  var model = Model.of(sketch, options, dictionary)
  for meaning, entry in dictionary.entries { model.follow(meaning, entry, late.has(meaning)) }
  model.check_coverage(dictionary)
  model.check_founders(dictionary)
  model.check_last_step(dictionary, late)
  model.check_spare_roots(dictionary, late)
}

// Checks what can be told without knowing which roots came in the last step. Those can only be
// spare roots that no word is made from, so every built word still has to come out exactly.
pub fn audit(sketch: Sketch, options: Options, dictionary: Dictionary) {
  var model = Model.of(sketch, options, dictionary)
  stems = Set.of(dictionary.entries.values().flat_map(entry => sources(entry)))
  for meaning, entry in dictionary.entries {
    if entry.is_kept {
      model.follow(meaning, entry, is_late: false)
    } else if entry.origin is :root(:common | :blocked(:too_long(_))) {
      model.check_root(meaning, entry, is_late: false)
      if not stems.has(meaning) { model.doubtful.add(meaning) }
      model.remember(meaning, entry)
    } else if entry.origin is :root(_) and model.has_doubtful_source(meaning) {
      model.check_root(meaning, entry, is_late: false)
      model.remember(meaning, entry)
    } else {
      model.follow(meaning, entry, is_late: false)
    }
  }

  model.check_coverage(dictionary)
  model.check_founders(dictionary)
}

type Model {
  sketch: read Sketch,
  options: read Options,
  meanings: Map<Text, Meaning>,
  links: Map<Text, List<Link>>,
  rivals: Map<Text, List<Text>>,
  roots: Set<Text>,
  banned: Set<Text>,
  kept: Map<Text, Text>,
  reached: Set<Text>,
  common: Set<Text>,
  // If roots ran short, the meanings that have each root's form in the end, oldest first. A root
  // that changed hands stood in the way of words that are older than its new holder's.
  heirs: Map<Text, List<Text>>,
  // The words so far, as they were before the last step, and the first meaning of each form.
  words: Map<Text, Entry> = Map(),
  owners: Map<Text, Text> = Map(),
  // The meanings that have a root although they could have been built.
  spared: Set<Text> = Set(),
  // The words that weren't free to change before the last step, and those that still aren't.
  held_before: Set<Text> = Set(),
  held: Set<Text> = Set(),
  // The words that may have had another form when later ones were chosen. Nothing is built on them.
  doubtful: Set<Text> = Set(),
}

data Piece { form: Text, gloss: Text, is_stem: Bool }
data Draft { recipe: Recipe, pieces: List<Piece> }

// The word that a meaning would be built, or else why it needs a root.
data Choice { word: Entry?, reason: RootReason = :no_sources, passed_over: List<Text> }

fn Model.of(sketch: Sketch, options: Options, dictionary: Dictionary) -> Model {
  var rivals = Map<Text, List<Text>>(), neighbors = Map<Text, List<Text>>()
  for link in sketch.links {
    edit ends = if link.kind is :confusable_with { rivals } else { neighbors }
    ends.get_or_insert(link.from, []).push(link.to)
    ends.get_or_insert(link.to, []).push(link.from)
  }

  basics = sketch.meanings.filter(each => each.is_basic).map(each => each.name)
  kept = Map.of(sketch.kept, word => (word.meaning, unicode.nfc(word.form)))
  reached = graph.reachable(basics + kept.keys(), name => neighbors.get(name) else [])
  counted = sketch.meanings.filter(each => reached.has(each.name))
  total = counted.sum(each => each.frequency)
  common = counted.filter(each => match options.common_frequency {
    some(least) => each.frequency >= least
    none => each.frequency * counted.size > total
  })

  banned = Set.of(sketch.banned.map(form => unicode.nfc(form)))
  roots = Set.of(sketch.roots.map(root => unicode.nfc(root)).filter(root => not banned.has(root)))
  has_run_out = dictionary.unreachable.any((_, reason) => reason is :out_of_roots(_))
  heirs = dictionary.entries.keys()
    .group_by(meaning => dictionary.entries[meaning].form)
    .filter((form, _) => has_run_out and roots.has(form))

  Model {
    sketch,
    options,
    meanings: Map.of(sketch.meanings, each => (each.name, each)),
    links: sketch.links.group_by(link => link.from),
    rivals,
    roots,
    banned,
    kept,
    reached,
    common: Set.of(common.map(each => each.name)),
    heirs,
  }
}

fn Model.follow(edit self, meaning: Str, entry: Entry, is_late: Bool) {
  must(@reached.has(meaning), meaning, "only a connected meaning has a word")
  must(@kept.has(meaning) == (@words.size < @kept.size), meaning, "the kept words come first")
  if @kept.get(meaning) is some(form) {
    must(entry == @history(meaning, form), meaning, "a kept word has its form and its best history")
    is_shared = entry.origin is :built(:shared(_))
    must(is_shared == @owners.has(form), meaning, "the kept meanings with one form share one word")
    return @remember(meaning, entry)
  }

  is_basic = @meanings[meaning].is_basic
  choice = if is_basic and entry.origin is :root(_) {
    Choice { word: none, reason: :basic, passed_over: [] }
  } else {
    @choose(meaning)
  }

  if entry.origin is :root(_) {
    reason = choice.word.map(word => spare_reason(word)) else choice.reason
    must(entry.origin == :root(reason), meaning, "a root has its reason")
    @check_root(meaning, entry, is_late)
    if choice.word is some(word) {
      must(letters(entry.form) <= @longest_root(meaning, word), meaning, "a spare root is a gain")
      @spared.add(meaning)
    }
  } else {
    must(choice.word == entry, meaning, "a built word is spelled and glossed as the rules say")
  }

  must(not is_late or @spared.has(meaning), meaning, "the last step only gives out spare roots")
  word = if is_late { choice.word else entry } else { entry }
  is_spared = @spared.has(meaning)
  if is_late or not is_spared { @held_before.extend(sources(word) + choice.passed_over) }
  if not is_spared { @held.extend(sources(word) + choice.passed_over) }
  @remember(meaning, word)
}

fn Model.check_root(self, meaning: Str, entry: Entry, is_late: Bool) {
  must(entry.gloss == meaning and entry.shortened_from is none, meaning, "a root is plain")
  must(not entry.is_kept, meaning, "only a kept word says so")
  must(@roots.has(entry.form), meaning, "a root is one of mine")
  must(letters(entry.form) <= @options.max_length, meaning, "a root is within the limit")
  must(is_late or not @owners.has(entry.form), meaning, "a root is no older word's form")
  must(entry.origin != :root(:common) or @common.has(meaning), meaning, "it's common if it says so")
  if entry.origin is :root(:blocked(:too_long(full))) {
    must(letters(full) > @options.max_length, meaning, "a replaced word was over the limit")
  }
}

fn Model.remember(edit self, meaning: Str, word: Entry) {
  _ = @owners.get_or_insert(word.form, meaning)
  @words[meaning] = word
}

fn Model.has_doubtful_source(self, meaning: Str) -> Bool {
  (@links.get(meaning) else []).any(link => @doubtful.has(link.to))
}

fn Model.history(self, meaning: Str, form: Str) -> Entry {
  root = Entry { form, gloss: meaning, origin: :root(:kept) }
  Entry { ..(@tries(meaning).first_where(word => word.form == form) else root), is_kept: true }
}

// Each word that the links give, shortest first, and then the clippings of those that are too long.
fn Model.tries(self, meaning: Str) -> List<Entry> {
  drafts = @drafts(meaning).sorted_by(draft => letters(spell(draft.pieces)))
  var tries = drafts.map(draft => word_of(draft))
  for draft in drafts.filter(draft => letters(spell(draft.pieces)) > @options.max_length) {
    full = word_of(draft)
    for form in @clippings(draft.pieces) {
      tries.push(Entry { ..full, form, shortened_from: full.form })
    }
  }

  tries
}

fn Model.choose(self, meaning: Str) -> Choice {
  tries = @tries(meaning)
  var obstacles = List<Obstacle>(), passed_over = List<Text>()
  for word in tries.filter(word => letters(word.form) <= @options.max_length) {
    rivals = @rivals.get(meaning) else []
    if @banned.has(word.form) {
      obstacles.push(:banned(word.form))
    } else if rivals.first_where(rival => @words.get(rival)?.form == word.form) is some(rival) {
      obstacles.push(:confusable_with(rival))
      passed_over.push(rival)
    } else if @owners.get(word.form) is some(owner) and word.origin is not :built(:shared(_)) {
      obstacles.push(:form_taken(owner))
      passed_over.push(owner)
    } else if not @owners.has(word.form)
        and @heirs.get(word.form) is some(heirs)
        and heirs[0] != meaning {
      rival = rivals.first_where(rival => heirs.has(rival))
      obstacles.push(rival.map(it => Obstacle.confusable_with(it)) else :form_taken(heirs[0]))
    } else {
      return Choice { word, passed_over }
    }
  }

  if tries.first_where(word => letters(word.form) > @options.max_length) is some(overlong) {
    obstacles.insert(0, :too_long(overlong.form))
  }

  reason: RootReason = if obstacles.first() is some(first) { :blocked(first) } else { :no_sources }
  Choice { word: none, reason, passed_over }
}

// What the links offer from the words so far: sharing, then affixes, and then compounds.
fn Model.drafts(self, meaning: Str) -> List<Draft> {
  links =
    (@links.get(meaning) else []).filter(link => @words.has(link.to) and not @doubtful.has(link.to))
  var drafts = List<Draft>()
  for link in links.filter(link => link.kind is :extension_of) {
    piece = Piece { ..@stem(link.to), gloss: @words[link.to].gloss }
    drafts.push(Draft { recipe: :shared(link.to), pieces: [piece] })
  }

  for link in links {
    for affix in @sketch.affixes.filter(affix => link.kind == :derived(affix.role)) {
      added = Piece { form: affix.form, gloss: affix.role, is_stem: false }
      var pieces: List<Piece> = [@stem(link.to), added]
      if affix.side is :prefix { pieces.reverse() }
      drafts.push(Draft { recipe: :derived(link.to, affix), pieces })
    }
  }

  for head in links.filter(link => link.kind is :kind_of) {
    for modifier in links.filter(link => link.kind is :related_to) {
      var pieces: List<Piece> = [@stem(modifier.to), @stem(head.to)]
      if @options.compound_order is :head_first { pieces.reverse() }
      drafts.push(Draft { recipe: :compound(modifier.to, head.to), pieces })
    }
  }

  drafts
}

fn Model.stem(self, meaning: Str) -> Piece {
  form = @words[meaning].form
  Piece { form, gloss: @owners[form], is_stem: true }
}

// Each form that a word passes through, as the longest stem that can be cut is cut once more.
fn Model.clippings(self, whole: [Piece]) -> List<Text> {
  var pieces = copy whole, forms = List<Text>()
  loop {
    cuts = pieces.map(piece => if piece.is_stem { @cut(piece.form) } else { none })
    can_be_cut = List.filled_by(pieces.size, at => at).filter(at => cuts[at] is not none)
    at = can_be_cut.max_by(at => (letters(pieces[at].form), -at)) else return forms
    pieces[at].form = cuts[at] else panic("it can be cut")
    forms.push(spell(pieces))
  }
}

// The only ones that the replayed languages have.
const vowel_signs: List<Text> = ["\u{93e}", "\u{93f}"]

// The longest beginning of a stem that ends in a vowel, or in any letter if the stem has no vowel,
// without the blank letters at its end.
fn Model.cut(self, stem: Str) -> Text? {
  vowels = unicode.nfd(unicode.lower(@options.vowels)).char_list()
  signs = vowel_signs.filter(sign => @options.vowels.contains(sign))
  var start = "", after_letter: Text? = none, after_vowel: Text? = none, has_vowel = false
  var trimmed = ""
  for letter in unicode.graphemes(stem) {
    start.add(letter)
    if letter.char_list().any(char => not (char.is_space() or unicode.is_default_ignorable(char))) {
      trimmed = start
    }

    is_vowel = vowels.has(unicode.nfd(unicode.lower(letter)).char_list()[0])
      or signs.any(sign => letter.contains(sign))
    has_vowel = has_vowel or is_vowel
    if start != stem { after_letter = trimmed }
    if start != stem and is_vowel { after_vowel = trimmed }
  }

  if has_vowel { after_vowel } else { after_letter }
}

fn Model.longest_root(self, meaning: Str, word: Entry) -> Int {
  if @options.remedy is :replace and word.shortened_from is not none { return @options.max_length }
  if @common.has(meaning) { letters(word.form) - 1 } else { 0 }
}

fn Model.check_coverage(self, dictionary: Dictionary) {
  forms = Set.of(dictionary.entries.map((_, entry) => entry.form))
  must(not forms.any(form => @banned.has(unicode.nfc(form))), "", "no word has a banned form")
  unused = @roots.keys().filter(root => not forms.has(root)).sorted_by(root => letters(root))
  must(dictionary.unused_roots == unused, "", "the unused roots are listed, shortest first")
  missing = @meanings.keys().filter(meaning => not dictionary.entries.has(meaning))
  must(dictionary.unreachable.keys() == missing, "", "the meanings with no word are listed")
  must(not missing.any(meaning => @kept.has(meaning)), "", "every kept meaning has a word")
  has_run_out = unused.all(root => letters(root) > @options.max_length)
  stems = Set.of(dictionary.entries.values().flat_map(entry => sources(entry)))
  holders = dictionary.entries.filter((_, entry) => entry.origin is :root(_)).keys()
  others = holders.filter(holder => not @meanings[holder].is_basic and not @kept.has(holder))
  rarest = others.filter(holder => not stems.has(holder)).map(it => @meanings[it].frequency).min()
  for meaning, reason in dictionary.unreachable {
    must((reason is :not_connected) != @reached.has(meaning), meaning, "the reason is true")
    if reason is :not_connected { continue }
    must(has_run_out and @spared.is_empty(), meaning, "a needed root comes before a spare one")
    choice = @choose(meaning)
    must(choice.word is none, meaning, "what can be built is built")

    // More meanings may have come to share the form that stood in its way, so any of them will do.
    is_true = match (reason, choice.reason) {
      (:out_of_roots(:basic), _) => @meanings[meaning].is_basic
      (
        :out_of_roots(:blocked(:form_taken(named) | :confusable_with(named))),
        :blocked(:form_taken(owner) | :confusable_with(owner)),
      ) => @words.get(named)?.form == @words[owner].form
      else => reason == :out_of_roots(choice.reason)
    }

    must(
      is_true or @has_doubtful_source(meaning),
      meaning,
      "one that's out of roots has its reason",
    )
    must(others.is_empty() or not @meanings[meaning].is_basic, meaning, "basic meanings come first")
    if rarest is some(frequency) {
      must(@meanings[meaning].frequency <= frequency, meaning, "no rarer meaning has a lone root")
    }
  }
}

// The meanings that are basic, or whose links offer nothing, have roots in order of frequency. One
// that got its root after a rarer one did may have a longer one, but a basic meaning may not.
fn Model.check_founders(self, dictionary: Dictionary) {
  founders = dictionary.entries.filter((meaning, entry) => {
    entry.origin is :root(_)
      and not entry.is_kept
      and (@meanings[meaning].is_basic or not @has_recipe(meaning))
  })

  // For each length of root, the highest frequency among those that have one so far.
  var highest = Map<Int, Int>()
  basics = founders.keys().filter(meaning => @meanings[meaning].is_basic)
  for meaning in basics + founders.keys() {
    (length, frequency) = (letters(founders[meaning].form), @meanings[meaning].frequency)
    is_in_turn = highest.all((longer, other) => longer <= length or other <= frequency)
    must(is_in_turn, meaning, "no more frequent founder has a longer root")
    highest[length] = max(highest.get(length) else 0, frequency)
  }
}

fn Model.has_recipe(self, meaning: Str) -> Bool {
  kinds = (@links.get(meaning) else []).map(link => link.kind)
  kinds.has(:extension_of)
    or (kinds.has(:kind_of) and kinds.has(:related_to))
    or @sketch.affixes.any(affix => kinds.has(:derived(affix.role)))
}

fn Model.check_last_step(self, dictionary: Dictionary, late: Set<Text>) {
  var uses = Map<Text, Int>()
  for _, entry in dictionary.entries { uses.increment(entry.form) }
  for meaning in late {
    must(not @held.has(meaning), meaning, "the last step only changes a free word")
    must(uses[dictionary.entries[meaning].form] == 1, meaning, "a late root is no other's form")
  }
}

// Goes from the most frequent meaning to the least, with the longest root that a free word so far
// would take. The last step only answers to the words that were free when it began.
fn Model.check_spare_roots(self, dictionary: Dictionary, late: Set<Text>) {
  var wanted = 0, wanted_all_along = 0
  for meaning in @sketch.meanings.sorted_by(each => -each.frequency).map(each => each.name) {
    entry = dictionary.entries.get(meaning) else continue
    if @spared.has(meaning) {
      ahead = if late.has(meaning) { wanted_all_along } else { wanted }
      must(letters(entry.form) > ahead, meaning, "spare roots go in order of frequency")
    } else if entry.origin is :built(_) and not @kept.has(meaning) and not @held.has(meaning) {
      longest = @longest_root(meaning, entry)
      wanted = max(wanted, longest)
      if not @held_before.has(meaning) { wanted_all_along = max(wanted_all_along, longest) }
      is_served = dictionary.unused_roots.first_items(1).all(root => letters(root) > longest)
      must(is_served, meaning, "no root is unused that a free word should have had")
    }
  }
}

fn word_of(draft: Draft) -> Entry {
  gloss = draft.pieces.map(piece => piece.gloss).join("-")
  Entry { form: spell(draft.pieces), gloss, origin: :built(draft.recipe) }
}

fn spare_reason(word: Entry) -> RootReason {
  if word.shortened_from is some(full) { :blocked(:too_long(full)) } else { :common }
}

fn sources(word: Entry) -> List<Text> {
  match word.origin {
    :root(_) => []
    :built(:shared(source) | :derived(source, _)) => [source]
    :built(:compound(modifier, head)) => [modifier, head]
  }
}

fn spell(pieces: [Piece]) -> Text { unicode.nfc(pieces.map(piece => piece.form).join("")) }

fn letters(form: Str) -> Int { unicode.grapheme_count(form) }

fn must(holds: Bool, meaning: Str, rule: Str) {
  if not holds { fail Fault { meaning, broken_rule: rule } }
}
