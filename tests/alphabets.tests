// Writes the random languages in letters other than ASCII's.

import unicode
import vocabulary { Dictionary, grow }
import ./languages { Case, random_case }
import ./replay { audit, replay }
import ./replaying { replayed }

// What stands for each of "k", "t", "a" and "i".
data Alphabet { letters: List<Text>, vowels: Text = "aeiouɔ" }

// Each of these letters stays one letter, whatever is beside it.
const separate: List<Alphabet> = [
  Alphabet { letters: ["c\u{30c}", "ŋ\u{30a}", "A\u{301}", "ɔ\u{303}"] },
  Alphabet { letters: ["к", "Т", "Я", "е\u{308}"], vowels: "яЕ" },
  Alphabet { letters: ["눈", "물", "🇫🇮", "👩‍🔬"], vowels: "🇫👩" },
  Alphabet { letters: ["ज़", "टं", "का", "पिं"], vowels: "अ\u{93e}\u{93f}" },
]

// These run together, so a word may have fewer letters than its parts, or other ones.
const fusing: List<Alphabet> = [
  Alphabet { letters: ["k", "\u{301}", "a", "\u{323}"] },
  Alphabet { letters: ["\u{1100}", "\u{11a8}", "\u{1161}", "나"], vowels: "나" },
  Alphabet { letters: ["🇫", "\u{200d}", "👩", "🇮"], vowels: "👩" },
]

// One letter is blank, so a cut may leave it at the end of a stem.
const spaced: List<Alphabet> = [
  Alphabet { letters: ["к", " ", "а", "и"] },
  Alphabet { letters: ["k", "\u{200b}", "a", "\u{301}"], vowels: "a\u{200b}" },
]

fn Alphabet.write(self, ascii: Str) -> Text {
  ascii.bytes
    .map(letter => @letters["ktai".find(letter) else panic("it has four letters")])
    .join("")
}

fn Alphabet.case(self, seed: u32) -> Case {
  var case = random_case(seed)
  for edit root in case.sketch.roots { root = @write(root) }
  for edit affix in case.sketch.affixes { affix.form = @write(affix.form) }
  case.options.vowels = @vowels

  // `grow` refuses a blank letter at an outer end. A joiner with nothing before it is one.
  case.sketch.roots.retain(root => {
    letters = unicode.graphemes(root).list()
    is_visible(letters[0]) and is_visible(letters[letters.size - 1])
  })

  case.sketch.affixes.retain(affix => {
    letters = unicode.graphemes(affix.form).list()
    is_visible(letters[if affix.side is :prefix { 0 } else { letters.size - 1 }])
  })

  case
}

fn is_visible(letter: Str) -> Bool {
  letter.char_list().any(char => char is not ' ' | '\u{200b}' | '\u{200d}')
}

// Replays a language, and again with all its words kept.
fn checked(case: Case) -> Dictionary {
  dictionary = replayed(case.sketch, case.options).dictionary
  audit(case.sketch, case.options, dictionary)

  kept = case.keeping_all(dictionary, 1)
  again = kept.grown()
  replay(kept.sketch, kept.options, again, Set())
  expect Set.of(again.words()) == Set.of(dictionary.words())
  dictionary
}

// For each meaning, its gloss, and its form and any that it had in full, as `write` gives them.
fn spellings(dictionary: Dictionary, write: fn(Str) -> Text) -> List<Text> {
  dictionary.entries.map((meaning, entry) => {
    choice: Text = match entry.length_choice() {
      some(:shortened(full)) => "shortened from {write(full)}"
      some(:replaced(full)) => "replacing {write(full)}"
      none => "whole"
    }

    "{meaning}: {write(entry.form)} '{entry.gloss}', {choice}"
  })
}

test "a language in another alphabet grows the same words, letter for letter" {
  set_time_limit(120s)
  alphabet = each(separate)
  for seed in 0..1000 {
    plain = random_case(u32(seed))
    expect spellings(checked(alphabet.case(u32(seed))), form => form)
      == spellings(grow(plain.sketch, plain.options), form => unicode.nfc(alphabet.write(form)))
  }
}

test "a language whose letters run together replays" {
  set_time_limit(120s)
  alphabet = each(fusing)
  dictionaries = List.filled_by(3000, seed => checked(alphabet.case(u32(seed))))
  expect dictionaries.sum(it => it.entries.count((_, word) => word.shortened_from is not none)) > 50
}

test "a language with blank letters inside its roots replays, and no word ends in one" {
  set_time_limit(120s)
  alphabet = each(spaced)
  for seed in 0..3000 {
    for _, word in checked(alphabet.case(u32(seed))).entries {
      expect unicode.graphemes(word.form).last() is some(letter) and is_visible(letter)
    }
  }
}

test "a language replays in any alphabet with some forms banned, though they aren't in NFC" {
  set_time_limit(120s)
  alphabet = each(separate + fusing + spaced)
  for seed in 0..500 {
    case = alphabet.case(u32(seed)).with_bans(u32(seed))
    expect checked(case.banning(case.sketch.banned.map(form => unicode.nfd(form)))) == case.grown()
  }
}

test "any language replays in any alphabet" (seed: u32) {
  expect checked(each(separate + fusing + spaced).case(seed)) succeeds
}
