fn clip(form: Str, listed: Str) -> Text? {
  vowels = Vowels(listed)
  var stem = Stem(form, vowels)
  if stem.clip(vowels) { stem.form() } else { none }
}

test "a form is cut back to just after an earlier vowel" {
  (form, clipped) = each(
    ("tokoro", "toko"),
    ("selun", "selu"),
    ("masht", "ma"),
    ("kai", "ka"),
    ("KÁTO", "KÁ"),
    ("ŋɔ\u{303}ta", "ŋɔ\u{303}"),
  )

  expect clip(form, "aeiouɔ") == clipped
}

test "a form keeps its first vowel" { expect clip(each("stra", "a", "k", ""), "aeiou") is none }

test "a form with no known vowel loses a letter at a time" {
  expect clip("вода", "aeiou") == "вод" and clip("вода", "ао") == "во"
  expect clip("눈물", "aeiou") == "눈"
}

test "a cut leaves no blank letter at the end, even if the vowels are listed with spaces" {
  expect clip(each("ти к", "ти \u{200b}\tк"), "aeiou") == "ти"
  expect clip("tik ka", "a e i o u") == "tik"
}

// One of each kind of character that Unicode's rules for letters tell apart.
const kinds = "a\r\n\u{301}\u{200d}\u{93f}\u{94d}क\u{600}\u{1100}\u{1161}\u{11a8}가각👩🇫"

test "joining two forms adds no letter, and loses only as many as shortening allows for" {
  set_time_limit(120s)
  chars = kinds.char_list().map(char => "{char}")
  pairs = chars.flat_map(first => chars.map(second => first + second))
  var most = 0
  for first in chars + pairs {
    for second in chars
        + pairs
        + ["🇫🇫🇫", "\u{301}\u{200d}👩\u{200d}👩", "\u{301}\u{94d}क\u{94d}क"] {
      lost = length(first) + length(second) - length(join([first, second]))
      expect lost >= 0
      most = max(most, lost)
    }
  }

  expect most == most_fused
}
