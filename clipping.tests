// A lone stem after one cut.
fn clip(form: Str, vowels: Str) -> Text? {
  parts = [Part { form, gloss: "stem" }]
  var clipping = Clipping(parts, vowels)
  if clipping.clip_longest_stem() { clipping.stems[0].letters.join("") } else { none }
}

test "a form is cut back to just after an earlier vowel" {
  (form, clipped) = each(
    ("tokoro", "toko"),
    ("selun", "selu"),
    ("masht", "ma"),
    ("kai", "ka"),
    ("KÁTO", "KÁ"),
    ("ŋɔ\u{303}ta", "ŋɔ\u{303}"),
  )

  expect clip(form, "aeiouɔ") == clipped
}

test "a form keeps its first vowel" { expect clip(each("stra", "a", "k", ""), "aeiou") is none }

test "a form with no known vowel loses a letter at a time" {
  expect clip("вода", "aeiou") == "вод" and clip("вода", "ао") == "во"
  expect clip("눈물", "aeiou") == "눈"
}

test "a cut leaves no blank letter at the end, even if the vowels are listed with spaces" {
  expect clip(each("ти к", "ти \u{200b}\tк"), "aeiou") == "ти"
  expect clip("tik ka", "a e i o u") == "tik"
}
