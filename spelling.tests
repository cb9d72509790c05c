// One of each kind of character that Unicode's rules for letters tell apart.
const kinds = "a\r\n\u{301}\u{200d}\u{93f}\u{94d}क\u{600}\u{1100}\u{1161}\u{11a8}가각👩🇫"

test "joining two forms adds no letter, and loses only as many as shortening allows for" {
  set_time_limit(120s)
  chars = kinds.char_list().map(char => "{char}")
  pairs = chars.flat_map(first => chars.map(second => first + second))
  var most = 0
  for first in chars + pairs {
    for second in chars
        + pairs
        + ["🇫🇫🇫", "\u{301}\u{200d}👩\u{200d}👩", "\u{301}\u{94d}क\u{94d}क"] {
      lost = length(first) + length(second) - length(join([first, second]))
      expect lost >= 0
      most = max(most, lost)
    }
  }

  expect most == most_fused
}
