// Grows a dictionary with 100,000 banned forms, times that, and checks every entry.

import vocabulary { Dictionary, Options, Sketch, grow }
import ./replay { audit }
import ./timing { timed }

const size = 100_000

// Every form that was built and one root in ten, and then other forms to make up the number.
fn bans_for(dictionary: Dictionary) -> List<Text> {
  var banned = Set<Text>()
  for at, entry in dictionary.entries.values() {
    is_banned = match entry.origin {
      :root(_) => at % 10 == 0
      :built(recipe) => recipe is not :shared(_)
    }

    if is_banned { banned.add(entry.form) }
  }

  banned.keys() + List.filled_by(size - banned.size, n => "e\u{301}{n}")
}

pub fn check_with_bans(label: Str, plain: Sketch, options: Options) {
  sketch = Sketch { ..plain, banned: bans_for(grow(plain, options)) }
  audit(sketch, options, timed(label, sketch, options))
}
