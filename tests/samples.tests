// The pieces that the worked examples are made of.

import vocabulary { Affix, Link, Meaning, Options, Sketch, grow }

pub fn compound(meaning: Str, modifier: Str, head: Str) -> List<Link> {
  [Link(meaning, :kind_of, head), Link(meaning, :related_to, modifier)]
}

// The meaning could only share its source's word, and may not, so it needs a root.
pub fn kept_apart(meaning: Str, source: Str) -> List<Link> {
  [Link(meaning, :extension_of, source), Link(meaning, :confusable_with, source)]
}

// A tear is eye-water, and "eye" and "water" are basic. The numbers are their frequencies, so
// unless they're given, the shortest root goes to "eye".
pub fn tears(roots: [Text], eye: Int = 9, water: Int = 8, tear: Int = 1) -> Sketch {
  Sketch {
    meanings: [Meaning.basic("eye", eye), Meaning.basic("water", water), Meaning("tear", tear)],
    links: compound("tear", "eye", "water"),
    roots,
  }
}

pub fn adding(
  take sketch: Sketch,
  meanings: [Meaning] = [],
  links: [Link] = [],
  affixes: [Affix] = [],
) -> Sketch {
  sketch.meanings.extend(meanings)
  sketch.links.extend(links)
  sketch.affixes.extend(affixes)
  sketch
}

// Returns none if the sketch is accepted.
pub fn refusal(sketch: Sketch, options: Options = Options {}) -> Text? {
  _ = grow(sketch, options) catch problem { return "{problem}" }
  none
}
