// What a meaning's links offer to build its word from.

import ./entry { Recipe }
import ./sketch { Sketch }

pub type Sources { stretched: Set<Text> = Set() }

// Leaves out the meanings that have no way to be built.
pub fn sources_by_meaning(sketch: Sketch) -> Map<Text, Sources> {
  var by_meaning = Map<Text, Sources>()
  for link in sketch.links {
    edit sources = by_meaning.get_or_insert(link.from, Sources {})
    match link.kind {
      :extension_of => sources.stretched.add(link.to)
      :kind_of | :related_to | :derived(_) | :confusable_with => {}
    }
  }

  by_meaning.retain((_, sources) => not sources.names().is_empty())
  by_meaning
}

// The meanings that some recipe would use.
pub fn Sources.names(self) -> List<Text> { @stretched.keys() }

// Every way to build a word from the sources that have one.
pub fn Sources.recipes(self, has_word: fn(Str) -> Bool) -> List<Recipe> {
  @stretched.keys().filter(name => has_word(name)).map(name => Recipe.shared(name))
}
