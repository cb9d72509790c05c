// What a meaning's links offer to build its word from.

import ./entry { Recipe }
import ./sketch { Affix, Sketch }

// These are sets so that a repeated link counts once.
pub type Sources {
  stretched: Set<Text> = Set(),
  bases: Set<(Text, Affix)> = Set(),
  modifiers: Set<Text> = Set(),
  heads: Set<Text> = Set(),
}

// Leaves out the meanings that have no way to be built.
pub fn sources_by_meaning(sketch: Sketch) -> Map<Text, Sources> {
  affixes = sketch.affixes.group_by(affix => affix.role)
  var by_meaning = Map<Text, Sources>()
  for link in sketch.links {
    edit sources = by_meaning.get_or_insert(link.from, Sources {})
    match link.kind {
      :extension_of => sources.stretched.add(link.to)
      // A role with no affix isn't a mistake, since one network can serve several languages.
      :derived(role) => for affix in affixes.get(role) else [] {
        sources.bases.add((link.to, affix))
      }
      :related_to => sources.modifiers.add(link.to)
      :kind_of => sources.heads.add(link.to)
      :confusable_with => {}
    }
  }

  by_meaning.retain((_, sources) => not sources.names().is_empty())
  by_meaning
}

// The meanings that some recipe would use. Half of a compound is no use without the other half.
pub fn Sources.names(self) -> List<Text> {
  var names = @stretched.keys() + @bases.map(((base, _)) => base)
  if not @modifiers.is_empty() and not @heads.is_empty() {
    names += @modifiers.keys() + @heads.keys()
  }

  names
}

// Every way to build a word from the sources that have one: by sharing, then by an affix, and then
// as a compound, each in the order of the links.
pub fn Sources.recipes(self, has_word: fn(Str) -> Bool) -> List<Recipe> {
  var recipes = List<Recipe>()
  for source in @stretched {
    if has_word(source) { recipes.push(:shared(source)) }
  }

  for (base, affix) in @bases {
    if has_word(base) { recipes.push(:derived(base, affix)) }
  }

  modifiers = @modifiers.filter(name => has_word(name))
  for head in @heads.filter(name => has_word(name)) {
    for modifier in modifiers { recipes.push(:compound(modifier, head)) }
  }

  recipes
}
