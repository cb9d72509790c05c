// What a meaning's links offer to build its word from.

import ./entry { Recipe }
import ./record { offers }
import ./sketch { Affix, Link, Sketch }

// These are sets so that a repeated link counts once.
pub type Sources {
  stretched: Set<Text> = Set(),
  bases: Set<(Text, Affix)> = Set(),
  modifiers: Set<Text> = Set(),
  heads: Set<Text> = Set(),
}

pub spec fn Sources.allow(self, recipe: Recipe) -> Bool {
  match recipe {
    :shared(source) => @stretched.has(source)
    :derived(base, affix) => @bases.has((base, affix))
    :compound(modifier, head) => @modifiers.has(modifier) and @heads.has(head)
  }
}

// Leaves out the meanings that have no way to be built.
pub fn sources_by_meaning(sketch: Sketch) -> Map<Text, Sources> {
  claim every name: Text {
    every recipe: Recipe {
      offers(sketch, name, recipe) == (result.get(name) is some(sources) and sources.allow(recipe))
    }
  }

  affixes = sketch.affixes.group_by(affix => affix.role)
  prove every role: Text {
    every affix: Affix {
      (affixes.get(role) else []).has(affix) == (sketch.affixes.has(affix) and affix.role == role)
    }
  }

  var by_meaning = Map<Text, Sources>()
  for at, link in sketch.links {
    invariant every name, sources in by_meaning {
      sources.come_from(sketch.links[..at], sketch.affixes, name)
    }

    invariant every done in sketch.links[..at] { by_meaning.has(done.from) }

    by_meaning.get_or_insert(link.from, Sources {}).add(link, affixes)
    prove sketch.links[..at + 1] == sketch.links[..at] + [link]
  }

  prove every name: Text {
    every recipe: Recipe {
      offers(sketch, name, recipe)
        == (by_meaning.get(name) is some(sources) and sources.allow(recipe))
    }
  }

  by_meaning.retain((_, sources) => not sources.names().is_empty())
  by_meaning
}

spec fn Sources.come_from(self, links: [Link], affixes: [Affix], name: Str) -> Bool {
  every to: Text {
    @stretched.has(to) == links.has(Link { from: name, kind: :extension_of, to })
      and @modifiers.has(to) == links.has(Link { from: name, kind: :related_to, to })
      and @heads.has(to) == links.has(Link { from: name, kind: :kind_of, to })
      and every affix: Affix {
        @bases.has((to, affix))
          == (affixes.has(affix) and links.has(Link { from: name, kind: :derived(affix.role), to }))
      }
  }
}

fn Sources.add(edit self, link: Link, affixes: Map<Text, List<Affix>>) {
  claim every to: Text {
    @stretched.has(to)
        == ((old @stretched).has(to) or (to == link.to and link.kind is :extension_of))
      and @modifiers.has(to)
        == ((old @modifiers).has(to) or (to == link.to and link.kind is :related_to))
      and @heads.has(to) == ((old @heads).has(to) or (to == link.to and link.kind is :kind_of))
      and every affix: Affix {
        is_added =
          to == link.to and link.kind is :derived(role) and (affixes.get(role) else []).has(affix)
        @bases.has((to, affix)) == ((old @bases).has((to, affix)) or is_added)
      }
  }

  match link.kind {
    :extension_of => @stretched.add(link.to)
    // A role with no affix isn't a mistake, since one network can serve several languages.
    :derived(role) => @bases.extend((affixes.get(role) else []).map(affix => (link.to, affix)))
    :related_to => @modifiers.add(link.to)
    :kind_of => @heads.add(link.to)
    :confusable_with => {}
  }
}

// The meanings that some recipe would use. Half of a compound is no use without the other half.
pub fn Sources.names(self) -> List<Text> {
  claim every recipe: Recipe {
    if @allow(recipe) { result.size > 0 }
  }

  var names = @stretched.keys() + @bases.map(((base, _)) => base)
  if not @modifiers.is_empty() and not @heads.is_empty() {
    names += @modifiers.keys() + @heads.keys()
  }

  names
}

// Every way to build a word from the sources that have one: by sharing, then by an affix, and then
// as a compound, each in the order of the links.
pub fn Sources.recipes(self, has_word: fn(Str) -> Bool) -> List<Recipe> {
  claim every recipe: Recipe {
    result.has(recipe) == (@allow(recipe) and recipe.is_ready(has_word))
  }

  var recipes = List<Recipe>()
  for source in @stretched {
    invariant every recipe: Recipe {
      recipes.has(recipe)
        == (recipe is :shared(done)
          and @stretched.has(done)
          and not _rest.has(done)
          and has_word(done))
    }

    if has_word(source) { recipes.push(:shared(source)) }
  }

  spec shared = recipes
  for (base, affix) in @bases {
    invariant every recipe: Recipe {
      recipes.has(recipe) == match recipe {
        :derived(stem, added) => @allow(recipe) and not _rest.has((stem, added)) and has_word(stem)
        else => shared.has(recipe)
      }
    }

    if has_word(base) { recipes.push(:derived(base, affix)) }
  }

  // A meaning is tried again whenever a source gets a word, so this spares it a long list each
  // time.
  fewer = if @heads.size < @modifiers.size { @heads } else { @modifiers }
  if not fewer.any(name => has_word(name)) { return recipes }

  modifiers = @modifiers.keys().filter(name => has_word(name))
  heads = @heads.keys().filter(name => has_word(name))
  prove every name: Text {
    modifiers.has(name) == (@modifiers.has(name) and has_word(name))
  }

  prove every name: Text { heads.has(name) == (@heads.has(name) and has_word(name)) }
  recipes + compounds(modifiers, heads)
}

fn compounds(modifiers: [Text], heads: [Text]) -> List<Recipe> {
  claim every recipe: Recipe {
    result.has(recipe)
      == (recipe is :compound(modifier, head) and modifiers.has(modifier) and heads.has(head))
  }

  var recipes = List<Recipe>()
  for head in heads {
    recipes += modifiers.map(modifier => Recipe.compound(modifier, head))
  }

  recipes
}
