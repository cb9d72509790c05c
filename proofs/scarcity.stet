// What it is to be fair, and why an entry is still true when roots have changed hands.

part of growth

// Each meaning that has a word here has one of these entries, unless it had to give way.
pub spec fn Growth.only_gives_way_to_needier(self, entries: Map<Text, Entry>) -> Bool {
  every name, _ in @lexicon.entries { entries.has(name) or @may_give_way(name) }
}

// Whether a meaning isn't basic or kept, and a more frequent one has no word.
pub spec fn Growth.may_give_way(self, name: Str) -> Bool {
  @setting.network.meanings.get(name) is some(meaning)
    and not meaning.is_basic
    and not @setting.keeps(name)
    and any other, needy in @setting.network.meanings {
      not @lexicon.entries.has(other) and needy.frequency > meaning.frequency
    }
}

// Whether it also has a root that no other word comes from.
pub spec fn Growth.is_outranked(self, name: Str) -> Bool {
  @may_give_way(name)
    and @has_root(name)
    and every _, other in @lexicon.entries { not other.is_made_from(name) }
}

pub spec fn Growth.has_none_outranked(self) -> Bool {
  every name, _ in @lexicon.entries { not @is_outranked(name) }
}

spec fn Growth.has_root(self, name: Str) -> Bool {
  @lexicon.entries.get(name) is some(entry) and entry.origin is :root(_)
}

spec fn Growth.builds_nothing_on(self, names: Set<Text>) -> Bool {
  every name in names {
    every _, entry in @lexicon.entries { not entry.is_made_from(name) }
  }
}

// A pass that may spend no spare root only gives one to a meaning that calls for it.
spec fn Growth.adds_no_root_to(self, earlier: Growth) -> Bool {
  not earlier.uses_only_needed_roots()
    or (@uses_only_needed_roots()
      and every name: Text { @has_root(name) == earlier.has_root(name) })
}

spec fn Growth.frequency(self, name: Str) -> Int {
  @setting.network.meanings.get(name)?.frequency else 0
}

// Each word is one of the earlier growth's, with the same form and from the same sources.
spec fn Growth.is_part_of(self, earlier: Growth) -> Bool {
  identical(@setting, earlier.setting) and every name, entry in @lexicon.entries {
    earlier.lexicon.entries.get(name) is some(word)
      and entry.form == word.form
      and if word.origin is :root(_) { entry.origin is :root(_) } else { entry == word }
  }
}

// If one meaning gives way to another, which gives way to a third, the third is more frequent
// still.
pub proof fn giving_way_chains(first: Growth, second: Growth, entries: Map<Text, Entry>) {
  require identical(first.setting, second.setting),
    first.only_gives_way_to_needier(second.lexicon.entries),
    second.only_gives_way_to_needier(entries)
  claim first.only_gives_way_to_needier(entries)

  prove every name: Text {
    if second.may_give_way(name) { first.may_give_way(name) }
  }
}

// A word that was made from a holder's still is, and whoever has no word had none or was rarer.
proof fn keeping_outranks_no_more(earlier: Growth, later: Growth, name: Str) {
  require identical(earlier.setting, later.setting),
    earlier.only_gives_way_to_needier(later.lexicon.entries),
    every other, word in earlier.lexicon.entries {
      word.origin is :root(_) or later.lexicon.entries.get(other) == word
    }

  claim if later.is_outranked(name) and earlier.has_root(name) { earlier.is_outranked(name) }

  prove if later.may_give_way(name) { earlier.may_give_way(name) }
}

// If only the reasons differ, the same forms are in use, and nobody has come to be outranked.
proof fn same_words_same_standing(earlier: Growth, later: Growth) {
  require later.is_part_of(earlier),
    every name: Text { later.has_word(name) == earlier.has_word(name) }
  claim every root in earlier.setting.roots {
    if earlier.lexicon.has_form(root) { later.lexicon.has_form(root) }
  }

  claim every name: Text {
    if later.is_outranked(name) { earlier.is_outranked(name) }
  } by {
    keeping_outranks_no_more(earlier, later, name)
  }

  prove every name, word in earlier.lexicon.entries {
    later.lexicon.entries.get(name) is some(entry)
      and entry.form == word.form
      and (word.origin is :root(_) or entry == word)
  }
}
