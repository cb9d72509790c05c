// Why what an entry says is true when it's added.

part of growth

spec fn Growth.may_adopt(self, meaning: Str, word: Entry) -> Bool {
  word.origin is :built(_)
    and not word.is_kept
    and @lexicon.permits(meaning, word.form)
    and @lexicon.has_sources(word)
    and is_true(@setting, @lexicon.entries, meaning, word)
}

spec fn Growth.calls_for_root(self, meaning: Str, reason: RootReason) -> Bool {
  match reason {
    :basic | :kept | :common => false
    :blocked(:too_long(full)) =>
      could_have(@setting, @lexicon.entries, meaning, full) and not fits(full, @setting.options)
    :blocked(_) | :no_sources => (every form: Text {
      if could_have(@setting, @lexicon.entries, meaning, form) { fits(form, @setting.options) }
    })
      and if reason is :blocked(:banned(form)) {
        @lexicon.rules.bans(form) and could_have(@setting, @lexicon.entries, meaning, form)
      }
  }
}

spec fn could_have(setting: Setting, entries: Map<Text, Entry>, name: Str, form: Str) -> Bool {
  could_be(setting.network.sketch, setting.options, entries, name, form)
}

proof fn nothing_to_build_on(setting: Setting, entries: Map<Text, Entry>, name: Str) {
  require setting.network.meanings.has(name)
  claim every form: Text {
    setting.network.sources.has(name) or not could_have(setting, entries, name, form)
  }
}

proof fn recipes_give_every_form(
  setting: Setting,
  entries: Map<Text, Entry>,
  name: Str,
  recipes: [Recipe],
) {
  require not entries.has(name),
    every recipe: Recipe {
      recipes.has(recipe)
        == (offers(setting.network.sketch, name, recipe)
          and recipe.is_ready(source => entries.has(source)))
    }

  claim every form: Text {
    could_have(setting, entries, name, form) == any recipe in recipes {
      form == full_form(entries, recipe, setting.options.compound_order)
    }
  }
}

proof fn no_more_words_than_meanings(growth: Growth) {
  claim growth.lexicon.entries.size <= growth.setting.network.meanings.size

  names = growth.setting.network.meanings.keys()
  pigeonhole(growth.lexicon.entries.keys(), name => name, names)
}
