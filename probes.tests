// Runs parts of `grow`, so that a test can see what its last step changes.

import ./vocabulary { Entry, Options, Sketch }
import ./leftovers { Leftovers }
import ./passes { first_pass }
import ./setting { Setting }
import ./stages { best_growth }
import ./trades { slighted_founders }

fn setting_of(sketch: Sketch, options: Options) -> Frozen<Setting> {
  sketch.check(options)
  Setting.of(sketch, options)
}

// The entries as the passes left them.
pub fn coined_entries(sketch: Sketch, options: Options) -> Map<Text, Entry> {
  best_growth(setting_of(sketch, options)).lexicon.entries
}

// The meanings that the passes built, and that have a root in what `grow` returned.
pub fn late_meanings(sketch: Sketch, options: Options, entries: Map<Text, Entry>) -> Set<Text> {
  built = coined_entries(sketch, options).filter((_, entry) => entry.origin is :built(_))
  Set.of(built.keys().filter(meaning => entries.get(meaning)?.origin is some(:root(_))))
}

// The entries that have a root's form, for the meanings that had no word in the first pass.
pub fn heirs(sketch: Sketch, options: Options) -> Map<Text, Entry> {
  first = first_pass(setting_of(sketch, options))
  coined_entries(sketch, options).filter((meaning, entry) => {
    not first.lexicon.entries.has(meaning)
      and entry.origin is not :built(:shared(_))
      and first.setting.roots.has(entry.form)
  })
}

// The entries of the first pass, before the last step and after it.
pub fn first_pass_stages(sketch: Sketch, options: Options) -> (Map<Text, Entry>, Map<Text, Entry>) {
  growth = first_pass(setting_of(sketch, options))
  (growth.lexicon.entries, Leftovers.hand_out(growth).lexicon.entries)
}

// The founders that are out of order, and haven't just got their roots, if the first pass only has
// its roots handed over. That's what `grow` falls back on.
pub fn slighted_in_fallback(sketch: Sketch, options: Options) -> List<Text> {
  growth = first_pass(setting_of(sketch, options)).handed_over()
  slighted_founders(growth).filter(name => not growth.newcomers.has(name))
}
