# Notes

## Open questions about the spec
- **What is unreachable?** We take it to be a meaning that no chain of links joins to a basic
  meaning, or one that needs a root when none is left. Links are followed both ways for this, so if
  "tear" is made of "eye" and "water", and only "water" is basic, all three are reached.
- **Which types of link are there?** The spec names none. We have one for each half of a compound,
  one for an affix, one for stretching a word, and one to mark two meanings as confusable.
- **What is common?** The spec gives no threshold, so by default it's more frequent than the average
  of the reached meanings. The caller can set another.
- **Is "distinct" more than "not the same"?** We take it as the spec's own rule does: confusable
  meanings have different forms, which may still be only a letter apart.

## Rules that must always hold
1. Every meaning that I give gets a word or is listed as unreachable, and never both.
2. No word derives from itself, however many steps lie between.
3. Meanings that I mark as confusable never share a form.
4. No word is over my length limit. A compound that would be is shortened or replaced with a fresh
   root, and its entry says which.
5. A meaning that's linked to a basic one never goes without a word while a usable root is left.
6. Giving short roots to common meanings never costs another meaning its word.
