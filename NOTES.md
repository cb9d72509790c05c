# Notes

## Open questions about the spec
- **What is unreachable?** We take it to be a meaning that no chain of links joins to a basic
  meaning, or one that needs a root when none is left. Links are followed both ways for this, so if
  "tear" is made of "eye" and "water", and only "water" is basic, all three are reached.
- **Which types of link are there?** The spec names none. We have one for each half of a compound,
  one for an affix, one for stretching a word, and one to mark two meanings as confusable.
- **What is common?** The spec gives no threshold, so by default it's more frequent than the average
  of the reached meanings. The caller can set another.
- **Is "distinct" more than "not the same"?** We take it as the spec's own rule does: confusable
  meanings have different forms, which may still be only a letter apart.

## Rules that must always hold
1. Every meaning that I give gets a word or is listed as unreachable, and never both.
2. No word derives from itself, however many steps lie between.
3. Meanings that I mark as confusable never share a form.
4. No word is over my length limit. A compound that would be is shortened or replaced with a fresh
   root, and its entry says which.
5. A meaning that's linked to a basic one never goes without a word while a usable root is left.
6. Giving short roots to common meanings never costs another meaning its word.

## Other rules
- The same sketch and options always give the same dictionary. Ties go by the order of the lists.
- Between recipes of one length, sharing comes first, then an affix, and then a compound.
- If two meanings want one form, it goes to the one that's fewer steps from the roots, and then to
  the more frequent.
- In a circle of links, whatever can be built is built. When nothing can, the most frequent member
  that's left gets a root.
- If roots run short, the basic meanings get them first. One that gets none may still be built.
- A compound that's too long isn't recorded if another recipe gave a word that could be used.
- Shortening clips the longest stem again and again, until the word fits and its form is free. A
  stem keeps its first vowel, one with no known vowel loses a letter at a time, and an affix stays
  whole. A derived word that's too long is treated as a compound is.
- Spare roots are held back if spending them would lengthen speech on the whole, counting each word
  as often as it occurs. That test is skipped when the caller prefers replacing to shortening.
- A gloss goes back one step, and names each stem by its word's first meaning. A shared word keeps
  its gloss.
- A `derived` link whose role has no affix connects its meanings, but offers no word.
- Forms are put in Unicode's NFC, and a letter with its accents counts as one. Case matters. A root
  that's listed twice counts once. Names and roles have to match exactly.
