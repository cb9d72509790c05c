# Notes

## Rules that must always hold
1. Every meaning that I give gets a word or is listed as unreachable, and never both.
2. No word derives from itself, however many steps lie between.
3. Meanings that I mark as confusable never share a form.
4. No word is over my length limit. A compound that would be is shortened or replaced with a fresh
   root, and its entry says which, unless it's a kept root.
5. A meaning that's linked to a basic or a kept one only goes without a word if no root is left that
   fits the limit and isn't banned, and no rarer meaning that isn't basic or kept holds a root that
   no other word comes from.
6. Handing out spare roots never costs a meaning its word, and leaves no root unused that a word
   which is free to change should have had. README.md says which words those are, and what they
   should have.
7. Basic meanings and those whose links offer nothing get their roots in order of frequency, even
   if that costs another meaning its word. Only one that has just got its root may be out of order,
   as README.md says.
8. A word that I keep has just the form that I gave, in NFC, whatever else I add or change, unless
   the sketch is refused. If I keep all the words of any dictionary, in any order, with the same
   sketch and options, they're accepted, and I get the same words and the same unreachable meanings.
9. No word has a form that I've banned, so a sketch that keeps such a word is refused, even if I
   coined it. A ban that's accepted changes nothing if it's none of my roots, and no recipe could
   spell it, whole or clipped.
10. A root, an affix or a ban with a blank letter at its outer edge is refused, and so is a blank
    name, role or root. Banning such a root doesn't excuse it.
11. A stem that has a vowel which I've listed, as a letter or as a sign, is only ever cut just after
    one.

## Other rules
These are the ones that neither SPEC.md nor README.md gives.

### The sketch
- The same sketch and options always give the same dictionary. Ties go by the order of the lists.
- A root or a link that's listed twice counts once. Names and roles have to match exactly.
- Links are followed both ways to tell what's connected, apart from `:confusable_with`. So if "tear"
  is made of "eye" and "water", and only "water" is basic, all three are connected.
- A `derived` link whose role has no affix connects its meanings, but offers no word.
- The average frequency is that of the connected meanings, including the kept ones.

### Building a word
- Between recipes of one length, sharing comes first, then an affix, and then a compound.
- If two meanings want one form, it goes to the one that's fewer steps from the roots, and then to
  the more frequent. Steps are counted along the longest chain of links that could build a meaning,
  whether or not its word uses them. A circle is one step, and goes at its most frequent member's
  turn. A kept word counts as a root does here, however it was built.
- In a circle of links, whatever can be built whole is built. When nothing can, one word is
  shortened, and when none can be, the most frequent member that's left gets a root.
- Confusable meanings have different forms, which may still be only a letter apart.
- A gloss goes back one step, and names each stem by its word's first meaning. A shared word keeps
  its gloss.
- A word that's too long isn't recorded if another recipe gave one that could be used. If several
  forms that fit are all banned or taken, the reason for a root is about the shortest, and between
  those of one length, the earlier recipe's.

### Shortening
- Shortening clips the longest stem of a compound or a derived word again and again, until the word
  fits and its form is free. A stem keeps its first vowel, one with no known vowel loses a letter at
  a time, and an affix stays whole. Any blank letters that a cut leaves at the end of a stem go too.
- Every character in `vowels` is listed, even a space. So with "a e i o u", a stem may be cut at a
  space inside it.
- A vowel sign that's written in two parts carries both, so listing U+0BBE makes "கொ" a vowel. But
  listing the whole sign, or a letter such as "ஔ" or "أ", doesn't list the signs inside it.

### Roots
- A basic meaning that gets no root may still be built. A meaning whose sources have no word calls
  for a root at its own frequency.
- The rarest holder gives up its root first, and of two alike, the one that got it later. Of two
  meanings alike that have no word, the one that called for a root first gets it.
- A spare root is dealt by frequency along with the needed ones, so a basic meaning may get a longer
  root than a common one. Where that won't do, it comes from the roots that are left over.
- If a basic meaning, or one whose links offer nothing, can't trade its root for a shorter one, no
  less frequent one of those does, so that their roots stay in order.
- Whether speech gets longer on the whole is judged against a dictionary with no spare roots spent,
  counting each word as often as it occurs.
- A meaning has passed over a form if it would have had that form, whole or clipped, but for
  another's word. One that took a spare root instead doesn't count.

### Kept words
- Kept words come first in a dictionary, a step at a time outward from their roots, and within a
  step most frequent first. The order of the kept list only matters in a circle.
- Of the kept meanings with one form, the one that doesn't share has to be one that all the others'
  extension links lead to. A circle's root is the first listed of the members that could be that
  one, even if a later member has to be a root anyway.
- In a circle of kept words, one whose best recipe is ready goes first. Failing that, one that can
  be built whole does, and then one that's clipped, each time the first listed.
