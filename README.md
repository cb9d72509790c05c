# vocabulary

This Stet package grows a dictionary for an invented language from a few roots. Real languages make
"tear" out of "eye" and "water", and use one word for both "tongue" and "language". The package does
the same with your meanings, roots and affixes. It keeps common words short and confusable ones
distinct.

## Growing a dictionary

Add the package to your program with `stet add PATH/TO/THIS/FOLDER lang/vocabulary`. Then describe
your language in a `Sketch`, and pass that to `grow`. Each number is a frequency, on any scale.

```stet
import lang/vocabulary { Affix, Link, Meaning, Options, Sketch, grow }

fn main() {
  sketch = Sketch {
    meanings: [
      Meaning.basic("water", 600),
      Meaning.basic("eye", 250),
      Meaning.basic("tongue", 60),
      Meaning("language", 90),
      Meaning("tear", 25),
      Meaning("dialect", 8),
      Meaning("weeper", 2),
      Meaning("algebra", 1),
    ],
    links: [
      Link("tear", :kind_of, "water"),
      Link("tear", :related_to, "eye"),
      Link("weeper", :derived("AGENT"), "tear"),
      Link("language", :extension_of, "tongue"),
      Link("dialect", :extension_of, "language"),
      Link("dialect", :confusable_with, "language"),
    ],
    roots: ["wa", "mira", "lisa", "tokon"],
    affixes: [Affix.suffix("AGENT", "ri")],
  }

  dictionary = grow(sketch, Options { max_length: 6 })
  Console.print("{dictionary}")
  for family in dictionary.families() {
    Console.print("{family.root}: {family.members.join(", ")}")
  }
}
```

That program prints the dictionary, and then each root with its family of words.

```text
water     wa      'water'       root (basic)
eye       mira    'eye'         root (basic)
tongue    lisa    'tongue'      root (basic)
language  lisa    'tongue'      shared with tongue
tear      mirawa  'eye-water'   compound of eye and water
dialect   tokon   'dialect'     root (kept apart from language)
weeper    mirari  'tear-AGENT'  derived from tear, shortened from mirawari
algebra   -       -             unreachable: not linked to a basic meaning

wa: water, tear, weeper
mira: eye, tear, weeper
lisa: tongue, language
tokon: dialect
```

`grow` works outward from the meanings that you call basic, and chooses each word like this:

1. Basic meanings get roots, and so do those with nothing to build on. The more frequent get the
   shorter ones.
2. Any other meaning gets the shortest word that its links allow. It can't have a banned form or a
   confusable meaning's, or by chance sound like another word.
3. If only words over the length limit are left, one is shortened by clipping its stems after a
   vowel. If no word can be built, the meaning gets a fresh root.
4. Roots that are still spare go to common meanings whose words they would make shorter, and with
   `:replace` to words that were shortened.
5. A meaning whose root is longer than one that would stay unused trades it for that one.

If there are too few roots, the basic meanings have the first call on them, and among the rest the
more frequent come first.

demo/main.stet grows a larger language. Build it with `stet build demo/main.stet -o tmp/demo`.

### Links

`Link(from, kind, to)` lets the word for `from` be made from the word for `to`. It reads as a
sentence, so `Link("tear", :kind_of, "water")` says that a tear is a kind of water.

| Kind | What it means |
|-|-|
| `:kind_of` | `to` can be the head of a compound, as "water" is in "eye-water". |
| `:related_to` | `to` can be the modifier of a compound, as "eye" is in "eye-water". |
| `:derived(role)` | `to` can take an affix that has this role, as in "tear-AGENT". |
| `:extension_of` | The word for `to` can be stretched to cover `from`, so that they share it. |
| `:confusable_with` | The two never share a form, whichever way the link points. It builds nothing. |

A compound needs both a `:kind_of` link and a `:related_to` link. Each way to make a word that a
meaning's links offer is called a *recipe*.

### Options

| Option | Default | What it does |
|-|-|-|
| `max_length` | 10 | No word has more letters than this. A root that has more isn't used. |
| `remedy` | `:shorten` | With `:replace`, a long word gets a fresh root if one can be spared. |
| `vowels` | a, e, i, o, u and IPA's others, but not y | A stem is clipped just after one of these. |
| `common_frequency` | above the average | A meaning is common if it's at least this frequent. |
| `compound_order` | `:head_last` | A tear is "eye-water", or with `:head_first`, "water-eye". |

### What comes back

`grow` returns a `Dictionary`, which prints as the table above.

- `entries[meaning]` has a word's `form`, its literal `gloss` and its `origin`, which is a recipe or
  the reason for a root. Its `length_choice()` is `:shortened(full)` or `:replaced(full)` if the
  limit forced a choice, and `is_kept` says whether the sketch gave the form.
- `unreachable` lists each meaning that has no word, as `:not_connected` or `:out_of_roots(…)`.
- `families()` returns each root, with all the meanings whose words come from it.
- `form(meaning)` and `meanings_of(form)` look a word up either way.
- `ancestors(meaning)` returns the meanings that a word comes from, back to the roots.
- `words()` returns every meaning that has a word, with its form, ready to be kept.
- `unused_roots` lists the roots that are left, apart from any that are banned.

If the sketch has a mistake, `grow` fails with a `Problem`. The fine print below lists them all.

### Keeping words

A small change to a sketch can change most of its words. Adding a root or a meaning can even cost
other meanings their words. So to grow a language in rounds, keep the words that you have. To try
it, add `Word` to the import above, and put this at the end of `main`.

```stet
  var next = Sketch { ..sketch, kept: dictionary.words() }
  next.meanings += [Meaning.basic("I", 999), Meaning("equation", 3)]
  next.links.push(Link("equation", :extension_of, "algebra"))
  next.roots.push("hu")
  next.kept.push(Word("algebra", "aljabr"))  // You can coin a word yourself.
  Console.print("{grow(next, Options { max_length: 6 })}")
```

```text
water     wa      'water'       root (kept)
eye       mira    'eye'         root (kept)
tongue    lisa    'tongue'      root (kept)
dialect   tokon   'dialect'     root (kept)
algebra   aljabr  'algebra'     root (kept)
language  lisa    'tongue'      shared with tongue (kept)
tear      mirawa  'eye-water'   compound of eye and water (kept)
weeper    mirari  'tear-AGENT'  derived from tear, shortened from mirawari (kept)
I         hu      'I'           root (basic)
equation  aljabr  'algebra'     shared with algebra
```

A kept `Word` is a meaning and a form, and the list may be in any order. The meaning gets exactly
that form, which is never clipped, replaced, traded or given up. So the rules on choosing words and
sharing out roots speak only of the other words. The form needn't be one of your roots, but if it
is, that root is in use. A kept meaning counts as connected, as a basic one does.

The other meanings get their words from the roots that are left, and build on kept words or share
them like any others. If you keep all of a dictionary's words, with the same sketch and options, you
get the same words and the same unreachable meanings.

### Banning a form

If a word comes out rude, or as a brand name, add it to the sketch's `banned`. This too goes at the
end of `main`.

```stet
  banning = Sketch { ..sketch, banned: ["mirawa"] }
  Console.print("{grow(banning, Options { max_length: 6 })}")
```

```text
water     wa      'water'       root (basic)
eye       mira    'eye'         root (basic)
tongue    lisa    'tongue'      root (basic)
language  lisa    'tongue'      shared with tongue
tear      tokon   'tear'        root (mirawa is banned)
weeper    tokori  'tear-AGENT'  derived from tear, shortened from tokonri
dialect   -       -             unreachable: no root left (kept apart from language)
algebra   -       -             unreachable: not linked to a basic meaning
```

A ban is on a whole word, so a longer word may contain the form. A banned form is passed over, so
the next recipe is tried, or shortening goes on to its next cut. A meaning with no other way calls
for a root. A banned root counts as left out of your roots.

As here, a ban can change other words too. To stop that, keep them. **A sketch that keeps a word
whose form it bans is refused,** so leave that word out:
`kept: dictionary.words().filter(word => word.form != "mirawa")`.

## What's proved

These hold for every sketch and any options, given enough memory.

About who gets a word:
- `grow` always ends, and fails just when the sketch has one of the mistakes that are listed below.
- Every meaning gets a word or is listed as unreachable, and never both. Nothing else is listed.
- A meaning is `:not_connected` just when no chain of links joins it to a basic or a kept one. Any
  other goes without a word only if every root within the length limit is banned or is already some
  word's form.
- No meaning is out of roots while a less frequent one that isn't basic or kept has a root that no
  other word shares or is built from.
- Moving scarce roots only costs a meaning its word if it isn't basic or kept, and a more frequent
  one had no word before the move.
- Handing out spare roots never costs a meaning its word. If any meaning is out of roots, none has a
  root just for being common.

About the words:
- No word derives from itself, since each entry's origin names only entries that come before it.
- Meanings marked as confusable never have the same form.
- No word has a form that you banned, and none is over the length limit.
- Every kept meaning has just the form that you gave, in Unicode's normal form NFC, and only those
  entries say that they were kept. Each is built from kept words alone, or is a root whose reason is
  `:kept`.
- A built word follows a recipe that its links offer, and is spelled as that recipe says. For a
  shortened word, this is proved only of the full form that its entry names.

About what an entry records:
- A shortened word names its full form. If a meaning's links gave only words that are too long, its
  root names one of them, unless the meaning is basic or kept.
- A word that an entry calls too long is over the limit, and one that it calls banned is one that
  you banned. Either way, the meaning's links gave that word from older words.
- If a meaning is out of roots because of a ban, the form that it names is one that you banned.

About unused roots:
- `unused_roots` has just the roots that aren't banned and whose form no word has.
- A built word is *free to change* if it isn't kept, no other word is made from it, and no other
  meaning had to pass over its form. With `:replace`, no free word is shortened while an unused root
  is within the limit. With either remedy, no common meaning's free word is longer than an unused
  root.
- The *last step* of `grow`, which gives out the roots that are still unused, changes only free
  words, and only into roots.

## What's only tested

These things rest on the tests alone:
- which word a meaning gets, its gloss, and that no two words sound alike by chance;
- that a word is built where one can be, before any spare root is spent, and that a meaning which
  could be built is never out of roots;
- which letters are vowels, where a stem is cut, that a shortened word is a clipping of its full
  form, and that shortening skips no form that would fit;
- the other reasons that an entry gives, such as a form that was taken, and that a "common" root is
  for a common meaning and is shorter than the word that it replaced;
- that a root which isn't kept is one of yours, who gets the shorter roots, and the order in which
  spare roots go out;
- when roots run short, that basic meanings have the first call, which rarer meaning gives way, and
  that one keeps a root that another word comes from;
- which forms were passed over, and so which words are free to change;
- that keeping all of a dictionary's words is accepted and changes none;
- whether a kept word counts as built, which recipe it's given, and which of a circle is the root;
- that an accepted ban changes nothing if it's no root, no kept word and nothing that a recipe could
  spell;
- that every word is in NFC, without which the proofs don't rule out a banned or a confusable form
  whose accents are encoded another way;
- what counts as blank or has a blank edge, and that a refusal names the right meanings;
- what a `Dictionary`'s methods return, and its printed table.

## Fine print

The rest of this page has the exact rules and the rare exceptions. NOTES.md has the smaller rules,
such as how ties are broken.

### Mistakes that are refused

`grow` fails with a `Problem` if:
- A name, a root, an affix or the role of an affix or a link is blank, which means that it's empty
  or has only blank letters.
- A meaning is listed twice or has a negative frequency.
- A link names an unknown meaning, or joins one to itself.
- A root or a ban begins or ends with a blank letter, such as a carriage return.
- A prefix begins with a blank letter, or a suffix ends with one.

It also fails, with a problem that names the meanings, if:
- A kept meaning isn't in the sketch, or is kept twice.
- A kept form is empty, begins or ends with a blank letter, is over the length limit, or is banned.
- Two kept meanings have one form, and either they're confusable, or extension links among the kept
  meanings with that form don't lead from both to one meaning.

Nothing is trimmed. A space is allowed inside a root or a ban, and where an affix meets its stem. A
ban may be empty, and it does no harm to list one twice, or to ban a form that no word could have.

### Letters

Forms are put in NFC, including kept and banned ones, and case matters. A letter with its accents
counts as one letter.

A letter is blank if Unicode classes all of its characters as white space or as default-ignorable.
An invisible character that clings to a letter, such as U+200C, is part of that letter. It's
accepted, and makes a different form. Other forms that merely look alike, such as a Latin "a" and a
Cyrillic "а", count as different too.

A letter counts as a vowel if it's in `vowels`, whatever its case or accents, or if it carries a
vowel sign that's there, as "का" carries U+093E. A vowel sign is a character that clings to the
letter before it and that Unicode classes as alphabetic. An accent, a tone mark or a virama isn't
alphabetic, so listing "á" doesn't make "ń" a vowel. The rule's limit is that it knows nothing of
sound. A few other marks are alphabetic too, such as the anusvara in "अं", so if you list one, any
letter that carries it is a vowel. A vowel that isn't written, like the "a" in "क", isn't seen.

### When a meaning needs a root

Where links go in a circle, some meaning has to go first, and it chooses from the words that there
are by then.

A meaning that needs a fresh root because no word can be built, or to break a circle of links, gets
one as short as its frequency earns. It may get a longer one if that would cost a meaning its word
or make speech longer on the whole, if the tries run out (see "Speed"), or if spare roots have
changed the words before it.

If a ban left it no other way, its reason is `:blocked(:banned(form))`, unless there's a word that
was too long to name first.

### Too few roots

Basic meanings have the first call on roots, however rare they are. Among the rest, a rarer meaning
gives up its root to a more frequent one that has no word, and between equal frequencies, a root
stays where it went first. But **a rare meaning keeps a root that another word shares or is built
from,** even if a far more frequent one then goes without.

**Frequency alone decides who gets a root that's given up.** It goes to "speech" (900) and not to
"say" (800), even if speech is derived from say, so that both could have had a word. But if no other
meaning takes that root first, say gets it, and speech is built.

Whatever can be built from a meaning that gains a root gets its word. One that loses its root is
built if it can be, and is otherwise listed as out of roots.

The dictionary is then grown again with the roots in their new hands. If that would cost a meaning
its word, or the tries run out, the built words stay as they were chosen, and the new ones come
after them. That's rare in a small language and usual in a very large one. A word may then miss a
shorter form that a new one would allow, and it keeps its form if a new one wants it too. A meaning
that has just got a root may have a longer one than its frequency earns, or have one although it
could now be built.

Basic meanings and those with nothing to build on end with their roots in order of frequency. The
one exception is a meaning that has only just got its root, which may keep a longer one than its
frequency earns. Otherwise, if a root that came free has upset the order, they trade. Very rarely a
word that's built on one of those roots then clashes with another, and its meaning goes without,
since the order comes first.

### Spare roots

A meaning that has no other way to get a word comes first. If too few roots are then left for the
words that are free to change, they go to the more frequent meaning, and then to the earlier one.
The entry names the long word that its root replaced, or else says that the meaning is common.

A word that isn't free gets a spare root where it can, and what's made from it is built again. **It
may be passed over,** and stay long beside an unused root, if building again would cost a meaning
its word, take a root from a more frequent free word or, with `:shorten`, make speech longer on the
whole. It may also be passed over when the tries run out. A trade for a shorter root may be passed
over for the same reasons.

Any free word that's still waiting then gets its root in the last step, which changes no other
entry. That's rare in a small language and usual in a very large one, and has two effects:
- Another entry stays as it was chosen, so it may miss a shorter word that the new root would allow,
  or name a long or banned word that was spelled with the old form.
- A word that only becomes free in this step can't take back a root that the step has given out.

### The history of a kept word

A kept word's history is worked out from its form, whether or not its meaning is basic:
- It's built if a recipe that its links offer spells it from other kept words. That may be whole or,
  if the whole is over the limit, any form that shortening passes through. Whole comes before
  clipped, and recipes otherwise go in the usual order.
- If none does, it's a root whose reason is `:kept`, and it records no replacement.
- Kept meanings with one form have one word, which all but one of them share.
- Where kept words could only come from one another, the first listed of those is the root. In any
  other circle, one word may have to go first, and it chooses from the words that there are by then.

**A form can't always tell how it first came about.** A root that happens to be spelled like one of
its recipes counts as built, and a word that two recipes spell may be given the other one. A built
word becomes a root if you don't keep its sources, or raise the limit so that its whole form would
fit. A root no longer says why it was needed, or which long word it replaced. None of that changes
a form.

Circles within circles are followed to any depth among 1,000 kept words, and 10 deep among 100,000.
Below that, the words that still can't be built become roots in the list's order, even one that
could have come from a later root.

### Speed

100,000 meanings with four links each take about 3 to 12 seconds, whether few or all are kept, even
with 100,000 banned forms. Every modifier of a meaning is tried with every head, so tens of heads
and modifiers on every meaning can already be slow. So can a meaning with many thousands of links,
if they lead into one long circle or to meanings that gain roots from rarer ones.

A `max_length` of up to 1,000 takes seconds too. Time and memory grow with the words' letters,
though, so a far higher one can be slow: compounds of compounds can double in length at each step,
and only the limit stops them.

Each try at moving roots grows the whole dictionary, so the number of tries is limited. The roots
that are left over get about 100 tries up to 1,000 meanings, and only one at 100,000. Trades for
shorter roots have as many again.

### Where the proofs stop

- The proofs are about `entries`, `unreachable` and `unused_roots`.
- An entry's record is proved true of the older words as they were before the last step, which may
  since have changed some.
- `grow` is proved not to panic, apart from two places. One is the `graph` package's search for
  circles, which is only tested, and is proved to be given a valid graph. The other is two sums that
  are checked at run time, and can only overflow with more words than memory holds.
- `ancestors` checks at run time that a word's sources have entries.
- Counting letters and NFC are left to the `unicode` package. The claims of std, `unicode` and
  `graph` are assumed.
- `stet add` still counts some calls of `panic` and loops that may not end, since it doesn't run the
  proofs. `stet prove deps` does.

### What the tests cover

tests/replay.stet works out every entry again by itself, for thousands of random languages in ten
alphabets, and for large ones of up to 50,000 meanings. At 100,000 it checks each built word, but
not who got the spare roots, or every root's reason. Languages that are short of roots are replayed
in full at that size too. In those, it lets a word pass over a root's form that a later entry has,
as one does when that root has changed hands.

The small languages are also grown again with words kept or banned. tests/circles.tests checks
circles of kept words against a slow search, tests/vowels.tests cuts stems in several scripts, and
test/limits.stet times length limits of up to 1,000.
