# Reviews

## 2027-01-09, after bans

One bug, which is about speed. No wrong word, lost meaning or panic was found.

### Bug: a length limit in the hundreds takes minutes

Input: 100,000 meanings and 25,000 roots. 200 meanings are basic, and each of the others is a
compound of two earlier ones. The limit is 999, as someone might write for "no limit". `Shape` is
from tests/shapes.stet.

```stet
var sketch = Shape.layers.sketch(100_000), rng = random.new(1)
sketch.links = []
for n in 200..100_000 {
  (head, modifier) = (rng.below(n), rng.below(n))
  sketch.links += [Link("m{n}", :kind_of, "m{head}"), Link("m{n}", :related_to, "m{modifier}")]
}

dictionary = grow(sketch, Options { max_length: 999 })
```

Right: the dictionary in seconds. README.md gives 3 to 12 seconds for this many meanings, and warns
only of a limit in the thousands. No word in this dictionary is shortened, and a limit of 1,000,000
gives an equal one in 2 seconds.

The program took over 5 minutes (308 s and 325 s), though its answer was that same dictionary.

| `max_length` | 10 | 100 | 300 | 999 | 1,000,000 |
|-|-|-|-|-|-|
| Seconds | 3 | 13 | 65 | 308 | 2 |

A smaller language shows it too. With 10,000 meanings, each a kind of the one before it and related
to the one before that, a limit of 999 took 175 s, and a limit of 10 took 0.2 s.

### For the owner to decide

Each of these is allowed by README.md or NOTES.md, and could still hurt a user.

1. **Should a ban with a stray space be refused, as a root is?** With the root "ni" and the suffix
   "ke", banning "nike ", "nike\r" or U+FEFF and "nike" leaves road as "nike", with no warning. A
   list that's pasted or read from a file has such things in it.
2. **Should an invisible character that clings to a letter count as stray?** Rule 8 reads as if it
   does, but the root "wa" and U+200C (or U+FE0F) is accepted beside "wa", and two confusable
   meanings then look alike. With the suffix "ke" and U+200C, road reads as the banned "nike".
3. **Should a meaning that gets no word cost another its word?** "mouth" (100) is basic. "say" (800)
   is an extension of mouth and confusable with it, and "speech" (900) is derived from say. With two
   roots, all three have words. Add "uvula" (0), related to mouth: now speech has the root, and both
   say and uvula go without. You've ruled that frequency decides, but it only does so in the second
   case. README.md said that speech always gets the root, and is corrected in the next commit.
4. **Should one ban be able to change most of a dictionary?** In the tests' 50 languages of 130
   meanings, 1,802 built words that nothing comes from were banned, one at a time. 1,074 of the bans
   changed no other word, but 129 changed 20 or more, and one changed 89. Keeping words stops that.

### What was tried

- 1.1 million random languages of up to 400 meanings, from a new generator with many ties, circles,
  fusing accents and blank letters. Each was grown in four rounds, with more bans and some words
  kept. All passed tests/replay.stet, and kept their words when all were kept. None changed with
  repeated links, roots or affixes, input in NFD, frequencies near the largest Int, or the banned
  roots left out.
- About 400 timings, with up to 100,000 meanings, a million roots or 40 links for each meaning. Some
  had links both ways, all their words kept, or some kept and the rest banned. `families()` and the
  printed table were run at 100,000. Only the limit made any take minutes.
- README.md's three examples, from another project by `stet add`, and the demo.
- An empty sketch, every root banned, a kept form that's banned, a mistyped role, odd names, and
  limits of 1 and the largest Int.

## 2027-01-09, a second look

Three small bugs. No code has changed since the review above, so its bug stands too. That review
leaned on tests/replay.stet, so this one tried what the replay doesn't check, or does just as the
code does. No panic was found, and nothing that's proved was contradicted.

### Bug: a vowel sign that's listed in `vowels` is ignored

Input: a language in Devanagari, with its vowel letters and vowel signs listed.

```stet
sketch = Sketch {
  meanings: [Meaning.basic("eye", 9), Meaning.basic("water", 8), Meaning("tear", 1)],
  links: [Link("tear", :kind_of, "water"), Link("tear", :related_to, "eye")],
  roots: ["आकाशी", "पानी"],  // ā-kā-śī and pā-nī
}

dictionary = grow(sketch, Options { max_length: 4, vowels: "अआइईउऊएऐओऔािीुूेैोौ" })
```

Right: tear is "पानीआका" (pā-nī-ā-kā). A stem is cut just after one of `vowels` until the word fits,
"का" ends in the listed U+093E, and that cut gives four letters. In Latin letters, with a limit of
7, the program does give "pānīākā".

The program gave "पानीआ" (pā-nī-ā), which loses a syllable that would fit. It can also cut where no
listed vowel is. With "किताबघर" for "आकाशी" and a limit of 6, tear is "पानीकिताबघ", just as with no
vowels listed, and not "पानीकिता". In Thai, with the roots "ดีนก" and "มี", U+0E35 as the vowel and
a limit of 3, it's "มีดีน" and not "มีดี". There's no warning.

### Bug: a basic meaning gets a longer root than a rarer one that has nothing to build on

Input, with the default options:

```stet
sketch = Sketch {
  meanings: [
    Meaning.basic("mouth", 68), Meaning.basic("go", 60), Meaning.basic("sun", 51),
    Meaning("speech", 96), Meaning("say", 83), Meaning("road", 52),
    Meaning("foot", 48), Meaning("lip", 44),
  ],
  links: [
    Link("say", :extension_of, "mouth"), Link("say", :confusable_with, "mouth"),
    Link("speech", :extension_of, "say"), Link("road", :derived("PLACE"), "go"),
    Link("foot", :related_to, "go"), Link("lip", :related_to, "mouth"),
  ],
  roots: ["o", "ni", "sul", "nike", "tokoro"],
  affixes: [Affix.suffix("PLACE", "ke")],
}
```

Right: sun (51) is "nike" and foot (48) is "tokoro". README.md's step 1 says that among such
meanings the more frequent get the shorter roots. Its exception is for one that has just got a root,
and a basic one has had its root all along. Nothing is built on either word, so no other would
change. With "pelu" in place of "nike", the program does put them in order.

The program made sun "tokoro" and foot "nike". This is rare: a basic meaning lost out like that in 2
of about 2.7 million random languages, and in none whose roots went around at the first try.

### Bug: a link with a blank role is accepted

Input: the basic meanings "eye" and "water", "tear" with `Link("tear", :derived(""), "eye")` and the
same with the role " ", and the roots "mi", "wa" and "to".

Right: a `Problem`. README.md says that `grow` fails if a role is blank, and no affix can ever have
that role. Or else README.md should say that it means only an affix's role.

The program accepted it, and spent "to" on tear, as "root (nothing to build on)". It also accepts a
meaning whose name is only U+200B, which README.md calls a blank letter.

### For the owner to decide

README.md allows each of these. The numbers go on from the list above.

5. **Should adding a root be able to cost meanings their words?** "water" (50) is basic, and "stone"
   (90) is only related to it. "river" (30) is water and the suffix "gon", "boat" (20) is river and
   "li", and "sailor" (10) is boat and "ri". With a limit of 6 and the root "wa", only stone has no
   word. Add "stran" for it, and stone takes "wa", water gets "stran", and the other three are out
   of roots. If stone had "stran", all five would have words, as they do if you keep it. One more
   long root meant fewer words in 74 of 8,000 languages of up to 250 meanings. More rarely, one more
   short root costs a word where every meaning had one and a root was unused, which rule 6 seems to
   forbid.
6. **Should a needed root be as short as it can be, if it can't be as short as it earns?** "a" (45)
   and "b" (16) are basic. "c" (22) is "a" with the prefix "a", and "d" (22) is an extension of c.
   "e" (1) is "a" with the suffix "ka", and "f" (58) is an extension of e and confusable with it.
   With a limit of 6 and the roots "so", "supi" and "etosa", the most frequent meaning, f, gets the
   longest, since giving it "so" would make speech longer. But it could trade with b, and change
   nothing else.
7. **Is it all right that tens of links can take over a minute?** README.md warns of hundreds. 5,000
   meanings, each with 10 heads and 20 modifiers among the earlier ones, took 98 s with a limit of
   4, `:replace`, every meaning common and 50,000 roots, of which 2,550 fit. With a limit of 6, it
   took 11 s.

### What was tried

- About 2.7 million random languages of up to 250 meanings, some with kept words and bans, held to
  rules that the replay leaves out: who has the shorter roots, whether a harmless trade was missed,
  who loses a word when roots change hands, and what adding one root does. Some of each kind that
  stood out were shrunk and read by hand.
- About 3,700 timings of 300 to 9,000 meanings, which get far more tries than 100,000 do. They had
  up to 35 links each, 10 affixes for one role, and every run of syllables as a root, up to 350,000.
  Many were short of roots. Only the one in question 7 took over a minute.
- Clipping in Devanagari, Thai and Hangul, and the printed table with a tab and a newline in a name.
