# Reviews

## 2027-01-09, after bans

One bug, which is about speed. No wrong word, lost meaning or panic was found.

### Bug: a length limit in the hundreds takes minutes

Input: 100,000 meanings and 25,000 roots. 200 meanings are basic, and each of the others is a
compound of two earlier ones. The limit is 999, as someone might write for "no limit". `Shape` is
from tests/shapes.stet.

```stet
var sketch = Shape.layers.sketch(100_000), rng = random.new(1)
sketch.links = []
for n in 200..100_000 {
  (head, modifier) = (rng.below(n), rng.below(n))
  sketch.links += [Link("m{n}", :kind_of, "m{head}"), Link("m{n}", :related_to, "m{modifier}")]
}

dictionary = grow(sketch, Options { max_length: 999 })
```

Right: the dictionary in seconds. README.md gives 3 to 12 seconds for this many meanings, and warns
only of a limit in the thousands. No word in this dictionary is shortened, and a limit of 1,000,000
gives an equal one in 2 seconds.

The program took over 5 minutes (308 s and 325 s), though its answer was that same dictionary.

| `max_length` | 10 | 100 | 300 | 999 | 1,000,000 |
|-|-|-|-|-|-|
| Seconds | 3 | 13 | 65 | 308 | 2 |

A smaller language shows it too. With 10,000 meanings, each a kind of the one before it and related
to the one before that, a limit of 999 took 175 s, and a limit of 10 took 0.2 s.

### For the owner to decide

Each of these is allowed by README.md or NOTES.md, and could still hurt a user.

1. **Should a ban with a stray space be refused, as a root is?** With the root "ni" and the suffix
   "ke", banning "nike ", "nike\r" or U+FEFF and "nike" leaves road as "nike", with no warning. A
   list that's pasted or read from a file has such things in it.
2. **Should an invisible character that clings to a letter count as stray?** Rule 8 reads as if it
   does, but the root "wa" and U+200C (or U+FE0F) is accepted beside "wa", and two confusable
   meanings then look alike. With the suffix "ke" and U+200C, road reads as the banned "nike".
3. **Should a meaning that gets no word cost another its word?** "mouth" (100) is basic. "say" (800)
   is an extension of mouth and confusable with it, and "speech" (900) is derived from say. With two
   roots, all three have words. Add "uvula" (0), related to mouth: now speech has the root, and both
   say and uvula go without. You've ruled that frequency decides, but it only does so in the second
   case. README.md said that speech always gets the root, and is corrected in the next commit.
4. **Should one ban be able to change most of a dictionary?** In the tests' 50 languages of 130
   meanings, 1,802 built words that nothing comes from were banned, one at a time. 1,074 of the bans
   changed no other word, but 129 changed 20 or more, and one changed 89. Keeping words stops that.

### What was tried

- 1.1 million random languages of up to 400 meanings, from a new generator with many ties, circles,
  fusing accents and blank letters. Each was grown in four rounds, with more bans and some words
  kept. All passed tests/replay.stet, and kept their words when all were kept. None changed with
  repeated links, roots or affixes, input in NFD, frequencies near the largest Int, or the banned
  roots left out.
- About 400 timings, with up to 100,000 meanings, a million roots or 40 links for each meaning. Some
  had links both ways, all their words kept, or some kept and the rest banned. `families()` and the
  printed table were run at 100,000. Only the limit made any take minutes.
- README.md's three examples, from another project by `stet add`, and the demo.
- An empty sketch, every root banned, a kept form that's banned, a mistyped role, odd names, and
  limits of 1 and the largest Int.
