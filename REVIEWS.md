# Reviews

## 2027-01-09, at 62612c4

I tried over 100 drawings and descriptions by hand: trails beside lines, joins, writing that looks
like a drawing, odd numbers, CRLF, tabs, the same page twice, and the column fed back in. I also ran
several batches of 40,000 random pages with a known reading, and pages of up to 6,000 panels or 150
nested insets, which each took under a second. Nothing panicked.

There are three bugs. Each gives a wrong column with no option, no warning and exit code 0.

### Bug 1. A caption in the next panel is taken over by a tail that ends at a name

```
+----------------+
| .-------.      |
| | Liar. |      |
| '-------'      |
|     o          |
|      o ANA     |
+----------------+

+----------------+
| .------------. |
| | Next day   | |
| '------------' |
+----------------+
```

**Right:** 1.1 has ANA's thought "Liar.", and 1.2 has the caption "Next day". The trail ends at ANA in
the first panel, and nothing is drawn from the caption. A balloon with no tail is a caption
(README.md), and no caption is marked as a thought (NOTES.md, rule 11).

**Got:** both are in 1.1, each headed `ANA (thought):`, and 1.2 is empty. So the caption has a wrong
panel, a speaker and the mark. With `\` for each `o`, the caption becomes ANA's speech in 1.1, and a
tail of one `\` is enough. It's right if either panel has a blank line beside the gutter.

### Bug 2. Two tails that pass on neighboring lines lose both speakers

```
+----------------------------+
| .-----.                    |
| | Hi! |------ BO  .-----.  |
| '-----'  ANA -----| Go! |  |
|                   '-----'  |
+----------------------------+
```

**Right:** BO says "Hi!" and ANA says "Go!". Each tail is a straight line that ends a space from its
name, and needs no arrowhead (README.md). Either balloon is read that way alone, and both are with
arrowheads.

**Got:** two captions, and the description `BO ANA`. Two `|` tails that pass in neighboring columns
do the same.

### Bug 3. A caption takes another balloon's trail, where a line would leave it alone

```
+--------------------+
| .----.   .-------. |
| | Hm |   | Later | |
| '----'   '-------' |
+--------------------+
       o
+--------------------+
|      o             |
|     o              |
|   ANA              |
+--------------------+
```

**Right:** 1.1 has the caption "Later", and 1.2 has ANA's thought "Hm". With `|`, `|` and `/` in the
bubbles' places, the caption does stay in 1.1 (NOTES.md, rules 11 and 12). NOTES.md also says that a
trail which starts behind a border, and is part of another balloon's trail, is only the other's.

**Got:** both are in 1.2, each headed `ANA (thought):`, and 1.1 is empty.

### For the owner to decide

These follow the rules as they're written, or fall in a gap that README.md or NOTES.md names. I ran
each, and each could hurt a writer. None gets a warning unless it says.

- **A stray mark becomes the speaker.** A trail that grows, as `o`, `o`, `O` above `ANA`, gives
  `O (thought):`, and ANA goes into the description. A bubble after a gap gives `o (thought):`, which
  is the open question in NOTES.md. A capital `V` for an arrowhead gives `V:`.
- **Part of a name or of a sentence becomes the speaker.** `OLD` above `TOM` gives `OLD:`. A tail at the
  start of `A storm hits ANA` gives `A:`, and one at `Ana stands` gives `Ana stands:`.
- **An arrow joins one way only.** If ANA's balloon has an arrow that leads on to a second balloon,
  the second is printed as a caption. Without the arrowhead it's ANA's.
- **A list under a caption makes it a thought.** `o milk` and `o eggs`, above `Ana shops`, give
  `Ana shops (thought):`.
- **A cloud isn't a balloon.** One drawn as `.~~~.`, `( Hm )` and `'~~~'` goes into the description.
- **Writing is lost as a number.** A description that's only `80s`, `3D` or `911` comes out empty. With
  `--by-numbers`, the dialogue `10. 9. 8.` comes out as `9. 8.`.
- **Numbers are only compared within a page,** so panels 5 and 6 may be followed by 3 and 4 on the next.
- **Some descriptions stop the run,** with an error about a broken box: `SOS ...---...`,
  `'Run---' she said`, `'no'-'yes'` and `1+-1`.
- **A line between two balloons that both lie over borders** adds a false panel, and the first balloon
  becomes a caption. That one gets warnings.
