# Reviews

## 2027-01-09, at 62612c4

I tried over 100 drawings and descriptions by hand: trails beside lines, joins, writing that looks
like a drawing, odd numbers, CRLF, tabs, the same page twice, and the column fed back in. I also ran
several batches of 40,000 random pages with a known reading, and pages of up to 6,000 panels or 150
nested insets, which each took under a second. Nothing panicked.

There are three bugs. Each gives a wrong column with no option, no warning and exit code 0.

### Bug 1. A caption in the next panel is taken over by a tail that ends at a name

```
+----------------+
| .-------.      |
| | Liar. |      |
| '-------'      |
|     o          |
|      o ANA     |
+----------------+

+----------------+
| .------------. |
| | Next day   | |
| '------------' |
+----------------+
```

**Right:** 1.1 has ANA's thought "Liar.", and 1.2 has the caption "Next day". The trail ends at ANA in
the first panel, and nothing is drawn from the caption. A balloon with no tail is a caption
(README.md), and no caption is marked as a thought (NOTES.md, rule 11).

**Got:** both are in 1.1, each headed `ANA (thought):`, and 1.2 is empty. So the caption has a wrong
panel, a speaker and the mark. With `\` for each `o`, the caption becomes ANA's speech in 1.1, and a
tail of one `\` is enough. It's right if either panel has a blank line beside the gutter.

### Bug 2. Two tails that pass on neighboring lines lose both speakers

```
+----------------------------+
| .-----.                    |
| | Hi! |------ BO  .-----.  |
| '-----'  ANA -----| Go! |  |
|                   '-----'  |
+----------------------------+
```

**Right:** BO says "Hi!" and ANA says "Go!". Each tail is a straight line that ends a space from its
name, and needs no arrowhead (README.md). Either balloon is read that way alone, and both are with
arrowheads.

**Got:** two captions, and the description `BO ANA`. Two `|` tails that pass in neighboring columns
do the same.

### Bug 3. A caption takes another balloon's trail, where a line would leave it alone

```
+--------------------+
| .----.   .-------. |
| | Hm |   | Later | |
| '----'   '-------' |
+--------------------+
       o
+--------------------+
|      o             |
|     o              |
|   ANA              |
+--------------------+
```

**Right:** 1.1 has the caption "Later", and 1.2 has ANA's thought "Hm". With `|`, `|` and `/` in the
bubbles' places, the caption does stay in 1.1 (NOTES.md, rules 11 and 12). NOTES.md also says that a
trail which starts behind a border, and is part of another balloon's trail, is only the other's.

**Got:** both are in 1.2, each headed `ANA (thought):`, and 1.1 is empty.

### For the owner to decide

These follow the rules as they're written, or fall in a gap that README.md or NOTES.md names. I ran
each, and each could hurt a writer. None gets a warning unless it says.

- **A stray mark becomes the speaker.** A trail that grows, as `o`, `o`, `O` above `ANA`, gives
  `O (thought):`, and ANA goes into the description. A bubble after a gap gives `o (thought):`, which
  is the open question in NOTES.md. A capital `V` for an arrowhead gives `V:`.
- **Part of a name or of a sentence becomes the speaker.** `OLD` above `TOM` gives `OLD:`. A tail at the
  start of `A storm hits ANA` gives `A:`, and one at `Ana stands` gives `Ana stands:`.
- **An arrow joins one way only.** If ANA's balloon has an arrow that leads on to a second balloon,
  the second is printed as a caption. Without the arrowhead it's ANA's.
- **A list under a caption makes it a thought.** `o milk` and `o eggs`, above `Ana shops`, give
  `Ana shops (thought):`.
- **A cloud isn't a balloon.** One drawn as `.~~~.`, `( Hm )` and `'~~~'` goes into the description.
- **Writing is lost as a number.** A description that's only `80s`, `3D` or `911` comes out empty. With
  `--by-numbers`, the dialogue `10. 9. 8.` comes out as `9. 8.`.
- **Numbers are only compared within a page,** so panels 5 and 6 may be followed by 3 and 4 on the next.
- **Some descriptions stop the run,** with an error about a broken box: `SOS ...---...`,
  `'Run---' she said`, `'no'-'yes'` and `1+-1`.
- **A line between two balloons that both lie over borders** adds a false panel, and the first balloon
  becomes a caption. That one gets warnings.

## 2027-01-09, a second review, at db1832d

I looked where the first didn't: tails that turn or cross, hyphens in line with a tail or a corner,
odd panel shapes, and files. I tried about 80 drawings by hand, and about 190,000 random pages with a
known reading, with insets at borders and over gutters. I also ran 40,000 pages damaged with wide,
combining and control characters, the example cut short at every byte, a link, a folder, UTF-16, a full
disk, and a chain of 3,000 joined balloons. Nothing panicked, and nothing timed took over a second.
Under 1% of the random pages were refused or read another way. Those that I looked at mostly had two
fair readings, a blank gutter that's warned of, or a border hidden by a balloon.

There are four more bugs, with no option. The first three give a wrong column with no warning and exit
code 0. The first review's three are still open.

### Bug 4. A balloon beside the turn in another's tail takes that tail

```
+--------------------+
| .-----.            |
| | Hi! |            |
| '-----'            |
|    |               |
|    '-------> ANA   |
| .----------.       |
| | Next day |       |
| '----------'       |
+--------------------+
```

**Right:** ANA says "Hi!", and "Next day" is a caption. The tail comes down from "Hi!" and turns right.
Nothing leads out of the caption, and a balloon with no tail is a caption (README.md).

**Got:** both are headed `ANA:`. It's the same with `╰──→`, whose corner plainly opens upward, and for
a caption above or beside a `.` turn. If the lower balloon is BO's thought, with a trail of its own, it's
headed `ANA & BO:` and loses its mark (NOTES.md, rule 11). It's right with a blank line above the caption.

### Bug 5. A slanting tail that meets a level or upright one gets that one's speaker

```
+------------------------+
|        .-----.         |
|        | Hi! |         |
|        '-----'         |
| .-----.   \            |
| | Go! |----\-----> ANA |
| '-----'     BO         |
+------------------------+
```

**Right:** BO says "Hi!" and ANA says "Go!". A tail "may pass over or behind borders and other tails"
(README.md), and this one goes straight on to BO.

**Got:** ANA says both, and `BO` is the description. The two needn't cross: it's the same if the tail
is only `\ BO`, on the line above an unbroken arrow. If the slant goes on for a stroke past the arrow,
one balloon still gets the other's speaker, whichever is drawn on top, and the only warning is of a
loose line. Unlike in bug 2, the arrowhead doesn't help. Tails that cross at right angles are read
rightly.

### Bug 6. A hyphen in a name joins the balloons above and below it

```
+------------------+    +------------------+
|    .-----.       |    |  .----------.    |
|    | Hi! |       |    |  | Next day |    |
|    '-----'       |    |  '----------'    |
|       |          |    |   MARY-JO        |
|   MARY-JO        |    |       |          |
|       |          |    |    .-----.       |
|    .-----.       |    |    | Hi! |       |
|    | Go! |       |    |    '-----'       |
|    '-----'       |    |                  |
+------------------+    +------------------+
```

**Right:** in 1.1, MARY-JO says both, since each tail points at her name. In 1.2 she says "Hi!", and
"Next day" is a caption, since nothing is drawn from it and writing never gives a balloon a speaker
(NOTES.md, rule 8). That's the reading with `MARY JO`.

**Got:** 1.1 has two captions, and the description `MARY-JO`. In 1.2 the caption is headed `MARY-JO:`.

### Bug 7. A hyphen in a one-line panel has a sound page refused

```
+----------+----------+
| 1. Ana   | 2. Bo    |
+----------+----------+
| 3. A well-lit room  |
+----------+----------+
| 4. Ana   | 5. Bo    |
+----------+----------+
```

**Right:** five panels, as with `well lit`. Every box is whole, panels may share borders, and a
description comes out whole (README.md, and NOTES.md, rule 9). There's no balloon, so README.md's known
failures don't cover it.

**Got:** no column, exit code 1, and at 3:1, which is nowhere near the hyphen, `the lines from this +
don't make a rectangle that shows some of each side`. The `/` of `INT./EXT.` or the `+` of `Ana + Bo`
in that column does the same.

### For the owner to decide

These follow the rules as they're written, or fall in a gap that README.md or NOTES.md names. I ran
each, and none is in the first review's list. None gets a warning unless it says.

- **A description in capitals becomes the speaker.** A tail at `ANA OPENS THE DOOR` gives
  `ANA OPENS THE DOOR:`, and the panel loses its description. So does a sentence with no spaces, such as
  `花子は走る。雨が降る。`.
- **Some whole names are cut, even where they stand alone.** An arrow at the start of `GUARD #2` gives
  `GUARD:`, `DR. McCOY` gives `DR:`, and `ANA & BO` gives `ANA:`.
- **A slanting trail can't pass behind a level tail,** as NOTES.md allows only right angles. With one
  bubble on each side, the thought becomes a caption, and `o o BO` goes into the description.
- **A tail can't pass behind a caption.** It joins the two, so the caption becomes speech.
- **A balloon as tall as its panel has the page refused,** if it lies between two `+`, as it would in
  bug 7's middle row. README.md gives this kind of failure as rare, but that layout is a common one.
- **A balloon can cut a panel in two** if it touches the bottom corners of an inset at the top border,
  and lies over the bottom border. Two random pages got a false, blank panel this way with no warning,
  though README.md says that the misread pages it found had warnings.
- **An inset in double or heavy lines,** `╔═╗` or `┏━┓`, isn't a panel. Its frame and its words go into
  the host's description, though README.md says that box-drawing characters work.
- **Joined files lose a page break** if the second starts with a byte order mark and then its heading.
  The two pages are read as one, with a warning that the heading is outside every panel.
