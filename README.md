# recut

`recut` turns comic pages, sketched as text boxes, into one column that scrolls on a phone. It finds the
order of the panels and balloons, and who speaks each balloon. It warns you where the order could be
read two ways, and where the layout disagrees with your numbers.

## Running it

This sketch is [examples/door.txt](examples/door.txt):

```
+--------------------+ +--------------------+
| 1. A knock.        | | 2. Bo, wet through |
|                .--------------.           |
|       ANA <----| Who's there? |           |
|                '--------------'           |
+--------------------+ +--------------------+
```

Build the program, and give it the sketch:

```
stet build -o tmp/recut
tmp/recut examples/door.txt
```

It prints this column. Most of the balloon lies over the second panel, but its tail ends at Ana, so it
goes in the first. The label 1.2 means the second panel that's read on page 1.

```
== Page 1 ==

+----------------------------------+
| [1.1] A knock.                   |
|                                  |
| ANA:                             |
| .--------------.                 |
| | Who's there? |                 |
| '--------------'                 |
+----------------------------------+

+----------------------------------+
| [1.2] Bo, wet through            |
+----------------------------------+
```

With no file, it reads standard input. `--width 28` sets the column's width, which is otherwise 36, and
`--by-numbers` lets your numbers settle the order. [examples/lighthouse.txt](examples/lighthouse.txt) is a
fuller page, which gets two warnings.

Warnings go to standard error. The exit code is 0 even with warnings, 1 for a broken sketch, 2 for a
wrong option or an unreadable file, and 3 if the column or a warning couldn't be written.

## Drawing a page

- **A page** starts at a line that begins with `==`, which may have a title.
- **A panel** is a rectangle of `-` and `|`, with a `+` wherever borders meet. Panels may share borders,
  or have spaces between them, which are gutters. Some of each side has to show. A panel inside another
  is an **inset**, and the one around it is its host.
- **A panel's number** is the first thing written in it: `3.`, `3)`, `3:`, `#3`, `3a.`, or `3` standing
  alone. Any other writing is the panel's description.
- **A balloon** has `.` for its top corners, `'` for its bottom ones, and sides of `|` or `( )`. It may
  cover borders and corners, but not another balloon. With no tail, it's a caption.
- **A tail** is a line of `|`, `-`, `/` and `\` that leads out of a balloon, and may end in `v`, `^`, `<`
  or `>`. It may bend by 45 degrees, and pass over or behind borders and other tails. It may also turn
  at a `+`, `.` or `'`, and then it needs the arrowhead. Balloons that a line joins share their speaker.
- **A speaker** is the name that a tail points at, from at most one line or two columns away. Keep two
  spaces between a name and other writing, or put only the name in capitals.
- **A thought** is a balloon that has trails, and no other tails. A trail is two or more bubbles, each an
  `o`, one to a line, that lead away from the balloon's top or bottom. The column heads such a balloon
  `ANA (thought):`.

Box-drawing characters (`┌─┐`, `╭─╮`, `→`) work too. Columns count as they look in a terminal.
[NOTES.md](NOTES.md) has the finer rules, such as how the slash in `w/` is told from a tail.

## How a page is read

A page is cut into rows at the gutters that run right across it, each row into columns from the left,
and so on. A panel's balloons are read from the top, then from the left, and its insets come after them.

An order is clear if the first box is wholly above the second, or is wholly to its left and the
second doesn't start higher. Anything else gets a warning, and so do rows that a wider gutter runs
down through.

The layout wins over your numbers, unless you pass `--by-numbers`. Then you can number balloons too, as
in `2. Left!`. Each group is read lowest first, where a group is a page's own panels, one panel's insets,
or one panel's balloons. With this option, two boxes are *settled* if both have numbers and the lower is
read first. They get no warning that they could be read two ways, but you're told if their numbers
overrule a clear layout.

## Limits

You get no warning of these, except where one is mentioned.

**Writing that has the page refused**
- Writing that looks like part of a box is reported as a broken one. `She turns---.`, `SOS ...---...`,
  `'Run---' she said` and `'no'-'yes'` are taken for broken balloons, and `1+-1` for a broken panel.
- A page is refused if a `-`, `/` or `+` in a panel of one line has a `+` just above it and below it.
  Move it by a column.

**Descriptions and numbers**
- Two blocks of description side by side are interleaved, line by line.
- A description that's only `80s`, `3D` or `911` is taken for the panel's number, and left out.
- `Panel 2` isn't a number, so it gets no warning if it's out of order.
- Numbers are only compared within a page, so 5 and 6 may be followed by 3 and 4 on the next.
- With `--by-numbers`, the dialogue `10. 9. 8.` loses its first word, so write `1: 10. 9. 8.`.
- An inset's first balloon starts the count afresh if it's numbered 1, so its host's 2 still speaks first.
- If you join two files, a byte order mark before the second's heading loses that page break. The
  heading is reported as writing outside every panel.

**Panels and borders**
- Clouds such as `.~~~.`, and boxes in double or heavy lines (`╔═╗`, `┏━┓`), are only writing.
- A `+` where a tail crosses something means that borders meet, so it can close a false box, or turn two
  tails that cross there. Draw a tail straight over what it crosses (`---->`) or behind it (`--|-|->`).
- A line between two balloons that both lie over borders cuts their panel in two, and you may only be
  warned of a caption. Keep one of them clear of every border, or give each its own tail.
- A balloon cuts its panel in two, sometimes with no warning, if it lies over the bottom border and touches
  the bottom corners of an inset at the top border.
- A balloon as tall as its panel has the page refused, if it lies between two `+`.
- Elsewhere too, the guess at a border that balloons hide can be wrong. Of 100,000 random pages, eight
  were refused, and two were misread with warnings. Many such guesses are slow if there's no empty line
  between the rows: 400 rows of them take about 15 s.
- A slip can turn a page into another valid drawing, as a letter that's typed over a border can. Of
  80,000 slips, two merged two panels unseen. Numbering the panels will usually show it.

**Names**
- A tail may take a sentence for its speaker. Three words or more get a warning, but not `Ana stands`,
  `ANA OPENS THE DOOR` or `花子は走る。雨が降る。`.
- A tail may take only a part: `OLD` above `TOM`, the `A` of `A storm hits ANA`, or the first word of
  `GUARD #2`, `DR. McCOY` or `ANA & BO`.
- A capital `O` for a last bubble, or a capital `V` for an arrowhead, becomes the speaker. So may a
  bubble after a gap that's a space from its name, as in `o ANA`.

**Tails and trails**
- A `\`, `|` or `-` in a description is a tail if it leads out of a balloon, and a list with `o` for its
  bullets is a trail. Keep those a space or a line away from any balloon.
- A real tail that runs into a stroke in writing, as in `w/`, `Ana v. Bo` or `sol o luna`, may take it.
- Capital `O`s and a sideways trail are only writing.
- A line with an arrowhead joins one way, so the balloon that it points at gets no speaker from it.
- A tail can't pass behind a caption. It joins the two, and the caption becomes speech.
- Any stroke that points right at a balloon leads out of it, even in the middle of another's tail.
- A tail with a border at each end is the balloon's that it leads from to a name. With a name at both
  ends or neither, each balloon has it.
- A turn that's right between two balloons is both of theirs, unless it opens toward one of them. A `'`
  opens up, and a `.` opens down.
- Two tails that are in line and touch are one line. A tail that passes behind another has to go
  straight on, and show again before it ends, and between two turns.
- A tail may go wrong if it bends where it touches another, or close to that one's name. So may a trail
  whose first bubble touches another trail.
- A line that joins two balloons, and bends or steps aside near some writing, is read as two tails with
  that writing for a name. At a bend it's still one line if either balloon has another tail, unless each
  part points at a different name.

## What's proved, and what's only tested

The proofs start from what was found in the text: each page's panels from front to back, with their
numbers and descriptions, and its balloons with their numbers, speakers and tail ends, and which
are thoughts. So if a drawing is misread, the column has that mistake too. The proofs also don't
rule out a crash.

**This is proved of the order.**
- Every panel and every balloon is in it exactly once.
- A balloon whose tail ends in a panel is put in that panel, or in the front one if there are several.
  A caption goes by its middle. If that point is in no panel, it's put in the nearest.
- A panel's balloons that have no number, or the same one, are in order from the top, and then from
  the left. With `--by-numbers`, two in one group that have different numbers come out lower first.
- A panel is an inset just when one behind it surrounds it, or is larger and has at least half of it.
  Its host is the first such panel, and always overlaps it and has its middle.
- An inset comes after its host, with nothing between them but that host's other insets and theirs.

**This is proved of the column.**
- Each page that has a panel or a title is printed, with its title and then its panels in order. Each
  panel's label, description, speakers and words are there once, and nothing else is. The proof ignores
  spaces, line breaks, `+`, `-` and `|`. Wrapping a text changes only its spaces.
- Just the balloons that were found to be thoughts have `(thought)` added, once, after their speakers. A
  balloon that's found to have tails of its own is a thought just if all of those are trails.
- A word that opens with four digits, such as a year, is never read as a panel's number.
- The column is written to standard output once, or else the exit code isn't 0. Only `--help` and the
  like write anything else there.

**It's proved that each of these gets a warning,** at its own place, or else the exit code isn't 0:
- A panel or a balloon that doesn't clearly follow one before it in its group, unless the two are
  settled. This check flags nothing else, and no unsettled pair can pass it both ways round.
- A host's balloon that doesn't clearly come before one in its insets, at any depth, unless the two
  are settled.
- The later of two settled boxes, if it's drawn clearly before the earlier. They may be in one group, or
  be a host's balloon and one in its insets. The warning names the first such box.
- An inset that reaches into a panel which its host doesn't overlap, unless it surrounds that panel.
- Each wide gutter that's found, unless `--by-numbers` has settled its two panels or swapped them.
- A balloon that's found to have a tail with no name, or one that may point at a sentence, and a
  caption that's found to have a mark in its outline.
- A number that doesn't rise above the one before it on its page, unless it's a balloon's that starts
  its panel afresh at 1 or 1a.
- A panel's number that comes after a skipped one, and a panel with no number on a page that has
  some, unless it's an inset.

**The rest is only tested:**
- Finding boxes, tails, trails, joins, names and numbers in the text, and reporting those that are broken
  or loose. That includes which panel is in front, which of a balloon's tails counts, telling writing
  from a tail, keeping close tails apart, and that a year reaches the description.
- That a balloon with no tail stays a caption, whether one that only shares tails is a thought, and that
  a trail gives the panel and the speaker that a line would.
- The order that the gutters give, and finding wide gutters.
- That boxes with no number keep their places in the column, and panels with equal numbers their
  order. Both are proved only of the step that reorders one group.
- That the column fits its width, how it's framed, and that a `+`, `-` or `|` in a text is kept.
- The other warnings, most of each one's wording, printing its line and column, and that there are
  no other false alarms.
- Reading the file and the options.

The tests paint random pages with a known reading, and expect the exact column and warnings. They also
damage those pages, crowd things around random tails, and run 10,000 panels. To run the proofs and the
tests, use `stet prove` and `stet test --scripts`. To read the code, start at `read_page` in
[src/sketch.stet](src/sketch.stet), which finds what's drawn, and [src/comic.stet](src/comic.stet), which
recuts it.
