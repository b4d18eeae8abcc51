# recut

Reads comic pages that are sketched as text boxes, finds the order of their panels and balloons, and
prints them as one column for a phone. It warns where the order could be read two ways, and where
the layout disagrees with the writer's numbers.

    stet build -o tmp/recut
    tmp/recut examples/lighthouse.txt              # with no file, it reads standard input
    tmp/recut examples/lighthouse.txt --width 28   # the column is 36 wide unless you say
    tmp/recut examples/lighthouse.txt --by-numbers # your numbers settle the order

The column goes to standard output, and warnings go to standard error. The exit code is 0 even with
warnings, 1 for a broken sketch, 2 for a wrong option or an unreadable file, and 3 if the column or
a warning couldn't be written.

## Drawing a page

This is [examples/lighthouse.txt](examples/lighthouse.txt):

```
== The lighthouse ==
+------------------------------+ +-----------------------------+
| 1. A storm. The lamp is out. | | 2. The top of the stairs.   |
|                              | |                             |
|                            .-----------------.               |
|              MARA <--------| Who's up there? | +-----------+ |
|                            '-----------------' | 3. A wet  | |
|                              | |               | footprint | |
|                              | |               +-----------+ |
+------------------------------+ +-----------------------------+

+------------------------------+ +-----------------------------+
| 4. The lamp room.            | | 5. The lamp blazes.         |
|   .----------.               | |                             |
|  ( Only me.   )              | |   .--------------------.    |
|   '----------'               | |   | The boats all came |    |
|        \                     | |   | home that night.   |    |
|        OLD TOM               | |   '--------------------'    |
+------------------------------+ |                             |
+------------------------------+ |                             |
| 6. Tom strikes a match.      | |                             |
+------------------------------+ +-----------------------------+
```

It makes [this column](examples/lighthouse.out), where Mara's balloon is in her own panel although
most of it lies in the next, and these warnings. Panel 1.6 is the sixth that's read on page 1.

```
examples/lighthouse.txt:12:34: warning: panel 1.6 could also be read before 1.5, as it starts higher up
examples/lighthouse.txt:12:34: warning: panel 1.6 is numbered 5, but the layout puts it after 1.5, which is numbered 6
```

- **A page** starts at a line that begins with `==`, which may have a title.
- **A panel** is a rectangle of `-` and `|`, with a `+` wherever borders meet. Panels may have
  gutters or share borders, and some of each side has to show. One inside another is an **inset**.
- **A number** is the first thing written in a panel: `3.`, `3)`, `3:`, `#3`, or `3` standing alone.
  `3a` works too. It has three digits at most unless it starts with `#`, so `1985.` isn't one. Any
  other writing describes the panel.
- **A balloon** has `.` for its top corners, `'` for its bottom ones, and sides of `|` or `( )`. It may
  cover borders and corners, but not another balloon. With no tail, it's a caption. A mark in its
  outline, as in `'--v--'`, is no tail, so a caption with `v`, `^`, `<`, `>`, `/` or `\` there gets a warning.
- **A tail** is a line of `|`, `-`, `/` and `\` that leads out of a balloon, and may end in `v`, `^`, `<`
  or `>`. It may bend by 45 degrees, and pass over or behind borders. It may also turn at a `+`, `.` or
  `'`, and then it needs the arrowhead. It may start with a turn, but a balloon gets nothing from a turn
  that another's tail leads into. A balloon whose line leads to another shares that one's tail, if the
  line is drawn right up to both. One that stops at a border is only the balloon's that it leaves.
  - **The limit:** a line or a trail that has a border at each end may be read from either. It's the
    balloon's that it leads from to a name. With a name at both ends or neither, each has it for a tail.
    A turn that's right between two balloons is both of theirs too, unless it's a `'`, which opens up,
    or a `.`, which opens down, and one of them is on that side. And any stroke that points right at a
    balloon leads out of it, even one in the middle of another's tail.
- **A trail** is a tail of two or more bubbles, each an `o`, one to a line. It starts on the line just
  above or below its balloon and leads away, and each bubble is in the last one's column or one to either
  side. It ends at its last bubble, and points the way of its last step. Where it goes straight it may
  pass behind borders and lines, but a bubble that's drawn on a border breaks that border.
  - An `o` in a panel is **loose** if it's no part of a trail, and has no writing within one space of it
    on its line. A single bubble is loose, and so are those after a gap. It's never a speaker. It stays
    in the description, and gets a warning.
  - **The limit:** capital `O`s, a sideways trail and any other `o` are only writing, and get no warning.
    So a bubble after a gap that's a space from its name, as in `o ANA`, may become part of the speaker.
- **Where tails are close,** lines and trails may cross a line at any angle, over it or behind it. A
  tail that would reach a name if it were drawn alone keeps that name. One that wouldn't may run into
  another tail, and share its speaker.
  - **The limit:** two tails that are in line and touch are one line. A tail that passes behind another
    has to go straight on, and show again before it ends, and between two turns. A tail may go wrong if
    it bends where it touches another, or close to that one's name, so bend it a little further off.
    The same goes for a trail whose first bubble touches another trail.
  - **The limit:** a line that joins two balloons looks like two tails that meet, if it bends or steps
    aside near some writing. It's read that way, and the writing is taken for a name. But at a bend, it's
    still one line if either balloon has another tail, unless each part points at a different name.
- **A thought** is a balloon that has tails, its own or shared, which are all trails. The line or trail
  that joins it to another balloon doesn't count. With both kinds of tail, it's speech. The column
  heads it `ANA (thought):`, `ANA & BO (thought):` or `? (thought):`, and draws it like speech.

      .--------------.
      ( He is lying. )
      '--------------'
           o
            o
             ANA

- **Writing** next to a balloon isn't its tail. A line that leaves a balloon with `/` or `v` is no tail
  if all its strokes are in writing, as in `w/`, `day / night`, `http://`, `pre-/post` and `Ana v. Bo`.
  Nor is a trail, if all its bubbles are, as in `sol o luna`.
  - A stroke's **run** is the unbroken characters around it on its own line of text. Spaces, borders,
    balloons and other tails end a run. The stroke is in writing if its run has another letter or a
    digit, or has a word one space away on each side. A word has a letter or a digit in it, and may
    have punctuation. So in `ANA/` the slash is writing too: a tail needs a space there, or a second
    stroke that's clear of the writing.
  - To a tail or a trail, a hyphen between two letters or digits is one more letter, as in `MARY-JO`.
  - A `v` whose run has another letter or a digit is never an arrowhead. A tail stops before it and
    points at that word, as in `ANA (v.o.)`.
  - An `o` whose run has anything else in it is never a bubble, as in `Tom`, `w/o` and `o'`. So keep
    a space between a bubble and a name on its line.
  - **The limit:** every other line is a tail, even in writing. That includes one that starts with
    `\`, `|` or `-`, so keep those in a description a space or a line away from any balloon. The same
    goes for a list with `o` for its bullets, which is a trail. And a real tail that runs into a stroke
    in writing, such as those in `w/`, `Ana v. Bo` and `sol o luna`, may take it.
- **A speaker** is the name that a tail points at, from at most one line or two columns away. Keep
  two spaces between a name and other writing, or put only the name in capitals. If the tail points at
  a word that isn't in capitals, all the writing up to the next two spaces is the speaker, and leaves
  the description. There's a warning if that's three words or more, as in `BO's hand shakes`.
  - **The limit:** two words get no warning, since `Ana stands` looks just like `Old man`.

Two drawings can be taken for borders:
- **A `+` where a tail crosses something** means that borders meet. Two such tails across one gutter,
  or one across a whole panel, close a box, and two tails that cross at a `+` turn there. So draw a
  tail straight over what it crosses, as in `---->`, or behind it, as in `--|-|->`, with no `+`.
- **A line between two balloons that both lie over borders** is a border, and cuts their panel in two.
  So keep one of the two clear of every border, or leave the line out and give each its own tail.

Box-drawing characters (`┌─┐`, `╭─╮`, `→`) work too. Columns count as they look in a terminal.

## How it reads

A page is cut into rows at the gutters that run right across it, each row into columns, and so on.
Insets follow the panel around them. A panel's balloons are read from the top, then from the left.

An order is clear if the first box is wholly above the second, or is wholly to its left and the
second doesn't start higher. Anything else gets a warning, and so do rows that a wider gutter runs
down through.

## Reading by your numbers

With `--by-numbers`, your numbers settle the order. The lighthouse then has its lamp blaze before Tom
strikes the match, with no warnings.

- **A balloon's or caption's number** is its first word, if more words follow and it's written like a
  panel's: `2.`, `2)`, `2:`, `#2` or `2a.`. A bare `2` isn't one, nor is `1985.`. It's left out of the
  column and of quotations in warnings. Without the option, it's only more words.
  - **The limit:** dialogue such as `10. 9. 8.` needs a number before it, as in `1: 10. 9. 8.`, or its
    first word is taken for one.
- **Each group is ordered on its own:** a page's own panels, one panel's insets, and one panel's
  balloons. Those with no number keep the places that the layout gives them. The others fill the
  rest, lowest first, and equal numbers keep the layout's order. A host and its balloons still come
  before its insets, which move with it. Labels such as 1.2 count in the new order.
- **A pair is settled** if both have numbers, and the one that's read first has the lower. It gets no
  "could also be read" warning, and every other pair is judged as above, in the new order. The pairs
  are two in one group, a host's balloon with one in its insets, and the two panels that a wide
  gutter's warning names.
- **If the later of a settled pair is drawn clearly first,** the numbers still win. That box gets one
  warning, which names the first such box in the column:

      panel 1.2 is numbered 2, but the layout puts it before 1.1, which is numbered 1

- **Panel numbers** that are missing, are skipped or don't rise in the column still get their warnings.
- **Balloons may be counted** through a page, or afresh in each panel, and numbers may be missing or
  skipped. One that doesn't rise above the one before it on its page gets a warning, unless it's its
  panel's first, and is 1 or 1a:

      balloon "Left!" is numbered 2, but the layout puts it after "Now?", which is numbered 3

  - **The limit:** an inset's first balloon numbered 1 starts afresh too, with no warning. So if you
    count through the page and mean it to speak before its host's 2, the host still speaks first.

## What's proved, and what's tested

The proofs start from what was found in the text: each page's panels from front to back, with their
numbers and descriptions, and its balloons with their numbers, speakers and tail ends, and which
are thoughts. So if a drawing is misread, as when a caption is given another balloon's tail, the
column has that mistake too. Nor do they rule out a crash. From what was found, the following is
proved, with or without `--by-numbers` unless it says.

**The sequence**
- Every panel and every balloon is in it exactly once.
- A balloon whose tail ends in a panel is put in that panel, or in the front one if there are several.
  A caption goes by its middle. If that point is in no panel, it's put in the nearest.
- A panel's balloons that have no number, or the same one, are in order from the top, and then from
  the left.
- With `--by-numbers`, two in one group that have different numbers come out lower first.
- A panel is an inset just when one behind it surrounds it, or is larger and has at least half of it.
  Its host is the first such panel, and always overlaps it and has its middle.
- An inset comes after its host, with nothing between them but that host's other insets and theirs.

**The column**
- Each page that has a panel or a title is printed: its title, and then its panels in order. Each
  panel has its label, its description, and its balloons with their speakers and words. Each of those is
  there once, and nothing else is. The proof ignores spaces, line breaks, `+`, `-` and `|`.
- A balloon that was found to be a thought has `(thought)` once, after its speakers. That's added to
  no other balloon.
- Wrapping a text changes only its spaces.
- That column is what's written to standard output, once, or else the exit code isn't 0. Only `--help`
  and the like write anything else there.

**The warnings.** Each of these gets one, at its own place. It's written to standard error, or else
the exit code isn't 0.
- A panel that doesn't clearly follow one before it, among the page's own panels or among one host's
  insets, unless the two are settled. So does a balloon, among its panel's. This check flags nothing
  else. Unless your numbers settle a pair, it can't pass this check both ways round.
- A host's balloon that doesn't clearly come before one in its insets, at any depth, unless the two
  are settled.
- The later of a settled pair, if it's drawn clearly before the earlier. The warning names the first
  such box. So the numbers never turn a clear pair round in silence.
- An inset that reaches into a panel which its host doesn't overlap, unless it surrounds that panel.
- Each wide gutter that's found, unless `--by-numbers` has settled its two panels or swapped them.
- Each balloon that's found to have a tail with no name, or one that may point at a sentence, and each
  caption that's found to have a mark in its outline.
- A balloon's number that doesn't rise above the one before it on its page, unless it starts its
  panel afresh at 1 or 1a.
- A panel's number that doesn't rise above the one before it on its page, so that two panels of one
  page are never read against their numbers in silence. Numbers aren't compared from page to page.
- A panel's number that comes after a skipped one, and a panel with no number on a page that has
  some, unless it's an inset.

**Years.** A word that opens with four digits is never read as a panel's number. That it then reaches
the description is only tested.

**Thoughts.** Given the tails that were found, a balloon with tails of its own is a thought just if all
of those are trails. The rest of the rule is only tested: that a balloon with no tail stays a caption,
and whether one that only shares tails is a thought.

**The rest is only tested:**
- Finding boxes, tails, names and numbers in the text, which panel is in front, and which of a
  balloon's tails counts. That includes reporting a broken box or a loose tail, and telling writing
  from a tail. It also includes taking a number off a balloon's words, and only with `--by-numbers`.
- Finding trails, which tails join two balloons, and that a trail gives the panel and the speaker that
  a line in its place would.
- That a balloon gets nothing from a tail that isn't drawn from it, that a tail keeps its name where
  others cross it or pass it, and finding loose bubbles.
- The order that the gutters give, and finding wide gutters.
- That boxes with no number keep their places in the column, and panels with equal numbers their
  order. Both are proved only of the step that reorders one group.
- That the column fits its width, how it's framed, and that a `+`, `-` or `|` in a text is kept.
- The other warnings, most of each one's wording, printing its line and column, and that there are
  no other false alarms.
- Reading the file and the options.

The tests paint random pages with a known reading, and expect the exact column and warnings. Those
have descriptions, captions, arrowheads, wrong numbers, grids, wide gutters, pinwheels, and insets that
nest or break out. Some are read by their numbers, which are shuffled, repeated or missing, and some
have trails in place of lines. The tests also damage their borders and tails, slide balloons past random
descriptions, compare winding trails with lines, and run 10,000 panels. And they crowd captions, corners
and other tails around a random tail, which has to be read as it is alone, within the limits above.

**Known to fail.**
- Where balloons hide much of a border, or lie in line between two corners, the guess at what's behind
  them can be wrong. Of 100,000 random pages, eight were refused, and two were misread, with
  warnings.
- A balloon that touches the bottom corners of an inset at the top border, and lies over the bottom
  border, cuts its panel in two, and there may be no warning.
- A page is refused if a `-`, `/` or `+` in a panel of one line has a `+` just above it and below it, or
  if a balloon as tall as its panel lies between two `+`. Move it aside.
- Writing that looks like part of a box has the page refused: `She turns---.`, `SOS ...---...`,
  `'Run---' she said`, `'no'-'yes'` and `1+-1`.
- Clouds such as `.~~~.`, and boxes in double or heavy lines (`╔═╗`, `┏━┓`), are only writing.
- Two blocks of description side by side are interleaved, line by line.
- A description that's only `80s`, `3D` or `911` is taken for the panel's number, and left out.
- `Panel 2` isn't a number, so it gets no warning if it's out of order.
- A tail at `ANA OPENS THE DOOR` or `花子は走る。雨が降る。` takes all of it for the speaker.
- A tail may get only part of a name or a sentence: `OLD` above `TOM`, the `A` of `A storm hits ANA`, or
  the first word of `GUARD #2`, `DR. McCOY` or `ANA & BO`.
- A capital `O` for a last bubble, or a capital `V` for an arrowhead, becomes the speaker.
- A line with an arrowhead joins one way, so the balloon that it points at gets no speaker from it.
- A tail can't pass behind a caption. It joins the two, and the caption becomes speech.
- If you join two files, a byte order mark before the second's heading loses that page break. The
  heading is reported as writing outside every panel.
- A slip can turn a page into another valid drawing. Of 80,000, two merged two panels with no warning
  of that. A letter typed over a border between two balloons reads as a name with two tails, and one
  typed between two corners reads as writing. Numbering the panels will usually show it.
- Many such guesses are slow if there's no empty line between the rows: 400 rows of them take about 15 s.
