# recut

Reads comic pages that are sketched as text boxes, finds the order of their panels and balloons, and
prints them as one column for a phone. It warns where the order could be read two ways, and where
the layout disagrees with the writer's numbers.

    stet build -o tmp/recut
    tmp/recut examples/lighthouse.txt              # with no file, it reads standard input
    tmp/recut examples/lighthouse.txt --width 28   # the column is 36 wide unless you say

The column goes to standard output, and warnings go to standard error. The exit code is 0 even with
warnings, 1 for a broken sketch, 2 for a wrong option or an unreadable file, and 3 if output was lost.

## Drawing a page

This is [examples/lighthouse.txt](examples/lighthouse.txt):

```
== The lighthouse ==
+------------------------------+ +-----------------------------+
| 1. A storm. The lamp is out. | | 2. The top of the stairs.   |
|                              | |                             |
|                            .-----------------.               |
|              MARA <--------| Who's up there? | +-----------+ |
|                            '-----------------' | 3. A wet  | |
|                              | |               | footprint | |
|                              | |               +-----------+ |
+------------------------------+ +-----------------------------+

+------------------------------+ +-----------------------------+
| 4. The lamp room.            | | 5. The lamp blazes.         |
|   .----------.               | |                             |
|  ( Only me.   )              | |   .--------------------.    |
|   '----------'               | |   | The boats all came |    |
|        \                     | |   | home that night.   |    |
|        OLD TOM               | |   '--------------------'    |
+------------------------------+ |                             |
+------------------------------+ |                             |
| 6. Tom strikes a match.      | |                             |
+------------------------------+ +-----------------------------+
```

It makes [this column](examples/lighthouse.out), where Mara's balloon is in her own panel although
most of it lies in the next, and these warnings. Panel 1.6 is the sixth that's read on page 1.

```
examples/lighthouse.txt:12:34: warning: panel 1.6 could also be read before 1.5, as it starts higher up
examples/lighthouse.txt:12:34: warning: panel 1.6 is numbered 5, but the layout puts it after 1.5, which is numbered 6
```

- **A page** starts at a line that begins with `==`, which may have a title.
- **A panel** is a rectangle of `-` and `|`, with a `+` wherever borders meet. Panels may have
  gutters or share borders, and some of each side has to show. One inside another is an **inset**.
- **A number** is the first thing written in a panel: `3.`, `3)`, `3:`, `#3`, or `3` standing alone.
  `3a` works too. Any other writing describes the panel.
- **A balloon** has `.` for its top corners, `'` for its bottom ones, and sides of `|` or `( )`. It may
  cover borders and corners, but not another balloon. With no tail, it's a caption.
- **A tail** is a line of `|`, `-`, `/` and `\` that leads out of a balloon, and may end in `v`, `^`, `<`
  or `>`. It may pass over or behind borders and other tails. It may also turn at a `+`, `.` or `'`,
  and then it needs the arrowhead. A balloon whose line leads to another shares that one's tail.
- **A slash** that would be a tail's only stroke is writing if, on its own line, it touches a word or
  has a word one space away on each side, as in `INT./EXT.`, `w/` and `day / night`. A word has a
  letter or a digit in it, and may have punctuation. So in `ANA/` the slash is writing too: a tail
  needs a space there, or a second stroke. One with a second stroke is a tail, whatever it touches.
- **A speaker** is the name that a tail points at, from at most one line or two columns away. Keep
  two spaces between a name and other writing, or put only the name in capitals.

Box-drawing characters (`┌─┐`, `╭─╮`, `→`) work too. Columns count as they look in a terminal.

## How it reads

A page is cut into rows at the gutters that run right across it, each row into columns, and so on.
Insets follow the panel around them. A panel's balloons are read from the top, then from the left.

An order is clear if the first box is wholly above the second, or is wholly to its left and the
second doesn't start higher. Anything else gets a warning, and so do rows that a wider gutter runs
down through.

## What's proved, and what's tested

Given the panels, balloons and tail ends that were found on a page, it's proved that:
- Every panel and every balloon is in the sequence exactly once.
- A balloon whose tail ends in a panel is put in that panel, or in the front one if there are several.
- A panel that's surrounded by one behind it is an inset. An inset comes after its host, with
  nothing between them but that host's other insets and theirs.
- In a list of boxes, the check for ambiguity flags every box that doesn't clearly follow all those
  before it, and no other. Two lists that it passes never have the same two boxes in opposite orders.
- In a list of the writer's numbers, the check of numbering flags just those that don't rise.

The rest is only tested: finding boxes, tails and names in the text, telling a written slash from a
tail, the order that the gutters give, wide gutters, passing the right lists to those two checks, and
printing the column and the warnings. The tests paint random pages with a known reading, damage them,
slide balloons past random descriptions, and run 10,000 panels at once.
