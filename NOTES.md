# Notes

## Open questions
None.

## Rules that must always hold
README.md's limits give the drawings that have two fair readings, or are known to be misread.

1. Every panel and every balloon appears exactly once in the sequence.
2. A balloon belongs to the panel where its tail ends, even if most of it lies elsewhere.
3. An inset stays with the panel that surrounds it.
4. An order that could be read two ways is always pointed out, unless I've settled it with `--by-numbers`.
5. Wherever my numbers run against the layout, I'm told. With `--by-numbers`, that's wherever they
   overrule a clear layout, or can't be followed.
6. With `--by-numbers`, two in one group that have different numbers come out lower first. A group is
   a page's own panels, one panel's insets, or one panel's balloons.
7. A box that I drew badly is reported, and never quietly left out.
8. The column fits the phone, and none of the dialogue is cut off.
9. My writing, and a year that opens a description, come out whole wherever the balloons lie, and never
   give a balloon a speaker or move it to another panel. But a real tail may take a stroke out of writing.
10. A balloon gets its speaker only from a tail that's drawn from it, or from a balloon that it's joined
    to. A tail that reaches a name keeps it, whatever other tails cross it or pass it.
11. Every thought is marked as one in the column, and no speech or caption is. It gets the panel and the
    speaker that a line in its trail's place would give it.

## Other rules

### Pages and text
- A page with neither panels nor a title isn't counted. A balloon on a page with no panels is an error.
- A broken box stops the run before anything is printed, and only the first is reported.
- Tabs stop at every eighth column, and control characters are shown as U+FFFD. Invisible direction
  marks in a drawing are dropped.
- Writing outside every panel, and lines that are joined to nothing, are left out with a warning.
- A word is only broken if it's wider than a line, and so is a run of letters that join up.
- The column shows its own labels in place of the writer's numbers, and doesn't repeat a speaker's
  name in the description unless it's part of a sentence.

### Panels and insets
- A smaller panel is an inset if at least half of it is inside a larger one behind it. Other panels
  that overlap get a warning, and so does an inset that reaches into a second panel.
- A side of a host counts as showing where it's shared with an inset, if the host has writing of
  its own. An `o` that stands alone doesn't count, since it may be a bubble in a gutter.
- A blank panel whose corners all belong to its neighbors is kept, with a warning that it may be a
  gutter.
- A shared border may be broken so that one whole frame is left around both panels. They're then read
  as one, with a warning at each `+` that no second border or line meets, at a corner that a tail
  runs through, and at a `|` line that runs from border to border. A bubble is no such line. A piece
  that hangs from a balloon is also taken for its tail.

### The order
- Without `--by-numbers`, the layout wins over the writer's numbers, even where it's ambiguous. Pages
  are read from left to right.
- A host and all its balloons come before its insets. There's a warning if one of those balloons
  isn't clearly before an inset's, unless `--by-numbers` settles the two.
- Columns beside a tall panel that share a gutter are read as a grid, in rows. Where no gutter runs
  through, as in a pinwheel, the highest panel is read first.
- A gutter down the page is "wider" if it has more than 2n + 2 spaces, where the gutter across has n
  blank lines. If the rows share a border, one space is enough.
- A wide gutter gets no warning once the numbers have put the lower of its two panels first. If those two
  aren't settled, the upper one is in doubt instead.

### Numbers
- A page may start at any panel number. Repeated and skipped ones get a warning. So does a missing one,
  unless it's an inset's or the page has none at all.
- A no-break or full-width space ends a balloon's number, as it does a panel's. Anything that follows
  counts as more words, so `2. ...` is numbered.
- A balloon may start the count afresh if it's its panel's first with a number, even after some with none.

### A balloon's panel
- A caption belongs to the panel at its middle, with a warning if it also lies over another, or
  sticks out of an inset onto its host.
- A tail that ends outside every panel, or a caption centered there, goes to the nearest panel, with
  a warning. A tip that's drawn on a border is in the panel that it's entering.
- A balloon with several tails goes where the first with a name ends, clockwise from its top left
  corner. There's a warning if they end in different panels.

### Speakers
- A balloon with several tails has all their speakers. One with no tail of its own has those of all the
  balloons that it's joined to, the nearest first.
- A tail doesn't point through a border. One with no name gets a warning, and if its balloon has no
  other speaker, it's shown as spoken by "?".
- A name in capitals includes a number after it, as in `GUARD 2`, but not past a comma.
- A name has a letter or a digit from 0 to 9, and only such words count toward a sentence, so `Ana & Bo`
  is two. A balloon gets that warning once, and only for a tail of its own.

### Lines and trails
- A line that turns at a corner needs an arrowhead of its own, even if it points at the `v` in a word. So
  does a level or upright line that stops at a `+`, since it may be a piece of a broken box. A slanting
  one doesn't.
- A line or a trail may start behind a border or another tail. Two of a trail's bubbles have to show. A
  line may pass behind one bubble.
- A trail's first bubble may touch its balloon just at a corner. If the trail doesn't then point back at
  that balloon, and is part of another balloon's trail, it's only the other's. So is a line or a trail
  that starts behind a border or a tail, where another tail leads into it.
- A trail doesn't fork. It goes straight on if it can, and the other bubbles stay in the description.
  From its first bubble, it takes the branch that goes straight for longest.
- Two tails that meet end to end at a bend are also one line if either starts behind something or with a
  turn, unless each points at a different name.

### Strokes in writing
- A line that starts with `╱` or `↓` is never writing. One that starts with a `v` that touches a `/` is,
  as in `v/`, unless that slash is part of a tail. So are two lines that are each in writing unless the
  other is a tail, as in `vv`.
- To a tail, a slash between two letters is no line to pass behind, as in `AC/DC`.
- A loose line at the start or end of some writing, as in `--> ANA`, stays in it and gets a warning.
  A `-`, a `--` or any of `< > ^` alone only gets one if it's a space away from a balloon or a tail,
  not counting borders and gutters.
- Box-drawing arrows and slants in a caption's outline get the same warning as `v` and `/`.
