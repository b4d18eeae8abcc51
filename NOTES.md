# Notes

## Open questions
None.

## Rules that must always hold
README.md's limits give the drawings that have two fair readings, or are known to be misread.

1. Every panel and every balloon appears exactly once in the sequence.
2. A balloon belongs to the panel where its tail ends, even if most of it lies elsewhere.
3. An inset stays with the panel that surrounds it.
4. An order that could be read two ways is always pointed out, unless I've settled it with `--by-numbers`.
5. Wherever my numbers run against the layout, I'm told. With `--by-numbers`, that's wherever they
   overrule a clear layout, or can't be followed.
6. With `--by-numbers`, two in one group that have different numbers come out lower first. A group is
   a page's own panels, one panel's insets, or one panel's balloons.
7. A box that I drew badly is reported, and never quietly left out.
8. The column fits the phone, and none of the dialogue is cut off.
9. My writing, and a year that opens a description, come out whole wherever the balloons lie, and never
   give a balloon a speaker or move it to another panel. But a real tail may take a stroke out of writing.
10. A balloon gets its speaker only from a tail that's drawn from it, or from a balloon that it's joined
    to. A tail that reaches a name keeps it, whatever other tails cross it or pass it.
11. Every thought is marked as one in the column, and no speech or caption is. It gets the panel and the
    speaker that a line in its trail's place would give it.

## Other rules

### Pages and text
- A page with neither panels nor a title isn't counted. A balloon on a page with no panels is an error.
- A broken box stops the run before anything is printed, and only the first is reported.
- Tabs stop at every eighth column, and control characters are shown as U+FFFD. Invisible direction
  marks in a drawing are dropped.
- Writing outside every panel, and lines that are joined to nothing, are left out with a warning.
- A word is only broken if it's wider than a line, and so is a run of letters that join up.
- The column shows its own labels in place of the writer's numbers, and doesn't repeat a speaker's
  name in the description unless it's part of a sentence.

### Panels and insets
- A smaller panel is an inset if at least half of it is inside a larger one behind it. Other panels
  that overlap get a warning, and so does an inset that reaches into a second panel.
- A side of a host counts as showing where it's shared with an inset, if the host has writing of
  its own. An `o` that stands alone doesn't count, since it may be a bubble in a gutter.
- A blank panel whose corners all belong to its neighbors is kept, with a warning that it may be a
  gutter.
- A shared border may be broken so that one whole frame is left around both panels. They're then read
  as one, with a warning at each `+` that no second border or line meets, at a corner that a tail
  runs through, and at a `|` line that runs from border to border. A bubble is no such line. A piece
  that hangs from a balloon is also taken for its tail.

### The order
- Columns beside a tall panel that share a gutter are read as a grid, in rows. Where no gutter runs
  through, as in a pinwheel, the highest panel is read first.
- A gutter down the page is "wider" if it has more than 2n + 2 spaces, where the gutter across has n
  blank lines. If the rows share a border, one space is enough.
- A wide gutter gets no warning once the numbers have put the lower of its two panels first. If those two
  aren't settled, the upper one is in doubt instead.

### Numbers
- A number has three digits at most unless it starts with `#`, so `1985.` isn't one. It may end in one letter.
- A page may start at any panel number. Repeated and skipped ones get a warning. So does a missing one,
  unless it's an inset's or the page has none at all.
- With `--by-numbers`, a balloon's or caption's first word is its number, if it's written like a panel's
  and anything follows, as in `2. ...`. A bare `2` isn't one. It's left out of the column, and of
  quotations in warnings. Without the option, it's only more words.
- A no-break or full-width space ends a number.
- In a group, boxes with no number keep the places that the layout gives them. The others fill the rest,
  and equal numbers keep the layout's order. Insets move with their host, and labels such as 1.2 count in
  the new order. Pairs that aren't settled are judged in that order too.
- The later of two settled boxes gets one warning if it's drawn clearly first, however many overrule it.
- Balloons may be counted through a page or afresh in each panel, and their numbers may be missing or
  skipped. A balloon may start afresh if it's its panel's first with a number, even after some with none.

### A balloon's panel
- A caption belongs to the panel at its middle, with a warning if it also lies over another, or
  sticks out of an inset onto its host.
- A tail that ends outside every panel, or a caption centered there, goes to the nearest panel, with
  a warning. A tip that's drawn on a border is in the panel that it's entering.
- A balloon with several tails goes where the first with a name ends, clockwise from its top left
  corner. There's a warning if they end in different panels.

### Speakers
- A balloon with several tails has all their speakers. One with no tail of its own has those of all the
  balloons that it's joined to, the nearest first.
- A balloon that only shares tails is a thought if all of those are trails. The line or trail that joins
  two balloons doesn't count. A thought is drawn like speech, and headed `ANA & BO (thought):` or
  `? (thought):` if it has two speakers or none.
- A tail doesn't point through a border. One with no name gets a warning, and if its balloon has no
  other speaker, it's shown as spoken by "?".
- If a tail points at a word that isn't in capitals, all the writing up to the next two spaces is the
  speaker, and leaves the description.
- A name in capitals includes a number after it, as in `GUARD 2`, but not past a comma.
- A name has a letter or a digit from 0 to 9, and only such words count toward a sentence, so `Ana & Bo`
  is two. A balloon gets that warning once, and only for a tail of its own.

### Lines and trails
- A mark in a balloon's outline, as in `'--v--'`, is no tail. A caption gets a warning for any arrowhead or
  slanting line there, in plain or box-drawing characters.
- A line only joins two balloons if it's drawn right up to both. One that stops at a border is only the
  balloon's that it leaves.
- A line may start with a turn, but a balloon gets nothing from a turn that another's tail leads into.
- Lines and trails may cross a line at any angle. A tail that would reach no name if it were drawn alone
  may run into another, and share its speaker.
- A line that turns at a corner needs an arrowhead of its own, even if it points at the `v` in a word. So
  does a level or upright line that stops at a `+`, since it may be a piece of a broken box. A slanting
  one doesn't.
- A line or a trail may start behind a border or another tail. Two of a trail's bubbles have to show. A
  line may pass behind one bubble.
- A trail starts on the line just above or below its balloon, and each bubble is in the last one's column
  or one to either side. It ends at its last bubble, and points the way of its last step. Where it goes
  straight it may pass behind borders and lines, but a bubble that's drawn on a border breaks that border.
- A trail's first bubble may touch its balloon just at a corner. If the trail doesn't then point back at
  that balloon, and is part of another balloon's trail, it's only the other's. So is a line or a trail
  that starts behind a border or a tail, where another tail leads into it.
- A trail doesn't fork. It goes straight on if it can, and the other bubbles stay in the description.
  From its first bubble, it takes the branch that goes straight for longest.
- Two tails that meet end to end at a bend are also one line if either starts behind something or with a
  turn, unless each points at a different name.

### Strokes in writing
- A stroke's run is the unbroken characters around it on its line. Spaces, borders, balloons and other
  tails end a run. The stroke is in writing if its run has another letter or a digit, or has a word one
  space away on each side. A word has a letter or a digit of any script, and may have punctuation.
- A line that leaves a balloon with `/` or `v` is no tail if all its strokes are in writing, as in `w/`,
  `day / night`, `http://`, `pre-/post`, `Ana v. Bo` and `ANA/`. Nor is a trail, if all its bubbles are, as
  in `sol o luna`. Every other line is a tail, even in writing.
- A line that starts with `╱` or `↓` is never writing. One that starts with a `v` that touches a `/` is,
  as in `v/`, unless that slash is part of a tail. So are two lines that are each in writing unless the
  other is a tail, as in `vv`.
- To a tail or a trail, a hyphen between two letters or digits is one more letter, as in `MARY-JO`. A slash
  between two letters is no line to pass behind, as in `AC/DC`.
- A `v` whose run has another letter or a digit is never an arrowhead. A tail stops before it and points at
  that word, as in `ANA (v.o.)`.
- An `o` whose run has anything else in it is never a bubble, as in `Tom`, `w/o` and `o'`.
- An `o` in a panel is loose if it's no part of a trail, and has no writing within one space of it on its
  line. A single bubble is loose, and so are those after a gap. It's never a speaker. It stays in the
  description, and gets a warning.
- A loose line at the start or end of some writing, as in `--> ANA`, stays in it and gets a warning.
  A `-`, a `--` or any of `< > ^` alone only gets one if it's a space away from a balloon or a tail,
  not counting borders and gutters.
