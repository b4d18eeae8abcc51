// Takes back wrong guesses at the borders that balloons hide. The attempts are, in order:
//
// 1. Let each line run on for as long as it's hidden. Most pages need no more.
// 2. Stop the lines that never come out again.
// 3. Stop the lines that only seem to come out, beyond some writing.
// 4. Admit hosts that only show a side along an inset, and make attempts 2 and 3 again.
// 5. Let lines run under panels too, and make attempts 1 to 4 again.
//
// Each is shown below with a drawing that calls for it.
part of frames

fn best_reading(grid: Grid) -> Reading {
  guessed = borders.find(grid)
  var best = best_within(grid, guessed)
  run_under_panels(grid, guessed, edit best)
  best
}

// Makes attempts 1 to 4, which use no line that isn't among those `guessed`.
fn best_within(grid: Grid, guessed: Borders) -> Reading {
  drawn = guessed.visible(grid)
  var best = Reading(grid, guessed, drawn, [])
  if best.is_whole() { return best }

  first_count = best.frames.size
  clues = Clues { grid, drawn, written_lines: written_lines(grid, drawn), insets: [] }
  stop_guesses(clues, edit best)
  stop_at_writing(clues, edit best)
  admit_hosts(clues, guessed, first_count, edit best)
  best
}

// What stays the same from one trial to the next.
data Clues { grid: read Grid, drawn: [Point], written_lines: [Point], insets: [Rect] }

fn Clues.reading(self, take borders: Borders) -> Reading {
  Reading(@grid, borders, @drawn, @insets)
}

// Returns the slashes and hyphens in the writing, which look like tails that cross a border.
fn written_lines(grid: Grid, drawn: [Point]) -> List<Point> {
  border_cells = Set.of(drawn)
  grid.points().filter(at => strokes.may_stop_border(grid, at) and not border_cells.has(at))
}

fn Reading.is_whole(self) -> Bool { @left_over == 0 }

// The three tests of a better reading follow. This is for stopping one line, which may only help
// once a second has been stopped too.
fn Reading.is_no_worse_than(self, other: Reading) -> Bool {
  @left_over <= other.left_over and @frames.size >= other.frames.size
}

// This is for attempts 3 and 4, which could spoil a sound page, and so have to do better to count.
fn Reading.leaves_less_than(self, other: Reading) -> Bool { @left_over < other.left_over }

// This is for attempt 5, which looks for a lost host. If that host was stretched across a gutter to
// its neighbor's side instead, there are as many frames, but now nothing is left over.
fn Reading.restores_host_to(self, other: Reading) -> Bool {
  @frames.size > other.frames.size
    or (@frames.size == other.frames.size and @is_whole() and not other.is_whole())
}

// While anything is left over, this tries stopping each doubtful line at one of `stops`.
fn stop_lines(
  clues: Clues,
  edit best: Reading,
  stops: [Point],
  is_doubtful: fn(Borders, Point, Step) -> Bool,
) {
  for stop in stops {
    for way in compass {
      if best.is_whole() or not is_doubtful(best.borders, stop, way) { continue }
      trial = clues.reading(best.borders.stopped_at(clues.grid, stop, way))
      if trial.is_no_worse_than(best) { best = trial }
    }
  }
}

// Attempt 2 stops lines at corners and at writing. Here the inset's sides seem to run on behind A
// and B, and to cut the host in two.
//
//   +--.---.---------+
//   |  | A |         |
//   |  '---'         |
//   |    +------+    |
//   |    |      |    |
//   |    +------+    |
//   |         .---.  |
//   |         | B |  |
//   +---------'---'--+
fn stop_guesses(clues: Clues, edit best: Reading) {
  stops = best.frames.flat_map(frame => frame.corners()) + clues.written_lines
  stop_lines(clues, edit best, stops, (lines, at, way) => lines.is_guess(clues.grid, at, way))
}

// Attempt 3. Here a line seems to run down from the upper +, behind the balloon and the slash, and
// to come out at the lower one. A real border looks the same where a tail crosses it beside its
// name.
//
//   +------+-------+
//   |      |       |
//   +------+-------+
//   +----.----.----+
//   |    | Hi |    |
//   |    '----'    |
//   |  Bo w/ Al    |
//   +--------------+
//   +------+-------+
//   |      |       |
//   +------+-------+
fn stop_at_writing(clues: Clues, edit best: Reading) {
  if best.is_whole() { return }

  var other = copy best
  stop_lines(clues, edit other, clues.written_lines, (lines, at, way) => {
    lines.is_hidden(clues.grid, at, way)
  })

  if other.leaves_less_than(best) { best = other }
}

// Attempt 4. Here all that shows of the hall's right side is shared with its inset. This comes
// after the others, since a wrong guess can cut a part of that shape off a host. It only goes on if
// it changes the count of frames from attempt 1's.
//
//   +---------------+
//   | Hall       .----.
//   |            | Hi |
//   |            '----'
//   |      +--------+
//   |      | Eyes   |
//   +------+--------+
fn admit_hosts(clues: Clues, guessed: Borders, first_count: Int, edit best: Reading) {
  if best.is_whole() { return }

  insets = copy best.frames
  with_insets = Clues { ..clues, insets }
  var other = with_insets.reading(guessed)
  if other.frames.size == first_count { return }

  stop_guesses(with_insets, edit other)
  stop_at_writing(with_insets, edit other)
  if other.leaves_less_than(best) { best = other }
}

// Attempt 5. Here an inset breaks out of its host, and a balloon hides all of the host's side
// beyond it. That's only looked for if something is left over, or the side's other end is left
// hanging.
//
//   +-------+
//   |       |
//   |  +----+--+
//   |  |       |
//   |  +----+--+
//   |    .----.
//   +----| Hi |
//        '----'
fn run_under_panels(grid: Grid, guessed: Borders, edit best: Reading) {
  in_front = best.frames.filter(frame => has_balloon_outside(grid, frame))
  if in_front.is_empty() { return }
  if best.is_whole() and not best.borders.leaves_out_a_line(grid) { return }

  wider = borders.find(grid, in_front)
  if wider == guessed { return }

  other = best_within(grid, wider)
  if other.restores_host_to(best) { best = other }
}

// True if a balloon touches the frame from outside. The outline goes clockwise.
fn has_balloon_outside(grid: Grid, frame: Rect) -> Bool {
  frame.outline()
    .any(((at, way)) => grid.role(at.plus(Step { dx: way.dy, dy: -way.dx })) is :balloon)
}
