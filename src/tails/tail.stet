// One tail, and how it goes on from stroke to stroke, around bends and behind borders. Nothing here
// marks the grid.
part lines, trails

import ../frames { is_in_gutter }
import ../geometry { Point, Rect, Step, compass, directions }
import ../grid { Grid }
import ../page { panel_at }
import ../strokes { can_be_bubble, can_be_stroke, can_cross_alone, joins_v_to_word }

// One character of a tail, and the way that the tail is going as it leaves it.
pub data Stroke { at: Point, way: Step }

// A tail is a line, or else a trail of bubbles. `exit` is the cell of its balloon's outline that it
// leaves from, and the way that it leaves.
pub type Tail {
  pub readonly exit: Stroke,
  pub readonly strokes: List<Stroke>,
  pub readonly is_trail: Bool,
  cells: Set<Point>,  // where the strokes are
} where not strokes.is_empty()

fn Tail.new(exit: Stroke, first: Stroke, is_trail: Bool) -> Tail {
  Tail { exit, strokes: [first], is_trail, cells: Set.of([first.at]) }
}

pub fn Tail.tip(self) -> Stroke { @strokes[@strokes.size - 1] }
internal fn Tail.path(self) -> List<Point> { @strokes.map(stroke => stroke.at) }
internal fn Tail.has(self, at: Point) -> Bool { @cells.has(at) }

internal fn Tail.is_at_balloon(self, grid: Grid) -> Bool {
  grid.role(@tip().at.plus(@tip().way)) is :balloon
}

fn is_elbow(grid: Grid, at: Point) -> Bool {
  grid.role(at) is :free | :held and grid.ink(at) is :corner | :top_round | :bottom_round
}

fn has_line_toward(grid: Grid, at: Point, side: Step) -> Bool {
  next = at.plus(side)
  can_be_stroke(grid, next) and (grid.ink(next).runs(side) or grid.ink(next) == :arrow(side))
}

// A stroke that lies at a slant in a line's way could be a bend in that line, or a part of another
// that hides it. This says which such strokes a line passes behind.
internal type Passing =
  | sure_crossings  // those that are held, or that go on at both ends
  | any_crossing    // the others too

// True if a tail that's going `way` could pass behind what's drawn here.
fn is_across(grid: Grid, at: Point, way: Step, passing: Passing) -> Bool {
  ink = grid.ink(at)
  if ink.runs(way) { return false }
  if grid.role(at) is :border { return true }
  if not can_be_stroke(grid, at) { return false }

  is_held = grid.role(at) is :held
  match ink {
    :line(along) if is_held or along.dot(way) == 0 => true
    :line(along) => match [along, along.reversed()].count(side => has_line_toward(grid, at, side)) {
      0 => passing is :any_crossing and can_cross_alone(grid, at)
      1 => passing is :any_crossing
      else => true
    }
    :arrow(toward) => toward != way and (is_held or has_line_toward(grid, at, toward.reversed()))
    :bubble => is_held

    // A level or upright line takes any turn that it meets.
    else => is_elbow(grid, at)
      and not compass.has(way)
      and (is_held or compass.count(side => has_line_toward(grid, at, side)) >= 2)
  }
}

// A tail that goes straight on may pass behind borders and other tails, and needn't be drawn in the
// gutters. Returns where it has to show next.
fn next_in_sight(
  grid: Grid,
  frames: [Rect],
  from: Point,
  way: Step,
  passing: Passing,
  is_trail: Bool,
) -> Point {
  var at = from.plus(way), is_behind = false, stops_at_bubble = is_trail

  // This ends because there are no gutters and no ink beyond the page.
  loop {
    // A line that met a second bubble would be running along a trail.
    if grid.ink(at) is :bubble and replace(edit stops_at_bubble, true) { return at }

    is_gutter = is_behind and grid.ink(at) is :blank and is_in_gutter(grid, frames, at)
    if not is_gutter and not is_across(grid, at, way, passing) { return at }
    is_behind = true
    at = at.plus(way)
  }
}

// True if another line or trail runs on through a stroke that this tail could bend onto.
internal fn Tail.would_run_into(self, grid: Grid, frames: [Rect], next: Stroke) -> Bool {
  if @is_trail { return is_between_bubbles(grid, next) }

  straight_on(grid, frames, next.at, next.way.reversed(), :any_crossing) is some(behind)
    and not @has(behind.at)
}

// Returns the stroke that a tail goes on to without bending.
internal fn Tail.ahead(self, grid: Grid, frames: [Rect], passing: Passing) -> Stroke? {
  tip = @tip()
  if @is_trail { return bubble_ahead(grid, frames, tip.at, tip.way) }
  if grid.ink(tip.at) is :arrow(_) { return none }

  // Just after a turn, a line goes straight on if it can.
  has_just_turned = is_elbow(grid, tip.at)
  straight_on(grid, frames, tip.at, tip.way, if has_just_turned { :any_crossing } else { passing })
}

// Returns the strokes that a tail could go on to, the straightest first.
internal fn Tail.choices(self, grid: Grid, frames: [Rect]) -> List<Stroke> {
  tip = @tip()
  if grid.ink(tip.at) is :arrow(_) { return [] }

  var found = if @is_trail { bubbles_beside(grid, tip) } else { bends(grid, tip) }
  if @ahead(grid, frames, :sure_crossings) is some(next) and not found.has(next) {
    found.insert(0, next)
  }

  if @ahead(grid, frames, :any_crossing) is some(next) { found.push_unique(next) }
  found.filter(stroke => not @has(stroke.at))
}

// Adds a stroke, and those that go on from it as far as the next bend.
internal fn Tail.go_on(edit self, grid: Grid, frames: [Rect], stroke: Stroke) {
  @strokes.push(stroke)
  @cells.add(stroke.at)
  @go_straight(grid, frames)
}

fn Tail.go_straight(edit self, grid: Grid, frames: [Rect]) {
  while @ahead(grid, frames, :sure_crossings) is some(next) and not @has(next.at) {
    @strokes.push(next)
    @cells.add(next.at)
  }
}

// Goes on through every bend, whoever's strokes they are, unless it comes to one of `stops`.
internal fn Tail.run_on(edit self, grid: Grid, frames: [Rect], stops: Set<Stroke>) {
  while not stops.has(@tip()) and @choices(grid, frames).first() is some(next) {
    @go_on(grid, frames, next)
  }
}

// Returns the point that decides which panel the tail ends in. A tip that's drawn on a border is
// in the panel that it's entering.
pub fn Tail.end(self, frames: [Rect]) -> Point {
  tip = @tip()
  ahead = tip.at.plus(tip.way)
  is_on_border = frames.any(frame => frame.is_outline(tip.at))
  is_entering = panel_at(frames, ahead) is some(panel) and not frames[panel].is_outline(ahead)
  if is_on_border and is_entering { ahead } else { tip.at }
}
