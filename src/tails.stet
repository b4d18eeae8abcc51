// Follows each balloon's tail, around bends and across borders, to where it ends.
part trails

import ./geometry { Point, Rect, Step, compass, directions, east, south, west }
import ./grid { Grid }
import ./lettering
import ./page { panel_at }

// One character of a tail, and the way that the tail is going as it leaves it.
pub data Stroke { at: Point, way: Step }

// A tail is a line, or else a trail of bubbles. `exit` is the cell of its balloon's outline that it
// leaves from, and the way that it leaves.
pub type Tail {
  pub readonly exit: Stroke,
  pub readonly strokes: List<Stroke>,
  pub readonly is_trail: Bool = false,
} where not strokes.is_empty()

pub fn Tail.tip(self) -> Stroke { @strokes[@strokes.size - 1] }

fn is_writing(grid: Grid, at: Point) -> Bool {
  grid.role(at) is :free and grid.ink(at) is :writing | :bubble
}

// The slash in "and/or", the hyphen in "Liv-Ann" and the v in "over" are no part of a tail.
fn is_drawn(grid: Grid, at: Point) -> Bool {
  letters_beside = [west, east].count(side => is_writing(grid, at.plus(side)))
  too_many = if grid.ink(at) == :arrow(south) { 1 } else { 2 }
  grid.role(at) is :free and letters_beside < too_many and not lettering.is_hyphen_in_word(grid, at)
}

// Returns the stroke at a point, if a tail that's going `way` could carry on there. It may bend by
// 45 degrees.
fn stroke_at(grid: Grid, at: Point, way: Step) -> Stroke? {
  if not is_drawn(grid, at) { return none }

  ways: List<Step> = match grid.ink(at) {
    :line(along) => [along, along.reversed()]
    :arrow(toward) => [toward]
    else => []
  }

  Stroke { at, way: try ways.first_where(each => each.dot(way) > 0) }
}

// A gutter across the page may be an empty line, so it goes as far to each side as the panels do.
pub fn is_in_gutter(grid: Grid, frames: [Rect], at: Point) -> Bool {
  grid.has_line(at.y)
    and frames.any(frame => frame.left <= at.x)
    and frames.any(frame => at.x <= frame.right)
    and panel_at(frames, at) is none
}

// A tail that goes straight on may pass behind borders and other tails, and needn't be drawn in the
// gutters. Returns where it has to show next.
fn next_in_sight(grid: Grid, frames: [Rect], from: Point, way: Step) -> Point {
  var at = from.plus(way), is_behind = false, has_passed_bubble = false
  loop {
    ink = grid.ink(at)
    is_crossed = match grid.role(at) {
      :border => not ink.runs(way)
      :free => ink is :line(along) and along.dot(way) == 0 and is_drawn(grid, at)
      // Only trails are marked so far. A line that met a second bubble would be running along one.
      :tail => not replace(edit has_passed_bubble, true)
      else => false
    }

    is_gutter = is_behind and ink is :blank and is_in_gutter(grid, frames, at)
    if not is_crossed and not is_gutter { return at }
    is_behind = true
    at = at.plus(way)
  }
}

// Returns the stroke that a tail from `from` goes on with at `at`, where it next shows. It can't
// bend while it's out of sight.
fn stroke_in_sight(grid: Grid, from: Point, at: Point, way: Step) -> Stroke? {
  stroke = try stroke_at(grid, at, way)
  if at != from.plus(way) and stroke.way != way { none } else { stroke }
}

fn is_elbow(grid: Grid, at: Point) -> Bool {
  grid.role(at) is :free and grid.ink(at) is :corner | :top_round | :bottom_round
}

// Returns what's straight ahead of a tail. It turns a right angle at a + or a round corner.
fn straight_on(grid: Grid, frames: [Rect], from: Point, way: Step) -> Stroke? {
  at = next_in_sight(grid, frames, from, way)
  if not is_elbow(grid, at) { return stroke_in_sight(grid, from, at, way) }

  turn = try compass.first_where(each => {
    each.dot(way) == 0
      and stroke_in_sight(grid, at, next_in_sight(grid, frames, at, each), each)?.way == each
  })

  Stroke { at, way: turn }
}

// A tail that points at the v in "INT./van" stops before it, and doesn't turn aside along the
// slash.
fn joins_v_to_word(grid: Grid, at: Point, ahead: Point) -> Bool {
  at.y == ahead.y
    and lettering.is_v_in_word(grid, ahead)
    and lettering.has_word_toward(grid, at, if at.x < ahead.x { west } else { east })
}

fn bend(grid: Grid, from: Stroke) -> Stroke? {
  for side in directions {
    if side.dot(from.way) <= 0 { continue }
    next = stroke_at(grid, from.at.plus(side), from.way) else continue
    if joins_v_to_word(grid, next.at, from.at.plus(from.way)) { continue }
    if next.way.dot(side) > 0 { return next }
  }

  none
}

fn follow(grid: Grid, frames: [Rect], exit: Stroke, first: Stroke) -> Tail? {
  var strokes: List<Stroke> = [first], last = first, seen = Set.of([first.at])
  while grid.ink(last.at) is not :arrow(_) {
    next = straight_on(grid, frames, last.at, last.way) else bend(grid, last) else break
    if seen.has(next.at) { break }
    seen.add(next.at)
    strokes.push(next)
    last = next
  }

  // Without an arrowhead, a line that turns or stops at a corner may be part of a broken box. But
  // no box has a side that slants.
  ahead = last.at.plus(last.way)
  has_corner = strokes.any(stroke => is_elbow(grid, stroke.at))
    or (compass.has(last.way) and grid.ink(ahead) is :corner and grid.role(ahead) is not :balloon)
  if has_corner and grid.ink(last.at) is not :arrow(_) { none } else { Tail { exit, strokes } }
}

fn first_stroke(grid: Grid, frames: [Rect], from: Point, way: Step) -> Stroke? {
  stroke = try straight_on(grid, frames, from, way)
  if stroke.way == way or is_elbow(grid, stroke.at) { stroke } else { none }
}

// Returns the lines that lead out of a balloon, with its trails among them, clockwise from its top
// left corner. The frames and every balloon's trails have to be marked on the grid.
pub fn of(grid: Grid, frames: [Rect], balloon: Rect, trails: [Tail] = []) -> List<Tail> {
  var tails = List<Tail>()
  for (from, _) in balloon.outline() {
    for way in directions {
      exit = Stroke { at: from, way }
      if trails.first_where(each => each.exit == exit) is some(trail) { tails.push(trail) }

      first = first_stroke(grid, frames, from, way) else continue
      if tails.any(tail => tail.strokes.has(first)) { continue }
      if follow(grid, frames, exit, first) is some(tail) { tails.push(tail) }
    }
  }

  tails
}

// Returns the point that decides which panel the tail ends in. A tip that's drawn on a border is
// in the panel that it's entering.
pub fn Tail.end(self, frames: [Rect]) -> Point {
  tip = @tip()
  ahead = tip.at.plus(tip.way)
  is_on_border = frames.any(frame => frame.is_outline(tip.at))
  is_entering = panel_at(frames, ahead) is some(panel) and not frames[panel].is_outline(ahead)
  if is_on_border and is_entering { ahead } else { tip.at }
}
