// Looks for what's left of a border between two panels that have run together. The frame around
// both is whole, so it's no Mistake, but it gets a warning.
import ./geometry { Point, Rect, compass, north, south }
import ./grid { Grid }
import ./page { Warning }

fn about(at: Point, sign: Str) -> Warning {
  Warning { at, message: "{sign}, so two panels may have run together" }
}

fn has_tail(grid: Grid, corner: Point) -> Bool {
  compass.any(way => grid.role(corner.plus(way)) is :tail and grid.ink(corner.plus(way)).runs(way))
}

// A + on a border is either where two sides meet, or where a tail crosses.
fn odd_corners(grid: Grid, frames: [Rect]) -> List<Warning> {
  var on_ends = Set<Point>(), on_sides = Set<Point>()
  for frame in frames {
    for (at, _) in frame.outline() {
      if grid.role(at) is not :border or grid.ink(at) is not :corner { continue }
      if at.y == frame.top or at.y == frame.bottom { on_ends.add(at) }
      if at.x == frame.left or at.x == frame.right { on_sides.add(at) }
    }
  }

  var found = List<Warning>()
  for at in on_ends.union(on_sides) {
    match (on_ends.has(at) and on_sides.has(at), has_tail(grid, at)) {
      (false, false) => found.push(about(at, "no other border meets this +"))
      (true, true) => found.push(about(at, "a line from this corner is taken for a tail"))
      else => {}
    }
  }

  found
}

// True if a line runs from just under one border down to another. Unlike a line across the page,
// it has writing beside it, and would pass for part of that.
fn starts_divider(grid: Grid, top: Point) -> Bool {
  if grid.role(top.plus(north)) is not :border { return false }

  var at = top
  while grid.role(at) is :free and grid.ink(at).runs(south) { at = at.plus(south) }
  at != top and grid.role(at) is :border
}

// The frames and the tails have to be marked on the grid.
pub fn warnings(grid: Grid, frames: [Rect]) -> List<Warning> {
  dividers = grid.points()
    .filter(at => starts_divider(grid, at))
    .map(at => about(at, "this line has no + at its ends"))
  (odd_corners(grid, frames) + dividers).sorted_by(warning => (warning.at.y, warning.at.x))
}
