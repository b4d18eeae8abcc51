// Looks for what's left of a border between two panels that have run together. The frame around
// both is whole, so it's no Mistake, but it gets a warning.
import ./geometry { Point, Rect, compass, north, south }
import ./grid { Grid }
import ./page { Warning }

// Returns each + on a border where no two sides meet, and no tail crosses.
fn spare_corners(grid: Grid, frames: [Rect]) -> List<Point> {
  var on_ends = Set<Point>(), on_sides = Set<Point>()
  for frame in frames {
    for (at, _) in frame.outline() {
      if grid.role(at) is not :border or grid.ink(at) is not :corner { continue }
      if at.y == frame.top or at.y == frame.bottom { on_ends.add(at) }
      if at.x == frame.left or at.x == frame.right { on_sides.add(at) }
    }
  }

  on_ends.union(on_sides).keys().filter(at => {
    on_ends.has(at) != on_sides.has(at) and not compass.any(way => grid.role(at.plus(way)) is :tail)
  })
}

// True if a line runs from just under one border down to another. Unlike a line across the page,
// it has writing beside it, and would pass for part of that.
fn starts_divider(grid: Grid, top: Point) -> Bool {
  if grid.role(top.plus(north)) is not :border { return false }

  var at = top
  while grid.role(at) is :free and grid.ink(at).runs(south) { at = at.plus(south) }
  at != top and grid.role(at) is :border
}

// The frames and the tails have to be marked on the grid.
pub fn warnings(grid: Grid, frames: [Rect]) -> List<Warning> {
  corners = spare_corners(grid, frames).map(at => Warning {
    at,
    message: "no other border meets this +, so two panels may have run together",
  })

  dividers = grid.points().filter(at => starts_divider(grid, at)).map(at => Warning {
    at,
    message: "this line has no + at its ends, so two panels may have run together",
  })

  (corners + dividers).sorted_by(warning => (warning.at.y, warning.at.x))
}
