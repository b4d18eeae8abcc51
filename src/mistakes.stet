// Faults in a drawing that stop the run, because carrying on could lose a panel or a balloon.
import ./geometry { Point, Step, compass, east, west }
import ./grid { Grid }

pub table Fault    | message: Str {
  balloons_overlap | "this balloon overlaps another"
  no_panel         | "this balloon is on a page that has no panels"
  open_balloon     | "this balloon's outline isn't closed"
  broken_line      | "a line breaks off here, before it reaches a + or an arrowhead"
  loose_corner     | "only one line meets this +, so a side is missing or out of line"
  not_a_panel      | "the lines from this + don't make a rectangle that shows some of each side"
}

pub data Mistake { at: Point, fault: Fault }

fn is_unused_line(grid: Grid, at: Point, way: Step) -> Bool {
  grid.role(at) is :free and grid.ink(at).runs(way)
}

// Prose has "wait--." too, so a rim needs a third dash, or a corner at both ends.
fn is_unused_rim(grid: Grid, at: Point) -> Bool {
  grid.role(at) is :free
    and grid.ink(at) is :top_round | :bottom_round
    and [east, west].any(way => {
      var dashes = 0
      while is_unused_line(grid, at.toward(way, dashes + 1), way) { dashes += 1 }
      dashes >= 3 or (dashes > 0 and grid.ink(at.toward(way, dashes + 1)) == grid.ink(at))
    })
}

// Follows a line from a corner, and returns where it stops short of anything that could end it.
fn break_in(grid: Grid, corner: Point, way: Step) -> Point? {
  var at = corner.plus(way)
  while grid.role(at) is not :balloon and grid.ink(at).lets_through(way) { at = at.plus(way) }
  if grid.role(at) is :balloon or grid.ink(at) is :corner { return none }

  // A line may run right off the top or the left of the file.
  Point { x: max(at.x, 0), y: max(at.y, 0) }
}

fn is_loose(grid: Grid, corner: Point) -> Bool {
  neighbors = compass.map(way => corner.plus(way))
  neighbors.count(at => grid.role(at) is :balloon or grid.ink(at) is :line(_) | :corner) == 1
}

// Fails if part of a box is left over, once the balloons, frames and tails have been marked.
pub fn check_leftovers(grid: Grid) {
  points = grid.points()

  // A broken balloon also breaks any border that it hides, so it's the one to report.
  if points.first_where(at => is_unused_rim(grid, at)) is some(rim) {
    fail Mistake { at: rim, fault: :open_balloon }
  }

  corners = points.filter(at => {
    grid.ink(at) is :corner
      and grid.role(at) is :free | :border
      and compass.any(way => is_unused_line(grid, at.plus(way), way))
  })

  // The most exact account of what's wrong comes first.
  for corner in corners {
    for way in compass {
      if not is_unused_line(grid, corner.plus(way), way) { continue }
      if break_in(grid, corner, way) is some(at) { fail Mistake { at, fault: :broken_line } }
    }
  }

  if corners.first_where(at => is_loose(grid, at)) is some(at) {
    fail Mistake { at, fault: :loose_corner }
  }

  if corners.first() is some(at) { fail Mistake { at, fault: :not_a_panel } }
}
