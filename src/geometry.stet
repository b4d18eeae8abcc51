// Places on a page. x counts columns on screen and y counts lines, both from 0.

// A way to move on the page, to one of a cell's eight neighbors.
pub data Step { dx: Int, dy: Int }

pub const north = Step { dx: 0, dy: -1 }
pub const south = Step { dx: 0, dy: 1 }
pub const west = Step { dx: -1, dy: 0 }
pub const east = Step { dx: 1, dy: 0 }
pub const compass = [north, west, east, south]

pub const directions = [
  north,
  west,
  east,
  south,
  Step { dx: -1, dy: -1 },
  Step { dx: 1, dy: -1 },
  Step { dx: -1, dy: 1 },
  Step { dx: 1, dy: 1 },
]

pub fn Step.reversed(self) -> Step { Step { dx: -@dx, dy: -@dy } }

// This is positive if the two are at most 45 degrees apart, and 0 if they're at right angles.
pub fn Step.dot(self, other: Step) -> Int { @dx * other.dx + @dy * other.dy }

pub data Point { x: Int, y: Int }

pub fn Point.plus(self, step: Step) -> Point { Point { x: @x + step.dx, y: @y + step.dy } }

pub fn Point.toward(self, step: Step, times: Int) -> Point {
  Point { x: @x + step.dx * times, y: @y + step.dy * times }
}

// The outline of a panel or a balloon. Its sides are the columns and lines that it's drawn on, so
// two panels that share a border have the same number there.
pub data Rect { left: Int, top: Int, right: Int, bottom: Int }

pub fn Rect.area(self) -> Int { (@right - @left) * (@bottom - @top) }
pub fn Rect.top_left(self) -> Point { Point { x: @left, y: @top } }
pub fn Rect.middle(self) -> Point { Point { x: (@left + @right) / 2, y: (@top + @bottom) / 2 } }

pub fn Rect.corners(self) -> List<Point> {
  [@top, @bottom].flat_map(y => [@left, @right].map(x => Point { x, y }))
}

// Goes once around the outline, giving each cell and the way to the next.
pub fn Rect.outline(self) -> List<(Point, Step)> {
  var cells = List<(Point, Step)>()
  for x in @left..@right { cells.push((Point { x, y: @top }, east)) }
  for y in @top..@bottom { cells.push((Point { x: @right, y }, south)) }
  for x in reverse @left..@right { cells.push((Point { x: x + 1, y: @bottom }, west)) }
  for y in reverse @top..@bottom { cells.push((Point { x: @left, y: y + 1 }, north)) }
  cells
}

// The outline counts as part of the rectangle.
pub fn Rect.has(self, at: Point) -> Bool { @left <= at.x <= @right and @top <= at.y <= @bottom }

pub fn Rect.is_outline(self, at: Point) -> Bool {
  @has(at) and (at.x == @left or at.x == @right or at.y == @top or at.y == @bottom)
}

// This is in columns, and a line is as tall as two columns are wide.
pub fn Rect.distance_to(self, at: Point) -> Int {
  max(max(@left - at.x, at.x - @right), 0) + 2 * max(max(@top - at.y, at.y - @bottom), 0)
}

pub fn Rect.is_above(self, other: Rect) -> Bool { @bottom <= other.top }
pub fn Rect.is_left_of(self, other: Rect) -> Bool { @right <= other.left }

pub fn Rect.surrounds(self, other: Rect) -> Bool {
  @left <= other.left and other.right <= @right and @top <= other.top and other.bottom <= @bottom
}

// Returns the part that both cover. Sharing a border isn't enough.
pub fn Rect.overlap(self, other: Rect) -> Rect? {
  shared = Rect {
    left: max(@left, other.left),
    top: max(@top, other.top),
    right: min(@right, other.right),
    bottom: min(@bottom, other.bottom),
  }

  if shared.left < shared.right and shared.top < shared.bottom { shared } else { none }
}
