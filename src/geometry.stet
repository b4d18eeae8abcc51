// Places on a page. x counts columns on screen and y counts lines, both from 0.

pub data Point { x: Int, y: Int }

// The outline of a panel or a balloon. Its sides are the columns and lines that it's drawn on, so
// two panels that share a border have the same number there.
pub data Rect { left: Int, top: Int, right: Int, bottom: Int }

pub fn Rect.is_above(self, other: Rect) -> Bool { @bottom <= other.top }
pub fn Rect.is_left_of(self, other: Rect) -> Bool { @right <= other.left }

// A way to move on the page, to one of a cell's eight neighbors.
pub data Step { dx: Int, dy: Int }

pub const north = Step { dx: 0, dy: -1 }
pub const south = Step { dx: 0, dy: 1 }
pub const west = Step { dx: -1, dy: 0 }
pub const east = Step { dx: 1, dy: 0 }
pub const compass = [north, west, east, south]

pub fn Step.reversed(self) -> Step { Step { dx: -@dx, dy: -@dy } }
pub fn Point.plus(self, step: Step) -> Point { Point { x: @x + step.dx, y: @y + step.dy } }

pub fn Point.toward(self, step: Step, times: Int) -> Point {
  Point { x: @x + step.dx * times, y: @y + step.dy * times }
}

pub fn Rect.top_left(self) -> Point { Point { x: @left, y: @top } }
