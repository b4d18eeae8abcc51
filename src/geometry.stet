// Places on a page. x counts columns on screen and y counts lines, both from 0.

pub data Point { x: Int, y: Int }

// The outline of a panel or a balloon. Its sides are the columns and lines that it's drawn on, so
// two panels that share a border have the same number there.
pub data Rect { left: Int, top: Int, right: Int, bottom: Int }

pub fn Rect.is_above(self, other: Rect) -> Bool { @bottom <= other.top }
pub fn Rect.is_left_of(self, other: Rect) -> Bool { @right <= other.left }
