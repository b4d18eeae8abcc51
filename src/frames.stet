// Finds the panels' frames, as the rectangles around the spaces that borders enclose.
part attempts

import ./borders { Borders }
import ./geometry { Point, Rect, Step, compass }
import ./grid { Grid }
import ./page { panel_at }
import ./spaces
import ./strokes

// Every part of a frame has to be drawn, or else be behind a panel that lies on top.
fn is_complete(rect: Rect, borders: Borders, in_front: [Rect]) -> Bool {
  rect.outline().all(((at, way)) => {
    borders.runs(at, way) or in_front.any(other => other.has(at) and other.has(at.plus(way)))
  })
}

// One way to take the borders. `left_over` counts the cells of border that are in no frame, and the
// spaces that are like a panel but have no frame.
data Reading { borders: Borders, frames: List<Rect>, left_over: Int }

// `drawn` has the cells that show a piece of border. A side that a space shares with one of
// `insets` counts as showing.
fn Reading.new(grid: Grid, take borders: Borders, drawn: [Point], insets: [Rect]) -> Reading {
  enclosed = spaces.find(grid, borders).filter(space => space.is_like_a_panel())
  var waiting = enclosed.filter(space => space.shows_every_side(insets)).map(space => space.rect)
  var frames = List<Rect>()
  while waiting.find_where(rect => is_complete(rect, borders, frames)) is some(next) {
    frames.push(waiting.remove(next))
  }

  used = Set.of(frames.flat_map(frame => frame.outline().map(((at, _)) => at)))
  left_over = drawn.count(at => not used.has(at)) + enclosed.size - frames.size
  Reading { borders, frames, left_over }
}

// Two overlapping panels that are both drawn in full enclose a third space, which is no panel.
fn is_overlap(rect: Rect, rects: [Rect]) -> Bool {
  around = rects.filter(other => other != rect and other.surrounds(rect))
  cornered = around.filter(other => other.left == rect.left or other.right == rect.right)
  cornered.any(one => around.any(other => one.overlap(other) == rect))
}

fn mark_borders(edit grid: Grid, reading: Reading) {
  for frame in reading.frames {
    for (at, way) in frame.outline() {
      is_own_ink = grid.ink(at) is :corner or grid.ink(at).runs(way)
      if reading.borders.runs(at, way) or reading.borders.runs(at, way.reversed()) {
        if is_own_ink and grid.role(at) is :free { grid.mark(at, :border) }
      }
    }
  }
}

// Marks the cells that frames are drawn with, and returns the frames from front to back. An inset
// is in front of the panel around it. The balloons have to be marked on the grid already.
pub fn find(edit grid: Grid) -> List<Rect> {
  // Each band is read alone, so that taking back a guess doesn't read the whole page again.
  readings = grid.bands().map(band => best_reading(band))
  for reading in readings { mark_borders(edit grid, reading) }

  readings.flat_map(
    reading => reading.frames.filter(frame => not is_overlap(frame, reading.frames))
  )
}

// A gutter across the page may be an empty line, so it goes as far to each side as the panels do.
pub fn is_in_gutter(grid: Grid, frames: [Rect], at: Point) -> Bool {
  grid.has_line(at.y)
    and frames.any(frame => frame.left <= at.x)
    and frames.any(frame => at.x <= frame.right)
    and panel_at(frames, at) is none
}
