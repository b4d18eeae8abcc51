// Finds the panels' frames, as the rectangles around the spaces that borders enclose.
import ./borders { Borders }
import ./geometry { Point, Rect, Step, compass }
import ./grid { Grid }
import ./spaces
import ./strokes

// Every part of a frame has to be drawn, or else be behind a panel that lies on top.
fn is_complete(rect: Rect, borders: Borders, in_front: [Rect]) -> Bool {
  rect.outline().all(((at, way)) => {
    borders.runs(at, way) or in_front.any(other => other.has(at) and other.has(at.plus(way)))
  })
}

// One way to take the borders. `left_over` counts the cells of border that are in no frame, and the
// spaces that are like a panel but have no frame.
data Reading { borders: Borders, frames: List<Rect>, left_over: Int }

fn Reading.new(grid: Grid, take borders: Borders, drawn: [Point], insets: [Rect] = []) -> Reading {
  enclosed = spaces.find(grid, borders).filter(space => space.is_like_a_panel())
  var waiting = enclosed.filter(space => space.shows_every_side(insets)).map(space => space.rect)
  var frames = List<Rect>()
  while waiting.find_where(rect => is_complete(rect, borders, frames)) is some(next) {
    frames.push(waiting.remove(next))
  }

  used = Set.of(frames.flat_map(frame => frame.outline().map(((at, _)) => at)))
  left_over = drawn.count(at => not used.has(at)) + enclosed.size - frames.size
  Reading { borders, frames, left_over }
}

// While anything is left over, this tries stopping each doubtful line at one of `stops`.
fn stop_lines(
  grid: Grid,
  take best: Reading,
  drawn: [Point],
  insets: [Rect],
  stops: [Point],
  is_doubtful: fn(Borders, Point, Step) -> Bool,
) -> Reading {
  for stop in stops {
    for way in compass {
      if best.left_over == 0 or not is_doubtful(best.borders, stop, way) { continue }
      trial = Reading(grid, best.borders.stopped_at(grid, stop, way), drawn, insets)
      if trial.left_over <= best.left_over and trial.frames.size >= best.frames.size {
        best = trial
      }
    }
  }

  best
}

// A side may seem to run on behind a balloon, and so cut another panel in two. This tries stopping
// such lines at their corners, and at slashes and hyphens in the writing, which look like tails
// that cross them.
fn stop_guesses(grid: Grid, take first: Reading, drawn: [Point], insets: [Rect]) -> Reading {
  border_cells = Set.of(drawn)
  written_lines =
    grid.points().filter(at => strokes.may_stop_border(grid, at) and not border_cells.has(at))
  stops = first.frames.flat_map(frame => frame.corners()) + written_lines
  best =
    stop_lines(grid, first, drawn, insets, stops, (lines, at, way) => lines.is_guess(grid, at, way))
  if best.left_over == 0 { return best }

  // Writing may also lie between two corners, where the line seems to come out again. But so does a
  // real border that a tail crosses beside its name, so this has to do better to count.
  other = stop_lines(
    grid,
    best,
    drawn,
    insets,
    written_lines,
    (lines, at, way) => lines.is_hidden(grid, at, way),
  )
  if other.left_over < best.left_over { other } else { best }
}

fn settled_reading(grid: Grid, guessed: Borders) -> Reading {
  drawn = guessed.visible(grid)
  first = Reading(grid, guessed, drawn)
  if first.left_over == 0 { return first }

  best = stop_guesses(grid, first, drawn, [])
  if best.left_over == 0 { return best }

  // Hosts that only show a side along an inset come last, since a wrong guess can cut a part of
  // that shape off a host.
  with_hosts = Reading(grid, guessed, drawn, best.frames)
  if with_hosts.frames.size == first.frames.size { return best }

  other = stop_guesses(grid, with_hosts, drawn, best.frames)
  if other.left_over < best.left_over { other } else { best }
}

// True if a balloon touches the frame from outside. The outline goes clockwise.
fn has_balloon_outside(grid: Grid, frame: Rect) -> Bool {
  frame.outline()
    .any(((at, way)) => grid.role(at.plus(Step { dx: way.dy, dy: -way.dx })) is :balloon)
}

// Where an inset breaks out of its host, a balloon may hide all of the host's side beyond it.
// That's only looked for if the side's other end would be left hanging.
fn best_reading(grid: Grid) -> Reading {
  guessed = borders.find(grid)
  best = settled_reading(grid, guessed)
  in_front = best.frames.filter(frame => has_balloon_outside(grid, frame))
  if in_front.is_empty() { return best }
  if best.left_over == 0 and not best.borders.leaves_out_a_line(grid) { return best }

  wider = borders.find(grid, in_front)
  if wider == guessed { return best }

  other = settled_reading(grid, wider)

  // Without that side, a host may have been stretched across a gutter to its neighbor's.
  is_mended = other.frames.size == best.frames.size and other.left_over == 0 and best.left_over > 0
  if other.frames.size > best.frames.size or is_mended { other } else { best }
}

// Two overlapping panels that are both drawn in full enclose a third space, which is no panel.
fn is_overlap(rect: Rect, rects: [Rect]) -> Bool {
  around = rects.filter(other => other != rect and other.surrounds(rect))
  cornered = around.filter(other => other.left == rect.left or other.right == rect.right)
  cornered.any(one => around.any(other => one.overlap(other) == rect))
}

fn mark_borders(edit grid: Grid, reading: Reading) {
  for frame in reading.frames {
    for (at, way) in frame.outline() {
      is_own_ink = grid.ink(at) is :corner or grid.ink(at).runs(way)
      if reading.borders.runs(at, way) or reading.borders.runs(at, way.reversed()) {
        if is_own_ink and grid.role(at) is :free { grid.mark(at, :border) }
      }
    }
  }
}

// Marks the cells that frames are drawn with, and returns the frames from front to back. An inset
// is in front of the panel around it. The balloons have to be marked on the grid already.
pub fn find(edit grid: Grid) -> List<Rect> {
  // Each band is read alone, so that taking back a guess doesn't read the whole page again.
  readings = grid.bands().map(band => best_reading(band))
  for reading in readings { mark_borders(edit grid, reading) }

  readings.flat_map(
    reading => reading.frames.filter(frame => not is_overlap(frame, reading.frames))
  )
}
