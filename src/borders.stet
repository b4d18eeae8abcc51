// Works out where the panels' borders run, including the parts that balloons hide.
import ./geometry { Point, Rect, Step, compass, east, north, south, west }
import ./grid { Grid }

// Each link joins a cell to a neighbor, and is kept from both ends.
pub type Borders { links: Set<(Point, Step)> = Set() }

pub fn Borders.runs(self, from: Point, way: Step) -> Bool { @links.has((from, way)) }

fn Borders.link(edit self, from: Point, way: Step, length: Int) {
  for done in 0..length {
    @links.add((from.toward(way, done), way))
    @links.add((from.toward(way, done + 1), way.reversed()))
  }
}

fn Borders.unlink(edit self, from: Point, way: Step) {
  _ = @links.swap_remove((from, way))
  _ = @links.swap_remove((from.plus(way), way.reversed()))
}

// A border can only end or turn at a corner, or out of sight behind a balloon.
fn is_joint(grid: Grid, at: Point) -> Bool { grid.role(at) is :balloon or grid.ink(at) is :corner }

// The cells from one joint to the next. It counts as drawn if any of its line shows, or if both of
// its corners do. The rest of it may be tails that cross it.
data Stretch { length: Int, is_drawn: Bool }

fn leads_to_joint(grid: Grid, from: Point, way: Step) -> Bool {
  var at = from
  while not is_joint(grid, at) and grid.ink(at).lets_through(way) { at = at.plus(way) }
  is_joint(grid, at)
}

// Unlike a tail, a border that crosses the way has a joint at each end.
fn is_border_across(grid: Grid, at: Point, way: Step) -> Bool {
  across = Step { dx: way.dy, dy: way.dx }
  grid.ink(at).runs(across)
    and [across, across.reversed()].all(side => leads_to_joint(grid, at, side))
}

fn stretch_from(grid: Grid, from: Point, way: Step) -> Stretch? {
  var length = 1, is_drawn = false
  while not is_joint(grid, from.toward(way, length)) {
    ink = grid.ink(from.toward(way, length))
    if not ink.lets_through(way) { return none }
    if ink.runs(way) { is_drawn = true }
    length += 1
  }

  shows_both_ends = [from, from.toward(way, length)].all(end => grid.role(end) is not :balloon)

  // Two corners that only face each other across a border aren't joined.
  if shows_both_ends and not is_drawn {
    for done in 1..length {
      if is_border_across(grid, from.toward(way, done), way) { return none }
    }
  }

  Stretch { length, is_drawn: is_drawn or shows_both_ends }
}

// A line that goes behind a balloon may carry on for as long as it's hidden.
fn Borders.extend_behind(edit self, grid: Grid, from: Point, way: Step) {
  var at = from
  while stretch_from(grid, at, way) is some(stretch) and not stretch.is_drawn {
    @link(at, way, stretch.length)
    at = at.toward(way, stretch.length)
  }
}

// A line that goes under a panel may come out on the far side of it, behind a balloon.
fn Borders.extend_under(edit self, grid: Grid, frame: Rect) {
  for x in frame.left + 1..frame.right {
    (top, bottom) = (Point { x, y: frame.top }, Point { x, y: frame.bottom })
    if @runs(top, north) { @extend_behind(grid, bottom, south) }
    if @runs(bottom, south) { @extend_behind(grid, top, north) }
  }

  for y in frame.top + 1..frame.bottom {
    (left, right) = (Point { x: frame.left, y }, Point { x: frame.right, y })
    if @runs(left, west) { @extend_behind(grid, right, east) }
    if @runs(right, east) { @extend_behind(grid, left, west) }
  }
}

fn Borders.is_loose_end(self, grid: Grid, at: Point, way: Step) -> Bool {
  if not @runs(at, way) { return false }

  if is_joint(grid, at) {
    compass.count(each => @runs(at, each)) == 1
  } else {
    not @runs(at, way.reversed())
  }
}

// Takes back every line that leads nowhere: a tail, or a guess at what a balloon hides.
fn Borders.trim(edit self, grid: Grid) {
  for (start, _) in @links.keys() {
    var at = start
    while compass.first_where(each => @is_loose_end(grid, at, each)) is some(way) {
      @unlink(at, way)
      at = at.plus(way)
    }
  }
}

// Returns the cells that a line goes on to from here, up to the first one where it shows.
fn Borders.until_shown(self, grid: Grid, from: Point, way: Step) -> List<Point> {
  var cells = List<Point>(), at = from
  while @runs(at, way) {
    at = at.plus(way)
    cells.push(at)
    if shows(grid, at, way) { break }
  }

  cells
}

fn shows(grid: Grid, at: Point, way: Step) -> Bool {
  grid.role(at) is not :balloon and (grid.ink(at) is :corner or grid.ink(at).runs(way))
}

// True if a line goes behind a balloon here and never comes out, so that it's only a guess.
pub fn Borders.is_guess(self, grid: Grid, from: Point, way: Step) -> Bool {
  @until_shown(grid, from, way).last() is some(end) and not shows(grid, end, way)
}

// True if a line goes behind a balloon here, whether it comes out or not.
pub fn Borders.is_hidden(self, grid: Grid, from: Point, way: Step) -> Bool {
  @until_shown(grid, from, way).any(at => grid.role(at) is :balloon)
}

// Returns what's left if a line is taken to end at this point. All of the guess goes, since a part
// of it that runs between two borders wouldn't be trimmed.
pub fn Borders.stopped_at(self, grid: Grid, at: Point, way: Step) -> Borders {
  var rest = self
  for cell in @until_shown(grid, at, way) { rest.unlink(cell, way.reversed()) }
  rest.trim(grid)
  rest
}

// Returns the cells that show a piece of border, apart from corners.
pub fn Borders.visible(self, grid: Grid) -> List<Point> {
  @links.keys()
    .filter(((at, way)) => grid.role(at) is not :balloon and grid.ink(at) == :line(way))
    .map(((at, _)) => at)
}

// True if a line that's drawn from a corner has been taken back, since it leads nowhere.
pub fn Borders.leaves_out_a_line(self, grid: Grid) -> Bool {
  grid.points().any(at => {
    grid.ink(at) is :corner
      and compass.any(way => grid.ink(at.plus(way)).runs(way) and not @runs(at, way))
  })
}

// The balloons have to be marked on the grid already. Lines may pass under the panels `in_front`.
pub fn find(grid: Grid, in_front: [Rect] = []) -> Borders {
  var borders = Borders {}
  for from in grid.points() {
    if not is_joint(grid, from) { continue }
    for way in [east, south] {
      stretch = stretch_from(grid, from, way) else continue
      if not stretch.is_drawn { continue }
      borders.link(from, way, stretch.length)
      borders.extend_behind(grid, from, way.reversed())
      borders.extend_behind(grid, from.toward(way, stretch.length), way)
    }
  }

  for frame in in_front { borders.extend_under(grid, frame) }
  borders.trim(grid)
  borders
}
