// Follows the trails of bubbles that are the tails of thoughts.
part of tails

// The o in "door" is no bubble.
fn is_bubble(grid: Grid, at: Point) -> Bool {
  grid.role(at) is :free
    and grid.ink(at) is :bubble
    and not [west, east].any(side => is_writing(grid, at.plus(side)))
}

// The three ways to the next line, going up or down.
fn onward(dy: Int) -> List<Step> { [0, -1, 1].map(dx => Step { dx, dy }) }

fn bubble_beside(grid: Grid, from: Point, way: Step) -> Stroke? {
  if is_bubble(grid, from.plus(way)) { Stroke { at: from.plus(way), way } } else { none }
}

fn bubble_ahead(grid: Grid, frames: [Rect], from: Point, way: Step) -> Stroke? {
  at = next_in_sight(grid, frames, from, way)
  if is_bubble(grid, at) { Stroke { at, way } } else { none }
}

// A bubble has no way of its own, so it has that of the step that led to it.
fn follow_bubbles(grid: Grid, frames: [Rect], exit: Stroke, first: Stroke, second: Stroke) -> Tail {
  var strokes: List<Stroke> = [first, second], last = second
  loop {
    last = bubble_ahead(grid, frames, last.at, last.way)
      else onward(last.way.dy).filter_map(way => bubble_beside(grid, last.at, way)).first()
      else break
    strokes.push(last)
  }

  Tail { exit, strokes, is_trail: true }
}

fn Tail.first_gap(self) -> Int { (@strokes[1].at.y - @strokes[0].at.y).abs() }
fn Tail.bends(self) -> Int { @strokes.chunks_by(stroke => stroke.way).size - 1 }

// The column or the diagonal that goes this way through a point.
data Track { slant: Int, x_on_first_line: Int }

fn Track.new(at: Point, way: Step) -> Track {
  slant = way.dx * way.dy
  Track { slant, x_on_first_line: at.x - slant * at.y }
}

// Of the trails that could begin at one bubble, only one counts. Its second bubble is the nearest,
// and then it's the straightest.
fn trails_from(grid: Grid, frames: [Rect], tracks: Set<Track>, balloon: Rect) -> List<Tail> {
  var found = List<Tail>()
  for (y, dy) in [(balloon.top, -1), (balloon.bottom, 1)] {
    for way in onward(dy) {
      for x in balloon.left..=balloon.right {
        exit = Stroke { at: Point { x, y }, way }
        if not tracks.has(Track(exit.at, way)) { continue }
        first = bubble_ahead(grid, frames, exit.at, way) else continue
        starts_behind = first.at != exit.at.plus(way)
        for turn in onward(dy) {
          if starts_behind and turn != way { continue }
          second = bubble_ahead(grid, frames, first.at, turn) else continue
          found.push(follow_bubbles(grid, frames, exit, first, second))
        }
      }
    }
  }

  found
    .group_by(trail => trail.strokes[0].at)
    .filter_map((_, rivals) => rivals.min_by(trail => (trail.first_gap(), trail.bends())))
}

// Returns each balloon's trails. The frames have to be marked on the grid.
pub fn trails_of(grid: Grid, frames: [Rect], balloons: [Rect]) -> List<List<Tail>> {
  // Looking behind borders is slow on a large page, so it's only done in line with a bubble.
  bubbles = grid.points().filter(at => is_bubble(grid, at))
  tracks = Set.of(bubbles.flat_map(at => onward(1).map(way => Track(at, way))))
  balloons.map(balloon => trails_from(grid, frames, tracks, balloon))
}
