// Finds where a trail of bubbles starts, and where it can go next.
part of tail

// The three ways to the next line, going up or down.
fn onward(dy: Int) -> List<Step> { [0, -1, 1].map(dx => Step { dx, dy }) }

// A bubble has no way of its own, so it has that of the step that led to it.
fn bubbles_beside(grid: Grid, from: Stroke) -> List<Stroke> {
  onward(from.way.dy)
    .map(way => Stroke { at: from.at.plus(way), way })
    .filter(next => can_be_bubble(grid, next.at))
}

// True if a bubble is in a straight row of three that goes some other way than it does.
fn is_between_bubbles(grid: Grid, bubble: Stroke) -> Bool {
  onward(bubble.way.dy).any(way => {
    way != bubble.way
      and [way, way.reversed()].all(side => can_be_bubble(grid, bubble.at.plus(side)))
  })
}

fn bubble_ahead(grid: Grid, frames: [Rect], from: Point, way: Step) -> Stroke? {
  at = next_in_sight(grid, frames, from, way, :any_crossing, is_trail: true)
  if can_be_bubble(grid, at) { Stroke { at, way } } else { none }
}

// How far a trail is from the plainest drawing. Of those that could begin at one bubble, only the
// one with the least detour counts. The fields are compared in order.
data Detour {
  lines_to_second_bubble: Int,
  bends_at_once: Bool,
  shortness: Int,  // This is lower for a trail that goes straight for longer.
}

Detour is Ordered

fn detour_of(trail: Tail) -> Detour {
  (first, second) = (trail.strokes[0], trail.strokes[1])
  Detour {
    lines_to_second_bubble: (second.at.y - first.at.y).abs(),
    bends_at_once: second.way != first.way,
    shortness: -trail.strokes.size,
  }
}

// The column or the diagonal that goes this way through a point.
data Track { slant: Int, x_on_first_line: Int }

fn Track.new(at: Point, way: Step) -> Track {
  slant = way.dx * way.dy
  Track { slant, x_on_first_line: at.x - slant * at.y }
}

fn trails_from(grid: Grid, frames: [Rect], tracks: Set<Track>, balloon: Rect) -> List<Tail> {
  var found = List<Tail>()
  for (y, dy) in [(balloon.top, -1), (balloon.bottom, 1)] {
    for way in onward(dy) {
      for x in balloon.left..=balloon.right {
        exit = Stroke { at: Point { x, y }, way }
        if not tracks.has(Track(exit.at, way)) { continue }
        first = bubble_ahead(grid, frames, exit.at, way) else continue
        starts_behind = first.at != exit.at.plus(way)
        for turn in onward(dy) {
          if starts_behind and turn != way { continue }
          second = bubble_ahead(grid, frames, first.at, turn) else continue
          var trail = Tail(exit, first, is_trail: true)
          trail.go_on(grid, frames, second)
          found.push(trail)
        }
      }
    }
  }

  found
    .group_by(trail => trail.strokes[0].at)
    .filter_map((_, rivals) => rivals.min_by(trail => detour_of(trail)))
}

// Returns each balloon's trails, each as far as its first bend after its second bubble. The frames
// have to be marked on the grid.
internal fn trails_of(grid: Grid, frames: [Rect], balloons: [Rect]) -> List<List<Tail>> {
  // Looking behind borders is slow on a large page, so it's only done in line with a bubble.
  bubbles = grid.points().filter(at => can_be_bubble(grid, at))
  tracks = Set.of(bubbles.flat_map(at => onward(1).map(way => Track(at, way))))
  balloons.map(balloon => trails_from(grid, frames, tracks, balloon))
}
