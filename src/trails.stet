// Follows the trails of bubbles that are the tails of thoughts.
part of tails

// `exit` is the cell of its balloon's outline that a trail leaves from, and the way that it leaves.
pub data Trail { exit: Stroke, tail: Tail }

// The o in "door" is no bubble.
fn is_bubble(grid: Grid, at: Point) -> Bool {
  grid.role(at) is :free
    and grid.ink(at) is :bubble
    and not [west, east].any(side => is_writing(grid, at.plus(side)))
}

// The three ways to the next line, going up or down.
fn onward(dy: Int) -> List<Step> { [0, -1, 1].map(dx => Step { dx, dy }) }

fn bubble_beside(grid: Grid, from: Point, way: Step) -> Stroke? {
  if is_bubble(grid, from.plus(way)) { Stroke { at: from.plus(way), way } } else { none }
}

// A bubble has no way of its own, so it has that of the step that led to it.
fn follow_bubbles(grid: Grid, first: Stroke, second: Stroke) -> Tail {
  var strokes: List<Stroke> = [first, second], last = second
  loop {
    last = bubble_beside(grid, last.at, last.way)
      else onward(last.way.dy).filter_map(way => bubble_beside(grid, last.at, way)).first()
      else break
    strokes.push(last)
  }

  Tail { strokes, is_trail: true }
}

fn Trail.bends(self) -> Int { @tail.strokes.chunks_by(stroke => stroke.way).size - 1 }

// Of the trails that could begin at one bubble, only the straightest counts.
fn trails_from(grid: Grid, balloon: Rect) -> List<Trail> {
  var found = List<Trail>()
  for (y, dy) in [(balloon.top, -1), (balloon.bottom, 1)] {
    for way in onward(dy) {
      for x in balloon.left..=balloon.right {
        exit = Stroke { at: Point { x, y }, way }
        first = bubble_beside(grid, exit.at, way) else continue
        for turn in onward(dy) {
          second = bubble_beside(grid, first.at, turn) else continue
          found.push(Trail { exit, tail: follow_bubbles(grid, first, second) })
        }
      }
    }
  }

  found
    .group_by(trail => trail.tail.strokes[0].at)
    .filter_map((_, rivals) => rivals.min_by(trail => trail.bends()))
}

// Returns each balloon's trails.
pub fn trails_of(grid: Grid, balloons: [Rect]) -> List<List<Trail>> {
  balloons.map(balloon => trails_from(grid, balloon))
}
