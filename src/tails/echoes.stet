// Finds echoes. An echo is a part of one tail, which seems to lead out of a balloon that it isn't
// drawn from.
part of tails

// The ways that a tail may start.
table Start | plainness: Int {
  direct    | 3
  veering   | 2  // It touches its balloon, but doesn't point back at it.
  backward  | 1  // It starts with a round turn that opens the other way.
  hidden    | 0  // It starts behind a border or another tail.
}

fn start_of(grid: Grid, tail: Tail) -> Start {
  (exit, first) = (tail.exit, tail.strokes[0])
  if first.at != exit.at.plus(exit.way) { return :hidden }

  leaving = if tail.is_trail { tail.strokes[1] } else { first }
  match grid.ink(first.at) {
    :top_round if exit.way == south => :backward
    :bottom_round if exit.way == north => :backward
    else => if leaving.way == exit.way { :direct } else { :veering }
  }
}

// A bubble has the way of the step that led to it, so two trails only have to agree on up or down.
fn leads_into(other: Tail, tail: Tail) -> Bool {
  first = tail.strokes[0]
  other.strokes[1..].any(stroke => {
    stroke == first or (tail.is_trail and stroke.at == first.at and stroke.way.dy == first.way.dy)
  })
}

// How good a tail's right to its strokes is. The fields are compared in order.
data Strength { length: Int, plainness: Int, has_name_in_reach: Bool }

Strength is Ordered

fn strength(grid: Grid, tail: Tail) -> Strength {
  Strength {
    length: tail.strokes.size,
    plainness: start_of(grid, tail).plainness,
    has_name_in_reach: speakers.is_in_reach(grid, tail),
  }
}

fn covers(grid: Grid, other: Tail, tail: Tail) -> Bool {
  tail.strokes.all(stroke => other.has(stroke.at)) and strength(grid, other) > strength(grid, tail)
}

fn find_echoes(grid: Grid, found: [Tail]) -> Set<Key> {
  passing = tails_by_cell(found)
  echoes = found.filter(tail => {
    start_of(grid, tail) is not :direct and passing[tail.strokes[0].at].any(other => {
      leads_into(found[other], tail) or covers(grid, found[other], tail)
    })
  })

  Set.of(echoes.map(tail => key(tail)))
}
