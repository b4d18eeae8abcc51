// Decides whose strokes are whose, where tails are close to each other or to another balloon.
import ./geometry { Point, Rect, north, south }
import ./grid { Grid }
import ./speakers
import ./tails { Stroke, Tail }

// The ways that a tail may start, from the plainest. One that veers touches its balloon, but
// doesn't point back at it. A backward one starts with a round turn that opens the other way.
type Start = direct | veering | backward | hidden

fn start_of(grid: Grid, tail: Tail) -> Start {
  (exit, first) = (tail.exit, tail.strokes[0])
  if first.at != exit.at.plus(exit.way) { return :hidden }

  leaving = if tail.is_trail { tail.strokes[1] } else { first }
  match grid.ink(first.at) {
    :top_round if exit.way == south => :backward
    :bottom_round if exit.way == north => :backward
    else => if leaving.way == exit.way { :direct } else { :veering }
  }
}

// A bubble has the way of the step that led to it, so two trails only have to agree on up or down.
fn leads_into(other: Tail, tail: Tail) -> Bool {
  first = tail.strokes[0]
  other.strokes[1..].any(stroke => {
    stroke == first or (tail.is_trail and stroke.at == first.at and stroke.way.dy == first.way.dy)
  })
}

// Of two tails that have the same strokes, the one with the plainer start covers the other, or else
// the one with a name does.
fn covers(grid: Grid, frames: [Rect], other: Tail, tail: Tail) -> Bool {
  cells = Set.of(other.strokes.map(stroke => stroke.at))
  tail.strokes.all(stroke => cells.has(stroke.at))
    and strength(grid, frames, other) > strength(grid, frames, tail)
}

fn strength(grid: Grid, frames: [Rect], tail: Tail) -> (Int, Int, Bool) {
  (tail.strokes.size, -Int(start_of(grid, tail)), speakers.is_in_reach(grid, frames, tail))
}

// An echo is a part of another tail, which seems to lead out of a balloon that it isn't drawn from.
// Returns each balloon's other tails.
pub fn without_echoes(grid: Grid, frames: [Rect], found: [List<Tail>]) -> List<List<Tail>> {
  all = found.flatten()
  var passing = Map<Point, List<Int>>()
  for at, tail in all {
    for stroke in tail.strokes { passing.get_or_insert(stroke.at, []).push(at) }
  }

  found.map(tails => tails.filter(tail => {
    start_of(grid, tail) is :direct
      or not passing[tail.strokes[0].at].any(
        other => leads_into(all[other], tail) or covers(grid, frames, all[other], tail)
      )
  }))
}
