// Finds each balloon's tails, which are lines and trails of bubbles. The steps are:
//
// 1. Find where trails start (trails.stet), and follow them all. They come first, so that lines can
//    pass behind them.
// 2. Find where lines start (lines.stet), and follow those along with the trails.
// 3. Drop the lines that may be pieces of a broken box.
// 4. Drop the lines and trails that are only writing (../strokes.stet).
// 5. If a tail has taken a letter v or o for a stroke, rule that stroke out and start again.
//
// To follow tails (tangles.stet) is to share out the strokes where they're close, and to drop those
// that only echo another (echoes.stet). How one tail goes on by itself is in tail.stet.
//
// The steps only hold cells, so that tails can see each other, and any step may release them again.
// A cell is marked as a tail's once, at the end, and for good.
part tangles, echoes

import ../geometry { Point, Rect, Step, north, south }
import ../grid { Grid, Role }
import ../speakers
import ../strokes
import ./tail { Stroke, Tail, lines_and_trails_of, trails_of }

// Marks and returns each balloon's tails. The balloons and the frames have to be marked already.
pub fn find(edit grid: Grid, frames: [Rect], balloons: [Rect]) -> List<List<Tail>> {
  // This ends because each repeat rules out a v or an o, which is then never a stroke again.
  loop {
    found = lines_and_trails(edit grid, frames, balloons)
    drawn = without_writing(edit grid, found)
    letters = letters_among(grid, found.flatten())
    if letters.is_empty() {
      for own in drawn { mark(edit grid, own, :tail) }
      return drawn
    }

    for own in drawn { release(edit grid, own) }
    for at in letters { grid.read_as_letter(at) }
  }
}

// Steps 1 to 3. It leaves no cell held.
fn lines_and_trails(edit grid: Grid, frames: [Rect], balloons: [Rect]) -> List<List<Tail>> {
  trails = follow(edit grid, frames, trails_of(grid, frames, balloons))
  starts =
    List.filled_by(balloons.size, at => lines_and_trails_of(grid, frames, balloons[at], trails[at]))
  found = follow(edit grid, frames, starts)
  for own in found { release(edit grid, own) }
  found.map(own => own.filter(tail => not tail.may_be_border(grid)))
}

// Step 4. Holds and returns the tails that aren't writing. A tail is no part of a word beside
// another, so holding one may show the other to be a tail too.
fn without_writing(edit grid: Grid, found: [List<Tail>]) -> List<List<Tail>> {
  var unsure = found.flatten()

  // This ends because each repeat leaves fewer that are unsure.
  loop {
    sure = unsure.filter(tail => not strokes.is_only_writing(grid, tail.path()))
    if sure.is_empty() { break }
    unsure.retain(tail => strokes.is_only_writing(grid, tail.path()))
    hold(edit grid, sure)
  }

  found.map(own => own.filter(tail => not strokes.is_only_writing(grid, tail.path())))
}

// Step 5. Returns the letters that were taken for strokes: a v that a line has run into, or an o in
// a trail. Other tails end a word, so these only show once step 4 holds the tails. A tail has to be
// followed again without its letter, since it may bend there.
fn letters_among(grid: Grid, found: [Tail]) -> List<Point> {
  tips = found.filter(tail => tail.strokes.size > 1).map(tail => tail.tip().at)
  bubbles = found.filter(tail => tail.is_trail).flat_map(trail => trail.path())
  tips.filter(at => strokes.is_v_in_word(grid, at))
    + bubbles.filter(at => grid.role(at) is :free or not strokes.is_whole_run(grid, at))
}

fn hold(edit grid: Grid, tails: [Tail]) { mark(edit grid, tails, :held) }
fn release(edit grid: Grid, tails: [Tail]) { mark(edit grid, tails, :free) }

fn mark(edit grid: Grid, tails: [Tail], role: Role) {
  for tail in tails {
    for stroke in tail.strokes { grid.mark(stroke.at, role) }
  }
}
