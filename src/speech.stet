// Joins each balloon to its tails and its speakers.
import ./balloons { Outline }
import ./geometry { Point, Rect }
import ./grid { Grid }
import ./lettering
import ./page { Balloon }
import ./speakers
import ./tails { Tail }
import ./tangles

// A line that leaves its balloon with a /, a v or an o is no tail if all its strokes are in
// writing. A v that touches a slash is what makes a word of "v/", so it's writing along with that
// slash.
fn is_writing(grid: Grid, line: Tail) -> Bool {
  first = line.strokes[0].at
  if grid.text(first, 1) is not "/" | "v" | "o" { return false }

  line.strokes.all(stroke => lettering.is_among_words(grid, stroke.at))
    or (grid.text(first, 1) == "v" and lettering.touches_slash(grid, first))
}

// Marks and returns the lines that aren't writing. A tail is no part of a word beside another
// line, so marking it may show that one to be a tail too.
fn keep_tails(edit grid: Grid, found: [List<Tail>]) -> List<List<Tail>> {
  var unsure = found.flatten()
  loop {
    sure = unsure.filter(line => not is_writing(grid, line))
    if sure.is_empty() { break }
    unsure.retain(line => is_writing(grid, line))
    tails.mark(edit grid, sure, :tail)
  }

  found.map(lines => lines.filter(line => not is_writing(grid, line)))
}

// The tails are marked for a while. Trails come first, so that lines can pass behind them.
fn lines_and_trails(edit grid: Grid, frames: [Rect], outlines: [Outline]) -> List<List<Tail>> {
  rects = outlines.map(outline => outline.rect)
  trails = tangles.follow(edit grid, frames, tails.trails_of(grid, frames, rects))
  starts = List.filled_by(rects.size, at => tails.of(grid, frames, rects[at], trails[at]))
  found = tangles.follow(edit grid, frames, starts)
  tails.mark(edit grid, found.flatten(), :free)
  found.map(own => own.filter(tail => not tail.may_be_border(grid)))
}

// Returns the o's in trails that have turned out to be writing, now that the tails are marked.
fn false_bubbles(grid: Grid, found: [Tail]) -> List<Point> {
  found
    .filter(tail => tail.is_trail)
    .flat_map(trail => trail.strokes.map(bubble => bubble.at))
    .filter(at => grid.role(at) is :free or not lettering.stands_alone(grid, at))
}

// Marks and returns each balloon's tails.
pub fn find_tails(edit grid: Grid, frames: [Rect], outlines: [Outline]) -> List<List<Tail>> {
  loop {
    found = lines_and_trails(edit grid, frames, outlines)
    drawn = keep_tails(edit grid, found)

    // Other tails end a word, so only now does it show if a line has run into a letter v, or a
    // trail into a letter o. It's then followed again, since it may bend there.
    tips = found.flatten().filter(line => line.strokes.size > 1).map(line => line.tip().at)
    letters =
      tips.filter(at => lettering.is_v_in_word(grid, at)) + false_bubbles(grid, found.flatten())
    if letters.is_empty() { return drawn }

    tails.mark(edit grid, drawn.flatten(), :free)
    for at in letters { grid.read_as_letter(at) }
  }
}

// Returns the balloon that a tail runs into.
fn joined_to(grid: Grid, outlines: [Outline], tail: Tail) -> Int? {
  ahead = tail.tip().at.plus(tail.tip().way)
  if grid.role(ahead) is not :balloon { return none }

  outlines.find_where(outline => outline.rect.has(ahead))
}

// Returns the balloons with tails that `heir` leads to, directly or through others that have none.
// `joins` has the balloons that each one's lines run into.
fn sources_of(spoken: [Balloon], joins: [List<Int>], heir: Int) -> List<Int> {
  claim every source in result {
    0 <= source < spoken.size and not spoken[source].tail_ends.is_empty()
  }

  claim if 0 <= heir < spoken.size and not spoken[heir].tail_ends.is_empty() { result == [heir] }

  var reached: List<Int> = [heir], seen = Set.of([heir]), done = 0
  while reached.get(done) is some(balloon) {
    done += 1
    if not spoken[balloon].tail_ends.is_empty() { continue }
    reached.extend(joins[balloon].filter(other => not seen.has(other)))
    seen.extend(joins[balloon])
  }

  reached.filter(balloon => not spoken[balloon].tail_ends.is_empty())
}

// A balloon whose only tails lead to other balloons goes on with what they say, so it takes their
// tails and their speakers. As with its own, a tail with a name comes first.
fn with_shared_tails(spoken: [Balloon], joins: [List<Int>], at: Int) -> Balloon {
  require 0 <= at < spoken.size
  claim if not spoken[at].tail_ends.is_empty() {
    not result.tail_ends.is_empty() and result.is_thought == spoken[at].is_thought
  }

  claim if result.is_thought { not result.tail_ends.is_empty() }

  var balloon = Balloon { ..spoken[at], tail_ends: [], speakers: [] }
  sources = sources_of(spoken, joins, at)
  balloon.is_thought = not sources.is_empty() and sources.all(each => spoken[each].is_thought)
  for source in sources.sorted_by(each => spoken[each].speakers.is_empty()) {
    balloon.tail_ends.extend(spoken[source].tail_ends)
    for name in spoken[source].speakers { balloon.speakers.push_unique(name) }
  }

  balloon
}

// A balloon's own tails are those that don't join it to another.
spec fn own_tails(grid: Grid, outlines: [Outline], balloon: Int, found: [Tail]) -> [Tail] {
  found.filter(tail => not (joined_to(grid, outlines, tail) is some(other) and other != balloon))
}

spec fn is_marked_by(balloon: Balloon, own: [Tail]) -> Bool {
  own.is_empty()
    or (not balloon.tail_ends.is_empty() and balloon.is_thought == own.all(tail => tail.is_trail))
}

// Names that stand alone are marked, so that they don't turn up in the descriptions as well.
pub fn attribute(
  edit grid: Grid,
  frames: [Rect],
  outlines: [Outline],
  all_tails: [List<Tail>],
) -> List<Balloon> {
  require all_tails.size == outlines.size
  claim result.size == outlines.size

  // No caption is a thought. A balloon with tails of its own is one just if they're all trails.
  claim every balloon in result {
    if balloon.is_thought { not balloon.tail_ends.is_empty() }
  }

  claim every at, balloon in result {
    is_marked_by(balloon, own_tails(old grid, outlines, at, all_tails[at]))
  }

  var spoken = List<Balloon>(), labels = List<lettering.Word>()
  var joins = List.filled(outlines.size, List<Int>())
  for at, outline in outlines {
    invariant spoken.size == at
    invariant every done, each in spoken {
      is_marked_by(each, own_tails(grid, outlines, done, all_tails[done]))
    }

    var balloon = Balloon { rect: outline.rect, text: outline.text, has_notch: outline.has_notch }
    for turn, tail in all_tails[at] {
      invariant is_marked_by(balloon, own_tails(grid, outlines, at, all_tails[at][..turn]))
      invariant balloon.tail_ends.size == own_tails(grid, outlines, at, all_tails[at][..turn]).size

      if joined_to(grid, outlines, tail) is some(other) and other != at {
        joins[at].push_unique(other)
        continue
      }

      balloon.is_thought = tail.is_trail and (balloon.is_thought or balloon.tail_ends.is_empty())
      balloon.tail_ends.push(tail.end(frames))
      name = speakers.name(grid, frames, tail) else {
        balloon.has_nameless_tail = true
        continue
      }

      if balloon.speakers.is_empty() {
        // The first tail that reaches a name is the one that counts.
        balloon.tail_ends.swap(0, balloon.tail_ends.size - 1)
      }

      if name.may_be_sentence { balloon.may_point_at_sentence = true }
      balloon.speakers.push_unique(name.text)
      labels.extend(name.label)
    }

    spoken.push(balloon)
  }

  for word in labels { lettering.mark_label(edit grid, word) }
  List.filled_by(spoken.size, at => with_shared_tails(spoken, joins, at))
}
