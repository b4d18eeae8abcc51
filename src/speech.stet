// Joins each balloon to its tails and its speakers.
import ./balloons { Outline }
import ./geometry { Rect, east, west }
import ./grid { Grid }
import ./lettering
import ./page { Balloon }
import ./speakers
import ./tails { Stroke, Tail }

// A tail's only stroke may be writing if it's a slash, or a v that doesn't stand alone.
fn may_be_writing(grid: Grid, tail: Tail) -> Bool {
  [Stroke { at, .. }] = tail.strokes else return false
  match grid.text(at, 1) {
    "/" => true
    "v" => [west, east].any(side => lettering.is_written(grid, at.plus(side)))
    else => false
  }
}

// The v in "v/o" is writing along with its slash.
fn is_writing(grid: Grid, tail: Tail) -> Bool {
  if not may_be_writing(grid, tail) { return false }

  at = tail.tip().at
  if grid.text(at, 1) == "/" { return lettering.is_slash_among_words(grid, at) }

  [at.plus(west), at.plus(east)].any(beside => {
    lettering.is_written(grid, beside) and lettering.is_slash_among_words(grid, beside)
  })
}

fn mark_tails(edit grid: Grid, drawn: [Tail]) {
  for tail in drawn {
    for stroke in tail.strokes { grid.mark(stroke.at, :tail) }
  }
}

// Returns each balloon's tails. None is marked until all are found, since two may run together.
pub fn find_tails(edit grid: Grid, frames: [Rect], outlines: [Outline]) -> List<List<Tail>> {
  found = outlines.map(outline => tails.of(grid, frames, outline.rect))

  // The sure ones go first, so that they aren't taken for part of a word beside a slash.
  mark_tails(edit grid, found.flatten().filter(tail => not may_be_writing(grid, tail)))
  drawn = found.map(lines => lines.filter(tail => not is_writing(grid, tail)))
  mark_tails(edit grid, drawn.flatten())
  drawn
}

// Returns the balloon that a tail runs into.
fn joined_to(grid: Grid, outlines: [Outline], tail: Tail) -> Int? {
  ahead = tail.tip().at.plus(tail.tip().way)
  if grid.role(ahead) is not :balloon { return none }

  outlines.find_where(outline => outline.rect.has(ahead))
}

// Returns the balloons with tails that `heir` leads to, directly or through others that have none.
// `joins` has the balloons that each one's lines run into.
fn sources_of(spoken: [Balloon], joins: [List<Int>], heir: Int) -> List<Int> {
  var reached: List<Int> = [heir], seen = Set.of([heir]), done = 0
  while reached.get(done) is some(balloon) {
    done += 1
    if not spoken[balloon].tail_ends.is_empty() { continue }
    reached.extend(joins[balloon].filter(other => not seen.has(other)))
    seen.extend(joins[balloon])
  }

  reached.filter(balloon => not spoken[balloon].tail_ends.is_empty())
}

// A balloon whose only tails lead to other balloons goes on with what they say, so it takes their
// tails and their speakers. As with its own, a tail with a name comes first.
fn with_shared_tails(spoken: [Balloon], joins: [List<Int>], at: Int) -> Balloon {
  var balloon = Balloon { ..spoken[at], tail_ends: [], speakers: [] }
  for source in sources_of(spoken, joins, at).sorted_by(each => spoken[each].speakers.is_empty()) {
    balloon.tail_ends.extend(spoken[source].tail_ends)
    for name in spoken[source].speakers { balloon.speakers.push_unique(name) }
  }

  balloon
}

// Names that stand alone are marked, so that they don't turn up in the descriptions as well.
pub fn attribute(
  edit grid: Grid,
  frames: [Rect],
  outlines: [Outline],
  all_tails: [List<Tail>],
) -> List<Balloon> {
  var spoken = List<Balloon>(), labels = List<lettering.Word>()
  var joins = List.filled(outlines.size, List<Int>())
  for at, outline in outlines {
    var balloon = Balloon { rect: outline.rect, text: outline.text }
    for tail in all_tails[at] {
      if joined_to(grid, outlines, tail) is some(other) and other != at {
        joins[at].push_unique(other)
        continue
      }

      balloon.tail_ends.push(tail.end(frames))
      name = speakers.name(grid, frames, tail) else {
        balloon.has_nameless_tail = true
        continue
      }

      if balloon.speakers.is_empty() {
        // The first tail that reaches a name is the one that counts.
        balloon.tail_ends.swap(0, balloon.tail_ends.size - 1)
      }

      balloon.speakers.push_unique(name.text)
      labels.extend(name.label)
    }

    spoken.push(balloon)
  }

  for word in labels { lettering.mark_label(edit grid, word) }
  List.filled_by(spoken.size, at => with_shared_tails(spoken, joins, at))
}
