// Gives each balloon its speakers, from the tails that were found for it.
import ./balloons { Outline }
import ./geometry { Rect }
import ./grid { Grid }
import ./lettering
import ./page { Balloon }
import ./speakers
import ./tails/tail { Tail }

// Returns the balloon that a tail runs into.
fn joined_to(grid: Grid, outlines: [Outline], tail: Tail) -> Int? {
  ahead = tail.tip().at.plus(tail.tip().way)
  if grid.role(ahead) is not :balloon { return none }

  outlines.find_where(outline => outline.rect.has(ahead))
}

// Returns the balloons with tails that `heir` leads to, directly or through others that have none.
// `joins` has the balloons that each one's lines run into.
fn sources_of(spoken: [Balloon], joins: [List<Int>], heir: Int) -> List<Int> {
  claim every source in result {
    0 <= source < spoken.size and not spoken[source].tail_ends.is_empty()
  }

  claim if 0 <= heir < spoken.size and not spoken[heir].tail_ends.is_empty() { result == [heir] }

  var reached: List<Int> = [heir], seen = Set.of([heir]), done = 0
  while reached.get(done) is some(balloon) {
    done += 1
    if not spoken[balloon].tail_ends.is_empty() { continue }
    reached.extend(joins[balloon].filter(other => not seen.has(other)))
    seen.extend(joins[balloon])
  }

  reached.filter(balloon => not spoken[balloon].tail_ends.is_empty())
}

// A balloon whose only tails lead to other balloons goes on with what they say, so it takes their
// tails and their speakers. As with its own, a tail with a name comes first.
fn with_shared_tails(spoken: [Balloon], joins: [List<Int>], at: Int) -> Balloon {
  require 0 <= at < spoken.size
  claim if not spoken[at].tail_ends.is_empty() {
    not result.tail_ends.is_empty() and result.is_thought == spoken[at].is_thought
  }

  claim if result.is_thought { not result.tail_ends.is_empty() }

  var balloon = Balloon { ..spoken[at], tail_ends: [], speakers: [] }
  sources = sources_of(spoken, joins, at)
  balloon.is_thought = not sources.is_empty() and sources.all(each => spoken[each].is_thought)
  for source in sources.sorted_by(each => spoken[each].speakers.is_empty()) {
    balloon.tail_ends.extend(spoken[source].tail_ends)
    for name in spoken[source].speakers { balloon.speakers.push_unique(name) }
  }

  balloon
}

// A balloon's own tails are those that don't join it to another.
spec fn own_tails(grid: Grid, outlines: [Outline], balloon: Int, found: [Tail]) -> [Tail] {
  found.filter(tail => not (joined_to(grid, outlines, tail) is some(other) and other != balloon))
}

spec fn is_marked_by(balloon: Balloon, own: [Tail]) -> Bool {
  own.is_empty()
    or (not balloon.tail_ends.is_empty() and balloon.is_thought == own.all(tail => tail.is_trail))
}

// Names that stand alone are marked, so that they don't turn up in the descriptions as well.
pub fn attribute(
  edit grid: Grid,
  frames: [Rect],
  outlines: [Outline],
  all_tails: [List<Tail>],
) -> List<Balloon> {
  require all_tails.size == outlines.size
  claim result.size == outlines.size

  // No caption is a thought. A balloon with tails of its own is one just if they're all trails.
  claim every balloon in result {
    if balloon.is_thought { not balloon.tail_ends.is_empty() }
  }

  claim every at, balloon in result {
    is_marked_by(balloon, own_tails(old grid, outlines, at, all_tails[at]))
  }

  var spoken = List<Balloon>(), labels = List<lettering.Word>()
  var joins = List.filled(outlines.size, List<Int>())
  for at, outline in outlines {
    invariant spoken.size == at
    invariant every done, each in spoken {
      is_marked_by(each, own_tails(grid, outlines, done, all_tails[done]))
    }

    var balloon = Balloon { rect: outline.rect, text: outline.text, has_notch: outline.has_notch }
    for turn, tail in all_tails[at] {
      invariant is_marked_by(balloon, own_tails(grid, outlines, at, all_tails[at][..turn]))
      invariant balloon.tail_ends.size == own_tails(grid, outlines, at, all_tails[at][..turn]).size

      if joined_to(grid, outlines, tail) is some(other) and other != at {
        joins[at].push_unique(other)
        continue
      }

      balloon.is_thought = tail.is_trail and (balloon.is_thought or balloon.tail_ends.is_empty())
      balloon.tail_ends.push(tail.end(frames))
      name = speakers.name(grid, frames, tail) else {
        balloon.has_nameless_tail = true
        continue
      }

      if balloon.speakers.is_empty() {
        // The first tail that reaches a name is the one that counts.
        balloon.tail_ends.swap(0, balloon.tail_ends.size - 1)
      }

      if name.may_be_sentence { balloon.may_point_at_sentence = true }
      balloon.speakers.push_unique(name.text)
      labels.extend(name.label)
    }

    spoken.push(balloon)
  }

  for word in labels { lettering.mark(edit grid, word, :name) }
  List.filled_by(spoken.size, at => with_shared_tails(spoken, joins, at))
}
