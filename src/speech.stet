// Joins each balloon to its tails and its speakers.
import ./balloons { Outline }
import ./geometry { Rect }
import ./grid { Grid }
import ./lettering
import ./page { Balloon }
import ./speakers
import ./tails { Tail }

// Returns each balloon's tails. None is marked until all are found, since two may run together.
pub fn find_tails(edit grid: Grid, frames: [Rect], outlines: [Outline]) -> List<List<Tail>> {
  found = outlines.map(outline => tails.of(grid, frames, outline.rect))
  for tail in found.flatten() {
    for stroke in tail.strokes { grid.mark(stroke.at, :tail) }
  }

  found
}

// Names that stand alone are marked, so that they don't turn up in the descriptions as well.
pub fn attribute(
  edit grid: Grid,
  frames: [Rect],
  outlines: [Outline],
  all_tails: [List<Tail>],
) -> List<Balloon> {
  var spoken = List<Balloon>(), labels = List<lettering.Word>()
  for at, outline in outlines {
    var balloon = Balloon { rect: outline.rect, text: outline.text }
    for tail in all_tails[at] {
      balloon.tail_ends.push(tail.end(frames))
      name = speakers.name(grid, frames, tail) else continue
      if balloon.speakers.is_empty() {
        // The first tail that reaches a name is the one that counts.
        balloon.tail_ends.swap(0, balloon.tail_ends.size - 1)
      }

      balloon.speakers.push_unique(name.text)
      labels.extend(name.label)
    }

    spoken.push(balloon)
  }

  for word in labels { lettering.mark_label(edit grid, word) }
  spoken
}
