// Looks for pieces of tails that have come loose, and would pass for writing: a line that has run
// into the name that it points at, and a bubble that's in no trail.
import ./frames { is_in_gutter }
import ./geometry { Point, Rect, Step, east, west }
import ./grid { Grid }
import ./lettering
import ./page { Warning }
import ./strokes

// True if only one space, and any borders and gutters, lie between this point and a balloon or its
// tail.
fn is_near_speech(grid: Grid, frames: [Rect], from: Point, way: Step) -> Bool {
  var at = from.plus(way), spaces = 0
  while spaces <= 1 and (grid.role(at) is :border or lettering.is_space(grid, at)) {
    if grid.role(at) is :free and not is_in_gutter(grid, frames, at) { spaces += 1 }
    at = at.plus(way)
  }

  spaces <= 1 and grid.role(at) is :balloon | :tail
}

// Looks at the strokes that lead `inward` from one end of a phrase.
fn stray_at(grid: Grid, frames: [Rect], end: Point, inward: Step) -> Warning? {
  var width = 0
  while strokes.can_be_stray(grid, end.toward(inward, width)) { width += 1 }
  if width == 0 { return none }

  at = if inward == east { end } else { end.toward(west, width - 1) }
  text = grid.text(at, width)
  is_punctuation = strokes.may_be_punctuation(text)
  if is_punctuation and not is_near_speech(grid, frames, end, inward.reversed()) { return none }

  Warning {
    at,
    message: "the line \"{text}\" isn't joined to any balloon, and is taken for writing",
  }
}

// The tails and the numbers have to be marked on the grid, and the speakers' names not yet.
pub fn warnings(grid: Grid, frames: [Rect]) -> List<Warning> {
  lettering.phrases(grid)
    .filter(phrase => not strokes.is_line_art(grid, phrase))
    .flat_map(phrase => {
      if strokes.is_loose_bubble(grid, frames, phrase) {
        message = `the bubble "o" isn't joined to any balloon, and is taken for writing`
        return [Warning { at: phrase.at(), message }]
      }

      [(phrase.at(), east), (phrase.end(), west)].filter_map(
        ((end, way)) => stray_at(grid, frames, end, way)
      )
    })
}
