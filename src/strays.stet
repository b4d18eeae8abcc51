// Looks for a tail that has come loose, and has run into the name that it points at.
import ./geometry { Point, Step, east, west }
import ./grid { Grid }
import ./lettering
import ./page { Warning }

fn could_be_stroke(grid: Grid, at: Point) -> Bool {
  grid.role(at) is :free
    and grid.ink(at) is :line(_) | :arrow(_)
    and grid.text(at, 1) != "v"
    and not lettering.is_slash_among_words(grid, at)
}

// True if only one space, and any borders, lie between this point and a balloon or its tail.
fn is_near_speech(grid: Grid, from: Point, way: Step) -> Bool {
  var at = from.plus(way), spaces = 0
  while grid.role(at) is :border or (spaces == 0 and lettering.is_space(grid, at)) {
    if grid.role(at) is :free { spaces += 1 }
    at = at.plus(way)
  }

  grid.role(at) is :balloon | :tail
}

// Looks at the strokes that lead `inward` from one end of a phrase.
fn stray_at(grid: Grid, end: Point, inward: Step) -> Warning? {
  var width = 0
  while could_be_stroke(grid, end.toward(inward, width)) { width += 1 }
  if width == 0 { return none }

  at = if inward == east { end } else { end.toward(west, width - 1) }
  text = grid.text(at, width)
  is_punctuation = text is "-" | "--" or text.bytes.all(byte => byte is '<' | '>' | '^')
  if is_punctuation and not is_near_speech(grid, end, inward.reversed()) { return none }

  Warning {
    at,
    message: "the line \"{text}\" isn't joined to any balloon, and is taken for writing",
  }
}

// The tails have to be marked on the grid, and the speakers' names not yet.
pub fn warnings(grid: Grid) -> List<Warning> {
  lettering.phrases(grid).filter(phrase => not phrase.is_line_art(grid)).flat_map(phrase => {
    [(phrase.at(), east), (phrase.end(), west)].filter_map(((end, way)) => stray_at(grid, end, way))
  })
}
