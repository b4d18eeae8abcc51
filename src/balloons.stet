// Finds the balloons, which are boxes with round corners. They lie on top of everything else.
import unicode
import ./geometry { Point, Rect, east }
import ./grid { Grid, Ink }
import ./mistakes { Mistake }

pub data Outline { rect: Rect, text: Text, has_notch: Bool = false }

// The outline may open or change where a tail leaves it, so it needn't be all one character.
fn can_be_rim(ink: Ink) -> Bool { ink is not :writing | :bubble }
fn can_be_side(ink: Ink) -> Bool { ink is :bracket | :line(_) | :corner | :arrow(_) }

fn is_bottom_rim(grid: Grid, left: Int, right: Int, y: Int) -> Bool {
  if not [left, right].all(x => grid.ink(Point { x, y }) is :bottom_round) { return false }

  inks = List.filled_by(right - left - 1, at => grid.ink(Point { x: left + 1 + at, y }))
  inks.all(ink => can_be_rim(ink)) and inks.any(ink => ink.runs(east))
}

// Follows the sides down from a top rim. They stand `bulge` columns outside the rim's ends.
fn close(grid: Grid, start: Point, right: Int, bulge: Int) -> Rect? {
  sides = [start.x - bulge, right + bulge]
  var y = start.y + 1
  while sides.all(x => can_be_side(grid.ink(Point { x, y }))) {
    y += 1
    if is_bottom_rim(grid, start.x, right, y) {
      return Rect { left: sides[0], top: start.y, right: sides[1], bottom: y }
    }
  }

  none
}

// Dialogue that fills a ( ) balloon may begin and end with what could be straight sides.
fn is_in_brackets(grid: Grid, start: Point, right: Int) -> Bool {
  [(start.x - 1, "("), (right + 1, ")")].all(((x, bracket)) => {
    at = Point { x, y: start.y + 1 }
    grid.has(at) and grid.text(at, 1) == bracket
  })
}

// Returns where the top rim that begins at `start` ends.
fn top_rim_end(grid: Grid, start: Point) -> Point? {
  if grid.ink(start) is not :top_round or not grid.ink(start.plus(east)).runs(east) { return none }

  var end = start.plus(east)
  while grid.ink(end) is not :top_round {
    if not grid.has(end) or not can_be_rim(grid.ink(end)) { return none }
    end = end.plus(east)
  }

  end
}

// A no-break or full-width space is only kept where it joins two words.
fn text_in(grid: Grid, rect: Rect) -> Text {
  var words = List<Text>()
  for y in rect.top + 1..rect.bottom {
    line = grid.text(Point { x: rect.left + 1, y }, rect.right - rect.left - 1)
    for word in line.words() { words.push(unicode.trim(word)) }
  }

  words.filter(word => not word.is_empty()).join(" ")
}

// Something else may be drawn in the corners that a bulging balloon leaves open.
fn is_open(rect: Rect, bulge: Int, at: Point) -> Bool {
  bulge > 0 and [rect.top, rect.bottom].has(at.y) and [rect.left, rect.right].has(at.x)
}

// A notch is an arrowhead or a slanting line in the outline, which may have been meant for a tail.
fn has_notch(grid: Grid, rect: Rect, bulge: Int) -> Bool {
  rect.outline().any(((at, _)) => {
    not is_open(rect, bulge, at) and match grid.ink(at) {
      :arrow(_) => true
      :line(along) => along.dx != 0 and along.dy != 0
      else => false
    }
  })
}

fn cover(edit grid: Grid, rect: Rect, bulge: Int) {
  for y in rect.top..=rect.bottom {
    for x in rect.left..=rect.right {
      at = Point { x, y }
      if is_open(rect, bulge, at) and (not grid.has(at) or grid.ink(at) is not :blank) { continue }
      if grid.role(at) is :balloon { fail Mistake { at, fault: :balloons_overlap } }
      grid.mark(at, :balloon)
    }
  }
}

// Marks the cells that balloons cover, and returns the balloons from the top of the page down.
pub fn find(edit grid: Grid) -> List<Outline> {
  var outlines = List<Outline>(), rim_ends = Set<Point>()
  for start in grid.points() {
    // The space between two balloons on the same borders has round corners too.
    if rim_ends.has(start) { continue }
    end = top_rim_end(grid, start) else continue
    bulges = if is_in_brackets(grid, start, end.x) { [1, 0] } else { [0, 1] }
    for bulge in bulges {
      rect = close(grid, start, end.x, bulge) else continue
      cover(edit grid, rect, bulge)
      text = text_in(grid, rect)
      outlines.push(Outline { rect, text, has_notch: has_notch(grid, rect, bulge) })
      rim_ends.add(end)
      break
    }
  }

  outlines
}
