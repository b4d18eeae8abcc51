// A page as it looks on screen: one cell for each column of each line.
import printf
import unicode
import ./geometry { Point, Step }

const tab_width = 8

// What a character would mean as part of a drawing. Whether it is part of one depends on its
// neighbors, so a period is a `top_round` even at the end of a sentence.
pub type Ink =
  | blank
  | writing
  | corner
  | top_round
  | bottom_round
  | bracket
  | bubble
  | line(Step)  // It runs this way, and the opposite way.
  | arrow(Step)

table ink_of(character: Str) -> Ink {
  " " or "\u{a0}" or "\u{3000}" => :blank
  "+" or "┌" or "┐" or "└" or "┘" or "├" or "┤" or "┬" or "┴" or "┼" => :corner
  "." or "╭" or "╮"             => :top_round
  "'" or "`" or "╰" or "╯"      => :bottom_round
  "(" or ")"                    => :bracket
  "o"                           => :bubble
  "-" or "─"                    => :line(Step { dx: 1, dy: 0 })
  "|" or "│"                    => :line(Step { dx: 0, dy: 1 })
  "\\" or "\u{2572}"            => :line(Step { dx: 1, dy: 1 })
  "/" or "\u{2571}"             => :line(Step { dx: -1, dy: 1 })
  ">" or "→"                    => :arrow(Step { dx: 1, dy: 0 })
  "<" or "←"                    => :arrow(Step { dx: -1, dy: 0 })
  "v" or "↓"                    => :arrow(Step { dx: 0, dy: 1 })
  "^" or "↑"                    => :arrow(Step { dx: 0, dy: -1 })
  else                          => :writing
}

pub fn Ink.runs(self, way: Step) -> Bool {
  self is :line(along) and (along == way or along == way.reversed())
}

// A line that goes this way carries on under any other line, and under an arrowhead that crosses
// it.
pub fn Ink.lets_through(self, way: Step) -> Bool {
  self is :line(_) or (self is :arrow(toward) and toward.dot(way) == 0)
}

// What a cell has turned out to be part of. Whatever stays free is a panel's description.
pub type Role =
  | free
  | balloon
  | border
  | held  // by what may be a tail. No cell is still held once the tails have been found.
  | tail
  | number  // a panel's
  | name    // a speaker's, where it stands alone

type Cell { offset: Size, ink: Ink, role: Role = :free }
type Row { text: Text, cells: List<Cell> }

// Rows keep their own lengths, so that one long line doesn't widen all the others.
pub type Grid { first_line: Int, rows: List<Row> }

// These take no column, and aren't safe to print.
fn is_direction_mark(character: Char) -> Bool {
  character is '\u{61c}' | '\u{200e}' | '\u{200f}' | '\u{202a}'..='\u{202e}'
    | '\u{2066}'..='\u{2069}'
}

// Every row ends with one space, however many were typed. A balloon that bulges has a corner there.
fn Row.new(line: Str) -> Row {
  var text = "", cells = List<Cell>()
  for character in unicode.graphemes(line.trim_end()) {
    if character.char_list().all(each => is_direction_mark(each)) { continue }
    if character == "\t" {
      for _ in 0..tab_width - cells.size % tab_width {
        cells.push(Cell { offset: text.size, ink: :blank })
        text.add(" ")
      }

      continue
    }

    // A wide character's text is all in its first cell.
    shown = printf.replace_control_chars(character)
    for column in 0..unicode.display_width(shown) {
      offset = if column == 0 { text.size } else { text.size + shown.size }
      cells.push(Cell { offset, ink: ink_of(shown) })
    }

    text.add(shown)
  }

  cells.push(Cell { offset: text.size, ink: :blank })
  Row { text: text + " ", cells }
}

// `first_line` is where the page starts in its file, so that every point names a place in the file.
pub fn Grid.new(lines: [Str], first_line: Int = 0) -> Grid {
  Grid { first_line, rows: lines.map(line => Row(line)) }
}

fn Grid.cell(self, at: Point) -> Cell? { (try @rows.get(at.y - @first_line)).cells.get(at.x) }

pub fn Grid.has(self, at: Point) -> Bool { @cell(at) is not none }
pub fn Grid.has_line(self, y: Int) -> Bool { 0 <= y - @first_line < @rows.size }

// The paper goes on in every direction, blank and free.
pub fn Grid.ink(self, at: Point) -> Ink { @cell(at)?.ink else :blank }
pub fn Grid.role(self, at: Point) -> Role { @cell(at)?.role else :free }

pub fn Grid.mark(edit self, at: Point, role: Role) {
  @rows[at.y - @first_line].cells[at.x].role = role
}

// From now on, the cell can't be part of a drawing.
pub fn Grid.read_as_letter(edit self, at: Point) {
  @rows[at.y - @first_line].cells[at.x].ink = :writing
}

// Cuts the page at its empty lines, which no box can cross.
pub fn Grid.bands(self) -> List<Grid> {
  var bands = List<Grid>(), start = 0
  for end in 0..=@rows.size {
    if @rows.get(end) is some(row) and not row.text.is_blank() { continue }
    if start < end {
      bands.push(Grid { first_line: @first_line + start, rows: copy @rows[start..end] })
    }

    start = end + 1
  }

  bands
}

// Lists every cell, line by line.
pub fn Grid.points(self) -> List<Point> {
  var points = List<Point>()
  for y, row in @rows {
    for x in 0..row.cells.size { points.push(Point { x, y: @first_line + y }) }
  }

  points
}

// Returns the text of `width` columns, which have to be on the line.
pub fn Grid.text(self, from: Point, width: Int) -> Str {
  row = @rows[from.y - @first_line]
  row.text[row.cells[from.x].offset..row.cells.get(from.x + width)?.offset else row.text.size]
}
