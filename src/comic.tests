import ./drawings { column_of, in_panel, indented, warnings_of }
import ./mistakes { Mistake }
import ./painter
import ./reader

// Returns the warnings as `reader.warnings` words them.
fn summaries(cut: Recut) -> List<Text> {
  warnings_of(cut).map(each => "{each.cut_text(", but could").0}").sorted()
}

fn expect_as_painted(painting: painter.Painting, text: Str) {
  cut = recut(text, reader.width, painting.by_numbers)
  expect cut.column == reader.column(painting)
  expect summaries(cut) == reader.warnings(painting)
}

test "a random page is read as it was painted, with just the warnings that are due" (seed: u64) {
  painting = painter.paint(seed)
  expect_as_painted(painting, painting.text())
}

// A long run found this page, which used to be refused.
test "a page is read as it was painted, where a balloon hides a side beyond an inset" {
  painting = painter.paint(39652892634)
  expect_as_painted(painting, painting.text())
}

test "a random page is read by its numbers, with just the warnings that are due" (seed: u64) {
  painting = painter.paint(seed, by_numbers: true)
  expect_as_painted(painting, painting.text())
}

test "a random page with trails for some of its lines has those as thoughts, and no other change" (
  seed: u64,
  by_numbers: Bool,
) {
  painting = painter.paint(seed, by_numbers, has_trails: true)
  expect_as_painted(painting, painting.text())
}

test "a random page reads the same in box-drawing characters and with CR LF" (seed: u64) {
  painting = painter.paint(seed)
  var text = painting.text()
  for (plain, drawn) in [
    (".-----.", "╭─────╮"),
    ("'-----'", "╰─────╯"),
    ("|", "│"),
    ("--", "──"),
    ("+─", "┼─"),
    ("\n", "\r\n"),
  ] {
    text = text.replace(plain, drawn)
  }

  expect_as_painted(painting, text)
}

test "a random page reads the same with spaces at the ends of its lines" (seed: u64, spaces: u8) {
  painting = painter.paint(seed)
  expect_as_painted(painting, painting.text().replace("\n", " ".repeat(Int(spaces)) + "\n"))
}

fn expect_nothing_lost(damaged: Str, panels: Int, balloons: Int) {
  pages = sketch.read(damaged) catch Mistake(mistake) {
    expect 0 <= mistake.at.y <= damaged.lines().size
    return
  }

  expect pages[0].balloons.size == balloons

  // A border that's broken next to a corner, and hangs from a balloon, is the very drawing of a
  // tail. The panels may then run together, but not without a warning.
  expect pages[0].panels.size == panels
    or not pages[0].warnings.is_empty()
    or pages[0].balloons.any(balloon => balloon.has_nameless_tail)
}

test "one slip of the keyboard never loses a panel or a balloon unseen" (
  seed: u64,
  position: u16,
  slip: Slip,
) {
  painting = painter.paint(seed)
  var bytes = painting.text().into_bytes()
  drawn = List.filled_by(bytes.size, at => at).filter(at => "+-|.'".bytes.has(bytes[at]))
  at = drawn[Int(position) % drawn.size]
  match slip {
    :erase => bytes[at] = ' '
    :overtype => bytes[at] = 'x'
    :insert => bytes.insert(at, ' ')
    :delete => _ = bytes.remove(at)
  }

  expect_nothing_lost(bytes.utf8_lossy(), painting.panels.size, painting.balloons.size)
}

// Few random slips do this, so here is one of each kind.
test "a border that hangs from a balloon gets a warning" {
  drawn = """
    +--------+---------+
    |{each("        ", "        x", "    Rain ").pad_end(18)}|
    |        |         |
    |      .----.      |
    |      | Hi |-> BO |
    +------'----'------+
    """
  expect sketch.read(drawn)[0].panels.size == 1
  expect_nothing_lost(drawn, 2, 1)
}

test "a gap in a tail never changes the column in silence" (
  seed: u64,
  first: u8,
  has_trails: Bool,
) {
  painting = painter.paint(seed, has_trails: has_trails)
  due = reader.warnings(painting)
  for at in Int(first) % 16..painting.strokes.size by 16 {
    (x, y) = painting.strokes[at]
    var lines = painting.text().lines().map(line => copy line.bytes)
    lines[y][x] = ' '
    cut = recut(lines.map(line => line.utf8_lossy()).join("\n"), reader.width) catch _ { continue }
    expect cut.column == reader.column(painting) or summaries(cut).any(each => not due.has(each))
  }
}

type Slip = erase | overtype | insert | delete

type Fate = kept | erased | overtyped | too_early | too_late
type Fates = List<Fate> where 1 <= it.size <= 4

// Each cell of a short shared border has its own fate, and either + may be missing too.
test "two panels never run together in silence" (fates: Fates, ends: (Bool, Bool), is_stack: Bool) {
  // Otherwise nothing is left to show that there were two.
  has_first_end = ends.0 or (not ends.1 and fates.any(fate => fate != :kept))
  var lines: List<Text> = [top_or_bottom(has_first_end)]
  for fate in fates {
    lines.push(match fate {
      :kept => "| abc | def |"
      :erased => "| abc   def |"
      :overtyped => "| abc x def |"
      :too_early => "| abc|  def |"
      :too_late => "| abc  |def |"
    })
  }

  lines.push(top_or_bottom(ends.1))
  if is_stack { lines = transposed(lines) }
  expect_nothing_lost(lines.join("\n"), 2, 0)
}

fn top_or_bottom(has_corner: Bool) -> Str {
  if has_corner { "+-----+-----+" } else { "+-----------+" }
}

fn transposed(lines: [Text]) -> List<Text> {
  List.filled_by(lines[0].size, x => {
    lines
      .map(line => match line[x] {
        '|' => "-"
        '-' => "|"
        else => "{Char(line[x])}"
      })
      .join("")
  })
}

type Mark = Int where 0 <= it < 16

test "a scribble is recut or refused, and never crashes" (marks: List<(Mark, Mark, Mark)>) {
  var rows = List.filled(16, List.filled(16, u8(' ')))
  for edge in 0..16 {
    for side in [0, 7, 15] {
      rows[side][edge] = '-'
      rows[edge][side] = '|'
    }
  }

  for y in [0, 7, 15] {
    for x in [0, 7, 15] { rows[y][x] = '+' }
  }

  for at, line in [".--.", "|Hi|", "'--'"] { rows[2 + at][2..6].copy_from(line.bytes) }
  for (x, y, mark) in marks { rows[y][x] = `+-|/\.'()<>v^ A1`[mark] }
  cut = recut(rows.map(row => row.utf8_lossy()).join("\n"), 20) catch _ { return }
  expect cut.column.contains("[1.1]")
}

test "a slash in a description doesn't draw a balloon into that panel" {
  drawn = """
    +------------------------+ +------------------------+
    | 1. The hall            | | 2. Bo w/ knife         |
    |                        | | .----------------.     |
    |          ANA <-------------| Put that down! |     |
    |                        | | '----------------'     |
    +------------------------+ +------------------------+
    """
  expect column_of(drawn) == """
    == Page 1 ==

    +----------------------------------+
    | [1.1] The hall                   |
    |                                  |
    | ANA:                             |
    | .----------------.               |
    | | Put that down! |               |
    | '----------------'               |
    +----------------------------------+

    +----------------------------------+
    | [1.2] Bo w/ knife                |
    +----------------------------------+
    """
}

test "a slash beside punctuation doesn't turn a caption into speech" {
  drawn = """
    +--------------------------+
    | 1. INT./EXT. CAR, night  |
    | .-------------.          |
    | | Years later |          |
    | '-------------'          |
    +--------------------------+
    """
  expect column_of(drawn) == """
    == Page 1 ==

    +----------------------------------+
    | [1.1] INT./EXT. CAR, night       |
    |                                  |
    | .-------------.                  |
    | | Years later |                  |
    | '-------------'                  |
    +----------------------------------+
    """
}

test "a slash under a caption doesn't turn it into speech" {
  drawn = """
    +--------------------------+
    | .-------------.          |
    | | Years later |          |
    | '-------------'          |
    | 1. Ana w/ baby           |
    +--------------------------+
    """
  expect column_of(drawn) == """
    == Page 1 ==

    +----------------------------------+
    | [1.1] Ana w/ baby                |
    |                                  |
    | .-------------.                  |
    | | Years later |                  |
    | '-------------'                  |
    +----------------------------------+
    """
}

test "a slash between two words doesn't add a speaker" {
  drawn = """
    +--------------------------+
    | 1. Day / night montage   |
    | .----------------.       |
    | | Still waiting. |       |
    | '----------------'       |
    |     |                    |
    |    ANA                   |
    +--------------------------+
    """
  expect column_of(drawn) == """
    == Page 1 ==

    +----------------------------------+
    | [1.1] Day / night montage        |
    |                                  |
    | ANA:                             |
    | .----------------.               |
    | | Still waiting. |               |
    | '----------------'               |
    +----------------------------------+
    """
}

test "a lone slash is a tail if its name is below it, or on one side only" {
  drawn = """
    +--------------------------------+
    | 1. Two friends                 |
    |   .------.     .------.        |
    |   | Hi.  |     | Oh.  |        |
    |   '------'     '------'        |
    |     /        BO /              |
    |   ANA                          |
    +--------------------------------+
    """
  expect column_of(drawn) == """
    == Page 1 ==

    +----------------------------------+
    | [1.1] Two friends                |
    |                                  |
    | ANA:                             |
    | .-----.                          |
    | | Hi. |                          |
    | '-----'                          |
    |                                  |
    | BO:                              |
    | .-----.                          |
    | | Oh. |                          |
    | '-----'                          |
    +----------------------------------+
    """
}

test "a longer tail may brush a word" {
  drawn = """
    +--------------------------+
    |      .---------.         |
    |      | Run!    |         |
    |      '---------'         |
    |          /smoke          |
    |         /                |
    |       ANA                |
    +--------------------------+
    """
  expect column_of(drawn) == """
    == Page 1 ==

    +----------------------------------+
    | [1.1] smoke                      |
    |                                  |
    | ANA:                             |
    | .------.                         |
    | | Run! |                         |
    | '------'                         |
    +----------------------------------+
    """
}

test "a slash or a hyphen between two balloons doesn't cut its panel in two" {
  description = each("Bo w/ knife", "Late-show w/ Bo")
  drawn = """
    +--------+ +--------+
    | 1.     | | 2.     |
    +--------+ +--------+
    +-----.---.---------+
    |     | a |         |
    |     '---'         |
    | 3. {description.pad_end(15)}|
    |     .---.         |
    |     | b |         |
    +-----'---'---------+
    """
  expect column_of(drawn).contains("| [1.3] {description} ")
}

test "a v in a description doesn't turn a caption into speech" {
  drawn = """
    +------------------------+ +------------------------+
    | .-------------.        | | .-------------.        |
    | | Years later |        | | | The big day |        |
    | '-------------'        | | '-------------'        |
    | 1. Ana (v.o.) talks    | | 2. Ana v. Bo           |
    +------------------------+ +------------------------+
    """
  expect column_of(drawn) == """
    == Page 1 ==

    +----------------------------------+
    | [1.1] Ana (v.o.) talks           |
    |                                  |
    | .-------------.                  |
    | | Years later |                  |
    | '-------------'                  |
    +----------------------------------+

    +----------------------------------+
    | [1.2] Ana v. Bo                  |
    |                                  |
    | .-------------.                  |
    | | The big day |                  |
    | '-------------'                  |
    +----------------------------------+
    """
}

test "a web address or a hyphen beside a slash doesn't turn a caption into speech" {
  drawn = """
    +-----------------------+ +------------------+ +------------------+
    | 1. ref http://x.org/a | | .-------------.  | | .-------------.  |
    | .-------------.       | | | Next day    |  | | | Long before |  |
    | | Years later |       | | '-------------'  | | '-------------'  |
    | '-------------'       | | 2. On http://a.b | | 3. pre-/post war |
    +-----------------------+ +------------------+ +------------------+
    """
  expect column_of(drawn) == """
    == Page 1 ==

    +----------------------------------+
    | [1.1] ref http://x.org/a         |
    |                                  |
    | .-------------.                  |
    | | Years later |                  |
    | '-------------'                  |
    +----------------------------------+

    +----------------------------------+
    | [1.2] On http://a.b              |
    |                                  |
    | .----------.                     |
    | | Next day |                     |
    | '----------'                     |
    +----------------------------------+

    +----------------------------------+
    | [1.3] pre-/post war              |
    |                                  |
    | .-------------.                  |
    | | Long before |                  |
    | '-------------'                  |
    +----------------------------------+
    """
}

test "slashes that line up in a description don't turn a caption into speech" {
  drawn = """
    +--------------------------+
    | .-------------.          |
    | | Years later |          |
    | '-------------'          |
    | Ana w/ baby              |
    | Bo w/ knife              |
    +--------------------------+
    """
  expect column_of(drawn) == """
    == Page 1 ==

    +----------------------------------+
    | [1.1] Ana w/ baby Bo w/ knife    |
    |                                  |
    | .-------------.                  |
    | | Years later |                  |
    | '-------------'                  |
    +----------------------------------+
    """
}

test "a dash or a backslash that touches its name is a tail, and so is a v on its own" {
  drawn = """
    +--------------------------------------+
    | 1. Three friends                     |
    |      .-----.    .-----.   .-----.    |
    | ANA--| Hi. |    | Oh. |   | No. |    |
    |      '-----'    '-----'   '-----'    |
    |                    \\BO       v       |
    |                              CY      |
    +--------------------------------------+
    """
  expect column_of(drawn) == """
    == Page 1 ==

    +----------------------------------+
    | [1.1] Three friends              |
    |                                  |
    | ANA:                             |
    | .-----.                          |
    | | Hi. |                          |
    | '-----'                          |
    |                                  |
    | BO:                              |
    | .-----.                          |
    | | Oh. |                          |
    | '-----'                          |
    |                                  |
    | CY:                              |
    | .-----.                          |
    | | No. |                          |
    | '-----'                          |
    +----------------------------------+
    """
}

test "a tail may point at the v in a word" {
  drawn = """
    +--------------------------+
    | 1. An empty road         |
    | .-------------.          |
    | | I was nine. |          |
    | '-------------'          |
    |        |                 |
    |   ANA (v.o.)             |
    +--------------------------+
    """
  expect column_of(drawn) == """
    == Page 1 ==

    +----------------------------------+
    | [1.1] An empty road              |
    |                                  |
    | ANA (v.o.):                      |
    | .-------------.                  |
    | | I was nine. |                  |
    | '-------------'                  |
    +----------------------------------+
    """
}

test "a year is part of the description, and a long number needs a #" {
  drawn = """
    +--------------------+ +--------+
    | 1985. A cold night | | 1986   |
    +--------------------+ +--------+
    ==
    +------------+ +------------+ +------------+
    | 999. Dawn  | | #1001 Noon | | #1000 Dusk |
    +------------+ +------------+ +------------+
    """
  due = "30,4: panel 2.3 is numbered 1000, but the layout puts it after 2.2, which is numbered 1001"
  expect column_of(drawn, [due]) == """
    == Page 1 ==

    +----------------------------------+
    | [1.1] 1985. A cold night         |
    +----------------------------------+

    +----------------------------------+
    | [1.2] 1986                       |
    +----------------------------------+

    == Page 2 ==

    +----------------------------------+
    | [2.1] Dawn                       |
    +----------------------------------+

    +----------------------------------+
    | [2.2] Noon                       |
    +----------------------------------+

    +----------------------------------+
    | [2.3] Dusk                       |
    +----------------------------------+
    """
}

test "a sentence that's taken for a speaker gets a warning" {
  drawn = """
    +--------------------------+
    | .--------------.         |
    | | Who's there? |         |
    | '--------------'         |
    |         |                |
    |  BO's hand shakes        |
    +--------------------------+
    """
  due = `2,1: balloon "Who's there?" has a tail that may point at a sentence, which is taken for its speaker`
  expect column_of(drawn, [due]) == """
    == Page 1 ==

    +----------------------------------+
    | [1.1]                            |
    |                                  |
    | BO's hand shakes:                |
    | .--------------.                 |
    | | Who's there? |                 |
    | '--------------'                 |
    +----------------------------------+
    """
}

table Spelled | text: Str {
  name        | "ANA"
  title       | "DR."
  possessive  | "BO's"
  capitalized | "Old"
  plain       | "hand"
  accented    | "été,"
}

type Sentence = List<Spelled> where 1 <= it.size <= 5

// The tail points at each letter in turn.
test "three words or more never leave a description in silence, unless they're in capitals" (
  sentence: Sentence,
) {
  line = sentence.map(word => word.text).join(" ")
  var start = 0
  for word in sentence {
    for column in start..start + word.text.char_count() {
      balloon = indented(column, [".----.", "| Hi |", "'----'", " |"])
      cut = recut(in_panel(balloon + [" {line}"], 40), 200)
      if sentence.size >= 3 and word is not :name | :title {
        expect cut.column.contains("| {line.trim_chars(ascii_set(".,"))}:")
        expect cut.warnings.map(each => (each.at.x, each.at.y)) == [(column + 1, 1)]
        expect cut.warnings[0].message.contains("may point at a sentence")
      } else {
        expect cut.warnings == []
      }
    }

    start += word.text.char_count() + 1
  }
}

test "a caption with a notch in its outline gets a warning" {
  drawn = """
    +--------------------------+
    | .--------------.         |
    | | Who's there? |         |
    | '-----v--------'         |
    |      ANA                 |
    +--------------------------+
    """
  due =
    `2,1: balloon "Who's there?" has a mark in its outline but no tail, and is taken for a caption`
  expect column_of(drawn, [due]) == """
    == Page 1 ==

    +----------------------------------+
    | [1.1] ANA                        |
    |                                  |
    | .--------------.                 |
    | | Who's there? |                 |
    | '--------------'                 |
    +----------------------------------+
    """
}

table Notch  | text: Str {
  down       | "v"
  up         | "^"
  left       | "<"
  right      | ">"
  rising     | "/"
  falling    | `\`
  drawn_down | "↓"
  drawn_fall | "\u{2572}"
}

// The places for a mark, as columns and lines from the first corner. A side is the column outside
// the corner if the balloon bulges.
table Spot     | x: Int | y: Int {
  top          | 3      | 0
  top_end      | 4      | 0
  left_side    | 0      | 1
  right_side   | 5      | 2
  bottom_start | 1      | 3
  bottom       | 3      | 3
}

// The same marks are in the balloon's words, where they mean nothing.
test "a balloon with marks in its outline is never a caption in silence" (
  notches: List<(Spot, Notch)>,
  bulges: Bool,
  has_tail: Bool,
) {
  shape = if bulges {
    [" .----. ", "(  v/  )", "(  <>  )", " '----' "]
  } else {
    [" .----. ", " | v/ | ", " | <> | ", " '----' "]
  }

  var cells = shape.map(line => line.char_list().map(character => "{character}"))
  for (spot, notch) in notches {
    outward = if bulges and spot is :left_side | :right_side { (spot.x - 1).sign() } else { 0 }
    cells[spot.y][1 + spot.x + outward] = notch.text
  }

  below: List<Text> = [if has_tail { "   |" } else { "" }, "  ANA"]
  cut = recut(in_panel(cells.map(line => line.join("")) + below, 40), 36)
  due = `balloon "v/ <>" has a mark in its outline but no tail, and is taken for a caption`
  expect cut.column.contains("ANA:") == has_tail
  expect cut.warnings.map(each => each.message)
    == if has_tail or notches.is_empty() { [] } else { [due] }
}

test "a slash in line with the corners above and below doesn't have the page refused" {
  drawn = """
    +------+-------+
    | 1.   | 2.    |
    +------+-------+
    +----.----.----+
    |3.  | Hi |    |
    |    '----'    |
    |  Bo w/ Al    |
    +--------------+
    +------+-------+
    | 4.   | 5.    |
    +------+-------+
    """
  expect column_of(drawn).contains("| [1.3] Bo w/ Al ")
}

// This and the next are the drawings that README.md calls safe.
test "two tails may cross one gutter, over the borders or behind them" {
  crossing = each("-----", "-|-|-")
  drawn = """
    +----------+ +------+
    | .----.   | |      |
    | | Hi |--{crossing}> AL |
    | '----'   | |      |
    | .----.   | |      |
    | | Oh |--{crossing}> BO |
    | '----'   | |      |
    +----------+ +------+
    """
  expect column_of(drawn).cut_text("[1.2]").1 is some(second)
    and second.contains("AL:")
    and second.contains("BO:")
}

test "two balloons share a speaker in one panel, if one is clear of the borders or each has a tail" {
  (tail, line, bottom) = each(
    ("     ", "|", "|   '----'      |\n+---------------+"),
    ("-> AL", " ", "+---'----'------+"),
  )
  drawn = """
    +---.----.------+
    |   | Hi |{tail} |
    |   '----'      |
    |      {line}        |
    |   .----.      |
    |   | Oh |-> AL |
    {bottom}
    """
  shown = column_of(drawn)
  expect shown.count("AL:") == 2 and not shown.contains("[1.2]")
}

test "a slash and a hyphen in line with both sides of a gutter don't have the page refused" {
  drawn = """
    +-------+ +------+
    | 1.    | | 2.   |
    +-------+ +------+
    +-----.-----.----+
    |3.   | Hi  |    |
    |     '-----'    |
    |  (day)/B-roll  |
    +----------------+
    +-------+ +------+
    | 4.    | | 5.   |
    +-------+ +------+
    """
  expect column_of(drawn).contains("| [1.3] (day)/B-roll ")
}
