import ./balloons

// Gives each frame as its left, top, right and bottom.
fn frames_in(lines: [Str]) -> List<(Int, Int, Int, Int)> {
  var grid = Grid(lines)
  _ = balloons.find(edit grid)
  find(edit grid).map(frame => (frame.left, frame.top, frame.right, frame.bottom))
}

test "panels may have gutters, touch, or share a border" {
  expect frames_in([
    "+-+ +-++-+-+",
    "| | | || | |",
    "+-+ +-++-+-+",
  ]) == [(0, 0, 2, 2), (4, 0, 6, 2), (7, 0, 9, 2), (9, 0, 11, 2)]
}

test "an inset may be in a corner, or fit snugly" {
  expect frames_in([
    "+-+---+ +---+",
    "| |   | |+-+|",
    "+-+   | || ||",
    "|     | |+-+|",
    "+-----+ +---+",
  ]) == [(0, 0, 2, 2), (9, 1, 11, 3), (8, 0, 12, 4), (0, 0, 6, 4)]
}

test "a panel that hides part of another is in front of it, even if it's larger" {
  expect frames_in([
    "+---+",
    "|   |",
    "| +-+-----+",
    "+-+       |",
    "  |       |",
    "  +-------+",
  ]) == [(2, 2, 10, 5), (0, 0, 4, 3)]
}

test "two overlapping panels that are drawn in full are still two" {
  expect frames_in([
    "+-----+",
    "|     |",
    "|  +--+--+",
    "|  |  |  |",
    "+--+--+  |",
    "   |     |",
    "   +-----+",
  ]) == [(0, 0, 6, 4), (3, 2, 9, 6)]
}

test "balloons may hide corners, and the gutters that they close off aren't panels" {
  expect frames_in([
    "    .-----.",
    "+---|  A  |---+",
    "|   '-----'   |",
    "|    |   |    |",
    "|   .-----.   |",
    "+---|  B  |---+",
    "+---|     |---+",
    "|   '-----'   |",
    "|    |   |    |",
    "+----+   +----+",
  ]) == [(0, 6, 5, 9), (9, 6, 14, 9), (0, 1, 5, 5), (9, 1, 14, 5)]
}

test "a box with a gap isn't a frame" { expect frames_in(["+- -+", "|   |", "+---+"]) == [] }

test "the gutters between rows that have no blank line aren't panels" {
  expect frames_in([
    "+-----+",
    "|     |",
    "+-----+",
    "+-+ +-+",
    "| | | |",
    "+-+ +-+",
    "+-----+",
    "|     |",
    "+-----+",
  ]).size == 4
}

test "balloons that reach from an inset to its host's border don't cut the host in two" {
  expect frames_in([
    "+--.---.---------+",
    "|  | A |         |",
    "|  '---'         |",
    "|    +------+    |",
    "|    |      |    |",
    "|    +------+    |",
    "|         .---.  |",
    "|         | B |  |",
    "+---------'---'--+",
  ]) == [(5, 3, 12, 5), (0, 0, 17, 8)]
}

test "a tail may be drawn over the last cell between a balloon and a corner" {
  expect frames_in([
    `+------+`,
    `|      |`,
    `|   .---.`,
    `|   | A |`,
    `|   '---'`,
    `|      \`,
    `+------+\`,
  ]) == [(0, 0, 7, 6)]
}

test "a host stays whole even if the part that is cut off would be a rectangle" {
  expect frames_in([
    "+---------.---.--+",
    "|         | A |  |",
    "|         '---'  |",
    "|    +------+    |",
    "|    |      |    |",
    "|    +------+    |",
    "|         .---.  |",
    "|         | B |  |",
    "+---------'---'--+",
  ]) == [(5, 3, 12, 5), (0, 0, 17, 8)]
}

test "a tail may be drawn over the only cell between two corners" {
  expect frames_in([`+---+-----+`, `|   |     |`, `+---+\+---+`, `|     |   |`, `+-----+---+`])
    == [(0, 0, 4, 2), (6, 2, 10, 4), (4, 0, 10, 2), (0, 2, 6, 4)]
}

test "a host stays whole even if its neighbors account for all of its borders" {
  expect frames_in([
    "+--+----------------+--+",
    "|  |                |  |",
    "+--+----------------+--+",
    "|  |                |  |",
    "|  |   +--------+   |  |",
    "|  |   |        |   |  |",
    "|  .----.      .----.  |",
    "|  | A  |------| B  |  |",
    "|  '----'      '----'  |",
    "|  |                |  |",
    "+--+----------------+--+",
    "|  |                |  |",
    "+--+----------------+--+",
  ]).has((3, 2, 20, 10))
}

test "a guess that's taken back goes all the way, even where it runs between two other borders" {
  expect frames_in([
    "+-------------------------+",
    "| +---------------------+ |",
    "| |                     | |",
    ".------.                | |",
    "| A    |-------------+  | |",
    "'------'             |  | |",
    "| |  |               |  | |",
    "| |  |             .------.",
    "| |  +-------------| B    |",
    "| |                '------'",
    "| |                     | |",
    "| +---------------------+ |",
    "+-------------------------+",
  ]) == [(5, 4, 21, 8), (2, 1, 24, 11), (0, 0, 26, 12)]
}

test "a host isn't lost if all that shows of a side is shared with an inset" {
  expect frames_in([
    "+-+---------------+---+",
    "| |               |   |",
    "| +---------------+   |",
    "| | Hall       .----. |",
    "| |            | Hi | |",
    "| |            '----' |",
    "| |      +--------+   |",
    "| |      | Eyes   |   |",
    "| +------+--------+   |",
    "| |               |   |",
    "+-+---------------+---+",
  ]).has((2, 2, 18, 8))
}

test "a gutter that runs around three sides of a panel isn't its host" {
  expect frames_in([
    "+-+ +-+ +-+",
    "| | | | | |",
    "+-+ +-+ +-+",
    "+-+ +-+ +-+",
    "| | | | | |",
    "+-+ +-+ +-+",
    "+---------+",
    "|         |",
    "+---------+",
  ]).size == 7
}

test "a balloon may hide all of a host's side beyond an inset that breaks out of it" {
  expect frames_in([
    "+-------+",
    "|       |",
    "|  +----+--+",
    "|  |       |",
    "|  +----+--+",
    "|    .----.",
    "+----| Hi |",
    "     '----'",
  ]) == [(3, 2, 11, 4), (0, 0, 8, 6)]

  expect frames_in([
    "+-------+------+",
    "|       |      |",
    "|  +----+--+   |",
    "|  |       |   |",
    "|  +----+--+   |",
    "|    .----.    |",
    "+----| Hi |----+",
    "     '----'",
  ]) == [(3, 2, 11, 4), (8, 0, 15, 6), (0, 0, 8, 6)]
}

test "a panel whose side is hidden beyond an inset isn't stretched to the panel that it touches" {
  expect frames_in([
    "+-------------++-------------+",
    "|a            ||b            |",
    "|  +----------++-+N02        |",
    "|  |16.          |^          |",
    "|  |             ||          |",
    "|  |             ||          |",
    "|  +----------+ .---.        |",
    "|             |( B02 )       |",
    "+-------------+ '---' -------+",
  ]) == [(3, 2, 17, 6), (0, 0, 14, 8), (15, 0, 29, 8)]
}

test "an inset's corners aren't joined to those that they face across its host's border" {
  expect frames_in([
    "+---+ +---+",
    "|   | |   |",
    "+---+ +---+",
    "+---------+",
    "|   +---+ |",
    "|   |   | |",
    "|   +---+ |",
    "+---------+",
    "+---+ +---+",
    "|   | |   |",
    "+---+ +---+",
  ])[5..] == [(0, 3, 10, 7)]
}

test "a balloon may bulge over a border that's at the end of its lines" {
  spaces = each("", " ")
  expect frames_in([
    "+--------+",
    "|        |",
    "|   .---.{spaces}",
    "|  ( Hi  )",
    "|   '---'{spaces}",
    "+--------+",
  ]) == [(0, 0, 9, 5)]
}
