import ./sketch

fn read(lines: [Str]) -> Int { sketch.read(lines.join("\n"))[0].panels.size }

test "a side that's out of line is reported where it breaks" {
  expect read([
    "+------+",
    "| Dawn |",
    "| Rain  |",
    "+------+",
  ]) fails Mistake { at: Point { x: 7, y: 2 }, fault: :broken_line }
}

test "a gap in a shared border doesn't merge two panels" {
  expect read([
    "+---+---+",
    "|   |   |",
    "|       |",
    "+---+---+",
  ]) fails Mistake { at: Point { x: 4, y: 2 }, fault: :broken_line }
}

test "a panel has to be a rectangle" {
  expect read([
    "+---+",
    "|   |",
    "|   +---+",
    "|       |",
    "+-------+",
  ]) fails Mistake { at: Point { x: 0, y: 0 }, fault: :not_a_panel }
}

test "a balloon that isn't closed doesn't turn into description" {
  expect read([
    "+---------+",
    "| .----.  |",
    "| | Hi  | |",
    "| '----'  |",
    "+---------+",
  ]) fails Mistake { at: Point { x: 2, y: 1 }, fault: :open_balloon }
}

test "punctuation isn't a mistake" {
  expect read(["+---------------------+", "| C++ and/or 'wait--' |", "+---------------------+"])
    == 1
}

test "what's left of a panel isn't taken for the tails of the balloons on its border" {
  expect read([
    " ---.---.--+---+",
    "|   | A |  |   |",
    "|   '---'  |   |",
    ".---.      |   |",
    "| B |      |   |",
    "'---'      |   |",
    "|          |   |",
    "+----------+---+",
    "|              |",
    "+--------------+",
  ]) fails Mistake { fault: :not_a_panel, .. }
}

test "a side that misses both of its corners is reported at the first" {
  expect read([
    "+------+",
    "| Dawn  |",
    "+------+",
  ]) fails Mistake { at: Point { x: 7, y: 0 }, fault: :loose_corner }
}
