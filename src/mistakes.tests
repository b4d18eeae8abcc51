import ./sketch

fn read(lines: [Str]) -> Int { sketch.read(lines.join("\n"))[0].panels.size }

test "a side that's out of line is reported where it breaks" {
  expect read([
    "+------+",
    "| Dawn |",
    "| Rain  |",
    "+------+",
  ]) fails Mistake { at: Point { x: 7, y: 2 }, fault: :broken_line }
}

test "a gap in a shared border doesn't merge two panels" {
  expect read([
    "+---+---+",
    "|   |   |",
    "|       |",
    "+---+---+",
  ]) fails Mistake { at: Point { x: 4, y: 2 }, fault: :broken_line }
}

test "a panel has to be a rectangle" {
  expect read([
    "+---+",
    "|   |",
    "|   +---+",
    "|       |",
    "+-------+",
  ]) fails Mistake { at: Point { x: 0, y: 0 }, fault: :not_a_panel }
}

test "a balloon that isn't closed doesn't turn into description" {
  expect read([
    "+---------+",
    "| .----.  |",
    "| | Hi  | |",
    "| '----'  |",
    "+---------+",
  ]) fails Mistake { at: Point { x: 2, y: 1 }, fault: :open_balloon }
}

test "punctuation isn't a mistake" {
  expect read(["+---------------------+", "| C++ and/or 'wait--' |", "+---------------------+"])
    == 1
}

test "what's left of a panel isn't taken for the tails of the balloons on its border" {
  expect read([
    " ---.---.--+---+",
    "|   | A |  |   |",
    "|   '---'  |   |",
    ".---.      |   |",
    "| B |      |   |",
    "'---'      |   |",
    "|          |   |",
    "+----------+---+",
    "|              |",
    "+--------------+",
  ]) fails Mistake { fault: :not_a_panel, .. }
}

test "a side that misses both of its corners is reported at the first" {
  expect read([
    "+------+",
    "| Dawn  |",
    "+------+",
  ]) fails Mistake { at: Point { x: 7, y: 0 }, fault: :loose_corner }
}

fn warned_at(lines: [Str]) -> List<(Int, Int)> {
  sketch.read(lines.join("\n"))[0].warnings.map(warning => (warning.at.x, warning.at.y))
}

test "a + that no second border meets is reported, since two panels may have run together" {
  expect warned_at([
    "+------+-------+",
    "| Dawn  | Dusk |",
    "+------+-------+",
  ]).has((7, 0))

  expect warned_at(["+------+", "| Dawn |", "+      +", "| Dusk |", "+------+"]) == [(0, 2), (7, 2)]
  expect warned_at([
    "+--------+---------+",
    "|    Rain          |",
    "|        |         |",
    "|      .----.      |",
    "|      | Hi |-> BO |",
    "+------'----'------+",
  ]) == [(9, 0)]
}

test "a shared border that has no + at either end is reported" {
  expect warned_at([
    "+-------------------+",
    "| 1. Dawn | 2. Dusk |",
    "| is grey | is red  |",
    "+-------------------+",
  ]) == [(10, 1)]
}

test "a + where a tail crosses a border isn't reported, and nor is a | in a description" {
  expect warned_at([
    "+--------+ +--------+",
    "| .----. | | AL | CY|",
    "| | Hi |-+-+--> BO  |",
    "| '----' | |        |",
    "+--------+ +--------+",
  ]) == []
}

test "a line that runs off the top or the left of the file is reported at its last cell" {
  expect read(["+---+", "| | |", "+-+-+"]) fails Mistake {
    at: Point { x: 2, y: 0 },
    fault: :broken_line,
  }

  expect read(["+--+", "|  |", "|--+", "|  |", "+--+"]) fails Mistake {
    at: Point { x: 0, y: 2 },
    fault: :broken_line,
  }
}

test "a broken border is reported if it could be a tail that leaves through a corner" {
  expect warned_at([
    "+----------------------+",
    "| +---------+          |",
    "| |   .----.|          |",
    "| |   | Hi ||          |",
    "+-+---'----'+-----x+---+",
    "|           |      |   |",
    "+-----------+------+---+",
  ]) == [(12, 4)]
}
