import ../balloons
import ../frames

// Gives the column and the line where each tail of the first balloon ends.
fn ends_in(lines: [Str]) -> List<(Int, Int)> {
  var grid = Grid(lines)
  outlines = balloons.find(edit grid)
  rects = frames.find(edit grid)
  find(edit grid, rects, outlines.map(outline => outline.rect))[0]
    .map(tail => (tail.end(rects).x, tail.end(rects).y))
    .sorted()
}

test "tails leave from any side, and bend" {
  expect ends_in([
    `      /`,
    `   .----.`,
    `<--| Hi |-`,
    `   '----'`,
    `     |`,
    `      \`,
    `       \--`,
  ]) == [(0, 2), (6, 0), (9, 2), (9, 6)]
}

test "a tail crosses a gutter over the borders or behind them" {
  expect ends_in([
    "+---------+ +-----+",
    "| .----.  | |     |",
    each("| | Hi |------->  |", "| | Hi |--|-|-->  |", "| | Hi |--| |-->  |"),
    "| '----'  | |     |",
    "+---------+ +-----+",
  ]) == [(15, 2)]
}

test "a tip on a shared border is in the panel that it's entering" {
  expect ends_in([
    "+--------+",
    "| .----. |",
    "| | Hi | |",
    "| '----' |",
    "+---|----+",
    "|  ANA   |",
    "+--------+",
  ]) == [(4, 5)]
}

test "a border that goes behind a balloon isn't a tail" {
  expect ends_in([
    "+-----+-----+",
    "|     |     |",
    "|   .----.  |",
    "+---| Hi |--+",
    "|   '----'  |",
    "|     |     |",
    "+-----+-----+",
  ]) == []
}

test "a tail with corners needs an arrowhead" {
  balloon = [".----.", "| Hi |--+", "'----'  |"]
  expect ends_in(balloon + ["     <--'"]) == [(5, 3)]
  expect ends_in(balloon + ["     ---'"]) == []
}

test "writing under a balloon isn't a tail" {
  expect ends_in([".----.", "| Hi |", "'----'", each("and/or", " over", " van")]) == []
}

test "a tail may turn as soon as it leaves, and cross borders at junctions" {
  expect ends_in([
    "┌────────┐ ┌──────┐",
    "│ ╭────╮ │ │      │",
    "│ │ Hi │ │ │      │",
    "│ ╰─┬──╯ │ │      │",
    "│   ╰────┼─┼─→    │",
    "└────────┘ └──────┘",
  ]) == [(13, 4)]
}

test "a tail needn't be drawn in a gutter, even if that's an empty line" {
  expect ends_in([
    "+--------+",
    "| .----. |",
    "| | Hi | |",
    "| '----' |",
    "|   |    |",
    "+--------+",
    each("", "          "),
    "+--------+",
    "|   |    |",
    "|  ANA   |",
    "+--------+",
  ]) == [(4, 8)]
}

test "an arrowhead may be drawn on a border" {
  expect ends_in([
    "+--------+ +------+",
    "| .----. | |      |",
    "| | Hi |---> ANA  |",
    "| '----' | |      |",
    "|   |    | +------+",
    "+---v----+",
    "|   BO   |",
    "+--------+",
  ]) == [(4, 6), (12, 2)]
}

// The first try takes the v for an arrowhead, and the slash in "w/" for a second tail.
test "just the strokes of the tails that are found stay marked, and no cell stays held" {
  var grid = Grid([".------.", "| Hi   |", "'------'", " |   w/", " |", "(v.o.)"])
  outlines = balloons.find(edit grid)
  _ = find(edit grid, [], outlines.map(outline => outline.rect))
  marked = grid.points().filter(at => grid.role(at) is not :free | :balloon)
  expect marked.map(at => (at.x, at.y, grid.role(at))) == [(1, 3, :tail), (1, 4, :tail)]
}
