import ./balloons

// Redraws the sketch with only its borders.
fn borders_in(lines: [Str]) -> Text {
  var grid = Grid(lines)
  _ = balloons.find(edit grid)
  borders = find(grid)
  var drawing = ""
  for y, line in lines {
    for x in 0..line.size {
      drawing.add(if compass.any(way => borders.runs(Point { x, y }, way)) { "#" } else { "." })
    }

    drawing.add("\n")
  }

  drawing
}

test "a corner behind a balloon is restored, and goes no further" {
  expect borders_in([
    "+------+   ",
    "|      |   ",
    "|    .----.",
    "+----| Hi |",
    "     '----'",
  ]) == """
    ########...
    #......#...
    #......#...
    ########...
    ...........

    """
}

test "a tail isn't a border, even if it crosses a whole panel and turns a corner" {
  expect borders_in([
    "  .----.  ",
    "+-| Hi |-+",
    "| '----' |",
    "|    |   |",
    "+----|---+",
    "     +-> A",
  ]) == """
    ..........
    ##########
    #........#
    #........#
    ##########
    ..........

    """
}
