import ./balloons
import ./drawings { column_of }

// Redraws the sketch with only its borders.
fn borders_in(lines: [Str]) -> Text {
  var grid = Grid(lines)
  _ = balloons.find(edit grid)
  borders = find(grid)
  var drawing = ""
  for y, line in lines {
    for x in 0..line.size {
      drawing.add(if compass.any(way => borders.runs(Point { x, y }, way)) { "#" } else { "." })
    }

    drawing.add("\n")
  }

  drawing
}

test "a corner behind a balloon is restored, and goes no further" {
  expect borders_in([
    "+------+   ",
    "|      |   ",
    "|    .----.",
    "+----| Hi |",
    "     '----'",
  ]) == """
    ########...
    #......#...
    #......#...
    ########...
    ...........

    """
}

test "a tail isn't a border, even if it crosses a whole panel and turns a corner" {
  expect borders_in([
    "  .----.  ",
    "+-| Hi |-+",
    "| '----' |",
    "|    |   |",
    "+----|---+",
    "     +-> A",
  ]) == """
    ..........
    ##########
    #........#
    #........#
    ##########
    ..........

    """
}

// This and the next are the drawings that README.md calls safe.
test "two tails may cross one gutter, over the borders or behind them" {
  crossing = each("-----", "-|-|-")
  drawn = """
    +----------+ +------+
    | .----.   | |      |
    | | Hi |--{crossing}> AL |
    | '----'   | |      |
    | .----.   | |      |
    | | Oh |--{crossing}> BO |
    | '----'   | |      |
    +----------+ +------+
    """
  expect column_of(drawn).cut_text("[1.2]").1 is some(second)
    and second.contains("AL:")
    and second.contains("BO:")
}

test "two balloons share a speaker in one panel, if one is clear of the borders or each has a tail" {
  (tail, line, bottom) = each(
    ("     ", "|", "|   '----'      |\n+---------------+"),
    ("-> AL", " ", "+---'----'------+"),
  )
  drawn = """
    +---.----.------+
    |   | Hi |{tail} |
    |   '----'      |
    |      {line}        |
    |   .----.      |
    |   | Oh |-> AL |
    {bottom}
    """
  shown = column_of(drawn)
  expect shown.count("AL:") == 2 and not shown.contains("[1.2]")
}
