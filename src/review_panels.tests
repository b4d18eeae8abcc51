import ./drawings { messages }

fn row_of(first: Str, second: Str, third: Str) -> List<Text> {
  cells = [first, second, third].map(text => text.pad_end(9)).join("|")
  rule = "+---------+---------+---------+"
  messages([rule, "|{cells}|", rule])
}

test "numbers that follow the layout are fine, and so are none at all" {
  expect row_of("1. Dawn", "2", "#3") == []
  expect row_of("3 days on", "2 men", "Dusk") == []
}

test "numbers that run against the layout are reported" {
  expect row_of("1", "3", "2")
    == ["panel 1.3 is numbered 2, but the layout puts it after 1.2, which is numbered 3"]
}

test "skipped and missing numbers are reported" {
  expect row_of("1", "2", "4") == ["panel 1.3 is numbered 4, but none on its page is numbered 3"]
  expect row_of("1", "Dawn", "2") == ["panel 1.2 has no number, though others on its page do"]
}

test "a blocked stack is pointed out, even if it's numbered as it's read" {
  expect messages([
    "+---+ +---+",
    "| 1 | | 3 |",
    "+---+ |   |",
    "+---+ |   |",
    "| 2 | |   |",
    "+---+ +---+",
  ]) == ["panel 1.3 could also be read before 1.2, as it starts higher up"]
}

test "panels that overlap are pointed out" {
  expect messages([
    "+-----+",
    "| a   |",
    "|   +-+-----+",
    "+---+ b     |",
    "    |       |",
    "    +-------+",
  ]) == ["panel 1.2 could also be read before 1.1, as they overlap"]
}

test "a wide gutter is pointed out" {
  expect messages([
    "+---+    +---+",
    "| a |    | b |",
    "+---+    +---+",
    "+---+    +---+",
    "| c |    | d |",
    "+---+    +---+",
  ]) == ["panel 1.3 could also be read before 1.2, as a wide gutter leads down"]
}

test "insets are compared with each other, and not with their host" {
  expect messages([
    "+-------------+",
    "|       +---+ |",
    "| +---+ | b | |",
    "| | a | +---+ |",
    "| +---+       |",
    "+-------------+",
  ]) == ["panel 1.3 could also be read before 1.2, as it starts higher up"]
}

test "an inset that reaches across a gutter is pointed out" {
  expect messages([
    "+--------------+ +-------+",
    "| a            | | c     |",
    "|    +---------+-+--+    |",
    "|    | b            |    |",
    "|    +---------+-+--+    |",
    "|              | |       |",
    "+--------------+ +-------+",
  ]) == ["panel 1.2 is an inset of 1.1, but could also be read with 1.3"]
}

test "a blank space between shared borders may be a gutter, but one at the edge is a panel" {
  expect row_of("a", "", "c")
    == ["panel 1.2 is blank and has no corner of its own, so it may be a gutter"]
  expect row_of("", "b", "") == []
}

// Four panels, with a wide gutter down between them. Each has one character of `marks`, by rows.
fn wide_grid(marks: Str) -> List<Text> {
  rule = "+---+    +---+"
  rows = [marks[..2], marks[2..]].map(row => "| {row[..1]} |    | {row[1..]} |")
  messages([rule, rows[0], rule, rule, rows[1], rule], by_numbers: true)
    .filter(message => not message.contains("has no number"))
}

test "a wide gutter is settled by the two panels that it names, and by no others" {
  expect wide_grid("a12d") == []
  expect wide_grid(each("1bc2", "12c3", "abcd"))
    == ["panel 1.3 could also be read before 1.2, as a wide gutter leads down"]
}

test "if the panel below a wide gutter is already read first, the one above it is in doubt" {
  expect wide_grid("2b13").filter(message => message.contains("could also")) == [
    "panel 1.2 could also be read before 1.1, as it starts higher up",
    "panel 1.3 could also be read before 1.2, as it's further left",
  ]
}

test "numbers that run down a wide gutter overrule the rows" {
  expect wide_grid("1324")
    == ["panel 1.3 is numbered 3, but the layout puts it before 1.2, which is numbered 2"]
}

test "an inset is only said to overrule its siblings" {
  expect messages(
    [
      "+---------------+",
      "| 1             |",
      "| +---+   +---+ |",
      "| | 4 |   | 3 | |",
      "| +---+   +---+ |",
      "+---------------+",
      "+---------------+",
      "| 0             |",
      "| +---+         |",
      "| | 2 |         |",
      "| +---+         |",
      "+---------------+",
    ],
    by_numbers: true,
  ).filter(message => message.contains("before"))
    == [
      "panel 1.3 is numbered 1, but the layout puts it before 1.1, which is numbered 0",
      "panel 1.5 is numbered 4, but the layout puts it before 1.4, which is numbered 3",
    ]
}
