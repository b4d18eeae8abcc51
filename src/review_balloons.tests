import ./drawings { messages }

test "a higher balloon to the right of another is in doubt" {
  expect messages([
    "+--------------+",
    "|        .---. |",
    "| .---.  | a | |",
    "| | b |  '---' |",
    "| '---'        |",
    "+--------------+",
  ]) == [`balloon "b" could also be read before "a", as it's further left`]
}

test "a tail that ends in a gutter has no panel and no speaker" {
  expect messages([
    "+--------+",
    "| .----. |",
    "| | Hi |-----",
    "| '----' |",
    "+--------+",
  ])
    == [
      `balloon "Hi" has a tail that points at no name`,
      `balloon "Hi" has a tail that ends outside every panel, so it's put in the nearest, 1.1`,
    ]
}

test "a balloon across a gutter is in doubt, unless one tail settles it" {
  (left, right, doubt) = each(
    ("     ", "     ", "is put in 1.2, but could belong to 1.1, as it has no tail"),
    ("AL<--", "-->BO", "is put in 1.2, but could belong to 1.1, as it has a tail in each"),
    ("AL<--", "     ", ""),
  )
  expect messages([
    "+-------+ +-----------+",
    "|       | |           |",
    "|     .---------.     |",
    "|{left}|   Hi    |{right}|",
    "|     '---------'     |",
    "+-------+ +-----------+",
  ]) == if doubt.is_empty() { [] } else { ["balloon \"Hi\" {doubt}"] }
}

test "a caption that sticks out of an inset could belong to the host" {
  expect messages([
    "+---------------+",
    "| +-------+     |",
    "| |   .-----.   |",
    "| |   | Hi. |   |",
    "| |   '-----'   |",
    "| |       |     |",
    "| +-------+     |",
    "+---------------+",
  ]) == [`balloon "Hi." is put in 1.2, but could belong to 1.1, as it has no tail`]
}

test "a caption that's centered outside every panel is reported" {
  expect messages([
    "+---+ .----.",
    "| a | | Hi |",
    "+---+ '----'",
  ]) == [`balloon "Hi" is centered outside every panel, so it's put in the nearest, 1.1`]
}

test "a host's balloon is in doubt if it's drawn after an inset's" {
  inset: List<Str> = ["|+-------+|", "|| .---. ||", "|| | i | ||", "|| '---' ||", "|+-------+|"]
  host: List<Str> = ["|  .---.  |", "|  | h |  |", "|  '---'  |"]
  rule: List<Str> = ["+---------+"]
  expect messages(rule + host + inset + rule) == []
  expect messages(rule + inset + host + rule)
    == [`balloon "h" could also be read after the balloons of inset 1.2`]
}

test "a border that has broken off its corner is reported, as a tail that points at no name" {
  expect messages([
    "+-----+---------+",
    "|               |",
    "|     |         |",
    "|   .----.      |",
    "|   | Hi |-> BO |",
    "+---'----'------+",
  ]) == [`balloon "Hi" has a tail that points at no name`]
}

test "a sentence is reported once, at the balloon whose tails point at it" {
  expect messages([
    "+----------------------+",
    "| .---.  .----------.  |",
    "| | a |--| b        |  |",
    "| '---'  '----------'  |",
    "|         |       |    |",
    "|       the old man    |",
    "+----------------------+",
  ]) == [`balloon "b" has a tail that may point at a sentence, which is taken for its speaker`]
}

test "two words, or a name in capitals, aren't taken for a sentence" {
  name = each("Old man", "Ana stands", "Ana & Bo", "BIG OLD TOM", "A NO. 6 walks in")
  expect messages([
    "+------------------+",
    "| .------.         |",
    "| | Hi   |         |",
    "| '------'         |",
    "|       |          |",
    "| {name.pad_end(17)}|",
    "+------------------+",
  ]) == []
}

test "a notch is only reported if the balloon has no tail, not even a shared one" {
  (tail, is_reported) = each(("-> ANA", false), ("      ", true))
  expect messages([
    "+--------------------+",
    "| .---.  .---.       |",
    "| | a |--| b |{tail} |",
    "| '-v-'  '---'       |",
    "+--------------------+",
  ])
    == if is_reported {
      [`balloon "a" has a mark in its outline but no tail, and is taken for a caption`]
    } else {
      []
    }
}

test "a slash in the open corner of a ( ) balloon is no notch" {
  expect messages([
    "+--------------+",
    "|      .---.   |",
    "|     (  a  )  |",
    "| Bo w/'---'   |",
    "+--------------+",
  ]) == []
}

test "a balloon that the numbers hold back is reported once, with the first that it's drawn before" {
  expect messages(
    [
      "+----------------------------+",
      "| .------. .------. .------. |",
      "| | 5. c | | 2. b | | 1. a | |",
      "| '------' '------' '------' |",
      "+----------------------------+",
    ],
    by_numbers: true,
  )
    == [
      `balloon "b" is numbered 2, but the layout puts it before "a", which is numbered 1`,
      `balloon "c" is numbered 5, but the layout puts it before "a", which is numbered 1`,
    ]
}

test "an inset's balloon that's drawn clearly first names its host's, at any depth" {
  expect messages(
    [
      "+---------------------------+",
      "| +-----------------------+ |",
      "| | +-------------------+ | |",
      "| | | .------. .------. | | |",
      "| | | | 3. c | | 2. b | | | |",
      "| | | '------' '------' | | |",
      "| | +-------------------+ | |",
      "| +-----------------------+ |",
      "| .------.                  |",
      "| | 1. a |                  |",
      "| '------'                  |",
      "+---------------------------+",
    ],
    by_numbers: true,
  )
    == [
      `balloon "b" is numbered 2, but the layout puts it before "a", which is numbered 1`,
      `balloon "c" is numbered 3, but the layout puts it before "a", which is numbered 1`,
    ]
}

test "balloons in panels side by side aren't compared" {
  expect messages(
    [
      "+----------+ +----------+",
      "|          | | .------. |",
      "|          | | | 2. b | |",
      "| .------. | | '------' |",
      "| | 1. a | | |          |",
      "| '------' | |          |",
      "+----------+ +----------+",
    ],
    by_numbers: true,
  ) == []
}

// Two panels side by side, each with two captions. These are a, b, c and d, with these numbers.
fn counted(numbers: [Str]) -> List<Text> {
  texts = List.filled_by(4, at => "| {numbers[at].pad_end(3)} {"abcd"[at..at + 1]} |")
  rule = "+---------------------+---------------------+"
  messages(
    [
      rule,
      "| .-------. .-------. | .-------. .-------. |",
      "| {texts[0]} {texts[1]} | {texts[2]} {texts[3]} |",
      "| '-------' '-------' | '-------' '-------' |",
      rule,
    ],
    by_numbers: true,
  )
}

test "balloons may be counted through the page or afresh, with numbers missing or skipped" {
  expect counted(
    each(
      ["1.", "2.", "3.", "4."],
      ["1.", "2.", "1.", "2."],
      ["1.", "2.", "1a.", "1b."],
      ["1.", "", "", "1."],
      ["5.", "", "9.", ""],
    )
  ) == []
}

test "any other balloon number that doesn't rise is reported" {
  number = each("2", "1b", "0")
  expect counted(["2.", "", "{number}.", "3."]) == [
    `balloon "c" is numbered ` + number + `, but the layout puts it after "a", which is numbered 2`,
  ]
}

test "only a panel's first number may start afresh" {
  expect counted(["1.", "2.", "1.", "1."])
    == [`balloon "d" is numbered 1, but the layout puts it after "c", which is numbered 1`]
}
