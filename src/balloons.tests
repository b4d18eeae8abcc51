fn found_in(lines: [Str]) -> List<Outline> {
  var grid = Grid(lines)
  find(edit grid)
}

test "a balloon's lines are joined" {
  expect found_in([
    " .--------.",
    " | Who's  |",
    " | there? |",
    " '--------'",
  ]) == [Outline { rect: Rect { left: 1, top: 0, right: 10, bottom: 3 }, text: "Who's there?" }]
}

test "sides may bulge, rims may open for a tail, and box-drawing characters work" {
  expect found_in([
    ` .----.  .------. ╭────╮`,
    `( One. ) ( Two. ) │ 三 │`,
    ` '----'  '-\ |--' ╰─┬──╯`,
  ]).map(outline => outline.text) == ["One.", "Two.", "三"]
}

test "punctuation isn't a balloon" { expect found_in(["Wait.--.", "(no) 'tis--'"]) == [] }

test "a balloon inside another is a mistake" {
  expect found_in([
    ".--------.",
    "| .----. |",
    "| | Hi | |",
    "| '----' |",
    "'--------'",
  ]) fails Mistake { at: Point { x: 2, y: 1 }, fault: :balloons_overlap }
}

test "the gutter between two balloons isn't a third" {
  expect found_in([
    "--.---.------.---.--",
    "  | A |      | B |",
    "--'---'------'---'--",
  ]).map(outline => outline.text) == ["A", "B"]
}

test "dialogue that fills a ( ) balloon keeps its first and last characters" {
  text = each("--no, I--", "(sighing)")
  expect found_in([" .-------.", "({text})", " '-------'"]).map(outline => outline.text) == [text]
}

type Letter = Int where 0 <= it < 14
type Line = List<Letter> where 3 <= it.size <= 6

test "a balloon has just what's written between its sides" (letters: Line, bulges: Bool) {
  line = letters.map(letter => "{Char(`a -+|/\()<>v.'`[letter])}").join("")
  rim = "-".repeat(line.size - 2)
  lines: List<Text> = if bulges {
    [" .{rim}.", "({line})", " '{rim}'"]
  } else {
    [".-{rim}-.", "|{line}|", "'-{rim}-'"]
  }

  expect found_in(lines.map(each => each[..])).map(outline => outline.text)
    == [line.words().list().join(" ")]
}

test "no-break and full-width spaces that pad a balloon are no part of its dialogue" {
  pad = each("\u{a0}\u{a0}", "\u{3000}")
  expect found_in([
    ".-----------.",
    "|{pad}Quoi\u{a0}? {pad}|",
    "|{pad}Oh.{pad}{pad}{pad}|",
    "'-----------'",
  ]).map(outline => outline.text) == ["Quoi\u{a0}? Oh."]
}
