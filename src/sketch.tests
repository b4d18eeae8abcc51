import ./drawings { column_of, in_panel, indented, row }
import ./geometry { Point }

fn only_page(lines: [Str]) -> Page {
  [page] = read(lines.join("\n")) else panic("there are no headings")
  page
}

test "writing describes the panel that it's in" {
  page = only_page([
    "+--------------+ +------+",
    "| A wet +----+ | |      |",
    "| roof. |Eyes| | | Dawn |",
    "|       +----+ | |      |",
    "+--------------+ +------+",
  ])
  expect page.panels.map(panel => panel.description) == ["Eyes", "Dawn", "A wet roof."]
}

test "writing outside the panels is reported" {
  expect only_page(["", "  To do"]).warnings == [
    Warning {
      at: Point { x: 2, y: 1 },
      message: `"To do" is outside every panel, and is left out`,
    },
  ]
}

test "headings split the pages, whatever the line endings" {
  lines = ["\u{feff}== One ==", "+-+", "|a|", "+-+", "=====", "+-+", "|b|", "+-+"]
  pages = read(lines.join(each("\n", "\r\n")))
  expect pages.map(page => page.title) == ["", "One", ""]
  expect pages.map(page => page.panels.size) == [0, 1, 1]
  expect pages[2].panels[0].frame.top == 5
}

test "a direction mark doesn't push a border out of line" {
  page = only_page(["+------+", "| Da\u{200e}wn |", "+------+"])
  expect page.panels[0].description == "Dawn"
}

type Digit = Int where 0 <= it <= 9
type Digits = List<Digit> where 1 <= it.size <= 6

// A caption slides along under the line, which has nothing else in it or goes on as a sentence.
test "the digits that open a panel are either a short number or kept whole" (
  digits: Digits,
  indent: Digit,
) {
  whole = digits.map(digit => "{digit}").join("")
  (mark, rest) = each(("", ""), (".", ""), (".", " A cold night"), (")", " Rain"), ("b:", " Rain"))
  line = "{whole}{mark}{rest}"
  caption = indented(indent, [".----.", "| So |", "'----'"])
  [panel] = read(in_panel([line] + caption, 24))[0].panels else panic("there's one panel")

  if digits.size <= 3 {
    expect panel.number?.whole == whole.to_int() and panel.description == rest.trim()
  } else {
    expect panel.number is none and panel.description == line
  }
}

// Returns the number and the text of a balloon that has these two lines.
fn numbered(first: Str, second: Str = "", by_numbers: Bool = true) -> (Text?, Text) {
  rim = "-".repeat(20)
  lines: List<Text> = [".{rim}.", row(first, 20), row(second, 20), "'{rim}'"]
  balloon = read(in_panel(lines, 22), by_numbers)[0].balloons[0]
  (balloon.number?.text(), balloon.text)
}

test "a balloon's first word is its number, if it's written like a panel's and more follow" {
  (word, number) =
    each(("2.", "2"), ("2)", "2"), ("2:", "2"), ("#2", "2"), ("2A.", "2a"), ("#1985", "1985"))
  words = each("Go", "...", "10. 9. 8.", "Quoi\u{a0}?")
  expect numbered("{word}{each(" ", "   ", "\u{a0}", "\u{3000}")}{words}") == (number, words)
  expect numbered(word, words) == (number, words)
  expect numbered(word, words, by_numbers: false) == (none, "{word} {words}")
}

test "any other first word stays in its balloon" {
  text = each("", "7.", "#7", "2 men", "2a men", "1985. Rain", "9:30 sharp", "2.Go on", "So 2. Go")
  expect numbered(text) == (none, text)
}

test "a year is part of the description, and a long number needs a #" {
  drawn = """
    +--------------------+ +--------+
    | 1985. A cold night | | 1986   |
    +--------------------+ +--------+
    ==
    +------------+ +------------+ +------------+
    | 999. Dawn  | | #1001 Noon | | #1000 Dusk |
    +------------+ +------------+ +------------+
    """
  due = "30,4: panel 2.3 is numbered 1000, but the layout puts it after 2.2, which is numbered 1001"
  expect column_of(drawn, [due]) == """
    == Page 1 ==

    +----------------------------------+
    | [1.1] 1985. A cold night         |
    +----------------------------------+

    +----------------------------------+
    | [1.2] 1986                       |
    +----------------------------------+

    == Page 2 ==

    +----------------------------------+
    | [2.1] Dawn                       |
    +----------------------------------+

    +----------------------------------+
    | [2.2] Noon                       |
    +----------------------------------+

    +----------------------------------+
    | [2.3] Dusk                       |
    +----------------------------------+
    """
}
