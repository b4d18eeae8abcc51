import ./geometry { Point, Rect }
import ./page { Panel }

const frame = Rect { left: 0, top: 0, right: 9, bottom: 9 }
const inset = Rect { left: 1, top: 1, right: 5, bottom: 5 }
const tail_ends: List<Point> = [Point { x: 2, y: 2 }]

fn drawn(page: Page, width: Width) -> List<Text> { draw(page, Sequence(page, 1), width) }

test "speech has its speakers, and a caption has none" {
  balloons: List<Balloon> = [
    Balloon { rect: inset, text: "Later." },
    Balloon { rect: inset, text: "We heard that!", tail_ends, speakers: ["ANA", "BO"] },
    Balloon { rect: inset, text: "Hm", tail_ends },
  ]
  expect drawn(Page { title: "", panels: [Panel { frame }], balloons }, 20).join("\n") == """
    == Page 1 ==

    +------------------+
    | [1.1]            |
    |                  |
    | .--------.       |
    | | Later. |       |
    | '--------'       |
    |                  |
    | ANA & BO:        |
    | .----------.     |
    | | We heard |     |
    | | that!    |     |
    | '----------'     |
    |                  |
    | ?:               |
    | .----.           |
    | | Hm |           |
    | '----'           |
    +------------------+
    """
}

test "a thought is marked once, after its speakers, and that line wraps" {
  balloons: List<Balloon> = [
    Balloon { rect: inset, text: "Oh", tail_ends, speakers: ["ANA", "BO"], is_thought: true },
    Balloon { rect: inset, text: "Hm", tail_ends, is_thought: true },
  ]
  expect drawn(Page { title: "", panels: [Panel { frame }], balloons }, 20).join("\n") == """
    == Page 1 ==

    +------------------+
    | [1.1]            |
    |                  |
    | ANA & BO         |
    | (thought):       |
    | .----.           |
    | | Oh |           |
    | '----'           |
    |                  |
    | ? (thought):     |
    | .----.           |
    | | Hm |           |
    | '----'           |
    +------------------+
    """
}

// Only the dialogue has any of these characters.
table Piece | text: Str {
  space     | " "
  short     | "Q"
  long      | "QQQQQQQQQQQQQQQQQQQQQQQQQ"
  link      | "QQ://QQQ.QQ/QQQQQQQQQ/QQQQ"
  wide      | "日本語"
  accented  | "Q\u{301}"
  emoji     | "🙂"
  family    | "👩\u{200d}👩\u{200d}👧"
  flag      | "🇯🇵"
  heart     | "❤\u{fe0f}"
  mark      | "\u{301}"
  skin_tone | "\u{1f3fd}"
  joiner    | "\u{200d}"
  selector  | "\u{fe0f}"
  no_break  | "\u{a0}"
  conjunct  | "क्षि"
  jamo      | "ᄀᄀᄀᄀ"
}

type Narrow = Int where 20 <= it <= 45

test "the column fits, and loses no dialogue" (pieces: List<Piece>, width: Narrow) {
  text = pieces.map(piece => piece.text).join("")
  page = Page {
    title: "t".repeat(60),
    panels: [Panel { frame: inset, description: "d".repeat(60) }, Panel { frame }],
    balloons: [Balloon { rect: inset, text, tail_ends, speakers: ["s".repeat(60)] }],
  }

  lines = drawn(page, width)
  for line in lines {
    expect unicode.display_width(line) <= width
    if line.starts_with("|") { expect unicode.display_width(line) == width }
  }

  expect lines.join("").char_list().filter(c => c == 'Q' or Int(c) > 127)
    == text.char_list().filter(c => c == 'Q' or Int(c) > 127)
}

test "lines break at spaces where they can" {
  expect wrap("one two three", 7) == ["one two", "three"]
  expect wrap("a Noooooooo way", 8) == ["a", "Nooooooo", "o way"]
  expect wrap("日本語です", 7) == ["日本語", "です"]
}

test "letters that join up are parted if they're wider than a line" {
  expect wrap("ᄀᄀᄀᄀᄀ", 8) == ["ᄀᄀᄀᄀ", "ᄀ"]
  expect wrap("ab❤\u{fe0f}" + "\u{1f3fd}".repeat(2), 3) == ["ab", "❤\u{fe0f}\u{1f3fd}", "\u{1f3fd}"]
}

// The proof of the column leaves these three out, since frames are drawn with them.
test "dialogue keeps its own +, - and |" {
  balloon = Balloon { rect: inset, text: "-| 1 + 1 |-" }
  expect drawn(Page { title: "", panels: [Panel { frame }], balloons: [balloon] }, 20)
    .has("| | -| 1 + 1 |- |  |")
}
