// A mark in a balloon's outline is no tail, though it may have been meant for one.
import ./comic
import ./drawings { column_of, in_panel }

test "a caption with a notch in its outline gets a warning" {
  drawn = """
    +--------------------------+
    | .--------------.         |
    | | Who's there? |         |
    | '-----v--------'         |
    |      ANA                 |
    +--------------------------+
    """
  due =
    `2,1: balloon "Who's there?" has a mark in its outline but no tail, and is taken for a caption`
  expect column_of(drawn, [due]) == """
    == Page 1 ==

    +----------------------------------+
    | [1.1] ANA                        |
    |                                  |
    | .--------------.                 |
    | | Who's there? |                 |
    | '--------------'                 |
    +----------------------------------+
    """
}

table Notch  | text: Str {
  down       | "v"
  up         | "^"
  left       | "<"
  right      | ">"
  rising     | "/"
  falling    | `\`
  drawn_down | "↓"
  drawn_fall | "\u{2572}"
}

// The places for a mark, as columns and lines from the first corner. A side is the column outside
// the corner if the balloon bulges.
table Spot     | x: Int | y: Int {
  top          | 3      | 0
  top_end      | 4      | 0
  left_side    | 0      | 1
  right_side   | 5      | 2
  bottom_start | 1      | 3
  bottom       | 3      | 3
}

// The same marks are in the balloon's words, where they mean nothing.
test "a balloon with marks in its outline is never a caption in silence" (
  notches: List<(Spot, Notch)>,
  bulges: Bool,
  has_tail: Bool,
) {
  shape = if bulges {
    [" .----. ", "(  v/  )", "(  <>  )", " '----' "]
  } else {
    [" .----. ", " | v/ | ", " | <> | ", " '----' "]
  }

  var cells = shape.map(line => line.char_list().map(character => "{character}"))
  for (spot, notch) in notches {
    outward = if bulges and spot is :left_side | :right_side { (spot.x - 1).sign() } else { 0 }
    cells[spot.y][1 + spot.x + outward] = notch.text
  }

  below: List<Text> = [if has_tail { "   |" } else { "" }, "  ANA"]
  cut = comic.recut(in_panel(cells.map(line => line.join("")) + below, 40), 36)
  due = `balloon "v/ <>" has a mark in its outline but no tail, and is taken for a caption`
  expect cut.column.contains("ANA:") == has_tail
  expect cut.warnings.map(each => each.message)
    == if has_tail or notches.is_empty() { [] } else { [due] }
}
