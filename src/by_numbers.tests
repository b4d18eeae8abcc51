// Whole sketches that are read with --by-numbers.
import ./comic

// Returns the column of a sketch that has just these warnings.
fn column_of(drawn: Str, due: [Text] = [], by_numbers: Bool = true) -> Text {
  cut = comic.recut(drawn, 36, by_numbers)
  expect cut.warnings.map(each => each.message) == due
  cut.column.trim_end()
}

test "without the option, a balloon's number is only more words" {
  drawn = """
    +-------------------------------------------+
    | 1. A fork in the road                     |
    |                         .----------.      |
    | .---------------.       | 2. Left! |      |
    | | 1. Which way? |       '----------'      |
    | '---------------'          |              |
    |    |                      BO              |
    |   ANA                                     |
    +-------------------------------------------+
    +-------------------------------------------+
    | 2. Later                                  |
    |                         .---------.       |
    | .----------.            | 1a) No. |       |
    | | #1 Sure? |            '---------'       |
    | '----------'               |              |
    |    |                      BO              |
    |   ANA                                     |
    +-------------------------------------------+
    """
  due: List<Text> = [
    `balloon "1. Which way?" could also be read before "2. Left!", as it's further left`,
    `balloon "#1 Sure?" could also be read before "1a) No.", as it's further left`,
  ]
  expect column_of(drawn, due, by_numbers: false) == """
    == Page 1 ==

    +----------------------------------+
    | [1.1] A fork in the road         |
    |                                  |
    | BO:                              |
    | .----------.                     |
    | | 2. Left! |                     |
    | '----------'                     |
    |                                  |
    | ANA:                             |
    | .---------------.                |
    | | 1. Which way? |                |
    | '---------------'                |
    +----------------------------------+

    +----------------------------------+
    | [1.2] Later                      |
    |                                  |
    | BO:                              |
    | .---------.                      |
    | | 1a) No. |                      |
    | '---------'                      |
    |                                  |
    | ANA:                             |
    | .----------.                     |
    | | #1 Sure? |                     |
    | '----------'                     |
    +----------------------------------+
    """
}
