// Whole sketches that are read with --by-numbers.
import ./drawings { column_of }

test "without the option, a balloon's number is only more words" {
  drawn = """
    +-------------------------------------------+
    | 1. A fork in the road                     |
    |                         .----------.      |
    | .---------------.       | 2. Left! |      |
    | | 1. Which way? |       '----------'      |
    | '---------------'          |              |
    |    |                      BO              |
    |   ANA                                     |
    +-------------------------------------------+
    +-------------------------------------------+
    | 2. Later                                  |
    |                         .---------.       |
    | .----------.            | 1a) No. |       |
    | | #1 Sure? |            '---------'       |
    | '----------'               |              |
    |    |                      BO              |
    |   ANA                                     |
    +-------------------------------------------+
    """
  due: List<Text> = [
    `2,3: balloon "1. Which way?" could also be read before "2. Left!", as it's further left`,
    `2,12: balloon "#1 Sure?" could also be read before "1a) No.", as it's further left`,
  ]
  expect column_of(drawn, due) == """
    == Page 1 ==

    +----------------------------------+
    | [1.1] A fork in the road         |
    |                                  |
    | BO:                              |
    | .----------.                     |
    | | 2. Left! |                     |
    | '----------'                     |
    |                                  |
    | ANA:                             |
    | .---------------.                |
    | | 1. Which way? |                |
    | '---------------'                |
    +----------------------------------+

    +----------------------------------+
    | [1.2] Later                      |
    |                                  |
    | BO:                              |
    | .---------.                      |
    | | 1a) No. |                      |
    | '---------'                      |
    |                                  |
    | ANA:                             |
    | .----------.                     |
    | | #1 Sure? |                     |
    | '----------'                     |
    +----------------------------------+
    """
}

test "panels' numbers settle a stack beside a tall panel either way, and a wide gutter" {
  drawn = """
    +----------------+ +----------------+
    | 1. The door    | | 2. Bo falls    |
    +----------------+ |                |
    +----------------+ |                |
    | 3. The floor   | |                |
    +----------------+ +----------------+
    ==
    +----------------+ +----------------+
    | 1. The door    | | 3. Bo falls    |
    +----------------+ |                |
    +----------------+ |                |
    | 2. The floor   | |                |
    +----------------+ +----------------+
    ==
    +----------+      +----------+
    | 1. Dawn  |      | 2. Noon  |
    +----------+      +----------+
    +----------+      +----------+
    | 3. Dusk  |      | 4. Night |
    +----------+      +----------+
    """
  expect column_of(drawn, by_numbers: true) == """
    == Page 1 ==

    +----------------------------------+
    | [1.1] The door                   |
    +----------------------------------+

    +----------------------------------+
    | [1.2] Bo falls                   |
    +----------------------------------+

    +----------------------------------+
    | [1.3] The floor                  |
    +----------------------------------+

    == Page 2 ==

    +----------------------------------+
    | [2.1] The door                   |
    +----------------------------------+

    +----------------------------------+
    | [2.2] The floor                  |
    +----------------------------------+

    +----------------------------------+
    | [2.3] Bo falls                   |
    +----------------------------------+

    == Page 3 ==

    +----------------------------------+
    | [3.1] Dawn                       |
    +----------------------------------+

    +----------------------------------+
    | [3.2] Noon                       |
    +----------------------------------+

    +----------------------------------+
    | [3.3] Dusk                       |
    +----------------------------------+

    +----------------------------------+
    | [3.4] Night                      |
    +----------------------------------+
    """
}

test "a reply that's drawn higher follows its question, in each panel afresh" {
  drawn = """
    +-------------------------------------------+
    | 1. A fork in the road                     |
    |                         .----------.      |
    | .---------------.       | 2. Left! |      |
    | | 1. Which way? |       '----------'      |
    | '---------------'          |              |
    |    |                      BO              |
    |   ANA                                     |
    +-------------------------------------------+
    +-------------------------------------------+
    | 2. Later                                  |
    |                         .---------.       |
    | .----------.            | 1a) No. |       |
    | | #1 Sure? |            '---------'       |
    | '----------'               |              |
    |    |                      BO              |
    |   ANA                                     |
    +-------------------------------------------+
    """
  expect column_of(drawn, by_numbers: true) == """
    == Page 1 ==

    +----------------------------------+
    | [1.1] A fork in the road         |
    |                                  |
    | ANA:                             |
    | .------------.                   |
    | | Which way? |                   |
    | '------------'                   |
    |                                  |
    | BO:                              |
    | .-------.                        |
    | | Left! |                        |
    | '-------'                        |
    +----------------------------------+

    +----------------------------------+
    | [1.2] Later                      |
    |                                  |
    | ANA:                             |
    | .-------.                        |
    | | Sure? |                        |
    | '-------'                        |
    |                                  |
    | BO:                              |
    | .-----.                          |
    | | No. |                          |
    | '-----'                          |
    +----------------------------------+
    """
}

test "numbers order a panel's insets, which still come before the next panel" {
  drawn = """
    +---------------------------------+ +-------------+
    | 1. The hall                     | | 2. The yard |
    |                                 | |             |
    |                 +------------+  | |             |
    | +------------+  | 4. A lock  |  | |             |
    | | 3. A key   |  |            |  | |             |
    | +------------+  |            |  | |             |
    |                 +------------+  | |             |
    +---------------------------------+ +-------------+
    """
  due: List<Text> = [
    `36,0: panel 1.4 is numbered 2, but the layout puts it after 1.3, which is numbered 4`,
  ]
  expect column_of(drawn, due, by_numbers: true) == """
    == Page 1 ==

    +----------------------------------+
    | [1.1] The hall                   |
    |                                  |
    | +------------------------------+ |
    | | [1.2, inset of 1.1] A key    | |
    | +------------------------------+ |
    |                                  |
    | +------------------------------+ |
    | | [1.3, inset of 1.1] A lock   | |
    | +------------------------------+ |
    +----------------------------------+

    +----------------------------------+
    | [1.4] The yard                   |
    +----------------------------------+
    """
}

test "a caption with no number keeps its place, and is in doubt with its neighbors" {
  drawn = """
    +-----------------------------------------------------------+
    | The launch                                                |
    |                     .-------------.     .--------------.  |
    | .--------------.    | 2: Lift off |     | 3 days to go |  |
    | | 1: 10. 9. 8. |    '-------------'     '--------------'  |
    | '--------------'                                          |
    |                                                           |
    |                                                           |
    +-----------------------------------------------------------+
    +-----------------------------------------------------------+
    | The wall                                                  |
    | .------------.      .----.                                |
    | | 1985. Rain |      | 7. |                                |
    | '------------'      '----'                                |
    +-----------------------------------------------------------+
    """
  due: List<Text> = [
    `22,2: balloon "Lift off" could also be read before "3 days to go", as it's further left`,
    `42,2: balloon "3 days to go" could also be read before "10. 9. 8.", as it starts higher up`,
  ]
  expect column_of(drawn, due, by_numbers: true) == """
    == Page 1 ==

    +----------------------------------+
    | [1.1] The launch                 |
    |                                  |
    | .-----------.                    |
    | | 10. 9. 8. |                    |
    | '-----------'                    |
    |                                  |
    | .--------------.                 |
    | | 3 days to go |                 |
    | '--------------'                 |
    |                                  |
    | .----------.                     |
    | | Lift off |                     |
    | '----------'                     |
    +----------------------------------+

    +----------------------------------+
    | [1.2] The wall                   |
    |                                  |
    | .------------.                   |
    | | 1985. Rain |                   |
    | '------------'                   |
    |                                  |
    | .----.                           |
    | | 7. |                           |
    | '----'                           |
    +----------------------------------+
    """
}

test "numbers settle a host's balloon with its inset's" {
  drawn = """
    +---------------------------------------------+
    | 1. The street                               |
    |                     +---------------------+ |
    |                     | A phone             | |
    |                     |  .---------.        | |
    | .-----------.       |  | 2. Run. |        | |
    | | 1. Hello? |       |  '---------'        | |
    | '-----------'       |     |               | |
    |    |                |    BO               | |
    |   ANA               |                     | |
    |                     +---------------------+ |
    +---------------------------------------------+
    """
  expect column_of(drawn, by_numbers: true) == """
    == Page 1 ==

    +----------------------------------+
    | [1.1] The street                 |
    |                                  |
    | ANA:                             |
    | .--------.                       |
    | | Hello? |                       |
    | '--------'                       |
    |                                  |
    | +------------------------------+ |
    | | [1.2, inset of 1.1] A phone  | |
    | |                              | |
    | | BO:                          | |
    | | .------.                     | |
    | | | Run. |                     | |
    | | '------'                     | |
    | +------------------------------+ |
    +----------------------------------+
    """
}

test "numbers that overrule a clear row win, with a warning for each panel that's read late" {
  drawn = """
    +-----------+ +-----------+ +-----------+
    | 10. Dusk  | | 9a. Noon  | | 9. Dawn   |
    +-----------+ +-----------+ +-----------+
    """
  due: List<Text> = [
    `0,0: panel 1.3 is numbered 10, but the layout puts it before 1.1, which is numbered 9`,
    `14,0: panel 1.2 is numbered 9a, but the layout puts it before 1.1, which is numbered 9`,
  ]
  expect column_of(drawn, due, by_numbers: true) == """
    == Page 1 ==

    +----------------------------------+
    | [1.1] Dawn                       |
    +----------------------------------+

    +----------------------------------+
    | [1.2] Noon                       |
    +----------------------------------+

    +----------------------------------+
    | [1.3] Dusk                       |
    +----------------------------------+
    """
}

test "a balloon stays where its tail ends, though its number then can't be followed" {
  drawn = """
    +-----------------------+ +-------------------------+
    | 1. The hall           | | 2. The stairs           |
    |                       | |  .----------.           |
    |       ANA <----------------| 3. Stop! |           |
    |                       | |  '----------'           |
    |                       | |                         |
    | .-------------.       | |                         |
    | | 1. Midnight |       | |  .------------.         |
    | '-------------'       | |  | 2. A creak |         |
    |                       | |  '------------'         |
    +-----------------------+ +-------------------------+
    """
  due: List<Text> = [
    `29,2: balloon "Stop!" is numbered 3, but the layout puts it before "Midnight", which is numbered 1`,
    `29,7: balloon "A creak" is numbered 2, but the layout puts it after "Stop!", which is numbered 3`,
  ]
  expect column_of(drawn, due, by_numbers: true) == """
    == Page 1 ==

    +----------------------------------+
    | [1.1] The hall                   |
    |                                  |
    | .----------.                     |
    | | Midnight |                     |
    | '----------'                     |
    |                                  |
    | ANA:                             |
    | .-------.                        |
    | | Stop! |                        |
    | '-------'                        |
    +----------------------------------+

    +----------------------------------+
    | [1.2] The stairs                 |
    |                                  |
    | .---------.                      |
    | | A creak |                      |
    | '---------'                      |
    +----------------------------------+
    """
}
