// Whole sketches, drawn by hand, whose writing has a slash, a hyphen or a v in it.
import ./drawings { column_of, read_out }

test "a slash in a description doesn't draw a balloon into that panel" {
  drawn = """
    +------------------------+ +------------------------+
    | 1. The hall            | | 2. Bo w/ knife         |
    |                        | | .----------------.     |
    |          ANA <-------------| Put that down! |     |
    |                        | | '----------------'     |
    +------------------------+ +------------------------+
    """
  expect column_of(drawn) == """
    == Page 1 ==

    +----------------------------------+
    | [1.1] The hall                   |
    |                                  |
    | ANA:                             |
    | .----------------.               |
    | | Put that down! |               |
    | '----------------'               |
    +----------------------------------+

    +----------------------------------+
    | [1.2] Bo w/ knife                |
    +----------------------------------+
    """
}

test "a slash beside punctuation doesn't turn a caption into speech" {
  drawn = """
    +--------------------------+
    | 1. INT./EXT. CAR, night  |
    | .-------------.          |
    | | Years later |          |
    | '-------------'          |
    +--------------------------+
    """
  expect column_of(drawn) == """
    == Page 1 ==

    +----------------------------------+
    | [1.1] INT./EXT. CAR, night       |
    |                                  |
    | .-------------.                  |
    | | Years later |                  |
    | '-------------'                  |
    +----------------------------------+
    """
}

test "a slash under a caption doesn't turn it into speech" {
  drawn = """
    +--------------------------+
    | .-------------.          |
    | | Years later |          |
    | '-------------'          |
    | 1. Ana w/ baby           |
    +--------------------------+
    """
  expect column_of(drawn) == """
    == Page 1 ==

    +----------------------------------+
    | [1.1] Ana w/ baby                |
    |                                  |
    | .-------------.                  |
    | | Years later |                  |
    | '-------------'                  |
    +----------------------------------+
    """
}

test "a slash between two words doesn't add a speaker" {
  drawn = """
    +--------------------------+
    | 1. Day / night montage   |
    | .----------------.       |
    | | Still waiting. |       |
    | '----------------'       |
    |     |                    |
    |    ANA                   |
    +--------------------------+
    """
  expect column_of(drawn) == """
    == Page 1 ==

    +----------------------------------+
    | [1.1] Day / night montage        |
    |                                  |
    | ANA:                             |
    | .----------------.               |
    | | Still waiting. |               |
    | '----------------'               |
    +----------------------------------+
    """
}

test "a lone slash is a tail if its name is below it, or on one side only" {
  drawn = """
    +--------------------------------+
    | 1. Two friends                 |
    |   .------.     .------.        |
    |   | Hi.  |     | Oh.  |        |
    |   '------'     '------'        |
    |     /        BO /              |
    |   ANA                          |
    +--------------------------------+
    """
  expect column_of(drawn) == """
    == Page 1 ==

    +----------------------------------+
    | [1.1] Two friends                |
    |                                  |
    | ANA:                             |
    | .-----.                          |
    | | Hi. |                          |
    | '-----'                          |
    |                                  |
    | BO:                              |
    | .-----.                          |
    | | Oh. |                          |
    | '-----'                          |
    +----------------------------------+
    """
}

test "a longer tail may brush a word" {
  drawn = """
    +--------------------------+
    |      .---------.         |
    |      | Run!    |         |
    |      '---------'         |
    |          /smoke          |
    |         /                |
    |       ANA                |
    +--------------------------+
    """
  expect column_of(drawn) == """
    == Page 1 ==

    +----------------------------------+
    | [1.1] smoke                      |
    |                                  |
    | ANA:                             |
    | .------.                         |
    | | Run! |                         |
    | '------'                         |
    +----------------------------------+
    """
}

test "a slash or a hyphen between two balloons doesn't cut its panel in two" {
  description = each("Bo w/ knife", "Late-show w/ Bo")
  drawn = """
    +--------+ +--------+
    | 1.     | | 2.     |
    +--------+ +--------+
    +-----.---.---------+
    |     | a |         |
    |     '---'         |
    | 3. {description.pad_end(15)}|
    |     .---.         |
    |     | b |         |
    +-----'---'---------+
    """
  expect column_of(drawn).contains("| [1.3] {description} ")
}

test "a v in a description doesn't turn a caption into speech" {
  drawn = """
    +------------------------+ +------------------------+
    | .-------------.        | | .-------------.        |
    | | Years later |        | | | The big day |        |
    | '-------------'        | | '-------------'        |
    | 1. Ana (v.o.) talks    | | 2. Ana v. Bo           |
    +------------------------+ +------------------------+
    """
  expect column_of(drawn) == """
    == Page 1 ==

    +----------------------------------+
    | [1.1] Ana (v.o.) talks           |
    |                                  |
    | .-------------.                  |
    | | Years later |                  |
    | '-------------'                  |
    +----------------------------------+

    +----------------------------------+
    | [1.2] Ana v. Bo                  |
    |                                  |
    | .-------------.                  |
    | | The big day |                  |
    | '-------------'                  |
    +----------------------------------+
    """
}

test "a web address or a hyphen beside a slash doesn't turn a caption into speech" {
  drawn = """
    +-----------------------+ +------------------+ +------------------+
    | 1. ref http://x.org/a | | .-------------.  | | .-------------.  |
    | .-------------.       | | | Next day    |  | | | Long before |  |
    | | Years later |       | | '-------------'  | | '-------------'  |
    | '-------------'       | | 2. On http://a.b | | 3. pre-/post war |
    +-----------------------+ +------------------+ +------------------+
    """
  expect column_of(drawn) == """
    == Page 1 ==

    +----------------------------------+
    | [1.1] ref http://x.org/a         |
    |                                  |
    | .-------------.                  |
    | | Years later |                  |
    | '-------------'                  |
    +----------------------------------+

    +----------------------------------+
    | [1.2] On http://a.b              |
    |                                  |
    | .----------.                     |
    | | Next day |                     |
    | '----------'                     |
    +----------------------------------+

    +----------------------------------+
    | [1.3] pre-/post war              |
    |                                  |
    | .-------------.                  |
    | | Long before |                  |
    | '-------------'                  |
    +----------------------------------+
    """
}

test "slashes that line up in a description don't turn a caption into speech" {
  drawn = """
    +--------------------------+
    | .-------------.          |
    | | Years later |          |
    | '-------------'          |
    | Ana w/ baby              |
    | Bo w/ knife              |
    +--------------------------+
    """
  expect column_of(drawn) == """
    == Page 1 ==

    +----------------------------------+
    | [1.1] Ana w/ baby Bo w/ knife    |
    |                                  |
    | .-------------.                  |
    | | Years later |                  |
    | '-------------'                  |
    +----------------------------------+
    """
}

test "a dash or a backslash that touches its name is a tail, and so is a v on its own" {
  drawn = """
    +--------------------------------------+
    | 1. Three friends                     |
    |      .-----.    .-----.   .-----.    |
    | ANA--| Hi. |    | Oh. |   | No. |    |
    |      '-----'    '-----'   '-----'    |
    |                    \\BO       v       |
    |                              CY      |
    +--------------------------------------+
    """
  expect column_of(drawn) == """
    == Page 1 ==

    +----------------------------------+
    | [1.1] Three friends              |
    |                                  |
    | ANA:                             |
    | .-----.                          |
    | | Hi. |                          |
    | '-----'                          |
    |                                  |
    | BO:                              |
    | .-----.                          |
    | | Oh. |                          |
    | '-----'                          |
    |                                  |
    | CY:                              |
    | .-----.                          |
    | | No. |                          |
    | '-----'                          |
    +----------------------------------+
    """
}

test "a tail may point at the v in a word" {
  drawn = """
    +--------------------------+
    | 1. An empty road         |
    | .-------------.          |
    | | I was nine. |          |
    | '-------------'          |
    |        |                 |
    |   ANA (v.o.)             |
    +--------------------------+
    """
  expect column_of(drawn) == """
    == Page 1 ==

    +----------------------------------+
    | [1.1] An empty road              |
    |                                  |
    | ANA (v.o.):                      |
    | .-------------.                  |
    | | I was nine. |                  |
    | '-------------'                  |
    +----------------------------------+
    """
}

test "a slash in line with the corners above and below doesn't have the page refused" {
  drawn = """
    +------+-------+
    | 1.   | 2.    |
    +------+-------+
    +----.----.----+
    |3.  | Hi |    |
    |    '----'    |
    |  Bo w/ Al    |
    +--------------+
    +------+-------+
    | 4.   | 5.    |
    +------+-------+
    """
  expect column_of(drawn).contains("| [1.3] Bo w/ Al ")
}

test "a slash and a hyphen in line with both sides of a gutter don't have the page refused" {
  drawn = """
    +-------+ +------+
    | 1.    | | 2.   |
    +-------+ +------+
    +-----.-----.----+
    |3.   | Hi  |    |
    |     '-----'    |
    |  (day)/B-roll  |
    +----------------+
    +-------+ +------+
    | 4.    | | 5.   |
    +-------+ +------+
    """
  expect column_of(drawn).contains("| [1.3] (day)/B-roll ")
}

test "a hyphen in a name doesn't join the balloons above and below it" {
  drawn = """
    +------------------+ +------------------+
    |    .-----.       | |  .----------.    |
    |    | Hi! |       | |  | Next day |    |
    |    '-----'       | |  '----------'    |
    |       |          | |   MARY-JO        |
    |   MARY-JO        | |       |          |
    |       |          | |    .-----.       |
    |    .-----.       | |    | Oh! |       |
    |    | Go! |       | |    '-----'       |
    |    '-----'       | |                  |
    +------------------+ +------------------+
    """
  expect read_out(drawn)
    == ["[1.1] / MARY-JO: / Hi! / MARY-JO: / Go!", "[1.2] / Next day / MARY-JO: / Oh!"]
}
