// Whole sketches that have trails of bubbles.
import ./comic
import ./drawings { column_of, loose_bubble, page_with }
import ./mistakes { Mistake }
import ./page { Balloon, Page }
import ./sketch

// Says who speaks or thinks each balloon.
fn voices(page: Page) -> List<Text> {
  page.balloons.map(balloon => {
    names = if balloon.speakers.is_empty() { "nobody" } else { balloon.speakers.join(" & ") }
    match (balloon.tail_ends.is_empty(), balloon.is_thought) {
      (true, false) => "caption"
      (false, false) => "{names} says"
      (_, true) => "{names} thinks"
    }
  })
}

// Returns the voices and then the description, of a panel whose only warnings of its own are for
// this many loose bubbles.
fn reading_of(lines: [Str], loose: Size = 0) -> List<Text> {
  page = page_with(lines)
  expect page.warnings.map(warning => warning.message) == List<Text>.filled(loose, loose_bubble)
  voices(page) + page.panels.map(panel => panel.description)
}

test "a balloon with a trail is a thought, among speech and captions" {
  drawn = """
    +-------------------------------------------------+
    | 1. The kitchen                                  |
    |                                                 |
    | .----------.   .--------------.  .----------.   |
    | | I swear. |   ( He is lying. )  | Midnight |   |
    | '----------'   '--------------'  '----------'   |
    |     |               o                           |
    |    BO                o                          |
    |                       ANA                       |
    +-------------------------------------------------+
    """
  expect column_of(drawn) == """
    == Page 1 ==

    +----------------------------------+
    | [1.1] The kitchen                |
    |                                  |
    | BO:                              |
    | .----------.                     |
    | | I swear. |                     |
    | '----------'                     |
    |                                  |
    | ANA (thought):                   |
    | .--------------.                 |
    | | He is lying. |                 |
    | '--------------'                 |
    |                                  |
    | .----------.                     |
    | | Midnight |                     |
    | '----------'                     |
    +----------------------------------+
    """
}

test "two trails make one thought, and a trail with a line makes speech" {
  drawn = """
    +---------------------------------------------+
    | The cellar                                  |
    |                                             |
    |     ANA                  CY                 |
    |      o                   o                  |
    |      o                   o                  |
    | .------------.      .------------.          |
    | | Not again. |      | After you. |          |
    | '------------'      '------------'          |
    |        o                 |                  |
    |       o                  v                  |
    |     BO                  DEE                 |
    +---------------------------------------------+
    """
  expect column_of(drawn) == """
    == Page 1 ==

    +----------------------------------+
    | [1.1] The cellar                 |
    |                                  |
    | ANA & BO (thought):              |
    | .------------.                   |
    | | Not again. |                   |
    | '------------'                   |
    |                                  |
    | CY & DEE:                        |
    | .------------.                   |
    | | After you. |                   |
    | '------------'                   |
    +----------------------------------+
    """
}

test "a trail that points at no name gets a tail's warning" {
  drawn = """
    +------------------------+
    | The dark               |
    |                        |
    |   .-------------.      |
    |   | Where am I? |      |
    |   '-------------'      |
    |        o               |
    |        o               |
    |                        |
    |                        |
    |                        |
    +------------------------+
    """
  expect column_of(drawn, [`4,3: balloon "Where am I?" has a tail that points at no name`]) == """
    == Page 1 ==

    +----------------------------------+
    | [1.1] The dark                   |
    |                                  |
    | ? (thought):                     |
    | .-------------.                  |
    | | Where am I? |                  |
    | '-------------'                  |
    +----------------------------------+
    """
}

test "a single bubble and capital O's are description" {
  drawn = """
    +----------------------------------+
    | The hall                         |
    |                                  |
    |   .------.      .--------.       |
    |   | Hmm. |      | Later. |       |
    |   '------'      '--------'       |
    |      o              O            |
    |                     O            |
    +----------------------------------+
    """
  expect column_of(drawn, ["7,6: {loose_bubble}"]) == """
    == Page 1 ==

    +----------------------------------+
    | [1.1] The hall o O O             |
    |                                  |
    | .------.                         |
    | | Hmm. |                         |
    | '------'                         |
    |                                  |
    | .--------.                       |
    | | Later. |                       |
    | '--------'                       |
    +----------------------------------+
    """
}

test "a trail may wind, and points the way of its last step" {
  expect reading_of(["      o", "       o", "      o", "  ANA   BO"]) == ["ANA thinks", "BO"]
  expect reading_of(["      o", "     o", "      o", "  ANA   BO"]) == ["BO thinks", "ANA"]
}

test "bubbles that go sideways, skip a column or start a line away are no trail" {
  expect reading_of(["     o o o ANA"]) == ["caption", "o o o ANA"]
  expect reading_of(["     o", "       o", "      ANA"], loose: 2) == ["caption", "o o ANA"]
  expect reading_of(["", "     o", "     o", "    ANA"], loose: 2) == ["caption", "o o ANA"]
}

test "a trail goes straight on at a fork" {
  expect reading_of(["      o", "       o", "      o o", "         ANA"], loose: 1)
    == ["ANA thinks", "o"]
}

test "an o that touches other writing is a letter, and a trail stops before it" {
  word = each("Tom", "Bo", "w/o", "v/o", "(v.o.)", "vo", "oo", "o'", "B-o", "(o)")
  line = " ".repeat(7 - (word.find('o') else panic("each has one"))) + word
  expect reading_of([line, line, "      ANA"]) == ["caption", "{word} {word} ANA"]
  expect reading_of(["       o", line], loose: 1) == ["caption", "o {word}"]
  expect reading_of(["       o", "       o", line]) == ["{word.trim_chars(".")} thinks", ""]
}

test "o's are writing if each has a word one space away on each side" {
  expect reading_of([" Ana o Bo", "  sol o luna"]) == ["caption", "Ana o Bo sol o luna"]
  expect reading_of(["Rain o fog", "     o", "    ANA"]) == ["ANA thinks", "Rain fog"]
}

test "joined balloons share a thought, whatever joins them" {
  drawn = """
    +------------------------------+
    | The lamp                     |
    |                              |
    |   .-------------.            |
    |   | 1. So dark. |            |
    |   '-------------'            |
    |        o                     |
    |        o                     |
    |   .-------------.            |
    |   | 2. So cold. |            |
    |   '-------------'            |
    |        |                     |
    |   .-------------.            |
    |   | 3. So late. |            |
    |   '-------------'            |
    |        o                     |
    |         o                    |
    |         o                    |
    |      OLD TOM                 |
    +------------------------------+
    """
  expect comic.recut(drawn, 20, by_numbers: true).column.trim_end() == """
    == Page 1 ==

    +------------------+
    | [1.1] The lamp   |
    |                  |
    | OLD TOM          |
    | (thought):       |
    | .----------.     |
    | | So dark. |     |
    | '----------'     |
    |                  |
    | OLD TOM          |
    | (thought):       |
    | .----------.     |
    | | So cold. |     |
    | '----------'     |
    |                  |
    | OLD TOM          |
    | (thought):       |
    | .----------.     |
    | | So late. |     |
    | '----------'     |
    +------------------+
    """
  expect comic.recut(drawn, 20, by_numbers: true).warnings == []
}

test "a trail that only joins two balloons makes no thought" {
  joined = ["     o", "     o", "   .---.", "   | b |", "   '---'"]
  expect reading_of(joined) == ["caption", "caption", ""]
  expect reading_of(joined + ["     |", "    ANA"]) == ["ANA says", "ANA says", ""]
}

test "lines and trails are taken in one round, clockwise" {
  expect reading_of(["    o     |", "    o     |", "   AL     BO"]) == ["BO & AL says", ""]
  expect reading_of(["    |     o", "    |     o", "   AL     BO"]) == ["BO & AL says", ""]
}

type Mark = nothing | line | trail

table stroke_of(mark: Mark) -> Str {
  :nothing => " "
  :line    => "|"
  :trail   => "o"
}

// Each balloon in a stack has two places for a tail, and one for a join to the next.
data Link { tails: (Mark, Mark), join: Mark }
type Stack = List<Link> where 1 <= it.size <= 5

fn Link.own(self) -> List<Mark> { [@tails.0, @tails.1].filter(mark => mark != :nothing) }

test "a balloon is a thought just if it has tails, its own or shared, and all are trails" (
  stack: Stack,
) {
  var lines = List<Text>()
  for at, link in stack {
    join = if at + 1 < stack.size { stroke_of(link.join) } else { " " }
    strokes = " {stroke_of(link.tails.0)}   {stroke_of(link.tails.1)}   {join}"
    lines.append([".---------.", "|    a    |", "'---------'", strokes, strokes])
    lines.append([" AL  BO  {join}", "         {join}"])
  }

  page = page_with(["", ""] + lines.map(line => line[..]))
  for at, balloon in page.balloons[1..] {
    marks = List.filled_by(stack.size, other => other).flat_map(other => {
      (upper, lower) = (min(at, other), max(at, other))
      is_source = stack[upper..lower].all(link => link.join != :nothing)
        and stack[upper..=lower].count(link => not link.own().is_empty()) == 1
      if is_source { stack[other].own() } else { [] }
    })

    expect balloon.tail_ends.size == marks.size
    expect balloon.is_thought == (not marks.is_empty() and not marks.has(:line))
  }
}

test "a trail passes behind borders, and takes its balloon to where it ends" {
  drawn = """
    +------------------------+
    | 1. The sky             |
    |                        |
    |     .-----------.      |
    |     | More rain |      |
    |     '-----------'      |
    |           o            |
    +------------------------+

    +------------------------+
    | 2. Hut    o            |
    |           o            |
    |          ANA           |
    +------------------------+
    """
  expect column_of(drawn) == """
    == Page 1 ==

    +----------------------------------+
    | [1.1] The sky                    |
    +----------------------------------+

    +----------------------------------+
    | [1.2] Hut                        |
    |                                  |
    | ANA (thought):                   |
    | .-----------.                    |
    | | More rain |                    |
    | '-----------'                    |
    +----------------------------------+
    """
}

test "a bubble that's drawn on a border breaks it" {
  drawn = """
    +--------+
    | .----. |
    | | Hm | |
    | '----' |
    |   o    |
    +---o----+
    |  ANA   |
    +--------+
    """
  expect sketch.read(drawn) fails Mistake { fault: :broken_line, .. }
}

test "a trail may start behind a border, if two bubbles show and it goes straight on" {
  (second, voice) = each(("  o", "ANA thinks"), ("   o", "caption"), ("", "caption"))
  drawn = """
    +--------+
    | .----. |
    | | Hm | |
    | '----' |
    +--------+
    |  o     |
    |{second.pad_end(8)}|
    | ANA    |
    +--------+
    """

  expect voices(sketch.read(drawn)[0]) == [voice]
}

test "a trail doesn't stray behind a border to the one beside it" {
  drawn = """
    +------+------+
    |.----.|.----.|
    || Hm ||| Oh ||
    |'----'|'----'|
    |     o|o     |
    |     o|o     |
    |    o | o    |
    | ANA  |  BO  |
    +------+------+
    """
  expect voices(sketch.read(drawn)[0]) == ["ANA thinks", "BO thinks"]
}

test "a trail may start just off a corner, whichever way it goes on" {
  expect reading_of(["  o", " o", "AL"]) == ["AL thinks", ""]
  expect reading_of(["  o", "  o", " AL"]) == ["AL thinks", ""]
  expect reading_of(["  o", "   o", "    AL"]) == ["AL thinks", ""]
  expect reading_of([" o", " o", " AL"], loose: 2) == ["caption", "o o AL"]
}

test "a trail that passes a caption's corner leaves it a caption" {
  expect reading_of(["     o", "      o", "  .---.ANA", "  | b |", "  '---'"])
    == ["ANA thinks", "caption", ""]
  expect reading_of(["     o.---.", "     o| b |", "     o'---'", "     o", "     o", "    ANA"])
    == ["ANA thinks", "caption", ""]
}

test "a trail that stops at a border is only the balloon's that it's drawn up to" {
  drawn = """
    +-------------+
    | .----.      |
    | | Hm |      |
    | '----'      |
    +-------------+
    |   o         |
    |   o         |
    | .----.      |
    | | Oh |-> AL |
    | '----'      |
    +-------------+
    """
  page = sketch.read(drawn)[0]
  expect voices(page) == ["caption", "AL says"] and page.balloons[1].has_nameless_tail
}

test "a trail in a gutter that runs around a panel doesn't make it that panel's host" {
  drawn = each(
    """
      +--.-----.----.-----.--+
      |  | Hm  |    | Oh  |  |
      |  '-----'    '-----'  |
      |   | o |      |   |   |
      |   | o |      |   |   |
      +---+   +------+   +---+
          +--------------+
          |              |
          +--------------+
      """,
    """
      +--.-----.--.-----.--+
      |  | Hm  |  | Oh  |  |
      |  '-----'  '-----'  |
      |   |o|        |o|   |
      |   |o|        |o|   |
      +---+ +--------+ +---+
          +------------+
          |            |
          +------------+
      """,
  )
  page = sketch.read(drawn)[0]
  expect page.panels.size == 4 and page.balloons[0].is_thought
}

test "a trail and a line may cross, with either on top" {
  crossing = each("--o-->", "----->")
  lines = ["         o", ".---.    o", "| b |--{crossing}CY", "'---'    o", "        ANA"]
  expect reading_of(lines.map(line => line[..])) == ["ANA thinks", "CY says", ""]
}

test "a line doesn't pass behind an o that's in no trail" {
  expect reading_of(["", ".---.", "| b |--o--> CY", "'---'"]) == ["caption", "o--> CY says", ""]
}

test "an arrowhead after the last bubble is a loose line, and doesn't make speech" {
  page = page_with(["     o", "     o", "     v", "    ANA"])
  expect voices(page) == ["ANA thinks"]
  expect page.warnings.map(warning => warning.message)
    == [`the line "v" isn't joined to any balloon, and is left out`]
}

test "another tail is no part of a word beside a bubble" {
  expect reading_of(["     |o|", "     |o|", "     ANA"]) == ["ANA says", ""]
  expect reading_of(["     o|o", "     o|o", "     ANA"]) == ["ANA says", ""]
}

type Sway = Int where -1 <= it <= 1
type Sways = List<Sway> where 1 <= it.size <= 5

// Draws a tail down from a balloon, and a name near its tip. `sways` has the step to each stroke
// after the first, and the first step is made twice.
fn with_tail(sways: [Sway], name: (Str, Int, Int), is_trail: Bool) -> List<Text> {
  var rows = List.filled(12, List.filled(30, u8(' '))), x = 14
  for y, line in [".-----.", "| Hm  |", "'-----'"] { rows[y][11..18].copy_from(line.bytes) }
  for at, sway in [sways[0]] + sways {
    x += sway
    rows[3 + at][x] = if is_trail { 'o' } else { `/|\`[sway + 1] }
  }

  (text, dx, dy) = name
  rows[3 + sways.size + dy][x + dx..x + dx + text.size].copy_from(text.bytes)
  rows.map(row => row.utf8_lossy())
}

// A line can't turn a right angle in one step, so there the tail goes straight first.
fn smoothed(sways: [Sway]) -> List<Sway> {
  var smooth = List<Sway>()
  for sway in sways {
    smooth.push(if smooth.last() == -sway { 0 } else { sway })
  }

  smooth
}

fn upside_down(lines: [Text]) -> List<Text> {
  lines.reversed().map(
    line => line.char_list()
      .map(character => match character {
        '/' => `\`
        '\\' => "/"
        '.' => "'"
        '\'' => "."
        else => "{character}"
      })
      .join("")
  )
}

// The name is put in every place around the tip, but never so that it touches it.
test "a winding trail is read as a line in its place would be" (sways: Sways, goes_up: Bool) {
  for name in ["ANA", "Tom", "Bo"] {
    for dy in 0..=3 {
      for dx in -6..=4 {
        if dy == 0 and -name.size <= dx <= 1 { continue }
        [line, trail] = [false, true].map(is_trail => {
          lines = with_tail(smoothed(sways), (name, dx, dy), is_trail)
          page_with(([""] + if goes_up { upside_down(lines) } else { lines }).map(each => each[..]))
        }) else panic("there are two")

        expect trail.balloons[1] == Balloon { ..line.balloons[1], is_thought: true }
        expect trail.panels == line.panels and trail.warnings == line.warnings
      }
    }
  }
}

type Column = Int where 0 <= it < 14
type Line = Int where 0 <= it < 4
type Blot = Int where 0 <= it < 12

// The scribble lies between two balloons. Half of its marks are bubbles.
test "a scribble of bubbles never loses a letter, and only bubbles make a thought" (
  blots: List<(Column, Line, Blot)>,
) {
  var rows = List.filled(4, List.filled(14, u8(' ')))
  for (x, y, blot) in blots { rows[y][x] = `oooooo|/\-vX`[blot] }
  lines = rows.map(row => row.utf8_lossy()) + ["   .-------.", "   | Again |", "   '-------'"]
  page = page_with(lines.map(line => line[..])) catch Mistake(_) { return }
  shown =
    page.panels.map(panel => panel.description) + page.balloons.flat_map(each => each.speakers)
  expect shown.any(text => text.has('X')) == rows.any(row => row.has('X'))
  if page.balloons[0].is_thought and page.balloons[1].tail_ends.is_empty() {
    expect rows[0].has('o') or rows[0].any(mark => mark is '-' | '/' | '\\')
    expect rows.count(row => row.has('o')) >= 2
  }
}
