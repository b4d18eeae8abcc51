import ./mistakes { Mistake }
import ./painter

// Reads the column back, as the speakers and the dialogue that follow each panel's label.
fn script(column: Str) -> List<List<Text>> {
  var panels = List<List<Text>>()
  for word in column.words() {
    if word.starts_with("[") { panels.push([]) }
    if word.starts_with("B") or word.starts_with("N") { panels[panels.size - 1].push(word) }
  }

  panels
}

test "a random page is read as it was painted" (seed: u64) {
  painting = painter.paint(seed)
  cut = recut(painting.text(), 36)
  expected = List.filled_by(painting.panels.size, panel => {
    List
      .filled_by(painting.homes.size, balloon => balloon)
      .filter(balloon => painting.homes[balloon] == panel)
      .map(balloon => "N{balloon.zero_pad(2)}: B{balloon.zero_pad(2)}")
  })

  expect script(cut.column).map(words => words.chunks(2).map(pair => pair.join(" ")).sorted())
    == expected

  // The panels were numbered in order, so any other order would have a warning of another kind.
  expect cut.warnings.filter(warning => not warning.message.contains("could also be read")) == []
}

test "a random page has a warning for just the panels that could be read sooner" (seed: u64) {
  painting = painter.paint(seed)
  warned = recut(painting.text(), 36).warnings
    .filter(warning => warning.message.starts_with("panel"))
    .map(warning => "{warning.message.cut_text(" could also").0}")
  expect warned.sorted() == painting.overtakers().map(panel => "panel 1.{panel + 1}").sorted()
}

test "one slip of the keyboard never loses a panel or a balloon unseen" (
  seed: u64,
  position: u16,
  slip: Slip,
) {
  painting = painter.paint(seed)
  var bytes = painting.text().into_bytes()
  drawn = List.filled_by(bytes.size, at => at).filter(at => "+-|.'".bytes.has(bytes[at]))
  at = drawn[Int(position) % drawn.size]
  match slip {
    :erase => bytes[at] = ' '
    :overtype => bytes[at] = 'x'
    :insert => bytes.insert(at, ' ')
    :delete => _ = bytes.remove(at)
  }

  pages = sketch.read(bytes.utf8_lossy()) catch Mistake(_) { return }
  expect pages[0].balloons.size == painting.homes.size
  if pages[0].panels.size == painting.panels.size { return }

  // A border that's broken next to a corner, and hangs from a balloon, is the very drawing of a
  // tail. That has to show, as a warning or as the stray letter being a speaker.
  expect pages[0].balloons.any(balloon => {
    balloon.has_nameless_tail or balloon.speakers.any(name => name.contains("x"))
  })
}

type Slip = erase | overtype | insert | delete

type Mark = Int where 0 <= it < 16

test "a scribble is recut or refused, and never crashes" (marks: List<(Mark, Mark, Mark)>) {
  var rows = List.filled(16, List.filled(16, u8(' ')))
  for edge in 0..16 {
    for side in [0, 7, 15] {
      rows[side][edge] = '-'
      rows[edge][side] = '|'
    }
  }

  for y in [0, 7, 15] {
    for x in [0, 7, 15] { rows[y][x] = '+' }
  }

  for at, line in [".--.", "|Hi|", "'--'"] { rows[2 + at][2..6].copy_from(line.bytes) }
  for (x, y, mark) in marks { rows[y][x] = `+-|/\.'()<>v^ A1`[mark] }
  cut = recut(rows.map(row => row.utf8_lossy()).join("\n"), 20) catch _ { return }
  expect cut.column.contains("[1.1]")
}

// Returns the column of a sketch that has no warnings.
fn column_of(drawn: Str) -> Text {
  cut = recut(drawn, 36)
  expect cut.warnings == []
  cut.column.trim_end()
}

test "a slash in a description doesn't draw a balloon into that panel" {
  drawn = """
    +------------------------+ +------------------------+
    | 1. The hall            | | 2. Bo w/ knife         |
    |                        | | .----------------.     |
    |          ANA <-------------| Put that down! |     |
    |                        | | '----------------'     |
    +------------------------+ +------------------------+
    """
  expect column_of(drawn) == """
    == Page 1 ==

    +----------------------------------+
    | [1.1] The hall                   |
    |                                  |
    | ANA:                             |
    | .----------------.               |
    | | Put that down! |               |
    | '----------------'               |
    +----------------------------------+

    +----------------------------------+
    | [1.2] Bo w/ knife                |
    +----------------------------------+
    """
}

test "a slash beside punctuation doesn't turn a caption into speech" {
  drawn = """
    +--------------------------+
    | 1. INT./EXT. CAR, night  |
    | .-------------.          |
    | | Years later |          |
    | '-------------'          |
    +--------------------------+
    """
  expect column_of(drawn) == """
    == Page 1 ==

    +----------------------------------+
    | [1.1] INT./EXT. CAR, night       |
    |                                  |
    | .-------------.                  |
    | | Years later |                  |
    | '-------------'                  |
    +----------------------------------+
    """
}

test "a slash under a caption doesn't turn it into speech" {
  drawn = """
    +--------------------------+
    | .-------------.          |
    | | Years later |          |
    | '-------------'          |
    | 1. Ana w/ baby           |
    +--------------------------+
    """
  expect column_of(drawn) == """
    == Page 1 ==

    +----------------------------------+
    | [1.1] Ana w/ baby                |
    |                                  |
    | .-------------.                  |
    | | Years later |                  |
    | '-------------'                  |
    +----------------------------------+
    """
}

test "a slash between two words doesn't add a speaker" {
  drawn = """
    +--------------------------+
    | 1. Day / night montage   |
    | .----------------.       |
    | | Still waiting. |       |
    | '----------------'       |
    |     |                    |
    |    ANA                   |
    +--------------------------+
    """
  expect column_of(drawn) == """
    == Page 1 ==

    +----------------------------------+
    | [1.1] Day / night montage        |
    |                                  |
    | ANA:                             |
    | .----------------.               |
    | | Still waiting. |               |
    | '----------------'               |
    +----------------------------------+
    """
}

test "a lone slash is a tail if its name is below it, or on one side only" {
  drawn = """
    +--------------------------------+
    | 1. Two friends                 |
    |   .------.     .------.        |
    |   | Hi.  |     | Oh.  |        |
    |   '------'     '------'        |
    |     /        BO /              |
    |   ANA                          |
    +--------------------------------+
    """
  expect column_of(drawn) == """
    == Page 1 ==

    +----------------------------------+
    | [1.1] Two friends                |
    |                                  |
    | ANA:                             |
    | .-----.                          |
    | | Hi. |                          |
    | '-----'                          |
    |                                  |
    | BO:                              |
    | .-----.                          |
    | | Oh. |                          |
    | '-----'                          |
    +----------------------------------+
    """
}

test "a longer tail may brush a word" {
  drawn = """
    +--------------------------+
    |      .---------.         |
    |      | Run!    |         |
    |      '---------'         |
    |          /smoke          |
    |         /                |
    |       ANA                |
    +--------------------------+
    """
  expect column_of(drawn) == """
    == Page 1 ==

    +----------------------------------+
    | [1.1] smoke                      |
    |                                  |
    | ANA:                             |
    | .------.                         |
    | | Run! |                         |
    | '------'                         |
    +----------------------------------+
    """
}

test "a slash or a hyphen between two balloons doesn't cut its panel in two" {
  description = each("Bo w/ knife", "Late-show w/ Bo")
  drawn = """
    +--------+ +--------+
    | 1.     | | 2.     |
    +--------+ +--------+
    +-----.---.---------+
    |     | a |         |
    |     '---'         |
    | 3. {description.pad_end(15)}|
    |     .---.         |
    |     | b |         |
    +-----'---'---------+
    """
  expect column_of(drawn).contains("| [1.3] {description} ")
}
