// Damages sound pages, which must then be read as before, or else get an error or a warning.
import ./comic
import ./drawings { summaries }
import ./mistakes { Mistake }
import ./painter
import ./reader
import ./sketch

fn expect_nothing_lost(damaged: Str, panels: Int, balloons: Int) {
  pages = sketch.read(damaged) catch Mistake(mistake) {
    expect 0 <= mistake.at.y <= damaged.lines().size
    return
  }

  expect pages[0].balloons.size == balloons

  // A border that's broken next to a corner, and hangs from a balloon, is the very drawing of a
  // tail. The panels may then run together, but not without a warning.
  expect pages[0].panels.size == panels
    or not pages[0].warnings.is_empty()
    or pages[0].balloons.any(balloon => balloon.has_nameless_tail)
}

test "one slip of the keyboard never loses a panel or a balloon unseen" (
  seed: u64,
  position: u16,
  slip: Slip,
) {
  painting = painter.paint(seed)
  var bytes = painting.text().into_bytes()
  drawn = List.filled_by(bytes.size, at => at).filter(at => "+-|.'".bytes.has(bytes[at]))
  at = drawn[Int(position) % drawn.size]
  match slip {
    :erase => bytes[at] = ' '
    :overtype => bytes[at] = 'x'
    :insert => bytes.insert(at, ' ')
    :delete => _ = bytes.remove(at)
  }

  expect_nothing_lost(bytes.utf8_lossy(), painting.panels.size, painting.balloons.size)
}

// Few random slips do this, so here is one of each kind.
test "a border that hangs from a balloon gets a warning" {
  drawn = """
    +--------+---------+
    |{each("        ", "        x", "    Rain ").pad_end(18)}|
    |        |         |
    |      .----.      |
    |      | Hi |-> BO |
    +------'----'------+
    """
  expect sketch.read(drawn)[0].panels.size == 1
  expect_nothing_lost(drawn, 2, 1)
}

test "a gap in a tail never changes the column in silence" (
  seed: u64,
  first: u8,
  has_trails: Bool,
) {
  painting = painter.paint(seed, has_trails: has_trails)
  due = reader.warnings(painting)
  for at in Int(first) % 16..painting.strokes.size by 16 {
    (x, y) = painting.strokes[at]
    var lines = painting.text().lines().map(line => copy line.bytes)
    lines[y][x] = ' '
    cut = comic.recut(lines.map(line => line.utf8_lossy()).join("\n"), reader.width) catch _ {
      continue
    }

    expect cut.column == reader.column(painting) or summaries(cut).any(each => not due.has(each))
  }
}

type Slip = erase | overtype | insert | delete

type Fate = kept | erased | overtyped | too_early | too_late
type Fates = List<Fate> where 1 <= it.size <= 4

// Each cell of a short shared border has its own fate, and either + may be missing too.
test "two panels never run together in silence" (fates: Fates, ends: (Bool, Bool), is_stack: Bool) {
  // Otherwise nothing is left to show that there were two.
  has_first_end = ends.0 or (not ends.1 and fates.any(fate => fate != :kept))
  var lines: List<Text> = [top_or_bottom(has_first_end)]
  for fate in fates {
    lines.push(match fate {
      :kept => "| abc | def |"
      :erased => "| abc   def |"
      :overtyped => "| abc x def |"
      :too_early => "| abc|  def |"
      :too_late => "| abc  |def |"
    })
  }

  lines.push(top_or_bottom(ends.1))
  if is_stack { lines = transposed(lines) }
  expect_nothing_lost(lines.join("\n"), 2, 0)
}

fn top_or_bottom(has_corner: Bool) -> Str {
  if has_corner { "+-----+-----+" } else { "+-----------+" }
}

fn transposed(lines: [Text]) -> List<Text> {
  List.filled_by(lines[0].size, x => {
    lines
      .map(line => match line[x] {
        '|' => "-"
        '-' => "|"
        else => "{Char(line[x])}"
      })
      .join("")
  })
}

type Mark = Int where 0 <= it < 16

test "a scribble is recut or refused, and never crashes" (marks: List<(Mark, Mark, Mark)>) {
  var rows = List.filled(16, List.filled(16, u8(' ')))
  for edge in 0..16 {
    for side in [0, 7, 15] {
      rows[side][edge] = '-'
      rows[edge][side] = '|'
    }
  }

  for y in [0, 7, 15] {
    for x in [0, 7, 15] { rows[y][x] = '+' }
  }

  for at, line in [".--.", "|Hi|", "'--'"] { rows[2 + at][2..6].copy_from(line.bytes) }
  for (x, y, mark) in marks { rows[y][x] = `+-|/\.'()<>v^ A1`[mark] }
  cut = comic.recut(rows.map(row => row.utf8_lossy()).join("\n"), 20) catch _ { return }
  expect cut.column.contains("[1.1]")
}
