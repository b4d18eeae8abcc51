import ./geometry { east, north, west }

fn at(x: Int) -> Point { Point { x, y: 0 } }

test "columns are counted as they look on screen" {
  line = each("abcdefgh|", "ab\t|", "日本語だ|", "cafe\u{301} 🙂 |")
  expect Grid([line]).ink(at(8)).runs(north)
}

test "text is read back by its columns" {
  grid = Grid(["|日本 e\u{301}|"])
  expect grid.text(at(1), 4) == "日本"
  expect grid.text(at(6), 2) == "e\u{301}|"
}

test "box-drawing characters mean the same as ASCII" {
  grid = Grid(["┌─╭"])
  expect grid.ink(at(0)) == :corner and grid.ink(at(2)) == :top_round
  expect grid.ink(at(1)).runs(each(east, west))
}

test "there's blank paper around the sketch" {
  expect Grid(["x"]).ink(each(at(-1), at(1), Point { x: 0, y: 1 })) == :blank
}

test "control characters can't reach the terminal" {
  expect Grid(["a\u{1b}b"]).text(at(0), 3) == "a\u{fffd}b"
}

test "no character shifts what follows it from where a terminal shows it" {
  for code in u32(0xa0)..0x3100 {
    character = Char.of(code) else continue
    if character is '\u{2028}' | '\u{2029}' { continue }  // These are control characters.
    before = "a{character}b"
    expect Grid(["{before}|"]).ink(at(unicode.display_width(before))).runs(north)
  }
}
