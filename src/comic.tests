// Recuts random pages whose reading is known.
import ./drawings { summaries }
import ./painter
import ./reader

fn expect_as_painted(painting: painter.Painting, text: Str) {
  cut = recut(text, reader.width, painting.by_numbers)
  expect cut.column == reader.column(painting)
  expect summaries(cut) == reader.warnings(painting)
}

test "a random page is read as it was painted, with just the warnings that are due" (seed: u64) {
  painting = painter.paint(seed)
  expect_as_painted(painting, painting.text())
}

// A long run found this page, which used to be refused.
test "a page is read as it was painted, where a balloon hides a side beyond an inset" {
  painting = painter.paint(39652892634)
  expect_as_painted(painting, painting.text())
}

test "a random page is read by its numbers, with just the warnings that are due" (seed: u64) {
  painting = painter.paint(seed, by_numbers: true)
  expect_as_painted(painting, painting.text())
}

test "a random page with trails for some of its lines has those as thoughts, and no other change" (
  seed: u64,
  by_numbers: Bool,
) {
  painting = painter.paint(seed, by_numbers, has_trails: true)
  expect_as_painted(painting, painting.text())
}

test "a random page reads the same in box-drawing characters and with CR LF" (seed: u64) {
  painting = painter.paint(seed)
  var text = painting.text()
  for (plain, drawn) in [
    (".-----.", "╭─────╮"),
    ("'-----'", "╰─────╯"),
    ("|", "│"),
    ("--", "──"),
    ("+─", "┼─"),
    ("\n", "\r\n"),
  ] {
    text = text.replace(plain, drawn)
  }

  expect_as_painted(painting, text)
}

test "a random page reads the same with spaces at the ends of its lines" (seed: u64, spaces: u8) {
  painting = painter.paint(seed)
  expect_as_painted(painting, painting.text().replace("\n", " ".repeat(Int(spaces)) + "\n"))
}
