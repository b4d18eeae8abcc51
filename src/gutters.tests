import ./layouts { AnyFrame, frames_of, letters }

fn order_of(map: Str) -> Text {
  frames = frames_of(map)
  letters(reading_order(frames, List.filled_by(frames.size, panel => panel)))
}

test "a grid is read in rows" {
  expect order_of("ab/cd") == "abcd"
  expect order_of("dc/ba") == "dcba"
  expect order_of("abb/ccd/eee") == "abcde"
}

test "a stack beside a tall panel is finished before moving on" {
  expect order_of("ab/ac") == "abc"
  expect order_of("ac/bc") == "abc"
}

test "a grid beside a tall panel is still read in rows" {
  expect order_of("abe/cde/fff") == "abcdef"
  expect order_of("abc/ade") == "abcde"
}

test "columns whose gutters don't line up are read one at a time" {
  expect order_of("ac/ad/bd") == "abcd"
}

test "a pinwheel starts with its highest panel, and then follows the gutters" {
  expect order_of("aad/bcd/bee") == "abcde"
}

test "any frames are each read once" (drawn: List<AnyFrame>) {
  panels = List.filled_by(drawn.size, panel => panel)
  expect reading_order(drawn.map(frame => frame.rect()), panels).sorted() == panels
}
