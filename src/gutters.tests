import ./layouts { AnyFrame, frames_of, letters }

fn order_of(map: Str) -> Text {
  frames = frames_of(map)
  letters(reading_order(frames, List.filled_by(frames.size, panel => panel)))
}

test "a grid is read in rows" {
  expect order_of("ab/cd") == "abcd"
  expect order_of("dc/ba") == "dcba"
  expect order_of("abb/ccd/eee") == "abcde"
}

test "a stack beside a tall panel is finished before moving on" {
  expect order_of("ab/ac") == "abc"
  expect order_of("ac/bc") == "abc"
}

test "a grid beside a tall panel is still read in rows" {
  expect order_of("abe/cde/fff") == "abcdef"
  expect order_of("abc/ade") == "abcde"
}

test "columns whose gutters don't line up are read one at a time" {
  expect order_of("ac/ad/bd") == "abcd"
}

test "a pinwheel starts with its highest panel, and then follows the gutters" {
  expect order_of("aad/bcd/bee") == "abcde"
}

test "any frames are each read once" (drawn: List<AnyFrame>) {
  panels = List.filled_by(drawn.size, panel => panel)
  expect reading_order(drawn.map(frame => frame.rect()), panels).sorted() == panels
}

// Four panels in a square, with these distances between their borders.
fn square(column_gap: Int, row_gap: Int) -> List<Rect> {
  List.filled_by(4, panel => {
    left = panel % 2 * (10 + column_gap)
    top = panel / 2 * (5 + row_gap)
    Rect { left, top, right: left + 10, bottom: top + 5 }
  })
}

test "even gutters make rows" {
  (column_gap, row_gap) = each((0, 0), (2, 1), (3, 1), (5, 2), (2, 9))
  expect forks(square(column_gap, row_gap), [0, 1, 2, 3]) == []
}

test "a wider gutter down the page makes a fork" {
  (column_gap, row_gap) = each((2, 0), (4, 1), (6, 2))
  expect forks(square(column_gap, row_gap), [0, 1, 2, 3]) == [Fork { across: 1, down: 2 }]
}

test "a wide gutter in a single row is no fork" { expect forks(square(9, 1), [0, 1]) == [] }

test "a fork is found in a grid beside a tall panel" {
  frames = square(6, 1) + [Rect { left: 30, top: 0, right: 40, bottom: 11 }]
  expect forks(frames, [0, 1, 2, 3, 4]) == [Fork { across: 1, down: 2 }]
}
