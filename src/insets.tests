import ./layouts { letters }

fn rect(left: Int, top: Int, right: Int, bottom: Int) -> Rect { Rect { left, top, right, bottom } }

fn order_of(frames: [Rect], numbers: [Int] = []) -> Text {
  ranks = List.filled_by(frames.size, panel => numbers.get(panel).map(whole => Number { whole }))
  letters(reading_order(frames, hosts_of(frames), ranks))
}

test "insets follow their host, before the panel beside it" {
  frames = [rect(11, 6, 15, 9), rect(2, 6, 8, 9), rect(22, 0, 30, 10), rect(0, 0, 20, 10)]
  expect hosts_of(frames) == [3, 3, none, none]
  expect order_of(frames) == "dbac"
}

test "numbers reorder siblings, and insets move with their host whatever their own numbers" {
  frames = [rect(11, 6, 15, 9), rect(2, 6, 8, 9), rect(22, 0, 30, 10), rect(0, 0, 20, 10)]
  expect order_of(frames, [1, 2, 3, 4]) == "cdab"
  expect order_of(frames, [9, 8, 2, 1]) == "dbac"
}

test "an inset may have an inset" {
  frames = [rect(2, 2, 4, 4), rect(12, 1, 18, 5), rect(1, 1, 10, 9), rect(0, 0, 20, 10)]
  expect hosts_of(frames) == [2, 3, 3, none]
  expect order_of(frames) == "dcab"
}

test "an inset may break out of its host by up to half" {
  host = rect(0, 0, 20, 10)
  expect hosts_of([rect(15, 2, 25, 6), host]) == [1, none]
  expect hosts_of([rect(16, 2, 26, 6), host]) == [none, none]
}

test "an inset that breaks out at a corner is measured by its area" {
  host = rect(0, 0, 20, 10)
  expect hosts_of([rect(12, 3, 22, 13), host]) == [1, none]
  expect hosts_of([rect(13, 3, 23, 13), host]) == [none, none]
}

test "panels of one size that overlap are both ordinary panels" {
  expect hosts_of([rect(2, 1, 22, 11), rect(0, 0, 20, 10)]) == [none, none]
}
