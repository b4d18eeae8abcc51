import ./layouts { frames_of, letters }

// Reads the panels in alphabetical order, and lists each doubt as its two letters.
fn doubts_in(map: Str) -> List<Text> {
  find(frames_of(map)).map(doubt => letters([doubt.earlier, doubt.later]))
}

test "rows are clear, and so is a stack to the right of a tall panel" {
  expect doubts_in(each("", "a", "ab/cd", "abb/ccd", "ab/ac", ".a/b.")) == []
}

test "a stack to the left of a tall panel could be left early" {
  expect doubts_in("ac/bc") == ["bc"]
  expect doubts_in("ad/bd/cd") == ["bd"]
}

test "staggered columns, a rising staircase and a pinwheel are in doubt" {
  expect doubts_in("ac/ad/bd") == ["bc", "bd"]
  expect doubts_in(".b/ab/a.") == ["ab"]
  expect doubts_in("aad/bcd/bee") == ["bd"]
}

test "overlapping boxes are in doubt, even if they're the same" {
  box = Rect { left: 0, top: 0, right: 10, bottom: 10 }
  other = each(box, Rect { left: 8, top: 8, right: 20, bottom: 20 })
  expect find([box, other]) == [Doubt { earlier: 0, later: 1 }]
}
