import ./layouts { frames_of, letters }

// Reads the panels in alphabetical order, and lists each doubt as its two letters.
fn doubts_in(map: Str) -> List<Text> {
  find(frames_of(map).map(rect => Placed { rect }))
    .map(doubt => letters([doubt.earlier, doubt.later]))
}

test "rows are clear, and so is a stack to the right of a tall panel" {
  expect doubts_in(each("", "a", "ab/cd", "abb/ccd", "ab/ac", ".a/b.")) == []
}

test "a stack to the left of a tall panel could be left early" {
  expect doubts_in("ac/bc") == ["bc"]
  expect doubts_in("ad/bd/cd") == ["bd"]
}

test "staggered columns, a rising staircase and a pinwheel are in doubt" {
  expect doubts_in("ac/ad/bd") == ["bc", "bd"]
  expect doubts_in(".b/ab/a.") == ["ab"]
  expect doubts_in("aad/bcd/bee") == ["bd"]
}

test "overlapping boxes are in doubt, even if they're the same" {
  box = Rect { left: 0, top: 0, right: 10, bottom: 10 }
  other = each(box, Rect { left: 8, top: 8, right: 20, bottom: 20 })
  expect find([box, other].map(rect => Placed { rect })) == [Doubt { earlier: 0, later: 1 }]
}

// As `doubts_in`, with a number for each panel. 0 stands for none.
fn numbered_doubts_in(map: Str, numbers: [Int]) -> List<Text> {
  frames = frames_of(map)
  find(List.filled_by(frames.size, at => {
    Placed {
      rect: frames[at],
      rank: if numbers[at] == 0 { none } else { Number { whole: numbers[at] } },
    }
  })).map(doubt => letters([doubt.earlier, doubt.later]))
}

test "only a lower number on the box that's read first settles a doubt" {
  expect numbered_doubts_in("ac/bc", [0, 1, 2]) == []
  expect numbered_doubts_in("ac/bc", each([1, 2, 2], [1, 3, 2], [1, 0, 3], [1, 2, 0])) == ["bc"]
}

test "a box that's settled with one neighbor may be in doubt with another" {
  expect numbered_doubts_in("ad/bd/cd", [1, 2, 0, 3]) == ["cd"]
}
