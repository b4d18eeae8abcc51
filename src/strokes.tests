// Returns the questions that take the character in this column for a stroke.
fn strokes_to(line: Str, x: Int) -> Text {
  (grid, at) = (Grid([line]), Point { x, y: 0 })
  answers = [
    ("tail", can_be_stroke(grid, at)),
    ("start", not is_only_writing(grid, [at])),
    ("stray", can_be_stray(grid, at)),
    ("border", not may_stop_border(grid, at)),
  ]

  answers.filter(answer => answer.1).map(answer => answer.0).join(" ")
}

test strokes_to {
  "/", 0     => "tail start stray border"
  "a/b", 1   => ""
  "w/", 1    => "tail"
  "a / b", 2 => "tail"
  "a /", 2   => "tail start stray border"
  "a-b", 1   => "start stray"
  "v-v", 1   => "start stray"
  "a-", 1    => "tail start stray"
  "v", 0     => "tail start border"
  "av", 1    => "border"
  "v/", 0    => "tail border"
  "a v b", 2 => "tail border"
}

test "a v is a loose line if it stands alone, and a slash if it isn't among words" {
  (line, is_loose) = each(("v", true), ("| v", true), ("/ -", true), ("vv", false), ("v/", false))
  grid = Grid([line])
  expect is_line_art(grid, lettering.phrases(grid)[0]) == is_loose
}

test "a digit of another script makes a word, but no name" {
  expect strokes_to("٣/", 1) == strokes_to("3/", 1) and strokes_to("٣/", 1) != strokes_to("!/", 1)
  expect has_letter_or_ascii_digit("3") and not has_letter_or_ascii_digit("٣")
}
