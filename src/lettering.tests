fn texts(grid: Grid) -> List<Text> { phrases(grid).map(phrase => phrase.text()) }

test "two spaces end a phrase" {
  expect texts(Grid([" A wet roof.  DR. OH", "", "屋上 夜"]))
    == ["A wet roof.", "DR. OH", "屋上 夜"]
}

test "a label isn't read again" {
  var grid = Grid(["1. Dawn"])
  mark_label(edit grid, phrases(grid)[0].words[0])
  expect texts(grid) == ["Dawn"]
}
