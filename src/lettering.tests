fn texts(grid: Grid) -> List<Text> { phrases(grid).map(phrase => phrase.text()) }

test "two spaces end a phrase" {
  expect texts(Grid([" A wet roof.  DR. OH", "", "屋上 夜"]))
    == ["A wet roof.", "DR. OH", "屋上 夜"]
}

test "a number or a name isn't read again" {
  var grid = Grid(["1. Dawn"])
  mark(edit grid, phrases(grid)[0].words[0], each(Role.number, Role.name))
  expect texts(grid) == ["Dawn"]
}
