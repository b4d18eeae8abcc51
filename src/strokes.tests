import ./drawings { page_with, speakers_of }
import ./sketch

// Returns the questions that take the character in this column for a stroke.
fn strokes_to(line: Str, x: Int) -> Text {
  (grid, at) = (Grid([line]), Point { x, y: 0 })
  answers = [
    ("tail", can_be_stroke(grid, at)),
    ("start", not is_only_writing(grid, [at])),
    ("stray", can_be_stray(grid, at)),
    ("border", not may_stop_border(grid, at)),
  ]

  answers.filter(answer => answer.1).map(answer => answer.0).join(" ")
}

test strokes_to {
  "/", 0     => "tail start stray border"
  "a/b", 1   => ""
  "w/", 1    => "tail"
  "a / b", 2 => "tail"
  "a /", 2   => "tail start stray border"
  "a-b", 1   => "start stray"
  "v-v", 1   => "start stray"
  "a-", 1    => "tail start stray"
  "v", 0     => "tail start border"
  "av", 1    => "border"
  "v/", 0    => "tail border"
  "a v b", 2 => "tail border"
}

test "a v is a loose line if it stands alone, and a slash if it isn't among words" {
  (line, is_loose) = each(("v", true), ("| v", true), ("/ -", true), ("vv", false), ("v/", false))
  grid = Grid([line])
  expect is_line_art(grid, lettering.phrases(grid)[0]) == is_loose
}

test "an o beside a panel's number isn't loose, whether or not the number is marked yet" {
  var grid = Grid(["1. o  o"])
  if each(false, true) {
    lettering.mark(edit grid, lettering.phrases(grid)[0].words[0], :number)
  }

  frames = [Rect { left: 0, top: 0, right: 9, bottom: 9 }]
  expect lettering.phrases(grid).map(phrase => is_loose_bubble(grid, frames, phrase))
    == [false, true]
}

test "a digit of another script makes a word, but no name" {
  expect strokes_to("٣/", 1) == strokes_to("3/", 1) and strokes_to("٣/", 1) != strokes_to("!/", 1)
  expect has_letter_or_ascii_digit("3") and not has_letter_or_ascii_digit("٣")
}

test "a lone slash is a tail unless it touches a word, or has one a space away on each side" {
  expect speakers_of([each("  ANA /", "  ANA /  BO", "  ANA / ...", "  ANA /!")]).size == 1
  expect speakers_of(["  AL  / BO", "   ANA"]) == ["ANA"]
  expect speakers_of([each("   ANA/", "      /ANA", "  ANA / BO")]) == []
}

test "a lone stroke of another character is a tail, even where it touches a word" {
  expect speakers_of([each("   ANA\u{2571}", `    \ANA`)]) == ["ANA"]
}

test "another tail is no part of a word beside a slash" {
  expect speakers_of([" ANA / v", "       BO"]).sorted() == ["ANA", "BO"]
  expect speakers_of([`     /\BO`, "  ANA"]).sorted() == ["ANA", "BO"]
}

test "a line is a tail if any of its strokes is clear of the writing" {
  expect speakers_of(["    w/", "    /", " ANA"]) == ["ANA"]
  expect speakers_of(["     /", " ANA/"]) == ["ANA"]
  expect speakers_of(["     //fog", "    //", "  ANA"]) == ["ANA"]
}

test "a line that starts with any other stroke is a tail, even in writing" {
  expect speakers_of([each(`  AL \ BO`, "  AL | BO", `   AL\ BO`), "     ANA"]) == ["ANA"]
}

test "a border or a balloon is no part of a word beside a slash" {
  page = sketch.read(
    [
      "+----+-----------------+",
      "|    | .----.   .----. |",
      "|Dawn|/| Hi |  /(Oh  ) |",
      "|    | '----'   '----' |",
      "+----+-----------------+",
    ].join("\n")
  )[0]
  expect page.balloons.map(balloon => balloon.tail_ends.size) == [1, 1]
}

test "a slash at a balloon's side stays in the description" {
  page = page_with(["", "     .----.", "Bo w/| Oh |/ANA", "     '----'"])
  expect page.balloons[1].tail_ends == [] and page.warnings == []
  expect page.panels[0].description == "Bo w/ /ANA"
}

test "a v that touches a slash is a letter" {
  description = each("Ana v/ Bo", "v/v", "Ana v/", "/v Bo")
  page = page_with(["   {description}"])
  expect page.balloons[0].tail_ends == [] and page.warnings == []
  expect page.panels[0].description == description
}

test "a word beside a slash counts, even if it begins with a v" {
  expect speakers_of([" Ana / v.o."]) == []
}

test "a v is still an arrowhead if only other tails join it to a letter" {
  expect speakers_of(["     ||", "     vv", "    ANA"]) == ["ANA"]
  expect speakers_of(["    ||", `    v\BO`, "   AL"]).sorted() == ["AL", "BO"]
}

test "a tail bends past the v in a word, as it does past any other letter" {
  expect speakers_of([`     \`, `      \--> ANA`, each("      (v.o.)", "      (o.s.)")]) == ["ANA"]
  expect speakers_of(["      /smoke", each("   t.v|", "   t.x|"), "      |", "     ANA"]) == ["ANA"]
  expect speakers_of(["     |", "    /vapor", "   /", "ANA"]) == ["ANA"]
}

test "a slash stays in writing when a tail points at the v beside it" {
  page = page_with(["        |", "        |", "  Ana / v.o.", "  .----.", "  | So |", "  '----'"])
  expect page.balloons.map(balloon => balloon.speakers) == [["Ana / v.o"], []]
}

test "a v in a number after a name is part of that name" {
  page = page_with(["        |", "INT. 24/v/o at dusk"])
  expect page.balloons[0].speakers == ["INT. 24/v/o"]
  expect page.panels[0].description == "INT. 24/v/o at dusk"
}

test "a word of nothing but v's isn't a loose line" {
  page = page_with([each("     vv", "                vv")])
  expect page.balloons[0].tail_ends == [] and page.warnings == []
  expect page.panels[0].description == "vv"
}
