import ./comic
import ./drawings { in_panel, loose_bubble, page_with, read_out }
import ./sketch

test "a tail that has come off its balloon is reported" {
  page = page_with(["", `     \`, "     ANA"])
  expect page.warnings.map(warning => warning.message)
    == [`the line "\" isn't joined to any balloon, and is left out`]
}

test "a tail that has come loose is reported, even if it's on its name's line" {
  (line, stray) =
    each(("| Oh | --> ANA", "-->"), ("| Oh |--- ---> ANA", "--->"), ("| Oh | -ANA", "-"))
  expect page_with(["", ".----.", line, "'----'"]).warnings.map(warning => warning.message)
    == ["the line \"{stray}\" isn't joined to any balloon, and is taken for writing"]
}

test "a dash or a bracket in a description isn't a loose tail" {
  description = each(
    "- rain",
    "Wait--",
    "Roof - night --",
    "<sigh>",
    "<<Oui>>",
    "Bo ^_^",
    "Zoom -> door",
    "van of Liv",
  )
  page = page_with(["", description])
  expect page.warnings == [] and page.panels[0].description == description
}

test "an arrowhead that has come off its tail isn't a name" {
  page = page_with(["     |", "", "     v", "    ANA"])
  expect page.balloons[0].speakers == [] and page.warnings.size == 1
}

test "a bubble after a gap is no speaker, and gets a warning" {
  drawn = """
    +--------------+
    | .-----.      |
    | | Hm. |      |
    | '-----'      |
    |    o         |
    |    o         |
    |              |
    |    o         |
    |   ANA        |
    +--------------+
    ==
    +--------------+
    | .-----.      |
    | | Hm. |      |
    | '-----'      |
    |              |
    |    o         |
    |    o         |
    |   ANA        |
    +--------------+
    """
  nameless = `2,1: balloon "Hm." has a tail that points at no name`
  expect read_out(drawn, [
    nameless,
    "5,7: {loose_bubble}",
    "5,16: {loose_bubble}",
    "5,17: {loose_bubble}",
  ]) == ["[1.1] o ANA / ? (thought): / Hm.", "[2.1] o o ANA / Hm."]
}

test "a dash that has come loose is reported across a gutter" {
  drawn = """
    +----------+   +-------+
    | .-----.  |   |       |
    | | Hi! |- |   |-ANA   |
    | '-----'  |   |       |
    +----------+   +-------+
    """
  due = `the line "-" isn't joined to any balloon, and is taken for writing`
  expect comic.recut(drawn, 36).warnings.any(warning => warning.message == due)
}

type Scrap = space | bubble | capital | word | number | dash
type Scraps = List<Scrap> where it.size <= 6

table text_of(scrap: Scrap) -> Str {
  :space   => " "
  :bubble  => "o"
  :capital => "O"
  :word    => "é"
  :number  => "1."
  :dash    => "_"
}

// A tail points at an o, which has scraps of writing on each side. The first may number the panel.
test "an o with no writing within a space gets a warning, and any other can be a speaker" (
  before: Scraps,
  after: Scraps,
) {
  [left, right] = [before, after].map(scraps => scraps.map(scrap => text_of(scrap)).join(""))
    else panic("there are two")
  line = "{left.pad_start(14)}o{right}"
  inside: List<Text> = [
    line,
    "|".pad_start(15),
    ".-----.".pad_start(18),
    "| Hi! |".pad_start(18),
    "'-----'".pad_start(18),
  ]
  page = sketch.read(in_panel(inside, 30))[0]

  cells = "  {line}  ".char_list()
  loose = List
    .filled_by(line.char_count(), x => x)
    .filter(x => { cells[x..x + 5] == [' ', ' ', 'o', ' ', ' '] })
  expect page.warnings
    == loose.map(x => Warning { at: Point { x: x + 1, y: 1 }, message: loose_bubble })
  expect page.balloons[0].speakers.is_empty() == loose.has(14)
  expect page.panels[0].description.count("o") >= loose.size
}
