import ./mistakes
import ./sketch

// Gives each shot as its description and then its balloons.
fn shots_in(lines: [Str], by_numbers: Bool = false) -> List<Text> {
  page = sketch.read(lines.join("\n"), by_numbers)[0]
  Sequence(page, 1).shots.map(shot => {
    texts = shot.balloons.map(balloon => page.balloons[balloon].text)
    "{page.panels[shot.panel].description}: {texts.join(" ")}"
  })
}

test "a balloon goes where its tail ends, though all of it lies elsewhere" {
  expect shots_in([
    "+-----------+ +---------+",
    "| a .----.  | | b       |",
    "|   | Hi |------> ANA   |",
    "|   '----'  | |         |",
    "+-----------+ +---------+",
  ]) == ["a: ", "b: Hi"]
}

test "a tail may lead into an inset, or out of one" {
  expect shots_in([
    "+-----------------------------+",
    "| a          +--------------+ |",
    "|  .----.    | b            | |",
    "|  | In |------> ANA        | |",
    "|  '----'    |    .-----.   | |",
    "|      BO <-------| Out |   | |",
    "|            |    '-----'   | |",
    "|            +--------------+ |",
    "+-----------------------------+",
  ]) == ["a: Out", "b: In"]
}

test "a caption goes where its middle is, and a tail in a gutter to the nearest panel" {
  expect shots_in([
    "+--------+      +----------+",
    "| a    .-------------.     |",
    "|      | Much later. |     |",
    "|      '-------------'  b  |",
    "|        |      |  .----.  |",
    "|        |<--------| Hi |  |",
    "|        |      |  '----'  |",
    "+--------+      +----------+",
  ]) == ["a: Hi", "b: Much later."]
}

test "balloons are read from the top, and then from the left" {
  expect shots_in([
    "+--------------+",
    "| .---.  .---. |",
    "| | 1 |  | 2 | |",
    "| '---'  '---' |",
    "| .---.        |",
    "| | 3 |        |",
    "| '---'        |",
    "+--------------+",
  ]) == [": 1 2 3"]
}

test "numbers reorder a panel's balloons, but never move one to another panel" {
  expect shots_in(
    [
      "+-------------------------------+ +----------+",
      "| .------.  .------.  .-------. | | .------. |",
      "| | 9. a |  | b    |  | 2a. c | | | | 1. d | |",
      "| '------'  '------'  '-------' | | '------' |",
      "+-------------------------------+ +----------+",
    ],
    by_numbers: true,
  ) == [": c b a", ": d"]
}

test "a balloon needs a page with a panel" {
  expect shots_in([".--.", "|Hi|", "'--'"]) fails mistakes.Mistake { fault: :no_panel, .. }
}
