import ./page { Page }
import ./sketch

// Reads a panel that has a balloon at the top, and these lines under it.
fn page_with(lines: [Str]) -> Page {
  rule = "+" + "-".repeat(30) + "+"
  inside = ["1.", "   .-------.", "   | Hello |", "   '-------'"] + lines
  sketch.read(([rule] + inside.map(line => "|{line.pad_end(30)}|") + [rule]).join("\n"))[0]
}

fn speakers_of(lines: [Str]) -> List<Text> { page_with(lines).balloons[0].speakers }

test "a tail points at a name, with or without a gap" {
  expect speakers_of(["     |", "    ANA"]) == ["ANA"]
  expect speakers_of(["     v", "", "    ANA"]) == ["ANA"]
  expect speakers_of([`     \`, "      ANA"]) == ["ANA"]
  expect speakers_of(["     |", "BO   +--> Old man"]) == ["Old man"]
  expect speakers_of(["     |", "  DR. OH   BO"]) == ["DR. OH"]
}

test "a name in a sentence is its words in capitals, and the sentence is kept" {
  page = page_with(["        |", "Enter GUARD 2, running."])
  expect page.balloons[0].speakers == ["GUARD 2"]
  expect page.panels[0].description == "Enter GUARD 2, running."
}

test "a speaker's label isn't description, but a silent character's is" {
  expect page_with(["     |", "    ANA   BO"]).panels[0].description == "BO"
}

test "two tails make two speakers, unless they point at one" {
  expect speakers_of([`    /     \`, "ANA         BO"]).sorted() == ["ANA", "BO"]
  expect speakers_of([`     \/`, "    ANA"]) == ["ANA"]
}

test "a tail that points at nothing has no speaker" {
  balloon = page_with(["     |", "", "", "    ANA"]).balloons[0]
  expect balloon.speakers == [] and balloon.tail_ends.size == 1
}

test "a tail doesn't point through a border" {
  expect speakers_of(["     |", "  +-----+", "  | ANA |", "  +-----+"]) == []
}

test "balloons that are joined share a speaker" {
  page = page_with(["     |", "   .---.  .---.", "   | b |--| c |--> ANA", "   '---'  '---'"])
  expect page.balloons.map(balloon => balloon.speakers) == [["ANA"], ["ANA"], ["ANA"]]
  expect page.balloons.all(balloon => balloon.tail_ends == page.balloons[2].tail_ends)
}

test "joined captions stay captions" {
  page = page_with(["     |", "   .---.", "   | b |", "   '---'"])
  expect page.balloons.map(balloon => balloon.tail_ends.size) == [0, 0]
}

test "a tail that has come off its balloon is reported" {
  page = page_with(["", `     \`, "     ANA"])
  expect page.warnings.map(warning => warning.message)
    == [`the line "\" isn't joined to any balloon, and is left out`]
}
