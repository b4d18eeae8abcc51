// Helpers for tests that draw a sketch and read it back.
import unicode
import ./comic { Recut }
import ./page { Page }
import ./review_balloons
import ./review_panels
import ./sequence { Sequence }
import ./sketch

// A panel's top or bottom. Each `width` here is the room between its sides.
pub fn rule(width: Int) -> Text { "+{"-".repeat(width)}+" }

pub fn row(line: Str, width: Int) -> Text { "|{unicode.pad_end(line, width)}|" }

// Among the lines for `in_panel`, this stands for a border that cuts the panel in two.
pub const divider = "(divider)"

pub fn in_panel(lines: [Text], width: Int) -> Text {
  inside = lines.map(line => if line == divider { rule(width) } else { row(line, width) })
  "{rule(width)}\n{inside.join("\n")}\n{rule(width)}"
}

pub fn indented(columns: Int, lines: [Str]) -> List<Text> {
  lines.map(line => " ".repeat(columns) + line)
}

// Reads a panel that has a balloon at the top, and these lines under it.
pub fn page_with(lines: [Str]) -> Page {
  inside = ["1.", "   .-------.", "   | Hello |", "   '-------'"] + lines
  sketch.read(in_panel(inside.map(line => "{line}"), 30))[0]
}

pub fn speakers_of(lines: [Str]) -> List<Text> { page_with(lines).balloons[0].speakers }

// Gives each warning with its column and its line, both from 0.
pub fn warnings_of(cut: Recut) -> List<Text> {
  cut.warnings.map(each => "{each.at.x},{each.at.y}: {each.message}")
}

// The same, but as `reader.warnings` words them.
pub fn summaries(cut: Recut) -> List<Text> {
  warnings_of(cut).map(each => "{each.cut_text(", but could").0}").sorted()
}

pub const loose_bubble = `the bubble "o" isn't joined to any balloon, and is taken for writing`

// Returns the column of a sketch that has just these warnings, as `warnings_of` gives them.
pub fn column_of(drawn: Str, due: [Text] = [], by_numbers: Bool = false) -> Text {
  cut = comic.recut(drawn, 36, by_numbers)
  expect warnings_of(cut) == due
  cut.column.trim_end()
}

// The same, but it gives each panel as one line, without any frames.
pub fn read_out(drawn: Str, due: [Text] = []) -> List<Text> {
  var panels = List<Text>()
  for line in column_of(drawn, due).lines() {
    words = line.trim_chars(ascii_set("| "))
    if not line.starts_with("|") or line.contains("---") or words.is_empty() { continue }
    if words.starts_with("[") {
      panels.push(words)
    } else {
      panels[panels.size - 1].add(" / {words}")
    }
  }

  panels
}

// Returns the warnings about a page's panels, and then those about its balloons.
pub fn messages(lines: [Str], by_numbers: Bool = false) -> List<Text> {
  page = sketch.read(lines.join("\n"), by_numbers)[0]
  sequence = Sequence(page, 1)
  (review_panels.warnings(page, sequence) + review_balloons.warnings(page, sequence)).map(
    warning => warning.message
  )
}
