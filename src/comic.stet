// The whole job, from the text of a sketch to the column and its warnings.
import ./column { Width }
import ./page { Warning }
import ./review_balloons
import ./review_panels
import ./sequence
import ./sketch

pub data Recut { column: Text, warnings: List<Warning> }
pub data NoPanels {}

// Fails with a Mistake or with NoPanels.
pub fn recut(text: Str, width: Width) -> Recut {
  pages = sketch.read(text)
  if pages.all(page => page.panels.is_empty()) { fail NoPanels {} }

  var drawn = List<Text>(), warnings = List<Warning>()
  for page in pages {
    warnings.extend(page.warnings)

    // Such as the lines before the first heading.
    if page.panels.is_empty() and page.title.is_empty() { continue }
    ordered = sequence.of(page, drawn.size + 1)
    warnings.append(review_panels.warnings(page, ordered))
    warnings.append(review_balloons.warnings(page, ordered))
    drawn.push(column.draw(page, ordered, width).join("\n") + "\n")
  }

  warnings.sort_by(warning => (warning.at.y, warning.at.x))
  Recut { column: drawn.join("\n"), warnings }
}
