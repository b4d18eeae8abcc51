// Words the warnings about a page's sequence.
import ./numbering
import ./page { Page, Warning }
import ./sequence { Sequence }

fn about(page: Page, sequence: Sequence, panel: Int, rest: Str) -> Warning {
  Warning {
    at: page.panels[panel].frame.top_left(),
    message: "panel {sequence.label(panel)} {rest}",
  }
}

fn numbering_warnings(page: Page, sequence: Sequence) -> List<Warning> {
  order = sequence.shots.map(shot => shot.panel)
  numbered = order.filter(panel => page.panels[panel].number is not none)
  numbers = order.filter_map(panel => page.panels[panel].number)
  if numbers.is_empty() { return [] }

  var warnings = List<Warning>()
  for at in numbering.setbacks(numbers) {
    before = "{sequence.label(numbered[at - 1])}, which is numbered {numbers[at - 1].text()}"
    rest = "is numbered {numbers[at].text()}, but the layout puts it after {before}"
    warnings.push(about(page, sequence, numbered[at], rest))
  }

  for at in numbering.after_skips(numbers) {
    rest =
      "is numbered {numbers[at].text()}, but none on its page is numbered {numbers[at].whole - 1}"
    warnings.push(about(page, sequence, numbered[at], rest))
  }

  // Writers often count an inset as part of its host.
  for panel in order {
    if page.panels[panel].number is none and sequence.hosts[panel] is none {
      warnings.push(about(page, sequence, panel, "has no number, though others on its page do"))
    }
  }

  warnings
}

pub fn warnings(page: Page, sequence: Sequence) -> List<Warning> {
  numbering_warnings(page, sequence)
}
