// Words the warnings about a page's panels.
import ./doubts
import ./geometry { Rect }
import ./gutters
import ./insets
import ./numbering
import ./page { Page, Panel, Warning }
import ./sequence { Sequence, Shot }

fn about(page: Page, sequence: Sequence, panel: Int, rest: Str) -> Warning {
  Warning {
    at: page.panels[panel].frame.top_left(),
    message: "panel {sequence.label(panel)} {rest}",
  }
}

fn numbering_warnings(page: Page, sequence: Sequence) -> List<Warning> {
  order = sequence.order()
  numbered = order.filter(panel => page.panels[panel].number is not none)
  numbers = order.filter_map(panel => page.panels[panel].number)
  if numbers.is_empty() { return [] }

  var warnings = List<Warning>()
  for at in numbering.setbacks(numbers) {
    before = "{sequence.label(numbered[at - 1])}, which is numbered {numbers[at - 1].text()}"
    rest = "is numbered {numbers[at].text()}, but the layout puts it after {before}"
    warnings.push(about(page, sequence, numbered[at], rest))
  }

  for at in numbering.after_skips(numbers) {
    rest =
      "is numbered {numbers[at].text()}, but none on its page is numbered {numbers[at].whole - 1}"
    warnings.push(about(page, sequence, numbered[at], rest))
  }

  // Writers often count an inset as part of its host.
  for panel in order {
    if page.panels[panel].number is none and sequence.hosts[panel] is none {
      warnings.push(about(page, sequence, panel, "has no number, though others on its page do"))
    }
  }

  warnings
}

fn sibling_warnings(page: Page, sequence: Sequence, siblings: [Int]) -> List<Warning> {
  frames = page.frames()
  var warnings = List<Warning>()
  for doubt in doubts.find(siblings.map(panel => frames[panel])) {
    (earlier, later) = (siblings[doubt.earlier], siblings[doubt.later])
    reason = reason_for_doubt(frames[earlier], frames[later])
    rest = "could also be read before {sequence.label(earlier)}, as {reason}"
    warnings.push(about(page, sequence, later, rest))
  }

  for fork in gutters.forks(frames, siblings) {
    rest = "could also be read before {sequence.label(fork.across)}, as a wide gutter leads down"
    warnings.push(about(page, sequence, fork.down, rest))
  }

  warnings
}

fn reason_for_doubt(earlier: Rect, later: Rect) -> Str {
  if earlier.overlap(later) is not none { return "they overlap" }
  if later.top < earlier.top { "it starts higher up" } else { "it's further left" }
}

// An inset that reaches into a panel beyond its host could be read with either.
fn reach_warning(page: Page, sequence: Sequence, panel: Int) -> Warning? {
  host = try sequence.hosts[panel]
  (inset, around) = (page.panels[panel].frame, page.panels[host].frame)
  other = try page.panels.find_where(each => {
    each.frame.overlap(inset) is not none
      and each.frame.overlap(around) is none
      and not inset.surrounds(each.frame)
  })

  rest =
    "is an inset of {sequence.label(host)}, but could also be read with {sequence.label(other)}"
  about(page, sequence, panel, rest)
}

fn order_warnings(page: Page, sequence: Sequence) -> List<Warning> {
  insets.siblings(sequence.hosts, sequence.order())
      .flat_map(siblings => sibling_warnings(page, sequence, siblings))
    + sequence.order().filter_map(panel => reach_warning(page, sequence, panel))
}

// A blank space whose corners all belong to its neighbors looks the same as a closed-off gutter.
fn may_be_gutter(page: Page, shot: Shot) -> Bool {
  panel = page.panels[shot.panel]
  if panel != (Panel { frame: panel.frame }) or not shot.balloons.is_empty() { return false }

  neighbors = page.frames().filter(other => other.overlap(panel.frame) is none)
  panel.frame.corners().all(corner => neighbors.any(other => other.has(corner)))
}

fn gutter_warnings(page: Page, sequence: Sequence) -> List<Warning> {
  sequence.shots.filter(shot => may_be_gutter(page, shot)).map(shot => {
    about(
      page,
      sequence,
      shot.panel,
      "is blank and has no corner of its own, so it may be a gutter",
    )
  })
}

pub fn warnings(page: Page, sequence: Sequence) -> List<Warning> {
  order_warnings(page, sequence)
    + gutter_warnings(page, sequence)
    + numbering_warnings(page, sequence)
}
