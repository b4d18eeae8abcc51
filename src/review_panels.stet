// Words the warnings about a page's panels.
part review_panel_numbers

import ./doubts
import ./geometry { Rect }
import ./gutters { Fork }
import ./insets
import ./page { Page, Panel, Warning }
import ./sequence { Sequence, Shot }
import ./wording

// The warning points at this panel, and begins with its label and then these words.
spec fn says(warning: Warning, page: Page, sequence: Sequence, panel: Int, words: [u8]) -> Bool {
  page.panels.get(panel) is some(Panel { frame, .. })
    and warning.at.x == frame.left
    and warning.at.y == frame.top
    and ("panel " + sequence.label_of(panel) + " " + words).is_prefix_of(warning.message)
}

// A reader might get to `later` before `earlier`. An inset is only compared with its siblings.
spec fn is_unclear(page: Page, sequence: Sequence, earlier: Int, later: Int) -> Bool {
  0 <= earlier < page.panels.size
    and 0 <= later < page.panels.size
    and sequence.hosts.get(earlier) == sequence.hosts.get(later)
    and doubts.is_in_doubt(page.placed(page.panels[earlier]), page.placed(page.panels[later]))
}

// The warning names one of `before` that this panel really could be read ahead of.
spec fn is_doubt(
  warning: Warning,
  page: Page,
  sequence: Sequence,
  before: [Int],
  panel: Int,
) -> Bool {
  any earlier in before {
    words = "could also be read before " + sequence.label_of(earlier) + ", as "
    is_unclear(page, sequence, earlier, panel) and says(warning, page, sequence, panel, words)
  }
}

// Each panel of `order` that's in doubt with a sibling before it has a warning.
spec fn tells_of_doubts(warnings: [Warning], page: Page, sequence: Sequence, order: [Int]) -> Bool {
  every at, panel in order {
    if any earlier in order[..at] { is_unclear(page, sequence, earlier, panel) } {
      any warning in warnings { is_doubt(warning, page, sequence, order[..at], panel) }
    }
  }
}

spec fn is_fork(warning: Warning, page: Page, sequence: Sequence, fork: Fork) -> Bool {
  words = "could also be read before " + sequence.label_of(fork.across) + ", as a wide gutter"
  says(warning, page, sequence, fork.down, words)
}

// Each wide gutter has a warning, unless the numbers have settled its two panels or swapped them.
spec fn tells_of_forks(
  warnings: [Warning],
  page: Page,
  sequence: Sequence,
  siblings: [Int],
) -> Bool {
  every fork in gutters.forks(page.frames(), siblings) {
    is_settled =
      numbering.rises(page.panels.get(fork.across)?.number, page.panels.get(fork.down)?.number)
    is_swapped = siblings.first_where(each => each == fork.across or each == fork.down) == fork.down
    (page.by_numbers and (is_settled or is_swapped))
      or any warning in warnings { is_fork(warning, page, sequence, fork) }
  }
}

// Each inset that lies over a panel which its host doesn't has a warning, unless that's its own
// inset.
spec fn tells_of_reaches(
  warnings: [Warning],
  page: Page,
  sequence: Sequence,
  order: [Int],
) -> Bool {
  every panel in order {
    if reaches_out(page, sequence, panel) {
      any warning in warnings { says(warning, page, sequence, panel, "is an inset of ") }
    }
  }
}

spec fn overlaps(one: Rect, other: Rect) -> Bool {
  max(one.left, other.left) < min(one.right, other.right)
    and max(one.top, other.top) < min(one.bottom, other.bottom)
}

spec fn reaches_out(page: Page, sequence: Sequence, panel: Int) -> Bool {
  some(some(host)) = sequence.hosts.get(panel) else return false
  inset = page.panels.get(panel)?.frame else return false
  around = page.panels.get(host)?.frame else return false
  any other in page.panels {
    overlaps(other.frame, inset)
      and not overlaps(other.frame, around)
      and not inset.surrounds(other.frame)
  }
}

fn about(page: Page, sequence: Sequence, panel: Int, rest: Str) -> Warning {
  claim says(result, page, sequence, panel, rest)

  Warning {
    at: page.panels[panel].frame.top_left(),
    message: "panel {sequence.label(panel)} {rest}",
  }
}

fn doubt_warnings(page: Page, sequence: Sequence, siblings: [Int]) -> List<Warning> {
  proved require every one in siblings {
    every other in siblings { sequence.hosts.get(one) == sequence.hosts.get(other) }
  }

  claim tells_of_doubts(result, page, sequence, siblings)

  // There are no false alarms.
  claim every warning in result {
    any at, panel in siblings { is_doubt(warning, page, sequence, siblings[..at], panel) }
  }

  boxes = siblings.map(panel => page.placed(page.panels[panel]))
  found = doubts.find(boxes)
  warnings = found.map(doubt => {
    reason = overlap_or_reason(boxes[doubt.earlier].rect, boxes[doubt.later].rect)
    rest = "could also be read before {sequence.label(siblings[doubt.earlier])}, as {reason}"
    about(page, sequence, siblings[doubt.later], rest)
  })

  prove every at, doubt in found {
    is_doubt(warnings[at], page, sequence, siblings[..doubt.later], siblings[doubt.later])
  }

  warnings
}

// The numbers may settle a fork's two panels, or swap them. A reader is then already led down, and
// the upper panel gets whichever warning is due for being read late.
fn is_answered(page: Page, siblings: [Int], fork: Fork) -> Bool {
  if not page.by_numbers { return false }

  numbering.rises(page.panels[fork.across].number, page.panels[fork.down].number)
    or siblings.first_where(each => each == fork.across or each == fork.down) == fork.down
}

fn fork_warnings(page: Page, sequence: Sequence, siblings: [Int]) -> List<Warning> {
  claim tells_of_forks(result, page, sequence, siblings)

  forks = gutters.forks(page.frames(), siblings)
  forks.filter(fork => not is_answered(page, siblings, fork)).map(fork => {
    rest = "could also be read before {sequence.label(fork.across)}, as a wide gutter leads down"
    about(page, sequence, fork.down, rest)
  })
}

fn sibling_warnings(page: Page, sequence: Sequence) -> List<Warning> {
  claim tells_of_doubts(result, page, sequence, sequence.order())
  claim every siblings in insets.siblings(sequence.hosts, sequence.order()) {
    tells_of_forks(result, page, sequence, siblings)
  }

  order = sequence.order()
  groups = insets.siblings(sequence.hosts, order)
  var warnings = List<Warning>()
  for done, siblings in groups {
    invariant every group in groups[..done] { tells_of_doubts(warnings, page, sequence, group) }

    warnings.append(doubt_warnings(page, sequence, siblings))
    warnings.append(fork_warnings(page, sequence, siblings))
  }

  prove every at, panel in order {
    if any earlier in order[..at] { is_unclear(page, sequence, earlier, panel) } {
      any warning in warnings { is_doubt(warning, page, sequence, order[..at], panel) }
    }
  } by {
    doubt_among_siblings(warnings, page, sequence, order, at)
  }

  warnings
}

// A panel's siblings are the only panels that it can be in doubt with, so their list is enough.
proof fn doubt_among_siblings(
  warnings: [Warning],
  page: Page,
  sequence: Sequence,
  order: [Int],
  at: Int,
) {
  require 0 <= at < order.size
  require tells_of_doubts(
    warnings,
    page,
    sequence,
    insets.siblings_of(sequence.hosts, order, order[at]),
  )
  claim if any earlier in order[..at] { is_unclear(page, sequence, earlier, order[at]) } {
    any warning in warnings { is_doubt(warning, page, sequence, order[..at], order[at]) }
  }

  panel = order[at]
  all = insets.siblings_of(sequence.hosts, order, panel)
  before = insets.siblings_of(sequence.hosts, order[..at], panel)
  prove all == before + [panel] + insets.siblings_of(sequence.hosts, order[at + 1..], panel)
  prove all[..before.size] == before and all[before.size] == panel
}

// Unlike balloons, panels may overlap.
fn overlap_or_reason(earlier: Rect, later: Rect) -> Str {
  if earlier.overlap(later) is not none { return "they overlap" }
  wording.reason_for_doubt(earlier, later)
}

// An inset that reaches into a panel beyond its host could be read with either.
fn reach_warning(page: Page, sequence: Sequence, panel: Int) -> Warning? {
  claim (result is not none) == reaches_out(page, sequence, panel)
  claim if result is some(warning) { says(warning, page, sequence, panel, "is an inset of ") }

  host = try sequence.hosts[panel]
  (inset, around) = (page.panels[panel].frame, page.panels[host].frame)
  other = try page.panels.find_where(each => {
    each.frame.overlap(inset) is not none
      and each.frame.overlap(around) is none
      and not inset.surrounds(each.frame)
  })

  rest =
    "is an inset of {sequence.label(host)}, but could also be read with {sequence.label(other)}"
  about(page, sequence, panel, rest)
}

// A blank space whose corners all belong to its neighbors looks the same as a closed-off gutter.
fn may_be_gutter(page: Page, shot: Shot) -> Bool {
  panel = page.panels[shot.panel]
  if panel != (Panel { frame: panel.frame }) or not shot.balloons.is_empty() { return false }

  neighbors = page.frames().filter(other => other.overlap(panel.frame) is none)
  panel.frame.corners().all(corner => neighbors.any(other => other.has(corner)))
}

fn gutter_warnings(page: Page, sequence: Sequence) -> List<Warning> {
  sequence.shots.filter(shot => may_be_gutter(page, shot)).map(shot => {
    about(
      page,
      sequence,
      shot.panel,
      "is blank and has no corner of its own, so it may be a gutter",
    )
  })
}

pub fn warnings(page: Page, sequence: Sequence) -> List<Warning> {
  // Each panel that could be read sooner has a warning.
  claim tells_of_doubts(result, page, sequence, sequence.order())

  // So has each wide gutter that's found among the page's own panels, or among one panel's insets.
  claim every siblings in insets.siblings(sequence.hosts, sequence.order()) {
    tells_of_forks(result, page, sequence, siblings)
  }

  claim tells_of_reaches(result, page, sequence, sequence.order())

  // The writer's numbers are checked in the order that the column has, with the insets' among them.
  claim tells_of_setbacks(result, page, sequence, numbered_in(page, sequence.order()))
  claim tells_of_overruling(result, page, sequence, numbered_in(page, sequence.order()))
  claim tells_of_skips(result, page, sequence, numbered_in(page, sequence.order()))
  claim tells_of_missing_numbers(result, page, sequence)

  sibling_warnings(page, sequence)
    + sequence.order().filter_map(panel => reach_warning(page, sequence, panel))
    + gutter_warnings(page, sequence)
    + numbering_warnings(page, sequence)
}
