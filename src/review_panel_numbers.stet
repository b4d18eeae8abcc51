// Words the warnings about the numbers that the writer gave the panels.
part of review_panels

import ./numbering { Number }

// A panel that the writer gave a number.
pub data NumberedPanel { panel: Int, number: Number }

// The panels that have numbers, in the order that they're read.
spec fn numbered_in(page: Page, order: [Int]) -> [NumberedPanel] {
  order.filter_map(panel => NumberedPanel { panel, number: try page.panels.get(panel)?.number })
}

pub spec fn is_about_number(
  warning: Warning,
  page: Page,
  sequence: Sequence,
  each: NumberedPanel,
  words: [u8],
) -> Bool {
  number = signed_decimal(each.number.whole) + each.number.letter
  says(warning, page, sequence, each.panel, "is numbered " + number + ", but " + words)
}

// Each number that doesn't rise above the one before it has a warning.
pub spec fn tells_of_setbacks(
  warnings: [Warning],
  page: Page,
  sequence: Sequence,
  numbered: [NumberedPanel],
) -> Bool {
  every at in 1..numbered.size {
    (before, this) = (numbered[at - 1], numbered[at])
    words = "the layout puts it after " + sequence.label_of(before.panel) + ","
    (before.number.whole, before.number.letter) < (this.number.whole, this.number.letter)
      or any warning in warnings { is_about_number(warning, page, sequence, this, words) }
  }
}

// The numbers have put `before` ahead of a sibling that's drawn clearly before it.
spec fn overrules(
  page: Page,
  sequence: Sequence,
  before: NumberedPanel,
  this: NumberedPanel,
) -> Bool {
  page.panels.get(before.panel) is some(first)
    and page.panels.get(this.panel) is some(second)
    and sequence.hosts.get(before.panel) == sequence.hosts.get(this.panel)
    and doubts.is_overruled(page.placed(first), page.placed(second))
}

// So has each panel whose number puts it after a sibling that it's drawn clearly before.
spec fn tells_of_overruling(
  warnings: [Warning],
  page: Page,
  sequence: Sequence,
  numbered: [NumberedPanel],
) -> Bool {
  every at, this in numbered {
    if numbered[..at].first_where(each => overrules(page, sequence, each, this)) is some(before) {
      words = "the layout puts it before " + sequence.label_of(before.panel) + ","
      any warning in warnings { is_about_number(warning, page, sequence, this, words) }
    }
  }
}

// So has each number that isn't the page's lowest, if no panel has the one just below it.
spec fn tells_of_skips(
  warnings: [Warning],
  page: Page,
  sequence: Sequence,
  numbered: [NumberedPanel],
) -> Bool {
  every this in numbered {
    is_lowest = every other in numbered { this.number.whole <= other.number.whole }
    follows = any other in numbered { other.number.whole == this.number.whole - 1 }
    is_lowest or follows or any warning in warnings {
      is_about_number(warning, page, sequence, this, "none on its page")
    }
  }
}

spec fn needs_number(page: Page, sequence: Sequence, panel: Int) -> Bool {
  page.panels.get(panel) is some(Panel { number: none, .. })
    and sequence.hosts.get(panel) is some(none)
}

// So has each panel with no number, unless it's an inset or no panel has one.
spec fn tells_of_missing_numbers(warnings: [Warning], page: Page, sequence: Sequence) -> Bool {
  numbered_in(page, sequence.order()).is_empty() or every panel in sequence.order() {
    if needs_number(page, sequence, panel) {
      any warning in warnings { says(warning, page, sequence, panel, "has no number") }
    }
  }
}

// The harm would be silence. If two panels are read against their numbers, however far apart,
// there's a warning that the layout disagrees, about the second or one between them.
pub proof fn no_disagreement_is_silent(
  warnings: [Warning],
  page: Page,
  sequence: Sequence,
  numbered: [NumberedPanel],
  earlier: Int,
  later: Int,
) {
  require tells_of_setbacks(warnings, page, sequence, numbered),
    0 <= earlier < later < numbered.size
  decreases later
  claim (numbered[earlier].number.whole, numbered[earlier].number.letter)
      < (numbered[later].number.whole, numbered[later].number.letter)
    or any at in earlier + 1..=later {
      any warning in warnings {
        is_about_number(warning, page, sequence, numbered[at], "the layout puts it after ")
      }
    }

  if earlier < later - 1 {
    no_disagreement_is_silent(warnings, page, sequence, numbered, earlier, later - 1)
  }
}

fn about_number(page: Page, sequence: Sequence, each: NumberedPanel, rest: Str) -> Warning {
  claim is_about_number(result, page, sequence, each, rest)

  about(page, sequence, each.panel, "is numbered {each.number.text()}, but {rest}")
}

fn against_layout(
  page: Page,
  sequence: Sequence,
  this: NumberedPanel,
  side: Str,
  other: NumberedPanel,
) -> Warning {
  claim is_about_number(
    result,
    page,
    sequence,
    this,
    "the layout puts it " + side + " " + sequence.label_of(other.panel) + ",",
  )

  rest = wording.against_layout(side, sequence.label(other.panel), other.number)
  about_number(page, sequence, this, rest)
}

fn setback_warnings(page: Page, sequence: Sequence, numbered: [NumberedPanel]) -> List<Warning> {
  claim tells_of_setbacks(result, page, sequence, numbered)

  numbering.setbacks(numbered.map(each => each.number))
    .map(at => against_layout(page, sequence, numbered[at], "after", numbered[at - 1]))
}

fn overruling_warnings(page: Page, sequence: Sequence, numbered: [NumberedPanel]) -> List<Warning> {
  claim tells_of_overruling(result, page, sequence, numbered)

  if not page.by_numbers { return [] }

  boxes = numbered.map(each => (page.placed(page.panels[each.panel]), sequence.hosts[each.panel]))
  var warnings = List<Warning>()
  for at, (box, host) in boxes {
    invariant tells_of_overruling(warnings, page, sequence, numbered[..at])

    earlier = doubts.first_to_overrule(boxes[..at], box, other => other == host) else continue
    warnings.push(against_layout(page, sequence, numbered[at], "before", numbered[earlier]))
  }

  warnings
}

fn skip_warnings(page: Page, sequence: Sequence, numbered: [NumberedPanel]) -> List<Warning> {
  claim tells_of_skips(result, page, sequence, numbered)

  numbering.after_skips(numbered.map(each => each.number)).map(at => {
    rest = "none on its page is numbered {numbered[at].number.whole - 1}"
    about_number(page, sequence, numbered[at], rest)
  })
}

// Writers often count an inset as part of its host.
fn missing_number_warnings(page: Page, sequence: Sequence) -> List<Warning> {
  claim tells_of_missing_numbers(result, page, sequence)

  var warnings = List<Warning>()
  order = sequence.order()
  for panel in order {
    if page.panels[panel].number is none and sequence.hosts[panel] is none {
      warning = about(page, sequence, panel, "has no number, though others on its page do")

      // Without this step, the proof takes a long search.
      prove says(warning, page, sequence, panel, "has no number")
      warnings.push(warning)
    }
  }

  warnings
}

fn numbering_warnings(page: Page, sequence: Sequence) -> List<Warning> {
  claim tells_of_setbacks(result, page, sequence, numbered_in(page, sequence.order()))
  claim tells_of_overruling(result, page, sequence, numbered_in(page, sequence.order()))
  claim tells_of_skips(result, page, sequence, numbered_in(page, sequence.order()))
  claim tells_of_missing_numbers(result, page, sequence)

  order = sequence.order()
  numbered =
    order.filter_map(panel => NumberedPanel { panel, number: try page.panels[panel].number })
  if numbered.is_empty() { return [] }

  setback_warnings(page, sequence, numbered)
    + overruling_warnings(page, sequence, numbered)
    + skip_warnings(page, sequence, numbered)
    + missing_number_warnings(page, sequence)
}
