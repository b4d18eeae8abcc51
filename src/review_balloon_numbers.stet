// Words the warnings about the numbers that the writer gave the balloons.
part of review_balloons

import ./numbering { Number }

// A balloon that has a number, and the panel that it's in.
pub data NumberedBalloon { balloon: Int, panel: Int, number: Number }

// The page's balloons that have numbers, in the column's order.
spec fn numbered_in(page: Page, shots: [Shot]) -> [NumberedBalloon] {
  shots.flat_map(shot => shot.balloons.filter_map(balloon => {
    NumberedBalloon { balloon, panel: shot.panel, number: try page.balloons.get(balloon)?.number }
  }))
}

// The warning points at `this`, and says on which side of `other` the layout puts it.
spec fn compares(
  warning: Warning,
  page: Page,
  this: NumberedBalloon,
  side: [u8],
  other: NumberedBalloon,
) -> Bool {
  balloon = page.balloons.get(this.balloon) else return false
  named = page.balloons.get(other.balloon) else return false
  words = "is numbered "
    + signed_decimal(this.number.whole)
    + this.number.letter
    + ", but the layout puts it "
    + side
    + " "
    + quoted(named)
    + ", which is numbered "
    + signed_decimal(other.number.whole)
    + other.number.letter
  says(warning, balloon, words)
}

// The numbers have put `before` ahead of a balloon that's drawn clearly before it, in the same
// panel or in one of its insets.
spec fn overrules(
  page: Page,
  sequence: Sequence,
  before: NumberedBalloon,
  this: NumberedBalloon,
) -> Bool {
  page.balloons.get(before.balloon) is some(first)
    and page.balloons.get(this.balloon) is some(second)
    and insets.is_within(sequence.hosts, this.panel, before.panel)
    and doubts.is_overruled(first.placed(), second.placed())
}

// Each balloon that's read late for that reason has a warning, which names the first such one.
spec fn tells_of_overruling(
  warnings: [Warning],
  page: Page,
  sequence: Sequence,
  numbered: [NumberedBalloon],
) -> Bool {
  every at, this in numbered {
    if numbered[..at].first_where(each => overrules(page, sequence, each, this)) is some(before) {
      any warning in warnings { compares(warning, page, this, "before", before) }
    }
  }
}

// So has each number that doesn't rise above the one before it, unless it's its panel's first, and
// is 1 or 1a.
spec fn tells_of_setbacks(warnings: [Warning], page: Page, numbered: [NumberedBalloon]) -> Bool {
  every at in 1..numbered.size {
    (before, this) = (numbered[at - 1], numbered[at])
    (before.number.whole, before.number.letter) < (this.number.whole, this.number.letter)
      or (before.panel != this.panel and this.number.whole == 1 and this.number.letter is "" | "a")
      or any warning in warnings { compares(warning, page, this, "after", before) }
  }
}

fn against_layout(page: Page, this: NumberedBalloon, side: Str, other: NumberedBalloon) -> Warning {
  claim compares(result, page, this, side, other)

  rest = wording.against_layout(side, quoted(page.balloons[other.balloon]), other.number)
  about(page.balloons[this.balloon], "is numbered {this.number.text()}, but {rest}")
}

fn overruling_warnings(
  page: Page,
  sequence: Sequence,
  numbered: [NumberedBalloon],
) -> List<Warning> {
  claim tells_of_overruling(result, page, sequence, numbered)

  boxes = numbered.map(each => (page.balloons[each.balloon].placed(), each.panel))
  var warnings = List<Warning>()
  for at, (box, panel) in boxes {
    invariant tells_of_overruling(warnings, page, sequence, numbered[..at])

    earlier = doubts.first_to_overrule(boxes[..at], box, outer => {
      insets.encloses(sequence.hosts, outer, panel)
    }) else continue

    warnings.push(against_layout(page, numbered[at], "before", numbered[earlier]))
  }

  warnings
}

// Balloons may be counted afresh in each panel.
fn starts_afresh(before: NumberedBalloon, this: NumberedBalloon) -> Bool {
  before.panel != this.panel and this.number.whole == 1 and this.number.letter is "" | "a"
}

fn setback_warnings(page: Page, numbered: [NumberedBalloon]) -> List<Warning> {
  claim tells_of_setbacks(result, page, numbered)

  numbering.setbacks(numbered.map(each => each.number))
    .filter(at => not starts_afresh(numbered[at - 1], numbered[at]))
    .map(at => against_layout(page, numbered[at], "after", numbered[at - 1]))
}

fn numbering_warnings(page: Page, sequence: Sequence) -> List<Warning> {
  claim tells_of_overruling(result, page, sequence, numbered_in(page, sequence.shots))
  claim tells_of_setbacks(result, page, numbered_in(page, sequence.shots))

  numbered = sequence.shots.flat_map(shot => shot.balloons.filter_map(balloon => {
    NumberedBalloon { balloon, panel: shot.panel, number: try page.balloons[balloon].number }
  }))

  overruling_warnings(page, sequence, numbered) + setback_warnings(page, numbered)
}
