// What a painted page should be recut into, by README.md and NOTES.md. It uses none of the
// program's code.
import ./painter { Balloon, Painting }
import ./planner { Area }

// No painted description has to be wrapped at this width.
pub const width = 200

fn label(panel: Int) -> Text { "1.{panel + 1}" }

fn balloons_in(painting: Painting, panel: Int) -> List<Balloon> {
  drawn = painting.balloons
    .filter(each => each.home == panel)
    .sorted_by(each => (each.area.y, each.area.x))
  painter.by_lowest(drawn.map(each => each.number)).map(at => drawn[at])
}

fn is_inset_of(painting: Painting, panel: Int, outer: Int) -> Bool {
  painting.panels[panel].host is some(host)
    and (host == outer or is_inset_of(painting, host, outer))
}

fn insets_of(painting: Painting, outer: Int) -> List<Int> {
  List
    .filled_by(painting.panels.size, panel => panel)
    .filter(panel => is_inset_of(painting, panel, outer))
}

fn framed(painting: Painting, panel: Int, frame_width: Int) -> List<Text> {
  host = painting.panels[panel].host
  place = if host is some(outer) { ", inset of {label(outer)}" } else { "" }
  var lines: List<Text> = ["[{label(panel)}{place}] {painting.panels[panel].description}"]
  for balloon in balloons_in(painting, panel) {
    lines.push("")
    if balloon.speaker is some(name) {
      lines.push(if balloon.is_thought { "{name} (thought):" } else { "{name}:" })
    }

    rim = "-".repeat(balloon.text.size + 2)
    lines.append([".{rim}.", "| {balloon.text} |", "'{rim}'"])
  }

  if host is none {
    for inset in insets_of(painting, panel) {
      lines.push("")
      lines.append(framed(painting, inset, frame_width - 4))
    }
  }

  rule: List<Text> = ["+{"-".repeat(frame_width - 2)}+"]
  rule + lines.map(line => "| {line.pad_end(frame_width - 4)} |") + rule
}

pub fn column(painting: Painting) -> Text {
  var lines: List<Text> = ["== Page 1 =="]
  for panel in 0..painting.panels.size {
    if painting.panels[panel].host is not none { continue }
    lines.push("")
    lines.append(framed(painting, panel, width))
  }

  lines.join("\n") + "\n"
}

fn is_clear(first: Area, second: Area) -> Bool {
  first.bottom() <= second.y or (first.right() <= second.x and second.y >= first.y)
}

fn is_settled(first: Int?, second: Int?) -> Bool {
  first is some(lower) and second is some(higher) and lower < higher
}

fn are_panels_settled(painting: Painting, first: Int, second: Int) -> Bool {
  painting.by_numbers and is_settled(painting.numbers[first], painting.numbers[second])
}

fn is_in_doubt(first: Balloon, second: Balloon) -> Bool {
  not is_settled(first.number, second.number) and not is_clear(first.area, second.area)
}

fn reason(first: Area, second: Area) -> Str {
  if second.y < first.y { "it starts higher up" } else { "it's further left" }
}

fn against(number: Int?, side: Str, name: Str, other: Int?) -> Text {
  (some(own), some(named)) = (number, other) else panic("both have numbers")
  "is numbered {own}, but the layout puts it {side} {name}, which is numbered {named}"
}

fn about_panel(painting: Painting, panel: Int, rest: Str) -> Text {
  area = painting.panels[panel].area
  "{area.x},{area.y}: panel {label(panel)} {rest}"
}

fn order_warnings(painting: Painting) -> List<Text> {
  var warnings = List<Text>()
  for at, panel in painting.panels {
    before =
      List.filled_by(at, each => each).filter(each => painting.panels[each].host == panel.host)
    settled = before.filter(each => are_panels_settled(painting, each, at))
    if before.first_where(
      each => not settled.has(each) and not is_clear(painting.panels[each].area, panel.area)
    ) is some(rival) {
      why = reason(painting.panels[rival].area, panel.area)
      warnings.push(about_panel(painting, at, "could also be read before {label(rival)}, as {why}"))
    }

    if settled.first_where(each => is_clear(panel.area, painting.panels[each].area))
        is some(rival) {
      rest = against(painting.numbers[at], "before", label(rival), painting.numbers[rival])
      warnings.push(about_panel(painting, at, rest))
    }
  }

  for fork in painting.forks {
    if fork.down < fork.across or are_panels_settled(painting, fork.across, fork.down) { continue }
    rest = "could also be read before {label(fork.across)}, as a wide gutter leads down"
    warnings.push(about_panel(painting, fork.down, rest))
  }

  warnings
}

fn number_warnings(painting: Painting) -> List<Text> {
  written = painting.numbers.filter_map(number => number)
  var warnings = List<Text>(), last: (Int, Int)? = none
  for panel, mark in painting.numbers {
    number = mark else {
      if painting.panels[panel].host is none and not written.is_empty() {
        warnings.push(about_panel(painting, panel, "has no number, though others on its page do"))
      }

      continue
    }

    start = about_panel(painting, panel, "is numbered {number}, but")
    if last is some((before, higher)) and higher >= number {
      warnings.push("{start} the layout puts it after {label(before)}, which is numbered {higher}")
    }

    if written.min() != number and not written.has(number - 1) {
      warnings.push("{start} none on its page is numbered {number - 1}")
    }

    last = (panel, number)
  }

  warnings
}

fn reach_warnings(painting: Painting) -> List<Text> {
  var warnings = List<Text>()
  for at, panel in painting.panels {
    host = panel.host else continue
    if painting.panels.any(other => {
      other.host is none
        and other.area.overlaps(panel.area)
        and not other.area.overlaps(painting.panels[host].area)
    }) {
      warnings.push(about_panel(painting, at, "is an inset of {label(host)}"))
    }
  }

  warnings
}

// The panels around a caption's own only count where it leaves that one.
fn lies_over_another(painting: Painting, caption: Balloon) -> Bool {
  home = painting.panels[caption.home].area
  tiles = List.filled_by(12, at => Area {
    x: caption.area.x + at % 6,
    y: caption.area.y + at / 6,
    width: 1,
    height: 1,
  })

  painting.panels.any(other => {
    tiles.any(
      tile => tile.is_inside(other.area)
        and not (home.is_inside(other.area) and tile.is_inside(home))
    )
  })
}

fn about_balloon(balloon: Balloon) -> Text {
  "{balloon.area.x},{balloon.area.y}: balloon \"{balloon.text}\""
}

fn balloon_against(balloon: Balloon, side: Str, other: Balloon) -> Text {
  rest = against(balloon.number, side, "\"{other.text}\"", other.number)
  "{about_balloon(balloon)} {rest}"
}

fn balloon_number_warnings(painting: Painting) -> List<Text> {
  var warnings = List<Text>(), seen = List<Balloon>()
  for panel in 0..painting.panels.size {
    for at, balloon in balloons_in(painting, panel).filter(each => each.number is not none) {
      if seen.first_where(each => {
        (each.home == panel or is_inset_of(painting, panel, each.home))
          and is_settled(each.number, balloon.number)
          and is_clear(balloon.area, each.area)
      }) is some(rival) {
        warnings.push(balloon_against(balloon, "before", rival))
      }

      is_afresh = at == 0 and balloon.number == 1
      if seen.last() is some(last)
          and not is_afresh
          and not is_settled(last.number, balloon.number) {
        warnings.push(balloon_against(balloon, "after", last))
      }

      seen.push(balloon)
    }
  }

  warnings
}

fn balloon_warnings(painting: Painting, panel: Int) -> List<Text> {
  var warnings = List<Text>()
  balloons = balloons_in(painting, panel)
  for at, balloon in balloons {
    start = about_balloon(balloon)
    if balloons[..at].first_where(each => is_in_doubt(each, balloon)) is some(rival) {
      why = reason(rival.area, balloon.area)
      warnings.push("{start} could also be read before \"{rival.text}\", as {why}")
    }

    if insets_of(painting, panel).first_where(inset => {
      balloons_in(painting, inset).any(each => is_in_doubt(balloon, each))
    }) is some(inset) {
      warnings.push("{start} could also be read after the balloons of inset {label(inset)}")
    }

    if balloon.speaker is none and lies_over_another(painting, balloon) {
      warnings.push("{start} is put in {label(panel)}")
    }
  }

  warnings
}

// Each has its column and line, and then its message as far as any ", but could".
pub fn warnings(painting: Painting) -> List<Text> {
  var due = order_warnings(painting) + reach_warnings(painting) + number_warnings(painting)
  for panel in 0..painting.panels.size { due.append(balloon_warnings(painting, panel)) }
  due.append(balloon_number_warnings(painting))
  due.sorted()
}
