// Slides balloons and tails past random writing that has slashes, hyphens, v's and o's in it.
import unicode
import ./comic
import ./drawings { divider, in_panel, indented, row, rule }
import ./geometry { Point }
import ./sketch

// Words are joined into a description, in which every slash, v and o is in writing.
table Written | text: Str {
  initial     | "w"
  name        | "ANA"
  abbreviated | "INT."
  bracketed   | "(day)"
  quoted      | "'Al'"
  trailing    | "so..."
  hyphenated  | "B-roll"
  number      | "24"
  accented    | "é"
  wide        | "夜"
  numeral     | "٣"
  voice_over  | "v/o"
  video       | "a/v"
  dotted      | "v.o."
  aside       | "(v.o.)"
  verses      | "vv."
  vehicle     | "van"
  without     | "w/o"
  off_screen  | "o.s."
}

table Joint | text: Str {
  space     | " "
  tight     | "/"
  trailing  | "/ "
  leading   | " /"
  spaced    | " / "
  address   | "://"
  prefix    | "-/"
  doubled   | " // "
  dashed    | " -/ "
  versus    | " v "
  court     | " v. "
  either    | " o "
  elided    | " o' "
}

type MoreWords = List<(Joint, Written)> where 1 <= it.size <= 3

fn joined(first: Written, more: MoreWords) -> Text {
  first.text + more.map(((joint, word)) => "{joint.text}{word.text}").join("")
}

// The margin leaves room for a balloon to lie wholly to the left of the description.
const margin = 8
const wide = 60

// A balloon slides along over the description and a caption under it, in its panel or the next.
test "a description with strokes in it changes no balloon, and comes out whole" (
  first: Written,
  more: MoreWords,
  has_border_above: Bool,
  has_border_below: Bool,
) {
  description = joined(first, more)
  for indent in 0..=margin + unicode.display_width(description) {
    var lines = indented(indent, [" BO", "  |", ".----.", "| Hi |", "'----'"])
    if has_border_above { lines.push(divider) }
    lines.append(indented(margin, [description]))
    if has_border_below { lines.push(divider) }
    lines.append(indented(indent, [".----.", "| So |", "'----'"]))

    page = sketch.read(in_panel(lines, wide))[0]
    expect page.balloons.map(balloon => balloon.speakers) == [["BO"], []]
    expect page.balloons.map(balloon => balloon.tail_ends) == [[Point { x: indent + 3, y: 2 }], []]
    expect page.panels.map(panel => panel.description).join("") == description
    expect page.warnings == []
  }
}

// The second line slides along under the first, so that their strokes line up in every way.
test "two lines of description change no caption, and come out whole" (
  upper: (Written, Joint, Written),
  lower: (Written, Joint, Written),
  has_border_between: Bool,
) {
  first = joined(upper.0, [(upper.1, upper.2)])
  second = joined(lower.0, [(lower.1, lower.2)])
  rim = "-".repeat(wide - 2)
  caption: List<Text> = [".{rim}.", row("So", rim.size), "'{rim}'"]
  for indent in 0..=2 * 18 {
    var lines = caption + indented(18, [first])
    if has_border_between { lines.push(divider) }
    lines.append(indented(indent, [second]) + caption)

    page = sketch.read(in_panel(lines, wide))[0]
    expect page.balloons.map(balloon => balloon.tail_ends) == [[], []] and page.warnings == []
    expect page.panels.map(panel => panel.description).join(" ") == "{first} {second}"
  }
}

// Each v that's in a word gets a tail in turn, from above or from below.
test "a tail stops before the v in a word, and its speaker is whole" (
  first: Written,
  more: MoreWords,
) {
  description = joined(first, more)
  (stroke, dx, dy) = each(("|", 0, 1), (`\`, 1, 1), ("/", -1, 1), ("|", 0, -1))
  for at, byte in description.bytes {
    if byte != 'v'
        or [" v ", " v. "].any(alone => description[max(at - 1, 0)..].starts_with(alone)) {
      continue
    }

    x = margin + unicode.display_width(description[..at])
    balloon = indented(x - 2 * dx - 2, [".----.", "| Hi |", "'----'"])
    rows =
      indented(x - 2 * dx, [stroke]) + indented(x - dx, [stroke]) + indented(margin, [description])
    inside = if dy > 0 { balloon + rows } else { rows.reversed() + balloon }
    page = sketch.read(in_panel(inside, wide))[0]
    start = (description[..at].find_last(' ') else -1) + 1
    word = description[start..].cut(' ').0
    if word[0].is_digit() and page.panels[0].description == description {
      // As in "Enter GUARD 2", a number goes on with a name in capitals, and the sentence is kept.
      expect page.balloons[0].speakers.any(name => name.contains(" {word.trim_chars(".")}"))
    } else {
      expect page.balloons[0].speakers == [description.trim_chars(".")]
    }

    expect page.warnings == []
    expect page.balloons[0].tail_ends == [Point { x: x - dx + 1, y: if dy > 0 { 5 } else { 2 } }]
  }
}

// Two balloons hide all of a panel's height but the description's line. The panels above have their
// gutter in line with each of the slashes in turn, so that their sides could seem to run on, and
// perhaps to meet those of panels below.
test "a description with slashes changes no panel" (first: Written, more: MoreWords) {
  description = joined(first, more)
  (corners, sides) = each(("+", "|"), ("++", "||"), ("+ +", "| |"))
  has_row_below = each(false, true)
  for at, byte in description.bytes {
    if byte != '/' { continue }
    left = margin + unicode.display_width(description[..at])
    split = "+{"-".repeat(left)}{corners}{"-".repeat(wide - left - corners.size)}+"
    pair: List<Text> = [split, row(" ".repeat(left) + sides, wide), split]
    border = rule(wide)
    (before, after) = (border[..left], border[left + 6..])
    inside = indented(left - 1, ["| Hi |", "'----'"])
      + indented(margin, [description])
      + indented(left - 1, [".----.", "| So |"])
    middle = "{before}.----.{after}\n{inside.map(line => row(line, wide)).join("\n")}\n{before}'----'{after}"

    page = sketch.read((pair + [middle] + if has_row_below { pair } else { [] }).join("\n"))[0]
    blanks = List<Text>.filled(if has_row_below { 4 } else { 2 }, "")
    expect page.panels.map(panel => panel.description) == blanks + [description]
    expect page.balloons.map(balloon => balloon.tail_ends) == [[], []] and page.warnings == []
  }
}

// Each has a letter or a digit on both sides of a stroke, and some of those could be marks too.
const double_names = [
  ("MARY", "-", "JO"),
  ("R2", "-", "2"),
  ("Jo", "-", "Ann"),
  ("Liv", "-", "Ove"),
  ("Al", "-", "van"),
  ("Bo", "-", "oh"),
  ("Liv", "-", "vy"),
  ("o", "-", "ring"),
  ("Zoe\u{301}", "-", "É"),
  ("花", "-", "子"),
  ("花", "-", "van"),
  ("AC", "/", "DC"),
]

// A tail comes from each side, and they slide along the name until they've pointed at all of it.
test "to a line or a trail, a stroke between two letters or digits is one more letter" {
  (before, joint, after) = double_names[each(0..double_names.size)]
  for (stroke, dx) in [("|", 0), (`\`, 1), ("/", -1), ("o", 0), ("o", 1), ("o", -1)] {
    for x in 12..18 {
      [joined, plain] = [joint, "7"].map(middle => {
        balloon = [".-----.", "| Hi! |", "'-----'"]
        rows = balloon.map(line => (x - 3 * dx - 3, line))
          + [(x - 2 * dx, stroke), (x - dx, stroke)]
          + [(15 - unicode.display_width(before), "{before}{middle}{after}")]
          + [(x + dx, stroke), (x + 2 * dx, stroke)]
          + balloon.map(line => (x + 3 * dx - 3, line))
        comic.recut(in_panel(rows.map(((indent, text)) => " ".repeat(indent) + text), 30), 36)
      }) else panic("there are two")

      expect joined.column == plain.column.replace("7", joint) and joined.warnings == plain.warnings
    }
  }
}
