import unicode
import ./drawings { divider, in_panel, indented, page_with, row, rule, speakers_of }
import ./geometry { Point }
import ./sketch

test "two tails make two speakers, unless they point at one" {
  expect speakers_of([`    /     \`, "ANA         BO"]).sorted() == ["ANA", "BO"]
  expect speakers_of([`     \/`, "    ANA"]) == ["ANA"]
}

test "balloons that are joined share a speaker" {
  page = page_with(["     |", "   .---.  .---.", "   | b |--| c |--> ANA", "   '---'  '---'"])
  expect page.balloons.map(balloon => balloon.speakers) == [["ANA"], ["ANA"], ["ANA"]]
  expect page.balloons.all(balloon => balloon.tail_ends == page.balloons[2].tail_ends)
}

test "joined captions stay captions" {
  page = page_with(["     |", "   .---.", "   | b |", "   '---'"])
  expect page.balloons.map(balloon => balloon.tail_ends.size) == [0, 0]
}

test "a lone slash is a tail unless it touches a word, or has one a space away on each side" {
  expect speakers_of([each("  ANA /", "  ANA /  BO", "  ANA / ...", "  ANA /!")]).size == 1
  expect speakers_of(["  AL  / BO", "   ANA"]) == ["ANA"]
  expect speakers_of([each("   ANA/", "      /ANA", "  ANA / BO")]) == []
}

test "a lone stroke of another character is a tail, even where it touches a word" {
  expect speakers_of([each("   ANA\u{2571}", `    \ANA`)]) == ["ANA"]
}

test "another tail is no part of a word beside a slash" {
  expect speakers_of([" ANA / v", "       BO"]).sorted() == ["ANA", "BO"]
  expect speakers_of([`     /\BO`, "  ANA"]).sorted() == ["ANA", "BO"]
}

test "a line is a tail if any of its strokes is clear of the writing" {
  expect speakers_of(["    w/", "    /", " ANA"]) == ["ANA"]
  expect speakers_of(["     /", " ANA/"]) == ["ANA"]
  expect speakers_of(["     //fog", "    //", "  ANA"]) == ["ANA"]
}

test "a line that starts with any other stroke is a tail, even in writing" {
  expect speakers_of([each(`  AL \ BO`, "  AL | BO", `   AL\ BO`), "     ANA"]) == ["ANA"]
}

test "a border or a balloon is no part of a word beside a slash" {
  page = sketch.read(
    [
      "+----+-----------------+",
      "|    | .----.   .----. |",
      "|Dawn|/| Hi |  /(Oh  ) |",
      "|    | '----'   '----' |",
      "+----+-----------------+",
    ].join("\n")
  )[0]
  expect page.balloons.map(balloon => balloon.tail_ends.size) == [1, 1]
}

test "a slash at a balloon's side stays in the description" {
  page = page_with(["", "     .----.", "Bo w/| Oh |/ANA", "     '----'"])
  expect page.balloons[1].tail_ends == [] and page.warnings == []
  expect page.panels[0].description == "Bo w/ /ANA"
}

test "a v that touches a slash is a letter" {
  description = each("Ana v/ Bo", "v/v", "Ana v/", "/v Bo")
  page = page_with(["   {description}"])
  expect page.balloons[0].tail_ends == [] and page.warnings == []
  expect page.panels[0].description == description
}

test "a word beside a slash counts, even if it begins with a v" {
  expect speakers_of([" Ana / v.o."]) == []
}

test "a v is still an arrowhead if only other tails join it to a letter" {
  expect speakers_of(["     ||", "     vv", "    ANA"]) == ["ANA"]
  expect speakers_of(["    ||", `    v\BO`, "   AL"]).sorted() == ["AL", "BO"]
}

test "a tail bends past the v in a word, as it does past any other letter" {
  expect speakers_of([`     \`, `      \--> ANA`, each("      (v.o.)", "      (o.s.)")]) == ["ANA"]
  expect speakers_of(["      /smoke", each("   t.v|", "   t.x|"), "      |", "     ANA"]) == ["ANA"]
  expect speakers_of(["     |", "    /vapor", "   /", "ANA"]) == ["ANA"]
}

test "a slash stays in writing when a tail points at the v beside it" {
  page = page_with(["        |", "        |", "  Ana / v.o.", "  .----.", "  | So |", "  '----'"])
  expect page.balloons.map(balloon => balloon.speakers) == [["Ana / v.o"], []]
}

test "a v in a number after a name is part of that name" {
  page = page_with(["        |", "INT. 24/v/o at dusk"])
  expect page.balloons[0].speakers == ["INT. 24/v/o"]
  expect page.panels[0].description == "INT. 24/v/o at dusk"
}

test "a word of nothing but v's isn't a loose line" {
  page = page_with([each("     vv", "                vv")])
  expect page.balloons[0].tail_ends == [] and page.warnings == []
  expect page.panels[0].description == "vv"
}

// Words are joined into a description, in which every slash, v and o is in writing.
table Written | text: Str {
  initial     | "w"
  name        | "ANA"
  abbreviated | "INT."
  bracketed   | "(day)"
  quoted      | "'Al'"
  trailing    | "so..."
  hyphenated  | "B-roll"
  number      | "24"
  accented    | "é"
  wide        | "夜"
  numeral     | "٣"
  voice_over  | "v/o"
  video       | "a/v"
  dotted      | "v.o."
  aside       | "(v.o.)"
  verses      | "vv."
  vehicle     | "van"
  without     | "w/o"
  off_screen  | "o.s."
}

table Joint | text: Str {
  space     | " "
  tight     | "/"
  trailing  | "/ "
  leading   | " /"
  spaced    | " / "
  address   | "://"
  prefix    | "-/"
  doubled   | " // "
  dashed    | " -/ "
  versus    | " v "
  court     | " v. "
  either    | " o "
  elided    | " o' "
}

type MoreWords = List<(Joint, Written)> where 1 <= it.size <= 3

fn joined(first: Written, more: MoreWords) -> Text {
  first.text + more.map(((joint, word)) => "{joint.text}{word.text}").join("")
}

// The margin leaves room for a balloon to lie wholly to the left of the description.
const margin = 8
const wide = 60

// A balloon slides along over the description and a caption under it, in its panel or the next.
test "a description with strokes in it changes no balloon, and comes out whole" (
  first: Written,
  more: MoreWords,
  has_border_above: Bool,
  has_border_below: Bool,
) {
  description = joined(first, more)
  for indent in 0..=margin + unicode.display_width(description) {
    var lines = indented(indent, [" BO", "  |", ".----.", "| Hi |", "'----'"])
    if has_border_above { lines.push(divider) }
    lines.append(indented(margin, [description]))
    if has_border_below { lines.push(divider) }
    lines.append(indented(indent, [".----.", "| So |", "'----'"]))

    page = sketch.read(in_panel(lines, wide))[0]
    expect page.balloons.map(balloon => balloon.speakers) == [["BO"], []]
    expect page.balloons.map(balloon => balloon.tail_ends) == [[Point { x: indent + 3, y: 2 }], []]
    expect page.panels.map(panel => panel.description).join("") == description
    expect page.warnings == []
  }
}

// The second line slides along under the first, so that their strokes line up in every way.
test "two lines of description change no caption, and come out whole" (
  upper: (Written, Joint, Written),
  lower: (Written, Joint, Written),
  has_border_between: Bool,
) {
  first = joined(upper.0, [(upper.1, upper.2)])
  second = joined(lower.0, [(lower.1, lower.2)])
  rim = "-".repeat(wide - 2)
  caption: List<Text> = [".{rim}.", row("So", rim.size), "'{rim}'"]
  for indent in 0..=2 * 18 {
    var lines = caption + indented(18, [first])
    if has_border_between { lines.push(divider) }
    lines.append(indented(indent, [second]) + caption)

    page = sketch.read(in_panel(lines, wide))[0]
    expect page.balloons.map(balloon => balloon.tail_ends) == [[], []] and page.warnings == []
    expect page.panels.map(panel => panel.description).join(" ") == "{first} {second}"
  }
}

// Each v that's in a word gets a tail in turn, from above or from below.
test "a tail stops before the v in a word, and its speaker is whole" (
  first: Written,
  more: MoreWords,
) {
  description = joined(first, more)
  (stroke, dx, dy) = each(("|", 0, 1), (`\`, 1, 1), ("/", -1, 1), ("|", 0, -1))
  for at, byte in description.bytes {
    if byte != 'v'
        or [" v ", " v. "].any(alone => description[max(at - 1, 0)..].starts_with(alone)) {
      continue
    }

    x = margin + unicode.display_width(description[..at])
    balloon = indented(x - 2 * dx - 2, [".----.", "| Hi |", "'----'"])
    rows =
      indented(x - 2 * dx, [stroke]) + indented(x - dx, [stroke]) + indented(margin, [description])
    inside = if dy > 0 { balloon + rows } else { rows.reversed() + balloon }
    page = sketch.read(in_panel(inside, wide))[0]
    start = (description[..at].find_last(' ') else -1) + 1
    word = description[start..].cut(' ').0
    if word[0].is_digit() and page.panels[0].description == description {
      // As in "Enter GUARD 2", a number goes on with a name in capitals, and the sentence is kept.
      expect page.balloons[0].speakers.any(name => name.contains(" {word.trim_chars(".")}"))
    } else {
      expect page.balloons[0].speakers == [description.trim_chars(".")]
    }

    expect page.warnings == []
    expect page.balloons[0].tail_ends == [Point { x: x - dx + 1, y: if dy > 0 { 5 } else { 2 } }]
  }
}

// Two balloons hide all of a panel's height but the description's line. The panels above have their
// gutter in line with each of the slashes in turn, so that their sides could seem to run on, and
// perhaps to meet those of panels below.
test "a description with slashes changes no panel" (first: Written, more: MoreWords) {
  description = joined(first, more)
  (corners, sides) = each(("+", "|"), ("++", "||"), ("+ +", "| |"))
  has_row_below = each(false, true)
  for at, byte in description.bytes {
    if byte != '/' { continue }
    left = margin + unicode.display_width(description[..at])
    split = "+{"-".repeat(left)}{corners}{"-".repeat(wide - left - corners.size)}+"
    pair: List<Text> = [split, row(" ".repeat(left) + sides, wide), split]
    border = rule(wide)
    (before, after) = (border[..left], border[left + 6..])
    inside = indented(left - 1, ["| Hi |", "'----'"])
      + indented(margin, [description])
      + indented(left - 1, [".----.", "| So |"])
    middle = "{before}.----.{after}\n{inside.map(line => row(line, wide)).join("\n")}\n{before}'----'{after}"

    page = sketch.read((pair + [middle] + if has_row_below { pair } else { [] }).join("\n"))[0]
    blanks = List<Text>.filled(if has_row_below { 4 } else { 2 }, "")
    expect page.panels.map(panel => panel.description) == blanks + [description]
    expect page.balloons.map(balloon => balloon.tail_ends) == [[], []] and page.warnings == []
  }
}

test "a balloon that's joined to two others has both of their speakers" {
  page = page_with(["", "     .-. .-. .-.", "AL <-|a|-|b|-|c|-> BO", "     '-' '-' '-'"])
  expect page.balloons[1..].map(balloon => balloon.speakers) == [["AL"], ["BO", "AL"], ["BO"]]
}

type Links = List<(Bool, Bool)> where 1 <= it.size <= 7

// Each balloon in a row may have a tail of its own, and may be joined to the next.
test "a balloon with no tail has the tails of the nearest on each side of its chain" (
  links: Links,
) {
  var lines: List<Text> = ["", "", "", "", ""]
  for at, (has_tail, is_joined) in links {
    lines[0].add(".-.   ")
    lines[1].add(if is_joined and at + 1 < links.size { "|a|---" } else { "|a|   " })
    lines[2].add("'-'   ")
    lines[3].add(if has_tail { " |    " } else { "      " })
    lines[4].add(if has_tail { " N{at}   " } else { "      " })
  }

  page = sketch.read(in_panel(lines.map(line => " {line}"), wide))[0]
  for at, balloon in page.balloons {
    sources = List.filled_by(links.size, other => other).filter(other => {
      (left, right) = (min(at, other), max(at, other))
      links[left..right].all(link => link.1)
        and links[other].0
        and links[left..=right].count(link => link.0) == 1
    })

    expect balloon.speakers.sorted() == sources.map(other => "N{other}")
    expect balloon.tail_ends.map(end => end.x).sorted() == sources.map(other => 6 * other + 3)
  }
}
