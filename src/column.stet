// Draws a sequence as one narrow column of text.
import unicode
import ./page { Balloon, Page }
import ./script { unspaced, unspaced_on, writing, writing_on }
import ./sequence { Sequence, Shot }

// The narrowest column has room for a short word in a balloon in an inset.
pub type Width = Int where 20 <= it <= 1000

// A box's two sides, each with a space.
const box_margin = 4

fn add_to_last(edit lines: List<Text>, text: Str) {
  claim unspaced_on(lines) == unspaced_on(old lines) + unspaced(text)

  lines[lines.size - 1].add(text)
  prove lines[..lines.size - 1] == (old lines)[..lines.size - 1]
}

// Letters that join up, as in Devanagari or old Korean, are only parted if they'd overrun a line.
fn first_character(word: Str, width: Int) -> Str {
  require width >= 2  // Any one letter fits.
  claim word.starts_with(result)

  // No emoji is this long, and a very long run isn't measured again for each line.
  var joined = unicode.first_graphemes(word.first_bytes(256), 1)
  while unicode.display_width(joined) > width { joined = joined.first_bytes(joined.size - 1) }

  joined
}

// Breaks lines at spaces, and inside a word only if it's wider than a whole line.
fn wrap(text: Str, width: Int) -> List<Text> {
  // Nothing but spaces is ever lost, added or moved.
  claim unspaced_on(result) == unspaced(text)
  claim writing_on(result) == writing(text)

  var lines = List<Text>(), room = 0
  proof script.words_have_all_but_spaces(text)
  for word in text.words() {
    invariant unspaced_on(lines) + _rest.remaining().flat_map(each => unspaced(each))
      == unspaced(text)

    spec before = unspaced_on(lines)
    if unicode.display_width(word) < room {
      add_to_last(edit lines, " ")
      room -= 1
    } else {
      lines.push("")
      room = width
    }

    var rest = word
    while not rest.is_empty() {
      invariant unspaced_on(lines) + unspaced(rest) == before + unspaced(word)

      character = first_character(rest, width)
      prove rest == character + rest[character.size..]
      rest = rest[character.size..]
      columns = unicode.display_width(character)
      if columns > room {
        lines.push("")
        room = width
      }

      add_to_last(edit lines, character)
      room -= columns
    }
  }

  proof script.lines_ignore_spaces(lines)
  proof script.writing_ignores_spaces(text)
  lines
}

fn between_sides(line: Str, width: Int) -> Text {
  claim writing(result) == writing(line)

  padded = unicode.pad_end(line, width)
  prove padded == line + padded[line.size..]
  prove writing(padded[line.size..]) == []
  "| {padded} |"
}

fn boxed(lines: [Text], inner_width: Int, top_corner: Str, bottom_corner: Str) -> List<Text> {
  claim writing_on(result)
    == writing(top_corner)
      + writing(top_corner)
      + writing_on(lines)
      + writing(bottom_corner)
      + writing(bottom_corner)

  rule = "-".repeat(inner_width + 2)
  var box: List<Text> = ["{top_corner}{rule}{top_corner}"]
  prove writing(rule) == []
  for at, line in lines {
    invariant writing_on(box) == writing(top_corner) + writing(top_corner) + writing_on(lines[..at])

    box.push(between_sides(line, inner_width))
  }

  box.push("{bottom_corner}{rule}{bottom_corner}")
  box
}

fn framed(lines: [Text], width: Int) -> List<Text> {
  claim writing_on(result) == writing_on(lines)

  boxed(lines, width - box_margin, "+", "+")
}

// A caption has no line for its speaker.
fn spoken(balloon: Balloon, width: Int) -> List<Text> {
  claim writing_on(result) == script.of_balloon(balloon)

  lines = wrap(balloon.text, width - box_margin)
  widest = lines.map(line => unicode.display_width(line)).max() else 0
  bubble = boxed(lines, widest, ".", "'")
  if balloon.tail_ends.is_empty() { return bubble }

  speakers = if balloon.speakers.is_empty() { "?" } else { balloon.speakers.join(" & ") }
  heading = if balloon.is_thought { "{speakers} (thought):" } else { "{speakers}:" }
  wrap(heading, width) + bubble
}

fn contents(page: Page, sequence: Sequence, shot: Shot, width: Int) -> List<Text> {
  claim writing_on(result) == script.of_shot(page, sequence, shot)

  var label = sequence.label(shot.panel)
  if sequence.hosts[shot.panel] is some(host) { label.add(", inset of {sequence.label(host)}") }
  var lines = wrap("[{label}] {page.panels[shot.panel].description}", width)
  prove writing_on(lines) == writing(script.heading(page, sequence, shot.panel))
  for at, balloon in shot.balloons {
    invariant writing_on(lines)
      == writing(script.heading(page, sequence, shot.panel))
        + script.of_balloons(page, shot.balloons[..at])

    lines.push("")
    lines.append(spoken(page.balloons[balloon], width))
  }

  lines
}

fn add_inset(edit bodies: List<List<Text>>, take inset: List<Text>) {
  claim bodies.flat_map(body => writing_on(body))
    == (old bodies).flat_map(body => writing_on(body)) + writing_on(old inset)

  edit body = bodies[bodies.size - 1]
  body.push("")
  body.append(inset)
  prove bodies[..bodies.size - 1] == (old bodies)[..bodies.size - 1]
}

// Insets are drawn inside their outermost host's frame, all at one depth so that they never run out
// of room.
pub fn draw(page: Page, sequence: Sequence, width: Width) -> List<Text> {
  // It has the title, and then each shot with each of its balloons, once and in order.
  claim writing_on(result) == script.of_page(page, sequence)

  var bodies = List<List<Text>>()
  inner = width - box_margin
  for at, shot in sequence.shots {
    invariant bodies.flat_map(body => writing_on(body))
      == sequence.shots[..at].flat_map(each => script.of_shot(page, sequence, each))

    if sequence.hosts[shot.panel] is none {
      bodies.push(contents(page, sequence, shot, inner))
    } else {
      add_inset(edit bodies, framed(contents(page, sequence, shot, inner - box_margin), inner))
    }
  }

  title = if page.title.is_empty() { "Page {sequence.page_number}" } else { page.title }
  var lines = wrap("== {title} ==", width)
  prove writing_on(lines) == writing(script.title(page, sequence.page_number))
  for at, body in bodies {
    invariant writing_on(lines)
      == writing(script.title(page, sequence.page_number))
        + bodies[..at].flat_map(each => writing_on(each))

    lines.push("")
    lines.append(framed(body, width))
  }

  lines
}
