// Draws a sequence as one narrow column of text.
import unicode
import ./page { Balloon, Page }
import ./sequence { Sequence, Shot }

// The narrowest column has room for a short word in a balloon in an inset.
pub type Width = Int where 20 <= it <= 1000

// A box's two sides, each with a space.
const box_margin = 4

// Breaks lines at spaces, and inside a word only if it's wider than a whole line.
fn wrap(text: Str, width: Int) -> List<Text> {
  var lines = List<Text>(), room = 0
  for word in text.words() {
    if unicode.display_width(word) < room {
      lines[lines.size - 1].add(" ")
      room -= 1
    } else {
      lines.push("")
      room = width
    }

    for character in unicode.graphemes(word) {
      columns = unicode.display_width(character)
      if columns > room {
        lines.push("")
        room = width
      }

      lines[lines.size - 1].add(character)
      room -= columns
    }
  }

  lines
}

fn boxed(lines: [Text], inner_width: Int, top_corner: Str, bottom_corner: Str) -> List<Text> {
  rule = "-".repeat(inner_width + 2)
  var box: List<Text> = ["{top_corner}{rule}{top_corner}"]
  for line in lines { box.push("| {unicode.pad_end(line, inner_width)} |") }
  box.push("{bottom_corner}{rule}{bottom_corner}")
  box
}

fn framed(lines: [Text], width: Int) -> List<Text> { boxed(lines, width - box_margin, "+", "+") }

// A caption has no line for its speaker.
fn spoken(balloon: Balloon, width: Int) -> List<Text> {
  lines = wrap(balloon.text, width - box_margin)
  widest = lines.map(line => unicode.display_width(line)).max() else 0
  bubble = boxed(lines, widest, ".", "'")
  if balloon.tail_ends.is_empty() { return bubble }

  speakers = if balloon.speakers.is_empty() { "?" } else { balloon.speakers.join(" & ") }
  wrap("{speakers}:", width) + bubble
}

fn contents(page: Page, sequence: Sequence, shot: Shot, width: Int) -> List<Text> {
  var label = sequence.label(shot.panel)
  if sequence.hosts[shot.panel] is some(host) { label.add(", inset of {sequence.label(host)}") }
  var lines = wrap("[{label}] {page.panels[shot.panel].description}", width)
  for balloon in shot.balloons {
    lines.push("")
    lines.append(spoken(page.balloons[balloon], width))
  }

  lines
}

// Insets are drawn inside their outermost host's frame, all at one depth so that they never run out
// of room.
pub fn draw(page: Page, sequence: Sequence, width: Width) -> List<Text> {
  var bodies = List<List<Text>>()
  inner = width - box_margin
  for shot in sequence.shots {
    if sequence.hosts[shot.panel] is none {
      bodies.push(contents(page, sequence, shot, inner))
    } else {
      edit body = bodies[bodies.size - 1]
      body.push("")
      body.append(framed(contents(page, sequence, shot, inner - box_margin), inner))
    }
  }

  title = if page.title.is_empty() { "Page {sequence.page_number}" } else { page.title }
  var lines = wrap("== {title} ==", width)
  for body in bodies {
    lines.push("")
    lines.append(framed(body, width))
  }

  lines
}
