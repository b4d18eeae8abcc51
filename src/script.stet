// What the column has to say, apart from how it's laid out. Only claims use this.
import ./page { Balloon, Page }
import ./sequence { Sequence, Shot }

pub spec fn is_blank(byte: u8) -> Bool { byte is ' ' | '\t' | '\n' | '\r' | 0x0c }

pub spec fn unspaced(text: [u8]) -> [u8] { text.filter(byte => not is_blank(byte)) }

// Leaves out the spaces, the line breaks and the three characters that frames are drawn with. A
// balloon's round corners stay, so that even an empty one shows.
pub spec fn writing(text: [u8]) -> [u8] {
  text.filter(byte => not is_blank(byte) and byte is not '+' | '-' | '|')
}

pub spec fn unspaced_on(lines: [Text]) -> [u8] { lines.flat_map(line => unspaced(line)) }
pub spec fn writing_on(lines: [Text]) -> [u8] { lines.flat_map(line => writing(line)) }

pub proof fn words_have_all_but_spaces(text: [u8]) {
  decreases text.size
  claim text.word_list().flat_map(word => unspaced(word)) == unspaced(text)

  start = text.word_start(0)
  prove unspaced(text[..start]) == []
  if start < text.size {
    end = text.word_end(start + 1)
    words_have_all_but_spaces(text[end..])
  }
}

pub proof fn writing_ignores_spaces(text: [u8]) { claim writing(unspaced(text)) == writing(text) }

pub proof fn lines_ignore_spaces(lines: [Text]) {
  claim writing(unspaced_on(lines)) == writing_on(lines)

  if lines.last() is some(last) {
    lines_ignore_spaces(lines[..lines.size - 1])
    writing_ignores_spaces(last)
  }
}

// Who says or thinks it, and then what's said, between the balloon's top and bottom corners.
pub spec fn of_balloon(balloon: Balloon) -> [u8] {
  speakers = if balloon.speakers.is_empty() {
    writing("?")
  } else {
    writing(balloon.speakers.join(" & "))
  }

  mark = if balloon.is_thought { writing("(thought)") } else { [] }
  heading = if balloon.tail_ends.is_empty() { [] } else { speakers + mark + [':'] }
  heading + ['.', '.'] + writing(balloon.text) + ['\'', '\'']
}

pub spec fn of_balloons(page: Page, balloons: [Int]) -> [u8] {
  balloons.flat_map(at => if page.balloons.get(at) is some(balloon) {
    of_balloon(balloon)
  } else {
    []
  })
}

pub spec fn heading(page: Page, sequence: Sequence, panel: Int) -> [u8] {
  description = page.panels.get(panel)?.description else ""
  label = sequence.label_of(panel)
  if sequence.hosts.get(panel) is some(some(host)) {
    "[" + label + ", inset of " + sequence.label_of(host) + "] " + description
  } else {
    "[" + label + "] " + description
  }
}

pub spec fn of_shot(page: Page, sequence: Sequence, shot: Shot) -> [u8] {
  writing(heading(page, sequence, shot.panel)) + of_balloons(page, shot.balloons)
}

pub spec fn title(page: Page, page_number: Int) -> [u8] {
  if page.title.is_empty() {
    "== Page " + signed_decimal(page_number) + " =="
  } else {
    "== " + page.title + " =="
  }
}

pub spec fn of_page(page: Page, sequence: Sequence) -> [u8] {
  writing(title(page, sequence.page_number))
    + sequence.shots.flat_map(shot => of_shot(page, sequence, shot))
}
