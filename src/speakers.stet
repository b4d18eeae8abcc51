// Finds the name that a tail points at.
import unicode
import ./geometry { Rect, Step }
import ./grid { Grid }
import ./lettering { Phrase, Word }
import ./page { panel_at }
import ./tails { Tail }

// `label` has the words if the name stands alone, and is empty if it's part of a sentence.
pub data Name { text: Text, label: List<Word> }

// Where a name may be, from the tail's tip, nearest first.
fn reach(way: Step) -> List<Step> {
  (dx, dy) = (way.dx, way.dy)
  offsets: List<(Int, Int)> = if dy == 0 {
    [(dx, 0), (2 * dx, 0), (3 * dx, 0)]
  } else if dx == 0 {
    [(0, dy), (-1, dy), (1, dy), (0, 2 * dy)]
  } else {
    [(dx, dy), (0, dy), (dx, 0), (2 * dx, dy), (2 * dx, 0), (2 * dx, 2 * dy)]
  }

  offsets.map(((x, y)) => Step { dx: x, dy: y })
}

fn is_capitals(word: Word) -> Bool {
  word.text.char_list().any(c => unicode.is_upper(c))
    and not word.text.char_list().any(c => unicode.is_lower(c))
}

// In "Enter GUARD 2, running", the name is the words in capitals, with any number after them. If
// the tail points at some other word, the name is the whole phrase.
fn name_in(phrase: Phrase, pointed_at: Int) -> Name {
  words = phrase.words
  var from = 0, to = words.size
  if is_capitals(words[pointed_at]) {
    from = pointed_at
    to = pointed_at + 1
    while from > 0 and is_capitals(words[from - 1]) { from -= 1 }
    while to < words.size and (is_capitals(words[to]) or words[to].text[0].is_digit()) { to += 1 }
  }

  text = words[from..to].map(word => word.text).join(" ")
  Name {
    text: text.trim_chars(punctuation),
    label: if to - from == words.size { words } else { [] },
  }
}

const punctuation = ascii_set(".,:;")

// A name has to be in the same panel as the tail's end. The tails have to be marked on the grid.
pub fn name(grid: Grid, frames: [Rect], tail: Tail) -> Name? {
  tip = tail.tip()
  for offset in reach(tip.way) {
    at = tip.at.plus(offset)
    phrase = lettering.phrase_at(grid, at) else continue
    if panel_at(frames, at) != panel_at(frames, tail.end(frames)) { continue }
    if not phrase.text().char_list().any(c => unicode.is_letter(c) or c.is_digit()) { continue }
    if phrase.is_line_art(grid) { continue }

    pointed_at = phrase.words.count(word => word.at.x <= at.x) - 1
    return name_in(phrase, pointed_at)
  }

  none
}
