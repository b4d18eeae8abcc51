// Finds the name that a tail points at.
import unicode
import ./geometry { Rect, Step }
import ./grid { Grid }
import ./lettering { Phrase, Word }
import ./page { panel_at }
import ./strokes { has_letter_or_ascii_digit }
import ./tails/tail { Tail }

// `label` has the words if the name stands alone, and is empty if it's part of a sentence.
pub data Name { text: Text, label: List<Word>, may_be_sentence: Bool }

// Where a name may be, from the tail's tip, nearest first.
fn reach(way: Step) -> List<Step> {
  (dx, dy) = (way.dx, way.dy)
  offsets: List<(Int, Int)> = if dy == 0 {
    [(dx, 0), (2 * dx, 0), (3 * dx, 0)]
  } else if dx == 0 {
    [(0, dy), (-1, dy), (1, dy), (0, 2 * dy)]
  } else {
    [(dx, dy), (0, dy), (dx, 0), (2 * dx, dy), (2 * dx, 0), (2 * dx, 2 * dy)]
  }

  offsets.map(((x, y)) => Step { dx: x, dy: y })
}

fn is_capitals(word: Word) -> Bool {
  word.text.char_list().any(c => unicode.is_upper(c))
    and not word.text.char_list().any(c => unicode.is_lower(c))
}

// True if a word goes on with the name that's just before it. The 30 in "ANA, 30, waits" doesn't,
// and nor does the A in "ANA. A storm".
fn continues_name(words: [Word], at: Int) -> Bool {
  (before, word) = (words[at - 1].text, words[at])
  mark = before[before.size - 1]
  if not is_capitals(word) {
    return word.text[0].is_digit() and (mark == '.' or not punctuation.has(mark))
  }

  starts_clause =
    word.text is "A" | "I" and words.get(at + 1) is some(next) and not is_capitals(next)
  not (starts_clause and punctuation.has(mark))
}

// Returns each run of words in capitals, with any number after them, as its start and end.
fn capital_runs(words: [Word]) -> List<(Int, Int)> {
  var runs = List<(Int, Int)>()
  for at, word in words {
    if runs.last() is some((from, to)) and to == at and continues_name(words, at) {
      runs[runs.size - 1] = (from, at + 1)
    } else if is_capitals(word) {
      runs.push((at, at + 1))
    }
  }

  runs
}

// In "Enter GUARD 2, running", the name is GUARD 2 if the tail points at that, or at a space beside
// it. If it points at some other word, the name is the whole phrase.
fn name_in(phrase: Phrase, column: Int) -> Name {
  words = phrase.words
  capitals = capital_runs(words).first_where(((first, end)) => {
    words[first].at.x - 1 <= column <= words[end - 1].at.x + words[end - 1].width
  })

  (from, to) = capitals else (0, words.size)
  text = words[from..to].map(word => word.text).join(" ")
  Name {
    text: text.trim_chars(punctuation),
    label: if to - from == words.size { words } else { [] },
    may_be_sentence: capitals is none
      and words.count(word => has_letter_or_ascii_digit(word.text)) >= 3,
  }
}

const punctuation = ascii_set(".,:;")

// A name has to be in the same panel as the tail's end. The tails have to be held or marked.
pub fn name(grid: Grid, frames: [Rect], tail: Tail) -> Name? {
  tip = tail.tip()
  for offset in reach(tip.way) {
    at = tip.at.plus(offset)
    phrase = lettering.phrase_at(grid, at) else continue
    if panel_at(frames, at) != panel_at(frames, tail.end(frames)) { continue }
    if not has_letter_or_ascii_digit(phrase.text()) { continue }
    if strokes.is_line_art(grid, phrase) or strokes.is_loose_bubble(grid, frames, phrase) {
      continue
    }

    return name_in(phrase, at.x)
  }

  none
}

// A rough test for a name, which works before the tails are held, since no stroke passes it.
pub fn is_in_reach(grid: Grid, tail: Tail) -> Bool {
  reach(tail.tip().way)
    .map(offset => tail.tip().at.plus(offset))
    .any(at => grid.role(at) is :free and grid.ink(at) is :writing)
}
