// Reads the writing that's loose on the page, outside balloons.
import unicode
import ./geometry { Point, Step, east, west }
import ./grid { Grid }

pub data Word { at: Point, width: Int, text: Text }

// Words with single spaces between them. A wider gap, a border or a tail ends a phrase.
pub type Phrase { pub readonly words: List<Word> } where not words.is_empty()

pub fn Phrase.at(self) -> Point { @words[0].at }
pub fn Phrase.text(self) -> Text { @words.map(word => word.text).join(" ") }

// The phrase's last cell.
pub fn Phrase.end(self) -> Point {
  last = @words[@words.size - 1]
  last.at.toward(east, last.width - 1)
}

pub fn is_written(grid: Grid, at: Point) -> Bool {
  grid.role(at) is :free and grid.ink(at) is not :blank
}

pub fn is_space(grid: Grid, at: Point) -> Bool { grid.role(at) is :free and grid.ink(at) is :blank }

pub fn stands_alone(grid: Grid, at: Point) -> Bool {
  not [west, east].any(side => is_written(grid, at.plus(side)))
}

fn is_in_phrase(grid: Grid, at: Point) -> Bool {
  is_written(grid, at)
    or (is_space(grid, at) and is_written(grid, at.plus(west)) and is_written(grid, at.plus(east)))
}

// True if one is written here. A wide one's text is all in its first cell.
fn is_letter_or_digit(grid: Grid, at: Point) -> Bool {
  if not is_written(grid, at) { return false }

  first = if grid.text(at, 1).is_empty() { at.plus(west) } else { at }
  grid.text(first, 1).char_list().any(c => unicode.is_letter(c) or unicode.is_digit(c))
}

// True if a letter or a digit is written from here on, before the next gap.
fn starts_word(grid: Grid, from: Point, way: Step) -> Bool {
  var at = from
  while is_written(grid, at) {
    if is_letter_or_digit(grid, at) { return true }
    at = at.plus(way)
  }

  false
}

// A character's run is the unbroken writing around it. True if that has some other letter or digit.
fn is_in_word(grid: Grid, at: Point) -> Bool {
  [west, east].any(side => starts_word(grid, at.plus(side), side))
}

// True if a word is one space beyond that end of a character's run.
fn has_word_beside(grid: Grid, at: Point, side: Step) -> Bool {
  var gap = at.plus(side)
  while is_written(grid, gap) { gap = gap.plus(side) }
  is_space(grid, gap) and starts_word(grid, gap.plus(side), side)
}

pub fn is_among_words(grid: Grid, at: Point) -> Bool {
  is_in_word(grid, at) or [west, east].all(side => has_word_beside(grid, at, side))
}

fn is_slash(grid: Grid, at: Point) -> Bool { is_written(grid, at) and grid.text(at, 1) == "/" }

pub fn touches_slash(grid: Grid, at: Point) -> Bool {
  [west, east].any(side => is_slash(grid, at.plus(side)))
}

pub fn is_slash_among_words(grid: Grid, at: Point) -> Bool {
  is_slash(grid, at) and is_among_words(grid, at)
}

// To a tail, such a hyphen is one more letter.
pub fn is_hyphen_in_word(grid: Grid, at: Point) -> Bool {
  grid.ink(at).runs(east) and [west, east].all(side => is_letter_or_digit(grid, at.plus(side)))
}

// Such a v is never an arrowhead.
pub fn is_v_in_word(grid: Grid, at: Point) -> Bool {
  grid.has(at) and grid.text(at, 1) == "v" and is_in_word(grid, at)
}

// True if a character's run goes on to a letter or a digit on that side, or a word comes next.
pub fn has_word_toward(grid: Grid, at: Point, side: Step) -> Bool {
  starts_word(grid, at.plus(side), side) or has_word_beside(grid, at, side)
}

fn word_from(grid: Grid, at: Point) -> Word {
  var width = 1
  while is_written(grid, at.toward(east, width)) { width += 1 }
  Word { at, width, text: grid.text(at, width) }
}

fn phrase_from(grid: Grid, start: Point) -> Phrase {
  var words: List<Word> = [word_from(grid, start)]
  var end = start.toward(east, words[0].width)
  while is_in_phrase(grid, end) {
    word = word_from(grid, end.plus(east))
    end = word.at.toward(east, word.width)
    words.push(word)
  }

  Phrase { words }
}

// Returns the phrase that's written at a point, or that has a space there.
pub fn phrase_at(grid: Grid, at: Point) -> Phrase? {
  if not is_in_phrase(grid, at) { return none }

  var start = at
  while is_in_phrase(grid, start.plus(west)) { start = start.plus(west) }
  phrase_from(grid, start)
}

// Returns the phrases in the cells that are still free, line by line.
pub fn phrases(grid: Grid) -> List<Phrase> {
  grid.points()
    .filter(at => is_written(grid, at) and not is_in_phrase(grid, at.plus(west)))
    .map(start => phrase_from(grid, start))
}

// True if a phrase is only lines and arrowheads, as a tail is when it has come off its balloon.
pub fn Phrase.is_line_art(self, grid: Grid) -> Bool {
  @words.all(word => {
    List.filled_by(word.width, column => word.at.toward(east, column)).all(at => {
      grid.ink(at) is :line(_) | :arrow(_)
        and not is_slash_among_words(grid, at)
        and not is_v_in_word(grid, at)
    })
  })
}

// Keeps a word out of its panel's description.
pub fn mark_label(edit grid: Grid, word: Word) {
  for column in 0..word.width { grid.mark(word.at.toward(east, column), :label) }
}
