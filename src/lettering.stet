// Reads the writing that's loose on the page, outside balloons.
import ./geometry { Point, east, west }
import ./grid { Grid, Role }

pub data Word { at: Point, width: Int, text: Text }

// Words with single spaces between them. A wider gap, a border or a tail ends a phrase.
pub type Phrase { pub readonly words: List<Word> } where not words.is_empty()

pub fn Phrase.at(self) -> Point { @words[0].at }
pub fn Phrase.text(self) -> Text { @words.map(word => word.text).join(" ") }

// The phrase's last cell.
pub fn Phrase.end(self) -> Point {
  last = @words[@words.size - 1]
  last.at.toward(east, last.width - 1)
}

// True if any character is here that has no other role, even one that could be a stroke.
pub fn is_written(grid: Grid, at: Point) -> Bool {
  grid.role(at) is :free and grid.ink(at) is not :blank
}

pub fn is_space(grid: Grid, at: Point) -> Bool { grid.role(at) is :free and grid.ink(at) is :blank }

fn is_in_phrase(grid: Grid, at: Point) -> Bool {
  is_written(grid, at)
    or (is_space(grid, at) and is_written(grid, at.plus(west)) and is_written(grid, at.plus(east)))
}

fn word_from(grid: Grid, at: Point) -> Word {
  var width = 1
  while is_written(grid, at.toward(east, width)) { width += 1 }
  Word { at, width, text: grid.text(at, width) }
}

fn phrase_from(grid: Grid, start: Point) -> Phrase {
  var words: List<Word> = [word_from(grid, start)]
  var end = start.toward(east, words[0].width)
  while is_in_phrase(grid, end) {
    word = word_from(grid, end.plus(east))
    end = word.at.toward(east, word.width)
    words.push(word)
  }

  Phrase { words }
}

// Returns the phrase that's written at a point, or that has a space there.
pub fn phrase_at(grid: Grid, at: Point) -> Phrase? {
  if not is_in_phrase(grid, at) { return none }

  var start = at
  while is_in_phrase(grid, start.plus(west)) { start = start.plus(west) }
  phrase_from(grid, start)
}

// Returns the phrases in the cells that are still free, line by line.
pub fn phrases(grid: Grid) -> List<Phrase> {
  grid.points()
    .filter(at => is_written(grid, at) and not is_in_phrase(grid, at.plus(west)))
    .map(start => phrase_from(grid, start))
}

// Keeps a word out of its panel's description.
pub fn mark(edit grid: Grid, word: Word, role: Role) {
  for column in 0..word.width { grid.mark(word.at.toward(east, column), role) }
}
