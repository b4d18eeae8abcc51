// Tells a stroke from writing, since a `/`, a `-`, a `v` or an `o` may be either.
//
// A character's run is the unbroken writing around it on its line. The character is "in a word" if
// its run has another letter or a digit. It's "among words" if it's in a word, or if its run has a
// word one space away on each side.
//
// The answer depends on who asks. This is when each question takes a character for writing:
//
//                    `/`                   `-`                         `v`
//   can_be_stroke    plain on both sides   that, or between letters    plain on either side
//   can_cross_alone  among words           never                       (isn't asked)
//   is_only_writing  among words           among words, but not first  among words, or by a slash
//   is_line_art      among words           never                       in a word
//   can_be_stray     among words           never                       always
//   may_stop_border  among words           among words                 never
//
// A tail takes the most while it's followed, since a real one may brush a word. It's only judged as
// a whole afterward.
import unicode
import ./geometry { Point, Rect, Step, east, south, west }
import ./grid { Grid }
import ./lettering { Phrase, is_space, is_written }
import ./page { panel_at }

// True for a character that no line or box is drawn with, such as a letter, an o or a comma.
fn is_plain(grid: Grid, at: Point) -> Bool {
  grid.role(at) is :free and grid.ink(at) is :writing | :bubble
}

fn plain_sides(grid: Grid, at: Point) -> Int {
  [west, east].count(side => is_plain(grid, at.plus(side)))
}

// A digit of any script, such as ٣, makes a word that a stroke can be in.
fn has_letter_or_any_digit(text: Str) -> Bool {
  text.char_list().any(c => unicode.is_letter(c) or unicode.is_digit(c))
}

// Only 0 to 9 count toward a speaker's name or a sentence, so ٣ alone is no name.
pub fn has_letter_or_ascii_digit(text: Str) -> Bool {
  text.char_list().any(c => unicode.is_letter(c) or c.is_digit())
}

// True if one is written here. A wide one's text is all in its first cell.
fn is_letter_or_digit(grid: Grid, at: Point) -> Bool {
  if not is_written(grid, at) { return false }

  first = if grid.text(at, 1).is_empty() { at.plus(west) } else { at }
  has_letter_or_any_digit(grid.text(first, 1))
}

// True if a letter or a digit is written from here on, before the next gap.
fn starts_word(grid: Grid, from: Point, way: Step) -> Bool {
  var at = from
  while is_written(grid, at) {
    if is_letter_or_digit(grid, at) { return true }
    at = at.plus(way)
  }

  false
}

fn is_in_word(grid: Grid, at: Point) -> Bool {
  [west, east].any(side => starts_word(grid, at.plus(side), side))
}

// True if a word is one space beyond that end of a character's run.
fn has_word_beside(grid: Grid, at: Point, side: Step) -> Bool {
  var gap = at.plus(side)
  while is_written(grid, gap) { gap = gap.plus(side) }
  is_space(grid, gap) and starts_word(grid, gap.plus(side), side)
}

fn is_among_words(grid: Grid, at: Point) -> Bool {
  is_in_word(grid, at) or [west, east].all(side => has_word_beside(grid, at, side))
}

fn is_slash(grid: Grid, at: Point) -> Bool { is_written(grid, at) and grid.text(at, 1) == "/" }

fn is_slash_among_words(grid: Grid, at: Point) -> Bool {
  is_slash(grid, at) and is_among_words(grid, at)
}

// To a tail, such a hyphen is one more letter.
fn is_hyphen_between_letters(grid: Grid, at: Point) -> Bool {
  grid.ink(at).runs(east) and [west, east].all(side => is_letter_or_digit(grid, at.plus(side)))
}

// Questions that are asked while a tail is followed.

// The slash in "and/or", the hyphen in "Liv-Ann" and the v in "over" are no part of a line.
pub fn can_be_stroke(grid: Grid, at: Point) -> Bool {
  too_many = if grid.ink(at) == :arrow(south) { 1 } else { 2 }
  grid.role(at) is :free | :held
    and plain_sides(grid, at) < too_many
    and not is_hyphen_between_letters(grid, at)
}

// The o in "door" is no bubble.
pub fn can_be_bubble(grid: Grid, at: Point) -> Bool {
  grid.role(at) is :free | :held and grid.ink(at) is :bubble and plain_sides(grid, at) == 0
}

// A tail may pass at a slant behind a stroke that goes on at neither end, but not the slash in
// "w/".
pub fn can_cross_alone(grid: Grid, at: Point) -> Bool { not is_slash_among_words(grid, at) }

// A tail that points at the v in "INT./van" stops before it, and doesn't turn aside along the
// slash.
pub fn joins_v_to_word(grid: Grid, at: Point, ahead: Point) -> Bool {
  side = if at.x < ahead.x { west } else { east }
  at.y == ahead.y
    and is_v_in_word(grid, ahead)
    and (starts_word(grid, at.plus(side), side) or has_word_beside(grid, at, side))
}

// Questions about a tail that has been followed. Other tails end a run, once they're held.

// A line or a trail that leaves its balloon with a /, a v or an o is no tail if all its strokes are
// among words. A v that touches a slash is what makes a word of "v/", so it's writing along with
// that slash.
pub fn is_only_writing(grid: Grid, cells: [Point]) -> Bool {
  first = cells[0]
  if grid.text(first, 1) is not "/" | "v" | "o" { return false }

  cells.all(at => is_among_words(grid, at))
    or (grid.text(first, 1) == "v" and [west, east].any(side => is_slash(grid, first.plus(side))))
}

// Such a v is never an arrowhead.
pub fn is_v_in_word(grid: Grid, at: Point) -> Bool {
  grid.has(at) and grid.text(at, 1) == "v" and is_in_word(grid, at)
}

// An o is only a bubble if its run has nothing else in it.
pub fn is_whole_run(grid: Grid, at: Point) -> Bool {
  not [west, east].any(side => is_written(grid, at.plus(side)))
}

// Questions about what the tails leave over.

fn is_leftover_stroke(grid: Grid, at: Point) -> Bool {
  grid.role(at) is :free
    and grid.ink(at) is :line(_) | :arrow(_)
    and not is_slash_among_words(grid, at)
}

// True if a phrase is only lines and arrowheads, as a tail is when it has come off its balloon.
pub fn is_line_art(grid: Grid, phrase: Phrase) -> Bool {
  phrase.words.all(word => {
    List
      .filled_by(word.width, column => word.at.toward(east, column))
      .all(at => is_leftover_stroke(grid, at) and not is_v_in_word(grid, at))
  })
}

// True if this could be a piece of a tail at either end of some writing. There, a v is a letter
// even if it's a space away, as in "Ana v".
pub fn can_be_stray(grid: Grid, at: Point) -> Bool {
  is_leftover_stroke(grid, at) and grid.text(at, 1) != "v"
}

// Strays such as those in "Wait--" and "<sigh>" are writing, unless they're near a balloon or a
// tail.
pub fn may_be_punctuation(stray: Str) -> Bool {
  stray is "-" | "--" or stray.bytes.all(byte => byte is '<' | '>' | '^')
}

// True for an o in a panel that has no writing within a space of it. A panel's number counts as
// writing either way: it's in the o's phrase until it's marked, and has its own role after that.
pub fn is_loose_bubble(grid: Grid, frames: [Rect], phrase: Phrase) -> Bool {
  at = phrase.at()
  follows_number = is_space(grid, at.plus(west)) and grid.role(at.toward(west, 2)) is :number
  phrase.text() == "o" and not follows_number and panel_at(frames, at) is not none
}

// Questions that are asked while frames are found, which is before any tail is.

// To a border, any line in the writing looks like a tail that crosses it. So a border that's only a
// guess may end at one.
pub fn may_stop_border(grid: Grid, at: Point) -> Bool {
  grid.role(at) is :free and grid.ink(at) is :line(_) and is_among_words(grid, at)
}

// True for writing that shows a space to be a panel. An o between spaces or borders doesn't, since
// it may be part of a trail, which can run through a gutter.
pub fn is_sign_of_panel(grid: Grid, at: Point) -> Bool {
  grid.role(at) is :free and match grid.ink(at) {
    :writing => true
    :bubble => [west, east].map(side => at.plus(side)).any(beside => {
      is_written(grid, beside) and grid.ink(beside) is not :line(_) | :corner
    })
    else => false
  }
}
