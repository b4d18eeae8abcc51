// Crowds things around random tails, which have to be read as they are when they're drawn alone.
import random
import system
import ../doodler { Doodle, Mark, Shape, Sheet, pick }
import ../geometry { Point, Rect, Step, directions }
import ../page { Balloon, Page }
import ../sketch

fn balloon_in(page: Page, text: Str) -> Balloon {
  page.balloons.first_where(balloon => balloon.text == text) else panic("it was drawn")
}

// A failure's log has the drawing.
fn expect_of(sheet: Sheet, holds: Bool) {
  if not holds {
    for line in sheet.text().lines() { Log.line("{system.unquoted_line(line)}") }
  }

  expect holds
}

// Cuts the panel in two near the tail, with a shared border or a gutter.
fn cut_near(edit rng: random.Rng, edit sheet: Sheet, drawn: Doodle) {
  mark = if rng.chance(0.5) { drawn.tail[drawn.tail.size - 1] } else { pick(edit rng, drawn.tail) }
  (at, gutter, whole) = (mark.at.toward(mark.way, rng.between(1, 2)), rng.below(3), sheet.panels[0])
  sheet.panels = if mark.way.dy == 0 or (mark.way.dx != 0 and rng.chance(0.3)) {
    left = at.x + min(mark.way.dx * gutter, 0)
    [Rect { ..whole, right: left }, Rect { ..whole, left: left + gutter }]
  } else {
    top = at.y + min(mark.way.dy * gutter, 0)
    [Rect { ..whole, bottom: top }, Rect { ..whole, top: top + gutter }]
  }
}

fn is_on_border(sheet: Sheet, at: Point) -> Bool { sheet.panels.any(panel => panel.is_outline(at)) }

fn is_in_one_panel(sheet: Sheet, rect: Rect) -> Bool {
  sheet.panels.any(panel => rect.corners().all(at => panel.has(at) and not panel.is_outline(at)))
}

// By README.md, a turn that's right between two balloons is both of theirs, unless it opens toward
// just one of them.
fn shares_first_turn(drawn: Doodle, rect: Rect) -> Bool {
  first = drawn.tail[0]
  across = Step { dx: first.way.dy, dy: first.way.dx }
  first.is_turn()
    and (first.ink == '+' or across.dy == 0)
    and [across, across.reversed()].any(side => rect.has(first.at.plus(side)))
}

// Returns a balloon that's in line with one of the tail's strokes, and as near to it as it can be.
// It covers nothing, and no stroke is drawn right up to it.
fn caption_near(edit rng: random.Rng, sheet: Sheet, drawn: Doodle) -> Rect? {
  mark = pick(edit rng, drawn.tail)
  way = pick(edit rng, [mark.way, mark.way.reversed(), pick(edit rng, directions)])
  offset = Step { dx: -rng.below(7), dy: -rng.below(3) }
  List
    .filled_by(8, steps => doodler.balloon_at(mark.at.toward(way, steps).plus(offset)))
    .first_where(rect => {
      is_in_one_panel(sheet, rect)
        and not drawn.rect.outline().any(((at, _)) => rect.has(at))
        and not drawn.marks().any(each => rect.has(each.at))
        and not drawn.leads_out_of(rect)
        and not shares_first_turn(drawn, rect)
    })
}

// The tail may have a name or none, and may stop at a border or pass behind it.
fn expect_captions_change_nothing(seed: u64, shape: Shape) {
  var rng = random.new(seed)
  for _ in 0..8 {
    drawn = doodler.doodle(edit rng, shape, "ANA")
    var sheet = Sheet.around(drawn.marks().map(mark => mark.at))
    has_name = rng.chance(0.7) or shape is :turning
    sheet.draw(if has_name { drawn.marks() } else { drawn.tail })
    sheet.draw_balloon(drawn.rect, "Hi!")
    cut_near(edit rng, edit sheet, drawn)
    if not is_in_one_panel(sheet, drawn.rect) { continue }
    if drawn.tail.any(mark => mark.is_turn() and is_on_border(sheet, mark.at)) { continue }

    // A border that hides a bend breaks the tail, and the loose piece may fairly be a caption's.
    alone = sketch.read(sheet.text())[0] catch _ { continue }
    has_loose_arrow =
      alone.panels.any(panel => panel.description.find_in(ascii_set("<>")) is not none)
    if has_loose_arrow or not alone.warnings.is_empty() { continue }

    // By README.md, a tail that touches no balloon and has no name may be read from either end.
    if is_on_border(sheet, drawn.tail[0].at) and alone.balloons[0].speakers.is_empty() { continue }

    for _ in 0..6 {
      var crowded = copy sheet
      crowded.draw_balloon(caption_near(edit rng, sheet, drawn) else continue, "So.")
      page = sketch.read(crowded.text())[0]
      is_unchanged = balloon_in(page, "So.").tail_ends == []
        and balloon_in(page, "Hi!") == alone.balloons[0]
        and page.panels == alone.panels
        and page.warnings == []
      expect_of(crowded, is_unchanged)
    }
  }
}

test "a caption that no stroke is drawn up to gets nothing from a tail, and takes nothing from it" (
  seed: u64,
) {
  expect_captions_change_nothing(seed, each(Shape.all))
}

// An inset has a corner at each cell around the tip in turn, wherever it then covers nothing.
test "a corner near the tip changes no tail, unless that could be a piece of a border" (seed: u64) {
  var rng = random.new(seed)
  drawn = doodler.doodle(edit rng, each(Shape.all), "ANA")
  marks = if each(true, false) { drawn.marks() } else { copy drawn.tail }
  tip = drawn.tail[drawn.tail.size - 1]
  var sheet = Sheet.around(drawn.marks().map(mark => mark.at))
  sheet.draw(marks)
  sheet.draw_balloon(drawn.rect, "Hi!")
  alone = sketch.read(sheet.text())[0]
  for side in directions {
    corner = tip.at.plus(side)
    for (left, top) in [(0, 0), (-6, 0), (0, -2), (-6, -2)] {
      inset = doodler.balloon_at(Point { x: corner.x + left, y: corner.y + top })
      taken = marks.map(mark => mark.at) + drawn.rect.outline().map(((at, _)) => at)
      if taken.any(at => inset.has(at)) { continue }

      // A level or upright line that touches a + end on is taken for a piece of a border.
      if marks.any(mark => {
        mark.ink is '-' | '|'
          and inset.corners()
            .any(at => at == mark.at.plus(mark.way) or at.plus(mark.way) == mark.at)
      }) {
        continue
      }

      var crowded = copy sheet
      crowded.panels.push(inset)
      page = sketch.read(crowded.text())[0]
      expect_of(crowded, page.balloons == alone.balloons and page.warnings == [])
    }
  }
}

fn is_within(one: Mark, other: Mark, columns: Int, lines: Int = 0) -> Bool {
  (one.at.x - other.at.x).abs() <= columns and (one.at.y - other.at.y).abs() <= lines
}

// True if the two would run together as writing: a name with another name, or a letter or a bubble
// with a mark that could be a letter too.
fn is_smudged(one: Doodle, other: Doodle) -> Bool {
  letters = one.name + one.tail.filter(mark => mark.ink == 'o')
  words = other.name + other.tail.filter(mark => mark.ink == 'v')
  like_letters = other.tail.filter(mark => mark.ink is 'o' | 'v' | '/')
  one.name.any(letter => words.any(each => is_within(letter, each, 2)))
    or one.name.any(letter => other.tail.any(mark => mark.at == letter.at))
    or letters.any(
      each => like_letters.any(mark => is_within(each, mark, 1) and mark.at != each.at)
    )
}

// True if the drawing has a second fair reading, which README.md gives as a limit. The first tail
// is drawn up to the other balloon, or is in line with the other tail, or has a choice to make
// where it's close to that tail or its name.
fn is_in_doubt(one: Doodle, other: Doodle) -> Bool {
  is_in_line = one.tail.any(mark => other.tail.any(each => {
    [mark.way, mark.way.reversed()].has(each.way)
      and [-1, 0, 1].any(steps => mark.at.toward(mark.way, steps) == each.at)
  }))

  bends = if one.is_trail() and other.is_trail() {
    one.bends() + [one.tail[0]]
  } else {
    one.bends()
  }

  one.leads_out_of(other.rect)
    or shares_first_turn(one, other.rect)
    or is_in_line
    or one.tail.any(mark => mark.is_turn() and other.tail.any(each => each.at == mark.at))
    or bends.any(mark => other.tail.any(each => is_within(mark, each, 1, 1)))
    or one.bends().any(mark => other.name.any(letter => is_within(mark, letter, 3, 2)))
}

fn spoils(one: Doodle, other: Doodle) -> Bool {
  one.rect.outline().any(((at, _)) => other.rect.has(at))
    or one.marks().any(mark => other.rect.has(mark.at))
    or is_smudged(one, other)
    or is_in_doubt(one, other)
}

// A tail that passes behind another has to show on both sides, between its ends and its turns.
fn is_broken_by(under: Doodle, over: Doodle) -> Bool {
  List.filled_by(under.tail.size, at => at).any(at => {
    is_plain =
      [at - 1, at + 1].all(next => under.tail.get(next) is some(mark) and not mark.is_turn())
    not is_plain and over.tail.any(mark => mark.at == under.tail[at].at)
  })
}

// Returns a second doodle whose tail crosses the first's or touches it, and is drawn over it.
fn passer_by(edit rng: random.Rng, shape: Shape, first: Doodle) -> Doodle? {
  drawn = doodler.doodle(edit rng, shape, "BO")
  (from, to) = (pick(edit rng, drawn.tail).at, pick(edit rng, first.tail).at)
  second = drawn.moved(Step {
    dx: to.x - from.x + rng.between(-1, 1),
    dy: to.y - from.y + rng.between(-1, 1),
  })

  if spoils(first, second) or spoils(second, first) or is_broken_by(first, second) {
    none
  } else {
    second
  }
}

test "a tail that reaches a name keeps it, whatever other tail crosses it or passes it" (
  seed: u64,
) {
  var rng = random.new(seed)
  shapes = (each(Shape.all), each(Shape.all))
  for _ in 0..40 {
    under = doodler.doodle(edit rng, shapes.0, "ANA")
    over = passer_by(edit rng, shapes.1, under) else continue
    var sheet =
      Sheet.around((under.marks() + over.marks()).map(mark => mark.at) + over.rect.corners())
    sheet.draw(under.name + over.name)
    sheet.draw_balloon(under.rect, "Hi!")
    sheet.draw_balloon(over.rect, "Go!")
    alone = [(under, "Hi!"), (over, "Go!")].map(((drawn, text)) => {
      var own = copy sheet
      own.draw(drawn.tail)
      balloon_in(sketch.read(own.text())[0], text)
    })

    // The other's name may be nearer than a tail's own.
    if alone.map(balloon => balloon.speakers) != [["ANA"], ["BO"]] { continue }

    sheet.draw(under.tail + over.tail)
    page = sketch.read(sheet.text())[0]
    expect_of(sheet, alone.all(balloon => page.balloons.has(balloon)) and page.warnings == [])
  }
}
