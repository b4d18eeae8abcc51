// Draws random tails, for tests that crowd things around them. Of the program's code, it only uses
// the geometry.
import random
import ./geometry { Point, Rect, Step, compass, directions, north, south }

pub data Mark { at: Point, way: Step, ink: u8 }

// A balloon with a tail, which points at the name's first letter or its last.
pub data Doodle { rect: Rect, tail: List<Mark>, name: List<Mark> }

// A bent tail has corners of 45 degrees, and one that turns has right angles.
pub type Shape = straight | bent | turning

pub fn balloon_at(at: Point) -> Rect {
  Rect { left: at.x, top: at.y, right: at.x + 6, bottom: at.y + 2 }
}

pub fn pick<T: Copy>(edit rng: random.Rng, items: [T]) -> T { items[rng.below(items.size)] }

fn line_ink(way: Step) -> u8 {
  if way.dy == 0 { '-' } else { `/|\`[way.dx * way.dy + 1] }
}

fn turn_ink(edit rng: random.Rng, before: Step, after: Step) -> u8 {
  if rng.chance(0.3) { '+' } else if before == south or after == north { '\'' } else { '.' }
}

pub fn Mark.is_turn(self) -> Bool { @ink is '+' | '.' | '\'' }

// A trail only leads away from the balloon's top or bottom.
fn wander(edit rng: random.Rng, exit: Mark, shape: Shape, is_trail: Bool) -> List<Mark> {
  var marks = List<Mark>(), at = exit.at, way = exit.way
  legs = if shape is :straight { 1 } else { rng.between(2, 3) }
  for leg in 0..legs {
    if leg > 0 and shape is :turning {
      at = at.plus(way)
      after = pick(edit rng, compass.filter(each => each.dot(way) == 0))
      marks.push(Mark { at, way: after, ink: turn_ink(edit rng, way, after) })
      way = after
    } else if leg > 0 {
      bends = directions.filter(each => each.dot(way) > 0 and each != way)
      way = pick(edit rng, bends.filter(each => not is_trail or each.dy == way.dy))
    }

    least = if is_trail { 2 } else if leg == 0 and shape is :turning { 0 } else { 1 }
    for _ in 0..rng.between(least, 6) {
      at = at.plus(way)
      marks.push(Mark { at, way, ink: if is_trail { 'o' } else { line_ink(way) } })
    }
  }

  side = compass.find(way) else return marks
  if shape is :turning or (not is_trail and rng.chance(0.4)) {
    marks.push(Mark { at: at.plus(way), way, ink: "^<>v"[side] })
  }

  marks
}

// The name is right at the tip, or a space away.
fn name_at(edit rng: random.Rng, tip: Mark, name: Str) -> List<Mark> {
  gap = if tip.way.dx == 0 { tip.way } else { Step { dx: tip.way.dx, dy: 0 } }
  near = if rng.chance(0.5) { tip.at.plus(tip.way) } else { tip.at.toward(gap, 2) }
  left = if tip.way.dx < 0 { near.x - name.size + 1 } else { near.x }
  List.filled_by(name.size, at => {
    Mark { at: Point { x: left + at, y: near.y }, way: tip.way, ink: name[at] }
  })
}

pub fn Doodle.marks(self) -> List<Mark> { @tail + @name }
pub fn Doodle.is_trail(self) -> Bool { @tail[0].ink == 'o' }

// Returns the strokes on both sides of each bend.
pub fn Doodle.bends(self) -> List<Mark> {
  List
    .filled_by(@tail.size - 1, at => at)
    .filter(at => @tail[at].way != @tail[at + 1].way and not @tail[at + 1].is_turn())
    .flat_map(at => [@tail[at], @tail[at + 1]])
}

pub fn Doodle.moved(self, by: Step) -> Doodle {
  [tail, name] = [@tail, @name].map(marks => marks.map(mark => Mark {
    ..mark,
    at: mark.at.plus(by),
  })) else panic("there are two")

  Doodle { rect: balloon_at(@rect.top_left().plus(by)), tail, name }
}

// True if the tail's strokes from `first` on have one that's drawn right up to a balloon, so that
// it could lead out of it.
pub fn Doodle.leads_out_of(self, rect: Rect, first: Int = 0) -> Bool {
  List.filled_by(@tail.size, at => at)[first..].any(at => {
    mark = @tail[at]
    onward = if @is_trail() { @tail.get(at + 1)?.way else mark.way } else { mark.way }
    not mark.is_turn()
      and [mark.way, mark.way.reversed(), onward.reversed()].any(way => rect.has(mark.at.plus(way)))
  })
}

pub fn doodle(edit rng: random.Rng, shape: Shape, name: Str) -> Doodle {
  rect = balloon_at(Point { x: 0, y: 0 })
  loop {
    at = pick(edit rng, rect.outline()).0
    way = if shape is :turning { pick(edit rng, compass) } else { pick(edit rng, directions) }
    is_trail = shape is not :turning and way.dy != 0 and at.y == 1 + way.dy and rng.chance(0.3)
    tail = wander(edit rng, Mark { at, way, ink: ' ' }, shape, is_trail)
    drawn = Doodle { rect, tail, name: name_at(edit rng, tail[tail.size - 1], name) }
    if drawn.marks().any(mark => rect.has(mark.at)) or drawn.leads_out_of(rect, 1) { continue }
    if drawn.name.all(letter => tail.all(mark => mark.at != letter.at)) { return drawn }
  }
}

// The panels' borders lie under the balloons, and over everything else.
pub type Sheet { bounds: Rect, cells: Map<Point, u8> = Map(), pub panels: List<Rect> }

// Returns a blank panel that has room for a balloon on every side of these points.
pub fn Sheet.around(points: [Point]) -> Sheet {
  var bounds = balloon_at(Point { x: 0, y: 0 })
  for at in points {
    bounds.left = min(bounds.left, at.x - 12)
    bounds.top = min(bounds.top, at.y - 8)
    bounds.right = max(bounds.right, at.x + 12)
    bounds.bottom = max(bounds.bottom, at.y + 8)
  }

  Sheet { bounds, panels: [bounds] }
}

pub fn Sheet.draw(edit self, marks: [Mark]) {
  for mark in marks { @cells[mark.at] = mark.ink }
}

pub fn Sheet.draw_balloon(edit self, rect: Rect, text: Str) {
  for y, line in [".-----.", "| {text} |", "'-----'"] {
    for x, ink in line.bytes { @cells[Point { x: rect.left + x, y: rect.top + y }] = ink }
  }
}

pub fn Sheet.text(self) -> Text {
  var cells = copy @cells
  for panel in @panels {
    for (at, way) in panel.outline() { cells[at] = line_ink(way) }
    for at in panel.corners() { cells[at] = '+' }
  }

  var text = ""
  for y in @bounds.top..=@bounds.bottom {
    for x in @bounds.left..=@bounds.right {
      text.push_char(Char(cells.get(Point { x, y }) else ' '))
    }

    text.add("\n")
  }

  text
}
