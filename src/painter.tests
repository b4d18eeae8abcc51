// Draws random pages whose right reading is known. It uses none of the program's code.
import random

pub data Area { x: Int, y: Int, width: Int, height: Int }

pub fn Area.right(self) -> Int { @x + @width }
pub fn Area.bottom(self) -> Int { @y + @height }
fn Area.holds(self, x: Int, y: Int) -> Bool { @x < x < @right() and @y < y < @bottom() }
fn Area.touches(self, x: Int, y: Int) -> Bool { @x <= x <= @right() and @y <= y <= @bottom() }

pub fn Area.overlaps(self, other: Area) -> Bool {
  @x < other.right() and other.x < @right() and @y < other.bottom() and other.y < @bottom()
}

pub fn Area.is_inside(self, other: Area) -> Bool {
  other.touches(@x, @y) and other.touches(@right(), @bottom())
}

pub data Panel { area: Area, host: Int? = none, description: Text = "" }

// `home` is the panel that it belongs to. A caption has no speaker.
pub data Balloon { area: Area, text: Text, speaker: Text?, home: Int }

// `panels` is in reading order, and each is numbered that way. Nothing is drawn on the cells in
// `taken`, and no tail or name on those in `near_writing`.
pub type Painting {
  canvas: List<List<u8>>,
  taken: Set<(Int, Int)> = Set(),
  near_writing: Set<(Int, Int)> = Set(),
  pub readonly panels: List<Panel> = [],
  pub readonly balloons: List<Balloon> = [],
}

const page_width = 100
const page_height = 54

fn Painting.write(edit self, x: Int, y: Int, text: Str) {
  for at, byte in text.bytes { @canvas[y][x + at] = byte }
}

fn Painting.add_panel(edit self, area: Area, host: Int? = none) {
  for y in area.y..=area.y + area.height {
    for x in area.x..=area.x + area.width {
      is_side = x == area.x or x == area.x + area.width
      is_end = y == area.y or y == area.y + area.height
      if @canvas[y][x] == '+' { continue }
      if is_side or is_end {
        @write(x, y, if not is_side { "-" } else if is_end { "+" } else { "|" })
      }
    }
  }

  @panels.push(Panel { area, host })
  @write(area.x + 1, area.y + 1, "{@panels.size}.")
  for x in 1..=4 { @taken.add((area.x + x, area.y + 1)) }
}

// Cuts an area into rows, the rows into columns, and so on. One half of a split into columns is
// left whole, so that no grid forms by chance.
fn Painting.fill(edit self, edit rng: random.Rng, area: Area, gutter: Int) {
  if area.height >= 22 and rng.chance(0.6) {
    upper = rng.between(10, area.height - 12)
    @fill(edit rng, Area { ..area, height: upper }, gutter)
    rest = upper + gutter
    @fill(edit rng, Area { ..area, y: area.y + rest, height: area.height - rest }, gutter)
  } else if area.width >= 50 and rng.chance(0.8) {
    left = Area { ..area, width: rng.between(22, area.width - 26) }
    rest = left.width + 2 * gutter
    right = Area { ..area, x: area.x + rest, width: area.width - rest }
    if rng.chance(0.5) {
      @fill(edit rng, left, gutter)
      @add_panel(right)
    } else {
      @add_panel(left)
      @fill(edit rng, right, gutter)
    }
  } else {
    @add_panel(area)
    if rng.chance(0.4) {
      x = area.x + rng.between(2, area.width - 16)
      y = area.y + rng.between(2, area.height - 7)
      @add_panel(Area { x, y, width: 14, height: 6 }, @panels.size - 1)
    }
  }
}

// Returns the panel that's seen at a cell, unless that's on a border or in a gutter.
fn Painting.panel_at(self, x: Int, y: Int) -> Int? {
  if @panels.any(panel => panel.area.touches(x, y) and not panel.area.holds(x, y)) { return none }

  @panels.find_last_where(panel => panel.area.holds(x, y))
}

fn surroundings(cells: [(Int, Int)]) -> List<(Int, Int)> {
  cells.flat_map(((x, y)) => List.filled_by(25, near => (x + near % 5 - 2, y + near / 5 - 2)))
}

// These have every character that a drawing is made of, where it's only writing.
const phrases = [
  "rain", "A wet roof.", "Bo w/ knife", "day / night", "INT./EXT.", "well-lit", "(dusk)", "it's 9",
  "over a van", "so...", "2 + 2", "'Al' waits",
]

// By README.md, a slash is a tail if it has a second stroke, even one that's across a gutter.
fn Painting.lines_up_with_slash(self, x: Int, y: Int) -> Bool {
  List
    .filled_by(33, at => (x + at / 3 - 5 + at % 3 - 1, y - at / 3 + 5))
    .any(((cx, cy)) => @canvas.get(cy)?.get(cx) == '/')
}

// Writes on some of a panel's lines, from the top down.
fn Painting.describe(edit self, edit rng: random.Rng, panel: Int) {
  area = @panels[panel].area
  var lines = List<Text>()
  for y in area.y + 1..area.bottom() {
    if not rng.chance(0.15) { continue }
    phrase = phrases[rng.below(phrases.size)]
    x = rng.between(area.x + 1, area.right() - phrase.size)
    cells = List.filled_by(phrase.size, at => (x + at, y))
    if cells.any(((cx, cy)) => @taken.has((cx, cy)) or @panel_at(cx, cy) != panel) { continue }
    if phrase.find('/') is some(at) and @lines_up_with_slash(x + at, y) { continue }
    @write(x, y, phrase)
    @taken.extend(cells)
    @near_writing.extend(surroundings(cells))
    lines.push(phrase)
  }

  @panels[panel].description = lines.join(" ")
}

fn body_at(x: Int, y: Int) -> List<(Int, Int)> {
  List.filled_by(21, at => (x + at % 7, y + at / 7))
}

fn Painting.add_balloon(edit self, x: Int, y: Int, speaker: Text?, home: Int) {
  text = "B{@balloons.size.zero_pad(2)}"
  for at, line in [".-----.", "| {text} |", "'-----'"] { @write(x, y + at, line) }
  @balloons.push(Balloon { area: Area { x, y, width: 6, height: 2 }, text, speaker, home })
  @taken.extend(surroundings(body_at(x, y)))
}

fn Painting.try_caption(edit self, edit rng: random.Rng) {
  (x, y) = (rng.below(page_width - 7), rng.below(page_height - 3))
  if body_at(x, y).any(cell => @taken.has(cell)) { return }

  if @panel_at(x + 3, y + 1) is some(home) { @add_balloon(x, y, none, home) }
}

// Puts a balloon anywhere, even over borders and corners, unless it would spoil what's there.
fn Painting.try_balloon(edit self, edit rng: random.Rng) {
  (x, y) = (rng.below(page_width - 7), rng.below(page_height - 3))
  (start_x, start_y, dx, dy, stroke) = [
    (x + 3, y + 3, 0, 1, "|"),
    (x + 3, y - 1, 0, -1, "|"),
    (x + 7, y + 1, 1, 0, "-"),
    (x - 1, y + 1, -1, 0, "-"),
    (x + 3, y + 3, 1, 1, `\`),
    (x + 3, y + 3, -1, 1, "/"),
  ][rng.below(6)]
  length = rng.between(1, 12)
  tail = List.filled_by(length, at => (start_x + dx * at, start_y + dy * at))
  (tip_x, tip_y) = tail[length - 1]
  (name_x, name_y) = (tip_x + if dx < 0 { -3 } else { dx }, tip_y + dy)
  name = List.filled_by(3, at => (name_x + at, name_y))
  cells = body_at(x, y) + tail + name
  if cells.any(((cx, cy)) => not (0 <= cx < page_width and 0 <= cy < page_height)) { return }
  if cells.any(cell => @taken.has(cell)) { return }
  if (tail + name).any(cell => @near_writing.has(cell)) { return }

  // A tail may cross a border, but not run along one or through a corner.
  if tail.any(((cx, cy)) => [u8('+'), stroke[0]].has(@canvas[cy][cx])) { return }
  if (name + [(tip_x, tip_y)]).any(((cx, cy)) => @canvas[cy][cx] != ' ') { return }
  home = @panel_at(tip_x, tip_y) else return
  if @panel_at(name_x, name_y) != home { return }

  speaker = "N{@balloons.size.zero_pad(2)}"
  @add_balloon(x, y, speaker, home)
  is_over_borders = rng.chance(0.5)
  for (cx, cy) in tail {
    if is_over_borders or @canvas[cy][cx] == ' ' { @write(cx, cy, stroke) }
  }

  @write(name_x, name_y, speaker)
  @taken.extend(surroundings(tail + name))
}

pub fn paint(seed: u64) -> Painting {
  var rng = random.new(seed)
  var painting = Painting { canvas: List.filled(page_height, List.filled(page_width, u8(' '))) }
  gutter = rng.below(3)
  painting.fill(
    edit rng,
    Area { x: 4, y: 2, width: page_width - 9, height: page_height - 5 },
    gutter,
  )
  for panel in 0..painting.panels.size { painting.describe(edit rng, panel) }
  for _ in 0..70 {
    if rng.chance(0.1) { painting.try_caption(edit rng) } else { painting.try_balloon(edit rng) }
  }

  painting
}

pub fn Painting.text(self) -> Text {
  @canvas.map(line => "{line.trim_end().utf8_lossy()}").join("\n")
}
