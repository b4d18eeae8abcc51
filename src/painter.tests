// Draws random pages whose right reading is known. It uses none of the program's code.
import random

data Area { x: Int, y: Int, width: Int, height: Int }

fn Area.holds(self, x: Int, y: Int) -> Bool { @x < x < @x + @width and @y < y < @y + @height }

// `panels` is in reading order, and each is numbered that way. Balloon n says "Bn", and its tail
// points at "Nn" in the panel that `homes` gives.
pub type Painting {
  canvas: List<List<u8>>,
  taken: Set<(Int, Int)> = Set(),
  pub readonly panels: List<Area> = [],
  pub readonly homes: List<Int> = [],
}

const page_width = 100
const page_height = 54
const inset_width = 14

fn Painting.write(edit self, x: Int, y: Int, text: Str) {
  for at, byte in text.bytes { @canvas[y][x + at] = byte }
}

fn Painting.add_panel(edit self, area: Area) {
  for y in area.y..=area.y + area.height {
    for x in area.x..=area.x + area.width {
      is_side = x == area.x or x == area.x + area.width
      is_end = y == area.y or y == area.y + area.height
      if @canvas[y][x] == '+' { continue }
      if is_side or is_end {
        @write(x, y, if not is_side { "-" } else if is_end { "+" } else { "|" })
      }
    }
  }

  @panels.push(area)
  @write(area.x + 1, area.y + 1, "{@panels.size}.")
  for x in 1..=4 { @taken.add((area.x + x, area.y + 1)) }
}

// Cuts an area into rows, the rows into columns, and so on. One half of a split into columns is
// left whole, so that no grid forms by chance.
fn Painting.fill(edit self, edit rng: random.Rng, area: Area, gutter: Int) {
  if area.height >= 22 and rng.chance(0.6) {
    upper = rng.between(10, area.height - 12)
    @fill(edit rng, Area { ..area, height: upper }, gutter)
    rest = upper + gutter
    @fill(edit rng, Area { ..area, y: area.y + rest, height: area.height - rest }, gutter)
  } else if area.width >= 50 and rng.chance(0.8) {
    left = Area { ..area, width: rng.between(22, area.width - 26) }
    rest = left.width + 2 * gutter
    right = Area { ..area, x: area.x + rest, width: area.width - rest }
    if rng.chance(0.5) {
      @fill(edit rng, left, gutter)
      @add_panel(right)
    } else {
      @add_panel(left)
      @fill(edit rng, right, gutter)
    }
  } else {
    @add_panel(area)
    if rng.chance(0.4) {
      x = area.x + rng.between(2, area.width - 16)
      @add_panel(Area {
        x,
        y: area.y + rng.between(2, area.height - 7),
        width: inset_width,
        height: 6,
      })
    }
  }
}

// Puts a balloon anywhere, even over borders and corners, unless it would spoil what's there.
fn Painting.try_balloon(edit self, edit rng: random.Rng) {
  (x, y) = (rng.below(page_width - 7), rng.below(page_height - 3))
  (start_x, start_y, dx, dy, stroke) = [
    (x + 3, y + 3, 0, 1, "|"),
    (x + 3, y - 1, 0, -1, "|"),
    (x + 7, y + 1, 1, 0, "-"),
    (x - 1, y + 1, -1, 0, "-"),
    (x + 3, y + 3, 1, 1, `\`),
    (x + 3, y + 3, -1, 1, "/"),
  ][rng.below(6)]
  length = rng.between(1, 12)
  tail = List.filled_by(length, at => (start_x + dx * at, start_y + dy * at))
  (tip_x, tip_y) = tail[length - 1]
  (name_x, name_y) = (tip_x + if dx < 0 { -3 } else { dx }, tip_y + dy)
  name = List.filled_by(3, at => (name_x + at, name_y))
  body = List.filled_by(21, at => (x + at % 7, y + at / 7))
  cells = body + tail + name
  if cells.any(((cx, cy)) => not (0 <= cx < page_width and 0 <= cy < page_height)) { return }
  if cells.any(cell => @taken.has(cell)) { return }

  // A tail may cross a border, but not run along one or through a corner.
  if tail.any(((cx, cy)) => [u8('+'), stroke[0]].has(@canvas[cy][cx])) { return }
  if (name + [(tip_x, tip_y)]).any(((cx, cy)) => @canvas[cy][cx] != ' ') { return }
  home = @panels.find_last_where(panel => panel.holds(tip_x, tip_y)) else return
  if @panels.find_last_where(panel => panel.holds(name_x, name_y)) != home { return }

  id = @homes.size.zero_pad(2)
  for at, line in [".-----.", "| B{id} |", "'-----'"] { @write(x, y + at, line) }
  is_over_borders = rng.chance(0.5)
  for (cx, cy) in tail {
    if is_over_borders or @canvas[cy][cx] == ' ' { @write(cx, cy, stroke) }
  }

  @write(name_x, name_y, "N{id}")
  @homes.push(home)
  for (cx, cy) in cells {
    for near in 0..25 { @taken.add((cx + near % 5 - 2, cy + near / 5 - 2)) }
  }
}

pub fn paint(seed: u64) -> Painting {
  var rng = random.new(seed)
  var painting = Painting { canvas: List.filled(page_height, List.filled(page_width, u8(' '))) }
  gutter = rng.below(3)
  painting.fill(
    edit rng,
    Area { x: 4, y: 2, width: page_width - 9, height: page_height - 5 },
    gutter,
  )
  for _ in 0..60 { painting.try_balloon(edit rng) }
  painting
}

// Returns the panels, other than insets, that start higher up than one that's read before them.
pub fn Painting.overtakers(self) -> List<Int> {
  List.filled_by(@panels.size, panel => panel).filter(panel => {
    later = @panels[panel]
    later.width != inset_width
      and @panels[..panel].any(earlier => earlier.width != inset_width and earlier.y > later.y)
  })
}

pub fn Painting.text(self) -> Text {
  @canvas.map(line => "{line.trim_end().utf8_lossy()}").join("\n")
}
