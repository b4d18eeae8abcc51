// Lays out random pages whose reading order is known. It uses none of the program's code.
import random

pub const page_width = 100
pub const page_height = 54

pub data Area { x: Int, y: Int, width: Int, height: Int }

pub fn Area.right(self) -> Int { @x + @width }
pub fn Area.bottom(self) -> Int { @y + @height }
pub fn Area.holds(self, x: Int, y: Int) -> Bool { @x < x < @right() and @y < y < @bottom() }
pub fn Area.touches(self, x: Int, y: Int) -> Bool { @x <= x <= @right() and @y <= y <= @bottom() }

pub fn Area.overlaps(self, other: Area) -> Bool {
  @x < other.right() and other.x < @right() and @y < other.bottom() and other.y < @bottom()
}

pub fn Area.is_inside(self, other: Area) -> Bool {
  other.touches(@x, @y) and other.touches(@right(), @bottom())
}

const whole_page = Area { x: 4, y: 2, width: page_width - 9, height: page_height - 5 }

pub data Panel { area: Area, host: Int? = none, description: Text = "" }

// A wide gutter leads a reader `down` before `across`. Both are panels.
pub data Fork { across: Int, down: Int }

// `panels` is in reading order. `gutter` is how many lines one row's top is below the last's
// bottom.
pub type Plan {
  gutter: Int,
  pub readonly panels: List<Panel> = [],
  pub readonly forks: List<Fork> = [],
}

// Adds a panel, and perhaps insets, which may have their own. They leave room for its number.
fn Plan.add(edit self, edit rng: random.Rng, area: Area, host: Int? = none) {
  @panels.push(Panel { area, host })
  if area.width < 18 or area.height < 10 or rng.chance(0.5) { return }

  panel = @panels.size - 1
  room = Area { x: area.x + 2, y: area.y + 2, width: area.width - 4, height: area.height - 3 }
  small = Area {
    x: rng.between(room.x, room.right() - 14),
    y: rng.between(room.y, room.bottom() - 6),
    width: 14,
    height: 6,
  }

  match rng.below(6) {
    // A large one, with room for more.
    0 | 1 => @add(
      edit rng,
      Area { ..room, width: rng.between(max(room.width - 8, 14), room.width) },
      panel,
    )
    // One in the corner, which shares two borders.
    2 => @add(edit rng, Area { ..small, x: area.right() - 14, y: area.bottom() - 6 }, panel)
    // Two side by side, either of which may start higher up.
    3 if room.width >= 30 => for x in [room.x, room.right() - 14] {
      @add(edit rng, Area { ..small, x, y: room.y + rng.below(2) }, panel)
    }
    // Two in a stack.
    4 if room.height >= 14 => for y in [room.y, room.bottom() - 6] {
      @add(edit rng, Area { ..small, y }, panel)
    }
    else => @add(edit rng, small, panel)
  }
}

// Returns the area from the cell `first` to the cell `last`, when `whole` is cut into a grid.
fn span(
  whole: Area,
  size: (Int, Int),
  gaps: (Int, Int),
  first: (Int, Int),
  last: (Int, Int),
) -> Area {
  (across, down) = (whole.width + gaps.0, whole.height + gaps.1)
  (x, y) = (across * first.0 / size.0, down * first.1 / size.1)
  Area {
    x: whole.x + x,
    y: whole.y + y,
    width: across * (last.0 + 1) / size.0 - gaps.0 - x,
    height: down * (last.1 + 1) / size.1 - gaps.1 - y,
  }
}

// A grid is read in rows. Its gutters down the page are even, or as wide as they can be and still
// count as even, or wider. A page has one wide grid at most, so that no two line up.
fn Plan.add_grid(edit self, edit rng: random.Rng, area: Area) {
  // Where panels share their borders, a gutter that's closed off at both ends would be a panel.
  is_open = @gutter > 0 or area.y == whole_page.y
  extra = rng.below(if is_open and @forks.is_empty() { 5 } else { 2 })
  size = (rng.between(2, area.width / 24), rng.between(2, area.height / 12))
  var across = 0
  for row in 0..size.1 {
    if row > 0 and extra >= 2 { @forks.push(Fork { across, down: @panels.size }) }
    for column in 0..size.0 {
      if column == 1 { across = @panels.size }
      @add(edit rng, span(area, size, (2 * @gutter + extra, @gutter), (column, row), (column, row)))
    }
  }
}

// Each panel is its first and last cells in a grid of nine, in the order that NOTES.md reads them.
const pinwheels = [
  [((0, 0), (1, 0)), ((0, 1), (0, 2)), ((1, 1), (1, 1)), ((2, 0), (2, 1)), ((1, 2), (2, 2))],
  [((0, 0), (0, 1)), ((1, 0), (2, 0)), ((1, 1), (1, 1)), ((0, 2), (1, 2)), ((2, 1), (2, 2))],
]

fn Plan.add_pinwheel(edit self, edit rng: random.Rng, area: Area) {
  for (first, last) in pinwheels[rng.below(2)] {
    @add(edit rng, span(area, (3, 3), (2 * @gutter, @gutter), first, last))
  }
}

// Cuts an area into rows, the rows into columns, and so on. One half of a split into columns is
// left whole, so that no grid forms by chance.
fn Plan.fill(edit self, edit rng: random.Rng, area: Area) {
  if area.width >= 62 and area.height >= 34 and rng.chance(0.15) {
    @add_pinwheel(edit rng, area)
  } else if area.width >= 50 and area.height >= 24 and rng.chance(0.15) {
    @add_grid(edit rng, area)
  } else if area.height >= 22 and rng.chance(0.6) {
    upper = rng.between(10, area.height - 12)
    @fill(edit rng, Area { ..area, height: upper })
    rest = upper + @gutter
    @fill(edit rng, Area { ..area, y: area.y + rest, height: area.height - rest })
  } else if area.width >= 50 and rng.chance(0.8) {
    left = Area { ..area, width: rng.between(22, area.width - 26) }
    rest = left.width + 2 * @gutter
    right = Area { ..area, x: area.x + rest, width: area.width - rest }
    if rng.chance(0.5) {
      @fill(edit rng, left)
      @add(edit rng, right)
    } else {
      @add(edit rng, left)
      @fill(edit rng, right)
    }
  } else {
    @add(edit rng, area)
  }
}

// Slides a small inset out through its host's right side, by less than half, if the way is clear.
fn Plan.try_break_out(edit self, edit rng: random.Rng, inset: Int) {
  Panel { area, host: some(host), .. } = @panels[inset] else return
  if area.height != 6 or @panels[host].host is not none { return }
  if @panels.count(panel => panel.host == host) > 1 { return }

  moved = Area { ..area, x: @panels[host].area.right() - 14 + rng.between(2, 6) }
  margin = Area { x: moved.x - 2, y: moved.y - 2, width: 18, height: 10 }
  for at, other in @panels {
    if at == inset or not other.area.overlaps(margin) { continue }
    if other.host is not none or other.area.y > margin.y or other.area.bottom() < margin.bottom() {
      return
    }
  }

  if moved.right() < page_width { @panels[inset].area = moved }
}

fn Plan.has_break_out(self) -> Bool {
  @panels.any(panel => panel.host is some(host) and not panel.area.is_inside(@panels[host].area))
}

pub fn plan(edit rng: random.Rng) -> Plan {
  var page = Plan { gutter: rng.below(3) }
  page.fill(edit rng, whole_page)

  // By NOTES.md, a stretch of gutter that's closed off at both ends is kept as a blank panel. So
  // only one inset crosses a gutter, and none does where the rows touch or a gutter is wide.
  if not page.forks.is_empty() { return page }

  for _ in 0..[8, 0, 3][page.gutter] {
    if page.gutter == 0 or not page.has_break_out() {
      page.try_break_out(edit rng, rng.below(page.panels.size))
    }
  }

  page
}
