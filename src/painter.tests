// Draws random pages whose right reading is known. It uses none of the program's code.
import random
import ./planner { Area, Fork, Panel, page_height, page_width }

// `home` is the panel that it belongs to. A caption has no speaker.
pub data Balloon {
  area: Area,
  text: Text,
  speaker: Text?,
  home: Int,
  number: Int? = none,
  is_thought: Bool = false,
}

// `panels` is in reading order, and `numbers` has what's written in each. Nothing is drawn on the
// cells in `taken`, and no tail or name on those in `near_writing`. `strokes` has the cells of
// each tail that has more than one.
pub type Painting {
  canvas: List<List<u8>>,
  has_trails: Bool,
  taken: Set<(Int, Int)> = Set(),
  near_writing: Set<(Int, Int)> = Set(),
  pub readonly panels: List<Panel> = [],
  pub readonly numbers: List<Int?>,
  pub readonly forks: List<Fork>,
  pub readonly balloons: List<Balloon> = [],
  pub readonly strokes: List<(Int, Int)> = [],
  pub readonly by_numbers: Bool,
}

fn Painting.write(edit self, x: Int, y: Int, text: Str) {
  for at, byte in text.bytes { @canvas[y][x + at] = byte }
}

// An inset hides what's under it. Where two borders cross, there's a corner.
fn Painting.draw_panel(edit self, panel: Int) {
  area = @panels[panel].area
  for y in area.y..=area.bottom() {
    for x in area.x..=area.right() {
      is_side = x == area.x or x == area.right()
      is_end = y == area.y or y == area.bottom()
      ink: u8 = if is_side and is_end {
        '+'
      } else if is_side {
        '|'
      } else if is_end {
        '-'
      } else {
        ' '
      }

      edit cell = @canvas[y][x]
      cell = if ink == ' ' or cell == ' ' or cell == ink { ink } else { '+' }
    }
  }

  if @numbers[panel] is some(number) { @write(area.x + 1, area.y + 1, "{number}.") }
  for x in 1..=4 { @taken.add((area.x + x, area.y + 1)) }
}

// Returns the panel that's seen at a cell, unless that's on a border or in a gutter.
fn Painting.panel_at(self, x: Int, y: Int) -> Int? {
  if @panels.any(panel => panel.area.touches(x, y) and not panel.area.holds(x, y)) { return none }

  @panels.find_last_where(panel => panel.host is not none and panel.area.holds(x, y))
    else @panels.find_where(panel => panel.area.holds(x, y))
}

fn surroundings(cells: [(Int, Int)]) -> List<(Int, Int)> {
  cells.flat_map(((x, y)) => List.filled_by(25, near => (x + near % 5 - 2, y + near / 5 - 2)))
}

// These have every character that a drawing is made of, where it's only writing.
const phrases = [
  "rain", "A wet roof.", "Bo w/ knife", "day / night", "INT./EXT.", "well-lit", "(dusk)", "it's 9",
  "over a van", "so...", "2 + 2", "'Al' waits", "Ana (v.o.)", "Al v. Bo", "http://a.b", "pre-/post",
]

// Writes on some of a panel's lines, from the top down.
fn Painting.describe(edit self, edit rng: random.Rng, panel: Int) {
  area = @panels[panel].area
  var lines = List<Text>()
  for y in area.y + 1..area.bottom() {
    if not rng.chance(0.15) { continue }
    phrase = phrases[rng.below(phrases.size)]
    x = rng.between(area.x + 1, area.right() - phrase.size)
    cells = List.filled_by(phrase.size, at => (x + at, y))
    if cells.any(((cx, cy)) => @taken.has((cx, cy)) or @panel_at(cx, cy) != panel) { continue }
    @write(x, y, phrase)
    @taken.extend(cells)
    @near_writing.extend(surroundings(cells))
    lines.push(phrase)
  }

  // A panel with nothing in it may be taken for a gutter.
  if lines.is_empty() and @numbers[panel] is none {
    @write(area.x + 1, area.y + 1, "fog")
    @near_writing.extend(surroundings([(area.x + 3, area.y + 1)]))
    lines.push("fog")
  }

  @panels[panel].description = lines.join(" ")
}

fn body_at(x: Int, y: Int) -> List<(Int, Int)> {
  List.filled_by(21, at => (x + at % 7, y + at / 7))
}

// Every third balloon has sides that bulge.
fn Painting.add_balloon(edit self, x: Int, y: Int, speaker: Text?, home: Int) {
  text = "B{@balloons.size.zero_pad(2)}"
  lines: List<Text> = if @balloons.size % 3 == 2 {
    [" .---. ", "( {text} )", " '---' "]
  } else {
    [".-----.", "| {text} |", "'-----'"]
  }

  for at, line in lines { @write(x, y + at, line) }
  @balloons.push(Balloon { area: Area { x, y, width: 6, height: 2 }, text, speaker, home })
  @taken.extend(surroundings(body_at(x, y)))
}

fn Painting.try_caption(edit self, edit rng: random.Rng) {
  (x, y) = (rng.below(page_width - 7), rng.below(page_height - 3))
  if body_at(x, y).any(cell => @taken.has(cell)) { return }

  if @panel_at(x + 3, y + 1) is some(home) { @add_balloon(x, y, none, home) }
}

// Returns the cells of a tail that show. Once it's behind a border, it may skip the gutters too.
fn Painting.behind_borders(self, tail: [(Int, Int)], skips_gutters: Bool) -> List<(Int, Int)> {
  var shown = List<(Int, Int)>(), is_behind = false
  for (x, y) in tail {
    is_gutter = not @panels.any(panel => panel.area.touches(x, y))
    is_behind = @canvas[y][x] != ' ' or (is_behind and is_gutter and skips_gutters)
    if not is_behind { shown.push((x, y)) }
  }

  shown
}

// Puts a balloon anywhere, even over borders and corners, unless it would spoil what's there.
fn Painting.try_balloon(edit self, edit rng: random.Rng) {
  (x, y) = (rng.below(page_width - 7), rng.below(page_height - 3))
  (start_x, start_y, dx, dy, stroke, arrowhead) = [
    (x + 3, y + 3, 0, 1, "|", "v"),
    (x + 3, y - 1, 0, -1, "|", "^"),
    (x + 7, y + 1, 1, 0, "-", ">"),
    (x - 1, y + 1, -1, 0, "-", "<"),
    (x + 3, y + 3, 1, 1, `\`, `\`),
    (x + 3, y + 3, -1, 1, "/", "/"),
  ][rng.below(6)]
  length = rng.between(1, 12)
  tail = List.filled_by(length, at => (start_x + dx * at, start_y + dy * at))
  (tip_x, tip_y) = tail[length - 1]
  (name_x, name_y) = (tip_x + if dx < 0 { -3 } else { dx }, tip_y + dy)
  name = List.filled_by(3, at => (name_x + at, name_y))
  cells = body_at(x, y) + tail + name
  if cells.any(((cx, cy)) => not (0 <= cx < page_width and 0 <= cy < page_height)) { return }
  if cells.any(cell => @taken.has(cell)) { return }
  if (tail + name).any(cell => @near_writing.has(cell)) { return }

  // A tail may cross a border, but not run along one or through a corner.
  if tail.any(((cx, cy)) => [u8('+'), stroke[0]].has(@canvas[cy][cx])) { return }
  if name.any(((cx, cy)) => @canvas[cy][cx] != ' ') { return }

  // Its tip may be on the border of the panel that it's entering.
  home = @panel_at(name_x, name_y) else return
  if @canvas[tip_y][tip_x] == ' ' and @panel_at(tip_x, tip_y) != home { return }

  // By NOTES.md, a lone slash that touches the panel's number is writing.
  if stroke == "/" and @taken.has((tip_x + 1, tip_y)) { return }

  speaker = "N{@balloons.size.zero_pad(2)}"
  @add_balloon(x, y, speaker, home)
  is_over_borders = rng.chance(0.5)
  var strokes = if is_over_borders { copy tail } else { @behind_borders(tail, rng.chance(0.5)) }
  strokes.push_unique((tip_x, tip_y))

  // A trail takes the place of a line that goes up or down, and shows twice but never on a border.
  is_thought = @has_trails
    and dy != 0
    and strokes.size > 1
    and strokes.all(((cx, cy)) => @canvas[cy][cx] == ' ')
  @balloons[@balloons.size - 1].is_thought = is_thought
  for (cx, cy) in strokes {
    @write(cx, cy, if is_thought { "o" } else { stroke })
  }

  if rng.chance(0.5) and not is_thought { @write(tip_x, tip_y, arrowhead) }
  if strokes.size > 1 { @strokes.extend(strokes) }
  @write(name_x, name_y, speaker)
  @taken.extend(surroundings(tail + name))
}

// Half of the pages are numbered as they're read. The rest have slips.
fn numbers_for(edit rng: random.Rng, count: Int) -> List<Int?> {
  first = rng.between(1, 3)
  var numbers = List.filled_by(count, panel => some(first + panel))
  for _ in 0..rng.below(2) * rng.between(1, 3) {
    (one, other) = (rng.below(count), rng.below(count))
    match rng.below(4) {
      0 => numbers.swap(one, other)
      1 => numbers[one] = numbers[other]
      2 => numbers[one] = rng.between(1, 40)
      else => numbers[one] = none
    }
  }

  numbers
}

// Makes room for a number by dropping the B and the margins, as in "|#3 07|".
fn Painting.number_balloon(edit self, at: Int, number: Int) {
  balloon = Balloon { ..@balloons[at], text: at.zero_pad(2), number }
  @write(balloon.area.x + 1, balloon.area.y + 1, "#{number} {balloon.text}")
  @balloons[at] = balloon
}

// Returns the positions of one group's numbers, in the order that --by-numbers reads them.
pub fn by_lowest(numbers: [Int?]) -> List<Int> {
  var waiting = copy numbers, order = List<Int>()
  for place, number in numbers {
    lowest = waiting.filter_map(each => each).min()
    next = if number is none { place } else { waiting.find(lowest) else panic("one is waiting") }
    waiting[next] = none
    order.push(next)
  }

  order
}

// Returns a host's insets, or the page's own panels, by their numbers and each followed by its own.
fn Painting.family_by_numbers(self, host: Int?) -> List<Int> {
  group = List.filled_by(@panels.size, at => at).filter(at => @panels[at].host == host)
  by_lowest(group.map(panel => @numbers[panel])).flat_map(at => {
    panel: List<Int> = [group[at]]
    panel + @family_by_numbers(group[at])
  })
}

fn Painting.reorder_panels(edit self) {
  order = @family_by_numbers(none)
  turns = List.filled_by(order.size, panel => order.find(panel) else panic("each has a turn"))
  @panels =
    order.map(at => Panel { ..@panels[at], host: @panels[at].host.map(host => turns[host]) })
  @numbers = order.map(at => @numbers[at])
  @forks = @forks.map(fork => Fork { across: turns[fork.across], down: turns[fork.down] })
  for edit balloon in @balloons { balloon.home = turns[balloon.home] }
}

// Half of the pages that are read by numbers have them in any order, with many missing or repeated.
pub fn paint(seed: u64, by_numbers: Bool = false, has_trails: Bool = false) -> Painting {
  var rng = random.new(seed)
  plan = planner.plan(edit rng)
  numbers = if by_numbers and rng.chance(0.5) {
    plan.panels.map(_ => if rng.chance(0.7) { rng.between(1, 9) } else { none })
  } else {
    numbers_for(edit rng, plan.panels.size)
  }

  canvas = List.filled(page_height, List.filled(page_width, u8(' ')))
  var painting = Painting {
    canvas,
    has_trails,
    panels: plan.panels,
    numbers,
    forks: plan.forks,
    by_numbers,
  }

  for is_inset in [false, true] {
    for at, panel in plan.panels {
      if (panel.host is not none) == is_inset { painting.draw_panel(at) }
    }
  }

  for panel in 0..painting.panels.size { painting.describe(edit rng, panel) }
  for _ in 0..70 {
    if rng.chance(0.1) { painting.try_caption(edit rng) } else { painting.try_balloon(edit rng) }
  }

  if by_numbers {
    for at in 0..painting.balloons.size {
      if rng.chance(0.7) { painting.number_balloon(at, rng.below(6)) }
    }

    painting.reorder_panels()
  }

  painting
}

pub fn Painting.text(self) -> Text {
  @canvas.map(line => "{line.trim_end().utf8_lossy()}").join("\n")
}
