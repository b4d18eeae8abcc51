// Finds where a line starts, and where it can go next.
part of tail

// Returns the stroke at a point, if a tail that's going `way` could carry on there. It may bend by
// 45 degrees.
fn stroke_at(grid: Grid, at: Point, way: Step) -> Stroke? {
  if not can_be_stroke(grid, at) { return none }

  ways: List<Step> = match grid.ink(at) {
    :line(along) => [along, along.reversed()]
    :arrow(toward) => [toward]
    else => []
  }

  Stroke { at, way: try ways.first_where(each => each.dot(way) > 0) }
}

// Returns the stroke that a line goes on to without bending. It turns a right angle at a + or a
// round corner.
fn straight_on(grid: Grid, frames: [Rect], from: Point, way: Step, passing: Passing) -> Stroke? {
  at = next_in_sight(grid, frames, from, way, passing, is_trail: false)
  if stroke_at(grid, at, way)?.way == way { return Stroke { at, way } }
  if not is_elbow(grid, at) { return none }

  turn = try compass.first_where(each => {
    if each.dot(way) != 0 { return false }

    next = next_in_sight(grid, frames, at, each, :any_crossing, is_trail: false)
    stroke_at(grid, next, each)?.way == each
  })

  Stroke { at, way: turn }
}

fn bends(grid: Grid, from: Stroke) -> List<Stroke> {
  sides = directions.filter(side => side.dot(from.way) > 0).sorted_by(side => side != from.way)
  sides.filter_map(side => {
    next = try stroke_at(grid, from.at.plus(side), from.way)
    if joins_v_to_word(grid, next.at, from.at.plus(from.way)) { return none }

    if next.way.dot(side) > 0 { next } else { none }
  })
}

// Without an arrowhead, a line that turns or stops at a corner may be part of a broken box. But no
// box has a side that slants.
internal fn Tail.may_be_border(self, grid: Grid) -> Bool {
  tip = @tip()
  if @is_trail or grid.ink(tip.at) is :arrow(_) { return false }

  ahead = tip.at.plus(tip.way)
  @strokes.any(stroke => is_elbow(grid, stroke.at))
    or (compass.has(tip.way) and grid.ink(ahead) is :corner and grid.role(ahead) is not :balloon)
}

// Returns the lines that lead out of a balloon as far as their first bends, with its trails among
// them, clockwise from its top left corner. The frames have to be marked on the grid, and every
// balloon's trails held.
internal fn lines_and_trails_of(
  grid: Grid,
  frames: [Rect],
  balloon: Rect,
  trails: [Tail],
) -> List<Tail> {
  var tails = List<Tail>()
  for (from, _) in balloon.outline() {
    for way in directions {
      exit = Stroke { at: from, way }
      if trails.first_where(each => each.exit == exit) is some(trail) { tails.push(trail) }

      first = straight_on(grid, frames, from, way, :any_crossing) else continue
      var line = Tail(exit, first, is_trail: false)
      line.go_straight(grid, frames)
      tails.push(line)
    }
  }

  tails
}
