// Finds the spaces that borders enclose, which are panels, or else stretches of gutter.
//
// Spaces are made of tiles. A tile is the square between the middles of four cells, and is named by
// its top left cell, so borders run along the edges of tiles.
import ./borders { Borders }
import ./geometry { Point, Rect, Step, compass, east, south }
import ./grid { Grid }
import ./strokes

// Returns where the tile's edge on that side begins, and which way it runs.
fn edge(tile: Point, side: Step) -> (Point, Step) {
  start = if side == east or side == south { tile.plus(side) } else { tile }
  (start, if side.dx == 0 { east } else { south })
}

// Returns the tiles that can be reached from `start`, or none if they lead off the page.
fn flood(grid: Grid, borders: Borders, start: Point, edit seen: Set<Point>) -> List<Point>? {
  var tiles: List<Point> = [start], done = 0, is_enclosed = true
  seen.add(start)
  while tiles.get(done) is some(tile) {
    done += 1
    for side in compass {
      (from, way) = edge(tile, side)
      next = tile.plus(side)
      if borders.runs(from, way) or seen.has(next) { continue }
      if grid.has(next) {
        seen.add(next)
        tiles.push(next)
      } else {
        is_enclosed = false
      }
    }
  }

  if is_enclosed { tiles } else { none }
}

fn bounds(tiles: [Point]) -> Rect {
  var rect = Rect { left: tiles[0].x, top: tiles[0].y, right: 0, bottom: 0 }
  for tile in tiles {
    rect.left = min(rect.left, tile.x)
    rect.top = min(rect.top, tile.y)
    rect.right = max(rect.right, tile.x + 1)
    rect.bottom = max(rect.bottom, tile.y + 1)
  }

  rect
}

// A panel shows some of each side, between its corners. A stretch of gutter doesn't, when it's
// closed off by balloons or by corners that touch.
fn shows_side(grid: Grid, tiles: [Point], rect: Rect, side: Step) -> Bool {
  tiles.any(tile => {
    next = tile.plus(side)
    (from, way) = edge(tile, side)
    not (rect.left <= next.x < rect.right and rect.top <= next.y < rect.bottom)
      and [from, from.plus(way)].any(at => grid.role(at) is not :balloon and grid.ink(at).runs(way))
  })
}

pub type Space { pub readonly rect: Rect, sides_shown: List<Step>, has_writing: Bool }

// A stretch of gutter only shows the sides that face each other.
pub fn Space.is_like_a_panel(self) -> Bool {
  @sides_shown.any(side => side.dx == 0) and @sides_shown.any(side => side.dy == 0)
}

// True if `inner` is inside `outer`, and has its border on that side in common with it.
fn is_flush(outer: Rect, inner: Rect, side: Step) -> Bool {
  outer.surrounds(inner) and inner.corners().any(corner => not outer.has(corner.plus(side)))
}

// All that shows of a host's side may be the part that it shares with one of `insets`. A gutter
// that runs around three sides of a panel has the same shape, but nothing is written in it.
pub fn Space.shows_every_side(self, insets: [Rect]) -> Bool {
  compass.all(side => {
    @sides_shown.has(side) or (@has_writing and insets.any(inset => is_flush(@rect, inset, side)))
  })
}

// Returns the spaces that borders enclose, smallest first.
pub fn find(grid: Grid, borders: Borders) -> List<Space> {
  var found = List<Space>(), seen = Set<Point>()
  for start in grid.points() {
    if seen.has(start) { continue }
    tiles = flood(grid, borders, start, edit seen) else continue
    rect = bounds(tiles)
    sides_shown = compass.filter(side => shows_side(grid, tiles, rect, side))
    has_writing = tiles.any(at => strokes.is_sign_of_panel(grid, at))
    found.push(Space { rect, sides_shown, has_writing })
  }

  found.sorted_by(space => space.rect.area())
}
