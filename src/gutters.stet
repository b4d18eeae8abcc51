// Finds the order of panels by following the gutters between them.
import ./geometry { Rect }

type Axis = rows | columns

fn Axis.start(self, frame: Rect) -> Int {
  if self is :rows { frame.top } else { frame.left }
}

fn Axis.end(self, frame: Rect) -> Int {
  if self is :rows { frame.bottom } else { frame.right }
}

spec fn is_in(parts: [List<Int>], panel: Int) -> Bool {
  any part in parts { part.has(panel) }
}

// Splits a group of panels at every gutter that runs all the way through it.
fn split(frames: [Rect], group: [Int], axis: Axis) -> List<List<Int>> {
  claim every panel: Int { is_in(result, panel) == group.has(panel) }

  var bands = List<List<Int>>(), reach = 0
  in_line = group.sorted_by(each => axis.start(frames[each]))
  for at, panel in in_line {
    invariant every each: Int { is_in(bands, each) == in_line[..at].has(each) }

    frame = frames[panel]
    if bands.is_empty() or axis.start(frame) >= reach {
      bands.push([panel])
      reach = axis.end(frame)
    } else {
      bands[bands.size - 1].push(panel)
      reach = max(reach, axis.end(frame))
    }
  }

  bands
}

// Joins neighboring columns that share a gutter, so that a grid beside a tall panel is still read
// in rows.
fn join_grids(frames: [Rect], columns: [List<Int>]) -> List<List<Int>> {
  claim every panel: Int { is_in(result, panel) == is_in(columns, panel) }

  var blocks = List<List<Int>>()
  for column in columns {
    if blocks.last() is some(block) and split(frames, block + column, :rows).size > 1 {
      blocks[blocks.size - 1].extend(column)
    } else {
      blocks.push(column)
    }
  }

  blocks
}

// Cuts a group of two or more panels into smaller ones, which are read one after another.
fn cut(frames: [Rect], group: [Int]) -> List<List<Int>> {
  claim every panel: Int { is_in(result, panel) == group.has(panel) }

  rows = split(frames, group, :rows)
  if rows.size > 1 { return rows }

  columns = split(frames, group, :columns)
  if columns.size > 1 { return join_grids(frames, columns) }

  // No gutter runs through, as in a pinwheel. Taking the highest panel away may open one.
  from_top = group.sorted_by(panel => (frames[panel].top, frames[panel].left))
  [copy from_top[..1], copy from_top[1..]]
}

// Returns the panels of `group`, which are positions in `frames`, in the order that they're read.
pub fn reading_order(frames: [Rect], group: [Int]) -> List<Int> {
  claim every panel: Int { result.has(panel) == group.has(panel) }

  if group.size <= 1 { return copy group }

  parts = cut(frames, group)
  order = parts.flat_map(part => reading_order(frames, part))
  prove every part in parts {
    every panel in part { order.has(panel) }
  }

  order
}

// A place where a reader might go `down` a column before going `across` the row. Both are panels.
pub data Fork { across: Int, down: Int }

// Returns the distance from one band's last border to the next band's first.
fn gap(frames: [Rect], before: [Int], after: [Int], axis: Axis) -> Int {
  end = before.map(panel => axis.end(frames[panel])).max() else panic("a band has a panel")
  axis.start(frames[after[0]]) - end
}

// A character is about half as wide as it's tall. One column is allowed on top of that, so that
// the narrowest gutters that can be typed count as even.
fn is_wider(column_gap: Int, row_gap: Int) -> Bool { column_gap > 2 * row_gap + 1 }

fn fork_between(frames: [Rect], upper: [Int], lower: [Int]) -> Fork? {
  row_gap = gap(frames, upper, lower, :rows)
  columns = split(frames, upper + lower, :columns)
  for at in 1..columns.size {
    if not is_wider(gap(frames, columns[at - 1], columns[at], :columns), row_gap) { continue }
    gutter = frames[columns[at][0]].left
    across = reading_order(frames, upper).first_where(panel => frames[panel].left >= gutter)
    down = reading_order(frames, lower).first_where(panel => frames[panel].left < gutter)
    if across is some(right) and down is some(below) { return Fork { across: right, down: below } }
  }

  none
}

// Finds each pair of rows that a wider gutter runs down through, making them look like columns.
pub fn forks(frames: [Rect], group: [Int]) -> List<Fork> {
  if group.size <= 1 { return [] }

  var found = cut(frames, group).flat_map(part => forks(frames, part))
  rows = split(frames, group, :rows)
  for at in 1..rows.size {
    if fork_between(frames, rows[at - 1], rows[at]) is some(fork) { found.push(fork) }
  }

  found
}
