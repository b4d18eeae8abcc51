// Finds the order of panels by following the gutters between them.
import ./geometry { Rect }

type Axis = rows | columns

fn Axis.start(self, frame: Rect) -> Int {
  if self is :rows { frame.top } else { frame.left }
}

fn Axis.end(self, frame: Rect) -> Int {
  if self is :rows { frame.bottom } else { frame.right }
}

// Splits a group of panels at every gutter that runs all the way through it.
fn split(frames: [Rect], group: [Int], axis: Axis) -> List<List<Int>> {
  var bands = List<List<Int>>(), reach = 0
  for panel in group.sorted_by(each => axis.start(frames[each])) {
    frame = frames[panel]
    if bands.is_empty() or axis.start(frame) >= reach {
      bands.push([panel])
      reach = axis.end(frame)
    } else {
      bands[bands.size - 1].push(panel)
      reach = max(reach, axis.end(frame))
    }
  }

  bands
}

// Joins neighboring columns that share a gutter, so that a grid beside a tall panel is still read
// in rows.
fn join_grids(frames: [Rect], columns: [List<Int>]) -> List<List<Int>> {
  var blocks = List<List<Int>>()
  for column in columns {
    if blocks.last() is some(block) and split(frames, block + column, :rows).size > 1 {
      blocks[blocks.size - 1].extend(column)
    } else {
      blocks.push(column)
    }
  }

  blocks
}

// Cuts a group of two or more panels into smaller ones, which are read one after another.
fn cut(frames: [Rect], group: [Int]) -> List<List<Int>> {
  rows = split(frames, group, :rows)
  if rows.size > 1 { return rows }

  columns = split(frames, group, :columns)
  if columns.size > 1 { return join_grids(frames, columns) }

  // No gutter runs through, as in a pinwheel. Taking the highest panel away may open one.
  from_top = group.sorted_by(panel => (frames[panel].top, frames[panel].left))
  [copy from_top[..1], copy from_top[1..]]
}

// Returns the panels of `group`, which are positions in `frames`, in the order that they're read.
pub fn reading_order(frames: [Rect], group: [Int]) -> List<Int> {
  if group.size <= 1 { return copy group }

  cut(frames, group).flat_map(part => reading_order(frames, part))
}
