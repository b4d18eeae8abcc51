// Layouts for the tests, written as a map in which each panel is a block of one letter.
import ./geometry { Rect }

// Returns the frames of a, b, c and so on. Lines are separated by slashes, and a dot is empty
// space. Neighbors share their borders.
pub fn frames_of(map: Str) -> List<Rect> {
  var found = Map<u8, Rect>()
  for y, line in map.split('/').list() {
    for x, letter in line.bytes {
      if letter == '.' { continue }
      edit frame =
        found.get_or_insert(letter, Rect { left: x * 10, top: y * 5, right: 0, bottom: 0 })
      frame.right = x * 10 + 10
      frame.bottom = y * 5 + 5
    }
  }

  found.entry_list().sorted_by(entry => entry.key).map(entry => entry.value)
}

pub fn letters(panels: [Int]) -> Text { panels.map(panel => "{Char(u8(97 + panel))}").join("") }

pub type Small = Int where 0 <= it <= 12

// A frame for generated tests. These often touch, overlap and contain each other.
pub data AnyFrame { x: Small, y: Small, width: Small, height: Small }

pub fn AnyFrame.rect(self) -> Rect {
  Rect { left: @x, top: @y, right: @x + @width + 1, bottom: @y + @height + 1 }
}
