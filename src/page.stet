// What's on a page, once its drawing has been understood.
import ./doubts { Placed }
import ./geometry { Point, Rect }
import ./numbering { Number }

pub data Panel { frame: Rect, number: Number? = none, description: Text = "" }

// A balloon with no tail is a caption. If it has several, the first says where it belongs. It
// only has a number if its page is read by numbers.
pub data Balloon {
  rect: Rect,
  text: Text,
  number: Number? = none,
  tail_ends: List<Point> = [],
  speakers: List<Text> = [],
  is_thought: Bool = false,  // whether it has tails, and all are trails of bubbles
  has_notch: Bool = false,
  has_nameless_tail: Bool = false,
  may_point_at_sentence: Bool = false,
}

// The panels are listed from front to back, and elsewhere a panel is named by its position here.
pub data Page {
  title: Text,
  panels: List<Panel>,
  balloons: List<Balloon> = [],
  warnings: List<Warning> = [],
  by_numbers: Bool = false,  // whether the writer's numbers settle the order
}

pub data Warning { at: Point, message: Text }

pub fn Page.frames(self) -> List<Rect> { @panels.map(panel => panel.frame) }

// A panel's rank is its number, if the page is read by numbers. Otherwise it has no say in the
// order.
pub fn Page.rank(self, panel: Panel) -> Number? {
  if @by_numbers { panel.number } else { none }
}

pub fn Page.ranks(self) -> List<Number?> { @panels.map(panel => @rank(panel)) }

pub fn Page.placed(self, panel: Panel) -> Placed {
  // Claims about doubts use this, so it mustn't let a number settle anything unasked.
  claim result.rect == panel.frame
  claim result.rank == if @by_numbers { panel.number } else { none }

  Placed { rect: panel.frame, rank: @rank(panel) }
}

pub fn Balloon.placed(self) -> Placed { Placed { rect: @rect, rank: @number } }

// Returns the panel that's seen at a point, which is the one in front if there are several.
pub fn panel_at(frames: [Rect], at: Point) -> Int? {
  claim (result is none) == frames.all(frame => not frame.has(at))
  claim if result is some(panel) { 0 <= panel < frames.size and frames[panel].has(at) }
  claim if result is some(panel) {
    every front in 0..panel { not frames[front].has(at) }
  }

  frames.find_where(frame => frame.has(at))
}
