// Puts a page's panels and balloons into one sequence.
import ./geometry { Point, Rect }
import ./insets { Hosts }
import ./numbering { Number }
import ./page { Balloon, Page, panel_at }

// One panel of the sequence, with its balloons in reading order. Both are positions in the page.
pub data Shot { panel: Int, balloons: List<Int> }

// Only this module can make one, so nothing can reorder a sequence once its claims are proved.
pub type Sequence {
  pub readonly page_number: Int,
  pub readonly shots: List<Shot>,
  pub readonly hosts: Hosts,
}
  claim insets.is_an_order(@hosts, @shots.map(shot => shot.panel))
  claim insets.keeps_insets(@hosts, @shots.map(shot => shot.panel))

// The point that decides a balloon's panel: the end of its tail, or the middle of a caption.
pub fn anchor(balloon: Balloon) -> Point {
  claim if balloon.tail_ends.first() is some(end) {
    result == end
  } else {
    (2 * result.x - balloon.rect.left - balloon.rect.right).abs() <= 1
      and (2 * result.y - balloon.rect.top - balloon.rect.bottom).abs() <= 1
  }

  balloon.tail_ends.first() else balloon.rect.middle()
}

// How far a point is outside a frame, with a line as two columns. It's 0 inside and on the border.
spec fn distance(frame: Rect, at: Point) -> Int {
  columns = max(frame.left - at.x, at.x - frame.right)
  lines = max(frame.top - at.y, at.y - frame.bottom)
  max(columns, 0) + 2 * max(lines, 0)
}

// No panel is nearer to the point than this one, and every panel in front of it is further away.
spec fn is_nearest(frames: [Rect], panel: Int, at: Point) -> Bool {
  0 <= panel < frames.size and every other, frame in frames {
    distance(frames[panel], at) + Int(other < panel) <= distance(frame, at)
  }
}

// A point in a gutter goes to the nearest panel, so that no balloon is left without one.
fn home(frames: [Rect], at: Point) -> Int {
  claim 0 <= result < frames.size
  claim if panel_at(frames, at) is some(panel) { result == panel }
  claim is_nearest(frames, result, at)

  panel_at(frames, at)
    else frames.find_min_by(frame => frame.distance_to(at))
    else panic("a page with a balloon has a panel")
}

// Balloons with different numbers are lowest first. Those with the same number, or with none, are
// from the top down and then from the left.
spec fn is_in_order(balloons: [Balloon], order: [Int]) -> Bool {
  if any balloon in order { not 0 <= balloon < balloons.size } { return false }

  every later in 0..order.size {
    every earlier in 0..later {
      (first, second) = (balloons[order[earlier]], balloons[order[later]])
      if first.number == second.number {
        (first.rect.top, first.rect.left) <= (second.rect.top, second.rect.left)
      } else {
        not numbering.rises(second.number, first.number)
      }
    }
  }
}

// Returns the balloons whose home is this panel, in reading order.
fn balloons_in(balloons: [Balloon], numbers: [Number?], homes: [Int], panel: Int) -> List<Int> {
  require homes.size == balloons.size
  proved require numbers == balloons.map(balloon => balloon.number)
  claim every balloon in result { 0 <= balloon < homes.size and homes[balloon] == panel }
  claim every balloon in 0..homes.size {
    result.count_of(balloon) == if homes[balloon] == panel { 1 } else { 0 }
  }

  claim is_in_order(balloons, result)

  drawn = List
    .filled_by(homes.size, balloon => balloon)
    .filter(balloon => homes[balloon] == panel)
    .sorted_by(balloon => (balloons[balloon].rect.top, balloons[balloon].rect.left))
  numbering.arrange(drawn, numbers)
}

fn shots_of(order: [Int], balloons: [Balloon], homes: [Int]) -> List<Shot> {
  require homes.size == balloons.size
  claim result.map(shot => shot.panel) == order
  claim every shot in result { is_in_order(balloons, shot.balloons) }
  claim every shot in result {
    every balloon in shot.balloons { 0 <= balloon < homes.size and homes[balloon] == shot.panel }
  }

  claim every balloon in 0..homes.size {
    result.sum(shot => shot.balloons.count_of(balloon)) == order.count_of(homes[balloon])
  }

  numbers = balloons.map(balloon => balloon.number)
  var shots = List<Shot>()
  for panel in order {
    shots.push(Shot { panel, balloons: balloons_in(balloons, numbers, homes, panel) })
  }

  shots
}

pub fn Sequence.new(page: Page, page_number: Int) -> Sequence {
  // Every panel and every balloon appears exactly once, and nothing else does.
  claim result.shots.size == page.panels.size
  claim every panel in 0..page.panels.size { result.order().count_of(panel) == 1 }
  claim every balloon in 0..page.balloons.size {
    result.shots.sum(shot => shot.balloons.count_of(balloon)) == 1
  }

  claim every shot in result.shots {
    every balloon in shot.balloons { 0 <= balloon < page.balloons.size }
  }

  // If a balloon's tail ends in any panel, the balloon is in the front one of those.
  claim every shot in result.shots {
    every balloon in shot.balloons {
      every panel in 0..page.panels.size {
        if page.balloons[balloon].tail_ends.first() is some(end)
            and page.panels[panel].frame.has(end) {
          shot.panel <= panel and page.panels[shot.panel].frame.has(end)
        }
      }
    }
  }

  // Any balloon is in the panel that's nearest to its tail's end, or to its middle if it has no
  // tail.
  claim every shot in result.shots {
    every balloon in shot.balloons {
      is_nearest(page.frames(), shot.panel, anchor(page.balloons[balloon]))
    }
  }

  claim every shot in result.shots { is_in_order(page.balloons, shot.balloons) }
  claim if page.by_numbers {
    insets.is_lowest_first(result.hosts, page.panels.map(panel => panel.number), result.order())
  }

  claim insets.finds_insets(page.frames(), result.hosts)
  claim result.page_number == page_number

  frames = page.frames()
  hosts = insets.hosts_of(frames)
  homes = page.balloons.map(balloon => home(frames, anchor(balloon)))
  shots = shots_of(insets.reading_order(frames, hosts, page.ranks()), page.balloons, homes)
  Sequence { page_number, shots, hosts }
}

pub fn Sequence.order(self) -> List<Int> { @shots.map(shot => shot.panel) }

// What the column and the warnings call a panel. 2.3 is the third one that's read on page 2.
pub spec fn Sequence.label_of(self, panel: Int) -> [u8] {
  turn = @shots.find_where(shot => shot.panel == panel) else return []
  signed_decimal(@page_number) + "." + signed_decimal(turn + 1)
}

pub fn Sequence.label(self, panel: Int) -> Text {
  claim result == @label_of(panel)

  turn = @shots.find_where(shot => shot.panel == panel) else panic("every panel has a shot")
  "{@page_number}.{turn + 1}"
}

// Returns the insets, at any depth, of the shot at this position.
pub fn Sequence.insets_after(self, at: Int) -> [Shot] {
  require 0 <= at < @shots.size
  claim every shot in @shots {
    if shot.panel != @shots[at].panel and insets.is_within(@hosts, shot.panel, @shots[at].panel) {
      result.has(shot)
    }
  }

  spec order = @shots.map(shot => shot.panel)
  var family = Set.of([@shots[at].panel]), end = at + 1
  while @shots.get(end) is some(shot) and @hosts[shot.panel] is some(host) and family.has(host) {
    invariant every member in at..end { family.has(order[member]) }

    family.add(shot.panel)
    end += 1
  }

  prove every other in 0..order.size {
    if other != at and insets.is_within(@hosts, order[other], order[at]) { at < other < end }
  } by {
    insets.family_ends(@hosts, order, at, end, other)
  }

  @shots[at + 1..end]
}
