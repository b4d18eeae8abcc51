// Decides which panels are insets, and puts each right after the panel around it. Frames are listed
// from front to back, and a panel is named by its position in that list.
import ./geometry { Rect }
import ./gutters
import ./numbering { Number }

fn shared_area(one: Rect, other: Rect) -> Int { one.overlap(other)?.area() else 0 }

// An inset is wholly inside its host, or else the host is larger and has at least half of it.
pub spec fn is_inset_of(inset: Rect, host: Rect) -> Bool {
  (width, height) = (inset.right - inset.left, inset.bottom - inset.top)
  width_inside = max(min(inset.right, host.right) - max(inset.left, host.left), 0)
  height_inside = max(min(inset.bottom, host.bottom) - max(inset.top, host.top), 0)
  is_smaller = width * height < (host.right - host.left) * (host.bottom - host.top)
  (host.left <= inset.left
      and inset.right <= host.right
      and host.top <= inset.top
      and inset.bottom <= host.bottom)
    or (is_smaller and 2 * width_inside * height_inside >= width * height)
}

// An inset may break out of the panel around it, as long as half of it stays inside.
fn can_host(host: Rect, inset: Rect) -> Bool {
  claim result == is_inset_of(inset, host)

  host.surrounds(inset)
    or (host.area() > inset.area() and 2 * shared_area(host, inset) >= inset.area())
}

// `host` is the nearest panel behind this one that it's an inset of, or none if there's none.
spec fn is_host_of(frames: [Rect], panel: Int, host: Int?) -> Bool {
  require 0 <= panel < frames.size

  end = host else frames.size
  panel < end <= frames.size
    and (host is none or (end < frames.size and is_inset_of(frames[panel], frames[end])))
    and every nearer in panel + 1..end { not is_inset_of(frames[panel], frames[nearer]) }
}

fn host_of(frames: [Rect], panel: Int) -> Int? {
  require 0 <= panel < frames.size
  claim is_host_of(frames, panel, result)

  for other in panel + 1..frames.size {
    if can_host(frames[other], frames[panel]) { return other }
  }

  none
}

// For each panel, this has the one that it's an inset of.
pub type Hosts = List<Int?>
  where every panel, host in it {
    if host is some(outer) { panel < outer < it.size }
  }

// Each panel has the host that the rule gives it, and no other panel has one.
pub spec fn finds_insets(frames: [Rect], hosts: Hosts) -> Bool {
  hosts.size == frames.size
    and every panel in 0..frames.size { is_host_of(frames, panel, hosts[panel]) }
}

// One harm would be a surrounded panel that's read apart from the panel around it.
pub proof fn surrounded_panel_has_host(frames: [Rect], hosts: Hosts, panel: Int, other: Int) {
  require finds_insets(frames, hosts), 0 <= panel < other < frames.size
  claim if frames[other].surrounds(frames[panel]) { hosts[panel] is some(host) and host <= other }
}

// The other would be a panel that's swallowed by its neighbor. A host always has its inset's
// middle, and the two overlap by more than a border.
pub proof fn host_is_around_inset(frames: [Rect], hosts: Hosts, panel: Int) {
  require finds_insets(frames, hosts), 0 <= panel < frames.size
  require frames[panel].left < frames[panel].right, frames[panel].top < frames[panel].bottom
  claim if hosts[panel] is some(host) {
    (inset, around) = (frames[panel], frames[host])
    2 * around.left <= inset.left + inset.right <= 2 * around.right
      and 2 * around.top <= inset.top + inset.bottom <= 2 * around.bottom
      and not inset.is_left_of(around)
      and not around.is_left_of(inset)
      and not inset.is_above(around)
      and not around.is_above(inset)
  }
}

pub fn hosts_of(frames: [Rect]) -> Hosts {
  claim finds_insets(frames, result)

  List.filled_by(frames.size, panel => host_of(frames, panel))
}

// The panels that have the same host as this one, or that have none as it does, in the same order.
pub spec fn siblings_of(hosts: Hosts, panels: [Int], panel: Int) -> [Int] {
  panels.filter(other => hosts.get(other) == hosts.get(panel))
}

// Groups the panels that are read among themselves: the page's own, and the insets of each panel.
pub fn siblings(hosts: Hosts, panels: [Int]) -> List<List<Int>> {
  claim every panel in panels { result.has(siblings_of(hosts, panels, panel)) }
  claim every group in result {
    any panel in panels { group == siblings_of(hosts, panels, panel) }
  }

  groups = panels.group_by(panel => hosts[panel])
  prove every panel in panels { 0 <= panel < hosts.size }

  groups.values()
}

// Returns each panel's turn among its siblings: by the gutters, and then by any ranks that they
// have.
fn turns_of(frames: [Rect], hosts: Hosts, ranks: [Number?]) -> List<Int> {
  require frames.size == hosts.size, ranks.size == hosts.size
  claim result.size == frames.size
  claim every one in 0..hosts.size {
    every other in 0..hosts.size {
      if hosts[one] == hosts[other] and numbering.rises(ranks[one], ranks[other]) {
        result[one] < result[other]
      }
    }
  }

  var turns = List.filled(frames.size, 0)
  groups = siblings(hosts, List.filled_by(frames.size, panel => panel))
  for done, group in groups {
    invariant turns.size == frames.size
    invariant every each in groups[..done] { follows_ranks(each, ranks, turns) }

    drawn = gutters.reading_order(frames, group)
    order = numbering.arrange(drawn, ranks)
    prove every panel: Int { order.has(panel) == group.has(panel) }
    spec before = turns
    for turn, panel in order {
      invariant turns.size == frames.size
      invariant every each in order[..turn] {
        0 <= turns[each] < turn and order[turns[each]] == each
      }

      invariant every each in 0..frames.size { order.has(each) or turns[each] == before[each] }

      turns[panel] = turn
    }

    prove every one in group {
      0 <= one < frames.size and 0 <= turns[one] < order.size and order[turns[one]] == one
    }

    prove every one in group {
      every other in group {
        if turns[other] < turns[one] {
          numbering.may_precede(drawn, ranks, order[turns[other]], order[turns[one]])
        }
      }
    }

    prove follows_ranks(group, ranks, turns)
    prove every each in groups[..done] {
      each == group or every panel in each { not group.has(panel) }
    }
  }

  turns
}

// Of two in this group that have different numbers, the lower has the earlier turn.
spec fn follows_ranks(group: [Int], ranks: [Number?], turns: [Int]) -> Bool {
  every one in group {
    every other in group {
      0 <= one < min(ranks.size, turns.size)
        and 0 <= other < min(ranks.size, turns.size)
        and if numbering.rises(ranks[one], ranks[other]) { turns[one] < turns[other] }
    }
  }
}

// True if `panel` is `outer`, or is an inset of it at any depth.
pub spec fn is_within(hosts: Hosts, panel: Int, outer: Int) -> Bool {
  decreases hosts.size - panel

  panel == outer
    or (0 <= panel < hosts.size and hosts[panel] is some(host) and is_within(hosts, host, outer))
}

// Works out `is_within`, which only claims can use.
pub fn encloses(hosts: Hosts, outer: Int, panel: Int) -> Bool {
  claim result == is_within(hosts, panel, outer)

  var inner = panel
  while inner != outer { inner = hosts[inner] else return false }

  true
}

// Numbers a panel as a book numbers its sections, by its hosts' turns and then its own. Each turn
// is paired with its panel.
type Section = List<(Int, Int)>

fn sections_of(hosts: Hosts, turns: [Int]) -> List<Section> {
  require turns.size == hosts.size
  claim result.size == hosts.size
  claim every panel in 0..hosts.size { is_numbered(hosts, turns, result, panel) }

  var sections = List.filled(hosts.size, Section())
  for panel in reverse 0..hosts.size {
    own: Section = [(turns[panel], panel)]
    sections[panel] = if hosts[panel] is some(host) { sections[host] + own } else { own }
  }

  sections
}

spec fn is_numbered(hosts: Hosts, turns: [Int], sections: [Section], panel: Int) -> Bool {
  require 0 <= panel < hosts.size, turns.size == hosts.size, sections.size == hosts.size

  before = if hosts[panel] is some(host) { sections[host] } else { [] }
  sections[panel] == before + [(turns[panel], panel)]
    and every step in sections[panel] { is_within(hosts, panel, step.1) }
}

// An inset comes after its host, and only that host's other insets come between them.
pub spec fn keeps_insets(hosts: Hosts, order: [Int]) -> Bool {
  every host_at, host in order {
    every inset_at, inset in order {
      if 0 <= inset < hosts.size and hosts[inset] == host {
        host_at < inset_at and every at in host_at..inset_at { is_within(hosts, order[at], host) }
      }
    }
  }
}

// Of two siblings that have different numbers, the lower is read first.
pub spec fn is_lowest_first(hosts: Hosts, ranks: [Number?], order: [Int]) -> Bool {
  every at, later in order {
    every earlier in order[..at] {
      if hosts.get(earlier) == hosts.get(later) {
        not numbering.rises(ranks.get(later) else none, ranks.get(earlier) else none)
      }
    }
  }
}

// The order has each of the page's panels, once.
pub spec fn is_an_order(hosts: Hosts, order: [Int]) -> Bool {
  (every panel in order { 0 <= panel < hosts.size })
    and every panel in 0..hosts.size { order.count_of(panel) == 1 }
}

proof fn within_is_transitive(hosts: Hosts, panel: Int, between: Int, outer: Int) {
  require is_within(hosts, panel, between), is_within(hosts, between, outer)
  decreases hosts.size - panel
  claim is_within(hosts, panel, outer)

  if panel != between and hosts[panel] is some(host) {
    within_is_transitive(hosts, host, between, outer)
  }
}

// What `keeps_insets` says of an inset holds at any depth.
pub proof fn keeps_nested_insets(hosts: Hosts, order: [Int], outer_at: Int, inner_at: Int) {
  require is_an_order(hosts, order), keeps_insets(hosts, order)
  require 0 <= outer_at < order.size, 0 <= inner_at < order.size
  require is_within(hosts, order[inner_at], order[outer_at])
  decreases inner_at
  claim outer_at <= inner_at
  claim every at in outer_at..=inner_at { is_within(hosts, order[at], order[outer_at]) }

  prove if order[inner_at] == order[outer_at] { inner_at == outer_at }

  if order[inner_at] != order[outer_at] and hosts[order[inner_at]] is some(host) {
    prove order.has(host)
    if order.find(host) is some(host_at) {
      keeps_nested_insets(hosts, order, outer_at, host_at)
      prove every at in host_at..inner_at { is_within(hosts, order[at], order[outer_at]) } by {
        within_is_transitive(hosts, order[at], host, order[outer_at])
      }
    }
  }
}

// A panel's insets have all been read by the first panel whose host is neither it nor after it.
pub proof fn family_ends(hosts: Hosts, order: [Int], at: Int, end: Int, other: Int) {
  require is_an_order(hosts, order), keeps_insets(hosts, order)
  require 0 <= at < end <= order.size, 0 <= other < order.size
  require end == order.size or every member in at..end { hosts[order[end]] != order[member] }
  claim if other != at and is_within(hosts, order[other], order[at]) { at < other < end }

  if is_within(hosts, order[other], order[at]) {
    keeps_nested_insets(hosts, order, at, other)
    if end <= other {
      prove order[end] != order[at]
      if hosts[order[end]] is some(host) {
        prove order.has(host)
        if order.find(host) is some(host_at) { keeps_nested_insets(hosts, order, at, host_at) }
      }
    }
  }
}

// Returns all of a page's panels in reading order.
pub fn reading_order(frames: [Rect], hosts: Hosts, ranks: [Number?]) -> List<Int> {
  require frames.size == hosts.size, ranks.size == hosts.size
  claim result.size == frames.size and every panel in result { 0 <= panel < frames.size }
  claim every panel in 0..frames.size { result.count_of(panel) == 1 }
  claim keeps_insets(hosts, result)
  claim is_lowest_first(hosts, ranks, result)

  turns = turns_of(frames, hosts, ranks)
  sections = sections_of(hosts, turns)

  // Whatever sorts between section 2 and section 2.5 begins with 2, so insets stay together.
  sorted_positions(sections)
}

fn sorted_positions(sections: [Section]) -> List<Int> {
  claim result.size == sections.size and every panel in result { 0 <= panel < sections.size }
  claim every panel in 0..sections.size { result.count_of(panel) == 1 }
  claim every i in 0..result.size {
    every j in i..result.size { sections[result[i]] <= sections[result[j]] }
  }

  List.filled_by(sections.size, panel => panel).sorted_by(panel => sections[panel])
}
