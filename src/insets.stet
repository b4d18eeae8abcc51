// Decides which panels are insets, and puts each right after the panel around it. Frames are listed
// from front to back, and a panel is named by its position in that list.
import ./geometry { Rect }
import ./gutters

fn shared_area(one: Rect, other: Rect) -> Int { one.overlap(other)?.area() else 0 }

// An inset may break out of the panel around it, as long as half of it stays inside.
fn can_host(host: Rect, inset: Rect) -> Bool {
  host.surrounds(inset)
    or (host.area() > inset.area() and 2 * shared_area(host, inset) >= inset.area())
}

// Returns the nearest panel behind this one that it's an inset of.
fn host_of(frames: [Rect], panel: Int) -> Int? {
  require 0 <= panel < frames.size
  claim if result is some(host) {
    panel < host < frames.size and can_host(frames[host], frames[panel])
  }

  // A panel that's surrounded is always an inset, and never of a panel further back.
  claim every other in panel + 1..frames.size {
    if frames[other].surrounds(frames[panel]) { result is some(host) and host <= other }
  }

  for other in panel + 1..frames.size {
    if can_host(frames[other], frames[panel]) { return other }
  }

  none
}

// For each panel, this has the one that it's an inset of.
pub type Hosts = List<Int?>
  where every panel, host in it {
    if host is some(outer) { panel < outer < it.size }
  }

// Every panel that's surrounded has a host, which is the surrounding panel or one in front of it.
pub spec fn finds_insets(frames: [Rect], hosts: Hosts) -> Bool {
  hosts.size == frames.size and every panel in 0..frames.size {
    every other in panel + 1..frames.size {
      if frames[other].surrounds(frames[panel]) { hosts[panel] is some(host) and host <= other }
    }
  }
}

pub fn hosts_of(frames: [Rect]) -> Hosts {
  claim finds_insets(frames, result)

  List.filled_by(frames.size, panel => host_of(frames, panel))
}

// Groups the panels that are read among themselves: the page's own, and the insets of each panel.
pub fn siblings(hosts: Hosts, panels: [Int]) -> List<List<Int>> {
  var groups = Map<Int?, List<Int>>()
  for panel in panels { groups.get_or_insert(hosts[panel], []).push(panel) }
  groups.values()
}

// Returns each panel's turn among its siblings.
fn turns_of(frames: [Rect], hosts: Hosts) -> List<Int> {
  claim result.size == frames.size

  var turns = List.filled(frames.size, 0)
  for group in siblings(hosts, List.filled_by(frames.size, panel => panel)) {
    for turn, panel in gutters.reading_order(frames, group) { turns[panel] = turn }
  }

  turns
}

// True if `panel` is `outer`, or is an inset of it at any depth.
pub spec fn is_within(hosts: Hosts, panel: Int, outer: Int) -> Bool {
  decreases hosts.size - panel

  panel == outer
    or (0 <= panel < hosts.size and hosts[panel] is some(host) and is_within(hosts, host, outer))
}

// Numbers a panel as a book numbers its sections, by its hosts' turns and then its own. Each turn
// is paired with its panel.
type Section = List<(Int, Int)>

fn sections_of(hosts: Hosts, turns: [Int]) -> List<Section> {
  require turns.size == hosts.size
  claim result.size == hosts.size
  claim every panel in 0..hosts.size { is_numbered(hosts, turns, result, panel) }

  var sections = List.filled(hosts.size, Section())
  for panel in reverse 0..hosts.size {
    own: Section = [(turns[panel], panel)]
    sections[panel] = if hosts[panel] is some(host) { sections[host] + own } else { own }
  }

  sections
}

spec fn is_numbered(hosts: Hosts, turns: [Int], sections: [Section], panel: Int) -> Bool {
  require 0 <= panel < hosts.size, turns.size == hosts.size, sections.size == hosts.size

  before = if hosts[panel] is some(host) { sections[host] } else { [] }
  sections[panel] == before + [(turns[panel], panel)]
    and every step in sections[panel] { is_within(hosts, panel, step.1) }
}

// An inset comes after its host, and only that host's other insets come between them.
pub spec fn keeps_insets(hosts: Hosts, order: [Int]) -> Bool {
  every host_at, host in order {
    every inset_at, inset in order {
      if 0 <= inset < hosts.size and hosts[inset] == host {
        host_at < inset_at and every at in host_at..inset_at { is_within(hosts, order[at], host) }
      }
    }
  }
}

// Returns all of a page's panels in reading order.
pub fn reading_order(frames: [Rect], hosts: Hosts) -> List<Int> {
  require frames.size == hosts.size
  claim result.size == frames.size and every panel in result { 0 <= panel < frames.size }
  claim every panel in 0..frames.size { result.count_of(panel) == 1 }
  claim keeps_insets(hosts, result)

  turns = turns_of(frames, hosts)
  sections = sections_of(hosts, turns)

  // Whatever sorts between section 2 and section 2.5 begins with 2, so insets stay together.
  sorted_positions(sections)
}

fn sorted_positions(sections: [Section]) -> List<Int> {
  claim result.size == sections.size and every panel in result { 0 <= panel < sections.size }
  claim every panel in 0..sections.size { result.count_of(panel) == 1 }
  claim every i in 0..result.size {
    every j in i..result.size { sections[result[i]] <= sections[result[j]] }
  }

  List.filled_by(sections.size, panel => panel).sorted_by(panel => sections[panel])
}
