// Follows all of a page's tails together, so that each keeps its own strokes where they're close.
//
// A tail that goes straight on is sure of its way, but at a bend it could take another's stroke. So
// the tails first share out the strokes among them, and only then may one run into another.
part of tails

// No two tails have the same key, and a tail keeps its own as it's followed.
data Key { exit: Stroke, is_trail: Bool }

fn key(tail: Tail) -> Key { Key { exit: tail.exit, is_trail: tail.is_trail } }

fn tails_by_cell(found: [Tail]) -> Map<Point, List<Int>> {
  var passing = Map<Point, List<Int>>()
  for at, tail in found {
    for stroke in tail.strokes { passing.get_or_insert(stroke.at, []).push(at) }
  }

  passing
}

// How easily a tail could do without a stroke. The fields are compared in order, and the tail with
// the least slack goes first, so that none takes a stroke which another needs more.
data Slack {
  might_pass: Bool,   // behind that stroke instead, if it waits for another tail to take it
  could_stop: Bool,   // where it is, having reached a name or a balloon
  has_to_bend: Bool,  // to get to that stroke
  choices: Int,
}

Slack is Ordered

// A tail's bid for a stroke that no other has.
data Bid { stroke: Stroke, slack: Slack }

// `doubtful` has the first strokes of tails that may be echoes. Another may still lead into those.
fn bid_of(grid: Grid, frames: [Rect], tail: Tail, doubtful: Map<Point, Step>) -> Bid? {
  ahead = tail.ahead(grid, frames, :any_crossing)
  free = tail.choices(grid, frames).filter(next => {
    is_open = doubtful.get(next.at) is some(way) and way.dot(next.way) >= 0
    (grid.role(next.at) is :free or is_open)
      and (next == ahead or not tail.would_run_into(grid, frames, next))
  })

  stroke = try free.first()
  slack = Slack {
    might_pass: tail.ahead(grid, frames, :sure_crossings) != ahead,
    could_stop: speakers.is_in_reach(grid, tail) or tail.is_at_balloon(grid),
    has_to_bend: stroke != ahead,
    choices: free.size,
  }

  Bid { stroke, slack }
}

// Takes each tail through its own bends, and holds it. Two that bid alike for a stroke both get it.
fn share_out(edit grid: Grid, frames: [Rect], edit found: List<Tail>) {
  hold(edit grid, found)
  firsts = found.filter(tail => start_of(grid, tail) is not :direct).map(tail => tail.strokes[0])
  doubtful = Map.of(firsts, first => (first.at, first.way))
  var bidders = List.filled_by(found.size, at => at)

  // This ends because each repeat gives some tail a stroke that it didn't have.
  loop {
    bids = bidders.filter_map(at => (at, try bid_of(grid, frames, found[at], doubtful)))
    least = bids.map(((_, bid)) => bid.slack).min() else return
    for (at, bid) in bids {
      if bid.slack != least { continue }
      held = found[at].strokes.size
      found[at].go_on(grid, frames, bid.stroke)
      for stroke in found[at].strokes[held..] { grid.mark(stroke.at, :held) }
    }

    bidders = bids.map(((at, _)) => at)
  }
}

// True if a tail meets another end to end, at a bend that leads on to `next`.
fn meets(tail: Tail, other: Tail, next: Stroke) -> Bool {
  next.way != tail.tip().way
    and (other.tip().at == next.at or other.has(tail.tip().at))
    and other.strokes.any(stroke => stroke.at == next.at and stroke.way.dot(next.way) < 0)
}

// Returns the tips at which tails stop, though they could go on along others. Such a tail has
// reached a name or a balloon. `has_more` says which tails aren't their balloon's only one.
fn find_stops(grid: Grid, frames: [Rect], found: [Tail], has_more: [Bool]) -> Set<Stroke> {
  passing = tails_by_cell(found)
  var stops = Set<Stroke>()
  for at, tail in found {
    choices = tail.choices(grid, frames)
    if choices.is_empty() { continue }
    if tail.is_at_balloon(grid) { stops.add(tail.tip()) }
    name = speakers.name(grid, frames, tail) else continue

    // A word may only be near a bend in one long line. The signs are that the other end has no name
    // of its own, and that either end may be an echo, or has a tail for the two balloons to share.
    met = choices.flat_map(next => {
      (passing.get(next.at) else []).filter(other => meets(tail, found[other], next))
    })

    is_one_line = met.any(other => {
      [at, other].any(each => has_more[each] or start_of(grid, found[each]) is not :direct)
        and not (speakers.name(grid, frames, found[other]) is some(its) and its.text != name.text)
    })

    if not is_one_line { stops.add(tail.tip()) }
  }

  stops
}

// Follows each balloon's tails on from their `starts` to their ends, and holds them. Echoes are
// left out, and the rest are then followed again, since an echo may have been in the way.
fn follow(edit grid: Grid, frames: [Rect], take starts: List<List<Tail>>) -> List<List<Tail>> {
  // This ends because each repeat leaves out at least one of the starts.
  loop {
    var found = starts.flatten()
    share_out(edit grid, frames, edit found)

    // Some echoes no longer show once they've run into other tails, and some only show then.
    var echoes = find_echoes(grid, found)
    stops = find_stops(grid, frames, found, starts.flat_map(own => own.map(_ => own.size > 1)))
    for edit tail in found { tail.run_on(grid, frames, stops) }
    echoes.add_all(find_echoes(grid, found))
    if echoes.is_empty() {
      hold(edit grid, found)
      by_key = Map.of(found, tail => (key(tail), tail))
      return starts.map(own => own.map(start => by_key[key(start)]))
    }

    release(edit grid, found)
    for edit own in starts { own.retain(start => not echoes.has(key(start))) }
  }
}
