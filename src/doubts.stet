// Finds the places where an order could be read another way. This judges a finished order, and
// knows nothing of how it was found.
import ./geometry { Rect }
import ./numbering { Number }

// A panel or a balloon, with its number if that has a say in the order.
pub data Placed { rect: Rect, rank: Number? = none }

// A reader might get to `later` before `earlier`. Both are positions in the order.
pub data Doubt { earlier: Int, later: Int }

// Readers agree that `first` comes first if it's wholly above `second`, or if it's wholly to the
// left and `second` doesn't start higher up.
pub fn clearly_precedes(first: Rect, second: Rect) -> Bool {
  claim result
    == (first.bottom <= second.top or (first.right <= second.left and first.top <= second.top))

  first.is_above(second) or (first.is_left_of(second) and first.top <= second.top)
}

// The writer has settled a pair if both have numbers, and the one that's read first has the lower.
pub fn is_settled(first: Placed, second: Placed) -> Bool {
  numbering.rises(first.rank, second.rank)
}

// True if neither the layout nor the numbers say that `first` comes first.
pub fn is_in_doubt(first: Placed, second: Placed) -> Bool {
  claim result
    == not (clearly_precedes(first.rect, second.rect) or numbering.rises(first.rank, second.rank))

  not clearly_precedes(first.rect, second.rect) and not is_settled(first, second)
}

// True if the numbers put `first` first, though `second` is drawn clearly before it.
pub fn is_overruled(first: Placed, second: Placed) -> Bool {
  claim result
    == (clearly_precedes(second.rect, first.rect) and numbering.rises(first.rank, second.rank))

  clearly_precedes(second.rect, first.rect) and is_settled(first, second)
}

// Returns a doubt for each box that could be read sooner, with the first box that it could jump.
pub fn find(order: [Placed]) -> List<Doubt> {
  // No unclear pair is missed.
  claim every later in 0..order.size {
    every earlier in 0..later {
      not is_in_doubt(order[earlier], order[later])
        or result.any(doubt => doubt.later == later and doubt.earlier <= earlier)
    }
  }

  // There are no false alarms.
  claim every doubt in result {
    0 <= doubt.earlier < doubt.later < order.size
      and is_in_doubt(order[doubt.earlier], order[doubt.later])
  }

  var doubts = List<Doubt>()
  for later, box in order {
    if order[..later].find_where(other => is_in_doubt(other, box)) is some(earlier) {
      doubts.push(Doubt { earlier, later })
    }
  }

  doubts
}

// Returns the first of the `earlier` boxes that the numbers put ahead of `box`, against a clear
// layout. Each comes with its home, and `is_compared` says which homes count.
pub fn first_to_overrule<Home>(
  earlier: [(Placed, Home)],
  box: Placed,
  is_compared: fn(Home) -> Bool,
) -> Int? {
  earlier.find_where(((other, home)) => is_overruled(other, box) and is_compared(home))
}

// The harm would be a silent guess. If neither of two orders raises a doubt, they never disagree
// about which of two boxes is first, unless the writer has settled that in one of them.
pub proof fn silence_means_one_order(
  one: [Placed],
  other: [Placed],
  a: Int,
  b: Int,
  c: Int,
  d: Int,
) {
  require 0 <= a < b < one.size, 0 <= c < d < other.size
  require every box in one {
    box.rect.left < box.rect.right and box.rect.top < box.rect.bottom
  }

  claim if find(one).is_empty() and find(other).is_empty() {
    not (one[a].rect == other[d].rect and one[b].rect == other[c].rect)
      or is_settled(one[a], one[b])
      or is_settled(other[c], other[d])
  }
}

// Another harm would be numbers that go against a clear layout in silence. However such a pair is
// numbered, it's either in doubt or overruled, and never both.
pub proof fn clear_layout_is_never_ignored(first: Placed, second: Placed) {
  require every box in [first.rect, second.rect] { box.left < box.right and box.top < box.bottom }
  claim if clearly_precedes(second.rect, first.rect) {
    is_in_doubt(first, second) != is_overruled(first, second)
  }
}
