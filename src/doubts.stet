// Finds the places where an order could be read another way. This judges a finished order, and
// knows nothing of how it was found.
import ./geometry { Rect }

// A reader might get to `later` before `earlier`. Both are positions in the order.
pub data Doubt { earlier: Int, later: Int }

// Readers agree that `first` comes first if it's wholly above `second`, or if it's wholly to the
// left and `second` doesn't start higher up.
pub fn clearly_precedes(first: Rect, second: Rect) -> Bool {
  claim result
    == (first.bottom <= second.top or (first.right <= second.left and first.top <= second.top))

  first.is_above(second) or (first.is_left_of(second) and first.top <= second.top)
}

// Returns a doubt for each box that could be read sooner, with the first box that it could jump.
pub fn find(order: [Rect]) -> List<Doubt> {
  // No unclear pair is missed.
  claim every later in 0..order.size {
    every earlier in 0..later {
      clearly_precedes(order[earlier], order[later])
        or result.any(doubt => doubt.later == later and doubt.earlier <= earlier)
    }
  }

  // There are no false alarms.
  claim every doubt in result {
    0 <= doubt.earlier < doubt.later < order.size
      and not clearly_precedes(order[doubt.earlier], order[doubt.later])
  }

  var doubts = List<Doubt>()
  for later, box in order {
    if order[..later].find_where(other => not clearly_precedes(other, box)) is some(earlier) {
      doubts.push(Doubt { earlier, later })
    }
  }

  doubts
}

// The harm would be a silent guess. If neither of two orders raises a doubt, they never disagree
// about which of two boxes is first.
pub proof fn silence_means_one_order(one: [Rect], other: [Rect], a: Int, b: Int, c: Int, d: Int) {
  require 0 <= a < b < one.size, 0 <= c < d < other.size
  require every box in one { box.left < box.right and box.top < box.bottom }
  claim if find(one).is_empty() and find(other).is_empty() {
    not (one[a] == other[d] and one[b] == other[c])
  }
}
