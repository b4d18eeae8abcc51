// The numbers that the writer gave the panels and balloons, and how they compare with the layout.

// Such as 3, or 3a, which comes after 3 and before 4.
pub data Number { whole: Int, letter: Text = "" }

pub Number is Ordered

pub fn Number.text(self) -> Text { "{@whole}{@letter}" }

fn Number.is_before(self, other: Number) -> Bool {
  @whole < other.whole or (@whole == other.whole and @letter < other.letter)
}

// True if both are numbers, and the first is the lower.
pub fn rises(first: Number?, second: Number?) -> Bool {
  claim result
    == (first is some(one)
      and second is some(other)
      and (one.whole, one.letter) < (other.whole, other.letter))

  first is some(one) and second is some(other) and one.is_before(other)
}

const digits = ascii_set("0123456789")
const max_digits = 3  // A longer number could be a year, so it needs a #.

// Reads "3.", "3)", "3:" or "#3". A plain "3" has to stand alone, or it could be "3 days later".
pub fn parse(word: Str, stands_alone: Bool) -> Number? {
  // A word that opens with a year is never a number, so it stays in the description.
  claim if word.size >= 4 and every at in 0..4 { '0' <= word[at] <= '9' } { result is none }

  bare = word.strip_prefix("#")
    else word.strip_suffix(".")
    else word.strip_suffix(")")
    else word.strip_suffix(":")
  if bare is none and not stands_alone { return none }

  label = bare else word
  end = label.skip(0, digits)
  if end > max_digits and not word.starts_with("#") { return none }

  letter = label[end..]
  if letter.size > 1 or not letter.bytes.all(byte => byte.is_letter()) { return none }

  Number { whole: try label[..end].to_int(), letter: letter.lower_ascii() }
}

// `first` may come before `second`: it hasn't a higher number, and if it has the same number, or if
// neither has one, it was before it in the group.
pub spec fn may_precede(group: [Int], numbers: [Number?], first: Int, second: Int) -> Bool {
  0 <= first < numbers.size
    and 0 <= second < numbers.size
    and if numbers[first] == numbers[second] {
      appears_before(group, first, second)
    } else {
      not rises(numbers[second], numbers[first])
    }
}

// Reorders a group, whose members are positions in `numbers`. Those with no number keep their
// places, and the others fill the rest, lowest first. Equal numbers keep their order.
pub fn arrange(group: [Int], numbers: [Number?]) -> List<Int> {
  proved require every member in group { 0 <= member < numbers.size }
  claim result.size == group.size
  claim every member: Int { result.count_of(member) == group.count_of(member) }
  claim every at, member in group {
    if numbers[member] is none { result[at] == member }
  }

  claim every later in 0..result.size {
    every earlier in 0..later { may_precede(group, numbers, result[earlier], result[later]) }
  }

  numbered = group.filter(each => numbers[each] is not none)
  rising = numbered.sorted_by(each => numbers[each] else panic("it has a number"))
  prove every member in rising { 0 <= member < numbers.size and numbers[member] is not none }
  prove every later in 0..rising.size {
    every earlier in 0..later { may_precede(group, numbers, rising[earlier], rising[later]) }
  }

  var arranged = List<Int>(), used = 0
  for at, member in group {
    invariant arranged.size == at and 0 <= used <= rising.size
    invariant used == group[..at].count(each => numbers[each] is not none)
    invariant every each: Int {
      arranged.count_of(each)
        == rising[..used].count_of(each)
          + group[..at].filter(other => numbers[other] is none).count_of(each)
    }

    invariant every done in 0..at {
      if numbers[group[done]] is none {
        arranged[done] == group[done]
      } else {
        rising[..used].has(arranged[done])
      }
    }

    // Each numbered place takes the lowest number that's left, so what's filled stays in order.
    invariant every later in 0..at {
      every earlier in 0..later {
        may_precede(group, numbers, arranged[earlier], arranged[later])
      }
    }

    if numbers[member] is none {
      arranged.push(member)
    } else {
      arranged.push(rising[used])
      used += 1
    }
  }

  prove used == rising.size
  prove every each: Int {
    rising.count_of(each) + group.filter(other => numbers[other] is none).count_of(each)
      == group.count_of(each)
  }

  arranged
}

// Returns the positions of the numbers that don't rise above the one before.
pub fn setbacks(numbers: [Number]) -> List<Int> {
  claim every at in result { 1 <= at < numbers.size }
  claim every at in 1..numbers.size { result.has(at) == not numbers[at - 1].is_before(numbers[at]) }

  // With no setbacks, a reader never meets a lower number after a higher one, however far apart.
  claim if result.is_empty() {
    every later in 0..numbers.size {
      every earlier in 0..later {
        (numbers[earlier].whole, numbers[earlier].letter)
          < (numbers[later].whole, numbers[later].letter)
      }
    }
  }

  var found = List<Int>()
  for at in 1..numbers.size {
    if not numbers[at - 1].is_before(numbers[at]) { found.push(at) }
  }

  found
}

// Returns the positions of the numbers that come after a skipped one. A page may start at any
// number, since some writers count on from the page before.
pub fn after_skips(numbers: [Number]) -> List<Int> {
  claim every at in result { 0 <= at < numbers.size }
  claim every at, number in numbers {
    result.has(at)
      == (numbers.any(other => other.whole < number.whole)
        and not numbers.any(other => other.whole == number.whole - 1))
  }

  wholes = Set.of(numbers.map(number => number.whole))
  lowest = wholes.keys().min() else return []
  List
    .filled_by(numbers.size, at => at)
    .filter(at => numbers[at].whole > lowest and not wholes.has(numbers[at].whole - 1))
}
