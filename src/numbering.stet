// The numbers that the writer gave the panels and balloons, and how they compare with the layout.

// Such as 3, or 3a, which comes after 3 and before 4.
pub data Number { whole: Int, letter: Text = "" }

pub Number is Ordered

pub fn Number.text(self) -> Text { "{@whole}{@letter}" }

fn Number.is_before(self, other: Number) -> Bool {
  @whole < other.whole or (@whole == other.whole and @letter < other.letter)
}

// True if both are numbers, and the first is the lower.
pub fn rises(first: Number?, second: Number?) -> Bool {
  claim result
    == (first is some(one)
      and second is some(other)
      and (one.whole, one.letter) < (other.whole, other.letter))

  first is some(one) and second is some(other) and one.is_before(other)
}

const digits = ascii_set("0123456789")
const max_digits = 3  // A longer number could be a year, so it needs a #.

// Reads "3.", "3)", "3:" or "#3". A plain "3" has to stand alone, or it could be "3 days later".
pub fn parse(word: Str, stands_alone: Bool) -> Number? {
  // A word that opens with a year is never a number, so it stays in the description.
  claim if word.size >= 4 and every at in 0..4 { '0' <= word[at] <= '9' } { result is none }

  bare = word.strip_prefix("#")
    else word.strip_suffix(".")
    else word.strip_suffix(")")
    else word.strip_suffix(":")
  if bare is none and not stands_alone { return none }

  label = bare else word
  end = label.skip(0, digits)
  if end > max_digits and not word.starts_with("#") { return none }

  letter = label[end..]
  if letter.size > 1 or not letter.bytes.all(byte => byte.is_letter()) { return none }

  Number { whole: try label[..end].to_int(), letter: letter.lower_ascii() }
}

// Reorders a group, whose members are positions in `numbers`. Those with no number keep their
// places, and the others fill the rest, lowest first. Equal numbers keep their order.
pub fn arrange(group: [Int], numbers: [Number?]) -> List<Int> {
  numbered = group.filter(each => numbers[each] is not none)
  rising = numbered.sorted_by(each => numbers[each] else panic("it has a number"))
  var arranged = List<Int>(), used = 0
  for member in group {
    if numbers[member] is none {
      arranged.push(member)
    } else {
      arranged.push(rising[used])
      used += 1
    }
  }

  arranged
}

// Returns the positions of the numbers that don't rise above the one before.
pub fn setbacks(numbers: [Number]) -> List<Int> {
  claim every at in result { 1 <= at < numbers.size }
  claim every at in 1..numbers.size { result.has(at) == not numbers[at - 1].is_before(numbers[at]) }

  // With no setbacks, a reader never meets a lower number after a higher one, however far apart.
  claim if result.is_empty() {
    every later in 0..numbers.size {
      every earlier in 0..later {
        (numbers[earlier].whole, numbers[earlier].letter)
          < (numbers[later].whole, numbers[later].letter)
      }
    }
  }

  var found = List<Int>()
  for at in 1..numbers.size {
    if not numbers[at - 1].is_before(numbers[at]) { found.push(at) }
  }

  found
}

// Returns the positions of the numbers that come after a skipped one. A page may start at any
// number, since some writers count on from the page before.
pub fn after_skips(numbers: [Number]) -> List<Int> {
  claim every at in result { 0 <= at < numbers.size }
  claim every at, number in numbers {
    result.has(at)
      == (numbers.any(other => other.whole < number.whole)
        and not numbers.any(other => other.whole == number.whole - 1))
  }

  wholes = Set.of(numbers.map(number => number.whole))
  lowest = wholes.keys().min() else return []
  List
    .filled_by(numbers.size, at => at)
    .filter(at => numbers[at].whole > lowest and not wholes.has(numbers[at].whole - 1))
}
