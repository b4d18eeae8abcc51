import ./layouts { letters }

fn numbers(text: Str) -> List<Number> {
  text.words().map(word => parse(word, true) else panic("it's a number"))
}

test "a number is marked as one, or stands alone" {
  expect parse(each("12.", "12)", "12:", "#12"), false) == Number { whole: 12 }
  expect parse("12B", true) == Number { whole: 12, letter: "b" }
  expect parse("12", false) is none
  expect parse("#1985", false) == Number { whole: 1985 }
  expect parse("#99999999999999999999", true) is none
  expect parse(each("3rd", "9:30", "-1", "#", ".", "A.", "3é", "99999999999999999999."), true)
    is none
}

test "a number that falls or repeats is a setback" {
  expect setbacks(numbers(each("", "7", "1 2 2a 2b 3", "9 10"))) == []
  expect setbacks(numbers(each("1 3 2 4", "1 2 2 3", "1 2a 2 3"))) == [2]
}

test "a skipped number is found in any order" {
  expect after_skips(numbers(each("", "5 6 7", "3 1 2", "1 2a 3"))) == []
  expect after_skips(numbers("4 1 2")) == [0]
}

// Each word is the number of a, b, c and so on, or is a dash for none.
fn arranged(text: Str) -> Text {
  written = text.words().map(word => parse(word, true))
  letters(arrange(List.filled_by(written.size, at => at), written))
}

test "numbers are arranged lowest first, around those that have none" {
  expect arranged("") == ""
  expect arranged("- - -") == "abc"
  expect arranged("10 9b 9A 9") == "dcba"
  expect arranged("3 - 1 - 2") == "cbeda"
}

test "equal numbers keep their order" { expect arranged("2 1 02 - 1") == "beadc" }
