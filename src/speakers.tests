import ./comic
import ./drawings { column_of, in_panel, indented, page_with, speakers_of }
import ./sketch

test "a tail points at a name, with or without a gap" {
  expect speakers_of(["     |", "    ANA"]) == ["ANA"]
  expect speakers_of(["     v", "", "    ANA"]) == ["ANA"]
  expect speakers_of([`     \`, "      ANA"]) == ["ANA"]
  expect speakers_of(["     |", "BO   +--> Old man"]) == ["Old man"]
  expect speakers_of(["     |", "  DR. OH   BO"]) == ["DR. OH"]
}

test "a name in a sentence is its words in capitals, and the sentence is kept" {
  page = page_with(["        |", "Enter GUARD 2, running."])
  expect page.balloons[0].speakers == ["GUARD 2"]
  expect page.panels[0].description == "Enter GUARD 2, running."
}

test "a speaker's label isn't description, but a silent character's is" {
  expect page_with(["     |", "    ANA   BO"]).panels[0].description == "BO"
}

test "a tail that points at nothing has no speaker" {
  balloon = page_with(["     |", "", "", "    ANA"]).balloons[0]
  expect balloon.speakers == [] and balloon.tail_ends.size == 1
}

test "a tail doesn't point through a border" {
  expect speakers_of(["     |", "  +-----+", "  | ANA |", "  +-----+"]) == []
}

test "the only name in capitals is the speaker, and the rest of its sentence is kept" {
  (sentence, name) = each(
    ("Enter ANA, running.", "ANA"),
    ("BOT 12 runs.", "BOT 12"),
    ("  MARA, 30s, waits.", "MARA"),
    ("   ANA. A storm brews.", "ANA"),
  )
  page = page_with(["     |", sentence])
  expect page.balloons[0].speakers == [name] and page.panels[0].description == sentence.trim()
}

const margin = 8

test "a name in a sentence is the same from every column that points at it" {
  before = each("Enter ", "Rain. ", "In 1985 ", "")
  name = each("ANA", "OLD TOM", "DR. OH", "GUARD 2", "GUARD A", "NO. 6", "ÉVA")
  after = each(" runs", ", 30s, waits", "; 9 of them", ". A storm", ", I think")
  sentence = before + name + after
  for column in before.size - 1..=before.size + name.char_count() {
    balloon = indented(margin + column - 1, [".----.", "| Hi |", "'----'", " |"])
    page = sketch.read(in_panel(balloon + indented(margin, [sentence]), 60))[0]
    expect page.balloons[0].speakers == [name] and page.panels[0].description == sentence
  }
}

test "a sentence that's taken for a speaker gets a warning" {
  drawn = """
    +--------------------------+
    | .--------------.         |
    | | Who's there? |         |
    | '--------------'         |
    |         |                |
    |  BO's hand shakes        |
    +--------------------------+
    """
  due = `2,1: balloon "Who's there?" has a tail that may point at a sentence, which is taken for its speaker`
  expect column_of(drawn, [due]) == """
    == Page 1 ==

    +----------------------------------+
    | [1.1]                            |
    |                                  |
    | BO's hand shakes:                |
    | .--------------.                 |
    | | Who's there? |                 |
    | '--------------'                 |
    +----------------------------------+
    """
}

table Spelled | text: Str {
  name        | "ANA"
  title       | "DR."
  possessive  | "BO's"
  capitalized | "Old"
  plain       | "hand"
  accented    | "été,"
}

type Sentence = List<Spelled> where 1 <= it.size <= 5

// The tail points at each letter in turn.
test "three words or more never leave a description in silence, unless they're in capitals" (
  sentence: Sentence,
) {
  line = sentence.map(word => word.text).join(" ")
  var start = 0
  for word in sentence {
    for column in start..start + word.text.char_count() {
      balloon = indented(column, [".----.", "| Hi |", "'----'", " |"])
      cut = comic.recut(in_panel(balloon + [" {line}"], 40), 200)
      if sentence.size >= 3 and word is not :name | :title {
        expect cut.column.contains("| {line.trim_chars(ascii_set(".,"))}:")
        expect cut.warnings.map(each => (each.at.x, each.at.y)) == [(column + 1, 1)]
        expect cut.warnings[0].message.contains("may point at a sentence")
      } else {
        expect cut.warnings == []
      }
    }

    start += word.text.char_count() + 1
  }
}
