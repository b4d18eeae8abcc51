import ./drawings { in_panel, page_with, speakers_of }
import ./sketch

test "two tails make two speakers, unless they point at one" {
  expect speakers_of([`    /     \`, "ANA         BO"]).sorted() == ["ANA", "BO"]
  expect speakers_of([`     \/`, "    ANA"]) == ["ANA"]
}

test "balloons that are joined share a speaker" {
  page = page_with(["     |", "   .---.  .---.", "   | b |--| c |--> ANA", "   '---'  '---'"])
  expect page.balloons.map(balloon => balloon.speakers) == [["ANA"], ["ANA"], ["ANA"]]
  expect page.balloons.all(balloon => balloon.tail_ends == page.balloons[2].tail_ends)
}

test "joined captions stay captions" {
  page = page_with(["     |", "   .---.", "   | b |", "   '---'"])
  expect page.balloons.map(balloon => balloon.tail_ends.size) == [0, 0]
}

test "a balloon that's joined to two others has both of their speakers" {
  page = page_with(["", "     .-. .-. .-.", "AL <-|a|-|b|-|c|-> BO", "     '-' '-' '-'"])
  expect page.balloons[1..].map(balloon => balloon.speakers) == [["AL"], ["BO", "AL"], ["BO"]]
}

type Links = List<(Bool, Bool)> where 1 <= it.size <= 7

// Each balloon in a row may have a tail of its own, and may be joined to the next.
test "a balloon with no tail has the tails of the nearest on each side of its chain" (
  links: Links,
) {
  var lines: List<Text> = ["", "", "", "", ""]
  for at, (has_tail, is_joined) in links {
    lines[0].add(".-.   ")
    lines[1].add(if is_joined and at + 1 < links.size { "|a|---" } else { "|a|   " })
    lines[2].add("'-'   ")
    lines[3].add(if has_tail { " |    " } else { "      " })
    lines[4].add(if has_tail { " N{at}   " } else { "      " })
  }

  page = sketch.read(in_panel(lines.map(line => " {line}"), 60))[0]
  for at, balloon in page.balloons {
    sources = List.filled_by(links.size, other => other).filter(other => {
      (left, right) = (min(at, other), max(at, other))
      links[left..right].all(link => link.1)
        and links[other].0
        and links[left..=right].count(link => link.0) == 1
    })

    expect balloon.speakers.sorted() == sources.map(other => "N{other}")
    expect balloon.tail_ends.map(end => end.x).sorted() == sources.map(other => 6 * other + 3)
  }
}
