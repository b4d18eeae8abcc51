// Words the warnings about a page's balloons.
part review_balloon_numbers

import unicode
import ./doubts
import ./geometry { Rect }
import ./insets
import ./page { Balloon, Page, Warning, panel_at }
import ./sequence { Sequence, Shot, anchor }
import ./wording

// A balloon is named by how its text begins.
fn quoted(balloon: Balloon) -> Text { "\"{unicode.truncate(balloon.text, 24, "...")}\"" }

// The warning points at this balloon, and ends with these words.
spec fn says(warning: Warning, balloon: Balloon, words: [u8]) -> Bool {
  warning.at.x == balloon.rect.left
    and warning.at.y == balloon.rect.top
    and warning.message.ends_with(words)
}

spec fn tells(warnings: [Warning], balloon: Balloon, words: [u8]) -> Bool {
  any warning in warnings { says(warning, balloon, words) }
}

// True if a reader might get to the balloon at `later` before one that's ahead of it.
spec fn is_unclear(balloons: [Balloon], later: Int) -> Bool {
  0 <= later < balloons.size and any earlier in 0..later {
    doubts.is_in_doubt(balloons[earlier].placed(), balloons[later].placed())
  }
}

spec fn balloons_of(page: Page, shot: Shot) -> [Balloon] {
  shot.balloons.filter_map(balloon => page.balloons.get(balloon))
}

spec fn tells_of_doubts(warnings: [Warning], balloons: [Balloon]) -> Bool {
  every at, balloon in balloons {
    if is_unclear(balloons, at) {
      tells(warnings, balloon, ", as it's further left")
        or (balloons[..at].any(earlier => balloon.rect.top < earlier.rect.top)
          and tells(warnings, balloon, ", as it starts higher up"))
    }
  }
}

// Each doubt that was found about who speaks a balloon has its warning.
spec fn tells_of_speaker(warnings: [Warning], balloon: Balloon) -> Bool {
  is_notched_caption = balloon.has_notch and balloon.tail_ends.is_empty()
  (not balloon.has_nameless_tail or tells(warnings, balloon, "points at no name"))
    and (not balloon.may_point_at_sentence or tells(warnings, balloon, "taken for its speaker"))
    and (not is_notched_caption or tells(warnings, balloon, "taken for a caption"))
}

spec fn tells_of_speakers(warnings: [Warning], balloons: [Balloon]) -> Bool {
  every balloon in balloons { tells_of_speaker(warnings, balloon) }
}

// True if the balloon is in doubt with any of those in this shot.
spec fn may_follow(page: Page, balloon: Balloon, shot: Shot) -> Bool {
  any other in shot.balloons {
    page.balloons.get(other) is some(drawn) and doubts.is_in_doubt(balloon.placed(), drawn.placed())
  }
}

// A host's balloon has a warning if it might be read after one in an inset, at any depth.
spec fn tells_of_insets(
  warnings: [Warning],
  page: Page,
  sequence: Sequence,
  host: Int,
  balloons: [Balloon],
) -> Bool {
  every balloon in balloons {
    every shot in sequence.shots {
      is_inset = shot.panel != host and insets.is_within(sequence.hosts, shot.panel, host)
      if is_inset and may_follow(page, balloon, shot) {
        any named in sequence.shots {
          tells(warnings, balloon, "inset " + sequence.label_of(named.panel))
        }
      }
    }
  }
}

fn about(balloon: Balloon, rest: Str) -> Warning {
  claim says(result, balloon, rest)

  Warning { at: balloon.rect.top_left(), message: "balloon {quoted(balloon)} {rest}" }
}

// An inset hides the panels around it, so they only count if the caption sticks out onto them.
fn lies_over(caption: Rect, frame: Rect, home: Rect) -> Bool {
  frame.overlap(caption) is some(shared) and not (frame.surrounds(home) and home.surrounds(shared))
}

// Says why a balloon might not belong to `panel`, where it was put.
fn doubt_about_home(page: Page, sequence: Sequence, balloon: Balloon, panel: Int) -> Text? {
  frames = page.frames()
  is_caption = balloon.tail_ends.is_empty()
  if panel_at(frames, anchor(balloon)) is none {
    what = if is_caption { "is centered" } else { "has a tail that ends" }
    return "{what} outside every panel, so it's put in the nearest, {sequence.label(panel)}"
  }

  other = try if is_caption {
    frames.find_where(frame => lies_over(balloon.rect, frame, frames[panel]))
  } else {
    balloon.tail_ends.filter_map(end => panel_at(frames, end)).first_where(each => each != panel)
  }

  reason = if is_caption { "it has no tail" } else { "it has a tail in each" }
  "is put in {sequence.label(panel)}, but could belong to {sequence.label(other)}, as {reason}"
}

// A host's balloons are all read before its insets', which is only clear if they're drawn or
// numbered that way.
fn overtaking_inset(page: Page, sequence: Sequence, balloon: Balloon, shots: [Shot]) -> Text? {
  claim (result is not none) == any shot in shots { may_follow(page, balloon, shot) }
  claim if result is some(words) {
    any named in sequence.shots { words.ends_with("inset " + sequence.label_of(named.panel)) }
  }

  placed = balloon.placed()
  inset = try shots.first_where(shot => {
    shot.balloons.any(other => doubts.is_in_doubt(placed, page.balloons[other].placed()))
  })

  "could also be read after the balloons of inset {sequence.label(inset.panel)}"
}

fn doubt_warnings(balloons: [Balloon]) -> List<Warning> {
  claim tells_of_doubts(result, balloons)

  // There are no false alarms.
  claim every warning in result {
    any at, balloon in balloons { is_unclear(balloons, at) and says(warning, balloon, "") }
  }

  doubts.find(balloons.map(balloon => balloon.placed())).map(doubt => {
    (earlier, later) = (balloons[doubt.earlier], balloons[doubt.later])
    reason = wording.reason_for_doubt(earlier.rect, later.rect)
    about(later, "could also be read before {quoted(earlier)}, as {reason}")
  })
}

fn speaker_warnings(balloon: Balloon) -> List<Warning> {
  claim tells_of_speaker(result, balloon)

  var found = List<Warning>()
  if balloon.has_nameless_tail {
    found.push(about(balloon, "has a tail that points at no name"))
  }

  if balloon.may_point_at_sentence {
    rest = "has a tail that may point at a sentence, which is taken for its speaker"
    found.push(about(balloon, rest))
  }

  if balloon.has_notch and balloon.tail_ends.is_empty() {
    found.push(about(balloon, "has a mark in its outline but no tail, and is taken for a caption"))
  }

  found
}

// `at` is the position of the balloon's shot.
fn balloon_warnings(page: Page, sequence: Sequence, at: Int, balloon: Balloon) -> List<Warning> {
  require 0 <= at < sequence.shots.size
  claim tells_of_speaker(result, balloon)
  claim tells_of_insets(result, page, sequence, sequence.shots[at].panel, [balloon])

  var found = speaker_warnings(balloon)
  if doubt_about_home(page, sequence, balloon, sequence.shots[at].panel) is some(rest) {
    found.push(about(balloon, rest))
  }

  if overtaking_inset(page, sequence, balloon, sequence.insets_after(at)) is some(rest) {
    found.push(about(balloon, rest))
  }

  found
}

fn shot_warnings(page: Page, sequence: Sequence, at: Int) -> List<Warning> {
  require 0 <= at < sequence.shots.size
  claim tells_of_doubts(result, balloons_of(page, sequence.shots[at]))
  claim tells_of_speakers(result, balloons_of(page, sequence.shots[at]))
  claim tells_of_insets(
    result,
    page,
    sequence,
    sequence.shots[at].panel,
    balloons_of(page, sequence.shots[at]),
  )

  balloons = sequence.shots[at].balloons.map(balloon => page.balloons[balloon])
  prove balloons == balloons_of(page, sequence.shots[at])
  var found = doubt_warnings(balloons)
  for balloon in balloons { found.append(balloon_warnings(page, sequence, at, balloon)) }

  found
}

pub fn warnings(page: Page, sequence: Sequence) -> List<Warning> {
  // Each balloon that could be read sooner in its panel has a warning.
  claim every shot in sequence.shots { tells_of_doubts(result, balloons_of(page, shot)) }
  claim every shot in sequence.shots { tells_of_speakers(result, balloons_of(page, shot)) }
  claim every shot in sequence.shots {
    tells_of_insets(result, page, sequence, shot.panel, balloons_of(page, shot))
  }

  claim tells_of_overruling(result, page, sequence, numbered_in(page, sequence.shots))
  claim tells_of_setbacks(result, page, numbered_in(page, sequence.shots))

  var found = numbering_warnings(page, sequence)
  for at in 0..sequence.shots.size { found.append(shot_warnings(page, sequence, at)) }

  found
}
