// Words the warnings about a page's balloons.
import unicode
import ./doubts
import ./page { Balloon, Page, Warning, panel_at }
import ./sequence { Sequence, Shot }

// A balloon is named by how its text begins.
fn quoted(balloon: Balloon) -> Text { "\"{unicode.truncate(balloon.text, 24, "...")}\"" }

fn about(balloon: Balloon, rest: Str) -> Warning {
  Warning { at: balloon.rect.top_left(), message: "balloon {quoted(balloon)} {rest}" }
}

// Says why a balloon might not belong to `panel`, where it was put.
fn doubt_about_home(page: Page, ordered: Sequence, balloon: Balloon, panel: Int) -> Text? {
  frames = page.frames()
  is_caption = balloon.tail_ends.is_empty()
  if panel_at(frames, sequence.anchor(balloon)) is none {
    what = if is_caption { "is centered" } else { "has a tail that ends" }
    return "{what} outside every panel, so it's put in the nearest, {ordered.label(panel)}"
  }

  other = try if is_caption {
    frames.find_where(
      frame => frame.overlap(balloon.rect) is not none and not frame.surrounds(frames[panel])
    )
  } else {
    balloon.tail_ends.filter_map(end => panel_at(frames, end)).first_where(each => each != panel)
  }

  reason = if is_caption { "it has no tail" } else { "it has a tail in each" }
  "is put in {ordered.label(panel)}, but could belong to {ordered.label(other)}, as {reason}"
}

// A host's balloons are all read before its insets', which is only clear if they're drawn that way.
fn overtaking_inset(page: Page, ordered: Sequence, balloon: Balloon, insets: [Shot]) -> Text? {
  inset = try insets.first_where(shot => {
    shot.balloons.any(other => not doubts.clearly_precedes(balloon.rect, page.balloons[other].rect))
  })

  "could also be read after the balloons of inset {ordered.label(inset.panel)}"
}

pub fn warnings(page: Page, ordered: Sequence) -> List<Warning> {
  var found = List<Warning>()
  for at, shot in ordered.shots {
    balloons = shot.balloons.map(balloon => page.balloons[balloon])
    for doubt in doubts.find(balloons.map(balloon => balloon.rect)) {
      rest = "could also be read before {quoted(balloons[doubt.earlier])}, as it's further left"
      found.push(about(balloons[doubt.later], rest))
    }

    for balloon in balloons {
      if balloon.has_nameless_tail {
        found.push(about(balloon, "has a tail that points at no name"))
      }

      if doubt_about_home(page, ordered, balloon, shot.panel) is some(rest) {
        found.push(about(balloon, rest))
      }

      if overtaking_inset(page, ordered, balloon, ordered.insets_after(at)) is some(rest) {
        found.push(about(balloon, rest))
      }
    }
  }

  found
}
