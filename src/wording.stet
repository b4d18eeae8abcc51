// Words that the warnings about panels and about balloons have in common.
import ./geometry { Rect }
import ./numbering { Number }

// Says why a reader might get to `later` first, if the two don't overlap.
pub fn reason_for_doubt(earlier: Rect, later: Rect) -> Str {
  if later.top < earlier.top { "it starts higher up" } else { "it's further left" }
}

// Says that the layout puts a box on one `side` of another, which has this name and number.
pub fn against_layout(side: Str, name: Str, number: Number) -> Text {
  "the layout puts it {side} {name}, which is numbered {number.text()}"
}
