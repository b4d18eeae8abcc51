// The whole job, from the text of a sketch to the column and its warnings.
import ./column { Width }
import ./page { Page, Warning }
import ./review_balloons
import ./review_panels
import ./script { writing, writing_on }
import ./sequence { Sequence }
import ./sketch

// A page that's in the column, with the order that it's drawn in.
pub data Cut { page: Page, sequence: Sequence }

// `cuts` is only there for the claims to name.
pub data Recut { column: Text, warnings: List<Warning>, cuts: ProofOnly<List<Cut>> }
pub data NoPanels {}

// Such as the lines before the first heading.
spec fn is_bare(page: Page) -> Bool { page.panels.is_empty() and page.title.is_empty() }

fn joined(lines: [Text]) -> Text {
  claim writing(result) == writing_on(lines)

  lines.join("\n")
}

fn recut_pages(pages: [Page], width: Width) -> Recut {
  // Every page is there, in order, with the sequence that `Sequence.new` makes its claims about.
  claim result.cuts.map(cut => cut.page) == pages.filter(page => not is_bare(page))
  claim every at, cut in result.cuts { cut.sequence == Sequence(cut.page, at + 1) }

  // The column has those sequences, and nothing else.
  claim writing(result.column)
    == result.cuts.flat_map(cut => script.of_page(cut.page, cut.sequence))

  // No warning is dropped on the way.
  claim every page in pages {
    every warning in page.warnings { result.warnings.has(warning) }
  }

  claim every cut in result.cuts {
    every warning in review_panels.warnings(cut.page, cut.sequence) { result.warnings.has(warning) }
  }

  claim every cut in result.cuts {
    every warning in review_balloons.warnings(cut.page, cut.sequence) {
      result.warnings.has(warning)
    }
  }

  var drawn = List<Text>(), warnings = List<Warning>()
  spec var cuts = List<Cut>()
  for page in pages {
    invariant cuts.size == drawn.size
    invariant writing_on(drawn) == cuts.flat_map(cut => script.of_page(cut.page, cut.sequence))

    warnings.extend(page.warnings)
    if page.panels.is_empty() and page.title.is_empty() { continue }
    sequence = Sequence(page, drawn.size + 1)
    spec cuts = cuts + [Cut { page, sequence }]
    warnings.append(review_panels.warnings(page, sequence))
    warnings.append(review_balloons.warnings(page, sequence))
    drawn.push(joined(column.draw(page, sequence, width)) + "\n")
  }

  warnings.sort_by(warning => (warning.at.y, warning.at.x))
  Recut { column: joined(drawn), warnings, cuts: proof_only(cuts) }
}

// Fails with a Mistake or with NoPanels.
pub fn recut(text: Str, width: Width, by_numbers: Bool = false) -> Recut {
  // A sketch that reads is only refused if it has no panels.
  claim if sketch.read(text, by_numbers) returns pages {
    if pages.all(page => page.panels.is_empty()) {
      fails NoPanels
    } else {
      succeeds and identical(result, recut_pages(pages, width))
    }
  } else {
    fails
  }

  pages = sketch.read(text, by_numbers)
  if pages.all(page => page.panels.is_empty()) { fail NoPanels {} }

  recut_pages(pages, width)
}
