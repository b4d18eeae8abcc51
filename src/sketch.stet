// Reads a file of sketches into pages.
import printf
import unicode
import ./balloons
import ./frames
import ./grid { Grid }
import ./lettering
import ./mistakes { Mistake }
import ./numbering
import ./page { Balloon, Page, Panel, Warning, panel_at }
import ./seams
import ./speech
import ./strays
import ./strokes
import ./tails/tails

// A panel's number has to be the first thing that's written in it.
fn number_panels(edit page: Page, edit grid: Grid) {
  rects = page.frames()
  var started = Set<Int>()
  for phrase in lettering.phrases(grid) {
    panel = panel_at(rects, phrase.at()) else continue
    if started.has(panel) { continue }
    started.add(panel)

    first = phrase.words[0]
    number = numbering.parse(first.text, phrase.words.size == 1) else continue
    page.panels[panel].number = number
    lettering.mark(edit grid, first, :number)
  }
}

// A balloon's number is its first word, if more follow.
fn number_balloon(edit balloon: Balloon) {
  [first, _, ..] = unicode.words(balloon.text) else return
  balloon.number = numbering.parse(first, false) else return
  balloon.text = unicode.trim(balloon.text.trim_prefix(first))
}

// Whatever writing hasn't been given another meaning describes the panel that it's in.
fn describe_panels(edit page: Page, grid: Grid) {
  rects = page.frames()
  for phrase in lettering.phrases(grid) {
    if strokes.is_line_art(grid, phrase) {
      message = "the line \"{phrase.text()}\" isn't joined to any balloon, and is left out"
      page.warnings.push(Warning { at: phrase.at(), message })
      continue
    }

    panel = panel_at(rects, phrase.at()) else {
      message = "\"{phrase.text()}\" is outside every panel, and is left out"
      page.warnings.push(Warning { at: phrase.at(), message })
      continue
    }

    edit description = page.panels[panel].description
    if not description.is_empty() { description.add(" ") }
    description.add(phrase.text())
  }
}

// Each stage marks the cells that it uses, and the later ones read what's left, so the order
// matters.
fn read_page(title: Str, take grid: Grid, by_numbers: Bool) -> Page {
  // Balloons lie on top of borders. Frames come before tails, since a border that goes behind a
  // balloon would pass for one. Any piece of a box that none of the three has used is a mistake.
  outlines = balloons.find(edit grid)
  rects = frames.find(edit grid)
  all_tails = tails.find(edit grid, rects, outlines.map(outline => outline.rect))
  mistakes.check_leftovers(grid)
  if rects.is_empty() and outlines.first() is some(outline) {
    fail Mistake { at: outline.rect.top_left(), fault: :no_panel }
  }

  // The rest is writing. Numbers go first, so that the 1 in "1. Old man" is no part of a name.
  var page = Page { title, panels: rects.map(frame => Panel { frame }), by_numbers }
  number_panels(edit page, edit grid)

  // A loose stroke may be part of a name, as in "-ANA", so it's reported before the names are
  // marked.
  page.warnings = seams.warnings(grid, rects) + strays.warnings(grid, rects)
  page.balloons = speech.attribute(edit grid, rects, outlines, all_tails)
  if by_numbers {
    for edit balloon in page.balloons { number_balloon(edit balloon) }
  }

  // The descriptions come last, since they get whatever is still free.
  describe_panels(edit page, grid)
  page
}

const heading_marks = ascii_set("= \t")

// A line such as "== The roof ==" starts a page.
fn heading(line: Str) -> Text? {
  if not line.trim_start().starts_with("==") { return none }

  printf.replace_control_chars(unicode.trim(line.trim_chars(heading_marks)))
}

// Fails with the first Mistake in the drawing.
pub fn read(text: Str, by_numbers: Bool = false) -> List<Page> {
  lines = text.trim_prefix("\u{feff}").lines()
  var pages = List<Page>(), title = "", start = 0
  for at, line in lines {
    next_title = heading(line) else continue
    pages.push(read_page(title, Grid(lines[start..at], start), by_numbers))
    title = next_title
    start = at + 1
  }

  pages.push(read_page(title, Grid(lines[start..], start), by_numbers))
  pages
}
