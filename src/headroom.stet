// Tells which of the text above a plot is its own, and which is the plot before's.
//
// It's read in two ways, which differ over text that runs on from the plot before with no blank
// line. A title dates its plot, and a wrong one gives false times, so it leaves such text out if it
// can. A mention of a unit can only keep a plot out of an archive, so the block for those takes it
// in.
import ./frame { Frame }
import ./legend/entries { Entry }
import ./legend/groups { Choice }
import ./legend/legend { Legend }
import ./legend/pairing
import ./page { Page }

// Text is looked for this many rows above its plot.
const reach = 4

// The rows between a plot and the one before it. The first plot's start at 0.
pub data Headroom {
  after_labels: Size,    // The first row under the time labels of the plot before.
  after_legend: Size,    // The first row that's under its legend too.
  top: Size,             // This plot's top row.
  entries: List<Entry>,  // Both plots' legends, wherever they're printed.
}

// There's a choice of legend for each of a page's frames, and `index` says which plot this is.
pub fn Headroom.new(page: Page, frames: [Frame], choices: [Choice?], index: Size) -> Headroom {
  after_labels = pairing.room_start(page, frames, index)
  var after_legend = after_labels, entries = List<Entry>()
  if index > 0 and choices[index - 1] is some(before) {
    if before.chosen.last() is some(entry) { after_legend = max(after_labels, entry.row + 1) }
    entries.append(before.with_copies())
  }

  if choices[index] is some(own) { entries.append(own.with_copies()) }
  Headroom { after_labels, after_legend, top: frames[index].top, entries }
}

// The longest line is likelier to be the plot's title than an axis's.
pub fn Headroom.title(self, page: Page, legend: Legend) -> Text {
  var title = ""
  for row in max(@after_footnote(page), @top - reach)..@top {
    line = page.line(row).words().list().join(" ")
    is_legend = legend.entries.any(entry => entry.row == row)
    is_notice =
      legend.notices.any(entry => entry.row == row and entry.span().size() >= line.char_count())
    if page.has_writing(row) and not is_legend and not is_notice and line.size > title.size {
      title = line
    }
  }

  title
}

// What runs on from the plot before is its footnote, if a blank line parts it from this plot.
fn Headroom.after_footnote(self, page: Page) -> Size {
  if @after_legend == 0 { return 0 }
  for row in @after_legend..@top {
    if page.width(row) == 0 { return row }
  }

  @after_legend
}

// Returns the rows of the block of text that's nearest to the plot, from the bottom up.
pub fn Headroom.nearest_block(self, page: Page) -> List<Size> {
  var rows = List<Size>()
  for row in reverse max(@after_labels, @top - reach)..@top {
    if rows.is_empty() and not page.has_writing(row) { continue }
    if page.width(row) == 0 { break }
    rows.push(row)
  }

  // A block that ends within the plot before only counts if this plot starts straight after that
  // one. Otherwise, the order of plots with a blank line between them would matter.
  if rows.first() is some(last) and last < @after_legend < @top { [] } else { rows }
}
