// Gathers the writing, apart from its title, in which a plot may mention the unit of its heights.
import ./legend/entries { Entry }
import ./legend/groups { Choice }
import ./legend/legend { Legend }
import ./page { Page }

// Returns the lines of the nearest block of text in the rows from `start` up to a plot's `top`,
// without the symbols of the `legends` around it. The rows before `from` are the plot before's.
pub fn above(page: Page, start: Size, from: Size, top: Size, legends: [Choice]) -> List<Text> {
  samples = legends.flat_map(
    choice => choice.chosen + choice.candidates.filter(
      entry => choice.chosen.any(
        own => own.sample.symbol == entry.sample.symbol and own.name.text == entry.name.text
      )
    )
  )

  var lines = List<Text>()
  for row in reverse start..top {
    if page.width(row) == 0 and not lines.is_empty() { break }
    if lines.is_empty() and not page.has_writing(row) { continue }

    // Otherwise, the order of plots with a blank line between them would matter.
    if lines.is_empty() and row < from and from < top { break }
    lines.push(without_samples(page, row, 0, samples))
  }

  lines
}

// Returns each beach's name and any remark after it, as in "Bondi (m)" and "Bondi, in feet".
pub fn in_names(page: Page, legend: Legend) -> List<Text> {
  legend.entries.filter(entry => not legend.is_stand_in(entry.sample.symbol)).map(entry => {
    rest = without_samples(page, entry.row, entry.name.span.first, legend.entries)
    words = rest.cut_text("  ").0.words()
    words.filter(word => not (word.char_list() is [mark] and legend.has(mark))).join(" ")
  })
}

// Returns a row from column `first` on, with blanks for the entries' samples.
fn without_samples(page: Page, row: Size, first: Size, entries: [Entry]) -> Text {
  spans = entries.filter(entry => entry.row == row).map(entry => entry.sample.span)
  var text = ""
  for column in first..page.width(row) {
    text.push_char(if spans.any(span => span.has(column)) { ' ' } else { page.at(row, column) })
  }

  text
}
