// Gathers the writing, apart from its title, in which a plot may mention the unit of its heights.
import ./headroom { Headroom }
import ./legend/entries { Entry }
import ./legend/legend { Legend }
import ./page { Page }

// A legend's samples are left out, since a symbol such as m is no unit.
pub fn find_all(page: Page, above: Headroom, legend: Legend) -> List<Text> {
  above.nearest_block(page).map(row => without_samples(page, row, 0, above.entries))
    + in_names(page, legend)
}

// Returns each beach's name and any remark after it, as in "Bondi (m)" and "Bondi, in feet".
fn in_names(page: Page, legend: Legend) -> List<Text> {
  legend.entries.filter(entry => not legend.is_stand_in(entry.sample.symbol)).map(entry => {
    rest = without_samples(page, entry.row, entry.name.span.first, legend.entries)
    words = rest.cut_text("  ").0.words()
    words.filter(word => not (word.char_list() is [mark] and legend.has(mark))).join(" ")
  })
}

// Returns a row from column `first` on, with blanks for the entries' samples.
fn without_samples(page: Page, row: Size, first: Size, entries: [Entry]) -> Text {
  spans = entries.filter(entry => entry.row == row).map(entry => entry.sample.span)
  var text = ""
  for column in first..page.width(row) {
    text.push_char(if spans.any(span => span.has(column)) { ' ' } else { page.at(row, column) })
  }

  text
}
