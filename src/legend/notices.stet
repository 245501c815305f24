// Tells a copyright notice, such as "(c) Surfline", from an entry for a beach that has no marks.
import ../frame { Frame }
import ../page { Page }
import ./drawn
import ./entries { Entry, symbols_of }

// Returns the notices in a `group` of entries that could be a legend. `all` are those near the
// plot.
pub fn among(group: [Entry], all: [Entry], page: Page, frame: Frame) -> List<Entry> {
  written = group.filter(entry => is_written_as_one(page, entry))
  if written.is_empty() { return written }

  // The plot may have samples in it, and those aren't marks.
  samples = copy group + all.filter(entry => is_written_as_one(page, entry))
  symbols = symbols_of(all)
  undrawn = symbols_of(written).filter(symbol => {
    not drawn.is_anywhere(page, frame, symbol, symbols, (row, column) => {
      not samples.any(other => other.row == row and other.sample.span.has(column))
    })
  })

  notices = written.filter(entry => undrawn.has(entry.sample.symbol))
  if group.any(entry => is_in_brackets(page, entry) and not notices.has(entry)) {
    []
  } else {
    notices
  }
}

fn is_written_as_one(page: Page, entry: Entry) -> Bool {
  entry.sample.symbol == '©' or sample_text(page, entry) is "(c)" | "(C)"
}

fn is_in_brackets(page: Page, entry: Entry) -> Bool {
  symbol = entry.sample.symbol
  sample_text(page, entry) == "({symbol})" or sample_text(page, entry) == "[{symbol}]"
}

fn sample_text(page: Page, entry: Entry) -> Text {
  page.text(entry.row, entry.sample.span.first, entry.sample.span.last + 1)
}
