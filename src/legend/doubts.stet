// Tells where a legend's entry may have cost some marks, so that the user can be warned.
import ../frame { Frame }
import ../problem { Problem }
import ./drawn { is_drawn_like_axes }
import ./entries { Entry }

pub fn warnings(entry: Entry, legend: [Entry], frame: Frame) -> List<Problem> {
  (symbol, name) = (entry.sample.symbol, entry.name.text)
  var messages = List<Text>()
  if is_flanked(entry, legend, frame) {
    messages.push(
      "the {symbol} on each side of \"{name}\" was skipped, since either could be the legend's"
    )
  }

  if entry.sample.clarity is :doubtful or crosses_end(entry, frame) {
    messages.push("each {symbol} beside \"{name}\" was skipped, since any could be the legend's")
  }

  if is_drawn_like_axes(symbol) {
    messages.push(
      "\"{name}\" was skipped, since its symbol {symbol} can't be told from the plot's lines"
    )
  }

  messages.map(message => Problem { row: entry.row, message })
}

// Whether a name with its sample after it has another before it, inside the plot.
fn is_flanked(entry: Entry, legend: [Entry], frame: Frame) -> Bool {
  entry.sample.side is :after and legend.any(other => {
    other.row == entry.row
      and other.name == entry.name
      and other.sample.side is :before
      and frame.has(other.row, other.sample.span.first)
  })
}

// A last mark and a sample beyond the axes may together look like a longer sample.
fn crosses_end(entry: Entry, frame: Frame) -> Bool {
  span = entry.sample.span
  entry.sample.line is none
    and span.first <= frame.right < span.last
    and frame.has(entry.row, span.first)
}
