// Tells where a legend's entry may have cost some marks, so that the user can be warned.
import ../frame { Frame }
import ../page { Page }
import ../problem { Problem }
import ./drawn { is_drawn_like_axes }
import ./entries { Entry }

pub fn warnings(entry: Entry, legend: [Entry], frame: Frame) -> List<Problem> {
  (symbol, name) = (entry.sample.symbol, entry.name.text)
  var messages = List<Text>()
  if is_flanked(entry, legend, frame) {
    messages.push(
      "the {symbol} on each side of \"{name}\" was skipped, since either could be the legend's"
    )
  }

  if entry.sample.clarity is :doubtful or crosses_end(entry, frame) {
    messages.push("each {symbol} beside \"{name}\" was skipped, since any could be the legend's")
  }

  if is_drawn_like_axes(symbol) {
    messages.push(
      "\"{name}\" was skipped, since its symbol {symbol} can't be told from the plot's lines"
    )
  }

  messages.map(message => Problem { row: entry.row, message })
}

// Whether a name with its sample after it has another before it, inside the plot.
fn is_flanked(entry: Entry, legend: [Entry], frame: Frame) -> Bool {
  entry.sample.side is :after and legend.any(other => {
    other.row == entry.row
      and other.name == entry.name
      and other.sample.side is :before
      and frame.has(other.row, other.sample.span.first)
  })
}

// A last mark and a sample beyond the axes may together look like a longer sample.
fn crosses_end(entry: Entry, frame: Frame) -> Bool {
  span = entry.sample.span
  entry.sample.line is none
    and span.first <= frame.right < span.last
    and frame.has(entry.row, span.first)
}

// Whether one of the symbols in an entry's sample seems to be a mark of the same beach.
pub fn holds_own_mark(page: Page, entry: Entry, legend: [Entry]) -> Bool {
  if entry.sample.clarity is :doubtful { return false }  // That has a warning of its own.

  // A symbol that shows only once is taken for the sample's, even in ##B####. So is all of BBB.
  own = shape_of(page, entry)
  if own.places.size <= 1 or own.places.size == own.width { return false }

  // A sample on a line, such as ###B###, has its symbol just once.
  if entry.sample.line is not none { return true }

  // Others may repeat it, as B---B does, so they're compared with the rest of the legend.
  others = legend.filter(other => other != entry).map(other => shape_of(page, other))
  own.is_lopsided() and not others.has(own) or others.any(other => own.adds_to(other))
}

// A sample's width, and the places in it that have its symbol, counting from 0.
data Shape { width: Int, places: List<Int> }

fn shape_of(page: Page, entry: Entry) -> Shape {
  span = entry.sample.span
  Shape {
    width: span.size(),
    places: entry.symbol_columns(page).map(column => column - span.first),
  }
}

fn Shape.is_lopsided(self) -> Bool {
  @places != @places.reversed().map(place => @width - 1 - place)
}

// Whether it's drawn like the other but has its symbol in more places, as -BBB- is to --A--.
fn Shape.adds_to(self, other: Shape) -> Bool {
  is_drawn_alike = @width == other.width and @places.has(0) == other.places.has(0)
  is_drawn_alike and self != other and other.places.all(place => @places.has(place))
}
