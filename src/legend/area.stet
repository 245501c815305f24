// The rows of a page in which one plot's legend is looked for.
import ../frame { Frame }
import ../page { Page }
import ./drawn { is_drawn_like_axes }

pub type Place = above | within | below

// `chars` are as `Frame.writing_row` gives them.
pub data Row { number: Size, chars: List<Char>, is_in_plot: Bool }

pub data Area {
  page: read Page,
  frame: Frame,
  rows: List<Row>,
  shared: Place?,   // The side on which a legend may be a neighboring plot's.
  used: Set<Char>,  // All that's printed within the axes and could be a symbol.
}

// Takes the rows from `from` up to `to`, which include the plot's own, apart from the time labels
// and blank rows.
pub fn Area.new(page: Page, frame: Frame, from: Size, to: Size, shared: Place?) -> Area {
  label_row = frame.label_row(page)
  var rows = List<Row>()
  for number in from..to {
    if frame.bottom < number <= label_row or page.width(number) == 0 { continue }
    is_in_plot = frame.top <= number <= frame.bottom
    rows.push(Row { number, chars: frame.writing_row(page, number), is_in_plot })
  }

  Area { page, frame, rows, shared, used: symbols_in(page, frame) }
}

pub fn Area.place_of(self, row: Size) -> Place {
  if row < @frame.top { :above } else if row <= @frame.bottom { :within } else { :below }
}

fn symbols_in(page: Page, frame: Frame) -> Set<Char> {
  var used = Set<Char>()
  for row in frame.top..=frame.bottom {
    used.extend(frame.cleared_row(page, row).first_items(frame.right + 1))
  }

  used.retain(symbol => not is_drawn_like_axes(symbol))
  used
}
