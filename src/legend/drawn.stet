// Tells whether a symbol is drawn in a plot like a mark, whether or not the legend names it.
import ../frame { Frame }
import ../page { Page }
import ./writing

// Returns the columns of one of the plot's rows that have the symbol, apart from those in its axes,
// its ticks and its words. `others` are the symbols that are known so far.
pub fn columns_of(
  page: Page,
  frame: Frame,
  row: Size,
  symbol: Char,
  others: Set<Char>,
) -> List<Size> {
  columns = List
    .filled_by(frame.right + 1 - frame.left, offset => Size(frame.left + offset))
    .filter(column => page.at(row, column) == symbol and not frame.is_furniture(page, row, column))
  if columns.is_empty() { return columns }
  chars = frame.writing_row(page, row)
  phrases =
    writing.joined(chars, writing.phrases(chars, others.union(Set.of([symbol]))), (_, _) => true)
  columns.filter(column => not phrases.any(phrase => phrase.span.has(column)))
}

// `counts` says whether a row and a column are to be looked at.
pub fn is_anywhere(
  page: Page,
  frame: Frame,
  symbol: Char,
  others: Set<Char>,
  counts: fn(Size, Size) -> Bool,
) -> Bool {
  for row in frame.top..=frame.bottom {
    if columns_of(page, frame, row, symbol, others).any(column => counts(row, column)) {
      return true
    }
  }

  false
}

// A + is the exception, since its ticks and corners can be told by where they are.
pub fn is_drawn_like_axes(symbol: Char) -> Bool {
  frame.is_line(symbol) and symbol != '+' or symbol == page.blot
}
