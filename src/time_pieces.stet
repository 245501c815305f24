// Splits a row under the x axis into pieces, and reads each as a time or a part of one.
import ./page { Page, Span }
import ./stamp { Day, Half, Stamp }

// The longest label is like "Wed 3 Jan 2024 6 am".
const max_words = 6

// `stamp` is what the text means as a label, if it can be one.
pub data Piece { text: Text, span: Span, stamp: Stamp? }

pub fn Piece.new(take text: Text, span: Span) -> Piece {
  Piece { stamp: stamp.parse(text), text, span }
}

pub fn Piece.clock(self) -> Int? { (try @stamp).clock() }

// Returns the day, if the piece is only a day of a month.
pub fn Piece.day(self) -> Day? {
  if @stamp is some(:moment(day, _)) and stamp.is_day(@text) { day } else { none }
}

pub fn Piece.half(self) -> Half? { stamp.parse_half(@text) }

// Each word is a piece, except that the longest stretches that make one label are kept together.
pub fn in_row(page: Page, row: Size) -> List<Piece> {
  runs = page.runs(row)
  var pieces = List<Piece>(), start = 0
  while start < runs.size {
    var piece = piece_at(page, row, runs[start]), end = start
    for next in start + 1..min(start + max_words, runs.size) {
      if runs[next].first > runs[next - 1].last + 2 { break }
      longer = piece_at(page, row, Span { first: runs[start].first, last: runs[next].last })
      if longer.stamp is none { continue }
      piece = longer
      end = next
    }

    pieces.push(piece)
    start = end + 1
  }

  pieces
}

fn piece_at(page: Page, row: Size, span: Span) -> Piece {
  Piece(page.text(row, span.first, span.last + 1), span)
}
