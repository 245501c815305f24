// Finds the marks in a plot, leaving out its legend and any other writing.
import unicode
import ./frame { Frame }
import ./legend/entries { Entry, symbols_of }
import ./legend/legend { Legend }
import ./legend/lone_symbols
import ./legend/writing { Phrase }
import ./page { Page, Span }

pub data Mark { row: Size, column: Size, symbol: Char }

// A row as `Frame.cleared_row` gives it, and the stretches of it that aren't data.
pub data Row { chars: List<Char>, phrases: List<Phrase>, reserved: List<Span> }

spec fn is_in_entry(entry: Entry, row: Int, column: Int) -> Bool {
  (name, sample) = (entry.name.span, entry.sample.span)
  entry.row == row and (name.first <= column <= name.last or sample.first <= column <= sample.last)
}

// Whether a cell is in an entry or in what may be one, or between its name and its sample.
spec fn is_in_any(entries: [Entry], row: Int, column: Int) -> Bool {
  any entry in entries {
    (name, sample) = (entry.name.span, entry.sample.span)
    entry.row == row and min(name.first, sample.first) <= column <= max(name.last, sample.last)
  }
}

// Whether a cell is in one of a row's phrases, or is the punctuation that ends one.
spec fn is_in_writing(phrases: [Phrase], column: Int, char: Char) -> Bool {
  any phrase in phrases {
    phrase.span.first <= column <= phrase.span.last
      or column == phrase.span.last + 1 and writing.is_punctuation(char)
  }
}

// Whether each of the legend's symbols in a row of the plot is among the marks, apart from those
// in its ticks, its legend and its other writing.
spec fn has_whole_row(marks: [Mark], page: Page, frame: Frame, legend: Legend, row: Size) -> Bool {
  every column in frame.left..min(frame.right + 1, page.width(row)) {
    symbol = page.at(row, column)
    if legend.has(symbol) {
      marks.has(Mark { row, column, symbol })
        or frame.is_furniture(page, row, column)
        or is_in_any(legend.entries, row, column)
        or is_in_any(legend.lookalikes, row, column)
        or is_in_writing(phrases_in(page, frame, legend, row), column, symbol)
    }
  }
}

fn phrases_in(page: Page, frame: Frame, legend: Legend, row: Size) -> List<Phrase> {
  symbols = symbols_of(legend.entries)

  // A name may seem to run on into its sample and the marks beyond, as in "Manly B A".
  chars = frame.writing_row(page, row)
  pieces = writing.phrases(chars, symbols)
  phrases = lone_symbols.joined(row, chars, pieces, legend.undrawn).map(phrase => {
    entry = legend.entries.first_where(
      each => each.row == row
        and each.sample.span.first > phrase.span.first
        and phrase.span.has(each.sample.span.first)
    )
    entry?.name else phrase
  })

  phrases + legend.entries
    .filter(entry => entry.row == row)
    .filter_map(entry => cut_off(entry, chars, legend))
}

// In "BAndi", the B may be a mark beside the name, or the name's own letter with a mark after it.
fn cut_off(entry: Entry, chars: [Char], legend: Legend) -> Phrase? {
  end = entry.name.span.first
  if not legend.has(chars[end]) { return none }
  var first = end
  while first > 0 and unicode.is_letter(chars[first - 1]) and not entry.span().has(first - 1) {
    first -= 1
  }

  if first == end { return none }
  Phrase { text: Text.from_chars(chars[first..end]), span: Span { first, last: end - 1 } }
}

pub fn read_row(page: Page, frame: Frame, legend: Legend, row: Size) -> Row {
  claim result.chars == frame.cleared_row(page, row)
  claim result.phrases == phrases_in(page, frame, legend, row)
  claim every column, char in result.chars {
    if not result.is_free(column) {
      is_in_any(legend.entries, row, column)
        or is_in_any(legend.lookalikes, row, column)
        or is_in_writing(result.phrases, column, char)
    }
  }

  claim every entry in legend.entries {
    if entry.row == row { result.reserved.has(entry.span()) }
  }

  chars = frame.cleared_row(page, row)
  phrases = phrases_in(page, frame, legend, row)
  var reserved = phrases.map(phrase => {
    is_punctuated = chars.get(phrase.span.last + 1) is some(next) and writing.is_punctuation(next)
    Span { ..phrase.span, last: phrase.span.last + if is_punctuated { 1 } else { 0 } }
  })

  for entry in legend.lookalikes {
    if entry.row == row { reserved.push(entry.span()) }
  }

  for entry in legend.entries {
    if entry.row == row { reserved.push(entry.span()) }
  }

  Row { chars, phrases, reserved }
}

pub fn Row.is_free(self, column: Size) -> Bool { not @reserved.any(span => span.has(column)) }

pub fn find_all(page: Page, frame: Frame, legend: Legend) -> List<Mark> {
  // No part of a legend's entry is a mark.
  claim every mark in result {
    every entry in legend.entries { not is_in_entry(entry, mark.row, mark.column) }
  }

  claim every mark in result { frame.has(mark.row, mark.column) and legend.has(mark.symbol) }

  // Each mark is printed where it's said to be, and isn't a tick or a part of an axis.
  claim every mark in result {
    page.at(mark.row, mark.column) == mark.symbol
      and not frame.is_furniture(page, mark.row, mark.column)
  }

  // Every other symbol of the legend's that's in the plot is a mark.
  claim every row in frame.top..frame.bottom + 1 { has_whole_row(result, page, frame, legend, row) }

  var marks = List<Mark>()
  for row in frame.top..frame.bottom + 1 {
    invariant every done in frame.top..row { has_whole_row(marks, page, frame, legend, done) }

    marks.append(find_in_row(page, frame, legend, row))
  }

  marks
}

fn find_in_row(page: Page, frame: Frame, legend: Legend, row: Size) -> List<Mark> {
  proved require frame.top <= row <= frame.bottom
  claim has_whole_row(result, page, frame, legend, row)
  claim every mark in result { frame.has(mark.row, mark.column) and legend.has(mark.symbol) }
  claim every mark in result {
    every entry in legend.entries { not is_in_entry(entry, mark.row, mark.column) }
  }

  claim every mark in result {
    page.at(mark.row, mark.column) == mark.symbol
      and not frame.is_furniture(page, mark.row, mark.column)
  }

  cells = read_row(page, frame, legend, row)
  var marks = List<Mark>()
  for column, symbol in cells.chars {
    invariant every done in 0..column {
      if frame.has(row, done) and legend.has(cells.chars[done]) and cells.is_free(done) {
        marks.has(Mark { row, column: done, symbol: cells.chars[done] })
      }
    }

    if frame.has(row, column) and legend.has(symbol) and cells.is_free(column) {
      marks.push(Mark { row, column, symbol })
    }
  }

  marks
}

// Returns the columns in which anything is printed, apart from the axes.
pub fn inked_columns(page: Page, frame: Frame) -> Set<Size> {
  var columns = Set<Size>()
  for row in frame.top..=frame.bottom {
    for column, char in frame.cleared_row(page, row) {
      if char is not ' ' | '|' { columns.add(column) }
    }
  }

  columns
}
