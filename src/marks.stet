// Finds the marks in a plot, leaving out its legend and any other writing.
import unicode
import ./frame { Frame }
import ./legend/entries { Entry, is_name_in, symbols_of }
import ./legend/legend { Legend }
import ./legend/lone_symbols
import ./legend/writing { Phrase }
import ./page { Page, Span }
import ./problem { Problem }

pub data Mark { row: Size, column: Size, symbol: Char }

// A row as `Frame.cleared_row` gives it, and the stretches of it that aren't data.
data Row { chars: List<Char>, phrases: List<Phrase>, reserved: List<Span> }

spec fn is_in_entry(entry: Entry, row: Int, column: Int) -> Bool {
  (name, sample) = (entry.name.span, entry.sample.span)
  entry.row == row and (name.first <= column <= name.last or sample.first <= column <= sample.last)
}

// Whether a cell is in an entry or in what may be one, or between its name and its sample.
spec fn is_in_any(entries: [Entry], row: Int, column: Int) -> Bool {
  any entry in entries {
    (name, sample) = (entry.name.span, entry.sample.span)
    entry.row == row and min(name.first, sample.first) <= column <= max(name.last, sample.last)
  }
}

// Whether a cell is in one of a row's phrases, or is the punctuation that ends one.
spec fn is_in_writing(phrases: [Phrase], column: Int, char: Char) -> Bool {
  any phrase in phrases {
    phrase.span.first <= column <= phrase.span.last
      or column == phrase.span.last + 1 and writing.is_punctuation(char)
  }
}

// Whether each of the legend's symbols in a row of the plot is among the marks, apart from those
// in its ticks, its legend and its other writing.
spec fn has_whole_row(marks: [Mark], page: Page, frame: Frame, legend: Legend, row: Size) -> Bool {
  every column in frame.left..min(frame.right + 1, page.width(row)) {
    symbol = page.at(row, column)
    if legend.has(symbol) {
      marks.has(Mark { row, column, symbol })
        or frame.is_furniture(page, row, column)
        or is_in_any(legend.entries, row, column)
        or is_in_any(legend.lookalikes, row, column)
        or is_in_writing(phrases_in(page, frame, legend, row), column, symbol)
    }
  }
}

fn phrases_in(page: Page, frame: Frame, legend: Legend, row: Size) -> List<Phrase> {
  symbols = symbols_of(legend.entries)

  // A name may seem to run on into its sample and the marks beyond, as in "Manly B A".
  chars = frame.writing_row(page, row)
  pieces = writing.phrases(chars, symbols)
  phrases = lone_symbols.joined(row, chars, pieces, legend.undrawn).map(phrase => {
    entry = legend.entries.first_where(
      each => each.row == row
        and each.sample.span.first > phrase.span.first
        and phrase.span.has(each.sample.span.first)
    )
    entry?.name else phrase
  })

  phrases + legend.entries
    .filter(entry => entry.row == row)
    .filter_map(entry => cut_off(entry, chars, legend))
}

// In "BAndi", the B may be a mark beside the name, or the name's own letter with a mark after it.
fn cut_off(entry: Entry, chars: [Char], legend: Legend) -> Phrase? {
  end = entry.name.span.first
  if not legend.has(chars[end]) { return none }
  var first = end
  while first > 0 and unicode.is_letter(chars[first - 1]) and not entry.span().has(first - 1) {
    first -= 1
  }

  if first == end { return none }
  Phrase { text: Text.from_chars(chars[first..end]), span: Span { first, last: end - 1 } }
}

fn read_row(page: Page, frame: Frame, legend: Legend, row: Size) -> Row {
  claim result.chars == frame.cleared_row(page, row)
  claim result.phrases == phrases_in(page, frame, legend, row)
  claim every column, char in result.chars {
    if not result.is_free(column) {
      is_in_any(legend.entries, row, column)
        or is_in_any(legend.lookalikes, row, column)
        or is_in_writing(result.phrases, column, char)
    }
  }

  claim every entry in legend.entries {
    if entry.row == row { result.reserved.has(entry.span()) }
  }

  chars = frame.cleared_row(page, row)
  phrases = phrases_in(page, frame, legend, row)
  var reserved = phrases.map(phrase => {
    is_punctuated = chars.get(phrase.span.last + 1) is some(next) and writing.is_punctuation(next)
    Span { ..phrase.span, last: phrase.span.last + if is_punctuated { 1 } else { 0 } }
  })

  for entry in legend.lookalikes {
    if entry.row == row { reserved.push(entry.span()) }
  }

  for entry in legend.entries {
    if entry.row == row { reserved.push(entry.span()) }
  }

  Row { chars, phrases, reserved }
}

fn Row.is_free(self, column: Size) -> Bool { not @reserved.any(span => span.has(column)) }

pub fn find_all(page: Page, frame: Frame, legend: Legend) -> List<Mark> {
  // No part of a legend's entry is a mark.
  claim every mark in result {
    every entry in legend.entries { not is_in_entry(entry, mark.row, mark.column) }
  }

  claim every mark in result { frame.has(mark.row, mark.column) and legend.has(mark.symbol) }

  // Each mark is printed where it's said to be, and isn't a tick or a part of an axis.
  claim every mark in result {
    page.at(mark.row, mark.column) == mark.symbol
      and not frame.is_furniture(page, mark.row, mark.column)
  }

  // Every other symbol of the legend's that's in the plot is a mark.
  claim every row in frame.top..frame.bottom + 1 { has_whole_row(result, page, frame, legend, row) }

  var marks = List<Mark>()
  for row in frame.top..frame.bottom + 1 {
    invariant every done in frame.top..row { has_whole_row(marks, page, frame, legend, done) }

    marks.append(find_in_row(page, frame, legend, row))
  }

  marks
}

fn find_in_row(page: Page, frame: Frame, legend: Legend, row: Size) -> List<Mark> {
  proved require frame.top <= row <= frame.bottom
  claim has_whole_row(result, page, frame, legend, row)
  claim every mark in result { frame.has(mark.row, mark.column) and legend.has(mark.symbol) }
  claim every mark in result {
    every entry in legend.entries { not is_in_entry(entry, mark.row, mark.column) }
  }

  claim every mark in result {
    page.at(mark.row, mark.column) == mark.symbol
      and not frame.is_furniture(page, mark.row, mark.column)
  }

  cells = read_row(page, frame, legend, row)
  var marks = List<Mark>()
  for column, symbol in cells.chars {
    invariant every done in 0..column {
      if frame.has(row, done) and legend.has(cells.chars[done]) and cells.is_free(done) {
        marks.has(Mark { row, column: done, symbol: cells.chars[done] })
      }
    }

    if frame.has(row, column) and legend.has(symbol) and cells.is_free(column) {
      marks.push(Mark { row, column, symbol })
    }
  }

  marks
}

// Returns the columns in which anything is printed, apart from the axes.
pub fn inked_columns(page: Page, frame: Frame) -> Set<Size> {
  var columns = Set<Size>()
  for row in frame.top..=frame.bottom {
    for column, char in frame.cleared_row(page, row) {
      if char is not ' ' | '|' { columns.add(column) }
    }
  }

  columns
}

// Says what was passed over that might have been data. Each warning is given once. The rows before
// `from` are another plot's.
pub fn warnings(page: Page, frame: Frame, legend: Legend, from: Size = 0) -> List<Problem> {
  var first_rows = Map<Text, Size>()
  for row in min(max(frame.top - 1, from), frame.top)..=frame.bottom {
    cells = read_row(page, frame, legend, row)
    if row < frame.top and not cells.phrases.is_empty() { continue }
    for phrase in cells.phrases {
      is_known = entries.is_heading(phrase)
        or is_name_in(legend.entries, row, phrase)
        or is_name_in(legend.notices, row, phrase)
      is_in_plot =
        frame.has(row, phrase.span.first) or holds_symbol(page, frame, legend, row, phrase)
      if is_in_plot and not is_known {
        _ = first_rows.get_or_insert(
          "\"{phrase.text}\" was skipped, along with any symbol beside it",
          row,
        )
      }
    }

    for column, char in cells.chars {
      if char == ' ' or frame.is_past_axis(row, column) { continue }
      if not cells.is_free(column) {
        if legend.has(char)
            and frame.has(row, column)
            and entry_hiding(page, legend, cells, row, column) is some(entry) {
          _ = first_rows.get_or_insert(
            "the {char} beside \"{entry.name.text}\" was skipped, since it's inside the legend",
            row,
          )
        }
      } else if legend.has(char) and not frame.has(row, column) {
        _ = first_rows.get_or_insert("each {char} outside the axes was skipped", row)
      } else if frame.has(row, column)
          and not legend.has(char)
          and not is_decoration(char, legend) {
        _ = first_rows.get_or_insert(
          "each {char} was skipped, since the legend doesn't name it",
          row,
        )
      }
    }
  }

  first_rows.map((message, row) => Problem { row, message })
}

// Whether writing that starts beyond the axes has one of the legend's symbols beside it, within
// them.
fn holds_symbol(page: Page, frame: Frame, legend: Legend, row: Size, phrase: Phrase) -> Bool {
  legend.lookalikes.any(entry => {
    first = entry.span().first
    entry.row == row
      and entry.name.span.overlaps(phrase.span)
      and entry.span()
        .size()
        .any_below(
          offset => frame.has(row, first + offset) and legend.has(page.at(row, first + offset))
        )
  })
}

// Returns the entry that a symbol is in or against, if it's no part of its name, sign or sample.
fn entry_hiding(page: Page, legend: Legend, cells: Row, row: Size, column: Size) -> Entry? {
  char = cells.chars[column]
  in_row = legend.entries.filter(entry => entry.row == row)
  is_legends = in_row.any(entry => {
    sample = entry.sample
    entry.name.span.has(column)
      or sample.span.has(column)
        and char == sample.symbol
        and not holds_own_mark(page, entry, legend)
      or sample.is_explicit and char is '=' | ':'
  })

  if is_legends { return none }
  phrase = cells.phrases.first_where(each => each.span.has(column))
  in_row.first_where(
    entry => entry.span().has(column) or phrase?.span.first == entry.name.span.first
  )
}

// Whether a sample has its symbol in more places than another that's drawn like it, as ##BB### has
// under ***A***, or is lopsided with none like it. A doubtful one has its own warning.
fn holds_own_mark(page: Page, entry: Entry, legend: Legend) -> Bool {
  own = symbol_cells(page, entry)
  if entry.sample.clarity is :doubtful or not (1 < own.count(cell => cell) < own.size) {
    return false
  }

  others = legend.entries.filter(other => other != entry).map(other => symbol_cells(page, other))
  entry.sample.line is not none
    or own != own.reversed() and not others.has(own)
    or others.any(other => {
      other != own
        and other.size == own.size
        and other[0] == own[0]
        and own.size.all_below(index => own[index] or not other[index])
    })
}

// Returns whether each cell of an entry's sample has its symbol.
fn symbol_cells(page: Page, entry: Entry) -> List<Bool> {
  span = entry.sample.span
  List.filled_by(
    span.size(),
    offset => page.at(entry.row, span.first + offset) == entry.sample.symbol,
  )
}

pub fn is_decoration(char: Char, legend: Legend) -> Bool {
  frame.is_line(char) and char != '+' or char is '.' | ':' | ',' | '·' or legend.lines.has(char)
}
