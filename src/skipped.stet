// Warns of what was passed over in a plot, but might have been data.
import ./frame { Frame }
import ./legend/doubts { holds_own_mark }
import ./legend/entries { Entry, is_heading, is_name_in }
import ./legend/legend { Legend }
import ./legend/writing { Phrase }
import ./marks
import ./page { Page }
import ./problem { Problem }

// One row of a plot, as it was when its marks were found.
data Row { page: read Page, frame: Frame, legend: read Legend, number: Size, cells: marks.Row }

// Each warning is given once, at its first row. The rows before `from` are another plot's.
pub fn warnings(page: Page, frame: Frame, legend: Legend, from: Size = 0) -> List<Problem> {
  var first_rows = Map<Text, Size>()
  for number in min(max(frame.top - 1, from), frame.top)..=frame.bottom {
    row = Row { page, frame, legend, number, cells: marks.read_row(page, frame, legend, number) }

    // The row above the plot may have marks that are off its scale, unless it's a title.
    if number < frame.top and not row.cells.phrases.is_empty() { continue }
    for message in row.messages() { _ = first_rows.get_or_insert(message, number) }
  }

  first_rows.map((message, row) => Problem { row, message })
}

fn Row.messages(self) -> List<Text> {
  var messages = @cells.phrases.filter_map(phrase => @about_phrase(phrase))
  for column, char in @cells.chars {
    if char != ' ' and @about_cell(column, char) is some(message) { messages.push(message) }
  }

  messages
}

fn Row.about_phrase(self, phrase: Phrase) -> Text? {
  is_known = is_heading(phrase)
    or is_name_in(@legend.entries, @number, phrase)
    or is_name_in(@legend.notices, @number, phrase)
  is_in_plot = @frame.has(@number, phrase.span.first) or @has_symbol_in_plot(phrase)
  if is_known or not is_in_plot { return none }
  "\"{phrase.text}\" was skipped, along with any symbol beside it"
}

// Whether writing that starts beyond the axes has one of the legend's symbols beside it, within
// them.
fn Row.has_symbol_in_plot(self, phrase: Phrase) -> Bool {
  @legend.lookalikes.any(entry => {
    span = entry.span()
    entry.row == @number
      and entry.name.span.overlaps(phrase.span)
      and span.size().any_below(offset => {
        column = span.first + offset
        @frame.has(@number, column) and @legend.has(@page.at(@number, column))
      })
  })
}

fn Row.about_cell(self, column: Size, char: Char) -> Text? {
  if @frame.is_past_axis(@number, column) { return none }
  (is_symbol, is_free) = (@legend.has(char), @cells.is_free(column))
  if not @frame.has(@number, column) {
    if is_symbol and is_free { return "each {char} outside the axes was skipped" }
  } else if is_symbol and not is_free {
    entry = try @entry_hiding(column, char)
    return "the {char} beside \"{entry.name.text}\" was skipped, since it's inside the legend"
  } else if is_free and not is_symbol and not @legend.is_decoration(char) {
    return "each {char} was skipped, since the legend doesn't name it"
  }

  none
}

// Returns the entry that a symbol is in or against, if it's no part of its name, sign or sample.
fn Row.entry_hiding(self, column: Size, char: Char) -> Entry? {
  in_row = @legend.entries.filter(entry => entry.row == @number)
  if in_row.any(entry => @is_part_of(entry, column, char)) { return none }
  phrase = @cells.phrases.first_where(each => each.span.has(column))
  in_row.first_where(
    entry => entry.span().has(column) or phrase?.span.first == entry.name.span.first
  )
}

fn Row.is_part_of(self, entry: Entry, column: Size, char: Char) -> Bool {
  sample = entry.sample
  is_sign = sample.is_explicit and char is '=' | ':'
  is_sample = sample.span.has(column) and char == sample.symbol
  entry.name.span.has(column)
    or is_sign
    or is_sample and not holds_own_mark(@page, entry, @legend.entries)
}
