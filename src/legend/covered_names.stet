// Tells whether a mark or a line has been printed over a beach's name, in a legend inside its plot.
//
// The letters that were covered can't be got back. So if what's left can't be a name, the plot is
// refused. If it could be a real name, it's kept with a warning.
import unicode
import ../frame { Frame }
import ../page { Page, Span }
import ../problem { Problem }
import ./drawn
import ./entries { Entry, symbols_of }
import ./legend { Legend }
import ./writing

// A beach's entry, and the row that it's in without the axes, their ticks and their marks.
data Name { entry: Entry, row: List<Char> }

pub fn check_uncovered(page: Page, frame: Frame, legend: Legend) {
  if names_in(page, frame, legend).first_where(each => each.is_covered(legend)) is some(name) {
    fail Problem {
      row: name.entry.row,
      message: "the legend is unclear: something is printed over the name that reads \"{name.entry.name.text}\"",
    }
  }

  (row, symbol) = sample_with_no_name(page, frame, legend) else return
  fail Problem {
    row,
    message: "the legend is unclear: {symbol} is drawn in the plot and is in line with the legend's samples, but has no name",
  }
}

// A name may be so covered that its entry isn't found. Its sample is then a symbol that the legend
// doesn't name, just above or below another entry's. Returns its row and that symbol.
fn sample_with_no_name(page: Page, frame: Frame, legend: Legend) -> (Size, Char)? {
  in_plot = legend.entries.filter(entry => frame.has(entry.row, entry.span().first))
  rows = Set.of(in_plot.flat_map(entry => List.filled_by(3, offset => entry.row - 1 + offset)))
  columns = Set.of(in_plot.flat_map(entry => entry.symbol_columns(page)))
  symbols = symbols_of(legend.entries)
  for row in rows {
    for column in columns {
      symbol = page.at(row, column)
      is_unnamed = frame.has(row, column)
        and symbol != ' '
        and not symbols.has(symbol)
        and not legend.is_decoration(symbol)
        and not is_grid_crossing(page, row, column, in_plot)
        and not legend.covers(row, column)
        and drawn.columns_of(page, frame, row, symbol, symbols).has(column)
      if not is_unnamed { continue }

      // A repeated sample, or a rule along the legend, isn't elsewhere.
      is_elsewhere = drawn.is_anywhere(page, frame, symbol, symbols, (at_row, at_column) => {
        not legend.covers(at_row, at_column)
          and not (rows.has(at_row) and is_run(page, at_row, at_column, column))
      })

      if is_elsewhere { return (row, symbol) }
    }
  }

  none
}

// Whether a cell is a + on a line of dashes or dots, and no entry's sample is drawn on such a line.
fn is_grid_crossing(page: Page, row: Size, column: Size, entries: [Entry]) -> Bool {
  line = page.at(row, column - 1)
  page.at(row, column) == '+'
    and (frame.is_dash(line) or line is '.' | '·')
    and page.at(row, column + 1) == line
    and not entries.any(
      entry => entry.sample.span.has(column - 1) and page.at(entry.row, column - 1) == line
    )
}

// Whether one character fills a row from one column to another.
fn is_run(page: Page, row: Size, one: Size, other: Size) -> Bool {
  page.text(row, min(one, other), max(one, other) + 1).chars.all(char => char == page.at(row, one))
}

pub fn warnings(page: Page, frame: Frame, legend: Legend) -> List<Problem> {
  names_in(page, frame, legend)
    .filter(
      name => name.may_lack_start(legend)
        or name.may_lack_end(legend)
        or name.may_hide_ink(page, frame, legend)
    )
    .map(name => Problem {
      row: name.entry.row,
      message: "the name \"{name.entry.name.text}\" may be wrong, since a mark or a line may cover part of it",
    })
}

fn names_in(page: Page, frame: Frame, legend: Legend) -> List<Name> {
  legend.entries
    .filter(
      entry => frame.has(entry.row, entry.name.span.first)
        and not legend.is_stand_in(entry.sample.symbol)
    )
    .map(entry => Name { entry, row: inside(page, frame, entry.row) })
}

fn inside(page: Page, frame: Frame, row: Size) -> List<Char> {
  List.filled_by(page.width(row), column => {
    if column <= frame.left or frame.is_furniture(page, row, column) {
      ' '
    } else {
      page.at(row, column)
    }
  })
}

fn Name.at(self, column: Int) -> Char { @row.get(column) else ' ' }

fn Name.is_covered(self, legend: Legend) -> Bool {
  span = @entry.name.span
  @is_split(span.first, -1, legend)
    or @is_split(span.last, 1, legend)
    or is_ink(@at(span.first - 1)) and @lacks_capital(legend)
    or span.size().any_below(offset => @breaks_word(span.first + offset, legend))
    or @has_cover_for_sample(legend)
    or span.size() == 2
      and (@is_touched(span.first, -1, legend)
        or @is_touched(span.last, 1, legend)
        or @may_have_line_for_sample(legend))
}

// A line that touches the name may seem to be its sample, or a part of it, as in "Bo*****A***".
// It's only taken for one if it's a single symbol, or the other samples touch their names too.
fn Name.may_have_line_for_sample(self, legend: Legend) -> Bool {
  sample = @entry.sample
  sample.gap == 0
    and sample.span.size() > 1
    and not legend.entries.any(other => other != @entry and other.sample.gap == 0)
}

// Whether a mark or a line touches one end of the name, from the side that `step` goes to.
fn Name.is_touched(self, end: Size, step: Int, legend: Legend) -> Bool {
  column = if step < 0 and unicode.char_width(@at(end - 2)) > 1 { end - 2 } else { end + step }
  is_sample = @entry.sample.span.has(column)
    or legend.entries.any(
      other => other.row == @entry.row and other.sample.span == Span { first: column, last: column }
    )

  if is_sample { return false }

  // A lone stop or wall is how the legend is written.
  next = @at(column)
  is_edge = writing.is_punctuation(next) or frame.is_upright(next) and next != '+'
  (is_ink(next) or legend.has(next)) and (not is_edge or @at(column + step) == next)
}

// In "Bo### A", the line seems to be the sample. It isn't if it touches the name, while the other
// samples stand apart from theirs and in other columns.
fn Name.has_cover_for_sample(self, legend: Legend) -> Bool {
  sample = @entry.sample
  if sample.gap > 0 { return false }
  others = legend.entries.filter(other => other.row != @entry.row).map(other => other.sample)
  not others.is_empty()
    and others.all(other => other.gap > 0 and not other.span.overlaps(sample.span))
}

// Whether ink joins one end of the name to more letters, as in "Ma**y". It's followed by `step`.
fn Name.is_split(self, end: Size, step: Int, legend: Legend) -> Bool {
  var column = end + step
  while is_ink(@at(column)) { column += step }
  column != end + step and unicode.is_letter(@at(column)) and not legend.has(@at(column))
}

// Whether it starts with a small letter, in a legend whose names start with capitals.
fn Name.lacks_capital(self, legend: Legend) -> Bool {
  is_small(@at(@entry.name.span.first)) and legend.beaches.any(beach => beach.name[0] is 'A'..='Z')
}

// Whether a cell has a symbol that no word would have there, as in "Ma2ly" and "ManBy". A capital
// with more letters after it may start a second word, as in "NorthBondi".
fn Name.breaks_word(self, column: Size, legend: Legend) -> Bool {
  char = @at(column)
  is_inside = column > @entry.name.span.first
    and unicode.is_letter(@at(column - 1))
    and is_small(@at(column + 1))
  is_inside
    and legend.has(char)
    and (char.is_digit() or char is 'A'..='Z' and not is_small(@at(column + 2)))
}

// Whether something that touches a name's start may be on a letter of it, as in "#anly". The B of
// "BAndi" may be a mark beside the name, or its first letter.
fn Name.may_lack_start(self, legend: Legend) -> Bool {
  first = @entry.name.span.first
  (before, char) = (@at(first - 1), @at(first))
  is_ink(before) and is_small(char) and not @entry.sample.span.has(first - 1)
    or unicode.is_letter(before) and legend.has(char) and not @entry.span().has(first - 1)
}

// The same for its end, as in "Man##", and for a second word, as in "Bells #each".
fn Name.may_lack_end(self, legend: Legend) -> Bool {
  last = @entry.name.span.last
  start = if @at(last + 1) == ' ' { last + 2 } else { last + 1 }
  if legend.entries.any(entry => entry.row == @entry.row and entry.sample.span.has(start)) {
    return false
  }

  if start > last + 1 { return @is_split(last + 1, 1, legend) }
  @is_touched(last, 1, legend) and not @ends_in_line(legend)
}

// A name before its sample is taken to be whole if another ends in the same column, and none later.
fn Name.ends_in_line(self, legend: Legend) -> Bool {
  others = legend.entries.filter(other => other.row != @entry.row)
  @entry.sample.side is :after
    and others.map(other => other.name.span.last).max() == @entry.name.span.last
}

// Whether a character of the name is out of place in a word, and the plot draws with it too.
fn Name.may_hide_ink(self, page: Page, frame: Frame, legend: Legend) -> Bool {
  span = @entry.name.span
  span.size().any_below(offset => {
    column = span.first + offset
    char = @at(column)
    if char is '-' | '.' | '_' | '/' {
      is_small(@at(column + 1)) and is_drawn_with(page, frame, legend, char)
    } else {
      legend.has(char) and @is_out_of_place(column, legend)
    }
  })
}

// As in "oanly", "3anly", "CoAgee" and "BellA Beach", but not "2nd Reef", "MacMasters" or "SiteA".
fn Name.is_out_of_place(self, column: Size, legend: Legend) -> Bool {
  span = @entry.name.span
  (char, next) = (@at(column), @at(column + 1))
  if column == span.first and @lacks_capital(legend) { return true }
  if column == span.first or @at(column - 1) == ' ' {
    is_ordinal =
      "{next}{@at(column + 2)}" is "st" | "nd" | "rd" | "th" and not is_small(@at(column + 3))
    return char.is_digit() and is_small(next) and not is_ordinal
  }

  before = @entry.name.text.first_chars(column - span.first)
  writing.is_capital_or_digit(char)
    and column < span.last
    and unicode.is_letter(@at(column - 1))
    and (is_small(@at(column - 1)) or is_small(next))
    and not (before.ends_with("Mc") or before.ends_with("Mac"))
}

// Whether a character is printed in the plot, outside its legend.
fn is_drawn_with(page: Page, frame: Frame, legend: Legend, char: Char) -> Bool {
  for row in frame.top..=frame.bottom {
    for column, each in inside(page, frame, row).first_items(frame.right) {
      if each == char and not legend.covers(row, column) { return true }
    }
  }

  false
}

fn is_small(char: Char) -> Bool { char is 'a'..='z' }

// Whether a character could be a mark or a line, and not a part of how a legend is written.
fn is_ink(char: Char) -> Bool {
  not (unicode.is_letter(char)
    or char.is_digit()
    or writing.is_bracket(char)
    or char is ' ' | ',' | ';' | ':' | '=')
}
