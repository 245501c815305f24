// Finds the labels under the x axis, and the columns that they stand for.
//
// The labels take one row, or two if every label goes on in the second. Under clock labels, there
// may then be an am or a pm for some of them, and a date for some, in the same row or the next.
import ./clues { has_digit }
import ./four_digits
import ./frame { Frame, is_line, is_upright }
import ./page { Page, Span }
import ./problem { Problem }
import ./second_row
import ./stamp { Stamp }
import ./time_pieces { Piece }

// `columns` is the label's tick. If it has none, it's all the columns that the label is printed in.
pub data TimeLabel {
  text: Text,
  stamp: Stamp,
  columns: Span,
  has_day_under: Bool,  // It's a clock label that's dated by a row which needn't date them all.
}

// The labels, and the row under them that's still to be read.
data Rows { labels: List<Piece>, next: List<Piece>, next_row: Size }

// Fails if a label is no time, or if a part of a time is printed that no label takes in.
pub fn find_all(page: Page, frame: Frame) -> List<TimeLabel> {
  row = frame.label_row(page)
  first_row = time_pieces.in_row(page, row)
  rows = rows_of(page, frame, first_row).with_halves(page)
  check_nothing_left(first_row, rows.next, row)
  dated = second_row.with_days(rows.labels, rows.next)
  List.filled_by(rows.labels.size, index => {
    piece = dated[index] else rows.labels[index]
    TimeLabel {
      text: piece.text,
      stamp: piece.stamp else fail Problem {
        row,
        message: "the time label \"{piece.text}\" isn't a time or a number",
      },
      columns: columns_of(page, frame, piece.span),
      has_day_under: dated[index] is not none,
    }
  })
}

// Whether there are enough labels under a frame to show that it's a plot. A stray "pm" doesn't
// count against it, since the plot has to be found before it can be refused for that.
pub fn are_under(page: Page, frame: Frame) -> Bool {
  labels = rows_of(page, frame, time_pieces.in_row(page, frame.label_row(page))).labels
  labels.size >= 2 and labels.all(label => label.stamp is not none)
}

fn check_nothing_left(first_row: [Piece], under_labels: [Piece], row: Size) {
  if first_row.first_where(piece => piece.half() is not none) is some(half) {
    fail Problem { row, message: "\"{half.text}\" isn't part of any time label" }
  }

  if second_row.are_ordinals(under_labels) {
    fail Problem { row, message: "days such as \"3rd\" under the time labels aren't supported" }
  }
}

// Reads the labels from their first row, and from a second if they all go on in it.
fn rows_of(page: Page, frame: Frame, first_row: [Piece]) -> Rows {
  row = frame.label_row(page)
  first = without_captions(first_row, frame)
  second = time_pieces.in_row(page, row + 1)
  if stacked(first, second) is some(labels) { return Rows.before(page, row + 2, labels) }
  Rows {
    labels: four_digits.as_times(first),
    next: four_digits.as_times(second),
    next_row: row + 1,
  }
}

fn Rows.before(page: Page, next_row: Size, take labels: List<Piece>) -> Rows {
  Rows { labels, next: four_digits.as_times(time_pieces.in_row(page, next_row)), next_row }
}

// Takes in any am or pm from the next row. That uses the row up, unless it has dates too.
fn Rows.with_halves(take self, page: Page) -> Rows {
  labels = second_row.with_halves(@labels, @next) else return self
  if @next.any(piece => piece.day() is not none) { return Rows { ..self, labels } }
  Rows.before(page, @next_row + 1, labels)
}

// Drops words such as "hours" from the ends of the row. Among times that may be words themselves, a
// word under the axis is kept, since it may be a misspelled one.
fn without_captions(pieces: [Piece], frame: Frame) -> List<Piece> {
  has_numbers = pieces.any(piece => piece.stamp is some(:count(_)))
  is_label = pieces.map(piece => {
    is_under_axis = frame.left <= piece.span.first and piece.span.last <= frame.right
    has_digit(piece.text) or piece.stamp is not none or is_under_axis and not has_numbers
  })

  first = is_label.find(true) else return []
  last = is_label.find_last_where(each => each) else return []
  copy pieces[first..last + 1]
}

// Returns the labels if each goes on in a second row, as a date does that has a time under it.
fn stacked(first: [Piece], second: [Piece]) -> List<Piece>? {
  if first.size != second.size { return none }
  var pieces = List<Piece>()
  for index, top in first { pieces.push(try one_label(top, second[index])) }
  labels = four_digits.as_times(pieces)
  if labels.all(label => label.stamp is not none) { labels } else { none }
}

// Neither piece need mean anything alone, as with "3" over "Jan", so their words are read together.
// Either may come first.
fn one_label(top: Piece, bottom: Piece) -> Piece? {
  if not top.span.overlaps(bottom.span) { return none }
  downward = Piece("{top.text} {bottom.text}", top.span)
  if downward.stamp is not none { return downward }
  upward = Piece("{bottom.text} {top.text}", top.span)
  if upward.stamp is not none { return upward }
  [downward, upward].first_where(piece => four_digits.may_be_time(piece))
}

// A label belongs to the one tick that's over it, or else to the one that's just beside it.
fn columns_of(page: Page, frame: Frame, label: Span) -> Span {
  var ticks = List<Size>()
  for column in max(label.first - 1, 0)..=label.last + 1 {
    if is_tick(page, frame, column) { ticks.push(column) }
  }

  has_others = ticks.size > 1
  if ticks.any(tick => label.has(tick)) { ticks.retain(tick => label.has(tick)) }
  [tick] = ticks else return label

  // Unless the label is centered on a lone tick, its own may be one that doesn't show.
  is_in_doubt = (has_others or (2 * tick - label.first - label.last).abs() > 1)
    and label.size().any_below(offset => may_hide_tick(page, frame, label.first + offset, tick))
  if is_in_doubt {
    Span { first: min(tick, label.first), last: max(tick, label.last) }
  } else {
    Span { first: tick, last: tick }
  }
}

// Whether a column may have a tick like the one that's `shown`, in a corner or under a mark.
fn may_hide_tick(page: Page, frame: Frame, column: Size, shown: Size) -> Bool {
  if has_tick_row(page, frame) or not frame.has(frame.bottom, column) { return false }
  is_corner(frame, column)
    or is_upright(page.at(frame.bottom, shown)) and not is_line(page.at(frame.bottom, column))
}

fn is_tick(page: Page, frame: Frame, column: Size) -> Bool {
  if has_tick_row(page, frame) and page.at(frame.bottom + 1, column) != ' ' { return true }
  not is_corner(frame, column)
    and (is_upright(page.at(frame.bottom, column)) or frame.has_inner_ticks_at(page, column))
}

fn has_tick_row(page: Page, frame: Frame) -> Bool {
  frame.label_row(page) > frame.bottom + 1 and page.width(frame.bottom + 1) > 0
}

// A corner looks the same whether or not it's a tick, so it doesn't count as one.
fn is_corner(frame: Frame, column: Size) -> Bool {
  column == frame.left or column == frame.right and frame.is_boxed
}
