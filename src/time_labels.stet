// Finds the labels under the x axis, and the columns that they stand for.
import ./clues { has_digit }
import ./four_digits
import ./frame { Frame, is_line, is_upright }
import ./page { Page, Span }
import ./problem { Problem }
import ./second_row
import ./stamp { Stamp }
import ./time_pieces { Piece }

// `columns` is the label's tick. If it has none, it's all the columns that the label is printed in.
pub data TimeLabel {
  text: Text,
  stamp: Stamp,
  columns: Span,
  has_day_under: Bool,  // It's a clock label that's dated by a row which needn't date them all.
}

// With `must_be_whole`, it fails if a part of a time is printed that no label takes in.
pub fn find_all(page: Page, frame: Frame, must_be_whole: Bool = false) -> List<TimeLabel> {
  row = frame.label_row(page)
  (pieces, under) = rows_of(page, frame)
  if must_be_whole { check_whole(page, row, under) }
  dated = second_row.with_days(pieces, under)
  List.filled_by(pieces.size, index => {
    piece = dated[index] else pieces[index]
    TimeLabel {
      text: piece.text,
      stamp: piece.stamp else fail Problem {
        row,
        message: "the time label \"{piece.text}\" isn't a time or a number",
      },
      columns: columns_of(page, frame, piece.span),
      has_day_under: dated[index] is not none,
    }
  })
}

fn check_whole(page: Page, row: Size, under: [Piece]) {
  has_half = page.line(row).words().any(word => stamp.parse_half(word) is not none)
  if has_half
      and time_pieces.in_row(page, row).first_where(each => each.half() is not none) is some(half) {
    fail Problem { row, message: "\"{half.text}\" isn't part of any time label" }
  }

  if second_row.are_ordinals(under) {
    fail Problem { row, message: "days such as \"3rd\" under the time labels aren't supported" }
  }
}

// Returns the labels, which may go on in further rows, and the row in which to look for their
// dates.
fn rows_of(page: Page, frame: Frame) -> (List<Piece>, List<Piece>) {
  var row = frame.label_row(page)
  upper = without_captions(time_pieces.in_row(page, row), frame)
  var lower = time_pieces.in_row(page, row + 1)
  both = stacked(upper, lower)
  if both is not none {
    row += 1
    lower = time_pieces.in_row(page, row + 1)
  }

  (labels, under) = (both else four_digits.as_times(upper), four_digits.as_times(lower))
  clocks = second_row.with_halves(labels, under) else return (labels, under)
  has_days = under.any(piece => piece.day() is not none)
  (clocks, if has_days { under } else { four_digits.as_times(time_pieces.in_row(page, row + 2)) })
}

// Drops words such as "hours" from the ends of the row. Among times that may be words themselves, a
// word under the axis is kept, since it may be a misspelled one.
fn without_captions(pieces: [Piece], frame: Frame) -> List<Piece> {
  has_numbers = pieces.any(piece => piece.stamp is some(:count(_)))
  is_label = pieces.map(piece => {
    is_under_axis = frame.left <= piece.span.first and piece.span.last <= frame.right
    has_digit(piece.text) or piece.stamp is not none or is_under_axis and not has_numbers
  })

  first = is_label.find(true) else return []
  last = is_label.find_last_where(each => each) else return []
  copy pieces[first..last + 1]
}

// Returns the labels if each goes on in a second row, as a date does that has a time under it.
fn stacked(first_row: [Piece], second_row: [Piece]) -> List<Piece>? {
  if first_row.size != second_row.size { return none }
  var pieces = List<Piece>()
  for index, top in first_row { pieces.push(try one_label(top, second_row[index])) }
  labels = four_digits.as_times(pieces)
  if labels.all(label => label.stamp is not none) { labels } else { none }
}

// Neither piece need mean anything alone, as with "3" over "Jan", so their words are read together.
// Either may come first.
fn one_label(top: Piece, bottom: Piece) -> Piece? {
  if not top.span.overlaps(bottom.span) { return none }
  downward = Piece("{top.text} {bottom.text}", top.span)
  if downward.stamp is not none { return downward }
  upward = Piece("{bottom.text} {top.text}", top.span)
  if upward.stamp is not none { return upward }
  [downward, upward].first_where(piece => four_digits.may_be_time(piece))
}

// A label belongs to the one tick that's over it, or else to the one that's just beside it.
fn columns_of(page: Page, frame: Frame, label: Span) -> Span {
  var ticks = List<Size>()
  for column in max(label.first - 1, 0)..=label.last + 1 {
    if is_tick(page, frame, column) { ticks.push(column) }
  }

  has_others = ticks.size > 1
  if ticks.any(tick => label.has(tick)) { ticks.retain(tick => label.has(tick)) }
  [tick] = ticks else return label

  // Unless the label is centered on a lone tick, its own may be one that doesn't show.
  is_in_doubt = (has_others or (2 * tick - label.first - label.last).abs() > 1)
    and label.size().any_below(offset => may_hide_tick(page, frame, label.first + offset, tick))
  if is_in_doubt {
    Span { first: min(tick, label.first), last: max(tick, label.last) }
  } else {
    Span { first: tick, last: tick }
  }
}

// Whether a column may have a tick like the one that's `shown`, in a corner or under a mark.
fn may_hide_tick(page: Page, frame: Frame, column: Size, shown: Size) -> Bool {
  if has_tick_row(page, frame) or not frame.has(frame.bottom, column) { return false }
  is_corner(frame, column)
    or is_upright(page.at(frame.bottom, shown)) and not is_line(page.at(frame.bottom, column))
}

fn is_tick(page: Page, frame: Frame, column: Size) -> Bool {
  if has_tick_row(page, frame) and page.at(frame.bottom + 1, column) != ' ' { return true }
  not is_corner(frame, column)
    and (is_upright(page.at(frame.bottom, column)) or frame.has_inner_ticks_at(page, column))
}

fn has_tick_row(page: Page, frame: Frame) -> Bool {
  frame.label_row(page) > frame.bottom + 1 and page.width(frame.bottom + 1) > 0
}

// A corner looks the same whether or not it's a tick, so it doesn't count as one.
fn is_corner(frame: Frame, column: Size) -> Bool {
  column == frame.left or column == frame.right and frame.is_boxed
}
