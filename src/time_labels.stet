// Finds the labels under the x axis, and the columns that they stand for.
import ./clues { has_digit, is_likely_year }
import ./frame { Frame, is_line, is_upright }
import ./page { Page, Span }
import ./problem { Problem }
import ./second_row
import ./stamp { Stamp }

// The longest label is like "Wed 3 Jan 2024 6 am".
const max_words = 6

// `columns` is the label's tick. If it has none, it's all the columns that the label is printed in.
pub data TimeLabel {
  text: Text,
  stamp: Stamp,
  columns: Span,
  has_day_under: Bool,  // It's a clock label that's dated by a row which needn't date them all.
}

pub data Piece { text: Text, span: Span }

// With `must_be_whole`, it fails if a part of a time is printed that no label takes in.
pub fn find_all(page: Page, frame: Frame, must_be_whole: Bool = false) -> List<TimeLabel> {
  row = frame.label_row(page)
  (pieces, under) = rows_of(page, frame)
  if must_be_whole { check_whole(page, row, under) }
  days = second_row.days(pieces, under)
  List.filled_by(pieces.size, index => {
    piece = pieces[index]
    text = if days[index] is some(day) { "{day} {piece.text}" } else { piece.text }
    TimeLabel {
      text,
      stamp: stamp.parse(text)
        else fail Problem { row, message: "the time label \"{text}\" isn't a time or a number" },
      columns: columns_of(page, frame, piece.span),
      has_day_under: days[index] is not none,
    }
  })
}

fn check_whole(page: Page, row: Size, under: [Piece]) {
  has_half = page.line(row).words().any(word => stamp.parse_half(word) is not none)
  if has_half
      and pieces_of(page, row).first_where(each => stamp.parse_half(each.text) is not none)
        is some(half) {
    fail Problem { row, message: "\"{half.text}\" isn't part of any time label" }
  }

  if second_row.are_ordinals(under) {
    fail Problem { row, message: "days such as \"3rd\" under the time labels aren't supported" }
  }
}

// Returns the labels, which may go on in further rows, and the row in which to look for their
// dates.
fn rows_of(page: Page, frame: Frame) -> (List<Piece>, List<Piece>) {
  var row = frame.label_row(page)
  upper = without_captions(pieces_of(page, row), frame)
  var lower = pieces_of(page, row + 1)
  both = joined(upper, lower)
  if both is not none {
    row += 1
    lower = pieces_of(page, row + 1)
  }

  (labels, under) = (both else with_colons(upper), with_colons(lower))
  clocks = second_row.with_halves(labels, under) else return (labels, under)
  has_days = under.any(piece => stamp.is_day(piece.text))
  (clocks, if has_days { under } else { with_colons(pieces_of(page, row + 2)) })
}

// Splits a row into words, but keeps together the longest stretches that make one label.
fn pieces_of(page: Page, row: Size) -> List<Piece> {
  runs = page.runs(row)
  var pieces = List<Piece>(), start = 0
  while start < runs.size {
    var end = start
    for next in start + 1..min(start + max_words, runs.size) {
      if runs[next].first > runs[next - 1].last + 2 { break }
      if stamp.parse(page.text(row, runs[start].first, runs[next].last + 1)) is not none {
        end = next
      }
    }

    span = Span { first: runs[start].first, last: runs[end].last }
    pieces.push(Piece { text: page.text(row, span.first, span.last + 1), span })
    start = end + 1
  }

  pieces
}

// Drops words such as "hours" from the ends of the row. Among times that may be words themselves, a
// word under the axis is kept, since it may be a misspelled one.
fn without_captions(pieces: [Piece], frame: Frame) -> List<Piece> {
  has_numbers = pieces.any(piece => stamp.parse(piece.text) is some(:count(_)))
  is_label = pieces.map(piece => {
    is_under_axis = frame.left <= piece.span.first and piece.span.last <= frame.right
    has_digit(piece.text)
      or stamp.parse(piece.text) is not none
      or is_under_axis and not has_numbers
  })

  first = is_label.find(true) else return []
  last = is_label.find_last_where(each => each) else return []
  copy pieces[first..last + 1]
}

// Returns the labels if each goes on in a second row, as a date does that has a time under it.
fn joined(upper: [Piece], lower: [Piece]) -> List<Piece>? {
  if upper.size != lower.size { return none }
  var pieces = List<Piece>()
  for index, top in upper {
    under = lower[index]
    if under.span.last < top.span.first or top.span.last < under.span.first { return none }
    orders: List<Text> = ["{top.text} {under.text}", "{under.text} {top.text}"]
    text = orders.first_where(order => stamp.parse(order) is not none)
      else try orders.first_where(order => four_digits(order) is not none)
    pieces.push(Piece { text, span: top.span })
  }

  labels = with_colons(pieces)
  if labels.all(label => stamp.parse(label.text) is not none) { labels } else { none }
}

// Four digits, and the day that's beside them, which is empty if they're alone.
data FourDigits { day: Text, digits: Text }

// Puts a colon in labels such as "1200" and "3 Jan 1200", if they're times of day.
fn with_colons(pieces: [Piece]) -> List<Piece> {
  all = pieces.filter_map(piece => four_digits(piece.text))
  dated = all.filter(label => not label.day.is_empty())
  deciding = if dated.is_empty() and all.size == pieces.size { all } else { dated }
  if not are_times(deciding) { return copy pieces }
  pieces.map(piece => Piece { ..piece, text: four_digits(piece.text)?.as_time() else piece.text })
}

// 1200 and 1800 are times of day, but 2006 and 2012 are years, and 1200 and 1280 only numbers.
fn are_times(labels: [FourDigits]) -> Bool {
  labels.any(label => label.digits.starts_with("0"))
    or labels.all(label => stamp.parse(label.as_time()) is not none)
      and not labels.all(label => label.digits.to_int() is some(number) and is_likely_year(number))
}

fn four_digits(label: Str) -> FourDigits? {
  var words = label.words().list()
  digits = words.remove(
    try words.find_last_where(word => word.size == 4 and word.parse_digits(10) is not none)
  )
  day = words.join(" ")
  if day.is_empty() or stamp.is_day(day) { FourDigits { day, digits } } else { none }
}

fn FourDigits.as_time(self) -> Text { "{@day} {@digits[..2]}:{@digits[2..]}".trim_start() }

// A label belongs to the one tick that's over it, or else to the one that's just beside it.
fn columns_of(page: Page, frame: Frame, label: Span) -> Span {
  var ticks = List<Size>()
  for column in max(label.first - 1, 0)..=label.last + 1 {
    if is_tick(page, frame, column) { ticks.push(column) }
  }

  has_others = ticks.size > 1
  if ticks.any(tick => label.has(tick)) { ticks.retain(tick => label.has(tick)) }
  [tick] = ticks else return label

  // Unless the label is centered on a lone tick, its own may be one that doesn't show.
  is_in_doubt = (has_others or (2 * tick - label.first - label.last).abs() > 1)
    and label.size().any_below(offset => may_hide_tick(page, frame, label.first + offset, tick))
  if is_in_doubt {
    Span { first: min(tick, label.first), last: max(tick, label.last) }
  } else {
    Span { first: tick, last: tick }
  }
}

// Whether a column may have a tick like the one that's `shown`, in a corner or under a mark.
fn may_hide_tick(page: Page, frame: Frame, column: Size, shown: Size) -> Bool {
  if has_tick_row(page, frame) or not frame.has(frame.bottom, column) { return false }
  is_corner(frame, column)
    or is_upright(page.at(frame.bottom, shown)) and not is_line(page.at(frame.bottom, column))
}

fn is_tick(page: Page, frame: Frame, column: Size) -> Bool {
  if has_tick_row(page, frame) and page.at(frame.bottom + 1, column) != ' ' { return true }
  not is_corner(frame, column)
    and (is_upright(page.at(frame.bottom, column)) or frame.has_inner_ticks_at(page, column))
}

fn has_tick_row(page: Page, frame: Frame) -> Bool {
  frame.label_row(page) > frame.bottom + 1 and page.width(frame.bottom + 1) > 0
}

// A corner looks the same whether or not it's a tick, so it doesn't count as one.
fn is_corner(frame: Frame, column: Size) -> Bool {
  column == frame.left or column == frame.right and frame.is_boxed
}
