// Finds what looks like a plot but can't be read: an upright line, outside the plots that were
// found, with heights that fall down the page just left of it.
import ./clues { has_word }
import ./frame { Frame, is_line, starts_rule }
import ./heights
import ./legend/entries { Entry }
import ./number
import ./page { Page, blot }

// A tick between a height and its axis is at most this wide.
const tick_reach = 2

// Returns a frame around each, from the top of the page down. No two share a row. `legends` has the
// entries of the plots that were `found`.
pub fn find_all(page: Page, found: [Frame], legends: [Entry]) -> List<Frame> {
  rest = without_plots(page, found, legends)
  var frames = List<Frame>(), followed = Map<Size, Size>()
  for top in 0..rest.height() {
    for left in 0..rest.width(top) {
      if frames.last() is some(last) and top <= last.bottom { break }
      if not is_axis(rest, top, left) or followed.get(left) is some(row) and top <= row { continue }
      bottom = end_of_axis(rest, top, left)
      followed[left] = bottom
      rows = List.filled_by(bottom + 1 - top, offset => Size(top + offset))
      if not are_falling(rows.filter_map(each => height_beside(rest, each, left))) { continue }
      right = rows.map(each => page.width(each)).max() else panic("an axis has a row")
      frames.push(Frame { top, bottom, left, right, is_boxed: false, is_readable: false })
    }
  }

  frames.filter(frame => not is_above_gap(page, frame, found))
}

// Blots out each plot and its ticks, and the digits of its legend, such as the 2 of "Reef 2: *".
fn without_plots(page: Page, found: [Frame], legends: [Entry]) -> Page {
  var rest = copy page
  for frame in found {
    for row in frame.top..=frame.bottom {
      for column in max(frame.left - tick_reach, 0)..=frame.right { rest.blot_out(row, column) }
    }
  }

  // A label such as "3m" or "6 ft" may have been taken for a name.
  for entry in legends {
    if number.parse(entry.name.text) is not none or entry.name.span.size() <= 2 { continue }
    for column in entry.span().first..=entry.span().last {
      if page.at(entry.row, column).is_digit() { rest.blot_out(entry.row, column) }
    }
  }

  rest
}

fn is_axis(page: Page, row: Int, column: Int) -> Bool {
  match page.at(row, column) {
    '|' | '!' | '+' | '─'..='╿' => true
    ':' => not (page.at(row, column - 1).is_digit() and page.at(row, column + 1).is_digit())
    else => false
  }
}

// Returns the last row of the line that starts at `top`. Marks that are printed on it don't end it.
fn end_of_axis(page: Page, top: Size, left: Size) -> Size {
  var bottom = top, row = top + 1
  while is_axis(page, row, left) or is_mark(page, row, left) {
    if is_axis(page, row, left) { bottom = row }
    row += 1
  }

  bottom
}

// Tells a mark on the axis from a title or a time label that's between two plots.
fn is_mark(page: Page, row: Size, column: Size) -> Bool {
  char = page.at(row, column)
  char != ' '
    and char != blot
    and page.at(row, column - 1) == ' '
    and not has_word(page.text(row, column, column + 3))
    and not (char.is_digit() and starts_rule(page, row - 1, column))
    and (margin(page, row, column).is_blank() or height_beside(page, row, column) is not none)
}

fn height_beside(page: Page, row: Size, column: Size) -> Int? {
  heights.label_in(margin(page, row, column))
}

// Returns what's left of a cell and its tick, as far back as the last upright line.
fn margin(page: Page, row: Size, column: Size) -> Text {
  var start: Int = column
  while column - start < tick_reach and is_line(page.at(row, start - 1)) { start -= 1 }
  while start > 0 and not is_axis(page, row, start - 1) { start -= 1 }
  page.text(row, start, column)
}

// A label may be mistyped or repeated, so it's enough that they fall more often than they rise.
fn are_falling(heights: [Int]) -> Bool {
  var falls = 0, rises = 0
  for index in 1..heights.size {
    if heights[index] < heights[index - 1] { falls += 1 }
    if heights[index] > heights[index - 1] { rises += 1 }
  }

  falls > rises
}

// Whether a piece of axis is the top of the plot under it, which is then refused for the gap.
fn is_above_gap(page: Page, piece: Frame, found: [Frame]) -> Bool {
  under = found.get(found.partition_point(frame => frame.top <= piece.bottom)) else return false
  (under.left - piece.left).abs() <= tick_reach and under.has_label_above_gap(page, piece.top)
}
