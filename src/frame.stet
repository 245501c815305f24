// Finds the axes of each plot on a page.
import unicode
import ./clues { has_digit, has_word }
import ./height_ticks { Reaches }
import ./heights
import ./page { Page, Span }
import ./time_labels
import ./y_axis { Base }

// A blank inside a legend's entry is at most this far from a word of its name.
const legend_reach = 8

// The y axis is in column `left`, and the x axis in row `bottom`. A mark may be printed on either.
pub data Frame {
  top: Size,
  bottom: Size,
  left: Size,
  right: Size,
  is_boxed: Bool,
  // There are ticks just inside the box's top and bottom, as in gnuplot.
  has_inner_ticks: Bool = false,
  tick_reaches: Reaches = Reaches {},
  arrowhead: Size? = none,  // The column of the > that ends the x axis.
  // Otherwise, only a y axis and its heights were found, and `bottom` is that axis's last row.
  is_readable: Bool = true,
} where top < bottom and left < right

pub fn Frame.has(self, row: Int, column: Int) -> Bool {
  @top <= row <= @bottom and @left <= column <= @right
}

pub fn is_dash(char: Char) -> Bool { char is '-' | '_' | '─' | '━' | '═' | '┄' | '┈' | '╌' }

// Whether a character can be part of an upright line. That includes corners and ticks.
pub fn is_upright(char: Char) -> Bool { char is '|' | '+' | '─'..='╿' and not is_dash(char) }

pub fn is_line(char: Char) -> Bool { is_dash(char) or is_upright(char) }

// One of a column's two inner ticks may be covered.
pub fn Frame.has_inner_ticks_at(self, page: Page, column: Size) -> Bool {
  @has_inner_ticks and @left < column < @right and @inner_ticks_shown(page, column) > 0
}

// Counts the + just inside the top and the bottom of a column, unless either cell is blank. The tip
// of a height tick isn't one.
fn Frame.inner_ticks_shown(self, page: Page, column: Size) -> Int {
  rows = [@top + 1, @bottom - 1]
  if rows.any(row => page.at(row, column) == ' ') { return 0 }
  rows.count(
    row => page.at(row, column) == '+' and not height_ticks.covers(page, self, row, column)
  )
}

// It takes one whole pair to show that a box has them. If the x axis has no ticks of its own, two
// half-covered pairs over time labels will do.
fn Frame.shows_inner_ticks(self, page: Page) -> Bool {
  if not @is_boxed or @bottom - @top <= 2 or not @has_top_line(page) { return false }
  columns = List.filled_by(@right - @left - 1, offset => Size(@left + 1 + offset))
  if columns.any(column => @inner_ticks_shown(page, column) == 2) { return true }
  row = @label_row(page)
  not columns.any(column => is_upright(page.at(@bottom, column)))
    and columns.count(
      column => @inner_ticks_shown(page, column) == 1 and page.at(row, column) != ' '
    ) >= 2
}

// A blank in the legend may have wiped out one of the two. The other is then the only + over a
// time label, and is opposite some writing.
fn Frame.is_lone_inner_tick(self, page: Page, row: Size, column: Size) -> Bool {
  opposite = @top + @bottom - row
  label = page.run_at(@label_row(page), column) else return false
  @has_inner_ticks
    and @left < label.first
    and label.last < @right
    and page.text(row, label.first, label.last + 1).count("+") == 1
    and page.at(opposite, column) == ' '
    and has_word(page.text(opposite, column - legend_reach, column + legend_reach))
}

fn Frame.is_time_tick(self, page: Page, row: Size, column: Size) -> Bool {
  page.at(row, column) == '+'
    and (row == @top + 1 or row == @bottom - 1)
    and (@has_inner_ticks_at(page, column) or @is_lone_inner_tick(page, row, column))
}

// A line of marks may cover one end of it.
fn Frame.has_top_line(self, page: Page) -> Bool {
  starts_rule(page, @top, @left) or @is_boxed and starts_rule(page, @top, @right - 5)
}

// Whether a cell has the x axis's arrowhead, or is after it in its row.
pub fn Frame.is_past_axis(self, row: Size, column: Size) -> Bool {
  row == @bottom and @arrowhead is some(tip) and tip <= column
}

// Returns the first > after the x axis's last dash. A tick or a mark may come between the two, and
// the hyphen in a caption such as "x-axis" is no dash.
fn Frame.find_arrowhead(self, page: Page) -> Size? {
  var found: Size? = none
  for column in reverse @left + 1..=@right {
    char = page.at(@bottom, column)
    is_hyphen = [column - 1, column + 1].all(each => unicode.is_letter(page.at(@bottom, each)))
    if is_dash(char) and not is_hyphen { break }
    if char == '>' { found = column }
  }

  found
}

// Whether a cell is part of an axis, a tick or a box, and so isn't a mark even if + is a symbol.
pub fn Frame.is_furniture(self, page: Page, row: Size, column: Size) -> Bool {
  char = page.at(row, column)
  if char == '^' { return row == @top and column == @left }
  if @is_past_axis(row, column) and column <= @right { return char != ' ' }
  is_border = row == @bottom
    or column == @left
    or row == @top and @has_top_line(page)
    or column == @right and @is_boxed
  if is_border { return is_line(char) }
  if char != '+' and char != '-' { return false }

  is_height_tick = height_ticks.covers(page, self, row, column)
  is_corner = (page.at(row, column - 1) == '-' or page.at(row, column + 1) == '-')
    and (page.at(row - 1, column) == '|' or page.at(row + 1, column) == '|')
  is_height_tick or @is_time_tick(page, row, column) or char == '+' and is_corner
}

// Returns a row as a place for marks and writing. In the plot's own rows, the margin is blanked,
// and the furniture is all drawn as |.
pub fn Frame.cleared_row(self, page: Page, row: Size) -> List<Char> {
  claim result.size == page.width(row)
  claim every column, char in result {
    if @has(row, column) {
      char == if @is_furniture(page, row, column) { '|' } else { page.at(row, column) }
    }
  }

  List.filled_by(page.width(row), column => {
    char = page.at(row, column)
    if char == ' ' or row < @top or row > @bottom { return char }
    if column < @left { return ' ' }
    if @is_furniture(page, row, column) { '|' } else { char }
  })
}

// Returns a row as a place for writing alone. What's on the y axis is never part of any, and a time
// tick may show through a blank in it.
pub fn Frame.writing_row(self, page: Page, row: Size) -> List<Char> {
  var chars = @cleared_row(page, row)
  if @has(row, @left) and @left < chars.size { chars[@left] = '|' }
  for column, edit char in chars {
    if char == '|' and @is_time_tick(page, row, column) { char = ' ' }
  }

  chars
}

// Whether the y axis goes on above a blank cell, so that the frame is only part of the plot. The
// rows before `from` are another plot's.
pub fn Frame.is_broken(self, page: Page, from: Size) -> Bool {
  if @top - 2 < from or page.at(@top - 1, @left) != ' ' { return false }
  if @has_label_above_gap(page, from) { return true }

  // With no label to go by, it takes a plain line just over the gap.
  above = page.at(@top - 2, @left)
  is_mark = not is_line(above) and above != ' ' and not has_word(page.line(@top - 2))
  axis = if is_mark { page.at(@top - 3, @left) } else { above }
  not (@is_boxed and @has_top_line(page)) and axis is '|' | '│' | '┤'
}

pub fn Frame.has_label_above_gap(self, page: Page, from: Size) -> Bool {
  page.at(@top - 1, @left) == ' '
    and Base { row: @bottom, left: @left, right: @right }.has_label_above(page, @top, from)
}

// Returns the row of the time labels. A row of ticks, or a blank one, may come before it. A plot
// that can't be read may have none, so what's under it is left to its neighbor.
pub fn Frame.label_row(self, page: Page) -> Size {
  if not @is_readable { return @bottom }
  below = page.line(@bottom + 1).char_list()
  if below.all(char => char is ' ' | '\'' | '^' or is_upright(char)) {
    @bottom + 2
  } else {
    @bottom + 1
  }
}

// Returns the frames from the top of the page down.
pub fn find_all(page: Page) -> List<Frame> {
  // This goes up the page, so that it meets each x axis before the grid lines above it.
  var frames = List<Frame>(), climbed = Map<Int, Int>(), row = page.height() - 1
  while row >= 0 {
    if frame_on(page, row, edit climbed) is some(frame) {
      frames.push(frame)
      row = frame.top
    }

    row -= 1
  }

  frames.reversed()
}

// Returns the frame whose x axis is in this row. `climbed` has the row that each column has been
// searched up to, so that a long table isn't climbed again from each of its lines.
fn frame_on(page: Page, bottom: Size, edit climbed: Map<Int, Int>) -> Frame? {
  for run in page.runs(bottom) {
    dashes = List
      .filled_by(run.last - run.first + 1, offset => run.first + offset)
      .filter(column => is_dash(page.at(bottom, column)))
    if dashes.size < 3 { continue }

    // The x axis may start just after the y axis, or stick out a little before it.
    for left in max(run.first - 1, 0)..min(dashes[0] + 3, run.last) {
      if climbed.get(left) is some(row) and row <= bottom { continue }
      base = Base { row: bottom, left, right: run.last }
      top = base.climb(page)
      climbed[left] = top
      if as_plot(page, top, base) is some(frame) { return frame }
    }
  }

  base = try covered_base(page, bottom)
  if climbed.get(base.left) is some(row) and row <= bottom { return none }
  top = base.climb(page)
  climbed[base.left] = top
  as_plot(page, top, base)
}

// Marks may leave too few dashes to know an x axis by. It's then known by the time labels under it.
fn covered_base(page: Page, row: Size) -> Base? {
  base = try page.runs(row).filter_map(run => base_under_axis(page, row, run)).first()
  outline = Frame { top: row - 1, bottom: row, left: base.left, right: base.right, is_boxed: false }
  if time_labels.are_under(page, outline) { base } else { none }
}

// A run may start with a height label. Where a mark covers its corner, it has to come after one.
fn base_under_axis(page: Page, row: Size, run: Span) -> Base? {
  for left in run.first..run.last - 2 {
    is_under_axis = is_upright(page.at(row - 1, left)) or is_upright(page.at(row - 2, left))
    if not is_under_axis or starts_rule(page, row - 1, left) { continue }
    is_corner = is_upright(page.at(row, left))
      or left == run.first
        and not has_digit(page.text(row, left, run.last + 1))
        and heights.label_at(page, row, left) is not none
    return if is_corner { Base { row, left, right: run.last } } else { none }
  }

  none
}

pub fn starts_rule(page: Page, row: Int, column: Int) -> Bool {
  page.text(row, column, column + 6).char_list().count(char => is_dash(char)) >= 3
}

fn as_plot(page: Page, highest: Size, base: Base) -> Frame? {
  (bottom, left) = (base.row, base.left)
  var uprights = 0
  for row in highest..bottom {
    if is_upright(page.at(row, left)) { uprights += 1 }
  }

  if uprights < 2 { return none }

  top = base.top(page, highest)
  rows = List.filled_by(bottom - top, offset => top + offset)

  right = if labeled_corner(page, base) is some(corner) and is_wall(page, rows, corner) {
    corner
  } else {
    base.right
  }

  // A box with nothing to its left, or that's beside a plot, is a table or a legend.
  is_boxed = is_wall(page, rows, right)
  margins = (rows + [bottom]).map(row => page.text(row, 0, left))
  is_labeled = margins.any(margin => not margin.is_blank())
  is_beside_a_plot = margins.any(margin => margin.has('|') or margin.contains("│"))
  if is_boxed and (is_beside_a_plot or not is_labeled) { return none }
  var frame = Frame { top, bottom, left, right, is_boxed }
  frame.tick_reaches = height_ticks.reaches(page, frame)
  frame.has_inner_ticks = frame.shows_inner_ticks(page)
  frame.arrowhead = frame.find_arrowhead(page)
  frame
}

fn is_wall(page: Page, rows: [Int], column: Size) -> Bool {
  2 * rows.count(row => is_upright(page.at(row, column))) > rows.size
}

// The x axis may seem to run on into a label of the right wall, as in "--+10" and "--+- 10".
fn labeled_corner(page: Page, base: Base) -> Size? {
  var corner = base.right
  while corner > base.left and not is_upright(page.at(base.row, corner)) { corner -= 1 }
  start = if is_dash(page.at(base.row, corner + 1)) { corner + 2 } else { corner + 1 }
  label = page.text(base.row, start, page.width(base.row)).trim()
  runs_on = page.text(base.row, start, base.right + 1).char_list().any(char => is_dash(char))
  if corner > base.left and has_digit(label.first_chars(1)) and not runs_on { corner } else { none }
}
