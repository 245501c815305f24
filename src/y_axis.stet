// Finds how far up a plot's y axis goes. A mark may cover any cell of it, so it has to be told from
// a title above it, and from the time labels of a plot that's stacked on top with no blank line.
import unicode
import ./clues { has_digit, has_long_number, has_word, has_year }
import ./frame { is_dash, is_upright, starts_rule }
import ./heights
import ./legend/writing
import ./page { Page }
import ./stamp

// A title or a legend that starts over the y axis has a word within this many columns.
const caption_reach = 8

// The x axis that a y axis stands on, in its column `left`.
pub data Base { row: Size, left: Size, right: Size }

// Follows the column up for as long as it's unbroken, but not into another plot.
pub fn Base.climb(self, page: Page) -> Size {
  var top = @row
  while page.at(top - 1, @left) != ' ' {
    if @line_over_labels(page, top - 1) is some(line) and not @is_box_top(page, line) { break }
    top -= 1
  }

  top
}

// If a row could be the time labels under a line, returns the line's row. A row of ticks, or the
// first of two rows of labels, may come between.
fn Base.line_over_labels(self, page: Page, row: Size) -> Size? {
  if is_upright(page.at(row, @left)) or is_upright(page.at(row, @right)) { return none }
  if not @has_text(page, row) { return none }
  line = try [row - 1, row - 2].first_where(above => starts_rule(page, above, @left))
  if line == row - 2 and @has_text(page, row - 1) and not is_second_of_labels(page, row) {
    return none
  }

  if @has_mark(page, row) { none } else { Size(line) }
}

fn Base.has_text(self, page: Page, row: Int) -> Bool {
  has_digit(page.text(row, @left, @right + 1)) or has_word(page.text(row, @left - 2, @right + 1))
}

// Whether a row just has something under each of the labels above it, as a date may be under a day.
// A word that's no time shows that it doesn't.
fn is_second_of_labels(page: Page, row: Size) -> Bool {
  (upper, lower) = (page.runs(row - 1), page.runs(row))
  upper.size == lower.size and upper.size.all_below(index => {
    text = page.text(row, lower[index].first, lower[index].last + 1)
    upper[index].overlaps(lower[index]) and (not has_word(text) or stamp.parse(text) is not none)
  })
}

// Whether what's on the y axis in a row is a mark, and not part of a time label.
fn Base.has_mark(self, page: Page, row: Size) -> Bool {
  run = page.run_at(row, @left) else return false
  text = page.text(row, run.first, run.last + 1)
  letters = Set.of(text.char_list().filter(char => unicode.is_letter(char)))
  if letters.size > 1 or text.has(':') { return false }
  if not has_digit(text) { return true }

  // A digit could be either. It's a mark if nothing else in the row reads like a time, and the axis
  // and its scale carry on past it in the same box.
  inside = page.text(row, @left, @right + 1)
  reads_like_times = inside.starts_with("0")
    or has_long_number(inside)
    or inside.bytes.any(byte => byte.is_letter() or byte == '/')
  if reads_like_times or not is_upright(page.at(row + 1, @left)) { return false }
  starts_box = row + 1 < @row
    and is_upright(page.at(row + 1, @right))
    and (page.at(row, @right) == ' ' or starts_rule(page, row + 1, @left))
  below = @labels_from(page, row + 1, 1)
  if starts_box or below.is_empty() { return false }
  above = @labels_from(page, row - 1, -1)
  not above.is_empty() and is_even(above + below)
}

// A box's top is as wide as its x axis, but has no y axis standing on it.
fn Base.is_box_top(self, page: Page, line: Size) -> Bool {
  if is_dash(page.at(line, @left)) or page.run_at(line, @left)?.last != @right { return false }
  upper = Base { ..self, row: line }
  var row = line - 1, uprights = 0
  while uprights < 2 and page.at(row, @left) != ' ' and upper.line_over_labels(page, row) is none {
    if is_upright(page.at(row, @left)) { uprights += 1 }
    row -= 1
  }

  uprights < 2
}

// Returns the top of the y axis, once the titles above it are left out. A letter that's alone over
// one of those is a title too. There has to be an upright line from `highest` on.
pub fn Base.top(self, page: Page, highest: Size) -> Size {
  var top = highest
  while not @can_be_top(page, top)
      or page.line(top).trim().char_count() == 1
        and not is_upright(page.at(top, @left))
        and not @can_be_top(page, top + 1) {
    top += 1
  }

  top
}

// Tells the top of the y axis, which a mark may cover, from a title that's just above it.
fn Base.can_be_top(self, page: Page, row: Size) -> Bool {
  left = @left
  if is_upright(page.at(row, left)) { return true }
  is_before_name = page.at(row, left + 1) is 'A'..='Z' and page.at(row, left + 2) is 'a'..='z'
  starts_word = has_word(page.text(row, left, left + 3)) and not is_before_name
  if not starts_word and @has_next_label(page, row) { return true }
  if page.at(row, left - 1) != ' ' { return false }
  if is_upright(page.at(row, @right)) { return true }
  if not starts_word and page.at(row + 1, left) != '^' and @has_legend(page, row) { return true }
  if has_digit(page.text(row, left + 1, left + 3)) and has_long_number(page.line(row)) {
    return false
  }

  if has_digit(page.text(row, 0, left)) { return not has_word(page.text(row, 0, left + 4)) }
  page.at(row + 1, left) != '^' and not has_word(page.line(row))
}

// Whether a row's writing is a legend inside the plot, which has no use for what's on the axis.
// Its first name has a sample, and lines up with one in the plot's next row or is well clear of the
// axis.
fn Base.has_legend(self, page: Page, row: Size) -> Bool {
  if has_word(page.text(row, 0, @left)) { return false }
  chars = @inside(page, row)
  names = writing.phrases(chars, Set())
  name = names.first() else return false
  has_sample =
    not writing.samples(chars, names, 0, false).is_empty() or name.text.cut_last(' ').1?.size == 1
  is_lined_up = writing.phrases(@inside(page, row + 1), Set())
    .any(under => under.span.first == name.span.first or under.span.last == name.span.last)
  has_sample
    and (is_lined_up and is_upright(page.at(row + 1, @left)) or name.span.first >= caption_reach)
}

fn Base.inside(self, page: Page, row: Size) -> List<Char> {
  page.text(row, @left + 1, page.width(row)).char_list()
}

data Height { row: Int, value: Int }

// Whether a row has the height label that those under it lead up to.
fn Base.has_next_label(self, page: Page, row: Size) -> Bool {
  value = heights.label_at(page, row, @left) else return false
  if has_word(page.text(row, @left - 2, @left + 2)) or has_year(page.line(row)) { return false }
  is_even([Height { row, value }] + @labels_from(page, row + 1, 1))
}

// Whether a piece of the y axis with a higher label is somewhere over `top`, before any caption.
pub fn Base.has_label_above(self, page: Page, top: Size, from: Size) -> Bool {
  highest = @labels_from(page, top, 1).first() else return false
  for row in reverse from..top {
    if not is_upright(page.at(row, @left)) {
      if has_word(page.text(row, 0, @left + caption_reach)) { break }
    } else if heights.label_at(page, row, @left) is some(value) {
      return value > highest.value
    }
  }

  false
}

// Returns the first two height labels along the y axis, going up or down the page by `step`.
fn Base.labels_from(self, page: Page, start: Int, step: Int) -> List<Height> {
  var found = List<Height>(), row = start
  while found.size < 2 and row <= @row and page.at(row, @left) != ' ' {
    if heights.label_at(page, row, @left) is some(value) { found.push(Height { row, value }) }
    row += step
  }

  found
}

// Whether there are enough labels to show that they're exactly on one rising scale.
fn is_even(labels: [Height]) -> Bool {
  [first, second, _, ..] = labels else return false
  (rise, rows) = (i128(first.value) - second.value, second.row - first.row)
  rise * rows > 0 and labels.all(label => {
    (i128(first.value) - label.value) * rows == rise * (label.row - first.row)
  })
}
