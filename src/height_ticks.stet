// Tells the height ticks that point into a plot from the marks around them.
//
// A whole tick is `|-+` or `+-|`, or `++` on both sides. If a mark or a line covers its stem, its
// tip looks like a mark. It's then told by being where the wall's other ticks have theirs.
import ./clues { has_digit }
import ./frame { Frame }
import ./page { Page }

// How many columns the ticks reach in from each wall. That's 0 if they're only on the axis.
pub data Reaches { left: Size = 0, right: Size = 0 }

type Wall = left | right

pub fn reaches(page: Page, frame: Frame) -> Reaches {
  Reaches { left: Wall.left.reach(page, frame), right: Wall.right.reach(page, frame) }
}

// Whether a cell between the walls shows the stem or the tip of a tick.
pub fn covers(page: Page, frame: Frame, row: Size, column: Size) -> Bool {
  Wall.left.covers(page, frame, row, column - frame.left, frame.tick_reaches.left)
    or Wall.right.covers(page, frame, row, frame.right - column, frame.tick_reaches.right)
}

fn Wall.covers(self, page: Page, frame: Frame, row: Size, depth: Int, reach: Size) -> Bool {
  if not (1 <= depth <= 2) { return false }
  @shows_tick(page, frame, row, 2)
    or depth == 1 and @shows_tick(page, frame, row, 1)
    or depth <= reach
      and @at(page, frame, row, depth) == (if depth == reach { '+' } else { '-' })
      and @is_inked(page, frame, row, reach)
      and is_tick_row(page, frame, row, reach)
}

fn Wall.reach(self, page: Page, frame: Frame) -> Size {
  rows = List.filled_by(frame.bottom - frame.top - 1, offset => Size(frame.top + 1 + offset))
  shown = [2, 1].first_where(each => rows.any(row => either_shows_tick(page, frame, row, each)))
  if shown is none and not rows.any(row => has_both_tips(page, frame, row)) { return 0 }
  reach = shown else 2

  // A box may have ticks on just one wall, and a legend may have blanked some.
  tick_rows = rows.filter(row => is_tick_row(page, frame, row, reach))
  inked = tick_rows.count(row => @is_inked(page, frame, row, reach))
  if 2 * inked >= tick_rows.size { reach } else { 0 }
}

// In a small box, there may be no whole tick left to go by.
fn has_both_tips(page: Page, frame: Frame, row: Size) -> Bool {
  frame.is_boxed
    and is_tick_row(page, frame, row, 2)
    and Wall.all.all(
      wall => wall.at(page, frame, row, 2) == '+' and wall.is_inked(page, frame, row, 2)
    )
}

fn is_tick_row(page: Page, frame: Frame, row: Size, reach: Int) -> Bool {
  has_digit(page.text(row, 0, frame.left)) or either_shows_tick(page, frame, row, reach)
}

fn either_shows_tick(page: Page, frame: Frame, row: Size, reach: Int) -> Bool {
  Wall.all.any(wall => wall.shows_tick(page, frame, row, reach))
}

// Whether a row has a tick that can be told by itself.
fn Wall.shows_tick(self, page: Page, frame: Frame, row: Size, reach: Int) -> Bool {
  if reach == 1 {
    return Wall.all.all(wall => [0, 1].all(depth => wall.at(page, frame, row, depth) == '+'))
  }

  is_wall = self is :left or frame.is_boxed or @at(page, frame, row, 0) == '|'
  is_wall and @at(page, frame, row, 1) == '-' and @at(page, frame, row, 2) == '+'
}

fn Wall.is_inked(self, page: Page, frame: Frame, row: Size, reach: Int) -> Bool {
  (reach + 1).all_below(depth => @at(page, frame, row, depth) != ' ')
}

// Returns the cell that's `depth` columns in from the wall.
fn Wall.at(self, page: Page, frame: Frame, row: Size, depth: Int) -> Char {
  page.at(row, if self is :left { frame.left + depth } else { frame.right - depth })
}
