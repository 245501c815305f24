// Tells whether a mark or a line has been printed over a beach's name, in a legend inside its plot.
//
// The letters that were covered can't be got back. So if what's left can't be a name, the plot is
// refused.
import unicode
import ./entries { Entry }
import ./frame { Frame }
import ./legend { Legend }
import ./page { Page }
import ./problem { Problem }
import ./writing

// A beach's entry, and the row that it's in without the axes, their ticks and their marks.
data Name { entry: Entry, row: List<Char> }

pub fn check_uncovered(page: Page, frame: Frame, legend: Legend) {
  name = names_in(page, frame, legend).first_where(each => each.is_covered(legend)) else return
  fail Problem {
    row: name.entry.row,
    message: "the legend is unclear: something is printed over the name that reads \"{name.entry.name.text}\"",
  }
}

fn names_in(page: Page, frame: Frame, legend: Legend) -> List<Name> {
  legend.entries
    .filter(
      entry => frame.has(entry.row, entry.name.span.first)
        and not legend.overlaps.has(entry.sample.symbol)
    )
    .map(entry => Name { entry, row: inside(page, frame, entry.row) })
}

fn inside(page: Page, frame: Frame, row: Size) -> List<Char> {
  List.filled_by(page.width(row), column => {
    if column <= frame.left or frame.is_furniture(page, row, column) {
      ' '
    } else {
      page.at(row, column)
    }
  })
}

fn Name.at(self, column: Int) -> Char { @row.get(column) else ' ' }

fn Name.is_covered(self, legend: Legend) -> Bool {
  span = @entry.name.span
  @is_split(span.first, -1, legend)
    or @is_split(span.last, 1, legend)
    or is_ink(@at(span.first - 1)) and @lacks_capital(legend)
    or span.size().any_below(offset => @breaks_word(span.first + offset, legend))
}

// Whether ink joins one end of the name to more letters, as in "Ma**y". It's followed by `step`.
fn Name.is_split(self, end: Size, step: Int, legend: Legend) -> Bool {
  var column = end + step
  while is_ink(@at(column)) { column += step }
  column != end + step and unicode.is_letter(@at(column)) and not legend.has(@at(column))
}

// Whether it starts with a small letter, in a legend whose names start with capitals.
fn Name.lacks_capital(self, legend: Legend) -> Bool {
  is_small(@at(@entry.name.span.first)) and legend.beaches.any(beach => beach.name[0] is 'A'..='Z')
}

// Whether a cell has a symbol that no word would have there, as in "Ma2ly" and "ManBy". A capital
// with more letters after it may start a second word, as in "NorthBondi".
fn Name.breaks_word(self, column: Size, legend: Legend) -> Bool {
  char = @at(column)
  is_inside = column > @entry.name.span.first
    and unicode.is_letter(@at(column - 1))
    and is_small(@at(column + 1))
  is_inside
    and legend.has(char)
    and (char.is_digit() or char is 'A'..='Z' and not is_small(@at(column + 2)))
}

fn is_small(char: Char) -> Bool { char is 'a'..='z' }

// Whether a character could be a mark or a line, and not a part of how a legend is written.
fn is_ink(char: Char) -> Bool {
  not (unicode.is_letter(char)
    or char.is_digit()
    or writing.is_bracket(char)
    or char is ' ' | ',' | ';' | ':' | '=')
}
