// Finds a second scale on a plot's right wall. A plot doesn't say which beaches such a scale is
// for, so none of them can be read.
import ./frame { Frame, is_dash }
import ./number
import ./page { Page }
import ./scale { Label }

// A number just beyond the wall, and the words that follow it up to a wider gap.
data Figure { cell: Size, value: Int, words: List<Text> }

// `labels` and `unit` are those on the left, which the right wall may just repeat.
pub fn is_shown(page: Page, frame: Frame, labels: [Label], unit: Str) -> Bool {
  if not frame.is_boxed { return false }
  var figures = List<Figure>(), uses = Map<List<Text>, Int>()
  for row in frame.top..=frame.bottom {
    figure = figure_in(page, frame, row) else continue
    uses.increment(figure.words)
    figures.push(figure)
  }

  // A word that follows several numbers is a unit. Otherwise it's a name, as in the legend "1
  // Bondi".
  figures.count(figure => {
    (figure.is_short() or uses.get(figure.words) != 1) and not figure.repeats(labels, unit)
  }) >= 2
}

// A dash before the number may be a tick, so its sign isn't kept.
fn figure_in(page: Page, frame: Frame, row: Size) -> Figure? {
  var start = frame.right + 1
  while start < page.width(row)
      and (page.at(row, start) is ' ' | '−' or is_dash(page.at(row, start))) {
    start += 1
  }

  text = page.text(row, start, page.width(row))
  size = text.bytes.find_where(byte => not byte.is_digit() and byte != '.') else text.size
  rest = text[size..].trim_chars(ascii_set(" =:-)")).cut_text("  ").0
  Figure {
    cell: frame.bottom - row,
    value: (try number.parse(text[..size])).millionths,
    words: rest.words().map(word => word.lower_ascii()),
  }
}

// Whether it has no more after it than a unit such as "ft" or "%". "13th Beach" is a name.
fn Figure.is_short(self) -> Bool {
  word = @words.first() else return true
  word.char_count() <= 2 and word is not "st" | "nd" | "rd" | "th"
}

// A unit may be spelled out on one side, as "metres" is for "m".
fn Figure.repeats(self, labels: [Label], unit: Str) -> Bool {
  has_same_unit = @words.first() is not some(word) or word.starts_with(unit.first_chars(1))
  has_same_unit and labels.any(label => label.first == @cell and i128(label.value).abs() == @value)
}
