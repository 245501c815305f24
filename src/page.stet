// A text as it would look when printed: a grid with one character in each cell.
import unicode

const tab_width = 8
const escape = '\u{1b}'
const backspace = '\u{8}'

// Stands for different characters that were printed on top of each other.
pub const blot: Char = '\u{fffd}'

pub type Page { rows: List<List<Char>> }

// A stretch of one row. Both ends are included.
pub data Span { first: Size, last: Size }

pub fn Span.has(self, column: Int) -> Bool { @first <= column <= @last }

pub fn Span.size(self) -> Int { @last - @first + 1 }

pub fn Span.middle(self) -> Size { (@first + @last) / 2 }

pub fn Span.overlaps(self, other: Span) -> Bool { @first <= other.last and other.first <= @last }

// Whether this is a part of the other, and not all of it.
pub fn Span.is_within(self, other: Span) -> Bool {
  other.has(@first) and other.has(@last) and self != other
}

pub fn Page.new(text: Str) -> Page {
  Page { rows: text.lines().map(line => print_line(unicode.nfc(line))) }
}

fn print_line(line: Str) -> List<Char> {
  var cells = List<Char>(), column: Size = 0, is_in_escape = false
  for char in line.chars {
    // A terminal's color codes, such as ESC[31m, take no room.
    if is_in_escape or char == escape {
      is_in_escape = not unicode.is_letter(char)
    } else if char == '\t' {
      column += tab_width - column % tab_width
    } else if char == '\r' {
      column = 0
    } else if char == backspace {
      if column > 0 { column -= 1 }
    } else if unicode.char_width(char) > 0 {
      if not char.is_space() {
        cells.grow_to(column + 1, ' ')
        cells[column] = if cells[column] == ' ' or cells[column] == char { char } else { blot }
      }

      column += unicode.char_width(char)
    }
  }

  cells
}

pub fn Page.height(self) -> Size { @rows.size }

// The column after the last one that has something printed in it.
pub fn Page.width(self, row: Int) -> Size {
  if 0 <= row < @rows.size { @rows[row].size } else { 0 }
}

// The paper is blank beyond the text.
pub fn Page.at(self, row: Int, column: Int) -> Char {
  if 0 <= row < @rows.size and 0 <= column < @rows[row].size { @rows[row][column] } else { ' ' }
}

pub fn Page.blot_out(edit self, row: Size, column: Size) {
  if column < @width(row) { @rows[row][column] = blot }
}

pub fn Page.text(self, row: Int, from: Int, to: Int) -> Text {
  var text = ""
  for column in from..to { text.push_char(@at(row, column)) }
  text
}

pub fn Page.line(self, row: Int) -> Text { @text(row, 0, @width(row)) }

pub fn Page.has_writing(self, row: Int) -> Bool {
  @line(row).bytes.any(byte => byte.is_letter() or byte.is_digit())
}

// A wide character is kept in its first cell, but fills the next one too.
fn Page.is_blank(self, row: Int, column: Int) -> Bool {
  @at(row, column) == ' ' and unicode.char_width(@at(row, column - 1)) < 2
}

// Returns each unbroken run of printed characters in a row.
pub fn Page.runs(self, row: Int) -> List<Span> {
  var runs = List<Span>()
  for column in 0..=@width(row) {
    if @is_blank(row, column) { continue }
    if @is_blank(row, column - 1) { runs.push(Span { first: column, last: column }) }
    runs[runs.size - 1].last = column
  }

  runs
}

// Returns the run that a cell is in, unless it's blank.
pub fn Page.run_at(self, row: Int, column: Size) -> Span? {
  if @is_blank(row, column) { return none }
  var run = Span { first: column, last: column }
  while not @is_blank(row, run.first - 1) { run.first -= 1 }
  while not @is_blank(row, run.last + 1) { run.last += 1 }
  run
}

expect Page("a\tb").line(0) == "a       b"
expect Page("\u{feff}\u{c}a\u{a0}b  \r\nc").line(0) == "a b"
expect Page("\u{1b}[1;31m*\u{1b}[0m o").line(0) == "* o"
expect Page("🌊e\u{301}x").line(0) == "🌊 éx"
expect Page("*\u{8}o*\u{8}*\r  x").line(0) == "{blot}*x"
expect Page(" ab  c").runs(0) == [Span { first: 1, last: 2 }, Span { first: 5, last: 5 }]
expect Page(" ab  c").run_at(0, each(1, 2)) == Span { first: 1, last: 2 }
expect Page(" ab  c").run_at(0, 3) is none
