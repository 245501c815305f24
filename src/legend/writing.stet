// Tells writing from marks in one row, and finds the symbols that are printed beside it.
import unicode
import ../frame { is_dash, is_upright }
import ../page { Span }

pub data Phrase {
  text: Text,
  span: Span,
  remark: Size? = none,  // The column where a last part in small letters starts, as in "Bondi (m)".
}

// The span still has the remark in it, so that none of that is read as marks.
pub fn Phrase.without_remark(self) -> Phrase {
  Phrase { text: @up_to(@remark else return self).text, span: @span }
}

// Returns the part of a phrase that's before one of its columns, and before any sign that links
// them.
pub fn Phrase.up_to(self, column: Size) -> Phrase {
  var text = Text(@text.first_chars(column - @span.first).trim_end())
  for link in [",", " -", " –", " —", " /"] { text = Text(text.trim_suffix(link)) }
  Phrase { ..self, text, span: Span { ..@span, last: @span.first + text.char_count() - 1 } }
}

pub type Side = before | after

pub type Clarity =
  | clear
  | doubtful  // It's the symbol repeated, and some of that may be marks.
  | touched   // It runs into something else, so its symbol is only a guess.

// A symbol beside a phrase, as a legend would show it.
pub data Sample {
  symbol: Char,
  line: Char?,  // What joins the marks, as * does in ***A***.
  side: Side,
  is_explicit: Bool,  // There's a sign between the two, as in "* = Bondi".
  gap: Size,          // The distance to the phrase.
  span: Span,
  clarity: Clarity = :clear,
}

pub fn at(row: [Char], column: Int) -> Char {
  if 0 <= column < row.size { row[column] } else { ' ' }
}

pub fn is_alphanumeric(char: Char) -> Bool { unicode.is_letter(char) or char.is_digit() }

pub fn is_capital_or_digit(char: Char) -> Bool { char is 'A'..='Z' | '0'..='9' }

// Letters that are all among `symbols` are marks that happen to be side by side, and not writing.
pub fn phrases(row: [Char], symbols: Set<Char>) -> List<Phrase> {
  var found = List<Phrase>(), first = 0
  while first < row.size {
    var end = word_end(row, first)
    if not is_word(row[first..end], symbols) {
      first = max(end, first + 1)
      continue
    }

    first += marks_before_name(row[first..end], symbols)
    while marks_after_name(row[first..end], symbols) == 0
        and continuation(row, end, symbols) is some(further) {
      end = further
    }

    end -= marks_after_name(row[first..end], symbols)
    if at(row, end) == ')' and row[first..end].has('(') { end += 1 }
    text = Text.from_chars(row[first..end])
    found.push(Phrase { text, span: Span { first, last: end - 1 } })
    first = end
  }

  found
}

// Joins the phrases that have just a capital or a digit between them, as "Reef 2 North" has, where
// `belongs` accepts the phrase before it and its column.
pub fn joined(row: [Char], all: [Phrase], belongs: fn(Phrase, Size) -> Bool) -> List<Phrase> {
  var found = List<Phrase>()
  for index, phrase in all {
    column = phrase.span.first - 2
    if index > 0
        and all[index - 1].span.last == column - 2
        and row[column - 1..column + 2] is [' ', lone, ' ']
        and is_capital_or_digit(lone)
        and belongs(all[index - 1], column) {
      edit last = found[found.size - 1]
      last.text.add(" {lone} {phrase.text}")
      last.span.last = phrase.span.last
      last.remark = last.remark else phrase.remark
    } else {
      found.push(phrase)
    }
  }

  found
}

// Counts the marks that touch the start of a name, as A does in "AManly".
fn marks_before_name(word: [Char], symbols: Set<Char>) -> Size {
  for index, char in word {
    if char is 'A'..='Z' and at(word, index + 1) is 'a'..='z' and is_word(word[index..], symbols) {
      return index
    }

    if not symbols.has(char) { break }
  }

  0
}

// Counts the marks that touch the end of a name, as in "ManlyAB". Just one may be part of the name.
fn marks_after_name(name: [Char], symbols: Set<Char>) -> Size {
  last = name.find_last_where(char => not is_capital_or_digit(char) or not symbols.has(char))
    else return 0
  count = name.size - 1 - last
  if count > 1 and last > 0 and name[last] is 'a'..='z' { count } else { 0 }
}

// Returns the letters and digits that aren't part of any word, and so are likely to be symbols.
pub fn lone_letters(row: [Char]) -> List<Char> {
  var found = List<Char>(), first = 0
  while first < row.size {
    end = word_end(row, first)
    if end > first and not is_word(row[first..end], Set()) { found.push(row[first]) }
    first = max(end, first + 1)
  }

  found
}

// Returns the unbroken letters and digits that a cell is among.
pub fn word_around(row: [Char], column: Size) -> List<Char> {
  var first = column, end = column
  while is_alphanumeric(at(row, first - 1)) { first -= 1 }
  while is_alphanumeric(at(row, end)) { end += 1 }
  copy row[first..end]
}

fn word_end(row: [Char], first: Int) -> Int {
  var end = first
  while is_alphanumeric(at(row, end))
      or end > first
        and at(row, end) is '\'' | '’' | '-' | '.' | '_' | '/'
        and is_alphanumeric(at(row, end + 1)) {
    end += 1
  }

  end
}

// One letter, however often it's repeated, is a symbol.
fn is_word(chars: [Char], symbols: Set<Char>) -> Bool {
  letters = chars.filter(char => is_alphanumeric(char))
  letters.any(letter => letter != letters[0]) and letters.any(letter => not symbols.has(letter))
}

// Returns the end of the phrase's next word, if it has one.
fn continuation(row: [Char], end: Int, symbols: Set<Char>) -> Int? {
  joiner_size = match (at(row, end), at(row, end + 1), at(row, end + 2)) {
    (' ', '&', ' ') => 3
    ('.', ' ', _) | (' ', '(', _) => 2
    (' ', _, _) => 1
    else => return none
  }

  first = end + joiner_size
  next = word_end(row, first)
  if next == first { return none }
  if is_word(row[first..next], symbols) { return next }

  // "Beach A" and "Reef 2" are names, unless the A or the 2 starts another entry.
  is_suffix = joiner_size == 1 and next == first + 1 and is_capital_or_digit(row[first])
  starts_entry = at(row, next) is '=' | ':' and word_after(row, next + 1)
    or at(row, next + 1) is '=' | '-' and word_after(row, next + 2)
    or at(row, next) == ' ' and is_word_at(row, next + 1)
  if not is_suffix or starts_entry { return none }

  // It may start a sample, as in "Bondi A -- A". The dash of "Beach A - A" is only a sign.
  sample = row[first..first + repeats_end(row[first..], 1, row[first])]
  if sample.any(char => char != ' ' and is_link(char)) and sample is not [_, ' ', '-', ' ', _] {
    none
  } else {
    next
  }
}

fn word_after(row: [Char], column: Int) -> Bool {
  is_word_at(row, column) or is_word_at(row, column + 1)
}

pub fn is_word_at(row: [Char], column: Int) -> Bool {
  column < row.size and is_word(row[column..word_end(row, column)], Set())
}

// Returns the columns from the end of the phrase before this one, up to the start of the next.
pub fn room(row: [Char], all: [Phrase], index: Size) -> (Size, Size) {
  from = if index > 0 { all[index - 1].span.last + 1 } else { 0 }
  (from, if index + 1 < all.size { all[index + 1].span.first } else { row.size })
}

// Returns the samples on either side of one of a row's phrases. With `is_among_marks`, a sample may
// have a mark touching it.
pub fn samples(row: [Char], all: [Phrase], index: Size, is_among_marks: Bool) -> List<Sample> {
  span = all[index].span
  (from, to) = room(row, all, index)
  var found = List<Sample>()
  if nearest_sample(row[from..span.first].reversed(), is_among_marks) is some(near) {
    // The colon in "Source: BOM" belongs to the word before it.
    place = Span { first: span.first - near.gap - near.size, last: span.first - near.gap - 1 }
    if not (index > 0 and place.first == from and is_punctuation(near.symbol)) {
      found.push(near.placed(:before, place))
    }
  }

  if nearest_sample(row[span.last + 1..to], is_among_marks) is some(near) {
    place = Span { first: span.last + 1 + near.gap, last: span.last + near.gap + near.size }
    if near.gap > 0 or not is_punctuation(near.symbol) { found.push(near.placed(:after, place)) }
  }

  found
}

pub fn is_punctuation(char: Char) -> Bool { char is '.' | ',' | ':' | ';' | '!' | '?' }

data Near {
  symbol: Char,
  line: Char?,
  is_explicit: Bool,
  gap: Size,
  size: Size,
  clarity: Clarity = :clear,
}

fn Near.placed(self, side: Side, span: Span) -> Sample {
  Sample {
    symbol: @symbol,
    line: @line,
    side,
    is_explicit: @is_explicit,
    gap: @gap,
    span,
    clarity: @clarity,
  }
}

// `outward` is what's beside a phrase, starting with the nearest character.
fn nearest_sample(outward: [Char], is_among_marks: Bool) -> Near? {
  start = try outward.find_where(char => char != ' ')
  is_sign = outward[start] is '=' | ':' and at(outward, start + 1) != outward[start]
    or outward[start] is '-' | '–' and at(outward, start + 1) == ' '
  if is_sign
      and outward[start + 1..].find_where(char => char != ' ') is some(offset)
      and sample_at(outward, start + 1 + offset, is_among_marks) is some(near) {
    return Near { ..near, is_explicit: true }
  }

  // A lone dash is a bullet.
  if is_sign and outward[start] is '-' | '–' {
    none
  } else {
    sample_at(outward, start, is_among_marks)
  }
}

fn sample_at(outward: [Char], gap: Size, is_among_marks: Bool) -> Near? {
  rest = outward[gap..]
  size = rest.find_where(char => char is ' ' | ',' | ';' or is_upright(char) and char != '+')
    else rest.size
  token = rest[..size]
  first = try token.first()
  run = token.find_where(char => char != first) else size

  // The symbol may be repeated, as in ***, * * * or * - *, or be on a line, as in --*--.
  symbol = token.first_where(char => not is_dash(char)) else first
  if token.all(char => char == symbol or is_dash(char)) {
    return Near {
      symbol,
      line: none,
      is_explicit: false,
      gap,
      size: repeats_end(rest, size, symbol),
    }
  }

  // It may be wrapped, as in [*], '*' or ***A***.
  is_bracketed = size == 3 and is_bracket(first) and is_bracket(token[2])
  if is_bracketed or run + 1 < size and token[run + 1..].all(char => char == first) {
    line = if is_bracketed or is_dash(first) { none } else { first }
    return Near { symbol: token[run], line, is_explicit: false, gap, size }
  }

  if not is_among_marks { return none }
  is_touched = token[run..].any(char => not is_punctuation(char) and not is_bracket(char))
  Near {
    symbol: first,
    line: none,
    is_explicit: false,
    gap,
    size: run,
    clarity: if is_touched { :touched } else { :clear },
  }
}

// Returns the end of a sample that has a blank after `size` cells, and may go on after that.
fn repeats_end(cells: [Char], size: Size, symbol: Char) -> Size {
  var end = size
  var sure = size
  var last = cells[..size].find_last_where(char => char == symbol) else panic("it's one of them")
  while cells[last + 1..].find_where(char => not is_link(char)) is some(width)
      and cells[last + 1 + width] == symbol {
    link = cells[last + 1..last + 1 + width]
    last += 1 + width
    is_spaced = link is [' '] and size == 1 and at(cells, last + 1) == ' '
    is_dashed = link is [' ', _, .., ' '] and not link[1..width - 1].has(' ')
    if not is_spaced and not is_dashed and not is_broken_line(link) { break }
    end = last + 1
    if is_spaced or is_dashed { sure = end }
  }

  // A broken line that goes on past the last symbol is a grid, with marks on it.
  if is_dash(at(cells, end)) or is_dash(at(cells, end + 1)) { sure } else { end }
}

fn is_link(char: Char) -> Bool { is_dash(char) or char is ' ' | '–' }

// As between the symbols of "* - - *" and "*-- --*".
fn is_broken_line(link: [Char]) -> Bool {
  dashes = link.split_where(char => char == ' ').map(run => run.size)
  dashes is [one, other] | [0, one, other, 0] and one == other and one > 0
}

pub fn is_bracket(char: Char) -> Bool { char is '(' | ')' | '[' | ']' | '\'' | '"' }

// Returns the symbol and the line of some cells that are just one sample.
pub fn as_sample(cells: [Char]) -> (Char, Char?)? {
  near = try sample_at(cells, 0, is_among_marks: false)
  if near.size == cells.size { (near.symbol, near.line) } else { none }
}
