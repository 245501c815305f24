// Tells writing from marks in one row, and finds the symbols that are printed beside it.
import unicode
import ./frame { is_dash, is_upright }
import ./page { Span }

pub data Phrase { text: Text, span: Span }

pub type Side = before | after

// A symbol beside a phrase, as a legend would show it.
pub data Sample {
  symbol: Char,
  line: Char?,  // What joins the marks, as * does in ***A***.
  side: Side,
  is_explicit: Bool,  // There's a sign between the two, as in "* = Bondi".
  gap: Size,          // The distance to the phrase.
  span: Span,
}

fn at(row: [Char], column: Int) -> Char {
  if 0 <= column < row.size { row[column] } else { ' ' }
}

fn is_alphanumeric(char: Char) -> Bool { unicode.is_letter(char) or char.is_digit() }

// Letters that are all among `symbols` are marks that happen to be side by side, and not writing.
pub fn phrases(row: [Char], symbols: Set<Char>) -> List<Phrase> {
  var found = List<Phrase>(), first = 0
  while first < row.size {
    var end = word_end(row, first)
    if not is_word(row[first..end], symbols) {
      first = max(end, first + 1)
      continue
    }

    while continuation(row, end, symbols) is some(further) { end = further }
    if at(row, end) == ')' and row[first..end].has('(') { end += 1 }
    var text = ""
    for char in row[first..end] { text.push_char(char) }
    found.push(Phrase { text, span: Span { first, last: end - 1 } })
    first = end
  }

  found
}

fn word_end(row: [Char], first: Int) -> Int {
  var end = first
  while is_alphanumeric(at(row, end))
      or end > first
        and at(row, end) is '\'' | '’' | '-' | '.' | '_' | '/'
        and is_alphanumeric(at(row, end + 1)) {
    end += 1
  }

  end
}

// One letter, however often it's repeated, is a symbol.
fn is_word(chars: [Char], symbols: Set<Char>) -> Bool {
  letters = chars.filter(char => is_alphanumeric(char))
  letters.any(letter => letter != letters[0]) and letters.any(letter => not symbols.has(letter))
}

// Returns the end of the phrase's next word, if it has one.
fn continuation(row: [Char], end: Int, symbols: Set<Char>) -> Int? {
  joiner_size = match (at(row, end), at(row, end + 1), at(row, end + 2)) {
    (' ', '&', ' ') => 3
    ('.', ' ', _) | (' ', '(', _) => 2
    (' ', _, _) => 1
    else => return none
  }

  first = end + joiner_size
  next = word_end(row, first)
  if next == first { return none }
  if is_word(row[first..next], symbols) { return next }

  // "Beach A" and "Reef 2" are names, unless the A or the 2 starts another entry.
  is_suffix = joiner_size == 1 and next == first + 1 and row[first] is 'A'..='Z' | '0'..='9'
  starts_entry = at(row, next) is '=' | ':' and word_after(row, next + 1)
    or at(row, next + 1) is '=' | '-' and word_after(row, next + 2)
    or at(row, next) == ' ' and is_word_at(row, next + 1)
  if is_suffix and not starts_entry { next } else { none }
}

fn word_after(row: [Char], column: Int) -> Bool {
  is_word_at(row, column) or is_word_at(row, column + 1)
}

fn is_word_at(row: [Char], column: Int) -> Bool {
  column < row.size and is_word(row[column..word_end(row, column)], Set())
}

// Returns the samples on either side of one of a row's phrases. With `is_among_marks`, a sample may
// have a mark touching it.
pub fn samples(row: [Char], all: [Phrase], index: Size, is_among_marks: Bool) -> List<Sample> {
  span = all[index].span
  from = if index > 0 { all[index - 1].span.last + 1 } else { 0 }
  to = if index + 1 < all.size { all[index + 1].span.first } else { row.size }
  var found = List<Sample>()
  if nearest_sample(row[from..span.first].reversed(), is_among_marks) is some(near) {
    // The colon in "Source: BOM" belongs to the word before it.
    place = Span { first: span.first - near.gap - near.size, last: span.first - near.gap - 1 }
    if not (index > 0 and place.first == from and is_punctuation(near.symbol)) {
      found.push(near.placed(:before, place))
    }
  }

  if nearest_sample(row[span.last + 1..to], is_among_marks) is some(near) {
    place = Span { first: span.last + 1 + near.gap, last: span.last + near.gap + near.size }
    if near.gap > 0 or not is_punctuation(near.symbol) { found.push(near.placed(:after, place)) }
  }

  found
}

pub fn is_punctuation(char: Char) -> Bool { char is '.' | ',' | ':' | ';' | '!' | '?' }

data Near { symbol: Char, line: Char?, is_explicit: Bool, gap: Size, size: Size }

fn Near.placed(self, side: Side, span: Span) -> Sample {
  Sample { symbol: @symbol, line: @line, side, is_explicit: @is_explicit, gap: @gap, span }
}

// `outward` is what's beside a phrase, starting with the nearest character.
fn nearest_sample(outward: [Char], is_among_marks: Bool) -> Near? {
  start = try outward.find_where(char => char != ' ')
  is_sign = outward[start] is '=' | ':' and at(outward, start + 1) != outward[start]
    or outward[start] is '-' | '–' and at(outward, start + 1) == ' '
  if is_sign
      and outward[start + 1..].find_where(char => char != ' ') is some(offset)
      and sample_at(outward, start + 1 + offset, is_among_marks) is some(near) {
    return Near { ..near, is_explicit: true }
  }

  // A lone dash is a bullet.
  if is_sign and outward[start] is '-' | '–' {
    none
  } else {
    sample_at(outward, start, is_among_marks)
  }
}

fn sample_at(outward: [Char], gap: Size, is_among_marks: Bool) -> Near? {
  rest = outward[gap..]
  size = rest.find_where(char => char is ' ' | ',' | ';' or is_upright(char) and char != '+')
    else rest.size
  token = rest[..size]
  first = try token.first()
  run = token.find_where(char => char != first) else size

  // The symbol may be repeated, as in ***, * * * or *--*--*, or be on a line, as in --*--.
  symbol = token.first_where(char => not is_dash(char)) else first
  if token.all(char => char == symbol or is_dash(char)) {
    var end = size
    while size == 1
        and at(rest, end) == ' '
        and at(rest, end + 1) == symbol
        and at(rest, end + 2) == ' ' {
      end += 2
    }

    return Near { symbol, line: none, is_explicit: false, gap, size: end }
  }

  // It may be wrapped, as in [*], '*' or ***A***.
  is_bracket =
    size == 3 and [first, token[2]].all(char => char is '(' | ')' | '[' | ']' | '\'' | '"')
  if is_bracket or run + 1 < size and token[run + 1..].all(char => char == first) {
    line = if is_bracket or is_dash(first) { none } else { first }
    return Near { symbol: token[run], line, is_explicit: false, gap, size }
  }

  if is_among_marks {
    Near { symbol: first, line: none, is_explicit: false, gap, size: run }
  } else {
    none
  }
}
