// Joins the parts of a name such as "Narrabeen - North", "Bondi (N)" or "Reef #2" into one phrase.
import ../frame
import ../page { Span }
import ./area { Row }
import ./entries { Entry, is_heading }
import ./writing { Phrase, at, is_alphanumeric }

// Which parts of names are joined while a legend is looked for.
pub type Joining =
  | no_parts
  | up_to_samples(kept: List<Entry>)  // Every part, but for the samples of these entries.

pub fn Joining.applied_to(self, row: Row, take pieces: List<Phrase>) -> List<Phrase> {
  match self {
    :no_parts => pieces
    :up_to_samples(kept) => joined(row.chars, pieces, limits_of(row, kept))
  }
}

// Where a row's names have to end.
pub data Limits {
  stops: List<Span> = [],   // A name doesn't grow into one of these, or out of one that it ends in.
  inks: Set<Char> = Set(),  // What marks are drawn with. A part that's only these is a mark.
}

fn limits_of(row: Row, kept: [Entry]) -> Limits {
  stops = kept.filter(entry => entry.row == row.number).map(entry => entry.sample.span)
  if not row.is_in_plot { return Limits { stops } }
  inks = kept.map(entry => entry.sample.symbol) + kept.filter_map(entry => entry.sample.line)
  Limits { stops, inks: Set.of(inks) }
}

// A part's own text starts at `first`. The cells before `words` might be a sample instead.
data Part { first: Size, words: Size, end: Size }

// Whether a character comes between a name's parts more often than it's a symbol.
pub fn is_sign(char: Char) -> Bool { writing.is_bracket(char) or char is '–' | '—' | '/' }

pub fn has_any(row: [Char], pieces: [Phrase]) -> Bool {
  pieces.any(piece => part_at(row, pieces, piece.span.last + 1, Set()) is not none)
}

pub fn joined(row: [Char], pieces: [Phrase], limits: Limits) -> List<Phrase> {
  var names = List<Phrase>()
  for piece in pieces {
    if names.last() is some(name) and piece.span.first <= name.span.last { continue }
    var end = piece.span.last + 1, remark: Size? = none
    while part_at(row, pieces, end, limits.inks) is some(next) and not is_caption(piece) {
      // The name's last letter may be its symbol, as in "Bondi A, Manly B".
      if limits.stops.any(stop => stop.last >= end - 1 and stop.first < next.words) { break }

      remark = if row[next.first] is 'a'..='z' { remark else end } else { none }
      end = next.end
      if at(row, end) == ')' and row[piece.span.first..end].has('(') { end += 1 }
    }

    names.push(Phrase {
      text: Text.from_chars(row[piece.span.first..end]),
      span: Span { ..piece.span, last: end - 1 },
      remark,
    })
  }

  names
}

// As in "Key" and "Legend for June", but not "Key Largo".
fn is_caption(phrase: Phrase) -> Bool {
  (first, rest) = phrase.text.cut(' ')
  is_heading(Phrase { ..phrase, text: first }) and (rest is not some(more) or more[0] is 'a'..='z')
}

// Returns the part that follows a name which ends before column `start`.
fn part_at(row: [Char], pieces: [Phrase], start: Size, inks: Set<Char>) -> Part? {
  opening = if at(row, start) == ' ' { start + 1 } else { start }
  if at(row, opening) is '(' | '[' { return in_brackets(row, opening + 1) }

  first = start + try row[start..].find_where(char => is_alphanumeric(char))
  link = Text.from_chars(row[start..first])
  if link is not " " | "," | ", " | ". " | " - " | " – " | " — " | "–" | "—" | " / " | " #" {
    return none
  }

  if link == " #" and not row[first].is_digit() { return none }
  next = pieces.get(pieces.partition_point(piece => piece.span.first < first))
  if next is some(piece) and piece.span.first == first {
    return if is_caption(piece) {
      none
    } else {
      Part { first, words: first, end: piece.span.last + 1 }
    }
  }

  lone = writing.word_around(row, first)
  end = first + lone.size
  is_mark = lone.all(char => inks.has(char)) and (link != " #" or inks.has('#'))
  if is_mark or not is_lone_part(link, lone, row[end..]) { return none }
  Part { first, words: end, end }
}

// Whether letters or digits that aren't a word belong to the name that `link` joins them to.
fn is_lone_part(link: Str, lone: [Char], after: [Char]) -> Bool {
  if not lone.all(char => writing.is_capital_or_digit(char)) { return false }
  if link == " #" { return true }

  // It may start another entry, as in "1 Bondi, 2 Manly" and "* = Bondi, X = ?".
  if writing.is_word_at(after, 1) or link.has(',') and after.first_items(2).has('=') {
    return false
  }

  // As in "Reef 11" and "Reef II", or in "Reef 2 - North".
  if link == " " and lone.size > 1 { return lone.all(char => char is '0'..='9' | 'I') }
  link != " " or after is [' ', '-' | '–', ' ', ..]
}

// Returns the words from `first` up to a closing bracket. "(c) Surfline" and "(2) Manly" are no
// parts.
fn in_brackets(row: [Char], first: Size) -> Part? {
  size = try row[first..].find_where(
    char => not (is_alphanumeric(char)
      or char is ' ' | '.' | ',' | '\'' | '’' | '-' | '/' | '&' | '#')
  )

  (inside, end) = (Text.from_chars(row[first..first + size]), first + size + 1)
  starts_entry = inside.bytes is ['c' | 'C' | '0'..='9'] and writing.is_word_at(row, end + 1)
  is_touched = at(row, end) is not ' ' | '='
    and not writing.is_punctuation(at(row, end))
    and not frame.is_upright(at(row, end))
  has_words = inside.chars.any(char => is_alphanumeric(char)) and not inside.contains("  ")
  if row[end - 1] is ')' | ']' and has_words and not starts_entry and not is_touched {
    Part { first, words: end, end }
  } else {
    none
  }
}
