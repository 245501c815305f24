// Finds everything around a plot that could be an entry in its legend.
import unicode
import ../frame { Frame }
import ../page { Page, Span }
import ./drawn
import ./lineup
import ./lone_symbols
import ./parts { Limits }
import ./slot { Slot }
import ./writing { Phrase, Sample, Side }

// With no sign between them, a symbol in a plot's rows is at most this far from its name.
const max_gap = 4

// In a plot's rows, an entry is at most this many rows under the one before it in its legend.
pub const max_row_gap = 2

pub data Entry { row: Size, name: Phrase, sample: Sample }

// The entry's symbol, its name and what's between them.
pub fn Entry.span(self) -> Span {
  Span {
    first: min(@name.span.first, @sample.span.first),
    last: max(@name.span.last, @sample.span.last),
  }
}

pub fn symbols_of(entries: [Entry]) -> Set<Char> {
  Set.of(entries.map(entry => entry.sample.symbol))
}

// Whether a phrase is the name in one of the entries, or a part of it.
pub fn is_name_in(entries: [Entry], row: Size, phrase: Phrase) -> Bool {
  entries.any(entry => entry.row == row and entry.name.span.has(phrase.span.first))
}

pub data Found {
  entries: List<Entry>,
  distant: List<Entry>,  // In the plot, symbols that are too far from a name to make a legend.
  heading_rows: List<Size>,
  undrawn: Set<Char>,  // Capitals and digits that stand alone in the writing, and are never marks.
  in_parts: List<Entry>,  // What would be entries too, if the parts of their names were joined.
}

pub fn is_heading(phrase: Phrase) -> Bool {
  phrase.text.lower_ascii() is "legend" | "key" | "symbols" | "beaches"
}

// Looks in the rows from `from` up to `to`, apart from the time labels. With `kept`, the parts of
// names are joined, but not over those entries' samples.
pub fn find_all(page: Page, frame: Frame, from: Size, to: Size, kept: [Entry]? = none) -> Found {
  // Marks that are letters look like words until it's known which letters are symbols.
  rows = List.filled_by(
    frame.bottom + 1 - frame.top,
    offset => frame.writing_row(page, frame.top + offset),
  )
  var symbols = Set.of(rows.flat_map(row => writing.lone_letters(row.first_items(frame.right + 1))))
  if rows.any(row => row.has('+')) { symbols.add('+') }
  rough = scan(page, frame, rows, from, to, symbols, Set(), kept)
  symbols.extend(rough.entries.map(entry => entry.sample.symbol))
  inside = rough.entries.filter(entry => frame.has(entry.row, entry.sample.span.first))
  columns = Set.of(inside.map(entry => entry.sample.span.middle()))
  if not columns.is_empty() {
    for row in rows { symbols.extend(lineup.letters_under(columns, row, symbols)) }
  }

  undrawn = symbols.filter(symbol => {
    writing.is_capital_or_digit(symbol)
      and not drawn.is_anywhere(page, frame, symbol, symbols, (_, _) => true)
  })

  scan(page, frame, rows, from, to, symbols, undrawn, kept)
}

// `rows` are the plot's own, as `Frame.writing_row` gives them.
fn scan(
  page: Page,
  frame: Frame,
  rows: [List<Char>],
  from: Size,
  to: Size,
  symbols: Set<Char>,
  undrawn: Set<Char>,
  kept: [Entry]?,
) -> Found {
  var entries = List<Entry>(), slots = List<Slot>(), heading_rows = List<Size>()
  var in_parts = List<Entry>()
  label_row = frame.label_row(page)
  for row in from..to {
    if frame.bottom < row <= label_row { continue }
    is_in_plot = frame.top <= row <= frame.bottom
    chars = if is_in_plot { rows[row - frame.top] } else { frame.writing_row(page, row) }
    var pieces = writing.phrases(chars, if is_in_plot { symbols } else { Set() })
    if kept is some(all) {
      pieces = parts.joined(chars, pieces, limits_of(row, all, is_in_plot))
    }

    phrases = lone_symbols.joined(row, chars, pieces, undrawn)
    in_parts.append(entries_in_parts(row, chars, phrases, is_in_plot))

    var outside = List<Entry>()
    for index, name in phrases {
      if is_heading(name) {
        heading_rows.push(row)
      } else if name.text.char_list().any(char => unicode.is_letter(char)) {
        samples = writing.samples(chars, phrases, index, is_in_plot)
        nearest = entries_of(row, name, samples)
        if is_in_plot {
          (start, end) = writing.room(chars, phrases, index)
          ticks = List
            .filled_by(end - start, offset => start + offset)
            .filter(column => page.at(row, column) == '+' and chars[column] != '+')
          for side in Side.all {
            entry = nearest.first_where(each => each.sample.side == side)
            slots.push(Slot { row, name, side, start, cells: copy chars[start..end], ticks, entry })
          }
        } else if not is_banner(samples) {
          outside.append(nearest)
        }
      }
    }

    entries.append(paired_off(without_caption(outside, page)))
  }

  lined_up = lineup.entries_of(slots, symbols)
  var inside = List<Entry>(), distant = List<Entry>()
  for index, entry in lined_up {
    if is_near(lined_up, index) { inside.push(entry) } else { distant.push(entry) }
  }

  for row in inside.chunks_by(entry => entry.row) { entries.append(without_caption(row, page)) }

  Found { entries: entries.sorted_by(entry => entry.row), distant, heading_rows, undrawn, in_parts }
}

fn limits_of(row: Size, kept: [Entry], is_in_plot: Bool) -> Limits {
  samples = kept.filter(entry => entry.row == row).map(entry => entry.sample.span)
  if not is_in_plot { return Limits { samples } }
  inks = kept.map(entry => entry.sample.symbol) + kept.filter_map(entry => entry.sample.line)
  Limits { samples, inks: Set.of(inks) }
}

// Returns the entries that a row may have whose names are of several parts. A name's last part may
// be its symbol, as in "Reef #2 (A)", so it's tried with and without that. A comma or a sample in
// brackets may end a name early.
fn entries_in_parts(row: Size, chars: [Char], phrases: [Phrase], is_in_plot: Bool) -> List<Entry> {
  if not parts.has_any(chars, phrases) { return [] }
  longest = parts.joined(chars, phrases, Limits {})
  ends = longest.map(name => Span { ..name.span, first: name.span.last })
  cells = List.filled_by(chars.size, column => Span { first: column, last: column })
  before_commas = cells.filter(cell => writing.at(chars, cell.last + 1) == ',')
  in_brackets = cells.filter(
    cell => writing.at(chars, cell.last - 1) is '(' | '['
      and writing.at(chars, cell.last + 1) is ')' | ']'
  )
  var found = List<Entry>()
  for samples in [List<Span>(), ends, ends + before_commas, in_brackets] {
    names = parts.joined(chars, phrases, Limits { samples })
    for index, name in names {
      if phrases.has(name) { continue }
      found.append(entries_of(row, name, writing.samples(chars, names, index, is_in_plot)))
    }
  }

  found
}

// In "Sydney: * Bondi", the symbol is Bondi's. It isn't Manly's in "Bondi: * Manly: o", and a
// remark doesn't take it in "Bondi: * estimated". The entries are one row's, from the left.
fn without_caption(row: [Entry], page: Page) -> List<Entry> {
  [first, next, ..] = row else return copy row
  sign = page.text(first.row, first.name.span.last + 1, first.sample.span.first).trim()
  rest = row[2..]
  is_caption = sign is ":" | "-" | "–"
    and next.sample.span == first.sample.span
    and next.distance() <= 1
    and not rest.any(entry => entry.name == next.name and entry.sample.is_explicit)
    and (next.name.text[0] is not 'a'..='z' or rest.any(entry => entry.name != next.name))
  if is_caption { copy row[1..] } else { copy row }
}

// A row that starts like "* Bondi  o Manly" has its symbols first, so what follows a name isn't its
// symbol, even if that would explain more marks.
fn paired_off(row: [Entry]) -> List<Entry> {
  names = row.chunks_by(entry => entry.name.span.first).list()
  has_symbols_first = names.size >= 2 and names[..2].all(own => {
    own[0].sample.side is :before and own[1..].all(other => own[0].distance() < other.distance())
  })

  row.filter(entry => not has_symbols_first or entry.sample.side is :before)
}

// How loosely a symbol is tied to its name.
fn Entry.distance(self) -> Size {
  if @sample.is_explicit { 0 } else { @sample.gap }
}

// As in "*** Surf report ***".
fn is_banner(samples: [Sample]) -> Bool {
  samples is [left, right]
    and left.symbol == right.symbol
    and samples.all(sample => sample.span.last > sample.span.first and sample.gap <= 1)
}

pub fn entries_of(row: Size, name: Phrase, samples: [Sample]) -> List<Entry> {
  var entries = samples.map(sample => Entry { row, name, sample })
  if samples.all(sample => sample.side is :before) and from_suffix(row, name) is some(entry) {
    entries.push(entry)
  }

  entries
}

// With nothing after it, "Bondi A" may be a name and its symbol. "Narrabeen - N" is only joined
// into one phrase if it's all name.
pub fn from_suffix(row: Size, name: Phrase) -> Entry? {
  (stem, suffix) = name.text.cut_last(' ')
  [symbol] = (try suffix).char_list() else return none
  if stem.char_list().last() is some(',' | '.' | '-' | '–' | '—' | '/') { return none }
  last = name.span.last
  Entry {
    row,
    name: name.up_to(last),
    sample: Sample {
      symbol,
      line: none,
      side: :after,
      is_explicit: false,
      gap: 1,
      span: Span { first: last, last },
    },
  }
}

// A name may be far from the symbol after it, if that lines up with another name's. The other has
// to be near its own name, unless this name has no nearer symbol.
fn is_near(entries: [Entry], index: Size) -> Bool {
  entry = entries[index]
  if entry.is_close() { return true }
  has_nearer =
    entries.any(other => other.row == entry.row and other.name == entry.name and other.is_close())
  entry.sample.side is :after and entries.any(other => {
    other.row != entry.row
      and other.sample.side is :after
      and lines_up(entry.sample, other.sample)
      and (other.is_close() or not has_nearer)
  })
}

// Returns the distant entries that are a second copy of a `legend`: each repeats one of its
// entries, has no nearer sample that does, and lines up with another such repeat.
pub fn Found.distant_copies(self, legend: [Entry]) -> List<Entry> {
  far = @distant.filter(entry => entry.repeats(legend))
  if far.is_empty() { return far }
  near = @entries.filter(entry => entry.repeats(legend))
  all = near + far
  far.filter(entry => {
    not near.any(other => other.row == entry.row and other.name.span.overlaps(entry.name.span))
      and all.any(
        other => 0 < (other.row - entry.row).abs() <= max_row_gap
          and lines_up(entry.sample, other.sample)
      )
  })
}

// Whether a legend has the same symbol and name. Either may be cut, as "Bondi Beach" is to "Bondi".
pub fn Entry.repeats(self, legend: [Entry]) -> Bool {
  name = @name.text.lower_ascii()
  legend.any(own => {
    own.sample.symbol == @sample.symbol
      and (name.contains(own.name.text.lower_ascii()) or own.name.text.lower_ascii().contains(name))
  })
}

// A sample may be lengthened by its own marks or line, and a touched one may be a little further
// on. A bare line under another's sample isn't one.
fn lines_up(sample: Sample, other: Sample) -> Bool {
  if sample.clarity is :touched {
    return (other.span.first - sample.span.first).abs() <= max_gap
  }

  sample.span == other.span
    or sample.span.overlaps(other.span) and (other.line is none or sample.line is not none)
}

pub fn Entry.is_close(self) -> Bool { @sample.is_explicit or @sample.gap <= max_gap }
