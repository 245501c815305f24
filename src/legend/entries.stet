// Finds everything around a plot that could be an entry in its legend.
import unicode
import ../page { Page, Span }
import ./area { Area, Row }
import ./drawn
import ./lineup
import ./lone_symbols
import ./parts { Joining }
import ./slot { Slot }
import ./writing { Phrase, Sample, Side }

// With no sign between them, a symbol in a plot's rows is at most this far from its name.
const max_gap = 4

// In a plot's rows, an entry is at most this many rows under the one before it in its legend.
pub const max_row_gap = 2

pub data Entry { row: Size, name: Phrase, sample: Sample }

// The entry's symbol, its name and what's between them.
pub fn Entry.span(self) -> Span {
  Span {
    first: min(@name.span.first, @sample.span.first),
    last: max(@name.span.last, @sample.span.last),
  }
}

// Returns the columns in which the entry's sample shows its symbol.
pub fn Entry.symbol_columns(self, page: Page) -> List<Size> {
  List
    .filled_by(@sample.span.size(), offset => Size(@sample.span.first + offset))
    .filter(column => page.at(@row, column) == @sample.symbol)
}

pub fn symbols_of(entries: [Entry]) -> Set<Char> {
  Set.of(entries.map(entry => entry.sample.symbol))
}

// Whether a phrase is the name in one of the entries, or a part of it.
pub fn is_name_in(entries: [Entry], row: Size, phrase: Phrase) -> Bool {
  entries.any(entry => entry.row == row and entry.name.span.has(phrase.span.first))
}

pub data Found {
  entries: List<Entry>,
  distant: List<Entry>,  // In the plot, symbols that are too far from a name to make a legend.
  heading_rows: List<Size>,
  undrawn: Set<Char>,  // Capitals and digits that stand alone in the writing, and are never marks.
  phrases: List<List<Phrase>>,  // The writing in each of the area's rows.
}

pub fn is_heading(phrase: Phrase) -> Bool {
  phrase.text.lower_ascii() is "legend" | "key" | "symbols" | "beaches"
}

// Marks that are letters look like words until it's known which letters are symbols. So a rough
// scan finds those first.
pub fn find_all(area: Area, joining: Joining) -> Found {
  frame = area.frame
  var symbols = Set<Char>()
  for row in area.rows {
    if not row.is_in_plot { continue }
    symbols.extend(writing.lone_letters(row.chars.first_items(frame.right + 1)))
    if row.chars.has('+') { symbols.add('+') }
  }

  rough = scan(area, joining, symbols, undrawn: Set()).entries
  symbols.add_all(symbols_of(rough))
  inside = rough.filter(entry => frame.has(entry.row, entry.sample.span.first))
  columns = Set.of(inside.map(entry => entry.sample.span.middle()))
  for row in area.rows {
    if row.is_in_plot and not columns.is_empty() {
      symbols.extend(lineup.letters_under(columns, row.chars, symbols))
    }
  }

  undrawn = symbols.filter(symbol => {
    writing.is_capital_or_digit(symbol)
      and not drawn.is_anywhere(area.page, frame, symbol, symbols, (_, _) => true)
  })

  scan(area, joining, symbols, undrawn)
}

fn scan(area: Area, joining: Joining, symbols: Set<Char>, undrawn: Set<Char>) -> Found {
  phrases = area.rows.map(row => {
    pieces = if row.is_in_plot {
      writing.phrases(row.chars, symbols)
    } else {
      writing.phrases(row.chars, Set())
    }

    lone_symbols.joined(row.number, row.chars, joining.applied_to(row, pieces), undrawn)
  })

  var entries = List<Entry>(), slots = List<Slot>(), heading_rows = List<Size>()
  for index, row in area.rows {
    if phrases[index].any(phrase => is_heading(phrase)) { heading_rows.push(row.number) }
    if row.is_in_plot {
      slots.append(slots_of(area.page, row, phrases[index]))
    } else {
      entries.append(entries_outside(area.page, row, phrases[index]))
    }
  }

  lined_up = lineup.entries_of(slots, symbols)
  var inside = List<Entry>(), distant = List<Entry>()
  for index, entry in lined_up {
    if is_near(lined_up, index) { inside.push(entry) } else { distant.push(entry) }
  }

  for row in inside.chunks_by(entry => entry.row) {
    entries.append(without_caption(row, area.page))
  }

  Found { entries: entries.sorted_by(entry => entry.row), distant, heading_rows, undrawn, phrases }
}

fn could_be_name(phrase: Phrase) -> Bool {
  not is_heading(phrase) and phrase.text.chars.any(char => unicode.is_letter(char))
}

// Marks may touch a sample in the plot's rows. So each side of a name there gets a slot, which is
// lined up with the other rows' before it gives an entry.
fn slots_of(page: Page, row: Row, phrases: [Phrase]) -> List<Slot> {
  var slots = List<Slot>()
  for index, name in phrases {
    if not could_be_name(name) { continue }
    samples = writing.samples(row.chars, phrases, index, is_among_marks: true)
    nearest = entries_of(row.number, name, samples)
    (start, end) = writing.room(row.chars, phrases, index)
    cells = row.chars[start..end]
    ticks = List
      .filled_by(end - start, offset => start + offset)
      .filter(column => page.at(row.number, column) == '+' and row.chars[column] != '+')
    for side in Side.all {
      entry = nearest.first_where(each => each.sample.side == side)
      slots.push(Slot { row: row.number, name, side, start, cells, ticks, entry })
    }
  }

  slots
}

// Returns the entries in a row that's above or below the plot.
fn entries_outside(page: Page, row: Row, phrases: [Phrase]) -> List<Entry> {
  var found = List<Entry>()
  for index, name in phrases {
    if not could_be_name(name) { continue }
    samples = writing.samples(row.chars, phrases, index, is_among_marks: false)
    if not is_banner(samples) { found.append(entries_of(row.number, name, samples)) }
  }

  paired_off(without_caption(found, page))
}

// In "Sydney: * Bondi", the symbol is Bondi's. It isn't Manly's in "Bondi: * Manly: o", and a
// remark doesn't take it in "Bondi: * estimated". The entries are one row's, from the left.
fn without_caption(row: [Entry], page: Page) -> List<Entry> {
  [first, next, ..] = row else return copy row
  sign = page.text(first.row, first.name.span.last + 1, first.sample.span.first).trim()
  rest = row[2..]
  is_caption = sign is ":" | "-" | "–"
    and next.sample.span == first.sample.span
    and next.distance() <= 1
    and not rest.any(entry => entry.name == next.name and entry.sample.is_explicit)
    and (next.name.text[0] is not 'a'..='z' or rest.any(entry => entry.name != next.name))
  if is_caption { copy row[1..] } else { copy row }
}

// A row that starts like "* Bondi  o Manly" has its symbols first, so what follows a name isn't its
// symbol, even if that would explain more marks.
fn paired_off(row: [Entry]) -> List<Entry> {
  names = row.chunks_by(entry => entry.name.span.first).list()
  has_symbols_first = names.size >= 2 and names[..2].all(own => {
    own[0].sample.side is :before and own[1..].all(other => own[0].distance() < other.distance())
  })

  row.filter(entry => not has_symbols_first or entry.sample.side is :before)
}

// How loosely a symbol is tied to its name.
fn Entry.distance(self) -> Size {
  if @sample.is_explicit { 0 } else { @sample.gap }
}

// As in "*** Surf report ***".
fn is_banner(samples: [Sample]) -> Bool {
  samples is [left, right]
    and left.symbol == right.symbol
    and samples.all(sample => sample.span.last > sample.span.first and sample.gap <= 1)
}

pub fn entries_of(row: Size, name: Phrase, samples: [Sample]) -> List<Entry> {
  var entries = samples.map(sample => Entry { row, name, sample })
  if samples.all(sample => sample.side is :before) and from_suffix(row, name) is some(entry) {
    entries.push(entry)
  }

  entries
}

// With nothing after it, "Bondi A" may be a name and its symbol. "Narrabeen - N" is only joined
// into one phrase if it's all name.
pub fn from_suffix(row: Size, name: Phrase) -> Entry? {
  (stem, suffix) = name.text.cut_last(' ')
  [symbol] = (try suffix).char_list() else return none
  if stem.char_list().last() is some(',' | '.' | '-' | '–' | '—' | '/') { return none }
  last = name.span.last
  Entry {
    row,
    name: name.up_to(last),
    sample: Sample {
      symbol,
      line: none,
      side: :after,
      is_explicit: false,
      gap: 1,
      span: Span { first: last, last },
    },
  }
}

// A name may be far from the symbol after it, if that lines up with another name's. The other has
// to be near its own name, unless this name has no nearer symbol.
fn is_near(entries: [Entry], index: Size) -> Bool {
  entry = entries[index]
  if entry.is_close() { return true }
  has_nearer =
    entries.any(other => other.row == entry.row and other.name == entry.name and other.is_close())
  entry.sample.side is :after and entries.any(other => {
    other.row != entry.row
      and other.sample.side is :after
      and lines_up(entry.sample, other.sample)
      and (other.is_close() or not has_nearer)
  })
}

// Returns the distant entries that are a second copy of a `legend`: each repeats one of its
// entries, has no nearer sample that does, and lines up with another such repeat.
pub fn Found.distant_copies(self, legend: [Entry]) -> List<Entry> {
  far = @distant.filter(entry => entry.repeats(legend))
  if far.is_empty() { return far }
  near = @entries.filter(entry => entry.repeats(legend))
  all = near + far
  far.filter(entry => {
    not near.any(other => other.row == entry.row and other.name.span.overlaps(entry.name.span))
      and all.any(
        other => 0 < (other.row - entry.row).abs() <= max_row_gap
          and lines_up(entry.sample, other.sample)
      )
  })
}

// Whether a legend has the same symbol and name. Either may be cut, as "Bondi Beach" is to "Bondi".
pub fn Entry.repeats(self, legend: [Entry]) -> Bool {
  name = @name.text.lower_ascii()
  legend.any(own => {
    own.sample.symbol == @sample.symbol
      and (name.contains(own.name.text.lower_ascii()) or own.name.text.lower_ascii().contains(name))
  })
}

// A sample may be lengthened by its own marks or line, and a touched one may be a little further
// on. A bare line under another's sample isn't one.
fn lines_up(sample: Sample, other: Sample) -> Bool {
  if sample.clarity is :touched {
    return (other.span.first - sample.span.first).abs() <= max_gap
  }

  sample.span == other.span
    or sample.span.overlaps(other.span) and (other.line is none or sample.line is not none)
}

pub fn Entry.is_close(self) -> Bool { @sample.is_explicit or @sample.gap <= max_gap }
