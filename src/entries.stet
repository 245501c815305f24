// Finds everything around a plot that could be an entry in its legend.
import unicode
import ./frame { Frame }
import ./page { Page, Span }
import ./writing { Phrase, Sample }

// With no sign between them, a symbol in a plot's rows is at most this far from its name.
const max_gap = 4

pub data Entry { row: Size, name: Phrase, sample: Sample }

// The entry's symbol, its name and what's between them.
pub fn Entry.span(self) -> Span {
  Span {
    first: min(@name.span.first, @sample.span.first),
    last: max(@name.span.last, @sample.span.last),
  }
}

pub data Found { entries: List<Entry>, heading_rows: List<Size> }

pub fn is_heading(phrase: Phrase) -> Bool {
  phrase.text.lower_ascii() is "legend" | "key" | "symbols" | "beaches"
}

// Looks in the rows from `from` up to `to`, apart from the time labels.
pub fn find_all(page: Page, frame: Frame, from: Size, to: Size) -> Found {
  // Marks that are letters look like words until it's known which letters are symbols.
  rough = scan(page, frame, from, to, Set())
  scan(page, frame, from, to, Set.of(rough.entries.map(entry => entry.sample.symbol)))
}

fn scan(page: Page, frame: Frame, from: Size, to: Size, symbols: Set<Char>) -> Found {
  var entries = List<Entry>(), heading_rows = List<Size>()
  label_row = frame.label_row(page)
  for row in from..to {
    if frame.bottom < row <= label_row { continue }
    is_in_plot = frame.top <= row <= frame.bottom
    chars = frame.writing_row(page, row)
    phrases = if is_in_plot {
      writing.phrases(chars, symbols)
    } else {
      writing.phrases(chars, Set())
    }

    for index, name in phrases {
      if is_heading(name) {
        heading_rows.push(row)
      } else if name.text.char_list().any(char => unicode.is_letter(char)) {
        samples = writing.samples(chars, phrases, index, is_in_plot)
        if is_in_plot or not is_banner(samples) { entries.append(entries_of(row, name, samples)) }
      }
    }
  }

  var near = List<Entry>()
  for index, entry in entries {
    if not (frame.top <= entry.row <= frame.bottom) or is_near(entries, index) { near.push(entry) }
  }

  Found { entries: near, heading_rows }
}

// As in "*** Surf report ***".
fn is_banner(samples: [Sample]) -> Bool {
  samples is [left, right]
    and left.symbol == right.symbol
    and samples.all(sample => sample.span.last > sample.span.first and sample.gap <= 1)
}

fn entries_of(row: Size, name: Phrase, samples: [Sample]) -> List<Entry> {
  var entries = samples.map(sample => Entry { row, name, sample })

  // With nothing after it, "Bondi A" may be a name and its symbol.
  if samples.all(sample => sample.side is :before)
      and name.text.cut_last(' ') is (rest, some(suffix))
      and suffix.char_list() is [symbol] {
    last = name.span.last
    entries.push(Entry {
      row,
      name: Phrase { text: rest, span: Span { first: name.span.first, last: last - 2 } },
      sample: Sample {
        symbol,
        line: none,
        side: :after,
        is_explicit: false,
        gap: 1,
        span: Span { first: last, last },
      },
    })
  }

  entries
}

// A name may be far from the symbol after it, if that lines up with another name's. The other has
// to be near its own name, unless this name has no nearer symbol.
fn is_near(entries: [Entry], index: Size) -> Bool {
  entry = entries[index]
  if entry.is_close() { return true }
  has_nearer =
    entries.any(other => other.row == entry.row and other.name == entry.name and other.is_close())
  entry.sample.side is :after and entries.any(other => {
    other.row != entry.row
      and other.sample.side is :after
      and other.sample.span == entry.sample.span
      and (other.is_close() or not has_nearer)
  })
}

fn Entry.is_close(self) -> Bool { @sample.is_explicit or @sample.gap <= max_gap }
