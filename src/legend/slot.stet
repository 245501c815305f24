// Reads one side of a name in a plot's rows: whether its sample is untouched, and what it has in
// the columns of another name's sample.
import ../frame { is_dash }
import ../page { Span }
import ./entries { Entry }
import ./writing { Clarity, Phrase, Sample, Side }

pub data Slot {
  row: Size,
  name: Phrase,
  side: Side,
  start: Size,        // The column of the first of `cells`.
  cells: List<Char>,  // The name, and what's around it up to the next writing.
  ticks: List<Int>,   // The columns where a + was taken for a tick, and so isn't in `cells`.
  entry: Entry?,      // At first, this has the sample that's nearest to the name.
}

fn Slot.at(self, column: Int) -> Char { @cells.get(column - @start) else ' ' }

pub fn Slot.cells_in(self, span: Span) -> List<Char> {
  List.filled_by(span.size(), offset => @at(span.first + offset))
}

// Whether the two names reach equally far toward their samples.
pub fn Slot.is_even_with(self, other: Entry) -> Bool {
  (mine, theirs) = (@name.span, other.name.span)
  if @side is :after { mine.last == theirs.last } else { mine.first == theirs.first }
}

// Marks and a sample may together look like a longer sample, as BB and ABA do. The `legend`'s other
// slots show whether they are. `spans` has the columns of its samples that seem to be untouched.
pub fn Slot.judged(self, legend: [Slot], spans: [Span]) -> Slot {
  own = @entry else return self
  clarity = @clarity(own.sample, legend, spans.filter(span => span.is_within(own.sample.span)))
  Slot { ..self, entry: Entry { ..own, sample: Sample { ..own.sample, clarity } } }
}

fn Slot.clarity(self, sample: Sample, legend: [Slot], narrower: [Span]) -> Clarity {
  if sample.clarity is :touched { return :touched }
  cells = @cells_in(sample.span)
  if cells is ['(', _, ')'] { return :clear }
  copies = cells.count(char => char == sample.symbol)
  is_dashed = cells.any(char => is_dash(char))
  is_letters = writing.is_capital_or_digit(sample.symbol) and not is_dashed
  inner = narrower.min_by(span => span.size())
    else return if is_letters and copies == 2 { :doubtful } else { :clear }

  if copies == 1 {
    is_marks = legend.any(
      slot => slot.row != @row and narrower.any(span => slot.has_ink_of(sample, span.first))
    )
    return if is_marks { :touched } else { :clear }
  }

  // Another row's "o - o" only seems narrower if a mark has been printed inside it.
  is_repeated =
    legend.any(slot => slot.row != @row and linked(slot.cells_in(sample.span), cells) is not none)
  if is_repeated { return :clear }

  // A legend may show a line as *** or *--*, where it shows another beach's marks as o.
  if is_letters or copies == 2 and not is_dashed { return :touched }
  if inner.first - sample.span.first == sample.span.last - inner.last { return :clear }
  if inner.size() == 1 { :doubtful } else { :touched }
}

// Whether another name's sample is made with this slot's symbol or line, and so may be marks. This
// slot's symbol may be its nearest, or the one in `column`. Any sample may have a line of dots.
fn Slot.has_ink_of(self, sample: Sample, column: Size) -> Bool {
  symbols = [@entry?.sample.symbol else ' ', @at(column)]
  @entry?.sample.line == sample.symbol
    or symbols.has(sample.symbol)
    or sample.line is some(line) and not writing.is_punctuation(line) and symbols.has(line)
}

// Returns the entries that this slot could have with an untouched sample. In "Bondi A  B", that may
// be the A as well as the B.
pub fn Slot.guides(self) -> List<Entry> {
  var guides = List<Entry>()
  if @entry is some(own) and @can_guide(own.sample) { guides.push(own) }
  var name = @name
  while @side is :after and entries.from_suffix(@row, name) is some(entry) {
    if @at(entry.sample.span.last + 1) is ' ' | '|' { guides.push_unique(entry) }
    name = entry.name
  }

  guides
}

// A sample whose own line runs on from it still shows its symbol, but not where it ends.
fn Slot.can_guide(self, sample: Sample) -> Bool {
  if sample.clarity is not :clear { return false }
  sample.line is none
    or @symbol_offset(sample) is some(offset) and (2 * offset + 1 - sample.span.size()).abs() <= 1
}

// Where the symbol is in a sample, if it's there just once.
fn Slot.symbol_offset(self, sample: Sample) -> Int? {
  cells = @cells_in(sample.span)
  if cells.count(char => char == sample.symbol) == 1 { cells.find(sample.symbol) } else { none }
}

// Returns the entry that this slot would have, if its sample were in the guide's columns.
pub fn Slot.following(self, guide: Entry, guide_slot: Slot, symbols: Set<Char>) -> Entry? {
  if @row == guide.row {
    return if @name == guide_slot.name { guide } else { none }
  }

  span = guide.sample.span

  // A + that's in line with the legend's symbols, after a name that's in line too, is no tick.
  is_plus = symbols.has('+') and @is_even_with(guide) and @ticks.has(span.middle())
  name = if is_plus { @name } else { try @name_beside(span, symbols) }
  gap = try Size.of(
    if @side is :after { span.first - name.span.last - 1 } else { name.span.first - span.last - 1 }
  )

  var cells = @cells_in(span)
  if is_plus { cells[span.middle() - span.first] = '+' }
  sample = Sample { ..guide.sample, gap }
  shown = writing.as_sample(cells)
    else overprinted(cells, guide_slot.symbol_offset(guide.sample))
    else linked(cells, guide_slot.cells_in(span))
  if shown is some((symbol, line)) {
    return Entry { row: @row, name, sample: Sample { ..sample, symbol, line } }
  }

  // With no entry at all, the beach would be left out, and the legend not refused.
  if @entry is not none { return none }
  Entry { row: @row, name, sample: Sample { ..sample, symbol: cells[0], clarity: :touched } }
}

// A name may have taken in a sample that's a letter, and marks before it, as in "Manly B".
fn Slot.name_beside(self, sample: Span, symbols: Set<Char>) -> Phrase? {
  span = @name.span
  if @side is :before or sample.first > span.last {
    return if @entry is none { none } else { @name }
  }

  if sample.first < span.first + 3 { return none }
  taken = @cells_in(Span { first: min(sample.first, span.last - 1), last: span.last })
  if taken.any(char => char != ' ' and not symbols.has(char)) { return none }
  @name.up_to(sample.first)
}

// Reads a sample on a line, which another line or a mark has been printed across.
fn overprinted(cells: [Char], symbol_offset: Int?) -> (Char, Char?)? {
  symbol = cells[try symbol_offset]
  line = try cells.max_by(char => cells.count(each => each == char))
  if cells.has(' ') or cells.has('|') or 2 * cells.count(char => char == line) <= cells.size {
    return none
  }

  (symbol, if line == symbol or is_dash(line) { none } else { line })
}

// Reads a sample like the `guide`'s "* - *", whatever has been printed between its two symbols.
fn linked(cells: [Char], guide: [Char]) -> (Char, Char?)? {
  ([first, .., last], [one, ' ', link, .., other]) = (cells, guide) else return none
  if is_dash(link) and one == other and first == last and first != ' ' and not is_dash(first) {
    (first, none)
  } else {
    none
  }
}
