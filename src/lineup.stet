// Parts a legend's samples from the marks and lines that touch them.
//
// A touched sample is the part that lines up with an untouched sample of the same legend, which is
// called its guide. One that has no guide stays `:touched`, and a legend that needs it is refused.
import ./entries { Entry }
import ./frame { is_dash }
import ./page { Span }
import ./writing { Clarity, Phrase, Sample, Side }

// One side of a name in a plot's rows, where its sample could be.
pub data Slot {
  row: Size,
  name: Phrase,
  side: Side,
  start: Size,        // The column of the first of `cells`.
  cells: List<Char>,  // The name, and what's around it up to the next writing.
  ticks: List<Int>,   // The columns where a + was taken for a tick, and so isn't in `cells`.
  entry: Entry?,      // At first, this has the sample that's nearest to the name.
}

fn Slot.at(self, column: Int) -> Char { @cells.get(column - @start) else ' ' }

fn Slot.cells_in(self, span: Span) -> List<Char> {
  List.filled_by(span.size(), offset => @at(span.first + offset))
}

// Whether the two names reach equally far toward their samples.
fn Slot.is_even_with(self, other: Entry) -> Bool {
  (mine, theirs) = (@name.span, other.name.span)
  if @side is :after { mine.last == theirs.last } else { mine.first == theirs.first }
}

// A guide, and the entry that each slot has in its columns.
data Lineup { guide: Entry, entries: List<Entry?> }

fn Lineup.size(self) -> Size { @entries.count(entry => entry?.sample.clarity == :clear) }

// Whether a lineup of last letters only takes them off names such as "Beach A" and "Reef 2". That's
// so if it leaves two names alike, or if samples of their own line up further on.
fn Lineup.splits_names(self, slots: [Slot]) -> Bool {
  split = @entries.filter_map(entry => entry)
  if split.size < 2 or Set.of(split.map(entry => entry.name.text)).size < split.size { return true }
  own = split.filter_map(
    entry => slots.first_where(
      slot => slot.row == entry.row and slot.name.span.first == entry.name.span.first
    )?.entry?.sample
  )
  (letters, further) = (split.map(entry => entry.sample.symbol), own.map(sample => sample.symbol))
  own.size == split.size
    and own.all(sample => sample.clarity is :clear and sample.span == own[0].span)
    and (further == letters or further.any(symbol => not letters.has(symbol)))
}

// Returns the slots' entries, in order. `symbols` are the letters that may be marks.
pub fn entries_of(slots: [Slot], symbols: Set<Char>) -> List<Entry> {
  var found = List<Entry>(), start = 0
  for end in 1..=slots.size {
    if end < slots.size and slots[end].row - slots[end - 1].row <= entries.max_row_gap { continue }
    for side in Side.all {
      found.append(lined_up(slots[start..end].filter(slot => slot.side == side), symbols))
    }

    start = end
  }

  found.sorted_by(entry => (entry.row, entry.name.span.first))
}

// The slots are on the same side, and close enough together to be one legend.
fn lined_up(as_found: [Slot], symbols: Set<Char>) -> List<Entry> {
  slots =
    as_found.map(slot => Slot { ..slot, entry: slot.entry.map(own => slot.judged(own, as_found)) })
  var lineups = List<Lineup>()
  for slot in slots {
    for guide in slot.guides() {
      lineup = Lineup { guide, entries: slots.map(each => each.following(guide, slot, symbols)) }
      if guide == slot.entry or not lineup.splits_names(slots) { lineups.push(lineup) }
    }
  }

  var found = List<Entry>()
  for index, slot in slots {
    options = lineups.filter_map(lineup => {
      (try slot.entry_in(lineup, try lineup.entries[index]), lineup.size())
    })

    // The longest lineup wins, and then the sample that's nearest to the name, and the widest.
    best = options.max_by(((entry, size)) => {
      span = entry.sample.span
      (size, if slot.side is :after { -span.first } else { span.last }, span.size())
    })

    if (best?.0 else slot.entry) is some(entry) { found.push(entry) }
  }

  found
}

// Marks and a sample may together look like a longer sample, as BB and ABA do. The legend's other
// samples show whether they are.
fn Slot.judged(self, entry: Entry, legend: [Slot]) -> Entry {
  others = legend.filter(slot => slot.row != @row)
  Entry { ..entry, sample: Sample { ..entry.sample, clarity: @clarity(entry.sample, others) } }
}

fn Slot.clarity(self, sample: Sample, others: [Slot]) -> Clarity {
  if sample.clarity is :touched { return :touched }
  cells = @cells_in(sample.span)
  copies = cells.count(char => char == sample.symbol)
  is_dashed = cells.any(char => is_dash(char))
  is_letters = writing.is_capital_or_digit(sample.symbol) and not is_dashed
  narrower = others
    .filter_map(slot => slot.entry?.sample)
    .filter(other => other.clarity is :clear and other.span.is_within(sample.span))
    .map(other => other.span)
  inner = narrower.min_by(span => span.size())
    else return if is_letters and copies == 2 { :doubtful } else { :clear }

  if copies == 1 {
    is_marks = others.any(slot => narrower.any(span => slot.has_ink_of(sample, span.first)))
    return if is_marks { :touched } else { :clear }
  }

  // A legend may show a line as *** or *--*, where it shows another beach's marks as o.
  if is_letters or copies == 2 and not is_dashed { return :touched }
  if inner.first - sample.span.first == sample.span.last - inner.last { return :clear }
  if inner.size() == 1 { :doubtful } else { :touched }
}

// Whether another name's sample is made with this one's symbol or line, and so may be marks. This
// one's symbol may be its nearest, or the one in `column`. Any of them may have a line of dots.
fn Slot.has_ink_of(self, sample: Sample, column: Size) -> Bool {
  symbols = [@entry?.sample.symbol else ' ', @at(column)]
  @entry?.sample.line == sample.symbol
    or symbols.has(sample.symbol)
    or sample.line is some(line) and not writing.is_punctuation(line) and symbols.has(line)
}

// Returns the entries that this slot could have with an untouched sample. In "Bondi A  B", that may
// be the A as well as the B.
fn Slot.guides(self) -> List<Entry> {
  var guides = List<Entry>()
  if @entry is some(own) and @can_guide(own.sample) { guides.push(own) }
  var name = @name
  while @side is :after and entries.from_suffix(@row, name) is some(entry) {
    if @at(entry.sample.span.last + 1) is ' ' | '|' { guides.push_unique(entry) }
    name = entry.name
  }

  guides
}

// A sample whose own line runs on from it still shows its symbol, but not where it ends.
fn Slot.can_guide(self, sample: Sample) -> Bool {
  if sample.clarity is not :clear { return false }
  sample.line is none
    or @symbol_offset(sample) is some(offset) and (2 * offset + 1 - sample.span.size()).abs() <= 1
}

// Where the symbol is in a sample, if it's there just once.
fn Slot.symbol_offset(self, sample: Sample) -> Int? {
  cells = @cells_in(sample.span)
  if cells.count(char => char == sample.symbol) == 1 { cells.find(sample.symbol) } else { none }
}

// Returns the entry that this slot would have, if its sample were in the guide's columns.
fn Slot.following(self, guide: Entry, guide_slot: Slot, symbols: Set<Char>) -> Entry? {
  if @row == guide.row {
    return if @name == guide_slot.name { guide } else { none }
  }

  span = guide.sample.span

  // A + that's in line with the legend's symbols, after a name that's in line too, is no tick.
  is_plus = symbols.has('+') and @is_even_with(guide) and @ticks.has(span.middle())
  name = if is_plus { @name } else { try @name_beside(span, symbols) }
  gap = try Size.of(
    if @side is :after { span.first - name.span.last - 1 } else { name.span.first - span.last - 1 }
  )

  var cells = @cells_in(span)
  if is_plus { cells[span.middle() - span.first] = '+' }
  sample = Sample { ..guide.sample, gap }
  shown = writing.as_sample(cells) else overprinted(cells, guide_slot.symbol_offset(guide.sample))
  if shown is some((symbol, line)) {
    return Entry { row: @row, name, sample: Sample { ..sample, symbol, line } }
  }

  // With no entry at all, the beach would be left out, and the legend not refused.
  if @entry is not none { return none }
  Entry { row: @row, name, sample: Sample { ..sample, symbol: cells[0], clarity: :touched } }
}

// A name may have taken in a sample that's a letter, and marks before it, as in "Manly B".
fn Slot.name_beside(self, sample: Span, symbols: Set<Char>) -> Phrase? {
  span = @name.span
  if @side is :before or sample.first > span.last {
    return if @entry is none { none } else { @name }
  }

  if sample.first < span.first + 3 { return none }
  taken = @cells_in(Span { first: min(sample.first, span.last - 1), last: span.last })
  if taken.any(char => char != ' ' and not symbols.has(char)) { return none }
  @name.up_to(sample.first)
}

// Reads a sample on a line, which another line or a mark has been printed across.
fn overprinted(cells: [Char], symbol_offset: Int?) -> (Char, Char?)? {
  symbol = cells[try symbol_offset]
  line = try cells.max_by(char => cells.count(each => each == char))
  if cells.has(' ') or cells.has('|') or 2 * cells.count(char => char == line) <= cells.size {
    return none
  }

  (symbol, if line == symbol or is_dash(line) { none } else { line })
}

// Returns the entry that this slot ends up with if it joins a lineup, in which it has `entry`.
fn Slot.entry_in(self, lineup: Lineup, entry: Entry) -> Entry? {
  own = @entry else return entry
  (nearest, lined_up) = (own.sample, entry.sample)
  both = Span {
    first: min(nearest.span.first, lined_up.span.first),
    last: max(nearest.span.last, lined_up.span.last),
  }

  if nearest.span.overlaps(lined_up.span) or not @cells_in(both).has(' ') {
    return if nearest.clarity is :touched or entry.name != own.name { entry } else { own }
  }

  // The nearest is a mark or a line, unless the legend is ragged and no other entry explains it.
  is_explained = lineup.entries.any(other => {
    other?.sample.symbol == nearest.symbol or other?.sample.line == nearest.symbol
  })

  if @is_even_with(lineup.guide) or is_explained or not own.is_close() { entry } else { none }
}

// Returns a row's letters under a sample, if they're marks beside another sample, and not a word.
pub fn letters_under(sample: Span, row: [Char], symbols: Set<Char>) -> List<Char> {
  column = sample.middle()
  phrase = writing.phrases(row, symbols).first_where(each => each.span.has(column)) else return []
  if phrase.span.size() == 2 { return phrase.text.char_list() }
  word = writing.word_around(row, column)
  if word.all(char => char == row[column] or symbols.has(char)) { word } else { [] }
}

// Returns a legend's entry without the marks that touch the end of its name, or are a blank away.
// "Beach A" is a name if another starts like it, and "Reef 2" unless the others end with its f.
pub fn without_marks(entry: Entry, legend: [Entry]) -> Entry {
  name = entry.name
  chars = name.text.char_list()
  others = legend.filter(other => other.row != entry.row).map(other => other.name)
  var size = chars.size
  while size > 2
      and (chars[size - 1] == ' ' or legend.any(other => other.sample.symbol == chars[size - 1])) {
    size -= 1
  }

  touches_sample = entry.sample.side is :after and entry.sample.gap == 0
  for kept in size..chars.size {
    (last, next) = (chars[kept - 1], chars[kept])
    is_even = others.any(other => other.span.last == name.span.first + kept - 1)
    are_marks = if next == ' ' {
      chars[kept + 1] is 'A'..='Z' or is_even or touches_sample
    } else {
      last is 'a'..='z' and writing.is_capital_or_digit(next)
        or touches_sample and (is_even or kept + 1 == chars.size)
    }

    stem = name.up_to(name.span.first + kept)
    is_shared = others.any(other => other.text.starts_with(stem.text))
    if are_marks and not is_shared { return Entry { ..entry, name: stem } }
  }

  entry
}
