// Parts a legend's samples from the marks and lines that touch them.
//
// A touched sample is the part that lines up with an untouched sample of the same legend, which is
// called its guide. One that has no guide stays `:touched`, and a legend that needs it is refused.
import ../page { Span }
import ./entries { Entry }
import ./slot { Slot }
import ./writing { Side }

// Returns the slots' entries, in order. `symbols` are the letters that may be marks.
pub fn entries_of(slots: [Slot], symbols: Set<Char>) -> List<Entry> {
  var found = List<Entry>(), start = 0
  for end in 1..=slots.size {
    if end < slots.size and slots[end].row - slots[end - 1].row <= entries.max_row_gap { continue }
    for side in Side.all {
      found.append(lined_up(slots[start..end].filter(slot => slot.side == side), symbols))
    }

    start = end
  }

  found.sorted_by(entry => (entry.row, entry.name.span.first))
}

// The slots are on the same side, and close enough together to be one legend.
fn lined_up(as_found: [Slot], symbols: Set<Char>) -> List<Entry> {
  clear = as_found.filter_map(slot => slot.entry?.sample).filter(sample => sample.clarity is :clear)
  spans = Set.of(clear.map(sample => sample.span)).keys()
  slots = as_found.map(slot => slot.judged(as_found, spans))
  lineups = lineups_of(slots, symbols)
  var found = List<Entry>()
  for index, slot in slots {
    options = lineups.filter_map(lineup => {
      (try lineup.entry_for(slot, try lineup.entries[index]), lineup.size)
    })

    // The longest lineup wins, and then the sample that's nearest to the name, and the widest.
    best = options.max_by(((entry, size)) => {
      span = entry.sample.span
      (size, if slot.side is :after { -span.first } else { span.last }, span.size())
    })

    if (best?.0 else slot.entry) is some(entry) { found.push(entry) }
  }

  found
}

data Lineup {
  guide: Entry,
  entries: List<Entry?>,  // What each slot has in the guide's columns.
  size: Size,             // How many of those are samples.
  inks: Set<Char>,        // Their symbols and lines.
}

fn lineups_of(slots: [Slot], symbols: Set<Char>) -> List<Lineup> {
  var lineups = List<Lineup>(), tried = Set<(Span, Size, Bool)>()
  for slot in slots {
    for guide in slot.guides() {
      // Guides that are laid out alike have the same lineup.
      is_nearest = guide == slot.entry
      layout = (guide.sample.span, guide.sample.gap, is_nearest)
      if tried.has(layout) { continue }
      tried.add(layout)

      following = slots.map(each => each.following(guide, slot, symbols))
      if not is_nearest and splits_names(following, slots) { continue }
      samples =
        following.filter_map(entry => entry?.sample).filter(sample => sample.clarity is :clear)
      inks =
        Set.of(samples.map(sample => sample.symbol) + samples.filter_map(sample => sample.line))
      lineups.push(Lineup { guide, entries: following, size: samples.size, inks })
    }
  }

  lineups
}

// Whether a lineup of last letters only takes them off names such as "Beach A" and "Reef 2". That's
// so if it leaves two names alike, or if samples of their own line up further on.
fn splits_names(following: [Entry?], slots: [Slot]) -> Bool {
  split = following.filter_map(entry => entry)
  if split.size < 2 or Set.of(split.map(entry => entry.name.text)).size < split.size { return true }
  var own = List<writing.Sample>()
  for index, slot in slots {
    if following[index] is not none { own.push(slot.entry?.sample else return false) }
  }

  (letters, further) = (split.map(entry => entry.sample.symbol), own.map(sample => sample.symbol))
  own.all(sample => sample.clarity is :clear and sample.span == own[0].span)
    and (further == letters or further.any(symbol => not letters.has(symbol)))
}

// Returns the entry that a slot ends up with if it joins this lineup, in which it has `entry`.
fn Lineup.entry_for(self, slot: Slot, entry: Entry) -> Entry? {
  own = slot.entry else return entry
  (nearest, lined_up) = (own.sample, entry.sample)
  both = Span {
    first: min(nearest.span.first, lined_up.span.first),
    last: max(nearest.span.last, lined_up.span.last),
  }

  if nearest.span.overlaps(lined_up.span) or not slot.cells_in(both).has(' ') {
    is_piece = nearest.span.is_within(lined_up.span) and slot.cells_in(lined_up.span).has(' ')
    return if nearest.clarity is :touched or is_piece or entry.name != own.name {
      entry
    } else {
      own
    }
  }

  // The nearest is a mark or a line, unless the legend is ragged and no other entry explains it.
  is_data = slot.is_even_with(@guide) or @inks.has(nearest.symbol) or not own.is_close()
  if is_data { entry } else { none }
}

// Returns the letters that a row has around the `columns` of other rows' symbols, where they're a
// sample and the marks that touch it, and not a word.
pub fn letters_under(columns: Set<Size>, row: [Char], symbols: Set<Char>) -> List<Char> {
  var found = List<Char>()
  for phrase in writing.phrases(row, symbols) {
    for column in phrase.span.first..=phrase.span.last {
      if not columns.has(column) { continue }
      word = writing.word_around(row, column)
      if phrase.span.size() == 2 or word.all(char => char == row[column] or symbols.has(char)) {
        found.append(word)
      }
    }
  }

  found
}

// Returns a legend's entry without the marks that touch the end of its name, or are a blank away.
// "Beach A" is a name if another starts like it, and "Reef 2" unless another ends where "Reef"
// does.
pub fn without_marks(entry: Entry, legend: [Entry]) -> Entry {
  name = entry.name
  chars = name.text.char_list()
  var size = chars.size
  while size > 2
      and (chars[size - 1] == ' ' or legend.any(other => other.sample.symbol == chars[size - 1])) {
    size -= 1
  }

  touches_sample = entry.sample.side is :after and entry.sample.gap == 0
  for kept in size..chars.size {
    (last, next) = (chars[kept - 1], chars[kept])
    is_even = legend.any(other => other.name.span.last == name.span.first + kept - 1)
    are_marks = if next == ' ' {
      chars[kept + 1] is 'A'..='Z' and legend.size > 1 or is_even or touches_sample
    } else {
      last is 'a'..='z' and writing.is_capital_or_digit(next)
        or touches_sample and (is_even or kept + 1 == chars.size)
    }

    if not are_marks { continue }
    stem = name.up_to(name.span.first + kept)
    if not legend.any(other => other.row != entry.row and other.name.text.starts_with(stem.text)) {
      return Entry { ..entry, name: stem }
    }
  }

  entry
}
