// Reads a legend again, with the parts of its names joined.
//
// The (N) of "Bondi (N)" may be a part of the name or its symbol, and one row can't show which. So
// the legend is first chosen with no parts joined, and the plot's marks show which samples to keep.
import ../frame { Frame }
import ../page { Page, Span }
import ./area { Area, Row }
import ./drawn
import ./entries { Entry, symbols_of }
import ./groups { Choice }
import ./parts { Limits }
import ./writing { Phrase, Side }

pub fn choose(area: Area) -> Choice {
  page = area.page
  found = entries.find_all(area, :no_parts)
  plain = groups.choose(area, found)
  var in_parts = List<Entry>()
  for index, row in area.rows { in_parts.append(longer_entries(row, found.phrases[index])) }
  if in_parts.is_empty() { return plain }
  marked = with_marks(page, area.frame, plain.candidates + in_parts)
  if not in_parts.any(entry => could_change(entry, plain.chosen, marked)) { return plain }
  possible = possible_entries(plain, in_parts, marked)
  sure = possible.filter(entry => is_sure(entry, marked))

  // A beach may have no marks, so an entry that's written like a sure one may be right too.
  forms = Set.of(sure.map(entry => form_of(page, entry)))
  likely = possible.filter(entry => {
    is_alike = sure.is_empty() or forms.has(form_of(page, entry))
    is_sure(entry, marked) or is_alike and stands_alone(page, entry)
  })

  longest = joined_around(area, sure)
  owners = plain.chosen.filter(entry => is_sure(entry, marked))
  var best = without_takers(longest, owners)
  if likely != sure {
    other = without_takers(joined_around(area, likely), owners)
    if score(other, marked) > score(best, marked) or spoils(best, other) { best = other }
  }

  for other in [plain, longest] {
    if score(other, marked).0 > score(best, marked).0 { best = other }
  }

  // If the legend is the same, other writing only changes where it's a second copy of it.
  if best.chosen == plain.chosen {
    copies = best.candidates.filter(entry => entry.repeats(plain.chosen))
    return Choice { ..plain, candidates: plain.candidates + copies }
  }

  for edit entry in best.chosen { entry.name = entry.name.without_remark() }
  best
}

// Chooses a legend with every part joined, but for the samples of the `kept` entries.
fn joined_around(area: Area, kept: [Entry]) -> Choice {
  groups.choose(area, entries.find_all(area, :up_to_samples(kept)))
}

// Returns the entries that a row could have if some parts of its names were joined.
fn longer_entries(row: Row, phrases: [Phrase]) -> List<Entry> {
  if not parts.has_any(row.chars, phrases) { return [] }
  var found = List<Entry>()
  for stops in ways_to_stop(row.chars, phrases) {
    names = parts.joined(row.chars, phrases, Limits { stops })
    for index, name in names {
      if phrases.has(name) { continue }
      samples = writing.samples(row.chars, names, index, row.is_in_plot)
      found.append(entries.entries_of(row.number, name, samples))
    }
  }

  found
}

// A name may take in all of its parts, or all but a last one that's its symbol, as in "Reef #2
// (A)". A comma or a symbol in brackets may end it earlier.
fn ways_to_stop(chars: [Char], phrases: [Phrase]) -> List<List<Span>> {
  longest = parts.joined(chars, phrases, Limits {})
  last_cells = longest.map(name => Span { ..name.span, first: name.span.last })
  cells = List.filled_by(chars.size, column => Span { first: column, last: column })
  before_commas = cells.filter(cell => writing.at(chars, cell.last + 1) == ',')
  in_brackets = cells.filter(
    cell => writing.at(chars, cell.last - 1) is '(' | '['
      and writing.at(chars, cell.last + 1) is ')' | ']'
  )

  [[], last_cells, last_cells + before_commas, in_brackets]
}

// Returns the entries' symbols that are drawn in the plot, outside those entries.
fn with_marks(page: Page, frame: Frame, entries: [Entry]) -> Set<Char> {
  symbols = symbols_of(entries)
  symbols.filter(symbol => drawn.is_anywhere(page, frame, symbol, symbols, (row, column) => {
    not entries.any(entry => entry.row == row and entry.is_close() and entry.span().has(column))
  }))
}

// An entry can't change a legend if its name has only taken in a sure sample, or if it has no marks
// and is far from the legend, as a title may be.
fn could_change(entry: Entry, legend: [Entry], marked: Set<Char>) -> Bool {
  near = legend.filter(own => (own.row - entry.row).abs() <= entries.max_row_gap)
  (legend.is_empty() or not near.is_empty() or marked.has(entry.sample.symbol))
    and not near.any(
      own => own.row == entry.row and own.span() == entry.name.span and is_sure(own, marked)
    )
}

// Returns the plain legend's entries, and those that it may have missed for a part in the way, as
// it does the (A) of "Reef #2 (A)".
fn possible_entries(plain: Choice, in_parts: [Entry], marked: Set<Char>) -> List<Entry> {
  own = plain.chosen.filter(entry => {
    not plain.chosen.any(other => takes_sample(entry, other) and not takes_sample(other, entry))
  })

  unnamed = marked.difference(symbols_of(own))
  seen = Set.of(plain.candidates.map(entry => place_of(entry)))
  own
    + plain.candidates.filter(entry => unnamed.has(entry.sample.symbol))
    + in_parts.filter(entry => not seen.has(place_of(entry)))
}

// A sign that's touched may be a name's, as in "Reef #2". A drawn letter or digit is never taken
// in.
fn is_sure(entry: Entry, marked: Set<Char>) -> Bool {
  symbol = entry.sample.symbol
  marked.has(symbol) and (entry.sample.clarity is not :touched or writing.is_alphanumeric(symbol))
}

// Whether a sample is neither a name's sign, nor like the # of "#13" or the N of "(N end)".
fn stands_alone(page: Page, entry: Entry) -> Bool {
  (symbol, span) = (entry.sample.symbol, entry.sample.span)
  not parts.is_sign(symbol)
    and not (symbol == '#' and page.at(entry.row, span.last + 1).is_digit())
    and page.at(entry.row, span.first - 1) is not '(' | '[' | '#'
}

// How an entry is written: its symbol's side, the sign between the two, and whether they touch.
fn form_of(page: Page, entry: Entry) -> (Side, Text, Bool) {
  (name, sample) = (entry.name.span, entry.sample.span)
  between = page.text(entry.row, min(name.last, sample.last) + 1, max(name.first, sample.first))
  (entry.sample.side, Text(between.trim()), between.is_empty())
}

// In "Surf (m)  * Bondi", the caption reaches Bondi's sample once it has taken in the (m).
fn without_takers(choice: Choice, owners: [Entry]) -> Choice {
  chosen = choice.chosen.filter(entry => not owners.any(owner => takes_sample(entry, owner)))
  Choice { ..choice, chosen }
}

// Whether an entry has another's sample from the far side, and is no nearer to it.
fn takes_sample(entry: Entry, owner: Entry) -> Bool {
  (mine, theirs) = (entry.sample, owner.sample)
  entry.row == owner.row
    and mine.span == theirs.span
    and mine.side != theirs.side
    and mine.gap >= theirs.gap
}

// Whether a legend has lost a row of another's, or only has its symbols in new places, as if the
// mark after "Bondi (A)  A" were the sample.
fn spoils(choice: Choice, other: Choice) -> Bool {
  rows = Set.of(choice.chosen.map(entry => entry.row))
  places = Set.of(other.chosen.map(entry => place_of(entry)))
  added = symbols_of(choice.chosen).difference(symbols_of(other.chosen))
  other.chosen.any(entry => not rows.has(entry.row))
    or added.all(symbol => parts.is_sign(symbol))
      and choice.chosen.any(entry => not places.has(place_of(entry)))
}

// Counts the `marked` symbols that a legend names, and then the beaches that it could give.
fn score(choice: Choice, marked: Set<Char>) -> (Size, Size) {
  symbols = symbols_of(choice.chosen)
  names = Set.of(choice.chosen.map(entry => (entry.row, entry.name.span.first)))
  (symbols.intersection(marked).size, min(symbols.size, names.size))
}

fn place_of(entry: Entry) -> (Size, Span, Side) {
  (entry.row, entry.sample.span, entry.sample.side)
}
