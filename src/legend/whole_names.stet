// Chooses a legend whose names are whole, though they may be in several parts.
//
// The (N) of "Bondi (N)" may be a part of the name or its symbol, and one row can't show which. So
// the legend is first chosen with no parts joined, and the plot's marks show which samples to keep.
import ../page { Page, Span }
import ./area { Area, Row }
import ./drawn
import ./entries { Entry, symbols_of }
import ./groups { Choice }
import ./parts { Limits }
import ./writing { Phrase, Side }

pub fn choose(area: Area) -> Choice {
  found = entries.find_all(area, :no_parts)
  unjoined = groups.choose(area, found)
  var longer = List<Entry>()
  for index, row in area.rows { longer.append(longer_entries(row, found.phrases[index])) }
  if longer.is_empty() { return unjoined }

  marked = symbols_with_marks(area, unjoined.candidates + longer)
  if not longer.any(entry => could_change(entry, unjoined.chosen, marked)) { return unjoined }
  var winner = best_joining(area, unjoined, longer, marked)

  // If the legend is the same, other writing only changes where it's a second copy of it.
  if winner.chosen == unjoined.chosen {
    copies = winner.candidates.filter(entry => entry.repeats(unjoined.chosen))
    return Choice { ..unjoined, candidates: unjoined.candidates + copies }
  }

  for edit entry in winner.chosen { entry.name = entry.name.without_remark() }
  winner
}

// Three rules decide, and each overrules those before it.
fn best_joining(area: Area, unjoined: Choice, longer: [Entry], marked: Set<Char>) -> Choice {
  possible = possible_entries(unjoined, longer, marked)
  owners = unjoined.chosen.filter(entry => is_needed(entry, marked))

  // 1. A name takes in every part that isn't needed as the symbol of some marks.
  needed = possible.filter(entry => is_needed(entry, marked))
  fully_joined = joined_around(area, needed)
  var winner = without_takers(fully_joined, owners)

  // 2. A beach may have no marks. So a part that's written like a needed sample is a sample too, if
  // the legend is the better for it.
  needed_or_alike = with_those_alike(area.page, needed, possible, marked)
  if needed_or_alike != needed {
    less_joined = without_takers(joined_around(area, needed_or_alike), owners)
    if names_more(less_joined, winner, marked) or spoils(winner, less_joined) {
      winner = less_joined
    }
  }

  // 3. Neither joining parts nor dropping entries may leave more of the marks without a name.
  for fallback in [unjoined, fully_joined] {
    if count_named(fallback, marked) > count_named(winner, marked) { winner = fallback }
  }

  winner
}

// Chooses a legend with every part joined, but for the samples of the `kept` entries.
fn joined_around(area: Area, kept: [Entry]) -> Choice {
  groups.choose(area, entries.find_all(area, :up_to_samples(kept)))
}

// Returns the entries that a row could have if some parts of its names were joined.
fn longer_entries(row: Row, phrases: [Phrase]) -> List<Entry> {
  if not parts.has_any(row.chars, phrases) { return [] }
  var found = List<Entry>()
  for stops in ways_to_stop(row.chars, phrases) {
    names = parts.joined(row.chars, phrases, Limits { stops })
    for index, name in names {
      if phrases.has(name) { continue }
      samples = writing.samples(row.chars, names, index, row.is_in_plot)
      found.append(entries.entries_of(row.number, name, samples))
    }
  }

  found
}

// A name may take in all of its parts, or all but a last one that's its symbol, as in "Reef #2
// (A)". A comma or a symbol in brackets may end it earlier.
fn ways_to_stop(chars: [Char], phrases: [Phrase]) -> List<List<Span>> {
  longest = parts.joined(chars, phrases, Limits {})
  last_cells = longest.map(name => Span { ..name.span, first: name.span.last })
  cells = List.filled_by(chars.size, column => Span { first: column, last: column })
  before_commas = cells.filter(cell => writing.at(chars, cell.last + 1) == ',')
  in_brackets = cells.filter(
    cell => writing.at(chars, cell.last - 1) is '(' | '['
      and writing.at(chars, cell.last + 1) is ')' | ']'
  )

  [[], last_cells, last_cells + before_commas, in_brackets]
}

// Returns the entries' symbols that are drawn in the plot, outside those entries.
fn symbols_with_marks(area: Area, entries: [Entry]) -> Set<Char> {
  symbols = symbols_of(entries)
  symbols.filter(
    symbol => drawn.is_anywhere(area.page, area.frame, symbol, symbols, (row, column) => {
      not entries.any(entry => entry.row == row and entry.is_close() and entry.span().has(column))
    })
  )
}

// An entry can't change a legend if its name has only taken in a needed sample, or if it has no
// marks and is far from the legend, as a title may be.
fn could_change(entry: Entry, legend: [Entry], marked: Set<Char>) -> Bool {
  near = legend.filter(own => (own.row - entry.row).abs() <= entries.max_row_gap)
  (legend.is_empty() or not near.is_empty() or marked.has(entry.sample.symbol))
    and not near.any(
      own => own.row == entry.row and own.span() == entry.name.span and is_needed(own, marked)
    )
}

// Returns the unjoined legend's entries, and those that it may have missed for a part in the way,
// as it does the (A) of "Reef #2 (A)".
fn possible_entries(unjoined: Choice, longer: [Entry], marked: Set<Char>) -> List<Entry> {
  own = unjoined.chosen.filter(entry => {
    not unjoined.chosen.any(other => takes_sample(entry, other) and not takes_sample(other, entry))
  })

  unnamed = marked.difference(symbols_of(own))
  seen = Set.of(unjoined.candidates.map(entry => place_of(entry)))
  own
    + unjoined.candidates.filter(entry => unnamed.has(entry.sample.symbol))
    + longer.filter(entry => not seen.has(place_of(entry)))
}

// Whether an entry's sample is needed for some marks. A sign that's touched may be a name's all the
// same, as in "Reef #2", but a letter or a digit that's drawn never is.
fn is_needed(entry: Entry, marked: Set<Char>) -> Bool {
  symbol = entry.sample.symbol
  marked.has(symbol) and (entry.sample.clarity is not :touched or writing.is_alphanumeric(symbol))
}

// Returns those of the `possible` entries that are `needed`, or are written like one that is. If
// none is needed, any way of writing them will do.
fn with_those_alike(
  page: Page,
  needed: [Entry],
  possible: [Entry],
  marked: Set<Char>,
) -> List<Entry> {
  forms = Set.of(needed.map(entry => form_of(page, entry)))
  possible.filter(entry => {
    is_alike = needed.is_empty() or forms.has(form_of(page, entry))
    is_needed(entry, marked) or is_alike and stands_alone(page, entry)
  })
}

// Whether a sample is neither a name's sign, nor like the # of "#13" or the N of "(N end)".
fn stands_alone(page: Page, entry: Entry) -> Bool {
  (symbol, span) = (entry.sample.symbol, entry.sample.span)
  not parts.is_sign(symbol)
    and not (symbol == '#' and page.at(entry.row, span.last + 1).is_digit())
    and page.at(entry.row, span.first - 1) is not '(' | '[' | '#'
}

// How an entry is written: its symbol's side, the sign between the two, and whether they touch.
fn form_of(page: Page, entry: Entry) -> (Side, Text, Bool) {
  (name, sample) = (entry.name.span, entry.sample.span)
  between = page.text(entry.row, min(name.last, sample.last) + 1, max(name.first, sample.first))
  (entry.sample.side, Text(between.trim()), between.is_empty())
}

// Drops the entries that have taken one of the `owners`' samples. In "Surf (m)  * Bondi", the
// caption reaches Bondi's sample once it has taken in the (m).
fn without_takers(choice: Choice, owners: [Entry]) -> Choice {
  chosen = choice.chosen.filter(entry => not owners.any(owner => takes_sample(entry, owner)))
  Choice { ..choice, chosen }
}

// Whether an entry has another's sample from the far side, and is no nearer to it.
fn takes_sample(entry: Entry, owner: Entry) -> Bool {
  (mine, theirs) = (entry.sample, owner.sample)
  entry.row == owner.row
    and mine.span == theirs.span
    and mine.side != theirs.side
    and mine.gap >= theirs.gap
}

// Whether a legend has lost a row of another's, or only has its symbols in new places, as if the
// mark after "Bondi (A)  A" were the sample.
fn spoils(choice: Choice, other: Choice) -> Bool {
  rows = Set.of(choice.chosen.map(entry => entry.row))
  places = Set.of(other.chosen.map(entry => place_of(entry)))
  added = symbols_of(choice.chosen).difference(symbols_of(other.chosen))
  other.chosen.any(entry => not rows.has(entry.row))
    or added.all(symbol => parts.is_sign(symbol))
      and choice.chosen.any(entry => not places.has(place_of(entry)))
}

// Whether a legend names more of the `marked` symbols than another, or as many and more beaches.
fn names_more(choice: Choice, other: Choice, marked: Set<Char>) -> Bool {
  (count_named(choice, marked), count_beaches(choice))
    > (count_named(other, marked), count_beaches(other))
}

fn count_named(choice: Choice, marked: Set<Char>) -> Size {
  symbols_of(choice.chosen).intersection(marked).size
}

// Each beach needs a symbol and a name of its own.
fn count_beaches(choice: Choice) -> Size {
  names = Set.of(choice.chosen.map(entry => (entry.row, entry.name.span.first)))
  min(symbols_of(choice.chosen).size, names.size)
}

fn place_of(entry: Entry) -> (Size, Span, Side) {
  (entry.row, entry.sample.span, entry.sample.side)
}
