// Decides which of the entries around a plot are its legend.
//
// A title, a footnote or a mark beside a word can look like an entry. So entries are put in groups
// that are written alike and are close together, and the group that explains the most of the plot's
// symbols wins. If equally good groups disagree, that's reported.
import ../frame { Frame }
import ../page { Page }
import ../problem { Problem }
import ./entries { Entry, Found, symbols_of }
import ./lineup
import ./meaning
import ./notices
import ./whole_names
import ./writing { Phrase }

pub data Beach { symbol: Char, name: Text }

pub type Legend {
  pub readonly beaches: List<Beach>,
  pub readonly overlaps: Set<Char>,  // Symbols that cover several beaches, such as "# = both".
  pub readonly no_data: Set<Char>,   // Symbols that say only that a height is missing.
  pub readonly lines: Set<Char>,     // Characters that only join marks.
  pub readonly entries: List<Entry>,
  pub readonly lookalikes: List<Entry>,  // Symbols beside other writing, which may be a legend too.
  pub readonly notices: List<Entry>,     // Such as "(c) Surfline".
  pub readonly undrawn: Set<Char>,       // Capitals and digits that may be words of a name.
  pub readonly warnings: List<Problem>,
}
  // Each beach has the name and the symbol of one entry.
  claim every beach in @beaches {
    any entry in @entries { is_entry_of(entry, beach) }
  }

  // No mark is read for two beaches, and no beach is listed twice.
  claim every later in 0..@beaches.size {
    every earlier in 0..later {
      @beaches[earlier].symbol != @beaches[later].symbol
        and @beaches[earlier].name != @beaches[later].name
    }
  }

  // `Frame.cleared_row` draws the axes and the ticks as |, so that they can't be marks.
  claim not @has('|')

pub spec fn is_entry_of(entry: Entry, beach: Beach) -> Bool {
  entry.sample.symbol == beach.symbol and entry.name.text == beach.name
}

pub fn Legend.has(self, symbol: Char) -> Bool {
  @beaches.any(beach => beach.symbol == symbol) or @is_stand_in(symbol)
}

// Whether a symbol is named, but as something other than a beach.
pub fn Legend.is_stand_in(self, symbol: Char) -> Bool {
  @overlaps.has(symbol) or @no_data.has(symbol)
}

// Whether a cell is in an entry or a notice: in its name or its sample, or between them.
pub fn Legend.covers(self, row: Int, column: Int) -> Bool {
  @entries.any(entry => entry.row == row and entry.span().has(column))
    or @notices.any(notice => notice.row == row and notice.span().has(column))
}

pub type Place = above | within | below

data Group { entries: List<Entry>, place: Place, is_headed: Bool }

fn Group.first_row(self) -> Size { @entries[0].row }
fn Group.last_row(self) -> Size { @entries[@entries.size - 1].row }

// The entries that make a legend, all those that they were chosen from, and the notices among
// those.
pub data Choice {
  chosen: List<Entry>,
  candidates: List<Entry>,
  notices: List<Entry>,
  undrawn: Set<Char>,
}

// Looks in the rows from `from` up to `to`. A neighboring plot may own a legend on the `shared`
// side, so only the nearest one there is taken, and only as a last resort.
pub fn choose(page: Page, frame: Frame, from: Size, to: Size, shared: Place?) -> Choice {
  found = entries.find_all(page, frame, from, to)
  plain = choice_among(found, page, frame, shared)
  if found.in_parts.is_empty() { return plain }
  whole_names.choose(page, frame, plain, found.in_parts, kept => {
    choice_among(entries.find_all(page, frame, from, to, kept), page, frame, shared)
  })
}

fn choice_among(found: Found, page: Page, frame: Frame, shared: Place?) -> Choice {
  used = symbols_in(page, frame)
  var groups = groups_of(found, frame, used)

  // The notices are left out after the grouping, so that one doesn't split a legend in two.
  ignored = groups.flat_map(group => notices.among(group.entries, found.entries, page, frame))
  for edit group in groups { group.entries.retain(entry => not ignored.has(entry)) }
  groups.retain(group => not group.entries.is_empty())
  chosen =
    best_groups(groups, used, shared).flat_map(group => group.entries).sorted_by(entry => entry.row)

  // A notice starts with its sign, so a symbol after it is a mark.
  leading = ignored.filter(entry => entry.sample.side is :before)
  candidates = found.entries.filter(
    entry => leading.has(entry) or not is_name_in(leading, entry.row, entry.name)
  ) + found.distant_copies(chosen)
  Choice { chosen, candidates, notices: leading, undrawn: found.undrawn }
}

pub fn Choice.legend(self, frame: Frame) -> Legend {
  // Each entry gives a beach, unless it's a stand-in or it can't be told from the axes.
  claim if succeeds {
    result.entries.size == @chosen.size and every entry in result.entries {
      is_drawn_like_axes(entry.sample.symbol)
        or result.is_stand_in(entry.sample.symbol)
        or any beach in result.beaches { is_entry_of(entry, beach) }
    }
  }

  chosen = @chosen.map(entry => if frame.has(entry.row, entry.name.span.last) {
    lineup.without_marks(entry, @chosen)
  } else {
    entry
  })

  if chosen.is_empty() {
    fail Problem {
      row: frame.top,
      message: "no legend was found. Add one, such as \"Key: * = Bondi\"",
    }
  }

  check_untouched(chosen)
  check_agreement(chosen)
  var legend = Legend {
    beaches: [],
    overlaps: Set(),
    no_data: Set(),
    lines: Set.of(chosen.filter_map(entry => entry.sample.line)),
    entries: chosen,
    lookalikes: @candidates.filter(entry => not is_name_in(chosen, entry.row, entry.name)),
    notices: @notices,
    undrawn: @undrawn,
    warnings: [],
  }

  names = chosen.map(entry => entry.name.text)
  for entry in chosen {
    (symbol, name) = (entry.sample.symbol, entry.name.text)
    is_flanked = entry.sample.side is :after
      and chosen.any(
        other => other.row == entry.row
          and other.name == entry.name
          and other.sample.side is :before
          and frame.has(other.row, other.sample.span.first)
      )
    if is_flanked {
      legend.warnings.push(Problem {
        row: entry.row,
        message: "the {symbol} on each side of \"{name}\" was skipped, since either could be the legend's",
      })
    }

    // A last mark and a sample beyond the axes may together look like a longer sample.
    span = entry.sample.span
    crosses_end = entry.sample.line is none
      and span.first <= frame.right < span.last
      and frame.has(entry.row, span.first)
    if entry.sample.clarity is :doubtful or crosses_end {
      legend.warnings.push(Problem {
        row: entry.row,
        message: "each {symbol} beside \"{name}\" was skipped, since any could be the legend's",
      })
    }

    if is_drawn_like_axes(symbol) {
      legend.warnings.push(Problem {
        row: entry.row,
        message: "\"{name}\" was skipped, since its symbol {symbol} can't be told from the plot's lines",
      })
    } else {
      match meaning.of(name, names) {
        :beach => legend.beaches.push_unique(Beach { symbol, name })
        :overlap => legend.overlaps.add(symbol)
        :no_data => legend.no_data.add(symbol)
      }
    }
  }

  legend
}

// A + is the exception, since its ticks and corners can be told by where they are.
fn is_drawn_like_axes(symbol: Char) -> Bool {
  frame.is_line(symbol) and symbol != '+' or symbol == page.blot
}

fn symbols_in(page: Page, frame: Frame) -> Set<Char> {
  var used = Set<Char>()
  for row in frame.top..=frame.bottom {
    used.extend(frame.cleared_row(page, row).first_items(frame.right + 1))
  }

  used.retain(symbol => not is_drawn_like_axes(symbol))
  used
}

fn groups_of(found: Found, frame: Frame, used: Set<Char>) -> List<Group> {
  var groups = List<Group>(), latest = Map<(writing.Side, Bool), Size>()
  for entry in found.entries {
    if is_caption(entry, used) { continue }
    row = entry.row
    place: Place = if row < frame.top {
      :above
    } else if row <= frame.bottom {
      :within
    } else {
      :below
    }

    form = (entry.sample.side, entry.sample.is_explicit)
    if latest.get(form) is some(index)
        and groups[index].place == place
        and row - groups[index].last_row()
          <= (if place is :within { entries.max_row_gap } else { 1 })
        and not found.heading_rows.any(heading => groups[index].last_row() < heading <= row) {
      groups[index].entries.push(entry)
    } else {
      latest[form] = groups.size
      is_headed = found.heading_rows.any(heading => row - 2 <= heading <= row)
      groups.push(Group { entries: [entry], place, is_headed })
    }
  }

  groups
}

// "A week of swell", "3 January" and "Time (h)" only look like entries.
fn is_caption(entry: Entry, used: Set<Char>) -> Bool {
  symbol = entry.sample.symbol
  name = entry.name.text
  is_plain = entry.sample.side is :before and not entry.sample.is_explicit and entry.sample.gap == 1
  if is_plain and symbol is 'A' | 'a' | 'I' and name.has(' ') and name[0] is 'a'..='z' {
    return true
  }

  names_an_axis = name.lower_ascii()
    .words()
    .any(word => word is "time" | "date" | "height" | "heights" | "unit" | "units")
  not used.has(symbol) and (names_an_axis or is_plain and symbol.is_digit())
}

fn Group.explained(self, used: Set<Char>) -> Int {
  symbols_of(@entries).count(symbol => used.has(symbol))
}

// How plainly a group says that it's a legend.
fn Group.strength(self) -> Int {
  if @is_headed { 2 } else if @entries[0].sample.is_explicit { 1 } else { 0 }
}

fn best_groups(groups: [Group], used: Set<Char>, shared: Place?) -> List<Group> {
  plausible = groups.filter(group => group.explained(used) > 0 or group.strength() > 0)
  var best = highest(plausible, group => group.explained(used))
  if best.any(group => group.place != shared) {
    best.retain(group => group.place != shared)
  } else if shared == :below and best.first()?.last_row() is some(end) {
    best.retain(group => group.first_row() <= end)
  } else if best.last()?.first_row() is some(start) {
    best.retain(group => group.last_row() >= start)
  }

  best = highest(highest(best, group => group.strength()), group => group.entries.size)

  // The plot's lines may pass the other side of the names, where they aren't drawn like ***A***.
  drawn = best.filter(
    group => group.place is :within and group.entries.all(entry => entry.sample.line is not none)
  )
  if drawn.is_empty() { return best }
  drawn + best.filter(group => group.place is not :within)
}

fn highest(groups: [Group], score: fn(Group) -> Int) -> List<Group> {
  top = groups.map(group => score(group)).max() else return []
  groups.filter(group => score(group) == top)
}

fn check_untouched(entries: [Entry]) {
  entry = entries.first_where(each => each.sample.clarity is :touched) else return
  fail Problem {
    row: entry.row,
    message: "the legend is unclear: something touches the sample of \"{entry.name.text}\", and no untouched sample lines up with it",
  }
}

fn check_agreement(entries: [Entry]) {
  claim if succeeds {
    every one in entries {
      every other in entries {
        (one.sample.symbol == other.sample.symbol) == (one.name.text == other.name.text)
      }
    }
  }

  var names = Map<Char, Text>(), symbols = Map<Text, Char>()
  for index, entry in entries {
    invariant every done in entries[..index] {
      names.get(done.sample.symbol) == done.name.text
        and symbols.get(done.name.text) == done.sample.symbol
    }

    (row, symbol, name) = (entry.row, entry.sample.symbol, entry.name.text)
    if names.get(symbol) is some(other) and other != name {
      fail Problem {
        row,
        message: "the legend is unclear: {symbol} could be \"{other}\" or \"{name}\"",
      }
    }

    if symbols.get(name) is some(other) and other != symbol {
      fail Problem {
        row,
        message: "the legend is unclear: \"{name}\" could be {other} or {symbol}",
      }
    }

    names[symbol] = name
    symbols[name] = symbol
  }

  for entry in entries {
    if entry.sample.line is some(line) and names.get(line) is some(name) {
      fail Problem {
        row: entry.row,
        message: "the legend is unclear: {line} could be \"{name}\" or the line of \"{entry.name.text}\"",
      }
    }
  }
}

// Whether a phrase is the name in one of the entries, or a part of it.
pub fn is_name_in(entries: [Entry], row: Size, phrase: Phrase) -> Bool {
  entries.any(entry => entry.row == row and entry.name.span.has(phrase.span.first))
}
