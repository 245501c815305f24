// Finds a plot's legend, and says what each of its symbols stands for.
//
// A legend is made of entries. Each has a name and a sample, which is its symbol as the legend
// draws it, such as the --*-- of "--*-- Bondi". The files of this folder act in this order:
//
// 1. `pairing` shares out a page's rows among its plots, and calls `choose` for each plot.
// 2. `area` holds the rows that are to be searched.
// 3. `entries` finds all that could be an entry there. For that, `writing` finds each row's
//    phrases, `parts` and `lone_symbols` join those that are one name, and `writing` finds their
//    samples. In the plot's own rows, `slot` and `lineup` then part each sample from the marks that
//    touch it.
// 4. `groups` chooses the entries that are the legend, leaving out any that `notices` finds.
// 5. `whole_names` runs steps 3 and 4: first with no parts joined, and up to twice more if joining
//    some could change the legend.
// 6. `Legend.new` checks the choice that `pairing` settled on. `meaning` says which of its names
//    are beaches, and `doubts` warns of the marks that its samples may have cost.
// 7. `covered_names` refuses the legend, or warns, if something is printed over a name.
//
// Several of the steps ask `drawn` whether a symbol has marks.
import ../frame { Frame }
import ../page { Page }
import ../problem { Problem }
import ./area { Area, Place }
import ./doubts
import ./drawn { is_drawn_like_axes }
import ./entries { Entry, is_name_in }
import ./groups { Choice }
import ./lineup
import ./meaning
import ./whole_names

pub data Beach { symbol: Char, name: Text }

pub type Legend {
  pub readonly beaches: List<Beach>,
  pub readonly overlaps: Set<Char>,  // Symbols that cover several beaches, such as "# = both".
  pub readonly no_data: Set<Char>,   // Symbols that say only that a height is missing.
  pub readonly lines: Set<Char>,     // Characters that only join marks.
  pub readonly entries: List<Entry>,
  pub readonly lookalikes: List<Entry>,  // Symbols beside other writing, which may be a legend too.
  pub readonly notices: List<Entry>,     // Such as "(c) Surfline".
  pub readonly undrawn: Set<Char>,       // Capitals and digits that may be words of a name.
  pub readonly warnings: List<Problem>,
}
  // Each beach has the name and the symbol of one entry.
  claim every beach in @beaches {
    any entry in @entries { is_entry_of(entry, beach) }
  }

  // No mark is read for two beaches, and no beach is listed twice.
  claim every later in 0..@beaches.size {
    every earlier in 0..later {
      @beaches[earlier].symbol != @beaches[later].symbol
        and @beaches[earlier].name != @beaches[later].name
    }
  }

  // `Frame.cleared_row` draws the axes and the ticks as |, so that they can't be marks.
  claim not @has('|')

pub spec fn is_entry_of(entry: Entry, beach: Beach) -> Bool {
  entry.sample.symbol == beach.symbol and entry.name.text == beach.name
}

pub fn Legend.has(self, symbol: Char) -> Bool {
  @beaches.any(beach => beach.symbol == symbol) or @is_stand_in(symbol)
}

// Whether a symbol is named, but as something other than a beach.
pub fn Legend.is_stand_in(self, symbol: Char) -> Bool {
  @overlaps.has(symbol) or @no_data.has(symbol)
}

// Whether a character is taken for a grid or for a line between marks, unless it's a symbol.
pub fn Legend.is_decoration(self, char: Char) -> Bool {
  frame.is_line(char) and char != '+' or char is '.' | ':' | ',' | '·' or @lines.has(char)
}

// Whether a cell is in an entry or a notice: in its name or its sample, or between them.
pub fn Legend.covers(self, row: Int, column: Int) -> Bool {
  @entries.any(entry => entry.row == row and entry.span().has(column))
    or @notices.any(notice => notice.row == row and notice.span().has(column))
}

// Looks in the rows from `from` up to `to`. A neighboring plot may own a legend on the `shared`
// side.
pub fn choose(page: Page, frame: Frame, from: Size, to: Size, shared: Place?) -> Choice {
  whole_names.choose(Area(page, frame, from, to, shared))
}

pub fn Legend.new(choice: Choice, frame: Frame) -> Legend {
  // Each entry gives a beach, unless it's a stand-in or it can't be told from the axes.
  claim if succeeds {
    result.entries.size == choice.chosen.size and every entry in result.entries {
      is_drawn_like_axes(entry.sample.symbol)
        or result.is_stand_in(entry.sample.symbol)
        or any beach in result.beaches { is_entry_of(entry, beach) }
    }
  }

  chosen = choice.chosen.map(entry => trimmed(entry, choice.chosen, frame))
  check_found(chosen, frame)
  check_untouched(chosen)
  check_agreement(chosen)
  symbols = by_meaning(chosen)
  Legend {
    beaches: symbols.beaches,
    overlaps: symbols.overlaps,
    no_data: symbols.no_data,
    lines: Set.of(chosen.filter_map(entry => entry.sample.line)),
    entries: chosen,
    lookalikes: choice.candidates.filter(entry => not is_name_in(chosen, entry.row, entry.name)),
    notices: choice.notices,
    undrawn: choice.undrawn,
    warnings: chosen.flat_map(entry => doubts.warnings(entry, chosen, frame)),
  }
}

// A name that's inside the plot may have taken in the marks after it.
fn trimmed(entry: Entry, legend: [Entry], frame: Frame) -> Entry {
  if frame.has(entry.row, entry.name.span.last) {
    lineup.without_marks(entry, legend)
  } else {
    entry
  }
}

data Symbols { beaches: List<Beach> = [], overlaps: Set<Char> = Set(), no_data: Set<Char> = Set() }

fn by_meaning(entries: [Entry]) -> Symbols {
  claim every entry in entries {
    symbol = entry.sample.symbol
    is_drawn_like_axes(symbol)
      or result.overlaps.has(symbol)
      or result.no_data.has(symbol)
      or any beach in result.beaches { is_entry_of(entry, beach) }
  }

  names = entries.map(entry => entry.name.text)
  var symbols = Symbols {}
  for entry in entries {
    (symbol, name) = (entry.sample.symbol, entry.name.text)
    if is_drawn_like_axes(symbol) { continue }
    match meaning.of(name, names) {
      :beach => symbols.beaches.push_unique(Beach { symbol, name })
      :overlap => symbols.overlaps.add(symbol)
      :no_data => symbols.no_data.add(symbol)
    }
  }

  symbols
}

fn check_found(entries: [Entry], frame: Frame) {
  if not entries.is_empty() { return }
  fail Problem {
    row: frame.top,
    message: "no legend was found. Add one, such as \"Key: * = Bondi\"",
  }
}

fn check_untouched(entries: [Entry]) {
  entry = entries.first_where(each => each.sample.clarity is :touched) else return
  fail Problem {
    row: entry.row,
    message: "the legend is unclear: something touches the sample of \"{entry.name.text}\", and no untouched sample lines up with it",
  }
}

fn check_agreement(entries: [Entry]) {
  claim if succeeds {
    every one in entries {
      every other in entries {
        (one.sample.symbol == other.sample.symbol) == (one.name.text == other.name.text)
      }
    }
  }

  var names = Map<Char, Text>(), symbols = Map<Text, Char>()
  for index, entry in entries {
    invariant every done in entries[..index] {
      names.get(done.sample.symbol) == done.name.text
        and symbols.get(done.name.text) == done.sample.symbol
    }

    (row, symbol, name) = (entry.row, entry.sample.symbol, entry.name.text)
    if names.get(symbol) is some(other) and other != name {
      fail Problem {
        row,
        message: "the legend is unclear: {symbol} could be \"{other}\" or \"{name}\"",
      }
    }

    if symbols.get(name) is some(other) and other != symbol {
      fail Problem {
        row,
        message: "the legend is unclear: \"{name}\" could be {other} or {symbol}",
      }
    }

    names[symbol] = name
    symbols[name] = symbol
  }

  for entry in entries {
    if entry.sample.line is some(line) and names.get(line) is some(name) {
      fail Problem {
        row: entry.row,
        message: "the legend is unclear: {line} could be \"{name}\" or the line of \"{entry.name.text}\"",
      }
    }
  }
}
