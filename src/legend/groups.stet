// Decides which of the entries around a plot are its legend.
//
// A title, a footnote or a mark beside a word can look like an entry. So entries are put in groups
// that are written alike and are close together, and the group that explains the most of the plot's
// symbols wins. Equally good groups are all chosen, and the legend is refused if they disagree.
import ./area { Area, Place }
import ./entries { Entry, Found, is_name_in, symbols_of }
import ./notices
import ./writing

data Group { entries: List<Entry>, place: Place, is_headed: Bool }

fn Group.first_row(self) -> Size { @entries[0].row }
fn Group.last_row(self) -> Size { @entries[@entries.size - 1].row }

// The entries that make a legend, all those that they were chosen from, and the notices among
// those.
pub data Choice {
  chosen: List<Entry>,
  candidates: List<Entry>,
  notices: List<Entry>,
  undrawn: Set<Char>,
}

// Returns the chosen entries, and any others that have the same symbol and name as one of them.
pub fn Choice.with_copies(self) -> List<Entry> {
  @chosen + @candidates.filter(entry => {
    @chosen.any(
      own => own.sample.symbol == entry.sample.symbol and own.name.text == entry.name.text
    )
  })
}

// A neighboring plot may own a legend on the area's shared side, so only the nearest one there is
// taken, and only as a last resort.
pub fn choose(area: Area, found: Found) -> Choice {
  var groups = groups_of(area, found)

  // The notices are left out after the grouping, so that one doesn't split a legend in two.
  ignored =
    groups.flat_map(group => notices.among(group.entries, found.entries, area.page, area.frame))
  for edit group in groups { group.entries.retain(entry => not ignored.has(entry)) }
  groups.retain(group => not group.entries.is_empty())
  chosen = best_groups(groups, area.used, area.shared)
    .flat_map(group => group.entries)
    .sorted_by(entry => entry.row)

  // A notice starts with its sign, so a symbol after it is a mark.
  leading = ignored.filter(entry => entry.sample.side is :before)
  candidates = found.entries.filter(
    entry => leading.has(entry) or not is_name_in(leading, entry.row, entry.name)
  ) + found.distant_copies(chosen)
  Choice { chosen, candidates, notices: leading, undrawn: found.undrawn }
}

fn groups_of(area: Area, found: Found) -> List<Group> {
  var groups = List<Group>(), latest = Map<(writing.Side, Bool), Size>()
  for entry in found.entries {
    if is_caption(entry, area.used) { continue }
    row = entry.row
    place = area.place_of(row)
    form = (entry.sample.side, entry.sample.is_explicit)
    if latest.get(form) is some(index)
        and groups[index].place == place
        and row - groups[index].last_row()
          <= (if place is :within { entries.max_row_gap } else { 1 })
        and not found.heading_rows.any(heading => groups[index].last_row() < heading <= row) {
      groups[index].entries.push(entry)
    } else {
      latest[form] = groups.size
      is_headed = found.heading_rows.any(heading => row - 2 <= heading <= row)
      groups.push(Group { entries: [entry], place, is_headed })
    }
  }

  groups
}

// "A week of swell", "3 January" and "Time (h)" only look like entries.
fn is_caption(entry: Entry, used: Set<Char>) -> Bool {
  symbol = entry.sample.symbol
  name = entry.name.text
  is_plain = entry.sample.side is :before and not entry.sample.is_explicit and entry.sample.gap == 1
  if is_plain and symbol is 'A' | 'a' | 'I' and name.has(' ') and name[0] is 'a'..='z' {
    return true
  }

  names_an_axis = name.lower_ascii()
    .words()
    .any(word => word is "time" | "date" | "height" | "heights" | "unit" | "units")
  not used.has(symbol) and (names_an_axis or is_plain and symbol.is_digit())
}

fn Group.explained(self, used: Set<Char>) -> Int {
  symbols_of(@entries).count(symbol => used.has(symbol))
}

// How plainly a group says that it's a legend.
fn Group.strength(self) -> Int {
  if @is_headed { 2 } else if @entries[0].sample.is_explicit { 1 } else { 0 }
}

fn best_groups(groups: [Group], used: Set<Char>, shared: Place?) -> List<Group> {
  plausible = groups.filter(group => group.explained(used) > 0 or group.strength() > 0)
  var best = highest(plausible, group => group.explained(used))
  if best.any(group => group.place != shared) {
    best.retain(group => group.place != shared)
  } else if shared == :below and best.first()?.last_row() is some(end) {
    best.retain(group => group.first_row() <= end)
  } else if best.last()?.first_row() is some(start) {
    best.retain(group => group.last_row() >= start)
  }

  best = highest(highest(best, group => group.strength()), group => group.entries.size)

  // The plot's lines may pass the other side of the names, where they aren't drawn like ***A***.
  drawn = best.filter(
    group => group.place is :within and group.entries.all(entry => entry.sample.line is not none)
  )
  if drawn.is_empty() { return best }
  drawn + best.filter(group => group.place is not :within)
}

fn highest(groups: [Group], score: fn(Group) -> Int) -> List<Group> {
  top = groups.map(group => score(group)).max() else return []
  groups.filter(group => score(group) == top)
}
