// Gives each plot on a page its own legend.
//
// A legend between two plots could belong to either. The legends are dealt out twice, once from the
// top of the page and once from the bottom. If every plot has just one, the two deals agree. If
// not, one of them is shifted by a plot, which would put the wrong names on the beaches.
import ../frame { Frame }
import ../page { Page }
import ./area { Place }
import ./groups { Choice }
import ./legend

// Returns a choice for each frame, or none where it can't be told which legend is the frame's.
pub fn pair_up(page: Page, frames: [Frame]) -> List<Choice?> {
  choices = settle(page, frames, may_lack_legend: false)
  if frames.all(frame => frame.is_readable) { return choices }

  // A plot that can't be read may have lost its legend, or be a table that never had one.
  others = settle(page, frames, may_lack_legend: true)
  if unsettled(frames, others) < unsettled(frames, choices) { others } else { choices }
}

fn unsettled(frames: [Frame], choices: [Choice?]) -> Int {
  var count = 0
  for index, frame in frames {
    if frame.is_readable and choices[index] is none { count += 1 }
  }

  count
}

// With `may_lack_legend`, a plot that can't be read only takes a legend that's attached to it.
fn settle(page: Page, frames: [Frame], may_lack_legend: Bool) -> List<Choice?> {
  downward = deal_downward(page, frames, may_lack_legend)
  upward = deal_upward(page, frames, may_lack_legend)
  List.filled_by(frames.size, index => {
    options = [downward[index], upward[index]]
    if meaning(options[0]) == meaning(options[1]) { return options[0] }
    attached = options.filter(choice => is_attached(page, frames, index, choice))
    if attached is [choice] { choice } else { none }
  })
}

// The first row after the plot before this one.
pub fn room_start(page: Page, frames: [Frame], index: Size) -> Size {
  if index == 0 {
    0
  } else {
    min(frames[index - 1].label_row(page) + 1, frames[index].top)
  }
}

fn room_end(page: Page, frames: [Frame], index: Size) -> Size {
  frames.get(index + 1)?.top else page.height()
}

fn deal_downward(page: Page, frames: [Frame], may_lack_legend: Bool) -> List<Choice> {
  var choices = List<Choice>(), taken_to = 0
  for index, frame in frames {
    from = max(room_start(page, frames, index), taken_to)
    shared: Place? = if index + 1 < frames.size { :below } else { none }
    choice = legend.choose(page, frame, from, room_end(page, frames, index), shared)
    is_kept = frame.is_readable or not may_lack_legend or is_attached(page, frames, index, choice)
    if is_kept and choice.chosen.last() is some(entry) { taken_to = entry.row + 1 }
    choices.push(choice)
  }

  choices
}

fn deal_upward(page: Page, frames: [Frame], may_lack_legend: Bool) -> List<Choice> {
  var choices = List<Choice>(), taken_from = page.height()
  for index, frame in reverse frames {
    to = min(room_end(page, frames, index), taken_from)
    shared: Place? = if index > 0 { :above } else { none }
    choice = legend.choose(page, frame, room_start(page, frames, index), to, shared)
    is_kept = frame.is_readable or not may_lack_legend or is_attached(page, frames, index, choice)
    if is_kept and choice.chosen.first() is some(entry) { taken_from = entry.row }
    choices.push(choice)
  }

  choices.reversed()
}

fn meaning(choice: Choice) -> Set<(Char, Text)> {
  Set.of(choice.chosen.map(entry => (entry.sample.symbol, entry.name.text)))
}

// Whether blank lines set a legend further apart from the neighboring plot than from this one.
fn is_attached(page: Page, frames: [Frame], index: Size, choice: Choice) -> Bool {
  frame = frames[index]
  not choice.chosen.is_empty() and choice.chosen.all(entry => {
    row = entry.row
    if row < frame.top and index > 0 {
      widest_gap(page, row, frame.top) < widest_gap(page, room_start(page, frames, index), row)
    } else if row > frame.bottom and index + 1 < frames.size {
      widest_gap(page, frame.label_row(page), row) < widest_gap(page, row, frames[index + 1].top)
    } else {
      true
    }
  })
}

// The most blank rows that come together between two rows.
fn widest_gap(page: Page, from: Size, to: Size) -> Int {
  var widest = 0, gap = 0
  for row in from..to {
    gap = if page.width(row) == 0 { gap + 1 } else { 0 }
    widest = max(widest, gap)
  }

  widest
}
