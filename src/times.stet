// Calibrates the x axis, and says which time each column stands for.
import ./frame { Frame }
import ./number
import ./page { Page }
import ./problem { Problem }
import ./range { Range }
import ./scale { Label, Line, Scale }
import ./stamp { day_seconds }
import ./time_labels { TimeLabel }
import ./timeline { Stamps, Timeline }

// A reading in this column was taken between `earliest` and `latest`, at about the time `name`.
// `value` and `window` are the same times as numbers on the axis's timeline.
pub data Time { column: Size, name: Text, earliest: Text, latest: Text, value: Int, window: Range }

// A label's time, and the column that's named after it.
data Anchor { column: Size, value: Int }

pub type TimeAxis {
  is_exact: Bool,  // Each tick was taken to be in the middle of its column.
  frame: Frame,
  printed: List<TimeLabel>,
  timeline: Timeline,
  scale: Scale,
  labels: List<Label>,
}
  // There's no axis for labels that fit no line.
  claim any line: Line { line.passes(@labels) }

// With `is_cautious`, no tick is assumed to be in the middle of its column.
pub fn calibrate(page: Page, frame: Frame, is_cautious: Bool) -> TimeAxis {
  row = frame.label_row(page)
  labels = time_labels.find_all(page, frame)
  if labels.size < 2 {
    fail Problem { row: frame.bottom, message: "the time axis needs at least two labels under it" }
  }

  timelines = timeline.interpretations(stamps_of(labels))
  if fit(frame, labels, timelines, is_cautious) is some(axis) { return axis }
  listed = labels.map(label => label.text).join(", ")
  fail Problem { row, message: "the time labels {listed} fit no linear scale" }
}

// The anchor is the first label with a date under it, if there are only clock labels before that.
// Otherwise it's the first of all.
fn stamps_of(labels: [TimeLabel]) -> Stamps {
  stamps = labels.map(label => label.stamp)
  first_dated = labels.find_where(label => label.has_day_under) else 0
  clocks = stamps[..first_dated].filter_map(each => each.clock())
  index = if clocks.size == first_dated { first_dated } else { 0 }
  Stamps { clocks_before: clocks[..index], anchor: stamps[index], after: stamps[index + 1..] }
}

pub fn TimeAxis.stamps(self) -> Stamps { stamps_of(@printed) }

pub fn TimeAxis.has_day_under(self) -> Bool { @printed.any(label => label.has_day_under) }

// Fits the same labels again, once more is known of their times.
pub fn TimeAxis.refitted(self, timeline: Timeline, is_cautious: Bool) -> TimeAxis? {
  fit(@frame, @printed, [timeline], is_cautious)
}

fn fit(frame: Frame, labels: [TimeLabel], timelines: [Timeline], is_cautious: Bool) -> TimeAxis? {
  for is_exact in [true, false] {
    if is_exact and is_cautious { continue }
    for timeline in timelines {
      placed = place(labels, timeline)
      fitted = if is_exact { scale.fit_exactly(placed) } else { scale.fit_loosely(placed) }
      if fitted is some(scale) {
        return TimeAxis { is_exact, frame, printed: labels, timeline, scale, labels: placed }
      }
    }
  }

  none
}

fn place(labels: [TimeLabel], timeline: Timeline) -> List<Label> {
  List.filled_by(labels.size, index => Label {
    value: timeline.values[index],
    first: labels[index].columns.first,
    last: labels[index].columns.last,
  })
}

// Returns the times that a plot speaks of, in order: those with a mark, those with a label, and
// those that evenly spaced marks skip. `marked` is the columns that have marks, in order.
pub fn TimeAxis.times(self, marked: [Size]) -> List<Time> {
  claim if succeeds {
    every column in marked {
      any time in result { time.column == column }
    }
  }

  var columns = Set.of(marked), anchors = List<Anchor>()
  columns.extend(grid_of(marked))
  for label in @labels {
    invariant every column in marked { columns.has(column) }

    under = marked.filter(column => label.first <= column <= label.last)
    column = @column_of(label, under)
    anchors.push(Anchor { column, value: label.value })
    if not @frame.has(@frame.bottom, column) { continue }
    if under.is_empty() and not columns.any(each => label.first <= each <= label.last) {
      columns.add(column)
    }
  }

  sorted = columns.keys().sorted()
  prove every column in marked { sorted.has(column) }
  values = sorted.map(column => @estimate(column, anchors))
  var times = List<Time>()
  for index, column in sorted {
    invariant times.size == index and every done in 0..index { times[done].column == sorted[done] }

    window = @window(column)
    (first, last) = (values[0], values[values.size - 1])
    times.push(Time {
      column,
      name: @timeline.format(values[index], first, last) else fail @out_of_range(),
      earliest: @timeline.format(window.low, first, last) else fail @out_of_range(),
      latest: @timeline.format(window.high, first, last) else fail @out_of_range(),
      value: values[index],
      window,
    })
  }

  times
}

// If the columns are all on a regular grid, returns each column of it from the first to the last.
fn grid_of(columns: [Size]) -> List<Size> {
  if columns.size < 2 { return [] }
  gaps = List.filled_by(columns.size - 1, index => columns[index + 1] - columns[index])
  stride = gaps.min() else panic("two columns have a gap")
  if gaps.any(gap => gap % stride != 0) { return [] }
  List.filled_by(gaps.sum() / stride + 1, index => Size(columns[0] + index * stride))
}

// A label with no tick stands for the one column of marks over it, or else for its likeliest
// column.
fn TimeAxis.column_of(self, label: Label, marked: [Size]) -> Size {
  if marked is [only] and @window(only).low <= label.value <= @window(only).high { return only }
  var nearest = label.first
  for column in label.first..=label.last {
    if (@middle(column) - label.value).abs() < (@middle(nearest) - label.value).abs() {
      nearest = column
    }
  }

  nearest
}

fn TimeAxis.range_of(self, column: Size) -> Range {
  @scale.range_of(column) else fail @out_of_range()
}

fn TimeAxis.middle(self, column: Size) -> i128 {
  range = @range_of(column)
  (i128(range.low) + range.high).floor_div(2)
}

fn TimeAxis.window(self, column: Size) -> Range {
  range = @range_of(column)
  range.rounded_out(@fine_step(range)) else fail @out_of_range()
}

// Returns the time to call a column by, which is always in its window.
fn TimeAxis.estimate(self, column: Size, anchors: [Anchor]) -> Int {
  window = @window(column)
  if not @is_exact
      and @by_labels(column, anchors) is some(value)
      and window.low <= value <= window.high {
    return Int(value)
  }

  Int(nearest_multiple(@middle(column), @fine_step(@range_of(column))))
}

// Counts on from the nearest label. That's only good to about a column, so it's rounded to match.
fn TimeAxis.by_labels(self, column: Size, anchors: [Anchor]) -> i128? {
  nearest = try anchors.min_by(anchor => (anchor.column - column).abs())
  if nearest.column == column { return nearest.value }
  (first, last) = (anchors[0], anchors[anchors.size - 1])
  (rise, run) = (i128(last.value) - first.value, last.column - first.column)
  if run <= 0 { return none }
  nearest_multiple(nearest.value + rise * (column - nearest.column) / run, @round_step(rise / run))
}

fn nearest_multiple(value: i128, step: Int) -> i128 { (value + step / 2).floor_div(step) * step }

// A step that's small beside the range.
fn TimeAxis.fine_step(self, range: Range) -> Int {
  if @timeline.style is :count(_) { return number.precision(range.low, range.high) }
  if i128(range.high) - range.low >= 600 { 60 } else { 1 }
}

// The largest round step that's no more than the width, where there is one.
fn TimeAxis.round_step(self, width: i128) -> Int {
  if @timeline.style is not :count(_) {
    return [day_seconds, 3600, 600, 60].first_where(step => step <= width) else 1
  }

  var step = 1
  while i128(step) * 10 <= width { step *= 10 }
  step
}

fn TimeAxis.out_of_range(self) -> Problem {
  Problem { row: @frame.bottom, message: "the times on this axis are too large or too small" }
}
