// Calibrates the y axis from its labels. Heights are in millionths of the labels' unit.
import ./clues { has_digit }
import ./frame { Frame }
import ./number { Quantity }
import ./page { Page }
import ./problem { Problem }
import ./range { Range }
import ./scale { Label, Line, Scale }
import ./second_scale

part proofs/heights

pub table Kind | adjective: Str {
  linear       | "linear"
  logarithmic  | "logarithmic"
}

// A logarithmic scale is a linear one whose values are logarithms, multiplied by this.
const log_units = 1e14

// How far apart two of those can be, and differ only by rounding.
const log_tolerance = 100

data Fit { kind: Kind, scale: Scale }

pub type HeightAxis {
  pub readonly unit: Text,
  pub readonly is_exact: Bool,  // Each label was taken to be in the middle of its row.
  pub readonly kinds: List<Kind>,
  pub readonly rows: Map<Int, Range>,
}

// Whether a line has each height label on the page within `reach` half cells of its row's middle.
pub spec fn agrees_with_labels(line: Line, page: Page, frame: Frame, reach: Int) -> Bool {
  line.rise > 0 and line.run > 0 and every row in frame.top..=frame.bottom {
    middle = 2 * (frame.bottom - row) + 1
    if label_at(page, row, frame.left) is some(value) {
      line.reaches(value, middle - reach, middle + reach)
    }
  }
}

// Whether a range holds every height that a line puts in a cell.
pub spec fn covers(range: Range, line: Line, cell: Int) -> Bool {
  every height: Int {
    if line.reaches(height, 2 * cell, 2 * cell + 2) { range.holds(height) }
  }
}

pub fn HeightAxis.range_of(self, row: Size) -> Range {
  @rows.get(row) else panic("the row is in the plot")
}

// With `is_cautious`, no label is assumed to be in the middle of its row.
pub fn calibrate(page: Page, frame: Frame, is_cautious: Bool) -> HeightAxis {
  // Whichever linear scale the plotter used, a row's range holds every height that it put there.
  claim if succeeds and result.kinds.has(:linear) {
    every line: Line {
      if agrees_with_labels(line, page, frame, if result.is_exact { 0 } else { 1 }) {
        every row in frame.top..=frame.bottom {
          result.rows.get(row) is some(range) and covers(range, line, frame.bottom - row)
        }
      }
    }
  }

  // Labels that were rounded into rows are only taken as linear if some line passes them all.
  claim if succeeds and result.kinds.has(:linear) and not result.is_exact {
    any line: Line { line.passes(read_labels(page, frame).0) }
  }

  claim if succeeds and is_cautious { not result.is_exact }

  (labels, quantities, texts) = read_labels(page, frame)
  proof same_lines(labels, page, frame)
  if labels.size < 2 {
    fail Problem { row: frame.top, message: "the height axis needs at least two numbers on it" }
  }

  listed = "the height labels {texts.join(", ")}"
  unit = number.shared_unit(quantities)
    else fail Problem { row: frame.top, message: "{listed} have different units" }
  if second_scale.is_shown(page, frame, labels, unit) {
    fail Problem {
      row: frame.top,
      message: "there's a second scale on the right, which isn't supported",
    }
  }

  exact = if is_cautious { none } else { exact_fits(labels) }
  is_exact = exact is not none
  fits = exact else loose_fits(labels)
  if fits.is_empty() {
    fail Problem { row: frame.top, message: "{listed} fit no linear or logarithmic scale" }
  }

  kinds = Set.of(fits.map(fit => fit.kind)).keys()
  prove if kinds.has(:linear) { fits.any(fit => fit.kind is :linear) }

  HeightAxis { unit, is_exact, kinds, rows: row_ranges(fits, frame) }
}

// Returns the labels from the bottom up, and each as a quantity and as it's printed.
fn read_labels(page: Page, frame: Frame) -> (List<Label>, List<Quantity>, List<Text>) {
  claim if succeeds { are_one_to_a_row(result.0) }
  claim if succeeds { are_the_labels(result.0, page, frame) }

  var labels = List<Label>(), quantities = List<Quantity>(), texts = List<Text>()
  for row in reverse frame.top..frame.bottom + 1 {
    (before, text) = split_margin(page.text(row, 0, frame.left)) else continue
    quantity = number.parse(text)
      else fail Problem { row, message: "the height label \"{text}\" isn't a number" }
    if number.is_in(before) {
      fail Problem { row, message: "the height label \"{before} {text}\" has more than one number" }
    }

    cell = frame.bottom - row
    labels.push(Label { value: quantity.millionths, first: cell, last: cell })
    quantities.push(quantity)
    texts.push(text)
  }

  (labels, quantities, texts)
}

fn row_ranges(fits: [Fit], frame: Frame) -> Map<Int, Range> {
  claim if succeeds {
    every row in frame.top..=frame.bottom {
      result.get(row) is some(range) and every line: Line {
        if is_among(line, fits) { covers(range, line, frame.bottom - row) }
      }
    }
  }

  var rows = Map<Int, Range>()
  for row in frame.top..frame.bottom + 1 {
    rows[row] = cell_range(fits, frame.bottom - row)
      else fail Problem { row, message: "the heights in this row are too large" }
  }

  rows
}

// Returns the height that a row is labeled with, if the y axis is in column `left`.
pub fn label_at(page: Page, row: Size, left: Size) -> Int? { label_in(page.text(row, 0, left)) }

pub fn label_in(margin: Str) -> Int? { number.parse((try split_margin(margin)).1)?.millionths }

// Returns the words before the label at the end of a margin, and the label without its tick.
fn split_margin(margin: Str) -> (Text, Text)? {
  var chars = margin.char_list()
  while chars.last() is some(char) and (char == ' ' or frame.is_line(char)) { _ = chars.pop() }
  words = margin.first_chars(chars.size).words().list()
  start = try words.find_last_where(word => has_digit(word))
  if start < words.size - 2 { return none }
  (words[..start].join(" "), words[start..].join(" "))
}

// Returns the scales that have each label in the middle of its row. Two labels fit both kinds of
// scale, and are taken to be linear.
fn exact_fits(labels: [Label]) -> List<Fit>? {
  claim if labels.size >= 2 and are_one_to_a_row(labels) {
    every line: Line {
      if line.centers(labels) { result is some(fits) and is_among(line, fits) }
    }
  }

  if scale.fit_exactly(labels) is some(scale) { return [Fit { kind: :linear, scale }] }
  if fits_of_shortened(labels) is some(fits) { return fits }

  // Logarithms aren't exact, so the ends fix the scale, and the others need only be very close.
  logs = try logarithms(labels)
  if not is_straight(logs, log_tolerance) { return none }
  [Fit { kind: :logarithmic, scale: try scale.fit_exactly([logs[0], logs[logs.size - 1]]) }]
}

// Labels such as 2.00, 2.33 and 2.67 are exact but for their last digit. The scale is then between
// those that go through each end label plus or minus half of that digit. A gentle logarithmic scale
// may have the same labels, and is then covered too.
fn fits_of_shortened(labels: [Label]) -> List<Fit>? {
  (first, last) = (labels[0], labels[labels.size - 1])
  digit = try [1_000_000, 100_000, 10_000, 1000, 100, 10].first_where(
    step => labels.all(label => label.value % step == 0)
  )

  // If the digit isn't small beside a row, labels that are simply wrong would pass too.
  row_height = (i128(last.value) - first.value) / (last.first - first.first)
  if 5 * digit > row_height or not is_straight(labels, digit) { return none }

  may_be_logarithmic = first.value > 0 and is_geometric(labels, digit)
  var fits = List<Fit>()
  for below in [-digit / 2, digit / 2] {
    for above in [-digit / 2, digit / 2] {
      ends = [
        Label { ..first, value: try first.value.checked_add(below) },
        Label { ..last, value: try last.value.checked_add(above) },
      ]

      fits.push(Fit { kind: :linear, scale: try scale.fit_exactly(ends) })
      if may_be_logarithmic {
        fits.push(Fit { kind: :logarithmic, scale: try scale.fit_exactly(try logarithms(ends)) })
      }
    }
  }

  fits
}

// Whether each label is close to the line through the first and the last.
fn is_straight(labels: [Label], tolerance: Int) -> Bool {
  (first, last) = (labels[0], labels[labels.size - 1])
  labels.all(label => {
    rise =
      (i128(last.value) - first.value) * (label.first - first.first) / (last.first - first.first)
    (first.value + rise - label.value).abs() <= tolerance
  })
}

// The same for the logarithmic scale through those two, which have to be above zero.
fn is_geometric(labels: [Label], tolerance: Int) -> Bool {
  (first, last) = (labels[0], labels[labels.size - 1])
  labels.all(label => {
    share = F64(label.first - first.first) / F64(last.first - first.first)
    expected = F64(first.value) * (F64(last.value) / F64(first.value)).pow(share)
    (expected - F64(label.value)).abs() <= F64(tolerance)
  })
}

// Labels that have been rounded into rows may fit both kinds of scale, and then either could be it.
fn loose_fits(labels: [Label]) -> List<Fit> {
  claim if result.any(fit => fit.kind is :linear) {
    every line: Line {
      if line.passes(labels) { is_among(line, result) }
    }
  }

  claim if result.any(fit => fit.kind is :linear) {
    any line: Line { line.passes(labels) }
  }

  var fits = List<Fit>()
  if scale.fit_loosely(labels) is some(scale) { fits.push(Fit { kind: :linear, scale }) }
  if logarithms(labels) is some(logs) and scale.fit_loosely(logs) is some(scale) {
    fits.push(Fit { kind: :logarithmic, scale })
  }

  fits
}

fn logarithms(labels: [Label]) -> List<Label>? {
  if labels.any(label => label.value <= 0) { return none }
  labels.map(label => {
    value =
      (F64(label.value).ln() * log_units).to_int() else panic("an Int's logarithm is below 44")
    Label { ..label, value }
  })
}

// Covers the cell on each scale that fits, and drops the digits that would mean nothing.
fn cell_range(fits: [Fit], cell: Size) -> Range? {
  claim if result is some(range) {
    every line: Line {
      if is_among(line, fits) { covers(range, line, cell) }
    }
  }

  var range = try fits[0].range_of(cell)
  for index in 1..fits.size {
    invariant every line: Line {
      if is_among(line, fits[..index]) { covers(range, line, cell) }
    }

    range = range.joined(try fits[index].range_of(cell))
  }

  range.rounded_out(number.precision(range.low, range.high))
}

fn Fit.range_of(self, cell: Size) -> Range? {
  claim if @kind is :linear and result is some(range) {
    every line: Line {
      if line.fits(@scale.ticks) { covers(range, line, cell) }
    }
  }

  range = try @scale.range_of(cell)
  match @kind {
    :linear => range

    // The margin is far more than the floats can be out by.
    :logarithmic => Range {
      low: try ((F64(range.low) / log_units).exp() * (1.0 - 1e-9)).floor().to_int(),
      high: try ((F64(range.high) / log_units).exp() * (1.0 + 1e-9)).ceil().to_int(),
    }
  }
}
