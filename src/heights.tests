// Makes an axis from its margins, which are given from the top down.
fn axis_of(margins: [Str], is_cautious: Bool = false) -> HeightAxis {
  page = Page(margins.map(margin => "{margin.pad_start(20)}|").join("\n"))
  frame = Frame { top: 0, bottom: margins.size - 1, left: 20, right: 30, is_boxed: false }
  calibrate(page, frame, is_cautious)
}

fn HeightAxis.shown(self, row: Size) -> Text {
  "{number.format(@range_of(row).low)} to {number.format(@range_of(row).high)}"
}

fn refusal(margins: [Str]) -> Text {
  _ = axis_of(margins) catch problem { return problem.message }
  "it was accepted"
}

test "a row reaches half a step above and below its middle" {
  axis = axis_of(["", "2.0 ", "", "1.5 ", "", "1.0 ", ""])
  expect axis.is_exact and axis.kinds == [:linear]
  expect axis.shown(0) == "2.125 to 2.375"
  expect axis.shown(3) == "1.375 to 1.625"
  expect axis.shown(6) == "0.625 to 0.875"
}

test "labels may have units, ticks and a title beside them" {
  axis = axis_of(["Height 6ft -", "in feet ", "(Hs) 4 ft ", "", "2-"])
  expect axis.unit == "ft"
  expect axis.shown(1) == "4.5 to 5.5"
}

test "being cautious allows for a label that's anywhere in its row" {
  axis = axis_of(["2", "", "1", "", "0"], is_cautious: true)
  expect not axis.is_exact
  expect axis.shown(2) == "0.4 to 1.6"
}

test "labels that were rounded into rows widen the ranges" {
  axis = axis_of(["3", "", "", "2", "", "", "", "1", "", "", "0"])
  expect not axis.is_exact and axis.kinds == [:linear]
  expect axis.shown(5) == "1.272 to 1.728"
}

test "labels that were cut short widen the ranges by just their last digit" {
  axis = axis_of(["3.00", "2.67", "2.33", "2.00"])
  expect axis.is_exact and axis.kinds == [:linear]
  expect axis.shown(2) == "2.161 to 2.505"
  expect not axis_of(["3.0", "2.7", "2.3", "2.0"]).is_exact
}

type Thousandths = Int where 50 <= it <= 2000

test "a row's range covers its real edges, to within the labels' last digit" (
  lowest: Thousandths,
  step: Thousandths,
) {
  margins = List.filled_by(9, row => (F64(lowest + (8 - row) * step) / 1000.0).to_fixed(2))
  axis = axis_of(margins.map(margin => margin[..]))
  for row in 0..9 {
    middle = (lowest + (8 - row) * step) * 1000

    // Shortened labels may come out evenly spaced, and are then taken at their word.
    expect axis.range_of(row).low <= middle - step * 500 + 6000
    expect axis.range_of(row).high >= middle + step * 500 - 6000
  }
}

test "a scale may be logarithmic" {
  exact = axis_of(["4", "2", "1", "0.5"])
  expect exact.is_exact and exact.kinds == [:logarithmic]
  expect exact.shown(1) == "1.41 to 2.83"

  rounded = axis_of(["10", "", "", "5", "", "", "", "2", "", "", "1"])
  expect not rounded.is_exact and rounded.kinds == [:logarithmic]
  expect rounded.shown(5) == "2.46 to 4.06"
}

test "labels that fit both kinds of scale give ranges that cover both" {
  axis = axis_of(["", "", "", "2.4", "", "", "2.2", "", "", "", "2.0"])
  expect axis.kinds == [:linear, :logarithmic]
  expect axis.range_of(0).high > 2_640_000  // This is as high as a linear scale gets.
}

test "labels that give no scale are reported" {
  expect refusal(["9", "", "8", "", "2", "", "1"])
    == "the height labels 1, 2, 8, 9 fit no linear or logarithmic scale"
  expect refusal(["1", "", "2"]) == "the height labels 2, 1 fit no linear or logarithmic scale"
  expect refusal(["2", "l.5", "1"]) == "the height label \"l.5\" isn't a number"
  expect refusal(["2m", "1ft"]) == "the height labels 1ft, 2m have different units"
  expect refusal(["big", "1", "flat"]) == "the height axis needs at least two numbers on it"
  expect refusal(["", "9000000000000", "0"]) == "the heights in this row are too large"
}

test "labels on the right have to match those on the left" {
  frame = Frame { top: 0, bottom: 1, left: 2, right: 6, is_boxed: true }
  expect calibrate(Page("2 |   | 2\n1 +---+ 1"), frame, false).shown(0) == "1.5 to 2.5"
  expect calibrate(Page("2 |   | 20\n1 +---+ 10"), frame, false) fails Problem { row: 0, .. }
  expect calibrate(Page("2 |   | 1 Bondi\n1 +---+ 2 = Manly"), frame, false).shown(0)
    == "1.5 to 2.5"
  expect calibrate(
    Page("2 |   |\n  |   | 8 s\n1 |   |\n  +---+ 4 s"),
    Frame { ..frame, bottom: 3 },
    false,
  ) fails Problem { row: 0, .. }
}
