import server/scenarios { CommandResult, run_command, write_file }
import ./command { expect_result, with_tool }

// Makes an axis from its margins, which are given from the top down.
fn axis_of(margins: [Str], is_cautious: Bool = false) -> HeightAxis {
  page = Page(margins.map(margin => "{margin.pad_start(20)}|").join("\n"))
  frame = Frame { top: 0, bottom: margins.size - 1, left: 20, right: 30, is_boxed: false }
  calibrate(page, frame, is_cautious)
}

fn HeightAxis.shown(self, row: Size) -> Text {
  "{number.format(@range_of(row).low)} to {number.format(@range_of(row).high)}"
}

fn refusal(margins: [Str]) -> Text {
  _ = axis_of(margins) catch problem { return problem.message }
  "it was accepted"
}

test "a row reaches half a step above and below its middle" {
  axis = axis_of(["", "2.0 ", "", "1.5 ", "", "1.0 ", ""])
  expect axis.is_exact and axis.kinds == [:linear]
  expect axis.shown(0) == "2.125 to 2.375"
  expect axis.shown(3) == "1.375 to 1.625"
  expect axis.shown(6) == "0.625 to 0.875"
}

test "labels may have units, ticks and a title beside them" {
  axis = axis_of(["Height 6ft -", "in feet ", "(Hs) 4 ft ", "", "2-"])
  expect axis.unit == "ft"
  expect axis.shown(1) == "4.5 to 5.5"
}

test "being cautious allows for a label that's anywhere in its row" {
  axis = axis_of(["2", "", "1", "", "0"], is_cautious: true)
  expect not axis.is_exact
  expect axis.shown(2) == "0.4 to 1.6"
}

test "labels that were rounded into rows widen the ranges" {
  axis = axis_of(["3", "", "", "2", "", "", "", "1", "", "", "0"])
  expect not axis.is_exact and axis.kinds == [:linear]
  expect axis.shown(5) == "1.272 to 1.728"
}

test "labels that were cut short widen the ranges by just their last digit" {
  axis = axis_of(["3.00", "2.67", "2.33", "2.00"])
  expect axis.is_exact and axis.kinds == [:linear]
  expect axis.shown(2) == "2.161 to 2.505"
  expect not axis_of(["3.0", "2.7", "2.3", "2.0"]).is_exact
}

type Thousandths = Int where 50 <= it <= 2000

test "a row's range covers its real edges, to within the labels' last digit" (
  lowest: Thousandths,
  step: Thousandths,
) {
  margins = List.filled_by(9, row => (F64(lowest + (8 - row) * step) / 1000.0).to_fixed(2))
  axis = axis_of(margins.map(margin => margin[..]))
  for row in 0..9 {
    middle = (lowest + (8 - row) * step) * 1000

    // Shortened labels may come out evenly spaced, and are then taken at their word.
    expect axis.range_of(row).low <= middle - step * 500 + 6000
    expect axis.range_of(row).high >= middle + step * 500 - 6000
  }
}

test "a scale may be logarithmic" {
  exact = axis_of(["4", "2", "1", "0.5"])
  expect exact.is_exact and exact.kinds == [:logarithmic]
  expect exact.shown(1) == "1.41 to 2.83"

  rounded = axis_of(["10", "", "", "5", "", "", "", "2", "", "", "1"])
  expect not rounded.is_exact and rounded.kinds == [:logarithmic]
  expect rounded.shown(5) == "2.46 to 4.06"
}

test "labels that fit both kinds of scale give ranges that cover both" {
  axis = axis_of(["", "", "", "2.4", "", "", "2.2", "", "", "", "2.0"])
  expect axis.kinds == [:linear, :logarithmic]
  expect axis.range_of(0).high > 2_640_000  // This is as high as a linear scale gets.
}

test "labels that give no scale are reported" {
  expect refusal(["9", "", "8", "", "2", "", "1"])
    == "the height labels 1, 2, 8, 9 fit no linear or logarithmic scale"
  expect refusal(["1", "", "2"]) == "the height labels 2, 1 fit no linear or logarithmic scale"
  expect refusal(["2", "l.5", "1"]) == "the height label \"l.5\" isn't a number"
  expect refusal(["2m", "1ft"]) == "the height labels 1ft, 2m have different units"
  expect refusal(["big", "1", "flat"]) == "the height axis needs at least two numbers on it"
  expect refusal(["", "9000000000000", "0"]) == "the heights in this row are too large"
}

test "labels on the right have to match those on the left" {
  frame = Frame { top: 0, bottom: 1, left: 2, right: 6, is_boxed: true }
  expect calibrate(Page("2 |   | 2\n1 +---+ 1"), frame, false).shown(0) == "1.5 to 2.5"
  expect calibrate(Page("2 |   | 20\n1 +---+ 10"), frame, false) fails Problem { row: 0, .. }
  expect calibrate(Page("2 |   | 1 Bondi\n1 +---+ 2 = Manly"), frame, false).shown(0)
    == "1.5 to 2.5"
  expect calibrate(
    Page("2 |   |\n  |   | 8 s\n1 |   |\n  +---+ 4 s"),
    Frame { ..frame, bottom: 3 },
    false,
  ) fails Problem { row: 0, .. }
}

type Gap = Int where 1 <= it <= 4

test "a range covers its row's real edges exactly, if shortened labels aren't evenly spaced" (
  lowest: Thousandths,
  step: Thousandths,
  gap: Gap,
  is_cautious: Bool,
) {
  hundredths = List.filled_by(5, index => (lowest + index * gap * step + 5) / 10)
  steps = Set.of(List.filled_by(4, index => hundredths[index + 1] - hundredths[index]))
  if steps.size == 1 and not is_cautious { return }

  // There's a row with no label at each end, where the scale's errors are largest.
  var margins = List.filled(4 * gap + 3, Text(""))
  for index, label in hundredths { margins[1 + index * gap] = (F64(label) / 100.0).to_fixed(2) }
  axis = axis_of(margins.reversed().map(margin => margin[..]), is_cautious)
  for cell in 0..margins.size {
    middle = (lowest + (cell - 1) * step) * 1000
    range = axis.range_of(margins.size - 1 - cell)
    expect range.low <= middle - step * 500 and middle + step * 500 <= range.high
  }
}

type Ratio = Int where 2 <= it <= 10
type Percent = Int where 0 <= it < 100

// A label is `rows` hundredths of a row above the one before it. `offset` is where the first is in
// its row.
test "a range covers its row's real edges on a logarithmic scale" (
  ratio: Ratio,
  whole_rows: Gap,
  extra: Percent,
  offset: Percent,
  is_centered: Bool,
) {
  (rows, start) = if is_centered {
    (100 * whole_rows, 150)
  } else {
    (100 * whole_rows + 100 + extra, 100 + offset)
  }

  var margins = List.filled((start + 3 * rows) / 100 + 2, Text(""))
  for index in 0..4 { margins[(start + index * rows) / 100] = "{ratio.pow(index)}" }
  axis = axis_of(margins.reversed().map(margin => margin[..]), is_cautious: not is_centered)
  expect axis.kinds.has(:logarithmic) and axis.is_exact == is_centered
  for cell in 0..margins.size {
    edges = [cell, cell + 1].map(edge => 1e6 * F64(ratio).pow(F64(100 * edge - start) / F64(rows)))
    range = axis.range_of(margins.size - 1 - cell)
    expect F64(range.low) <= edges[0] and edges[1] <= F64(range.high)

    // With centered labels, it's only widened by rounding.
    width = F64(range.high - range.low)
    if is_centered { expect width <= 1.03 * (edges[1] - edges[0]) }
  }
}

type LabelIndex = Int where 0 <= it <= 4

// With labels this far apart, no rounding can explain one that's out by three rows.
test "one label that's well off the others' scale is reported, wherever it is" (
  step: Thousandths,
  wrong: LabelIndex,
  is_too_high: Bool,
  is_logarithmic: Bool,
  is_cautious: Bool,
) {
  var margins = List.filled(41, Text(""))
  for index in 0..5 {
    error = if index != wrong { 0 } else if is_too_high { 3 } else { -3 }
    value = if is_logarithmic { step * 2.pow(index) } else { step * index }
    margins[4 + 8 * index + error] = "{value}"
  }

  expect axis_of(margins.reversed().map(margin => margin[..]), is_cautious) fails Problem {
    row: 0,
    ..,
  }
}

test "a gentle logarithmic scale isn't taken for a linear one with shortened labels" {
  axis = axis_of(["", "", "", "1.21", "1.10", "1.00"])
  expect axis.range_of(0).high >= 1_689_000  // That's 1.1 to the power of 5.5.
}

type Growth = Int where 3 <= it <= 30

// Each row is `growth` percent above the one under it.
test "a range covers its row's real edges on a logarithmic scale whose labels are shortened" (
  growth: Growth,
  gap: Gap,
  lowest: Ratio,
) {
  ratio = 1.0 + F64(growth) / 100.0
  hundredths = List.filled_by(3, index => (100.0 * F64(lowest) * ratio.powi(index * gap)).round())

  // Labels that come out spaced exactly, on either kind of scale, are otherwise taken at their
  // word.
  (low, middle, high) = (hundredths[0], hundredths[1], hundredths[2])
  is_cautious = high - middle == middle - low or low * high == middle * middle
  var margins = List.filled(2 * gap + 5, Text(""))
  for index, label in hundredths { margins[index * gap] = (label / 100.0).to_fixed(2) }
  axis = axis_of(margins.reversed().map(margin => margin[..]), is_cautious)
  for cell in 0..margins.size {
    edges = [-0.5, 0.5].map(half => 1e6 * F64(lowest) * ratio.pow(F64(cell) + half))
    range = axis.range_of(margins.size - 1 - cell)
    expect F64(range.low) <= edges[0] and edges[1] <= F64(range.high)
  }
}

test "a label is read whatever words come before it, and refused if one is another number" {
  words = each("", "Height", "Hm0", "H1/3", "(Hm0)", "H_10")
  other =
    each("", "N", "N.5m", "N ft", "N -", "N to", "(N.5 m)", "N'", "~N", "N,5 m /", "Hm0=N", "N |")
  unit = each("", "ft", " in")

  // One such label is enough, wherever it is.
  rows: List<Int> = each([0, 1, 2], [0], [1], [2])
  margins = List.filled_by(3, row => {
    before = if rows.has(row) { other.replace("N", "{2 - row}") } else { "" }
    "{words} {before} {9 - 3 * row}{unit}"
  })

  if other.is_empty() {
    expect axis_of(margins.map(margin => margin[..])).shown(1) == "4.5 to 7.5"
  } else {
    expect refusal(margins.map(margin => margin[..])).contains("height label")
  }
}

test "a height label with two numbers is refused" with scenarios {
  with_tool(() => {
    write_file(
      "both.txt",
      """
        Surf (m), 3 January 2021

        1.8m  6 |  *           o
                |        o
        0.9m  3 |  o     *
                |              *
        0.0m  0 +--+-----+-----+--
                 06:00 09:00 12:00
        Key: * = Bondi  o = Manly
        """,
    )

    write_file(
      "bands.txt",
      """
        Surf (m), 3 January 2021

        2 - 3 |  *           o
              |        o
        1 - 2 |  o     *
              |              *
        0 - 1 +--+-----+-----+--
               06:00 09:00 12:00
        Key: * = Bondi  o = Manly
        """,
    )

    write_file(
      "inches.txt",
      """
        Surf (m), 3 January 2021

        2 ft 6 in |  *           o
                  |        o
        2 ft 3 in |  o     *
                  |              *
        2 ft 0 in +--+-----+-----+--
                   06:00 09:00 12:00
        Key: * = Bondi  o = Manly
        """,
    )

    write_file(
      "good.txt",
      """
        Surf (m), 3 January 2021

        Hm0 2 |  *           o
              |        o
            1 |  o     *
              |              *
            0 +--+-----+-----+--
               06:00 09:00 12:00
        Key: * = Kirra  o = Noosa
        """,
    )

    result = run_command("--archive --csv ranges both.txt bands.txt inches.txt good.txt")
    expect result.stdout == """
      time,from,to,beach,low,high,status
      2021-01-03 06:00,2021-01-03 05:45,2021-01-03 06:15,Kirra,1.75,2.25,seen
      2021-01-03 06:00,2021-01-03 05:45,2021-01-03 06:15,Noosa,0.75,1.25,seen
      2021-01-03 09:00,2021-01-03 08:45,2021-01-03 09:15,Kirra,0.75,1.25,seen
      2021-01-03 09:00,2021-01-03 08:45,2021-01-03 09:15,Noosa,1.25,1.75,seen
      2021-01-03 12:00,2021-01-03 11:45,2021-01-03 12:15,Kirra,0.25,0.75,seen
      2021-01-03 12:00,2021-01-03 11:45,2021-01-03 12:15,Noosa,1.75,2.25,seen

      """
    expect result.exit_code == 1
    expect result.stderr.count("height label") == 3
  })
}

test "--cautious widens both the heights and the times" with scenarios {
  plot = """
    Sydney

    3m |
       |        *
    2m |  *           o
       |
    1m |  o     o
       |              *
    0m +--+-----+-----+--
        06:00 09:00 12:00

    Key: * Bondi   o Manly

    """

  stdout = """
    plot.txt, line 3: Sydney
    Heights are in m, on a linear scale. The ranges allow for labels anywhere in their rows.

    Time   From   To     Bondi         Manly
    06:00  05:27  06:33  1.42 to 2.58  0.42 to 1.58
    09:00  08:27  09:33  2 to 3        0.42 to 1.58
    12:00  11:27  12:33  0 to 1        1.42 to 2.58

    Definitely bigger:
    09:00  Bondi over Manly
    12:00  Manly over Bondi

    """

  expect_result([("plot.txt", plot)], CommandResult { stdout }, options: "--cautious")
}

test "a logarithmic scale is named in the report, and gives its rows' ranges" with scenarios {
  log = """
    Sydney

    8m |              o
       |
    4m |  *     *
       |        o
    2m |  o           *
       |
    1m +--+-----+-----+--
        06:00 09:00 12:00

    Key: * Bondi   o Manly

    """

  stdout = """
    log.txt, line 3: Sydney
    Heights are in m, on a logarithmic scale.

    Time   From   To     Bondi           Manly
    06:00  05:45  06:15  3.36 to 4.76    1.681 to 2.379
    09:00  08:45  09:15  3.36 to 4.76    2.378 to 3.364
    12:00  11:45  12:15  1.681 to 2.379  6.72 to 9.52

    Definitely bigger:
    06:00  Bondi over Manly
    12:00  Manly over Bondi

    """

  expect_result([("log.txt", log)], CommandResult { stdout })
}

test "a plot with a second scale gives no verdicts" with scenarios {
  plot = """
    Sydney

    3m +-----------------+ 14 sec
       |  *     *        |
    2m |              *  | 12 sec
       |  o     o     o  |
    1m +--+-----+-----+--+ 10 sec
        06:00 09:00 12:00

    Key: * Bondi   o Period

    """

  stdout = """
    file,line,title,time,from,to,bigger,bigger_low,bigger_high,smaller,smaller_low,smaller_high,unit

    """

  with_tool(() => {
    write_file("plot.txt", plot)
    result = run_command("--csv bigger plot.txt")
    expect result.exit_code == 1 and result.stdout == stdout
    expect result.stderr.contains("second scale")
  })
}
