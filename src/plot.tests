import ./range { Range }
import ./read_back { only_plot }

// A reading with a mark in the rows of these whole heights.
fn at(metres: [Int]) -> readings.Marks {
  metres.map(each => Range { low: each * 1_000_000 - 500_000, high: each * 1_000_000 + 500_000 })
}

test "each beach has a range or a missing value at each time" {
  plot = only_plot("""
    Sydney, 3 January

    Height
    3 | *           *
    2 |     o       *
    1 | o
      +-+---+---+---+
        0   1   2   3
    Key: * Bondi  o Manly
    """)

  expect plot.title == "Sydney, 3 January"
  expect plot.snapshots.map(snapshot => snapshot.time.name) == ["0", "1", "2", "3"]
  expect plot.snapshots.map(snapshot => snapshot.readings) == [
    [:seen(at([3])), :seen(at([1]))],
    [:hidden_or_absent, :seen(at([2]))],
    [:absent, :absent],
    [:seen(at([3, 2])), :hidden_or_absent],
  ]
}

test "a symbol for an overlap gives nobody a height" {
  plot = only_plot("""
    3 | *   *   *
    2 | #   #
    1 |     o   x
      +-+---+---+
        0   1   2
    Key: * Bondi  o Manly  x Era  # overlap
    """)

  expect plot.snapshots[0].readings == [:seen(at([3])), :hidden_or_absent, :hidden_or_absent]
  expect plot.snapshots[1].readings
    == [:partly_hidden(at([3])), :partly_hidden(at([1])), :hidden_or_absent]
}

test "a title isn't taken from the plot before" {
  plot = "2 | *\n1 |\n  +-+---+\n    0   6\n"
  between = each("Key: * Bondi\n", "\nKey: * Bondi\n", "Key: * Bondi\nSource: the lifeguards\n\n")
  titles = read_all("{plot}{between}June\n{plot}Key: * Bondi", is_cautious: false)
    .map(outcome => if outcome is :recovered(found) { found.title } else { "refused" })
  expect titles == ["", "June"]
}

fn problems(text: Str) -> List<(Int, Text)> {
  [:refused(found)] = read_all(text, is_cautious: false) else panic("there's one bad plot")
  found.map(problem => (problem.row, problem.message))
}

test "all of a plot's problems are reported" {
  expect problems("1 | *\n2 |\n  +-+---+\n    6   0") == [
    (0, "the height labels 2, 1 fit no linear or logarithmic scale"),
    (3, "the time labels 6, 0 fit no linear scale"),
    (0, `no legend was found. Add one, such as "Key: * = Bondi"`),
  ]
}

test "a plot with a gap in its axis isn't read in part" {
  expect problems("4 | *\n\n2 |\n1 |\n  +-+---+\n    0   6\n* = Bondi")
    == [(1, "the height axis has a gap in it")]
}

test "a mark on the axis doesn't hide a gap in it" {
  expect problems("5 |\n4 *\n\n2 |\n1 |\n  +-+---+\n    0   6\n* = Bondi")
    == [(2, "the height axis has a gap in it")]
}

test "a legend that could be either plot's gives neither any numbers" {
  plot = "2 | *\n1 |\n  +-+---+\n    0   6\n"
  outcomes = read_all("{plot}\nKey: * Bondi\n\n{plot}", is_cautious: false)
  expect outcomes.size == 2 and outcomes.all(outcome => {
    outcome is :refused([problem]) and problem.message.contains("may be its neighbor's")
  })
}

test "a plot whose times can't be written gives no numbers" {
  expect problems("2 |   *\n1 |\n  +---+-----------+\n  1/1/0001    1/1/9999\n* = Bondi")
    == [(2, "the times on this axis are too large or too small")]
}

test "one beach's symbol for no data doesn't hide the others" {
  plot = only_plot("""
    3 | *
    2 | x
    1 | o
      +-+---+
        0   6
    Key: * Bondi  o Manly  # Era  x no data
    """)

  expect plot.snapshots[0].readings == [:seen(at([3])), :seen(at([1])), :hidden_or_absent]
}

test "a plot with wave periods on its right gives no heights" {
  expect problems("""
    3 +-------+ 14 sec
      | *   * |
    2 |       | 12 sec
      | o   o |
    1 +-+---+-+ 10 sec
        0   6
    Key: * Bondi  o Period
    """)
    == [(0, "there's a second scale on the right, which isn't supported")]
}

test "a label at the corner doesn't belong to the next small tick" {
  plot = only_plot("""
    3 |     *
    2 |
    1 |     o
      +--+--+--+--+
    06:00       18:00
    Key: * Bondi  o Manly
    """)

  time = plot.snapshots[1].time
  expect time.column == 8 and time.earliest <= "12:00" <= time.latest
}

test "a box with a gap in its axis isn't read in part" {
  expect problems("""
    4 +-------+
      | *     |
    3 |       |
              |
    2 |       |
      | o   o |
    1 +-+---+-+
        0   6
    Key: * Bondi  o Manly
    """)
    == [(3, "the height axis has a gap in it")]
}

test "a flat day's marks may cover the whole time axis" {
  plot = only_plot("""
    2 | o   o
    1 |
    0 +*******
        0   4
    Key: * Bondi  o Manly
    """)

  expect plot.snapshots[1].readings == [:seen(at([0])), :seen(at([2]))]
}

test "a plot whose time axis is covered is still found, and then refused for a stray pm" {
  expect problems("2 | *\n1 |\n0 +*******\n    6   7   pm\nKey: * Bondi")
    == [(3, `"pm" isn't part of any time label`)]
}
