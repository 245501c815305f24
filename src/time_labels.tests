import server/scenarios { CommandResult }
import ./command { expect_result }

// Returns each label of the axis that's drawn in `rows`, with its first and last column.
fn found(rows: [Str]) -> List<(Text, Int, Int)> {
  page = Page("2 |\n1 |\n{rows.join("\n")}")
  find_all(page, frame.find_all(page)[0])
    .map(label => (label.text, label.columns.first, label.columns.last))
}

test "a label belongs to the tick over it or beside it" {
  expect found([
    "  +---+-------+---",
    "    06:00      9am",
  ]) == [("06:00", 6, 6), ("9am", 14, 14)]
  expect found([
    "  +---------------",
    "      |       |",
    "    06:00   09:00",
  ]) == [("06:00", 6, 6), ("09:00", 14, 14)]
}

test "a label with no tick, or with several, may be anywhere over its text" {
  expect found([
    "  +-------+-+-+---",
    " Sun  Mon Tue",
  ]) == [("Sun", 1, 3), ("Mon", 6, 8), ("Tue", 10, 12)]
}

test "ticks may be inside a box" {
  page = Page("""
    2 +-----------+
      |     +     |
      |     +     |
    1 +-----------+
      0    10     20
    """)

  expect find_all(page, frame.find_all(page)[0])[1].columns == Span { first: 8, last: 8 }
}

fn texts(rows: [Str]) -> List<Text> {
  found(["  +{"-".repeat(20)}", rows.join("\n")]).map(label => label.0)
}

test "a label may have several words, or two rows" {
  expect texts(["  3 Jan 4 Jan  5 Jan"]) == ["3 Jan", "4 Jan", "5 Jan"]
  expect texts(["  1 2 3"]) == ["1", "2", "3"]
  expect texts(["  3/1    3/1", " 06:00  18:00"]) == ["3/1 06:00", "3/1 18:00"]
  expect texts(["  6am    6pm", "  Mon    Mon"]) == ["Mon 6am", "Mon 6pm"]
  expect texts(["  6am    6pm", "  Local  time"]) == ["6am", "6pm"]
}

test "four digits are a time if one of them starts with 0" {
  expect texts(["  0600  1200"]) == ["06:00", "12:00"]
  expect texts(["  2023  2024"]) == ["2023", "2024"]
}

test "a caption isn't a label, but a misspelled label is reported" {
  expect texts(["t:  0   6   12 hours"]) == ["0", "6", "12"]
  expect texts(["    Mon   Tue          (local)"]) == ["Mon", "Tue"]
  expect texts(["    Mon   Tue   Wde"]) fails Problem { row: 3, .. }
  expect texts(["    0   six   12"]) fails Problem { row: 3, .. }
}

test "a date that's under two clock labels, or none, is a caption" {
  expect texts(["  18:00 00:00", each("     3 Jan", "               3 Jan")]) == ["18:00", "00:00"]
}

test "1000 1100 1200 are times of day, and 2006 2012 2018 are years" with scenarios {
  clock = """
    Sydney

    3.0m |                          * Bondi
         |        *                 o Manly
    2.0m |  *  *
         |  o
    1.0m |     o  o
         |
    0.0m +--+-----+-----+-----
          1000  1100  1200
    """

  years = """
    Sydney

    3.0m |                          * Bondi
         |        *                 o Manly
    2.0m |  *  *
         |  o
    1.0m |     o  o
         |
    0.0m +--+-----+-----+-----
          2006  2012  2018
    """

  stdout = """
    clock.txt, line 3: Sydney
    Heights are in m, on a linear scale.

    Time   From   To     Bondi             Manly
    10:00  09:55  10:05  1.75 to 2.25      1.25 to 1.75
    10:30  10:25  10:35  1.75 to 2.25      0.75 to 1.25
    11:00  10:55  11:05  2.25 to 2.75      0.75 to 1.25
    12:00  11:55  12:05  missing (absent)  missing (absent)

    Definitely bigger:
    10:30  Bondi over Manly
    11:00  Bondi over Manly

    years.txt, line 3: Sydney
    Heights are in m, on a linear scale.

    Time  From    To      Bondi             Manly
    2006  2005.5  2006.5  1.75 to 2.25      1.25 to 1.75
    2009  2008.5  2009.5  1.75 to 2.25      0.75 to 1.25
    2012  2011.5  2012.5  2.25 to 2.75      0.75 to 1.25
    2018  2017.5  2018.5  missing (absent)  missing (absent)

    Definitely bigger:
    2009  Bondi over Manly
    2012  Bondi over Manly

    """

  expect_result([("clock.txt", clock), ("years.txt", years)], CommandResult { stdout })
}
