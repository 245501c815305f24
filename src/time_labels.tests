// Returns each label of the axis that's drawn in `rows`, with its first and last column.
fn found(rows: [Str]) -> List<(Text, Int, Int)> {
  page = Page("2 |\n1 |\n{rows.join("\n")}")
  find_all(page, frame.find_all(page)[0])
    .map(label => (label.text, label.columns.first, label.columns.last))
}

test "a label belongs to the tick over it or beside it" {
  expect found([
    "  +---+-------+---",
    "    06:00      9am",
  ]) == [("06:00", 6, 6), ("9am", 14, 14)]
  expect found([
    "  +---------------",
    "      |       |",
    "    06:00   09:00",
  ]) == [("06:00", 6, 6), ("09:00", 14, 14)]
}

test "a label with no tick, or with several, may be anywhere over its text" {
  expect found([
    "  +-------+-+-+---",
    " Sun  Mon Tue",
  ]) == [("Sun", 1, 3), ("Mon", 6, 8), ("Tue", 10, 12)]
}

test "ticks may be inside a box" {
  page = Page("""
    2 +-----------+
      |     +     |
      |     +     |
    1 +-----------+
      0    10     20
    """)

  expect find_all(page, frame.find_all(page)[0])[1].columns == Span { first: 8, last: 8 }
}

fn texts(rows: [Str]) -> List<Text> {
  found(["  +{"-".repeat(20)}", rows.join("\n")]).map(label => label.0)
}

test "a label may have several words, or two rows" {
  expect texts(["  3 Jan 4 Jan  5 Jan"]) == ["3 Jan", "4 Jan", "5 Jan"]
  expect texts(["  1 2 3"]) == ["1", "2", "3"]
  expect texts(["  3/1    3/1", " 06:00  18:00"]) == ["3/1 06:00", "3/1 18:00"]
  expect texts(["  6am    6pm", "  Mon    Mon"]) == ["Mon 6am", "Mon 6pm"]
  expect texts(["  6am    6pm", "  Local  time"]) == ["6am", "6pm"]
}

test "four digits are a time if one of them starts with 0" {
  expect texts(["  0600  1200"]) == ["06:00", "12:00"]
  expect texts(["  2023  2024"]) == ["2023", "2024"]
}

test "a caption isn't a label, but a misspelled label is reported" {
  expect texts(["t:  0   6   12 hours"]) == ["0", "6", "12"]
  expect texts(["    Mon   Tue          (local)"]) == ["Mon", "Tue"]
  expect texts(["    Mon   Tue   Wde"]) fails Problem { row: 3, .. }
  expect texts(["    0   six   12"]) fails Problem { row: 3, .. }
}

test "a date that's under two clock labels, or none, is a caption" {
  expect texts(["  18:00 00:00", each("     3 Jan", "               3 Jan")]) == ["18:00", "00:00"]
}
