import server/scenarios { CommandResult }
import ./command { expect_result }
import ./skipped

// Returns each mark as its symbol, row and column, and then the warnings.
fn found(text: Str) -> List<Text> {
  page = Page(text)
  frame = frame.find_all(page)[0]
  legend = Legend(legend.choose(page, frame, 0, page.height(), none), frame)
  find_all(page, frame, legend).map(mark => "{mark.symbol} {mark.row} {mark.column}")
    + skipped.warnings(page, frame, legend).map(warning => warning.message)
}

test "marks are found on the axes and side by side" {
  expect found("""
    2 | oxxo
    1 o
      |
      +--x--->
      0    6
    o Manly  x Bells
    """)
    == ["o 0 4", "x 0 5", "x 0 6", "o 0 7", "o 1 2", "x 3 5"]
}

test "neither a legend's symbols nor the letters of its names are marks" {
  expect found("""
    2 | o      Key: o = Noosa
    1 |   B         B = Bondi
      |     :       : = Era
      +-----------------------
    """)
    == ["o 0 4", "B 1 6", ": 2 8"]
}

test "all of a legend's sample is left out, however it's drawn" {
  sample = each("*", "***", "* * *", "*---*", "*--*--*", "--*--", "..*..", "[*]", "* =")
  expect found("2 | *    {sample} Bondi\n1 |\n  +--------------------") == ["* 0 4"]
}

test "a legend's symbols may be far from their names" {
  expect found("2 | *      Bondi        *\n1 |        Manly        o\n  +------------------------")
    == ["* 0 4"]
}

test "the corners of a legend's box aren't marks" {
  expect found("""
    3 |     +---------+
    2 | +   | + Bondi |
    1 |     +---------+  +
      +--+-----+-----+-----
    """)
    == ["+ 1 4", "+ 2 21"]
}

test "a + at the top of a box isn't a tick just because there's a mark at the bottom" {
  expect found("""
    3 +-------+
    2 |  +    |
    1 |  o    |
    0 +--+--+-+
         0  6
    + Bondi  o Manly
    """)
    == ["+ 1 5", "o 2 5"]
}

test "a legend that's printed twice isn't data either time" {
  expect found("""
    2 | *        Bondi Beach  *
    1 |   o      Manly  o
      +-------------------------
      0     6
    Key: * Bondi  o Manly
    """)
    == [
      "* 0 4",
      "o 1 6",
      `"Bondi Beach" was skipped, along with any symbol beside it`,
      `"Manly" was skipped, along with any symbol beside it`,
    ]
}

test "a symbol on both sides of every name is legend on both" {
  expect found("2 | o  ** Bondi **\n1 |    oo Manly oo\n  +---------------") == ["o 0 4"]
}

test "a mark on the other side of a name in the legend is still a mark" {
  expect found("2 | *  Bondi  *\n1 |    Manly  o\n  +-------------") == ["* 0 4"]
  expect found("2 | o  Bondi  *\n1 |    Manly  o\n  +-------------") == ["o 0 4"]
}

test "whatever is skipped gets one warning" {
  expect found("""
          o
    2 | # . #   storm
    1 | o . . . . . . .   o
      +----------------
      0     6
    Key: o Manly
    """)
    == [
      "o 2 4",
      "each o outside the axes was skipped",
      `"storm" was skipped, along with any symbol beside it`,
      "each # was skipped, since the legend doesn't name it",
    ]
}

test "a last mark that's skipped for a note beyond the axis gets a warning" {
  expect found("2 | *   *  peak\n1 |\n  +-+---+\n    0   6\nKey: * Bondi")
    == ["* 0 4", `"peak" was skipped, along with any symbol beside it`]
}

test "every character that the legend doesn't name gets a warning, unless it's a grid's" {
  ascii = List.filled_by(94, offset => Char(u8(33 + offset)))
  for char in ascii + "°×•●○■▲█░é§·─│┼🌊".char_list() {
    if char == '*' { continue }
    is_grid = ".:,·-_|─│┼".char_list().has(char)
    for (middle, axis) in [("|   {char}", "---"), ("{char}", "---"), ("|", "-{char}-")] {
      // A + on an axis is a tick.
      is_tick = char == '+' and middle != "|   +"
      warning = "each {char} was skipped, since the legend doesn't name it"
      expect found("3 | *\n2 {middle}\n1 |\n  +-+{axis}+--\n    0   6\nKey: * Bondi")
        == if is_grid or is_tick { ["* 0 4"] } else { ["* 0 4", warning] }
    }
  }
}

test "a symbol that the legend doesn't name gets a warning" with scenarios {
  plot = """
    Sydney

    3.0m |                          * Bondi
         |        *                 o Manly
    2.0m |  *           *
         |  o           o
    1.0m |        o
         |        @
    0.0m +--+-----+-----+-----
          06:00 09:00 12:00
    """

  stdout = """
    plot.txt, line 3: Sydney
    Heights are in m, on a linear scale.

    Time   From   To     Bondi         Manly
    06:00  05:45  06:15  1.75 to 2.25  1.25 to 1.75
    09:00  08:45  09:15  2.25 to 2.75  0.75 to 1.25
    12:00  11:45  12:15  1.75 to 2.25  1.25 to 1.75

    Definitely bigger:
    09:00  Bondi over Manly

    """

  expect_result([("plot.txt", plot)], CommandResult {
    stdout,
    stderr: "unplot: plot.txt, line 8: warning: each @ was skipped, since the legend doesn't name it\n",
  })
}
