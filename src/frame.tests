import server/scenarios { CommandResult, run_command }
import ./command { with_tool }

fn corners(text: Str) -> List<(Int, Int, Int, Int)> {
  find_all(Page(text)).map(frame => (frame.top, frame.bottom, frame.left, frame.right))
}

test "two axes are found between a title and a rule" {
  expect corners("""
    Wave heights
    2 |   *
      | *
    0 +---+---+
      0   6   12
    -------------
    """)
    == [(1, 3, 2, 10)]
}

test "a title that's over the y axis isn't part of it" {
  title = each("2021-01-03", "3 Jan 2021", "  A big week", "2 swells", "*********")
  expect corners("{title}\n2 |\n1 |\n  +-----") == [(1, 3, 2, 7)]
}

test "an arrow is the top of the y axis" {
  expect corners("  m\n  ^\n2 |\n1 |\n  +---->") == [(1, 4, 2, 7)]
}

test "the x axis may start beside the y axis, or before it" {
  axis = each("  +-----", "   -----", " -+-----", "--------", "  |_____", "0-+-----", "  └──┬──")
  expect corners("2 |\n1 |\n{axis}") == [(0, 2, 2, 7)]
}

test "marks may cover the axes" {
  expect corners("""
      o
    3 *      Bondi *
      |
    2 o
      x
    1 |
      *--oo---+--x
    """)
    == [(0, 6, 2, 13)]
}

test "a box with grid lines and a legend in it is one plot" {
  page = Page("""
    2 +---------------+
      |  +---------+  |
      |  | * Bondi |  |
      |  +---------+  |
    1 +---------------+
      |    *          |
    0 +---------------+
    """)

  expect find_all(page) == [Frame { top: 0, bottom: 6, left: 2, right: 18, is_boxed: true }]
}

test "plots may follow each other without a gap" {
  plot = "2 |\n1 |\n  +---+\n  0   6\n"
  expect corners(plot + plot) == [(0, 2, 2, 6), (4, 6, 2, 6)]
}

test "time labels of any shape keep stacked plots apart, even if the heights run on" {
  labels = each("06:00 09:00", "3 Jan  4 Jan", "6 am  9 am", " Mon   Tue", "  0     6", "  -6    0")
  upper = "5 +-----+\n  |     |\n4 |     |\n  |     |\n3 +-----+\n{labels}\n"
  lower = "2 +-----+\n  |     |\n1 |     |\n  |     |\n0 +-----+\n{labels}\n"
  expect corners(upper + lower) == [(0, 4, 2, 8), (6, 10, 2, 8)]
}

test "heights that happen to run on past a title and a key don't join two plots" {
  labels = each("3 Jan  4 Jan", "0     6", "6    12", "6 am  9 am", "1/6   2/6", "6     9")
  upper = "6 |\n  |\n5 +-----+\n  {labels}\n  * Bondi\n  Day 12\n"
  expect corners("{upper}3 |\n  |\n2 +-----+") == [(0, 2, 2, 8), (6, 8, 2, 8)]
}

test "a date that starts with the next height isn't the top of the y axis" {
  title = each("3 Jan 2021", "03  01 2021")
  expect corners("{title}\n  2 |\n  1 |\n    +-----") == [(1, 3, 4, 9)]
}

test "a legend that's over or under another caption isn't the top of the y axis" {
  captions = each("  m\n  * Bondi", "  * Bondi  o Manly\n  A week of swell")
  expect corners("{captions}\n2 |\n1 |\n  +-----") == [(2, 4, 2, 7)]
}

test "a second row of time labels isn't the top of the next plot" {
  labels = each(" Jan Jan\n  3   4", "  |   |\n  0   6")
  plot = "2 |\n1 |\n  +---+\n{labels}\n"
  expect corners(plot + plot) == [(0, 2, 2, 6), (5, 7, 2, 6)]
}

test "a legend that starts over the y axis isn't a mark on it" {
  legend = each("* Bondi  o Manly", "* = Bondi", "*          Bondi", "3 - 9 June", "* Surf *")
  expect corners("  {legend}\n2 |\n1 |\n  +-----") == [(1, 3, 2, 7)]
}

test "tables and boxes aren't plots" {
  expect corners("+---+---+\n| a | b |\n+---+---+\n| 1 | 2 |\n+---+---+").is_empty()
  expect corners("| a | b |\n|---|---|\n| 1 | 2 |").is_empty()
  expect corners("""
    2 |        +---------+
    1 |        | * Bondi |
      +---+    | o Manly |
      0   6    +---------+
    """)
    == [(0, 2, 2, 6)]
}

test "ticks and corners are furniture, and other pluses aren't" {
  page = Page("""
    3 +-------+----------+
      |   +       +      |
    2 |-+  +----+  +   +-|
      |    |    |        |
    1 ++   +----+   -+- ++
      |   +   +   o      |
    0 +--o-----+---------+
    """)

  frame = find_all(page)[0]
  expect List.filled_by(7, row => frame.cleared_row(page, row))
    == """
        ||||||||||||||||||||
        |   |       |      |
        |||  |----|  +   |||
        |    |    |        |
        ||   |----|   -+- ||
        |   |   +   o      |
        |||o||||||||||||||||
      """.lines()
      .map(line => line.char_list())
}

test "a box's only height ticks may have both their dashes covered" {
  page = Page("3 +-------+\n  |       |\n2 |*+   +*|\n  |       |\n1 +-------+")
  expect find_all(page)[0].cleared_row(page, 2) == "  |*|   |*|".char_list()
}

test "a top row that lines up with the time labels above isn't a second row of them" {
  plot = """
      1     2     Bondi #1#
    2 |           Manly $2$
    1 |
      +------------------------
      0     3     6      9

    """

  expect corners(plot + plot) == [(0, 3, 2, 26), (5, 8, 2, 26)]
}

test "a wide symbol on the x axis doesn't end it" {
  expect corners("2 |\n1 |\n  +----🌊----+") == [(0, 2, 2, 13)]
}

test "axes may be drawn with box-drawing characters" with scenarios {
  input = """
    Sydney

    3m ┤
       │        *
    2m ┤  *           o
       │
    1m ┤  o     o
       │              *
    0m └──┬─────┬─────┬──
        06:00 09:00 12:00

    Key: * Bondi   o Manly

    """

  stdout = """
    standard input, line 3: Sydney
    Heights are in m, on a linear scale.

    Time   From   To     Bondi         Manly
    06:00  05:45  06:15  1.75 to 2.25  0.75 to 1.25
    09:00  08:45  09:15  2.25 to 2.75  0.75 to 1.25
    12:00  11:45  12:15  0.25 to 0.75  1.75 to 2.25

    Definitely bigger:
    06:00  Bondi over Manly
    09:00  Bondi over Manly
    12:00  Manly over Bondi

    """

  with_tool(() => {
    expect run_command("", input: input) == CommandResult { stdout }
  })
}
