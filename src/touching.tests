// Boxed plots whose marks touch the axis, a tick or the legend, run through the real main.
import server/scenarios { CommandResult, run_command }
import ./command { expect_result, with_tool }

fn expect_report(plot: Str, report: Str) {
  expect_result([("plot.txt", plot)], CommandResult { stdout: report })
}

fn expect_refusal(plot: Str, message: Str) {
  expect_result([("plot.txt", plot)], CommandResult {
    exit_code: 1,
    stderr: "unplot: plot.txt, {message}\n",
  })
}

test "a tick beside a mark on the axis isn't a reading" with scenarios {
  plot = """
                  Sydney wave heights
        3 +-----------------------------------+
          |        +        +        +        |
      2.5 |-+                               +-|
          |        *                          |
        2 *-+               *               +-|
          |                                   |
      1.5 |-+                        *      +-|
          |        +                          |
        1 |-+               +        +      +-|
          |        +        +        +        |
      0.5 +-----------------------------------+
        06:00    09:00    12:00    15:00

    Key: * = Bondi, + = Manly
    """

  expect_report(plot, """
    plot.txt, line 2: Sydney wave heights
    Heights are on a linear scale.

    Time   From   To     Bondi           Manly
    06:00  05:50  06:10  1.875 to 2.125  missing (hidden or absent)
    09:00  08:50  09:10  2.125 to 2.375  1.125 to 1.375
    12:00  11:50  12:10  1.875 to 2.125  0.875 to 1.125
    15:00  14:50  15:10  1.375 to 1.625  0.875 to 1.125

    Definitely bigger:
    09:00  Bondi over Manly
    12:00  Bondi over Manly
    15:00  Bondi over Manly

    """)
}

test "a time tick isn't a reading when the legend has blanked the one opposite" with scenarios {
  plot = """
      3 +-----------------------------------+
        |        +        +   Bondi ***A*** |
    2.5 |-+                   Manly ###+### |
        |        A                          |
      2 |-+      +                        +-|
        |        +        +        +        |
    1.5 +-----------------------------------+
      06:00    09:00    12:00    15:00
    """

  expect_report(plot, """
    plot.txt, line 1
    Heights are on a linear scale.

    Time   From   To     Bondi             Manly
    06:00  05:50  06:10  missing (absent)  missing (absent)
    09:00  08:50  09:10  2.125 to 2.375    1.875 to 2.125
    12:00  11:50  12:10  missing (absent)  missing (absent)
    15:00  14:50  15:10  missing (absent)  missing (absent)

    No beach was definitely bigger than another.

    """)
}

test "a tick in the top of a box isn't a reading when a line covers the corner" with scenarios {
  plot = """
    3 *****----+--------+
      |                 |
    2 +        +        |
      |                 |
    1 +--------+--------+
      0        9
    Key: * = Bondi, + = Manly
    """

  with_tool(() => {
    rows = run_command("--csv ranges", input: plot).stdout.lines()
    expect rows.filter(row => row.contains(",Manly,") and row.ends_with(",seen")).size == 1
  })
}

test "a first reading may be two rows under the top of the box" with scenarios {
  plot = """
                  Sydney wave heights
        3 +-----------------------------------+
          |        +        +      Bondi  A   |
      2.5 B-+                      Manly  B +-|
          |        B                          |
        2 |-+                               +-|
          |                 B                 |
      1.5 A-+                               +-|
          |        A                          |
        1 |-+               A               +-|
          |        +        +                 |
      0.5 +-----------------------------------+
        06:00    09:00    12:00
    """

  expect_report(plot, """
    plot.txt, line 2: Sydney wave heights
    Heights are on a linear scale.

    Time   From   To     Bondi           Manly
    06:00  05:50  06:10  1.375 to 1.625  2.375 to 2.625
    09:00  08:50  09:10  1.125 to 1.375  2.125 to 2.375
    12:00  11:50  12:10  0.875 to 1.125  1.625 to 1.875

    Definitely bigger:
    06:00  Manly over Bondi
    09:00  Manly over Bondi
    12:00  Manly over Bondi

    """)
}

test "a first reading may be just under the top of the box" with scenarios {
  plot = """
                  Sydney wave heights
        3 +-----------------------------------+
          B        +        +      Bondi  A   |
      2.5 |-+                      Manly  B +-|
          |        B                          |
        2 |-+                               +-|
          |                 B                 |
      1.5 A-+                               +-|
          |        A                          |
        1 |-+               A               +-|
          |        +        +                 |
      0.5 +-----------------------------------+
        06:00    09:00    12:00
    """

  expect_report(plot, """
    plot.txt, line 2: Sydney wave heights
    Heights are on a linear scale.

    Time   From   To     Bondi           Manly
    06:00  05:50  06:10  1.375 to 1.625  2.625 to 2.875
    09:00  08:50  09:10  1.125 to 1.375  2.125 to 2.375
    12:00  11:50  12:10  0.875 to 1.125  1.625 to 1.875

    Definitely bigger:
    06:00  Manly over Bondi
    09:00  Manly over Bondi
    12:00  Manly over Bondi

    """)
}

test "a first reading near the top may be a digit" with scenarios {
  plot = """
    Sydney wave heights

    3m +-------------------+
       1                   |
    2m +     1             |
       |           2       |
    1m 2     2             |
       |           1       |
    0m +-----+-----+-------+
     06:00 09:00 12:00

    Key: 1 = Bondi, 2 = Manly
    """

  expect_report(plot, """
    plot.txt, line 3: Sydney wave heights
    Heights are in m, on a linear scale.

    Time   From   To     Bondi         Manly
    06:00  05:45  06:15  2.25 to 2.75  0.75 to 1.25
    09:00  08:45  09:15  1.75 to 2.25  0.75 to 1.25
    12:00  11:45  12:15  0.25 to 0.75  1.25 to 1.75

    Definitely bigger:
    06:00  Bondi over Manly
    09:00  Bondi over Manly
    12:00  Manly over Bondi

    """)
}

test "a line may run on from a sample to a mark" with scenarios {
  plot = """
                  Sydney wave heights
        3 +-----------------------------------+
          |        +        +   Bondi ***A*** |
      2.5 |-+                   Manly ###B####B
          |                             ##### |
        2 |-+                     ###B##    +-|
          |               ##B#####            |
      1.5 |-+    ##B######                  +-|
          B######                             |
        1 |-+  ****A********A********A********A
          A****    +        +        +        |
      0.5 +-----------------------------------+
        06:00    09:00    12:00    15:00    18:00
    """

  expect_report(plot, """
    plot.txt, line 2: Sydney wave heights
    Heights are on a linear scale.

    Time   From   To     Bondi           Manly
    06:00  05:50  06:10  0.625 to 0.875  1.125 to 1.375
    09:00  08:50  09:10  0.875 to 1.125  1.375 to 1.625
    12:00  11:50  12:10  0.875 to 1.125  1.625 to 1.875
    15:00  14:50  15:10  0.875 to 1.125  1.875 to 2.125
    18:00  17:50  18:10  0.875 to 1.125  2.375 to 2.625

    Definitely bigger:
    06:00  Manly over Bondi
    09:00  Manly over Bondi
    12:00  Manly over Bondi
    15:00  Manly over Bondi
    18:00  Manly over Bondi

    """)
}

test "a mark may be just after a sample" with scenarios {
  plot = """
                  Sydney wave heights
        3 +-----------------------------------+
          |        +        +    Bondi    A   |
      2.5 |-+                    Manly    BA+-|
          |                                   |
        2 |-+               A               +-|
          A        A                          |
      1.5 |-+                               +-|
          |                 B                 |
        1 |-+      B                       B+-|
          B        +        +                 |
      0.5 +-----------------------------------+
        06:00    09:00    12:00
    """

  expect_report(plot, """
    plot.txt, line 2: Sydney wave heights
    Heights are on a linear scale.

    Time   From   To     Bondi           Manly
    06:00  05:50  06:10  1.625 to 1.875  0.625 to 0.875
    09:00  08:50  09:10  1.625 to 1.875  0.875 to 1.125
    12:00  11:50  12:10  1.875 to 2.125  1.125 to 1.375
    17:00  16:50  17:10  2.375 to 2.625  0.875 to 1.125

    Definitely bigger:
    06:00  Bondi over Manly
    09:00  Bondi over Manly
    12:00  Bondi over Manly
    17:00  Bondi over Manly

    """)
}

test "a legend is refused if every sample is touched" with scenarios {
  plot = """
                  Sydney wave heights
        3 +-----------------------------------+
          |        +        +    Bondi    AB  |
      2.5 |-+                    Manly    BA+-|
          |                                   |
        2 |-+               A               +-|
          A        A                          |
      1.5 |-+                               +-|
          |                 B                 |
        1 |-+      B                       B+-|
          B        +        +                 |
      0.5 +-----------------------------------+
        06:00    09:00    12:00
    """

  expect_refusal(
    plot,
    `line 3: the legend is unclear: something touches the sample of "Bondi", and no untouched sample lines up with it`,
  )
}

test "a mark between a name and its sample is skipped, with a warning" with scenarios {
  entry = each("Manly   AB", "Manly  A B", "Manly A  B", "ManlyA   B")
  plot = """
    3 +---------------------+
      |        Bondi    A   |
    2 |        {entry}   |
      B                     |
    1 A                     |
      +--+------------------+
      0  3
    """

  expect_result([("plot.txt", plot)], CommandResult {
    stdout: """
      plot.txt, line 1
      Heights are on a linear scale.

      Time  From  To   Bondi             Manly
      0     -0.5  0.5  0.75 to 1.25      1.25 to 1.75
      3     2.5   3.5  missing (absent)  missing (absent)

      No beach was definitely bigger than another.

      """,
    stderr: "unplot: plot.txt, line 3: warning: the A beside \"Manly\" was skipped, since it's inside the legend\n",
  })
}

// Expects no warning, and a reading for just these times and beaches.
fn expect_readings(plot: Str, expected: [Str]) {
  with_tool(() => {
    result = run_command("--csv ranges", input: plot)
    seen =
      result.stdout.lines().filter(row => row.ends_with(",seen")).map(row => row.split(',').list())
    expect result.stderr == ""
    expect seen.map(cells => "{cells[3]} {cells[6]}") == expected.map(each => Text(each))
  })
}

test "a + that lines up with the legend's samples is one, even where a tick could be"
    with scenarios {
  plot = """
    4 +-----------------------+
      |            Bondi    * |
    3 |-+          Manly    +-*
      |                       |
    2 |-+      +            +-|
      |                       |
    1 +--------+--------+-----+
    06:00    09:00    12:00
    """

  expect_readings(plot, ["09:00 Manly", "14:00 Bondi"])
}

test "height ticks in the top and bottom rows aren't a time's tick" with scenarios {
  plot = """
      +-----------------------+
    3 |-+      +        +   +-|
      |        *              |
    2 |-+      +        +   +-|
      +-----------------------+
    06:00    09:00    12:00
    Key: * = Bondi
    """

  expect_readings(plot, ["09:00 Bondi"])
}

test "time ticks aren't readings when a mark covers one in every column" with scenarios {
  plot = """
    3 +-----------------------+
      |        +        *     |
    2 |-+          +        +-|
      |        *        +     |
    1 +-----------------------+
    06:00    09:00    12:00
    Key: * = Bondi, + = Manly
    """

  expect_readings(plot, ["09:00 Bondi", "10:20 Manly", "12:00 Bondi"])
}
