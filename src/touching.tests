// Boxed plots whose marks touch the axis, a tick or the legend, run through the real main.
import server/scenarios { CommandResult, run_command, write_file }
import ./main

fn expect_result(plot: Str, expected: CommandResult) {
  scenarios.run(main.main, autostart: false, () => {
    write_file("plot.txt", plot)
    expect run_command("plot.txt") == expected
  })
}

fn expect_report(plot: Str, report: Str) { expect_result(plot, CommandResult { stdout: report }) }

test "a tick beside a mark on the axis isn't a reading" with scenarios {
  plot = """
                  Sydney wave heights
        3 +-----------------------------------+
          |        +        +        +        |
      2.5 |-+                               +-|
          |        *                          |
        2 *-+               *               +-|
          |                                   |
      1.5 |-+                        *      +-|
          |        +                          |
        1 |-+               +        +      +-|
          |        +        +        +        |
      0.5 +-----------------------------------+
        06:00    09:00    12:00    15:00

    Key: * = Bondi, + = Manly
    """

  expect_report(plot, """
    plot.txt, line 2: Sydney wave heights
    Heights are on a linear scale.

    Time   From   To     Bondi           Manly
    06:00  05:50  06:10  1.875 to 2.125  missing (hidden or absent)
    09:00  08:50  09:10  2.125 to 2.375  1.125 to 1.375
    12:00  11:50  12:10  1.875 to 2.125  0.875 to 1.125
    15:00  14:50  15:10  1.375 to 1.625  0.875 to 1.125

    Definitely bigger:
    09:00  Bondi over Manly
    12:00  Bondi over Manly
    15:00  Bondi over Manly

    """)
}

test "a time tick isn't a reading when the legend has blanked the one opposite" with scenarios {
  plot = """
      3 +-----------------------------------+
        |        +        +   Bondi ***A*** |
    2.5 |-+                   Manly ###+### |
        |        A                          |
      2 |-+      +                        +-|
        |        +        +        +        |
    1.5 +-----------------------------------+
      06:00    09:00    12:00    15:00
    """

  expect_report(plot, """
    plot.txt, line 1
    Heights are on a linear scale.

    Time   From   To     Bondi             Manly
    06:00  05:50  06:10  missing (absent)  missing (absent)
    09:00  08:50  09:10  2.125 to 2.375    1.875 to 2.125
    12:00  11:50  12:10  missing (absent)  missing (absent)
    15:00  14:50  15:10  missing (absent)  missing (absent)

    No beach was definitely bigger than another.

    """)
}

test "a tick in the top of a box isn't a reading when a line covers the corner" with scenarios {
  plot = """
    3 *****----+--------+
      |                 |
    2 +        +        |
      |                 |
    1 +--------+--------+
      0        9
    Key: * = Bondi, + = Manly
    """

  scenarios.run(main.main, autostart: false, () => {
    rows = run_command("--csv ranges", input: plot).stdout.lines()
    expect rows.filter(row => row.contains(",Manly,") and row.ends_with(",seen")).size == 1
  })
}
