// Files that users have sent in, run through the real main.
import server/scenarios { CommandResult }
import ./command { expect_result }

test "1000 1100 1200 are times of day, and 2006 2012 2018 are years" with scenarios {
  clock = """
    Sydney

    3.0m |                          * Bondi
         |        *                 o Manly
    2.0m |  *  *
         |  o
    1.0m |     o  o
         |
    0.0m +--+-----+-----+-----
          1000  1100  1200
    """

  years = """
    Sydney

    3.0m |                          * Bondi
         |        *                 o Manly
    2.0m |  *  *
         |  o
    1.0m |     o  o
         |
    0.0m +--+-----+-----+-----
          2006  2012  2018
    """

  stdout = """
    clock.txt, line 3: Sydney
    Heights are in m, on a linear scale.

    Time   From   To     Bondi             Manly
    10:00  09:55  10:05  1.75 to 2.25      1.25 to 1.75
    10:30  10:25  10:35  1.75 to 2.25      0.75 to 1.25
    11:00  10:55  11:05  2.25 to 2.75      0.75 to 1.25
    12:00  11:55  12:05  missing (absent)  missing (absent)

    Definitely bigger:
    10:30  Bondi over Manly
    11:00  Bondi over Manly

    years.txt, line 3: Sydney
    Heights are in m, on a linear scale.

    Time  From    To      Bondi             Manly
    2006  2005.5  2006.5  1.75 to 2.25      1.25 to 1.75
    2009  2008.5  2009.5  1.75 to 2.25      0.75 to 1.25
    2012  2011.5  2012.5  2.25 to 2.75      0.75 to 1.25
    2018  2017.5  2018.5  missing (absent)  missing (absent)

    Definitely bigger:
    2009  Bondi over Manly
    2012  Bondi over Manly

    """

  expect_result([("clock.txt", clock), ("years.txt", years)], CommandResult { stdout })
}

test "a plot whose height axis is drawn with colons is reported, and the other is read"
    with scenarios {
  plots = """
    Sydney, 3 January

    3.0m |                          * Bondi
         |        *                 o Manly
    2.0m |  *           *
         |  o           o
    1.0m |        o
         |
    0.0m +--+-----+-----+-----
          06:00 09:00 12:00

    Sydney, 4 January

    3.0m :                          * Bondi
         :        *                 o Manly
    2.0m :  *           *
         :  o           o
    1.0m :        o
         :
    0.0m +--+-----+-----+-----
          06:00 09:00 12:00
    """

  stdout = """
    plots.txt, line 3: Sydney, 3 January
    Heights are in m, on a linear scale.

    Time   From   To     Bondi         Manly
    06:00  05:45  06:15  1.75 to 2.25  1.25 to 1.75
    09:00  08:45  09:15  2.25 to 2.75  0.75 to 1.25
    12:00  11:45  12:15  1.75 to 2.25  1.25 to 1.75

    Definitely bigger:
    09:00  Bondi over Manly

    """

  expect_result([("plots.txt", plots)], CommandResult {
    exit_code: 1,
    stdout,
    stderr: "unplot: plots.txt, line 14: this looks like a plot but can't be read. It may be cut off, or have axes that aren't supported\n",
  })
}

test "a plot is refused if a line has covered most of a name in its legend" with scenarios {
  one = """
    Sydney
      3 +------------------------------------+
        |                                    |
        |                    B####    A      |
      2 |     A              Manly    B      |
        |           A                        |
        |     B                              |
      1 |           B                        |
        |                                    |
        |                                    |
      0 +-----+-----+-----+-----+-----+------+
            06:00 09:00 12:00 15:00 18:00
    """

  two = """
    Sydney
      3 +--------------------------------------+
        |                                      |
        |                 A*****Ai ***A***     |
      2 |           A*****   Manly ###B###     |
        |     A*****                           |
        |                                      |
      1 |     B#####B#####B                    |
        |                                      |
        |                                      |
      0 +-----+-----+-----+-----+-----+--------+
            06:00 09:00 12:00 15:00 18:00
    """

  expect_result([("one.txt", one), ("two.txt", two)], CommandResult {
    exit_code: 1,
    stderr: "unplot: one.txt, line 4: the legend is unclear: A is drawn in the plot and is in line with the legend's samples, but has no name\nunplot: two.txt, line 4: the legend is unclear: something is printed over the name that reads \"Ai\"\n",
  })
}

test "the x after an arrowhead isn't a reading" with scenarios {
  arrow = """
    Sydney

    3.0m |                          x Bondi
         |        x                 o Manly
    2.0m |  x           x
         |  o           o
    1.0m |        o
         |
    0.0m +--+-----+-----+----->x
          06:00 09:00 12:00
    """

  stdout = """
    arrow.txt, line 3: Sydney
    Heights are in m, on a linear scale.

    Time   From   To     Bondi         Manly
    06:00  05:45  06:15  1.75 to 2.25  1.25 to 1.75
    09:00  08:45  09:15  2.25 to 2.75  0.75 to 1.25
    12:00  11:45  12:15  1.75 to 2.25  1.25 to 1.75

    Definitely bigger:
    09:00  Bondi over Manly

    """

  expect_result([("arrow.txt", arrow)], CommandResult { stdout })
}

test "a copyright notice under the legend isn't a beach" with scenarios {
  notice = """
    Sydney

    3.0m |
         |        *
    2.0m |  *           *
         |  o           o
    1.0m |        o
         |
    0.0m +--+-----+-----+-----
          06:00 09:00 12:00

    * Bondi
    o Manly
    (c) Surfline
    """

  stdout = """
    notice.txt, line 3: Sydney
    Heights are in m, on a linear scale.

    Time   From   To     Bondi         Manly
    06:00  05:45  06:15  1.75 to 2.25  1.25 to 1.75
    09:00  08:45  09:15  2.25 to 2.75  0.75 to 1.25
    12:00  11:45  12:15  1.75 to 2.25  1.25 to 1.75

    Definitely bigger:
    09:00  Bondi over Manly

    """

  expect_result([("notice.txt", notice)], CommandResult { stdout })
}

test "a name may have a lone digit between its words" with scenarios {
  plot = """
    Reefs

    3.0m |                          * Reef 2 North
         |        *                 o Reef 1 South
    2.0m |  *           *
         |  o           o
    1.0m |        o
         |
    0.0m +--+-----+-----+-----
          06:00 09:00 12:00
    """

  stdout = """
    plot.txt, line 3: Reefs
    Heights are in m, on a linear scale.

    Time   From   To     Reef 2 North  Reef 1 South
    06:00  05:45  06:15  1.75 to 2.25  1.25 to 1.75
    09:00  08:45  09:15  2.25 to 2.75  0.75 to 1.25
    12:00  11:45  12:15  1.75 to 2.25  1.25 to 1.75

    Definitely bigger:
    09:00  Reef 2 North over Reef 1 South

    """

  expect_result([("plot.txt", plot)], CommandResult { stdout })
}

test "two overlaps hide four beaches, so the two that show are partly hidden" with scenarios {
  plot = """
    Sydney

    3.0m |  *     *                 * Bondi
         |                          o Manly
    2.0m |  o     o                 x Coogee
         |  #                       @ Avoca
    1.0m |        #                 # overlap
         |  #
    0.0m +--+-----+-----
          06:00 09:00
    """

  stdout = """
    plot.txt, line 3: Sydney
    Heights are in m, on a linear scale.

    Time   From   To     Bondi                         Manly                         Coogee                      Avoca
    06:00  05:45  06:15  2.75 to 3.25 (partly hidden)  1.75 to 2.25 (partly hidden)  missing (hidden or absent)  missing (hidden or absent)
    09:00  08:45  09:15  2.75 to 3.25                  1.75 to 2.25                  missing (hidden or absent)  missing (hidden or absent)

    Definitely bigger:
    09:00  Bondi over Manly

    """

  expect_result([("plot.txt", plot)], CommandResult { stdout })
}

test "Bothwell Bay is a beach" with scenarios {
  plot = """
    Tasmania

    3.0m |                          * Bothwell Bay
         |        *                 o Clifton
    2.0m |  *           *
         |  o           o
    1.0m |        o
         |
    0.0m +--+-----+-----+-----
          06:00 09:00 12:00
    """

  stdout = """
    plot.txt, line 3: Tasmania
    Heights are in m, on a linear scale.

    Time   From   To     Bothwell Bay  Clifton
    06:00  05:45  06:15  1.75 to 2.25  1.25 to 1.75
    09:00  08:45  09:15  2.25 to 2.75  0.75 to 1.25
    12:00  11:45  12:15  1.75 to 2.25  1.25 to 1.75

    Definitely bigger:
    09:00  Bothwell Bay over Clifton

    """

  expect_result([("plot.txt", plot)], CommandResult { stdout })
}

test "a symbol that the legend doesn't name gets a warning" with scenarios {
  plot = """
    Sydney

    3.0m |                          * Bondi
         |        *                 o Manly
    2.0m |  *           *
         |  o           o
    1.0m |        o
         |        @
    0.0m +--+-----+-----+-----
          06:00 09:00 12:00
    """

  stdout = """
    plot.txt, line 3: Sydney
    Heights are in m, on a linear scale.

    Time   From   To     Bondi         Manly
    06:00  05:45  06:15  1.75 to 2.25  1.25 to 1.75
    09:00  08:45  09:15  2.25 to 2.75  0.75 to 1.25
    12:00  11:45  12:15  1.75 to 2.25  1.25 to 1.75

    Definitely bigger:
    09:00  Bondi over Manly

    """

  expect_result([("plot.txt", plot)], CommandResult {
    stdout,
    stderr: "unplot: plot.txt, line 8: warning: each @ was skipped, since the legend doesn't name it\n",
  })
}
