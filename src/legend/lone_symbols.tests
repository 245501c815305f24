// Reads legends that have a lone capital or digit between two words.
import server/scenarios { CommandResult }
import ../command { expect_result }
import ../plot { Plot }
import ../read_back { beaches, only_plot }
import ./legend_plots { Form, Place, read }

fn count_marks(plot: Plot) -> Int {
  plot.snapshots.sum(snapshot => snapshot.readings.count(reading => reading is :seen(_)))
}

test "it's part of the name when it's no mark, and is unlike the entry's symbol" {
  (one, two, first, second) = each(
    ("*", "o", "Reef 2 North", "Reef 1 South"),
    ("*", "o", "Bondi", "Point K West"),
    ("A", "B", "Reef 2 North 3 East", "Manly"),
    ("1", "2", "Point K West", "Point J West"),
    ("*", "B", "Point K West", "Manly"),
  )

  form = each(Form.all)
  rows = "{form.entry(one, first)}{each("|", "  ")}{form.entry(two, second)}"
  plot = read(each(Place.all), rows, "{one}{two}")
  expect beaches(plot) == "{one} {first}|{two} {second}"
  expect count_marks(plot) == 2 and plot.warnings.is_empty()
}

test "it's a symbol when it's drawn, or it and the entry's symbol are both capitals" {
  (one, two, marks) =
    each(("*", "B", "*B"), ("*", "2", "*2"), ("A", "2", "A2"), ("1", "B", "1B"), ("A", "B", "A"))

  (row, expected) = each(
    ("{one} Bondi {two} Manly", "{one} Bondi|{two} Manly"),
    ("Bondi {two} Manly {one}", "{two} Bondi|{one} Manly"),
  )

  expect beaches(read(each(Place.above, :below), "Key: {row}", marks)) == expected
}

test "two digits make two entries, though one that's never drawn may be a date, as in 2 May" {
  expect beaches(read(:below, "Key: 1 Bondi 2 Manly", "1")) == "1 Bondi"
  expect beaches(read(:below, "Key: Bondi 2 Manly 1", "1")) == "2 Bondi|1 Manly"
}

test "a heading isn't the start of a name" {
  expect beaches(read(:below, "Key A Bondi  * Manly", "*")) == "A Bondi|* Manly"
}

test "in a note, it's no reading even if it's a symbol" {
  text =
    "3 | *\n2 |      about 2 metres\n  +-+---+--------------\n    0   6\nKey: * = Bondi, 2 = Manly"
  plot = only_plot(text)
  expect count_marks(plot) == 1 and not plot.warnings.is_empty()
}

test "a name may have a lone digit between its words" with scenarios {
  plot = """
    Reefs

    3.0m |                          * Reef 2 North
         |        *                 o Reef 1 South
    2.0m |  *           *
         |  o           o
    1.0m |        o
         |
    0.0m +--+-----+-----+-----
          06:00 09:00 12:00
    """

  stdout = """
    plot.txt, line 3: Reefs
    Heights are in m, on a linear scale.

    Time   From   To     Reef 2 North  Reef 1 South
    06:00  05:45  06:15  1.75 to 2.25  1.25 to 1.75
    09:00  08:45  09:15  2.25 to 2.75  0.75 to 1.25
    12:00  11:45  12:15  1.75 to 2.25  1.25 to 1.75

    Definitely bigger:
    09:00  Reef 2 North over Reef 1 South

    """

  expect_result([("plot.txt", plot)], CommandResult { stdout })
}
