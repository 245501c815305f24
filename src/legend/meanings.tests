// Draws plots whose legends have symbols that aren't beaches, and reads them back.
import server/scenarios { CommandResult }
import ../command { expect_result }
import ../plot { Plot }
import ../read_back { only_plot }
import ../readings { Verdict }
import ./legend_plots { Form }

type Level = Int where 1 <= it <= 5

// Draws one column, where a cell's symbol is given by its level. The row under those is level 0.
fn read_column(cells: Map<Int, Char>, legend: Str) -> Plot {
  rows = List.filled_by(6, row => "{5 - row} | {cells.get(5 - row) else ' '}\n").join("")
  only_plot("{rows}  +-+---+\n    0   6\n{legend}")
}

test "each beach that shows is compared, whatever stands in for the others" {
  levels: List<Level?> = List.filled_by(3, _ => each(none, Level(1), Level(3), Level(5)))
  no_data = each("no data", "missing", "Missing value")
  var cells = Map<Int, Char>()
  for beach, level in levels {
    row: Int = level else 0
    cells[row] = if row == 0 {
      '?'
    } else if cells.has(row) {
      '#'
    } else {
      "*ox".char_list()[beach]
    }
  }

  var expected = List<Verdict>()
  for bigger, upper in levels {
    for smaller, lower in levels {
      if upper is some(high) and lower is some(low) and high > low {
        if cells.get(high) != '#' and cells.get(low) != '#' {
          expected.push(Verdict { bigger, smaller })
        }
      }
    }
  }

  plot = read_column(cells, "Key: * = Bondi, o = Manly, x = Era, # = overlap, ? = {no_data}")
  expect plot.beaches.size == 3 and plot.warnings.is_empty()
  expect readings.verdicts(plot.snapshots[0].readings) == expected
  expect not plot.snapshots[0].readings.any(reading => reading is :partly_hidden(_))
}

type Case = as_written | lower | upper

fn Case.of(self, name: Str) -> Text {
  match self {
    :as_written => name
    :lower => name.lower_ascii()
    :upper => name.upper_ascii()
  }
}

fn with_third(name: Str) -> Plot {
  read_column(
    Map.of_pairs([(5, Char('*')), (3, Char('x')), (1, Char('o'))]),
    "Key: * = Bondi, o = Dee Why, x = {name}",
  )
}

test "a place is a beach, whatever word its name starts with" {
  first = each(
    "Hidden",
    "All Day",
    "All Saints",
    "Missing Link",
    "Same",
    "Tie",
    "Equal",
    "Bondi and Ben's",
  )
  name = each(Case.all).of("{first} {each("Beach", "Bay", "Point", "Reef")}")
  plot = with_third(name)
  expect plot.beaches.last()?.name == name
  expect plot.snapshots[0].readings.all(reading => reading is :seen(_))
}

test "a numbered place is a beach" {
  name = each("No 2", "No", "Hidden 2")
  expect with_third(name).beaches.last()?.name == name
}

test "a symbol for several beaches or for none is never a beach" {
  name = each(Case.all).of(
    each(
      "Both",
      "Both at once",
      "All",
      "All three",
      "All 3",
      "All of them",
      "All beaches",
      "Hidden",
      "Hidden points",
      "Multiple hits",
      "Same",
      "Same height",
      "Tie",
      "Tied",
      "Equal values",
      "Coincident",
      "Bondi and Dee Why",
      "Dee Why or Bondi",
      "Bondi & Dee",
      "Bondi/Dee Why",
      "No data",
      "No reading",
      "Missing",
      "Missing data",
      "N/A",
    )
  )

  plot = with_third(name)
  expect plot.beaches.map(beach => beach.name) == ["Bondi", "Dee Why"]
  expect plot.warnings.is_empty()
}

test "a legend in one row gives each beach its own symbol, whichever of them have marks" {
  caption = each("", "Key: ", "Sydney: ", "Wave height: ", "Legend for June - ")
  form = each(Form.all)
  beaches = [(Char('*'), "Bondi"), (Char('o'), "Manly"), (Char('#'), "Era")].first_items(each(1..4))
  entries = beaches.map(((symbol, name)) => form.entry("{symbol}", name)).join("  ")
  has_unnamed =
    beaches.size > 1 and form is :symbol_first | :symbol_equals | :symbol_dash and each(false, true)
  legend = "{caption}{entries}{if has_unnamed { "  {form.entry("x", "?")}" } else { "" }}"

  // The first beach may have no marks, or be the only one that has any.
  var cells = Map<Int, Char>()
  has_first = beaches.size == 1 or each(false, true)
  for level, (symbol, _) in beaches {
    if (level == 0) == has_first { cells[level] = symbol }
  }

  if has_unnamed { cells[5] = 'x' }
  expect read_column(cells, legend).beaches.map(beach => "{beach.symbol} {beach.name}")
    == beaches.map(((symbol, name)) => "{symbol} {name}")
}

test "nobody is compared just when the overlaps hide more beaches than are missing" {
  beaches = [
    "* = Bondi", "o = Manly", "x = Era", "@ = Avoca", "% = Bells", "& = Lorne", "$ = Noosa",
  ]
  (shown, overlaps, missing) = (each(2..=3), each(0..=3), each(0..=4))
  var cells = Map<Int, Char>()
  for beach in 0..shown { cells[[5, 3, 4][beach]] = Char(beaches[beach][0]) }

  // The overlaps may have different symbols. Each takes two of the missing beaches, if it can.
  second = each("#", "?")
  var unexplained = missing, hides_one_that_shows = false
  for level in 0..overlaps {
    cells[level] = Char((if level == 1 { second } else { "#" })[0])
    if unexplained >= 2 { unexplained -= 2 } else { hides_one_that_shows = true }
  }

  key = "Key: {beaches[..shown + missing].join(", ")}, # = overlap, ? = both"
  found = read_column(cells, key).snapshots[0].readings
  expect found[..shown].all(reading => (reading is :partly_hidden(_)) == hides_one_that_shows)
  expect readings.verdicts(found).is_empty() == hides_one_that_shows
}

test "a place is a beach if its first word only starts or ends like one for an overlap or no data" {
  word = each(
    "Both",
    "Multiple",
    "Several",
    "Two or more",
    "More than one",
    "Collision",
    "All",
    "Hidden",
    "Same",
    "Equal",
    "Tie",
    "Tied",
    "Coincident",
    "Missing",
    "No",
  )

  name = each(Case.all)
    .of("{each("{word}well", "{word}s", "Glen{word}", "Cape {word}")}{each("", " Bay", " Points")}")
  expect with_third(name).beaches.last()?.name == name
}

test "a place is a beach if its parts only start like the other beaches' names" {
  name = each("Bond & Dee", "Bondi/De", "Bon and Dee Why", "Bondi or Dee Wh", "Bondi & Deep")
  expect with_third(name).beaches.last()?.name == name
}

test "two overlaps hide four beaches, so the two that show are partly hidden" with scenarios {
  plot = """
    Sydney

    3.0m |  *     *                 * Bondi
         |                          o Manly
    2.0m |  o     o                 x Coogee
         |  #                       @ Avoca
    1.0m |        #                 # overlap
         |  #
    0.0m +--+-----+-----
          06:00 09:00
    """

  stdout = """
    plot.txt, line 3: Sydney
    Heights are in m, on a linear scale.

    Time   From   To     Bondi                         Manly                         Coogee                      Avoca
    06:00  05:45  06:15  2.75 to 3.25 (partly hidden)  1.75 to 2.25 (partly hidden)  missing (hidden or absent)  missing (hidden or absent)
    09:00  08:45  09:15  2.75 to 3.25                  1.75 to 2.25                  missing (hidden or absent)  missing (hidden or absent)

    Definitely bigger:
    09:00  Bondi over Manly

    """

  expect_result([("plot.txt", plot)], CommandResult { stdout })
}

test "Bothwell Bay is a beach" with scenarios {
  plot = """
    Tasmania

    3.0m |                          * Bothwell Bay
         |        *                 o Clifton
    2.0m |  *           *
         |  o           o
    1.0m |        o
         |
    0.0m +--+-----+-----+-----
          06:00 09:00 12:00
    """

  stdout = """
    plot.txt, line 3: Tasmania
    Heights are in m, on a linear scale.

    Time   From   To     Bothwell Bay  Clifton
    06:00  05:45  06:15  1.75 to 2.25  1.25 to 1.75
    09:00  08:45  09:15  2.25 to 2.75  0.75 to 1.25
    12:00  11:45  12:15  1.75 to 2.25  1.25 to 1.75

    Definitely bigger:
    09:00  Bothwell Bay over Clifton

    """

  expect_result([("plot.txt", plot)], CommandResult { stdout })
}
