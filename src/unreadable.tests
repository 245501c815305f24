// Puts plots that can't be read among good ones. Each is reported, and costs the others nothing.
import server/scenarios { CommandResult }
import ./command { expect_result }
import ./plot

// Returns each plot's line, and then its beaches or its problems.
fn outcomes(text: Str) -> List<Text> {
  plot.read_all(text, is_cautious: false).map(outcome => match outcome {
    :recovered(plot) => "{plot.row}: {plot.beaches.map(beach => beach.name).join(", ")}"
    :refused(problems) =>
      problems.map(problem => "{problem.row}: {problem.message.cut_text(" but ").0}").join("; ")
  })
}

const good = "3 | *\n2 |\n1 | o\n  +-+---+\n    0   6\n"
const good_with_key = "{good}Key: * Bondi  o Manly\n"

// The rows are from 6 down to 1, and every other one has a label.
fn rows_of(wall: Str, tick: Str, unit: Str, is_boxed: Bool) -> List<Text> {
  List.filled_by(6, row => {
    label = if row % 2 == 0 { "{6 - row}{unit}" } else { "" }
    inside = if row % 3 == 0 { " *   o " } else { "       " }
    "{label.pad_start(5)} {if row % 2 == 0 { tick } else { wall }}{inside}{if is_boxed { wall } else { "" }}\n"
  })
}

fn expect_reported(rows: [Text]) {
  (lost, size) = (rows.join(""), rows.size)
  expect outcomes(lost) == ["0: this looks like a plot"]
  expect outcomes("{good_with_key}\n{lost}") == ["0: Bondi, Manly", "7: this looks like a plot"]
  expect outcomes("{lost}\n{good_with_key}")
    == ["0: this looks like a plot", "{size + 1}: Bondi, Manly"]
  expect outcomes("{lost}\n{lost}")
    == ["0: this looks like a plot", "{size + 1}: this looks like a plot"]
}

test "a plot that's cut off is reported once, at its top, however its axis is drawn" {
  (wall, tick) =
    each(("|", "|"), ("|", "+"), ("│", "┤"), ("┃", "┫"), ("║", "╢"), (":", "+"), ("!", "!"))
  expect_reported(rows_of(wall, tick, each("", ".5m", " ft"), each(false, true))[..each(3..7)])
}

test "a whole plot is reported if its axis is drawn with : or !" {
  wall = each(":", "!")
  rows = rows_of(wall, wall, each("", ".5m", " ft"), each(false, true))
  expect_reported(rows + ["      +-+---+-+\n", each("        0   6\n", "    06:00 09:00\n")])
}

test "marks on the axis don't hide a plot, or make two of it" {
  wall = each("|", ":")
  rows = List.filled_by(5, row => {
    label = if row % 2 == 0 { "{9 - row}" } else { " " }
    "{label} {if 0 < row < 4 { each(wall, "*", "A", "1") } else { wall }}\n"
  })

  [report] = outcomes(rows.join("")) else panic("this isn't one plot:\n{rows.join("")}")
  expect report.ends_with("this looks like a plot")
}

test "plots that follow each other with no blank line are each reported" {
  lost = "3 : *\n2 :\n1 : o\n  +-+---+\n{each("  0     6", "06:00 09:00")}\n"
  expect outcomes(lost.repeat(2)) == ["0: this looks like a plot", "5: this looks like a plot"]
}

test "a plot that's cut off isn't a gap in the next one's axis" {
  expect outcomes("3 | *\n2 |\n1 | o\n\n{good_with_key}")
    == ["0: this looks like a plot", "4: Bondi, Manly"]
}

test "a plot is reported beside one that's read" {
  expect outcomes("3 | *       9 :\n2 |         8 :\n  +-+---+\n    0   6\nKey: * Bondi")
    == ["0: Bondi", "0: this looks like a plot"]
}

type Place = above | inside | below

// Returns a plot with its title and its legend, whose one beach is named after it.
fn with_legend(name: Str, wall: Str, place: Place, gap: Str) -> Text {
  key = "* {name}"
  body = "3 {wall} *      {if place is :inside { key } else { "" }}\n2 {wall}\n1 {wall}\n  +-+---+\n    0   6\n"
  match place {
    :above => "Waves\nKey: {key}\n{gap}{body}"
    :inside => "Waves\n{body}"
    :below => "Waves\n{body}{gap}Key: {key}\n"
  }
}

test "the other plots keep their own legends" {
  (place, gap, lost) = (each(Place.all), each("", "\n"), each(0..3))
  names = ["Bondi", "Manly", "Era"]
  var plots = List.filled_by(3, index => {
    with_legend(names[index], if index == lost { ":" } else { "|" }, place, gap)
  })

  // It may lose its legend when it's cut off.
  if each(false, true) {
    plots[lost] = plots[lost].cut_text("  +-").0.replace(" :", " |")
  }

  expect outcomes(plots.join("\n")).map(outcome => Text(outcome.cut_text(": ").1 else ""))
    == List.filled_by(
      3,
      index => Text(if index == lost { "this looks like a plot" } else { names[index] }),
    )
}

test "a plot with no legend isn't given that of one that can't be read" {
  lost = with_legend("Era", ":", each(Place.all), "")
  for text in ["{good}\n{lost}", "{lost}\n{good}"] {
    found = outcomes(text)
    expect found.size == 2 and found.count(outcome => outcome.contains("legend")) == 1
  }
}

test "what has no falling heights beside an upright line isn't reported" {
  other = each(
    "3 :\n  :\n  :",
    "1 |\n2 |\n3 |",
    "2 |\n2 |",
    "3 :\n\n2 :",
    "18:00 high\n12:00 low\n06:00 high",
    "12:45 | high\n12:30 | low",
    "Day 3: calm\nMore swell\nDay 2: calm",
    "+-------+\n| a | b |\n+-------+",
  )

  expect outcomes("{good_with_key}\n{other}") == ["0: Bondi, Manly"]
}

test "a plot's own ticks, marks and legend aren't another plot" {
  text = each(
    "{good}Reef 2: *\nReef 1: o",
    "{good}| * Reef 2 |\n| o Reef 1 |",
    "3 +| *\n2 +|\n1 +| o\n   +-+---+\n     0   6\nKey: * Reef 2  o Reef 1",
    "3 | 2      | 2 = Reef 2 |\n2 | 1      | 1 = Reef 1 |\n  +-+---+\n    0   6",
  )

  expect outcomes(text) == ["0: Reef 2, Reef 1"]
}

test "a plot whose height axis is drawn with colons is reported, and the other is read"
    with scenarios {
  plots = """
    Sydney, 3 January

    3.0m |                          * Bondi
         |        *                 o Manly
    2.0m |  *           *
         |  o           o
    1.0m |        o
         |
    0.0m +--+-----+-----+-----
          06:00 09:00 12:00

    Sydney, 4 January

    3.0m :                          * Bondi
         :        *                 o Manly
    2.0m :  *           *
         :  o           o
    1.0m :        o
         :
    0.0m +--+-----+-----+-----
          06:00 09:00 12:00
    """

  stdout = """
    plots.txt, line 3: Sydney, 3 January
    Heights are in m, on a linear scale.

    Time   From   To     Bondi         Manly
    06:00  05:45  06:15  1.75 to 2.25  1.25 to 1.75
    09:00  08:45  09:15  2.25 to 2.75  0.75 to 1.25
    12:00  11:45  12:15  1.75 to 2.25  1.25 to 1.75

    Definitely bigger:
    09:00  Bondi over Manly

    """

  expect_result([("plots.txt", plots)], CommandResult {
    exit_code: 1,
    stdout,
    stderr: "unplot: plots.txt, line 14: this looks like a plot but can't be read. It may be cut off, or have axes that aren't supported\n",
  })
}
