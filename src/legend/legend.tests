const plot = "2 |  *   o\n1 |  o   x\n  +----------\n  0    6\n"

fn legend_of(text: Str) -> Legend {
  page = Page(text)
  frames = frame.find_all(page)
  choice = choose(
    page,
    frames[0],
    0,
    frames.get(1)?.top else page.height(),
    if frames.size > 1 { :below } else { none },
  )

  Legend(choice, frames[0])
}

fn beaches(text: Str) -> Text {
  legend = legend_of(text) catch problem { return problem.message }
  legend.beaches.map(beach => "{beach.symbol} {beach.name}").join(", ")
}

test "a legend may be written in many ways, above or below the plot" {
  legend = each(
    "Legend: * Bondi  o Dee Why",
    "Key: *=Bondi, o=Dee Why",
    "* Bondi o Dee Why",
    "Bondi *  Dee Why o",
    "Bondi (*)\nDee Why (o)",
    "Bondi: *; Dee Why: o",
    "Legend\n------\n--*-- Bondi\n--o-- Dee Why",
    "+-----------+\n| * Bondi   |\n| o Dee Why |\n+-----------+",
  )

  expect beaches("{legend}\n\n{plot}") == "* Bondi, o Dee Why"
  expect beaches("{plot}{legend}") == "* Bondi, o Dee Why"
}

test "titles and captions aren't beaches" {
  caption =
    each("A week of swell", "3 January", "Time (h)", "Height (m)", "*** Surf ***", "Source: BOM")
  legend = each("* Bondi  o Manly", "Bondi *  Manly o")
  expect beaches("{plot}{caption}\n{legend}") == "* Bondi, o Manly"
}

test "a footnote loses to a legend that explains more, or has a heading" {
  expect beaches("{plot}* Bondi  o Manly\n\n* provisional") == "* Bondi, o Manly"
  expect beaches("{plot}* provisional\nKey: * Bondi") == "* Bondi"
}

test "a beach is named even if it has no marks" {
  expect beaches("{plot}# Era  * Bondi") == "# Era, * Bondi"
}

test "marks beside a legend in the plot don't change it" {
  expect beaches("""
    2 |  o  Bondi  *
    1 |  o  Manly  o
      +---------------
    """)
    == "* Bondi, o Manly"
}

test "marks that line up far before the names aren't a second legend" {
  expect legend_of("""
    2 |  *        Bondi  *
    1 |  o  Bells Beach  o
      +---------------------
    """).entries
    .all(entry => entry.sample.side is :after)
}

test "a symbol on both sides of its name gets a warning, since one may be a mark" {
  expect legend_of("2 |  *  Bondi  *\n1 |\n  +---------------").warnings
      .map(warning => warning.message)
    == [`the * on each side of "Bondi" was skipped, since either could be the legend's`]
}

test "a plot leaves the next one's legend alone" {
  expect beaches("* Bondi\n{plot}\nKey: * Era\n{plot}") == "* Bondi"
  expect beaches("{plot}* Bondi\n\nKey: * Era\n{plot}") == "* Bondi"
}

test "a symbol for an overlap isn't a beach" {
  name = each("both", "Both beaches", "overlapping", "Bondi & Manly", "Manly/Bondi", "no data")
  text = "{plot}* = Bondi, o = Manly, x = {name}"
  expect beaches(text) == "* Bondi, o Manly"
  expect legend_of(text).is_stand_in('x')
  expect legend_of(text).overlaps.has('x') == (name != "no data")
}

test "a symbol that looks like an axis is skipped, with a warning" {
  text = "{plot}*** Bondi  --- Manly"
  expect beaches(text) == "* Bondi"
  expect legend_of(text).warnings.size == 1
}

test "a legend that's missing or unclear is reported" {
  expect beaches("Height (m)\n{plot}").starts_with("no legend was found")
  expect beaches("{plot}* Bondi  * Manly") == `the legend is unclear: * could be "Bondi" or "Manly"`
  expect beaches("{plot}* = Bondi, o = Bondi") == `the legend is unclear: "Bondi" could be * or o`
  expect beaches("{plot}Bondi **o**  Manly *")
    == `the legend is unclear: * could be "Manly" or the line of "Bondi"`
  expect beaches("2 |  o  Bondi  *\n1 |  *  Manly  o\n  +---------------")
    .starts_with("the legend is unclear")
}

test "a beach's name may start like a word for an overlap" {
  expect beaches("{plot}* = Bondi, x = Hidden Bay") == "* Bondi, x Hidden Bay"
}

test "a tie isn't a beach" {
  expect beaches("{plot}* = Bondi, o = Manly, x = same") == "* Bondi, o Manly"
}

test "a caption before the legend isn't a beach" {
  expect beaches("{plot}Sydney: * Bondi  # Manly") == "* Bondi, # Manly"
}

test "a last entry that has no name doesn't shift the symbols" {
  expect beaches("{plot}# = Bondi  o = Manly  x = ?") == "# Bondi, o Manly"
}
