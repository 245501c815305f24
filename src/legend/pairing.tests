// Lays out a page that has a plot for each P, a blank line for each _ and a legend for each name.
// Returns the name that each plot is given, with - for none and ? for one that can't be told.
fn names(layout: Str) -> Text {
  page = Page(
    layout.words()
      .map(part => match part {
        "P" => "2 | *\n1 |\n  +-----\n  0   6\n"
        "_" => "\n"
        else => "Key: * {part}\n"
      })
      .join("")
  )

  pair_up(page, frame.find_all(page))
    .map(paired => {
      choice = paired else return "?"
      choice.chosen.first()?.name.text else "-"
    })
    .join(" ")
}

test "when each plot has a legend, it may be on either side" {
  gap = each("", "_")
  first = each("Bondi {gap} P", "P {gap} Bondi")
  second = each("Manly {gap} P", "P {gap} Manly")
  third = each("Era {gap} P", "P {gap} Era")
  between = each("", "_", "_ _")
  expect names("{first} {between} {second} {between} {third}") == "Bondi Manly Era"
}

test "a missing legend doesn't shift the others" {
  expect names("P _ Manly P _ Era P") == "? Manly Era"
  expect names("P Bondi _ P Manly _ P") == "Bondi Manly ?"
  expect names("Bondi P _ P _ P Era") == "Bondi - Era"
}

test "nor does a spare one" {
  expect names("Bondi P Bondi _ P Manly _ P Era") == "Bondi Manly Era"
}

test "a legend that could be either plot's is given to neither" {
  expect names("P _ Bondi _ P _ Manly _ P") == "? ? ?"
}
