import ./plot

// Puts a legend in a plot, with a / between its rows. Returns its beaches and then its warnings, or
// else why it's refused.
fn read(rows: Str) -> Text {
  lines = rows.split('/').map(row => "  |       {row}\n").join("")
  text = "9 |\n{lines}  |\n0 +-+---+{"-".repeat(30)}\n    0   6"
  match plot.read_all(text, is_cautious: false) {
    [:recovered(plot)] => (
      plot.beaches.map(beach => beach.name) + plot.warnings.map(warning => warning.message)
    ).join(", ")
    [:refused([problem])] => problem.message
    else => panic("there's one plot, and its scales are good")
  }
}

test "a plot is refused if what's left of a name can't be one" {
  (rows, name) = each(
    ("Bondi  A/ManBy  B", "ManBy"),
    ("Bondi ***A***/*anly ###B###", "anly"),
    ("Bondi  1/Ma2ly  2", "Ma2ly"),
    ("* Bondi/o Man*y", "Man"),
    ("* = Bondi/o = Man\u{8}*ly", "Ma"),
    ("bondi  A/m##ly  B", "ly"),
  )

  expect read(rows)
    == "the legend is unclear: something is printed over the name that reads \"{name}\""
}

test "a name that nothing covers is read, whatever symbols it has in it" {
  name = each(
    "MacMasters",
    "Mona Vale",
    "13th Beach",
    "Reef 1",
    "Curl-Curl",
    "St. Kilda",
    "Era (North)",
    "manly",
  )
  symbol = each("M", "1", "*", "m")
  expect read("B = Bondi/{symbol} = {name}") == "Bondi, {name}"
}
