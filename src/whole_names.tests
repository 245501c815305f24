// Writes names of several parts in each form and place of legend, and reads them back.
import ./legend_plots { Form, Place, read }
import ./read_back { beaches }

// Expects just these beaches, each with just its own mark.
fn expect_read_as(written: [Str], names: [Str]) {
  symbols = each(["*", "o"], ["A", "B"]).first_items(written.size)
  form = each(Form.all)
  entries = List.filled_by(written.size, index => form.entry(symbols[index], written[index]))
  plot = read(each(Place.all), entries.join(each("|", "  ")), symbols.join(""))
  expect beaches(plot)
    == List.filled_by(names.size, index => "{symbols[index]} {names[index]}").join("|")
  expect plot.warnings.is_empty()
  for index in 0..names.size {
    ranges = plot.snapshots.flat_map(snapshot => copy snapshot.readings[index].ranges())
    expect ranges.map(range => range.low) == [3_500_000 - index * 1_000_000]
  }
}

test "each beach has the whole name that the legend gives it" {
  (one, other) = each(
    ("Narrabeen - North", "Narrabeen - South"),
    ("Narrabeen – North End", "Narrabeen — South End"),
    ("Narrabeen - N", "Narrabeen - S"),
    ("Bondi (N)", "Bondi (S)"),
    ("Bondi [1]", "Bondi(2)"),
    ("Bondi (N end)", "Bondi (South, NSW)"),
    ("Bondi (North) Reef", "Bondi (North) Point"),
    ("Main Beach, QLD", "Main Beach, Byron, NSW"),
    ("Main Beach [QLD]", "Main Beach [NSW]"),
    ("Reef #2", "Reef #13"),
    ("Reef #2 North", "Reef #2 - South"),
    ("Reef No. 2", "Reef 11"),
  )

  names: List<Str> = each([one], [one, other], [one, "Manly"], ["Manly", other])
  expect_read_as(names, names)
}

test "a remark isn't part of a name" {
  remark = each(" (m)", ", estimated", " - by eye", " [estimated]")
  expect_read_as(["Bondi{remark}", "Manly, NSW{remark}"], ["Bondi", "Manly, NSW"])
}

test "what's written like the legend's other entries is an entry, though it has no marks" {
  row = each(
    "Bondi (A)  Manly (B)",
    "Bondi (A), Manly (B)",
    "Bondi [A]|Manly [B]",
    "(A) Bondi (B) Manly",
    "Bondi A, Manly B",
    "Bondi - A, Manly - B",
    "A Bondi, B Manly",
    "A = Bondi, B = Manly",
    "A - Bondi B - Manly",
  )

  expect beaches(read(:below, "Key: {row}", each("AB", "A", "B", ""))) == "A Bondi|B Manly"
}

fn below(row: Str, marks: Str) -> Text { beaches(read(:below, row, marks)) }

test below {
  "N = Bondi (N)  S = Bondi (S)", "NS"                  => "N Bondi (N)|S Bondi (S)"
  "# = Reef #1  2 = Reef #2", "#2"                      => "# Reef #1|2 Reef #2"
  "* = Reef 2 - North", "*"                             => "* Reef 2 - North"
  "Key: * Main Beach [QLD]", ""                         => "* Main Beach [QLD]"
  "Key - Bondi, NSW *", "*"                             => "* Bondi, NSW"
  "Sydney: * Bondi (N)  o Bondi (S)", "*o"              => "* Bondi (N)|o Bondi (S)"
  "Surf (m)  * Bondi, NSW  o Manly", "*o"               => "* Bondi, NSW|o Manly"
  "* = Bondi (c) Surfline", "*"                         => "* Bondi"
  "* = Bondi, NSW  o = Manly  # = Bondi & Manly", "*o#" => "* Bondi, NSW|o Manly"
  "* = Bondi  o = Manly  # = Bondi, Manly", "*o#"       => "* Bondi|o Manly"
  "* = Bondi  ? = Missing - Buoy down", "*?"            => "* Bondi"
}

test "a mark after a sample doesn't make that sample a part of the name" {
  rows = each(
    "Bondi (A)|Manly (B)  B",
    "Bondi [A]|Manly [B]  A",
    "Bondi (A)|Manly (B)A",
    "Bondi - A|Manly - B",
  )
  expect beaches(read(:inside, rows, each("A", "AB"))) == "A Bondi|B Manly"
}

test "a mark beside a name in the plot isn't a part of it" {
  plot = read(:inside, "1 = Bondi - 2|2 = Manly, NSW", "12")
  expect beaches(plot) == "1 Bondi|2 Manly, NSW"
  expect plot.snapshots.count(snapshot => snapshot.readings[1] is :seen(_)) == 2
}
