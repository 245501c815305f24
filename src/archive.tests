// Each row is a metre, a foot or whatever the title says, and each column is half an hour.
fn drawn(title: Str, rows: [Str], legend: Str, labels: Str = "06:00 09:00") -> Text {
  var text = "{title}\n\n"
  for index, row in rows { text.add("{rows.size - index} |  {row}\n") }
  "{text}  +--+-----+--\n   {labels}\nKey: {legend}\n\n"
}

fn plots_in(texts: [Text]) -> List<Plot> {
  texts.map(text => {
    [:recovered(found)] = plot.read_all(text, is_cautious: false, for_archive: true)
      else panic("this plot wasn't read:\n{text}")
    found
  })
}

fn archive_of(texts: [Text]) -> Archive {
  var archive = Archive()
  for index, each in plots_in(texts) { expect archive.add("{index}.txt", each, none).is_empty() }
  archive
}

fn seen(low: Int, high: Int) -> Reading { :seen([Range { low, high }]) }

const six_am = 1_609_653_600  // on 3 January 2021

test "columns at the same date and time join, in metres" {
  entries = archive_of([
    drawn("3 Jan 2021 (ft)", ["*", "      *"], "* Manly"),
    drawn("4 Jan 2021 (m)", ["*", ""], "* Bondi"),
    drawn("3 Jan 2021 (m)", ["", "*"], "* Bondi", labels: "06:10 09:10"),
  ]).entries()

  expect entries.map(entry => (entry.time - six_am) / 3600) == [0, 3, 24, 27]
  expect entries[0] == Entry {
    time: six_am,
    window: Range { low: six_am - 15 * 60, high: six_am + 25 * 60 },
    beaches: ["Bondi", "Manly"],
    readings: [seen(500_000, 1_500_000), seen(457_200, 762_000)],
  }

  expect entries[1].readings == [:absent, seen(152_400, 457_200)]
  expect entries[2].beaches == ["Bondi"]
}

test "names that differ only in the case of A to Z are one beach, with one spelling" {
  entries = archive_of([
    drawn("3 Jan 2021 (m)", ["*", "o"], "* BONDI  o Éden"),
    drawn("4 Jan 2021 (m)", ["*", "o"], "* Bondi  o avalon"),
    drawn("3 Jan 2021 (m)", ["o", "*"], "* BONDI  o éden"),
    drawn("5 Jan 2021 (m)", ["*", "o"], "* Manly  o MANLY"),
  ]).entries()

  expect entries[0].beaches == ["Bondi", "Éden", "éden"]
  expect entries[0].readings[0] == seen(500_000, 2_500_000)
  expect entries[2].beaches == ["avalon", "Bondi"]
  expect entries[4].beaches == ["Manly"] and entries[4].readings == [seen(500_000, 2_500_000)]
}

test "a plot with no date or no unit is left out, with its spellings, and each problem is given" {
  var archive = archive_of([drawn("3 Jan 2021 (m)", ["*", ""], "* BONDI")])
  before = archive.entries()
  undated = "this plot can't be dated: its labels have no date, and its title doesn't have just one day, month and year"
  unitless = "this plot has no known unit: its labels and its title give none. Name one with --unit"
  (title, messages): (Str, List<Text>) =
    each(("Today (m)", [undated]), ("3 Jan 2021", [unitless]), ("Today", [undated, unitless]))
  problems = archive.add("a.txt", plots_in([drawn(title, ["", "*"], "* Bondi")])[0], none)
  expect problems == messages.map(message => Problem { row: 2, message })
  expect archive.entries() == before
}

// Each plot has the same title and legend, and is given by its rows.
fn disagreements_of(legend: Str, plots: [List<Str>]) -> List<(Int, Text, Text, Text)> {
  archive_of(plots.map(rows => drawn("3 Jan 2021 (m)", rows, legend)))
    .disagreements()
    .map(each => ((each.time - six_am) / 3600, each.beach, each.above.file, each.below.file))
}

test "plots disagree only if one's marks lie wholly above another's" {
  expect disagreements_of("* Bondi", [["", "", "*"], ["*", "", ""]])
    == [(0, "Bondi", "1.txt", "0.txt")]

  // These touch, are on both sides, and are missing.
  other: List<Str> = each(["", "*", ""], ["*", "", "*"], ["", "", "      *"])
  expect disagreements_of("* Bondi", [["", "", "*"], other]).is_empty()
}

test "there's one warning for each time and beach, which names the plots that are furthest apart" {
  expect disagreements_of("* Manly  o bondi", [
    ["", "", "*", "", "o"],
    ["*     o", "", "", "", "o     *"],
    ["o     *", "", "", "", "*     o"],
    ["o     *", "", "", "", "*     o"],
  ])
    == [
      (0, "bondi", "2.txt", "0.txt"),
      (0, "Manly", "1.txt", "2.txt"),
      (3, "bondi", "1.txt", "2.txt"),
      (3, "Manly", "2.txt", "1.txt"),
    ]
}

test "a plot doesn't disagree with itself, even if it's given twice" {
  rows: List<Str> = ["*", "", "o"]
  expect disagreements_of("* Bondi  o BONDI", [rows, rows]).is_empty()
}

test "marks that are partly hidden may disagree" {
  expect disagreements_of("* Bondi  # both", [["*", "#", ""], ["", "", "*"]]).size == 1
}

const sydney: [u8] = embed "../samples/sydney.txt"

test "a damaged plot doesn't crash an archive, and never disagrees with its own copy" (
  position: u16,
  new_byte: u8,
  is_cautious: Bool,
) {
  var input = copy sydney, archive = Archive()
  input[Int(position) % input.size] = new_byte
  for outcome in plot.read_all(input.utf8_lossy(), is_cautious, for_archive: true) {
    :recovered(found) = outcome else continue
    _ = archive.add("a.txt", found, :m)
    once = archive.entries()
    _ = archive.add("b.txt", found, :m)
    expect archive.entries() == once and archive.disagreements().is_empty()
  }
}

test "the first and last years that a title can have are joined, or reported" {
  for title in ["1/1/0001 (m)", "31/12/9999 (m)"] {
    var archive = Archive()
    text = drawn(title, ["*", "      *"], "* Bondi")
    expect archive.add("a.txt", plots_in([text])[0], none).is_empty()
    expect archive.entries().size == 2
  }

  text = drawn("31/12/9999 (m)", ["*", "      *"], "* Bondi", labels: "21:00 00:00")
  expect plot.read_all(text, is_cautious: false, for_archive: true) is [:refused([_])]
}
