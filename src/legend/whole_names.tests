// Writes names of several parts in each form and place of legend, and reads them back.
import server/scenarios { run_command, write_file }
import ../command { with_tool }
import ../read_back { beaches }
import ./legend_plots { Form, Place, read }

// Expects just these beaches, each with just its own mark.
fn expect_read_as(written: [Str], names: [Str]) {
  symbols = each(["*", "o"], ["A", "B"]).first_items(written.size)
  form = each(Form.all)
  entries = List.filled_by(written.size, index => form.entry(symbols[index], written[index]))
  plot = read(each(Place.all), entries.join(each("|", "  ")), symbols.join(""))
  expect beaches(plot)
    == List.filled_by(names.size, index => "{symbols[index]} {names[index]}").join("|")
  expect plot.warnings.is_empty()
  for index in 0..names.size {
    ranges = plot.snapshots.flat_map(snapshot => copy snapshot.readings[index].ranges())
    expect ranges.map(range => range.low) == [3_500_000 - index * 1_000_000]
  }
}

test "each beach has the whole name that the legend gives it" {
  (one, other) = each(
    ("Narrabeen - North", "Narrabeen - South"),
    ("Narrabeen – North End", "Narrabeen — South End"),
    ("Narrabeen - N", "Narrabeen - S"),
    ("Bondi (N)", "Bondi (S)"),
    ("Bondi [1]", "Bondi(2)"),
    ("Bondi (N end)", "Bondi (South, NSW)"),
    ("Bondi (North) Reef", "Bondi (North) Point"),
    ("Main Beach, QLD", "Main Beach, Byron, NSW"),
    ("Main Beach [QLD]", "Main Beach [NSW]"),
    ("Reef #2", "Reef #13"),
    ("Reef #2 North", "Reef #2 - South"),
    ("Reef No. 2", "Reef 11"),
  )

  names: List<Str> = each([one], [one, other], [one, "Manly"], ["Manly", other])
  expect_read_as(names, names)
}

test "a remark isn't part of a name" {
  remark = each(" (m)", ", estimated", " - by eye", " [estimated]")
  expect_read_as(["Bondi{remark}", "Manly, NSW{remark}"], ["Bondi", "Manly, NSW"])
}

test "what's written like the legend's other entries is an entry, though it has no marks" {
  row = each(
    "Bondi (A)  Manly (B)",
    "Bondi (A), Manly (B)",
    "Bondi [A]|Manly [B]",
    "(A) Bondi (B) Manly",
    "Bondi A, Manly B",
    "Bondi - A, Manly - B",
    "A Bondi, B Manly",
    "A = Bondi, B = Manly",
    "A - Bondi B - Manly",
  )

  expect beaches(read(:below, "Key: {row}", each("AB", "A", "B", ""))) == "A Bondi|B Manly"
}

fn below(row: Str, marks: Str) -> Text { beaches(read(:below, row, marks)) }

test below {
  "N = Bondi (N)  S = Bondi (S)", "NS"                  => "N Bondi (N)|S Bondi (S)"
  "# = Reef #1  2 = Reef #2", "#2"                      => "# Reef #1|2 Reef #2"
  "* = Reef 2 - North", "*"                             => "* Reef 2 - North"
  "Key: * Main Beach [QLD]", ""                         => "* Main Beach [QLD]"
  "Key - Bondi, NSW *", "*"                             => "* Bondi, NSW"
  "Sydney: * Bondi (N)  o Bondi (S)", "*o"              => "* Bondi (N)|o Bondi (S)"
  "Surf (m)  * Bondi, NSW  o Manly", "*o"               => "* Bondi, NSW|o Manly"
  "* = Bondi (c) Surfline", "*"                         => "* Bondi"
  "* = Bondi, NSW  o = Manly  # = Bondi & Manly", "*o#" => "* Bondi, NSW|o Manly"
  "* = Bondi  o = Manly  # = Bondi, Manly", "*o#"       => "* Bondi|o Manly"
  "* = Bondi  ? = Missing - Buoy down", "*?"            => "* Bondi"
}

test "a mark after a sample doesn't make that sample a part of the name" {
  rows = each(
    "Bondi (A)|Manly (B)  B",
    "Bondi [A]|Manly [B]  A",
    "Bondi (A)|Manly (B)A",
    "Bondi - A|Manly - B",
  )
  expect beaches(read(:inside, rows, each("A", "AB"))) == "A Bondi|B Manly"
}

test "a mark beside a name in the plot isn't a part of it" {
  plot = read(:inside, "1 = Bondi - 2|2 = Manly, NSW", "12")
  expect beaches(plot) == "1 Bondi|2 Manly, NSW"
  expect plot.snapshots.count(snapshot => snapshot.readings[1] is :seen(_)) == 2
}

test "a name of several parts is kept whole, but not a remark" with scenarios {
  with_tool(() => {
    write_file(
      "north.txt",
      """
        Surf (m), 3 January 2021

        2 |  *
          |
        1 |        *
          |
        0 +--+-----+--
           06:00 09:00
        Key: * = Narrabeen - North
        """,
    )

    write_file(
      "south.txt",
      """
        Surf (m), 3 January 2021

        2 |  *
          |
        1 |        *
          |
        0 +--+-----+--
           06:00 09:00
        Key: * = Narrabeen - South
        """,
    )

    write_file(
      "ends.txt",
      """
        Surf (m), 3 January 2021

        2 |  *           o
          |        o
        1 |  o     *
          |              *
        0 +--+-----+-----+--
           06:00 09:00 12:00
        Key: * = Bondi (N)  o = Bondi (S)
        """,
    )

    write_file(
      "signs.txt",
      """
        Surf (m), 3 January 2021

        2 |  *           o
          |        o
        1 |  o     *
          |              *
        0 +--+-----+-----+--
           06:00 09:00 12:00
        Key: * = Main Beach, QLD  o = Reef #2
        """,
    )

    write_file(
      "last.txt",
      """
        Surf (m), 3 January 2021

        2 |  *           o
          |        o
        1 |  o     *
          |              *
        0 +--+-----+-----+--
           06:00 09:00 12:00
        Bondi, NSW *
        Bells, VIC o
        """,
    )

    write_file(
      "square.txt",
      """
        Surf (m), 3 January 2021

        2 |  *
          |
        1 |        *
          |
        0 +--+-----+--
           06:00 09:00
        Key: * Main Beach [QLD]
        """,
    )

    write_file(
      "remarks.txt",
      """
        Surf (m), 3 January 2021

        2 |  *           o
          |        o
        1 |  o     *
          |              *
        0 +--+-----+-----+--
           06:00 09:00 12:00
        Key: * = Kirra (m)  o = Noosa, estimated
        """,
    )

    result = run_command(
      "--archive --csv ranges north.txt south.txt ends.txt signs.txt last.txt square.txt remarks.txt"
    )
    expect result.stdout == """
      time,from,to,beach,low,high,status
      2021-01-03 06:00,2021-01-03 05:45,2021-01-03 06:15,"Bells, VIC",0.75,1.25,seen
      2021-01-03 06:00,2021-01-03 05:45,2021-01-03 06:15,Bondi (N),1.75,2.25,seen
      2021-01-03 06:00,2021-01-03 05:45,2021-01-03 06:15,Bondi (S),0.75,1.25,seen
      2021-01-03 06:00,2021-01-03 05:45,2021-01-03 06:15,"Bondi, NSW",1.75,2.25,seen
      2021-01-03 06:00,2021-01-03 05:45,2021-01-03 06:15,Kirra,1.75,2.25,seen
      2021-01-03 06:00,2021-01-03 05:45,2021-01-03 06:15,Main Beach [QLD],1.75,2.25,seen
      2021-01-03 06:00,2021-01-03 05:45,2021-01-03 06:15,"Main Beach, QLD",1.75,2.25,seen
      2021-01-03 06:00,2021-01-03 05:45,2021-01-03 06:15,Narrabeen - North,1.75,2.25,seen
      2021-01-03 06:00,2021-01-03 05:45,2021-01-03 06:15,Narrabeen - South,1.75,2.25,seen
      2021-01-03 06:00,2021-01-03 05:45,2021-01-03 06:15,Noosa,0.75,1.25,seen
      2021-01-03 06:00,2021-01-03 05:45,2021-01-03 06:15,Reef #2,0.75,1.25,seen
      2021-01-03 09:00,2021-01-03 08:45,2021-01-03 09:15,"Bells, VIC",1.25,1.75,seen
      2021-01-03 09:00,2021-01-03 08:45,2021-01-03 09:15,Bondi (N),0.75,1.25,seen
      2021-01-03 09:00,2021-01-03 08:45,2021-01-03 09:15,Bondi (S),1.25,1.75,seen
      2021-01-03 09:00,2021-01-03 08:45,2021-01-03 09:15,"Bondi, NSW",0.75,1.25,seen
      2021-01-03 09:00,2021-01-03 08:45,2021-01-03 09:15,Kirra,0.75,1.25,seen
      2021-01-03 09:00,2021-01-03 08:45,2021-01-03 09:15,Main Beach [QLD],0.75,1.25,seen
      2021-01-03 09:00,2021-01-03 08:45,2021-01-03 09:15,"Main Beach, QLD",0.75,1.25,seen
      2021-01-03 09:00,2021-01-03 08:45,2021-01-03 09:15,Narrabeen - North,0.75,1.25,seen
      2021-01-03 09:00,2021-01-03 08:45,2021-01-03 09:15,Narrabeen - South,0.75,1.25,seen
      2021-01-03 09:00,2021-01-03 08:45,2021-01-03 09:15,Noosa,1.25,1.75,seen
      2021-01-03 09:00,2021-01-03 08:45,2021-01-03 09:15,Reef #2,1.25,1.75,seen
      2021-01-03 12:00,2021-01-03 11:45,2021-01-03 12:15,"Bells, VIC",1.75,2.25,seen
      2021-01-03 12:00,2021-01-03 11:45,2021-01-03 12:15,Bondi (N),0.25,0.75,seen
      2021-01-03 12:00,2021-01-03 11:45,2021-01-03 12:15,Bondi (S),1.75,2.25,seen
      2021-01-03 12:00,2021-01-03 11:45,2021-01-03 12:15,"Bondi, NSW",0.25,0.75,seen
      2021-01-03 12:00,2021-01-03 11:45,2021-01-03 12:15,Kirra,0.25,0.75,seen
      2021-01-03 12:00,2021-01-03 11:45,2021-01-03 12:15,"Main Beach, QLD",0.25,0.75,seen
      2021-01-03 12:00,2021-01-03 11:45,2021-01-03 12:15,Noosa,1.75,2.25,seen
      2021-01-03 12:00,2021-01-03 11:45,2021-01-03 12:15,Reef #2,1.75,2.25,seen

      """
    expect result.exit_code == 0
    expect result.stderr == ""
  })
}
