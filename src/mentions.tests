// Writes a unit in many ways and places around a plot, and checks which unit an archive takes.
import server/scenarios { run_command, write_file }
import ./archive { Archive }
import ./command { with_tool }
import ./plot
import ./units { Unit }

fn drawing(above: Str, key: Str = "* = Bondi") -> Text {
  "{above}2 |  *\n  |\n1 |\n  +--+-----------+--\n  3/1/2021    4/1/2021\n{key}\n"
}

// Returns the top of the last plot's mark in micrometres, or none if it has no known unit.
fn height(text: Str, fallback: Unit) -> Int? {
  some(:recovered(last)) = plot.read_all(text, is_cautious: false, for_archive: true).last()
    else panic("this plot wasn't read:\n{text}")
  var archive = Archive()
  if archive.add("file", last, fallback) is [problem] {
    expect problem.message.contains("no known unit")
    return none
  }

  archive.entries()[0].readings[0].ranges()[0].high
}

table height_in(unit: Unit) -> Int {
  :m  => 2_250_000
  :cm => 22_500
  :ft => 685_800
}

test "a plot is never taken to be in one unit when it says another" {
  (word, unit): (Str, Unit?) = each(
    ("m", Unit.m),
    ("Metres", Unit.m),
    ("meters", Unit.m),
    ("cm", Unit.cm),
    ("FT", Unit.ft),
    ("feet", Unit.ft),
    ("inches", none),
  )
  said = each("(U)", "[U]", "in U", "(U.)", "(Hm0 U)", "H1/3 U", "- U", "Hs/U", "2021 [U]")
    .replace("U", word)
  text = each(
    drawing("Surf {said}\n\n"),
    drawing("Surf at Bondi Beach, Sydney\nHeight {said}\n\n"),
    drawing("Height {said}\nSurf at Bondi Beach, Sydney\n"),
    drawing("Surf at Bondi {said}\n\nHeight\n"),
    drawing("Surf\n\n", "* = Bondi {said}"),
    drawing("") + drawing("Surf {said}\n\n"),
    drawing("") + drawing("Surf {said}\n\n\n\n"),
  )

  fallback = each(Unit.all)
  found = height(text, fallback)
  expect found == unit.map(each => height_in(each)) or found is none and unit != fallback
}

test "what isn't the plot's unit leaves --unit alone" {
  text = each(
    drawing("Buoy in 80 m of water\nA 2-m swell, 1.5m at noon\n"),
    drawing("Surf at 6 a.m., and I'm in\nWind in m/s\n"),
    drawing("Heights in m\n\nSurf at Bondi Beach\n\n"),
    drawing("Heights in m\nSurf\n\n\n\n"),
    drawing("Surf\nKey: * = Bondi  m = Manly\n\n", ""),
    drawing(
      "Surf at two of Sydney's beaches\nBondi (*)  Manly (M)\n\n",
      "Key: * = Bondi  M = Manly",
    ),
    drawing("Surf\nKey: * = Bondi  m = Manly, estimated\n\n", ""),
    drawing("", "* Bondi m Manly"),
    drawing("", "* = Bondi, m = Manly") + drawing("Surf\n\n"),
  )

  expect height(text, :ft) == height_in(:ft)
}

test "after a blank line, the plot before has no say" {
  before = drawing("Surf (m)\n\n", "* = Bondi (metres)")
  expect height("{before}\n{drawing(each("", "Surf\n", "Surf\n\n"))}", :ft) == height_in(:ft)
}

test "a plot's own unit is kept, whatever else it mentions" {
  expect height(drawing("Surf at Bondi (ft)\nTide in m\n"), each(Unit.all)) == height_in(:ft)
}

test "--unit isn't trusted for a plot that mentions another" with scenarios {
  with_tool(() => {
    write_file(
      "square.txt",
      """
        Surf [ft], 3 January 2021

        2 |  *
          |
        1 |        *
          |
        0 +--+-----+--
           06:00 09:00
        Key: * = Bondi
        """,
    )

    write_file(
      "words.txt",
      """
        Surf in feet, 3 January 2021

        2 |  *
          |
        1 |        *
          |
        0 +--+-----+--
           06:00 09:00
        Key: * = Bondi
        """,
    )

    write_file(
      "inches.txt",
      """
        Surf (inches), 3 January 2021

        2 |  *
          |
        1 |        *
          |
        0 +--+-----+--
           06:00 09:00
        Key: * = Bondi
        """,
    )

    write_file(
      "under.txt",
      """
        Surf, 3 January 2021
        Height (ft)

        2 |  *
          |
        1 |        *
          |
        0 +--+-----+--
           06:00 09:00
        Key: * = Bondi
        """,
    )

    write_file(
      "name.txt",
      """
        Surf, 3 January 2021

        2 |  *
          |
        1 |        *
          |
        0 +--+-----+--
           06:00 09:00
        Key: * = Bondi (ft)
        """,
    )

    write_file(
      "joined.txt",
      """
        Surf (m)

        2 |  *
          |
        1 |              *
          |
        0 +--+-----------+--
          3/1/2021    4/1/2021
        Key: * = Avoca
        Manly (ft)

        2 |  *
          |
        1 |              *
          |
        0 +--+-----------+--
          3/1/2021    4/1/2021
        Key: * = Manly
        """,
    )

    write_file(
      "agrees.txt",
      """
        Surf in metres, 3 January 2021

        2 |  *
          |
        1 |        *
          |
        0 +--+-----+--
           06:00 09:00
        Key: * = Kirra
        """,
    )

    write_file(
      "depth.txt",
      """
        3 January 2021, buoy in 80 ft of water

        2 |  *
          |
        1 |        *
          |
        0 +--+-----+--
           06:00 09:00
        Key: * = Noosa
        """,
    )

    result = run_command(
      "--archive --unit m --csv ranges square.txt words.txt inches.txt under.txt name.txt joined.txt agrees.txt depth.txt"
    )
    expect result.stdout == """
      time,from,to,beach,low,high,status
      2021-01-03 00:00,2021-01-02 23:00,2021-01-03 01:00,Avoca,1.75,2.25,seen
      2021-01-03 06:00,2021-01-03 05:45,2021-01-03 06:15,Kirra,1.75,2.25,seen
      2021-01-03 06:00,2021-01-03 05:45,2021-01-03 06:15,Noosa,1.75,2.25,seen
      2021-01-03 09:00,2021-01-03 08:45,2021-01-03 09:15,Kirra,0.75,1.25,seen
      2021-01-03 09:00,2021-01-03 08:45,2021-01-03 09:15,Noosa,0.75,1.25,seen
      2021-01-04 00:00,2021-01-03 23:00,2021-01-04 01:00,Avoca,0.75,1.25,seen

      """
    expect result.exit_code == 1
    expect result.stderr.count("no known unit") == 6
  })
}
