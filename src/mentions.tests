// Writes a unit in many ways and places around a plot, and checks which unit an archive takes.
import ./archive { Archive }
import ./plot
import ./units { Unit }

fn drawing(above: Str, key: Str = "* = Bondi") -> Text {
  "{above}2 |  *\n  |\n1 |\n  +--+-----------+--\n  3/1/2021    4/1/2021\n{key}\n"
}

// Returns the top of the last plot's mark in micrometres, or none if it has no known unit.
fn height(text: Str, fallback: Unit) -> Int? {
  some(:recovered(last)) = plot.read_all(text, is_cautious: false, for_archive: true).last()
    else panic("this plot wasn't read:\n{text}")
  var archive = Archive()
  if archive.add("file", last, fallback) is [problem] {
    expect problem.message.contains("no known unit")
    return none
  }

  archive.entries()[0].readings[0].ranges()[0].high
}

table height_in(unit: Unit) -> Int {
  :m  => 2_250_000
  :cm => 22_500
  :ft => 685_800
}

test "a plot is never taken to be in one unit when it says another" {
  (word, unit): (Str, Unit?) = each(
    ("m", Unit.m),
    ("Metres", Unit.m),
    ("meters", Unit.m),
    ("cm", Unit.cm),
    ("FT", Unit.ft),
    ("feet", Unit.ft),
    ("inches", none),
  )
  said = each("(U)", "[U]", "in U", "(U.)", "(Hm0 U)", "H1/3 U", "- U", "Hs/U", "2021 [U]")
    .replace("U", word)
  text = each(
    drawing("Surf {said}\n\n"),
    drawing("Surf at Bondi Beach, Sydney\nHeight {said}\n\n"),
    drawing("Height {said}\nSurf at Bondi Beach, Sydney\n"),
    drawing("Surf at Bondi {said}\n\nHeight\n"),
    drawing("Surf\n\n", "* = Bondi {said}"),
    drawing("") + drawing("Surf {said}\n\n"),
    drawing("") + drawing("Surf {said}\n\n\n\n"),
  )

  fallback = each(Unit.all)
  found = height(text, fallback)
  expect found == unit.map(each => height_in(each)) or found is none and unit != fallback
}

test "what isn't the plot's unit leaves --unit alone" {
  text = each(
    drawing("Buoy in 80 m of water\nA 2-m swell, 1.5m at noon\n"),
    drawing("Surf at 6 a.m., and I'm in\nWind in m/s\n"),
    drawing("Heights in m\n\nSurf at Bondi Beach\n\n"),
    drawing("Heights in m\nSurf\n\n\n\n"),
    drawing("Surf\nKey: * = Bondi  m = Manly\n\n", ""),
    drawing(
      "Surf at two of Sydney's beaches\nBondi (*)  Manly (M)\n\n",
      "Key: * = Bondi  M = Manly",
    ),
    drawing("Surf\nKey: * = Bondi  m = Manly, estimated\n\n", ""),
    drawing("", "* Bondi m Manly"),
    drawing("", "* = Bondi, m = Manly") + drawing("Surf\n\n"),
  )

  expect height(text, :ft) == height_in(:ft)
}

test "after a blank line, the plot before has no say" {
  before = drawing("Surf (m)\n\n", "* = Bondi (metres)")
  expect height("{before}\n{drawing(each("", "Surf\n", "Surf\n\n"))}", :ft) == height_in(:ft)
}

test "a plot's own unit is kept, whatever else it mentions" {
  expect height(drawing("Surf at Bondi (ft)\nTide in m\n"), each(Unit.all)) == height_in(:ft)
}
