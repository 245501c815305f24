// Puts copyright notices in and around legends, and reads the plots back.
import server/scenarios { CommandResult }
import ../command { expect_result }
import ../read_back { beaches, only_outcome }
import ./legend_plots { Layout, Place, read }

test "a copyright notice changes nothing, wherever it is in a legend" {
  place = each(Place.all)
  notice = "{each("(c)", "(C)", "©")} {each("Surfline", "2021 Coastal Watch Inc")}"

  // Coogee Beach has no marks, and has both kinds of c in its name.
  entries: List<Text> = each(
    ["* Bondi", "o Manly", "# Coogee Beach"],
    ["* = Bondi", "o = Manly", "# = Coogee Beach"],
    ["Bondi *", "Manly o", "Coogee Beach #"],
  )

  (index, joiner) = (each(0..=3), each("|", "      "))
  var with_notice = copy entries
  with_notice.insert(index, notice)

  // A notice that's written unlike the entries would part their rows.
  if joiner == "|" and 0 < index < 3 and entries[0] != "* Bondi" { return }
  plot = read(place, with_notice.join(joiner), "*o", :titled)
  plain = read(place, entries.join(joiner), "*o", :titled)
  expect beaches(plot) == "* Bondi|o Manly|# Coogee Beach"
  expect plot.snapshots == plain.snapshots and plot.warnings.is_empty()

  // A title is only looked for in the four rows above a plot.
  expect plot.title == if place is :above and joiner == "|" { "" } else { "Sydney" }
}

test "it's a beach if its symbol is drawn, or another entry's is in brackets" {
  place = each(Place.all)
  (sample, symbol) = each(("(c)", "c"), ("(C)", "C"), ("©", "©"))
  expected = "* Bondi|o Manly|{symbol} Coogee"
  expect beaches(read(place, "* Bondi|o Manly|{sample} Coogee", "*o{symbol}", :titled)) == expected
  expect beaches(read(place, "* Bondi|{each("(o)", "[o]")} Manly|{sample} Coogee", "*o", :titled))
    == expected
}

test "any other beach with no marks stays" {
  (sample, symbol) = each(("c", "c"), ("C", "C"), ("[c]", "c"), ("(r)", "r"), ("®", "®"))
  expect beaches(read(each(Place.all), "* Bondi|o Manly|{sample} Coogee", "*o", :titled))
    == "* Bondi|o Manly|{symbol} Coogee"
}

test "one notice doesn't make a beach of another, and a notice alone is no legend" {
  place = each(Place.all)
  expect beaches(
    read(place, "* Bondi|o Manly|(c) Surfline|{each("(c)", "(C)")} Swellnet", "*o", :titled)
  ) == "* Bondi|o Manly"
  expect only_outcome(Layout.titled.draw(place, "Key|(c) Surfline", "*o")) is :refused(_)
}

test "a mark beside a notice is read" {
  plot = read(:inside, "* Bondi|o Manly|(c) Surfline  *", "*o", :titled)
  expect plot.snapshots.last()?.readings.first() is some(:seen(_)) and plot.warnings.is_empty()
}

test "a copyright notice under the legend isn't a beach" with scenarios {
  notice = """
    Sydney

    3.0m |
         |        *
    2.0m |  *           *
         |  o           o
    1.0m |        o
         |
    0.0m +--+-----+-----+-----
          06:00 09:00 12:00

    * Bondi
    o Manly
    (c) Surfline
    """

  stdout = """
    notice.txt, line 3: Sydney
    Heights are in m, on a linear scale.

    Time   From   To     Bondi         Manly
    06:00  05:45  06:15  1.75 to 2.25  1.25 to 1.75
    09:00  08:45  09:15  2.25 to 2.75  0.75 to 1.25
    12:00  11:45  12:15  1.75 to 2.25  1.25 to 1.75

    Definitely bigger:
    09:00  Bondi over Manly

    """

  expect_result([("notice.txt", notice)], CommandResult { stdout })
}
