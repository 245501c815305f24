import server/scenarios { CommandResult }
import ../command { expect_result }
import ../plot

// Puts a legend in a plot, with a / between its rows. Returns its beaches and then its warnings, or
// else why it's refused.
fn read(rows: Str) -> Text {
  lines = rows.split('/').map(row => "  |       {row}\n").join("")
  text = "9 |\n{lines}  |\n0 +-+---+{"-".repeat(30)}\n    0   6"
  match plot.read_all(text, is_cautious: false) {
    [:recovered(plot)] => (
      plot.beaches.map(beach => beach.name) + plot.warnings.map(warning => warning.message)
    ).join(", ")
    [:refused([problem])] => problem.message
    else => panic("there's one plot, and its scales are good")
  }
}

test "a plot is refused if what's left of a name can't be one" {
  (rows, name) = each(
    ("Bondi  A/ManBy  B", "ManBy"),
    ("Bondi ***A***/*anly ###B###", "anly"),
    ("Bondi  1/Ma2ly  2", "Ma2ly"),
    ("* Bondi/o Man*y", "Man"),
    ("Bo### A/Manly B", "Bo"),
    ("* = Bondi/o = Man\u{8}*ly", "Ma"),
    ("bondi  A/m##ly  B", "ly"),
  )

  expect read(rows)
    == "the legend is unclear: something is printed over the name that reads \"{name}\""
}

test "a name that nothing covers is read, whatever symbols it has in it" {
  name = each(
    "MacMasters",
    "Mona Vale",
    "13th Beach",
    "Reef 1",
    "Curl-Curl",
    "St. Kilda",
    "Era (North)",
    "manly",
  )
  symbol = each("M", "1", "*", "a")
  expect read("B = Bondi/{symbol} = {name}") == "Bondi, {name}"
}

test "a name that may be covered, or may be real, is kept with a warning" {
  (rows, name) = each(
    ("A Bondi/B MaAly", "MaAly"),
    ("A Bondi/B NorthBondi", "NorthBondi"),
    ("A Bondi/B BellA Beach", "BellA Beach"),
    ("1 Bondi/2 1anly", "1anly"),
    ("1 Bondi/2 Bells 1each", "Bells 1each"),
    ("* Bondi/o oanly", "oanly"),
    ("B Bondi/m manly", "manly"),
    ("* Bondi/o Manl*", "Manl"),
    ("* Bondi/o Man..", "Man"),
    ("* Bondi/o Ma-ly  ---", "Ma-ly"),
    ("Bondi ***A***/Man** ###B###", "Man"),
    ("Bondi        ***A***/Bells ****h  ###B###", "Bells"),
  )

  expect read(rows) == "Bondi, {name}, {doubt(name)}"
}

test "a letter that may be cut off from its name is skipped, with a warning" {
  expect read("Bondi  A/BAndi  B")
    == "Bondi, Andi, {doubt("Andi")}, \"B\" was skipped, along with any symbol beside it"
}

fn doubt(name: Str) -> Text {
  "the name \"{name}\" may be wrong, since a mark or a line may cover part of it"
}

test "with no capitals to go by, ink before a name only gets a warning" {
  expect read("bondi ***A***/*anly ###B###") == "bondi, anly, {doubt("anly")}"
}

test "a legend's own signs, walls and samples may touch its names" {
  rows = each(
    "*Bondi/#Manly",
    "Bondi*/Manly#",
    "* Bondi./o Manly,",
    "|* Bondi|/|o Manly|",
    "*=Bondi,o=Manly",
  )
  expect read(rows) == "Bondi, Manly"
}

test "a name is whole if it ends in line with the longest, or has no ink to blame" {
  expect read("Bondi  ***A***/Manly* ###B###") == "Bondi, Manly"
  expect read("* Bondi_north/o Manly") == "Bondi_north, Manly"
  expect read("A SiteA/B SiteB") == "SiteA, SiteB"
}

test "a letter that's cut off from its name isn't a reading" {
  text = "9 |\n  |       Bondi  A\n  |       BAndi  B\n  |\n0 +-+---+-------------\n    0   6"
  [:recovered(plot)] = plot.read_all(text, is_cautious: false) else panic("it's read")
  expect plot.snapshots.all(snapshot => snapshot.readings == [:absent, :absent])
}

test "a name of two characters is refused just when a line or a mark touches it" {
  (before, after) =
    each(("**", ""), ("", "##"), ("A", ""), ("", "A"), ("--", "--"), ("", ".."), ("🌊", ""))
  name = "{before}Ko{after}"
  rows = each("Bondi  A/{unicode.pad_end(name, 7)}B", "A   Bondi/B   {name}")
  expect read("{rows}///A   B").starts_with("the legend is unclear")
  expect read(
    each("*Bondi/#Ko", "Bondi*/Ko#", "* Bondi./o Ko.", "|* Bondi|/|o Ko|", "*=Bondi,o=Ko")
  ) == "Bondi, Ko"
}

test "a line that touches a name of two characters doesn't pass for its sample" {
  rows = each(
    "Bondi     A/Ma##      B",
    "Bo*******A***/Manly ###B###",
    "*****Ay/B Bondi",
    "A Be### Beach/B Bondi",
  )
  expect read(rows).starts_with("the legend is unclear")
}

test "an unnamed symbol next to the samples refuses the plot just when it's drawn elsewhere too" {
  (symbol, column, is_elsewhere) = (each("@", "C", "7", "+"), each(6..9), each(false, true))
  stray = "{" ".repeat(column)}{symbol}"
  (rows, is_next) = each(
    ("{stray}/Bondi  A/Manly  B", true),
    ("Bondi  A/{stray}/Manly  B", true),
    ("Bondi  A/Manly  B/{stray}", true),
    ("{stray}//Bondi  A/Manly  B", false),
    ("Bondi  A/Manly  B//{stray}", false),
  )

  found = read("{rows}///{if is_elsewhere { symbol } else { "" }}")
  if is_next and is_elsewhere and column == 7 {
    expect found.starts_with("the legend is unclear: {symbol} is drawn in the plot")
  } else {
    expect found == "Bondi, Manly, each {symbol} was skipped, since the legend doesn't name it"
  }
}

test "grids, headings, and the legend's own lines and marks may pass its samples" {
  passing = each("....:....", ".........", "---------", "    |", "#########", "    A", "   Key")
  expect read("      {passing}/Bondi  ***A***/Manly  ###B###///{passing}") == "Bondi, Manly"
}

test "a rule over and under a legend isn't a symbol that's drawn elsewhere" {
  rule = each("=", "~", "*").repeat(10)
  expect read("{rule}/Bondi  A/Manly  B/{rule}").starts_with("Bondi, Manly")
}

test "a + where a grid line passes the samples isn't a sample, unless they're on such a line too" {
  grid = each("-------+-----+---", ".......+.....+...")
  expect read("{grid}/Bondi  A/Manly  B///{grid}").starts_with("Bondi, Manly")
  expect read("Bondi --A--/M#### --+--///+").starts_with("the legend is unclear: + is drawn")
}

test "a plot is refused if a line has covered most of a name in its legend" with scenarios {
  one = """
    Sydney
      3 +------------------------------------+
        |                                    |
        |                    B####    A      |
      2 |     A              Manly    B      |
        |           A                        |
        |     B                              |
      1 |           B                        |
        |                                    |
        |                                    |
      0 +-----+-----+-----+-----+-----+------+
            06:00 09:00 12:00 15:00 18:00
    """

  two = """
    Sydney
      3 +--------------------------------------+
        |                                      |
        |                 A*****Ai ***A***     |
      2 |           A*****   Manly ###B###     |
        |     A*****                           |
        |                                      |
      1 |     B#####B#####B                    |
        |                                      |
        |                                      |
      0 +-----+-----+-----+-----+-----+--------+
            06:00 09:00 12:00 15:00 18:00
    """

  expect_result([("one.txt", one), ("two.txt", two)], CommandResult {
    exit_code: 1,
    stderr: "unplot: one.txt, line 4: the legend is unclear: A is drawn in the plot and is in line with the legend's samples, but has no name\nunplot: two.txt, line 4: the legend is unclear: something is printed over the name that reads \"Ai\"\n",
  })
}
