// Prints legends in many ways over the empty rows of a plot, and checks that no reading changes.
import server/scenarios { run_command, write_file }
import ../command { with_tool }
import ../plot { Plot }
import ../read_back { only_plot }

// `rows` are the top two of the plot.
fn read(rows: [Text], one: Str, two: Str, has_key: Bool) -> Plot {
  text = """
    4 |    {rows[0]}
    3 |    {rows[1]}
    2 |  {one}     {two}
    1 |  {two}     {one}
      +--+-----+----------------------------
         0     6
    {if has_key { "Key: {one} = Bondi  {two} = Manly" } else { "" }}
    """

  only_plot(text)
}

// In a `form`, 1 stands for the symbol and 2 for the name.
fn legend(form: Str, one: Str, two: Str) -> List<Text> {
  [form.replace("1", one).replace("2", "Bondi"), form.replace("1", two).replace("2", "Manly")]
}

fn expect_no_change(form: Str, has_key: Bool) {
  (one, two) = each(("*", "o"), ("A", "B"), ("+", "x"))
  found = read(legend(form, one, two), one, two, has_key)
  expect found.snapshots == read(["", ""], one, two, has_key: true).snapshots
}

test "no sample gives a reading, however its symbols are linked" {
  link = each("", " ", "-", "--", " - ", " -- ", " --- ", " - - ", "- -", " ─ ", " – ")
  sample = each("1{link}1", "1{link}1{link}1")
  form =
    each("{sample} 2", "{sample}   2", "{sample} = 2", "2  {sample}", "2: {sample}", "2 {sample}")
  expect_no_change(form, has_key: each(false, true))
}

test "a second legend gives no reading, however far its samples are from its names" {
  (sample, gap) = (each("1", "--1--", "1 - 1", "(1)"), " ".repeat(each(2..=12)))
  name = each("2", "2 Beach", "2 (m)", "2, NSW")
  expect_no_change(each("{sample}{gap}{name}", "{name}{gap}{sample}"), has_key: true)
}

test "a second legend's names may be beyond the end of the axis" {
  form = "1{" ".repeat(40)}2"
  expect_no_change(form, has_key: true)
  expect read(legend(form, "*", "o"), "*", "o", has_key: true).warnings.size == 2
}

test "marks that are far from other writing are readings, unless they look like the legend" {
  rows: List<Text> = each(
    ["*      storm", "o      swell"],
    ["o      Bondi", "*      Manly"],
    ["*      Bondi", " o     Manly"],
    ["*      Bondi *", "o      Manly o"],
    ["*      * Bondi", "o      o Manly"],
    ["- - * - - * Bondi", "- - o - - o Manly"],
    ["--*---- * Bondi", "o------ o Manly"],
  )

  snapshots = read(rows, "*", "o", has_key: true).snapshots
  expect snapshots.sum(snapshot => snapshot.readings.sum(reading => reading.ranges().size)) == 6
}

test "a mark anywhere in a sample gives no reading, and gets a warning" {
  (upper, lower) = each(
    ("***A***", "###B###"),
    ("..A..", "..B.."),
    ("---A---", "---B---"),
    ("A---A", "B---B"),
    ("A - A", "B - B"),
  )

  at = each(0..lower.size)
  if lower[at] == 'B' { return }
  mark = if lower.has(' ') { each("A", "B") } else { "B" }
  covered = "{lower[..at]}{mark}{lower[at + 1..]}"
  rows: List<Text> =
    each(["Bondi  {upper}", "Manly  {covered}"], ["{upper} Bondi", "{covered} Manly"])
  found = read(rows, "A", "B", has_key: false)
  expect found.snapshots == read(["", ""], "A", "B", has_key: true).snapshots
  expect found.warnings is [warning]
    and warning.message.contains("{mark} beside \"Manly\" was skipped")
}

// README.md admits this limit.
test "a mark in a sample whose own symbol is covered is lost, with no warning" {
  found = read(["Bondi ***A***", "Manly ##B####"], "A", "B", has_key: false)
  expect found.snapshots == read(["", ""], "A", "B", has_key: true).snapshots
  expect found.warnings.is_empty()
}

test "samples that are only drawn differently get no warning" {
  (upper, lower) =
    (each("--*--", "*---*", "* - *", "*****"), each("--o--", "o---o", "o - o", "ooooo"))
  expect read(["{upper} Bondi", "{lower} Manly"], "*", "o", has_key: false).warnings.is_empty()
}

test "a symbol on each side of a dash is one sample" with scenarios {
  with_tool(() => {
    write_file(
      "one.txt",
      """
        Surf (m), 3 January 2021

        3 |    * - * Bondi
          |    o - o Manly
        2 |  *           o
          |        o
        1 |  o     *
          |              *
        0 +--+-----+-----+--
           06:00 09:00 12:00
        """,
    )

    write_file(
      "two.txt",
      """
        Surf (m), 3 January 2021

        3 |    * -- * Kirra
          |    o -- o Noosa
        2 |  *           o
          |        o
        1 |  o     *
          |              *
        0 +--+-----+-----+--
           06:00 09:00 12:00
        """,
    )

    result = run_command("--archive --csv ranges one.txt two.txt")
    expect result.stdout == """
      time,from,to,beach,low,high,status
      2021-01-03 06:00,2021-01-03 05:45,2021-01-03 06:15,Bondi,1.75,2.25,seen
      2021-01-03 06:00,2021-01-03 05:45,2021-01-03 06:15,Kirra,1.75,2.25,seen
      2021-01-03 06:00,2021-01-03 05:45,2021-01-03 06:15,Manly,0.75,1.25,seen
      2021-01-03 06:00,2021-01-03 05:45,2021-01-03 06:15,Noosa,0.75,1.25,seen
      2021-01-03 09:00,2021-01-03 08:45,2021-01-03 09:15,Bondi,0.75,1.25,seen
      2021-01-03 09:00,2021-01-03 08:45,2021-01-03 09:15,Kirra,0.75,1.25,seen
      2021-01-03 09:00,2021-01-03 08:45,2021-01-03 09:15,Manly,1.25,1.75,seen
      2021-01-03 09:00,2021-01-03 08:45,2021-01-03 09:15,Noosa,1.25,1.75,seen
      2021-01-03 12:00,2021-01-03 11:45,2021-01-03 12:15,Bondi,0.25,0.75,seen
      2021-01-03 12:00,2021-01-03 11:45,2021-01-03 12:15,Kirra,0.25,0.75,seen
      2021-01-03 12:00,2021-01-03 11:45,2021-01-03 12:15,Manly,1.75,2.25,seen
      2021-01-03 12:00,2021-01-03 11:45,2021-01-03 12:15,Noosa,1.75,2.25,seen

      """
    expect result.exit_code == 0
    expect result.stderr == ""
  })
}

test "a second legend's symbols are skipped, though they're far from their names" with scenarios {
  with_tool(() => {
    write_file(
      "plot.txt",
      """
        Surf (m), 3 January 2021

        3 |    *     Bondi
          |    o     Manly
        2 |  *           o
          |        o
        1 |  o     *
          |              *
        0 +--+-----+-----+--
           06:00 09:00 12:00
        Key: * = Bondi  o = Manly
        """,
    )

    result = run_command("--archive --csv ranges plot.txt")
    expect result.stdout == """
      time,from,to,beach,low,high,status
      2021-01-03 06:00,2021-01-03 05:45,2021-01-03 06:15,Bondi,1.75,2.25,seen
      2021-01-03 06:00,2021-01-03 05:45,2021-01-03 06:15,Manly,0.75,1.25,seen
      2021-01-03 09:00,2021-01-03 08:45,2021-01-03 09:15,Bondi,0.75,1.25,seen
      2021-01-03 09:00,2021-01-03 08:45,2021-01-03 09:15,Manly,1.25,1.75,seen
      2021-01-03 12:00,2021-01-03 11:45,2021-01-03 12:15,Bondi,0.25,0.75,seen
      2021-01-03 12:00,2021-01-03 11:45,2021-01-03 12:15,Manly,1.75,2.25,seen

      """
    expect result.exit_code == 0
    expect result.stderr.count("skipped") == 2
  })
}
