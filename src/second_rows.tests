// Labels an axis with known times, in one row or several, and checks that those times come back.
import time
import server/scenarios { CommandResult, run_command, write_file }
import ./command { expect_result, with_tool }
import ./plot { Outcome }

// Each row has a cell for each tick.
fn read(title: Str, rows: [List<Text>]) -> Outcome {
  axis = "+-------------------".repeat(rows[0].size)
  under =
    rows.map(row => row.map(cell => cell.pad_start(10 + (cell.size + 1) / 2).pad_end(20)).join(""))
  text = "{title}\n\n2 |\n  |\n1 |\n  +-------{axis}\n{under.join("\n")}\nKey: * = Bondi"
  plot.read_all(text, is_cautious: false, for_archive: true)[0]
}

// Returns each label's time, in hours since 1970.
fn hours_of(outcome: Outcome) -> List<Int> {
  :recovered(found) = outcome else panic("the plot was refused")
  expect found.undated is none
  expect found.snapshots.all(snapshot => snapshot.time.value % 3600 == 0)
  found.snapshots.map(snapshot => snapshot.time.value / 3600)
}

fn midnight(date: Str) -> Int {
  (time.Date.parse(date) else panic("it's a date")).day_number() * 24
}

type DateForm = named | numbers | with_year | iso

fn DateForm.of(self, hours: Int) -> Text {
  date = time.date(Moment.from_seconds(hours * 3600))
  month = "JanFebMarAprMayJunJulAugSepOctNovDec"[3 * date.month - 3..3 * date.month]
  match self {
    :named => "{date.day} {month}"
    :numbers => "{date.day}/{date.month}"
    :with_year => "{date.day} {month} {date.year}"
    :iso => "{date}"
  }
}

fn clock(hours: Int, sign: Str) -> Text { "{(hours % 24).zero_pad(2)}{sign}00" }

// Which of three labels have something under them.
fn some_labels() -> List<Int> { each([0], [1], [2], [0, 1], [0, 2], [1, 2]) }

fn row_of(hours: [Int], shown: [Int], cell: fn(Int) -> Text) -> List<Text> {
  List.filled_by(hours.size, index => if shown.has(index) { cell(hours[index]) } else { "" })
}

fn three_from(first: Int, step: Int) -> List<Int> { [first, first + step, first + 2 * step] }

test "clock labels get their real days, whichever of them have a date under them" {
  first = midnight(each("2021-01-02", "2020-02-29", "2021-02-28", "2020-12-31")) + each(6, 18)
  hours = three_from(first, each(6, 24))
  (form, sign) = (each(DateForm.all), each(":", ""))
  rows = [hours.map(each => clock(each, sign)), row_of(hours, some_labels(), each => form.of(each))]
  expect hours_of(read(DateForm.with_year.of(hours[each(0, 2)]), rows)) == hours
}

test "twelve-hour labels get their real hours, whichever of them have am or pm under them" {
  hours = three_from(midnight("2021-01-03") + each(0, 6, 11, 12, 18, 23), each(1, 6, 12))
  (am, pm) = each(("am", "pm"), ("a.m.", "p.m."), ("A.M", "P.M"))
  var rows: List<List<Text>> = [
    hours.map(each => "{(each + 11) % 12 + 1}:00"),
    row_of(hours, each([0, 1, 2], some_labels()), each => if each % 24 < 12 { am } else { pm }),
  ]

  has_date = each(false, true)
  if has_date {
    rows.push(row_of(hours, [2], each => DateForm.named.of(each)))
  }

  expect hours_of(read(if has_date { "2021" } else { "3 January 2021" }, rows)) == hours
}

test "four digits with a day are a time, in one row or two" {
  hours = three_from(midnight("2021-01-03") + each(6, 10, 18, 23), each(1, 12))
  days = hours.map(each => DateForm.named.of(each))
  form = each(DateForm.all)
  clocks = hours.map(each => clock(each, ""))
  rows: List<List<Text>> = each(
    [clocks, hours.map(each => form.of(each))],
    [hours.map(each => form.of(each)), clocks],
    [List.filled_by(3, index => "{days[index]} {clocks[index]}")],
    [["{days[0]} {clocks[0]}", clocks[1], clock(hours[2], ":")]],
  )

  expect hours_of(read("2021", rows)) == hours
}

// Rows are parted by semicolons, and cells by commas.
fn read_rows(rows: Str, title: Str = "3 January 2021") -> Outcome {
  read(title, rows.split(';').map(row => row.split(',').map(cell => Text(cell))))
}

test "four digits are still a year if they look like one, or have only a month" {
  expect hours_of(read_rows(each("3 Jan 2010,4 Jan 2010", "3 Jan,4 Jan;2010,2010")))[0]
    == midnight("2010-01-03")
  expect hours_of(read_rows("3 Jan 1890,4 Jan 1890"))[0] == midnight("1890-01-03")
  expect hours_of(read_rows(each("Jan 1850,Jan 1851", "Jan,Jan;1850,1851")))[0]
    == midnight("1850-01-01")
}

test "other captions are ignored" {
  caption = each(
    "Issued 2 Jan",
    "2 Jan to 5 Jan",
    "March",
    "March 2020",
    "2020-03",
    "Sat",
    "2 Jan 0600",
    "2nd swell",
    "Time (pm)",
  )
  expect hours_of(read_rows("6:00,7:00,8:00;,{caption}"))
    == three_from(midnight("2021-01-03") + 6, 1)
}

test "am and pm under a 24-hour clock change nothing" {
  expect hours_of(read_rows("06:00,12:00,18:00;a.m.,p.m.,p.m."))
    == three_from(midnight("2021-01-03") + 6, 6)
}

test "labels that count into another year need the title's day among them" {
  :recovered(found) = read_rows(
    "18:00,00:00,06:00;{each("31 Dec", ",1 Jan")}",
    each("2021", "5 January 2021"),
  ) else panic("it's a good plot")
  expect found.undated == :two_years
}

test "a part of a time that joins no label, or doesn't fit, refuses the plot" {
  rows = each(
    "12:00,12:00,12:00;3rd,5th,7th",
    "18:00,00:00,06:00;,3RD",
    "Mon,Tue,Wed;21st,22nd,23rd",
    "6:00,6:00,6:00;pm,pm,pm;3rd,5th,7th",
    "6:00,7:00,8:00{" ".repeat(30)}{each("pm", "AM", "p.m.", "(pm)")}",
    "6,7,8,pm",
    "pm,6,7,8",
    "18:00,00:00,06:00;2 Jan,,5 Jan",
  )

  expect read_rows(rows) is :refused([problem]) and problem.message.contains("time label")
}

test "a date under a clock label is that label's day" with scenarios {
  with_tool(() => {
    write_file(
      "two.txt",
      """
        Surf (m), 3 January 2021

        2 |  *           o
          |        o
        1 |  o     *
          |              *
        0 +--+-----+-----+--
           18:00 00:00 06:00
           2 Jan 3 Jan
        Key: * = Bondi  o = Manly
        """,
    )

    write_file(
      "midnight.txt",
      """
        Surf (m), 3 January 2021

        2 |  *           o
          |        o
        1 |  o     *
          |              *
        0 +--+-----+-----+--
           18:00 00:00 06:00
                 3 Jan
        Key: * = Kirra  o = Noosa
        """,
    )

    write_file(
      "first.txt",
      """
        Surf (m), 3 January 2021

        2 |  *           o
          |        o
        1 |  o     *
          |              *
        0 +--+-----+-----+--
           18:00 00:00 06:00
           2 Jan
        Key: * = Avoca  o = Coogee
        """,
    )

    result = run_command("--archive --csv ranges two.txt midnight.txt first.txt")
    expect result.stdout == """
      time,from,to,beach,low,high,status
      2021-01-02 18:00,2021-01-02 17:30,2021-01-02 18:30,Avoca,1.75,2.25,seen
      2021-01-02 18:00,2021-01-02 17:30,2021-01-02 18:30,Bondi,1.75,2.25,seen
      2021-01-02 18:00,2021-01-02 17:30,2021-01-02 18:30,Coogee,0.75,1.25,seen
      2021-01-02 18:00,2021-01-02 17:30,2021-01-02 18:30,Kirra,1.75,2.25,seen
      2021-01-02 18:00,2021-01-02 17:30,2021-01-02 18:30,Manly,0.75,1.25,seen
      2021-01-02 18:00,2021-01-02 17:30,2021-01-02 18:30,Noosa,0.75,1.25,seen
      2021-01-03 00:00,2021-01-02 23:30,2021-01-03 00:30,Avoca,0.75,1.25,seen
      2021-01-03 00:00,2021-01-02 23:30,2021-01-03 00:30,Bondi,0.75,1.25,seen
      2021-01-03 00:00,2021-01-02 23:30,2021-01-03 00:30,Coogee,1.25,1.75,seen
      2021-01-03 00:00,2021-01-02 23:30,2021-01-03 00:30,Kirra,0.75,1.25,seen
      2021-01-03 00:00,2021-01-02 23:30,2021-01-03 00:30,Manly,1.25,1.75,seen
      2021-01-03 00:00,2021-01-02 23:30,2021-01-03 00:30,Noosa,1.25,1.75,seen
      2021-01-03 06:00,2021-01-03 05:30,2021-01-03 06:30,Avoca,0.25,0.75,seen
      2021-01-03 06:00,2021-01-03 05:30,2021-01-03 06:30,Bondi,0.25,0.75,seen
      2021-01-03 06:00,2021-01-03 05:30,2021-01-03 06:30,Coogee,1.75,2.25,seen
      2021-01-03 06:00,2021-01-03 05:30,2021-01-03 06:30,Kirra,0.25,0.75,seen
      2021-01-03 06:00,2021-01-03 05:30,2021-01-03 06:30,Manly,1.75,2.25,seen
      2021-01-03 06:00,2021-01-03 05:30,2021-01-03 06:30,Noosa,1.75,2.25,seen

      """
    expect result.exit_code == 0
    expect result.stderr == ""
  })
}

test "p.m. and four digits are times of day, and what can't be joined is refused" with scenarios {
  with_tool(() => {
    write_file(
      "pm.txt",
      """
        Surf (m), 3 January 2021

        2 |  *           o
          |        o
        1 |  o     *
          |              *
        0 +--+-----+-----+--
           6:00  7:00  8:00
           p.m.  p.m.  p.m.
        Key: * = Bondi  o = Manly
        """,
    )

    write_file(
      "rows.txt",
      """
        Surf (m), 3 January 2021

        2 |  *           o
          |        o
        1 |  o     *
          |              *
        0 +--+-----+-----+--
           1000  1100  1200
           3 Jan 3 Jan 3 Jan
        Key: * = Kirra  o = Noosa
        """,
    )

    write_file(
      "row.txt",
      """
        Surf (m), 2021

        2 |     *
          |
        1 |                    *
          |
        0 +-----+--------------+-----
           4 Jan 1000     4 Jan 1100
        Key: * = Avoca
        """,
    )

    write_file(
      "ordinals.txt",
      """
        Surf (m), 3 January 2021

        2 |  *           o
          |        o
        1 |  o     *
          |              *
        0 +--+-----+-----+--
           12:00 12:00 12:00
            3rd   5th   7th
        Key: * = Bondi  o = Manly
        """,
    )

    write_file(
      "stray.txt",
      """
        Surf (m), 3 January 2021

        2 |  *           o
          |        o
        1 |  o     *
          |              *
        0 +--+-----+-----+--
           6:00  7:00  8:00     pm
        Key: * = Bondi  o = Manly
        """,
    )

    result = run_command("--archive --csv ranges pm.txt rows.txt row.txt ordinals.txt stray.txt")
    expect result.stdout == """
      time,from,to,beach,low,high,status
      2021-01-03 10:00,2021-01-03 09:55,2021-01-03 10:05,Kirra,1.75,2.25,seen
      2021-01-03 10:00,2021-01-03 09:55,2021-01-03 10:05,Noosa,0.75,1.25,seen
      2021-01-03 11:00,2021-01-03 10:55,2021-01-03 11:05,Kirra,0.75,1.25,seen
      2021-01-03 11:00,2021-01-03 10:55,2021-01-03 11:05,Noosa,1.25,1.75,seen
      2021-01-03 12:00,2021-01-03 11:55,2021-01-03 12:05,Kirra,0.25,0.75,seen
      2021-01-03 12:00,2021-01-03 11:55,2021-01-03 12:05,Noosa,1.75,2.25,seen
      2021-01-03 18:00,2021-01-03 17:55,2021-01-03 18:05,Bondi,1.75,2.25,seen
      2021-01-03 18:00,2021-01-03 17:55,2021-01-03 18:05,Manly,0.75,1.25,seen
      2021-01-03 19:00,2021-01-03 18:55,2021-01-03 19:05,Bondi,0.75,1.25,seen
      2021-01-03 19:00,2021-01-03 18:55,2021-01-03 19:05,Manly,1.25,1.75,seen
      2021-01-03 20:00,2021-01-03 19:55,2021-01-03 20:05,Bondi,0.25,0.75,seen
      2021-01-03 20:00,2021-01-03 19:55,2021-01-03 20:05,Manly,1.75,2.25,seen
      2021-01-04 10:00,2021-01-04 09:58,2021-01-04 10:02,Avoca,1.75,2.25,seen
      2021-01-04 11:00,2021-01-04 10:58,2021-01-04 11:02,Avoca,0.75,1.25,seen

      """
    expect result.exit_code == 1
    expect result.stderr.count("time label") == 2
  })
}

test "a date under one label and a pm under another join two plots at New Year" with scenarios {
  bondi = """
    Bondi, 1 January 2021

    3m |
       |        *
    2m |  *
       |
    1m |              *
       |
    0m +--+-----+-----+--
        18:00 00:00 06:00
              1 Jan

    Key: * Bondi

    """

  manly = """
    Manly, 31 December 2020

    3m |
       |              o
    2m |        o
       |
    1m |  o
       |
    0m +--+-----+-----+--
        6:00  12:00 6:00
         pm

    Key: o Manly

    """

  stdout = """
    time,from,to,bigger,bigger_low,bigger_high,smaller,smaller_low,smaller_high
    2020-12-31 18:00,2020-12-31 17:30,2020-12-31 18:30,Bondi,1.75,2.25,Manly,0.75,1.25
    2021-01-01 06:00,2021-01-01 05:30,2021-01-01 06:30,Manly,2.25,2.75,Bondi,0.75,1.25

    """

  expect_result(
    [("bondi.txt", bondi), ("manly.txt", manly)],
    CommandResult { stdout },
    options: "--archive --csv bigger",
  )
}
