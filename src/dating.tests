import ./plot { Plot }

// The labels' ticks are 16 columns apart, and `marks` starts at the first.
fn read(heading: Str, labels: [Str], marks: Str = "", is_cautious: Bool = false) -> Plot {
  axis = "+---------------".repeat(labels.size)
  under = labels.map(label => label.pad_start(8 + (label.size + 1) / 2).pad_end(16)).join("")
  text = "{heading}\n\n2 |     {marks}\n  |\n1 |\n  +-----{axis}\n{under}\nKey: * Bondi"
  [:recovered(found)] =
    plot.read_all(text, is_cautious, for_archive: true) else panic("this plot wasn't read:\n{text}")
  found
}

fn times_of(heading: Str, labels: [Str], marks: Str = "") -> List<Text> {
  found = read(heading, labels, marks)
  expect found.undated is none
  found.snapshots.map(
    snapshot => "{Moment.from_seconds(snapshot.time.value)}"[..16].replace("T", " ")
  )
}

test "labels with a year date themselves, whatever the title says" {
  expect times_of(each("", "Report of 9 May 2023"), ["31/12/2020", "1 Jan"])
    == ["2020-12-31 00:00", "2021-01-01 00:00"]
}

test "labels with no year take the title's" {
  expect times_of("Bondi, 1999", ["3 Jan", "5 Jan"]) == ["1999-01-03 00:00", "1999-01-05 00:00"]
  expect times_of("2021", ["Oct", "Nov", "Dec"])[2] == "2021-12-01 00:00"
  expect times_of("2021", ["31 Dec", "23:00"]) == ["2021-12-31 00:00", "2021-12-31 23:00"]
  expect read(each("", "2020 and 2021"), ["3 Jan", "5 Jan"]).undated == :no_year
}

test "their scale is fitted in that year, leap or not" {
  labels: List<Str> = ["28 Feb", "1 Mar"]
  expect times_of(each("2020", "2000"), labels, "        *")[1].ends_with("-02-29 00:00")
  expect times_of(each("2021", "1900"), labels, "        *")[1].ends_with("-02-28 12:00")
}

test "labels that only fit another kind of year can't be dated" {
  expect read("2020", ["27 Feb", "28 Feb", "1 Mar"]).undated == :misfit
  expect read("2021", ["26 Feb", "28 Feb", "1 Mar"]).undated == :misfit
  expect read("2021", ["29 Feb", "1 Mar"]).undated == :misfit
  expect read("2021", ["28 Feb", "29 Feb"]).undated == :misfit
  expect read("2023", ["28 Feb", "29 Feb"]).undated == :two_years
}

test "labels may not run into another year, though marks may" {
  expect read("2021", ["31 Dec", each("1 Jan", "00:00", "31 Dec")]).undated == :two_years
  expect times_of("2021", ["1 Jan", "31 Dec"], "{" ".repeat(20)}*")[2] == "2022-04-01 00:00"
}

test "clock labels start on the title's day" {
  expect times_of("31 December 2020", ["18:00", "06:00", "18:00"])
    == ["2020-12-31 18:00", "2021-01-01 06:00", "2021-01-01 18:00"]
  expect times_of("3/1/1965", ["00:00", "24:00"]) == ["1965-01-03 00:00", "1965-01-04 00:00"]
  expect read(each("", "January 2021", "3-4 January 2021"), ["6am", "9am"]).undated == :no_date
}

test "weekdays start on the title's day, and have to agree with it" {
  expect times_of("9 January 2021", ["Sat 18:00", "Mon 06:00", "Tue 18:00"])
    == ["2021-01-09 18:00", "2021-01-11 06:00", "2021-01-12 18:00"]
  expect times_of("4 January 2021", ["Mon 24:00", "noon"])
    == ["2021-01-05 00:00", "2021-01-05 12:00"]
  expect read("{each(5..=10)} January 2021", ["Mon", "Tue"]).undated == :wrong_weekday
  expect read("January 2021", ["Mon", "Tue"]).undated == :no_date
}

test "plain numbers can't be dated, even if they look like years" {
  labels: List<Str> = each(["6", "12"], ["6h", "12h"], ["2020", "2021"])
  expect read("3 January 2021", labels).undated == :plain_numbers
}

test "dating moves a column's times by whole days, cautious or not" {
  is_cautious = each(false, true)
  spans = ["3 January 2021", "Undated"].map(heading => {
    read(heading, ["06:00", "09:10"], "*  *   *", is_cautious).snapshots.flat_map(snapshot => [
      snapshot.time.window.low,
      snapshot.time.value,
      snapshot.time.window.high,
    ])
  })

  expect spans[0] == spans[1].map(seconds => seconds + 1_609_632_000)
}
