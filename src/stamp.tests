fn date(year: Int, month: Int, day: Int) -> Day {
  :date(time.Date.of(year, month, day) else panic("it's a date"))
}

test "times of day" {
  expect parse(each("06:30", "6:30", "6:30am", "6:30 AM", "06:30:00")) == :moment(:unnamed, 23_400)
  expect parse(each("12am", "midnight", "0:00")) == :moment(:unnamed, 0)
  expect parse(each("12pm", "Noon")) == :moment(:unnamed, 43_200)
  expect parse("24:00") == :moment(:unnamed, 86_400)
}

test "weekdays" {
  expect parse(each("Tue", "TUES", "Tuesday")) == :moment(:weekday(1), 0)
  expect parse("Sun 6pm") == :moment(:weekday(6), 64_800)
}

test "dates, with the day before the month" {
  expect parse(each("3/1", "03/01", "3 Jan", "Jan 3", "3-Jan", "Wed 3 January"))
    == :moment(:in_year(1, 3), 0)
  expect parse(each("2024-01-03", "3/1/2024", "03/01/24", "3 Jan 2024", "Jan 3, 2024", "3-Jan-24"))
    == :moment(date(2024, 1, 3), 0)
  expect parse(each("2024-01-03 06:00", "2024-01-03T06:00")) == :moment(date(2024, 1, 3), 21_600)
  expect parse("1/2/98") == :moment(date(1998, 2, 1), 0)
}

test "months" {
  expect parse("Sept") == :moment(:in_year(9, 1), 0)
  expect parse(each("Sep 2024", "2024-09")) == :moment(date(2024, 9, 1), 0)
}

test "plain numbers" {
  expect parse("2024") == :count(Quantity { millionths: 2_024_000_000, unit: "" })
  expect parse("-6h") == :count(Quantity { millionths: -6_000_000, unit: "h" })
}

test "anything else is refused" {
  expect parse(
    each(
      "",
      ",",
      "dawn",
      "24:01",
      "6:60",
      "6:5",
      "13pm",
      "0am",
      "1 2",
      "6-12",
      "30/2",
      "1/13",
      "29/2/2023",
      "Mon Tue",
      "3 Jan 4",
      "Jan 3 Jan",
      "06:00 12:00",
      "Jan Feb",
      "6 hours",
    )
  ) is none
}
