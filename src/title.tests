test "a title's one year" {
  title = each(
    "2021",
    "Torquay, January 2021",
    "3/1/2021",
    "2021-01",
    "FY2021",
    "January 2021 to March 2021",
    "Buoy 1899 or 2100 or 12020, 2021",
  )

  expect only_year(title) == 2021
  expect only_year("1900") == 1900 and only_year("2099") == 2099 and only_year("2011-12") == 2011
}

test "a title with no year, or two" {
  expect only_year(each("", "3 January", "3/1/21", "20210103", "2020 and 2021", "2020-2021"))
    is none
  expect only_year(each("Summer 2020-21", "2020/21", "2020–21", "1999-00")) is none
}

test "a date may be written in any way that a label may, with anything around it" {
  date = each(
    "3 January 2021",
    "3 JAN 2021",
    "3 Jan, 2021",
    "January 3, 2021",
    "Jan 3 2021",
    "3/1/2021",
    "03/01/21",
    "3-Jan-21",
    "2021-01-03",
    "2021/1/3",
    "2021 Jan 3",
    "2021-01-03T06:00",
    "Sun 3 Jan 2021",
    "Sunday, 3 January 2021",
  )

  before = each("", "Bondi, ", "13th Beach: ", "Jan Juc–", "2m swell, buoy 123 (", "Summer 2021, ")
  after = each("", ".", ") (ft)", " 06:00", " 6am", ", 2-3 ft", " 6-18", " (2021-01-03)")
  expect only_date("{before}{date}{after}") == time.Date.of(2021, 1, 3)
}

test "a date needs its day, its month and its year" {
  title = each(
    "",
    "Kirra today",
    "3 January",
    "January 2021",
    "2021-01",
    "Fri Jan 2021",
    "Jan 2021 6am",
    "January 2021, 2-3 ft",
    "3rd January 2021",
    "3.1.2021",
    "29 February 2021",
  )

  expect only_date(title) is none
}

test "a span of days is no date" {
  title = each(
    "Bondi, 3-4 January 2021",
    "3–4 January 2021",
    "3 to 4 January 2021",
    "30 December to 2 January 2021",
    "January 3-4, 2021",
    "3-4/1/2021",
    "3 January 2021 to 4 January 2021",
    "2021-01-03/2021-01-04",
  )

  expect only_date(title) is none
}

test "any number of one or two digits before the date might start a span" {
  expect only_date(each("Reef 2, Sydney, 3 January 2021", "06:00, 3 January 2021")) is none
}

test "the title's weekday has to be its date's" {
  (weekday, day) = (each(0..7), each(4..=10))
  date = only_date("{stamp.weekday_names[weekday]} {day} January 2021")
  expect date == if day == 4 + weekday { time.Date.of(2021, 1, day) } else { none }
}

test "whatever is around it, a date is either found or given up on" (before: Text, after: Text) {
  title = "{before} 3 January 2021 {after}"
  expect only_year(title) is none | some(2021)
  expect only_date(title) is none or only_date(title) == time.Date.of(2021, 1, 3)
}
