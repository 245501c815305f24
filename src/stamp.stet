// Reads one label of a time axis, such as "6am", "Mon 06:00" or "3 Jan 2024".
import time
import ./number { Quantity }

pub const day_seconds = 86_400

pub const weekday_names: [Str; 7] = [
  "Monday", "Tuesday", "Wednesday", "Thursday", "Friday", "Saturday", "Sunday",
]

pub const month_names: [Str; 12] = [
  "January", "February", "March", "April", "May", "June",
  "July", "August", "September", "October", "November", "December",
]

const date_separators = ascii_set(" /-")

pub type Day =
  | unnamed
  | weekday(Int)  // Monday is 0.
  | in_year(month: Int, day: Int)
  | date(time.Date)

// A day with no time stands for its start, and a month for its first day.
pub type Stamp = count(Quantity) | moment(day: Day, seconds: Int)

// Returns the seconds since midnight, if it's only a time of day.
pub fn Stamp.clock(self) -> Int? {
  if self is :moment(:unnamed, seconds) { seconds } else { none }
}

pub fn parse(label: Str) -> Stamp? {
  text = without_stops(label).replace(",", " ").replace(" am", "am").replace(" pm", "pm")
  words = text.words().list()
  last = try words.last()
  if parse_day(words) is some(day) { return :moment(day, 0) }
  if parse_clock(last) is some(seconds) {
    return :moment(try parse_day(words[..words.size - 1]), seconds)
  }

  if last.ends_with("am") or last.ends_with("pm") or words.size > 1 { return none }
  if last.cut('t') is (date, some(clock)) and time.Date.parse(date) is some(day) {
    return :moment(:date(day), try parse_clock(clock))
  }

  :count(try number.parse(label))
}

// Returns a label in small letters, with "pm" for "p.m." and the like.
fn without_stops(label: Str) -> Text {
  text = label.lower_ascii()
  if text.has('.') {
    text.replace(".m.", ".m").replace("a.m", "am").replace("p.m", "pm")
  } else {
    text
  }
}

pub type Half = am | pm

// Reads an am or a pm that's a word by itself.
pub fn parse_half(word: Str) -> Half? {
  Half.from_name(without_stops(word).trim_chars(ascii_set("()[].,")))
}

// Whether a label is a day of a month with no time, as "3 Jan" and "3/1/2024" are, and "Jan" isn't.
pub fn is_day(label: Str) -> Bool {
  text = label.lower_ascii().replace(",", " ")
  words = text.words().list()
  parts = words.join(" ").split_in(date_separators).count(part => parse_weekday(part) is none)
  (parse_day(words), parts) is (some(:in_year(_, _)), 2) | (some(:date(_)), 3)
}

// Reads a date that has a day, a month and a year, and nothing else.
pub fn parse_whole_date(label: Str) -> time.Date? {
  text = label.lower_ascii().replace(",", " ")
  words = text.words().list()
  if words.join(" ").split_in(date_separators).size != 3 { return none }
  if parse_date(words) is some(:date(date)) { date } else { none }
}

// Monday is 0.
pub fn parse_weekday(word: Str) -> Size? { find_name(weekday_names, word.lower_ascii()) }

fn parse_clock(word: Str) -> Int? {
  if word == "noon" { return day_seconds / 2 }
  if word == "midnight" { return 0 }
  is_pm = word.ends_with("pm")
  is_twelve_hour = is_pm or word.ends_with("am")
  parts = (if is_twelve_hour { word[..word.size - 2] } else { word }).split(':').list()
  if parts.size > 3 or parts.size < 2 and not is_twelve_hour { return none }

  var hour = try digits(parts[0], 1, 2)
  if is_twelve_hour {
    if not (1 <= hour <= 12) { return none }
    hour = hour % 12 + if is_pm { 12 } else { 0 }
  }

  var seconds = hour * 3600, unit = 60
  for part in parts[1..] {
    count = try digits(part, 2, 2)
    if count >= 60 { return none }
    seconds += count * unit
    unit /= 60
  }

  if seconds <= day_seconds { seconds } else { none }
}

fn parse_day(words: [Str]) -> Day? {
  first = words.first() else return :unnamed
  if find_name(weekday_names, first) is some(weekday) {
    return if words.size == 1 { :weekday(weekday) } else { parse_date(words[1..]) }
  }

  parse_date(words)
}

// In a date that's all numbers, the day comes before the month, as it does in Australia.
fn parse_date(words: [Str]) -> Day? {
  text = words.join(" ")
  parts = text.split_in(date_separators)
  if parts.size == 3 and digits(parts[0], 4, 4) is some(year) {
    return day_of(year, try month_of(parts[1]), try digits(parts[2], 1, 2))
  }

  if parts.size == 2 and text.has('-') and digits(parts[0], 4, 4) is some(year) {
    return day_of(year, try month_of(parts[1]), 1)
  }

  if find_name(month_names, parts[0]) is some(index) {
    return match parts[1..] {
      [] => day_of(none, index + 1, 1)
      [year] if year.size == 4 => day_of(try digits(year, 4, 4), index + 1, 1)
      [day] => day_of(none, index + 1, try digits(day, 1, 2))
      [day, year] => day_of(try digits(year, 4, 4), index + 1, try digits(day, 1, 2))
      else => none
    }
  }

  // "1 2" is two labels, and "6-12" is no date.
  has_month_name = parts.size > 1 and find_name(month_names, parts[1]) is not none
  if not has_month_name and (words.size > 1 or parts.size == 2 and not text.has('/')) {
    return none
  }

  match parts {
    [day, month] => day_of(none, try month_of(month), try digits(day, 1, 2))
    [day, month, year] if year.size == 4 or words.size == 1 =>
      day_of(try full_year(year), try month_of(month), try digits(day, 1, 2))
    else => none
  }
}

fn day_of(year: Int?, month: Int, day: Int) -> Day? {
  date = try time.Date.of(year else 2000, month, day)  // 2000 had a 29 February.
  if year is none { :in_year(month, day) } else { :date(date) }
}

// Two digits are a year from 1969 to 2068, as in POSIX.
fn full_year(text: Str) -> Int? {
  short = digits(text, 2, 2) else return digits(text, 4, 4)
  if short >= 69 { 1900 + short } else { 2000 + short }
}

fn month_of(text: Str) -> Int? {
  find_name(month_names, text).map(index => index + 1) else digits(text, 1, 2)
}

// A name may be cut down to three letters.
fn find_name(names: [Str], word: Str) -> Size? {
  if word.size < 3 {
    none
  } else {
    names.find_where(name => name.first_bytes(word.size).equals_no_case_ascii(word))
  }
}

fn digits(text: Str, fewest: Int, most: Int) -> Int? {
  if fewest <= text.size <= most { text.parse_digits(10) } else { none }
}
