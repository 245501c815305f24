// Turns an axis's time labels into rising numbers, and such numbers back into words.
import time
import ./number
import ./stamp { Day, Stamp, day_seconds }

const week_seconds = 7 * day_seconds

// A count is in millionths of its unit. The others are in seconds: since the first midnight, since
// the first Monday began, or since 1970.
pub type Style = count(unit: Text) | clock | weekday | in_year | date

pub data Timeline { style: Style, values: List<Int> }

// An axis's labels, from the left. The others' times are counted back and on from the anchor's.
pub data Stamps {
  clocks_before: List<Int>,  // Each is only a time of day, in seconds since midnight.
  anchor: Stamp,
  after: List<Stamp>,
}

// Returns the ways to understand the labels, the likeliest first. There are none if they're of
// kinds that don't go together, and several if a leap day could be among dates that have no year.
pub fn interpretations(stamps: Stamps) -> List<Timeline> {
  :moment(day, seconds) = stamps.anchor else return counts([stamps.anchor] + stamps.after)
  (style, starts): (Style, List<Int>) = match day {
    :unnamed => (:clock, [0])
    :weekday(index) => (:weekday, [index * day_seconds])
    :date(date) => (:date, [start_of(date)])
    :in_year(month, day_of_month) => (
      :in_year,
      [2001, 2002, 2003, 2004].filter_map(
        year => start_of(try time.Date.of(year, month, day_of_month))
      ),
    )
  }

  starts.filter_map(start => counted_from(start + seconds, stamps, style))
}

// `anchor` is the value of the stamps' anchor. A clock label before it means the last such time
// before the label after it.
fn counted_from(anchor: Int, stamps: Stamps, style: Style) -> Timeline? {
  var values: List<Int> = [anchor]
  for seconds in reverse stamps.clocks_before {
    values.push(next_in_cycle(values[values.size - 1] - day_seconds - 1, seconds, day_seconds))
  }

  values.reverse()
  for next in stamps.after {
    values.push(try following(values[values.size - 1], next, style))
  }

  Timeline { style, values }
}

// Returns the dates of labels that have no year, given their anchor's day. There are none if that
// label names another weekday.
pub fn anchored_on(date: time.Date, stamps: Stamps) -> Timeline? {
  :moment(day, seconds) = stamps.anchor else return none
  :weekday(index) = day else return counted_from(start_of(date) + seconds, stamps, :date)
  if index + 1 != date.weekday() { return none }
  in_week = try counted_from(index * day_seconds + seconds, stamps, :weekday)
  monday = start_of(date) - index * day_seconds
  Timeline { style: :date, values: in_week.values.map(value => monday + value) }
}

fn counts(stamps: [Stamp]) -> List<Timeline> {
  quantities = stamps.filter_map(each => if each is :count(quantity) { quantity } else { none })
  if quantities.size < stamps.size { return [] }
  unit = number.shared_unit(quantities) else return []
  [Timeline { style: :count(unit), values: quantities.map(quantity => quantity.millionths) }]
}

// A label that leaves out its day or its year means the first such time after the label before it.
fn following(previous: Int, next: Stamp, style: Style) -> Int? {
  :moment(day, seconds) = next else return none
  match day {
    :unnamed => next_in_cycle(previous, seconds, day_seconds)
    :weekday(index) if style is :weekday =>
      next_in_cycle(previous, index * day_seconds + seconds, week_seconds)
    :date(date) if style is :date => start_of(date) + seconds
    :in_year(month, day_of_month) if style is :in_year | :date => {
      year = (try date_at(previous)).year
      [year, year + 1]
        .filter_map(each => start_of(try time.Date.of(each, month, day_of_month)) + seconds)
        .first_where(value => value > previous)
    }
    else => none
  }
}

fn next_in_cycle(previous: Int, offset: Int, period: Int) -> Int {
  previous + (offset - previous - 1).floor_mod(period) + 1
}

fn start_of(date: time.Date) -> Int { date.day_number() * day_seconds }

pub fn date_at(seconds: Int) -> time.Date? {
  time.Date.from_day_number(try time.DayNumber.of(seconds.floor_div(day_seconds)))
}

// Writes a time in the style of the labels. `first` and `last` are the ends of the list that it's
// in. If that goes right round a day, a week or a year, the rounds are numbered to tell them apart.
// Returns none for a date outside the years 0 to 9999.
pub fn Timeline.format(self, value: Int, first: Int, last: Int) -> Text? {
  span = i128(last) - first
  match @style {
    :count(unit) => "{number.format(value)}{unit}"
    :clock => "{round_name("day", value, first, span, day_seconds)}{clock_text(value)}"
    :weekday => {
      name = stamp.weekday_names[value.floor_div(day_seconds).floor_mod(7)]
      "{round_name("week", value, first, span, week_seconds)}{name[..3]}{@clock_suffix(value)}"
    }
    :in_year => {
      date = try date_at(value)
      year = date.year - (try date_at(first)).year + 1
      prefix = if span >= 365 * day_seconds { "year {year} " } else { "" }
      "{prefix}{date.day} {stamp.month_names[date.month - 1][..3]}{@clock_suffix(value)}"
    }
    :date => "{try date_at(value)}{@clock_suffix(value)}"
  }
}

// Writes seconds since 1970 as an archive does, with the time of day even at midnight.
pub fn date_and_time(value: Int) -> Text {
  date = date_at(value) else panic("a plot is refused if any of its times can't be written")
  "{date} {clock_text(value)}"
}

fn round_name(name: Str, value: Int, first: Int, span: i128, period: Int) -> Text {
  if span < period {
    ""
  } else {
    "{name} {value.floor_div(period) - first.floor_div(period) + 1} "
  }
}

// Midnight goes without saying on an axis of whole days.
fn Timeline.clock_suffix(self, value: Int) -> Text {
  is_implied = value % day_seconds == 0 and @values.all(label => label % day_seconds == 0)
  if is_implied { "" } else { " {clock_text(value)}" }
}

fn clock_text(value: Int) -> Text {
  seconds = value.floor_mod(day_seconds)
  text = "{(seconds / 3600).zero_pad(2)}:{(seconds / 60 % 60).zero_pad(2)}"
  if seconds % 60 == 0 { text } else { "{text}:{(seconds % 60).zero_pad(2)}" }
}
