fn times_of(axis: Str, labels: Str, marked: [Size], is_cautious: Bool = false) -> List<Text> {
  page = Page("2 |\n1 |\n{axis}\n{labels}")
  calibrate(page, frame.find_all(page)[0], is_cautious)
    .times(marked)
    .map(time => "{time.name} ({time.earliest} to {time.latest})")
}

fn names_of(axis: Str, labels: Str, marked: [Size]) -> List<Text> {
  times_of(axis, labels, marked).map(time => time.cut_text(" (").0)
}

test "a column reaches half a step each way" {
  expect times_of("  +-+-----+", "  06:00 12:00", [4, 7, 10])
    == ["06:00 (05:30 to 06:30)", "09:00 (08:30 to 09:30)", "12:00 (11:30 to 12:30)"]
  expect times_of("  +---+----", "  0   1", [3])
    == ["0 (-0.125 to 0.125)", "0.25 (0.125 to 0.375)", "1 (0.875 to 1.125)"]
}

test "being cautious widens a column" {
  expect times_of("  +-+-----+", "  06:00 12:00", [4, 7, 10], is_cautious: true)[1]
    == "09:00 (07:42 to 10:18)"
}

test "a time that evenly spaced marks skip is still listed" {
  expect names_of("  +-+-------+", "    0       8", [4, 6, 10, 12]) == ["0", "2", "4", "6", "8"]
  expect names_of("  +-+-------+", "    0       8", [4, 6, 9]) == ["0", "2", "5", "8"]
}

test "a label with no tick names the one column of marks over it" {
  marked: List<Size> = each([4, 10, 16], [5, 11, 17], [6, 18], [])
  expect names_of("  +------------------", "    Mon   Tue   Wed", marked) == ["Mon", "Tue", "Wed"]
}

test "months of different lengths may be evenly spaced" {
  expect names_of("  +-+----+----+----+", "   Jan  Feb  Mar  Apr", [4, 9, 14, 19])
    == ["1 Jan", "1 Feb", "1 Mar", "1 Apr"]
}

test "the spacing shows whether there was a leap day" {
  expect names_of("  +-+-----+-----+", "  25/2  28/2   2/3", [10, 12, 14])
    == ["25 Feb", "28 Feb", "29 Feb", "1 Mar", "2 Mar"]
}

fn refusal(axis: Str, labels: Str) -> Text {
  _ = times_of(axis, labels, []) catch problem { return problem.message }
  "it was accepted"
}

test "labels that give no scale are reported" {
  expect refusal("  +-+---+---+", "    0   1   9") == "the time labels 0, 1, 9 fit no linear scale"
  expect refusal("  +-+---+---+", "    9   6   3") == "the time labels 9, 6, 3 fit no linear scale"
  expect refusal("  +-+---+---+", "    0  Mon") == "the time labels 0, Mon fit no linear scale"
  expect refusal("  +-+---+---+", "    0") == "the time axis needs at least two labels under it"
  expect refusal("  +-+---+---+", "") == "the time axis needs at least two labels under it"
  expect refusal("  +---+-----------+", "  1/1/0001    1/1/9999")
    == "the times on this axis are too large or too small"
}

type Seconds = Int where 1 <= it <= 400
type Phase = Int where 0 <= it < 1000
type Spacing = Int where 12 <= it <= 20

fn clock(seconds: Int) -> Text {
  "{(seconds / 3600).zero_pad(2)}:{(seconds / 60 % 60).zero_pad(2)}:{(seconds % 60).zero_pad(2)}"
}

// The plotter rounds its ticks down into columns that are `width` seconds wide.
test "a column's window covers all of the times that were put in it" (
  width: Seconds,
  spacing: Spacing,
  offset: Phase,
  extra: Phase,
) {
  (start, step) = (6 * 3600, spacing * width + extra % width)
  var axis = "  +", labels = ""
  for index in 0..3 {
    since = index * step + offset % width
    column = 6 + since / width
    axis = "{axis.pad_end(column, '-')}+"
    labels = "{labels.pad_end(column - 4)}{clock(start + since)}"
  }

  page = Page("2 |\n1 |\n{axis}\n{labels}")
  marked = List.filled_by(axis.size - 3, index => Size(3 + index))
  times = calibrate(page, frame.find_all(page)[0], is_cautious: true).times(marked)
  expect times.map(time => time.column) == marked
  for time in times {
    [earliest, name, latest] = [time.earliest, time.name, time.latest].map(text => {
      :moment(_, seconds) =
        (stamp.parse(text) else panic("it's a time")) else panic("it's a time of day")
      seconds
    }) else panic("there are three")

    edge = start + (time.column - 6) * width
    expect earliest <= edge and edge + width <= latest and earliest <= name <= latest
    expect latest - earliest <= 4 * width + 120
  }
}

type SmallStep = Int where 3 <= it <= 6
type Steps = Int where 3 <= it <= 5

// A column is ten minutes. The first label may be at the corner, and a mark may cover any one cell.
test "a column's window has its real time, whatever small ticks are near a label" (
  step: SmallStep,
  steps_to_a_label: Steps,
  has_third_label: Bool,
  is_at_corner: Bool,
  is_centered: Bool,
  covered: Spacing?,
) {
  (first, spacing) = (if is_at_corner { 2 } else { 2 + step }, step * steps_to_a_label)
  count = if has_third_label { 3 } else { 2 }
  var axis = "  ", labels = ""
  for column in 2..first + count * spacing {
    is_covered = covered is some(place) and column == first + spacing + place - 16
    axis.add(if is_covered { "*" } else if (column - 2) % step == 0 { "+" } else { "-" })
  }

  for index in 0..count {
    column = first + index * spacing
    labels = "{labels.pad_end(if is_centered { column - 2 } else { column })}{clock(6 * 3600 + 600 * column)[..5]}"
  }

  page = Page("2 |\n1 |\n{axis}\n{labels}")
  marked = List.filled_by((count - 1) * spacing, index => Size(first + index))
  for time in calibrate(page, frame.find_all(page)[0], is_cautious: false).times(marked) {
    expect time.earliest <= clock(6 * 3600 + 600 * time.column)[..5] <= time.latest
  }
}

// A tick and a label for each of three times, which are six columns apart.
fn names_under(labels: [Text], marked: [Size]) -> List<Text> {
  names_of("  +--+-----+-----+--", "   {labels.join("  ")}", marked)
}

test "a clock with no colons gives each column its time of day, unless it looks like years" {
  (start, step) = (30 * each(0..48), each(30, 60, 90, 180, 360))
  if start + 2 * step > 24 * 60 { return }
  minutes = [0, 1, 2, 3, 4].map(half => start + half * step / 2)
  labels = [0, 2, 4].map(half => minutes[half] / 60 * 100 + minutes[half] % 60)
  if labels.all(label => 1900 <= label <= 2099) { return }
  expect names_under(labels.map(label => label.zero_pad(4)), [5, 8, 11, 14, 17])
    == minutes.map(each => "{(each / 60 % 24).zero_pad(2)}:{(each % 60).zero_pad(2)}")
}

test "years, and four digits that no clock shows, stay numbers" {
  (first, step) = each((1900, 10), (2039, 10), (1990, 10), (1040, 10), (2381, 10), (2300, 100))
  labels = [0, 1, 2].map(index => "{first + index * step}")
  expect names_under(labels, []) == labels
}
