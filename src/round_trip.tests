// Draws plots from known heights, as a plotter would, and checks what's recovered against them. The
// plotter shares no code with the program.
import random
import ./plot { Plot }
import ./readings

type Centimetres = Int where 20 <= it <= 400
type Rows = Int where 12 <= it <= 30
type Stride = Int where 1 <= it <= 4
type Style = plain | unicode | boxed
type LegendPlace = above | below | beside | inside
type LegendForm = symbol_first | name_first | with_equals
type Rounding = nearest | down

// Letters of the beaches' names are among these on purpose.
table Symbols | chars: Str {
  usual       | "*ox"
  letters     | "ABC"
  initials    | "BMo"
  signs       | "+#@"
  digits      | "123"
}

data Setup {
  rows: Rows,
  stride: Stride,
  style: Style,
  place: LegendPlace,
  form: LegendForm,
  symbols: Symbols,
  rounding: Rounding,
  is_logarithmic: Bool,
  has_headroom: Bool,  // The top row isn't at a label's value, so the labels are rounded into rows.
}

const names: [Str; 3] = ["Bondi", "Manly", "Bells Beach"]
const hours = 13
const margin = 6

// The row above the x axis that a height goes in.
fn Setup.level(self, centimetres: Int) -> Int {
  top = if @has_headroom { 437.0 } else { 400.0 }
  share = if @is_logarithmic {
    (F64(centimetres) / 12.5).ln() / (top / 12.5).ln()
  } else {
    F64(centimetres) / top
  }

  position = share * F64(@rows) + 1e-9
  (if @rounding is :nearest { position.round() } else { position.floor() }).to_int()
    else panic("it's small")
}

fn Setup.column(self, hour: Int) -> Int { margin + 3 + hour * @stride }

fn Setup.entry(self, beach: Int) -> Text {
  symbol = @symbols.chars[beach..beach + 1]
  match @form {
    :symbol_first => "{symbol} {names[beach]}"
    :name_first => "{names[beach].pad_start(11)}    {symbol}"
    :with_equals => "{symbol} = {names[beach]}"
  }
}

type Paper { cells: Map<(Int, Int), Char> = Map() }

fn Paper.write(edit self, row: Int, column: Int, text: Str) {
  for offset, char in text.char_list() { @cells[(row, column + offset)] = char }
}

fn Paper.text(self) -> Text {
  var lines = List.filled(50, List.filled(100, Char(' ')))
  for (row, column), char in @cells { lines[row][column] = char }
  lines.map(line => line.map(char => "{char}").join("")).join("\n")
}

// Later beaches are drawn over earlier ones. Returns the text, and the rows that still show a mark.
fn draw(setup: Setup, heights: [[Centimetres?; 3]; hours]) -> (Text, Map<(Int, Int), Int>) {
  var paper = Paper {}
  top = 5
  bottom = top + setup.rows + 2
  data_end = setup.column(hours - 1) + 3
  right = if setup.place is :inside { data_end + 22 } else { data_end }
  (wall, floor, height_tick, time_tick) = if setup.style is :unicode {
    ("│", "─", "┤", "┬")
  } else {
    ("|", "-", "+", "+")
  }

  paper.write(0, 0, "A week of swell, 2021")
  for row in top..bottom { paper.write(row, margin, wall) }
  paper.write(
    bottom,
    margin,
    "{if setup.style is :unicode { "└" } else { "+" }}{floor.repeat(right - margin)}",
  )
  if setup.style is :boxed {
    for row in top..bottom { paper.write(row, right, wall) }
    for row in [top, bottom] {
      paper.write(row, margin, "+{"-".repeat(right - margin - 1)}+")
    }
  }

  labels: List<Int> = if setup.is_logarithmic {
    [25, 50, 100, 200, 400]
  } else {
    [0, 100, 200, 300, 400]
  }

  for label in labels {
    row = bottom - 1 - setup.level(label)
    paper.write(row, 0, "{(F64(label) / 100.0).to_fixed(2)}m {height_tick}")
  }

  for hour in 0..hours by 6 {
    paper.write(bottom, setup.column(hour), time_tick)
    paper.write(bottom + 1, setup.column(hour) - 2, "{(hour + 6).zero_pad(2)}:00")
  }

  for beach in 0..3 {
    (row, column) = match setup.place {
      :above => (2, 0)
      :below => (bottom + 2, 4)
      :beside => (top + 1, right + 3)
      :inside => (top + 1, data_end + 1)
    }

    paper.write(row + beach, column, setup.entry(beach))
  }

  var owners = Map<(Int, Int), Int>()
  for hour, beaches in heights {
    for beach, height in beaches {
      level = setup.level(height else continue)
      paper.write(bottom - 1 - level, setup.column(hour), setup.symbols.chars[beach..beach + 1])
      owners[(hour, level)] = beach
    }
  }

  (paper.text(), owners)
}

fn check(
  setup: Setup,
  heights: [[Centimetres?; 3]; hours],
  plot: Plot,
  owners: Map<(Int, Int), Int>,
) {
  expect plot.beaches.map(beach => beach.name) == names.map(name => Text(name))
  expect plot.warnings.is_empty()
  var shown = 0
  for snapshot in plot.snapshots {
    hour = hours.partition_point(each => setup.column(each) < snapshot.time.column)
    expect setup.column(hour) == snapshot.time.column
    expect snapshot.time.name == "{(hour + 6).zero_pad(2)}:00"
    for beach, reading in snapshot.readings {
      if heights[hour][beach] is some(height) and owners.get((hour, setup.level(height))) == beach {
        :seen([range]) = reading else panic("a mark that shows has one range")
        expect range.low <= height * 10_000 <= range.high
        shown += 1
      } else {
        expect reading is :hidden_or_absent | :absent
      }
    }

    for verdict in readings.verdicts(snapshot.readings) {
      expect heights[hour][verdict.bigger] is some(bigger)
        and heights[hour][verdict.smaller] is some(smaller)
        and bigger > smaller
    }
  }

  expect shown == owners.size
}

test "what's recovered from a plot agrees with the heights that were drawn" (
  setup: Setup,
  first: [Centimetres; 3],
  seed: u16,
) {
  var rng = random.new(seed), heights: [[Centimetres?; 3]; hours] = [[none; 3]; hours]
  for beach in 0..3 { heights[0][beach] = first[beach] }
  for hour in 1..hours {
    for beach in 0..3 {
      if rng.below(6) > 0 { heights[hour][beach] = Centimetres(20 + rng.below(381)) }
    }
  }

  (text, owners) = draw(setup, heights)

  // Labels that come out evenly spaced are taken to be in the middle of their rows. These plotters
  // may put them elsewhere, which is what being cautious is for.
  is_cautious = setup.rounding is :down or setup.has_headroom
  outcomes = plot.read_all(text, is_cautious)
  [:recovered(plot)] = outcomes else panic("this plot wasn't read:\n{text}")
  check(setup, heights, plot, owners)
}
