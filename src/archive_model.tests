// Draws archives of plots, and checks all that the real main prints against a slow model. The model
// is written from the rules for --archive and --places, and shares no code with the program. Times
// are in minutes since 3 January 2021 began, and heights in millionths of a metre.
import random
import server/scenarios { run_command, write_file }
import ./command { with_tool }

type PlotCount = Int where 1 <= it <= 6
type Places = Int where 0 <= it <= 6

const columns = 7
const rows = 6
const spellings: [List<Str>; 4] = [["avalon"], ["BONDI", "Bondi"], ["ERA", "era"], ["Manly"]]
const statuses: [Str; 4] = ["partly hidden", "seen", "hidden or absent", "absent"]

// `row_height` is the real height of a row, which `step` and `unit` give in the labels.
data Drawing {
  start: Int,
  width: Int,
  step: Int,
  unit: Text,
  row_height: Int,
  names: List<Text>,
  cells: Map<(Int, Int), Char>,  // by column, and row from the bottom
}

fn drawing(edit rng: random.Rng) -> Drawing {
  (step, unit, row_height) =
    [(1, "m", 1_000_000), (50, "cm", 500_000), (2, "ft", 609_600)][rng.below(3)]
  first = rng.below(4)
  names = List.filled_by(1 + rng.below(2), index => {
    choices = spellings[(first + index) % 4]
    Text(choices[rng.below(choices.size)])
  })

  var cells = Map<(Int, Int), Char>()
  symbols = ("#" + "**oo"[..2 * names.size]).char_list()
  for column in 0..columns {
    for _ in 0..rng.below(4) {
      cells[(column, rng.below(rows))] = symbols[rng.below(symbols.size)]
    }
  }

  // With marks in these, every column is listed.
  for column in [0, 1, columns - 1] { cells[(column, rng.below(rows))] = '*' }
  Drawing {
    start: 23 * 60 + [0, 0, 10, 15, 30, 60][rng.below(6)],
    width: [10, 30, 30, 60, 60, 120][rng.below(6)],
    step,
    unit,
    row_height,
    names,
    cells,
  }
}

fn day(minutes: Int) -> Text { "2021-01-0{3 + minutes / 1440}" }

fn clock(minutes: Int) -> Text {
  "{(minutes / 60 % 24).zero_pad(2)}:{(minutes % 60).zero_pad(2)}"
}

fn when(minutes: Int) -> Text { "{day(minutes)} {clock(minutes)}" }

fn Drawing.text(self) -> Text {
  var text = "Surf ({@unit}), {day(@start)}\n\n"
  for row in reverse 0..rows {
    marks = List.filled_by(columns, column => "{@cells.get((column, row)) else ' '}").join("")
    text.add("{"{(row + 1) * @step}".pad_start(3)} |  {marks}\n")
  }

  key = List.filled_by(@names.size, index => "{"*o"[index..index + 1]} {@names[index]}").join("  ")
  "{text}    +--+-----+--\n     {clock(@start)} {clock(@start + 6 * @width)}\nKey: {key}  # both\n"
}

fn Drawing.levels(self, column: Int, symbol: Char) -> List<Int> {
  List.filled_by(rows, row => row).filter(row => @cells.get((column, row)) == symbol)
}

fn Drawing.spans(self, column: Int, time: Int) -> Bool {
  (time - @start - column * @width).abs() <= @width / 2
}

fn Drawing.filed(self, column: Int) -> Int {
  own = @start + column * @width
  [hour] =
    List.filled_by(72, each => each * 60).filter(each => @spans(column, each)) else return own
  is_taken = columns.any_below(other => {
    other != column
      and @spans(other, hour)
      and not (@levels(other, '*') + @levels(other, 'o')).is_empty()
  })

  if is_taken { own } else { hour }
}

// What a column shows of a beach. `ends` has both ends of each mark's range.
data Fact { plot: Int, time: Int, from: Int, to: Int, key: Text, status: Int, ends: List<Int> }

fn Drawing.facts(self, plot: Int) -> List<Fact> {
  var facts = List<Fact>()
  for column in 0..columns {
    own = List.filled_by(@names.size, index => @levels(column, "*o".char_list()[index]))
    overlaps = @levels(column, '#').size
    for index, levels in own {
      status = if not levels.is_empty() {
        if 2 * overlaps > own.count(each => each.is_empty()) { 0 } else { 1 }
      } else if overlaps > 0 or own.any(each => not each.is_empty()) {
        2
      } else {
        3
      }

      facts.push(Fact {
        plot,
        time: @filed(column),
        from: @start + column * @width - @width / 2,
        to: @start + column * @width + @width / 2,
        key: @names[index].lower_ascii(),
        status,
        ends: levels.flat_map(level => [
          (2 * level + 1) * @row_height / 2,
          (2 * level + 3) * @row_height / 2,
        ]),
      })
    }
  }

  facts
}

fn ends_of(facts: [Fact]) -> List<Int> { facts.flat_map(fact => fact.ends) }

fn is_above(upper: [Int], lower: [Int]) -> Bool {
  not upper.is_empty() and not lower.is_empty() and upper.all(high => lower.all(low => high > low))
}

fn six_places(height: Int) -> Text { "{height / 1_000_000}.{(height % 1_000_000).zero_pad(6)}" }

// Moves an end in one direction until the digits that won't be shown are all zeros.
fn figure(end: Int?, places: Places?, direction: Int) -> Text {
  var height = end else return ""
  shown = places else return six_places(height).without_trailing_zeros()
  var digit = 1
  for _ in shown..6 {
    while height / digit % 10 != 0 { height += direction * digit }
    digit *= 10
  }

  six_places(height).trim_suffix("0".repeat(6 - shown)).trim_suffix(".")
}

fn range_cells(ends: [Int], places: Places?) -> Text {
  "{figure(ends.min(), places, -1)},{figure(ends.max(), places, 1)}"
}

// The lines after each output's heading, and the beach and time in each warning.
data Expected {
  ranges: List<Text> = [],
  bigger: List<Text> = [],
  report: List<Text> = [],
  warnings: List<Text> = [],
}

fn model(drawings: [Drawing], places: Places?) -> Expected {
  facts = List.filled_by(drawings.size, plot => drawings[plot].facts(plot)).flat_map(each => each)
  shown = Map.of(drawings.flat_map(each => each.names).sorted(), name => (name.lower_ascii(), name))
  var expected = Expected {}, outcomes = List<((Text, Text), Int)>()
  for time in Set.of(facts.map(fact => fact.time)).keys().sorted() {
    now = facts.filter(fact => fact.time == time)
    span = now.flat_map(fact => [fact.from, fact.to]).sorted()
    place = "{when(time)},{when(span[0])},{when(span[span.size - 1])}"
    var seen = List<(Text, List<Int>)>()
    for key in Set.of(now.map(fact => fact.key)).keys().sorted() {
      name = shown.get(key) else panic("it's in a legend")
      own = now.filter(fact => fact.key == key)
      status = statuses[own.map(fact => fact.status).sorted()[0]]
      expected.ranges.push("{place},{name},{range_cells(ends_of(own), places)},{status}")
      if status == "seen" { seen.push((name, ends_of(own))) }

      by_plot =
        List.filled_by(drawings.size, plot => ends_of(own.filter(fact => fact.plot == plot)))
      if by_plot.any(one => by_plot.any(other => is_above(one, other))) {
        expected.warnings.push("{name} at {when(time)}")
      }
    }

    for (name, ends) in seen {
      for (other, theirs) in seen {
        if is_above(ends, theirs) {
          pair = "{name},{range_cells(ends, places)},{other},{range_cells(theirs, places)}"
          expected.bigger.push("{place},{pair}")
          expected.report.push("{when(time)} {name} over {other}")
        }

        outcome = if is_above(ends, theirs) { 0 } else if is_above(theirs, ends) { 1 } else { 2 }
        outcomes.push(((name, other), outcome))
      }
    }
  }

  expected.report.append(
    tally_lines(shown.keys().sorted().filter_map(key => shown.get(key)), outcomes)
  )
  expected
}

fn tally_lines(names: [Text], outcomes: [((Text, Text), Int)]) -> List<Text> {
  var lines = List<Text>()
  for index, name in names {
    for other in names[index + 1..] {
      counts = [0, 1, 2].map(outcome => outcomes.count(each => each == ((name, other), outcome)))
      if counts.sum() > 0 {
        lines.push("{name} {other} {counts[0]} {counts[1]} {counts[2]}")
      }
    }
  }

  if lines.is_empty() { return lines }
  heading: List<Text> = ["", "Beach Against Bigger Smaller Too close"]
  heading + lines
}

fn lines_after_heading(text: Str) -> List<Text> {
  text.lines()[1..].map(line => line.words().list().join(" "))
}

fn check_archive(count: PlotCount, seed: u32, places: Places?) {
  var rng = random.new(seed)
  drawings = List.filled_by(count, _ => drawing(edit rng))
  expected = model(drawings, places)
  archive = if places is some(shown) { "--archive --places {shown}" } else { "--archive" }
  files = List.filled_by(count, index => "plot{index}")
  var shuffled = files + files[..rng.below(count + 1)]
  rng.shuffle(edit shuffled)

  with_tool(() => {
    for index, each in drawings { write_file("plot{index}", each.text()) }
    outputs = [
      ("--csv ranges", expected.ranges),
      ("--csv bigger", expected.bigger),
      ("", expected.report),
    ]
    for (option, lines) in outputs {
      result = run_command("{archive} {option} {files.join(" ")}")
      warnings = result.stderr.lines()
        .map(line => (line.cut_text("disagree about ").1 else line).cut_text(": this one").0)
      expect warnings == expected.warnings.map(each => each[..])
      expect result.exit_code == 0 and lines_after_heading(result.stdout) == lines
      expect run_command("{archive} {option} {shuffled.join(" ")}") == result
    }

    // The plots may as well be in one file.
    together = drawings.reversed().map(each => each.text()).join("\n\n")
    expect lines_after_heading(run_command("{archive} --csv ranges", input: together).stdout)
      == expected.ranges
  })
}

test "an archive gives what the model does, in any order and with plots repeated" (
  count: PlotCount,
  seed: u32,
) with scenarios {
  check_archive(count, seed, none)
}

test "so does an archive with --places" (count: PlotCount, seed: u32, places: Places)
    with scenarios {
  check_archive(count, seed, places)
}
