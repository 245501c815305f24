// Draws plots with odd things at their edges. None may change the numbers without a word about it.
import server/scenarios { CommandResult }
import ./command { expect_result }
import ./plot { Outcome }
import ./read_back { only_outcome }

fn Outcome.is_refused_for(self, words: Str) -> Bool {
  self is :refused(problems) and problems.any(problem => problem.message.contains(words))
}

// Returns each mark as its symbol, its column and the whole height in the middle of its range.
fn Outcome.marks(self) -> List<(Char, Int, Int)> {
  :recovered(plot) = self else panic("the plot was refused")
  var found = List<(Char, Int, Int)>()
  for snapshot in plot.snapshots {
    for beach, reading in snapshot.readings {
      :seen(ranges) = reading else continue
      for range in ranges {
        found.push(
          (plot.beaches[beach].symbol, snapshot.time.column, (range.low + range.high) / 2_000_000)
        )
      }
    }
  }

  found.sorted()
}

test "labels on the right refuse a plot just when they differ from those on the left" {
  wall = each("| ", "|", "+ ", "+", "+- ", "|-")
  has_top = each(false, true)
  (factor, unit) = each(
    (1, ""),
    (1, "m"),
    (1, " m"),
    (1, "ft"),
    (1, " feet"),
    (2, " sec"),
    (10, " Knots"),
    (10, "%"),
    (10, ""),
  )
  right = [0, 1, 2, 3, 4, 5].map(height => "{wall}{height * factor}{unit}")
  outcome = only_outcome("""
    5m {if has_top { "+-------" } else { "|       " }}{right[5]}
       | *   * |
    3m |       {right[3]}
       | o   o |
    1m +-+---+-{right[1]}
         0   6
    Key: * Bondi  o Manly
    """)

  if factor == 1 and unit.trim() is "" | "m" {
    expect outcome.marks() == [('*', 5, 4), ('*', 9, 4), ('o', 5, 2), ('o', 9, 2)]
    expect outcome is :recovered(plot) and plot.warnings.is_empty()
  } else {
    expect outcome.is_refused_for("second scale")
  }
}

table Style | wall: Str | tick: Str | corner: Str | dash: Str {
  plain     | "|"       | "|"       | "+"         | "-"
  ticked    | "|"       | "+"       | "+"         | "-"
  light     | "│"       | "┼"       | "└"         | "─"
  heavy     | "┃"       | "┫"       | "┗"         | "━"
}

// The rows are from 9 down to 0, and every other one has a label. `inside` gives each one's 7
// cells.
fn Style.draw(self, is_boxed: Bool, has_axis: fn(Int) -> Bool, inside: fn(Int) -> Text) -> Text {
  var text = ""
  for height in reverse 0..10 {
    is_labeled = height % 2 == 0
    axis = if height == 0 { @corner } else if is_labeled { @tick } else { @wall }
    margin = if has_axis(height) {
      "{if is_labeled { "{height}" } else { " " }} {axis}"
    } else {
      "   "
    }

    text.add("{margin}{inside(height)}{if is_boxed { @wall } else { "" }}\n")
  }

  "{text}    0   6\nKey: * Bondi  o Manly\n"
}

test "a gap anywhere in the height axis refuses the plot" {
  style = each(Style.all)
  (lowest, size) = (each(3..8), each(1..4))
  if lowest + size > 8 { return }
  text = style.draw(
    each(false, true),
    height => not (lowest <= height < lowest + size),
    height => if height == 0 {
      style.dash.repeat(7)
    } else if height == 8 {
      " *     "
    } else {
      "     o "
    },
  )

  expect only_outcome(text).is_refused_for("the height axis has a gap in it")
}

type Writing = note | key_after_symbols | key_before_symbols

test "a mark near writing on the right is read, or else there's a warning" {
  (writing, gap, back) = (each(Writing.all), each(1..6), each(0..3))
  lasts: List<Char> = [each(' ', '*', 'o'), each(' ', '*', 'o')]
  beside = match writing {
    :note => ["peak", "3.1m"]
    :key_after_symbols => ["* Bondi", "o Manly"]
    :key_before_symbols => ["Bondi *", "Manly o"]
  }

  rows =
    [0, 1].map(index => "{"{lasts[index]}".pad_start(6 - back).pad_end(6 + gap)}{beside[index]}")
  key = if writing is :note { "Key: * Bondi  o Manly" } else { "" }
  text = "4 |{rows[0]}\n3 |{rows[1]}\n2 | *\n1 | o\n  +-+---+\n    0   4\n{key}"
  var drawn: List<(Char, Int, Int)> = [('*', 4, 2), ('o', 4, 1)]
  for index, symbol in lasts {
    if symbol != ' ' { drawn.push((symbol, 8 - back, 4 - index)) }
  }

  outcome = only_outcome(text)
  if outcome is :recovered(plot) {
    expect plot.beaches.map(beach => "{beach.symbol} {beach.name}") == ["* Bondi", "o Manly"]
    expect outcome.marks().all(mark => drawn.has(mark))
    expect plot.warnings.is_empty() == (outcome.marks() == drawn.sorted())
  } else {
    // Marks that are each the other's symbol make a second legend.
    expect lasts == ['o', '*'] and outcome.is_refused_for("the legend is unclear")
  }
}

type Symbols = signs | letters | digits
type Cell = dash | first | second

// There's a plot on each side, and each of the three has its own names.
test "marks on the time axis are read, however much of it they cover" (
  style: Style,
  is_boxed: Bool,
  symbols: Symbols,
  cells: [Cell; 7],
) {
  (one, two): (Char, Char) = match symbols {
    :signs => ('*', '#')
    :letters => ('A', 'o')
    :digits => ('1', '2')
  }

  var drawn: List<(Char, Int, Int)> = [(one, 4, 5), (two, 8, 5)], axis = ""
  for index, cell in cells {
    if cell is :dash {
      axis.add(style.dash)
      continue
    }

    symbol = if cell is :first { one } else { two }
    axis.push_char(symbol)
    drawn.push((symbol, 3 + index, 0))
  }

  text = style
    .draw(
      is_boxed,
      _ => true,
      height => if height == 0 {
        axis
      } else if height == 5 {
        " {one}   {two} "
      } else {
        "       "
      },
    )
    .replace("* Bondi  o Manly", "{one} = Bondi, {two} = Manly")
  neighbor = "2 | *\n1 |\n  +-+---+\n    0   6\nKey: * Era\n"
  [:recovered(_), outcome, :recovered(_)] = plot.read_all(
    "{neighbor}\n{text}\n{neighbor}",
    is_cautious: false,
  ) else panic("these plots weren't read:\n{text}")
  expect outcome.marks() == drawn.sorted()
  expect outcome is :recovered(found) and found.warnings.is_empty()
}

test "a wide symbol is read in any cell, as are the marks after it" {
  style = each(Style.all)
  (level, offset) = (each(0, 1, 9), each(0..6))
  text = style.draw(
    each(false, true),
    _ => true,
    height => {
      fill = if height == 0 { style.dash } else { " " }
      if height == level {
        "{fill.repeat(offset)}🌊{fill.repeat(5 - offset)}"
      } else if height == 5 {
        "      o"
      } else {
        fill.repeat(7)
      }
    },
  )

  expect only_outcome(text.replace("* Bondi", "🌊 Bondi")).marks()
    == [('o', 9, 5), ('🌊', 3 + offset, level)]
}

// Bondi's symbol is x. `end` is what comes after the first six cells of the time axis.
fn Style.with_axis_end(self, end: Str, key: Str) -> Outcome {
  only_outcome(
    "3 {@wall} x                 {key}\n2 {@wall} o\n1 {@corner}{@dash.repeat(6)}{end}\n    0   4"
  )
}

test "an arrowhead, and whatever comes after it, changes nothing" {
  style = each(Style.all)
  last = each(style.dash, "+", "o")
  after = each("", "x", "xo", ">", " x", "  o", "t", "time", "Time (h)", "x-axis", "x hours")
  key = "x = Bondi, o = Manly"
  :recovered(plain) = style.with_axis_end(last, key) else panic("it's a good plot")
  expect style.with_axis_end("{last}>{after}", key) == :recovered(plain)
  expect plain.warnings.is_empty()
}

test "a > that the legend names is a mark anywhere on the time axis, as is what follows it" {
  style = each(Style.all)
  after = each("", "x", style.dash)
  var drawn: List<(Char, Int, Int)> = [('>', 9, 1), ('o', 4, 2), ('x', 4, 3)]
  if after == "x" { drawn.push(('x', 10, 1)) }
  expect style.with_axis_end(">{after}", "x = Bondi, o = Manly, > = Era").marks() == drawn
}

test "a > before the last dash isn't an arrowhead" {
  outcome = Style.plain.with_axis_end(">-x-", "x = Bondi, o = Manly")
  expect outcome.marks() == [('o', 4, 2), ('x', 4, 3), ('x', 11, 1)]
  expect outcome is :recovered(plot) and plot.warnings.size == 1
}

test "the x after an arrowhead isn't a reading" with scenarios {
  arrow = """
    Sydney

    3.0m |                          x Bondi
         |        x                 o Manly
    2.0m |  x           x
         |  o           o
    1.0m |        o
         |
    0.0m +--+-----+-----+----->x
          06:00 09:00 12:00
    """

  stdout = """
    arrow.txt, line 3: Sydney
    Heights are in m, on a linear scale.

    Time   From   To     Bondi         Manly
    06:00  05:45  06:15  1.75 to 2.25  1.25 to 1.75
    09:00  08:45  09:15  2.25 to 2.75  0.75 to 1.25
    12:00  11:45  12:15  1.75 to 2.25  1.25 to 1.75

    Definitely bigger:
    09:00  Bondi over Manly

    """

  expect_result([("arrow.txt", arrow)], CommandResult { stdout })
}
