// Draws plots whose marks fall anywhere, right up to the walls, and expects to get back just the
// marks that show. The plotter shares no code with the program.
import ./plot { Plot }
import ./read_back { only_plot }

// A plot's cells are counted from its top left corner. The rows that are even have a height label.
const bottom = 10
const right = 44
const margin = 6
const names: [Str; 3] = ["Bondi", "Manly", "Era"]

type Row = Int where 0 <= it <= bottom
type Beach = Int where 0 <= it < 3

// How far a height tick reaches from its wall: `+`, `++` or `|-+`.
type Reach = Int where 0 <= it <= 2

table Symbols | chars: Str {
  letters     | "ABC"
  with_plus   | "*+o"
  digits      | "123"
}

fn Symbols.of(self, beach: Beach) -> Str { @chars[beach..beach + 1] }

type Drawing {
  symbols: Symbols,
  cells: Map<(Int, Int), Char> = Map(),
  marks: Map<(Int, Int), Beach> = Map(),  // Those that nothing has been printed over.
}

fn Drawing.write(edit self, row: Int, column: Int, text: Str) {
  for offset, char in text.char_list() {
    @cells[(row, column + offset)] = char
    _ = @marks.swap_remove((row, column + offset))
  }
}

// A + isn't drawn on a wall or over another +, where no reader could tell it from a tick.
fn Drawing.mark(edit self, row: Int, column: Int, beach: Beach) {
  symbol = @symbols.of(beach)
  is_on_wall = row == 0 or row == bottom or column == 0 or column == right
  if symbol == "+" and (is_on_wall or @cells.get((row, column)) == '+') { return }
  @write(row, column, symbol)
  @marks[(row, column)] = beach
}

fn Drawing.new(symbols: Symbols, left_reach: Reach, right_reach: Reach) -> Drawing {
  var drawing = Drawing { symbols }
  for row in 0..=bottom {
    is_labeled = row % 2 == 0
    if is_labeled {
      drawing.write(row, -margin, "{bottom - row}".pad_start(margin - 1))
    }

    if row == 0 or row == bottom {
      drawing.write(row, 0, "{"+-----------".repeat(3)}+-------+")
    } else {
      drawing.write(row, 0, if is_labeled { ["+", "++", "|-+"][left_reach] } else { "|" })
      tick = if is_labeled { ["|", "++", "+-|"][right_reach] } else { "|" }
      drawing.write(row, right + 1 - tick.size, tick)
    }
  }

  drawing.write(bottom + 1, -2, "06:00       09:00       12:00       15:00")
  drawing
}

fn Drawing.add_key_below(edit self) {
  entries = List.filled_by(3, beach => "{@symbols.of(beach)} = {names[beach]}")
  @write(bottom + 2, 0, "Key: {entries.join(", ")}")
}

fn Drawing.add_time_ticks(edit self) {
  @write(bottom, 1, "-".repeat(right - 1))
  for row in [1, bottom - 1] {
    for column in 12..right by 12 { @write(row, column, "+") }
  }
}

type Form = name_first | names_aligned_left | symbol_first
type Gap = Int where 1 <= it <= 4
type Indent = Int where 0 <= it <= 8

// A legend inside the plot, with a row for each beach.
data Key { form: Form, gap: Gap, indent: Indent, has_lines: Bool }

fn line_of(beach: Beach) -> Str { ["#", "$", "%"][beach] }

fn Key.sample_size(self) -> Int {
  if @has_lines { 5 } else { 1 }
}

fn Drawing.add_key(edit self, key: Key, start: Int, first_row: Int) {
  for beach in 0..3 {
    line = line_of(beach).repeat(key.sample_size() / 2)
    sample = "{line}{@symbols.of(beach)}{line}"
    gap = " ".repeat(key.gap)
    @write(first_row + beach, start + key.indent, match key.form {
      :name_first => "{names[beach].pad_start(5)}{gap}{sample}"
      :names_aligned_left => "{names[beach].pad_end(5)}{gap}{sample}"
      :symbol_first => "{sample}{gap}{names[beach]}"
    })
  }
}

fn Drawing.text(self) -> Text {
  var lines = List.filled(bottom + 3, List.filled(margin + right + 1, Char(' ')))
  for (row, column), char in @cells { lines[row][margin + column] = char }
  lines.map(line => line.map(char => "{char}").join("") + "\n").join("")
}

fn Drawing.expect_beaches_of(self, plot: Plot) {
  expect plot.beaches.map(beach => "{beach.symbol} {beach.name}")
    == List.filled_by(3, beach => "{@symbols.of(beach)} {names[beach]}")
}

// Returns the row, the column and the beach of each reading.
fn marks_of(plot: Plot) -> List<(Int, Int, Int)> {
  var found = List<(Int, Int, Int)>()
  for snapshot in plot.snapshots {
    for beach, reading in snapshot.readings {
      :seen(ranges) = reading else continue
      for range in ranges {
        height = (range.low + range.high) / 2_000_000
        found.push((bottom - height, snapshot.time.column - margin, beach))
      }
    }
  }

  found
}

fn Drawing.expect_read_as(self, plot: Plot) {
  @expect_beaches_of(plot)
  expect marks_of(plot).sorted()
    == @marks.map((cell, beach) => (cell.0, cell.1, Int(beach))).sorted()
}

table Ticks | left: Reach | right: Reach {
  on_axis   | 0           | 0
  short     | 1           | 1
  long      | 2           | 2
  left_only | 2           | 0
}

// What's in the four cells nearest to each wall.
type Edges = [[Beach?; 4]; 2]

test "a tick gives no reading and no warning, and a mark beside it is read" (
  symbols: Symbols,
  ticks: Ticks,
  labeled: Edges,
  unlabeled: Edges,
) {
  var drawing = Drawing(symbols, ticks.left, ticks.right)
  drawing.add_key_below()
  for (row, edges) in [(4, labeled), (5, unlabeled)] {
    for depth in 0..4 {
      if edges[0][depth] is some(beach) { drawing.mark(row, depth, beach) }
      if edges[1][depth] is some(beach) { drawing.mark(row, right - depth, beach) }
    }
  }

  plot = only_plot(drawing.text())
  drawing.expect_read_as(plot)
  expect plot.warnings.is_empty()
}

test "a time tick gives no reading and no warning, whatever covers the ones around it" (
  symbols: Symbols,
  key: Key,
  top_left: [Beach?; 6],
  has_minor_ticks: Bool,
  is_covered: [Bool; 3],
) {
  var drawing = Drawing(symbols, 2, 2)
  drawing.add_time_ticks()
  if has_minor_ticks {
    for row in 1..bottom by 2 { drawing.write(row, 0, "|-+") }
  }

  drawing.add_key(key, 19, 1)
  for index, column in [12, 24, 36] {
    if is_covered[index] and drawing.cells.get((1, column)) == '+' {
      drawing.mark(bottom - 1, column, 0)
    }
  }

  for column, beach in top_left { drawing.mark(0, column, beach else continue) }
  for beach in 0..3 { drawing.mark(5 + beach, 24, beach) }
  plot = only_plot(drawing.text())
  drawing.expect_read_as(plot)
  expect plot.warnings.is_empty()
}

type Outline = boxed | no_top | two_axes
type Hours = clock | digits

data Layout {
  outline: Outline,
  has_top_label: Bool,
  has_tight_labels: Bool,  // There's no blank between a height label and the axis.
  has_grid: Bool,
  hours: Hours,
  key: Key?,  // Otherwise, it's below.
  is_key_on_left: Bool,
}

fn Layout.drawing(self, symbols: Symbols) -> Drawing {
  var drawing = Drawing(symbols, 0, 0)
  if @outline is not :boxed { drawing.write(0, 0, "{"+".pad_end(right)}|") }
  for row in 0..=bottom {
    if @has_tight_labels and row % 2 == 0 {
      drawing.write(row, -margin, "{bottom - row}".pad_start(margin))
    }

    if @has_grid and row is 4 | 8 { drawing.write(row, 1, "-".repeat(right - 1)) }
    if @outline is :two_axes and row < bottom { drawing.write(row, right, " ") }
  }

  if not @has_top_label { drawing.write(0, -margin, " ".repeat(margin)) }
  if @hours is :digits {
    drawing.write(bottom + 1, -2, "  0           3           6           9  ")
  }

  if @key is some(key) {
    drawing.add_key(
      key,
      if @is_key_on_left { 1 } else { 19 },
      if @outline is :boxed { 1 } else { 0 },
    )
  } else {
    drawing.add_key_below()
  }

  drawing
}

// The second plot follows the first with no blank line, and may have a title.
test "a mark on the height axis is a reading in any row, and stacked plots are told apart" (
  symbols: Symbols,
  layout: Layout,
  firsts: [(Row, Beach); 2],
  has_more_in_row: [Bool; 3],
  has_title: Bool,
) {
  drawings = firsts.map(((row, beach)) => {
    var drawing = layout.drawing(symbols)
    drawing.mark(row, 0, beach)
    for each in 0..3 { drawing.mark(5 + each, 30, each) }
    for index, column in [2, 12, right] {
      is_by_key = layout.key is not none and row <= 3 and layout.is_key_on_left
      if has_more_in_row[index] and not is_by_key { drawing.mark(row, column, index) }
    }

    drawing
  })

  title = if has_title { "      A week of swell\n" } else { "" }
  text = drawings.map(drawing => "{title}{drawing.text().trim_end()}\n").join("")
  [:recovered(upper), :recovered(lower)] =
    plot.read_all(text, is_cautious: false) else panic("these plots weren't read:\n{text}")
  for index, plot in [upper, lower] {
    drawings[index].expect_read_as(plot)
    expect plot.title == title.trim() and plot.warnings.is_empty()
  }
}

type Ink = blank | mark(Beach) | line(Beach)

// What's printed on each side of a sample, starting next to it.
data Touch { between: [Ink; 2], beyond: [Ink; 3] }

// A box whose legend is in the rows from 2 to 4, where it may run up to the right wall.
fn with_key(symbols: Symbols, key: Key) -> Drawing {
  var drawing = Drawing(symbols, 0, 0)
  drawing.add_key(key, key.start(), 2)
  for beach in 0..3 { drawing.mark(5 + beach, 6, beach) }
  drawing
}

fn Key.start(self) -> Int { right - 15 - @gap - @sample_size() }

// Whether a mark two columns from a sample would read as the end of a real name, as the x of
// "Lennox" and the 2 of "Reef 2" do. Nothing in a plot tells those apart.
fn Key.could_end_name(self, symbol: Str) -> Bool {
  @form is not :symbol_first and @gap == 2 and symbol == "o"
    or @form is :names_aligned_left and @gap == 3 and symbol[0].is_digit()
}

// Prints around a beach's sample. Returns whether a mark went between it and the name.
fn Drawing.touch(edit self, key: Key, beach: Beach, touch: Touch) -> Bool {
  row = 2 + beach
  first = key.start() + key.indent + if key.form is :symbol_first { 0 } else { 5 + key.gap }
  last = first + key.sample_size() - 1
  (inner, outer, outward) = if key.form is :symbol_first {
    (last, first, -1)
  } else {
    (first, last, 1)
  }

  var has_skipped = false
  for index, ink in touch.between.first_items(key.gap) {
    column = inner - outward * (index + 1)
    if index == 1 and ink is :mark(other) and key.could_end_name(@symbols.of(other)) { continue }
    @print(key, row, column, ink)
    if @marks.swap_remove((row, column)) is not none { has_skipped = true }
  }

  for index, ink in touch.beyond {
    if outer + outward * (index + 1) <= right {
      @print(key, row, outer + outward * (index + 1), ink)
    }
  }

  has_skipped
}

// Only a plot whose legend has lines has them elsewhere.
fn Drawing.print(edit self, key: Key, row: Int, column: Int, ink: Ink) {
  match ink {
    :mark(beach) => @mark(row, column, beach)
    :line(beach) if key.has_lines => @write(row, column, line_of(beach))
    else => {}
  }
}

// Three of a sign or a small letter, such as *** or o o o, may be how a legend shows a line.
fn Drawing.has_line_of_marks(self, key: Key, beach: Beach, touch: Touch) -> Bool {
  own = touch.between.first_items(key.gap).count(ink => ink == :mark(beach))
    + touch.beyond.count(ink => ink == :mark(beach))
  @symbols is :with_plus and not key.has_lines and own >= 2
}

test "a touched sample is the part that lines up with an untouched one" (
  symbols: Symbols,
  key: Key,
  untouched: Beach,
  touches: [Touch; 3],
) {
  var drawing = with_key(symbols, key), has_skipped = false, is_in_doubt = false
  for beach, touch in touches {
    if beach == untouched { continue }
    if drawing.touch(key, beach, touch) { has_skipped = true }
    if drawing.has_line_of_marks(key, beach, touch) { is_in_doubt = true }
  }

  plot = only_plot(drawing.text())
  if is_in_doubt {
    drawing.expect_nothing_false_in(plot)
  } else {
    drawing.expect_read_as(plot)
    expect plot.warnings.is_empty() == not has_skipped
    expect plot.warnings.all(warning => warning.message.ends_with("it's inside the legend"))
  }
}

fn Drawing.expect_nothing_false_in(self, plot: Plot) {
  @expect_beaches_of(plot)
  expect marks_of(plot).all(((row, column, beach)) => @marks.get((row, column)) == beach)
}

test "whatever touches the samples, no beach is lost or misnamed and no reading is false" (
  symbols: Symbols,
  key: Key,
  touches: [(Ink, [Ink; 3]); 3],
) {
  var drawing = with_key(symbols, key)
  for beach, (next, beyond) in touches {
    _ = drawing.touch(key, beach, Touch { between: [next, :blank], beyond })
  }

  match plot.read_all(drawing.text(), is_cautious: false) {
    [:recovered(plot)] => drawing.expect_nothing_false_in(plot)
    [:refused([problem])] => expect problem.message.contains("legend")
    else => panic("there's one plot, and its scales are good")
  }
}

test "a sample may be in any column, over a tick or beside one" {
  gap = each(1, 4)
  var drawing = Drawing(each(Symbols.all), 2, 2)
  drawing.add_time_ticks()
  column = each(24..right)
  drawing.add_key(
    Key { form: :name_first, gap, indent: 0, has_lines: false },
    column - 5 - gap,
    each(1, 2),
  )
  for beach in 0..3 { drawing.mark(5 + beach, 6, beach) }
  plot = only_plot(drawing.text())
  drawing.expect_read_as(plot)
  expect plot.warnings.is_empty()
}

// A mark, or a stretch of a line, that's printed over a name.
type Cover = mark(Beach) | line(Beach, length: Gap)
type Letter = Int where 0 <= it < 5

fn Key.name_start(self, beach: Beach) -> Int {
  @start() + @indent + match @form {
    :name_first => 5 - names[beach].size
    :names_aligned_left => 0
    :symbol_first => @sample_size() + @gap
  }
}

// Covers a name from one of its letters on, but not past its end. Returns what the name then shows.
fn Drawing.cover_name(edit self, key: Key, beach: Beach, letter: Letter, cover: Cover) -> Text {
  name = names[beach]
  start = key.name_start(beach)
  first = letter % name.size
  ink = match cover {
    :mark(other) => Text(@symbols.of(other))
    :line(other, length) => line_of(other).repeat(min(length, name.size - first))
  }

  match cover {
    :mark(other) => @mark(2 + beach, start + first, other)
    :line(_, _) => @write(2 + beach, start + first, ink)
  }

  "{name[..first]}{ink}{name[first + ink.size..]}"
}

// Whether what shows of a name can't be a name, and still ends in a small letter of its own.
fn is_plainly_covered(shown: Str) -> Bool {
  bytes = shown.bytes
  bytes[bytes.size - 1] is 'a'..='z'
    and (bytes.any(byte => not byte.is_letter() and not byte.is_digit())
      or bytes[1..].any(byte => byte.is_digit())
      or bytes[bytes.size - 2] is 'A'..='Z')
}

fn Drawing.expect_unclear_legend(self) {
  text = @text()
  [:refused([problem])] =
    plot.read_all(text, is_cautious: false) else panic("this plot was read:\n{text}")
  expect problem.message.starts_with("the legend is unclear")
}

test "a name that's plainly covered is never given as a beach's" {
  symbols = each(Symbols.all)
  key = Key { form: each(Form.all), gap: each(1, 3), indent: 0, has_lines: each(false, true) }
  for beach in 0..3 {
    for letter in 0..names[beach].size {
      for cover in [Cover.mark(0), :mark(1), :mark(2), :line(0, 1), :line(1, 2), :line(2, 4)] {
        var drawing = with_key(symbols, key)
        if not is_plainly_covered(drawing.cover_name(key, beach, letter, cover)) { continue }
        drawing.expect_unclear_legend()
      }
    }
  }
}

// Whether what shows of a name is spelled like a real one, as "Manoy" and "Banly" are. Nothing in a
// plot tells those apart.
fn could_be_a_name(shown: Str) -> Bool {
  shown[0] is 'A'..='Z' and shown.bytes[1..].all(byte => byte is 'a'..='z')
}

test "whatever covers a name, no reading is false, and a wrong name comes with a warning" (
  symbols: Symbols,
  key: Key,
  beach: Beach,
  letter: Letter,
  cover: Cover,
) {
  var drawing = with_key(symbols, key)
  shown = drawing.cover_name(key, beach, letter, cover)
  plot = match plot.read_all(drawing.text(), is_cautious: false) {
    [:recovered(plot)] => plot
    [:refused([problem])] => {
      expect problem.message.starts_with("the legend is unclear") and not could_be_a_name(shown)
      return
    }
    else => panic("there's one plot, and its scales are good")
  }

  // The other beaches keep their names and symbols.
  given = plot.beaches.map(each => "{each.symbol} {each.name}")
  own = "{symbols.of(beach)} "
  expect given.filter(each => not each.starts_with(own))
    == [0, 1, 2].filter(each => each != beach).map(each => "{symbols.of(each)} {names[each]}")
  if could_be_a_name(shown) {
    expect given[beach] == "{own}{shown}"
  } else {
    expect not plot.warnings.is_empty()
  }

  for (row, column, index) in marks_of(plot) {
    expect drawing.marks.get((row, column)) is some(drawn)
      and symbols.of(drawn) == "{plot.beaches[index].symbol}"
  }
}

test "no letter of a name becomes a reading, whichever letter a mark covers" {
  key = Key { form: each(Form.all), gap: each(1, 3), indent: 0, has_lines: each(false, true) }
  beach = each(0..3)
  var drawing = with_key(:letters, key)
  _ = drawing.cover_name(key, beach, each(0..names[beach].size), :mark(each(0..3)))
  if plot.read_all(drawing.text(), is_cautious: false) is [:recovered(plot)] {
    for (row, column, index) in marks_of(plot) {
      expect drawing.marks.get((row, column)) is some(drawn)
        and Symbols.letters.of(drawn) == "{plot.beaches[index].symbol}"
    }
  }
}

test "a stacked plot keeps its top row, wherever its marks and its legend fall under the labels" {
  key = Key {
    form: each(Form.all),
    gap: each(1, 3),
    indent: each(0..9),
    has_lines: each(false, true),
  }

  layout = Layout {
    outline: :two_axes,
    has_top_label: false,
    has_tight_labels: false,
    has_grid: false,
    hours: each(Hours.all),
    key,
    is_key_on_left: false,
  }

  var drawing = layout.drawing(each(Symbols.all))
  drawing.mark(0, 0, 0)
  drawing.mark(0, 12, 1)
  for beach in 0..3 { drawing.mark(5 + beach, 30, beach) }
  text = "{drawing.text().trim_end()}\n".repeat(2)
  [_, :recovered(lower)] =
    plot.read_all(text, is_cautious: false) else panic("these plots weren't read:\n{text}")
  drawing.expect_read_as(lower)
}

test "a line over most of a name refuses the plot, whichever letters it leaves" {
  symbols = each(Symbols.all)
  key = Key { form: each(Form.all), gap: each(1, 3), indent: 0, has_lines: each(false, true) }
  for beach in 0..3 {
    (row, start, size) = (2 + beach, key.name_start(beach), names[beach].size)
    for (first, end) in [(0, size), (1, size), (2, size), (0, size - 1), (0, size - 2)] {
      for other in 0..3 {
        var drawing = with_key(symbols, key)
        drawing.write(row, start + first, line_of(other).repeat(end - first))

        // The line may end in a mark, if that makes no more than two letters.
        if first == 0 and size - end <= 1 { drawing.mark(row, start + end - 1, other) }
        drawing.expect_unclear_legend()
      }
    }
  }
}
