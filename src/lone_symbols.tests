// Reads legends that have a lone capital or digit between two words.
import ./plot { Plot }

type Place = above | inside | beside | below

// `rows` is a legend of at most two rows, with a / between them. Each of the `marks` is drawn once.
fn read(place: Place, rows: Str, marks: Str) -> Plot {
  lines = rows.split('/').list()
  var body = ""
  for row in 0..4 {
    key = if place is :inside | :beside { lines.get(row) else "" } else { "" }
    body.add("{4 - row} | {marks.char_list().get(row) else ' '}          {key}\n")
  }

  body.add("  +-+---+{if place is :inside { "-".repeat(60) } else { "" }}\n    0   6\n")
  text = match place {
    :above => "{lines.join("\n")}\n\n{body}"
    :inside | :beside => body
    :below => "{body}{lines.join("\n")}"
  }

  [:recovered(plot)] =
    plot.read_all(text, is_cautious: false) else panic("this plot wasn't read:\n{text}")
  plot
}

fn beaches(plot: Plot) -> Text {
  plot.beaches.map(beach => "{beach.symbol} {beach.name}").join(", ")
}

fn count_marks(plot: Plot) -> Int {
  plot.snapshots.sum(snapshot => snapshot.readings.count(reading => reading is :seen(_)))
}

type Form = symbol_first | symbol_equals | name_first | name_colon

fn Form.entry(self, symbol: Str, name: Str) -> Text {
  match self {
    :symbol_first => "{symbol} {name}"
    :symbol_equals => "{symbol} = {name}"
    :name_first => "{name} {symbol}"
    :name_colon => "{name}: {symbol}"
  }
}

test "it's part of the name when it's no mark, and is unlike the entry's symbol" {
  (one, two, first, second) = each(
    ("*", "o", "Reef 2 North", "Reef 1 South"),
    ("*", "o", "Bondi", "Point K West"),
    ("A", "B", "Reef 2 North 3 East", "Manly"),
    ("1", "2", "Point K West", "Point J West"),
    ("*", "B", "Point K West", "Manly"),
  )

  form = each(Form.all)
  rows = "{form.entry(one, first)}{each("/", "  ")}{form.entry(two, second)}"
  plot = read(each(Place.all), rows, "{one}{two}")
  expect beaches(plot) == "{one} {first}, {two} {second}"
  expect count_marks(plot) == 2 and plot.warnings.is_empty()
}

test "it's a symbol when it's drawn, or it and the entry's symbol are both capitals" {
  (one, two, marks) =
    each(("*", "B", "*B"), ("*", "2", "*2"), ("A", "2", "A2"), ("1", "B", "1B"), ("A", "B", "A"))

  (row, expected) = each(
    ("{one} Bondi {two} Manly", "{one} Bondi, {two} Manly"),
    ("Bondi {two} Manly {one}", "{two} Bondi, {one} Manly"),
  )

  expect beaches(read(each(Place.above, :below), "Key: {row}", marks)) == expected
}

test "two digits make two entries, though one that's never drawn may be a date, as in 2 May" {
  expect beaches(read(:below, "Key: 1 Bondi 2 Manly", "1")) == "1 Bondi"
  expect beaches(read(:below, "Key: Bondi 2 Manly 1", "1")) == "2 Bondi, 1 Manly"
}

test "a heading isn't the start of a name" {
  expect beaches(read(:below, "Key A Bondi  * Manly", "*")) == "A Bondi, * Manly"
}

test "in a note, it's no reading even if it's a symbol" {
  text =
    "3 | *\n2 |      about 2 metres\n  +-+---+--------------\n    0   6\nKey: * = Bondi, 2 = Manly"
  [:recovered(plot)] = plot.read_all(text, is_cautious: false) else panic("it's a good plot")
  expect count_marks(plot) == 1 and not plot.warnings.is_empty()
}
