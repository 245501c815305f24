// Helpers that write a legend in each form, and put it in each place around a small plot.
import ../plot { Plot }
import ../read_back { only_plot }

pub type Form =
  | symbol_first
  | symbol_equals
  | symbol_dash
  | bracket_first
  | name_first
  | name_equals
  | name_colon
  | bracket_last

pub fn Form.entry(self, symbol: Str, name: Str) -> Text {
  match self {
    :symbol_first => "{symbol} {name}"
    :symbol_equals => "{symbol} = {name}"
    :symbol_dash => "{symbol} - {name}"
    :bracket_first => "({symbol}) {name}"
    :name_first => "{name} {symbol}"
    :name_equals => "{name} = {symbol}"
    :name_colon => "{name}: {symbol}"
    :bracket_last => "{name} ({symbol})"
  }
}

pub type Place = above | inside | beside | below

// The time axis runs on for `legend_width` more columns under a legend that's inside the plot.
pub table Layout | height: Size | legend_width: Size {
  untitled       | 4            | 70
  titled         | 5            | 60
}

// A | parts the `legend`'s rows. Each of the `marks` is drawn once, from the top row down.
pub fn Layout.draw(self, place: Place, legend: Str, marks: Str) -> Text {
  rows = legend.split('|').list()
  var body = ""
  for row in 0..@height {
    key = if place is :inside | :beside { rows.get(row) else "" } else { "" }
    body.add("{@height - row} | {marks.char_list().get(row) else ' '}          {key}\n")
  }

  body.add("  +-+---+{if place is :inside { "-".repeat(@legend_width) } else { "" }}\n    0   6\n")
  key = rows.join("\n")
  match (self, place) {
    (:untitled, :above) => "{key}\n\n{body}"
    (:untitled, :inside | :beside) => body
    (:untitled, :below) => "{body}{key}"
    (:titled, :above) => "Sydney\n{key}\n{body}"
    (:titled, :inside | :beside) => "Sydney\n\n{body}"
    (:titled, :below) => "Sydney\n\n{body}\n{key}"
  }
}

pub fn read(place: Place, legend: Str, marks: Str, layout: Layout = :untitled) -> Plot {
  only_plot(layout.draw(place, legend, marks))
}
