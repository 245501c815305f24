// Puts copyright notices in and around legends, and reads the plots back.
import ./plot { Outcome }

type Place = above | inside | beside | below

// `rows` is a legend of at most four rows, with a / between them. `mark` is drawn once.
fn read(place: Place, rows: Str, mark: Str = " ") -> Outcome {
  lines = rows.split('/').list()
  var body = ""
  for row, marks in ["*", "o", mark, " ", " "] {
    key = if place is :inside | :beside { lines.get(row) else "" } else { "" }
    body.add("{5 - row} | {marks}          {key}\n")
  }

  body.add("  +-+---+{if place is :inside { "-".repeat(60) } else { "" }}\n    0   6\n")
  text = match place {
    :above => "Sydney\n{lines.join("\n")}\n{body}"
    :inside | :beside => "Sydney\n\n{body}"
    :below => "Sydney\n\n{body}\n{lines.join("\n")}"
  }

  [outcome] = plot.read_all(text, is_cautious: false) else panic("this isn't one plot:\n{text}")
  outcome
}

fn beaches(outcome: Outcome) -> Text {
  :recovered(plot) = outcome else return "refused"
  plot.beaches.map(beach => "{beach.symbol} {beach.name}").join(", ")
}

test "a copyright notice changes nothing, wherever it is in a legend" {
  place = each(Place.all)
  notice = "{each("(c)", "(C)", "©")} {each("Surfline", "2021 Coastal Watch Inc")}"

  // Coogee Beach has no marks, and has both kinds of c in its name.
  entries: List<Text> = each(
    ["* Bondi", "o Manly", "# Coogee Beach"],
    ["* = Bondi", "o = Manly", "# = Coogee Beach"],
    ["Bondi *", "Manly o", "Coogee Beach #"],
  )

  (index, joiner) = (each(0..=3), each("/", "      "))
  var with_notice = copy entries
  with_notice.insert(index, notice)

  // A notice that's written unlike the entries would part their rows.
  if joiner == "/" and 0 < index < 3 and entries[0] != "* Bondi" { return }
  :recovered(plot) = read(place, with_notice.join(joiner)) else panic("it's a good plot")
  :recovered(plain) = read(place, entries.join(joiner)) else panic("it's a good plot")
  expect beaches(:recovered(plot)) == "* Bondi, o Manly, # Coogee Beach"
  expect plot.snapshots == plain.snapshots and plot.warnings.is_empty()

  // A title is only looked for in the four rows above a plot.
  expect plot.title == if place is :above and joiner == "/" { "" } else { "Sydney" }
}

test "it's a beach if its symbol is drawn, or another entry's is in brackets" {
  place = each(Place.all)
  (sample, symbol) = each(("(c)", "c"), ("(C)", "C"), ("©", "©"))
  expected = "* Bondi, o Manly, {symbol} Coogee"
  expect beaches(read(place, "* Bondi/o Manly/{sample} Coogee", mark: symbol)) == expected
  expect beaches(read(place, "* Bondi/{each("(o)", "[o]")} Manly/{sample} Coogee")) == expected
}

test "any other beach with no marks stays" {
  (sample, symbol) = each(("c", "c"), ("C", "C"), ("[c]", "c"), ("(r)", "r"), ("®", "®"))
  expect beaches(read(each(Place.all), "* Bondi/o Manly/{sample} Coogee"))
    == "* Bondi, o Manly, {symbol} Coogee"
}

test "one notice doesn't make a beach of another, and a notice alone is no legend" {
  place = each(Place.all)
  expect beaches(read(place, "* Bondi/o Manly/(c) Surfline/{each("(c)", "(C)")} Swellnet"))
    == "* Bondi, o Manly"
  expect beaches(read(place, "Key/(c) Surfline")) == "refused"
}

test "a mark beside a notice is read" {
  :recovered(plot) = read(:inside, "* Bondi/o Manly/(c) Surfline  *") else panic("it's a good plot")
  expect plot.snapshots.last()?.readings.first() is some(:seen(_)) and plot.warnings.is_empty()
}
