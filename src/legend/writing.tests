fn texts(row: Str, symbols: Str = "") -> List<Text> {
  phrases(row.char_list(), Set.of(symbols.char_list())).map(phrase => phrase.text)
}

test "a name may have several words" {
  name = each(
    "Dee Why",
    "St. Kilda",
    "13th Beach",
    "Bondi (North)",
    "Ha'atafu",
    "Reef 2",
    "Beach A",
    "Bondi & Manly",
  )
  expect texts("* {name}  o") == [name]
}

test "symbols aren't words, even side by side" {
  expect texts("o  ooo *#* o-o").is_empty()
  expect texts("oxxo  box", symbols: "ox") == ["box"]
  expect texts("o Manly x Bells A Bondi B=Era C = Noosa")
    == ["Manly", "Bells", "Bondi", "Era", "Noosa"]
}

// Shows each sample on its side of its phrase, with an = if it's explicit.
fn entries(text: Str, is_among_marks: Bool = false) -> List<Text> {
  row = text.char_list()
  all = phrases(row, Set())
  var shown = List<Text>()
  for index, phrase in all {
    for sample in samples(row, all, index, is_among_marks) {
      sign = if sample.is_explicit { "=" } else { " " }
      shown.push(match sample.side {
        :before => "{sample.symbol}{sign}{phrase.text}"
        :after => "{phrase.text}{sign}{sample.symbol}"
      })
    }
  }

  shown
}

test "a symbol may come before its name or after it" {
  expect entries(each("* Bondi", "*Bondi", "[*] Bondi", "--*-- Bondi", "|*** Bondi |"))
    == ["* Bondi"]
  expect entries(each("*=Bondi", "* = Bondi.", "*: Bondi", "* - Bondi", "'*' = Bondi"))
    == ["*=Bondi"]
  expect entries(each("Bondi    *", "Bondi (*)", "Bondi ##*###")) == ["Bondi *"]
  expect entries(each("Bondi = *", "Bondi: *")) == ["Bondi=*"]
  expect entries("*=Bondi,o=Manly") == ["*=Bondi", "o=Manly"]
}

test "punctuation isn't a symbol" {
  expect entries(each("Source: BOM", "- Bondi, Manly.", "| Bondi |")).is_empty()
}

test "inside a plot, a mark may touch a symbol" {
  expect entries("#* Bondi", is_among_marks: true) == ["* Bondi"]
  expect entries("#* Bondi").is_empty()
}
