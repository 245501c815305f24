import ../frame

fn found(text: Str) -> List<Text> {
  page = Page(text)
  find_all(Area(page, frame.find_all(page)[0], 0, page.height(), none), :no_parts).entries
    .map(entry => "{entry.sample.symbol} {entry.name.text}")
}

test "entries may be above, inside, beside or below a plot" {
  expect found("""
    *** Surf report ***
    Key: * Bondi
    2 |  o Manly
    1 |            x = Bells
      +---------
      3 Jan  4 Jan
    Era A
    """)
    == ["* Bondi", "o Manly", "x Bells", "A Era"]
}

test "marks that are letters aren't names" {
  expect found("""
    2 | ABBA  A   AB Bondi    A
    1 |  BAB B       Manly    B
      +-------------------------
    """)
    == ["B Bondi", "A Bondi", "B Manly"]
}

test "a far symbol is only an entry if it lines up with a near one" {
  expect found("""
    3 | *       Era          o
    2 |         Bells Beach  *
    1 | o       storm           *
      +-------------------------
    """)
    == ["o Era", "* Bells Beach"]
}
