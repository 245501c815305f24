import ../frame
import ../marks
import ../page { Page }
import ../skipped
import ./legend { Legend }

// Puts a legend in a plot, with a / between its rows. Returns its beaches, then each mark in its
// rows, then a ! for each warning. Or else returns why it's refused.
fn read(rows: Str) -> Text {
  lines = rows.split('/').map(row => "  |       {row}\n").join("")
  page = Page("{lines}  |\n  +{"-".repeat(40)}")
  frame = frame.find_all(page)[0]
  chosen = Legend(legend.choose(page, frame, 0, page.height(), none), frame) catch problem {
    return problem.message
  }

  beaches = chosen.beaches.map(beach => "{beach.symbol} {beach.name}").join(", ")
  found = marks.find_all(page, frame, chosen).map(mark => " +{mark.symbol}").join("")
  "{beaches}{found}{" !".repeat(chosen.warnings.size + skipped.warnings(page, frame, chosen).size)}"
}

test read {
  // Manly has no marks of its own to show that B is a symbol.
  "Bondi  A/Manly  BA"          => "A Bondi, B Manly +A"
  "Bondi A/Manly BA"            => "A Bondi, B Manly +A"
  "Bondi  A/Manly AB"           => "A Bondi, B Manly !"
  "Bondi  A/Manly  Bx  B"       => "A Bondi, B Manly +B !"
  "Bondi: A/Manly: BA"          => "A Bondi, B Manly +A"
  "* = Bondi/o*= Manly"         => "* Bondi, o Manly !"
  "Bondi (A)/Manly (B)A"        => "A Bondi, B Manly +A"
  " --*-- Bondi/o--o-- Manly"   => "* Bondi, o Manly +o"
  "Bondi *****/Manly #######"   => "* Bondi, # Manly +# +#"
  "Bondi **#A***/Manly ###B###" => "A Bondi, B Manly"
  " Bondi  A/AManly  B"         => "A Bondi, B Manly +A"
  "A Bondi/B ManlyA"            => "A Bondi, B Manly !"
  "Bondi A  B/Manly B  A"       => "A Bondi, B Manly +B +A"
}

test "untouched samples may differ in width, and stay out of the data" {
  expect read("Bondi ***A***/Manly    B") == "A Bondi, B Manly"
  expect read("Bondi *******/Manly    B") == "* Bondi, B Manly"
  expect read("-*- Bondi/o   Manly") == "* Bondi, o Manly"
}

test "a repeated symbol that may hold a mark gets a warning" {
  expect read("*** Bondi/o   Manly") == "* Bondi, o Manly !"
  expect read("Bondi  AA/Manly  BB") == "A Bondi, B Manly ! !"
}

test "a name keeps a last letter or number that's its own" {
  expect read("Beach A  A/Beach B  BA") == "A Beach A, B Beach B +A"
  expect read("Reef 2  1/Bondi   2") == "1 Reef 2, 2 Bondi"
  expect read("Reef 1      */Pier 2      o") == "* Reef 1, o Pier 2"
  expect read("Bondi   */Lennox  x") == "* Bondi, x Lennox"
}

test "a ragged legend isn't lined up with a mark, or with a word" {
  expect read("Era  o       */Bells Beach  *") == "o Era, * Bells Beach +*"
  expect read("Manly */Bondi NE o") == "* Manly, o Bondi NE"
}

test "a touched sample that nothing lines up with is refused" {
  rows =
    each("Bondi ***A****A/Manly ###B####B", "Bondi *o", "#* Bondi  o Manly", "Bondi  *o/Era  o")
  expect read(rows).contains(`something touches the sample of "Bondi"`)
}

test "lines that pass the other side of the names aren't samples" {
  expect read("## #Manly ***A***/ *A* #Era ###B####") == "A Manly, B Era +A"
  expect read("***A*** Bondi##*/###B### Coogee #") == "A Bondi, B Coogee"
}

test "a mark inside its own sample gets a warning" {
  expect read("Bondi ***A***/Manly ##BB###") == "A Bondi, B Manly !"
}

test "a touched sample isn't taken for a part of its name" {
  expect read("Bondi 11/Manly 12  3/Era   23  2/1/2/3").starts_with("the legend is unclear")
}
