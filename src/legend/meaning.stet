// Tells the names in a legend that are beaches from those such as "both" and "no data".

pub type Meaning =
  | beach
  | overlap  // The marks of two or more beaches are in this cell.
  | no_data  // A beach has no height here, so nothing is covered.

// `names` are all those in the legend.
pub fn of(name: Str, names: [Text]) -> Meaning {
  whole = name.lower_ascii()
  text = first_part(whole)
  if text != "no" and is_about_marks(text, ["missing", "no", "n/a"]) { return :no_data }
  is_overlap = text.contains("overlap")
    or ["both", "multiple", "several", "two or more", "more than one", "collision"].any(
      start => begins(text, start)
    )
    or is_about_marks(text, ["all", "hidden", "same", "equal", "tie", "tied", "coincident"])
    or lists_others(whole, names.map(each => each.lower_ascii()))
  if is_overlap { :overlap } else { :beach }
}

// "Missing - Buoy down" means what "Missing" does.
fn first_part(name: Str) -> Str {
  var text = name
  for link in [",", " - ", "–", "—", " / ", "["] { text = text.cut_text(link).0 }
  text.trim_end()
}

fn begins(text: Str, words: Str) -> Bool {
  text == words or text.starts_with("{words} ") or text.starts_with("{words},")
}

// A place's name may start with one of these too, so "Hidden points" counts and "Hidden Bay"
// doesn't.
fn is_about_marks(text: Str, first_words: [Str]) -> Bool {
  (first, rest) = text.cut(' ')
  if not first_words.has(first) { return false }
  next = (rest else return true).cut(' ').0
  first == "all" and next[0].is_digit()
    or next is "beaches" | "sites" | "series" | "three" | "four" | "five" | "of" | "by" | "the"
      | "data" | "height" | "heights" | "value" | "values" | "reading" | "readings" | "points"
      | "mark" | "marks" | "symbol" | "symbols"
}

// As in "Bondi & Manly". A name may be cut to its first words, as in "Bells/Manly".
fn lists_others(text: Str, names: [Text]) -> Bool {
  var listed = Text(text)
  for link in [" and ", " or ", " & ", " / ", ", "] { listed = listed.replace(link, "/") }
  parts = listed.split('/').list()
  parts.size > 1 and parts.all(part => names.any(name => name != text and begins(name, part)))
}
