// Tells the names in a legend that are beaches from those such as "both" and "no data".

pub type Meaning =
  | beach
  | overlap  // The marks of two or more beaches are in this cell.
  | no_data  // A beach has no height here, so nothing is covered.

// `names` are all those in the legend.
pub fn of(name: Str, names: [Text]) -> Meaning {
  text = name.lower_ascii()
  if ["missing", "no data"].any(start => begins(text, start)) { return :no_data }
  starts = [
    "both", "all", "multiple", "several", "two or more", "more than one", "collision", "hidden",
  ]
  if text.contains("overlap") or starts.any(start => begins(text, start)) { return :overlap }

  parts = name.replace(" and ", "/").replace(" & ", "/").split('/').map(part => Text(part))
  if parts.size > 1 and parts.all(part => names.has(part)) { :overlap } else { :beach }
}

fn begins(text: Str, words: Str) -> Bool { text == words or text.starts_with("{words} ") }
