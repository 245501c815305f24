// Reads the row under a plot's time labels, where only some labels may have a date, an am or a pm.
import ./stamp { day_seconds }
import ./time_labels { Piece }

// Returns the labels with an am or a pm after each, if one is under any of them. A label with none
// counts on or back from one that has it. Returns none if they aren't on a 12-hour clock.
pub fn with_halves(labels: [Piece], row: [Piece]) -> List<Piece>? {
  halves = under_each(labels, row).map(text => stamp.parse_half(try text))
  first = try halves.find_where(half => half is not none)

  // `rounds` has how often the hour hand has passed twelve by each label.
  var rounds = List<Int>(), previous = day_seconds
  for label in labels {
    position = (try clock_of(label)) % (day_seconds / 2)
    rounds.push((rounds.last() else 0) + if position <= previous { 1 } else { 0 })
    previous = position
  }

  var found = List<Piece>(), known = first
  for index, label in labels {
    if halves[index] is not none { known = index }
    is_am = (halves[known] == :am) == ((rounds[index] - rounds[known]) % 2 == 0)
    suffix = if label.text[label.text.size - 1].is_digit() {
      if is_am { " am" } else { " pm" }
    } else {
      ""
    }

    found.push(Piece { ..label, text: "{label.text}{suffix}" })
  }

  if found.all(label => clock_of(label) is not none) { found } else { none }
}

// Returns the date that's under each label, if it's a clock label. Dates don't go with weekdays.
pub fn days(labels: [Piece], row: [Piece]) -> List<Text?> {
  under = under_each(labels, row)
  has_weekday = under.any(text => text is not none)
    and labels.any(label => stamp.parse(label.text) is some(:moment(:weekday(_), _)))
  List.filled_by(labels.size, index => {
    text = try under[index]
    if stamp.is_day(text) and clock_of(labels[index]) is not none and not has_weekday {
      text
    } else {
      none
    }
  })
}

// As in "3rd 5th 7th".
pub fn are_ordinals(row: [Piece]) -> Bool {
  rest = row.filter(piece => not is_heading(piece))
  not rest.is_empty() and rest.all(piece => {
    word = piece.text.lower_ascii()
    ["st", "nd", "rd", "th"].any(end => word.strip_suffix(end)?.parse_digits(10) is not none)
  })
}

// Returns what's under each label and no other, unless it's in a caption such as "Issued 2 Jan".
fn under_each(labels: [Piece], row: [Piece]) -> List<Text?> {
  var found: List<Text?> = List.filled(labels.size, none)
  for index, piece in row {
    start = labels.partition_point(label => label.span.last < piece.span.first)
    over = labels[start..].first_items(2).count(label => label.span.overlaps(piece.span))
    is_in_caption = row.get(index - 1) is some(before)
        and before.span.last + 2 == piece.span.first
        and is_prose(before)
      or row.get(index + 1) is some(after)
        and piece.span.last + 2 == after.span.first
        and is_prose(after)
    if over == 1 and not is_prose(piece) and not is_in_caption { found[start] = piece.text }
  }

  found
}

fn is_prose(piece: Piece) -> Bool {
  not (stamp.is_day(piece.text) or stamp.parse_half(piece.text) is not none or is_heading(piece))
}

fn is_heading(piece: Piece) -> Bool {
  piece.text.lower_ascii() is "date" | "date:" | "day" | "day:"
}

fn clock_of(label: Piece) -> Int? {
  if stamp.parse(label.text) is some(:moment(:unnamed, seconds)) { seconds } else { none }
}
