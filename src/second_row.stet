// Reads the row under a plot's time labels, where only some labels may have a date, an am or a pm.
import ./stamp { Half, day_seconds }
import ./time_pieces { Piece }

const hour = 3600
const half_day = day_seconds / 2

// Returns the labels with an am or a pm after each, if one is under any of them. A label with none
// counts on or back from one that has it. Returns none if they aren't on a 12-hour clock.
pub fn with_halves(labels: [Piece], row: [Piece]) -> List<Piece>? {
  halves = under_each(labels, row).map(piece => (try piece).half())
  first = try halves.find_where(half => half is not none)

  // `rounds` has how often the hour hand has passed twelve by each label.
  var rounds = List<Int>(), previous = day_seconds
  for label in labels {
    position = (try label.clock()) % half_day
    rounds.push((rounds.last() else 0) + if position <= previous { 1 } else { 0 })
    previous = position
  }

  var found = List<Piece>(), known = first
  for index, label in labels {
    if halves[index] is not none { known = index }
    is_am = (halves[known] == :am) == ((rounds[index] - rounds[known]) % 2 == 0)
    found.push(try in_half(label, if is_am { :am } else { :pm }))
  }

  found
}

// Returns none unless the label's hour is from 1 to 12. One such as "6pm" or "noon" keeps its own
// half.
fn in_half(label: Piece, half: Half) -> Piece? {
  if not label.text[label.text.size - 1].is_digit() { return label }
  clock = try label.clock()
  if not (1 <= clock / hour <= 12) { return none }
  seconds = clock % half_day + if half is :pm { half_day } else { 0 }
  Piece { text: "{label.text} {half.name}", span: label.span, stamp: :moment(:unnamed, seconds) }
}

// Returns each clock label that has a date under it as that date and time, and none for each other
// label. Dates don't go with weekdays.
pub fn with_days(labels: [Piece], row: [Piece]) -> List<Piece?> {
  has_weekday = labels.any(label => label.stamp is some(:moment(:weekday(_), _)))
  under = under_each(labels, row)
  List.filled_by(labels.size, index => {
    if has_weekday { return none }
    date = try under[index]
    label = labels[index]
    Piece {
      text: "{date.text} {label.text}",
      span: label.span,
      stamp: :moment(try date.day(), try label.clock()),
    }
  })
}

// As in "3rd 5th 7th".
pub fn are_ordinals(row: [Piece]) -> Bool {
  rest = row.filter(piece => not is_heading(piece))
  not rest.is_empty() and rest.all(piece => {
    word = piece.text.lower_ascii()
    ["st", "nd", "rd", "th"].any(end => word.strip_suffix(end)?.parse_digits(10) is not none)
  })
}

// Returns what's under each label and no other, unless it's in a caption such as "Issued 2 Jan".
fn under_each(labels: [Piece], row: [Piece]) -> List<Piece?> {
  var found: List<Piece?> = List.filled(labels.size, none)
  for index, piece in row {
    start = labels.partition_point(label => label.span.last < piece.span.first)
    over = labels[start..].first_items(2).count(label => label.span.overlaps(piece.span))
    is_in_caption = row.get(index - 1) is some(before)
        and before.span.last + 2 == piece.span.first
        and is_prose(before)
      or row.get(index + 1) is some(after)
        and piece.span.last + 2 == after.span.first
        and is_prose(after)
    if over == 1 and not is_prose(piece) and not is_in_caption { found[start] = piece }
  }

  found
}

fn is_prose(piece: Piece) -> Bool {
  piece.day() is none and piece.half() is none and not is_heading(piece)
}

fn is_heading(piece: Piece) -> Bool {
  piece.text.lower_ascii() is "date" | "date:" | "day" | "day:"
}
