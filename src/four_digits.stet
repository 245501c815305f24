// Tells whether labels such as "1200" and "3 Jan 1200" are times of day, or else years or numbers.
import ./clues { is_likely_year }
import ./stamp
import ./time_pieces { Piece }

// A piece that's four digits, alone or beside a day, and what it would be as a time of day.
data FourDigits { number: Int, has_day: Bool, as_time: Piece }

// Returns a row's pieces with each four digits as a time of day, if that's what they are. Those
// that have a day decide. If none has, the whole row has to be four digits.
pub fn as_times(take pieces: List<Piece>) -> List<Piece> {
  found = pieces.map(piece => four_digits_in(piece))
  all = found.filter_map(each => each)
  dated = all.filter(each => each.has_day)
  deciding = if dated.is_empty() and all.size == pieces.size { all } else { dated }
  if not are_times(deciding) { return pieces }
  List.filled_by(pieces.size, index => found[index]?.as_time else pieces[index])
}

pub fn may_be_time(piece: Piece) -> Bool { four_digits_in(piece) is not none }

// 0600 is a time of day, and so are 1200 and 1800. But 2006 and 2012 are years, and 1200 and 1280
// only numbers.
fn are_times(labels: [FourDigits]) -> Bool {
  labels.any(label => label.number < 1000)
    or labels.all(label => label.as_time.stamp is not none)
      and not labels.all(label => is_likely_year(label.number))
}

fn four_digits_in(piece: Piece) -> FourDigits? {
  var words = piece.text.words().list()
  digits = words.remove(
    try words.find_last_where(word => word.size == 4 and word.parse_digits(10) is not none)
  )

  day = words.join(" ")
  has_day = not day.is_empty()
  if has_day and not stamp.is_day(day) { return none }
  FourDigits {
    number: digits.parse_digits(10) else panic("they were found as digits"),
    has_day,
    as_time: Piece("{day} {digits[..2]}:{digits[2..]}".trim_start(), piece.span),
  }
}
