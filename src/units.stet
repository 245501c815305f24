// Finds the unit of a plot's heights, and turns its ranges into metres.
import ./range { Range }

pub type Unit = m | cm | ft

pub type NoUnit = unknown(Text) | several | not_given

table named(word: Str) -> Unit? {
  "m" or "metres" or "meters" => :m
  "cm"                        => :cm
  "ft" or "feet"              => :ft
  else                        => none
}

// `labeled` is the unit of the height labels, in small letters, and is empty if they have none.
pub fn of(labeled: Str, title: Str, fallback: Unit?) -> Unit {
  if not labeled.is_empty() { return named(labeled) else fail NoUnit.unknown(labeled) }
  match Set.of(in_brackets(title.lower_ascii())).keys() {
    [] => fallback else fail NoUnit.not_given
    [unit] => unit
    else => fail NoUnit.several
  }
}

fn in_brackets(title: Str) -> List<Unit> {
  (closed, some(_)) = title.cut_last(')') else return []
  closed.split(')')
    .filter_map(piece => piece.cut('(').1)
    .flat_map(inside => inside.split_in(ascii_set("(,;:")))
    .flat_map(phrase => in_phrase(phrase))
}

// A unit just after a number measures something else, as in "buoy in 80 m of water".
fn in_phrase(phrase: Str) -> List<Unit> {
  var found = List<Unit>(), follows_number = false
  for word in phrase.words() {
    if not follows_number and named(word) is some(unit) { found.push(unit) }
    follows_number = word[word.size - 1].is_digit()
  }

  found
}

pub fn NoUnit.explanation(self) -> Text {
  match self {
    :unknown(unit) => "its heights are in \"{unit}\", and not in m, cm or ft"
    :several => "its title has more than one in brackets"
    :not_given => "its labels and its title give none. Name one with --unit"
  }
}

// A length in ten-thousandths of a metre, for claims.
pub spec fn Unit.exactly(self, length: Int) -> Int {
  match self {
    :m => length * 10_000
    :cm => length * 100
    :ft => length * 3048
  }
}

// Both ranges are in millionths.
pub fn Unit.in_metres(self, range: Range) -> Range {
  // No height is lost, and each end moves out by less than a millionth of a metre.
  claim result.low * 10_000 <= @exactly(range.low) < (result.low + 1) * 10_000
  claim (result.high - 1) * 10_000 < @exactly(range.high) <= result.high * 10_000

  micrometres = match self {
    :m => 1_000_000
    :cm => 10_000
    :ft => 304_800
  }

  Range {
    low: Int((i128(range.low) * micrometres).floor_div(1_000_000)),
    high: Int(-(-i128(range.high) * micrometres).floor_div(1_000_000)),
  }
}
