// Finds the unit of a plot's heights, and turns its ranges into metres.
import unicode
import ./number
import ./range { Range }

pub type Unit = m | cm | ft

pub type NoUnit = unknown(Text) | several | contradicted(Text) | not_given

table named(word: Str) -> Unit? {
  "m" or "metres" or "meters" => :m
  "cm"                        => :cm
  "ft" or "feet"              => :ft
  else                        => none
}

// `labeled` is the unit of the height labels, in small letters, and is empty if they have none.
// The `fallback` isn't taken if the title or the `mentions` name a different unit.
pub fn of(labeled: Str, title: Str, fallback: Unit?, mentions: [Text] = []) -> Unit {
  if not labeled.is_empty() { return named(labeled) else fail NoUnit.unknown(labeled) }
  match Set.of(in_brackets(title.lower_ascii())).keys() {
    [] => {
      unit = fallback else fail NoUnit.not_given
      for word in possible_units(title) + mentions.flat_map(text => possible_units(text)) {
        if word == "inches" or named(word) is some(other) and other != unit {
          fail NoUnit.contradicted(word)
        }
      }

      unit
    }
    [unit] => unit
    else => fail NoUnit.several
  }
}

fn in_brackets(title: Str) -> List<Unit> {
  (closed, some(_)) = title.cut_last(')') else return []
  closed.split(')')
    .filter_map(piece => piece.cut('(').1)
    .flat_map(inside => inside.split_in(ascii_set("(,;:")))
    .flat_map(phrase => in_phrase(phrase))
}

fn in_phrase(phrase: Str) -> List<Unit> {
  words = phrase.words().list()
  var found = List<Unit>()
  for index, word in words {
    before = words.get(index - 1) else ""

    // As in "M. Smith" and "6 a. m.".
    is_initial = word == "m." and (index + 1 < words.size or before.size == 2 and before[1] == '.')
    if is_initial or ends_in_number(before) { continue }
    if named(word.trim_suffix(".")) is some(unit) { found.push(unit) }
  }

  found
}

// Returns a text's words in small letters, apart from those just after a number, and those like the
// m of "a.m.", "I'm" and "m/s".
fn possible_units(text: Str) -> List<Text> {
  small = "{text.lower_ascii()} "
  var words = List<Text>(), start = 0, end = 0
  for char in small.chars {
    if not (unicode.is_letter(char) or char.is_digit()) {
      (before, word, after) = (small[..start], small[start..end], small[end..])
      is_ending = word == "m" and ["a.", "p.", "i'", "i’"].any(each => before.ends_with(each))
      is_speed = after.starts_with("/s") and not after[2].is_letter()
      if not (word.is_empty() or is_ending or is_speed or ends_in_number(before)) {
        words.push(word)
      }

      start = end + char.utf8_size()
    }

    end += char.utf8_size()
  }

  words
}

// A unit just after a number measures something else, as in "80 m of water" and "a 6-ft swell".
fn ends_in_number(text: Str) -> Bool {
  trimmed = text.trim_suffix("-").trim_end()
  word = trimmed.cut_last(' ').1 else trimmed
  word.bytes.last() is some('0'..='9') and number.is_in(word)
}

pub fn NoUnit.explanation(self) -> Text {
  match self {
    :unknown(unit) => "its heights are in \"{unit}\", and not in m, cm or ft"
    :several => "its title has more than one in brackets"
    :contradicted(word) => "it says \"{word}\", which isn't the unit that --unit gives"
    :not_given => "its labels and its title give none. Name one with --unit"
  }
}

// A length in ten-thousandths of a metre, for claims.
pub spec fn Unit.exactly(self, length: Int) -> Int {
  match self {
    :m => length * 10_000
    :cm => length * 100
    :ft => length * 3048
  }
}

// Both ranges are in millionths.
pub fn Unit.in_metres(self, range: Range) -> Range {
  // No height is lost, and each end moves out by less than a millionth of a metre.
  claim result.low * 10_000 <= @exactly(range.low) < (result.low + 1) * 10_000
  claim (result.high - 1) * 10_000 < @exactly(range.high) <= result.high * 10_000

  micrometres = match self {
    :m => 1_000_000
    :cm => 10_000
    :ft => 304_800
  }

  Range {
    low: Int((i128(range.low) * micrometres).floor_div(1_000_000)),
    high: Int(-(-i128(range.high) * micrometres).floor_div(1_000_000)),
  }
}
