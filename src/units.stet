// Finds the unit of a plot's heights, and turns its ranges into metres.
//
// Writing can name a unit in two ways. One that's stated in a title's round brackets becomes the
// plot's, so it has to be plain. One that's only mentioned can just rule out --unit, so it counts
// unless it's plainly something else.
import unicode
import ./number
import ./range { Range }

pub type Unit = m | cm | ft

pub type NoUnit = unknown(Text) | several | contradicted(Text) | not_given

table named(word: Str) -> Unit? {
  "m" or "metres" or "meters" => :m
  "cm"                        => :cm
  "ft" or "feet"              => :ft
  else                        => none
}

// `labeled` is the unit of the height labels, in small letters, and is empty if they have none.
// The `fallback` isn't taken if the title or the `mentions` name a different unit.
pub fn of(labeled: Str, title: Str, fallback: Unit?, mentions: [Text] = []) -> Unit {
  if not labeled.is_empty() { return named(labeled) else fail NoUnit.unknown(labeled) }
  match Set.of(stated_in(title)).keys() {
    [] => {
      unit = fallback else fail NoUnit.not_given
      for word in mentioned_in(title) + mentions.flat_map(text => mentioned_in(text)) {
        if named(word) != unit { fail NoUnit.contradicted(word) }
      }

      unit
    }
    [unit] => unit
    else => fail NoUnit.several
  }
}

fn stated_in(title: Str) -> List<Unit> {
  small = title.lower_ascii()
  (closed, some(_)) = small.cut_last(')') else return []
  closed.split(')')
    .filter_map(piece => piece.cut('(').1)
    .flat_map(inside => inside.split_in(ascii_set("(,;:")))
    .flat_map(phrase => unit_words(phrase))
    .filter(word => word.is_stated())
    .filter_map(word => named(word.text))
}

fn mentioned_in(text: Str) -> List<Text> {
  small = text.lower_ascii()
  unit_words(small).filter(word => word.is_mention()).map(word => Text(word.text))
}

// A known unit or "inches", with no letter or digit touching it, and all the text on each side.
data UnitWord { before: Str, text: Str, after: Str }

// `small` is in small letters.
fn unit_words(small: Str) -> List<UnitWord> {
  var words = List<UnitWord>(), start = 0, end = 0
  for char in "{small} ".chars {
    if not (unicode.is_letter(char) or char.is_digit()) {
      text = small[start..end]
      if text == "inches" or named(text) is not none {
        words.push(UnitWord { before: small[..start], text, after: small[end..] })
      }

      start = end + char.utf8_size()
    }

    end += char.utf8_size()
  }

  words
}

// It has to stand between blanks, as the m of "a.m." and "m/s" doesn't, though it may end in a
// stop.
fn UnitWord.is_stated(self) -> Bool {
  rest = @after.trim_prefix(".")
  stands_alone =
    (@before.is_empty() or @before.ends_with(" ")) and (rest.is_empty() or rest.starts_with(" "))

  // An "m." is an initial if it comes before a word or after another initial: "M. Smith", "a. m.".
  previous = last_word(@before)
  is_initial =
    @text == "m" and @after.starts_with(".") and (not rest.is_blank() or previous.bytes is [_, '.'])
  stands_alone and not is_initial and not ends_in_number(previous)
}

// It may touch any sign, as in "[ft]" and "Hs/ft", but not as the m of "a.m.", "I'm" or "m/s" does.
fn UnitWord.is_mention(self) -> Bool {
  is_ending = @text == "m" and ["a.", "p.", "i'", "i’"].any(each => @before.ends_with(each))
  is_speed = @after.starts_with("/s") and @after.get(2) is not some('a'..='z')
  not is_ending and not is_speed and not ends_in_number(@before)
}

// A unit just after a number measures something else, as in "80 m of water" and "a 6-ft swell".
fn ends_in_number(text: Str) -> Bool {
  word = last_word(text.trim_suffix("-"))
  word.bytes.last() is some('0'..='9') and number.is_in(word)
}

fn last_word(text: Str) -> Str {
  trimmed = text.trim_end()
  trimmed.cut_last(' ').1 else trimmed
}

pub fn NoUnit.explanation(self) -> Text {
  match self {
    :unknown(unit) => "its heights are in \"{unit}\", and not in m, cm or ft"
    :several => "its title has more than one in brackets"
    :contradicted(word) => "it says \"{word}\", which isn't the unit that --unit gives"
    :not_given => "its labels and its title give none. Name one with --unit"
  }
}

// A length in ten-thousandths of a metre, for claims.
pub spec fn Unit.exactly(self, length: Int) -> Int {
  match self {
    :m => length * 10_000
    :cm => length * 100
    :ft => length * 3048
  }
}

// Both ranges are in millionths.
pub fn Unit.in_metres(self, range: Range) -> Range {
  // No height is lost, and each end moves out by less than a millionth of a metre.
  claim result.low * 10_000 <= @exactly(range.low) < (result.low + 1) * 10_000
  claim (result.high - 1) * 10_000 < @exactly(range.high) <= result.high * 10_000

  micrometres = match self {
    :m => 1_000_000
    :cm => 10_000
    :ft => 304_800
  }

  Range {
    low: Int((i128(range.low) * micrometres).floor_div(1_000_000)),
    high: Int(-(-i128(range.high) * micrometres).floor_div(1_000_000)),
  }
}
