// Writes the ends of a range of heights, which are in millionths.
import ./number
import ./range { Range }

pub type Places = Int where 0 <= it <= 6, "has to be a whole number from 0 to 6"

// With `places`, the ends are rounded outward, so that the real height is still between them.
// Without, each has as many places as it needs.
pub fn of(range: Range, places: Places?) -> (Text, Text) {
  // Each figure has just that many places, and is the nearest one that isn't inside the range.
  claim if places is some(count) {
    step = millionths_in_last_place(count)
    value_of(result.0, count) is some(low) and low * step <= range.low < (low + 1) * step
  }

  claim if places is some(count) {
    step = millionths_in_last_place(count)
    value_of(result.1, count) is some(high) and (high - 1) * step < range.high <= high * step
  }

  count = places else return (number.format(range.low), number.format(range.high))
  step = [1_000_000, 100_000, 10_000, 1000, 100, 10, 1][count]
  (fixed(range.low.floor_div(step), count), fixed(range.high.ceil_div(step), count))
}

// `value` counts in the last place, so 175 to two places is 1.75.
fn fixed(value: Int, places: Places) -> Text {
  claim value_of(result, places) == value

  sign_size = if value < 0 { 1 } else { 0 }
  digits = value.zero_pad(sign_size + 1 + places)
  if places == 0 { return digits }
  point = digits.size - places
  "{digits[..point]}.{digits[point..]}"
}

spec fn millionths_in_last_place(places: Places) -> Int { 10.power(6 - places) }

// Reads a figure, counting in its last place. It has to have exactly that many places, with a digit
// before its point or else no point, and no minus sign if it's zero.
spec fn value_of(figure: [u8], places: Places) -> Int? {
  point = figure.size - places - 1
  if places > 0 and not (point > 0 and figure[point] == '.' and figure[point - 1].is_digit()) {
    return none
  }

  digits = if places == 0 { figure } else { figure[..point] + figure[point + 1..] }
  value = try parsed_int(digits)
  if (digits[0] == '-') == (value < 0) { value } else { none }
}
