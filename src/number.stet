// Numbers on an axis, which are kept exactly, as whole millionths.

type Millionths = Decimal(6)

pub data Quantity { millionths: Int, unit: Text }

// Reads a label such as "2", "-0.5", "1.5m" or "6 ft".
pub fn parse(text: Str) -> Quantity? {
  size = text.bytes.find_where(byte => byte.is_letter()) else text.size
  unit = text[size..]
  if not unit.bytes.all(byte => byte.is_letter()) { return none }

  var digits = text[..size].trim_end().replace("−", "-")
  if digits.starts_with(".") { digits.insert(0, "0") }
  if digits.contains(".") { digits = digits.without_trailing_zeros() }
  Quantity { millionths: (try Millionths.read(digits)).units, unit: unit.lower_ascii() }
}

// Whether a text has a number in it. The digits of a name such as Hm0, H1/3 or H_10 aren't one.
pub fn is_in(text: Str) -> Bool {
  text.size.any_below(index => {
    before = text.bytes[..index]
    goes_on = before.last() is some(byte) and (byte.is_letter() or byte.is_digit() or byte == '_')
      or before.last_items(2) is ['0'..='9', '/' | '.']
    text[index].is_digit() and not goes_on
  })
}

pub fn format(millionths: Int) -> Text {
  Millionths.units(millionths).text().without_trailing_zeros()
}

// Returns the unit of those that have one, or none if they have different units.
pub fn shared_unit(quantities: [Quantity]) -> Text? {
  units = Set.of(quantities.map(quantity => quantity.unit).filter(unit => unit != "")).keys()
  if units.size > 1 { none } else { units.first() else "" }
}

// Returns a power of ten that's at most a hundredth of the distance, where there is one.
pub fn precision(from: Int, to: Int) -> Int {
  claim result > 0

  var step = 1
  while i128(step) * 1000 <= i128(to) - from { step *= 10 }
  step
}

expect parse("2.50 M") == Quantity { millionths: 2_500_000, unit: "m" }
expect parse(".5") == Quantity { millionths: 500_000, unit: "" }
expect parse("−10") == Quantity { millionths: -10_000_000, unit: "" }
expect parse("1.00000000") == Quantity { millionths: 1_000_000, unit: "" }
expect parse(each("", "m", "2,5", "1.O5", "1e3", "0.0000001", "99999999999999999999")) is none
expect format(-250_000) == "-0.25" and format(10_000_000) == "10" and format(0) == "0"
expect precision(0, 250_000) == 1000 and precision(0, 1_000_000) == 10_000 and precision(0, 5) == 1
