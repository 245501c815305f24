fn written(low: Int, high: Int, places: Places?) -> Text {
  (from, to) = of(Range { low, high }, places)
  "{from} to {to}"
}

test "ends are rounded outward, however near they are to the figure on their other side" {
  expect written(838_200, 990_600, 1) == "0.8 to 1.0"
  expect written(1_750_000, 2_250_000, 0) == "1 to 3"
  expect written(1_750_000, 2_250_000, 1) == "1.7 to 2.3"
  expect written(1_999_999, 2_000_001, 5) == "1.99999 to 2.00001"
  expect written(-2_000_001, -1_999_999, 1) == "-2.1 to -1.9"
  expect written(9_990_000, 9_990_000, 1) == "9.9 to 10.0"
}

test "an end that needs no rounding stays where it is, and is filled out with zeros" {
  expect written(1_750_000, 2_000_000, 3) == "1.750 to 2.000"
  expect written(-10_000_000, 20_000_000, 0) == "-10 to 20"
  expect written(-1, 50_000, 6) == "-0.000001 to 0.050000"
}

test "zero has no minus sign" {
  expect written(-750_000, -250_000, 0) == "-1 to 0"
  expect written(-40_000, -10_000, 1) == "-0.1 to 0.0"
  expect written(0, 0, 2) == "0.00 to 0.00"
}

test "the largest heights can be rounded outward too" {
  (least, most) = (Int.min_value(), Int.max_value())
  expect written(least, most, 0) == "-9223372036855 to 9223372036855"
  expect written(least, most, 6) == "-9223372036854.775808 to 9223372036854.775807"
}

expect written(838_200, 2_000_000, none) == "0.8382 to 2"
