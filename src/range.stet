// What's known about a value: the least and the most that it could be.

// Both ends are included, since a plot doesn't say which way it rounded a value on a cell's edge.
pub data Range { low: Int, high: Int } where low <= high

pub spec fn Range.holds(self, value: Int) -> Bool { @low <= value <= @high }

pub fn Range.is_above(self, other: Range) -> Bool {
  claim result == every mine: Int, theirs: Int {
    if @holds(mine) and other.holds(theirs) { mine > theirs }
  }

  prove @holds(@low) and other.holds(other.high)
  @low > other.high
}

// Returns the narrowest range that covers both.
pub fn Range.joined(self, other: Range) -> Range {
  Range { low: min(@low, other.low), high: max(@high, other.high) }
}

// Returns none if an end would be too large for an Int.
pub fn Range.rounded_out(self, step: Int) -> Range? {
  require step > 0
  claim if result is some(wider) { wider.low <= @low and @high <= wider.high }
  claim if result is some(wider) { @low - wider.low < step and wider.high - @high < step }

  low = i128(@low).floor_div(step) * step
  high = -(-i128(@high)).floor_div(step) * step
  Range { low: try Int.of(low), high: try Int.of(high) }
}

expect Range { low: 3, high: 4 }.is_above(Range { low: 1, high: 2 })
expect not Range { low: 2, high: 3 }.is_above(Range { low: 1, high: 2 })
expect Range { low: -15, high: 21 }.rounded_out(10) == Range { low: -20, high: 30 }
