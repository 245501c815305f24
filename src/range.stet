// What's known about a value: the least and the most that it could be.

// Both ends are included, since a plot doesn't say which way it rounded a value on a cell's edge.
pub data Range { low: Int, high: Int } where low <= high

pub spec fn Range.holds(self, value: Int) -> Bool { @low <= value <= @high }

pub fn Range.is_above(self, other: Range) -> Bool {
  claim result == every mine: Int, theirs: Int {
    if @holds(mine) and other.holds(theirs) { mine > theirs }
  }

  prove @holds(@low) and other.holds(other.high)
  @low > other.high
}

// Returns the narrowest range that covers both.
pub fn Range.joined(self, other: Range) -> Range {
  Range { low: min(@low, other.low), high: max(@high, other.high) }
}

expect Range { low: 3, high: 4 }.is_above(Range { low: 1, high: 2 })
expect not Range { low: 2, high: 3 }.is_above(Range { low: 1, high: 2 })
