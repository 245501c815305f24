// Fits a linear scale to an axis's ticks, and says what a cell could hold.
//
// A plotter rounds its ticks into cells just as it does its marks, so many scales may fit. None of
// them is picked as the best. A cell's range covers what it would hold on any of them.
import ./range { Range }

part proofs/scale

// A distance along an axis in half cells. Cell n runs from 2n to 2n + 2.
pub type Position = Int where 0 <= it <= 1 << 58

// The scale reaches `value` somewhere between `from` and `to`.
pub data Tick { value: Int, from: Position, to: Position } where from <= to

// A scale that the plotter might have used. Its value at p is (base + rise * p) / run.
pub spec data Line { base: Int, rise: Int, run: Int }

pub spec fn Line.reaches(self, value: Int, from: Int, to: Int) -> Bool {
  @base + @rise * from <= value * @run and value * @run <= @base + @rise * to
}

pub spec fn Line.fits(self, ticks: [Tick]) -> Bool {
  @rise > 0 and @run > 0 and every tick in ticks { @reaches(tick.value, tick.from, tick.to) }
}

pub spec fn Line.is_gentler_than(self, other: Line) -> Bool {
  @rise * other.run < other.rise * @run
}

type Rise = i128 where 0 <= it <= 0x1_0000_0000_0000_0000
data Slope { rise: Rise, run: Position } where run > 0

fn Slope.is_below(self, other: Slope) -> Bool { @rise * other.run < other.rise * @run }

spec fn Line.is_at_least(self, slope: Slope) -> Bool { @rise * slope.run >= slope.rise * @run }
spec fn Line.is_at_most(self, slope: Slope) -> Bool { @rise * slope.run <= slope.rise * @run }

pub type Scale { pub readonly ticks: List<Tick>, gentlest: Slope, steepest: Slope }
  claim @ticks.size > 0
  claim every line: Line {
    if line.fits(@ticks) { line.is_at_least(@gentlest) and line.is_at_most(@steepest) }
  }

// Whether the values rise, and two ticks are far enough apart to limit the slope of a scale.
pub spec fn can_fix_a_scale(ticks: [Tick]) -> Bool {
  are_rising = every upper in 0..ticks.size {
    every lower in 0..upper { ticks[lower].value < ticks[upper].value }
  }

  are_rising and has_ticks_apart(ticks, ticks.size)
}

// Whether one of the first `count` ticks starts after an earlier one ends.
pub spec fn has_ticks_apart(ticks: [Tick], count: Int) -> Bool {
  any upper in 0..min(count, ticks.size) {
    any lower in 0..upper { ticks[lower].to < ticks[upper].from }
  }
}

// Returns none if no rising scale fits the ticks, or if they're too few or too close together to
// limit its slope.
pub fn fit(ticks: [Tick]) -> Scale? {
  claim if result is some(scale) { scale.ticks == ticks }

  // Ticks that fit no line are refused.
  claim if result is not none { can_fix_a_scale(ticks) }
  claim if result is not none {
    any line: Line { line.fits(ticks) }
  }

  // Those that fit one are accepted.
  claim every line: Line {
    if line.fits(ticks) and can_fix_a_scale(ticks) { result is not none }
  }

  var gentlest = Slope { rise: 0, run: 1 }, steepest: Slope? = none
  for index, upper in ticks {
    invariant steepest is none or has_ticks_apart(ticks, index)
    invariant every above in 0..index {
      every below in 0..above { are_allowed(gentlest, steepest, ticks[below], ticks[above]) }
    }

    for at, lower in ticks[..index] {
      invariant every above in 0..index {
        every below in 0..above { are_allowed(gentlest, steepest, ticks[below], ticks[above]) }
      }

      invariant every below in 0..at { are_allowed(gentlest, steepest, ticks[below], upper) }

      if upper.value <= lower.value or upper.to <= lower.from { return none }
      rise = i128(upper.value) - lower.value
      gentle = Slope { rise, run: upper.to - lower.from }
      if gentlest.is_below(gentle) { gentlest = gentle }
      if upper.from > lower.to {
        steep = Slope { rise, run: upper.from - lower.to }
        if steepest is not some(known) or steep.is_below(known) { steepest = steep }
      }
    }
  }

  limit = try steepest
  if limit.is_below(gentlest) { return none }
  proof a_line_fits(ticks, gentlest, limit)
  Scale { ticks, gentlest, steepest: limit }
}

// Whether just one slope fits.
pub fn Scale.is_rigid(self) -> Bool {
  claim every gentler: Line, steeper: Line {
    if gentler.fits(@ticks) and steeper.fits(@ticks) and gentler.is_gentler_than(steeper) {
      not result
    }
  }

  not @gentlest.is_below(@steepest)
}

// The least that the scale could be at a position, going by one tick.
fn Scale.least_by(self, tick: Tick, at: Position) -> i128 {
  proved require @ticks.has(tick)
  claim every line: Line {
    if line.fits(@ticks) { result * line.run <= line.base + line.rise * at }
  }

  // Going up by too gentle a slope, or down by too steep a one, ends up below every line that fits.
  slope = if at >= tick.to { @gentlest } else { @steepest }
  change = (slope.rise * (at - tick.to)).floor_div(slope.run)
  prove every line: Line {
    if line.fits(@ticks) { change * line.run <= line.rise * (at - tick.to) }
  }

  tick.value + change
}

// The most that the scale could be at a position, going by one tick.
fn Scale.most_by(self, tick: Tick, at: Position) -> i128 {
  proved require @ticks.has(tick)
  claim every line: Line {
    if line.fits(@ticks) { line.base + line.rise * at <= result * line.run }
  }

  slope = if at >= tick.from { @steepest } else { @gentlest }
  change = (slope.rise * (tick.from - at)).floor_div(slope.run)
  prove every line: Line {
    if line.fits(@ticks) { change * line.run <= line.rise * (tick.from - at) }
  }

  tick.value - change
}

// Returns none if an end of the range is too large for an Int.
pub fn Scale.range_of(self, cell: Size) -> Range? {
  // Whichever scale the plotter used, any value that it put in this cell is in the range.
  claim if result is some(range) {
    every line: Line, value: Int {
      if line.fits(@ticks) and line.reaches(value, 2 * cell, 2 * cell + 2) { range.holds(value) }
    }
  }

  var low = @least_by(@ticks[0], 2 * cell), high = @most_by(@ticks[0], 2 * cell + 2)
  for tick in @ticks {
    low = max(low, @least_by(tick, 2 * cell))
    high = min(high, @most_by(tick, 2 * cell + 2))
  }

  Range { low: try Int.of(low), high: try Int.of(high) }
}

// A tick label, which stands somewhere in the cells from `first` to `last`.
pub data Label { value: Int, first: Size, last: Size } where first <= last

// Whether a rising line has each label's value somewhere in the label's cells.
pub spec fn Line.passes(self, labels: [Label]) -> Bool {
  @rise > 0
    and @run > 0
    and every label in labels { @reaches(label.value, 2 * label.first, 2 * label.last + 2) }
}

// Whether it also has each label that has a single cell exactly in the middle of it.
pub spec fn Line.centers(self, labels: [Label]) -> Bool {
  @passes(labels) and every label in labels {
    if label.first == label.last {
      @reaches(label.value, 2 * label.first + 1, 2 * label.first + 1)
    }
  }
}

// Whether each label has a higher value than those before it, and is further along the axis.
pub spec fn are_in_order(labels: [Label]) -> Bool {
  every upper in 0..labels.size {
    every lower in 0..upper {
      labels[lower].value < labels[upper].value and labels[lower].last < labels[upper].first
    }
  }
}

// Fits a scale on which each label that has a single cell is exactly in the middle of it.
pub fn fit_exactly(labels: [Label]) -> Scale? {
  claim if result is some(scale) {
    every line: Line { line.fits(scale.ticks) == line.centers(labels) }
  }

  claim if result is not none {
    any line: Line { line.centers(labels) }
  }

  claim if labels.size >= 2
      and are_in_order(labels)
      and labels.all(label => label.first == label.last) {
    every line: Line {
      if line.centers(labels) { result is not none }
    }
  }

  if labels.count(label => label.first == label.last) < 2 { return none }
  fit(labels.map(label => {
    if label.first < label.last { return label.anywhere() }
    Tick { value: label.value, from: 2 * label.first + 1, to: 2 * label.first + 1 }
  }))
}

// Fits the scales on which each label is anywhere in its cells.
pub fn fit_loosely(labels: [Label]) -> Scale? {
  claim if result is some(scale) {
    every line: Line { line.fits(scale.ticks) == line.passes(labels) }
  }

  claim if result is not none {
    any line: Line { line.passes(labels) }
  }

  // Labels are accepted if they leave the slope any room at all.
  claim if are_in_order(labels)
      and labels.size >= 2
      and labels[0].last + 1 < labels[labels.size - 1].first {
    every gentler: Line, steeper: Line {
      if gentler.passes(labels) and steeper.passes(labels) and gentler.is_gentler_than(steeper) {
        result is not none
      }
    }
  }

  scale = try fit(labels.map(label => label.anywhere()))

  // If just one slope fits, labels had to land on the very edges of their cells, and be rounded
  // in opposite directions. Rounding half to even does that to regular ticks. Otherwise it's far
  // likelier that a label is wrong.
  if scale.is_rigid() and not are_regular(labels) { return none }
  scale
}

fn Label.anywhere(self) -> Tick { Tick { value: @value, from: 2 * @first, to: 2 * @last + 2 } }

// Whether the values go up in equal steps, and the gaps between the cells differ by at most one.
fn are_regular(labels: [Label]) -> Bool {
  var steps = Set<i128>(), gaps = List<Int>()
  for index in 1..labels.size {
    steps.add(i128(labels[index].value) - labels[index - 1].value)
    gaps.push(labels[index].first - labels[index - 1].first)
  }

  steps.size == 1 and gaps.max() is some(widest) and gaps.all(gap => gap >= widest - 1)
}
