// Why a line goes through all of the ticks, if the slopes that each pair of them allows overlap.
part of scale

// Whether a pair of ticks allows every slope from `gentlest` to `steepest`.
spec fn are_allowed(gentlest: Slope, steepest: Slope?, lower: Tick, upper: Tick) -> Bool {
  rise = upper.value - lower.value
  rise > 0
    and rise * gentlest.run <= gentlest.rise * (upper.to - lower.from)
    and (upper.from <= lower.to
      or steepest is some(limit) and limit.rise * (upper.from - lower.to) <= rise * limit.run)
}

// The lowest base of a line with this slope that's up to each tick's value by the tick's end.
spec fn lowest_base(ticks: [Tick], slope: Slope) -> Int {
  require ticks.size > 0
  claim every tick in ticks { tick.value * slope.run - slope.rise * tick.to <= result }
  claim any tick in ticks { tick.value * slope.run - slope.rise * tick.to == result }

  last = ticks[ticks.size - 1]
  base = last.value * slope.run - slope.rise * last.to
  if ticks.size == 1 { base } else { max(base, lowest_base(ticks[..ticks.size - 1], slope)) }
}

// The line is the lowest that has the steepest slope.
proof fn a_line_fits(ticks: [Tick], gentlest: Slope, steepest: Slope) {
  require ticks.size > 1 and not steepest.is_below(gentlest)
  require every above in 0..ticks.size {
    every below in 0..above { are_allowed(gentlest, steepest, ticks[below], ticks[above]) }
  }

  claim any line: Line { line.fits(ticks) }

  prove are_allowed(gentlest, steepest, ticks[0], ticks[1])
  prove steepest.rise > 0
  prove every one in 0..ticks.size {
    every other in 0..ticks.size {
      ticks[one].value * steepest.run - steepest.rise * ticks[one].to
        <= ticks[other].value * steepest.run - steepest.rise * ticks[other].from
    }
  }

  line = Line { base: lowest_base(ticks, steepest), rise: steepest.rise, run: steepest.run }
  prove line.fits(ticks)
}
