fn labels(places: [(Int, Size)]) -> List<Label> {
  places.map(((value, cell)) => Label { value, first: cell, last: cell })
}

test "on an exact scale, a cell reaches half a step each way" {
  scale = fit_exactly(labels([(0, 0), (1000, 2), (2000, 4)])) else panic("it fits")
  expect scale.range_of(0) == Range { low: -250, high: 250 }
  expect scale.range_of(3) == Range { low: 1250, high: 1750 }
  expect scale.range_of(9) == Range { low: 4250, high: 4750 }
}

test "ends that aren't whole are rounded outward" {
  scale = fit_exactly(labels([(0, 0), (1000, 3)])) else panic("it fits")
  expect scale.range_of(0) == Range { low: -167, high: 167 }
}

test "labels that were rounded into cells only fit loosely" {
  rounded = labels([(0, 0), (1000, 3), (2000, 7), (3000, 10)])
  expect fit_exactly(rounded) is none
  scale = fit_loosely(rounded) else panic("it fits")
  expect scale.range_of(5) == Range { low: 1272, high: 1728 }
}

test "ticks that were rounded half to even fit" {
  expect fit_loosely(labels([(0, 0), (5, 2), (10, 5), (15, 8), (20, 10), (25, 12)])) is not none
}

test "labels that fit no line, or don't fix one, are refused" {
  places: List<(Int, Size)> = each(
    [],
    [(1, 0)],
    [(1, 0), (1, 5)],
    [(2, 0), (1, 5)],
    [(1, 5), (2, 0)],
    [(0, 0), (1, 2), (2, 4), (4, 6)],
    [(0, 0), (1, 3), (2, 8)],
    [(0, 0), (1, 4), (7, 8), (8, 12)],
  )

  expect fit_exactly(labels(places)) is none
  expect fit_loosely(labels(places)) is none
}

test "a range that's too large for an Int is refused" {
  scale = fit_exactly(labels([(0, 0), (Int.max_value(), 1)])) else panic("it fits")
  expect scale.range_of(1) is none
}

type Offset = Int where 0 <= it <= 500
type CellSize = Int where 100 <= it <= 300
type TickStep = Int where 900 <= it <= 2000
type TickCount = Int where 2 <= it <= 6

test "a plotter's own ticks fit, and give ranges of under three cells" (
  offset: Offset,
  cell_size: CellSize,
  step: TickStep,
  count: TickCount,
) {
  ticks = List.filled_by(count, index => (index * step, Size((index * step + offset) / cell_size)))
  scale = fit_loosely(labels(ticks)) else panic("the plotter's scale fits")
  (top, top_cell) = ticks[count - 1]
  widest_cell = top.ceil_div(top_cell - ticks[0].1 - 1)  // The end labels allow none wider.
  for value in 0..=(count - 1) * step by 37 {
    range = scale.range_of((value + offset) / cell_size) else panic("it's small")
    expect range.low <= value <= range.high
    expect range.high - range.low < 3 * widest_cell
  }
}

// Tries every line whose cell size is a ratio of small numbers, through each edge of each label.
fn has_a_line(places: [(Int, Size)]) -> Bool {
  for rise in 1..=6 {
    for run in 1..=12 {
      for (anchor, edge) in places {
        if places.all(((value, cell)) => {
          (cell - edge) * rise <= (value - anchor) * run <= (cell - edge + 1) * rise
        }) {
          return true
        }
      }
    }
  }

  false
}

test "in a small world, ticks fit just when a line goes through them all" {
  for middle in 1..6 {
    for top in middle + 1..=6 {
      for middle_cell in 1..10 {
        for top_cell in middle_cell + 1..=10 {
          places: List<(Int, Size)> = [(0, 0), (middle, middle_cell), (top, top_cell)]
          scale = fit(labels(places).map(label => label.anywhere()))
          expect (scale is not none) == has_a_line(places)
        }
      }
    }
  }
}
