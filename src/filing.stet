// Chooses the time that each of a plot's columns is filed under in an archive. Plots seldom have
// their columns at quite the same times, so one that's near a whole hour goes under that hour.
import ./range { Range }

const hour_seconds = 3600

// A listed column: its Time, its From and To, and whether any beach has a range in it.
pub data Column { time: Int, window: Range, has_range: Bool }

spec fn is_only_hour(hour: Int, window: Range) -> Bool {
  hour % 3600 == 0
    and window.holds(hour)
    and not window.holds(hour - 3600)
    and not window.holds(hour + 3600)
}

// Whether a column other than the one at `index` has a range and spans an hour.
spec fn is_contested(columns: [Column], index: Int, hour: Int) -> Bool {
  any other in 0..columns.size {
    other != index and columns[other].has_range and columns[other].window.holds(hour)
  }
}

// `columns` are all those of one plot.
pub fn filed_time(columns: [Column], index: Size) -> Int {
  require index < columns.size
  claim every hour: Int {
    if is_only_hour(hour, columns[index].window) and not is_contested(columns, index, hour) {
      result == hour
    }
  }

  claim result == columns[index].time
    or is_only_hour(result, columns[index].window) and not is_contested(columns, index, result)

  column = columns[index]
  hour = only_hour(column.window) else return column.time
  if hour == column.time { return hour }  // There's no need to look through the others.
  for at, other in columns {
    if at != index and other.has_range and other.window.low <= hour <= other.window.high {
      return column.time
    }
  }

  hour
}

fn only_hour(window: Range) -> Int? {
  first = window.low.ceil_div(hour_seconds)
  if first == window.high.floor_div(hour_seconds) { first * hour_seconds } else { none }
}
