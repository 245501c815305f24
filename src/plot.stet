// Reads each plot in a text: its scales, its legend, and what it shows of each beach at each time.
import ./dating { Undated }
import ./frame { Frame }
import ./headroom { Headroom }
import ./heights { HeightAxis }
import ./legend/covered_names
import ./legend/groups { Choice }
import ./legend/legend { Beach, Legend }
import ./legend/pairing
import ./marks { Mark }
import ./mentions
import ./page { Page }
import ./problem { Problem }
import ./readings { Reading }
import ./skipped
import ./times { Time, TimeAxis }
import ./unreadable

// There's a reading for each beach, in the legend's order.
pub data Snapshot { time: Time, readings: List<Reading> }

pub data Plot {
  row: Size,
  title: Text,
  mentions: List<Text>,  // Other writing that may name the unit of its heights.
  heights: HeightAxis,
  beaches: List<Beach>,
  snapshots: List<Snapshot>,
  warnings: List<Problem>,
  undated: Undated?,  // Why its times aren't dates, if it was read for an archive.
}

// Whether each mark's column has a snapshot, and each snapshot shows just what its column has.
spec fn are_snapshots_of(
  snapshots: [Snapshot],
  marks: [Mark],
  beaches: [Beach],
  heights: HeightAxis,
) -> Bool {
  has_each_mark = every mark in marks {
    any snapshot in snapshots { snapshot.time.column == mark.column }
  }

  has_each_mark
    and every snapshot in snapshots { is_snapshot_of(snapshot, marks, beaches, heights) }
}

spec fn is_snapshot_of(
  snapshot: Snapshot,
  marks: [Mark],
  beaches: [Beach],
  heights: HeightAxis,
) -> Bool {
  snapshot.readings.size == beaches.size and every index, beach in beaches {
    is_reading_of(
      snapshot.readings[index],
      beach,
      marks.filter(mark => mark.column == snapshot.time.column),
      heights,
    )
  }
}

// Whether a reading has the range of each of a beach's marks in a column, and no other range. With
// no such marks, it's a missing value.
spec fn is_reading_of(reading: Reading, beach: Beach, column: [Mark], heights: HeightAxis) -> Bool {
  own = column.filter(mark => mark.symbol == beach.symbol)
  match reading {
    :seen(ranges) | :partly_hidden(ranges) => ranges.size == own.size
      and every index, mark in own { heights.rows.get(mark.row) == ranges[index] }
    :hidden_or_absent | :absent => own.is_empty()
  }
}

// A plot whose scales or legend can't be trusted gives no numbers at all.
pub type Outcome = recovered(Plot) | refused(List<Problem>)

// With `for_archive`, each plot's times are dates, unless it's `undated`.
pub fn read_all(text: Str, is_cautious: Bool, for_archive: Bool = false) -> List<Outcome> {
  page = Page(text)
  var frames = frame.find_all(page)
  var choices = pairing.pair_up(page, frames)
  legends = choices.filter_map(choice => choice?.chosen).flat_map(chosen => chosen)
  lost = unreadable.find_all(page, frames, legends)

  // A plot that can't be read still has a legend, which mustn't be taken for its neighbor's.
  if not lost.is_empty() {
    frames = (frames + lost.filter(each => has_own_rows(each, frames))).sorted_by(each => each.top)
    choices = pairing.pair_up(page, frames)
  }

  var outcomes = List<(Size, Outcome)>()
  for index, frame in frames {
    if not frame.is_readable { continue }
    choice = choices[index]
    above = Headroom(page, frames, choices, index)
    outcome =
      read_one(page, as_legend_has_it(frame, choice), above, choice, is_cautious, for_archive)
    outcomes.push((frame.top, outcome))
  }

  for frame in lost {
    message = "this looks like a plot but can't be read. It may be cut off, or have axes that aren't supported"
    outcomes.push((frame.top, :refused([Problem { row: frame.top, message }])))
  }

  outcomes.sort_by(((row, _)) => row)
  outcomes.map(((_, outcome)) => outcome)
}

// A > at the end of the time axis is a mark, and no arrowhead, if the legend names it.
fn as_legend_has_it(frame: Frame, choice: Choice?) -> Frame {
  is_symbol = choice is some(paired) and paired.chosen.any(entry => entry.sample.symbol == '>')
  if is_symbol { Frame { ..frame, arrowhead: none } } else { frame }
}

fn has_own_rows(frame: Frame, others: [Frame]) -> Bool {
  others.all(other => other.bottom < frame.top or frame.bottom < other.top)
}

fn read_one(
  page: Page,
  frame: Frame,
  above: Headroom,
  choice: Choice?,
  is_cautious: Bool,
  for_archive: Bool,
) -> Outcome {
  // A plot gives numbers only if both of its axes have a scale, and otherwise it says why not.
  claim if result is :recovered(plot) {
    heights.calibrate(page, frame, is_cautious) returns axis and plot.heights == axis
  }

  claim if result is :recovered(_) { times.calibrate(page, frame, is_cautious) returns _ }
  claim if result is :refused(problems) { not problems.is_empty() }

  // Its readings are those of the marks that were found, each with the range of its own row.
  claim if result is :recovered(plot) {
    legend_of(page, frame, choice) returns legend
      and plot.beaches == legend.beaches
      and are_snapshots_of(
        plot.snapshots,
        marks.find_all(page, frame, legend),
        plot.beaches,
        plot.heights,
      )
  }

  // Each part is tried, so that all of a plot's problems are reported at once.
  var problems = List<Problem>()
  if frame.is_broken(page, above.after_legend) {
    problems.push(Problem { row: frame.top - 1, message: "the height axis has a gap in it" })
  }

  height_axis = noting(edit problems, () => heights.calibrate(page, frame, is_cautious))
  time_axis = noting(edit problems, () => times.calibrate(page, frame, is_cautious))
  found_legend = noting(edit problems, () => legend_of(page, frame, choice))
  (some(heights), some(labeled), some(legend)) =
    (height_axis, time_axis, found_legend) else return :refused(problems)
  if not problems.is_empty() { return :refused(problems) }

  title = above.title(page, legend)
  var axis = labeled, undated: Undated? = none
  if for_archive {
    { axis = dating.dated(axis, title, is_cautious) } catch reason { undated = reason }
  }

  :recovered(Plot {
    row: frame.top,
    title,
    mentions: mentions.find_all(page, above, legend),
    heights,
    beaches: legend.beaches,
    snapshots: snapshots_of(page, frame, legend, heights, axis) catch problem {
      return :refused([problem])
    },
    warnings: legend.warnings
      + covered_names.warnings(page, frame, legend)
      + skipped.warnings(page, frame, legend, above.after_legend),
    undated,
  })
}

fn noting<T>(edit problems: List<Problem>, step: fn() -> T fails Problem) -> T? {
  step() catch problem {
    problems.push(problem)
    return none
  }
}

fn legend_of(page: Page, frame: Frame, choice: Choice?) -> Legend {
  paired = choice else fail Problem {
    row: frame.top,
    message: "a legend near this plot may be its neighbor's. Give each plot a legend of its own",
  }

  legend = Legend(paired, frame)
  covered_names.check_uncovered(page, frame, legend)
  legend
}

fn snapshots_of(
  page: Page,
  frame: Frame,
  legend: Legend,
  heights: HeightAxis,
  axis: TimeAxis,
) -> List<Snapshot> {
  claim if succeeds {
    are_snapshots_of(result, marks.find_all(page, frame, legend), legend.beaches, heights)
  }

  found = marks.find_all(page, frame, legend)
  columns = found.group_by(mark => mark.column)
  inked = marks.inked_columns(page, frame)
  axis.times(columns.keys().sorted()).map(time => {
    in_column = columns.get(time.column) else []
    is_crowded = hides_a_seen_beach(in_column, legend)
    Snapshot {
      time,
      readings: legend.beaches.map(beach => {
        reading_of(beach, in_column, heights, inked.has(time.column), is_crowded)
      }),
    }
  })
}

// Each overlap covers two beaches. If too few are missing, it covers one that has another mark too.
fn hides_a_seen_beach(column: [Mark], legend: Legend) -> Bool {
  missing = legend.beaches.count(beach => not column.any(mark => mark.symbol == beach.symbol))
  2 * column.count(mark => legend.overlaps.has(mark.symbol)) > missing
}

fn reading_of(
  beach: Beach,
  column: [Mark],
  heights: HeightAxis,
  is_inked: Bool,
  is_crowded: Bool,
) -> Reading {
  // A beach has a missing value just when its own symbol isn't in the column.
  claim (result is :hidden_or_absent | :absent)
    == not column.any(mark => mark.symbol == beach.symbol)

  // Otherwise, it has the range of each of its own marks, and no more ranges than marks.
  claim if result is :seen(ranges) | :partly_hidden(ranges) {
    ranges.size == column.count(mark => mark.symbol == beach.symbol) and every mark in column {
      if mark.symbol == beach.symbol {
        heights.rows.get(mark.row) is some(range) and ranges.has(range)
      }
    }
  }

  // Those ranges are in the order of the marks.
  claim is_reading_of(result, beach, column, heights)

  ranges =
    column.filter(mark => mark.symbol == beach.symbol).map(mark => heights.range_of(mark.row))
  if ranges.is_empty() {
    return if is_inked { :hidden_or_absent } else { :absent }
  }

  if is_crowded { :partly_hidden(ranges) } else { :seen(ranges) }
}
