// Writes what was recovered from a plot or an archive, for people to read.
import printf
import unicode
import ./archive { Entry }
import ./figures { Places }
import ./plot { Plot }
import ./range { Range }
import ./readings { Reading }
import ./tally
import ./timeline

pub fn text(file: Str, plot: Plot, places: Places?) -> Text {
  title = if plot.title.is_empty() { "" } else { ": {plot.title}" }
  heading = printf.replace_control_chars("{file}, line {plot.row + 1}{title}")
  "{heading}\n{scale_text(plot)}\n\n{ranges_table(plot, places)}\n{bigger_table(plot)}"
}

fn scale_text(plot: Plot) -> Text {
  axis = plot.heights
  unit = if axis.unit.is_empty() { "" } else { " in {axis.unit}," }
  kinds = axis.kinds.map(kind => kind.adjective).join(" or ")
  widened = if axis.is_exact { "" } else { " The ranges allow for labels anywhere in their rows." }
  "Heights are{unit} on a {kinds} scale.{widened}"
}

fn ranges_table(plot: Plot, places: Places?) -> Text {
  var header: List<Text> = ["Time", "From", "To"]
  header.append(plot.beaches.map(beach => beach.name))
  var rows: List<List<Text>> = [header]
  for snapshot in plot.snapshots {
    time = snapshot.time
    cells: List<Text> = [time.name, time.earliest, time.latest]
    rows.push(cells + snapshot.readings.map(reading => reading_text(reading, places)))
  }

  unicode.format_table(rows, [])
}

fn bigger_table(plot: Plot) -> Text {
  names = plot.beaches.map(beach => beach.name)
  verdicts_text(
    plot.snapshots.flat_map(snapshot => verdict_rows(snapshot.time.name, names, snapshot.readings))
  )
}

pub fn archive_text(entries: [Entry]) -> Text {
  verdicts = verdicts_text(entries.flat_map(entry => {
    verdict_rows(timeline.date_and_time(entry.time), entry.beaches, entry.readings)
  }))

  pairs = tally.of(entries)
  if pairs.is_empty() { return verdicts }
  var rows: List<List<Text>> = [["Beach", "Against", "Bigger", "Smaller", "Too close"]]
  for pair in pairs {
    rows.push([pair.beach, pair.against, "{pair.bigger}", "{pair.smaller}", "{pair.too_close}"])
  }

  "{verdicts}\n{unicode.format_table(rows, [])}"
}

fn verdict_rows(time: Str, names: [Text], found: [Reading]) -> List<List<Text>> {
  readings.verdicts(found)
    .map(verdict => [time, "{names[verdict.bigger]} over {names[verdict.smaller]}"])
}

fn verdicts_text(rows: [List<Text>]) -> Text {
  if rows.is_empty() { return "No beach was definitely bigger than another.\n" }
  "Definitely bigger:\n{unicode.format_table(rows, [])}"
}

fn reading_text(reading: Reading, places: Places?) -> Text {
  match reading {
    :seen(ranges) => ranges_text(ranges, places)
    :partly_hidden(ranges) => "{ranges_text(ranges, places)} (partly hidden)"
    :hidden_or_absent => "missing (hidden or absent)"
    :absent => "missing (absent)"
  }
}

fn ranges_text(ranges: [Range], places: Places?) -> Text {
  ranges.map(range => figures.of(range, places)).map(((low, high)) => "{low} to {high}").join(", ")
}
