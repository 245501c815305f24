// Writes what was recovered from plots as CSV, for a spreadsheet or another program.
import csv
import ./archive { Entry }
import ./figures { Places }
import ./plot { Plot }
import ./range { Range }
import ./readings { Reading }
import ./timeline

pub type Sheet = ranges | bigger

pub fn Sheet.header(self) -> Text {
  rest = match self {
    :ranges => "beach,low,high,unit,status"
    :bigger => "bigger,bigger_low,bigger_high,smaller,smaller_low,smaller_high,unit"
  }

  "file,line,title,time,from,to,{rest}\n"
}

pub table Sheet.archive_header(self) -> Str {
  :ranges => "time,from,to,beach,low,high,status\n"
  :bigger => "time,from,to,bigger,bigger_low,bigger_high,smaller,smaller_low,smaller_high\n"
}

pub fn Sheet.rows(self, file: Str, plot: Plot, places: Places?) -> Text {
  var output = Output()
  names = plot.beaches.map(beach => beach.name)
  for snapshot in plot.snapshots {
    time = snapshot.time
    prefix: List<Text> = [file, "{plot.row + 1}", plot.title, time.name, time.earliest, time.latest]
    for row in @rows_at(names, snapshot.readings, [plot.heights.unit], places) {
      output.add_row(prefix, row)
    }
  }

  output.take_text()
}

pub fn Sheet.archive_rows(self, entry: Entry, places: Places?) -> Text {
  var output = Output()
  prefix =
    [entry.time, entry.window.low, entry.window.high].map(time => timeline.date_and_time(time))
  for row in @rows_at(entry.beaches, entry.readings, [], places) { output.add_row(prefix, row) }

  output.take_text()
}

// Some rows of CSV. They wait in `writer` until one comes that has to be written without it.
type Output { earlier_rows: Text, writer: csv.Writer }

fn Output.new() -> Output {
  Output { earlier_rows: "", writer: new_writer(for_people: true) }
}

fn Output.take_text(edit self) -> Text { replace(edit @earlier_rows, "") + @writer.take_text() }

// The writer for people quotes a whole row that has a dash after a blank. A name such as
// "Narrabeen - North" is no formula, so it's left bare unless something else in the row needs care.
fn Output.add_row(edit self, prefix: [Text], rest: [Text]) {
  if rest.any(cell => cell.contains(" - ")) {
    undashed = copy prefix + rest.map(cell => cell.replace(" - ", " "))
    if written(undashed, for_people: true) == written(undashed, for_people: false) {
      @earlier_rows.add(@writer.take_text())
      @earlier_rows.add(written(copy prefix + rest, for_people: false))
      return
    }
  }

  @writer.write_row(copy prefix + rest)
}

fn written(row: [Text], for_people: Bool) -> Text {
  var writer = new_writer(for_people)
  writer.write_row(row)
  writer.take_text()
}

fn new_writer(for_people: Bool) -> csv.Writer {
  if for_people {
    csv.Writer.for_people(',', line_ending: :lf)
  } else {
    csv.Writer.for_programs(',', line_ending: :lf)
  }
}

// `unit` is the cell for the unit, if the sheet has one.
fn Sheet.rows_at(
  self,
  names: [Text],
  found: [Reading],
  unit: [Text],
  places: Places?,
) -> List<List<Text>> {
  match self {
    :ranges => range_rows(names, found, unit, places)
    :bigger => bigger_rows(names, found, unit, places)
  }
}

// There's a row for each mark, and one with no numbers for each missing value.
fn range_rows(names: [Text], found: [Reading], unit: [Text], places: Places?) -> List<List<Text>> {
  var rows = List<List<Text>>()
  for index, reading in found {
    name = names[index]
    if reading is :seen(ranges) | :partly_hidden(ranges) {
      for range in ranges {
        rows.push(cells(name, range, places) + unit + [status(reading)])
      }
    } else {
      blank: List<Text> = [name, "", ""]
      rows.push(blank + unit + [status(reading)])
    }
  }

  rows
}

table status(reading: Reading) -> Str {
  :seen(_)          => "seen"
  :partly_hidden(_) => "partly hidden"
  :hidden_or_absent => "hidden or absent"
  :absent           => "absent"
}

fn bigger_rows(names: [Text], found: [Reading], unit: [Text], places: Places?) -> List<List<Text>> {
  readings.verdicts(found).map(verdict => {
    var row = List<Text>()
    for index in [verdict.bigger, verdict.smaller] {
      :seen(ranges) = found[index] else panic("only beaches that were seen are compared")
      row.append(cells(names[index], readings.whole_range(ranges), places))
    }

    row + unit
  })
}

fn cells(beach: Str, range: Range, places: Places?) -> List<Text> {
  (low, high) = figures.of(range, places)
  [beach, low, high]
}
