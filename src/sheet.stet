// Writes what was recovered from plots as CSV, for a spreadsheet or another program.
import csv
import ./number
import ./plot { Plot, Snapshot }
import ./range { Range }
import ./readings { Reading }

pub type Sheet = ranges | bigger

pub fn Sheet.header(self) -> Text {
  rest = match self {
    :ranges => "beach,low,high,unit,status"
    :bigger => "bigger,bigger_low,bigger_high,smaller,smaller_low,smaller_high,unit"
  }

  "file,line,title,time,from,to,{rest}\n"
}

pub fn Sheet.rows(self, file: Str, plot: Plot) -> Text {
  var writer = csv.Writer.for_people(',', line_ending: :lf)
  for snapshot in plot.snapshots {
    time = snapshot.time
    place: List<Text> = [file, "{plot.row + 1}", plot.title, time.name, time.earliest, time.latest]
    rows = match self {
      :ranges => range_rows(plot, snapshot)
      :bigger => bigger_rows(plot, snapshot)
    }

    for row in rows { writer.write_row(copy place + row) }
  }

  writer.take_text()
}

// There's a row for each mark, and one with no numbers for each missing value.
fn range_rows(plot: Plot, snapshot: Snapshot) -> List<List<Text>> {
  var rows = List<List<Text>>()
  for index, reading in snapshot.readings {
    (name, unit) = (plot.beaches[index].name, plot.heights.unit)
    if reading is :seen(ranges) | :partly_hidden(ranges) {
      for range in ranges { rows.push(cells(name, range) + [unit, status(reading)]) }
    } else {
      rows.push([name, "", "", unit, status(reading)])
    }
  }

  rows
}

table status(reading: Reading) -> Str {
  :seen(_)          => "seen"
  :partly_hidden(_) => "partly hidden"
  :hidden_or_absent => "hidden or absent"
  :absent           => "absent"
}

fn bigger_rows(plot: Plot, snapshot: Snapshot) -> List<List<Text>> {
  readings.verdicts(snapshot.readings).map(verdict => {
    var row = List<Text>()
    for index in [verdict.bigger, verdict.smaller] {
      :seen(ranges) =
        snapshot.readings[index] else panic("only beaches that were seen are compared")
      row.append(cells(plot.beaches[index].name, readings.whole_range(ranges)))
    }

    row + [plot.heights.unit]
  })
}

fn cells(beach: Str, range: Range) -> List<Text> {
  [beach, number.format(range.low), number.format(range.high)]
}
