// Joins many plots into one record of each beach's height, in metres, at each date and time.
import ./disagreement { Account, Disagreement, Source }
import ./filing
import ./plot { Plot }
import ./problem { Problem }
import ./range { Range }
import ./readings { Reading }
import ./units { Unit }

// What one column shows of one beach, in metres. `beach` is its name in small letters, and `plot`
// is a place in the archive's sources.
data Sighting { beach: Text, plot: Size, reading: Reading }

// All that's filed under one time. The window covers its columns' own.
data Filed { window: Range, sightings: List<Sighting> }

pub type Archive {
  sources: List<Source> = [],
  spellings: Map<Text, Text> = Map(),  // how each beach is shown, by its name in small letters
  by_time: Map<Int, Filed> = Map(),
}

// One time's part of the joined record. There's a reading for each beach, with at most one range.
pub data Entry { time: Int, window: Range, beaches: List<Text>, readings: List<Reading> }

pub fn Archive.new() -> Archive { Archive {} }

// Takes a plot that was read for an archive. If it's left out, returns why.
pub fn Archive.add(edit self, file: Str, plot: Plot, fallback: Unit?) -> List<Problem> {
  claim if not result.is_empty() { identical(self, old self) }

  var problems = List<Problem>()
  if plot.undated is some(reason) {
    problems.push(Problem {
      row: plot.row,
      message: "this plot can't be dated: {reason.explanation}",
    })
  }

  unit = units.of(plot.heights.unit, plot.title, fallback, plot.mentions) catch reason {
    message = "this plot has no known unit: {reason.explanation()}"
    return problems + [Problem { row: plot.row, message }]
  }

  if problems.is_empty() { @keep(file, plot, unit) }
  problems
}

fn Archive.keep(edit self, file: Str, plot: Plot, unit: Unit) {
  number = @sources.size
  @sources.push(Source { file, row: plot.row })
  for beach in plot.beaches {
    edit spelling = @spellings.get_or_insert(beach.name.lower_ascii(), beach.name)
    if beach.name > spelling { spelling = beach.name }
  }

  columns = plot.snapshots.map(snapshot => filing.Column {
    time: snapshot.time.value,
    window: snapshot.time.window,
    has_range: snapshot.readings.any(reading => not reading.ranges().is_empty()),
  })

  for index, snapshot in plot.snapshots {
    window = snapshot.time.window
    edit filed =
      @by_time.get_or_insert(filing.filed_time(columns, index), Filed { window, sightings: [] })
    filed.window = filed.window.joined(window)
    for place, reading in snapshot.readings {
      beach = plot.beaches[place].name.lower_ascii()
      filed.sightings.push(Sighting { beach, plot: number, reading: in_metres(reading, unit) })
    }
  }
}

fn in_metres(reading: Reading, unit: Unit) -> Reading {
  claim match reading {
    :seen(_) => result is :seen(_)
    :partly_hidden(_) => result is :partly_hidden(_)
    :hidden_or_absent | :absent => result == reading
  }

  // Each mark's range still holds every height that it did.
  claim result.ranges().size == reading.ranges().size and every index, mark in reading.ranges() {
    result.ranges()[index].low * 10_000 <= unit.exactly(mark.low)
      and unit.exactly(mark.high) <= result.ranges()[index].high * 10_000
  }

  match reading {
    :seen(marks) => :seen(marks.map(mark => unit.in_metres(mark)))
    :partly_hidden(marks) => :partly_hidden(marks.map(mark => unit.in_metres(mark)))
    :hidden_or_absent | :absent => reading
  }
}

// The entries go by time, and each one's beaches by their names in small letters.
pub fn Archive.entries(self) -> List<Entry> {
  @by_time.keys().sorted().map(time => {
    filed = @by_time.get(time) else panic("it's one of the keys")
    (beaches, joined) = by_beach(filed.sightings)
    Entry {
      time,
      window: filed.window,
      beaches: beaches.map(beach => @spelling(beach)),
      readings: joined,
    }
  })
}

// There's at most one for each time and beach, and they go in that order.
pub fn Archive.disagreements(self) -> List<Disagreement> {
  var found = List<Disagreement>()
  for time, filed in @by_time {
    for beach, sightings in filed.sightings.group_by(sighting => sighting.beach) {
      (above, below) = disagreement.find(@accounts(sightings)) else continue
      found.push(Disagreement {
        time,
        beach: @spelling(beach),
        above: above.source,
        below: below.source,
      })
    }
  }

  found.sorted_by(each => (each.time, each.beach.lower_ascii()))
}

// A plot's marks count together, even if they're in several columns or under several spellings.
fn Archive.accounts(self, sightings: [Sighting]) -> List<Account> {
  sightings.group_by(sighting => sighting.plot).filter_map((number, own) => {
    whole = readings.joined(own.map(sighting => sighting.reading))
    Account { source: @sources[number], range: try whole.ranges().first() }
  })
}

fn Archive.spelling(self, beach: Str) -> Text {
  @spellings.get(beach) else panic("each plot's spellings are kept when it's filed")
}

// Returns the beaches that were sighted, in order, and one reading for each.
fn by_beach(sightings: [Sighting]) -> (List<Text>, List<Reading>) {
  // Each beach's reading joins all of its own sightings, and nobody else's.
  claim every sighting in sightings { result.0.has(sighting.beach) }
  claim result.1.size == result.0.size and every index, beach in result.0 {
    own = sightings.filter(sighting => sighting.beach == beach)
    not own.is_empty() and result.1[index] == readings.joined(own.map(sighting => sighting.reading))
  }

  groups = sightings.group_by(sighting => sighting.beach)
  beaches = groups.keys().sorted()
  joined = beaches.map(beach => {
    group = groups.get(beach) else panic("it's one of the keys")
    readings.joined(group.map(sighting => sighting.reading))
  })

  (beaches, joined)
}
