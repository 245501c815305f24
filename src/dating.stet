// Puts a plot's time axis on the calendar, from its labels and its title.
import time
import ./stamp { day_seconds }
import ./timeline { Timeline }
import ./times { TimeAxis }
import ./title

pub table Undated | explanation: Str {
  plain_numbers   | "its time labels are plain numbers"
  no_year         | "its labels have no year, and its title doesn't have just one"
  two_years       | "its labels run into another year"
  misfit          | "its labels fit no scale in its title's year"
  no_date         | "its labels have no date, and its title doesn't have just one day, month and year"
  wrong_weekday   | "its first label's weekday isn't that of its title's date"
}

// Returns the axis with its times in seconds since 1970.
pub fn dated(axis: TimeAxis, heading: Str, is_cautious: Bool) -> TimeAxis {
  stamps = axis.stamps()
  :moment(first_day, _) = stamps.anchor else fail Undated.plain_numbers
  dates = match first_day {
    :date(_) => return axis
    :in_year(_, _) => in_title_year(axis, heading)
    :unnamed | :weekday(_) => {
      date = title.only_date(heading) else fail Undated.no_date
      timeline.anchored_on(date, stamps) else fail Undated.wrong_weekday
    }
  }

  axis.refitted(dates, is_cautious) else fail Undated.misfit
}

fn in_title_year(axis: TimeAxis, heading: Str) -> Timeline {
  year = title.only_year(heading) else fail Undated.no_year
  dates = in_year(axis, year) else fail Undated.misfit
  if dates.values.all(value => timeline.date_at(value)?.year == year) { return dates }

  // Clock labels may run over New Year, if the title's own day shows which one that is.
  if not axis.has_day_under() { fail Undated.two_years }
  date = title.only_date(heading) else fail Undated.two_years
  options = [year - 1, year, year + 1].filter_map(each => in_year(axis, each))
  [only] = options.filter(option => has_day(option, date)) else fail Undated.two_years
  only
}

// Returns the labels' dates, given the year of the first one that names its day.
fn in_year(axis: TimeAxis, year: Int) -> Timeline? {
  stamps = axis.stamps()
  :moment(:in_year(month, day), _) = stamps.anchor else return none
  timeline.anchored_on(try time.Date.of(year, month, day), stamps)
}

fn has_day(dates: Timeline, date: time.Date) -> Bool {
  days = dates.values.map(value => value.floor_div(day_seconds))
  days[0] <= date.day_number() <= days[days.size - 1]
}
