// Puts a plot's time axis on the calendar, from its labels and its title.
import time
import ./stamp { Stamp }
import ./timeline { Timeline }
import ./times { TimeAxis }
import ./title

pub table Undated | explanation: Str {
  plain_numbers   | "its time labels are plain numbers"
  no_year         | "its labels have no year, and its title doesn't have just one"
  two_years       | "its labels run into another year"
  misfit          | "its labels fit no scale in its title's year"
  no_date         | "its labels have no date, and its title doesn't have just one day, month and year"
  wrong_weekday   | "its first label's weekday isn't that of its title's date"
}

// Returns the axis with its times in seconds since 1970.
pub fn dated(axis: TimeAxis, heading: Str, is_cautious: Bool) -> TimeAxis {
  stamps = axis.stamps()
  :moment(first_day, _) = stamps[0] else fail Undated.plain_numbers
  dates = match first_day {
    :date(_) => return axis
    :in_year(month, day) => {
      year = title.only_year(heading) else fail Undated.no_year
      in_year(time.Date.of(year, month, day) else fail Undated.misfit, stamps)
    }
    :unnamed | :weekday(_) => {
      date = title.only_date(heading) else fail Undated.no_date
      timeline.starting_on(date, stamps) else fail Undated.wrong_weekday
    }
  }

  axis.refitted(dates, is_cautious) else fail Undated.misfit
}

fn in_year(first: time.Date, stamps: [Stamp]) -> Timeline {
  dates = timeline.starting_on(first, stamps) else fail Undated.misfit
  if dates.values.any(value => timeline.date_at(value)?.year != first.year) {
    fail Undated.two_years
  }

  dates
}
