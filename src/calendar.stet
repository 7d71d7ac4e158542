// Which dates a trip runs on, and when each date's service begins.
import time { Date }
import zone { Zone }

pub const hour = 3_600  // in seconds

// A timetable's times count from `start`, which is in seconds since 1970. They may run past 24:00.
pub data ServiceDay { date: Date, start: Int }

// As in GTFS, a day starts 12 hours before noon. That's midnight, unless the clocks change.
pub fn ServiceDay.new(date: Date, time_zone: Zone) -> ServiceDay {
  noon = time.TimeOfDay { hour: 12, minute: 0, second: 0, ms: 0 }
  moment = match time_zone.to_moment(zone.LocalTime { date, time: noon }) {
    :unique(only) | :ambiguous(only, _) | :skipped(only, _) => only
  }

  ServiceDay { date, start: moment.seconds() - 12 * hour }
}

// The dates on which some trips run. An exception overrides the weekly pattern, either way.
pub data Service { weekly: Weekly? = none, exceptions: Map<Date, Bool> = Map() }

// `weekdays` begins with Monday, and both dates are included.
pub data Weekly { weekdays: List<Bool>, first: Date, last: Date } where weekdays.size == 7

pub fn Service.runs_on(self, date: Date) -> Bool {
  if @exceptions.get(date) is some(runs) { return runs }
  weekly = @weekly else return false
  weekly.first <= date <= weekly.last and weekly.weekdays[date.weekday() - 1]
}

// Returns none if it never runs.
pub fn Service.last_date(self) -> Date? {
  var dates = @exceptions.keys()
  if @weekly is some(weekly) {
    // Each exception can take away only one week's run.
    last = weekly.last.day_number()
    first = max(weekly.first.day_number(), last - 7 * (@exceptions.size + 1))
    dates.append(Date.from_day_number(first).through(weekly.last))
  }

  dates.filter(date => @runs_on(date)).max()
}

pub fn Service.shares_a_date_with(self, other: Service) -> Bool {
  if @exceptions.any((date, runs) => runs and other.runs_on(date)) { return true }
  if other.exceptions.any((date, runs) => runs and @runs_on(date)) { return true }

  mine = @weekly else return false
  theirs = other.weekly else return false
  if not any i in 0..7 { mine.weekdays[i] and theirs.weekdays[i] } { return false }

  // They share a weekday, so only exceptions can keep this going for more than a week.
  for number in max(mine.first, theirs.first).day_number()..=min(mine.last, theirs.last)
      .day_number() {
    date = Date.from_day_number(number)
    if @runs_on(date) and other.runs_on(date) { return true }
  }

  false
}
