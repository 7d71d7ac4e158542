// Makes reports and cancellations of the real fleet, for tests to share. The plain model mustn't
// use any of this.
import ./fleet { Dispatch, Fleet, Report }
import ./protocol { Refusal }
import ./samples { at, today }
import ./timetable { Timetable }
import ./towns

// A fleet, with the timetable that it runs. Each change returns the stops that it changed, in
// order.
pub data Buses { timetable: Timetable, fleet: Fleet = Fleet() }

pub fn Buses.new(take timetable: Timetable) -> Buses { Buses { timetable } }

pub fn Buses.report(edit self, report: Report, now: Int) -> List<Text> fails Refusal {
  checked = @fleet.check_report(@timetable, report, now)
  @fleet.report(@timetable, checked, now).keys().sorted()
}

pub fn Buses.dispatch(edit self, dispatch: Dispatch, now: Int) -> List<Text> fails Refusal {
  checked = @fleet.check_dispatch(@timetable, dispatch, now)
  @fleet.dispatch(@timetable, checked, now).keys().sorted()
}

// Cancels or restores today's run of a trip, by default before the day's first bus.
pub fn Buses.cancel(
  edit self,
  trip: Str,
  now: Int = at("05:00:00"),
  is_cancelled: Bool = true,
) -> List<Text> fails Refusal {
  @dispatch(Dispatch { trip, date: today(), is_cancelled }, now)
}

pub fn real_report(report: towns.Report) -> Report {
  Report { trip: report.trip, sequence: report.sequence, phase: report.phase, time: report.time }
}

pub fn real_dispatch(dispatch: towns.Dispatch) -> Dispatch {
  Dispatch { trip: dispatch.trip, date: dispatch.date(), is_cancelled: dispatch.is_cancelled }
}

// Returns none if the request is taken.
pub fn refusal_of<T>(request: fn() -> T fails Refusal) -> Refusal? {
  _ = request() catch refusal { return refusal }
  none
}
