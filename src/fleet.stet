// The forecasts of all the buses that have reported. Any other bus is taken to be on time.
import shared_state { Table, Visitor }
import time { Date }
import ./calendar { ServiceDay, hour }
import ./forecast { Call, Forecast, Phase, Progress, Times }
import ./protocol { Refusal }
import ./timetable { StopTime, Timetable, VisitId, reach }

// A report from the future would make every true one stale until then.
const max_seconds_ahead = 60
const max_seconds_behind = hour

// One vehicle's work on one day. `first_calls` says where each of its trips begins in the forecast.
data Duty { day: ServiceDay, forecast: Forecast, first_calls: Map<Size, Size>, stops: List<Text> }

// The key is a date and a block.
pub type Fleet { duties: Table<(Date, Size), Duty> = Table() }

pub fn Fleet.new() -> Fleet { Fleet {} }

pub fn Fleet.visit_tables(edit self, edit visitor: Visitor) { @duties.visit(edit visitor) }

// What's known of a visit. `is_live` is false until the bus has reported.
pub data Visit { id: VisitId, scheduled: Times, expected: Times, is_live: Bool, has_left: Bool }

fn scheduled_times(day: ServiceDay, stop_time: StopTime) -> Times {
  Times {
    arrival: day.start + stop_time.times.arrival,
    departure: day.start + stop_time.times.departure,
  }
}

// The trip has to run on that day.
pub fn Fleet.look_up(self, timetable: Timetable, id: VisitId) -> Visit {
  trip = timetable.trips[id.trip]
  scheduled = scheduled_times(id.day, trip.stop_times[id.index])
  duty = @duties.get((id.day.date, trip.block))
    else return Visit { id, scheduled, expected: scheduled, is_live: false, has_left: false }

  call = duty.call_of(id)
  times = duty.forecast.times[call]

  // Time at a trip's last stop is layover, which is no concern of its riders.
  is_last = id.index == trip.stop_times.size - 1
  expected = if is_last { Times { ..times, departure: times.arrival } } else { times }
  Visit {
    id,
    scheduled,
    expected,
    is_live: true,
    has_left: forecast.has_left(duty.forecast.latest, call),
  }
}

pub data Report { trip: Str, sequence: Int, phase: Phase, time: Int }

// Returns the stops at which anything changed.
pub fn Fleet.report(edit self, timetable: Timetable, report: Report, now: Int) -> Set<Text>
    fails Refusal {
  if not now - max_seconds_behind <= report.time <= now + max_seconds_ahead {
    fail Refusal.bad_time
  }

  id = find_visit(timetable, report)
  block = timetable.trips[id.trip].block
  key = (id.day.date, block)
  if not @duties.has(key) { @duties.put(key, Duty(timetable, id.day, block)) }

  edit duty = @duties.at_to_edit(key)
  before = duty.forecast
  progress = Progress { call: duty.call_of(id), phase: report.phase, time: report.time }
  if not duty.forecast.report(progress) { fail Refusal.stale }

  var changed = Set<Text>()
  for call, stop in duty.stops {
    is_same = duty.forecast.times[call] == before.times[call]
      and forecast.has_left(progress, call) == forecast.has_left(before.latest, call)
    if not is_same { changed.add(stop) }
  }

  changed
}

// A report doesn't give its service day, so it's about the run that's due nearest to its time.
fn find_visit(timetable: Timetable, report: Report) -> VisitId fails Refusal {
  trip = timetable.find_trip(report.trip) else fail Refusal.unknown_trip
  stop_times = timetable.trips[trip].stop_times
  index = stop_times.find_where(line => line.sequence == report.sequence)
    else fail Refusal.unknown_sequence

  due = stop_times[index].times.departure
  days = timetable.days_between(report.time - reach, report.time + reach).filter(
    day => timetable.runs_on(trip, day.date) and (day.start + due - report.time).abs() <= reach
  )
  day = days.min_by(day => (day.start + due - report.time).abs()) else fail Refusal.not_running
  VisitId { day, trip, index }
}

// Drops the days whose calls are all out of reach, even of a report that's slow to come.
pub fn Fleet.forget_past(edit self, timetable: Timetable, now: Int) {
  oldest = now - max_seconds_behind - reach
  @duties.retain((_, duty) => duty.day.start + timetable.latest_time >= oldest)
}

fn Duty.new(timetable: Timetable, day: ServiceDay, block: Size) -> Duty {
  var calls = List<Call>(), first_calls = Map<Size, Size>(), stops = List<Text>()
  for trip in timetable.block_on(block, day.date) {
    first_calls[trip] = calls.size
    for index, stop_time in timetable.trips[trip].stop_times {
      scheduled = scheduled_times(day, stop_time)
      calls.push(Call { scheduled, is_timed: stop_time.is_timed, starts_trip: index == 0 })
      stops.push(stop_time.stop)
    }
  }

  Duty { day, forecast: Forecast(calls), first_calls, stops }
}

fn Duty.call_of(self, id: VisitId) -> Size {
  (@first_calls.get(id.trip) else panic("the trip runs on this day")) + id.index
}
