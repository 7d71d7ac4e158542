// The forecasts of all the buses that have reported, or had a run cancelled. Any other bus is taken
// to be on time.
import shared_state { Table, Visitor }
import time { Date }
import ./calendar { ServiceDay, hour }
import ./forecast { Forecast, Phase, PlannedCall, Progress, Times }
import ./protocol { Refusal }
import ./timetable { CallId, StopTime, Timetable, Trip }
import ./windows { cancel_window, report_window, transfer_window, watch_window }

// A report from the future would make every true one stale until then.
const max_seconds_ahead = 60
const max_seconds_behind = hour

// How long before its trip starts a bus may report. Any sooner, and it's likely to be parked after
// the previous day's run.
const max_seconds_before_trip = hour

// How long before it starts a run may be cancelled.
const max_seconds_to_cancel_ahead = 48 * hour

// One vehicle's work on one day. `first_calls` says where each of its trips begins in the forecast.
data Duty { day: ServiceDay, forecast: Forecast, first_calls: Map<Size, Size>, stops: List<Text> }

// The key is a date and a block.
pub type Fleet { duties: Table<(Date, Size), Duty> = Table() }

pub fn Fleet.new() -> Fleet { Fleet {} }

pub fn Fleet.visit_tables(edit self, edit visitor: Visitor) { @duties.visit(edit visitor) }

// The duty that has this run, if its vehicle has a forecast for the day.
fn Fleet.duty_of(self, timetable: Timetable, day: ServiceDay, trip: Size) -> read Duty? {
  @duties.get((day.date, timetable.trips[trip].block))
}

// The duty that has this run, which is added if it's new.
fn Fleet.ensure_duty(edit self, timetable: Timetable, day: ServiceDay, trip: Size) -> edit Duty {
  block = timetable.trips[trip].block
  key = (day.date, block)
  if not @duties.has(key) { @duties.put(key, Duty(timetable, day, block)) }
  @duties.at_to_edit(key)
}

// A call as riders see it now. It's worked out from its StopTime in the timetable, and from its
// PlannedCall and its times in any forecast. `is_live` is false until the bus has reported.
pub data Call {
  id: CallId,
  scheduled: Times,
  expected: Times,
  is_live: Bool = false,
  has_left: Bool = false,
  is_cancelled: Bool = false,
  is_overdue: Bool = false,
}

// Whether riders may wait for this bus in vain.
pub fn Call.is_missing(self) -> Bool { @is_cancelled or @is_overdue }

fn scheduled_times(day: ServiceDay, stop_time: StopTime) -> Times {
  Times {
    arrival: day.start + stop_time.times.arrival,
    departure: day.start + stop_time.times.departure,
  }
}

// The trip has to run on that day.
pub fn Fleet.look_up(self, timetable: Timetable, id: CallId, now: Int) -> Call {
  claim result.id == id
  claim timetable.trips.get(id.trip) is some(trip)
    and trip.stop_times.get(id.index) is some(line)
    and result.scheduled.arrival == id.day.start + line.times.arrival
    and result.scheduled.departure == id.day.start + line.times.departure

  // **A call has its own times from its vehicle's forecast,** or else the timetable's.
  claim match @duties.get((id.day.date, timetable.trips[id.trip].block)) {
    some(duty) => shows_forecast(result, duty, timetable.trips[id.trip], now)
    none => result == Call { id, scheduled: result.scheduled, expected: result.scheduled }
  }

  trip = timetable.trips[id.trip]
  scheduled = scheduled_times(id.day, trip.stop_times[id.index])
  duty = @duty_of(timetable, id.day, id.trip)
    else return Call { id, scheduled, expected: scheduled }

  at = duty.position_of(id)
  is_live = duty.forecast.latest() is not none
  if duty.forecast.is_cancelled(at) {
    return Call { id, scheduled, expected: scheduled, is_live, is_cancelled: true }
  }

  // Time at a trip's last stop is layover, which is no concern of its riders.
  times = duty.forecast.times[at]
  is_last = id.index == trip.stop_times.size - 1
  expected = if is_last { Times { ..times, departure: times.arrival } } else { times }
  Call {
    id,
    scheduled,
    expected,
    is_live,
    has_left: forecast.has_left(duty.forecast.latest(), at),
    is_overdue: is_overdue(duty.forecast.overdue_from(now), at),
  }
}

fn is_overdue(overdue_from: Size?, call: Size) -> Bool {
  overdue_from is some(first) and call >= first
}

pub data Report { trip: Str, sequence: Int, phase: Phase, time: Int }

// A report that has been matched to its call. Only `check_report` makes one.
pub type CheckedReport { id: CallId, phase: Phase, time: Int }

// Fails if the report would be refused. This changes nothing, and so needs no room for a forecast.
pub fn Fleet.check_report(self, timetable: Timetable, report: Report, now: Int) -> CheckedReport
    fails Refusal {
  // **A report is refused unless it's about a run** that's under way or starts within the hour.
  claim if succeeds {
    can_be_about(report, result.id, timetable)
      and result.phase == report.phase
      and result.time == report.time
  }

  id = find_call(timetable, report, now)
  checked = CheckedReport { id, phase: report.phase, time: report.time }
  if @duty_of(timetable, id.day, id.trip) is some(duty) {
    duty.check_report(duty.progress_of(checked))
  }

  checked
}

// Returns the stops at which anything changed. It fails only if another request has changed the
// vehicle's forecast since the check.
pub fn Fleet.report(edit self, timetable: Timetable, report: CheckedReport, now: Int) -> Set<Text>
    fails Refusal {
  edit duty = @ensure_duty(timetable, report.id.day, report.id.trip)
  duty.report(duty.progress_of(report), now)
}

fn Duty.progress_of(self, report: CheckedReport) -> Progress {
  Progress { call: @position_of(report.id), phase: report.phase, time: report.time }
}

// Returns the stops at which anything changed.
fn Duty.report(edit self, progress: Progress, now: Int) -> Set<Text> fails Refusal {
  // **No change goes unnoticed.** A stop that isn't returned looks just as it did.
  claim if succeeds {
    every call, stop in @stops {
      result.has(stop) or looks_the_same(old @forecast, @forecast, call, now)
    }
  }

  claim if succeeds { @forecast.latest() == progress } else { @forecast == old @forecast }

  // **A report about a cancelled run is refused,** even if it's stale too.
  claim if old @forecast.calls.get(progress.call)?.is_run_cancelled == true { fails :cancelled }

  @check_report(progress)
  before = @forecast
  _ = @forecast.report(progress)
  @stops_changed_since(before, now)
}

fn Duty.check_report(self, progress: Progress) fails Refusal {
  if @forecast.calls[progress.call].is_run_cancelled { fail Refusal.cancelled }
  if @forecast.is_stale(progress) { fail Refusal.stale }
}

fn Duty.stops_changed_since(self, before: Forecast, now: Int) -> Set<Text> {
  claim every call, stop in @stops {
    result.has(stop) or looks_the_same(before, @forecast, call, now)
  }

  (latest, earlier) = (@forecast.latest(), before.latest())
  (overdue_from, was_overdue_from) = (@forecast.overdue_from(now), before.overdue_from(now))
  var changed = Set<Text>()
  for call, stop in @stops {
    is_same = @forecast.times[call] == before.times[call]
      and forecast.has_left(latest, call) == forecast.has_left(earlier, call)
      and @forecast.is_cancelled(call) == before.is_cancelled(call)
      and is_overdue(overdue_from, call) == is_overdue(was_overdue_from, call)
    if not is_same { changed.add(stop) }
  }

  changed
}

// A report doesn't give its service day, so it's about the nearest run that fits its time.
fn find_call(timetable: Timetable, report: Report, now: Int) -> CallId fails Refusal {
  if not now - max_seconds_behind <= report.time <= now + max_seconds_ahead {
    fail Refusal.bad_time
  }

  trip = timetable.find_trip(report.trip) else fail Refusal.unknown_trip
  stop_times = timetable.trips[trip].stop_times
  index = stop_times.find_where(line => line.sequence == report.sequence)
    else fail Refusal.unknown_sequence

  due = stop_times[index].times.departure
  opens = timetable.trips[trip].start() - max_seconds_before_trip
  days = timetable.days_between(report.time - report_window, report.time + report_window).filter(
    day => timetable.runs_on(trip, day.date)
      and (day.start + due - report.time).abs() <= report_window
      and report.time >= day.start + opens
  )
  day = days.min_by(day => (day.start + due - report.time).abs()) else fail Refusal.not_running
  CallId { day, trip, index }
}

// A dispatcher's word on one run: that it's cancelled, or that it's restored.
pub data Dispatch { trip: Str, date: Date, is_cancelled: Bool }

// A dispatch that has been matched to its run. Only `check_dispatch` makes one.
pub type CheckedDispatch { day: ServiceDay, trip: Size, is_cancelled: Bool }

// Fails if the dispatch would be refused. This changes nothing, and so needs no room for a
// forecast.
pub fn Fleet.check_dispatch(
  self,
  timetable: Timetable,
  dispatch: Dispatch,
  now: Int,
) -> CheckedDispatch fails Refusal {
  (day, trip) = find_run(timetable, dispatch, now)
  if @duty_of(timetable, day, trip) is some(duty) { duty.check_dispatch(trip) }
  CheckedDispatch { day, trip, is_cancelled: dispatch.is_cancelled }
}

// Returns the stops at which anything changed. It fails only if another request has changed the
// vehicle's forecast since the check.
pub fn Fleet.dispatch(
  edit self,
  timetable: Timetable,
  dispatch: CheckedDispatch,
  now: Int,
) -> Set<Text> fails Refusal {
  edit duty = @ensure_duty(timetable, dispatch.day, dispatch.trip)
  duty.set_cancelled(dispatch.trip, dispatch.is_cancelled, now)
}

fn find_run(timetable: Timetable, dispatch: Dispatch, now: Int) -> (ServiceDay, Size)
    fails Refusal {
  trip = timetable.find_trip(dispatch.trip) else fail Refusal.unknown_trip
  if not timetable.runs_on(trip, dispatch.date) { fail Refusal.not_running }

  day = ServiceDay(dispatch.date, timetable.time_zone)
  starts = day.start + timetable.trips[trip].start()
  if starts > now + max_seconds_to_cancel_ahead { fail Refusal.not_running }
  if day.start + timetable.trips[trip].end() < now - cancel_window { fail Refusal.too_late }
  (day, trip)
}

// Returns the stops at which anything changed.
fn Duty.set_cancelled(edit self, trip: Size, is_cancelled: Bool, now: Int) -> Set<Text>
    fails Refusal {
  // **No change goes unnoticed.** A stop that isn't returned looks just as it did.
  claim if succeeds {
    every call, stop in @stops {
      result.has(stop) or looks_the_same(old @forecast, @forecast, call, now)
    }
  }

  claim if succeeds {
    forecast.is_set_for(trip, is_cancelled, old @forecast.calls, @forecast.calls)
  } else {
    @forecast == old @forecast
  }

  @check_dispatch(trip)
  before = @forecast
  @forecast.set_cancelled(trip, is_cancelled)
  @stops_changed_since(before, now)
}

// A report on a later trip has fixed times that depend on whether this run was skipped.
fn Duty.check_dispatch(self, trip: Size) fails Refusal {
  first = @position_of(CallId { day: @day, trip, index: 0 })
  if @forecast.latest() is some(latest)
      and latest.call > first
      and @forecast.calls[latest.call].trip != trip {
    fail Refusal.too_late
  }
}

// Drops the days that nothing can ask about any more. The furthest back that anything looks is for
// the next bus of the oldest transfer that a watch sees. Reports and cancellations look less far.
pub fn Fleet.forget_past(edit self, timetable: Timetable, now: Int) {
  oldest_departure = now - watch_window
  oldest_arrival = oldest_departure - timetable.longest_dwell
  oldest_next_bus = oldest_arrival - transfer_window
  @duties.retain((_, duty) => duty.day.start + timetable.latest_time >= oldest_next_bus)
}

// How many more calls may need a forecast before the day is over, or overnight, on the next day.
pub fn Fleet.calls_to_come(self, timetable: Timetable, now: Int) -> Int {
  var count = timetable.call_count
  @duties.each((_, duty) => {
    if 0 <= now - duty.day.start <= timetable.latest_time { count -= duty.stops.size }
  })

  max(count, 0)  // Two service days may overlap.
}

fn Duty.new(timetable: Timetable, day: ServiceDay, block: Size) -> Duty {
  // **A vehicle's forecast is laid out from its trips' own lines of the timetable.**
  claim every trip in timetable.block_on(block, day.date) { result.first_calls.has(trip) }
  claim every trip, first in result.first_calls {
    has_lines(result.forecast.calls, result.stops, first, timetable.trips[trip], day)
  }

  var calls = List<PlannedCall>(), first_calls = Map<Size, Size>(), stops = List<Text>()
  for trip in timetable.block_on(block, day.date) {
    invariant every done, first in first_calls {
      done < timetable.trips.size and has_lines(calls, stops, first, timetable.trips[done], day)
    }

    spec earlier = first_calls
    spec start = calls.size
    first_calls[trip] = calls.size
    for index, stop_time in timetable.trips[trip].stop_times {
      invariant stops.size == calls.size and calls.size == start + index
      invariant every done, first in earlier {
        has_lines(calls, stops, first, timetable.trips[done], day)
      }

      invariant every i in 0..index {
        is_line(calls[start + i], stops[start + i], timetable.trips[trip], i, day)
      }

      scheduled = scheduled_times(day, stop_time)
      calls.push(PlannedCall {
        trip,
        scheduled,
        is_timed: stop_time.is_timed,
        starts_trip: index == 0,
      })

      stops.push(stop_time.stop)
    }
  }

  Duty { day, forecast: Forecast(calls), first_calls, stops }
}

// Where a call is in the forecast.
fn Duty.position_of(self, id: CallId) -> Size {
  (@first_calls.get(id.trip) else panic("the trip runs on this day")) + id.index
}

// ## What the claims mean

// Whether a report names this call, within 12 hours of it and at most an hour before its trip.
spec fn can_be_about(report: Report, id: CallId, timetable: Timetable) -> Bool {
  line = timetable.line_of(id) else return false
  first_line = timetable.trips[id.trip].stop_times[0]
  timetable.find_trip(report.trip) == id.trip
    and line.sequence == report.sequence
    and -43_200 <= report.time - (id.day.start + line.times.departure) <= 43_200
    and report.time >= id.day.start + first_line.times.departure - 3_600
}

spec fn shows_forecast(call: Call, duty: Duty, trip: Trip, now: Int) -> Bool {
  first = duty.first_calls.get(call.id.trip) else return false
  at = first + call.id.index
  times = duty.forecast.times.get(at) else return false
  has_departure = call.id.index + 1 < trip.stop_times.size
  call.is_live == (duty.forecast.latest() is not none)
    and call.is_cancelled == duty.forecast.skips(at)
    and if call.is_cancelled {
      call.expected == call.scheduled and not call.has_left and not call.is_overdue
    } else {
      call.expected.arrival == times.arrival
        and call.expected.departure == (if has_departure { times.departure } else { times.arrival })
        and call.has_left == not forecast.is_still_to_leave(duty.forecast.latest(), at)
        and call.is_overdue == is_overdue_by(duty.forecast, at, now)
    }
}

// Whether the vehicle is overdue at this call or at an earlier one.
spec fn is_overdue_by(vehicle: Forecast, call: Int, now: Int) -> Bool {
  any first in 0..=call { vehicle.is_overdue_at(first, now) }
}

spec fn looks_the_same(a: Forecast, b: Forecast, call: Int, now: Int) -> Bool {
  a.times.get(call) == b.times.get(call)
    and a.skips(call) == b.skips(call)
    and is_overdue_by(a, call, now) == is_overdue_by(b, call, now)
    and forecast.is_still_to_leave(a.latest(), call) == forecast.is_still_to_leave(b.latest(), call)
}

// Whether the calls from `first` on are this trip's, on this day.
spec fn has_lines(
  calls: [PlannedCall],
  stops: [Text],
  first: Int,
  trip: Trip,
  day: ServiceDay,
) -> Bool {
  first >= 0
    and first + trip.stop_times.size <= calls.size
    and stops.size == calls.size
    and every i in 0..trip.stop_times.size {
      is_line(calls[first + i], stops[first + i], trip, i, day)
    }
}

spec fn is_line(call: PlannedCall, stop: Text, trip: Trip, index: Int, day: ServiceDay) -> Bool {
  line = trip.stop_times.get(index) else return false
  stop == line.stop
    and call.scheduled.arrival == day.start + line.times.arrival
    and call.scheduled.departure == day.start + line.times.departure
    and call.is_timed == line.is_timed
    and call.starts_trip == (index == 0)
}
