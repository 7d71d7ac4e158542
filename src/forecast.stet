// Projects a bus's delay along the rest of its day. Every time is in seconds since 1970.
import json { Json }

// How long after it was due to leave a stop a silent bus becomes overdue.
const max_seconds_silent = 180

pub data Times { arrival: Int, departure: Int }

// What the timetable and the dispatchers have planned for one call of a vehicle's day. A bus that's
// early waits at a timed stop, and not at any other.
pub data PlannedCall {
  trip: Size,
  scheduled: Times,
  is_timed: Bool,
  starts_trip: Bool,
  is_run_cancelled: Bool = false,
}

pub type Phase = approaching | at_stop | departed
pub Phase is Json

// Where a bus was at one time, relative to one of its calls.
pub data Progress { call: Size, phase: Phase, time: Int }

// A report that still stands, and the times that it gave its call. That's enough to go back to it,
// since no later report changes the calls before, and the ones after follow from these times.
data Mark { progress: Progress, times: Times }

// All the calls that one vehicle makes in a day, through all of its trips, and when it makes them.
// A cancelled call takes no time, so both of its times are those at which the vehicle skips it.
pub type Forecast {
  pub readonly calls: List<PlannedCall>,
  pub readonly times: List<Times>,
  marks: List<Mark> = [],  // In order, with only the newest for each phase of a call.
}
  claim @times.size == @calls.size and is_in_order(@calls)

  // **Time never runs backward,** at a stop or between two.
  claim every i in 0..@times.size { @times[i].arrival <= @times[i].departure }
  claim every i in 1..@times.size { @times[i - 1].departure <= @times[i].arrival }

  // **A bus is never predicted to leave a timed stop early.**
  claim every i in 0..@times.size {
    if @calls[i].is_timed and is_still_to_leave(@marks.last()?.progress, i) {
      @calls[i].is_run_cancelled or @times[i].departure >= @calls[i].scheduled.departure
    }
  }

  // **The forecast agrees with the latest report.**
  claim if @marks.last()?.progress is some(latest) {
    latest.call < @times.size and agrees_with(@times[latest.call], latest)
  }

  // It can go back to any of its marks, and is now at the last one.
  claim every mark in @marks { can_go_back_to(mark, @calls, @times) }
  claim every j in 0..@marks.size {
    every i in 0..j {
      position(@marks[i].progress) < position(@marks[j].progress)
        and @marks[i].progress.time <= @marks[j].progress.time
    }
  }

  claim match @marks.last() {
    some(mark) => is_projected_from(mark, @calls, @times)
    none => every i in 0..@times.size { @times[i] == @calls[i].scheduled }
  }

pub fn Forecast.latest(self) -> Progress? { @marks.last()?.progress }

fn is_in_order(calls: [PlannedCall]) -> Bool {
  (every i in 0..calls.size { calls[i].scheduled.arrival <= calls[i].scheduled.departure })
    and every i in 1..calls.size {
      calls[i - 1].scheduled.departure <= calls[i].scheduled.arrival
    }
}

pub fn has_left(latest: Progress?, call: Int) -> Bool {
  claim result == not is_still_to_leave(latest, call)

  progress = latest else return false
  call < progress.call or (call == progress.call and progress.phase is :departed)
}

// The forecast for a bus that hasn't reported yet, which is its timetable.
pub fn Forecast.new(calls: [PlannedCall]) -> Forecast {
  require is_in_order(calls)
  claim result.calls == calls and result.latest() is none
  claim every i in 0..calls.size { result.times[i] == calls[i].scheduled }

  Forecast { calls: copy calls, times: calls.map(call => call.scheduled) }
}

// The newest report wins even if it puts the bus further back, so that a bus that named the wrong
// trip can correct itself. Of two from the same second, the one that's further along wins.
fn Progress.is_older_than(self, other: Progress) -> Bool {
  (@time, @call, Int(@phase)) < (other.time, other.call, Int(other.phase))
}

pub fn Forecast.is_stale(self, progress: Progress) -> Bool {
  @latest() is some(latest) and progress.is_older_than(latest)
}

fn Progress.is_beyond(self, other: Progress) -> Bool {
  (@call, Int(@phase)) > (other.call, Int(other.phase))
}

// Takes in a report, which withdraws any that put the bus further along, and predicts every later
// call again. Returns false if the report is stale.
pub fn Forecast.report(edit self, progress: Progress) -> Bool {
  require progress.call < @calls.size and not @calls[progress.call].is_run_cancelled

  // **An old report never undoes a newer one,** and a newer one is always taken.
  claim if (old self).latest() is some(latest) and progress.time != latest.time {
    result == (progress.time > latest.time)
  }

  // Within one second, a report is refused only if it puts the bus further back.
  claim if (old self).latest() is some(latest) and progress.time == latest.time {
    result == (position(progress) >= position(latest))
  }

  claim if (old self).latest() is none { result }
  claim if result { @latest() == progress and @calls == old @calls } else { self == old self }

  // **The reported call has exactly the times that follow from the report.**
  claim if result and (old self).rewound_to(progress) returns before {
    follows_from_report(before, progress, @times[progress.call])
  }

  // A call that the bus has passed keeps its times, unless they're later than the report.
  claim if result and (old self).rewound_to(progress) returns before {
    every i in 0..progress.call {
      @times[i].arrival == min(before.times[i].arrival, progress.time)
        and @times[i].departure == min(before.times[i].departure, progress.time)
    }
  }

  // **The delay follows the bus,** and only waiting time and cancelled calls shrink it.
  claim if result {
    every i in progress.call + 1..@calls.size { carries_delay(@calls, @times, i) }
  }

  // **No delay is made up.** The bus is never predicted to get any later than it is now.
  claim if result {
    every i in progress.call..@calls.size {
      departure_delay(@calls, @times, i) <= max(departure_delay(@calls, @times, progress.call), 0)
    }
  }

  // **Nor is it later anywhere than the report shows,** going by the timetable and the clock.
  claim if result and (old self).rewound_to(progress) returns before {
    every i in progress.call..@calls.size {
      departure_delay(@calls, @times, i) <= most_delay_shown(before, progress)
        and (i == progress.call
          or arrival_delay(@calls, @times, i) <= most_delay_shown(before, progress))
    }
  }

  // The report takes the place of every mark that isn't behind it, and can be undone.
  claim if result { has_moved_to(position(progress), old self, self) }

  if @is_stale(progress) { return false }
  self = @rewound_to(progress)
  current = @times_at_report(progress)

  // The bus is past these calls, so any that it didn't report were over by now.
  over_by = min(current.arrival, progress.time)
  for i in 0..progress.call {
    @times[i] = Times {
      arrival: min(@times[i].arrival, over_by),
      departure: min(@times[i].departure, over_by),
    }
  }

  mark = Mark { progress, times: current }
  project(mark, @calls, edit @times)
  if @marks.last() is some(last) and not progress.is_beyond(last.progress) { _ = @marks.pop() }
  @marks.push(mark)
  true
}

// The forecast as it was before any report put the bus further along than this one does.
fn Forecast.rewound_to(take self, progress: Progress) -> Forecast {
  claim shares_past(result.marks, result, old self, position(progress) + 1)

  // Nothing is withdrawn by a report that doesn't put the bus further back.
  claim if every mark in old @marks { position(mark.progress) <= position(progress) } {
    result == old self
  }

  if not (@latest() is some(latest) and latest.is_beyond(progress)) { return self }
  @marks.truncate(@marks.partition_point(mark => not mark.progress.is_beyond(progress)))
  mark = @marks.last() else return Forecast(@calls)
  project(mark, @calls, edit @times)
  self
}

// Gives a mark's call its times, and predicts every later call from them.
fn project(mark: Mark, calls: [PlannedCall], edit times: [Times]) {
  proved require times.size == calls.size and is_in_order(calls)
  claim is_projected_from(mark, calls, times)
  claim every i in 0..mark.progress.call { times[i] == (old times)[i] }
  claim every i in mark.progress.call + 1..times.size {
    times[i - 1].departure <= times[i].arrival <= times[i].departure
  }

  // A bus whose run is cancelled under it is free from the time of its report.
  Progress { call, time, .. } = mark.progress
  times[call] = if calls[call].is_run_cancelled {
    Times { arrival: min(mark.times.arrival, time), departure: time }
  } else {
    mark.times
  }

  for i in call + 1..calls.size {
    left_at = times[i - 1].departure
    if calls[i].is_run_cancelled {
      times[i] = Times { arrival: left_at, departure: left_at }
    } else {
      arrival = next_arrival(calls[i - 1], left_at, calls[i])
      times[i] = Times { arrival, departure: departure_after(calls[i], arrival) }
    }
  }
}

// The times of the call that a report names.
fn Forecast.times_at_report(self, progress: Progress) -> Times {
  Progress { call: index, phase, time } = progress
  call = @calls[index]
  known_arrival = @times[index].arrival
  has_arrived =
    @latest() is some(latest) and latest.call == index and latest.phase is not :approaching

  match phase {
    :approaching => {
      earliest = if index == 0 {
        call.scheduled.arrival
      } else {
        next_arrival(@calls[index - 1], min(@times[index - 1].departure, time), call)
      }

      arrival = max(earliest, time)
      Times { arrival, departure: departure_after(call, arrival) }
    }
    :at_stop => {
      arrival = if has_arrived { min(known_arrival, time) } else { time }
      Times { arrival, departure: max(departure_after(call, arrival), time) }
    }
    :departed => {
      // A bus that only reports leaving late is taken to have arrived as late. Assuming that it
      // came on time would promise its passengers transfers that they may have missed.
      arrival = if has_arrived { known_arrival } else { max(known_arrival, time - call.wait()) }
      Times { arrival: min(arrival, time), departure: time }
    }
  }
}

fn PlannedCall.wait(self) -> Int { @scheduled.departure - @scheduled.arrival }

// Driving takes as long as the timetable says. The time between two trips is all waiting.
fn next_arrival(previous: PlannedCall, departure: Int, call: PlannedCall) -> Int {
  if call.starts_trip { return max(departure, call.scheduled.arrival) }
  departure + (call.scheduled.arrival - previous.scheduled.departure)
}

// A late bus cuts its wait short. An early one waits longer only at a timed stop.
fn departure_after(call: PlannedCall, arrival: Int) -> Int {
  if call.is_timed or arrival >= call.scheduled.arrival {
    max(arrival, call.scheduled.departure)
  } else {
    arrival + call.wait()
  }
}

// ## Cancelling

// Cancels or restores the vehicle's run of a trip, and predicts every call that's left again.
pub fn Forecast.set_cancelled(edit self, trip: Size, is_cancelled: Bool) {
  // **Just that run is cancelled or restored.**
  claim is_set_for(trip, is_cancelled, old @calls, @calls)

  // Every report still stands, and the calls that the bus has left keep their times.
  claim @marks == old @marks
  claim every i in 0..@times.size {
    is_still_to_leave(@latest(), i) or @times[i] == (old @times)[i]
  }

  for edit call in @calls {
    if call.trip == trip { call.is_run_cancelled = is_cancelled }
  }

  if @marks.last() is some(mark) { project(mark, @calls, edit @times) }
}

pub fn Forecast.is_cancelled(self, call: Size) -> Bool {
  claim result == @skips(call)

  if not @calls[call].is_run_cancelled { return false }
  first_past = @marks.partition_point(mark => not has_left(mark.progress, call))
  mark = @marks.get(first_past) else return true
  @calls[mark.progress.call].trip != @calls[call].trip
}

// ## Silence

// If the vehicle is overdue, returns the first call at which it is.
pub fn Forecast.overdue_from(self, now: Int) -> Size? {
  // **A vehicle is overdue just while it's over 180 seconds late to leave its next call.**
  claim every call in 0..@calls.size { (result == call) == @is_overdue_at(call, now) }
  claim if result is some(call) { call < @calls.size }

  Progress { call, phase, .. } = try @latest()
  is_done = phase is :departed or (phase is :at_stop and @ends_trip(call))
  first = if is_done { call + 1 } else { call }
  next = first + try @calls[first..].find_where(each => not each.is_run_cancelled)

  // Any wait at a trip's last stop is layover, so there the bus is due when it arrives.
  due = if @ends_trip(next) { @times[next].arrival } else { @times[next].departure }
  if now > due + max_seconds_silent { next } else { none }
}

fn Forecast.ends_trip(self, call: Size) -> Bool {
  call + 1 == @calls.size or @calls[call + 1].starts_trip
}

// ## What the claims mean

// Whether this is the first call that the vehicle has yet to make, and it's over 180 seconds late.
pub spec fn Forecast.is_overdue_at(self, index: Int, now: Int) -> Bool {
  times = @times.get(index) else return false
  @is_awaited_at(index)
    and (every i in 0..index { not @is_awaited_at(i) })
    and now - (if is_last_stop(@calls, index) { times.arrival } else { times.departure }) > 180
}

spec fn Forecast.is_awaited_at(self, index: Int) -> Bool {
  latest = @latest() else return false
  call = @calls.get(index) else return false
  is_still_to_leave(latest, index)
    and not call.is_run_cancelled
    and not (latest.call == index and latest.phase is :at_stop and is_last_stop(@calls, index))
}

spec fn is_last_stop(calls: [PlannedCall], index: Int) -> Bool {
  calls.get(index + 1)?.starts_trip != false
}

// Whether a call's run is cancelled, and the first standing report to show that the bus has left
// the call, if there is one, is about another run.
pub spec fn Forecast.skips(self, index: Int) -> Bool {
  call = @calls.get(index) else return false
  call.is_run_cancelled and every j in 0..@marks.size {
    is_first_past = not is_still_to_leave(@marks[j].progress, index)
      and (j == 0 or is_still_to_leave(@marks[j - 1].progress, index))
    if is_first_past { @calls.get(@marks[j].progress.call)?.trip != call.trip }
  }
}

// Whether `after` is `before` with just this trip cancelled or restored.
pub spec fn is_set_for(
  trip: Int,
  is_cancelled: Bool,
  before: [PlannedCall],
  after: [PlannedCall],
) -> Bool {
  after.size == before.size and every i in 0..before.size {
    is_run_cancelled = if before[i].trip == trip {
      is_cancelled
    } else {
      before[i].is_run_cancelled
    }

    after[i] == PlannedCall { ..before[i], is_run_cancelled }
  }
}

// **Cancelling a run and then restoring it leaves the whole forecast as it was.**
pub fn restoring_undoes_cancelling(start: Forecast, trip: Size) -> Bool {
  proved require every call in start.calls { call.trip != trip or not call.is_run_cancelled }
  claim result

  var restored = start
  restored.set_cancelled(trip, true)
  restored.set_cancelled(trip, false)
  proof is_decided_by_its_past(restored, start)
  restored == start
}

// **A withdrawn report leaves no trace.** Once it's corrected, the whole forecast is what it would
// be had it never come. `start` may hold more mistakes, so this covers any number of them, one by
// one.
pub fn leaves_no_trace(start: Forecast, mistake: Progress, correction: Progress) -> Bool {
  proved require position(correction) < position(mistake)
  claim result

  var misled = start, spared = start
  if not misled.report(mistake) { return true }
  spec mistaken = misled
  if not misled.report(correction) { return true }
  if not spared.report(correction) { return false }

  // With or without the mistake, the correction goes back to the same forecast.
  prove mistaken.rewound_to(correction) returns _
  prove start.rewound_to(correction) returns _
  spec a = mistaken.rewound_to(correction)
  spec b = start.rewound_to(correction)
  proof rewind_alike(start, mistaken, a, b, position(mistake), position(correction) + 1)

  // And it goes on from there in the same way.
  prove misled.times[correction.call] == spared.times[correction.call]
  prove every i in 0..correction.call { misled.times[i] == spared.times[i] }
  prove misled.marks == spared.marks
  proof is_decided_by_its_past(misled, spared)
  misled == spared
}

proof fn rewind_alike(
  start: Forecast,
  moved: Forecast,
  a: Forecast,
  b: Forecast,
  at: Int,
  end: Int,
) {
  require end <= at and has_moved_to(at, start, moved)
  require shares_past(a.marks, a, moved, end) and shares_past(b.marks, b, start, end)
  claim a == b

  is_decided_by_its_past(a, b)
}

proof fn is_decided_by_its_past(a: Forecast, b: Forecast) {
  require a.calls == b.calls and a.marks == b.marks
  require if a.latest() is some(latest) {
    every i in 0..latest.call { a.times[i] == b.times[i] }
  }

  claim a == b

  if a.marks.last() is some(mark) { project_alike(mark, a.calls, a.times, b.times, a.calls.size) }
}

proof fn project_alike(mark: Mark, calls: [PlannedCall], a: [Times], b: [Times], end: Int) {
  require is_projected_from(mark, calls, a) and is_projected_from(mark, calls, b)
  require end <= calls.size
  claim every i in mark.progress.call..end { a[i] == b[i] }

  if end > mark.progress.call { project_alike(mark, calls, a, b, end - 1) }
}

pub spec fn is_still_to_leave(latest: Progress?, call: Int) -> Bool {
  progress = latest else return true
  match progress.phase {
    :approaching | :at_stop => call >= progress.call
    :departed => call > progress.call
  }
}

spec fn agrees_with(times: Times, progress: Progress) -> Bool {
  match progress.phase {
    :approaching => times.arrival >= progress.time
    :at_stop => times.arrival <= progress.time <= times.departure
    :departed => times.departure == progress.time
  }
}

// Whether a mark's own times keep the forecast's rules, and the calls before it were over by then.
spec fn can_go_back_to(mark: Mark, calls: [PlannedCall], times: [Times]) -> Bool {
  Progress { call, phase, time } = mark.progress
  call < calls.size
    and times.size == calls.size
    and agrees_with(mark.times, mark.progress)
    and mark.times.arrival <= mark.times.departure
    and (phase is :departed
      or not calls[call].is_timed
      or mark.times.departure >= calls[call].scheduled.departure)
    and every i in 0..call { times[i].departure <= min(mark.times.arrival, time) }
}

spec fn is_projected_from(mark: Mark, calls: [PlannedCall], times: [Times]) -> Bool {
  Progress { call, time, .. } = mark.progress
  cut_short = Times { arrival: min(mark.times.arrival, time), departure: time }
  times.size == calls.size
    and call < calls.size
    and times[call] == (if calls[call].is_run_cancelled { cut_short } else { mark.times })
    and every i in call + 1..calls.size { carries_delay(calls, times, i) }
}

// Whether `after` is `before` with a new last mark, at this position.
spec fn has_moved_to(at: Int, before: Forecast, after: Forecast) -> Bool {
  after.marks.last() is some(mark)
    and position(mark.progress) == at
    and shares_past(after.marks[..after.marks.size - 1], after, before, at)
}

// Whether `kept` has just those of b's marks that come before a position, and the two forecasts
// agree on the calls before those marks.
spec fn shares_past(kept: [Mark], a: Forecast, b: Forecast, end: Int) -> Bool {
  a.calls == b.calls
    and kept.size <= b.marks.size
    and (every i in 0..kept.size { kept[i] == b.marks[i] })
    and (every i in 0..b.marks.size { (i < kept.size) == (position(b.marks[i].progress) < end) })
    and if kept.last() is some(mark) {
      every i in 0..mark.progress.call { a.times[i] == b.times[i] }
    }
}

// How far along its day a report puts the bus.
spec fn position(progress: Progress) -> Int {
  3 * progress.call + match progress.phase {
    :approaching => 0
    :at_stop => 1
    :departed => 2
  }
}

spec fn arrival_delay(calls: [PlannedCall], times: [Times], i: Int) -> Int {
  times[i].arrival - calls[i].scheduled.arrival
}

spec fn departure_delay(calls: [PlannedCall], times: [Times], i: Int) -> Int {
  times[i].departure - calls[i].scheduled.departure
}

// The delay on reaching call i, of a bus that brought this one from the call before.
spec fn delay_on_arrival(calls: [PlannedCall], i: Int, brought: Int) -> Int {
  layover = calls[i].scheduled.arrival - calls[i - 1].scheduled.departure
  if calls[i].starts_trip { max(brought - layover, 0) } else { brought }
}

spec fn delay_on_leaving(call: PlannedCall, on_arrival: Int) -> Int {
  if on_arrival < 0 and not call.is_timed { return on_arrival }
  max(on_arrival - (call.scheduled.departure - call.scheduled.arrival), 0)
}

// Whether call i has the delay that the bus had on leaving the call before, less any waiting time.
// If it's cancelled, neither it nor the drive to it takes any time.
spec fn carries_delay(calls: [PlannedCall], times: [Times], i: Int) -> Bool {
  if calls[i].is_run_cancelled {
    return times[i].arrival == times[i - 1].departure and times[i].departure == times[i].arrival
  }

  on_arrival = delay_on_arrival(calls, i, departure_delay(calls, times, i - 1))
  arrival_delay(calls, times, i) == on_arrival
    and departure_delay(calls, times, i) == delay_on_leaving(calls[i], on_arrival)
}

// Whether these are the times of the call that a report names, given the forecast before it.
spec fn follows_from_report(before: Forecast, progress: Progress, times: Times) -> Bool {
  Progress { call: i, phase, time } = progress
  call = before.calls[i]
  due = call.scheduled
  ready_to_leave = due.departure + delay_on_leaving(call, times.arrival - due.arrival)
  known_arrival = before.times[i].arrival
  had_arrived =
    before.latest() is some(latest) and latest.call == i and latest.phase is :at_stop | :departed

  match phase {
    // The bus has left the call before, if there is one, and hasn't got here yet.
    :approaching => {
      delay = if i == 0 {
        0
      } else {
        left_at = min(before.times[i - 1].departure, time)
        delay_on_arrival(before.calls, i, left_at - before.calls[i - 1].scheduled.departure)
      }

      times.arrival == max(due.arrival + delay, time) and times.departure == ready_to_leave
    }
    :at_stop => times.arrival == (if had_arrived { known_arrival } else { time })
      and times.departure == max(ready_to_leave, time)
    :departed => {
      arrived_as_late = max(known_arrival, due.arrival + (time - due.departure))
      times.arrival == (if had_arrived { known_arrival } else { min(arrived_as_late, time) })
        and times.departure == time
    }
  }
}

// A report shows that a bus is late by as long as it's overdue. One that's still approaching may
// also have the delay that it was already known to have at the call before.
spec fn most_delay_shown(before: Forecast, progress: Progress) -> Int {
  Progress { call: i, phase, time } = progress
  due = before.calls[i].scheduled
  if phase is not :approaching { return max(time - due.departure, 0) }
  known = if i == 0 { 0 } else { departure_delay(before.calls, before.times, i - 1) }
  max(max(time - due.arrival, known), 0)
}
