// Projects a bus's delay along the rest of its day. Every time is in seconds since 1970.
import json { Json }

pub data Times { arrival: Int, departure: Int }

// One visit to a stop. A bus that's early waits at a timed stop, and not at any other.
pub data Call { scheduled: Times, is_timed: Bool, starts_trip: Bool }

pub type Phase = approaching | at_stop | departed
pub Phase is Json

// Where a bus was at one time, relative to one of its calls.
pub data Progress { call: Size, phase: Phase, time: Int }

// All the calls that one vehicle makes in a day, through all of its trips, and when it makes them.
pub type Forecast {
  pub readonly calls: List<Call>,
  pub readonly times: List<Times>,
  pub readonly latest: Progress? = none,
}
  claim @times.size == @calls.size and is_in_order(@calls)

  // **Time never runs backward,** at a stop or between two.
  claim every i in 0..@times.size { @times[i].arrival <= @times[i].departure }
  claim every i in 1..@times.size { @times[i - 1].departure <= @times[i].arrival }

  // **A bus is never predicted to leave a timed stop early.**
  claim every i in 0..@times.size {
    if @calls[i].is_timed and is_still_to_leave(@latest, i) {
      @times[i].departure >= @calls[i].scheduled.departure
    }
  }

fn is_in_order(calls: [Call]) -> Bool {
  (every i in 0..calls.size { calls[i].scheduled.arrival <= calls[i].scheduled.departure })
    and every i in 1..calls.size {
      calls[i - 1].scheduled.departure <= calls[i].scheduled.arrival
    }
}

pub fn has_left(latest: Progress?, call: Int) -> Bool {
  claim result == not is_still_to_leave(latest, call)

  progress = latest else return false
  call < progress.call or (call == progress.call and progress.phase is :departed)
}

// The forecast for a bus that hasn't reported yet, which is its timetable.
pub fn Forecast.new(calls: [Call]) -> Forecast {
  require is_in_order(calls)
  claim result.calls == calls and result.latest is none
  claim every i in 0..calls.size { result.times[i] == calls[i].scheduled }

  Forecast { calls: copy calls, times: calls.map(call => call.scheduled) }
}

// The newest report wins even if it puts the bus further back, so that a bus that named the wrong
// trip can correct itself. Of two from the same second, the one that's further along wins.
fn Progress.is_older_than(self, other: Progress) -> Bool {
  (@time, @call, Int(@phase)) < (other.time, other.call, Int(other.phase))
}

// Takes in a report, and predicts every later call again. Returns false if the report is stale.
pub fn Forecast.report(edit self, progress: Progress) -> Bool {
  require progress.call < @calls.size

  // **An old report never undoes a newer one,** and a newer one is always taken.
  claim if old @latest is some(latest) and progress.time != latest.time {
    result == (progress.time > latest.time)
  }

  claim if old @latest is none { result }
  claim if result { @latest == progress and @calls == old @calls } else { self == old self }

  // **The forecast agrees with the report.**
  claim if result { agrees_with(@times[progress.call], progress) }

  // **The delay follows the bus,** and only waiting time shrinks it.
  claim if result {
    every i in progress.call + 1..@calls.size { carries_delay(@calls, @times, i) }
  }

  // **No delay is made up.** The bus is never predicted to get any later than it is now.
  claim if result {
    every i in progress.call..@calls.size {
      departure_delay(@calls, @times, i) <= max(departure_delay(@calls, @times, progress.call), 0)
    }
  }

  if @latest is some(latest) and progress.is_older_than(latest) { return false }
  current = @times_at_report(progress)

  // The bus is past these calls, so any that it didn't report were over by now.
  over_by = min(current.arrival, progress.time)
  for i in 0..progress.call {
    @times[i] = Times {
      arrival: min(@times[i].arrival, over_by),
      departure: min(@times[i].departure, over_by),
    }
  }

  @times[progress.call] = current
  for i in progress.call + 1..@calls.size {
    arrival = next_arrival(@calls[i - 1], @times[i - 1].departure, @calls[i])
    @times[i] = Times { arrival, departure: departure_after(@calls[i], arrival) }
  }

  @latest = progress
  true
}

// The times of the call that a report names.
fn Forecast.times_at_report(self, progress: Progress) -> Times {
  Progress { call: index, phase, time } = progress
  call = @calls[index]
  known_arrival = @times[index].arrival
  has_arrived =
    @latest is some(latest) and latest.call == index and latest.phase is not :approaching

  match phase {
    :approaching => {
      earliest = if index == 0 {
        call.scheduled.arrival
      } else {
        next_arrival(@calls[index - 1], min(@times[index - 1].departure, time), call)
      }

      arrival = max(earliest, time)
      Times { arrival, departure: departure_after(call, arrival) }
    }
    :at_stop => {
      arrival = if has_arrived { min(known_arrival, time) } else { time }
      Times { arrival, departure: max(departure_after(call, arrival), time) }
    }
    :departed => {
      // A bus that only reports leaving late is taken to have arrived as late. Assuming that it
      // came on time would promise its passengers transfers that they may have missed.
      arrival = if has_arrived { known_arrival } else { max(known_arrival, time - call.wait()) }
      Times { arrival: min(arrival, time), departure: time }
    }
  }
}

fn Call.wait(self) -> Int { @scheduled.departure - @scheduled.arrival }

// Driving takes as long as the timetable says. The time between two trips is all waiting.
fn next_arrival(previous: Call, departure: Int, call: Call) -> Int {
  if call.starts_trip { return max(departure, call.scheduled.arrival) }
  departure + (call.scheduled.arrival - previous.scheduled.departure)
}

// A late bus cuts its wait short. An early one waits longer only at a timed stop.
fn departure_after(call: Call, arrival: Int) -> Int {
  if call.is_timed or arrival >= call.scheduled.arrival {
    max(arrival, call.scheduled.departure)
  } else {
    arrival + call.wait()
  }
}

// ## What the claims mean

spec fn is_still_to_leave(latest: Progress?, call: Int) -> Bool {
  progress = latest else return true
  match progress.phase {
    :approaching | :at_stop => call >= progress.call
    :departed => call > progress.call
  }
}

spec fn agrees_with(times: Times, progress: Progress) -> Bool {
  match progress.phase {
    :approaching => times.arrival >= progress.time
    :at_stop => times.arrival <= progress.time <= times.departure
    :departed => times.departure == progress.time
  }
}

spec fn departure_delay(calls: [Call], times: [Times], i: Int) -> Int {
  times[i].departure - calls[i].scheduled.departure
}

// Whether call i has the delay that the bus had on leaving the call before, less any waiting time.
spec fn carries_delay(calls: [Call], times: [Times], i: Int) -> Bool {
  scheduled = calls[i].scheduled
  brought = departure_delay(calls, times, i - 1)
  layover = scheduled.arrival - calls[i - 1].scheduled.departure
  on_arrival = if calls[i].starts_trip { max(brought - layover, 0) } else { brought }
  on_leaving = if on_arrival < 0 and not calls[i].is_timed {
    on_arrival
  } else {
    max(on_arrival - (scheduled.departure - scheduled.arrival), 0)
  }

  times[i].arrival - scheduled.arrival == on_arrival
    and departure_delay(calls, times, i) == on_leaving
}
