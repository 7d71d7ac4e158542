// A slow, plain broker to test the real one against. It's written from README.md and NOTES.md, and
// has to share no code with the real one, or a slip would change both.
import ./protocol { Refusal }
import ./towns { Report, Row, Town, Trip, midnight }

const hour = 3_600

// One stop of one trip on one day.
pub data Call {
  trip: Trip,
  day: Int,
  index: Size,
  arrival: Int,
  departure: Int,
  is_live: Bool = false,
  has_left: Bool = false,
}

pub fn Call.row(self) -> read Row { @trip.rows[@index] }
pub fn Call.is_last(self) -> Bool { @index == @trip.rows.size - 1 }
pub fn Call.due_in(self) -> Int { midnight(@day) + @row().arrival }
pub fn Call.due_out(self) -> Int { midnight(@day) + @row().departure }

// Riders don't see the layover at a trip's last stop.
pub fn Call.shown_departure(self) -> Int {
  if @is_last() { @arrival } else { @departure }
}

// When a bus that arrived at this time is ready to leave.
fn Call.ready_at(self, arrival: Int) -> Int {
  after_a_full_wait = arrival + (@due_out() - @due_in())
  is_held = @index == 0 or @row().is_timed
  max(arrival, if is_held { @due_out() } else { min(after_a_full_wait, @due_out()) })
}

// When a bus gets here from the call before.
fn Call.reached_from(self, previous: Call) -> Int {
  drive = if @index == 0 { 0 } else { @due_in() - previous.due_out() }
  arrival = previous.departure + drive
  if @index == 0 { max(arrival, @due_in()) } else { arrival }
}

pub data Model {
  town: Town,
  calls: List<Call>,                                  // By day, and then in the order of trips.txt.
  latest: Map<(Int, Int), (Int, Size, Int)> = Map(),  // By bus and day: the time, call and phase.
}

pub fn Model.new(town: Town) -> Model {
  var calls = List<Call>()
  for day in -1..=2 {
    for trip in town.trips.filter(trip => trip.days.has(day)) {
      for index, row in trip.rows {
        arrival = midnight(day) + row.arrival
        calls.push(Call { trip, day, index, arrival, departure: midnight(day) + row.departure })
      }
    }
  }

  Model { town, calls }
}

// The positions of the calls that pass a test.
fn Model.find_calls(self, test: fn(Call) -> Bool) -> List<Size> {
  var found = List<Size>()
  for position, call in @calls {
    if test(call) { found.push(position) }
  }

  found
}

// Returns none if the report is taken.
pub fn Model.report(edit self, report: Report, now: Int) -> Refusal? {
  Report { trip, sequence, phase, time } = report
  if time > now + 60 or time < now - hour { return :bad_time }

  runs = @find_calls(call => call.trip.id == trip and call.row().sequence == sequence)
  nearest = runs.min_by(run => (@calls[run].due_out() - time).abs()) else return :not_running
  named = copy @calls[nearest]
  if (named.due_out() - time).abs() > 12 * hour { return :not_running }

  duty = @find_calls(call => call.trip.bus == named.trip.bus and call.day == named.day)
    .sorted_by(position => (@calls[position].trip.rows[0].departure, @calls[position].index))
  here = duty.find(nearest) else panic("the call is in its bus's day")

  key = (named.trip.bus, named.day)
  var had_arrived = false
  if @latest.get(key) is some(latest) {
    if (time, here, Int(phase)) < latest { return :stale }
    had_arrived = latest.1 == here and latest.2 > 0
  }

  @latest[key] = (time, here, Int(phase))

  var previous: Call? = none
  for step, position in duty {
    edit call = @calls[position]
    call.is_live = true
    call.has_left = step < here or (step == here and phase is :departed)
    reached = previous.map(before => call.reached_from(before)) else call.due_in()
    if step < here {
      call.arrival = min(call.arrival, time)
      call.departure = min(call.departure, time)
    } else if step > here {
      call.arrival = reached
      call.departure = call.ready_at(reached)
    } else if phase is :departed {
      as_late = call.due_in() + (time - call.due_out())
      if not had_arrived { call.arrival = min(max(call.arrival, as_late), time) }
      call.departure = time
    } else {
      if phase is :approaching {
        call.arrival = max(reached, time)
      } else if not had_arrived {
        call.arrival = time
      }

      call.departure = max(call.ready_at(call.arrival), time)
    }

    previous = copy call
  }

  none
}

// The calls that a watch on a stop covers.
pub fn Model.in_view(self, stop: Str, now: Int) -> List<Call> {
  @calls.filter(call => call.row().stop == stop and (call.due_out() - now).abs() <= 12 * hour)
}
