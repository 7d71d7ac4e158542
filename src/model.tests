// A slow, plain broker to test the real one against. It's written from README.md and NOTES.md, and
// has to share no code with the real one, or a slip would change both.
import time { Date }
import zone
import ./forecast { Phase }
import ./protocol { Message, Refusal, StopNotice, TransferNotice, WatchStop, WatchTransfer }
import ./towns { Dispatch, Report, Row, Town, Trip, midnight }

const hour = 3_600

// One stop of one trip on one day.
pub data Call {
  trip: Trip,
  day: Int,
  index: Size,
  arrival: Int,
  departure: Int,
  is_live: Bool = false,
  has_left: Bool = false,
  is_cancelled: Bool = false,
  overdue_after: Int? = none,
}

pub fn Call.row(self) -> read Row { @trip.rows[@index] }
pub fn Call.is_last(self) -> Bool { @index == @trip.rows.size - 1 }
pub fn Call.due_in(self) -> Int { midnight(@day) + @row().arrival }
pub fn Call.due_out(self) -> Int { midnight(@day) + @row().departure }

pub fn Call.is_overdue(self, now: Int) -> Bool { @overdue_after is some(time) and now > time }

// Riders don't see the layover at a trip's last stop.
pub fn Call.shown_departure(self) -> Int {
  if @is_last() { @arrival } else { @departure }
}

// When a bus that arrived at this time is ready to leave.
fn Call.ready_at(self, arrival: Int) -> Int {
  after_a_full_wait = arrival + (@due_out() - @due_in())
  is_held = @index == 0 or @row().is_timed
  max(arrival, if is_held { @due_out() } else { min(after_a_full_wait, @due_out()) })
}

// When a bus gets here, if it was done with the calls before at this time.
fn Call.reached_from(self, free_at: Int) -> Int {
  if @index == 0 { return max(free_at, @due_in()) }
  free_at + @row().arrival - @trip.rows[@index - 1].departure
}

// A report that was taken. `here` is a position among the calls of its bus's day.
data Sighting { time: Int, here: Size, phase: Phase }

fn Sighting.place(self) -> (Size, Int) { (@here, Int(@phase)) }

pub data Model {
  town: Town,
  calls: List<Call>,                                  // By day, and then in the order of trips.txt.
  believed: Map<(Int, Int), List<Sighting>> = Map(),  // By bus and day, and oldest first.
  cancelled: Set<(Text, Int)> = Set(),                // By trip and day.
}

pub fn Model.new(town: Town) -> Model {
  var calls = List<Call>()
  for day in -1..=2 {
    for trip in town.trips.filter(trip => trip.days.has(day)) {
      for index, row in trip.rows {
        arrival = midnight(day) + row.arrival
        calls.push(Call { trip, day, index, arrival, departure: midnight(day) + row.departure })
      }
    }
  }

  Model { town, calls }
}

// The positions of the calls that pass a test.
fn Model.find_calls(self, test: fn(Call) -> Bool) -> List<Size> {
  var found = List<Size>()
  for position, call in @calls {
    if test(call) { found.push(position) }
  }

  found
}

// The positions of one bus's calls on one day, in order.
fn Model.duty(self, bus: Int, day: Int) -> List<Size> {
  @find_calls(call => call.trip.bus == bus and call.day == day)
    .sorted_by(position => (@calls[position].trip.rows[0].departure, @calls[position].index))
}

// Returns none if the report is taken.
pub fn Model.report(edit self, report: Report, now: Int) -> Refusal? {
  Report { trip, sequence, phase, time } = report
  if time > now + 60 or time < now - hour { return :bad_time }

  runs = @find_calls(call => call.trip.id == trip and call.row().sequence == sequence)
    .filter(run => midnight(@calls[run].day) + @calls[run].trip.rows[0].departure - time <= hour)
  nearest = runs.min_by(run => (@calls[run].due_out() - time).abs()) else return :not_running
  named = copy @calls[nearest]
  if (named.due_out() - time).abs() > 12 * hour { return :not_running }
  if @cancelled.has((trip, named.day)) { return :cancelled }

  duty = @duty(named.trip.bus, named.day)
  here = duty.find(nearest) else panic("the call is in its bus's day")

  key = (named.trip.bus, named.day)
  seen = Sighting { time, here, phase }
  earlier = copy @believed.get(key) else []
  if earlier.any(other => (time, seen.place()) < (other.time, other.place())) { return :stale }
  @believed[key] = earlier.filter(other => other.place() <= seen.place()) + [seen]
  @work_out(named.trip.bus, named.day)
  none
}

// Returns none if the run is cancelled or restored.
pub fn Model.dispatch(edit self, dispatch: Dispatch, now: Int) -> Refusal? {
  day = dispatch.day
  trip = copy @town.trips.first_where(trip => trip.id == dispatch.trip) else return :unknown_trip
  start = trip.rows[0].departure
  if not trip.days.has(day) or midnight(day) + start - now > 48 * hour { return :not_running }
  if now - (midnight(day) + trip.rows[trip.rows.size - 1].arrival) > 12 * hour { return :too_late }

  duty = @duty(trip.bus, day)
  believed = copy @believed.get((trip.bus, day)) else []
  if believed.any(seen => @calls[duty[seen.here]].trip.rows[0].departure > start) {
    return :too_late
  }

  @cancelled.swap_remove((trip.id, day))
  if dispatch.is_cancelled { @cancelled.add((trip.id, day)) }
  @work_out(trip.bus, day)
  none
}

// A day is worked out afresh, from the timetable, the cancellations and the reports that are still
// believed.
fn Model.work_out(edit self, bus: Int, day: Int) {
  duty = @duty(bus, day)
  believed = copy @believed.get((bus, day)) else []
  for position in duty {
    edit call = @calls[position]
    call.arrival = call.due_in()
    call.departure = call.due_out()
    call.is_cancelled = false
    call.overdue_after = none
  }

  for at, sighting in believed {
    had_arrived =
      believed[..at].any(other => other.here == sighting.here and other.phase is not :approaching)
    @follow(duty, sighting, had_arrived)
  }

  for step, position in duty {
    trip = copy @calls[position].trip.id
    was_left = believed.any(
      seen => @calls[duty[seen.here]].trip.id == trip
        and seen.place() >= (step, Int(Phase.departed))
    )
    if was_left or not @cancelled.has((trip, day)) { continue }

    edit call = @calls[position]
    call.is_cancelled = true
    call.has_left = false
    call.arrival = call.due_in()
    call.departure = call.due_out()
  }

  if believed.last() is some(latest) { @set_deadline(duty, latest) }
}

// Says when the calls that a bus has yet to make become overdue, if it stays silent.
fn Model.set_deadline(edit self, duty: [Size], latest: Sighting) {
  awaited = duty.filter(position => {
    call = @calls[position]
    has_ended_here = call.is_last() and position == duty[latest.here] and latest.phase is :at_stop
    not (call.is_cancelled or call.has_left or has_ended_here)
  })

  deadline = awaited.first().map(first => @calls[first].shown_departure() + 180)
  for position in awaited { @calls[position].overdue_after = deadline }
}

fn Model.follow(edit self, duty: [Size], sighting: Sighting, had_arrived: Bool) {
  Sighting { time, here, phase } = sighting
  var left_at: Int? = none, layover_start: Int? = none
  for step, position in duty {
    is_run_cancelled = @cancelled.has((@calls[position].trip.id, @calls[position].day))
    edit call = @calls[position]
    call.is_live = true
    call.has_left = step < here or (step == here and phase is :departed)
    free_at = if call.index == 0 { layover_start } else { left_at }
    reached = free_at.map(free => call.reached_from(free)) else call.due_in()
    if step < here {
      call.arrival = min(call.arrival, time)
      call.departure = min(call.departure, time)
    } else if step > here {
      call.arrival = reached
      call.departure = call.ready_at(reached)
    } else if phase is :departed {
      as_late = call.due_in() + (time - call.due_out())
      if not had_arrived { call.arrival = min(max(call.arrival, as_late), time) }
      call.departure = time
    } else {
      if phase is :approaching {
        call.arrival = max(reached, time)
      } else if not had_arrived {
        call.arrival = time
      }

      call.departure = max(call.ready_at(call.arrival), time)
    }

    left_at = call.departure
    if not is_run_cancelled {
      layover_start = call.departure
    } else if step == here {
      layover_start = time
    }
  }
}

// The calls that a watch on a stop covers.
pub fn Model.in_view(self, stop: Str, now: Int) -> List<Call> {
  @calls.filter(call => call.row().stop == stop and (call.due_out() - now).abs() <= 12 * hour)
}

// ## Watches

pub type Request = stop(WatchStop) | transfer(WatchTransfer)

// What a notice says. A stop's flag is `departed`, and a transfer's is `possible`.
data Said {
  arrival: Int,
  departure: Int,
  flag: Bool,
  cancelled: Bool = false,
  overdue: Bool = false,
  next: Call? = none,
}

// `said` is by trip, day and sequence.
pub data Watch { number: Int, request: Request, said: Map<(Text, Int, Int), Said> = Map() }

fn Call.key(self) -> (Text, Int, Int) { (@trip.id, @day, @row().sequence) }
fn Call.date(self) -> Date { Date.parse(towns.date_of(@day)) else panic("that's a date") }

fn Call.lets_off(self, route: Str) -> Bool {
  @trip.route == route and @row().drops_off and @index > 0
}

fn Call.lets_on(self, wanted: WatchTransfer) -> Bool {
  if wanted.to_direction is some(direction) and @trip.direction != Int(direction) { return false }
  @trip.route == wanted.to_route and @row().picks_up and not @is_last()
}

fn Call.is_for_riders(self) -> Bool {
  (@row().drops_off and @index > 0) or (@row().picks_up and not @is_last())
}

fn Said.differs_from(self, other: Said, threshold: Int) -> Bool {
  (@flag, @cancelled, @overdue) != (other.flag, other.cancelled, other.overdue)
    or max((@arrival - other.arrival).abs(), (@departure - other.departure).abs()) >= threshold
    or match (@next, other.next) {
      (some(a), some(b)) => a.key() != b.key() or (a.departure - b.departure).abs() >= threshold
      (none, none) => false
      else => true
    }
}

// How long after its time something may still be announced for the first time.
fn Said.grace(self) -> Int {
  if @cancelled or @overdue { 30 * 60 } else { 5 * 60 }
}

fn local(time: Int) -> Text {
  zone.format("%FT%T-06:00", Moment.from_seconds(time - 6 * hour))
}

fn Model.is_at(self, stop: Str, place: Str) -> Bool {
  stop == place or @town.station_by_stop.get(stop) == place
}

// The strictest of the walks that are given for the two stops or their stations.
pub fn Model.walk(self, from: Str, to: Str) -> Int? {
  var longest: Int? = if from == to { 0 } else { none }
  for (start, end), walk in @town.walks {
    if @is_at(from, start) and @is_at(to, end) { longest = max(longest else 0, try walk) }
  }

  longest
}

// Whether one call ends a trip, and the other starts its bus's next trip that day, at the same
// stop.
fn Model.stays_on_board(self, from: Call, to: Call) -> Bool {
  from.is_last()
    and to.index == 0
    and (from.row().stop, from.trip.bus, from.day) == (to.row().stop, to.trip.bus, to.day)
    and from.due_in() <= to.due_out()
    and not @calls.any(
      call => (call.trip.bus, call.day, call.index) == (to.trip.bus, to.day, 0)
        and from.due_in() <= call.due_out() < to.due_out()
    )
}

fn Model.walk_between(self, from: Call, to: Call) -> Int {
  if @stays_on_board(from, to) { return 0 }
  @walk(from.row().stop, to.row().stop) else panic("the watch was allowed")
}

// Whether a rider who wants this margin makes it, by the predicted times. One who stays on board
// always has enough to spare.
fn Model.makes_it(self, from: Call, to: Call, margin: Int) -> Bool {
  to_spare = to.departure - from.arrival - @walk_between(from, to)
  to_spare >= margin or (to_spare >= 0 and @stays_on_board(from, to))
}

// Returns none if the watch is allowed.
pub fn Model.refusal_of(self, request: Request) -> Refusal? {
  match request {
    :stop(wanted) => if @has_stop(wanted.stop) { none } else { :unknown_stop }
    :transfer(wanted) => {
      if not (@has_stop(wanted.from_stop) and @has_stop(wanted.to_stop)) { return :unknown_stop }
      is_served = @calls.any(
        call => call.row().stop == wanted.from_stop and call.lets_off(wanted.from_route)
      ) and @calls.any(call => call.row().stop == wanted.to_stop and call.lets_on(wanted))
      if not is_served {
        :not_served
      } else if @walk(wanted.from_stop, wanted.to_stop) is none {
        :no_walk
      } else {
        none
      }
    }
  }
}

fn Model.has_stop(self, stop: Str) -> Bool { @calls.any(call => call.row().stop == stop) }

// The notices that are due now, in no particular order.
pub fn Watch.notices(edit self, model: Model, now: Int) -> List<Message> {
  match copy @request {
    :stop(wanted) => @stop_notices(model, wanted, now)
    :transfer(wanted) => @transfer_notices(model, wanted, now)
  }
}

fn Watch.stop_notices(edit self, model: Model, wanted: WatchStop, now: Int) -> List<Message> {
  var notices = List<Message>()
  for call in model.in_view(wanted.stop, now).filter(call => call.is_for_riders()) {
    truth = Said {
      arrival: call.arrival,
      departure: call.shown_departure(),
      flag: call.has_left,
      cancelled: call.is_cancelled,
      overdue: call.is_overdue(now),
    }

    planned = Said {
      arrival: call.due_in(),
      departure: call.due_out(),
      flag: false,
      overdue: truth.overdue,
    }

    is_due = if @said.get(call.key()) is some(said) {
      truth.differs_from(said, wanted.threshold)
    } else {
      not call.has_left
        and truth.departure >= now - truth.grace()
        and (truth.arrival <= now + hour or truth.differs_from(planned, wanted.threshold))
    }

    if not is_due { continue }
    @said[call.key()] = truth
    notices.push(:stop(StopNotice {
      watch: @number,
      route: call.trip.route,
      trip: call.trip.id,
      date: call.date(),
      sequence: u32(call.row().sequence),
      arrival: local(truth.arrival),
      departure: if call.is_last() { none } else { local(truth.departure) },
      delay: if call.is_last() {
        call.arrival - call.due_in()
      } else {
        call.departure - call.due_out()
      },
      live: call.is_live,
      departed: call.has_left,
      cancelled: call.is_cancelled,
      overdue: call.is_overdue(now),
    }))
  }

  notices
}

fn Watch.transfer_notices(
  edit self,
  model: Model,
  wanted: WatchTransfer,
  now: Int,
) -> List<Message> {
  departures =
    model.calls.filter(call => call.row().stop == wanted.to_stop and call.lets_on(wanted))

  var notices = List<Message>()
  for from in model.in_view(wanted.from_stop, now)
      .filter(call => call.lets_off(wanted.from_route)) {
    others = departures.filter(call => (call.trip.id, call.day) != (from.trip.id, from.day))
    in_time = others.filter(
      call => model.walk_between(from, call) <= call.due_out() - from.due_in() <= 12 * hour
    )
    to = in_time.min_by(call => call.due_out()) else continue
    walk = model.walk_between(from, to)
    cancelled = from.is_cancelled or to.is_cancelled
    possible = model.makes_it(from, to, wanted.margin) and not cancelled
    catchable = others.filter(
      call => not (possible or from.is_cancelled or call.is_cancelled)
        and (call.due_out() - from.due_in()).abs() <= 12 * hour
        and model.makes_it(from, call, wanted.margin)
    )
    truth = Said {
      arrival: from.arrival,
      departure: to.departure,
      flag: possible,
      cancelled,
      overdue: from.is_overdue(now) or to.is_overdue(now),
      next: catchable.min_by(call => call.departure),
    }

    planned = Said {
      arrival: from.due_in(),
      departure: to.due_out(),
      flag: true,
      overdue: truth.overdue,
    }

    is_due = if @said.get(from.key()) is some(said) {
      truth.differs_from(said, wanted.threshold)
    } else {
      max(truth.arrival, truth.departure) >= now - truth.grace()
        and (truth.arrival <= now + hour or truth.differs_from(planned, wanted.threshold))
    }

    if not is_due { continue }
    @said[from.key()] = truth
    notices.push(:transfer(TransferNotice {
      watch: @number,
      from_trip: from.trip.id,
      date: from.date(),
      sequence: u32(from.row().sequence),
      to_trip: to.trip.id,
      arrival: local(truth.arrival),
      departure: local(truth.departure),
      walk: u32(walk),
      possible: truth.flag,
      cancelled,
      overdue: truth.overdue,
      next_trip: truth.next?.trip.id,
      next_departure: truth.next.map(call => local(call.departure)),
    }))
  }

  notices
}
