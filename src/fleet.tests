import random
import ./drive { Buses, real_dispatch, real_report, refusal_of }
import ./gtfs
import ./model { Model }
import ./samples { at, example, feed_with }
import ./towns { Town }

// Reports that a bus has just left a stop, and returns the stops that changed.
fn Buses.depart(edit self, trip: Str, sequence: Int, time: Int) -> List<Text> {
  @report(Report { trip, sequence, phase: :departed, time }, time)
}

fn Buses.delay(self, trip: Str, index: Size, date: Str = "2027-01-07") -> Int {
  day = ServiceDay(Date.parse(date) else panic("that isn't a date"), @timetable.time_zone)
  id = CallId { day, trip: @timetable.find_trip(trip) else panic("no trip"), index }
  call = @fleet.look_up(@timetable, id, day.start)
  call.expected.arrival - call.scheduled.arrival
}

test "a delay reaches the same bus's next trip, and no other bus or day" {
  var buses = Buses(example())
  expect buses.depart("R1-0800", 1, at("08:10:00"))
    == ["CENTRO", "HOSPITAL", "MERCADO", "PARQUE", "UNIVERSIDAD"]
  expect buses.delay("R1-0800", 3) == 8 * 60
  expect buses.delay("R1-0835", 1) == 3 * 60
  expect buses.delay("R2-0805", 1) == 0
  expect buses.delay("R1-0835", 1, date: "2027-01-08") == 0
}

test "the stops beyond where a delay is absorbed don't count as changed" {
  var buses = Buses(example())
  expect buses.depart("R1-0800", 1, at("08:02:00")) == ["CENTRO", "MERCADO", "PARQUE"]
}

test "a report after midnight is about the day that the trip belongs to" {
  var feed = feed_with("stop_times.txt", "09:35:00,09:35:00", "23:55:00,23:55:00")
  feed["stop_times.txt"] =
    (feed.get("stop_times.txt") else "").replace("09:45", "24:05").replace("10:10", "24:30")

  var buses = Buses(gtfs.parse(feed))
  _ = buses.depart("R2-0935", 1, at("00:02:00", date: "2027-01-09"))
  expect buses.delay("R2-0935", 2, date: "2027-01-08") == 7 * 60
}

test "a report has to name a call that's due within half a day" {
  var buses = Buses(example())
  expect buses.depart("R9", 1, at("08:00:00")) fails :unknown_trip
  expect buses.depart("R1-0800", each(0, 5, -1), at("08:00:00")) fails :unknown_sequence
  expect buses.depart("R1-0800", 1, at("20:00:01", date: "2027-01-08")) fails :not_running
  _ = buses.depart("R1-0800", 1, at("20:00:00", date: "2027-01-08"))
  expect buses.delay("R1-0800", 1, date: "2027-01-08") == 12 * hour
}

test "a report's time may be an hour behind the broker's, or a minute ahead" {
  var buses = Buses(example())
  report = Report { trip: "R1-0800", sequence: 1, phase: :departed, time: at("08:00:00") }
  expect buses.report(report, at(each("07:58:59", "09:00:01"))) fails :bad_time
  expect buses.report(report, at(each("07:59:00", "09:00:00"))).has("CENTRO")
}

test "a day is forgotten only once all of it is out of reach" {
  var buses = Buses(example())
  _ = buses.depart("R2-0935", 1, at("09:36:00"))
  buses.fleet.forget_past(buses.timetable, at("10:12:00", date: "2027-01-08"))
  expect buses.delay("R2-0935", 2) == 60
  buses.fleet.forget_past(buses.timetable, at("10:12:01", date: "2027-01-08"))
  expect buses.fleet.duties.is_empty()
}

test "room is kept for the calls of each vehicle that has no forecast for the day" {
  var buses = Buses(example())
  expect buses.fleet.calls_to_come(buses.timetable, at("08:00:00")) == 13

  _ = buses.depart("R1-0800", 1, at("08:00:00"))
  tomorrow = Dispatch {
    trip: "R2-0805",
    date: Date { year: 2027, month: 1, day: 8 },
    is_cancelled: true,
  }

  _ = buses.dispatch(tomorrow, at("08:00:00"))
  expect buses.fleet.calls_to_come(buses.timetable, at("10:10:00")) == 6
  expect buses.fleet.calls_to_come(buses.timetable, at("10:10:01")) == 13
  expect buses.fleet.calls_to_come(buses.timetable, at("00:00:00", date: "2027-01-08")) == 10
}

test "a run can be cancelled from 48 hours before it starts until 12 hours after it ends" {
  var buses = Buses(example())
  stops: List<Text> = ["CENTRO", "MERCADO", "PARQUE", "UNIVERSIDAD"]
  expect buses.cancel("R1-0800", at("07:59:59", date: "2027-01-05")) fails :not_running
  expect buses.cancel("R1-0800", at("08:00:00", date: "2027-01-05")) == stops
  expect buses.cancel("R1-0800", at("20:30:00")) == []
  expect buses.cancel("R1-0800", at("20:30:01"), is_cancelled: each(true, false)) fails :too_late
  expect buses.cancel("R1-0800", at("20:30:00"), is_cancelled: false) == stops
}

test "it's too late to cancel a run while a report on a later trip stands" {
  var buses = Buses(example())
  _ = buses.depart("R1-0835", 1, at("08:01:00"))
  expect buses.cancel("R1-0800", at("08:01:00")) fails :too_late
  _ = buses.depart("R1-0800", 2, at("08:05:00"))
  expect buses.cancel("R1-0800", at("08:05:00")) == ["MERCADO", "UNIVERSIDAD"]
}

test "a report about a cancelled run is refused, even if it's stale or its stop was left" {
  var buses = Buses(example())
  _ = buses.depart("R1-0800", 2, at("08:05:00"))
  _ = buses.cancel("R1-0800", at("08:05:00"))
  time = at(each("08:00:00", "08:12:00"))
  expect buses.depart("R1-0800", each(1, 3), time) fails :cancelled
}

test "a request that passed its check is still refused if another has overtaken it" {
  var buses = Buses(example())
  now = at("08:01:00")
  report = Report { trip: "R1-0800", sequence: 1, phase: :departed, time: at("08:00:00") }
  dispatch = Dispatch { trip: "R1-0800", date: samples.today(), is_cancelled: true }
  checked_report = buses.fleet.check_report(example(), report, now)
  checked_dispatch = buses.fleet.check_dispatch(example(), dispatch, now)

  _ = buses.depart("R1-0835", 1, now)
  expect buses.fleet.report(example(), checked_report, now) fails :stale
  expect buses.fleet.dispatch(example(), checked_dispatch, now) fails :too_late
}

// ## Against the plain model

// A call's trip, date and sequence, its arrival and departure, and whether it's live, has left,
// is cancelled and is overdue.
type Seen = (Text, Int, Int, List<Bool>)

fn Fleet.seen_at(self, timetable: Timetable, stop: Str, now: Int) -> List<Seen> {
  timetable.calls_between(stop, now - watch_window, now + watch_window).map(id => {
    Call { expected, is_live, has_left, is_cancelled, is_overdue, .. } =
      @look_up(timetable, id, now)
    name = "{timetable.trips[id.trip].id} {id.day.date} {timetable.stop_time(id).sequence}"
    (name, expected.arrival, expected.departure, [is_live, has_left, is_cancelled, is_overdue])
  })
}

fn Model.seen_at(self, stop: Str, now: Int) -> List<Seen> {
  @in_view(stop, now).map(call => {
    name = "{call.trip.id} {towns.date_of(call.day)} {call.row().sequence}"
    (
      name,
      call.arrival,
      call.shown_departure(),
      [call.is_live, call.has_left, call.is_cancelled, call.is_overdue(now)],
    )
  })
}

test "in any town, whatever is reported or cancelled, each stop has the model's times" (seed: u64) {
  var rng = random.new(seed)
  town = Town(edit rng)
  var buses = Buses(gtfs.parse(town.feed())), model = Model(town), now = town.start(edit rng)
  dispatch_rate = towns.pick(edit rng, [0.0, 0.15, 0.3])
  for _ in 0..60 {
    if rng.chance(0.4) {
      now = towns.later(edit rng, now)
      buses.fleet.forget_past(buses.timetable, now)
    }

    if rng.chance(dispatch_rate) {
      dispatch = town.dispatch(edit rng)
      expect refusal_of(() => buses.dispatch(real_dispatch(dispatch), now))
        == model.dispatch(dispatch, now)
    } else {
      report = town.report(edit rng, now)
      expect refusal_of(() => buses.report(real_report(report), now)) == model.report(report, now)
    }

    for stop in towns.stops {
      expect buses.fleet.seen_at(buses.timetable, stop, now).sorted()
        == model.seen_at(stop, now).sorted()
    }
  }
}
