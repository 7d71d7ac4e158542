import random
import ./drive { Buses, real_report }
import ./fleet { Report }
import ./forecast { Phase }
import ./gtfs { Feed }
import ./samples { at, clock, example, feed_with }
import ./towns { Town }

// R1-0800 arrives at 08:10, and R2-0805 leaves at 08:15. The walk leaves 30 seconds to spare.
const at_the_market = WatchTransfer {
  from_route: "R1",
  from_stop: "MERCADO",
  to_route: "R2",
  to_stop: "MERCADO-SUR",
  threshold: 600,
}

type Scene { watch: TransferWatch, buses: Buses }

fn watching(feed: Feed = samples.feed()) -> Scene {
  timetable = gtfs.parse(feed)
  Scene { watch: TransferWatch(timetable, at_the_market), buses: Buses(timetable) }
}

fn Scene.notices(edit self, now: Int) -> List<Text> {
  @watch.catch_up(@watch.look(@buses.timetable, @buses.fleet, now), now).map(transfer => {
    verdict = if transfer.is_possible { "possible" } else { "broken" }
    "{clock(transfer.arrival())} {clock(transfer.departure())} {verdict}"
  })
}

// Returns the notices that follow from a report.
fn Scene.report(edit self, trip: Str, sequence: Int, phase: Phase, time: Str) -> List<Text> {
  _ = @buses.report(Report { trip, sequence, phase, time: at(time) }, at(time))
  @notices(at(time))
}

test "one second too many breaks a transfer, which is announced once" {
  var scene = watching()
  expect scene.notices(at("08:00:00")) == ["08:10:00 08:15:00 possible"]
  expect scene.report("R1-0800", 1, :at_stop, "08:00:30") == []
  expect scene.report("R1-0800", 1, :at_stop, "08:00:31") == ["08:10:31 08:15:00 broken"]
  expect scene.report("R1-0800", 1, :departed, "08:01:00") == []
}

test "a transfer is possible again if the other bus is late too" {
  var scene = watching()
  expect scene.report("R1-0800", 1, :departed, "08:02:00") == ["08:12:00 08:15:00 broken"]
  expect scene.report("R2-0805", 1, :at_stop, "08:06:29") == []
  expect scene.report("R2-0805", 1, :departed, "08:06:30") == ["08:12:00 08:16:30 possible"]
  expect scene.report("R1-0800", 3, :departed, "08:12:00") == []  // Or it would be overdue.
  expect scene.report("R2-0805", 2, :approaching, "08:26:29") == []
  expect scene.report("R2-0805", 2, :approaching, "08:26:30") == ["08:12:00 08:26:30 possible"]
}

test "a bus that leaves early breaks a transfer, even after the first bus has gone on" {
  var scene = watching()
  _ = scene.report("R1-0800", 3, :at_stop, "08:10:00")
  expect scene.report("R1-0800", 3, :departed, "08:14:00") == []
  expect scene.report("R2-0805", 2, :departed, "08:14:29") == ["08:10:00 08:14:29 broken"]
}

test "a station's walking time holds for changing buses at one of its stops" {
  var feed = feed_with("stop_times.txt", "MERCADO-SUR", "MERCADO")
  feed["stops.txt"] = samples.stops
  feed["transfers.txt"] =
    "from_stop_id,to_stop_id,transfer_type,min_transfer_time\nESTACION,ESTACION,2,270\n"
  timetable = gtfs.parse(feed)
  request = WatchTransfer { ..at_the_market, to_stop: "MERCADO" }

  var scene = Scene { watch: TransferWatch(timetable, request), buses: Buses(timetable) }
  expect scene.report("R1-0800", 1, :departed, "08:04:00") == ["08:14:00 08:15:00 broken"]
}

test "a subscriber who was told of a transfer hears that it broke, however late that comes out" {
  var scene = watching()
  _ = scene.notices(at("08:00:00"))
  expect scene.notices(at("08:55:00")) == []

  report = Report { trip: "R1-0800", sequence: 3, phase: :at_stop, time: at("08:11:00") }
  _ = scene.buses.report(report, at("09:00:00"))
  expect scene.notices(at("09:00:00")) == ["08:11:00 08:15:00 broken"]
}

test "a transfer that's hours away is announced only if it breaks" {
  var scene = watching(feed_with("stop_times.txt", "08:00:00,08:00:00", "05:00:00,05:00:00"))
  expect scene.report("R1-0800", 1, :at_stop, "05:00:30") == []
  expect scene.report("R1-0800", 1, :departed, "05:00:31") == ["08:10:31 08:15:00 broken"]
}

test "a bus is paired with the first that the timetable leaves time to walk to" {
  expect watching(feed_with("transfers.txt", "270", "300")).notices(at("08:00:00"))
    == ["08:10:00 08:15:00 possible"]
  expect watching(feed_with("transfers.txt", "270", "301")).notices(at("08:00:00"))
    == ["08:10:00 09:45:00 possible"]

  // The next bus after that is tomorrow's, which is too long to wait.
  expect watching(feed_with("transfers.txt", "270", "5701")).notices(at("08:00:00")) == []
}

// Each trip is written as its route, its id and its call at the market: the stop, the time, the
// pickup_type and the drop_off_type. It runs from CENTRO at 07:00 to AEROPUERTO at 23:00.
fn market_feed(trips: [(Str, Str, Str, Str, Int, Int)]) -> Feed {
  var trip_rows = "route_id,trip_id,service_id\n"
  var call_rows =
    "trip_id,stop_sequence,stop_id,arrival_time,departure_time,pickup_type,drop_off_type\n"
  for (route, trip, stop, time, pickup, drop_off) in trips {
    trip_rows.add("{route},{trip},weekdays\n")
    call_rows.add("{trip},1,CENTRO,07:00:00,07:00:00,,\n")
    call_rows.add("{trip},2,{stop},{time},{time},{pickup},{drop_off}\n")
    call_rows.add("{trip},3,AEROPUERTO,23:00:00,23:00:00,,\n")
  }

  var feed = samples.feed()
  feed["trips.txt"] = trip_rows
  feed["stop_times.txt"] = call_rows
  feed
}

// The pairs of trips that a watch on the market has in view on Monday morning.
fn pairs(feed: Feed) -> List<Text> {
  Scene { watch, buses: Buses { timetable, fleet } } = watching(feed)
  watch.look(timetable, fleet, at("08:00:00", date: "2027-01-11")).map(transfer => {
    [transfer.incoming, transfer.outgoing]
      .map(call => copy timetable.trips[call.id.trip].id)
      .join(" to ")
  })
}

test "a transfer is only from a bus of the first route that riders can get off" {
  feed = market_feed([
    ("R1", "no-drop-off", "MERCADO", "08:01:00", 0, 1),
    ("R3", "other-route", "MERCADO", "08:02:00", 0, 0),
    ("R1", "other-stop", "MERCADO-SUR", "08:03:00", 0, 0),
    ("R1", "no-pickup", "MERCADO", "08:04:00", 1, 0),
    ("R1", "on-request", "MERCADO", "08:05:00", 0, 3),
    ("R2", "out", "MERCADO-SUR", "08:30:00", 0, 0),
  ])
  expect pairs(feed) == ["no-pickup to out", "on-request to out"]
}

test "a transfer is only to a bus of the second route that riders can get on" {
  feed = market_feed([
    ("R1", "in", "MERCADO", "08:00:00", 0, 0),
    ("R2", "no-pickup", "MERCADO-SUR", "08:11:00", 1, 0),
    ("R3", "other-route", "MERCADO-SUR", "08:12:00", 0, 0),
    ("R2", "other-stop", "MERCADO", "08:13:00", 0, 0),
    ("R2", "no-drop-off", "MERCADO-SUR", "08:14:00", 0, 1),
    ("R2", "later", "MERCADO-SUR", "08:15:00", 0, 0),
  ])
  expect pairs(feed) == ["in to no-drop-off"]
}

test "a transfer within one route is to another bus, and can break" {
  timetable = gtfs.parse(market_feed([
    ("R1", "first", "MERCADO", "08:10:00", 0, 0),
    ("R1", "second", "MERCADO", "08:15:00", 0, 0),
    ("R2", "other-route", "MERCADO-SUR", "08:20:00", 0, 0),
  ]))
  request = WatchTransfer { ..at_the_market, to_route: "R1", to_stop: "MERCADO" }

  var scene = Scene { watch: TransferWatch(timetable, request), buses: Buses(timetable) }
  expect scene.report("first", 2, :approaching, "08:15:01") == ["08:15:01 08:15:00 broken"]
}

test "a transfer may have a scheduled wait of 12 hours, and no more" {
  incoming = ("R1", "in", "MERCADO", "08:00:00", 0, 0)
  expect pairs(market_feed([incoming, ("R2", "out", "MERCADO-SUR", "20:00:00", 0, 0)]))
    == ["in to out"]
  expect pairs(market_feed([incoming, ("R2", "out", "MERCADO-SUR", "20:00:01", 0, 0)])) == []
}

test "a transfer that was over five minutes ago isn't announced for the first time" {
  expect watching().notices(at("08:20:00")) == ["08:10:00 08:15:00 possible"]
  expect watching().notices(at("08:20:01")) == []
}

test "a transfer may be from one service day to the next" {
  var feed = samples.feed()
  feed["trips.txt"] = "trip_id,route_id,service_id\nlast,R1,weekdays\nfirst,R2,weekdays\n"
  feed["stop_times.txt"] = """
    trip_id,stop_sequence,stop_id,arrival_time,departure_time
    last,1,CENTRO,24:00:00,24:00:00
    last,2,MERCADO,24:10:00,24:10:00
    first,1,MERCADO-SUR,00:15:00,00:15:00
    first,2,AEROPUERTO,00:40:00,00:40:00
    """
  var scene = watching(feed)
  expect scene.notices(at("00:00:00")) == ["00:10:00 00:15:00 possible"]
  expect scene.report("last", 1, :departed, "00:00:31") == ["00:10:31 00:15:00 broken"]
}

test "a watch needs routes that serve its stops, and a walking time" {
  expect TransferWatch(example(), WatchTransfer {
    ..at_the_market,
    to_stop: "X",
  }) fails :unknown_stop

  expect TransferWatch(example(), WatchTransfer {
    ..at_the_market,
    from_route: "R2",
  }) fails :not_served

  expect TransferWatch(example(), WatchTransfer {
    ..at_the_market,
    to_stop: "AEROPUERTO",
  }) fails :not_served

  expect TransferWatch(example(), WatchTransfer {
    ..at_the_market,
    to_stop: "TERMINAL",
  }) fails :no_walk
}

// One bus reaches the market as R1 at 08:10, and then runs `then` as R2. Other buses of R2
// run `others`. Returns the trip that a rider is sent to, and the walk, which the timetable gives
// as 120.
fn connection(then: [Str], others: [Str] = []) -> Text {
  var feed = samples.feed_with("transfers.txt", "MERCADO-SUR,2,270", "MERCADO,2,120")
  feed["calendar_dates.txt"] = "service_id,date,exception_type\nholiday,20270206,1\n"
  feed["stop_times.txt"] = """
    trip_id,stop_sequence,stop_id,arrival_time,departure_time
    in,1,CENTRO,08:00:00,08:00:00
    in,2,MERCADO,08:10:00,08:10:00
    holiday,1,MERCADO,08:10:00,08:10:00
    holiday,2,CENTRO,08:20:00,08:20:00
    loop,1,CENTRO,08:11:00,08:11:00
    loop,2,MERCADO,08:13:00,08:13:00
    loop,3,CENTRO,08:14:00,08:14:00
    soon,1,MERCADO,08:11:00,08:11:00
    soon,2,CENTRO,08:14:00,08:14:00
    late,1,MERCADO,08:15:00,08:15:00
    late,2,CENTRO,08:30:00,08:30:00
    """
  var trips = "route_id,service_id,trip_id,block_id\nR1,weekdays,in,bus\nR2,holiday,holiday,bus\n"
  for trip in ["loop", "soon", "late"] {
    route = if then.has(trip) or others.has(trip) { "R2" } else { "R3" }
    trips.add("{route},weekdays,{trip},{if then.has(trip) { "bus" } else { "" }}\n")
  }

  feed["trips.txt"] = trips
  timetable = gtfs.parse(feed)
  watch = TransferWatch(timetable, WatchTransfer { ..at_the_market, to_stop: "MERCADO" })
  transfer = watch.look(timetable, Fleet(), at("08:00:00"))[0]
  "{timetable.trips[transfer.outgoing.id.trip].id} {transfer.walk}"
}

test "only the start of a bus's next trip that day needs no walk, and a sooner bus still wins" {
  expect connection(["soon", "late"], others: ["loop"]) == "soon 0"
  expect connection(["late"], others: ["soon"]) == "late 0"
  expect connection(["late"], others: ["loop"]) == "loop 120"
  expect connection(["loop", "late"]) == "loop 120"
  expect connection([], others: ["soon", "late"]) == "late 120"
}

// The trip that a town's bus runs after this one, on the same day.
fn next_trip(town: Town, id: Str, date: Str) -> Text? {
  trip = try town.trips.first_where(trip => trip.id == id)
  later = town.trips.filter(
    other => other.bus == trip.bus
      and other.days.any(day => towns.date_of(day) == date)
      and other.rows[0].departure > trip.rows[0].departure
  )
  later.min_by(other => other.rows[0].departure)?.id
}

test "in any town, nobody is told that they'll miss the bus that they're sitting on" (seed: u64) {
  var rng = random.new(seed)
  town = Town(edit rng)
  timetable = gtfs.parse(town.feed())
  var watches = List<TransferWatch>(), buses = Buses(timetable), now = town.start(edit rng)
  for stop in towns.stops {
    for from_route in towns.routes {
      for to_route in towns.routes {
        request = WatchTransfer { from_route, from_stop: stop, to_route, to_stop: stop }
        for margin in [0, towns.margin(edit rng)] {
          watches.push(TransferWatch(timetable, WatchTransfer { ..request, margin }) catch _ {
            continue
          })
        }
      }
    }
  }

  for _ in 0..15 {
    now = towns.later(edit rng, now)
    report = town.report(edit rng, now)
    _ = buses.report(real_report(report), now) catch _ { continue }
    for transfer in watches.flat_map(watch => watch.look(timetable, buses.fleet, now)) {
      (from, to) = (transfer.incoming.id, transfer.outgoing.id)
      is_sitting_on_it = from.day == to.day
        and from.index == timetable.trips[from.trip].stop_times.size - 1
        and to.index == 0
        and next_trip(town, timetable.trips[from.trip].id, "{from.day.date}")
          == timetable.trips[to.trip].id
      if is_sitting_on_it { expect transfer.is_possible }
    }
  }
}

test "a transfer with a cancelled call is broken, and is announced until 30 minutes after" {
  var scene = watching()
  _ = scene.buses.cancel(each("R1-0800", "R2-0805"))
  expect scene.notices(at("08:45:01")) == []
  expect scene.notices(at(each("05:00:00", "08:45:00"))) == ["08:10:00 08:15:00 broken"]
}

// ## The next bus

// The next bus of each transfer that's in view and has one.
fn Scene.next_buses(self, now: Int) -> List<Text> {
  @watch.look(@buses.timetable, @buses.fleet, now)
    .filter_map(transfer => transfer.next)
    .map(next => "{@buses.timetable.trips[next.id.trip].id} {clock(next.expected.departure)}")
}

test "a rider hears when the next bus has shifted by the threshold" {
  var scene = watching()
  _ = scene.report("R1-0800", 3, :departed, "08:20:00")
  expect scene.report("R2-0935", 1, :at_stop, "09:44:59") == []
  expect scene.report("R2-0935", 1, :at_stop, "09:45:00") == ["08:18:00 08:15:00 broken"]
}

test "of two buses that are predicted to leave together, the next is the first in trips.txt" {
  (first_due, second_due) = each(("08:20:00", "08:30:00"), ("08:30:00", "08:20:00"))
  var scene = watching(market_feed([
    ("R1", "in", "MERCADO", "08:00:00", 0, 0),
    ("R2", "planned", "MERCADO-SUR", "08:10:00", 0, 0),
    ("R2", "first", "MERCADO-SUR", first_due, 0, 0),
    ("R2", "second", "MERCADO-SUR", second_due, 0, 0),
  ]))
  _ = scene.buses.cancel("planned")
  for trip in ["first", "second"] { _ = scene.report(trip, 2, :departed, "08:31:00") }
  expect scene.next_buses(at("08:32:00")) == ["first 08:31:00"]
}

test "the next bus may be scheduled 12 hours before or after the rider's, and no more" {
  (due, is_offered) =
    each(("07:59:59", false), ("08:00:00", true), ("32:00:00", true), ("32:00:01", false))
  var feed = market_feed([
    ("R1", "in", "MERCADO", "20:00:00", 0, 0),
    ("R2", "planned", "MERCADO-SUR", "20:10:00", 0, 0),
    ("R2", "other", "MERCADO-SUR", due, 0, 0),
  ])
  for _, edit text in feed {
    text = text.replace("23:00:00", "33:00:00").replace("20270101,20271231", "20270107,20270107")
  }

  var scene = watching(feed)
  _ = scene.buses.cancel("planned")
  _ = scene.report("in", 2, :at_stop, "19:50:00")
  if due < "20:00:00" { _ = scene.report("other", 2, :at_stop, "19:55:00") }
  expect scene.next_buses(at("19:55:00")).size == Int(is_offered)
}

test "a next bus of the day before isn't forgotten while its transfer is in view" {
  var feed = market_feed([
    ("R1", "in", "MERCADO", "08:00:00", 0, 0),
    ("R2", "planned", "MERCADO-SUR", "08:10:00", 0, 0),
    ("R2", "last-night", "MERCADO-SUR", "20:00:00", 0, 0),
  ])
  for _, edit text in feed {
    text = text.replace("23:00:00", "20:00:00").replace("08:00:00,08:00:00", "08:00:00,10:00:00")
  }

  var scene = watching(feed)
  _ = scene.buses.cancel("planned")
  _ = scene.report("in", 2, :at_stop, "06:50:00")
  _ = scene.report("last-night", 2, :departed, "06:59:00")
  scene.buses.fleet.forget_past(scene.buses.timetable, at("22:00:00"))
  expect scene.next_buses(at("22:00:00")) == ["last-night 06:59:00"]
}

// ## Time to spare

test "in any town, a margin makes no transfer possible, and changes no bus, time or walk" (
  seed: u64,
) {
  var rng = random.new(seed)
  town = Town(edit rng)
  timetable = gtfs.parse(town.feed())
  var watches = List<(TransferWatch, TransferWatch)>()
  var buses = Buses(timetable)
  var now = town.start(edit rng)
  for _ in 0..12 {
    request = WatchTransfer {
      from_route: towns.pick(edit rng, towns.routes),
      from_stop: towns.pick(edit rng, towns.stops),
      to_route: towns.pick(edit rng, towns.routes),
      to_stop: towns.pick(edit rng, towns.stops),
    }

    hasty = TransferWatch(timetable, request) catch _ { continue }
    careful = TransferWatch(timetable, WatchTransfer { ..request, margin: towns.margin(edit rng) })
    watches.push((hasty, careful))
  }

  for _ in 0..15 {
    now = towns.later(edit rng, now)
    report = town.report(edit rng, now)
    _ = buses.report(real_report(report), now) catch _ { continue }
    for (hasty, careful) in watches {
      without = hasty.look(timetable, buses.fleet, now)
      asked = careful.look(timetable, buses.fleet, now)
      expect asked.size == without.size
      for i, a in asked {
        b = without[i]
        expect (a.incoming, a.outgoing, a.walk) == (b.incoming, b.outgoing, b.walk)
        expect b.is_possible or not a.is_possible
      }
    }
  }
}
