import ./drive { Buses }
import ./fleet { Report }
import ./forecast { Phase }
import ./gtfs
import ./samples { at, clock, example, feed_with }

type Scene { watch: StopWatch, buses: Buses }

fn watching(stop: Str, timetable: Timetable = example()) -> Scene {
  Scene { watch: StopWatch(timetable, WatchStop { stop, threshold: 60 }), buses: Buses(timetable) }
}

fn Scene.notices(edit self, now: Int) -> List<Text> {
  @watch.catch_up(@watch.look(@buses.timetable, @buses.fleet, now), now).map(call => {
    times = "{clock(call.expected.arrival)} {clock(call.expected.departure)}"
    "{@buses.timetable.trips[call.id.trip].id} {times}{if call.has_left { " left" } else { "" }}"
  })
}

// Returns the notices that follow from a report by the bus on R1-0800.
fn Scene.report(edit self, sequence: Int, phase: Phase, time: Str) -> List<Text> {
  report = Report { trip: "R1-0800", sequence, phase, time: at(time) }
  _ = @buses.report(report, report.time)
  @notices(report.time)
}

test "a bus is announced once, when it's an hour away" {
  var scene = watching("MERCADO-SUR")
  expect scene.notices(at("08:00:00")) == ["R2-0805 08:15:00 08:15:00"]
  expect scene.notices(at("08:44:59")) == []
  expect scene.notices(at("08:45:00")) == ["R2-0935 09:45:00 09:45:00"]
  expect scene.notices(at("08:46:00")) == []
}

test "notices come in the order that the buses are expected to leave" {
  var scene = watching("CENTRO", gtfs.parse(feed_with("stop_times.txt", "1,TERMINAL", "1,CENTRO")))
  expect scene.report(1, :at_stop, "08:06:00").first_items(2)
    == ["R2-0805 08:05:00 08:05:00", "R1-0800 08:06:00 08:06:00"]
}

test "a new watch leaves out a bus that was due over five minutes ago, until it turns out late" {
  expect watching("MERCADO").notices(at("08:17:00")) == ["R1-0800 08:10:00 08:12:00"]

  var scene = watching("MERCADO")
  expect scene.notices(at("08:17:01")) == []
  expect scene.report(1, :departed, "08:20:00") == ["R1-0800 08:30:00 08:30:00"]
}

test "small shifts add up until they reach the threshold, in either direction" {
  var scene = watching("MERCADO")
  _ = scene.notices(at("08:00:00"))
  expect scene.report(1, :at_stop, "08:00:30") == []
  expect scene.report(1, :at_stop, "08:00:59") == []
  expect scene.report(1, :departed, "08:01:00") == ["R1-0800 08:11:00 08:12:00"]
  expect scene.report(2, :at_stop, "08:05:00") == ["R1-0800 08:10:00 08:12:00"]
}

test "a delay is announced even if the bus is over an hour away" {
  timetable = gtfs.parse(feed_with("stop_times.txt", "09:00:00,09:00:00", "11:00:00,11:00:00"))
  var scene = watching("CENTRO", timetable)
  expect scene.report(2, :at_stop, "08:12:59") == []
  expect scene.report(2, :at_stop, "08:13:00") == ["R1-0835 11:01:00 11:01:00"]
}

test "a bus that leaves is announced, even on time" {
  var scene = watching("MERCADO")
  _ = scene.notices(at("08:00:00"))
  expect scene.report(3, :at_stop, "08:10:00") == []
  expect scene.report(3, :departed, "08:12:00") == ["R1-0800 08:10:00 08:12:00 left"]
}

test "a layover that runs long moves the next trip, and not the one that has ended" {
  var scene = watching("UNIVERSIDAD")
  _ = scene.notices(at("08:00:00"))
  expect scene.report(4, :at_stop, "08:30:00") == []
  expect scene.report(4, :at_stop, "08:37:00") == ["R1-0835 08:37:00 08:37:00"]
}

test "a watch carries on into the next day, and forgets the last" {
  var scene = watching("MERCADO")
  _ = scene.notices(at("08:00:00"))
  expect scene.notices(at("08:00:00", date: "2027-01-08")) == ["R1-0800 08:10:00 08:12:00"]
  expect scene.watch.told.size == 1
  expect scene.notices(at("08:00:00", date: "2027-01-09")) == []  // It's a Saturday.
}

test "a cancelled call is announced from 12 hours before its time until 30 minutes after" {
  (now, count) = each(
    (at("20:11:59", date: "2027-01-06"), 0),
    (at("20:12:00", date: "2027-01-06"), 1),
    (at("08:42:00"), 1),
    (at("08:42:01"), 0),
  )
  var scene = watching("MERCADO")
  _ = scene.buses.cancel("R1-0800")
  expect scene.notices(now).size == count
  _ = scene.buses.cancel("R1-0800", is_cancelled: false)
  expect scene.notices(now).size == count
}

test "an overdue bus is announced until 30 minutes after it was due" {
  var scene = watching("MERCADO")
  report = Report { trip: "R1-0800", sequence: 1, phase: :departed, time: at("08:00:00") }
  _ = scene.buses.report(report, report.time)
  expect scene.notices(at("08:42:01")) == []
  expect scene.notices(at("08:42:00")) == ["R1-0800 08:10:00 08:12:00"]
}
