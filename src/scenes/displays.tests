// What a watch on a stop is told.
import json
import tasks
import time
import server/scenarios { close, wait }
import ../gtfs
import ../samples { with_trip }
import ./broker { from_desk, sign_in, with_broker, with_desk }
import ./clients { exchange, fields, notices, ok, refusal, send, subscribe }
import ./requests { cancel, ping, report, watch_stop, watch_transfer }

with scenarios

test "a display gets the timetable, and then a delay from the bus's previous trip" {
  with_broker(() => {
    expect send("display", watch_stop("HOSPITAL")) == [
      `{"type":"watching","watch":1}`,
      `{"type":"stop","watch":1,"route":"R1","trip":"R1-0835","date":"2027-01-07","sequence":2,`
        + `"arrival":"2027-01-07T08:45:00-06:00","departure":"2027-01-07T08:45:00-06:00",`
        + `"delay":0,"live":false,"departed":false,"cancelled":false,"overdue":false}`,
    ]

    sign_in("bus")
    wait(10m)
    expect send("bus", report("R1-0800", 1, "at_stop", "08:07:59")) == [ok]
    expect notices("display") == []

    expect send("bus", report("R1-0800", 1, "departed", "08:10:00")) == [ok]
    expect notices("display") == [
      `{"type":"stop","watch":1,"route":"R1","trip":"R1-0835","date":"2027-01-07","sequence":2,`
        + `"arrival":"2027-01-07T08:48:00-06:00","departure":"2027-01-07T08:48:00-06:00",`
        + `"delay":180,"live":true,"departed":false,"cancelled":false,"overdue":false}`,
    ]
  })
}

test "each watch has its own threshold" {
  with_broker(() => {
    _ = send("display", watch_stop("PARQUE"))
    _ = send("display", watch_stop("PARQUE", threshold: 10))
    sign_in("bus")
    expect send("bus", report("R1-0800", 1, "departed", "08:00:10")) == [ok]
    expect fields(notices("display"), ["watch"]) == ["2"]
  })
}

test "a display that only listens stays connected, and gets heartbeats and later buses" {
  with_broker(() => {
    expect fields(subscribe("display", watch_stop("MERCADO-SUR")), ["arrival"]) == ["08:15:00"]
    wait(1m)
    expect fields(exchange("display", ""), ["time"]) == ["08:00:30", "08:01:00"]
    wait(45m)
    expect fields(notices("display"), ["arrival"]) == ["09:45:00"]
  })
}

test "a client gets one heartbeat however many watches it has, and none without a watch" {
  with_broker(() => {
    started = Clock.now()
    for watch in [watch_stop("PARQUE"), watch_stop("MERCADO"), watch_transfer()] {
      _ = subscribe("display", watch)
    }

    sign_in("bus")
    expect refusal("stranger", watch_stop("NOWHERE")) == "unknown_stop"
    wait(started + 35s - Clock.now())
    expect fields(exchange("display", ""), ["type"]) == ["heartbeat"]
    expect exchange("bus", "") == [] and exchange("stranger", "") == []
  })
}

test "in service, the broker goes by the machine's clock" {
  with_broker(starts_at: none, () => {
    started = Clock.now()
    _ = send("display", watch_stop("MERCADO"))
    wait(30s)
    [heartbeat] = exchange("display", "") else panic("no bus is due at this hour")
    sent = time.parse(json.parse(heartbeat).at("time").text()) else panic("that isn't a time")
    expect 29s <= sent - started <= 30s
  })
}

test "a night trip keeps its times and its delay as the clocks change" {
  var feed = with_trip(
    samples.feed_with("agency.txt", "America/Merida", "America/Tijuana"),
    "R1,weekdays,NOCHE,",
    ["NOCHE,1,CENTRO,25:50:00,25:50:00,1", "NOCHE,2,PARQUE,26:10:00,26:10:00,1"],
  )
  feed["calendar_dates.txt"] = "service_id,date,exception_type\nweekdays,20270313,1\n"
  with_desk(feed, starts_at: "2027-03-14T01:55:00-08:00", () => {
    shown: List<Str> = ["trip", "date", "arrival", "delay"]
    expect fields(subscribe("display", watch_stop("PARQUE")), shown)
      == ["NOCHE 2027-03-13 2027-03-14T03:10:00-07:00 0"]
    from_desk(report("NOCHE", 1, "departed", "2027-03-14T09:55:00Z"))
    expect fields(notices("display"), shown) == ["NOCHE 2027-03-13 2027-03-14T03:15:00-07:00 300"]
  })
}

test "a watch needs a real stop, a threshold of a second or more, and room" {
  with_broker(() => {
    expect refusal("a", watch_stop("NOWHERE")) == "unknown_stop"
    expect refusal("b", watch_stop("PARQUE", threshold: 0)) == "bad_request"

    replies = exchange("a", "{watch_stop("PARQUE")}\n".repeat(100))
    expect replies.has(`{"type":"watching","watch":100}`)
    expect refusal("a", watch_stop("PARQUE")) == "too_many_watches"
  })
}

test "a refused watch takes no number, and the limit on watches is the last refusal to apply" {
  with_broker(() => {
    _ = exchange("a", "{watch_stop("PARQUE")}\n".repeat(99))
    expect refusal("a", watch_stop("NOWHERE")) == "unknown_stop"
    expect send("a", watch_transfer())[0] == `{"type":"watching","watch":100}`

    expect refusal("a", watch_stop("NOWHERE")) == "unknown_stop"
    expect refusal("a", watch_transfer(to_stop: "TERMINAL")) == "no_walk"
    expect refusal("a", watch_transfer()) == "too_many_watches"
    expect send("a", ping) == [ok]
  })
}

test "when reports race with new watches and a lost one, every display ends on the newest report" {
  with_broker(() => {
    for bus in 0..2 { sign_in("bus-{bus}") }
    _ = send("gone", watch_stop("PARQUE"))

    heard = simulate(only: [], () => tasks.map_index(5, i => match i {
      0 => send("bus-0", report("R1-0800", 1, "departed", "08:00:40"))
      1 => send("bus-1", report("R1-0800", 1, "at_stop", "08:00:20"))
      2 => {
        close("gone")
        []
      }
      else => send("display-{i}", watch_stop("PARQUE", threshold: 1))
    }))

    for i in 3..5 {
      expect fields(heard[i][1..] + notices("display-{i}"), ["arrival"]).last() == "08:05:40"
    }
  })
}

// ## Buses that don't stop for riders

// The example, with this pickup_type and drop_off_type for R1-0835 at one stop.
fn feed_with_boarding(stop: Str, types: Str) -> gtfs.Feed {
  var feed = samples.feed()
  rows = (feed.get("stop_times.txt") else "").lines().map(row => {
    if row.starts_with("trip_id") { return "{row},pickup_type,drop_off_type" }
    if row.starts_with("R1-0835") and row.contains(stop) { "{row},{types}" } else { "{row},," }
  })

  feed["stop_times.txt"] = rows.join("\n")
  feed
}

test "a display never hears of a bus that lets nobody on or off, though it's late, overdue or cancelled" {
  with_desk(feed_with_boarding("HOSPITAL", "1,1"), starts_at: "08:47:00", () => {
    shown: List<Str> = ["trip", "arrival", "cancelled", "overdue"]
    expect send("hospital", watch_stop("HOSPITAL")) == [`{"type":"watching","watch":1}`]
    expect fields(subscribe("centro", watch_stop("CENTRO")), shown)
      == ["R1-0835 09:00:00 false false"]

    from_desk(report("R1-0835", 2, "approaching", "08:47:00"))
    expect fields(notices("centro"), shown) == ["R1-0835 09:02:00 false false"]
    wait(4m)
    expect fields(notices("centro"), shown) == ["R1-0835 09:02:00 false true"]
    from_desk(cancel("R1-0835"))
    expect fields(notices("centro"), shown) == ["R1-0835 09:00:00 true false"]
    expect notices("hospital") == []
  })
}

test "a display hears of a bus that only lets riders on, or only lets them off" {
  with_desk(feed_with_boarding("HOSPITAL", each("1,0", "0,1", "1,", ",1", "2,3")), () => {
    expect fields(subscribe("display", watch_stop("HOSPITAL")), ["arrival"]) == ["08:45:00"]
  })
}

test "at a trip's first stop only getting on counts, and at its last only getting off" {
  (stop, types, is_shown) = each(
    ("UNIVERSIDAD", "0,1", true),
    ("UNIVERSIDAD", "1,0", false),
    ("CENTRO", "1,0", true),
    ("CENTRO", "0,1", false),
  )
  with_desk(feed_with_boarding(stop, types), () => {
    expect fields(subscribe("display", watch_stop(stop)), ["trip"]).has("R1-0835") == is_shown
  })
}
