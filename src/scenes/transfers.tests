// What a watch on a transfer is told.
import tasks
import server/scenarios { wait }
import ../gtfs
import ../samples { through_feed, with_trip }
import ./broker { from_desk, sign_in, with_broker, with_desk }
import ./clients { fields, notices, ok, refusal, send, subscribe }
import ./requests { cancel, never_reached, report, watch_through, watch_transfer }

with scenarios

test "a rider hears that a transfer broke by a second, and that the other bus's delay mended it" {
  with_broker(() => {
    expect fields(subscribe("rider", watch_transfer()), ["possible"]) == ["true"]

    sign_in("bus")
    expect send("bus", report("R1-0800", 1, "departed", "08:00:31")) == [ok]
    expect notices("rider") == [
      `{"type":"transfer","watch":1,"from_trip":"R1-0800","date":"2027-01-07","sequence":3,`
        + `"to_trip":"R2-0805","arrival":"2027-01-07T08:10:31-06:00",`
        + `"departure":"2027-01-07T08:15:00-06:00","walk":270,"possible":false,`
        + `"cancelled":false,"overdue":false,"next_trip":"R2-0935",`
        + `"next_departure":"2027-01-07T09:45:00-06:00"}`,
    ]
    expect fields(subscribe("latecomer", watch_transfer()), ["possible"]) == ["false"]

    wait(5m)
    expect send("bus", report("R2-0805", 1, "departed", "08:05:01")) == [ok]
    expect fields(notices("rider"), ["possible"]) == ["true"]
  })
}

test "a transfer with no walking time can't be watched" {
  with_broker(() => {
    expect refusal("rider", watch_transfer(to_stop: "TERMINAL")) == "no_walk"
  })
}

test "a transfer that's forbidden throughout a station can't be watched" {
  var feed = samples.feed_with("transfers.txt", "270", "270\nESTACION,ESTACION,3,")
  feed["stops.txt"] = samples.stops
  with_broker(feed, () => { expect refusal("rider", watch_transfer()) == "no_walk" })
}

// The example, with its trips in direction 0, and one more of R2 that goes back the other way.
fn two_way_feed() -> gtfs.Feed {
  var feed = samples.feed()
  feed["trips.txt"] = """
    route_id,service_id,trip_id,block_id,direction_id
    R1,weekdays,R1-0800,bus-1,0
    R1,weekdays,R1-0835,bus-1,0
    R2,weekdays,R2-0805,bus-2,0
    R2,weekdays,R2-0935,bus-3,0

    """
  with_trip(feed, "R2,weekdays,R2-back,,1", [
    "R2-back,1,AEROPUERTO,07:50:00,07:50:00,1",
    "R2-back,2,MERCADO-SUR,08:14:30,08:14:30,1",
    "R2-back,3,TERMINAL,08:25:00,08:25:00,1",
  ])
}

test "a rider who gives a direction isn't sent to a bus that goes the other way" {
  with_broker(two_way_feed(), starts_at: "08:03:00", () => {
    sign_in("bus")
    expect send("one way", watch_transfer(to_direction: 0, threshold: none))[0]
      == `{"type":"watching","watch":1}`
    _ = send("any way", watch_transfer(threshold: none))
    expect send("bus", report("R2-back", 1, "departed", "07:55:00")) == [ok]
    expect send("bus", report("R1-0800", 1, "departed", "08:03:00")) == [ok]

    shown: List<Str> = ["to_trip", "arrival", "departure", "possible"]
    expect fields(notices("one way"), shown) == ["R2-0805 08:13:00 08:15:00 false"]
    expect fields(notices("any way"), shown).last() == "R2-back 08:13:00 08:19:30 true"
  })
}

test "a direction is 0 or 1, and some trip has to have it" {
  with_broker(() => {
    expect refusal("rider", watch_transfer(to_direction: each(0, 1))) == "not_served"
    for number in ["2", "-1", "0.5"] {
      request = watch_transfer(extra: `"to_direction":` + number)
      expect refusal("rider {number}", request) == "bad_request"
    }
  })
}

test "a rider who stays on board has no walk, however long the timetable's is" {
  with_broker(through_feed(each("2,120", "2,600")), starts_at: "08:19:00", () => {
    sign_in("bus")
    _ = send("rider", watch_through())
    expect send("bus", report("R1-0800", 3, "departed", "08:19:00")) == [ok]
    expect fields(notices("rider"), ["to_trip", "arrival", "departure", "walk", "possible"])
      == ["R1-0835 08:37:00 08:37:00 0 true"]
  })
}

test "a forbidden transfer can't be watched, even if riders could stay on board" {
  with_broker(through_feed("3,"), () => { expect refusal("rider", watch_through()) == "no_walk" })
}

test "a rider who subscribes just as the transfer breaks hears of it once" {
  with_broker(() => {
    sign_in("bus")
    (heard, _) = simulate(
      only: [],
      () => tasks.all(
        () => send("rider", watch_transfer()),
        () => send("bus", report("R1-0800", 1, "departed", "08:00:31")),
      ),
    )
    expect fields(heard[1..] + notices("rider"), ["possible"]) is ["false"] | ["true", "false"]
  })
}

test "when both buses report at once, every rider ends on the verdict that the two reports give" {
  with_broker(() => {
    for bus in ["incoming", "outgoing"] { sign_in(bus) }
    wait(5m)
    early_rider = subscribe("rider-2", watch_transfer())

    // The first bus is 31 seconds late, so the second has to be a second late too.
    (leaves, possible) = each(("08:05:00", "false"), ("08:05:01", "true"))
    heard = simulate(only: [], () => tasks.map_index(4, i => match i {
      0 => send("incoming", report("R1-0800", 1, "departed", "08:00:31"))
      1 => send("outgoing", report("R2-0805", 1, "departed", leaves))
      2 => notices("rider-2")
      else => send("rider-3", watch_transfer())
    }))

    expect heard[0] == [ok] and heard[1] == [ok]
    expect fields(early_rider + heard[2] + notices("rider-2"), ["possible"]).last() == possible
    expect fields(heard[3][1..] + notices("rider-3"), ["possible"]).last() == possible
  })
}

// ## The next bus

test "an earlier bus becomes the next one once it's late enough, whatever the threshold" {
  feed = with_trip(samples.feed(), "R2,weekdays,R2-0750,", [
    "R2-0750,1,TERMINAL,07:50:00,07:50:00,1",
    "R2-0750,2,MERCADO-SUR,08:00:00,08:00:00,1",
    "R2-0750,3,AEROPUERTO,08:25:00,08:25:00,1",
  ])
  with_desk(feed, starts_at: "08:15:00", () => {
    from_desk(report("R1-0800", 2, "departed", "08:15:00"))
    first = subscribe("rider", watch_transfer(threshold: never_reached))
    expect fields(first, ["arrival", "possible", "next_trip"]) == ["08:20:00 false R2-0935"]

    from_desk(report("R2-0750", 1, "at_stop", "08:14:29"))
    expect notices("rider") == []
    from_desk(report("R2-0750", 1, "departed", "08:14:30"))
    expect fields(notices("rider"), ["to_trip", "next_trip", "next_departure"])
      == ["R2-0805 R2-0750 08:24:30"]
  })
}

test "a rider hears when the next bus becomes another call of the same run, whatever the threshold" {
  feed = with_trip(samples.feed(), "R2,weekdays,R2-LOOP,", [
    "R2-LOOP,1,TERMINAL,08:10:00,08:10:00,1",
    "R2-LOOP,2,MERCADO-SUR,08:20:00,08:20:00,1",
    "R2-LOOP,3,AEROPUERTO,08:35:00,08:35:00,1",
    "R2-LOOP,4,MERCADO-SUR,08:50:00,08:50:00,1",
    "R2-LOOP,5,TERMINAL,09:00:00,09:00:00,1",
  ])
  with_desk(feed, starts_at: "08:25:00", () => {
    shown: List<Str> = ["possible", "next_trip", "next_departure"]
    from_desk(report("R1-0800", 2, "departed", "08:15:30"))
    expect fields(subscribe("rider", watch_transfer(threshold: 3_600)), shown)
      == ["false R2-LOOP 08:50:00"]

    from_desk(report("R2-LOOP", 2, "departed", "08:25:00"))
    expect fields(notices("rider"), shown) == ["false R2-LOOP 08:25:00"]

    // The bus has already made that call, so it isn't cancelled.
    from_desk(cancel("R2-LOOP"))
    expect notices("rider") == []
  })
}
