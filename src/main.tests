// How the broker treats a connection, and what a restart does. Each other subject has a file of
// scenes in scenes/.
import json
import tasks
import server/scenarios { checkpoint, kill, send_sigterm, start, wait, write_bytes }
import ./samples { through_feed, with_trip }
import ./scenes/broker { from_desk, sign_in, with_broker, with_desk }
import ./scenes/clients { exchange, fields, is_open, notices, ok, refusal, send, subscribe }
import ./scenes/requests {
  cancel, never_reached, ping, report, restore, watch_stop, watch_through, watch_transfer,
}

with scenarios

test "each request gets one reply, however it's split" {
  with_broker(() => {
    expect send("a", "{ping}\r\n{ping}") == [ok, ok]
    expect exchange("a", `{"type":`) == []
    expect send("a", `"ping"}`) == [ok]
  })
}

test "a line that isn't a request closes the connection, and the lines after it aren't run" {
  with_broker(() => {
    line = each("hello", "", `{"type":"dance"}`, `{"type":"ping","pong":1}`)
    reply = write_bytes("a", "{line}\n{ping}\n", 1s)
    [only] = reply.bytes().utf8_lossy().lines() else panic("there should be one reply")
    expect only.starts_with(`{"type":"error","code":"bad_request"`)
    expect reply.is_closed()
  })
}

test "a line may have 4096 bytes, and no more" {
  with_broker(() => {
    expect send("a", ping.pad_end(4_096)) == [ok]
    expect send("a", ping.pad_end(4_097))
      == [`{"type":"error","code":"too_long","detail":"a line may have at most 4096 bytes"}`]
  })
}

test "a shutdown doesn't wait for an idle client" {
  with_broker(() => {
    expect send("a", ping) == [ok]
    since = checkpoint()
    send_sigterm()
    expect since.exit_codes() == [0]
    expect checkpoint().at - since.at < 1_000
  })
}

// ## Transfers

test "a rider hears that a transfer broke by a second, and that the other bus's delay mended it" {
  with_broker(() => {
    expect fields(subscribe("rider", watch_transfer()), ["possible"]) == ["true"]

    sign_in("bus")
    expect send("bus", report("R1-0800", 1, "departed", "08:00:31")) == [ok]
    expect notices("rider") == [
      `{"type":"transfer","watch":1,"from_trip":"R1-0800","date":"2027-01-07","sequence":3,`
        + `"to_trip":"R2-0805","arrival":"2027-01-07T08:10:31-06:00",`
        + `"departure":"2027-01-07T08:15:00-06:00","walk":270,"possible":false,`
        + `"cancelled":false,"overdue":false,"next_trip":"R2-0935",`
        + `"next_departure":"2027-01-07T09:45:00-06:00"}`,
    ]
    expect fields(subscribe("latecomer", watch_transfer()), ["possible"]) == ["false"]

    wait(5m)
    expect send("bus", report("R2-0805", 1, "departed", "08:05:01")) == [ok]
    expect fields(notices("rider"), ["possible"]) == ["true"]
  })
}

test "a transfer with no walking time can't be watched" {
  with_broker(() => {
    expect refusal("rider", watch_transfer(to_stop: "TERMINAL")) == "no_walk"
  })
}

test "a transfer that's forbidden throughout a station can't be watched" {
  var feed = samples.feed_with("transfers.txt", "270", "270\nESTACION,ESTACION,3,")
  feed["stops.txt"] = samples.stops
  with_broker(feed, () => { expect refusal("rider", watch_transfer()) == "no_walk" })
}

// The example, with its trips in direction 0, and one more of R2 that goes back the other way.
fn two_way_feed() -> gtfs.Feed {
  var feed = samples.feed()
  feed["trips.txt"] = """
    route_id,service_id,trip_id,block_id,direction_id
    R1,weekdays,R1-0800,bus-1,0
    R1,weekdays,R1-0835,bus-1,0
    R2,weekdays,R2-0805,bus-2,0
    R2,weekdays,R2-0935,bus-3,0

    """
  with_trip(feed, "R2,weekdays,R2-back,,1", [
    "R2-back,1,AEROPUERTO,07:50:00,07:50:00,1",
    "R2-back,2,MERCADO-SUR,08:14:30,08:14:30,1",
    "R2-back,3,TERMINAL,08:25:00,08:25:00,1",
  ])
}

test "a rider who gives a direction isn't sent to a bus that goes the other way" {
  with_broker(two_way_feed(), starts_at: "08:03:00", () => {
    sign_in("bus")
    expect send("one way", watch_transfer(to_direction: 0, threshold: none))[0]
      == `{"type":"watching","watch":1}`
    _ = send("any way", watch_transfer(threshold: none))
    expect send("bus", report("R2-back", 1, "departed", "07:55:00")) == [ok]
    expect send("bus", report("R1-0800", 1, "departed", "08:03:00")) == [ok]

    shown: List<Str> = ["to_trip", "arrival", "departure", "possible"]
    expect fields(notices("one way"), shown) == ["R2-0805 08:13:00 08:15:00 false"]
    expect fields(notices("any way"), shown).last() == "R2-back 08:13:00 08:19:30 true"
  })
}

test "a direction is 0 or 1, and some trip has to have it" {
  with_broker(() => {
    expect refusal("rider", watch_transfer(to_direction: each(0, 1))) == "not_served"
    for number in ["2", "-1", "0.5"] {
      request = watch_transfer(extra: `"to_direction":` + number)
      expect refusal("rider {number}", request) == "bad_request"
    }
  })
}

test "a rider who stays on board has no walk, however long the timetable's is" {
  with_broker(through_feed(each("2,120", "2,600")), starts_at: "08:19:00", () => {
    sign_in("bus")
    _ = send("rider", watch_through())
    expect send("bus", report("R1-0800", 3, "departed", "08:19:00")) == [ok]
    expect fields(notices("rider"), ["to_trip", "arrival", "departure", "walk", "possible"])
      == ["R1-0835 08:37:00 08:37:00 0 true"]
  })
}

test "a forbidden transfer can't be watched, even if riders could stay on board" {
  with_broker(through_feed("3,"), () => { expect refusal("rider", watch_through()) == "no_walk" })
}

test "a rider who subscribes just as the transfer breaks hears of it once" {
  with_broker(() => {
    sign_in("bus")
    (heard, _) = simulate(
      only: [],
      () => tasks.all(
        () => send("rider", watch_transfer()),
        () => send("bus", report("R1-0800", 1, "departed", "08:00:31")),
      ),
    )
    expect fields(heard[1..] + notices("rider"), ["possible"]) is ["false"] | ["true", "false"]
  })
}

test "when both buses report at once, every rider ends on the verdict that the two reports give" {
  with_broker(() => {
    for bus in ["incoming", "outgoing"] { sign_in(bus) }
    wait(5m)
    early_rider = subscribe("rider-2", watch_transfer())

    // The first bus is 31 seconds late, so the second has to be a second late too.
    (leaves, possible) = each(("08:05:00", "false"), ("08:05:01", "true"))
    heard = simulate(only: [], () => tasks.map_index(4, i => match i {
      0 => send("incoming", report("R1-0800", 1, "departed", "08:00:31"))
      1 => send("outgoing", report("R2-0805", 1, "departed", leaves))
      2 => notices("rider-2")
      else => send("rider-3", watch_transfer())
    }))

    expect heard[0] == [ok] and heard[1] == [ok]
    expect fields(early_rider + heard[2] + notices("rider-2"), ["possible"]).last() == possible
    expect fields(heard[3][1..] + notices("rider-3"), ["possible"]).last() == possible
  })
}

// ## Cancelling

test "a run has to be real and near to be cancelled, and repeating a request does no harm" {
  with_desk(() => {
    expect refusal("desk", cancel("R9")) == "unknown_trip"
    for date in ["2027-01-09", "2027-01-11"] {
      expect send("desk", cancel("R1-0800", date)) == [
        `{"type":"error","code":"not_running","detail":"the trip doesn't run on that date, `
          + `or it's over 48 hours before it starts"}`,
      ]
    }

    expect refusal("desk", cancel("R1-0800", "2027-01-06")) == "too_late"
    for _ in 0..2 { from_desk(cancel("R1-0800", "2027-01-08")) }
    from_desk(restore("R1-0800"))
  })
}

test "a date that's far off or isn't one is refused, even if the service never ends" {
  with_desk(samples.feed_with("calendar.txt", "20270101,20271231", "00010101,99991231"), () => {
    expect refusal("desk", cancel("R1-0800", "0001-01-01")) == "too_late"
    expect refusal("desk", cancel("R1-0800", "9999-12-31")) == "not_running"
    expect refusal("desk", cancel("R1-0800", "2027-02-30")) == "bad_request"
  })
}

test "a stop and a transfer hear that a run is cancelled, and that it's restored" {
  with_desk(() => {
    at_stop: List<Str> = ["trip", "departure", "cancelled", "live"]
    in_transfer: List<Str> = ["to_trip", "possible", "cancelled", "next_trip", "next_departure"]
    _ = send("display", watch_stop("MERCADO-SUR"))
    _ = send("rider", watch_transfer())

    from_desk(cancel("R2-0805"))
    expect fields(notices("display"), at_stop) == ["R2-0805 08:15:00 true false"]
    expect fields(notices("rider"), in_transfer) == ["R2-0805 false true R2-0935 09:45:00"]
    expect refusal("desk", report("R2-0805", 1, "at_stop", "08:00:00")) == "cancelled"

    from_desk(cancel("R2-0935"))
    expect fields(notices("display"), at_stop) == ["R2-0935 09:45:00 true false"]
    expect fields(notices("rider"), in_transfer) == ["R2-0805 false true"]

    from_desk(restore("R2-0805"))
    expect fields(notices("display"), at_stop) == ["R2-0805 08:15:00 false false"]
    expect fields(notices("rider"), in_transfer) == ["R2-0805 true false"]
  })
}

test "a bus catches up by skipping a run, and is late again if that's restored" {
  feed = with_trip(samples.feed(), "R1,weekdays,R1-0905,bus-1", [
    "R1-0905,1,CENTRO,09:05:00,09:05:00,1", "R1-0905,2,HOSPITAL,09:20:00,09:20:00,1",
  ])
  with_desk(feed, starts_at: "08:40:00", () => {
    shown: List<Str> = ["trip", "arrival", "delay", "cancelled"]
    late: List<Text> = ["R1-0835 09:08:00 1380 false", "R1-0905 09:38:00 1080 false"]
    from_desk(report("R1-0800", 3, "departed", "08:40:00"))
    expect fields(subscribe("display", watch_stop("HOSPITAL")), shown) == late

    from_desk(cancel("R1-0835"))
    expect fields(notices("display"), shown)
      == ["R1-0835 08:45:00 0 true", "R1-0905 09:20:00 0 false"]

    from_desk(restore("R1-0835"))
    expect fields(notices("display"), shown) == late
  })
}

test "a bus whose run is cancelled under it goes on to its next, and then can't be called back" {
  with_desk(starts_at: "08:40:00", () => {
    shown: List<Str> = ["arrival", "possible", "cancelled", "next_trip"]
    from_desk(report("R1-0800", 1, "departed", "08:00:00"))
    from_desk(report("R1-0800", 3, "approaching", "08:40:00"))
    expect fields(subscribe("display", watch_stop("HOSPITAL")), ["arrival"]) == ["09:08:00"]
    expect fields(subscribe("rider", watch_transfer()), shown) == ["08:40:00 false false R2-0935"]

    from_desk(cancel("R1-0800"))
    expect fields(notices("display"), ["arrival", "delay"]) == ["08:50:00 300"]
    expect fields(notices("rider"), shown) == ["08:10:00 false true"]

    from_desk(report("R1-0835", 1, "at_stop", "08:40:00"))
    expect notices("display") == [] and notices("rider") == []
    expect refusal("desk", restore("R1-0800")) == "too_late"
  })
}

test "a rider can't stay on board to or from a cancelled run" {
  with_desk(through_feed("2,120"), () => {
    _ = send("rider", watch_through())
    from_desk(cancel(each("R1-0800", "R1-0835")))
    expect fields(notices("rider"), ["to_trip", "walk", "possible", "cancelled"])
      == ["R1-0835 0 false true"]
  })
}

test "when a cancellation races with a report and a new watch, each display ends on what won" {
  with_desk(() => {
    sign_in("bus")
    _ = send("display", watch_stop("CENTRO"))
    heard = simulate(only: [], () => tasks.map_index(3, i => match i {
      0 => send("desk", cancel("R1-0800"))
      1 => send("bus", report("R1-0800", 1, "departed", "08:00:00"))
      else => send("latecomer", watch_stop("MERCADO"))
    }))

    has_left = heard[1] == [ok]
    expect heard[0] == [ok] and (has_left or fields(heard[1], ["code"]) == ["cancelled"])
    expect fields(notices("display"), ["departed", "cancelled"]) == ["{has_left} {not has_left}"]
    expect fields(heard[2] + notices("latecomer"), ["cancelled"]).last() == "true"
  })
}

test "an earlier bus becomes the next one once it's late enough, whatever the threshold" {
  feed = with_trip(samples.feed(), "R2,weekdays,R2-0750,", [
    "R2-0750,1,TERMINAL,07:50:00,07:50:00,1",
    "R2-0750,2,MERCADO-SUR,08:00:00,08:00:00,1",
    "R2-0750,3,AEROPUERTO,08:25:00,08:25:00,1",
  ])
  with_desk(feed, starts_at: "08:15:00", () => {
    from_desk(report("R1-0800", 2, "departed", "08:15:00"))
    first = subscribe("rider", watch_transfer(threshold: never_reached))
    expect fields(first, ["arrival", "possible", "next_trip"]) == ["08:20:00 false R2-0935"]

    from_desk(report("R2-0750", 1, "at_stop", "08:14:29"))
    expect notices("rider") == []
    from_desk(report("R2-0750", 1, "departed", "08:14:30"))
    expect fields(notices("rider"), ["to_trip", "next_trip", "next_departure"])
      == ["R2-0805 R2-0750 08:24:30"]
  })
}

test "a rider hears when the next bus becomes another call of the same run, whatever the threshold" {
  feed = with_trip(samples.feed(), "R2,weekdays,R2-LOOP,", [
    "R2-LOOP,1,TERMINAL,08:10:00,08:10:00,1",
    "R2-LOOP,2,MERCADO-SUR,08:20:00,08:20:00,1",
    "R2-LOOP,3,AEROPUERTO,08:35:00,08:35:00,1",
    "R2-LOOP,4,MERCADO-SUR,08:50:00,08:50:00,1",
    "R2-LOOP,5,TERMINAL,09:00:00,09:00:00,1",
  ])
  with_desk(feed, starts_at: "08:25:00", () => {
    shown: List<Str> = ["possible", "next_trip", "next_departure"]
    from_desk(report("R1-0800", 2, "departed", "08:15:30"))
    expect fields(subscribe("rider", watch_transfer(threshold: 3_600)), shown)
      == ["false R2-LOOP 08:50:00"]

    from_desk(report("R2-LOOP", 2, "departed", "08:25:00"))
    expect fields(notices("rider"), shown) == ["false R2-LOOP 08:25:00"]

    // The bus has already made that call, so it isn't cancelled.
    from_desk(cancel("R2-LOOP"))
    expect notices("rider") == []
  })
}

// ## Time to spare

const advice: List<Str> = ["to_trip", "walk", "possible", "next_trip", "next_departure"]

// What a new watch is first told.
fn first_advice(watch: Str) -> List<Text> { fields(subscribe("rider", watch), advice) }

test "a margin may use up all the time that's to spare, and a second more breaks the transfer" {
  with_desk(() => {
    both = `"from_trip":"R1-0800","date":"2027-01-07","sequence":3,"to_trip":"R2-0805",`
      + `"arrival":"2027-01-07T08:10:00-06:00","departure":"2027-01-07T08:15:00-06:00","walk":270,`
    for index, watch in [watch_transfer(), watch_transfer(margin: 0), watch_transfer(margin: 30)] {
      expect subscribe("rider", watch) == [
        `{"type":"transfer","watch":`
          + "{index + 1},{both}"
          + `"possible":true,"cancelled":false,"overdue":false}`,
      ]
    }

    expect subscribe("rider", watch_transfer(margin: 31)) == [
      `{"type":"transfer","watch":4,`
        + both
        + `"possible":false,"cancelled":false,"overdue":false,`
        + `"next_trip":"R2-0935","next_departure":"2027-01-07T09:45:00-06:00"}`,
    ]
  })
}

test "a delay that cuts into a margin is announced to that watch alone, whatever the threshold" {
  with_desk(starts_at: "08:01:00", () => {
    expect fields(subscribe("rider", watch_transfer(margin: 20, threshold: never_reached)), [
      "possible",
    ]) == ["true"]
    expect fields(subscribe("rider", watch_transfer(threshold: never_reached)), ["possible"])
      == ["true"]

    from_desk(report("R1-0800", 1, "departed", "08:00:10"))
    expect notices("rider") == []
    from_desk(report("R1-0800", 1, "departed", "08:00:11"))
    expect fields(notices("rider"), ["watch", "arrival", "possible", "next_trip"])
      == ["1 08:10:11 false R2-0935"]
  })
}

test "a transfer is mended once the other bus is late enough to leave the margin" {
  with_desk(starts_at: "08:07:00", () => {
    expect fields(subscribe("rider", watch_transfer(margin: 120, threshold: never_reached)), [
      "possible",
    ]) == ["false"]

    from_desk(report("R2-0805", 1, "departed", "08:06:29"))
    expect notices("rider") == []
    from_desk(report("R2-0805", 1, "departed", "08:06:30"))
    expect fields(notices("rider"), ["departure", "possible", "next_trip", "next_departure"])
      == ["08:16:30 true"]
  })
}

test "the next bus has to leave the margin too" {
  feed = with_trip(samples.feed(), "R2,weekdays,R2-0820,", [
    "R2-0820,1,TERMINAL,08:20:00,08:20:00,1",
    "R2-0820,2,MERCADO-SUR,08:30:00,08:30:00,1",
    "R2-0820,3,AEROPUERTO,08:55:00,08:55:00,1",
  ])
  with_desk(feed, starts_at: "08:15:00", () => {
    shown: List<Str> = ["arrival", "to_trip", "possible", "next_trip", "next_departure"]
    from_desk(report("R1-0800", 2, "departed", "08:15:00"))
    expect fields(subscribe("rider", watch_transfer(margin: 330)), shown)
      == ["08:20:00 R2-0805 false R2-0820 08:30:00"]
    expect fields(subscribe("rider", watch_transfer(margin: 331)), shown)
      == ["08:20:00 R2-0805 false R2-0935 09:45:00"]
  })
}

test "a rider with the longest margin hears that the next bus is cancelled, and then restored" {
  with_desk(() => {
    shown: List<Str> = ["possible", "cancelled", "next_trip", "next_departure"]
    offered: List<Text> = ["false false R2-0935 09:45:00"]
    expect fields(subscribe("rider", watch_transfer(margin: 3600)), shown) == offered

    from_desk(cancel("R2-0935"))
    expect fields(notices("rider"), shown) == ["false false"]
    from_desk(restore("R2-0935"))
    expect fields(notices("rider"), shown) == offered
  })
}

test "a margin counts for changing buses at one stop, where there's no walk" {
  var feed = samples.feed_with("stop_times.txt", "MERCADO-SUR", "MERCADO")
  feed["transfers.txt"] = "from_stop_id,to_stop_id,transfer_type,min_transfer_time\n"
  with_desk(feed, () => {
    expect first_advice(watch_transfer(to_stop: "MERCADO", margin: 300)) == ["R2-0805 0 true"]
    expect first_advice(watch_transfer(to_stop: "MERCADO", margin: 301))
      == ["R2-0805 0 false R2-0935 09:45:00"]
  })
}

test "a rider who stays on board needs no margin" {
  with_desk(through_feed(each("2,0", "2,120")), starts_at: "08:19:00", () => {
    expect first_advice(watch_through(margin: 3600)) == ["R1-0835 0 true"]
    from_desk(report("R1-0800", 3, "departed", "08:19:00"))
    expect fields(notices("rider"), ["arrival", "departure", "possible"])
      == ["08:37:00 08:37:00 true"]
  })
}

test "a rider whose margin rules out a sooner bus is offered the one that they're sitting on" {
  feed = with_trip(through_feed("2,0"), "R3,weekdays,R3-0832,", [
    "R3-0832,1,UNIVERSIDAD,08:32:00,08:32:00,1", "R3-0832,2,CENTRO,08:50:00,08:50:00,1",
  ])
  with_desk(feed, () => {
    expect first_advice(watch_through(margin: 120)) == ["R3-0832 0 true"]
    expect first_advice(watch_through(margin: each(121, 3600)))
      == ["R3-0832 0 false R1-0835 08:35:00"]
  })
}

test "a transfer that's too tight by the timetable is announced hours ahead" {
  with_desk(starts_at: "00:00:00", () => {
    expect first_advice(watch_transfer(margin: 30)) == []
    expect first_advice(watch_transfer(margin: 31)) == ["R2-0805 270 false R2-0935 09:45:00"]
  })
}

test "when a report races with watches that have other margins, each rider gets their own verdict" {
  with_desk(starts_at: "08:01:00", () => {
    margins = [0, 19, 20]
    heard = simulate(only: [], () => tasks.map_index(4, i => match margins.get(i) {
      some(margin) => send("rider {margin}", watch_transfer(margin: margin, threshold: 1))
      none => send("desk", report("R1-0800", 1, "departed", "08:00:11"))
    }))

    for i, margin in margins {
      expect fields(heard[i] + notices("rider {margin}"), ["arrival", "departure", "possible"])
          .last()
        == "08:10:11 08:15:00 {margin != 20}"
    }
  })
}

test "a margin is a whole number of seconds from 0 to 3600, and only a transfer has one" {
  with_desk(() => {
    request = each(
      watch_transfer(margin: -1),
      watch_transfer(margin: 3601),
      watch_transfer(extra: `"margin":1.5`),
      watch_transfer(extra: `"margin":"60"`),
      watch_stop("MERCADO", extra: `"margin":60`),
    )
    reply = write_bytes("desk", "{request}\n", 1s)
    expect json.parse(reply.bytes()).at("code").text() == "bad_request"
    expect reply.is_closed()
  })
}

// ## Slow clients and restarts

test "a minute of silence disconnects a client, unless it's a bus or has a watch" {
  with_broker(() => {
    sign_in("bus")
    _ = send("rider", watch_transfer())
    expect refusal("stranger", watch_stop("NOWHERE")) == "unknown_stop"
    wait(55s)
    expect is_open("stranger")
    wait(5s)
    expect not is_open("stranger")

    wait(10m)
    expect is_open("bus") and is_open("rider")
  })
}

test "a display that reads nothing for a minute is disconnected" {
  with_broker(() => {
    _ = exchange("slow", "{watch_stop("PARQUE", threshold: 1)}\n".repeat(100))
    sign_in("bus")
    for second in 1..=5 {
      expect send("bus", report("R1-0800", 1, "at_stop", "08:00:{second.zero_pad(2)}")) == [ok]
    }

    pause = each(55s, 65s)
    wait(pause)
    expect is_open("slow") == (pause < 1m)
  })
}

test "a display that stops reading holds up nobody, and then catches up" {
  with_broker(() => {
    _ = exchange("slow", "{watch_stop("PARQUE", threshold: 1)}\n".repeat(100))
    sign_in("bus")

    // These make far more notices than the connection can hold.
    for second in 1..=20 {
      expect send("bus", report("R1-0800", 1, "at_stop", "08:00:{second.zero_pad(2)}")) == [ok]
    }

    heard = fields(notices("slow"), ["arrival"])
    expect heard.size < 20 * 100
    expect heard.last_items(100).all(time => time == "08:05:20")
  })
}

test "after a crash, a bus's next report restores its delay" {
  with_broker(() => {
    sign_in("bus")
    expect send("bus", report("R1-0800", 1, "departed", "08:00:31")) == [ok]
    kill()
    start([])

    expect fields(subscribe("rider", watch_transfer()), ["possible"]) == ["true"]
    sign_in("bus again")
    expect send("bus again", report("R1-0800", 1, "departed", "08:00:31")) == [ok]
    expect fields(notices("rider"), ["possible"]) == ["false"]
  })
}

test "a cancellation doesn't survive a restart" {
  with_desk(() => {
    from_desk(cancel("R1-0800"))
    kill()
    start([])
    expect fields(subscribe("rider", watch_transfer()), ["possible"]) == ["true"]
  })
}
