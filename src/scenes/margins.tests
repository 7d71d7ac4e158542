// Transfers for a rider who asks for time to spare.
import json
import tasks
import server/scenarios { write_bytes }
import ../samples { through_feed, with_trip }
import ./broker { from_desk, with_desk }
import ./clients { fields, notices, send, subscribe }
import ./requests {
  cancel, never_reached, report, restore, watch_stop, watch_through, watch_transfer,
}

with scenarios

const advice: List<Str> = ["to_trip", "walk", "possible", "next_trip", "next_departure"]

// What a new watch is first told.
fn first_advice(watch: Str) -> List<Text> { fields(subscribe("rider", watch), advice) }

test "a margin may use up all the time that's to spare, and a second more breaks the transfer" {
  with_desk(() => {
    both = `"from_trip":"R1-0800","date":"2027-01-07","sequence":3,"to_trip":"R2-0805",`
      + `"arrival":"2027-01-07T08:10:00-06:00","departure":"2027-01-07T08:15:00-06:00","walk":270,`
    for index, watch in [watch_transfer(), watch_transfer(margin: 0), watch_transfer(margin: 30)] {
      expect subscribe("rider", watch) == [
        `{"type":"transfer","watch":`
          + "{index + 1},{both}"
          + `"possible":true,"cancelled":false,"overdue":false}`,
      ]
    }

    expect subscribe("rider", watch_transfer(margin: 31)) == [
      `{"type":"transfer","watch":4,`
        + both
        + `"possible":false,"cancelled":false,"overdue":false,`
        + `"next_trip":"R2-0935","next_departure":"2027-01-07T09:45:00-06:00"}`,
    ]
  })
}

test "a delay that cuts into a margin is announced to that watch alone, whatever the threshold" {
  with_desk(starts_at: "08:01:00", () => {
    expect fields(subscribe("rider", watch_transfer(margin: 20, threshold: never_reached)), [
      "possible",
    ]) == ["true"]
    expect fields(subscribe("rider", watch_transfer(threshold: never_reached)), ["possible"])
      == ["true"]

    from_desk(report("R1-0800", 1, "departed", "08:00:10"))
    expect notices("rider") == []
    from_desk(report("R1-0800", 1, "departed", "08:00:11"))
    expect fields(notices("rider"), ["watch", "arrival", "possible", "next_trip"])
      == ["1 08:10:11 false R2-0935"]
  })
}

test "a transfer is mended once the other bus is late enough to leave the margin" {
  with_desk(starts_at: "08:07:00", () => {
    expect fields(subscribe("rider", watch_transfer(margin: 120, threshold: never_reached)), [
      "possible",
    ]) == ["false"]

    from_desk(report("R2-0805", 1, "departed", "08:06:29"))
    expect notices("rider") == []
    from_desk(report("R2-0805", 1, "departed", "08:06:30"))
    expect fields(notices("rider"), ["departure", "possible", "next_trip", "next_departure"])
      == ["08:16:30 true"]
  })
}

test "the next bus has to leave the margin too" {
  feed = with_trip(samples.feed(), "R2,weekdays,R2-0820,", [
    "R2-0820,1,TERMINAL,08:20:00,08:20:00,1",
    "R2-0820,2,MERCADO-SUR,08:30:00,08:30:00,1",
    "R2-0820,3,AEROPUERTO,08:55:00,08:55:00,1",
  ])
  with_desk(feed, starts_at: "08:15:00", () => {
    shown: List<Str> = ["arrival", "to_trip", "possible", "next_trip", "next_departure"]
    from_desk(report("R1-0800", 2, "departed", "08:15:00"))
    expect fields(subscribe("rider", watch_transfer(margin: 330)), shown)
      == ["08:20:00 R2-0805 false R2-0820 08:30:00"]
    expect fields(subscribe("rider", watch_transfer(margin: 331)), shown)
      == ["08:20:00 R2-0805 false R2-0935 09:45:00"]
  })
}

test "a rider with the longest margin hears that the next bus is cancelled, and then restored" {
  with_desk(() => {
    shown: List<Str> = ["possible", "cancelled", "next_trip", "next_departure"]
    offered: List<Text> = ["false false R2-0935 09:45:00"]
    expect fields(subscribe("rider", watch_transfer(margin: 3600)), shown) == offered

    from_desk(cancel("R2-0935"))
    expect fields(notices("rider"), shown) == ["false false"]
    from_desk(restore("R2-0935"))
    expect fields(notices("rider"), shown) == offered
  })
}

test "a margin counts for changing buses at one stop, where there's no walk" {
  var feed = samples.feed_with("stop_times.txt", "MERCADO-SUR", "MERCADO")
  feed["transfers.txt"] = "from_stop_id,to_stop_id,transfer_type,min_transfer_time\n"
  with_desk(feed, () => {
    expect first_advice(watch_transfer(to_stop: "MERCADO", margin: 300)) == ["R2-0805 0 true"]
    expect first_advice(watch_transfer(to_stop: "MERCADO", margin: 301))
      == ["R2-0805 0 false R2-0935 09:45:00"]
  })
}

test "a rider who stays on board needs no margin" {
  with_desk(through_feed(each("2,0", "2,120")), starts_at: "08:19:00", () => {
    expect first_advice(watch_through(margin: 3600)) == ["R1-0835 0 true"]
    from_desk(report("R1-0800", 3, "departed", "08:19:00"))
    expect fields(notices("rider"), ["arrival", "departure", "possible"])
      == ["08:37:00 08:37:00 true"]
  })
}

test "a rider whose margin rules out a sooner bus is offered the one that they're sitting on" {
  feed = with_trip(through_feed("2,0"), "R3,weekdays,R3-0832,", [
    "R3-0832,1,UNIVERSIDAD,08:32:00,08:32:00,1", "R3-0832,2,CENTRO,08:50:00,08:50:00,1",
  ])
  with_desk(feed, () => {
    expect first_advice(watch_through(margin: 120)) == ["R3-0832 0 true"]
    expect first_advice(watch_through(margin: each(121, 3600)))
      == ["R3-0832 0 false R1-0835 08:35:00"]
  })
}

test "a transfer that's too tight by the timetable is announced hours ahead" {
  with_desk(starts_at: "00:00:00", () => {
    expect first_advice(watch_transfer(margin: 30)) == []
    expect first_advice(watch_transfer(margin: 31)) == ["R2-0805 270 false R2-0935 09:45:00"]
  })
}

test "when a report races with watches that have other margins, each rider gets their own verdict" {
  with_desk(starts_at: "08:01:00", () => {
    margins = [0, 19, 20]
    heard = simulate(only: [], () => tasks.map_index(4, i => match margins.get(i) {
      some(margin) => send("rider {margin}", watch_transfer(margin: margin, threshold: 1))
      none => send("desk", report("R1-0800", 1, "departed", "08:00:11"))
    }))

    for i, margin in margins {
      expect fields(heard[i] + notices("rider {margin}"), ["arrival", "departure", "possible"])
          .last()
        == "08:10:11 08:15:00 {margin != 20}"
    }
  })
}

test "a margin is a whole number of seconds from 0 to 3600, and only a transfer has one" {
  with_desk(() => {
    request = each(
      watch_transfer(margin: -1),
      watch_transfer(margin: 3601),
      watch_transfer(extra: `"margin":1.5`),
      watch_transfer(extra: `"margin":"60"`),
      watch_stop("MERCADO", extra: `"margin":60`),
    )
    reply = write_bytes("desk", "{request}\n", 1s)
    expect json.parse(reply.bytes()).at("code").text() == "bad_request"
    expect reply.is_closed()
  })
}
