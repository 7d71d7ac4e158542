// Cancelling and restoring runs.
import tasks
import server/scenarios
import ../samples { through_feed, with_trip }
import ./broker { from_desk, sign_in, with_desk }
import ./clients { fields, notices, ok, refusal, send, subscribe }
import ./requests { cancel, report, restore, watch_stop, watch_through, watch_transfer }

with scenarios

test "a run has to be real and near to be cancelled, and repeating a request does no harm" {
  with_desk(() => {
    expect refusal("desk", cancel("R9")) == "unknown_trip"
    for date in ["2027-01-09", "2027-01-11"] {
      expect send("desk", cancel("R1-0800", date)) == [
        `{"type":"error","code":"not_running","detail":"the trip doesn't run on that date, `
          + `or it's over 48 hours before it starts"}`,
      ]
    }

    expect refusal("desk", cancel("R1-0800", "2027-01-06")) == "too_late"
    for _ in 0..2 { from_desk(cancel("R1-0800", "2027-01-08")) }
    from_desk(restore("R1-0800"))
  })
}

test "a date that's far off or isn't one is refused, even if the service never ends" {
  with_desk(samples.feed_with("calendar.txt", "20270101,20271231", "00010101,99991231"), () => {
    expect refusal("desk", cancel("R1-0800", "0001-01-01")) == "too_late"
    expect refusal("desk", cancel("R1-0800", "9999-12-31")) == "not_running"
    expect refusal("desk", cancel("R1-0800", "2027-02-30")) == "bad_request"
  })
}

test "a stop and a transfer hear that a run is cancelled, and that it's restored" {
  with_desk(() => {
    at_stop: List<Str> = ["trip", "departure", "cancelled", "live"]
    in_transfer: List<Str> = ["to_trip", "possible", "cancelled", "next_trip", "next_departure"]
    _ = send("display", watch_stop("MERCADO-SUR"))
    _ = send("rider", watch_transfer())

    from_desk(cancel("R2-0805"))
    expect fields(notices("display"), at_stop) == ["R2-0805 08:15:00 true false"]
    expect fields(notices("rider"), in_transfer) == ["R2-0805 false true R2-0935 09:45:00"]
    expect refusal("desk", report("R2-0805", 1, "at_stop", "08:00:00")) == "cancelled"

    from_desk(cancel("R2-0935"))
    expect fields(notices("display"), at_stop) == ["R2-0935 09:45:00 true false"]
    expect fields(notices("rider"), in_transfer) == ["R2-0805 false true"]

    from_desk(restore("R2-0805"))
    expect fields(notices("display"), at_stop) == ["R2-0805 08:15:00 false false"]
    expect fields(notices("rider"), in_transfer) == ["R2-0805 true false"]
  })
}

test "a bus catches up by skipping a run, and is late again if that's restored" {
  feed = with_trip(samples.feed(), "R1,weekdays,R1-0905,bus-1", [
    "R1-0905,1,CENTRO,09:05:00,09:05:00,1", "R1-0905,2,HOSPITAL,09:20:00,09:20:00,1",
  ])
  with_desk(feed, starts_at: "08:40:00", () => {
    shown: List<Str> = ["trip", "arrival", "delay", "cancelled"]
    late: List<Text> = ["R1-0835 09:08:00 1380 false", "R1-0905 09:38:00 1080 false"]
    from_desk(report("R1-0800", 3, "departed", "08:40:00"))
    expect fields(subscribe("display", watch_stop("HOSPITAL")), shown) == late

    from_desk(cancel("R1-0835"))
    expect fields(notices("display"), shown)
      == ["R1-0835 08:45:00 0 true", "R1-0905 09:20:00 0 false"]

    from_desk(restore("R1-0835"))
    expect fields(notices("display"), shown) == late
  })
}

test "a bus whose run is cancelled under it goes on to its next, and then can't be called back" {
  with_desk(starts_at: "08:40:00", () => {
    shown: List<Str> = ["arrival", "possible", "cancelled", "next_trip"]
    from_desk(report("R1-0800", 1, "departed", "08:00:00"))
    from_desk(report("R1-0800", 3, "approaching", "08:40:00"))
    expect fields(subscribe("display", watch_stop("HOSPITAL")), ["arrival"]) == ["09:08:00"]
    expect fields(subscribe("rider", watch_transfer()), shown) == ["08:40:00 false false R2-0935"]

    from_desk(cancel("R1-0800"))
    expect fields(notices("display"), ["arrival", "delay"]) == ["08:50:00 300"]
    expect fields(notices("rider"), shown) == ["08:10:00 false true"]

    from_desk(report("R1-0835", 1, "at_stop", "08:40:00"))
    expect notices("display") == [] and notices("rider") == []
    expect refusal("desk", restore("R1-0800")) == "too_late"
  })
}

test "a rider can't stay on board to or from a cancelled run" {
  with_desk(through_feed("2,120"), () => {
    _ = send("rider", watch_through())
    from_desk(cancel(each("R1-0800", "R1-0835")))
    expect fields(notices("rider"), ["to_trip", "walk", "possible", "cancelled"])
      == ["R1-0835 0 false true"]
  })
}

test "when a cancellation races with a report and a new watch, each display ends on what won" {
  with_desk(() => {
    sign_in("bus")
    _ = send("display", watch_stop("CENTRO"))
    heard = simulate(only: [], () => tasks.map_index(3, i => match i {
      0 => send("desk", cancel("R1-0800"))
      1 => send("bus", report("R1-0800", 1, "departed", "08:00:00"))
      else => send("latecomer", watch_stop("MERCADO"))
    }))

    has_left = heard[1] == [ok]
    expect heard[0] == [ok] and (has_left or fields(heard[1], ["code"]) == ["cancelled"])
    expect fields(notices("display"), ["departed", "cancelled"]) == ["{has_left} {not has_left}"]
    expect fields(heard[2] + notices("latecomer"), ["cancelled"]).last() == "true"
  })
}
