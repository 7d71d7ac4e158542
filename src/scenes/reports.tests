// Reports that are refused or mistaken, and buses that don't report.
import server/scenarios { wait }
import ./broker { from_desk, sign_in, with_broker, with_desk }
import ./clients { exchange, fields, notices, ok, refusal, send, subscribe }
import ./requests { cancel, report, restore, watch_stop, watch_transfer }

with scenarios

test "a refused report leaves the connection open" {
  with_broker(() => {
    sign_in("bus")
    expect refusal("bus", report("R9", 1, "departed", "08:00:00")) == "unknown_trip"
    expect refusal("bus", report("R1-0800", 2, "at_stop", "08:05:00")) == "bad_time"
    for year in ["0000", "9999"] {
      request = report("R1-0800", 2, "at_stop", "{year}-01-07T08:05:00-06:00")
      expect refusal("bus", request) == "bad_time"
    }

    wait(5m)
    expect send("bus", report("R1-0800", 2, "at_stop", "08:05:00")) == [ok]
    expect refusal("bus", report("R1-0800", 1, "departed", "08:00:00")) == "stale"
  })
}

test "a report gets the first refusal that applies" {
  with_broker(starts_at: "08:10:00", dispatchers: "fleet", () => {
    expect refusal("desk", report("R9", 1, "departed", "06:00:00")) == "not_signed_in"
    sign_in("desk")
    from_desk(cancel("R2-0935"))
    expect refusal("desk", report("R9", 1, "departed", "06:00:00")) == "bad_time"
    expect refusal("desk", report("R9", 1, "departed", "08:10:00")) == "unknown_trip"
    expect refusal("desk", report("R2-0935", 9, "departed", "08:10:00")) == "unknown_sequence"
    expect refusal("desk", report("R2-0935", 1, "departed", "08:10:00")) == "not_running"
  })
}

test "a bus that's parked at its last stop doesn't run tomorrow's trip" {
  with_broker(starts_at: "21:01:00", () => {
    sign_in("bus")
    _ = send("display", watch_stop("CENTRO"))
    expect refusal("bus", report("R1-0835", 3, "at_stop", "21:01:00")) == "not_running"
    expect notices("display") == []
  })
}

test "a trip takes reports from an hour before it leaves its first stop" {
  with_broker(starts_at: "07:00:00", () => {
    sign_in("bus")
    expect send("bus", report("R1-0800", 1, "at_stop", "06:59:59")) == [
      `{"type":"error","code":"not_running","detail":"the trip isn't due there within 12 hours `
        + `of that time, or it's over an hour before it starts"}`,
    ]
    expect send("bus", report("R1-0800", 1, "at_stop", "07:00:00")) == [ok]
    expect send("bus", report("R1-0800", 2, "approaching", "07:00:00")) == [ok]
  })
}

test "a correction brings back the delay that a wrong trip hid" {
  with_broker(starts_at: "08:14:00", () => {
    sign_in("bus")
    for stop in ["MERCADO", "HOSPITAL"] { _ = send("display", watch_stop(stop)) }
    expect send("bus", report("R1-0800", 1, "departed", "08:10:00")) == [ok]
    expect send("bus", report("R1-0835", 1, "departed", "08:11:00")) == [ok]
    _ = notices("display")

    expect send("bus", report("R1-0800", 3, "approaching", "08:14:00")) == [ok]
    expect fields(notices("display"), ["watch", "arrival", "departure", "delay", "departed"])
      == ["1 08:19:00 08:19:00 420 false", "2 08:47:00 08:47:00 120 false"]
  })
}

// ## Silence

test "a silent bus is overdue at each stop and transfer ahead of it, until it reports" {
  with_desk(starts_at: "08:26:00", () => {
    shown: List<Str> = ["arrival", "departure", "cancelled", "overdue"]
    from_desk(report("R1-0800", 1, "departed", "08:00:00"))
    watches: List<Text> = [watch_stop("MERCADO"), watch_stop("HOSPITAL"), watch_transfer()]
    silent = watches.flat_map(watch => copy subscribe("rider", watch))
    expect fields(silent, shown) == [
      "08:10:00 08:12:00 false true",
      "08:45:00 08:45:00 false true",
      "08:10:00 08:15:00 false true",
    ]
    expect fields(silent, ["live", "possible"]) == ["true", "true", "true"]

    from_desk(report("R1-0800", 4, "approaching", "08:26:00"))
    heard = notices("rider")
    expect fields(heard, shown) == fields(silent, shown).map(line => line.replace("true", "false"))
    expect fields(heard[..2], ["departed"]) == ["true", "false"]
  })
}

test "a display hears that a bus has become overdue by the next heartbeat" {
  with_desk(starts_at: "08:07:50", () => {
    from_desk(report("R1-0800", 1, "departed", "08:00:00"))
    expect fields(subscribe("display", watch_stop("MERCADO")), ["overdue"]) == ["false"]
    wait(30s)
    expect fields(exchange("display", ""), ["type", "overdue"]) == ["stop true", "heartbeat"]
  })
}

test "a bus that's resting at its last stop isn't overdue" {
  with_desk(starts_at: "08:36:00", () => {
    from_desk(report("R1-0800", 4, "at_stop", "08:30:00"))
    expect fields(subscribe("display", watch_stop("HOSPITAL")), ["overdue"]) == ["false"]
  })
}

test "a bus isn't overdue for missing a cancelled call" {
  with_desk(starts_at: "08:26:00", () => {
    from_desk(report("R1-0800", 1, "departed", "08:00:00"))
    _ = send("display", watch_stop("HOSPITAL"))
    from_desk(cancel("R1-0800"))
    expect fields(notices("display"), ["overdue"]) == ["false"]
    from_desk(restore("R1-0800"))
    expect fields(notices("display"), ["overdue"]) == ["true"]
  })
}
