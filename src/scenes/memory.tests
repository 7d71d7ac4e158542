// What the broker does when memory is short.
import runtime
import server/scenarios { checkpoint, wait, write_bytes }
import ../protocol { Refusal }
import ./broker { from_desk, with_broker, with_desk }
import ./clients { exchange, fields, notices, ok, refusal, send }
import ./requests { cancel, ping, report, restore, watch_stop, watch_transfer }

with scenarios

test "short of memory, a change gets `full` and changes nothing, and heartbeats go on" {
  with_desk(starts_at: "08:10:00", () => {
    from_desk(cancel("R2-0805"))
    for stop in ["HOSPITAL", "MERCADO-SUR"] { _ = send("display", watch_stop(stop)) }
    request =
      each(report("R1-0800", 1, "departed", "08:10:00"), cancel("R1-0835"), restore("R2-0805"))

    runtime.simulate_memory_shortage(true)
    expect refusal("desk", request) == "full"
    wait(30s)
    expect fields(exchange("display", ""), ["type"]) == ["heartbeat"]
    from_desk(ping)

    runtime.simulate_memory_shortage(false)
    from_desk(request)
    expect notices("display").size == 1
  })
}

test "short of memory, a watch gets `full`, and the connection keeps its other watches" {
  with_desk(() => {
    _ = send("display", watch_stop("MERCADO-SUR"))
    runtime.simulate_memory_shortage(true)
    since = checkpoint()
    expect refusal("display", each(watch_stop("TERMINAL"), watch_transfer())) == "full"
    expect since.was_logged("memory is short, so new watches")
    expect refusal("display", watch_stop("NOWHERE")) == "unknown_stop"

    runtime.simulate_memory_shortage(false)
    from_desk(cancel("R2-0805"))
    expect fields(notices("display"), ["watch", "cancelled"]) == ["1 true"]
    expect send("display", watch_stop("TERMINAL"))[0] == `{"type":"watching","watch":2}`
  })
}

test "the log says that memory is short, but only once a minute" {
  with_desk(() => {
    runtime.simulate_memory_shortage(true)
    for (pause, is_logged) in [(0s, true), (0s, false), (50s, false), (10s, true)] {
      wait(pause)
      since = checkpoint()
      expect refusal("desk", cancel("R1-0800")) == "full"
      expect since.was_logged("memory is short") == is_logged
    }
  })
}

test "short of memory, a new client is told `full` and closed, until there's room again" {
  with_broker(() => {
    runtime.simulate_memory_shortage(true)
    reply = write_bytes("early", "{ping}\n", 1s)
    expect reply.bytes() == Refusal.full.message().line() and reply.is_closed()

    runtime.simulate_memory_shortage(false)
    expect send("later", ping) == [ok]
  })
}
