// How the broker treats a connection, and what a restart does. Each other subject has a file of
// scenes in scenes/.
import server/scenarios { checkpoint, kill, send_sigterm, start, wait, write_bytes }
import ./scenes/broker { from_desk, sign_in, with_broker, with_desk }
import ./scenes/clients { exchange, fields, is_open, notices, ok, refusal, send, subscribe }
import ./scenes/requests { cancel, ping, report, watch_stop, watch_transfer }

with scenarios

test "each request gets one reply, however it's split" {
  with_broker(() => {
    expect send("a", "{ping}\r\n{ping}") == [ok, ok]
    expect exchange("a", `{"type":`) == []
    expect send("a", `"ping"}`) == [ok]
  })
}

test "a line that isn't a request closes the connection, and the lines after it aren't run" {
  with_broker(() => {
    line = each("hello", "", `{"type":"dance"}`, `{"type":"ping","pong":1}`)
    reply = write_bytes("a", "{line}\n{ping}\n", 1s)
    [only] = reply.bytes().utf8_lossy().lines() else panic("there should be one reply")
    expect only.starts_with(`{"type":"error","code":"bad_request"`)
    expect reply.is_closed()
  })
}

test "a line may have 4096 bytes, and no more" {
  with_broker(() => {
    expect send("a", ping.pad_end(4_096)) == [ok]
    expect send("a", ping.pad_end(4_097))
      == [`{"type":"error","code":"too_long","detail":"a line may have at most 4096 bytes"}`]
  })
}

test "a shutdown doesn't wait for an idle client" {
  with_broker(() => {
    expect send("a", ping) == [ok]
    since = checkpoint()
    send_sigterm()
    expect since.exit_codes() == [0]
    expect checkpoint().at - since.at < 1_000
  })
}

// ## Slow clients and restarts

test "a minute of silence disconnects a client, unless it's a bus or has a watch" {
  with_broker(() => {
    sign_in("bus")
    _ = send("rider", watch_transfer())
    expect refusal("stranger", watch_stop("NOWHERE")) == "unknown_stop"
    wait(55s)
    expect is_open("stranger")
    wait(5s)
    expect not is_open("stranger")

    wait(10m)
    expect is_open("bus") and is_open("rider")
  })
}

test "a display that reads nothing for a minute is disconnected" {
  with_broker(() => {
    _ = exchange("slow", "{watch_stop("PARQUE", threshold: 1)}\n".repeat(100))
    sign_in("bus")
    for second in 1..=5 {
      expect send("bus", report("R1-0800", 1, "at_stop", "08:00:{second.zero_pad(2)}")) == [ok]
    }

    pause = each(55s, 65s)
    wait(pause)
    expect is_open("slow") == (pause < 1m)
  })
}

test "a display that stops reading holds up nobody, and then catches up" {
  with_broker(() => {
    _ = exchange("slow", "{watch_stop("PARQUE", threshold: 1)}\n".repeat(100))
    sign_in("bus")

    // These make far more notices than the connection can hold.
    for second in 1..=20 {
      expect send("bus", report("R1-0800", 1, "at_stop", "08:00:{second.zero_pad(2)}")) == [ok]
    }

    heard = fields(notices("slow"), ["arrival"])
    expect heard.size < 20 * 100
    expect heard.last_items(100).all(time => time == "08:05:20")
  })
}

test "after a crash, a bus's next report restores its delay" {
  with_broker(() => {
    sign_in("bus")
    expect send("bus", report("R1-0800", 1, "departed", "08:00:31")) == [ok]
    kill()
    start([])

    expect fields(subscribe("rider", watch_transfer()), ["possible"]) == ["true"]
    sign_in("bus again")
    expect send("bus again", report("R1-0800", 1, "departed", "08:00:31")) == [ok]
    expect fields(notices("rider"), ["possible"]) == ["false"]
  })
}

test "a cancellation doesn't survive a restart" {
  with_desk(() => {
    from_desk(cancel("R1-0800"))
    kill()
    start([])
    expect fields(subscribe("rider", watch_transfer()), ["possible"]) == ["true"]
  })
}
