// These tests run the real main on a simulated network and clock.
import server/scenarios { checkpoint, send_sigterm, write_bytes }
import ./samples

with scenarios

const ok = `{"type":"ok"}`
const ping = `{"type":"ping"}`

fn with_broker(feed: gtfs.Feed = samples.feed(), scenario: fn()) {
  files = feed.map((name, text) => ("gtfs/{name}", copy text.bytes))
  scenarios.run(
    main,
    settings: ["--listen", "127.0.0.1:8090", "--timetable", "gtfs"],
    files: files.map(((path, bytes)) => (path[..], bytes[..])),
    scenario,
  )
}

// Sends a request on the named connection, which stays open, and returns the lines that arrive.
fn send(client: Str, request: Str) -> List<Text> { exchange(client, "{request}\n") }

fn exchange(client: Str, text: Str) -> List<Text> {
  write_bytes(client, text, 1s).bytes().utf8_lossy().lines().map(line => copy line)
}

test "each request gets one reply, however it's split" {
  with_broker(() => {
    expect send("a", "{ping}\r\n{ping}") == [ok, ok]
    expect exchange("a", `{"type":`) == []
    expect send("a", `"ping"}`) == [ok]
  })
}

test "a line that isn't a request closes the connection, and the lines after it aren't run" {
  with_broker(() => {
    line = each("hello", "", `{"type":"dance"}`, `{"type":"ping","pong":1}`)
    reply = write_bytes("a", "{line}\n{ping}\n", 1s)
    [only] = reply.bytes().utf8_lossy().lines() else panic("there should be one reply")
    expect only.starts_with(`{"type":"error","code":"bad_request"`)
    expect reply.is_closed()
  })
}

test "a line may have 4096 bytes, and no more" {
  with_broker(() => {
    expect send("a", ping.pad_end(4_096)) == [ok]
    expect send("a", ping.pad_end(4_097))
      == [`{"type":"error","code":"too_long","detail":"a line may have at most 4096 bytes"}`]
  })
}

test "a shutdown doesn't wait for an idle client" {
  with_broker(() => {
    expect send("a", ping) == [ok]
    since = checkpoint()
    send_sigterm()
    expect since.exit_codes() == [0]
    expect checkpoint().at - since.at < 1_000
  })
}
