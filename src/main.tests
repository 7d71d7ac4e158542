// These tests run the real main on a simulated network and clock.
import json
import server/scenarios { checkpoint, send_sigterm, wait, write_bytes }
import ./protocol { Refusal }
import ./samples

with scenarios

const token = "0123456789abcdef"
const ok = `{"type":"ok"}`
const ping = `{"type":"ping"}`

// The broker's clock starts at 08:00 on Thursday 7 January 2027.
fn with_broker(feed: gtfs.Feed = samples.feed(), scenario: fn()) {
  files = feed.map((name, text) => ("gtfs/{name}", copy text.bytes))
  scenarios.run(
    main,
    settings: [
      "--listen",
      "127.0.0.1:8090",
      "--timetable",
      "gtfs",
      "--start-at",
      "2027-01-07T08:00:00-06:00",
      "BUS_TOKENS=fleet:{token}",
    ],
    files: files.map(((path, bytes)) => (path[..], bytes[..])),
    scenario,
  )
}

// Sends a request on the named connection, which stays open, and returns the lines that arrive.
fn send(client: Str, request: Str) -> List<Text> { exchange(client, "{request}\n") }

fn exchange(client: Str, text: Str) -> List<Text> {
  write_bytes(client, text, 1s).bytes().utf8_lossy().lines().map(line => copy line)
}

fn sign_in(bus: Str) {
  expect send(bus, `{"type":"sign_in","token":"` + token + `"}`) == [ok]
}

// A local time on the day of the tests, as JSON.
fn at(clock: Str) -> Text { "\"2027-01-07T{clock}-06:00\"" }

fn report(trip: Str, sequence: Int, phase: Str, clock: Str) -> Text {
  fields = "\"trip\":\"{trip}\",\"sequence\":{sequence},\"phase\":\"{phase}\",\"time\":{at(clock)}"
  "\{\"type\":\"report\",{fields}}"
}

// Returns the code of the error that the request gets.
fn refusal(client: Str, request: Str) -> Text {
  [reply] = send(client, request) else panic("there should be one reply")
  json.parse(reply).at("code").text()
}

test "each request gets one reply, however it's split" {
  with_broker(() => {
    expect send("a", "{ping}\r\n{ping}") == [ok, ok]
    expect exchange("a", `{"type":`) == []
    expect send("a", `"ping"}`) == [ok]
  })
}

test "a line that isn't a request closes the connection, and the lines after it aren't run" {
  with_broker(() => {
    line = each("hello", "", `{"type":"dance"}`, `{"type":"ping","pong":1}`)
    reply = write_bytes("a", "{line}\n{ping}\n", 1s)
    [only] = reply.bytes().utf8_lossy().lines() else panic("there should be one reply")
    expect only.starts_with(`{"type":"error","code":"bad_request"`)
    expect reply.is_closed()
  })
}

test "a line may have 4096 bytes, and no more" {
  with_broker(() => {
    expect send("a", ping.pad_end(4_096)) == [ok]
    expect send("a", ping.pad_end(4_097))
      == [`{"type":"error","code":"too_long","detail":"a line may have at most 4096 bytes"}`]
  })
}

test "a shutdown doesn't wait for an idle client" {
  with_broker(() => {
    expect send("a", ping) == [ok]
    since = checkpoint()
    send_sigterm()
    expect since.exit_codes() == [0]
    expect checkpoint().at - since.at < 1_000
  })
}

// ## Buses

test "only a bus that has signed in may report" {
  with_broker(() => {
    sign_in("bus")
    expect refusal("stranger", report("R1-0800", 1, "departed", "08:00:30")) == "not_signed_in"

    // This would be stale if the stranger's report had been taken.
    expect send("bus", report("R1-0800", 1, "departed", "08:00:00")) == [ok]
  })
}

test "a wrong token closes the connection" {
  with_broker(() => {
    reply = write_bytes("stranger", `{"type":"sign_in","token":"guess"}` + "\n{ping}\n", 1s)
    expect reply.bytes() == Refusal.bad_token.message().line()
    expect reply.is_closed()
  })
}

test "a refused report leaves the connection open" {
  with_broker(() => {
    sign_in("bus")
    expect refusal("bus", report("R9", 1, "departed", "08:00:00")) == "unknown_trip"
    expect refusal("bus", report("R1-0800", 2, "at_stop", "08:05:00")) == "bad_time"
    for year in ["0000", "9999"] {
      request = report("R1-0800", 2, "at_stop", "08:05:00").replace("2027", year)
      expect refusal("bus", request) == "bad_time"
    }

    wait(5m)
    expect send("bus", report("R1-0800", 2, "at_stop", "08:05:00")) == [ok]
    expect refusal("bus", report("R1-0800", 1, "departed", "08:00:00")) == "stale"
  })
}
