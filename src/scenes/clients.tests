// What the scenes' clients do, and how they read what they're sent. A client is known by its name,
// and connects when it's first used.
import json
import server/scenarios { write_bytes }

pub const ok = `{"type":"ok"}`

pub fn exchange(client: Str, text: Str) -> List<Text> {
  write_bytes(client, text, 1s).bytes().utf8_lossy().lines().map(line => copy line)
}

// Sends a request on the named connection, which stays open, and returns the lines that arrive.
pub fn send(client: Str, request: Str) -> List<Text> { exchange(client, "{request}\n") }

// Returns the code of the error that the request gets.
pub fn refusal(client: Str, request: Str) -> Text {
  [reply] = send(client, request) else panic("there should be one reply")
  json.parse(reply).at("code").text()
}

// Asks for a watch, and returns its first notices.
pub fn subscribe(client: Str, watch: Str) -> List<Text> {
  lines = send(client, watch)
  expect fields(lines[..1], ["type"]) == ["watching"]
  copy lines[1..]
}

// Returns the notices that have arrived, without the heartbeats.
pub fn notices(client: Str) -> List<Text> {
  exchange(client, "").filter(line => not line.starts_with(`{"type":"heartbeat"`))
}

pub fn is_open(client: Str) -> Bool { not write_bytes(client, "", 1s).is_closed() }

// Returns the values that each line has for these fields, with spaces between them. A time on the
// day of the tests is written as a time of day.
pub fn fields(lines: [Text], names: [Str]) -> List<Text> {
  lines.map(line => {
    message = json.parse(line)
    names
      .filter_map(name => match message.at(name).value() {
        :missing => none
        :text(text) => copy text.trim_prefix("2027-01-07T").trim_suffix("-06:00")
        else => message.at(name).json()
      })
      .join(" ")
  })
}
