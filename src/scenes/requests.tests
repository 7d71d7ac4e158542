// The requests that the scenes send. They're spelled out here, and not encoded from protocol.stet's
// types, so that a change to the wire format fails a test.
import json

// A field of a request, and its value as JSON. It's left out if it has none.
type Member = (Str, Text?)

fn text(name: Str, value: Str) -> Member { (name, json.encode(copy value)) }
fn number(name: Str, value: Int?) -> Member { (name, value.map(each => "{each}")) }

fn request(kind: Str, members: [Member], extra: Str? = none) -> Text {
  var line = "\{\"type\":\"{kind}\""
  for (name, value) in members {
    if value is some(written) { line.add(",\"{name}\":{written}") }
  }

  if extra is some(member) { line.add(",{member}") }
  line + "}"
}

// The scenes write a time of day for a local time on Thursday 7 January 2027, and any other time in
// full.
pub fn in_full(time: Str) -> Text {
  if time.has('T') { time } else { "2027-01-07T{time}-06:00" }
}

pub const ping = `{"type":"ping"}`

pub fn signing_in(token: Str) -> Text { request("sign_in", [text("token", token)]) }

pub fn report(trip: Str, sequence: Int, phase: Str, time: Str) -> Text {
  request("report", [
    text("trip", trip),
    number("sequence", sequence),
    text("phase", phase),
    text("time", in_full(time)),
  ])
}

pub fn cancel(trip: Str, date: Str = "2027-01-07") -> Text {
  request("cancel", [text("trip", trip), text("date", date)])
}

pub fn restore(trip: Str, date: Str = "2027-01-07") -> Text {
  request("restore", [text("trip", trip), text("date", date)])
}

// `extra` is one more field, as JSON, for a request that's meant to be malformed.
pub fn watch_stop(stop: Str, threshold: Int? = none, extra: Str? = none) -> Text {
  request("watch_stop", [text("stop", stop), number("threshold", threshold)], extra)
}

// A threshold that no shift reaches.
pub const never_reached = 99_999

// By default it's the example's transfer, from R1 at MERCADO to R2 at MERCADO-SUR, and a shift of
// under ten minutes brings no notice.
pub fn watch_transfer(
  from_stop: Str = "MERCADO",
  to_route: Str = "R2",
  to_stop: Str = "MERCADO-SUR",
  to_direction: Int? = none,
  margin: Int? = none,
  threshold: Int? = 600,
  extra: Str? = none,
) -> Text {
  members = [
    text("from_route", "R1"),
    text("from_stop", from_stop),
    text("to_route", to_route),
    text("to_stop", to_stop),
    number("to_direction", to_direction),
    number("margin", margin),
    number("threshold", threshold),
  ]
  request("watch_transfer", members, extra)
}

// The transfer of `samples.through_feed`, for which riders can stay on board.
pub fn watch_through(margin: Int? = none) -> Text {
  watch_transfer("UNIVERSIDAD", "R3", "UNIVERSIDAD", margin: margin, threshold: none)
}
