// The messages on the wire. Each is a JSON object on one line, and its "type" says what it is.
import json { Json }
import time { Date }
import ./forecast { Phase }
import ./news { Threshold }
import ./timetable { Direction }

pub const max_line_size = 4_096
pub const max_watches = 100
const default_threshold = 60

// What a client sends. Each request gets one reply, in order.
pub type Request =
  | ping
  | sign_in(SignIn)
  | report(BusReport)
  | cancel(Run)
  | restore(Run)
  | watch_stop(WatchStop)
  | watch_transfer(WatchTransfer)

pub Request is Json { tag = :member("type") }

pub data SignIn { token: Text }

// The bus was at this phase of this stop at this time. `sequence` is the stop_sequence.
pub data BusReport { trip: Text, sequence: Int, phase: Phase, time: Moment }

// A trip on one service day.
pub data Run { trip: Text, date: Date }

pub data WatchStop { stop: Text, threshold: Threshold = default_threshold }

// How many seconds a rider wants to have to spare at a transfer, after the walk.
pub type Margin = Int where 0 <= it <= 3_600

pub data WatchTransfer {
  from_route: Text,
  from_stop: Text,
  to_route: Text,
  to_stop: Text,
  to_direction: Direction? = none,  // Without it, trips in any direction count.
  margin: Margin = 0,
  threshold: Threshold = default_threshold,
}

// What the broker sends. The first three are replies, and the rest are for subscribers.
pub type Message =
  | ok
  | error(Problem)
  | watching(Watching)
  | stop(StopNotice)
  | transfer(TransferNotice)
  | heartbeat(Heartbeat)

pub Message is Json { tag = :member("type") }

pub data Problem { code: Refusal, detail: Text }
pub data Watching { watch: Int }
pub data Heartbeat { time: Text }

// It replaces any earlier notice with the same watch, trip, date and sequence.
pub data StopNotice {
  watch: Int,
  route: Text,
  trip: Text,
  date: Date,
  sequence: u32,
  arrival: Text,
  departure: Text?,  // A trip's last stop has none.
  delay: Int,
  live: Bool,
  departed: Bool,
  cancelled: Bool,
  overdue: Bool,
}

// It replaces any earlier notice with the same watch, from_trip, date and sequence.
pub data TransferNotice {
  watch: Int,
  from_trip: Text,
  date: Date,
  sequence: u32,
  to_trip: Text,
  arrival: Text,
  departure: Text,
  walk: u32,
  possible: Bool,
  cancelled: Bool,
  overdue: Bool,
  next_trip: Text?,  // Only a transfer that isn't possible may have a next bus.
  next_departure: Text?,
}

// Why a request or a connection was refused.
pub table Refusal  | detail: Str {
  bad_request      | "the line isn't a request"
  too_long         | "a line may have at most 4096 bytes"
  full             | "the broker has no room for more"
  bad_token        | "the token is wrong"
  try_later        | "this address has tried too many wrong tokens"
  not_signed_in    | "a bus has to sign in before it reports"
  not_dispatcher   | "only a dispatcher who has signed in may cancel or restore a run"
  unknown_trip     | "the timetable has no such trip"
  unknown_sequence | "the trip has no such stop_sequence"
  not_running      | "the trip isn't due there within 12 hours of that time, or it's over an hour before it starts"
  bad_time         | "the time is over a minute ahead of the broker's clock, or over an hour behind"
  cancelled        | "a dispatcher has cancelled that run"
  too_late         | "the run was due to end over 12 hours ago, or its bus has gone on to a later trip"
  stale            | "the bus has already made a newer report"
  unknown_stop     | "no trip calls at that stop"
  not_served       | "the routes don't let riders off and on at those stops, or not in that direction"
  no_walk          | "the timetable forbids that transfer, or gives no walking time for it"
  too_many_watches | "a connection may have at most 100 watches"
}

// A dispatcher's `not_running` has other causes than a bus's.
pub const no_such_run: Problem = Problem {
  code: :not_running,
  detail: "the trip doesn't run on that date, or it's over 48 hours before it starts",
}

pub fn Refusal.message(self) -> Message { :error(Problem { code: self, detail: @detail }) }

pub fn Message.line(self) -> Text { "{json.encode(self)}\n" }

// A misspelled field is refused, since it would otherwise silently get its default.
pub fn parse(line: [u8]) -> Request { json.decode_strict<Request>(line) }
