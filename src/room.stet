// Decides what there's memory for. Past three quarters of the memory limit, the runtime starts to
// end connections that use much, and a change that adds a row to the hub panics. So the broker has
// to say `full` before then.
import runtime
import server/config
import ./protocol { Refusal }
import ./timetable { Timetable }

// How much of the limit may be in use. A client can still get in once the forecasts have filled
// their room, but past 80% any change to the hub may panic.
const max_percent_for_forecast = 75
const max_percent_for_connection = 78

// How much of the limit all the watches may count for.
const watches_share_percent = 33

// How much may be in use once the watches have grown, and every vehicle has a forecast for the day.
// The rest of the forecasts' room is left for later reports, and for more connections.
const max_percent_for_watch = 65

// A watch ends up remembering a notice for each call of a day. These were measured, with the spare
// capacity of its Map.
const bytes_of_watch = 1_024
const bytes_of_stop_notice = 250
const bytes_of_transfer_notice = 600

const bytes_of_new_call = 96  // In a forecast that has had no reports.

// To change a vehicle's forecast takes a few copies of it, each with up to three reports to a call.
const bytes_to_change_call = 1_024

const warning_interval = 1m

pub fn fits_forecast(timetable: Timetable) -> Bool {
  bytes = timetable.most_calls_in_block * bytes_to_change_call

  // A forecast is long-lived, and the server library lets such memory grow to 70% of the limit.
  // That figure is never out of date, but it leaves out the watches, which belong to their
  // connections.
  has_long_lived_room = config.has_memory_for_growth(bytes)

  // So the whole, watches and all, has to stay below where the runtime steps in too.
  has_long_lived_room and is_within(max_percent_for_forecast, in_use() + bytes)
}

// What a watch counts for. That's what it may grow to, since at first it has heard of few buses.
pub fn stop_watch_bytes(calls: Int) -> Int { bytes_of_watch + calls * bytes_of_stop_notice }
pub fn transfer_watch_bytes(calls: Int) -> Int { bytes_of_watch + calls * bytes_of_transfer_notice }

// `watch_bytes` is what all the watches would count for.
pub fn fits_watches(watch_bytes: Int, calls_to_come: Int) -> Bool {
  needed = long_lived() + watch_bytes + calls_to_come * bytes_of_new_call
  is_within(watches_share_percent, watch_bytes)
    and is_within(max_percent_for_watch, max(needed, in_use()))
}

pub fn fits_connection() -> Bool { is_within(max_percent_for_connection, in_use()) }

// The whole is only sampled, so it may lag behind the long-lived part.
fn in_use() -> Int { max(runtime.read(:memory) else 0, long_lived()) }

// That's the timetable, the hub, and what a connection has before it's asked for anything.
fn long_lived() -> Int { runtime.read(:memory_long_lived) else 0 }

fn is_within(percent: Int, bytes: Int) -> Bool {
  limit = runtime.read(:memory_limit) else return true
  bytes <= limit / 100 * percent
}

// ## The log

pub table Refused | what: Literal {
  forecast        | "reports, cancels and restores"
  watch           | "new watches"
  connection      | "new connections"
}

type WarningTimes { latest: Map<Refused, MonotonicTime> = Map() }

shared port Warnings = WarningTimes { take_turn }
default Warnings = WarningTimes {}

fn WarningTimes.take_turn(edit self, refused: Refused, now: MonotonicTime) -> Bool {
  if @latest.get(refused) is some(time) and now - time < warning_interval { return false }
  @latest[refused] = now
  true
}

// Returns `full`, and logs why unless that was said less than a minute ago.
pub fn refuse(refused: Refused) -> Refusal {
  if Warnings.take_turn(refused, Clock.monotonic()) {
    Log.line("memory is short, so {refused.what} are told `full`. Raise STET_MEMORY for more room")
  }

  :full
}
