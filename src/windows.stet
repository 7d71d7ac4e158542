// How far back and ahead the broker looks, in seconds. Each is its own rule, though they're all 12
// hours. They're together because a forecast has to be kept for as long as any of them can reach
// it.
import ./calendar { hour }

// How far a report's time may be from when its run is due at that stop. A trip runs at most once a
// day, so within half a day either way there's no doubt about which run is meant.
pub const report_window = 12 * hour

// How long after it was due to end a run may still be cancelled or restored.
pub const cancel_window = 12 * hour

// A watch sees the calls that are scheduled to leave within this long of now, before or after.
pub const watch_window = 12 * hour

// How long after a rider's scheduled arrival their outgoing bus may be scheduled to leave. A next
// bus may also be scheduled this long before, since it may be running late.
pub const transfer_window = 12 * hour
