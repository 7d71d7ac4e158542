// What stop watches and transfer watches agree on: which times are worth a notice.
import ./calendar { hour }

// How many seconds a time has to shift before a subscriber hears of it.
pub type Threshold = Int where it >= 1

const lookahead = hour
const grace = 5 * 60

// Riders may still be waiting for a bus that's cancelled or overdue.
const grace_if_missing = 30 * 60

pub fn has_shifted(from: Int, to: Int, threshold: Threshold) -> Bool {
  (to - from).abs() >= threshold
}

// A subscriber hears of what's coming soon even if it's on time.
pub fn is_soon(time: Int, now: Int) -> Bool { time <= now + lookahead }

// What's long past isn't brought up, though a subscriber who has heard of it is still corrected.
pub fn is_long_past(time: Int, now: Int, is_missing: Bool) -> Bool {
  time < now - (if is_missing { grace_if_missing } else { grace })
}
