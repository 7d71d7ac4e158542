// Decides what a subscriber hears about one stop.
import ./fleet { Call, Fleet }
import ./forecast { Times }
import ./news { Threshold, has_shifted, is_long_past, is_soon }
import ./protocol { Refusal, WatchStop }
import ./timetable { CallId, Timetable }
import ./windows { watch_window }

pub type StopWatch {
  pub readonly stop: Text,
  threshold: Threshold,

  // The latest notice of each call. Shifts are measured from it, so that small ones add up.
  told: Map<CallId, Call> = Map(),
}
  claim every method { @stop == old @stop and @threshold == old @threshold }

pub fn StopWatch.new(timetable: Timetable, request: WatchStop) -> StopWatch fails Refusal {
  claim if succeeds {
    result.stop == request.stop and result.threshold == request.threshold and result.told.is_empty()
  }

  if not timetable.has_stop(request.stop) { fail Refusal.unknown_stop }
  StopWatch { stop: request.stop, threshold: request.threshold }
}

// Every call at the stop that's in view, unless the bus only drives past.
pub fn StopWatch.look(self, timetable: Timetable, fleet: Fleet, now: Int) -> List<Call> {
  claim agree_on_each_id(result)

  // **A display never shows a bus that lets nobody on or off at its stop.**
  claim every call in result {
    timetable.line_of(call.id) is some(line)
      and line.stop == @stop
      and (line.can_board or line.can_alight)
  }

  // **They're all the timetable's other calls at this stop, with the fleet's times.**
  claim result.map(call => call.id)
    == timetable.calls_between(@stop, now - 43_200, now + 43_200)
      .filter(id => timetable.stop_time(id).can_board or timetable.stop_time(id).can_alight)
  claim every call in result { call == fleet.look_up(timetable, call.id, now) }

  timetable.calls_between(@stop, now - watch_window, now + watch_window)
    .filter(id => timetable.stop_time(id).serves_riders())
    .map(id => fleet.look_up(timetable, id, now))
}

// Returns the calls that the subscriber has to be told of now, and takes them as told.
pub fn StopWatch.catch_up(edit self, calls: [Call], now: Int) -> List<Call> {
  proved require agree_on_each_id(calls)

  // **What's taken as told is exactly what's returned,** on top of what was told before.
  claim every call in result { calls.has(call) and @told.get(call.id) == call }
  claim every id: CallId {
    if @told.get(id) is some(shown) { result.has(shown) or (old @told).get(id) == shown }
  }

  // A notice is remembered for as long as its bus is in view.
  claim every id: CallId {
    if (old self).shown(id, now) is not none { @told.has(id) }
  }

  // **Every call that needs a notice is returned,** and no other.
  claim every call in calls {
    result.has(call) == needs_notice((old self).shown(call.id, now), call, old @threshold, now)
  }

  // **No display is left off by its threshold.**
  claim every call in calls {
    if @told.get(call.id) is some(shown) { is_close(shown.expected, call.expected, @threshold) }
  }

  // **No display is left counting on a cancelled bus.**
  claim every call in calls {
    if @told.get(call.id) is some(shown) {
      shown.is_cancelled == call.is_cancelled
    } else {
      not call.is_cancelled or call.has_left or call.expected.departure < now - 1_800
    }
  }

  @told.retain((_, call) => call.scheduled.departure >= now - watch_window)

  spec start = self
  var notices = List<Call>()
  for at, call in calls {
    invariant @threshold == start.threshold
    invariant every notice in notices { calls[..at].has(notice) and @told.get(notice.id) == notice }

    invariant every id: CallId {
      @told.get(id) == start.told.get(id)
        or (@told.get(id) is some(shown) and shown.id == id and notices.has(shown))
    }

    invariant every i in 0..at {
      notices.has(calls[i]) == needs_notice(start.told.get(calls[i].id), calls[i], @threshold, now)
    }

    if @tell(call, now) { notices.push(call) }
  }

  notices.sort_by(call => call.expected.departure)
  notices
}

// Returns whether this call needs a notice.
fn StopWatch.tell(edit self, call: Call, now: Int) -> Bool {
  // What's taken as told is exactly what was announced.
  claim if result { @told.get(call.id) == call } else { identical(self, old self) }

  claim every other: CallId {
    other == call.id or @told.get(other) == (old @told).get(other)
  }

  claim result == needs_notice((old @told).get(call.id), call, old @threshold, now)

  // **A display is never off by its threshold,** and isn't sent smaller shifts.
  claim if old @told.get(call.id) is some(shown) {
    result
      == not (is_close(shown.expected, call.expected, old @threshold)
        and has_same_status(shown, call))
  }

  // **A bus that's still to come is left off only if its timetable will do,** and it's over an hour
  // away.
  claim if not @told.has(call.id) and not call.has_left and call.expected.departure >= now {
    is_close(call.scheduled, call.expected, @threshold)
      and call.expected.arrival > now + 3_600
      and not call.is_cancelled
  }

  is_news = if @told.get(call.id) is some(shown) {
    shown.has_left != call.has_left
      or shown.is_cancelled != call.is_cancelled
      or shown.is_overdue != call.is_overdue
      or @has_moved(shown.expected, call.expected)
  } else if call.has_left or is_long_past(call.expected.departure, now, call.is_missing()) {
    false
  } else {
    call.is_cancelled
      or is_soon(call.expected.arrival, now)
      or @has_moved(call.scheduled, call.expected)
  }

  if is_news { @told[call.id] = call }
  is_news
}

fn StopWatch.has_moved(self, from: Times, to: Times) -> Bool {
  has_shifted(from.arrival, to.arrival, @threshold)
    or has_shifted(from.departure, to.departure, @threshold)
}

// ## What the claims mean

// The latest notice of a call, unless it was due to leave over 12 hours ago.
spec fn StopWatch.shown(self, id: CallId, now: Int) -> Call? {
  notice = try @told.get(id)
  if notice.scheduled.departure >= now - 43_200 { notice } else { none }
}

spec fn agree_on_each_id(calls: [Call]) -> Bool {
  every a in calls {
    every b in calls { a.id != b.id or a == b }
  }
}

spec fn needs_notice(shown: Call?, call: Call, threshold: Int, now: Int) -> Bool {
  if shown is some(last) {
    return not (has_same_status(last, call) and is_close(last.expected, call.expected, threshold))
  }

  not call.has_left
    and call.expected.departure
      >= now - (if call.is_cancelled or call.is_overdue { 1_800 } else { 300 })
    and (call.is_cancelled
      or call.expected.arrival <= now + 3_600
      or not is_close(call.scheduled, call.expected, threshold))
}

spec fn has_same_status(a: Call, b: Call) -> Bool {
  a.has_left == b.has_left and a.is_cancelled == b.is_cancelled and a.is_overdue == b.is_overdue
}

spec fn is_close(a: Times, b: Times, threshold: Int) -> Bool {
  -threshold < a.arrival - b.arrival < threshold
    and -threshold < a.departure - b.departure < threshold
}
