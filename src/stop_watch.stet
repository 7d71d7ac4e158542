// Decides what a subscriber hears about one stop.
import ./fleet { Fleet, Visit }
import ./forecast { Times }
import ./news { Threshold, has_shifted, is_long_past, is_soon }
import ./protocol { Refusal, WatchStop }
import ./timetable { Timetable, VisitId, reach }

pub type StopWatch {
  pub readonly stop: Text,
  threshold: Threshold,

  // The latest notice of each visit. Shifts are measured from it, so that small ones add up.
  told: Map<VisitId, Visit> = Map(),
}
  claim every method { @stop == old @stop and @threshold == old @threshold }

pub fn StopWatch.new(timetable: Timetable, request: WatchStop) -> StopWatch fails Refusal {
  claim if succeeds {
    result.stop == request.stop and result.threshold == request.threshold and result.told.is_empty()
  }

  if not timetable.has_stop(request.stop) { fail Refusal.unknown_stop }
  StopWatch { stop: request.stop, threshold: request.threshold }
}

// Every visit to the stop that's within reach, unless the bus only drives past.
pub fn StopWatch.look(self, timetable: Timetable, fleet: Fleet, now: Int) -> List<Visit> {
  claim agree_on_each_id(result)

  // **A display never shows a bus that lets nobody on or off at its stop.**
  claim every visit in result {
    timetable.line_of(visit.id) is some(line)
      and line.stop == @stop
      and (line.can_board or line.can_alight)
  }

  // **They're all the timetable's other visits to this stop, with the fleet's times.**
  claim result.map(visit => visit.id)
    == timetable.visits_between(@stop, now - 43_200, now + 43_200)
      .filter(id => timetable.stop_time(id).can_board or timetable.stop_time(id).can_alight)
  claim every visit in result { visit == fleet.look_up(timetable, visit.id, now) }

  timetable.visits_between(@stop, now - reach, now + reach)
    .filter(id => timetable.stop_time(id).serves_riders())
    .map(id => fleet.look_up(timetable, id, now))
}

// Returns the visits that the subscriber has to be told of now, and takes them as told.
pub fn StopWatch.catch_up(edit self, visits: [Visit], now: Int) -> List<Visit> {
  proved require agree_on_each_id(visits)

  // **What's taken as told is exactly what's returned,** on top of what was told before.
  claim every visit in result { visits.has(visit) and @told.get(visit.id) == visit }
  claim every id: VisitId {
    if @told.get(id) is some(shown) { result.has(shown) or (old @told).get(id) == shown }
  }

  // A notice is remembered for as long as its bus is in view.
  claim every id: VisitId {
    if (old self).shown(id, now) is not none { @told.has(id) }
  }

  // **Every visit that needs a notice is returned,** and no other.
  claim every visit in visits {
    result.has(visit) == needs_notice((old self).shown(visit.id, now), visit, old @threshold, now)
  }

  // **No display is left off by its threshold.**
  claim every visit in visits {
    if @told.get(visit.id) is some(shown) { is_close(shown.expected, visit.expected, @threshold) }
  }

  // **No display is left counting on a cancelled bus.**
  claim every visit in visits {
    if @told.get(visit.id) is some(shown) {
      shown.is_cancelled == visit.is_cancelled
    } else {
      not visit.is_cancelled or visit.has_left or visit.expected.departure < now - 1_800
    }
  }

  @told.retain((_, visit) => visit.scheduled.departure >= now - reach)

  spec start = self
  var notices = List<Visit>()
  for at, visit in visits {
    invariant @threshold == start.threshold
    invariant every notice in notices {
      visits[..at].has(notice) and @told.get(notice.id) == notice
    }

    invariant every id: VisitId {
      @told.get(id) == start.told.get(id)
        or (@told.get(id) is some(shown) and shown.id == id and notices.has(shown))
    }

    invariant every i in 0..at {
      notices.has(visits[i])
        == needs_notice(start.told.get(visits[i].id), visits[i], @threshold, now)
    }

    if @tell(visit, now) { notices.push(visit) }
  }

  notices.sort_by(visit => visit.expected.departure)
  notices
}

// Returns whether this visit needs a notice.
fn StopWatch.tell(edit self, visit: Visit, now: Int) -> Bool {
  // What's taken as told is exactly what was announced.
  claim if result { @told.get(visit.id) == visit } else { identical(self, old self) }

  claim every other: VisitId {
    other == visit.id or @told.get(other) == (old @told).get(other)
  }

  claim result == needs_notice((old @told).get(visit.id), visit, old @threshold, now)

  // **A display is never off by its threshold,** and isn't sent smaller shifts.
  claim if old @told.get(visit.id) is some(shown) {
    result
      == not (is_close(shown.expected, visit.expected, old @threshold)
        and has_same_status(shown, visit))
  }

  // **A bus that's still to come is left off only if its timetable will do,** and it's over an hour
  // away.
  claim if not @told.has(visit.id) and not visit.has_left and visit.expected.departure >= now {
    is_close(visit.scheduled, visit.expected, @threshold)
      and visit.expected.arrival > now + 3_600
      and not visit.is_cancelled
  }

  is_news = if @told.get(visit.id) is some(shown) {
    shown.has_left != visit.has_left
      or shown.is_cancelled != visit.is_cancelled
      or shown.is_overdue != visit.is_overdue
      or @has_moved(shown.expected, visit.expected)
  } else if visit.has_left or is_long_past(visit.expected.departure, now, visit.is_missing()) {
    false
  } else {
    visit.is_cancelled
      or is_soon(visit.expected.arrival, now)
      or @has_moved(visit.scheduled, visit.expected)
  }

  if is_news { @told[visit.id] = visit }
  is_news
}

fn StopWatch.has_moved(self, from: Times, to: Times) -> Bool {
  has_shifted(from.arrival, to.arrival, @threshold)
    or has_shifted(from.departure, to.departure, @threshold)
}

// ## What the claims mean

// The latest notice of a visit, unless it was due to leave over 12 hours ago.
spec fn StopWatch.shown(self, id: VisitId, now: Int) -> Visit? {
  notice = try @told.get(id)
  if notice.scheduled.departure >= now - 43_200 { notice } else { none }
}

spec fn agree_on_each_id(visits: [Visit]) -> Bool {
  every a in visits {
    every b in visits { a.id != b.id or a == b }
  }
}

spec fn needs_notice(shown: Visit?, visit: Visit, threshold: Int, now: Int) -> Bool {
  if shown is some(last) {
    return not (has_same_status(last, visit) and is_close(last.expected, visit.expected, threshold))
  }

  not visit.has_left
    and visit.expected.departure
      >= now - (if visit.is_cancelled or visit.is_overdue { 1_800 } else { 300 })
    and (visit.is_cancelled
      or visit.expected.arrival <= now + 3_600
      or not is_close(visit.scheduled, visit.expected, threshold))
}

spec fn has_same_status(a: Visit, b: Visit) -> Bool {
  a.has_left == b.has_left and a.is_cancelled == b.is_cancelled and a.is_overdue == b.is_overdue
}

spec fn is_close(a: Times, b: Times, threshold: Int) -> Bool {
  -threshold < a.arrival - b.arrival < threshold
    and -threshold < a.departure - b.departure < threshold
}
