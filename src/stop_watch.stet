// Decides what a subscriber hears about one stop.
import ./fleet { Fleet, Visit }
import ./forecast { Times }
import ./news { Threshold, has_shifted, is_long_past, is_soon }
import ./protocol { Refusal, WatchStop }
import ./timetable { Timetable, VisitId, reach }

pub type StopWatch {
  pub readonly stop: Text,
  threshold: Threshold,

  // The latest notice of each visit. Shifts are measured from it, so that small ones add up.
  told: Map<VisitId, Visit> = Map(),
}

pub fn StopWatch.new(timetable: Timetable, request: WatchStop) -> StopWatch fails Refusal {
  if not timetable.has_stop(request.stop) { fail Refusal.unknown_stop }
  StopWatch { stop: request.stop, threshold: request.threshold }
}

// Every visit to the stop that's within reach.
pub fn StopWatch.look(self, timetable: Timetable, fleet: Fleet, now: Int) -> List<Visit> {
  timetable.visits_between(@stop, now - reach, now + reach).map(id => fleet.look_up(timetable, id))
}

// Returns the visits that the subscriber has to be told of now, and takes them as told.
pub fn StopWatch.catch_up(edit self, visits: [Visit], now: Int) -> List<Visit> {
  @told.retain((_, visit) => visit.scheduled.departure >= now - reach)

  var notices = List<Visit>()
  for visit in visits {
    if @tell(visit, now) { notices.push(visit) }
  }

  notices.sort_by(visit => visit.expected.departure)
  notices
}

// Returns whether this visit needs a notice.
fn StopWatch.tell(edit self, visit: Visit, now: Int) -> Bool {
  // What's taken as told is exactly what was announced.
  claim if result { @told.get(visit.id) == visit } else { identical(self, old self) }

  // **A display is never off by its threshold,** and isn't sent smaller shifts.
  claim if old @told.get(visit.id) is some(shown) {
    result
      == not (is_close(shown.expected, visit.expected, old @threshold)
        and shown.has_left == visit.has_left)
  }

  // **A bus that's still to come is left off only if its timetable will do,** and it's over an hour
  // away.
  claim if not @told.has(visit.id) and not visit.has_left and visit.expected.departure >= now {
    is_close(visit.scheduled, visit.expected, @threshold) and visit.expected.arrival > now + 3_600
  }

  is_news = if @told.get(visit.id) is some(shown) {
    shown.has_left != visit.has_left or @has_moved(shown.expected, visit.expected)
  } else if visit.has_left or is_long_past(visit.expected.departure, now) {
    false
  } else {
    is_soon(visit.expected.arrival, now) or @has_moved(visit.scheduled, visit.expected)
  }

  if is_news { @told[visit.id] = visit }
  is_news
}

fn StopWatch.has_moved(self, from: Times, to: Times) -> Bool {
  has_shifted(from.arrival, to.arrival, @threshold)
    or has_shifted(from.departure, to.departure, @threshold)
}

spec fn is_close(a: Times, b: Times, threshold: Int) -> Bool {
  -threshold < a.arrival - b.arrival < threshold
    and -threshold < a.departure - b.departure < threshold
}
