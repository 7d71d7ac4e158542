// One connection's watches, and the notices that they produce.
import shared_state
import server/config
import ./fleet { Visit }
import ./hub { Shared, Subscriber }
import ./protocol { Heartbeat, Message, Refusal, StopNotice, WatchStop }
import ./stop_watch { StopWatch }
import ./timetable { Timetable }

// A watch's number is its position here, counting from 1.
pub unique type Subscription { pub readonly subscriber: Subscriber, watches: List<StopWatch> = [] }

pub fn Subscription.new() -> Subscription { Subscription { subscriber: Subscriber() } }

// Returns the new watch's number.
pub fn Subscription.watch_stop(edit self, timetable: Timetable, request: WatchStop) -> Int
    fails Refusal {
  if not timetable.has_stop(request.stop) { fail Refusal.unknown_stop }
  if @watches.size >= protocol.max_watches { fail Refusal.too_many_watches }
  if not config.has_memory_for_growth() { fail Refusal.full }
  @watches.push(StopWatch(request.stop, request.threshold))
  @subscriber.follow(request.stop)
  @watches.size
}

// Returns the lines that the client has to be sent now.
pub fn Subscription.catch_up(edit self, timetable: Timetable, now: Int) -> Text {
  inbox = @subscriber.take_inbox() else return ""
  var lines = ""
  for index, edit watch in @watches {
    if not (inbox.has_ticked or inbox.changed_stops.has(watch.stop)) { continue }
    visits = shared_state.read(Shared, hub => watch.look(timetable, hub.fleet, now))
    for visit in watch.catch_up(visits, now) {
      lines.add(stop_notice(timetable, index + 1, visit).line())
    }
  }

  if inbox.has_ticked {
    lines.add(Message.heartbeat(Heartbeat { time: timetable.local_time(now) }).line())
  }

  lines
}

fn stop_notice(timetable: Timetable, watch: Int, visit: Visit) -> Message {
  trip = timetable.trips[visit.id.trip]
  is_last = visit.id.index == trip.stop_times.size - 1
  :stop(StopNotice {
    watch,
    route: trip.route,
    trip: trip.id,
    date: visit.id.day.date,
    sequence: trip.stop_times[visit.id.index].sequence,
    arrival: timetable.local_time(visit.expected.arrival),
    departure: if is_last { none } else { timetable.local_time(visit.expected.departure) },
    delay: visit.expected.departure - visit.scheduled.departure,
    live: visit.is_live,
    departed: visit.has_left,
  })
}
