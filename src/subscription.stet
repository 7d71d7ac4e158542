// One connection's watches, and the notices that they produce.
import shared_state
import server/config
import ./fleet { Visit }
import ./hub { Inbox, Shared, Subscriber }
import ./protocol { Heartbeat, Message, Refusal, StopNotice, TransferNotice, Watching }
import ./stop_watch { StopWatch }
import ./timetable { Timetable }
import ./transfer_watch { Transfer, TransferWatch }

pub type Watch = stop(StopWatch) | transfer(TransferWatch)

fn Watch.stops(self) -> List<Text> {
  match self {
    :stop(watch) => [watch.stop]
    :transfer(watch) => [watch.request.from_stop, watch.request.to_stop]
  }
}

fn Watch.catch_up(edit self, number: Int, timetable: Timetable, now: Int) -> List<Message> {
  match edit self {
    :stop(watch) => {
      visits = shared_state.read(Shared, hub => watch.look(timetable, hub.fleet, now))
      watch.catch_up(visits, now).map(visit => stop_notice(timetable, number, visit))
    }
    :transfer(watch) => {
      transfers = shared_state.read(Shared, hub => watch.look(timetable, hub.fleet, now))
      watch.catch_up(transfers, now).map(transfer => transfer_notice(timetable, number, transfer))
    }
  }
}

// A watch's number is its position here, counting from 1.
pub unique type Subscription { pub readonly subscriber: Subscriber, watches: List<Watch> = [] }

pub fn Subscription.new() -> Subscription { Subscription { subscriber: Subscriber() } }

// Returns the reply. The watch's first notices come from the next `catch_up`.
pub fn Subscription.add(edit self, take watch: Watch) -> Message fails Refusal {
  if @watches.size >= protocol.max_watches { fail Refusal.too_many_watches }
  if not config.has_memory_for_growth() { fail Refusal.full }
  for stop in watch.stops() { @subscriber.follow(stop) }
  @watches.push(watch)
  :watching(Watching { watch: @watches.size })
}

// Returns the lines that the client has to be sent now.
pub fn Subscription.catch_up(edit self, timetable: Timetable, now: Int) -> Text {
  Inbox { changed_stops, has_ticked } = @subscriber.take_inbox() else return ""
  var lines = ""
  for index, edit watch in @watches {
    if has_ticked or watch.stops().any(stop => changed_stops.has(stop)) {
      for notice in watch.catch_up(index + 1, timetable, now) { lines.add(notice.line()) }
    }
  }

  if has_ticked {
    lines.add(Message.heartbeat(Heartbeat { time: timetable.local_time(now) }).line())
  }

  lines
}

fn stop_notice(timetable: Timetable, watch: Int, visit: Visit) -> Message {
  trip = timetable.trips[visit.id.trip]
  is_last = visit.id.index == trip.stop_times.size - 1
  :stop(StopNotice {
    watch,
    route: trip.route,
    trip: trip.id,
    date: visit.id.day.date,
    sequence: trip.stop_times[visit.id.index].sequence,
    arrival: timetable.local_time(visit.expected.arrival),
    departure: if is_last { none } else { timetable.local_time(visit.expected.departure) },
    delay: visit.expected.departure - visit.scheduled.departure,
    live: visit.is_live,
    departed: visit.has_left,
  })
}

fn transfer_notice(timetable: Timetable, watch: Int, transfer: Transfer) -> Message {
  // What goes out says "possible" exactly when there's time to walk.
  claim result is :transfer(notice)
    and notice.possible == (transfer.arrival() + transfer.walk <= transfer.departure())

  incoming = transfer.incoming.id
  :transfer(TransferNotice {
    watch,
    from_trip: timetable.trips[incoming.trip].id,
    date: incoming.day.date,
    sequence: timetable.stop_time(incoming).sequence,
    to_trip: timetable.trips[transfer.outgoing.id.trip].id,
    arrival: timetable.local_time(transfer.arrival()),
    departure: timetable.local_time(transfer.departure()),
    walk: transfer.walk,
    possible: transfer.is_possible,
  })
}
