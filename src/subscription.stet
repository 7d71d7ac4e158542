// One connection's watches, and the notices that they produce.
import shared_state
import ./fleet { Call }
import ./hub { Inbox, Shared, Subscriber }
import ./pairing { Transfer }
import ./protocol { Heartbeat, Message, Refusal, StopNotice, TransferNotice, Watching }
import ./room
import ./stop_watch { StopWatch }
import ./timetable { Timetable }
import ./transfer_watch { TransferWatch }

pub type Watch = stop(StopWatch) | transfer(TransferWatch)

fn Watch.stops(self) -> List<Text> {
  match self {
    :stop(watch) => [watch.stop]
    :transfer(watch) => [watch.request.from_stop, watch.request.to_stop]
  }
}

fn Watch.bytes(self, timetable: Timetable) -> Int {
  match self {
    :stop(watch) => room.stop_watch_bytes(timetable.count_stop_times(watch.stop, _ => true))
    :transfer(watch) => room.transfer_watch_bytes(
      timetable.count_stop_times(
        watch.request.from_stop,
        trip => trip.is_on(watch.request.from_route),
      )
    )
  }
}

fn Watch.catch_up(edit self, number: Int, timetable: Timetable, now: Int) -> List<Message> {
  // A watch decides once, on what it has just seen.
  claim StopWatch.catch_up.calls.size + TransferWatch.catch_up.calls.size == 1
  claim before StopWatch.catch_up(_, calls, time) {
    time == now and last StopWatch.look returned seen and seen == calls
  }

  claim before TransferWatch.catch_up(_, transfers, time) {
    time == now and last TransferWatch.look returned seen and seen == transfers
  }

  // **Each thing that it takes as told becomes one notice,** which says just that.
  claim every StopWatch.catch_up(_, _, _) returned calls {
    result.size == calls.size
      and every i in 0..calls.size { announces_call(result[i], number, calls[i], timetable) }
  }

  claim every TransferWatch.catch_up(_, _, _) returned transfers {
    result.size == transfers.size and every i in 0..transfers.size {
      announces_transfer(result[i], number, transfers[i], timetable)
    }
  }

  match edit self {
    :stop(watch) => {
      calls = shared_state.read(Shared, hub => watch.look(timetable, hub.fleet, now))
      watch.catch_up(calls, now).map(call => stop_notice(timetable, number, call))
    }
    :transfer(watch) => {
      transfers = shared_state.read(Shared, hub => watch.look(timetable, hub.fleet, now))
      watch.catch_up(transfers, now).map(transfer => transfer_notice(timetable, number, transfer))
    }
  }
}

// A watch's number is its position here, counting from 1.
pub unique type Subscription { pub readonly subscriber: Subscriber, watches: List<Watch> = [] }

pub fn Subscription.new() -> Subscription { Subscription { subscriber: Subscriber() } }

// Returns the reply. The watch's first notices come from the next `catch_up`.
pub fn Subscription.add(edit self, take watch: Watch, timetable: Timetable, now: Int) -> Message
    fails Refusal {
  if @watches.size >= protocol.max_watches { fail Refusal.too_many_watches }
  @subscriber.follow(watch.stops(), watch.bytes(timetable), timetable, now)
  @watches.push(watch)
  :watching(Watching { watch: @watches.size })
}

// Returns the lines that the client has to be sent now.
pub fn Subscription.catch_up(edit self, timetable: Timetable, now: Int) -> Text {
  // **No watch is skipped** once the hub says that one of its stops has changed, or time has
  // passed.
  claim last Subscriber.take_inbox returned news and every i, watch in old @watches {
    if is_affected(watch, news) {
      any Watch.catch_up(_, number, _, _) returned _ { number == i + 1 }
    }
  }

  // **No notice is dropped.** The text has the line of each notice that the watches returned.
  claim every Watch.catch_up(_, _, _, _) returned notices {
    every notice in notices { result.contains(notice.line()) }
  }

  Inbox { changed_stops, has_ticked } = @subscriber.take_inbox() else return ""
  var lines = ""
  for index, edit watch in @watches {
    // The text only grows, so it keeps the lines of the earlier watches.
    invariant every Watch.catch_up(_, _, _, _) returned notices {
      every notice in notices { lines.contains(notice.line()) }
    }

    if has_ticked or watch.stops().any(stop => changed_stops.has(stop)) {
      for notice in watch.catch_up(index + 1, timetable, now) { lines.add(notice.line()) }
    }
  }

  if has_ticked {
    lines.add(Message.heartbeat(Heartbeat { time: timetable.local_time(now) }).line())
  }

  lines
}

fn stop_notice(timetable: Timetable, watch: Int, call: Call) -> Message {
  claim announces_call(result, watch, call, timetable)

  trip = timetable.trips[call.id.trip]
  is_last = call.id.index == trip.stop_times.size - 1
  :stop(StopNotice {
    watch,
    route: trip.route,
    trip: trip.id,
    date: call.id.day.date,
    sequence: trip.stop_times[call.id.index].sequence,
    arrival: timetable.local_time(call.expected.arrival),
    departure: if is_last { none } else { timetable.local_time(call.expected.departure) },
    delay: call.expected.departure - call.scheduled.departure,
    live: call.is_live,
    departed: call.has_left,
    cancelled: call.is_cancelled,
    overdue: call.is_overdue,
  })
}

fn transfer_notice(timetable: Timetable, watch: Int, transfer: Transfer) -> Message {
  claim announces_transfer(result, watch, transfer, timetable)

  // What goes out says "possible" exactly when there's time to walk with the margin to spare, and
  // it doesn't say "cancelled".
  claim result is :transfer(notice)
    and notice.possible
      == (transfer.arrival() + transfer.walk + transfer.margin <= transfer.departure()
        and not notice.cancelled)

  incoming = transfer.incoming.id
  :transfer(TransferNotice {
    watch,
    from_trip: timetable.trips[incoming.trip].id,
    date: incoming.day.date,
    sequence: timetable.stop_time(incoming).sequence,
    to_trip: timetable.trips[transfer.outgoing.id.trip].id,
    arrival: timetable.local_time(transfer.arrival()),
    departure: timetable.local_time(transfer.departure()),
    walk: transfer.walk,
    possible: transfer.is_possible,
    cancelled: transfer.is_cancelled(),
    overdue: transfer.is_overdue(),
    next_trip: transfer.next.map(next => copy timetable.trips[next.id.trip].id),
    next_departure: transfer.next.map(next => timetable.local_time(next.expected.departure)),
  })
}

// ## What the claims mean

spec fn is_affected(watch: Watch, news: Inbox?) -> Bool {
  inbox = news else return false
  inbox.has_ticked or match watch {
    :stop(each) => inbox.changed_stops.has(each.stop)
    :transfer(each) => inbox.changed_stops.has(each.request.from_stop)
      or inbox.changed_stops.has(each.request.to_stop)
  }
}

spec fn announces_call(message: Message, watch: Int, call: Call, timetable: Timetable) -> Bool {
  :stop(notice) = message else return false
  trip = timetable.trips.get(call.id.trip) else return false
  line = trip.stop_times.get(call.id.index) else return false
  has_departure = call.id.index + 1 < trip.stop_times.size
  notice.watch == watch
    and notice.route == trip.route
    and notice.trip == trip.id
    and notice.date == call.id.day.date
    and notice.sequence == line.sequence
    and notice.arrival == timetable.local_time(call.expected.arrival)
    and (if has_departure {
      notice.departure == timetable.local_time(call.expected.departure)
    } else {
      notice.departure is none
    })
    and notice.delay == call.expected.departure - call.scheduled.departure
    and notice.live == call.is_live
    and notice.departed == call.has_left
    and notice.cancelled == call.is_cancelled
    and notice.overdue == call.is_overdue
}

spec fn announces_transfer(
  message: Message,
  watch: Int,
  transfer: Transfer,
  timetable: Timetable,
) -> Bool {
  :transfer(notice) = message else return false
  from = timetable.trips.get(transfer.incoming.id.trip) else return false
  line = from.stop_times.get(transfer.incoming.id.index) else return false
  to = timetable.trips.get(transfer.outgoing.id.trip) else return false
  arrival = transfer.incoming.expected.arrival
  departure = transfer.outgoing.expected.departure
  notice.watch == watch
    and notice.from_trip == from.id
    and notice.date == transfer.incoming.id.day.date
    and notice.sequence == line.sequence
    and notice.to_trip == to.id
    and notice.arrival == timetable.local_time(arrival)
    and notice.departure == timetable.local_time(departure)
    and notice.walk == transfer.walk
    and notice.cancelled == (transfer.incoming.is_cancelled or transfer.outgoing.is_cancelled)
    and notice.overdue == (transfer.incoming.is_overdue or transfer.outgoing.is_overdue)
    and notice.possible
      == (arrival + notice.walk + transfer.margin <= departure and not notice.cancelled)
    and match transfer.next {
      some(next) => timetable.trips.get(next.id.trip) is some(trip)
        and notice.next_trip == trip.id
        and notice.next_departure == timetable.local_time(next.expected.departure)
      none => notice.next_trip is none and notice.next_departure is none
    }
}
