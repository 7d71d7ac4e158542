// Decides what a subscriber hears about changing from one route to another.
import ./fleet { Call, Fleet }
import ./news { has_shifted, is_long_past, is_soon }
import ./pairing { Allowance, IncomingBus, Transfer, changes_trip, pair_up }
import ./protocol { Refusal, WatchTransfer }
import ./timetable { CallId, Timetable }
import ./windows { transfer_window, watch_window }

pub type TransferWatch {
  pub readonly request: WatchTransfer,
  walk: u32,

  // The latest notice of each transfer, by its incoming bus.
  told: Map<CallId, Transfer> = Map(),
}
  claim every method { @request == old @request and @walk == old @walk }

pub fn TransferWatch.new(timetable: Timetable, request: WatchTransfer) -> TransferWatch
    fails Refusal {
  claim if succeeds { result.request == request and result.told.is_empty() }

  // **The walking time is the timetable's.**
  claim if succeeds {
    timetable.walking_time(request.from_stop, request.to_stop) == result.walk
  }

  if not (timetable.has_stop(request.from_stop) and timetable.has_stop(request.to_stop)) {
    fail Refusal.unknown_stop
  }

  is_served = timetable.drops_off_at(request.from_route, request.from_stop)
    and timetable.picks_up_at(request.to_route, request.to_stop, request.to_direction)
  if not is_served { fail Refusal.not_served }

  walk = timetable.walking_time(request.from_stop, request.to_stop) else fail Refusal.no_walk
  TransferWatch { request, walk }
}

// Every transfer that's in view.
pub fn TransferWatch.look(self, timetable: Timetable, fleet: Fleet, now: Int) -> List<Transfer> {
  claim agree_on_each_id(result)

  // **Riders can get off the first bus and on the second,** at the stops, on the routes and in
  // the direction that they asked about.
  claim every transfer in result {
    lets_off(timetable, transfer.incoming.id, @request)
      and lets_on(timetable, transfer.outgoing.id, @request)
  }

  // **Nobody is told to change to the trip that they're already on.**
  claim every transfer in result { changes_trip(transfer.incoming.id, transfer.outgoing.id) }

  // **The times are the fleet's.**
  claim every transfer in result {
    transfer.incoming == fleet.look_up(timetable, transfer.incoming.id, now)
      and transfer.outgoing == fleet.look_up(timetable, transfer.outgoing.id, now)
  }

  // **A next bus suits the watch just as well,** and the fleet's times leave time to walk to it,
  // with the margin to spare.
  claim every transfer in result {
    if transfer.next is some(next) {
      stays = timetable.onward_call(transfer.incoming.id) == next.id
      lets_on(timetable, next.id, @request)
        and changes_trip(transfer.incoming.id, next.id)
        and next == fleet.look_up(timetable, next.id, now)
        and transfer.arrival() + (if stays { 0 } else { @walk + @request.margin })
          <= next.expected.departure
    }
  }

  // **Staying on board takes no time,** and needs none to spare. Any other transfer has the walk
  // that the watch began with, and the margin that was asked for.
  claim every transfer in result {
    stays = timetable.onward_call(transfer.incoming.id) == transfer.outgoing.id
    transfer.walk == (if stays { 0 } else { @walk })
      and transfer.margin == (if stays { 0 } else { @request.margin })
  }

  buses = timetable.calls_between(@request.from_stop, now - watch_window, now + watch_window)
    .filter(
      id => timetable.trips[id.trip].is_on(@request.from_route)
        and timetable.stop_time(id).can_alight
    )
    .map(id => IncomingBus {
      call: fleet.look_up(timetable, id, now),
      onward: timetable.onward_call(id),
    })

  earliest = buses.map(bus => bus.call.scheduled.arrival).min() else return []

  // A bus that was due before the rider may be late enough to be the next one.
  (from, to) = (earliest - transfer_window, now + watch_window + transfer_window)
  departures = timetable.calls_between(@request.to_stop, from, to)
    .filter(
      id => timetable.trips[id.trip].is_on(@request.to_route, @request.to_direction)
        and timetable.stop_time(id).can_board
    )
    .map(id => fleet.look_up(timetable, id, now))
    .sorted_by(call => call.scheduled.departure)

  pair_up(buses, departures, Allowance { walk: @walk, margin: @request.margin })
}

// Returns the transfers that the subscriber has to be told of now, and takes them as told.
pub fn TransferWatch.catch_up(edit self, transfers: [Transfer], now: Int) -> List<Transfer> {
  proved require agree_on_each_id(transfers)

  // **What's taken as told is exactly what's returned,** on top of what was told before.
  claim every transfer in result {
    transfers.has(transfer) and @told.get(transfer.incoming.id) == transfer
  }

  claim every id: CallId {
    if @told.get(id) is some(shown) { result.has(shown) or (old @told).get(id) == shown }
  }

  // A notice is remembered for as long as its incoming bus is in view.
  claim every id: CallId {
    if (old self).shown(id, now) is not none { @told.has(id) }
  }

  // **Every transfer that needs a notice is returned,** and no other.
  claim every transfer in transfers {
    result.has(transfer) == needs_notice(
      (old self).shown(transfer.incoming.id, now),
      transfer,
      old @request.threshold,
      now,
    )
  }

  // **No rider goes unwarned.** A transfer that leaves too little time for the walk and the margin,
  // or has a cancelled call, is returned if it was last called possible, or hasn't been mentioned
  // and has a bus still to come.
  claim every transfer in transfers {
    arrival = transfer.incoming.expected.arrival
    departure = transfer.outgoing.expected.departure
    needs_warning = match (old self).shown(transfer.incoming.id, now) {
      some(shown) => shown.is_possible
      none => arrival >= now or departure >= now
    }

    is_broken =
      arrival + transfer.walk + transfer.margin > departure or has_cancelled_call(transfer)
    if is_broken and needs_warning { result.has(transfer) }
  }

  @told.retain((_, transfer) => transfer.incoming.scheduled.departure >= now - watch_window)

  spec start = self
  var notices = List<Transfer>()
  for at, transfer in transfers {
    invariant @request == start.request and @walk == start.walk
    invariant every notice in notices {
      transfers[..at].has(notice) and @told.get(notice.incoming.id) == notice
    }

    invariant every id: CallId {
      @told.get(id) == start.told.get(id)
        or (@told.get(id) is some(shown) and shown.incoming.id == id and notices.has(shown))
    }

    invariant every i in 0..at {
      notices.has(transfers[i]) == needs_notice(
        start.told.get(transfers[i].incoming.id),
        transfers[i],
        @request.threshold,
        now,
      )
    }

    if @tell(transfer, now) { notices.push(transfer) }
  }

  notices
}

// Returns whether this transfer needs a notice.
fn TransferWatch.tell(edit self, transfer: Transfer, now: Int) -> Bool {
  spec id = transfer.incoming.id

  // What's taken as told is exactly what was announced.
  claim if result { @told.get(id) == transfer } else { identical(self, old self) }

  claim every other: CallId { other == id or @told.get(other) == (old @told).get(other) }
  claim result == needs_notice((old @told).get(id), transfer, old @request.threshold, now)

  // **A broken transfer is announced, however small the delay,** if either bus is still to come.
  claim if not transfer.is_possible and max(transfer.arrival(), transfer.departure()) >= now {
    @told.get(id) is some(shown) and not shown.is_possible
  }

  // **Nobody is left believing in a transfer that they haven't time to walk,** or that leaves less
  // than their margin.
  claim if @told.get(id) is some(shown) and shown.is_possible {
    transfer.incoming.expected.arrival + transfer.walk + transfer.margin
      <= transfer.outgoing.expected.departure
  }

  // **Nor is anybody left counting on a cancelled bus,** in the transfer or as the next one. The
  // very call that's on display has to be running, since a run's other calls may not be.
  claim if @told.get(id) is some(shown) {
    not (shown.is_possible and has_cancelled_call(transfer))
      and if shown.next is some(offered) {
        transfer.next is some(next) and next.id == offered.id and not next.is_cancelled
      }
  }

  // **A subscriber hears of a shift that reaches the threshold,** and of no smaller one.
  claim if old @told.get(id) is some(shown) and has_same_status(shown, transfer) {
    result == not is_close(shown, transfer, old @request.threshold)
  }

  is_news = if @told.get(transfer.incoming.id) is some(shown) {
    shown.is_possible != transfer.is_possible
      or shown.is_cancelled() != transfer.is_cancelled()
      or shown.is_overdue() != transfer.is_overdue()
      or @has_moved(shown.arrival(), shown.departure(), transfer)
      or @has_next_changed(shown.next, transfer.next)
  } else if is_over(transfer, now) {
    false
  } else {
    not transfer.is_possible
      or is_soon(transfer.arrival(), now)
      or @has_moved(
        transfer.incoming.scheduled.arrival, transfer.outgoing.scheduled.departure, transfer,
      )
  }

  if is_news { @told[transfer.incoming.id] = transfer }
  is_news
}

fn is_over(transfer: Transfer, now: Int) -> Bool {
  is_missing = transfer.incoming.is_missing() or transfer.outgoing.is_missing()
  is_long_past(max(transfer.arrival(), transfer.departure()), now, is_missing)
}

fn TransferWatch.has_moved(self, arrival: Int, departure: Int, to: Transfer) -> Bool {
  has_shifted(arrival, to.arrival(), @request.threshold)
    or has_shifted(departure, to.departure(), @request.threshold)
}

fn TransferWatch.has_next_changed(self, shown: Call?, next: Call?) -> Bool {
  (some(from), some(to)) = (shown, next) else return shown != next
  from.id != to.id
    or has_shifted(from.expected.departure, to.expected.departure, @request.threshold)
}

// ## What the claims mean

// The latest notice of a transfer, unless its incoming bus was due to leave over 12 hours ago.
spec fn TransferWatch.shown(self, id: CallId, now: Int) -> Transfer? {
  notice = try @told.get(id)
  if notice.incoming.scheduled.departure >= now - 43_200 { notice } else { none }
}

spec fn lets_off(timetable: Timetable, id: CallId, request: WatchTransfer) -> Bool {
  timetable.line_of(id) is some(line)
    and timetable.trips[id.trip].route == request.from_route
    and line.stop == request.from_stop
    and line.can_alight
}

spec fn lets_on(timetable: Timetable, id: CallId, request: WatchTransfer) -> Bool {
  timetable.line_of(id) is some(line)
    and timetable.trips[id.trip].route == request.to_route
    and (request.to_direction is none or timetable.trips[id.trip].direction == request.to_direction)
    and line.stop == request.to_stop
    and line.can_board
}

spec fn agree_on_each_id(transfers: [Transfer]) -> Bool {
  every a in transfers {
    every b in transfers { a.incoming.id != b.incoming.id or a == b }
  }
}

spec fn needs_notice(shown: Transfer?, transfer: Transfer, threshold: Int, now: Int) -> Bool {
  if shown is some(last) {
    return not (has_same_status(last, transfer) and is_close(last, transfer, threshold))
  }

  arrival = transfer.incoming.expected.arrival
  departure = transfer.outgoing.expected.departure
  is_as_planned = transfer.is_possible
    and -threshold < arrival - transfer.incoming.scheduled.arrival < threshold
    and -threshold < departure - transfer.outgoing.scheduled.departure < threshold
  grace = if has_cancelled_call(transfer) or has_overdue_call(transfer) { 1_800 } else { 300 }
  max(arrival, departure) >= now - grace and (arrival <= now + 3_600 or not is_as_planned)
}

spec fn has_cancelled_call(transfer: Transfer) -> Bool {
  transfer.incoming.is_cancelled or transfer.outgoing.is_cancelled
}

spec fn has_overdue_call(transfer: Transfer) -> Bool {
  transfer.incoming.is_overdue or transfer.outgoing.is_overdue
}

spec fn has_same_status(a: Transfer, b: Transfer) -> Bool {
  a.is_possible == b.is_possible
    and has_cancelled_call(a) == has_cancelled_call(b)
    and has_overdue_call(a) == has_overdue_call(b)
    and a.next?.id == b.next?.id
}

spec fn is_close(a: Transfer, b: Transfer, threshold: Int) -> Bool {
  -threshold < a.incoming.expected.arrival - b.incoming.expected.arrival < threshold
    and -threshold < a.outgoing.expected.departure - b.outgoing.expected.departure < threshold
    and if a.next is some(x) and b.next is some(y) {
      -threshold < x.expected.departure - y.expected.departure < threshold
    }
}
