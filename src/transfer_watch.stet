// Decides what a subscriber hears about changing from one route to another.
import ./fleet { Fleet, Visit }
import ./news { has_shifted, is_long_past, is_soon }
import ./protocol { Refusal, WatchTransfer }
import ./timetable { Timetable, VisitId, reach }

// A bus that riders get off, and the one that the timetable has them catch.
pub type Transfer {
  pub readonly incoming: Visit,
  pub readonly outgoing: Visit,
  pub readonly walk: u32,
  pub readonly is_possible: Bool,
}
  // **A transfer is possible exactly when there's time to walk it.**
  claim @is_possible == (@incoming.expected.arrival + @walk <= @outgoing.expected.departure)

fn Transfer.new(incoming: Visit, outgoing: Visit, walk: u32) -> Transfer {
  is_possible = outgoing.expected.departure - incoming.expected.arrival >= walk
  Transfer { incoming, outgoing, walk, is_possible }
}

pub fn Transfer.arrival(self) -> Int { @incoming.expected.arrival }
pub fn Transfer.departure(self) -> Int { @outgoing.expected.departure }

pub type TransferWatch {
  pub readonly request: WatchTransfer,
  walk: u32,

  // The latest notice of each transfer, by its incoming bus.
  told: Map<VisitId, Transfer> = Map(),
}

pub fn TransferWatch.new(timetable: Timetable, request: WatchTransfer) -> TransferWatch
    fails Refusal {
  if not (timetable.has_stop(request.from_stop) and timetable.has_stop(request.to_stop)) {
    fail Refusal.unknown_stop
  }

  is_served = timetable.drops_off_at(request.from_route, request.from_stop)
    and timetable.picks_up_at(request.to_route, request.to_stop)
  if not is_served { fail Refusal.not_served }

  walk = timetable.walking_time(request.from_stop, request.to_stop) else fail Refusal.no_walk
  TransferWatch { request, walk }
}

// Every transfer that's within reach. Buses are paired by the timetable alone, so a rider who
// misses one hears that the transfer broke, and isn't silently moved to a later bus.
pub fn TransferWatch.look(self, timetable: Timetable, fleet: Fleet, now: Int) -> List<Transfer> {
  arrivals = timetable.visits_between(@request.from_stop, now - reach, now + reach)
    .filter(
      id => timetable.trips[id.trip].route == @request.from_route
        and timetable.stop_time(id).can_alight
    )
    .map(id => fleet.look_up(timetable, id))
  earliest = arrivals.min_by(visit => visit.scheduled.arrival)?.scheduled.arrival else return []

  departures = timetable.visits_between(@request.to_stop, earliest, now + 2 * reach)
    .filter(
      id => timetable.trips[id.trip].route == @request.to_route
        and timetable.stop_time(id).can_board
    )
    .map(id => fleet.look_up(timetable, id))
    .sorted_by(visit => visit.scheduled.departure)

  arrivals.filter_map(incoming => {
    ready = incoming.scheduled.arrival + @walk
    outgoing =
      try departures.get(departures.partition_point(visit => visit.scheduled.departure < ready))
    if outgoing.scheduled.departure - incoming.scheduled.arrival > reach { return none }
    Transfer(incoming, outgoing, @walk)
  })
}

// Returns the transfers that the subscriber has to be told of now, and takes them as told.
pub fn TransferWatch.catch_up(edit self, transfers: [Transfer], now: Int) -> List<Transfer> {
  @told.retain((_, transfer) => transfer.incoming.scheduled.departure >= now - reach)

  var notices = List<Transfer>()
  for transfer in transfers {
    if @tell(transfer, now) { notices.push(transfer) }
  }

  notices
}

// Returns whether this transfer needs a notice.
fn TransferWatch.tell(edit self, transfer: Transfer, now: Int) -> Bool {
  spec id = transfer.incoming.id

  // What's taken as told is exactly what was announced.
  claim if result { @told.get(id) == transfer } else { identical(self, old self) }

  // **A broken transfer is announced, however small the delay,** if either bus is still to come.
  claim if not transfer.is_possible and max(transfer.arrival(), transfer.departure()) >= now {
    @told.get(id) is some(shown) and not shown.is_possible
  }

  // **Nobody is left believing in a transfer that they haven't time to walk.**
  claim if @told.get(id) is some(shown) and shown.is_possible {
    transfer.incoming.expected.arrival + transfer.walk <= transfer.outgoing.expected.departure
  }

  // **A subscriber hears of a shift that reaches the threshold,** and of no smaller one.
  claim if old @told.get(id) is some(shown) and shown.is_possible == transfer.is_possible {
    result == not is_close(shown, transfer, old @request.threshold)
  }

  is_news = if @told.get(transfer.incoming.id) is some(shown) {
    shown.is_possible != transfer.is_possible
      or @has_moved(shown.arrival(), shown.departure(), transfer)
  } else if is_long_past(max(transfer.arrival(), transfer.departure()), now) {
    false
  } else {
    not transfer.is_possible
      or is_soon(transfer.arrival(), now)
      or @has_moved(
        transfer.incoming.scheduled.arrival, transfer.outgoing.scheduled.departure, transfer,
      )
  }

  if is_news { @told[transfer.incoming.id] = transfer }
  is_news
}

fn TransferWatch.has_moved(self, arrival: Int, departure: Int, to: Transfer) -> Bool {
  has_shifted(arrival, to.arrival(), @request.threshold)
    or has_shifted(departure, to.departure(), @request.threshold)
}

spec fn is_close(a: Transfer, b: Transfer, threshold: Int) -> Bool {
  -threshold < a.incoming.expected.arrival - b.incoming.expected.arrival < threshold
    and -threshold < a.outgoing.expected.departure - b.outgoing.expected.departure < threshold
}
