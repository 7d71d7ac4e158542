// Pairs each incoming bus with an outgoing one, and decides whether riders make it.
import ./fleet { Call }
import ./protocol { Margin }
import ./timetable { CallId }
import ./windows { transfer_window }

// A bus that riders get off, and the one that the timetable has them catch.
pub type Transfer {
  pub readonly incoming: Call,
  pub readonly outgoing: Call,
  pub readonly walk: u32,
  pub readonly margin: Margin,
  pub readonly is_possible: Bool,
  pub readonly next: Call?,  // The bus to catch instead.
}
  // **A transfer is possible exactly when there's time to walk it with the margin to spare,** and
  // neither call is cancelled.
  claim @is_possible
    == (@incoming.expected.arrival + @walk + @margin <= @outgoing.expected.departure
      and not @incoming.is_cancelled
      and not @outgoing.is_cancelled)

  // **A next bus is one that's running,** and is only offered to a rider who needs it.
  claim if @next is some(next) {
    not (next.is_cancelled or @is_possible or @incoming.is_cancelled)
  }

// `choices` are the uncancelled outgoing calls, in the order that they're predicted to leave.
fn Transfer.new(
  arrival: Arrival,
  outgoing: Call,
  choices: [Call],
  usual_walk: u32,
  usual_margin: Margin,
) -> Transfer {
  proved require are_running_in_order(choices)
  claim has_right_next_bus(arrival, choices, usual_walk, usual_margin, result)

  incoming = arrival.call
  walk = arrival.walk_to(outgoing, usual_walk)
  margin = arrival.margin_for(outgoing, usual_margin)
  is_possible = outgoing.expected.departure - incoming.expected.arrival >= walk + margin
    and not (incoming.is_cancelled or outgoing.is_cancelled)
  needs_next = not (is_possible or incoming.is_cancelled)
  next = if needs_next { arrival.next_bus(choices, usual_walk, usual_margin) } else { none }
  Transfer { incoming, outgoing, walk, margin, is_possible, next }
}

pub fn Transfer.arrival(self) -> Int { @incoming.expected.arrival }
pub fn Transfer.departure(self) -> Int { @outgoing.expected.departure }
pub fn Transfer.is_cancelled(self) -> Bool { @incoming.is_cancelled or @outgoing.is_cancelled }
pub fn Transfer.is_overdue(self) -> Bool { @incoming.is_overdue or @outgoing.is_overdue }

// An incoming bus, and the call that its riders can stay on board for.
pub data Arrival { call: Call, onward: CallId? }

fn Arrival.walk_to(self, outgoing: Call, walk: u32) -> u32 {
  if @onward == outgoing.id { 0 } else { walk }
}

// A margin is for getting off and on, so nobody needs one for the bus that they're sitting on.
fn Arrival.margin_for(self, outgoing: Call, margin: Margin) -> Margin {
  if @onward == outgoing.id { 0 } else { margin }
}

fn is_same_run(a: Call, b: Call) -> Bool { a.id.trip == b.id.trip and a.id.day == b.id.day }

fn Arrival.next_bus(self, choices: [Call], walk: u32, margin: Margin) -> Call? {
  proved require are_running_in_order(choices)
  claim is_first_to_catch(self, choices, walk, margin, result)

  arrival = @call.expected.arrival
  first = choices.partition_point(call => call.expected.departure < arrival)
  choices[first..].first_where(
    call => not is_same_run(@call, call)
      and call.expected.departure >= arrival + @walk_to(call, walk) + @margin_for(call, margin)
      and (call.scheduled.departure - @call.scheduled.arrival).abs() <= transfer_window
  )
}

// Buses are paired by the timetable alone, so a rider who misses one hears that the transfer broke,
// and isn't silently moved to a later bus.
pub fn pair_up(
  arrivals: [Arrival],
  departures: [Call],
  walk: u32,
  margin: Margin,
) -> List<Transfer> {
  proved require every j in 0..departures.size {
    every i in 0..j {
      departures[i].scheduled.departure <= departures[j].scheduled.departure
    }
  }

  // **A bus is paired with the first other one that the timetable leaves time to walk to.**
  claim every transfer in result {
    any arrival in arrivals {
      is_first_in_time(arrival, departures, walk, margin, transfer)
    }
  }

  // **No bus that has a connection is left out.**
  claim every arrival in arrivals {
    if any outgoing in departures { is_planned(arrival, outgoing, walk) } {
      any transfer in result { transfer.incoming == arrival.call }
    }
  }

  // **A rider who needs another bus is offered the first that they can catch,** if there is one.
  claim every transfer in result {
    any arrival in arrivals {
      has_right_next_bus(arrival, departures, walk, margin, transfer)
    }
  }

  // An incoming bus that's listed twice gets the same next bus both times.
  claim if every a in arrivals {
    every b in arrivals { a.call != b.call or a == b }
  } {
    every a in result {
      every b in result { a.incoming != b.incoming or a.next == b.next }
    }
  }

  choices = departures
    .filter(call => not call.is_cancelled)
    .sorted_by(call => (call.expected.departure, call.id.day.start, call.id.trip))
  var transfers = List<Transfer>()
  for arrival in arrivals {
    invariant every transfer in transfers {
      transfer.next is none or any done in arrivals {
        transfer.incoming == done.call and transfer.next == done.next_bus(choices, walk, margin)
      }
    }

    due = arrival.call.scheduled.arrival
    ready = if arrival.onward is none { due + walk } else { due }
    first = departures.partition_point(call => call.scheduled.departure < ready)
    outgoing = departures[first..].first_where(
      call => not is_same_run(arrival.call, call)
        and call.scheduled.departure >= due + arrival.walk_to(call, walk)
    ) else continue
    if outgoing.scheduled.departure - due <= transfer_window {
      transfers.push(Transfer(arrival, outgoing, choices, walk, margin))
    }
  }

  transfers
}

// **Asking for more time to spare never makes a transfer possible,** and changes neither the buses
// that are paired, nor their times, nor the walk.
pub proof fn margin_only_breaks(
  arrivals: [Arrival],
  departures: [Call],
  walk: u32,
  more: Margin,
  less: Margin,
) {
  require less <= more
  require every j in 0..departures.size {
    every i in 0..j {
      departures[i].scheduled.departure <= departures[j].scheduled.departure
    }
  }

  require every a in arrivals {
    every b in arrivals { a.call != b.call or a == b }
  }

  claim is_no_easier(
    pair_up(arrivals, departures, walk, more),
    pair_up(arrivals, departures, walk, less),
  )
}

// ## What the claims mean

pub spec fn changes_trip(from: CallId, to: CallId) -> Bool {
  from.trip != to.trip or from.day != to.day
}

// Whether the timetable leaves time to walk from one bus to another, and at most 12 hours.
spec fn is_planned(arrival: Arrival, outgoing: Call, walk: Int) -> Bool {
  wait = outgoing.scheduled.departure - arrival.call.scheduled.arrival
  changes_trip(arrival.call.id, outgoing.id)
    and (wait >= walk or (wait >= 0 and arrival.onward == outgoing.id))
    and wait <= 43_200
}

spec fn is_first_in_time(
  arrival: Arrival,
  departures: [Call],
  walk: Int,
  margin: Int,
  transfer: Transfer,
) -> Bool {
  transfer.incoming == arrival.call
    and transfer.walk == (if arrival.onward == transfer.outgoing.id { 0 } else { walk })
    and transfer.margin == (if arrival.onward == transfer.outgoing.id { 0 } else { margin })
    and is_planned(arrival, transfer.outgoing, walk)
    and any first in 0..departures.size {
      departures[first] == transfer.outgoing
        and every i in 0..first { not is_planned(arrival, departures[i], walk) }
    }
}

spec fn are_running_in_order(choices: [Call]) -> Bool {
  every j in 0..choices.size {
    not choices[j].is_cancelled and every i in 0..j {
      choices[i].expected.departure <= choices[j].expected.departure
    }
  }
}

// Whether the predicted times leave the walk and the margin to get to another bus that's running,
// and is scheduled within 12 hours of the rider's.
spec fn can_catch(arrival: Arrival, outgoing: Call, walk: Int, margin: Int) -> Bool {
  wait = outgoing.expected.departure - arrival.call.expected.arrival
  changes_trip(arrival.call.id, outgoing.id)
    and not outgoing.is_cancelled
    and (wait >= walk + margin or (wait >= 0 and arrival.onward == outgoing.id))
    and -43_200 <= outgoing.scheduled.departure - arrival.call.scheduled.arrival <= 43_200
}

spec fn is_first_to_catch(
  arrival: Arrival,
  departures: [Call],
  walk: Int,
  margin: Int,
  next: Call?,
) -> Bool {
  (if next is some(chosen) {
    departures.has(chosen) and can_catch(arrival, chosen, walk, margin)
  })
    and every other in departures {
      if can_catch(arrival, other, walk, margin) {
        next is some(chosen) and chosen.expected.departure <= other.expected.departure
      }
    }
}

spec fn has_right_next_bus(
  arrival: Arrival,
  departures: [Call],
  walk: Int,
  margin: Int,
  transfer: Transfer,
) -> Bool {
  transfer.incoming == arrival.call
    and if transfer.is_possible or arrival.call.is_cancelled {
      transfer.next is none
    } else {
      is_first_to_catch(arrival, departures, walk, margin, transfer.next)
    }
}

// Whether two lists have the same transfers, and each that's possible in the first is in the
// second.
spec fn is_no_easier(careful: [Transfer], hasty: [Transfer]) -> Bool {
  (every a in careful {
    any b in hasty {
      is_same_change(a, b) and if a.is_possible { b.is_possible }
    }
  })
    and every b in hasty {
      any a in careful { is_same_change(a, b) }
    }
}

spec fn is_same_change(a: Transfer, b: Transfer) -> Bool {
  a.incoming == b.incoming and a.outgoing == b.outgoing and a.walk == b.walk
}
