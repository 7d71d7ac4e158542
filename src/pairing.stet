// Pairs each incoming bus with an outgoing one, and decides whether riders make it.
import ./fleet { Call }
import ./protocol { Margin }
import ./timetable { CallId }
import ./windows { transfer_window }

// The time that a rider needs between two buses.
pub data Allowance { walk: u32, margin: Margin }

fn Allowance.total(self) -> Int { Int(@walk) + @margin }

// A bus's call at the stop where riders change, and the call that they can stay on board for.
pub data IncomingBus { call: Call, onward: CallId? }

// Nobody needs a walk or a margin for the bus that they're sitting on.
fn IncomingBus.allowance_for(self, outgoing: CallId, usual: Allowance) -> Allowance {
  if @onward == outgoing { Allowance { walk: 0, margin: 0 } } else { usual }
}

// No outgoing bus takes a shorter walk than this, since only the onward one may differ from usual.
fn IncomingBus.shortest_walk(self, usual: Allowance) -> u32 {
  @onward.map(id => @allowance_for(id, usual).walk) else usual.walk
}

// A bus that riders get off, and the one that the timetable has them catch.
pub type Transfer {
  pub readonly incoming: Call,
  pub readonly outgoing: Call,
  pub readonly walk: u32,
  pub readonly margin: Margin,
  pub readonly is_possible: Bool,
  pub readonly next: Call?,  // The bus to catch instead.
}
  // **A transfer is possible exactly when there's time to walk it with the margin to spare,** and
  // neither call is cancelled.
  claim @is_possible
    == (@incoming.expected.arrival + @walk + @margin <= @outgoing.expected.departure
      and not @incoming.is_cancelled
      and not @outgoing.is_cancelled)

  // **A next bus is one that's running,** and is only offered to a rider who needs it.
  claim if @next is some(next) {
    not (next.is_cancelled or @is_possible or @incoming.is_cancelled)
  }

// `choices` are the uncancelled outgoing calls, in the order that they're predicted to leave.
fn Transfer.new(bus: IncomingBus, outgoing: Call, choices: [Call], usual: Allowance) -> Transfer {
  proved require are_running_in_order(choices)
  claim has_right_next_bus(bus, choices, usual, result)

  incoming = bus.call
  allowance = bus.allowance_for(outgoing.id, usual)
  is_possible = outgoing.expected.departure - incoming.expected.arrival >= allowance.total()
    and not (incoming.is_cancelled or outgoing.is_cancelled)
  needs_next = not (is_possible or incoming.is_cancelled)
  next = if needs_next { bus.next_bus(choices, usual) } else { none }
  Transfer { incoming, outgoing, walk: allowance.walk, margin: allowance.margin, is_possible, next }
}

pub fn Transfer.arrival(self) -> Int { @incoming.expected.arrival }
pub fn Transfer.departure(self) -> Int { @outgoing.expected.departure }
pub fn Transfer.is_cancelled(self) -> Bool { @incoming.is_cancelled or @outgoing.is_cancelled }
pub fn Transfer.is_overdue(self) -> Bool { @incoming.is_overdue or @outgoing.is_overdue }

fn is_same_run(a: Call, b: Call) -> Bool { a.id.trip == b.id.trip and a.id.day == b.id.day }

fn IncomingBus.next_bus(self, choices: [Call], usual: Allowance) -> Call? {
  proved require are_running_in_order(choices)
  claim is_first_to_catch(self, choices, usual, result)

  arrival = @call.expected.arrival
  first = choices.partition_point(choice => choice.expected.departure < arrival)
  choices[first..].first_where(
    choice => not is_same_run(@call, choice)
      and choice.expected.departure >= arrival + @allowance_for(choice.id, usual).total()
      and (choice.scheduled.departure - @call.scheduled.arrival).abs() <= transfer_window
  )
}

// Buses are paired by the timetable alone, so a rider who misses one hears that the transfer broke,
// and isn't silently moved to a later bus.
pub fn pair_up(buses: [IncomingBus], departures: [Call], usual: Allowance) -> List<Transfer> {
  proved require every j in 0..departures.size {
    every i in 0..j {
      departures[i].scheduled.departure <= departures[j].scheduled.departure
    }
  }

  // **A bus is paired with the first other one that the timetable leaves time to walk to.**
  claim every transfer in result {
    any bus in buses { is_first_in_time(bus, departures, usual, transfer) }
  }

  // **No bus that has a connection is left out.**
  claim every bus in buses {
    if any outgoing in departures { is_planned(bus, outgoing, usual.walk) } {
      any transfer in result { transfer.incoming == bus.call }
    }
  }

  // **A rider who needs another bus is offered the first that they can catch,** if there is one.
  claim every transfer in result {
    any bus in buses { has_right_next_bus(bus, departures, usual, transfer) }
  }

  // An incoming bus that's listed twice gets the same next bus both times.
  claim if every a in buses {
    every b in buses { a.call != b.call or a == b }
  } {
    every a in result {
      every b in result { a.incoming != b.incoming or a.next == b.next }
    }
  }

  choices = departures
    .filter(call => not call.is_cancelled)
    .sorted_by(call => (call.expected.departure, call.id.day.start, call.id.trip))
  var transfers = List<Transfer>()
  for bus in buses {
    invariant every transfer in transfers {
      transfer.next is none or any done in buses {
        transfer.incoming == done.call and transfer.next == done.next_bus(choices, usual)
      }
    }

    due = bus.call.scheduled.arrival
    earliest = due + bus.shortest_walk(usual)
    first = departures.partition_point(call => call.scheduled.departure < earliest)
    outgoing = departures[first..].first_where(
      call => not is_same_run(bus.call, call)
        and call.scheduled.departure >= due + bus.allowance_for(call.id, usual).walk
    ) else continue
    if outgoing.scheduled.departure - due <= transfer_window {
      transfers.push(Transfer(bus, outgoing, choices, usual))
    }
  }

  transfers
}

// **Asking for more time to spare never makes a transfer possible,** and changes neither the buses
// that are paired, nor their times, nor the walk.
pub proof fn margin_only_breaks(
  buses: [IncomingBus],
  departures: [Call],
  walk: u32,
  more: Margin,
  less: Margin,
) {
  require less <= more
  require every j in 0..departures.size {
    every i in 0..j {
      departures[i].scheduled.departure <= departures[j].scheduled.departure
    }
  }

  require every a in buses {
    every b in buses { a.call != b.call or a == b }
  }

  claim is_no_easier(
    pair_up(buses, departures, Allowance { walk, margin: more }),
    pair_up(buses, departures, Allowance { walk, margin: less }),
  )
}

// ## What the claims mean

pub spec fn changes_trip(from: CallId, to: CallId) -> Bool {
  from.trip != to.trip or from.day != to.day
}

// Whether the timetable leaves time to walk from one bus to another, and at most 12 hours.
spec fn is_planned(bus: IncomingBus, outgoing: Call, walk: Int) -> Bool {
  wait = outgoing.scheduled.departure - bus.call.scheduled.arrival
  changes_trip(bus.call.id, outgoing.id)
    and (wait >= walk or (wait >= 0 and bus.onward == outgoing.id))
    and wait <= 43_200
}

spec fn is_first_in_time(
  bus: IncomingBus,
  departures: [Call],
  usual: Allowance,
  transfer: Transfer,
) -> Bool {
  transfer.incoming == bus.call
    and transfer.walk == (if bus.onward == transfer.outgoing.id { 0 } else { usual.walk })
    and transfer.margin == (if bus.onward == transfer.outgoing.id { 0 } else { usual.margin })
    and is_planned(bus, transfer.outgoing, usual.walk)
    and any first in 0..departures.size {
      departures[first] == transfer.outgoing
        and every i in 0..first { not is_planned(bus, departures[i], usual.walk) }
    }
}

spec fn are_running_in_order(choices: [Call]) -> Bool {
  every j in 0..choices.size {
    not choices[j].is_cancelled and every i in 0..j {
      choices[i].expected.departure <= choices[j].expected.departure
    }
  }
}

// Whether the predicted times leave the walk and the margin to get to another bus that's running,
// and is scheduled within 12 hours of the rider's.
spec fn can_catch(bus: IncomingBus, outgoing: Call, usual: Allowance) -> Bool {
  wait = outgoing.expected.departure - bus.call.expected.arrival
  changes_trip(bus.call.id, outgoing.id)
    and not outgoing.is_cancelled
    and (wait >= usual.walk + usual.margin or (wait >= 0 and bus.onward == outgoing.id))
    and -43_200 <= outgoing.scheduled.departure - bus.call.scheduled.arrival <= 43_200
}

spec fn is_first_to_catch(
  bus: IncomingBus,
  departures: [Call],
  usual: Allowance,
  next: Call?,
) -> Bool {
  (if next is some(chosen) { departures.has(chosen) and can_catch(bus, chosen, usual) })
    and every other in departures {
      if can_catch(bus, other, usual) {
        next is some(chosen) and chosen.expected.departure <= other.expected.departure
      }
    }
}

spec fn has_right_next_bus(
  bus: IncomingBus,
  departures: [Call],
  usual: Allowance,
  transfer: Transfer,
) -> Bool {
  transfer.incoming == bus.call
    and if transfer.is_possible or bus.call.is_cancelled {
      transfer.next is none
    } else {
      is_first_to_catch(bus, departures, usual, transfer.next)
    }
}

// Whether two lists have the same transfers, and each that's possible in the first is in the
// second.
spec fn is_no_easier(careful: [Transfer], hasty: [Transfer]) -> Bool {
  (every a in careful {
    any b in hasty {
      is_same_change(a, b) and if a.is_possible { b.is_possible }
    }
  })
    and every b in hasty {
      any a in careful { is_same_change(a, b) }
    }
}

spec fn is_same_change(a: Transfer, b: Transfer) -> Bool {
  a.incoming == b.incoming and a.outgoing == b.outgoing and a.walk == b.walk
}
