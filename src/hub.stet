// The state that all connections share. A change runs on a draft, so if it fails or panics, the
// state stays as it was and the other connections carry on.
import shared_state { SharedState, Visitor }
import ./fleet { Fleet, Report }
import ./protocol { Refusal }
import ./timetable { Timetable }

pub shared port Shared = SharedState<Hub>

pub type Hub { pub readonly fleet: Fleet = Fleet() }

fn Hub.visit_tables(edit self, edit visitor: Visitor) { @fleet.visit_tables(edit visitor) }

pub fn new() -> SharedState<Hub> { shared_state.new(Hub {}, Hub.visit_tables) }

pub fn publish(timetable: Timetable, report: Report, now: Int) fails Refusal {
  shared_state.change(Shared, (hub, _) => { _ = hub.fleet.report(timetable, report, now) })
}

// Catches up with the passing of time.
pub fn tick(timetable: Timetable, now: Int) {
  shared_state.change(Shared, (hub, _) => hub.fleet.forget_past(timetable, now))
}
