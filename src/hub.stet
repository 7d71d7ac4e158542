// The state that all connections share. A change runs on a draft, so if it fails or panics, the
// state stays as it was and the other connections carry on.
//
// The hub queues no notices. It only tells a subscriber which of its stops to look at again, so a
// slow one skips to the latest forecast, holds up nobody and needs no more memory than a fast one.
import shared_state { SharedState, Table, Tx, Visitor }
import tasks
import ./fleet { Dispatch, Fleet, Report }
import ./protocol { Refusal }
import ./room
import ./timetable { Timetable }

const inbox_changed = tasks.Notify.new()

pub shared port Shared = SharedState<Hub>

// What has happened since a subscriber last looked.
pub data Inbox { changed_stops: Set<Text> = Set(), has_ticked: Bool = false }

// All that the hub keeps for a subscriber, from its first watch until it leaves.
data SubscriberRow {
  stops: Frozen<Set<Text>> = Frozen.of(Set()),  // It's frozen so that news doesn't copy it.
  watch_bytes: Int = 0,                         // The memory that's set aside for its watches.
  inbox: Inbox = Inbox {},
}

pub type Hub {
  pub readonly fleet: Fleet = Fleet(),
  next_id: Int = 0,

  // News only edits a row, since none can be added when memory is short.
  subscribers: Table<Int, SubscriberRow> = Table(),
  subscribers_by_stop: Table<Text, Set<Int>> = Table(),
  watch_bytes: Int = 0,  // The total of all the rows.
}

fn Hub.visit_tables(edit self, edit visitor: Visitor) {
  @fleet.visit_tables(edit visitor)
  @subscribers.visit(edit visitor)
  @subscribers_by_stop.visit(edit visitor)
}

pub fn new() -> SharedState<Hub> { shared_state.new(Hub {}, Hub.visit_tables) }

// A request is checked before it asks for room, so that every other refusal comes ahead of `full`.
pub fn publish(timetable: Timetable, report: Report, now: Int) fails Refusal {
  // **A report changes nothing unless the fleet has matched it to a run.**
  claim before Fleet.report(_, _, taken, _) {
    last Fleet.check_report(_, against, asked, _) returned matched
      and identical(against, timetable)
      and asked == report
      and matched == taken
  }

  checked = shared_state.read(Shared, hub => hub.fleet.check_report(timetable, report, now))
  change_forecast(timetable, fleet => fleet.report(timetable, checked, now))
}

pub fn dispatch(timetable: Timetable, request: Dispatch, now: Int) fails Refusal {
  checked = shared_state.read(Shared, hub => hub.fleet.check_dispatch(timetable, request, now))
  change_forecast(timetable, fleet => fleet.dispatch(timetable, checked, now))
}

// Changes a forecast, and marks the stops that `change` returns. Fails with `full`, and changes
// nothing, if there's no room. The work has a task of its own, so that its copies are freed at
// once, and the connection survives if the memory runs out after all.
fn change_forecast(timetable: Timetable, change: pure fn(edit Fleet) -> Set<Text> fails Refusal)
    fails Refusal {
  had_room = tasks.isolated(() => {
    if not room.fits_forecast(timetable) { return false }
    shared_state.change(Shared, (hub, tx) => {
      for stop in change(edit hub.fleet) { hub.mark_changed(edit tx, stop) }
    })

    true
  }) catch tasks.StopReport(report) {
    if report.reason is not :memory or report.had_side_effect { panic("a change was stopped") }
    false
  }

  if not had_room { fail room.refuse(:forecast) }
}

// Catches up with the passing of time, which brings later buses into view at every stop, and makes
// silent ones overdue.
pub fn tick(timetable: Timetable, now: Int) {
  shared_state.change(Shared, (hub, tx) => {
    hub.fleet.forget_past(timetable, now)
    for id in hub.subscribers.keys() {
      hub.subscribers.at_to_edit(id).inbox.has_ticked = true
      tx.wake_all(inbox_changed.derive(id))
    }
  })
}

fn Hub.mark_changed(edit self, edit tx: Tx, stop: Str) {
  ids = @subscribers_by_stop.get(stop) else return
  for id in ids {
    @subscribers.at_to_edit(id).inbox.changed_stops.add(stop)
    tx.wake_all(inbox_changed.derive(id))
  }
}

// ## Subscribers

// However a connection ends, its Subscriber is dropped, and that runs the cleanup.
pub unique type Subscriber { id: Int } cleanup leave(id)

pub fn Subscriber.new() -> Subscriber {
  id = shared_state.change(Shared, (hub, _) => {
    hub.next_id += 1
    hub.next_id
  })

  Subscriber { id }
}

// Follows a new watch's stops, and sets memory aside for it, until the subscriber leaves.
pub fn Subscriber.follow(self, stops: [Text], bytes: Int, timetable: Timetable, now: Int)
    fails Refusal {
  (watch_bytes, calls_to_come) =
    shared_state.read(Shared, hub => (hub.watch_bytes, hub.fleet.calls_to_come(timetable, now)))
  if not room.fits_watches(watch_bytes + bytes, calls_to_come) { fail room.refuse(:watch) }
  shared_state.change(Shared, (hub, _) => hub.add_watch(@id, stops, bytes))
}

fn Hub.add_watch(edit self, id: Int, stops: [Text], bytes: Int) {
  edit row = @subscribers.get_or_insert(id, SubscriberRow {})
  row.watch_bytes += bytes
  @watch_bytes += bytes
  for stop in stops {
    if @subscribers_by_stop.get_or_insert(stop, Set()).add(id) {
      _ = row.stops.edit_value(followed => followed.add(stop))
    }

    // The stop starts out as changed, since the new watch hasn't looked at it yet.
    row.inbox.changed_stops.add(stop)
  }
}

// This is woken whenever `has_news` may have become true.
pub fn Subscriber.news_key(self) -> tasks.Notify { inbox_changed.derive(@id) }

pub fn Subscriber.has_news(self) -> Bool {
  shared_state.read(
    Shared,
    hub => hub.subscribers.get(@id) is some(SubscriberRow { inbox, .. })
      and (inbox.has_ticked or not inbox.changed_stops.is_empty()),
  )
}

pub fn Subscriber.take_inbox(self) -> Inbox? {
  if not @has_news() { return none }
  shared_state.change(
    Shared,
    (hub, _) => replace(edit hub.subscribers.at_to_edit(@id).inbox, Inbox {}),
  )
}

fn leave(id: Int) {
  shared_state.change(Shared, (hub, _) => hub.remove_subscriber(id))
}

fn Hub.remove_subscriber(edit self, id: Int) {
  row = @subscribers.get(id) else return  // It never had a watch.
  for stop in row.stops.value { @subscribers_by_stop.at_to_edit(stop).swap_remove(id) }
  @watch_bytes -= row.watch_bytes
  @subscribers.remove(id)
}
