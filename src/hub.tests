import ./samples { at, example }

with Shared = new()

fn depart(time: Str) {
  publish(
    example(),
    Report { trip: "R1-0800", sequence: 1, phase: :departed, time: at(time) },
    at(time),
  )
}

// A new subscriber, with a watch on each of these stops.
fn following(stops: [Text]) -> Subscriber {
  subscriber = Subscriber()
  for stop in stops { subscriber.follow([stop], 1_000, example(), at("08:00:00")) }
  subscriber
}

test "a subscriber is told once of each of its stops that changed, and of no others" {
  subscriber = following(["PARQUE", "HOSPITAL", "TERMINAL"])
  _ = subscriber.take_inbox()

  depart("08:01:00")
  depart("08:02:00")
  expect subscriber.take_inbox() == Inbox { changed_stops: Set.of(["PARQUE"]) }
  expect subscriber.take_inbox() is none
}

fn follow_and_leave() { _ = following(["PARQUE", "HOSPITAL", "PARQUE"]) }

test "a subscriber that leaves doesn't take the others at its stop with it" {
  subscriber = following(["PARQUE"])
  _ = subscriber.take_inbox()

  follow_and_leave()
  depart("08:01:00")
  expect subscriber.take_inbox() == Inbox { changed_stops: Set.of(["PARQUE"]) }
}

test "a tick forgets the forecasts of a day that's long over" {
  timetable = example()
  [id] = timetable.calls_between("PARQUE", at("08:00:00"), at("09:00:00"))
    else panic("one bus calls there")
  depart("08:01:00")
  for (time, is_kept) in [("10:00:00", true), ("10:30:00", false)] {
    now = at(time, date: "2027-01-08")
    tick(timetable, now)
    expect shared_state.read(Shared, hub => hub.fleet.look_up(timetable, id, now).is_live)
      == is_kept
  }
}

test "a subscriber that has left leaves nothing behind" {
  follow_and_leave()
  depart("08:01:00")
  tick(example(), at("08:01:00"))
  expect shared_state.read(
    Shared,
    hub => hub.subscribers.is_empty()
      and not hub.subscribers_by_stop.any((_, ids) => not ids.is_empty())
      and hub.watch_bytes == 0,
  )
}
