// Feeds random reports through the hub, and checks what subscribers make of their notices.
import json
import time
import ./fleet { Report }
import ./forecast { Phase }
import ./protocol { WatchStop, WatchTransfer }
import ./samples { at, example }

with Shared = hub.new()

// The example's first two buses, written out by hand. Times are in minutes after 08:00, and `slack`
// is the waiting time from leaving the row before to leaving this one, or to arriving at a last
// stop.
table Row | bus: Int | trip: Str | sequence: Int | stop: Str | due: Int | slack: Int
    | is_timed: Bool {
  a | 1 | "R1-0800" | 1 | "CENTRO"      | 0  | 0 | true
  b | 1 | "R1-0800" | 2 | "PARQUE"      | 5  | 0 | false
  c | 1 | "R1-0800" | 3 | "MERCADO"     | 12 | 2 | true
  d | 1 | "R1-0800" | 4 | "UNIVERSIDAD" | 30 | 0 | false
  e | 1 | "R1-0835" | 1 | "UNIVERSIDAD" | 35 | 5 | true
  f | 1 | "R1-0835" | 2 | "HOSPITAL"    | 45 | 0 | false
  g | 1 | "R1-0835" | 3 | "CENTRO"      | 60 | 0 | false
  h | 2 | "R2-0805" | 1 | "TERMINAL"    | 5  | 0 | true
  i | 2 | "R2-0805" | 2 | "MERCADO-SUR" | 15 | 0 | true
  j | 2 | "R2-0805" | 3 | "AEROPUERTO"  | 40 | 0 | false
}

type Pause = Int where 1 <= it <= 400
type SmallThreshold = Int where 1 <= it <= 300
data Step { pause: Pause, row: Row, phase: Phase }

data Display { arrival: Int, departure: Int, delay: Int }

// A client that watches every stop and the transfer, and keeps the latest notice of each.
unique type Client {
  subscription: Subscription,
  visits: Map<(Text, Int), Display> = Map(),
  is_possible: Bool? = none,
}

fn Client.new(timetable: Timetable, threshold: SmallThreshold) -> Client {
  var client = Client { subscription: Subscription() }
  for stop in Set.of(Row.all.map(row => copy row.stop)) {
    _ = client.subscription.add(:stop(StopWatch(timetable, WatchStop { stop, threshold })))
  }

  request = WatchTransfer {
    from_route: "R1",
    from_stop: "MERCADO",
    to_route: "R2",
    to_stop: "MERCADO-SUR",
    threshold,
  }

  _ = client.subscription.add(:transfer(TransferWatch(timetable, request)))
  client.listen(timetable, at("08:00:00"))
  client
}

fn seconds(text: Str) -> Int { (time.parse(text) else panic("that isn't a time")).seconds() }

fn Client.listen(edit self, timetable: Timetable, now: Int) {
  for line in @subscription.catch_up(timetable, now).lines() {
    match json.decode<Message>(line) {
      :stop(notice) => @visits[(notice.trip, Int(notice.sequence))] = Display {
        arrival: seconds(notice.arrival),
        departure: seconds(notice.departure else notice.arrival),
        delay: notice.delay,
      }
      :transfer(notice) => @is_possible = notice.possible
      else => panic("that isn't a notice")
    }
  }
}

fn Client.shown(self, row: Row) -> Display {
  @visits.get((copy row.trip, row.sequence)) else panic("every row is due within the hour")
}

// After a bus leaves a stop, each later one has its delay, less the waiting time on the way.
fn expect_projection(client: Client, left: Row, time: Int) {
  var delay = time - at("08:00:00") - left.due * 60
  for row in Row.all.filter(row => row.bus == left.bus and Int(row) > Int(left)) {
    if delay > 0 or row.is_timed { delay = max(delay - row.slack * 60, 0) }
    expect client.shown(row).delay == delay
    expect client.shown(row).departure == at("08:00:00") + row.due * 60 + delay
  }
}

test "whatever buses report, subscribers know what they asked to" (
  steps: List<Step>,
  threshold: SmallThreshold,
) {
  timetable = example()
  var exact = Client(timetable, 1), rough = Client(timetable, threshold), now = at("08:00:00")
  for Step { pause, row, phase } in steps.first_items(40) {
    now += pause
    hub.publish(timetable, Report { trip: row.trip, sequence: row.sequence, phase, time: now }, now)
    exact.listen(timetable, now)
    rough.listen(timetable, now)

    if phase is :departed { expect_projection(exact, row, now) }
    for index, each_row in Row.all {
      truth = exact.shown(each_row)
      expect truth.arrival <= truth.departure
      if index > 0 and Row.all[index - 1].bus == each_row.bus {
        expect exact.shown(Row.all[index - 1]).departure <= truth.arrival
      }

      expect (rough.shown(each_row).arrival - truth.arrival).abs() < threshold
      expect (rough.shown(each_row).departure - truth.departure).abs() < threshold
    }

    has_time_to_walk = exact.shown(:c).arrival + 270 <= exact.shown(:i).departure
    expect rough.is_possible == has_time_to_walk
  }
}
