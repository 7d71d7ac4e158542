// Feeds random reports through the hub, and checks what subscribers make of their notices.
import json
import random { Rng }
import runtime
import time
import ./drive { real_dispatch, real_report, refusal_of }
import ./fleet { Report }
import ./forecast { Phase }
import ./gtfs
import ./model { Model }
import ./news { Threshold }
import ./protocol { WatchStop, WatchTransfer }
import ./samples { at, example }
import ./towns { Town, pick }

with Shared = hub.new()

// The example's first two buses, written out by hand. Times are in minutes after 08:00, and `slack`
// is the waiting time from leaving the row before to leaving this one, or to arriving at a last
// stop.
table Row | bus: Int | trip: Str | sequence: Int | stop: Str | due: Int | slack: Int
    | is_timed: Bool {
  a | 1 | "R1-0800" | 1 | "CENTRO"      | 0  | 0 | true
  b | 1 | "R1-0800" | 2 | "PARQUE"      | 5  | 0 | false
  c | 1 | "R1-0800" | 3 | "MERCADO"     | 12 | 2 | true
  d | 1 | "R1-0800" | 4 | "UNIVERSIDAD" | 30 | 0 | false
  e | 1 | "R1-0835" | 1 | "UNIVERSIDAD" | 35 | 5 | true
  f | 1 | "R1-0835" | 2 | "HOSPITAL"    | 45 | 0 | false
  g | 1 | "R1-0835" | 3 | "CENTRO"      | 60 | 0 | false
  h | 2 | "R2-0805" | 1 | "TERMINAL"    | 5  | 0 | true
  i | 2 | "R2-0805" | 2 | "MERCADO-SUR" | 15 | 0 | true
  j | 2 | "R2-0805" | 3 | "AEROPUERTO"  | 40 | 0 | false
}

type Pause = Int where 1 <= it <= 400
type SmallThreshold = Int where 1 <= it <= 300
data Step { pause: Pause, row: Row, phase: Phase }

data Display { arrival: Int, departure: Int, delay: Int }

// A client that watches every stop and the transfer, and keeps the latest notice of each.
unique type Client {
  subscription: Subscription,
  calls: Map<(Text, Int), Display> = Map(),
  is_possible: Bool? = none,
}

fn Client.new(timetable: Timetable, threshold: SmallThreshold) -> Client {
  now = at("08:00:00")
  var client = Client { subscription: Subscription() }
  for stop in Set.of(Row.all.map(row => copy row.stop)) {
    _ = client.subscription.add(
      :stop(StopWatch(timetable, WatchStop { stop, threshold })),
      timetable,
      now,
    )
  }

  request = WatchTransfer {
    from_route: "R1",
    from_stop: "MERCADO",
    to_route: "R2",
    to_stop: "MERCADO-SUR",
    threshold,
  }

  _ = client.subscription.add(:transfer(TransferWatch(timetable, request)), timetable, now)
  client.listen(timetable, now)
  client
}

fn seconds(text: Str) -> Int { (time.parse(text) else panic("that isn't a time")).seconds() }

fn Client.listen(edit self, timetable: Timetable, now: Int) {
  for line in @subscription.catch_up(timetable, now).lines() {
    match json.decode<Message>(line) {
      :stop(notice) => @calls[(notice.trip, Int(notice.sequence))] = Display {
        arrival: seconds(notice.arrival),
        departure: seconds(notice.departure else notice.arrival),
        delay: notice.delay,
      }
      :transfer(notice) => @is_possible = notice.possible
      else => panic("that isn't a notice")
    }
  }
}

fn Client.shown(self, row: Row) -> Display {
  @calls.get((copy row.trip, row.sequence)) else panic("every row is due within the hour")
}

// After a bus leaves a stop, each later one has its delay, less the waiting time on the way.
fn expect_projection(client: Client, left: Row, time: Int) {
  var delay = time - at("08:00:00") - left.due * 60
  for row in Row.all.filter(row => row.bus == left.bus and Int(row) > Int(left)) {
    if delay > 0 or row.is_timed { delay = max(delay - row.slack * 60, 0) }
    expect client.shown(row).delay == delay
    expect client.shown(row).departure == at("08:00:00") + row.due * 60 + delay
  }
}

test "whatever buses report, subscribers know what they asked to" (
  steps: List<Step>,
  threshold: SmallThreshold,
) {
  timetable = example()
  var exact = Client(timetable, 1), rough = Client(timetable, threshold), now = at("08:00:00")
  for Step { pause, row, phase } in steps.first_items(40) {
    now += pause
    hub.publish(timetable, Report { trip: row.trip, sequence: row.sequence, phase, time: now }, now)
    exact.listen(timetable, now)
    rough.listen(timetable, now)

    if phase is :departed { expect_projection(exact, row, now) }
    for index, each_row in Row.all {
      truth = exact.shown(each_row)
      expect truth.arrival <= truth.departure
      if index > 0 and Row.all[index - 1].bus == each_row.bus {
        expect exact.shown(Row.all[index - 1]).departure <= truth.arrival
      }

      expect (rough.shown(each_row).arrival - truth.arrival).abs() < threshold
      expect (rough.shown(each_row).departure - truth.departure).abs() < threshold
    }

    has_time_to_walk = exact.shown(:c).arrival + 270 <= exact.shown(:i).departure
    expect rough.is_possible == has_time_to_walk
  }
}

// ## Against the plain model

// A real subscription, beside the model's version of its watches.
unique type Pair { real: Subscription, plain: List<model.Watch> = [] }

fn any_request(edit rng: Rng) -> model.Request {
  threshold: Threshold = pick(edit rng, [1, 60, 120, 600, 100_000])
  stop = pick(edit rng, towns.stops)
  if rng.chance(0.3) { return :stop(WatchStop { stop, threshold }) }
  :transfer(WatchTransfer {
    from_route: pick(edit rng, towns.routes),
    from_stop: stop,
    to_route: pick(edit rng, towns.routes),
    to_stop: pick(edit rng, towns.stops),
    to_direction: if rng.chance(0.6) { none } else { rng.below(2) },
    margin: if rng.chance(0.5) { 0 } else { towns.margin(edit rng) },
    threshold,
  })
}

fn real_watch(timetable: Timetable, request: model.Request) -> Watch {
  match request {
    :stop(wanted) => :stop(StopWatch(timetable, wanted))
    :transfer(wanted) => :transfer(TransferWatch(timetable, wanted))
  }
}

fn Pair.watch(
  edit self,
  timetable: Timetable,
  plain: Model,
  request: model.Request,
  now: Int,
  is_short: Bool = false,
) {
  if plain.refusal_of(request) is some(expected) {
    expect real_watch(timetable, request) fails refusal and refusal == expected
    return
  }

  if is_short {
    expect @real.add(real_watch(timetable, request), timetable, now) fails :full
    return
  }

  number = @plain.size + 1
  expect @real.add(real_watch(timetable, request), timetable, now)
    == :watching(Watching { watch: number })
  @plain.push(model.Watch { number, request })
}

fn Pair.listen(edit self, timetable: Timetable, plain: Model, now: Int) {
  var expected = List<Text>()
  for edit watch in @plain {
    for notice in watch.notices(plain, now) { expected.push(json.encode(notice)) }
  }

  sent = @real.catch_up(timetable, now)
  heard = sent.lines().filter(line => not line.contains("heartbeat")).map(line => copy line)
  expect heard.sorted() == expected.sorted()
}

// While memory is short, a request that the model would take gets `full`, and changes nothing.
fn expected_refusal(
  edit plain: Model,
  is_short: Bool,
  apply: fn(edit Model) -> Refusal?,
) -> Refusal? {
  if not is_short { return apply(edit plain) }
  var draft = copy plain
  apply(edit draft) else :full
}

// `shortage_rate` is the share of the steps at which memory is short.
fn expect_plain_notices(seed: u64, shortage_rate: F64) {
  var rng = random.new(seed)
  town = Town(edit rng)
  timetable = gtfs.parse(town.feed())
  var plain = Model(town), now = town.start(edit rng)
  var prompt = Pair { real: Subscription() }, slow = Pair { real: Subscription() }
  for _ in 0..6 { prompt.watch(timetable, plain, any_request(edit rng), now) }

  has_dispatcher = rng.chance(0.7)
  for _ in 0..60 {
    is_short = rng.chance(shortage_rate)
    runtime.simulate_memory_shortage(is_short)
    match rng.below(12) {
      0 => prompt.watch(timetable, plain, any_request(edit rng), now, is_short)
      1 => slow.watch(timetable, plain, any_request(edit rng), now, is_short)
      2 | 3 => {
        now = towns.later(edit rng, now)
        hub.tick(timetable, now)
      }

      // No tick follows a request, so it has to reach each watch by itself.
      4 | 5 if has_dispatcher => {
        dispatch = town.dispatch(edit rng)
        expect refusal_of(() => hub.dispatch(timetable, real_dispatch(dispatch), now))
          == expected_refusal(edit plain, is_short, each => each.dispatch(dispatch, now))
      }
      else => {
        report = town.report(edit rng, now)
        expect refusal_of(() => hub.publish(timetable, real_report(report), now))
          == expected_refusal(edit plain, is_short, each => each.report(report, now))
      }
    }

    prompt.listen(timetable, plain, now)
    if rng.chance(0.2) { slow.listen(timetable, plain, now) }
  }
}

test "in any town, subscribers are sent exactly the plain model's notices" (seed: u64) {
  expect_plain_notices(seed, shortage_rate: 0.0)
}

test "in any town, whenever memory is short, `full` changes nothing and notices go on" (seed: u64) {
  expect_plain_notices(seed, shortage_rate: 0.4)
}
