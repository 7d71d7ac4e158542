// Makes up small towns, and what their buses report. Stops, routes and times are drawn from a few
// values, so that trips often share a stop, loop back to one, or meet a limit to the second.
import random { Rng }
import time { Date }
import ./forecast { Phase }
import ./gtfs { Feed }
import ./samples { at }

pub const stops: List<Text> = ["A", "B", "C"]
const stations: List<Text> = ["North", "South"]
pub const routes: List<Text> = ["R1", "R2"]

const minute = 60
const hour = 60 * minute

// Days count from Thursday 7 January 2027.
pub fn date_of(day: Int) -> Text { "2027-01-{(7 + day).zero_pad(2)}" }
pub fn midnight(day: Int) -> Int { at("00:00:00") + day * 24 * hour }

// A row of stop_times.txt. Its times are in seconds after midnight.
pub data Row {
  stop: Text,
  sequence: Int,
  arrival: Int,
  departure: Int,
  is_timed: Bool,
  picks_up: Bool,
  drops_off: Bool,
}

pub data Trip { id: Text, route: Text, direction: Int?, bus: Int, days: List<Int>, rows: List<Row> }

pub data Town {
  trips: List<Trip>,
  station_by_stop: Map<Text, Text>,
  walks: Map<(Text, Text), Int?>,  // Each end is a stop or a station. One that's none is forbidden.
  opens_at: Int,
}

pub fn pick<T: Copy>(edit rng: Rng, choices: [T]) -> T {
  rng.choice(choices) else panic("there's a choice")
}

// One of these numbers of minutes, in seconds, and now and then a second more or less.
fn about(edit rng: Rng, minutes: [Int]) -> Int {
  pick(edit rng, minutes) * minute + pick(edit rng, [-1, 0, 0, 0, 1])
}

pub fn Town.new(edit rng: Rng) -> Town {
  opens_at = pick(edit rng, [0, 8 * hour, 23 * hour + 45 * minute])
  var trips = List<Trip>(), walks = Map<(Text, Text), Int?>()

  // With fewer buses, more happens to each run.
  for bus in 0..pick(edit rng, [1, 2, 4, 4]) {
    var free_at = opens_at
    for number in 0..=rng.below(3) {
      layover = pick(edit rng, [0, 0, 1, 2, 5, 5, 10, 70, 12 * 60]) * minute
      rows = make_rows(edit rng, free_at + layover)
      free_at = rows[rows.size - 1].arrival
      days = pick(edit rng, [[-1, 0, 1], [-1, 0, 1], [0, 1, 2], [-1, 1, 2]])
      route = pick(edit rng, routes)
      direction: Int? = if rng.chance(0.2) { none } else { rng.below(2) }
      trips.push(Trip { id: "T{bus}-{number}", route, direction, bus, days: copy days[..], rows })
    }
  }

  var station_by_stop = Map<Text, Text>()
  for stop in stops {
    if rng.chance(0.6) { station_by_stop[stop] = pick(edit rng, stations) }
  }

  for from in stops + stations {
    for to in stops + stations {
      if (stations.has(from) or stations.has(to)) and rng.chance(0.6) { continue }
      match rng.below(8) {
        0 => walks[(from, to)] = none
        1 | 2 => {}
        else => walks[(from, to)] = about(edit rng, [1, 2, 5])
      }
    }
  }

  rng.shuffle(edit trips)
  Town { trips, station_by_stop, walks, opens_at }
}

fn make_rows(edit rng: Rng, start: Int) -> List<Row> {
  last = 1 + rng.below(3)
  var rows = List<Row>(), time = start
  for index in 0..=last {
    if index > 0 {
      time += pick(edit rng, [if index == 1 { 1 } else { 0 }, 2, 5, 10]) * minute
    }

    wait = if 0 < index < last { pick(edit rng, [0, 1, 3]) * minute } else { 0 }
    rows.push(Row {
      stop: pick(edit rng, stops),
      sequence: 10 * index + 5,
      arrival: time,
      departure: time + wait,
      is_timed: rng.chance(0.5),
      picks_up: rng.chance(0.8),
      drops_off: rng.chance(0.8),
    })

    time += wait
  }

  rows
}

// Each trip has a service to itself.
pub fn Town.feed(self) -> Feed {
  var dates = "service_id,date,exception_type\n"
  var trips = "trip_id,route_id,service_id,block_id,direction_id\n"
  var stop_times = "trip_id,stop_sequence,stop_id,arrival_time,departure_time,timepoint,"
    + "pickup_type,drop_off_type\n"
  var transfers = "from_stop_id,to_stop_id,transfer_type,min_transfer_time\n"
  for trip in @trips {
    direction = trip.direction.map(number => "{number}") else ""
    trips.add("{trip.id},{trip.route},{trip.id},bus-{trip.bus},{direction}\n")
    for day in trip.days { dates.add("{trip.id},{date_of(day).replace("-", "")},1\n") }
    for row in trip.rows {
      times = "{gtfs_time(row.arrival)},{gtfs_time(row.departure)}"
      flags = [row.is_timed, not row.picks_up, not row.drops_off].map(is_set => "{Int(is_set)}")
      stop_times.add("{trip.id},{row.sequence},{row.stop},{times},{flags.join(",")}\n")
    }
  }

  for (from, to), walk in @walks {
    transfers.add("{from},{to},{if walk is some(seconds) { "2,{seconds}" } else { "3," }}\n")
  }

  var places = "stop_id,parent_station\n"
  for id in stops + stations { places.add("{id},{@station_by_stop.get(id) else ""}\n") }

  var feed = Feed()
  feed["agency.txt"] = "agency_timezone\nAmerica/Merida\n"
  feed["calendar_dates.txt"] = dates
  feed["trips.txt"] = trips
  feed["stop_times.txt"] = stop_times
  feed["stops.txt"] = places
  feed["transfers.txt"] = transfers
  feed
}

fn gtfs_time(time: Int) -> Text {
  "{time / hour}:{(time / minute % 60).zero_pad(2)}:{(time % 60).zero_pad(2)}"
}

// ## What happens in a town

// When the broker starts, which is around the time of the first buses.
pub fn Town.start(self, edit rng: Rng) -> Int {
  midnight(0) + @opens_at + about(edit rng, [-12 * 60, -60, -55, -5, 0, 0, 0, 5])
}

// A time a little after `now`, or once in a while hours after.
pub fn later(edit rng: Rng, now: Int) -> Int {
  minutes = if rng.chance(0.06) { pick(edit rng, [60, 11 * 60, 12 * 60]) } else { 0 }
  now - now % minute + minutes * minute + about(edit rng, [1, 1, 2, 5]) + minute
}

// What a rider wants to have to spare at a transfer.
pub fn margin(edit rng: Rng) -> Int { pick(edit rng, [1, 59, 60, 61, 120, 300, 600, 3_600]) }

pub data Report { trip: Text, sequence: Int, phase: Phase, time: Int }

// Most reports are fresh, but nothing makes a bus report its stops in order.
pub fn Town.report(self, edit rng: Rng, now: Int) -> Report {
  trip = pick(edit rng, @trips)
  age = if rng.chance(0.75) { 0 } else { about(edit rng, [-1, 0, 1, 2, 5, 60]) }
  Report {
    trip: trip.id,
    sequence: pick(edit rng, trip.rows).sequence,
    phase: pick(edit rng, Phase.all),
    time: now - age,
  }
}

pub data Dispatch { trip: Text, day: Int, is_cancelled: Bool }

pub fn Dispatch.date(self) -> Date { Date.parse(date_of(@day)) else panic("that's a date") }

// Most are about today's runs, and nothing makes a dispatcher restore only what's cancelled.
pub fn Town.dispatch(self, edit rng: Rng) -> Dispatch {
  Dispatch {
    trip: pick(edit rng, @trips).id,
    day: pick(edit rng, [-1, 0, 0, 0, 0, 0, 1, 2]),
    is_cancelled: rng.chance(0.55),
  }
}
