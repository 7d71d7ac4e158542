// Reads a timetable from the files of a GTFS feed, and refuses one that can't be projected.
import csv
import io
import time { Date }
import tzdata
import zone { Zone }
import ./calendar { Service, Weekly, hour }
import ./forecast { Times }
import ./timetable { Direction, StopTime, Timetable, Trip, Walk }

// The text of each file, by its name.
pub type Feed = Map<Text, Text>

const file_names: List<Text> = [
  "agency.txt", "calendar.txt", "calendar_dates.txt", "trips.txt", "stop_times.txt",
  "frequencies.txt", "stops.txt", "transfers.txt",
]

// A timetable has run out this long after its last run was due to end.
const max_seconds_after_last_run = 12 * hour

pub data Invalid { file: Text, problem: Text }

pub Invalid is Shown {
  fn text(self) -> Text { "{@file}: {@problem}" }
}

// `now` is in seconds since 1970.
pub fn load(folder: Path, now: Int) -> Timetable {
  var feed = Feed()
  for name in io.list_names(folder) {
    if file_names.has(name) { feed[name] = io.read_text("{folder}/{name}") }
  }

  timetable = parse(feed)
  problem = match timetable.last_end() {
    some(end) if end >= now - max_seconds_after_last_run => return timetable
    some(end) => "its last run was due to end at {timetable.local_time(end)}"
    none => "no trip runs on any date"
  }

  file = if feed.has("calendar.txt") { "calendar.txt" } else { "calendar_dates.txt" }
  fail Invalid { file, problem: "the timetable has run out, since {problem}" }
}

pub fn parse(feed: Feed) -> Timetable fails Invalid {
  for file in ["agency.txt", "trips.txt", "stop_times.txt"] {
    if not feed.has(file) { fail Invalid { file, problem: "it's missing" } }
  }

  each_row<FrequencyRow>(feed, "frequencies.txt", row => {
    fail BadRow { problem: "trip {row.trip_id} has to be written out in stop_times.txt instead" }
  })

  services = read_services(feed)
  var trips = read_trips(feed, services.keys())
  check_removed_dates(feed, services.keys(), trips)
  read_stop_times(feed, edit trips)
  walks = read_walks(feed, read_places(feed, trips))

  timetable = Timetable(read_time_zone(feed), services.values(), trips.values(), walks)
  if timetable.find_overlap() is some((earlier, later)) {
    names = "{timetable.trips[earlier].id} and {timetable.trips[later].id}"
    fail Invalid { file: "trips.txt", problem: "trips {names} overlap, but share a block" }
  }

  timetable
}

// ## Rows

type Id = Text where not it.is_empty(), "can't be blank"
type Flag = Int where 0 <= it <= 1
type ExceptionType = Int where 1 <= it <= 2  // 1 adds a date, and 2 removes it.
type BoardingType = Int where 0 <= it <= 3   // 1 means that riders can't get on, or can't get off.
type TransferType = Int where 0 <= it <= 5

data AgencyRow is csv.Csv { agency_timezone: Id }
data FrequencyRow is csv.Csv { trip_id: Id }
data CalendarDateRow is csv.Csv { service_id: Id, date: Text, exception_type: ExceptionType }
data StopRow is csv.Csv { stop_id: Id, parent_station: Text? }

data TripRow is csv.Csv {
  trip_id: Id,
  route_id: Id,
  service_id: Id,
  block_id: Text?,
  direction_id: Direction?,
}

data CalendarRow is csv.Csv {
  service_id: Id,
  monday: Flag,
  tuesday: Flag,
  wednesday: Flag,
  thursday: Flag,
  friday: Flag,
  saturday: Flag,
  sunday: Flag,
  start_date: Text,
  end_date: Text,
}

data StopTimeRow is csv.Csv {
  trip_id: Id,
  stop_sequence: u32,
  stop_id: Id,
  arrival_time: Text?,
  departure_time: Text?,
  timepoint: Flag?,
  pickup_type: BoardingType?,
  drop_off_type: BoardingType?,
}

data TransferRow is csv.Csv {
  from_stop_id: Text?,
  to_stop_id: Text?,
  transfer_type: TransferType?,
  min_transfer_time: u32?,
}

data BadRow { problem: Text }

// A file that's missing has no rows.
fn each_row<T: csv.Csv + Owned>(feed: Feed, file: Str, visit: fn(T) fails BadRow) fails Invalid {
  text = feed.get(file) else return
  options = csv.RecordOptions {
    allow_missing: [
      "block_id", "direction_id", "timepoint", "pickup_type", "drop_off_type", "parent_station",
      "from_stop_id", "to_stop_id", "min_transfer_time",
    ],
    trim_cells: true,
  }

  var reader = csv.named_reader(text, ',') catch e { fail Invalid { file, problem: "{e}" } }
  check_headings(file, reader.names, csv.column_names<T>())
  loop {
    has_row = reader.next() catch e { fail Invalid { file, problem: "{e}" } }
    if not has_row { return }
    row = reader.decode<T>(options) catch e { fail Invalid { file, problem: "{e}" } }
    visit(row) catch e {
      fail Invalid { file, problem: "line {reader.line}: {e.problem}" }
    }
  }
}

// An unknown column is ignored, so an optional one with the wrong capitals would silently be lost.
fn check_headings(file: Str, headings: [Text], columns: [Text]) fails Invalid {
  for heading in headings.map(name => name.trim()) {
    column = heading.lower_ascii()
    if column != heading and columns.has(column) {
      fail Invalid { file, problem: "the heading {heading} has to be written as {column}" }
    }
  }
}

// Reads a date such as 20270107.
fn parse_date(text: Str) -> Date {
  date = if text.size == 8 and text.parse_digits(10) is some(digits) {
    Date.of(Int(digits / 10_000), Int(digits / 100 % 100), Int(digits % 100))
  } else {
    none
  }

  date else fail BadRow { problem: "{text} isn't a date like 20270107" }
}

// Reads a time such as 8:05:00 or 25:10:00, as a number of seconds.
fn parse_time(text: Str) -> Int {
  if text.split(':').map(part => parse_two_digits(part))
        is [some(hours), some(minutes), some(seconds)]
      and minutes < 60
      and seconds < 60 {
    return hours * hour + minutes * 60 + seconds
  }

  fail BadRow { problem: "{text} isn't a time like 08:05:00" }
}

fn parse_two_digits(text: Str) -> Int? {
  if text.size > 2 { none } else { Int(try text.parse_digits(10)) }
}

// ## Files

fn read_time_zone(feed: Feed) -> Zone {
  var names = Set<Text>()
  each_row<AgencyRow>(feed, "agency.txt", row => { _ = names.add(row.agency_timezone) })
  [name] = names.keys()
    else fail Invalid { file: "agency.txt", problem: "it needs exactly one time zone" }
  tzdata.load(name) else fail Invalid { file: "agency.txt", problem: "{name} isn't a time zone" }
}

fn read_services(feed: Feed) -> Map<Text, Service> {
  var services = Map<Text, Service>()
  each_row<CalendarRow>(feed, "calendar.txt", row => {
    if services.has(row.service_id) {
      fail BadRow { problem: "service {row.service_id} is repeated" }
    }

    flags = [
      row.monday,
      row.tuesday,
      row.wednesday,
      row.thursday,
      row.friday,
      row.saturday,
      row.sunday,
    ]
    weekly = Weekly {
      weekdays: flags.map(flag => flag == 1),
      first: parse_date(row.start_date),
      last: parse_date(row.end_date),
    }

    if weekly.last < weekly.first { fail BadRow { problem: "the service ends before it starts" } }
    services[row.service_id] = Service { weekly }
  })

  each_row<CalendarDateRow>(feed, "calendar_dates.txt", row => {
    date = parse_date(row.date)
    edit service = services.get_or_insert(row.service_id, Service {})
    if service.exceptions.has(date) { fail BadRow { problem: "{row.date} is repeated" } }
    service.exceptions[date] = row.exception_type == 1
  })

  services
}

// To remove a date from a service that no other file names does nothing, so it's a misspelling.
fn check_removed_dates(feed: Feed, service_ids: [Text], trips: Map<Text, Trip>) {
  var named = Set.of(trips.map((_, trip) => copy service_ids[trip.service]))
  each_row<CalendarRow>(feed, "calendar.txt", row => { _ = named.add(row.service_id) })
  each_row<CalendarDateRow>(feed, "calendar_dates.txt", row => {
    if row.exception_type == 2 and not named.has(row.service_id) {
      fail BadRow { problem: "service {row.service_id} isn't in calendar.txt or trips.txt" }
    }
  })
}

// The stops that each id stands for: a stop for itself, and a station for all of its own. Only the
// stops that trips call at are listed.
type Places = Map<Text, Set<Text>>

fn read_places(feed: Feed, trips: Map<Text, Trip>) -> Places {
  var places = Places(), station_by_stop = Map<Text, Text>()
  each_row<StopRow>(feed, "stops.txt", row => {
    if places.has(row.stop_id) { fail BadRow { problem: "stop {row.stop_id} is repeated" } }
    places[row.stop_id] = Set()
    if row.parent_station is some(station) { station_by_stop[row.stop_id] = station }
  })

  for _, station in station_by_stop {
    if not places.has(station) {
      fail Invalid { file: "stops.txt", problem: "station {station} isn't in stops.txt" }
    }
  }

  for _, trip in trips {
    for StopTime { stop, .. } in trip.stop_times {
      if feed.has("stops.txt") and not places.has(stop) {
        fail Invalid { file: "stop_times.txt", problem: "stop {stop} isn't in stops.txt" }
      }

      places.get_or_insert(stop, Set()).add(stop)
      if station_by_stop.get(stop) is some(station) {
        places.get_or_insert(station, Set()).add(stop)
      }
    }
  }

  places
}

fn stops_of(places: Places, id: Str) -> read Set<Text> {
  places.get(id) else fail BadRow { problem: "{id} isn't in stops.txt or stop_times.txt" }
}

// Of several rows for two stops or their stations, the strictest holds for every route and trip.
fn read_walks(feed: Feed, places: Places) -> Map<(Text, Text), Walk> {
  var walks = Map<(Text, Text), Walk>()
  each_row<TransferRow>(feed, "transfers.txt", row => {
    walk: Walk = match (row.transfer_type, row.min_transfer_time) {
      (some(4 | 5), _) => return  // These are about staying on board.
      (some(3), _) => :forbidden
      (_, some(seconds)) => :seconds(seconds)
      (some(2), none) => fail BadRow { problem: "it needs a min_transfer_time" }
      (_, none) => return
    }

    (some(from), some(to)) = (row.from_stop_id, row.to_stop_id)
      else fail BadRow { problem: "it needs both stops" }
    starts = stops_of(places, from)
    ends = stops_of(places, to)
    for start in starts {
      for end in ends {
        edit known = walks.get_or_insert((start, end), walk)
        known = match (known, walk) {
          (:seconds(a), :seconds(b)) => :seconds(max(a, b))
          (:forbidden, _) | (_, :forbidden) => :forbidden
        }
      }
    }
  })

  walks
}

// A trip that names no block has a vehicle to itself.
type Block = named(Text) | only_trip(Text)

// The trips have no stop times yet.
fn read_trips(feed: Feed, service_ids: [Text]) -> Map<Text, Trip> {
  var services = Map<Text, Size>(), blocks = Map<Block, Size>(), trips = Map<Text, Trip>()
  for index, id in service_ids { services[id] = index }

  each_row<TripRow>(feed, "trips.txt", row => {
    if trips.has(row.trip_id) { fail BadRow { problem: "trip {row.trip_id} is repeated" } }
    service = services.get(row.service_id)
      else fail BadRow { problem: "service {row.service_id} isn't in the calendar" }
    key: Block = if row.block_id is some(name) { :named(name) } else { :only_trip(row.trip_id) }
    block = blocks.get_or_insert(key, blocks.size)
    trips[row.trip_id] = Trip {
      id: row.trip_id,
      route: row.route_id,
      direction: row.direction_id,
      service,
      block,
      stop_times: [],
    }
  })

  trips
}

// A stop time as it was written. If its times were blank, they have yet to be estimated.
data Draft { stop_time: StopTime, has_times: Bool }

fn read_stop_times(feed: Feed, edit trips: Map<Text, Trip>) {
  var drafts = Map<Text, List<Draft>>()
  each_row<StopTimeRow>(feed, "stop_times.txt", row => {
    if not trips.has(row.trip_id) {
      fail BadRow { problem: "trip {row.trip_id} isn't in trips.txt" }
    }

    drafts.get_or_insert(row.trip_id, []).push(row.draft())
  })

  for _, edit trip in trips {
    trip.stop_times = finish_trip(drafts.swap_remove(trip.id) else []) catch e {
      fail Invalid { file: "stop_times.txt", problem: "trip {trip.id} {e.problem}" }
    }
  }
}

fn StopTimeRow.draft(self) -> Draft {
  times: Times? = match (@arrival_time, @departure_time) {
    (some(arrival), some(departure)) => Times {
      arrival: parse_time(arrival),
      departure: parse_time(departure),
    }
    (none, none) if @timepoint != 1 => none
    else => fail BadRow { problem: "it needs both an arrival_time and a departure_time" }
  }

  stop_time = StopTime {
    stop: @stop_id,
    sequence: @stop_sequence,
    times: times else Times { arrival: 0, departure: 0 },
    is_timed: times is not none and @timepoint != 0,
    can_board: @pickup_type != 1,
    can_alight: @drop_off_type != 1,
  }

  Draft { stop_time, has_times: times is not none }
}

data BadTrip { problem: Text }

fn finish_trip(take drafts: List<Draft>) -> List<StopTime> {
  if drafts.size < 2 { fail BadTrip { problem: "needs at least two stops" } }
  drafts.sort_by(draft => draft.stop_time.sequence)
  last = drafts.size - 1
  if not (drafts[0].has_times and drafts[last].has_times) {
    fail BadTrip { problem: "needs times at its first and last stops" }
  }

  var stop_times = drafts.map(draft => draft.stop_time), previous = 0
  for index, draft in drafts {
    sequence = draft.stop_time.sequence
    if index > 0 and sequence == drafts[index - 1].stop_time.sequence {
      fail BadTrip { problem: "repeats stop_sequence {sequence}" }
    }

    if not draft.has_times { continue }
    Times { arrival, departure } = draft.stop_time.times
    if departure < arrival or (index > 0 and arrival < stop_times[previous].times.departure) {
      fail BadTrip { problem: "runs backward at stop_sequence {sequence}" }
    }

    spread_evenly(edit stop_times[previous..=index])
    previous = index
  }

  // A wait at either end belongs to the layover, and a trip never starts early.
  stop_times[0].times.arrival = stop_times[0].times.departure
  stop_times[0].is_timed = true
  stop_times[0].can_alight = false
  stop_times[last].times.departure = stop_times[last].times.arrival
  stop_times[last].can_board = false
  stop_times
}

// Gives times to the stops between the first and the last.
fn spread_evenly(edit stop_times: [StopTime]) {
  last = stop_times.size - 1
  start = stop_times[0].times.departure
  duration = stop_times[last].times.arrival - start
  for index in 1..last {
    estimate = start + duration * index / last
    stop_times[index].times = Times { arrival: estimate, departure: estimate }
  }
}
