import random
import ./model { Model }
import ./samples { feed_with }
import ./towns { Town }

fn problem(feed: Feed) -> Text {
  _ = parse(feed) catch e { return "{e}" }
  "none"
}

// Returns the first trip's stops, with their minutes after 08:00. A star marks a timed stop.
fn first_trip(feed: Feed) -> Text {
  parse(feed).trips[0].stop_times
    .map(line => {
      minutes =
        [line.times.arrival, line.times.departure].map(time => "{time / 60 - 480}").join("-")
      "{line.stop} {minutes}{if line.is_timed { "*" } else { "" }}"
    })
    .join(", ")
}

test "blank times are spread evenly, and those stops are untimed" {
  expect first_trip(samples.feed()) == "CENTRO 0-0*, PARQUE 5-5, MERCADO 10-12*, UNIVERSIDAD 30-30*"
  expect first_trip(feed_with("stop_times.txt", "08:10:00,08:12:00,1", ",,"))
    == "CENTRO 0-0*, PARQUE 10-10, MERCADO 20-20, UNIVERSIDAD 30-30*"
}

test "blank times run from one stop's departure to the next timed arrival, to the second" {
  var feed = samples.feed_without_walks()
  feed["trips.txt"] = "trip_id,route_id,service_id\nT,R,weekdays\n"
  feed["stop_times.txt"] = """
    trip_id,stop_sequence,stop_id,arrival_time,departure_time
    T,1,A,0:00:00,0:00:00
    T,2,B,0:00:10,0:00:20
    T,3,C,,
    T,4,D,,
    T,5,E,0:00:31,0:00:40
    T,6,F,0:00:50,0:00:50
    """
  expect parse(feed).trips[0].stop_times.map(line => line.times.arrival) == [0, 10, 23, 27, 31, 50]
}

test "rows may be in any order, optional columns may be missing, and times may pass midnight" {
  var feed = samples.feed_without_walks()
  feed["trips.txt"] = "\u{feff}trip_id,route_id,service_id\r\nT,R,weekdays\r\n"
  feed["stop_times.txt"] = """
    stop_id,trip_id,arrival_time,departure_time,stop_sequence,shape_dist_traveled
    Estación Sur,T,24:10:00,24:20:00,20,9.5
    A,T,7:50:00,8:00:00,3,0
    """
  expect first_trip(feed) == "A 0-0*, Estación Sur 970-970*"
}

test "a trip's first stop is timed, whatever the file says" {
  expect first_trip(feed_with("stop_times.txt", "08:00:00,1", "08:00:00,0"))
    .starts_with("CENTRO 0-0*")
}

test "a block has only the trips that run on the date, and those of other dates may overlap them" {
  var feed = feed_with("trips.txt", "weekdays,R2-0805,bus-2", "holiday,R2-0805,bus-1")
  feed["calendar_dates.txt"] = "service_id,date,exception_type\nholiday,20270201,1\n"
  expect problem(feed) == "trips.txt: trips R1-0800 and R2-0805 overlap, but share a block"

  feed.get_or_insert("calendar_dates.txt", "").add("weekdays,20270201,2\n")
  timetable = parse(feed)
  expect timetable.block_on(0, Date { year: 2027, month: 2, day: 1 }) == [2]
  expect timetable.block_on(0, Date { year: 2027, month: 2, day: 2 }) == [0, 1]
}

test "trips with no block have a vehicle each" {
  expect parse(feed_with("trips.txt", "bus-1", "")).trips.map(trip => trip.block) == [0, 1, 2, 3]
}

test "a mistake in the stop times is named" {
  for (original, replacement, expected) in [
    ("08:10:00,08:12:00", "08:13:00,08:12:00", "trip R1-0800 runs backward at stop_sequence 3"),
    ("08:10:00,08:12:00", "07:59:59,08:12:00", "trip R1-0800 runs backward at stop_sequence 3"),
    ("R1-0800,2", "R1-0800,3", "trip R1-0800 repeats stop_sequence 3"),
    ("08:30:00,08:30:00,1", ",,", "trip R1-0800 needs times at its first and last stops"),
    ("R2-0935,", "R9,", "line 12: trip R9 isn't in trips.txt"),
    ("08:12:00", "08:60:00", "line 4: 08:60:00 isn't a time like 08:05:00"),
    ("08:12:00", "100:12:00", "line 4: 100:12:00 isn't a time like 08:05:00"),
    ("08:12:00", "08:12", "line 4: 08:12 isn't a time like 08:05:00"),
    ("08:12:00", "", "line 4: it needs both an arrival_time and a departure_time"),
    ("PARQUE,,,0", "PARQUE,,,1", "line 3: it needs both an arrival_time and a departure_time"),
  ] {
    expect problem(feed_with("stop_times.txt", original, replacement))
      == "stop_times.txt: {expected}"
  }
}

test "a mistake in another file is named" {
  for (file, original, replacement, expected) in [
    ("agency.txt", "Merida", "Meridda", "America/Meridda isn't a time zone"),
    ("calendar.txt", "20271231", "20270231", "line 2: 20270231 isn't a date like 20270107"),
    ("agency.txt", "Merida", "Merida\nOtro,America/Cancun", "it needs exactly one time zone"),
    ("calendar.txt", "20271231", "2027-12-31", "line 2: 2027-12-31 isn't a date like 20270107"),
    ("calendar.txt", "20271231", "20261231", "line 2: the service ends before it starts"),
    ("transfers.txt", "270", "", "line 2: it needs a min_transfer_time"),
    ("transfers.txt", "MERCADO-SUR", "", "line 2: it needs both stops"),
    ("trips.txt", "R1-0835", "R1-0800", "line 3: trip R1-0800 is repeated"),
    ("trips.txt", "R2,weekdays", "R2,daily", "line 4: service daily isn't in the calendar"),
  ] {
    expect problem(feed_with(file, original, replacement)) == "{file}: {expected}"
  }

  expect problem(Feed()) == "agency.txt: it's missing"
  expect problem(feed_with("trips.txt", "bus-3\n", "bus-3\nR2,weekdays,R2-1000,\n"))
    == "stop_times.txt: trip R2-1000 needs at least two stops"
}

// A service, by the other files that name it.
type Named = in_calendar | in_trips | in_both | nowhere
data Exception { service: Named, adds: Bool }

test "a date can be removed only from a service that calendar.txt or trips.txt names" (
  drawn: List<Exception>,
  last_adds: Bool,
) {
  // A service that's only in trips.txt needs a row, of either kind.
  rows = drawn.first_items(20) + [Exception { service: :in_trips, adds: last_adds }]
  var feed = feed_with("trips.txt", "R1,weekdays", "R1,in_trips")
  feed["trips.txt"] = (feed.get("trips.txt") else "").replace("weekdays", "in_both")
  feed["calendar.txt"] = (feed.get("calendar.txt") else "").replace("weekdays", "in_both")
    + "in_calendar,1,1,1,1,1,1,1,20270101,20271231\n"

  var dates = "service_id,date,exception_type\n"
  for index, row in rows {
    dates.add("{row.service.name},{20270101 + index},{if row.adds { 1 } else { 2 }}\n")
  }

  feed["calendar_dates.txt"] = dates
  expect problem(feed) == match rows.find(Exception { service: :nowhere, adds: false }) {
    some(index) => "calendar_dates.txt: line {index + 2}: "
      + "service nowhere isn't in calendar.txt or trips.txt"
    none => "none"
  }
}

test "a direction_id is 0, 1 or blank" {
  for direction in ["0", "1", "", "2", "-1", "0.5", "north"] {
    var feed = feed_with("trips.txt", "block_id", "direction_id")
    for bus in ["bus-1", "bus-2", "bus-3"] {
      feed["trips.txt"] = (feed.get("trips.txt") else "").replace(bus, direction)
    }

    if direction is "0" | "1" | "" {
      expect problem(feed) == "none"
    } else {
      expect problem(feed).starts_with("trips.txt: direction_id: ")
        and problem(feed).ends_with("on line 2")
    }
  }
}

test "a feed with frequencies is refused, and not read as a single trip" {
  var feed = samples.feed()
  feed["frequencies.txt"] = "trip_id,headway_secs\nR1-0800,600\n"
  expect problem(feed)
    == "frequencies.txt: line 2: trip R1-0800 has to be written out in stop_times.txt instead"
}

test "a walking time is for one direction, and is never guessed between two stops" {
  timetable = samples.example()
  expect timetable.walking_time("MERCADO", "MERCADO-SUR") == 270
  expect timetable.walking_time("MERCADO-SUR", "MERCADO") is none
  expect timetable.walking_time("MERCADO", "MERCADO") == 0
}

fn walk_given(rows: Str, to: Str) -> u32? {
  var feed = feed_with("transfers.txt", "MERCADO,MERCADO-SUR,2,270", rows)
  feed["trips.txt"] = "trip_id,route_id,service_id\nT,R,weekdays\n"
  feed["stop_times.txt"] = """
    trip_id,stop_sequence,stop_id,arrival_time,departure_time
    T,1,A,8:00:00,8:00:00
    T,2,B,9:00:00,9:00:00
    """
  parse(feed).walking_time("A", to)
}

test "the strictest row about a transfer holds" {
  expect walk_given(each("A,B,2,60\nA,B,,90", "A,B,1,90\nA,B,2,60"), "B") == 90
  expect walk_given(each("A,B,2,60\nA,B,3,", "A,B,3,\nA,B,2,60"), "B") is none
  expect walk_given("A,B,0,\nA,B,4,10\n,,5,", "B") is none
  expect walk_given("A,A,2,45", "A") == 45
  expect walk_given("A,A,3,", "A") is none
}

test "a transfers.txt that's only about staying on board needs no stops" {
  var feed = samples.feed()
  feed["transfers.txt"] = "from_trip_id,to_trip_id,transfer_type\nR1-0800,R1-0835,4\n"
  expect problem(feed) == "none"

  feed["transfers.txt"] = "from_trip_id,to_trip_id,transfer_type\nR1-0800,R1-0835,3\n"
  expect problem(feed) == "transfers.txt: line 2: it needs both stops"
}

test "a walking time for a misspelled stop is refused, and not dropped" {
  expect problem(feed_with("transfers.txt", "MERCADO,MERCADO-SUR", "MERCDO,MERCDO"))
    == "transfers.txt: line 2: MERCDO isn't in stops.txt or stop_times.txt"
}

test "stops.txt may have no stations, but may not repeat a stop" {
  var feed = samples.feed()
  feed["stops.txt"] = samples.stops.lines().map(line => line.cut(',').0).join("\n")
  expect parse(feed).walking_time("MERCADO", "MERCADO-SUR") == 270

  feed["stops.txt"] = "{samples.stops}\nMERCADO,"
  expect problem(feed) == "stops.txt: line 11: stop MERCADO is repeated"
}

test "in any town, each walk is the strictest that's given for its stops or stations" (seed: u64) {
  var rng = random.new(seed)
  town = Town(edit rng)
  timetable = parse(town.feed())
  model = Model(town)
  served = towns.stops.filter(stop => timetable.has_stop(stop))
  for from in served {
    for to in served {
      expect timetable.walking_time(from, to).map(seconds => Int(seconds)) == model.walk(from, to)
    }
  }
}

// A file's rows, beginning with its header. No cell of a made-up town has a comma or a quote.
fn cells(feed: Feed, file: Str) -> List<List<Text>> {
  (feed.get(file) else panic("there's no such file")).lines()
    .map(line => line.split(',').map(cell => copy cell))
}

fn with_cells(take feed: Feed, file: Str, rows: [List<Text>]) -> Feed {
  feed[file] = rows.map(row => row.join(",")).join("\n")
  feed
}

test "in any town, a misspelled stop or station is named, wherever it's used" (seed: u64) {
  var rng = random.new(seed)
  feed = Town(edit rng).feed()
  for (file, column) in [
    ("transfers.txt", "from_stop_id"),
    ("transfers.txt", "to_stop_id"),
    ("stop_times.txt", "stop_id"),
    ("stops.txt", "parent_station"),
  ] {
    var rows = cells(feed, file)
    if rows.size == 1 { continue }
    at = rows[0].find(column) else panic("there's no such column")
    rows[1 + rng.below(rows.size - 1)][at] = "Nrth"
    expect problem(with_cells(feed, file, rows)).contains("Nrth isn't in stops.txt")
  }
}

// The columns that GTFS doesn't always require, of those that the broker reads. The times are left
// out, since every trip needs some.
const optional_columns: List<(Text, Text)> = [
  ("trips.txt", "block_id"),
  ("trips.txt", "direction_id"),
  ("stops.txt", "parent_station"),
  ("stop_times.txt", "timepoint"),
  ("stop_times.txt", "pickup_type"),
  ("stop_times.txt", "drop_off_type"),
  ("transfers.txt", "from_stop_id"),
  ("transfers.txt", "to_stop_id"),
  ("transfers.txt", "min_transfer_time"),
]

type Outcome = refused(Invalid) | loaded(List<Trip>, List<u32?>)

fn outcome(feed: Feed) -> Outcome {
  timetable = parse(feed) catch e { return :refused(e) }
  walks = towns.stops.flat_map(from => towns.stops.map(to => timetable.walking_time(from, to)))
  :loaded(timetable.trips, walks)
}

test "in any town, leaving out an optional column is the same as leaving it blank" (seed: u64) {
  var rng = random.new(seed)
  feed = Town(edit rng).feed()
  for (file, column) in optional_columns {
    var blank = cells(feed, file), missing = cells(feed, file)
    at = blank[0].find(column) else panic("there's no such column")
    for edit row in blank[1..] { row[at] = "" }
    for edit row in missing { _ = row.remove(at) }

    expect outcome(with_cells(feed, file, missing)) == outcome(with_cells(feed, file, blank))
  }
}

// A made-up town's files have just the columns that the broker reads, and here so do the other two.
fn feed_with_every_column(edit rng: random.Rng) -> Feed {
  var feed = Town(edit rng).feed()
  feed["calendar.txt"] = copy samples.feed().get("calendar.txt") else panic("the example has one")
  feed["frequencies.txt"] = "trip_id\n"
  feed
}

// The name with one or more of its letters as capitals.
fn with_capitals(name: Str, edit rng: random.Rng) -> Text {
  rate = towns.pick(edit rng, [0.1, 0.5, 1.0])
  var changed = copy name
  while changed == name {
    changed = name.char_list()
      .map(letter => if rng.chance(rate) { "{letter}".upper_ascii() } else { "{letter}" })
      .join("")
  }

  changed
}

test "in any town, a heading with the wrong capitals is named, unless it's another file's" (
  seed: u64,
) {
  var rng = random.new(seed)
  feed = feed_with_every_column(edit rng)
  columns = feed.keys().flat_map(file => copy cells(feed, file)[0])
  for file in feed.keys() {
    column = towns.pick(edit rng, if rng.chance(0.7) { cells(feed, file)[0] } else { columns })
    heading = with_capitals(column, edit rng)
    cell = if rng.chance(0.2) { " {heading} " } else { heading }

    // It's in place of the right heading, or beside it.
    var rows = cells(feed, file)
    position = rows[0].find(column)
    if position is some(at) and rng.chance(0.7) {
      rows[0][at] = cell
    } else {
      for index, edit row in rows {
        row.push(if index == 0 { cell } else { "" })
      }
    }

    expect problem(with_cells(feed, file, rows))
      == if position is none {
        "none"
      } else {
        "{file}: the heading {heading} has to be written as {column}"
      }
  }
}

test "riders can't get on at a trip's end or off at its start, or where the file says so" {
  var feed = samples.feed_without_walks()
  feed["trips.txt"] = "trip_id,route_id,service_id\nT,R,weekdays\n"
  feed["stop_times.txt"] = """
    trip_id,stop_sequence,stop_id,arrival_time,departure_time,pickup_type,drop_off_type
    T,1,A,8:00:00,8:00:00,,
    T,2,B,,,1,0
    T,3,C,,,3,1
    T,4,D,9:00:00,9:00:00,0,2
    """
  timetable = parse(feed)
  stops = ["A", "B", "C", "D"]
  expect stops.filter(stop => timetable.picks_up_at("R", stop)) == ["A", "C"]
  expect stops.filter(stop => timetable.drops_off_at("R", stop)) == ["B", "D"]
  expect not timetable.picks_up_at("other", "A")
}
