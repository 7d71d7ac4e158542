// The timetable in example/, for tests to share.
import time { Date }
import zone
import ./gtfs { Feed }
import ./timetable { Timetable }

const files = embed "../example/"

pub fn feed() -> Feed {
  Map.of(files, ((name, bytes)) => (copy name, bytes.utf8_lossy()))
}

// For a test that replaces the example's stops with its own.
pub fn feed_without_walks() -> Feed {
  var rest = feed()
  rest.retain((name, _) => name != "transfers.txt")
  rest
}

// A stops.txt for the example, in which the market's two stops are one station.
pub const stops = """
  stop_id,parent_station
  AEROPUERTO,
  CENTRO,
  HOSPITAL,
  MERCADO,ESTACION
  MERCADO-SUR,ESTACION
  PARQUE,
  TERMINAL,
  UNIVERSIDAD,
  ESTACION,
  """

// The example, with one text in one file replaced.
pub fn feed_with(file: Str, original: Str, replacement: Str) -> Feed {
  var changed = feed()
  text = changed.get(file) else panic("the example has no such file")
  if not text.contains(original) { panic("the file has no such text") }
  changed[file] = text.replace(original, replacement)
  changed
}

// A feed with one more row of trips.txt, and that trip's rows of stop_times.txt.
pub fn with_trip(take base: Feed, trip: Str, stop_times: [Str]) -> Feed {
  base.get_or_insert("trips.txt", "").add("{trip}\n")
  for row in stop_times { base.get_or_insert("stop_times.txt", "").add("{row}\n") }
  base
}

// The example, in which R1-0800's bus goes on as route R3, with this row for changing there.
pub fn through_feed(transfer: Str) -> Feed {
  var changed = feed_with("trips.txt", "R1,weekdays,R1-0835", "R3,weekdays,R1-0835")
  changed.get_or_insert("transfers.txt", "").add("UNIVERSIDAD,UNIVERSIDAD,{transfer}\n")
  changed
}

pub fn example() -> Timetable { gtfs.parse(feed()) }

pub fn today() -> Date { Date.of(2027, 1, 7) else panic("that's a date") }

// Reads a local time such as 08:10:00, on Thursday 7 January 2027 unless a date is given.
pub fn at(clock: Str, date: Str = "2027-01-07") -> Int {
  (time.parse("{date}T{clock}-06:00") else panic("that isn't a time")).seconds()
}

// Writes a time as `at` reads it.
pub fn clock(time: Int) -> Text { zone.format("%T", Moment.from_seconds(time) - 6h) }
