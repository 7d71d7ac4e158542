import ./drive { Buses }
import ./fleet { Report }
import ./gtfs
import ./samples { at, feed_with }

fn in_zone(name: Str) -> Timetable { gtfs.parse(feed_with("agency.txt", "America/Merida", name)) }

fn utc(text: Str) -> Int {
  (time.parse("{text}Z") else panic("that isn't a time")).seconds()
}

test "a call is found at its local time, however far the town is from UTC" {
  for (name, due, shown) in [
    ("America/Merida", "2027-01-07T14:12:00", "2027-01-07T08:12:00-06:00"),
    ("America/Cancun", "2027-01-07T13:12:00", "2027-01-07T08:12:00-05:00"),
    ("America/Tijuana", "2027-03-12T16:12:00", "2027-03-12T08:12:00-08:00"),
    ("America/Tijuana", "2027-03-15T15:12:00", "2027-03-15T08:12:00-07:00"),
    ("Pacific/Kiritimati", "2027-01-06T18:12:00", "2027-01-07T08:12:00+14:00"),
    ("Pacific/Pago_Pago", "2027-01-07T19:12:00", "2027-01-07T08:12:00-11:00"),
  ] {
    timetable = in_zone(name)
    found = timetable.calls_between("MERCADO", utc(due), utc(due))
    expect found.map(id => "{id.day.date}") == [shown.first_bytes(10)]
    expect timetable.local_time(utc(due)) == shown
  }
}

// ## One vehicle's trips

type Second = Int where 0 <= it <= 4
type Days = first | second | both
data Run { start: Second, length: Second, days: Days }
type Runs = List<Run> where it.size <= 5

fn Run.end(self) -> Int { @start + @length }

fn Run.clashes_with(self, other: Run) -> Bool {
  share_a_day = @days == other.days or @days is :both or other.days is :both
  share_a_day and @start < other.end() and other.start < @end()
}

// The runs are all in one block, in the seconds after 08:00 on 7 and 8 January.
fn block_feed(runs: [Run]) -> gtfs.Feed {
  var trips = "trip_id,route_id,service_id,block_id\n"
  var stop_times = "trip_id,stop_sequence,stop_id,arrival_time,departure_time\n"
  for index, run in runs {
    trips.add("T{index},R,{run.days.name},bus\n")
    stop_times.add("T{index},1,A,8:00:0{run.start},8:00:0{run.start}\n")
    stop_times.add("T{index},2,B,8:00:0{run.end()},8:00:0{run.end()}\n")
  }

  var feed = samples.feed_without_walks()
  feed["trips.txt"] = trips
  feed["stop_times.txt"] = stop_times
  feed["calendar_dates.txt"] = """
    service_id,date,exception_type
    first,20270107,1
    second,20270108,1
    both,20270107,1
    both,20270108,1
    """
  feed
}

fn expect_refused_or_usable(runs: [Run]) {
  if any j in 0..runs.size { runs[..j].any(run => run.clashes_with(runs[j])) } {
    expect gtfs.parse(block_feed(runs)) fails refusal and refusal.problem.contains("overlap")
    return
  }

  // The first report of a day would panic if the vehicle's calls were out of order.
  timetable = gtfs.parse(block_feed(runs))
  for index, run in runs {
    time = at("08:00:00", date: if run.days is :second { "2027-01-08" } else { "2027-01-07" })
    var buses = Buses(timetable)
    report = Report { trip: "T{index}", sequence: 1, phase: :departed, time }
    expect buses.report(report, time).has("A")
  }
}

test "a block is refused exactly when two trips overlap, and otherwise takes reports" (runs: Runs) {
  expect_refused_or_usable(runs)
}

test "an overlap is found past a trip of another day, and a trip may take no time" {
  long = Run { start: 0, length: 4, days: :first }
  expect_refused_or_usable([
    long,
    Run { start: 1, length: 1, days: :second },
    Run { ..long, start: 3 },
  ])
  expect_refused_or_usable([long, Run { ..long, length: 0 }])
}
