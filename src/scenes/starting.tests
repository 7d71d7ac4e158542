// The timetables that stop the broker from starting.
import zone
import server/scenarios { wait }
import ../gtfs
import ../samples
import ./broker { try_to_start, with_broker }
import ./clients { exchange, fields, send }
import ./requests { watch_stop }

with scenarios

// Whether a broker starts on this feed at this local time. It has to log `reason` just if it
// doesn't.
fn starts(feed: gtfs.Feed, reason: Str, now: Str = "2027-01-07T08:00:00") -> Bool {
  outcome = try_to_start(feed, starts_at: "{now}-06:00")
  has_started = outcome.exit_codes.is_empty()
  expect has_started or outcome.exit_codes == [1]
  expect outcome.log.contains(reason) == not has_started
  has_started
}

test "a misspelled holiday stops the broker from starting, and an unused extra day doesn't" {
  (exception_type, is_refused) = each((2, true), (1, false))
  var feed = samples.feed()
  feed["calendar_dates.txt"] =
    "service_id,date,exception_type\nweekdyas,20270107,{exception_type}\n"
  expect starts(feed, "calendar_dates.txt: line 2: service weekdyas") == not is_refused
}

test "a heading with the wrong capitals stops the broker from starting, if it reads that column" {
  (file, column, heading, is_read) = each(
    ("trips.txt", "block_id", "Block_ID", true),
    ("stop_times.txt", "timepoint", "TIMEPOINT", true),
    ("agency.txt", "agency_name", "Agency_Name", false),
  )
  expect starts(samples.feed_with(file, column, heading), "{file}: the heading {heading}")
    == not is_read
}

// ## A timetable that has run out

const run_out = "the timetable has run out"

test "the broker doesn't start over 12 hours after its last run was due to end" {
  var feed = samples.feed_with("calendar.txt", "20271231", "20270106")
  expect starts(feed, run_out, now: "2027-01-06T22:09:00")
  expect not starts(feed, run_out, now: "2027-01-06T22:11:00")

  feed["calendar_dates.txt"] = "service_id,date,exception_type\nweekdays,20270301,1\n"
  expect starts(feed, run_out, now: "2027-01-06T22:11:00")
}

test "with no calendar.txt, it's calendar_dates.txt that's said to have run out" {
  var feed = samples.feed()
  feed.swap_remove("calendar.txt")
  feed["calendar_dates.txt"] = "service_id,date,exception_type\nweekdays,20270106,1\n"
  reason = "calendar_dates.txt: the timetable has run out, "
    + "since its last run was due to end at 2027-01-06T10:10:00-06:00"
  expect not starts(feed, reason)
}

test "the broker doesn't start on a timetable that has no runs" {
  var no_trips = samples.feed()
  for file in ["trips.txt", "stop_times.txt", "transfers.txt"] {
    no_trips[file] = copy (no_trips.get(file) else "").lines()[0]
  }

  no_days = samples.feed_with(
    "calendar.txt",
    "1,1,1,1,1,0,0,20270101,20271231",
    "0,0,0,0,0,0,0,00010101,99991231",
  )
  expect not starts(each(no_trips, no_days), run_out)
}

// January 2027 begins on a Friday.
type January = Int where 1 <= it <= 20

data Calendar {
  weekdays: [Bool; 7],
  first: January,
  last: January,
  exceptions: List<(January, Bool)>,
}

fn Calendar.runs_on(self, day: Int) -> Bool {
  if @exceptions.first_where(((date, _)) => date == day) is some((_, runs)) { return runs }
  @first <= day <= max(@first, @last) and @weekdays[(day + 3) % 7]
}

// R1's last trip ends at 09:00, and R2's at 34:10, which is the next day. No trip has the third.
fn feed_with_calendars(calendars: [Calendar; 3]) -> gtfs.Feed {
  var feed = samples.feed_with("stop_times.txt", "10:10:00", "34:10:00")
  var weekly =
    "service_id,monday,tuesday,wednesday,thursday,friday,saturday,sunday,start_date,end_date\n"
  var dates = "service_id,date,exception_type\n"
  for index, calendar in calendars {
    flags = calendar.weekdays.map(runs => "{Int(runs)}").join(",")
    last = max(calendar.first, calendar.last)
    weekly.add("s{index},{flags},{20270100 + calendar.first},{20270100 + last}\n")
    for day in Set.of(calendar.exceptions.map(((date, _)) => date)) {
      dates.add("s{index},{20270100 + day},{if calendar.runs_on(day) { 1 } else { 2 }}\n")
    }
  }

  feed["calendar.txt"] = weekly
  feed["calendar_dates.txt"] = dates
  feed["trips.txt"] =
    (feed.get("trips.txt") else "").replace("R1,weekdays", "R1,s0").replace("R2,weekdays", "R2,s1")
  feed
}

test "on any calendar, the broker starts until 12 hours after the last run, to the second" (
  calendars: [Calendar; 3],
) {
  var ends = List<Int>()
  for day in 1..=20 {
    midnight = samples.at("00:00:00", date: "2027-01-{day.zero_pad(2)}")
    if calendars[0].runs_on(day) { ends.push(midnight + 9 * 3_600) }
    if calendars[1].runs_on(day) { ends.push(midnight + 34 * 3_600 + 600) }
  }

  feed = feed_with_calendars(calendars)
  last_end = ends.max() else {
    expect not starts(feed, run_out, now: "2026-12-01T00:00:00")
    return
  }

  for seconds in [43_200, 43_201] {
    now = zone.format("%FT%T", Moment.from_seconds(last_end + seconds) - 6h)
    expect starts(feed, run_out, now) == (seconds == 43_200)
  }
}

test "a timetable that runs out while the broker is running doesn't stop it" {
  with_broker(
    samples.feed_with("calendar.txt", "20271231", "20270107"),
    starts_at: "22:09:00",
    () => {
      _ = send("display", watch_stop("MERCADO"))
      wait(2m)
      expect fields(exchange("display", ""), ["time"]).last() == "22:11:00"
    },
  )
}
