// The timetable, which doesn't change once it's loaded. Trips, blocks and services refer to one
// another by their positions in its lists.
import time { Date }
import zone { Zone }
import ./calendar { Service, ServiceDay, hour }
import ./forecast { Times }

// One line of a trip, which becomes a call on each day that the trip runs. Its times are in seconds
// from the start of the service day.
pub data StopTime {
  stop: Text,
  sequence: u32,
  times: Times,
  is_timed: Bool,
  can_board: Bool,
  can_alight: Bool,
}

pub fn StopTime.serves_riders(self) -> Bool { @can_board or @can_alight }

// Which way a trip goes along its route.
pub type Direction = Int where 0 <= it <= 1

// It has at least two stop times, and their sequence numbers rise.
pub data Trip {
  id: Text,
  route: Text,
  direction: Direction?,
  service: Size,
  block: Size,
  stop_times: List<StopTime>,
}

pub fn Trip.start(self) -> Int { @stop_times[0].times.departure }
pub fn Trip.end(self) -> Int { @stop_times[@stop_times.size - 1].times.arrival }

// If no direction is given, any will do. If one is, a trip that has none doesn't count.
pub fn Trip.is_on(self, route: Str, direction: Direction? = none) -> Bool {
  @route == route and (direction is none or @direction == direction)
}

// Names a call, which is one stop of one trip on one day. `index` is a position in the trip's stop
// times.
pub data CallId { day: ServiceDay, trip: Size, index: Size }

// What the planners say about changing buses from one stop to another.
pub type Walk = seconds(u32) | forbidden

// Where to find a stop time, in the index by stop.
data IndexEntry { trip: Size, index: Size, departure: Int }

pub type Timetable {
  pub readonly time_zone: Zone,
  pub readonly trips: List<Trip>,
  services: List<Service>,
  walks: Map<(Text, Text), Walk>,
  trips_by_id: Map<Text, Size>,
  stops: Map<Text, List<IndexEntry>>,  // Each list is in order of departure.
  pub readonly latest_time: Int,
  pub readonly longest_dwell: Int,  // The longest that a bus is scheduled to stand at one stop.
  pub readonly call_count: Int,
  pub readonly most_calls_in_block: Int,
  blocks: List<List<Size>>,  // The trips that one vehicle may run, in the order they start.
}
  claim is_index_of(@stops, @trips)

pub fn Timetable.new(
  take time_zone: Zone,
  take services: List<Service>,
  take trips: List<Trip>,
  take walks: Map<(Text, Text), Walk>,
) -> Timetable {
  var trips_by_id = Map<Text, Size>(), blocks = List<List<Size>>(), latest_time = 0
  var longest_dwell = 0
  for index, trip in trips {
    trips_by_id[trip.id] = index
    latest_time = max(latest_time, trip.end())
    for line in trip.stop_times {
      longest_dwell = max(longest_dwell, line.times.departure - line.times.arrival)
    }

    blocks.grow_to(trip.block + 1, [])
    blocks[trip.block].push(index)
  }

  var most_calls_in_block = 0
  for edit block in blocks {
    block.sort_by(index => (trips[index].start(), trips[index].end()))
    most_calls_in_block = max(most_calls_in_block, block.sum(index => trips[index].stop_times.size))
  }

  Timetable {
    time_zone,
    trips,
    services,
    walks,
    trips_by_id,
    stops: index_by_stop(trips),
    latest_time,
    longest_dwell,
    call_count: trips.sum(trip => trip.stop_times.size),
    most_calls_in_block,
    blocks,
  }
}

fn index_by_stop(trips: [Trip]) -> Map<Text, List<IndexEntry>> {
  claim is_index_of(result, trips)

  var stops = Map<Text, List<IndexEntry>>()
  for trip, Trip { stop_times, .. } in trips {
    invariant has_only_real_entries(stops, trips)
    invariant has_entries_before(stops, trips, trip, 0)

    for index, line in stop_times {
      invariant has_only_real_entries(stops, trips)
      invariant has_entries_before(stops, trips, trip, index)

      stops.get_or_insert(line.stop, [])
        .push(IndexEntry { trip, index, departure: line.times.departure })
    }
  }

  for _, edit entries in stops { entries.sort_by_int(entry => entry.departure) }

  stops
}

pub fn Timetable.stop_time(self, id: CallId) -> read StopTime {
  @trips[id.trip].stop_times[id.index]
}

pub fn Timetable.has_stop(self, stop: Str) -> Bool { @stops.has(stop) }

pub fn Timetable.find_trip(self, id: Str) -> Size? { @trips_by_id.get(id) }

// Returns none if the planners forbid the transfer or give no time for it. That's never guessed,
// except that staying at one stop takes no time.
pub fn Timetable.walking_time(self, from: Str, to: Str) -> u32? {
  claim match @walks.get((copy from, copy to)) {
    some(walk) => if result is some(seconds) {
      walk == :seconds(seconds)
    } else {
      walk is :forbidden
    }
    none => if from == to { result == 0 } else { result is none }
  }

  match @walks.get((copy from, copy to)) {
    some(:seconds(seconds)) => seconds
    some(:forbidden) => none
    none => if from == to { 0 } else { none }
  }
}

// Whether a route ever lets riders on at a stop, and whether it ever lets them off.
pub fn Timetable.picks_up_at(self, route: Str, stop: Str, direction: Direction? = none) -> Bool {
  @has_stop_time(stop, (trip, line) => trip.is_on(route, direction) and line.can_board)
}

pub fn Timetable.drops_off_at(self, route: Str, stop: Str) -> Bool {
  @has_stop_time(stop, (trip, line) => trip.is_on(route) and line.can_alight)
}

fn Timetable.has_stop_time(self, stop: Str, matches: fn(Trip, StopTime) -> Bool) -> Bool {
  entries = @stops.get(stop) else return false
  entries.any(entry => matches(@trips[entry.trip], @trips[entry.trip].stop_times[entry.index]))
}

// How many of the timetable's stop times are at a stop, whatever their dates.
pub fn Timetable.count_stop_times(self, stop: Str, matches: fn(Trip) -> Bool) -> Int {
  entries = @stops.get(stop) else return 0
  entries.count(entry => matches(@trips[entry.trip]))
}

// Writes a time as the city's clocks show it, as in 2027-01-07T08:10:00-06:00.
pub fn Timetable.local_time(self, time: Int) -> Text {
  @time_zone.format("%FT%T%:z", Moment.from_seconds(time))
}

// The service days that may have a call between two times, in order.
pub fn Timetable.days_between(self, from: Int, to: Int) -> List<ServiceDay> {
  // A day starts less than 24 hours from midnight in UTC, whatever the time zone.
  first = time.date(Moment.from_seconds(from - @latest_time - 24 * hour))
  last = time.date(Moment.from_seconds(to + 24 * hour))
  first.through(last)
    .map(date => ServiceDay(date, @time_zone))
    .filter(day => day.start <= to and day.start + @latest_time >= from)
}

// The calls that are scheduled to leave a stop between two times, both included.
pub fn Timetable.calls_between(self, stop: Str, from: Int, to: Int) -> List<CallId> {
  // **It finds every such call on the days that `days_between` gives,** and nothing else.
  claim every id in result { @leaves_between(id, stop, from, to) }
  claim if @days_between(from, to) returns days {
    every day in days {
      every trip in 0..@trips.size {
        every index in 0..@trips[trip].stop_times.size {
          id = CallId { day, trip, index }
          if @leaves_between(id, stop, from, to) { result.has(id) }
        }
      }
    }
  }

  entries = @stops.get(stop) else return []
  var calls = List<CallId>()
  days = @days_between(from, to)
  for at, day in days {
    invariant every id in calls { @leaves_between(id, stop, from, to) }
    invariant every i in 0..at { @has_all_of(calls, days[i], entries, stop, from, to) }

    earliest = from - day.start
    first = entries.partition_point(entry => entry.departure < earliest)
    prove every i in 0..entries.size { (i < first) == (entries[i].departure < earliest) }
    for done, entry in entries[first..] {
      invariant every id in calls { @leaves_between(id, stop, from, to) }
      invariant every i in 0..at { @has_all_of(calls, days[i], entries, stop, from, to) }
      invariant @has_all_of(calls, day, entries[..first + done], stop, from, to)

      if day.start + entry.departure > to { break }
      if @runs_on(entry.trip, day.date) {
        calls.push(CallId { day, trip: entry.trip, index: entry.index })
      }
    }
  }

  calls
}

pub fn Timetable.runs_on(self, trip: Size, date: Date) -> Bool {
  @services[@trips[trip].service].runs_on(date)
}

// When the last run of all is due to end, or none if there are no runs.
pub fn Timetable.last_end(self) -> Int? {
  last_days =
    @services.map(service => service.last_date().map(date => ServiceDay(date, @time_zone)))
  @trips.filter_map(trip => last_days[trip.service].map(day => day.start + trip.end())).max()
}

// The trips that a block's vehicle runs on one date, in order.
pub fn Timetable.block_on(self, block: Size, date: Date) -> List<Size> {
  @blocks[block].filter(trip => @runs_on(trip, date))
}

// If a call ends a trip, and its vehicle's next trip of that day starts at the same stop, returns
// that start. Riders can stay on board from one to the other.
pub fn Timetable.onward_call(self, id: CallId) -> CallId? {
  claim if result is some(next) {
    id.index == @trips[id.trip].stop_times.size - 1
      and next.day == id.day
      and next.index == 0
      and @line_of(next) is some(line)
      and line.stop == @trips[id.trip].stop_times[id.index].stop
  }

  trip = @trips[id.trip]
  if id.index != trip.stop_times.size - 1 { return none }

  block = @blocks[trip.block]
  position = block.find(id.trip) else panic("a trip is in its block")
  next = try block[position + 1..].first_where(later => @runs_on(later, id.day.date))
  start = CallId { day: id.day, trip: next, index: 0 }
  if @stop_time(start).stop == @stop_time(id).stop { start } else { none }
}

// Finds two trips that would need one vehicle to be in two places at once.
pub fn Timetable.find_overlap(self) -> (Size, Size)? {
  for block in @blocks {
    for position, earlier in block {
      for later in block[position + 1..] {
        if @trips[later].start() >= @trips[earlier].end() { break }
        service = @services[@trips[earlier].service]
        if service.shares_a_date_with(@services[@trips[later].service]) { return (earlier, later) }
      }
    }
  }

  none
}

// ## What the claims mean

// A call's line of the timetable, if there is one and its trip runs on that day.
pub spec fn Timetable.line_of(self, id: CallId) -> StopTime? {
  trip = try @trips.get(id.trip)
  service = try @services.get(trip.service)
  if service.runs_on(id.day.date) { trip.stop_times.get(id.index) } else { none }
}

pub spec fn Timetable.leaves_between(self, id: CallId, stop: Str, from: Int, to: Int) -> Bool {
  @line_of(id) is some(line)
    and line.stop == stop
    and from <= id.day.start + line.times.departure <= to
}

spec fn Timetable.has_all_of(
  self,
  calls: [CallId],
  day: ServiceDay,
  entries: [IndexEntry],
  stop: Str,
  from: Int,
  to: Int,
) -> Bool {
  every entry in entries {
    id = CallId { day, trip: entry.trip, index: entry.index }
    if @leaves_between(id, stop, from, to) { calls.has(id) }
  }
}

spec fn is_index_of(stops: Map<Text, List<IndexEntry>>, trips: [Trip]) -> Bool {
  has_only_real_entries(stops, trips)
    and has_entries_before(stops, trips, trips.size, 0)
    and every _, entries in stops {
      every j in 0..entries.size {
        every i in 0..j { entries[i].departure <= entries[j].departure }
      }
    }
}

spec fn has_only_real_entries(stops: Map<Text, List<IndexEntry>>, trips: [Trip]) -> Bool {
  every stop, entries in stops {
    every entry in entries {
      trips.get(entry.trip) is some(trip)
        and trip.stop_times.get(entry.index) is some(line)
        and line.stop == stop
        and line.times.departure == entry.departure
    }
  }
}

// Whether each stop time that comes before this one of this trip is listed under its stop.
spec fn has_entries_before(
  stops: Map<Text, List<IndexEntry>>,
  trips: [Trip],
  end_trip: Int,
  end_index: Int,
) -> Bool {
  every trip in 0..trips.size {
    every index in 0..trips[trip].stop_times.size {
      line = trips[trip].stop_times[index]
      if trip < end_trip or (trip == end_trip and index < end_index) {
        stops.get(line.stop) is some(entries)
          and entries.has(IndexEntry { trip, index, departure: line.times.departure })
      }
    }
  }
}
