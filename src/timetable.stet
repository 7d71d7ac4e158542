// The timetable, which doesn't change once it's loaded. Trips, blocks and services refer to one
// another by their positions in its lists.
import time { Date }
import zone { Zone }
import ./calendar { Service }
import ./forecast { Times }

// One line of a trip. Its times are in seconds from the start of the service day.
pub data StopTime {
  stop: Text,
  sequence: u32,
  times: Times,
  is_timed: Bool,
  can_board: Bool,
  can_alight: Bool,
}

// It has at least two stop times, and their sequence numbers rise.
pub data Trip { id: Text, route: Text, service: Size, block: Size, stop_times: List<StopTime> }

pub fn Trip.start(self) -> Int { @stop_times[0].times.departure }
pub fn Trip.end(self) -> Int { @stop_times[@stop_times.size - 1].times.arrival }

pub type Timetable {
  pub readonly time_zone: Zone,
  pub readonly trips: List<Trip>,
  services: List<Service>,
  blocks: List<List<Size>> = [],  // The trips that one vehicle may run, in the order they start.
}

pub fn Timetable.new(
  take time_zone: Zone,
  take services: List<Service>,
  take trips: List<Trip>,
) -> Timetable {
  var blocks = List<List<Size>>()
  for index, trip in trips {
    blocks.grow_to(trip.block + 1, [])
    blocks[trip.block].push(index)
  }

  for edit block in blocks {
    block.sort_by(index => (trips[index].start(), trips[index].end()))
  }

  Timetable { time_zone, trips, services, blocks }
}

pub fn Timetable.runs_on(self, trip: Size, date: Date) -> Bool {
  @services[@trips[trip].service].runs_on(date)
}

// The trips that a block's vehicle runs on one date, in order.
pub fn Timetable.block_on(self, block: Size, date: Date) -> List<Size> {
  @blocks[block].filter(trip => @runs_on(trip, date))
}

// Finds two trips that would need one vehicle to be in two places at once.
pub fn Timetable.find_overlap(self) -> (Size, Size)? {
  for block in @blocks {
    for position, earlier in block {
      for later in block[position + 1..] {
        if @trips[later].start() >= @trips[earlier].end() { break }
        service = @services[@trips[earlier].service]
        if service.shares_a_date_with(@services[@trips[later].service]) { return (earlier, later) }
      }
    }
  }

  none
}
