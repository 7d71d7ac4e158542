fn call(
  trip: Size,
  arrival: Int,
  departure: Int,
  is_timed: Bool,
  starts_trip: Bool = false,
) -> PlannedCall {
  PlannedCall { trip, scheduled: Times { arrival, departure }, is_timed, starts_trip }
}

// Two trips, with a layover of 10 between them. The first waits 2 at an untimed stop, and 3 at a
// timed one.
fn two_trips() -> Forecast {
  Forecast([
    call(0, 100, 100, true, starts_trip: true),
    call(0, 110, 112, false),
    call(0, 120, 123, true),
    call(0, 130, 130, false),
    call(1, 140, 140, true, starts_trip: true),
    call(1, 150, 150, false),
  ])
}

// Returns each call's arrival and departure, once the bus has made these reports.
fn after(reports: [(Size, Phase, Int)]) -> Text {
  var forecast = two_trips()
  for (call, phase, time) in reports { _ = forecast.report(Progress { call, phase, time }) }
  written(forecast.times)
}

fn written(times: [Times]) -> Text {
  times.map(each => "{each.arrival}-{each.departure}").join(" ")
}

test "a bus that's on time keeps its timetable" {
  expect after([]) == "100-100 110-112 120-123 130-130 140-140 150-150"
  expect after([(0, :departed, 100), (1, :approaching, 105), (1, :at_stop, 110)]) == after([])
}

test "waits absorb a delay, and what's left goes into the next trip" {
  expect after([(0, :departed, 104)]) == "104-104 114-114 122-123 130-130 140-140 150-150"
  expect after([(0, :departed, 115)]) == "115-115 125-125 133-133 140-140 140-140 150-150"
  expect after([(0, :departed, 116)]) == "116-116 126-126 134-134 141-141 141-141 151-151"
}

test "an early bus stays early until a timed stop" {
  expect after([(1, :at_stop, 106)]) == "100-100 106-108 116-123 130-130 140-140 150-150"
}

test "a bus that did leave a timed stop early is believed, but starts its next trip on time" {
  expect after([(2, :departed, 119)]) == "100-100 110-112 119-119 126-126 140-140 150-150"
}

test "a bus that's stuck gets later with each report" {
  expect after([(2, :approaching, 125), (2, :approaching, 135)])
    == "100-100 110-112 135-135 142-142 142-142 152-152"
  expect after([(2, :at_stop, 120), (2, :at_stop, 127)])
    == "100-100 110-112 120-127 134-134 140-140 150-150"
}

test "a bus that's approaching the start of a trip is on time until it's overdue" {
  expect after([(0, :approaching, each(60, 100))]) == after([])
  expect after([(0, :approaching, 101)]) == "101-101 111-112 120-123 130-130 140-140 150-150"
  expect after([(4, :approaching, each(135, 140))]) == after([])
  expect after([(4, :approaching, 141)]) == "100-100 110-112 120-123 130-130 141-141 151-151"
}

test "a bus that's approaching a stop keeps its delay, unless it left the last one sooner" {
  expect after([(0, :departed, 107), (1, :approaching, 108)]) == after([(0, :departed, 107)])
  expect after([(0, :departed, 107), (2, :approaching, 115)])
    == "107-107 115-115 123-123 130-130 140-140 150-150"
}

test "a late departure implies a late arrival, unless the arrival was reported" {
  expect after([(2, :departed, 128)]) == "100-100 110-112 125-128 135-135 140-140 150-150"
  expect after([(2, :at_stop, 120), (2, :departed, 128)])
    == "100-100 110-112 120-128 135-135 140-140 150-150"
}

test "calls that the bus passed without reporting are never later than the one it reports" {
  expect after([(0, :departed, 116), (3, :at_stop, 130)])
    == "116-116 126-126 130-130 130-130 140-140 150-150"
}

test "a stale report changes nothing" {
  var forecast = two_trips()
  expect forecast.report(Progress { call: 2, phase: :departed, time: 128 })

  before = forecast
  expect not forecast.report(
    each(
      Progress { call: 3, phase: :at_stop, time: 127 },
      Progress { call: 2, phase: :at_stop, time: 128 },
      Progress { call: 1, phase: :departed, time: 128 },
    )
  )
  expect forecast == before
}

test "a newer report corrects one that named the wrong trip" {
  expect after([(5, :at_stop, 113), (1, :departed, 114)])
    == "100-100 112-114 122-123 130-130 140-140 150-150"
}

type CallIndex = Int where 0 <= it <= 5
type ReportTime = Int where 80 <= it <= 180

test "sending a report twice is the same as sending it once" (
  reports: List<(CallIndex, Phase, ReportTime)>,
) {
  var forecast = two_trips()
  for (call, phase, time) in reports {
    _ = forecast.report(Progress { call, phase, time })
    once = forecast
    _ = forecast.report(Progress { call, phase, time })
    expect forecast == once
  }
}

test "a correction withdraws each report that's further along, by call or by phase, and no other" {
  arrived: (Size, Phase, Int) = (1, :at_stop, 117)
  mistake: (Size, Phase, Int) =
    each((1, :departed, 118), (2, :approaching, 118), (4, :at_stop, 118))
  expect after([(0, :departed, 107), arrived, mistake, (5, :at_stop, 119), (1, :at_stop, 120)])
    == "107-107 117-120 128-128 135-135 140-140 150-150"
}

test "a mistake that names an earlier trip withdraws true reports for good" {
  expect after([(2, :departed, 135), (0, :departed, 136), (3, :at_stop, 142)])
    == "136-136 142-142 142-142 142-142 142-142 152-152"
}

test "a report that's older than a correction is still stale" {
  expect after([(4, :departed, 111), (1, :at_stop, 112), (2, :at_stop, 110)])
    == after([(1, :at_stop, 112)])
}

test "the forecast is as if only the reports that still stand had come" (
  reports: List<(CallIndex, Phase, ReportTime)>,
) {
  var taken = List<(Size, Phase, Int)>(), standing = List<(Size, Phase, Int)>()
  for (call, phase, time) in reports.sorted_by(((call, phase, time)) => (time, call, Int(phase))) {
    taken.push((call, phase, time))
    standing.retain(earlier => (earlier.0, Int(earlier.1)) <= (call, Int(phase)))
    standing.push((call, phase, time))
    expect after(taken) == after(standing)
  }
}

test "a bus that repeats itself needs no more memory" {
  var forecast = two_trips()
  for time in 100..200 {
    expect forecast.report(Progress { call: 0, phase: :at_stop, time })
  }

  expect forecast.marks.size == 1
}

// ## Cancelling

// The two trips and a third, which follows at once, after these reports.
fn three_trips(reports: [(Size, Phase, Int)]) -> Forecast {
  third: List<PlannedCall> = [call(2, 150, 150, true, starts_trip: true), call(2, 160, 160, true)]
  var forecast = Forecast(two_trips().calls + third)
  for (call, phase, time) in reports { _ = forecast.report(Progress { call, phase, time }) }
  forecast
}

fn Forecast.cancelled_calls(self) -> List<Size> {
  List.filled_by(@calls.size, i => Size(i)).filter(i => @is_cancelled(i))
}

test "a bus that skips a run starts its layover when the trip before ends" {
  var forecast = three_trips([(2, :departed, 148)])
  expect written(forecast.times[6..]) == "165-165 175-175"
  forecast.set_cancelled(1, true)
  expect written(forecast.times[6..]) == "155-155 165-165"
  expect forecast.cancelled_calls() == [4, 5]
}

test "a bus whose run is cancelled under it starts its layover at its latest report" {
  var forecast = three_trips([(0, :departed, 150), (1, each(Phase.all), 153)])
  forecast.set_cancelled(0, true)
  expect written(forecast.times[4..]) == "153-153 163-163 163-163 173-173"
  forecast.set_cancelled(1, true)
  expect written(forecast.times[6..]) == "153-153 163-163"
}

test "the calls that a bus had left before its run was cancelled keep their times" {
  var forecast = three_trips([(0, :departed, 107), (3, :approaching, 130)])
  forecast.set_cancelled(0, true)
  expect written(forecast.times[..3]) == "107-107 117-117 125-125"
  expect forecast.cancelled_calls() == [3]
}

test "only a standing report about the cancelled run spares its calls" {
  var forecast = three_trips([(4, :departed, 140)])
  forecast.set_cancelled(1, true)
  expect forecast.cancelled_calls() == [5]
  expect forecast.report(Progress { call: 6, phase: :departed, time: 150 })
  expect forecast.cancelled_calls() == [5]
  expect forecast.report(Progress { call: 3, phase: :at_stop, time: 151 })
  expect forecast.cancelled_calls() == [4, 5]
}

test "a restored run has the delay that was reported while it was cancelled" {
  var forecast = three_trips([])
  forecast.set_cancelled(1, true)
  expect forecast.report(Progress { call: 2, phase: :departed, time: 148 })
  forecast.set_cancelled(1, false)
  expect forecast == three_trips([(2, :departed, 148)])
}

test "cancelling a run makes no call later" (reports: List<(CallIndex, Phase, ReportTime)>) {
  before = three_trips(reports.map(((call, phase, time)) => (Size(call), phase, Int(time))))
  var forecast = copy before
  forecast.set_cancelled(each(0, 1), true)
  for i, times in forecast.times {
    expect times.arrival <= before.times[i].arrival and times.departure <= before.times[i].departure
  }
}

// ## Silence

test "a bus is overdue from 181 seconds after it was due to leave its next call" {
  cases: List<((Size, Phase, Int), Size, Int)> = [
    ((1, :at_stop, 110), 1, 112),
    ((1, :departed, 112), 2, 123),
    ((3, :approaching, 131), 3, 131),
    ((3, :at_stop, 130), 4, 140),
    ((6, :departed, 145), 7, 155),  // It's early, and doesn't wait at its last stop.
  ]
  for (report, next, due) in cases {
    expect three_trips([report]).overdue_from(due + 180) is none
    expect three_trips([report]).overdue_from(due + 181) == next
  }
}

test "a bus that hasn't reported, or has ended its day, is never overdue" {
  expect three_trips([]).overdue_from(9_999) is none
  expect three_trips([(7, each(:at_stop, :departed), 160)]).overdue_from(9_999) is none
}
