import tzdata

// January 2027 has its Mondays on the 4th, 11th, 18th and 25th.
type January = Int where 1 <= it <= 31

fn january(day: January) -> Date { Date { year: 2027, month: 1, day } }

fn start_in_utc(zone_name: Str, date: Str) -> Text {
  time_zone = tzdata.load(zone_name) else panic("there's no such zone")
  day = ServiceDay(Date.parse(date) else panic("that isn't a date"), time_zone)
  zone.format("%F %R", Moment.from_seconds(day.start))
}

test "a day starts at local midnight" {
  expect start_in_utc("America/Merida", "2027-01-07") == "2027-01-07 06:00"
}

test "when the clocks change, a day's times are right from the change on" {
  expect start_in_utc("America/Tijuana", "2027-03-13") == "2027-03-13 08:00"
  expect start_in_utc("America/Tijuana", "2027-03-14") == "2027-03-14 07:00"
  expect start_in_utc("America/Tijuana", "2027-11-07") == "2027-11-07 08:00"
}

test "a service runs on its weekdays between its dates, apart from its exceptions" {
  mondays = Service {
    weekly: Weekly {
      weekdays: [true, false, false, false, false, false, false],
      first: january(4),
      last: january(18),
    },
    exceptions: Map.of_pairs([(january(11), false), (january(30), true)]),
  }

  running = january(1).through(january(31)).filter(date => mondays.runs_on(date))
  expect running == [january(4), january(18), january(30)]
}

data Sketch { weekly: ([Bool; 7], January, January)?, exceptions: List<(January, Bool)> }

fn Sketch.service(self) -> Service {
  Service {
    weekly: @weekly.map(((weekdays, first, last)) => {
      Weekly { weekdays: copy weekdays[..], first: january(first), last: january(last) }
    }),
    exceptions: Map.of(@exceptions, ((day, runs)) => (january(day), runs)),
  }
}

test "a service's last date is the last that it runs on" (sketch: Sketch) {
  service = sketch.service()
  expect service.last_date()
    == january(1).through(january(31)).filter(date => service.runs_on(date)).max()
}

test "two services share a date exactly when there's one that both run on" (a: Sketch, b: Sketch) {
  first = a.service()
  second = b.service()
  expect first.shares_a_date_with(second)
    == january(1).through(january(31)).any(date => first.runs_on(date) and second.runs_on(date))
}
