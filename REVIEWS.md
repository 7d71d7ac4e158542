# Reviews
The three bugs below have been fixed, and the owner has settled every question. Questions 6, 11 and 13 led to changes, and the rest stay as described. README.md and NOTES.md say what holds today.

## 2027-01-07, at 04680a5
One narrow bug was found. Each case below was run on the built broker, with the example timetable unless it says otherwise, signed in as a dispatcher. Times are on 2027-01-07, at -06:00. A report is given as its trip, sequence, phase and time. "The transfer" is from R1 at MERCADO to R2 at MERCADO-SUR.

### Bug: a rider is left counting on a cancelled next bus, if it calls at their stop twice
**Input.** Add R2-LOOP, on route R2 and service weekdays, with no block. Its calls 1 to 5 are TERMINAL at 08:10:00, MERCADO-SUR at 08:20:00, AEROPUERTO at 08:35:00, MERCADO-SUR at 08:50:00 and TERMINAL at 09:00:00. The clock is at 08:25.
1. Report R1-0800, 2, `departed`, 08:15:30, and watch the transfer with a `threshold` of 3600. It's broken, with `next_trip` R2-LOOP and `next_departure` 08:50:00.
2. Report R2-LOOP, 2, `departed`, 08:25:00. No notice comes.
3. Cancel R2-LOOP. A watch on MERCADO-SUR is told that the 08:50:00 call is cancelled.

**The right answer** is that the transfer has been announced again by now, without the 08:50:00 bus. Rule 11 in NOTES.md is "I'm never told to count on a cancelled bus, at a stop, in a transfer or as my next bus".

**The program** sends that watch nothing, so it still says to catch R2-LOOP at 08:50:00. A new watch gets 08:25:00. NOTES.md does say that another call of the same run isn't a change in `next_trip`, but rule 11 has no such exception. It takes a threshold that's longer than the time between the two calls.

### For the owner to decide
These break no rule, but could hurt a rider.
1. **Should a dispatcher be able to restore a run after a mistaken report?** At 08:05, cancel R1-0800, and report by mistake R1-0835, 1, `departed`, 08:04:00. The correction R1-0800, 2, `at_stop`, 08:05:00 gets `cancelled`, and restoring R1-0800 gets `too_late`. So MERCADO shows a running bus as cancelled, and HOSPITAL shows the 08:45:00 at 08:14:00. On a vehicle's first trip, only a restart brings the run back.
2. **Should a second `departed` at one stop move the arrival?** At 08:16, R1-0800, 3, `departed`, 08:16:00 breaks the transfer, with `arrival` 08:14:00. If a premature R1-0800, 3, `departed`, 08:09:00 came first, it stays possible, with 08:09:00. NOTES.md says that a bus that "didn't report arriving" arrived as late as it left, and doesn't say that an earlier `departed` counts as arriving.
3. **Should riders whose bus is cancelled at their stop keep their transfer?** At 08:10, report R1-0800, 3, `at_stop`, 08:10:00, and cancel it. They're at MERCADO in time, but are told that the transfer isn't possible, and get no next bus.
4. **Should a bus that has left be the next bus?** Add an R2 trip that's at MERCADO-SUR at 08:17:00, and reports leaving then. Report R1-0800, 2, `departed`, 08:06:00. A rider who watches at 08:20, with their own bus overdue, is told to catch the 08:17:00.
5. **Should any bus be able to report on any trip?** At 08:40, an ordinary token's R2-0935, 3, `at_stop`, 08:40:00 makes that run count as over. A rider who misses R2-0805 then gets no next bus, and a report on the sender's own trip doesn't undo it.
6. **Should there be a limit on all watches together?** On test/city.py's timetable, at 06:00 with `STET_MEMORY=600M`, 150 connections with no token each got 100 transfer watches from R0 to R1. Cancelling 110 of R0's runs then took 38 seconds, and the broker closed 76 of those connections for lack of memory. README.md allows up to 4,800 connections at that limit. The broker stayed up, and no bus or stop display was dropped.
7. **Should a walk for one route hold for all?** A second row in transfers.txt, of 600 seconds for riders from R9 alone, moves R1-0800's riders from the 08:15:00 to the 09:45:00.
8. **Should a misspelled added date be refused?** `weekdyas,20270109,1` in calendar_dates.txt loads, and that day's displays are empty.

The owner has already settled the other gaps that NOTES.md names, such as silence, restarts, delays across service days and subscribers who take every connection. Its question about a margin for staying on board is still open.

### What else was tried, and held
- **Feeds:** byte order marks, line endings, quotes, spaces, other encodings, links, empty files, six Mexican time zones and both of Tijuana's clock changes. Each loaded rightly or was refused. So was a file cut in mid-row, though one cut inside its last number can't be told from a whole one.
- **Requests:** the edges of `margin`, `threshold`, dates, times and line length, malformed JSON, a line split around a notice, and reports and cancellations without the right to send them.
- **Time and races:** heartbeats, becoming overdue and the idle timeout on the real clock, and six buses and two dispatchers acting at once.
- **300 made-up towns** with loops and ties, each with 40 reports, cancellations and restorings. Old and new subscribers agreed, no time ran backward, no bus was predicted to leave a timed stop early, `possible` matched the times, and a margin only ever broke a transfer.
- **Load:** the city with 4,000 riders who each asked for a margin. None was dropped, and 200 reports took at most 0.3 seconds.

### What's called proved
With all four of these slips made in a scratch copy, `stet prove` still passed. README.md now names each job as only tested.
- Every watch looks at the fleet with the clock at 0.
- Every transfer watch is set up with a margin of 0, whatever was asked for.
- Every call of a vehicle is marked as belonging to one trip, so that cancelling it cancels them all.
- Staying on board is recognized for just one trip.

README.md also called it proved that nobody is left counting on a cancelled bus. The claims follow the next bus's run and not its call, which allows the bug above.

## 2027-01-08, at 553025d
This review looked where the one above didn't: a whole day of reports, memory running short, a central stop, and restarts. It found two bugs, both near the memory limit, and no new wrong time or verdict. The bug above is still open. Cases are written as above, and "the city" is test/city.py's timetable, where trip `R-B-T` is trip T of bus B on route R.

### Bug 1: the broker panics and exits once its own forecasts near the memory limit
**Input.** Start the city at 19:00 with `STET_MEMORY=400M`.
1. Send most of a day's reports: `approaching`, `at_stop` and `departed` at every stop of trips 2 to 13 of each bus, in order, all timed 19:00:00. All 1,800,000 get `ok`.
2. Connect 500 displays, with one stop watch each.
3. Cancel trip 6 of each of the 1,000 buses for 2027-01-08, and wait for a heartbeat.

For a quick way, use `256M`, and in step 1 send just `R-B-13`, 0, `departed`, 19:00:00 for each bus.

**The right answer** is that a request for which there's no room gets a refusal, such as `full`, and the broker goes on serving. README.md says that each request gets one reply. It also gives this city as running in under 400 MB, so an operator could well choose that limit.

**The program** took about 970 cancellations, and reset the connection on each of the rest, with no reply. At the next heartbeat it exited with code 101 and `Panic … "the shared state can't grow, because the process is near its memory limit"`. That dropped every display, and lost every delay and every cancellation that had got `ok`. It was using 311 MB. Both ways crashed on both tries, and at `600M` the long way didn't.

One day's reports took the broker from about 90 MB to 240. It keeps a day's forecasts through the next day, so two ordinary days may do the same with no cancellation. That wasn't run.

### Bug 2: subscribers' watches get buses cut off in mid-report, and nobody is told `full`
**Input.** Start the city at 12:00 with `STET_MEMORY=600M`, and sign in 1,000 buses.
1. With no token, open connections that each ask for 100 stop watches, on 50 stops, and read all that they're sent. Go on until 20 have been turned away.
2. Connect 20 more buses, and have each sign in and report trip 6, 0, `departed`, 12:00:00.
3. Have each of the first 1,000 report its trip 6, 1, `departed`, 12:00:05.

**The right answer** is `full` for a watch or a connection that there's no room for, and a reply to every report from a bus that's already in. README.md promises both, and says that 600 MB makes room for up to 4,800 connections. Its warning about subscribers is only that a bus that connects is told `full`.

**The program** never said `full`, with about 1,650 connections open. It took 623 subscribers, and reset the next 20. It signed in the 20 new buses, and then reset 19 of them when they reported. It also reset 11 of the 1,000 when they reported, and dropped 490 of the subscribers. After that, reports got through again. At `1G` it took 1,163 subscribers, and reset 11 of the 20 new buses and none of the 1,000. Question 6 above is the same shortage, but there it cost only the subscribers who caused it.

### For the owner to decide
These are numbered on from the last review's. Each was seen, and NOTES.md or README.md allows it or is silent.

9. **Should a parked bus that shows tomorrow's first trip run today's again?** Report R1-0835, 3, `at_stop`, 19:30:00, and then R1-0800, 1, `at_stop`, 19:30:30. That counts as today's run, over 11 hours late, so MERCADO shows a live bus at 19:40:30, and HOSPITAL one at 20:08:30. Neither will come. It does the same at 09:05, just after the bus's last trip. Rule 8 reads as if it ruled this out, but a report counts for any run that's due within 12 hours.
10. **How should a relief bus report?** At 08:37, one bus reports R1-0800, 3, `approaching`, 08:34:00, and a relief bus reports R1-0835, 1, `departed`, 08:35:00. MERCADO is told that the first has departed. It reports approaching again at 08:36:00, and HOSPITAL's on-time 08:45:00 becomes 09:04:00. The displays flip with each bus's report, since a block has just one vehicle.
11. **Should a display show a bus that doesn't stop for riders?** With `pickup_type` and `drop_off_type` 1 for R1-0835 at HOSPITAL, its notice there is like any other. Only transfers heed those columns.
12. **Should a rider hear that their next bus is overdue?** Add an R2 trip from TERMINAL at 08:10:00 to MERCADO-SUR at 08:30:00, whose last report is `at_stop` at TERMINAL at 08:00:00. At 08:15, report R1-0800, 2, `departed`, 08:15:00. The transfer names that trip with `overdue` false, while MERCADO-SUR's display calls it overdue.
13. **Should a feed that has run out, or has a misspelled column, start without a warning?** With a calendar that ended on 20261231, watches are accepted and show nothing. With `Block_ID` for `block_id`, no delay reaches a later trip: R1-0800 leaves ten minutes late, and HOSPITAL shows 08:45:00 and not 08:48:00. Both log only "loaded 4 trips".
14. **Is a central stop fast enough?** Make all the city's routes call at one stop, and send 33 reports a second. With 1,000 riders who each watch one transfer there, the broker's one core is always busy, and half of the reports wait 0.75 seconds or more for a reply. With 4,000 riders it's 3 seconds, and up to 7. Nobody was dropped. With 1,000 riders spread over the ordinary city, the core is 6% busy.

### What else was tried, and held
- **Settings:** empty, repeated, swapped and padded tokens and names, the JSON form of `BUS_TOKENS`, and `--start-at` in the years 1, 1969 and 9999.
- **Feeds:** numbers as spreadsheets write them, ids such as `NA` and `null`, padded headers, blank lines, rows reversed or given twice, and files deleted while the broker runs.
- **Requests:** repeated fields, other ways to write a time, deep nesting, half a surrogate pair, a half-closed connection, and a `cancel` cut off before its line ends.
- **Ties and dates:** 3,000 trips at one stop, sharing four times, were paired and offered in the order of trips.txt through 200 cancellations. Trips at 24:20 and 49:00 kept their times and service days as the clock passed midnight on New Year's Eve.
- **Restarts:** SIGTERM, SIGINT and SIGKILL during a flood of cancellations, with a subscriber that had stopped reading. Each stopped the broker within 4 seconds, and a new one took the same port at once.
- **Leaks:** 40,000 subscribers that came and reset their connections left the memory as it was.
