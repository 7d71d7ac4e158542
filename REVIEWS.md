# Reviews

## 2027-01-07, at 04680a5
One narrow bug was found. Each case below was run on the built broker, with the example timetable unless it says otherwise, signed in as a dispatcher. Times are on 2027-01-07, at -06:00. A report is given as its trip, sequence, phase and time. "The transfer" is from R1 at MERCADO to R2 at MERCADO-SUR.

### Bug: a rider is left counting on a cancelled next bus, if it calls at their stop twice
**Input.** Add R2-LOOP, on route R2 and service weekdays, with no block. Its calls 1 to 5 are TERMINAL at 08:10:00, MERCADO-SUR at 08:20:00, AEROPUERTO at 08:35:00, MERCADO-SUR at 08:50:00 and TERMINAL at 09:00:00. The clock is at 08:25.
1. Report R1-0800, 2, `departed`, 08:15:30, and watch the transfer with a `threshold` of 3600. It's broken, with `next_trip` R2-LOOP and `next_departure` 08:50:00.
2. Report R2-LOOP, 2, `departed`, 08:25:00. No notice comes.
3. Cancel R2-LOOP. A watch on MERCADO-SUR is told that the 08:50:00 call is cancelled.

**The right answer** is that the transfer has been announced again by now, without the 08:50:00 bus. Rule 11 in NOTES.md is "I'm never told to count on a cancelled bus, at a stop, in a transfer or as my next bus".

**The program** sends that watch nothing, so it still says to catch R2-LOOP at 08:50:00. A new watch gets 08:25:00. NOTES.md does say that another call of the same run isn't a change in `next_trip`, but rule 11 has no such exception. It takes a threshold that's longer than the time between the two calls.

### For the owner to decide
These break no rule, but could hurt a rider.
1. **Should a dispatcher be able to restore a run after a mistaken report?** At 08:05, cancel R1-0800, and report by mistake R1-0835, 1, `departed`, 08:04:00. The correction R1-0800, 2, `at_stop`, 08:05:00 gets `cancelled`, and restoring R1-0800 gets `too_late`. So MERCADO shows a running bus as cancelled, and HOSPITAL shows the 08:45:00 at 08:14:00. On a vehicle's first trip, only a restart brings the run back.
2. **Should a second `departed` at one stop move the arrival?** At 08:16, R1-0800, 3, `departed`, 08:16:00 breaks the transfer, with `arrival` 08:14:00. If a premature R1-0800, 3, `departed`, 08:09:00 came first, it stays possible, with 08:09:00. NOTES.md says that a bus that "didn't report arriving" arrived as late as it left, and doesn't say that an earlier `departed` counts as arriving.
3. **Should riders whose bus is cancelled at their stop keep their transfer?** At 08:10, report R1-0800, 3, `at_stop`, 08:10:00, and cancel it. They're at MERCADO in time, but are told that the transfer isn't possible, and get no next bus.
4. **Should a bus that has left be the next bus?** Add an R2 trip that's at MERCADO-SUR at 08:17:00, and reports leaving then. Report R1-0800, 2, `departed`, 08:06:00. A rider who watches at 08:20, with their own bus overdue, is told to catch the 08:17:00.
5. **Should any bus be able to report on any trip?** At 08:40, an ordinary token's R2-0935, 3, `at_stop`, 08:40:00 makes that run count as over. A rider who misses R2-0805 then gets no next bus, and a report on the sender's own trip doesn't undo it.
6. **Should there be a limit on all watches together?** On test/city.py's timetable, at 06:00 with `STET_MEMORY=600M`, 150 connections with no token each got 100 transfer watches from R0 to R1. Cancelling 110 of R0's runs then took 38 seconds, and the broker closed 76 of those connections for lack of memory. README.md allows up to 4,800 connections at that limit. The broker stayed up, and no bus or stop display was dropped.
7. **Should a walk for one route hold for all?** A second row in transfers.txt, of 600 seconds for riders from R9 alone, moves R1-0800's riders from the 08:15:00 to the 09:45:00.
8. **Should a misspelled added date be refused?** `weekdyas,20270109,1` in calendar_dates.txt loads, and that day's displays are empty.

The owner has already settled the other gaps that NOTES.md names, such as silence, restarts, delays across service days and subscribers who take every connection. Its question about a margin for staying on board is still open.

### What else was tried, and held
- **Feeds:** byte order marks, line endings, quotes, spaces, other encodings, links, empty files, six Mexican time zones and both of Tijuana's clock changes. Each loaded rightly or was refused. So was a file cut in mid-row, though one cut inside its last number can't be told from a whole one.
- **Requests:** the edges of `margin`, `threshold`, dates, times and line length, malformed JSON, a line split around a notice, and reports and cancellations without the right to send them.
- **Time and races:** heartbeats, becoming overdue and the idle timeout on the real clock, and six buses and two dispatchers acting at once.
- **300 made-up towns** with loops and ties, each with 40 reports, cancellations and restorings. Old and new subscribers agreed, no time ran backward, no bus was predicted to leave a timed stop early, `possible` matched the times, and a margin only ever broke a transfer.
- **Load:** the city with 4,000 riders who each asked for a margin. None was dropped, and 200 reports took at most 0.3 seconds.

### What's called proved
With all four of these slips made in a scratch copy, `stet prove` still passed. README.md now names each job as only tested.
- Every watch looks at the fleet with the clock at 0.
- Every transfer watch is set up with a margin of 0, whatever was asked for.
- Every call of a vehicle is marked as belonging to one trip, so that cancelling it cancels them all.
- Staying on board is recognized for just one trip.

README.md also called it proved that nobody is left counting on a cancelled bus. The claims follow the next bus's run and not its call, which allows the bug above.
