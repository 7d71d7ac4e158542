# Notes
README.md explains a run, a call, a block and a service day.

## Open questions
There are none.

## Rules that must always hold
1. **Time never runs backward along a trip.** A bus never leaves a stop before it gets there, or gets to a stop before it has left the one before. A cancelled call's times are the timetable's, and predict nothing.
2. **I'm never told that my bus will leave a timed stop early.**
3. **A delay follows the bus** to its remaining stops and its next trips of that service day, and only scheduled waiting time and cancelled calls shrink it.
4. **I'm only told that a transfer is possible if I have time to walk it,** with my margin to spare unless I stay on board.
5. **I hear that my transfer is broken, however small the delay.**
6. **My display is never off by my threshold or more,** even if the delay grew a second at a time, and smaller shifts don't bother me.
7. **Only the operator's buses and dispatchers can change a prediction,** and only a dispatcher can cancel a run or bring it back.
8. **A report never counts for a run that starts over an hour after it.**
9. **An old report never undoes a newer one,** and once a report is withdrawn, no prediction shows any trace of it.
10. **I'm never told that I'll miss the bus that I'm sitting on,** where its trip ends and its next one starts at the same stop, unless either call is cancelled.
11. **I'm never told to count on a cancelled bus,** at a stop, in a transfer or as my next bus, even one that calls at my stop twice.
12. **Restoring a run brings back the predictions that it would have had,** so cancelling it and then restoring it changes none.
13. **My margin never makes a transfer possible that wouldn't be without it.** It changes no predicted time, and nothing that another watch is told.
14. **My display never shows a bus that lets nobody on or off at my stop.** That includes a trip's first call if it has no pickup, and its last if it has no drop-off.
15. **Short of memory, the broker says `full` and keeps serving,** and a refused request changes nothing.
16. **A watch gets `full` unless it leaves room for each bus to start its day,** going by what the watches count for. Later reports may still get `full`, as README.md says under "Memory".

## Other rules

### The timetable
- A trip's first stop is always timed, and a wait at either end of a trip counts as layover.
- Riders can't get on where `pickup_type` is 1, or off where `drop_off_type` is 1. A bus can still report at a call that has both, and its times are worked out as usual.
- Blank times are spread evenly between the stops that have times.
- A trip with no `block_id` has a vehicle to itself. Trips of one block may not overlap on any date.
- A `direction_id` may be blank or missing, but a feed with any value other than 0 or 1 is refused.
- A feed with rows in frequencies.txt is refused.
- A heading with the wrong capitals is refused even if the right one is there too, or the file has no rows.
- Whether a timetable has run out goes by `--start-at` if that's given. A service that no trip has doesn't count, and one whose first run is still to come does.
- A feed is refused if calendar_dates.txt removes a date from a service that neither calendar.txt nor trips.txt names. A row that adds a date to an unused service loads, so a misspelling there isn't noticed.
- A feed is refused if it gives a walk for an unknown stop or station. If it has a stops.txt, that has to list each one just once.

### Reports
- Wrong tokens are slowed down (`try_later`) only if they come from a public address and have under 16 bytes. So on a private network, only a token's randomness protects it.
- Any token may report on any trip, and a report is taken to be from the vehicle of that trip's block.
- A report's time may be up to an hour behind the broker's clock, or a minute ahead.
- Of the runs that a report could be about, it's about the one that's due nearest to its time. If there's none, the reply is `not_running`.
- The newest report wins, and of two from the same second, the one that's further along, by trip, stop or phase. The rules below count only the reports that haven't been withdrawn.
- Driving is taken to last as long as the timetable says. An early bus stays early until a timed stop.
- A whole layover is waiting time, even if the next trip starts at another stop.
- A bus that reports leaving a timed stop early is believed, and that can break a transfer.
- After a restart, a bus isn't `live` until its next report.
- A delay doesn't cross into another service day. A night trip gets it if it's written as 24:05, but not as the next day's 00:05.
- A bus that's approaching a stop gets there when its drive from the stop before ends, or at the report's time if that's later. At a trip's first stop, it's never expected before its scheduled time.
- A bus that's at a stop got there when it first said so, and leaves no sooner than its latest report.
- A bus that reports leaving late, but didn't report arriving, is taken to have arrived as late. A second `departed` at one stop keeps the arrival that the first gave it.
- A stop that a bus passed without reporting keeps its last prediction, or the time of the later report if that's earlier.
- Silence isn't delay, since a dead radio would then put false delays on every display.
- A bus that's at a trip's last stop isn't overdue for staying there. One that hasn't got there is overdue by its predicted arrival, even if that's ahead of the timetable.

### Cancelling
- `cancel` and `restore` get the first refusal that applies of `not_dispatcher`, `unknown_trip`, `not_running` and `too_late`, even if they'd change nothing. `not_running` means that there's no such run, or that it starts too far ahead.
- Withdrawn reports don't count. They no longer make it `too_late`, and a call that they alone showed the bus had left is cancelled with the rest of its run.
- A report about a cancelled run gets `cancelled` ahead of `stale`, and can't withdraw a mistake.
- A vehicle's layover starts when its last uncancelled trip ends or, if it has a standing report about the cancelled run, at the latest one's time.
- A cancellation isn't a report, so it doesn't make a bus `live`.

### Transfers
- Of several rows in transfers.txt for two stops or their stations, the strictest holds for all routes and trips.
- Changing buses at one stop takes no time unless transfers.txt says so. A transfer between two stops can't be watched without a walking time.
- Riders can stay on board only for the vehicle's very next trip of that service day, so not for the one after a cancelled trip. That walk of 0 counts in choosing the outgoing bus too. Every other pair keeps the timetable's walk, even if it's the same vehicle.
- A forbidden transfer can't be watched even where riders could stay on board, and rows of transfers.txt about staying on board are ignored.
- A transfer may be from a route to itself.
- A transfer that a delay or a cancellation breaks keeps its `to_trip`, and isn't paired again with a later bus.
- Of two outgoing buses that are due in the same second, a transfer is to the one with the earlier service day, or else the one that's first in trips.txt.
- A next bus has to suit the watch as in pairing, with the same walks and ties, but may be scheduled up to 12 hours before or after the rider's scheduled arrival.
- Being overdue or having left doesn't rule out a next bus, and the notice doesn't say so. Another call of the same run, or the same trip on another service day, is a change of next bus.

### Subscribers
- A `margin`, like a `threshold`, has to be written as an integer, so `60.0`, `6e1` and `null` get `bad_request`.
- A bus that has left, or a bus or a transfer that was due over five minutes ago, isn't announced for the first time. For what's cancelled or overdue, the limit is 30 minutes. One that was announced is still corrected.
- A broken transfer is announced up to 12 hours ahead, even if it's only the margin that breaks it.
- Being overdue doesn't bring a first notice of a bus that's over an hour away.
- A change in `live` alone brings no notice.
- A subscriber that falls behind skips to the latest forecast. So it may not hear of a transfer that broke and was mended meanwhile.
- A client that has neither signed in nor subscribed is disconnected after a minute of silence, and any client that's being sent data and reads none of it for a minute is too.

### Memory
- A request gets `full` only if no other refusal applies, but it does even if it would add nothing, like a repeated `cancel`.
- The broker never drops a subscriber to make room for a report.
- A watch counts for the same memory from the start until its connection closes, even if another watches the same stop.
- The log says that memory is short at most once a minute for each kind of thing that's refused.
- A timetable that leaves no room still loads, and every client is then told `full`. If it takes nearly the whole limit or more, no client is answered at all.
