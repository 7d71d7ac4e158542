# Notes

## Open questions
- **Should a display show a trip's first call if it has only `pickup_type` 1, or its last if it has only `drop_off_type` 1?** The ticket hides a call that has both, and says nothing of a trip's ends. But nobody gets off at a first stop or on at a last, so these calls let nobody on or off either, and by rule 18 they're hidden.

## Rules that must always hold
1. **Time never runs backward along a trip.** A bus never leaves a stop before it gets there, or gets to a stop before it has left the one before. A cancelled call's times are the timetable's, and predict nothing.
2. **I'm never told that my bus will leave a timed stop early.**
3. **A delay follows the bus** to its remaining stops and its next trips of that service day, and only scheduled waiting time and cancelled calls shrink it.
4. **I'm only told that a transfer is possible if I have time to walk it,** with my margin to spare unless I stay on board.
5. **I hear that my transfer is broken, however small the delay.**
6. **My display is never off by my threshold or more,** even if the delay grew a second at a time, and smaller shifts don't bother me.
7. **Only the operator's buses and dispatchers can change a prediction,** and an old report never undoes a newer one.
8. **A bus that reports a trip over an hour before it starts changes nothing on my display.**
9. **Once a report is withdrawn, no prediction shows any trace of it.**
10. **I'm never told that I'll miss the bus that I'm sitting on,** where its trip ends and its next one starts at the same stop, unless either call is cancelled.
11. **I'm never told to count on a cancelled bus,** at a stop, in a transfer or as my next bus, even one that calls at my stop twice.
12. **Only a dispatcher can cancel a run or bring it back.**
13. **Cancelling a run and then restoring it leaves every prediction as it was.**
14. **Asking for a margin never makes a transfer possible that wouldn't be without it.**
15. **My margin changes no predicted time, and nothing that another watch is told.**
16. **Short of memory, the broker says `full` and keeps serving,** and a refused request changes nothing.
17. **Watches get `full` soon enough to leave room for the buses' reports.**
18. **My display never shows a bus that lets nobody on or off at my stop.**

## Other rules
A run is a trip on one service day, and a call is one of its stops.

### The timetable
- A trip's first stop is always timed, and a wait at either end of a trip counts as layover.
- Blank times are spread evenly between the stops that have times.
- A trip with no `block_id` has a vehicle to itself. Trips of one block may not overlap on any date.
- A `direction_id` may be blank or missing, but a feed with any value other than 0 or 1 is refused.
- A feed with rows in frequencies.txt is refused.
- A heading with the wrong capitals is refused even if the right one is there too, or the file has no rows.
- Whether a timetable has run out goes by `--start-at` if that's given. A service that no trip has doesn't count, and one whose first run is still to come does.
- A feed is refused if calendar_dates.txt removes a date from a service that neither calendar.txt nor trips.txt names. A row that adds a date to an unused service loads, so a misspelling there isn't noticed.
- A feed is refused if it gives a walk for an unknown stop or station. If it has a stops.txt, that has to list each one just once.
- Of several rows in transfers.txt for two stops or their stations, the strictest holds for all routes and trips.
- Changing buses at one stop takes no time unless transfers.txt says so. A transfer between two stops can't be watched without a walking time.
- Where a trip ends at a stop, and its vehicle's next trip of that service day starts at that same stop, the walk between those two calls is 0. That counts in choosing the outgoing bus too. Every other pair keeps the timetable's walk, even if it's the same vehicle.
- A forbidden transfer can't be watched even where riders could stay on board, and rows of transfers.txt about staying on board are ignored.
- Riders can't transfer from a bus where `drop_off_type` is 1, or to one where `pickup_type` is 1.

### Reports
- Wrong tokens are slowed down (`try_later`) only if they come from a public address and have under 16 bytes. So on a private network, only a token's randomness protects it.
- Any token may report on any trip, and a report is taken to be from the vehicle of that trip's block.
- A report is about the run of its trip that's due nearest to its time, within 12 hours. A run counts only if the report's own time is at most an hour before it's scheduled to leave its first stop, and if none counts the reply is `not_running`.
- A report's time may be up to an hour behind the broker's clock, or a minute ahead.
- The newest report wins, even if it puts the bus further back. Of two from the same second, the one that's further along wins.
- An accepted report withdraws, for good, each earlier one of that vehicle and service day that put it further along, by trip, stop or phase. The rules below count only the reports that still stand.
- Driving is taken to last as long as the timetable says. An early bus stays early until a timed stop.
- A whole layover is waiting time, even if the next trip starts at another stop.
- A bus that reports leaving a timed stop early is believed. That's a fact and not a prediction, and it can break a transfer.
- Delays don't survive a restart. Until its next report, a bus is shown at its timetable times and marked as not live.
- A delay doesn't cross into another service day. A night trip gets it if it's written as 24:05, but not as the next day's 00:05.
- A bus that's approaching a stop gets there when its drive from the stop before ends, or at the report's time if that's later. At a trip's first stop, it's never expected before its scheduled time.
- A bus that's at a stop got there when it first said so, and leaves no sooner than its latest report.
- A bus that reports leaving late, but didn't report arriving, is taken to have arrived as late.
- A stop that a bus passed without reporting keeps its last prediction, or the time of the later report if that's earlier.

### Cancelling
- `cancel` and `restore` are refused with the first of these that applies, even if they'd change nothing:
  - `not_dispatcher`, unless the connection's latest sign-in was a dispatcher's.
  - `unknown_trip`.
  - `not_running`, if there's no such run, or it's scheduled to start over 48 hours from now.
  - `too_late`, if it was scheduled to end over 12 hours ago, or a standing report puts its vehicle on a later trip that day.
- Each call of a cancelled run is cancelled, except those that standing reports about that run show the bus has left. If those reports are withdrawn, those calls are cancelled too.
- A report about a cancelled run gets `cancelled`, ahead of `stale`, and changes nothing. So it can't withdraw a mistake either.
- A vehicle skips cancelled calls. Its layover starts when its last uncancelled trip ends or, if it has a standing report about the cancelled run, at the latest one's time.
- Restoring a run brings back the predictions that it would have had.
- Cancelling changes neither `live`, nor which buses a transfer pairs, nor any walk. So the trip after a cancelled one doesn't count as staying on board.

### Silence
- Silence isn't delay, since a dead radio would then put false delays on every display.
- A vehicle that has reported that service day is overdue while the clock is over 180 seconds past its predicted departure from the first uncancelled call that it hasn't left. For this, being at a trip's last stop counts as having left it.
- All of its uncancelled calls from there on that day are then overdue. That changes no time, nor `live` or `possible`.
- A trip's last stop has no departure, so a bus is overdue there by its predicted arrival, even if that's ahead of the timetable.

### The next bus
- It's the uncancelled outgoing call that's predicted to leave first, of those that the rider has time to walk to by the predicted times, with the watch's margin to spare. Being overdue or having left doesn't rule it out.
- It has to suit the watch as in pairing, with the same walks and ties, but may be scheduled up to 12 hours before or after the rider's scheduled arrival.
- The same trip on another service day counts as a change of next bus.

### Subscribers
- Subscribers need no token, and share the connections with the buses. None is kept free for a bus.
- A bus that has left, or a bus or a transfer that was due over five minutes ago, isn't announced for the first time. For what's cancelled or overdue, the limit is 30 minutes. One that was announced is still corrected.
- Being overdue doesn't bring a first notice of a bus that's over an hour away.
- A change in `live` alone brings no notice.
- A watch covers the buses that are scheduled within 12 hours of now. A transfer with a scheduled wait of over 12 hours doesn't count as one.
- A watch hears of a cancellation once the call is within its 12 hours, though a run can be cancelled 48 hours ahead.
- A `margin`, like a `threshold`, has to be written as an integer, so `60.0`, `6e1` and `null` get `bad_request`.
- A margin doesn't count for the bus that a rider is sitting on, whether that's the `to_trip` or the next bus. It counts for every other `walk` of 0.
- A margin doesn't change which buses are paired. So a transfer that's too tight for it even by the timetable is broken, and like any broken one it's announced up to 12 hours ahead.
- A broken transfer isn't paired again with a later bus. It keeps its `to_trip`, and names the next bus beside it.
- Of two outgoing buses that are due in the same second, a transfer is to the one with the earlier service day, or else the one that's first in trips.txt.
- A transfer may be from a route to itself. It's then to another trip, and never to the one that the rider is on.
- A subscriber that falls behind skips to the latest forecast. So it may not hear of a transfer that broke and was mended meanwhile.
- A client that has neither signed in nor subscribed is disconnected after a minute of silence, and any client that's being sent data and reads none of it for a minute is too.

### Memory
- A request gets `full` only if no other refusal applies, but it does even if it would add nothing, like a repeated `cancel`.
- The broker never drops a subscriber to make room for a report.
- A watch counts for the same memory from the start until its connection closes, even if another watches the same stop.
- The log says that memory is short at most once a minute for each kind of thing that's refused.
- A timetable that leaves no room still loads, and every client is then told `full`. If it takes nearly the whole limit or more, no client is answered at all.
