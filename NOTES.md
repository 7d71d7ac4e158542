# Notes

## Open questions
SPEC.md is a short brief. These are the choices in it that the owner is likeliest to want changed.

- **Should silence count as delay?** It doesn't, since a dead radio would then put false delays on every display. A bus that's stuck has to keep reporting that it's still approaching a stop, or still at one.
- **How much of a layover is waiting time?** All of it, even if the next trip starts at another stop. The timetable gives no time for driving there or for the driver's rest.
- **Should delays survive a restart?** They don't. Until its next report, a bus is shown at its timetable times and marked as not live.
- **What if a bus really does leave a timed stop early?** That's a fact and not a prediction, so it's passed on, and it can break a transfer.

## Rules that must always hold
1. **Time never runs backward along a trip.** A bus never leaves a stop before it gets there, or gets to a stop before it has left the one before.
2. **I'm never told that my bus will leave a timed stop early.**
3. **A delay follows the bus** to its remaining stops and its next trips, and only scheduled waiting time shrinks it.
4. **I'm only told that a transfer is possible if I have time to walk it.**
5. **I hear that my transfer is broken, however small the delay.**
6. **My display is never off by my threshold or more,** even if the delay grew a second at a time, and smaller shifts don't bother me.
7. **Only the operator's buses can change a prediction,** and an old report never undoes a newer one.
