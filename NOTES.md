# Notes

## Open questions about the spec
None.

## Rules that must always hold
1. My timer never fires before its own clock reaches its deadline.
2. My timer is never forgotten. It's *due* once its clock reaches its next deadline, or the later time that it's put off until, and *urgent* once its slack has run out after that. While the machine is awake, the alarm rings within its minimum delay of the timer's becoming urgent, but late by the time that the driver takes to set it. No interrupt leaves the timer behind if it was due when that began. Once I cancel it, it never fires.
3. Setting the date moves my wall-clock appointments, and leaves my relative sleeps alone.
4. My repeating timer never drifts from its original schedule, even if I put it off, and tells me exactly how many periods I missed.
5. The clocks neither gain nor lose time, however often the counter wraps, so long as it's read within each turn. However slow my driver is, every tick awake is counted, but for those between the two readings around powering down. The kernel reports that span as time asleep, which counts on the wall and sleep-counting clocks, and not on the steady one.
6. The alarm is never given a delay that the hardware can't take.
7. Starting, canceling, putting off and each firing take logarithmic time, whatever the slacks, and only making the core allocates.
8. While the wall clock is at or past its first deadline, my repeating appointment never has more than two periods to go, whatever dates were set before. So it can't be held for longer than that.
9. My repeating timer only ever fires for deadlines of its original schedule, and for none before its clock reaches it.
10. Setting the date never moves my relative timer or my one-shot appointment's deadline. It never has a deadline reported again, unless the appointment went back by README.md's rule under "When the date is set back".
11. No sleep is allowed to outlast the slack of my timer, if it wakes the machine. Its limit allows for the time that the driver takes to stop the alarm.
12. No slack is wasted. The alarm is never set to ring before some timer is urgent, unless the hardware can't wait that long, and a sleep's limit never ends before some timer that wakes the machine is urgent.
13. Putting my timer off never makes it due sooner, never loses it, and changes no other timer.
14. Setting the date back never shortens the time left of my appointment that's being held.

## Other rules
- Timers that fire in one interrupt come most overdue first, across all clocks, counting from when each fell due. Ties go to the one that was started first.
- A timer whose deadline has already passed fires at the next interrupt, and never inside the call that starts it.
- A late repeating timer fires once. Its firing has the oldest deadline that it owes, and `missed` counts the later ones that have passed.
- Putting off a one-shot timer moves its deadline to the new time. Putting off a repeating one moves no deadline: it's *held* until the new time, and then fires as a late one does.
- A repeating appointment can't be held for more than two periods after the date, or after its first deadline if that's later. The call is refused with `:out_of_range`.
- A new date leaves a hold alone if it ends no later than that limit, even long before the new date. Any other keeps the time that it had left, by README.md's rule under "When the date is set back".
- A put-off that ends no later than the next deadline makes no hold, so it doesn't keep an appointment from firing sooner if that goes back.
- A relative timer on the wall clock counts time asleep, and reports its firing on the boot clock.
- Periods that a jump forward in the date skips are missed.
- An appointment that's due but hasn't fired waits again if the date is set back before it fell due.
- A timer keeps its slack, and whether it wakes the machine, for life. A steady timer never wakes the machine, whatever it's told.
- If the time at which a timer is due plus its slack wouldn't fit in 64 bits, the timer is urgent at the latest time that does.
- The reported deadline, the missed count, the next deadline and the rule for going back all go by deadlines. The order of firings and the time left go by when a timer is due. None of them goes by slack.
- The caller says how long the machine slept, since a narrow counter can't.
- A sleep is skipped while any timer is urgent, even one that doesn't wake the machine or that became urgent while the alarm was being stopped, and only then. No call forces one.
- A delay can end up to a tick early in real time, so whoever needs a minimum adds a tick.
- An id is only for the core that returned it.
- With no timers, the alarm is off if the counter has 64 bits. Otherwise it keeps ringing at its longest delay, or each half turn of the counter if that's shorter.
- Times are 64-bit nanoseconds, which run out in 2262. So a date after the start of 2200 is refused with `:out_of_range`. So is a sleep that would take a clock past the start of 2250, and no clock counts it. There are no dates before 1970.
- The core counts up to 2^64 ticks awake, and then panics. That only comes before the nanoseconds run out above 2 GHz, and takes 108 years at 5.4 GHz.
- A delay whose deadline or new time wouldn't fit in 64 bits is refused with `:out_of_range`, and a repeating timer ends when its next deadline wouldn't.
