# Notes

## Rules that must always hold
1. My timer never fires before its own clock reaches the deadline that it fires for.
2. My timer is never forgotten. While the machine is awake, the alarm rings within its minimum delay of the timer's becoming urgent, but late by the time that the driver takes to set it. No interrupt leaves the timer behind if it was due when that began. Once I cancel it, it never fires.
3. Setting the date moves my wall-clock appointments nearer or further, but never moves my relative timer or my one-shot appointment's deadline. It never has a deadline reported again, unless the appointment went back by README.md's rule under "When the date is set back".
4. My repeating timer only ever fires for deadlines of its original schedule, even if I put it off, and tells me exactly how many periods I missed.
5. The clocks neither gain nor lose time, however often the counter wraps, so long as it's read within each turn. However slow my driver is, every tick awake is counted, but for those between the two readings around powering down. The kernel reports that span as time asleep, which counts on the wall and boot clocks, and not on the steady one.
6. The alarm is never given a delay that the hardware can't take.
7. Starting, canceling, putting off and each firing take logarithmic time, whatever the slacks, and only making the core allocates.
8. While the wall clock is at or past its first deadline, my repeating appointment never has more than two periods to go, whatever dates were set before. So it can't be held for longer than that.
9. A sleep's limit ends just when the first timer that wakes the machine is urgent, so it neither outlasts my timer's slack nor wastes any. It allows for the time that the driver takes to stop the alarm.
10. The alarm is never set to ring before some timer is urgent, unless the hardware can't wait that long.
11. Putting my timer off never makes it due sooner, never loses it, and changes no other timer.
12. Setting the date back never shortens the time left of my appointment that's being held.

## Other rules
- A timer whose deadline has already passed fires at the next interrupt, and never inside the call that starts it.
- Periods that a jump forward in the date skips are missed.
- An appointment that's due but hasn't fired waits again if the date is set back before it fell due.
- A put-off that ends no later than the next deadline makes no hold, so it doesn't keep an appointment from firing sooner if that goes back.
- With no timers, the alarm is off if the counter has 64 bits. Otherwise it keeps ringing at its longest delay, or each half turn of the counter if that's shorter.
- A date after the start of 2200 is refused with `:out_of_range`. So is a sleep that would take a clock past the start of 2250, and no clock counts it.
- The core counts up to 2^64 ticks awake. That only runs out before the nanoseconds do above 2 GHz, and takes 108 years at 5.4 GHz.
