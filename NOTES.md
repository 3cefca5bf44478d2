# Notes

## Open questions about the spec
- **Does a relative timer on the wall clock count time asleep?** The spec only says that setting the date leaves it alone. Here it does count, as the wall clock does, so it runs on the sleep-counting clock.
- **What does a repeating wall-clock timer do when the date jumps?** Here, periods that a jump forward skips are reported as missed. After a jump back it waits for its next deadline, and doesn't repeat periods that it has already reported. So if it fires at a date that's wrong by three years, and the date is then put right, it's silent for three years. It could instead go back to its first deadline after the new date, and fire again for some periods.
- **Who knows how long the machine slept?** A narrow counter can't, so here the caller says, usually from a battery-backed clock.
- **May a kernel force a sleep while a timer is due?** Here it can't: `sleep` returns at once, so the kernel has to handle the interrupt or cancel the timer first. A forced sleep would need a call of its own, which an idle loop mustn't use.
- **Is a delay a minimum in real time?** Here it counts from the clock's reading, which moves in whole ticks, so it can end up to a tick sooner than a finer clock would say. Adding a tick to each delay would prevent that.
- **Can a kernel have several cores?** Here an id is only for the core that returned it, and nothing checks that, so on another core it can cancel an unrelated timer. To check it, `new` would have to be given a number for each core.

## Rules that must always hold
1. My timer never fires before its own clock reaches its deadline.
2. My timer is never forgotten. Unless I cancel it, the alarm rings for it within the alarm's minimum delay of its falling due, and once I cancel it, it never fires.
3. Setting the date moves my wall-clock appointments, and leaves my relative sleeps alone.
4. My repeating timer never drifts from its original schedule, and tells me exactly how many periods I missed.
5. The clocks neither gain nor lose time, however often the counter wraps. Time asleep counts on the wall and sleep-counting clocks, and not on the steady one.
6. The alarm is never given a delay that the hardware can't take.
7. Canceling a timer takes logarithmic time.

## Other rules
- Timers that fire in one interrupt come most overdue first, across all clocks. Ties go to the one that was started first.
- A timer whose deadline has already passed fires at the next interrupt, and never inside the call that starts it.
- A late repeating timer fires once. Its firing has the oldest deadline that it owes, and `missed` counts the later ones that have passed.
- A relative timer on the wall clock reports its firing on the boot clock.
- An appointment that's due but hasn't fired waits again if the date is set back before its deadline.
- A steady timer never wakes the machine.
- With no timers, the alarm is off if the counter has 64 bits. Otherwise it keeps ringing at its longest delay, or each half turn of the counter if that's shorter.
- Times are 64-bit nanoseconds, which run out in 2262. So a date after the start of 2200 is refused with `:out_of_range`. So is a sleep that would take a clock past the start of 2250, and no clock counts it. There are no dates before 1970.
- The core counts up to 2^64 ticks awake, and then panics. That only comes before the nanoseconds run out above 2 GHz, and takes 108 years at 5.4 GHz.
- A delay whose deadline wouldn't fit in 64 bits is refused with `:out_of_range`, and a repeating timer ends when its next deadline wouldn't.
