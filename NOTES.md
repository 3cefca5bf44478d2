# Notes

## Open questions about the spec
- **Does a relative timer on the wall clock count time asleep?** The spec only says that setting the date leaves it alone. Here it does count, as the wall clock does, so it runs on the sleep-counting clock.
- **What does a repeating wall-clock timer do when the date jumps?** Here, periods that a jump forward skips are reported as missed. After a jump back it waits for its next deadline, and doesn't repeat periods that it has already reported.
- **Who knows how long the machine slept?** A narrow counter can't, so here the caller says, usually from a battery-backed clock.

## Rules that must always hold
1. My timer never fires before its own clock reaches its deadline.
2. My timer is never forgotten. Unless I cancel it, the alarm rings for it within the alarm's minimum delay of its falling due, and once I cancel it, it never fires.
3. Setting the date moves my wall-clock appointments, and leaves my relative sleeps alone.
4. My repeating timer never drifts from its original schedule, and tells me exactly how many periods I missed.
5. The clocks neither gain nor lose time, however often the counter wraps. Time asleep counts on the wall and sleep-counting clocks, and not on the steady one.
6. The alarm is never given a delay that the hardware can't take.
7. Canceling a timer takes logarithmic time.
