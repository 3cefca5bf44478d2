# Reviews

## 2027-01-07, at 84c562e
No new bug. The one in the review below is still there: with its driver and no timers, 1,000 empty sleeps left the boot clock at 2.002 s after 4.002 s awake.

### For the owner to decide
README.md or NOTES.md names each of these, each was seen, and the review below doesn't list them.
- **A date that's a day ahead for a minute silences tomorrow's alarm.** A daily appointment rings at 07:00. At 08:00 the date is set a day ahead, so it fires at once, and a minute later the date is corrected. It doesn't ring the next morning, and the morning after that it reports none missed.
- **A date that drops to 1970 for a moment rings a false alarm.** A daily appointment at 07:00 has fired for each of 30 days. At midnight the date is set to 0 and straight back, with no interrupt in between. It fires at once, for its very first deadline and with 29 `missed`, though it had missed none.
- **A wrong date can use up an appointment, or strand one.** A one-shot appointment five days off fires when the date is set a year ahead, and is gone once that's corrected. A daily one that's started for 07:00 on the wrong date is then silent for 365 days.
- **A slack of one period halves a repeating timer's rate.** Alone on a 64-bit board, an hourly timer with an hour's slack fires at 2, 4 and 6 hours, with one `missed` each time.
- **`wakes: true` on a steady timer is accepted and ignored.** With only such a timer, 1 s off, a sleep is given no limit.
- **A delay can be almost a whole tick short.** On a 100 Hz counter, a 10 ms delay that was started 9 ms into a tick fired 1 ms later.
- **A negative delay panics.** `start_after(:boot, deadline - timers.now(:boot), …)` stops the program if the deadline passed a tick ago, where `start_at` would just fire. So does `put_off` with a delay of -1, even for a timer that has ended.

### What else was tried
- 40,000 random histories, of 150 steps each, against a separate model in Python with unlimited integers. They had rates from 1 to 2^64 - 1 ticks a second, counters of 1 to 64 bits, capacities from 0, and times, periods and slacks up to the largest that fits. Interrupts were up to half a turn late, and half of the drivers took back a pending interrupt when the alarm was set or stopped. Every answer, refusal, sleep limit and firing matched, no alarm was late or outside its limits, and nothing panicked.
- Tags of other types: `()`, a float, a ranged Int, a Bool, an optional, a tuple, a 4 KB array and a variant that holds a `TimerId`. Each came back as it was given.
- A day of light sleeps on README.md's board, in which the counter keeps running and `power_down` uses the core's own alarm to wake. A 100 ms timer fired 864,000 times, with none missed and none more than a tick late.
- `stet release` of the package, and of programs that add it with those tags and with that `power_down`. All passed.
- A million timers started, put off, and canceled or fired in a user's `--dev` build, which took 1.2 s, and 100,000 in a user's test.
- README.md's example of slack, and the benchmark, whose times were no worse than README.md's.

## 2027-01-07, at 3bfd9c8
One bug, which needs a driver that takes time. Nothing was found on the plain simulated board.

### Bug: each sleep loses the time that the driver takes around it
**Input.** A board with a 64-bit counter, 1,000 ticks a second and a minimum delay of 0, whose driver takes 2 ticks to stop the alarm. `power_down` takes no time and says so, so the kernel does all that README.md asks of it.

```stet
type SlowStop {}

SlowStop is Hardware {
  forward read_counter, set_alarm
  fn stop_alarm(self) {
    Simulation.stay_busy(2)
    Hardware.stop_alarm()
  }
}
```
Under `with Hardware, Simulation = Board.new(limits), Hardware = SlowStop {}`, make a core, start a timer on the boot clock at 5 s, and call `timers.sleep(_ => 0)` 1,000 times. Read the clocks, sleep once more, and wait for the alarm.

**The right answer.** The board has been awake for 2,002 ticks, so each clock shows 2.002 s. The next sleep begins at 2.004 s, so its limit is at most 2.996 s, and the alarm rings at 5 s. By rule 5 of NOTES.md the clocks lose no time, and README.md only excuses the ticks during `power_down`. The same driver loses nothing in starts and cancels.

**What it did.** All three clocks showed 0.002 s, the limit was 4.998 s, and the alarm rang at 7.002 s. No call failed.

The loss adds up. On README.md's 32,768 Hz board, with a driver that takes 2 ticks to set or stop the alarm, 86,400 sleeps of a second each left the boot and wall clocks 5.27 s slow. A driver that only takes 1 tick to read the counter lost 2.64 s.

### For the owner to decide
README.md or NOTES.md names each of these, and each was seen.
- **A short put-off at a wrong date can skip a daily alarm.** A daily appointment rings at 07:00. The date is set three years ahead, the appointment is put off by 5 minutes before it fires again, and the date is corrected to 08:00 on the first day. It's then held for 48 hours, and the next morning's alarm is only reported as late. A one-shot appointment that's put off in the same way waits the three years.
- **A new date can end a hold early.** An appointment repeats every 10 s from 0. At 1,000 s it fires and is put off by 20 s, and the date is set to 989 s. It fires at 990, 1,000 and 1,010 s, all before its new time of 1,020 s, so a task that's holding off for the radio would run.
- **A daily appointment can't be put off for a long weekend.** Three days is refused with `:out_of_range`.
- **A repeating timer can fire twice in quick succession.** One that repeats every 10 s, and is put off until 19 s, fires at 19 s and at 20 s.
- **Sleeping for the whole limit can be refused.** A slack of `Int.max_value()` gives a limit of 292 years. If `power_down` returns that, as a simulated one may, the sleep fails and no clock counts it.
- **An id from another core acts on an unrelated timer,** for `put_off` and `time_left` as well as `cancel`. A kernel that makes a new core and keeps an old id would meet this.
- **A whole turn of the counter between readings is lost without warning.** On README.md's board, 3 s with interrupts masked counts as 1 s.
- **The alarm is late by the time that the driver takes to set it.** With 5 ticks for that and a minimum delay of 3, it rang 5 ticks after the timer was urgent. Rule 2 of NOTES.md makes no allowance for that.

### What else was tried
- README.md's first example, in a new program that adds the package, and the demo. Both ran correctly.
- 50,000 random histories of starts, put-offs, cancels, dates and sleeps, on slow drivers with 9-bit and 64-bit counters, and with a record for a tag. Of 2.8 million firings, none was early by the core's clock or came twice, and no timer was lost.
- A million timers on three clocks, put off to one time, to three times and to random times, with and without the two options. The order matched a sorted list, and each run took 0.4 to 1.4 s.
- Two deliberate slips in a copy, to see what the claims permit: setting the alarm without reading the counter first, and having `sleep` drop all the ticks since the last reading. `stet prove` passed with each, and the tests caught both.
