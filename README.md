# tickless
This package is a timer core for small kernels. It runs many timers, on three clocks, from one wrapping counter and one one-shot alarm. It saves power by asking for an interrupt only when a timer or the hardware can't wait any longer. It comes with a simulated board, so you can try it without hardware.

## Running a timer
In your own project, run `stet add FOLDER kernel/tickless`, where FOLDER is this folder. Save this program as blink.stet, and run it with `stet run blink.stet`.

```stet
import kernel/tickless { Timers }
import kernel/tickless/hardware { Hardware, Limits }
import kernel/tickless/simulator { Board, Simulation }

const limits = Limits { ticks_per_second: 32_768, counter_bits: 16, min_delay: 3, max_delay: 16_384 }
const second = 1_000_000_000  // All times are in nanoseconds.

type Task = blink | time_out

fn main() {
  with Hardware, Simulation = Board.new(limits) {
    var timers = Timers<Task>.new(limits, capacity: 8)
    _ = timers.start_after(:steady, second, :blink, period: second)
    time_out = timers.start_after(:boot, 2 * second, :time_out)
    _ = timers.cancel(time_out)

    while timers.now(:steady) < 3 * second {
      if Simulation.wait_for_interrupt(limits.max_delay) {
        timers.handle_interrupt(firing => Console.print("{firing.tag} at {firing.now / second} s"))
      }
    }
  }
}
```
It prints `blink at 1 s`, and then the same at 2 s and 3 s. In this package's folder, `stet run demo/main.stet` runs a longer example, which also sets the date and sleeps.

## The clocks and the calls
| Clock | Starts at | Counts time asleep | Can be set |
|-|-|-|-|
| `:steady` | 0 | no | no |
| `:boot` | 0 | yes | no |
| `:wall` | the start of 1970 | yes | yes |

A timer is *due* once its clock reaches its next deadline, or the later time that it's put off until. It's *urgent* once its slack has run out after that, which is at once unless you give it some. An *appointment* is a timer that `start_at` put on the wall clock.

| Call | What it does |
|-|-|
| `Timers<Tag>.new(limits, capacity)` | Takes over the alarm, and makes room for that many pending timers. |
| `now(clock)` | Reads a clock. |
| `start_at(clock, deadline, tag, period, slack, wakes)` | Starts an absolute timer and returns its id. It repeats if there's a period. It fails with `:full` if there's no room. |
| `start_after(clock, delay, tag, period, slack, wakes)` | Does the same for a relative timer, and fails with `:out_of_range` if the deadline wouldn't fit in 64 bits. A delay on the wall clock runs on the boot clock, and its firing says so. |
| `cancel(id)` | Stops a timer, or returns false if it had already ended. |
| `put_off(id, delay)` | Keeps a timer from being due until `delay` from now, or returns false if it had already ended. |
| `time_left(id)` | Says how long it is until a timer is due. |
| `handle_interrupt(fire)` | Calls `fire` once for each timer that's due, urgent or not. The most overdue on any clock comes first, and ties go to the one that was started first. `fire` can't call the core, so have it wake a task. |
| `set_date(date)` | Sets the wall clock. |
| `sleep(power_down)` | Tells `power_down` how long the machine may sleep, and counts the time that it says it slept. |

The core panics on a negative time, delay or slack, on a period below 1 ns, and on `Limits` that can't work. It also panics when a clock or its count of ticks overflows, as the wall clock does in 2262.

## What's proved
The compiler proves that each call treats the timers as the table says. It proves the rules below for slack, sleeping, putting off and setting the date back, apart from what the next section lists. It also proves these promises.

- **No timer fires early.** It fires only once it's due by its own clock, and never after it has been canceled or has ended.
- **No timer is lost.** Starting, canceling or putting off one timer changes no other. Only a new date can make a deadline earlier, or a timer due sooner.
- **A repeating timer never drifts** from its original schedule. If it's late, it fires once, for the oldest deadline that it owes, and `missed` is exactly the number of later ones that have passed. It only ends if it's canceled, or if its next deadline wouldn't fit in 64 bits.
- **Setting the date leaves relative timers alone.** It changes no clock but the wall clock, and no timer but a repeating appointment. A refused date changes none.
- **The alarm is set in time.** It rings by the first tick at which a timer is urgent, or else within its minimum delay, unless that tick is over 2^64 from boot. Once a timer is urgent, no call delays its interrupt, except by canceling it, putting it off or setting the date so that it waits again.
- **The alarm isn't set too soon.** It waits until some timer is urgent, unless the hardware can't wait that long. A call that makes an alarm needless may still leave it, if its tick has already come.
- **The alarm suits the hardware.** Each delay is within its limits, and if the counter has under 64 bits, the alarm rings within half a turn.
- **The clocks neither gain nor lose time,** if the counter is read within each turn. They count the exact length of its ticks, rounded down to a nanosecond, and skip none but those during a sleep. Only a new date or a sleep moves one clock against another.
- **No call but `new` allocates,** unless your driver or closure does.

The proofs go by the core's last reading of the counter, so they leave out the time that your driver takes to set the alarm, which rings that much later. They don't rule out a panic. They're checked with `Int` tags, and suppose that your closures leave the `Hardware` port alone. The claims themselves are in tickless.stet and proved.stet, and `stet prove` checks them.

## What's only tested
- The core reads the counter often enough, even during a long interrupt or `set_date`, and takes a fresh reading for the alarm, an interrupt and `time_left`. The clocks are only proved to match true time on a simulated board whose core is asked for nothing but the time.
- `fire` and `power_down` get just the calls that the proofs describe. The proofs stop at a one-line function that calls each.
- A sleep's limit is exact on a slow driver. The proof lets it be short by the time that the call was awake.
- Whatever the counter did during a sleep is ignored.
- A timer still fires if it falls due while the alarm is being set.
- A wait that's too long for one alarm takes as few as it can.
- `put_off` replaces an alarm that's about to ring, if no timer is urgent any more. An interrupt that has already been raised still comes.
- Starting, canceling, putting off and each firing take logarithmic time.

The tests also compare random histories of calls with a plain model, on many boards and on slow drivers, and run a million timers at once. `stet test --scripts` runs them all.

## What the kernel has to do
For a real board, provide the three operations of the `Hardware` port in hardware.stet, and keep to these duties.

- Call `handle_interrupt` after each alarm, in less than half a turn of the counter. The time that it takes to set the alarm and read the counter comes out of that half. If the alarm rings during `set_date`, count from its return. The core can't notice a whole turn between two readings, and the clocks would lose it.
- Return from each call of `fire` in less than a turn. Stopping the alarm and then reading the counter has to take less than a turn too.
- Have `power_down` keep to its limit, and return all the time that it took, even if it decides not to sleep. **If the counter is slow to read, add the time of one reading,** and leave room for that within the limit. The sleep is the whole span between the readings on either side of `power_down`. The time that it takes to stop or set the alarm counts as time awake.
- Make one call at a time, with the alarm's interrupt masked. The core has no lock.
- Add a tick to a delay that has to be a minimum. The clocks move in whole ticks, so a delay can end up to a tick early in real time.
- Give an id only to the core that returned it. Nothing checks that, and on another core it can act on an unrelated timer.

## Sharing wake-ups
Any timer can be started with two options, and keeps them for life.
- `slack` is how long it may wait once it's due, on its own clock, to share another timer's interrupt. It's 0 unless given. It runs out no later than the latest time that fits in 64 bits.
- `wakes: false` stops it from waking a sleeping machine, though its clock runs as usual. A steady timer never wakes the machine, whatever it's told.

Put these in place of the first example's two starts and its cancel, and both timers fire in one interrupt at 250 ms, when the blink is urgent.
```stet
ms = 1_000_000
_ = timers.start_after(:boot, 100 * ms, :blink, period: second, slack: 150 * ms, wakes: false)
_ = timers.start_after(:boot, 200 * ms, :time_out, slack: second)
```
Slack changes no deadline, and a new date or a sleep uses it up just as far as it moves the timer's clock. The order of firings, `missed`, `time_left` and the rules for going back all ignore it, so a timer whose slack is a period or more can miss periods.

A kernel that's awake anyway can call `handle_interrupt` although no alarm rang. Doing that just before a sleep can save a wake-up.

## Sleeping
- **A sleep's limit** is the time until the first timer that wakes the machine is urgent, or none if there's no such timer. It counts from after the alarm has been stopped. A huge slack gives a huge limit, so treat it as the most that you may sleep.
- **A sleep is skipped** just when some timer is urgent, even one that doesn't wake the machine, or that became urgent while the alarm was being stopped. `sleep` then returns without calling `power_down`. No call forces a sleep, so handle the interrupt first, or cancel or put off the timer.
- **No date stops the next sleep from being counted,** if that ends within 50 years of boot.

## Putting a timer off
`put_off` takes any pending timer, even one that's due or urgent, and needs no room. The *new time* is what the timer's own clock shows, plus the delay. If the timer wouldn't have been due before then anyway, nothing changes. It keeps its id, tag, clock, period, options and place in ties. A key press would start a time-out over like this:
```stet
is_pending = timers.put_off(time_out, 2 * second)
```
- **A one-shot timer's deadline moves,** so it fires for the new time.
- **A repeating timer keeps its deadlines.** It's *held* until the new time, and then fires as a late one does. If its deadlines are at 10, 20 and 30, and it's held until 25, it fires then for 10 with one `missed`, and next at 30.
- **A call that goes too far fails with `:out_of_range`,** and changes nothing. That's when the new time wouldn't fit in 64 bits, or would leave a repeating appointment more than two periods to go. Those count from the date, or from its first deadline if that's later. To stop one for longer, cancel it.

## When the date is set back
A repeating appointment has *reported* a deadline once it has fired for it or counted it as missed. At each new date, it *goes back* if it has reported the deadline just before its next one, and that's more than one period after the new date. It then waits for the earliest deadline of its schedule that's at or after the date, and `missed` counts from there. It keeps its id, tag, period, options and place in ties. Otherwise it keeps its next deadline.

If it's being held, the hold is left alone if it ends no later than two periods after the new date, or after the first deadline if that's later. Any other hold keeps the time that it had left, which is 0 if it had run out. If that takes it no further than the appointment's next deadline, the hold ends.

So a wrong date can't silence a repeating appointment. While the wall clock is at or past its first deadline, it's always due within two periods. Nor does a step back ever shorten the time left of one that's being held.

The core can't know which date was the wrong one, so these rules have limits.
- **A hold that's left alone grows by the step back.** If it had 15 s left and the date goes back by 5 s, it has 20 s. A step forward uses it up.
- **After a small step back, deadlines that were already reported pass in silence.** A daily alarm that has just rung at 07:00 doesn't ring again if the date is corrected to 06:59.
- **After a large one, they fire again.** That alarm is back the next morning when a date three years ahead is put right. But if it's the earlier date that's wrong, a task gets deadlines that it has had before. It can tell by the firing's `deadline`.
- A timer that ended at a wrong date stays ended, and an appointment whose first deadline was worked out from a wrong date still waits for it.

## Speed
These are nanoseconds for each timer on a Xeon, from bench/main.stet, and they include the simulated board. The figures in brackets are for timers with slack. Once a clock has had a timer with either option, all of its timers cost more.

| Timers | Start | Put off | Cancel | Fire |
|-:|-:|-:|-:|-:|
| 10 | 30 (40) | 45 | 25 (50) | 55 (75) |
| 1,000 | 25 (55) | 45 | 20 (105) | 90 (165) |
| 1,000,000 | 80 (150) | 250 | 110 (540) | 490 (800) |

Reading a clock takes 4 ns, and each unit of capacity takes about 200 bytes. `set_date` visits each appointment, and a timer that falls due meanwhile has to wait. With a million, it takes about 20 ms, or 100 ms if they all go back, and 300 ms if those have slack.
