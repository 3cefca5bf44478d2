# tickless
A timer core for small kernels. It runs steady, wall-clock and sleep-counting timers from one wrapping counter and one one-shot alarm, and only asks for an interrupt when a timer or the hardware can't wait any longer. It comes with a simulated board.

Add it to a program with `stet add FOLDER kernel/tickless`, where FOLDER is this folder.

```stet
import kernel/tickless { Timers }
import kernel/tickless/hardware { Hardware, Limits }
import kernel/tickless/simulator { Board, Simulation }

const limits = Limits { ticks_per_second: 32_768, counter_bits: 16, min_delay: 3, max_delay: 16_384 }
const second = 1_000_000_000  // All times are in nanoseconds.

type Task = blink | time_out

fn main() {
  with Hardware, Simulation = Board.new(limits) {
    var timers = Timers<Task>.new(limits, capacity: 8)
    _ = timers.start_after(:steady, second, :blink, period: second)
    time_out = timers.start_after(:boot, 2 * second, :time_out)
    _ = timers.cancel(time_out)

    while timers.now(:steady) < 3 * second {
      if Simulation.wait_for_interrupt(limits.max_delay) {
        timers.handle_interrupt(firing => Console.print("{firing.tag} at {firing.now / second} s"))
      }
    }
  }
}
```
This prints `blink at 1 s`, and then the same at 2 s and 3 s. demo/main.stet goes on to set the date and sleep. Build it with `stet build demo/main.stet -o tmp/demo`.

## Using it
| Clock | Starts at | Counts time asleep | Can be set |
|-|-|-|-|
| `:steady` | 0 | no | no |
| `:boot` | 0 | yes | no |
| `:wall` | the start of 1970 | yes | yes |

| Call | What it does |
|-|-|
| `Timers<Tag>.new(limits, capacity)` | Takes over the alarm, and makes room for that many pending timers. |
| `now(clock)` | Reads a clock. |
| `start_at(clock, deadline, tag, period, slack, wakes)` | Starts an absolute timer and returns its id. It repeats if there's a period, and fails with `:full` if there's no room. |
| `start_after(clock, delay, tag, period, slack, wakes)` | The same for a relative timer, which setting the date never moves. |
| `cancel(id)` | Stops a timer, or returns false if it had already ended. |
| `put_off(id, delay)` | Keeps a timer from being due until `delay` from now (see below), or returns false if it had already ended. |
| `time_left(id)` | Says how long it is until a timer is due. |
| `handle_interrupt(fire)` | Calls `fire` for each timer that's due, urgent or not, with its tag, its deadline and how many periods it `missed`. `fire` can't call the core, so have it wake a task. |
| `set_date(date)` | Sets the wall clock, which can bring a repeating appointment back (see below). |
| `sleep(power_down)` | Tells `power_down` how long the machine may sleep, and counts the time that it says it slept. If a timer is urgent, it returns without calling `power_down`. |

For a real board, provide the three operations of the `Hardware` port in hardware.stet. The kernel has to:
- Call `handle_interrupt` after each alarm, in less than half a turn of the counter. The time that it takes to set the alarm and read the counter comes out of that half. If the alarm rings during `set_date`, count from its return. A whole turn between two readings can't be noticed, and the clocks would lose it.
- Return from each call of `fire` in less than a turn, for the same reason. Stopping the alarm and then reading the counter has to take less than a turn too.
- Have `power_down` return all the time that it took, even if it decides not to sleep. **If the counter is slow to read, add the time of one reading,** and leave room for that within the sleep's limit. The core can't see the ticks between its last reading before `power_down` and its first after, so that whole span is the sleep, and the steady clock doesn't count it. The core asks nothing else of the driver between the two, and the time that it takes to stop or set the alarm counts as time awake, on all three clocks.
- Make one call at a time, with the alarm's interrupt masked. The core has no lock.
- Handle the interrupt, or cancel or put off the timer, before it can sleep while a timer is urgent. No call forces a sleep.
- Add a tick to a delay that has to be a minimum. A delay counts from the clock's reading, which moves in whole ticks, so it can end up to a tick early in real time.
- Give an id only to the core that returned it. Nothing checks that, and on another core it can cancel an unrelated timer.

## Sharing wake-ups
Any timer can be started with two options, and keeps them for life:
- `slack` is how long it may wait after each deadline, in nanoseconds on its own clock. It's 0 unless given, and may be longer than the period.
- `wakes: false` stops it from waking a sleeping machine. A steady timer never wakes it, whatever it's told.

A timer is *due* once its clock reaches its next deadline, or the later time that it's put off until, and *urgent* once it reaches that plus the slack, or the latest time that fits in 64 bits if that's sooner. The alarm is aimed at the first moment at which any timer is urgent, and each interrupt fires every timer that's due. So does an interrupt that only the hardware's limits asked for. In place of the two timers above:

```stet
ms = 1_000_000
_ = timers.start_after(:boot, 100 * ms, :blink, period: second, slack: 150 * ms, wakes: false)
_ = timers.start_after(:boot, 200 * ms, :time_out, slack: second)
```
Both fire in one interrupt at 250 ms, when the blink is urgent. A sleep at the start would be given a limit of 1.2 s, since only the time-out wakes the machine.

- **A kernel that's awake anyway can collect the due timers** by calling `handle_interrupt`, although no alarm rang. Doing that just before a sleep can save a wake-up.
- **A sleep's limit** is the time until the first timer that wakes the machine is urgent, or none if there's no such timer. It counts from after the alarm has been stopped. A huge slack gives a huge limit, so treat it as the most that you may sleep.
- **A sleep is skipped** while any timer is urgent, even one that doesn't wake the machine. So is one in which a timer becomes urgent while the alarm is being stopped, and its interrupt then comes as soon as the alarm allows. A timer that's merely due doesn't keep the machine awake.
- A wall or boot timer that doesn't wake the machine still counts time asleep. If it's urgent on waking, its interrupt comes as soon as the alarm allows.
- A new date or a sleep uses up slack just as far as it moves the timer's clock.
- Slack changes no deadline. The order of firings, `missed`, `time_left` and the rules below all ignore it, so a timer whose slack is a period or more can miss periods.

## Putting a timer off
`put_off` takes the id of any pending timer, even one that's due or urgent. The *new time* is what the timer's own clock shows, plus the delay. In the first example, a key press would start the time-out over with:

```stet
is_pending = timers.put_off(time_out, 2 * second)
```
The timer isn't due until its clock reaches the new time, and if it wouldn't have been anyway, nothing changes. Its time left, its turn among the firings, its slack, the alarm and a sleep's limit all go by the new time. It keeps its id, tag, clock, period, options and place in ties. The call needs no room, and can be made again and again.

- **A one-shot timer's deadline moves,** so it fires for the new time.
- **A repeating timer keeps its schedule.** It's *held* until the new time, and then fires as a late one does. If its deadlines are at 10, 20, 30 and so on, and it's held until 25, it fires then for 10 with one `missed`, and next at 30.
- **A call that goes too far fails with `:out_of_range`,** and changes nothing. That's when the new time wouldn't fit in 64 bits, or would leave a repeating appointment more than two periods to go. Those count from the date, or from its first deadline if that's later. To stop one for longer, cancel it.
- **A new date can move a repeating appointment's hold,** by the rule below. Setting the date back never shortens the time left of one that's being held.
- An interrupt that the alarm has already raised still comes, and fires whatever else is due.

## When the date is set back
An *appointment* is a timer that `start_at` put on the wall clock. A repeating one has *reported* a deadline once it has fired for it or counted it as missed. Whenever a date is accepted, for each pending repeating appointment:
- If the deadline just before its next one has been reported, and is more than one period after the new date, the appointment goes back. Its next deadline becomes the earliest of its original schedule that's at or after the new date, and never one before its first. It keeps its id, tag, period and place in ties, and `missed` counts from its new deadline.
- Otherwise it keeps its next deadline. Exactly one period after the new date isn't more.

Then, if `put_off` is holding it:
- A hold that ends no later than two periods after the new date, or after the first deadline if that's later, is left alone.
- Any other keeps the time that it had left. It lasts until the new date plus what remained of it just before the call, which is 0 if it had run out. If that's no later than the appointment's next deadline, the hold ends.

The core can't know which date was the wrong one, so these rules have limits:
- **A hold that's left alone grows by the step back.** If it had 15 s left and the date goes back by 5 s, it has 20 s. A step forward uses it up.
- **After a small step back, deadlines that were already reported pass in silence.** A daily alarm that has just rung at 07:00 doesn't ring again if the date is corrected to 06:59. The wait is at most two periods.
- **After a large one, they fire again.** That alarm is back the next morning when a date three years ahead is put right. But if it's the earlier date that's wrong, a task gets deadlines that it has had before. It can tell by the firing's `deadline`.
- A timer that ended at a wrong date stays ended, and an appointment whose first deadline was worked out from a wrong date still waits for it.

## What's proved
These rules go by the core's clocks, as of its last reading of the counter. A reading can be old, and for the alarm, an interrupt and `time_left`, it's only tested that the core takes a fresh one. The proofs don't count the time that your driver takes, so a slow driver makes the alarm that much later.

- **No timer fires early.** An interrupt only reports a pending timer, once its clock has reached its deadline and any time that it's put off until. The firing has that timer's clock, tag and deadline. A timer that's canceled or has ended never comes back.
- **No timer is lost.** A start keeps the deadline or delay, period, tag and options that it's given. It's only refused if the core is full or the deadline wouldn't fit. A start or a cancel leaves every other timer alone. An interrupt fires each timer that's due, urgent or not, once, and the most overdue first.
- **A repeating timer never drifts.** It keeps its period and options, and only fires for deadlines of its original schedule. `missed` is exactly the number of later deadlines that have passed, and it then waits for the one after those. It only ends if it's canceled, or if that deadline wouldn't fit in 64 bits.
- **Setting the date leaves relative timers alone.** It changes no clock but the wall clock, and a relative timer is never on that: a delay on the wall clock runs on the boot clock. It changes no timer but a repeating appointment, and just as the two sections above say. A refused date changes none. No other call makes a deadline earlier, or a timer due sooner.
- **Setting the date back never shortens the time left of an appointment that's being held.** Nor does a new date make up a wait: a hold then ends when it did before, or has no more time left than it had.
- **A wrong date can't silence a repeating appointment that has begun.** While the wall clock is at or past its first deadline, it's always due within two periods, whatever calls came before. Its slack comes on top of that.
- **Putting a timer off never makes it due sooner, never loses it, and changes no other timer.** It's then due at the new time, or when it was before if that's later. It keeps its id, clock, tag, period and options, and its deadlines if it repeats. The call takes no room, and returns false only for a timer that has ended. It's refused just when it goes too far, as "Putting a timer off" says. If it returns false or is refused, no timer changes and nor does the alarm.
- **The alarm is always set in time.** After each call, it's set for no later than the first tick at which a timer is urgent, or else for within its minimum delay. A timer that's more than 2^64 ticks from boot needs no alarm. Once a timer is urgent, no call delays its interrupt, unless that call cancels it or makes it wait again, by a put-off or a new date.
- **The alarm suits the hardware.** Each delay is within its limits. If the counter has under 64 bits, the alarm is always set to ring within half a turn.
- **The alarm wastes no slack.** It's never set for a tick at which no timer is urgent, unless none will be within the hardware's longest delay, or half a turn of the counter if that's shorter. No call leaves it set for such a tick, unless that tick has already come.
- **Reading the clocks neither gains nor loses time.** At any tick rate and counter width, `now` gives the exact length of the ticks that have passed, rounded down to a nanosecond, if it's called within each turn of the counter. That's proved for a core on the simulated board that's only asked the time. That the other calls read the counter often enough is only tested.
- **Only a sleep skips any ticks,** if the counter is read within each turn, and only those between the readings on either side of `power_down`. The core neither sets nor stops the alarm between those.
- **Only a new date or a sleep moves one clock against another.** A sleep adds the time that `power_down` returns to the wall and boot clocks alone. Whatever the date has been set to, the sleep that follows is counted if it ends within 50 years of boot.
- **A sleep's limit ends when the first timer that wakes the machine is urgent,** or sooner by at most the time that the call was awake. There's a limit just when there's such a timer, and keeping to it is up to `power_down`. A sleep is skipped if a timer is urgent, and only then. Both go by a reading that's taken after the alarm has been stopped.

The claims are in tickless.stet, in the words that terms.stet defines, and those about several calls are in proved.stet. They rest on the proofs in core/, of the heap and its first urgent timer, the alarm and the arithmetic.

The proofs are about calls that return, and don't rule out a panic. They're checked with `Int` tags, and suppose that your closures leave the `Hardware` port alone. They end at the two one-line functions that call your closures, `report` and `suspend`, and at the delay that your driver is given. The compiler also checks that no call but `new` allocates, unless your driver or closure does.

## What's only tested
- That whatever the counter did during a sleep is ignored.
- That `set_date` reads the counter at each appointment, and that the wall clock counts all the time that this takes, so that a long call loses no time.
- That `fire` and `power_down` are only called through `report` and `suspend`. The rules about firings and sleeps depend on that.
- That `put_off` replaces an alarm that's about to ring, if no timer is urgent any more.
- That a wait which is too long for one alarm takes as few as it can.
- That `report` and `suspend` pass on just what they're given, and that a timer still fires if it falls due while the alarm is being set.
- That canceling and putting off take logarithmic time. A test checks that a cancel moves at most one entry for each level of the heap. A script times it among 1,024 timers and among 524,288, and fails if it's 25 times slower. Another does the same for starting, putting off, canceling and firing among timers with slack, and a third for putting off timers that are drawn from all over the crowd.

Random histories of starts, cancels, put-offs, date changes, sleeps, and late or unprompted interrupts, with and without the two options, are compared, tick by tick, with a plain model on six chosen boards and on random ones, both at boot and decades later. The model keeps its own record of the deadlines that were reported. Other histories run on drivers that take up to 30 ticks for each operation, and compare the clocks and each sleep's limit with the board's true time. Other tests try periods, missed counts and waits of every size, and an idle counter of every width. A script runs a million timers through a 16-bit alarm, brings a million appointments back from a wrong date, sleeps through a million timers with slack, puts a million off three times each, and carries a million holds back from a wrong date.

At run time, a guard panics on a negative time, delay or slack, a period below 1 ns or `Limits` that can't work, and when a clock or the count of ticks overflows, as the wall clock does in 2262.

## Speed
These are nanoseconds for each timer on a Xeon, from bench/main.stet. They include the simulated board, and firing includes its interrupt. The figures in brackets are with a slack added to each of its timers. Reading a clock takes 4 ns, and each unit of capacity takes about 200 bytes.

| Timers | Start | Cancel | Fire |
|-:|-:|-:|-:|
| 10 | 30 (40) | 25 (50) | 55 (75) |
| 1,000 | 25 (55) | 20 (105) | 90 (165) |
| 1,000,000 | 80 (150) | 110 (540) | 490 (800) |

Putting off a timer that has neither option takes about 45 ns among 10 or 1,000 timers, and 250 ns among a million.

Once a clock has had a timer with either option, each start, put-off, cancel and firing on that clock also walks up its heap, which takes logarithmic time.

`set_date` visits each appointment, and reads the counter once for each. With a million, that takes about 20 ms, or 100 ms if they all go back, and 300 ms if those have slack. A timer that falls due meanwhile waits for the call to return.
