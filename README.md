# tickless
A timer core for small kernels. It runs steady, wall-clock and sleep-counting timers from one wrapping counter and one one-shot alarm, and only asks for an interrupt when a timer is due or the hardware can't wait any longer. It comes with a simulated board.

Add it to a program with `stet add FOLDER kernel/tickless`, where FOLDER is this folder.

```stet
import kernel/tickless { Timers }
import kernel/tickless/hardware { Hardware, Limits }
import kernel/tickless/simulator { Board, Simulation }

const limits = Limits { ticks_per_second: 32_768, counter_bits: 16, min_delay: 3, max_delay: 16_384 }
const second = 1_000_000_000  // All times are in nanoseconds.

type Task = blink | time_out

fn main() {
  with Hardware, Simulation = Board.new(limits) {
    var timers = Timers<Task>.new(limits, capacity: 8)
    _ = timers.start_after(:steady, second, :blink, period: second)
    time_out = timers.start_after(:boot, 2 * second, :time_out)
    _ = timers.cancel(time_out)

    while timers.now(:steady) < 3 * second {
      if Simulation.wait_for_interrupt(limits.max_delay) {
        timers.handle_interrupt(firing => Console.print("{firing.tag} at {firing.now / second} s"))
      }
    }
  }
}
```
This prints `blink at 1 s`, and then the same at 2 s and 3 s. demo/main.stet goes on to set the date and sleep. Build it with `stet build demo/main.stet -o tmp/demo`.

## Using it
| Clock | Starts at | Counts time asleep | Can be set |
|-|-|-|-|
| `:steady` | 0 | no | no |
| `:boot` | 0 | yes | no |
| `:wall` | the start of 1970 | yes | yes |

| Call | What it does |
|-|-|
| `Timers<Tag>.new(limits, capacity)` | Takes over the alarm, and makes room for that many pending timers. |
| `now(clock)` | Reads a clock. |
| `start_at(clock, deadline, tag, period)` | Starts an absolute timer and returns its id. It repeats if there's a period, and fails with `:full` if there's no room. |
| `start_after(clock, delay, tag, period)` | The same for a relative timer, which setting the date never moves. |
| `cancel(id)` | Stops a timer, or returns false if it had already ended. |
| `time_left(id)` | Says how long a timer has to go. |
| `handle_interrupt(fire)` | Calls `fire` for each timer that's due, with its tag, its deadline and how many periods it `missed`. `fire` can't call the core, so have it wake a task. |
| `set_date(date)` | Sets the wall clock. |
| `sleep(power_down)` | Tells `power_down` how long the machine may sleep, and counts the time that it says it slept. |

For a real board, provide the three operations of the `Hardware` port in hardware.stet. The kernel has to:
- Call `handle_interrupt` after each alarm, within half a turn of the counter. A whole turn between two readings can't be noticed, and the clocks would lose it.
- Make one call at a time, with the alarm's interrupt masked. The core has no lock.

## What's proved
- Multiplying and shifting gives exactly what division would, for any tick rate and any 64-bit count. The steady clock is always the exact length of the ticks counted, rounded down to a nanosecond. Counting those ticks across wraps is only tested.
- As ticks are counted, no clock goes backward, and all three gain the same time. A new date changes only the wall clock, and a sleep's length is added to the wall and boot clocks alone.
- The step that takes a timer from a clock's queue to fire it only does so once that clock has reached the queued deadline. That timers are queued with the right clock and deadline is only tested.
- The step that catches up a repeating timer counts exactly the deadlines that have passed, and gives the next one on the same schedule. Storing that deadline and reporting that count are only tested.
- A wait is turned into the first tick that covers it. Any delay that the alarm is given is within its limits and half a turn of the counter, and is no later than that tick unless it's the minimum delay. That the alarm gets set whenever it should is only tested.

The proofs are about calls that return, and don't rule out a panic. The compiler also checks that no call but `new` allocates, unless your driver or closure does.

## What's only tested
Random histories of starts, cancels, date changes, sleeps and late interrupts are compared, tick by tick, with a plain model on five boards. That checks that no timer is lost, that a canceled one never fires, that the alarm rings within its minimum delay of a timer falling due, that firings come in order, and that setting the date leaves relative sleeps alone. A script runs a million timers through a 16-bit alarm.

Canceling takes logarithmic time. A test checks that it moves at most one entry for each level of the heap, and the benchmark times it.

At run time, a guard panics on a negative time, a period below 1 ns or `Limits` that can't work, and when a clock overflows, as the wall clock does in 2262.

## Speed
These are nanoseconds for each timer on a 2.5 GHz Xeon, from bench/main.stet. They include the simulated board, and firing includes its interrupt. Reading a clock takes 6 ns, and each unit of capacity takes about 120 bytes.

| Timers | Start | Cancel | Fire |
|-:|-:|-:|-:|
| 10 | 35 | 30 | 70 |
| 1,000 | 25 | 25 | 100 |
| 1,000,000 | 110 | 340 | 620 |
