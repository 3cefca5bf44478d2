// Half a minute in the life of a wristwatch, on a simulated board. Its counter wraps every two
// seconds, and its alarm can't wait longer than half a second.

import tickless { Firing, Nanos, Timers }
import tickless/hardware { Hardware, Limits }
import tickless/simulator { Board, Simulation }

const limits = Limits {
  ticks_per_second: 32_768,
  counter_bits: 16,
  min_delay: 3,
  max_delay: 16_384,
}

const second = 1_000_000_000
const seven_am = 1_799_218_800 * second  // On 6 January 2027, in UTC.

type Task = backlight | pulse | wake_up | tea

fn main() {
  with Hardware, Simulation = Board.new(limits) {
    var timers = Timers<Task>.new(limits, capacity: 8)
    timers.set_date(seven_am - 60 * second)

    _ = timers.start_after(:steady, 8 * second, :backlight)
    _ = timers.start_at(:wall, seven_am, :wake_up)
    _ = timers.start_after(:wall, 30 * second, :tea)

    // The pulse isn't worth the battery that it would take to wake the watch every two seconds.
    pulse = timers.start_after(:boot, 2 * second, :pulse, period: 2 * second, wakes: false)
    stay_awake(edit timers, seconds: 5)

    timers.set_date(timers.now(:wall) + 54 * second)
    say(edit timers, "the date is set 54 s ahead")
    stay_awake(edit timers, seconds: 2)

    say(edit timers, "going to sleep for 20 s")
    timers.sleep(longest => power_down(20 * second, longest))
    stay_awake(edit timers, seconds: 2)

    _ = timers.cancel(pulse)
    say(edit timers, "pulse is canceled, and the watch sleeps until it's needed")
    timers.sleep(longest => power_down(3600 * second, longest))
    stay_awake(edit timers, seconds: 1)
  }
}

// A kernel's idle loop. The interrupt only notes which tasks are ready, and they run after it.
fn stay_awake(edit timers: Timers<Task>, seconds: u64) {
  end = Simulation.elapsed() + seconds * limits.ticks_per_second
  while Simulation.wait_for_interrupt(end - Simulation.elapsed()) {
    var ready = List<Firing<Task>>()
    timers.handle_interrupt(firing => ready.push(firing))
    for firing in ready {
      missed = if firing.missed > 0 { ", and missed {firing.missed} periods" } else { "" }
      say(edit timers, "{firing.tag.name} fires{missed}")
    }
  }
}

// Sleeps for as long as the watch wants to, or until the core's limit if that's sooner. A real
// board would set a battery-backed clock to wake it, and ask that how long it slept.
fn power_down(wanted: Nanos, longest: Nanos?) -> Nanos {
  Simulation.cut_power(counter: 0)
  min(wanted, longest else wanted)
}

fn say(edit timers: Timers<Task>, event: Str) {
  wall = timers.now(:wall) / second
  time = [wall / 3600 % 24, wall / 60 % 60, wall % 60].map(part => part.zero_pad(2)).join(":")
  steady = timers.now(:steady) / second
  boot = timers.now(:boot) / second
  Console.print("wall {time}  steady {steady.zero_pad(2)}  boot {boot.zero_pad(2)}  {event}")
}
