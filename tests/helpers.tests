// Runs a core on a board whose alarm rings just when it's asked to.

import tickless { Nanos, Timers }
import tickless/hardware { Hardware, Limits, Ticks }
import tickless/simulator { Simulation }

pub const second = 1_000_000_000
pub const ms = 1_000_000

// A tick is a millisecond, and the alarm can wait for a year.
pub const limits = Limits {
  ticks_per_second: 1000,
  counter_bits: 64,
  min_delay: 0,
  max_delay: 365 * 86_400_000,
}

// Goes in front of a board. Each operation spends its ticks first, and then acts.
pub data SlowDriver { read_time: Ticks = 0, set_time: Ticks = 0, stop_time: Ticks = 0 }

pub SlowDriver is Hardware {
  fn read_counter(self) -> u64 {
    Simulation.stay_busy(@read_time)
    Hardware.read_counter()
  }

  fn set_alarm(self, delay: Ticks) {
    Simulation.stay_busy(@set_time)
    Hardware.set_alarm(delay)
  }

  fn stop_alarm(self) {
    Simulation.stay_busy(@stop_time)
    Hardware.stop_alarm()
  }
}

// The tag, the deadline and the missed periods of a firing.
pub type Beat = (Char, Int, Int)

// Handles an interrupt, and returns its firings with their deadlines in this unit.
pub fn interrupt(edit timers: Timers<Char>, unit: Int = second) -> List<Beat> {
  var beats = List<Beat>()
  timers.handle_interrupt(firing => {
    expect firing.deadline % unit == 0
    beats.push((firing.tag, firing.deadline / unit, firing.missed))
  })

  beats
}

// Stays awake until the steady clock shows `end`, and returns the time and the firings of each
// interrupt, even one that fired nothing.
pub fn run_until(
  edit timers: Timers<Char>,
  end: Int,
  unit: Int = second,
) -> List<(Int, List<Beat>)> {
  var interrupts = List<(Int, List<Beat>)>()
  while Simulation.wait_for_interrupt(u64(end * unit / ms) - Simulation.elapsed()) {
    now = Int(Simulation.elapsed()) * ms
    expect now % unit == 0
    interrupts.push((now / unit, interrupt(edit timers, unit)))
  }

  interrupts
}

// Expects the machine to sleep, does so for this many seconds, and returns the limit that it had.
pub fn sleep_for(edit timers: Timers<Char>, seconds: Int) -> Nanos? {
  var limits_given = List<Nanos?>()
  timers.sleep(longest => {
    limits_given.push(longest)
    Simulation.cut_power(counter: 77)
    seconds * second
  })

  expect limits_given.size == 1
  limits_given[0]
}

pub fn expect_no_sleep(edit timers: Timers<Char>) {
  timers.sleep(_ => panic("the machine has to stay awake"))
}
