// The boards and the steps that the tests share.
//
// A helper that reports firings counts in seconds, or in the `unit` that it's given, and fails if a
// time isn't a whole number of those. Other times are in nanoseconds, as the core's are.

import tickless { ClockId, Firing, Nanos, TimerId, Timers }
import tickless/hardware { Hardware, Limits, Ticks }
import tickless/simulator { Simulation }

pub const second = 1_000_000_000
pub const ms = 1_000_000
pub const day = 86_400 * second
pub const today = 1_800_000_000 * second  // A date in January 2027.

// A tick is a millisecond, and the alarm rings just when it's asked to, for up to a year.
pub const limits = Limits {
  ticks_per_second: 1000,
  counter_bits: 64,
  min_delay: 0,
  max_delay: 365 * 86_400_000,
}

// A tick is a millisecond, and the counter wraps after 256 of them.
pub const narrow = Limits { ticks_per_second: 1000, counter_bits: 8, min_delay: 3, max_delay: 100 }

// Goes in front of a board. Each operation spends its ticks first, and then acts.
pub data SlowDriver { read_time: Ticks = 0, set_time: Ticks = 0, stop_time: Ticks = 0 }

pub SlowDriver is Hardware {
  fn read_counter(self) -> u64 {
    Simulation.stay_busy(@read_time)
    Hardware.read_counter()
  }

  fn set_alarm(self, delay: Ticks) {
    Simulation.stay_busy(@set_time)
    Hardware.set_alarm(delay)
  }

  fn stop_alarm(self) {
    Simulation.stay_busy(@stop_time)
    Hardware.stop_alarm()
  }
}

// Handles an interrupt, whether or not the alarm has rung, and returns its firings.
pub fn collect(edit timers: Timers<Char>) -> List<Firing<Char>> {
  var firings = List<Firing<Char>>()
  timers.handle_interrupt(firing => firings.push(firing))
  firings
}

// The tag, the deadline and the missed periods of a firing.
pub type Beat = (Char, Int, Int)

// What the steady clock showed at an interrupt, and what fired in it.
pub type Interrupt = (Int, List<Beat>)

// Like `collect`, but returns just the beats.
pub fn interrupt(edit timers: Timers<Char>, unit: Int = second) -> List<Beat> {
  collect(edit timers).map(firing => {
    expect firing.deadline % unit == 0
    (firing.tag, firing.deadline / unit, firing.missed)
  })
}

// Stays awake until the steady clock shows `end`, and returns each interrupt, even one that fired
// nothing. A tick has to be a millisecond.
pub fn run_until(edit timers: Timers<Char>, end: Int, unit: Int = second) -> List<Interrupt> {
  var interrupts = List<Interrupt>()
  while Simulation.wait_for_interrupt(u64(end * unit / ms) - Simulation.elapsed()) {
    now = Int(Simulation.elapsed()) * ms
    expect now % unit == 0
    interrupts.push((now / unit, interrupt(edit timers, unit)))
  }

  interrupts
}

// Like `run_until`, but leaves out the interrupts that fired nothing, which a narrow board needs.
pub fn fired_until(edit timers: Timers<Char>, end: Int, unit: Int = second) -> List<Interrupt> {
  run_until(edit timers, end, unit).filter(((_, beats)) => not beats.is_empty())
}

// Expects the machine to sleep, does so for this long, and returns the limit that it had.
pub fn sleep_for(edit timers: Timers<Char>, slept: Nanos) -> Nanos? {
  var limits_given = List<Nanos?>()
  timers.sleep(longest => {
    limits_given.push(longest)
    Simulation.cut_power(counter: 77)
    slept
  })

  expect limits_given.size == 1
  limits_given[0]
}

pub fn expect_no_sleep(edit timers: Timers<Char>) {
  timers.sleep(_ => panic("the machine has to stay awake"))
}

// Its deadlines are at 1,000 s, 1,100 s and so on.
pub fn start_appointment(edit timers: Timers<Char>, tag: Char) -> TimerId {
  timers.start_at(:wall, 1000 * second, tag, period: 100 * second)
}

// Sets the date, and handles the interrupt if the alarm rings at once.
pub fn jump_to(edit timers: Timers<Char>, seconds: Int) -> List<Beat> {
  timers.set_date(seconds * second)
  if Simulation.wait_for_interrupt(0) { interrupt(edit timers) } else { [] }
}

// The steady, wall and boot clocks.
pub fn readings(edit timers: Timers<Char>) -> List<Nanos> {
  ClockId.all.map(clock => timers.now(clock))
}
