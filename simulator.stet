// A simulated board, for tests and demos. Its time only passes when it's told to.
//
// A Board provides both ports, as in `with Hardware, Simulation = Board.new(limits) { … }`. It
// panics if the alarm is given a delay outside its limits.

pub module

import ./hardware { Hardware, Limits, Ticks }

pub port Simulation {
  // Lets this many ticks pass with interrupts masked. An alarm that rings meanwhile stays pending.
  stay_busy(ticks: Ticks)

  // Idles until an interrupt is pending, and returns true. If none comes within `limit` ticks, it
  // returns false once they've passed.
  wait_for_interrupt(limit: Ticks) -> Bool

  // What a deep sleep does. The alarm and any pending interrupt are lost, and the counter restarts
  // from this value.
  cut_power(counter: u64)

  // The ticks that have passed while awake, which unlike the counter never wrap.
  elapsed() readonly -> Ticks
}

pub type Board {
  internal readonly limits: Limits,
  internal readonly counter: u64,
  elapsed: Ticks = 0,
  ticks_until_alarm: Ticks? = none,
  is_interrupt_pending: Bool = false,
}

pub fn Board.new(limits: Limits, counter: u64 = 0) -> Board { Board { limits, counter } }

fn Board.advance(edit self, ticks: Ticks) {
  @counter = @counter +% ticks
  @elapsed += ticks
  left = @ticks_until_alarm else return
  if ticks < left {
    @ticks_until_alarm = left - ticks
  } else {
    @ticks_until_alarm = none
    @is_interrupt_pending = true
  }
}

pub Board is Hardware {
  fn read_counter(self) -> u64 { @counter & @limits.counter_mask() }

  fn set_alarm(edit self, delay: Ticks) {
    if not @limits.min_delay <= delay <= @limits.max_delay {
      panic("the alarm can't take that delay")
    }

    @ticks_until_alarm = delay
  }

  fn stop_alarm(edit self) { @ticks_until_alarm = none }
}

pub Board is Simulation {
  fn stay_busy(edit self, ticks: Ticks) { @advance(ticks) }

  fn wait_for_interrupt(edit self, limit: Ticks) -> Bool {
    if not @is_interrupt_pending { @advance(min(limit, @ticks_until_alarm else limit)) }
    replace(edit @is_interrupt_pending, false)
  }

  fn cut_power(edit self, counter: u64) {
    @counter = counter
    @ticks_until_alarm = none
    @is_interrupt_pending = false
  }

  fn elapsed(self) -> Ticks { @elapsed }
}
