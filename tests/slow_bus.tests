// On a real board, time doesn't stand still while the core works.

import tickless { Timers }
import tickless/hardware { Hardware, Limits, Ticks }
import tickless/simulator { Board, Simulation }

const limits = Limits { ticks_per_second: 1000, counter_bits: 8, min_delay: 2, max_delay: 50 }
const ms = 1_000_000

// Each access to the hardware takes this many ticks.
type SlowBus { access_time: Ticks }

SlowBus is Hardware {
  fn read_counter(self) -> u64 {
    Simulation.stay_busy(@access_time)
    Hardware.read_counter()
  }

  fn set_alarm(self, delay: Ticks) {
    Simulation.stay_busy(@access_time)
    Hardware.set_alarm(delay)
  }

  forward stop_alarm
}

test "a timer that falls due while the alarm is being set still fires" (deadlines: [u8; 6]) {
  with Hardware, Simulation = Board.new(limits), Hardware = SlowBus { access_time: each(1, 3) } {
    var timers = Timers<u8>.new(limits, 6), fired = List<u8>()
    for deadline in deadlines { _ = timers.start_at(:steady, Int(deadline) * ms, deadline) }
    while Simulation.elapsed() < 400 {
      expect Simulation.wait_for_interrupt(limits.max_delay)
      timers.handle_interrupt(firing => {
        expect Simulation.elapsed() >= firing.tag
        fired.push(firing.tag)
      })
    }

    expect fired == deadlines.sorted()
  }
}
