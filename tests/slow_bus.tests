// On a real board, time doesn't stand still while the core works.

import tickless { Period, Timers }
import tickless/hardware { Hardware, Limits, Ticks }
import tickless/simulator { Board, Simulation }
import ./helpers { SlowDriver }

const limits = Limits { ticks_per_second: 1000, counter_bits: 8, min_delay: 2, max_delay: 50 }
const ms = 1_000_000

// Reading the counter and setting the alarm each take this many ticks.
fn slow_bus(access_time: Ticks) -> SlowDriver {
  SlowDriver { read_time: access_time, set_time: access_time }
}

test "a timer that falls due while the alarm is being set still fires" (deadlines: [u8; 6]) {
  with Hardware, Simulation = Board.new(limits), Hardware = slow_bus(each(1, 3)) {
    var timers = Timers<u8>.new(limits, 6), fired = List<u8>()
    for deadline in deadlines { _ = timers.start_at(:steady, Int(deadline) * ms, deadline) }
    while Simulation.elapsed() < 400 {
      expect Simulation.wait_for_interrupt(limits.max_delay)
      timers.handle_interrupt(firing => {
        expect Simulation.elapsed() >= firing.tag
        fired.push(firing.tag)
      })
    }

    expect fired == deadlines.sorted()
  }
}

test "the alarm is late by the time that the driver takes to set it" {
  set_time: Ticks = each(0, 1, 5)
  with Hardware, Simulation = Board.new(limits), Hardware = SlowDriver { set_time } {
    var timers = Timers<u8>.new(limits, 1)
    _ = timers.start_at(:steady, 20 * ms, 0)
    expect Simulation.wait_for_interrupt(limits.max_delay) and Simulation.elapsed() == 20 + set_time
  }
}

test "an interrupt may be late by under half a turn, less the time that the driver takes" {
  access_time: Ticks = each(0, 1, 3)
  long_alarm = Limits { ..limits, max_delay: 255 }
  with Hardware, Simulation = Board.new(long_alarm), Hardware = slow_bus(access_time) {
    var timers = Timers<u8>.new(long_alarm, 0)
    expect Simulation.wait_for_interrupt(long_alarm.max_delay)
    Simulation.stay_busy(127 - 2 * access_time)
    timers.handle_interrupt(_ => {})

    // The clocks started at the end of the first access.
    now = timers.now(:steady)
    expect now == Int(Simulation.elapsed() - access_time) * ms
  }
}

// The simulated time only passes at the bus, so the last line is what shows that the counter is
// read often enough.
test "setting the date loses no time, though its appointments outlast turns of the counter" {
  count = 600
  with Hardware, Simulation = Board.new(limits), Hardware = slow_bus(1) {
    var timers = Timers<Int>.new(limits, count), fired = List<(Int, Int)>()
    for tag in 0..count { _ = timers.start_at(:wall, 0, tag, period: 100 * ms) }
    timers.set_date(1_000_000 * ms)
    timers.handle_interrupt(_ => {})

    // The date is set at the end of the first access.
    set_at = Simulation.elapsed() + 1
    timers.set_date(5000 * ms)
    took = Simulation.elapsed() - set_at
    (wall, steady) = (timers.now(:wall), timers.now(:steady))
    expect wall == (5000 + Int(took) + 1) * ms
    expect steady == Int(Simulation.elapsed() - 1) * ms

    // Each one goes back by the date that was given, however late its turn came.
    expect Simulation.wait_for_interrupt(limits.min_delay)
    timers.handle_interrupt(firing => fired.push((firing.tag, firing.deadline)))
    expect fired == List.filled_by(count, tag => (tag, 5000 * ms))

    expect took >= count
  }
}

test "setting the date reads the counter at each appointment, even one that it leaves alone" {
  count = 600
  period: Period? = each(none, some(100 * ms))
  with Hardware, Simulation = Board.new(limits), Hardware = SlowDriver { read_time: 1 } {
    var timers = Timers<Int>.new(limits, count)
    for tag in 0..count { _ = timers.start_at(:wall, 9000 * ms, tag, period) }

    // Only readings take time, and the date is set at the end of the first.
    date = each(0, 5000, 20_000)
    set_at = Simulation.elapsed() + 1
    timers.set_date(date * ms)
    took = Simulation.elapsed() - set_at
    expect took >= count

    (wall, steady, boot) = (timers.now(:wall), timers.now(:steady), timers.now(:boot))
    expect wall == (date + Int(took) + 1) * ms
    expect steady == Int(set_at + took + 1) * ms and boot == steady + ms
  }
}
