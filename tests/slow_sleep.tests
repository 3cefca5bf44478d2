// Sleeping on a board whose driver takes time.

import tickless { ClockId, Nanos, Timers }
import tickless/hardware { Hardware, Limits }
import tickless/simulator { Board, Simulation }
import ./helpers {
  SlowDriver, expect_no_sleep, interrupt, limits, ms, run_until, second, sleep_for,
}

// The steady, wall and boot clocks.
fn readings(edit timers: Timers<Char>) -> List<Nanos> {
  ClockId.all.map(clock => timers.now(clock))
}

test "the time that it takes to stop the alarm is counted, and comes out of a sleep's limit" {
  with Hardware, Simulation = Board.new(limits), Hardware = SlowDriver { stop_time: 2 } {
    var timers = Timers<Char>.new(limits, 1)
    expect readings(edit timers) == [2 * ms, 2 * ms, 2 * ms]
    _ = timers.start_at(:boot, 5 * second, 'A')
    for _ in 0..1000 { timers.sleep(_ => 0) }
    expect readings(edit timers) == [2002 * ms, 2002 * ms, 2002 * ms]
    expect sleep_for(edit timers, 0) == 2996 * ms
    expect run_until(edit timers, 10) == [(5, [('A', 5, 0)])]
  }
}

test "a watch that sleeps each second keeps time for a day" {
  watch = Limits { ticks_per_second: 32_768, counter_bits: 16, min_delay: 3, max_delay: 16_384 }
  driver = SlowDriver { set_time: 2, stop_time: 2 }
  with Hardware, Simulation = Board.new(watch), Hardware = driver {
    var timers = Timers<Char>.new(watch, 0)
    for _ in 0..86_400 {
      timers.sleep(_ => {
        Simulation.cut_power(counter: 0)
        second
      })
    }

    expect Simulation.elapsed() == 345_602
    expect readings(edit timers) == [10_546_936_035, 86_410_546_936_035, 86_410_546_936_035]
  }
}

test "a sleep is skipped if a timer becomes urgent while the alarm is being stopped" {
  with Hardware, Simulation = Board.new(limits), Hardware = SlowDriver { stop_time: 2 } {
    var timers = Timers<Char>.new(limits, 1)
    _ = timers.start_at(:steady, 10 * ms, 'A')
    expect run_until(edit timers, 9, ms).is_empty()
    expect_no_sleep(edit timers)
    expect Simulation.wait_for_interrupt(100) and Simulation.elapsed() == 11
    expect interrupt(edit timers, ms) == [('A', 10, 0)]
  }
}

// The old alarm rings while it's being stopped, and some drivers take that interrupt back.
test "a sleep that's skipped after the alarm was stopped sets it again" {
  slow_alarm = Limits { ..limits, min_delay: 3 }
  with Hardware, Simulation = Board.new(slow_alarm), Hardware = SlowDriver { stop_time: 2 } {
    var timers = Timers<Char>.new(slow_alarm, 1)
    deadline = each(10, 11)
    _ = timers.start_at(each(ClockId.all), deadline * ms, 'A', wakes: each(false, true))
    expect run_until(edit timers, 9, ms).is_empty()
    expect_no_sleep(edit timers)
    expect Simulation.wait_for_interrupt(0)
    expect run_until(edit timers, 100, ms) == [(14, [('A', deadline, 0)])]
  }
}

test "a kernel with a slow counter keeps time by adding one reading to each sleep" {
  driver = SlowDriver { read_time: 1, stop_time: 2 }
  with Hardware, Simulation = Board.new(limits), Hardware = driver {
    var timers = Timers<Char>.new(limits, 0)
    for _ in 0..1000 { timers.sleep(_ => 1 * ms) }

    // The clocks started at the end of the first reading.
    now = timers.now(:boot)
    expect now == Int(Simulation.elapsed() - 1) * ms
  }
}
