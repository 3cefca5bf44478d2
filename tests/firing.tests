// Starting a timer, when it fires, and in what order.

import tickless { ClockId, Firing, Timers }
import tickless/hardware { Hardware, Limits }
import tickless/simulator { Board, Simulation }
import ./helpers { collect, fired_until, limits, ms, narrow, run_until, second, sleep_for }

with Hardware, Simulation = Board.new(narrow, counter: 250)

test "timers on all three clocks fire on time, across wraps" {
  var timers = Timers<Char>.new(narrow, 8)
  _ = timers.start_at(:wall, 1001 * ms, 'c')
  _ = timers.start_at(:steady, 40 * ms, 'a')
  expect fired_until(edit timers, 30, ms).is_empty()
  _ = timers.start_after(:boot, 500 * ms, 'b')
  expect fired_until(edit timers, 5030, ms)
    == [(40, [('a', 40, 0)]), (530, [('b', 530, 0)]), (1001, [('c', 1001, 0)])]
}

test "a deadline between two ticks waits for the later one" {
  var timers = Timers<Char>.new(narrow, 1)
  timer = timers.start_at(:steady, 10 * ms + 1, 'a')
  expected = Firing {
    timer,
    tag: 'a',
    clock: :steady,
    deadline: 10 * ms + 1,
    now: 11 * ms,
    missed: 0,
  }

  expect Simulation.wait_for_interrupt(99) and Simulation.elapsed() == 11
  expect collect(edit timers) == [expected]
  expect fired_until(edit timers, 99, ms).is_empty()
}

test "a deadline in the past fires after the minimum delay" {
  var timers = Timers<Char>.new(narrow, 1)
  expect fired_until(edit timers, 50, ms).is_empty()
  _ = timers.start_at(:steady, 0, 'a')
  expect fired_until(edit timers, 149, ms) == [(53, [('a', 0, 0)])]
}

test "a late interrupt fires the most overdue first, and ties in the order they were started" {
  var timers = Timers<Char>.new(narrow, 8)
  _ = timers.start_at(:boot, 20 * ms, 'b')
  _ = timers.start_at(:steady, 20 * ms, 'c')
  _ = timers.start_at(:boot, 20 * ms, 'd')
  _ = timers.start_at(:wall, 10 * ms, 'a')
  Simulation.stay_busy(60)
  expect fired_until(edit timers, 60, ms)
    == [(60, [('a', 10, 0), ('b', 20, 0), ('c', 20, 0), ('d', 20, 0)])]
}

test "an interrupt that comes early fires nothing, and the alarm is set again" {
  var timers = Timers<Char>.new(narrow, 1)
  _ = timers.start_at(:steady, 10 * ms, 'a')
  Hardware.set_alarm(5)
  expect fired_until(edit timers, 99, ms) == [(10, [('a', 10, 0)])]
}

test "a wait of any length takes one interrupt, or one sleep, if the hardware can wait that long" {
  delay = (1 << each(0..=62)) + 1
  fast = Limits {
    ticks_per_second: 1_000_000_000,
    counter_bits: 64,
    min_delay: 1,
    max_delay: 1 << 63,
  }

  with Hardware, Simulation = Board.new(fast) {
    var timers = Timers<Char>.new(fast, 1)
    _ = timers.start_after(:boot, delay, 'b')
    expect sleep_for(edit timers, 0) == delay
    expect Simulation.wait_for_interrupt(fast.max_delay) and Simulation.elapsed() == delay
    expect collect(edit timers).size == 1 and not Simulation.wait_for_interrupt(fast.max_delay)
  }
}

test "a timer that can't be kept is refused" {
  var timers = Timers<Char>.new(narrow, 1)
  expect fired_until(edit timers, 1, ms).is_empty()
  expect timers.start_after(:steady, Int.max_value(), 'a') fails :out_of_range
  far_off = timers.start_at(:steady, Int.max_value(), 'b')
  expect timers.start_at(:steady, 0, 'c') fails :full
  expect fired_until(edit timers, 1000, ms).is_empty() and timers.cancel(far_off)
}

test "a full core says so, unless the delay is out of range too"
    with Hardware, Simulation = Board.new(limits) {
  var timers = Timers<Char>.new(limits, 1)
  a = timers.start_at(:steady, 10 * second, 'A', period: 10 * second)
  expect run_until(edit timers, 10) == [(10, [('A', 10, 0)])]
  clock = each(ClockId.all)
  expect timers.start_after(clock, second, 'B') fails :full
  expect timers.start_after(clock, 9_223_372_036_854_775_807, 'B') fails :out_of_range
  expect timers.time_left(a) == 10 * second
}
