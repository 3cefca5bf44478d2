// Setting the date: what it moves, what it leaves alone, and which dates are refused.

import tickless { Firing, Timers, latest_date }
import tickless/hardware { Hardware }
import tickless/simulator { Board, Simulation }
import ./helpers { Interrupt, collect, fired_until, limits, ms, narrow, second, sleep_for, today }

with Hardware, Simulation = Board.new(narrow, counter: 250)

test "setting the date moves appointments, and leaves relative sleeps alone" {
  date = each(1040, 5000, 900)
  expected: List<Interrupt> = match date {
    1040 => [(20, [('w', 1050, 0)]), (60, [('s', 60, 0)]), (70, [('r', 70, 0)])]
    5000 => [(13, [('w', 1050, 0)]), (60, [('s', 60, 0)]), (70, [('r', 70, 0)])]
    else => [(60, [('s', 60, 0)]), (70, [('r', 70, 0)]), (160, [('w', 1050, 0)])]
  }

  var timers = Timers<Char>.new(narrow, 3)
  timers.set_date(1000 * ms)
  _ = timers.start_at(:wall, 1050 * ms, 'w')
  _ = timers.start_at(:steady, 60 * ms, 's')
  _ = timers.start_after(:wall, 70 * ms, 'r')
  expect fired_until(edit timers, 10, ms).is_empty()
  timers.set_date(date * ms)
  expect fired_until(edit timers, 1009, ms) == expected
}

test "an appointment waits again if the date goes back before its interrupt is handled" {
  var timers = Timers<Char>.new(narrow, 1)
  _ = timers.start_at(:wall, 10 * ms, 'w')
  Simulation.stay_busy(15)
  timers.set_date(0)
  expect fired_until(edit timers, 114, ms) == [(25, [('w', 10, 0)])]
}

test "a repeating appointment misses the periods that the date skips, and goes back with it" {
  var timers = Timers<Char>.new(narrow, 1)
  _ = timers.start_at(:wall, 10 * ms, 'w', period: 10 * ms)
  timers.set_date(52 * ms)
  expect fired_until(edit timers, 10, ms) == [(3, [('w', 10, 4)]), (8, [('w', 60, 0)])]
  timers.set_date(50 * ms)
  expect fired_until(edit timers, 30, ms) == [(30, [('w', 70, 0)])]
  timers.set_date(0)
  expect fired_until(edit timers, 50, ms) == [(40, [('w', 10, 0)]), (50, [('w', 20, 0)])]
}

test "a fast timer reports each period that's skipped when the date is first set" {
  var timers = Timers<Char>.new(narrow, 1)
  _ = timers.start_at(:wall, 10 * ms, 'w', period: 10 * ms)
  timers.set_date(today)
  expect fired_until(edit timers, 10, ms)
    == [(3, [('w', 10, 179_999_999_999)]), (10, [('w', today / ms + 10, 0)])]
}

test "a date that's too late is refused" {
  var timers = Timers<Char>.new(narrow, 0)
  expect timers.set_date(latest_date + 1) fails :out_of_range
  expect timers.now(:wall) == 0
}

test "a delay on the wall clock counts a sleep, and reports on the boot clock"
    with Hardware, Simulation = Board.new(limits) {
  var timers = Timers<Char>.new(limits, 1)
  timers.set_date(1000 * second)
  timer = timers.start_after(:wall, 10 * second, 'A')
  expect sleep_for(edit timers, 4 * second) == 10 * second
  timers.set_date(5000 * second)
  expect timers.time_left(timer) == 6 * second

  expect Simulation.wait_for_interrupt(100_000) and Simulation.elapsed() == 6000
  now = 10 * second
  expect collect(edit timers)
    == [Firing { timer, tag: 'A', clock: :boot, deadline: now, now, missed: 0 }]
}
