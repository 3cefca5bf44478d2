// Canceling a timer, and what's left of it once it has ended.

import tickless { Timers }
import tickless/hardware { Hardware }
import tickless/simulator { Board, Simulation }
import ./helpers { fired_until, limits, ms, narrow, run_until, second, sleep_for }

with Hardware, Simulation = Board.new(narrow, counter: 250)

test "a canceled timer neither fires nor causes an interrupt" {
  var timers = Timers<Char>.new(narrow, 2)
  first = timers.start_at(:steady, 10 * ms, 'a')
  _ = timers.start_at(:steady, 20 * ms, 'b')
  expect timers.cancel(first) and not timers.cancel(first)
  expect not Simulation.wait_for_interrupt(19)
  expect fired_until(edit timers, 118, ms) == [(20, [('b', 20, 0)])]
}

test "an ended timer's id doesn't reach the timer that takes its slot" {
  var timers = Timers<Char>.new(narrow, 1)
  ended = timers.start_after(:steady, 10 * ms, 'a')
  expect fired_until(edit timers, 10, ms) == [(10, [('a', 10, 0)])]
  current = timers.start_after(:steady, 10 * ms, 'b')
  expect not timers.cancel(ended) and timers.time_left(ended) is none
  expect timers.time_left(current) == 10 * ms
  expect fired_until(edit timers, 109, ms) == [(20, [('b', 20, 0)])]
}

test "a canceled timer leaves no hold and no option to the one that takes its slot"
    with Hardware, Simulation = Board.new(limits) {
  var timers = Timers<Char>.new(limits, 1)
  a = timers.start_at(:boot, 10 * second, 'A', period: 10 * second, slack: 4 * second, wakes: false)
  expect timers.put_off(a, 35 * second) and timers.cancel(a)
  _ = timers.start_at(:boot, 10 * second, 'B', period: 10 * second)
  expect timers.time_left(a) is none
  expect sleep_for(edit timers, 0) == 10 * second
  expect run_until(edit timers, 10) == [(10, [('B', 10, 0)])]
}

test "a cancel leaves an alarm whose tick has come" with Hardware, Simulation = Board.new(limits) {
  var timers = Timers<Char>.new(limits, 2)
  a = timers.start_at(:steady, 0, 'A')
  _ = timers.start_at(:steady, 5 * second, 'B')
  expect timers.cancel(a)
  expect run_until(edit timers, 100) == [(0, []), (5, [('B', 5, 0)])]
}
