// Canceling a timer, and what's left of it once it has ended.

import tickless { Timers }
import tickless/hardware { Hardware }
import tickless/simulator { Board, Simulation }
import ./helpers { fired_until, ms, narrow }

with Hardware, Simulation = Board.new(narrow, counter: 250)

test "a canceled timer neither fires nor causes an interrupt" {
  var timers = Timers<Char>.new(narrow, 2)
  first = timers.start_at(:steady, 10 * ms, 'a')
  _ = timers.start_at(:steady, 20 * ms, 'b')
  expect timers.cancel(first) and not timers.cancel(first)
  expect not Simulation.wait_for_interrupt(19)
  expect fired_until(edit timers, 118, ms) == [(20, [('b', 20, 0)])]
}

test "an ended timer's id doesn't reach the timer that takes its slot" {
  var timers = Timers<Char>.new(narrow, 1)
  ended = timers.start_after(:steady, 10 * ms, 'a')
  expect fired_until(edit timers, 10, ms) == [(10, [('a', 10, 0)])]
  current = timers.start_after(:steady, 10 * ms, 'b')
  expect not timers.cancel(ended) and timers.time_left(ended) is none
  expect timers.time_left(current) == 10 * ms
  expect fired_until(edit timers, 109, ms) == [(20, [('b', 20, 0)])]
}
