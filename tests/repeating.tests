// Repeating timers keep their schedules, and count the periods that they miss.

import random
import tickless { Firing, Timers }
import tickless/hardware { Hardware }
import tickless/simulator { Board, Simulation }
import ./helpers { collect, fired_until, ms, narrow, today }

with Hardware, Simulation = Board.new(narrow, counter: 250)

test "a late repeating timer reports what it missed, and stays on its schedule" {
  var timers = Timers<Char>.new(narrow, 1)
  timer = timers.start_after(:steady, 5 * ms, 'a', period: 10 * ms)
  expect fired_until(edit timers, 20, ms) == [(5, [('a', 5, 0)]), (15, [('a', 15, 0)])]
  Simulation.stay_busy(38)
  expect fired_until(edit timers, 78, ms)
    == [(58, [('a', 25, 3)]), (65, [('a', 65, 0)]), (75, [('a', 75, 0)])]
  expect timers.time_left(timer) == 7 * ms
  expect timers.cancel(timer) and fired_until(edit timers, 177, ms).is_empty()
}

test "a period that isn't a whole number of ticks doesn't drift" {
  var timers = Timers<Char>.new(narrow, 1)
  _ = timers.start_at(:steady, 0, 'a', period: 16_666_667)
  interrupts = fired_until(edit timers, 60_001 * ms, unit: 1)
  expect interrupts.size == 3601
  for count, (_, beats) in interrupts { expect beats == [('a', count * 16_666_667, 0)] }
  expect interrupts.last()?.0 == 60_001 * ms
}

test "a period below the minimum delay fires once for each interrupt" {
  var timers = Timers<Char>.new(narrow, 1)
  _ = timers.start_at(:steady, 1 * ms, 'a', period: 1 * ms)
  expect fired_until(edit timers, 9, ms)
    == [(3, [('a', 1, 2)]), (6, [('a', 4, 2)]), (9, [('a', 7, 2)])]
}

test "a firing that takes longer than its period doesn't hold up the interrupt forever" {
  var timers = Timers<Char>.new(narrow, 1)
  _ = timers.start_at(:steady, 10 * ms, 'a', period: 10 * ms)
  expect Simulation.wait_for_interrupt(10)
  timers.handle_interrupt(_ => Simulation.stay_busy(25))
  expect fired_until(edit timers, 38, ms) == [(38, [('a', 20, 1)])]
}

test "a repeating timer ends if no clock could reach its next deadline" {
  var timers = Timers<Char>.new(narrow, 1)
  timer = timers.start_at(:steady, 10 * ms, 'a', period: Int.max_value())
  expect fired_until(edit timers, 99, ms) == [(10, [('a', 10, 0)])]
    and timers.time_left(timer) is none
}

// The date is built from the answer, so the test doesn't share the code's division.
test "periods and missed counts of every size are kept exactly" (seed: u32) {
  var rng = random.new(seed), timers = Timers<Char>.new(narrow, 1)
  for period_bits in 0..=61 {
    for missed_bits in 0..=61 - period_bits {
      period = (1 << period_bits) + rng.below(1 << period_bits)
      missed = rng.below(1 << missed_bits)
      deadline = rng.below(today)
      late = rng.below(period)
      now = deadline + missed * period + late

      timer = timers.start_at(:wall, deadline, 'w', period)
      timers.set_date(now)
      expect collect(edit timers)
        == [Firing { timer, tag: 'w', clock: :wall, deadline, now, missed }]
      expect timers.time_left(timer) == period - late and timers.cancel(timer)
    }
  }
}
