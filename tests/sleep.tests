// Sleeping: its limit, when it's skipped, and which clocks count it.

import tickless { ClockId, Timers, latest_date }
import tickless/hardware { Hardware }
import tickless/simulator { Board, Simulation }
import ./helpers {
  Interrupt, day, expect_no_sleep, fired_until, limits, ms, narrow, readings, second, sleep_for,
  today,
}

with Hardware, Simulation = Board.new(narrow, counter: 250)

test "sleep counts for wall and boot timers, and not for steady ones" {
  var timers = Timers<Char>.new(narrow, 4)
  _ = timers.start_after(:steady, 30 * ms, 's')
  _ = timers.start_after(:wall, 500 * ms, 'r')
  _ = timers.start_at(:boot, 1050 * ms, 'b')
  _ = timers.start_at(:wall, 1060 * ms, 'w')
  expect fired_until(edit timers, 10, ms).is_empty()
  expect sleep_for(edit timers, 1000 * ms) == 490 * ms
  expect ClockId.all.map(clock => timers.now(clock) / ms) == [10, 1010, 1010]
  expect fired_until(edit timers, 1009, ms)
    == [(13, [('r', 500, 0)]), (30, [('s', 30, 0)]), (50, [('b', 1050, 0)]), (60, [('w', 1060, 0)])]
}

test "a steady timer only keeps the machine awake once it's urgent" {
  var timers = Timers<Char>.new(narrow, 1)
  _ = timers.start_after(:steady, 30 * ms, 's')
  expect sleep_for(edit timers, 1000 * ms) is none
  Simulation.stay_busy(30)
  expect_no_sleep(edit timers)
  expect fired_until(edit timers, 129, ms) == [(30, [('s', 30, 0)])]
}

test "a kernel that sleeps whenever it's idle still gets its timers" {
  (clock, tick) = each((ClockId.steady, 52), (ClockId.wall, 3), (ClockId.boot, 3))
  var timers = Timers<Char>.new(narrow, 1), fired = List<Interrupt>()
  _ = timers.start_at(clock, 50 * ms, 'a')

  // Each pass is awake for a tick, which is less than the alarm's minimum delay.
  for end in 1..=999 {
    timers.sleep(longest => longest else 0)
    fired.append(fired_until(edit timers, end, ms))
  }

  // That's the minimum delay after the last sleep that began before the deadline.
  expect fired == [(tick, [('a', 50, 0)])]
}

test "the alarm doesn't disturb a sleep that leaves it powered" {
  var timers = Timers<Char>.new(narrow, 0)
  timers.sleep(_ => if Simulation.wait_for_interrupt(1000) { 0 } else { 1000 * ms })
  expect timers.now(:steady) == 0 and timers.now(:boot) == 1000 * ms
}

test "a repeating timer reports the periods that were slept through" {
  var timers = Timers<Char>.new(narrow, 1)
  _ = timers.start_after(:boot, 10 * ms, 'b', period: 10 * ms)
  _ = sleep_for(edit timers, 3_600_001 * ms)
  expect fired_until(edit timers, 9, ms) == [(3, [('b', 10, 359_999)]), (9, [('b', 3_600_010, 0)])]
}

test "an impossibly long sleep is refused, and the timers run on" {
  var timers = Timers<Char>.new(narrow, 1)
  _ = timers.start_after(:boot, 10 * ms, 'b')
  expect sleep_for(edit timers, Int.max_value()) fails :out_of_range
  expect fired_until(edit timers, 99, ms) == [(10, [('b', 10, 0)])]
}

test "a relative timer counts a sleep after the latest date is set" {
  var timers = Timers<Char>.new(narrow, 1)
  _ = timers.start_after(:boot, day, 'b')
  timers.set_date(latest_date)
  expect sleep_for(edit timers, day) == day
  expect fired_until(edit timers, 99, ms) == [(3, [('b', day / ms, 0)])]
}

test "a daily alarm rings once a day" {
  var timers = Timers<Char>.new(narrow, 1)
  timers.set_date(today)
  _ = timers.start_at(:wall, today + day, 'w', period: day)
  for days in 1..=3 {
    expect sleep_for(edit timers, day - 10 * ms) == day
    expect fired_until(edit timers, 10 * days, ms)
      == [(10 * days, [('w', (today + days * day) / ms, 0)])]
  }
}

test "the last sleep that counts ends at the start of 2250"
    with Hardware, Simulation = Board.new(limits) {
  var timers = Timers<Char>.new(limits, 0)
  timers.set_date(7_258_118_400 * second)
  longest = 1_577_836_800 * second
  expect sleep_for(edit timers, longest + 1) fails :out_of_range
  expect readings(edit timers) == [0, 7_258_118_400 * second, 0]
  expect sleep_for(edit timers, longest) is none
  expect readings(edit timers) == [0, 8_835_955_200 * second, longest]
}
