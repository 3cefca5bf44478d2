import random
import ./simulator { Board, Simulation }
import ./tests/helpers {
  Interrupt, collect, day, expect_no_sleep, fired_until, ms, narrow, sleep_for, today,
}

with Hardware, Simulation = Board.new(narrow, counter: 250)

test "timers on all three clocks fire on time, across wraps" {
  var timers = Timers<Char>.new(narrow, 8)
  _ = timers.start_at(:wall, 1001 * ms, 'c')
  _ = timers.start_at(:steady, 40 * ms, 'a')
  expect fired_until(edit timers, 30, ms).is_empty()
  _ = timers.start_after(:boot, 500 * ms, 'b')
  expect fired_until(edit timers, 5030, ms)
    == [(40, [('a', 40, 0)]), (530, [('b', 530, 0)]), (1001, [('c', 1001, 0)])]
}

test "a deadline between two ticks waits for the later one" {
  var timers = Timers<Char>.new(narrow, 1)
  timer = timers.start_at(:steady, 10 * ms + 1, 'a')
  expected = Firing {
    timer,
    tag: 'a',
    clock: :steady,
    deadline: 10 * ms + 1,
    now: 11 * ms,
    missed: 0,
  }

  expect Simulation.wait_for_interrupt(99) and Simulation.elapsed() == 11
  expect collect(edit timers) == [expected]
  expect fired_until(edit timers, 99, ms).is_empty()
}

test "a deadline in the past fires after the minimum delay" {
  var timers = Timers<Char>.new(narrow, 1)
  expect fired_until(edit timers, 50, ms).is_empty()
  _ = timers.start_at(:steady, 0, 'a')
  expect fired_until(edit timers, 149, ms) == [(53, [('a', 0, 0)])]
}

test "a late interrupt fires the most overdue first, and ties in the order they were started" {
  var timers = Timers<Char>.new(narrow, 8)
  _ = timers.start_at(:boot, 20 * ms, 'b')
  _ = timers.start_at(:steady, 20 * ms, 'c')
  _ = timers.start_at(:boot, 20 * ms, 'd')
  _ = timers.start_at(:wall, 10 * ms, 'a')
  Simulation.stay_busy(60)
  expect fired_until(edit timers, 60, ms)
    == [(60, [('a', 10, 0), ('b', 20, 0), ('c', 20, 0), ('d', 20, 0)])]
}

test "the clocks keep time while there are no timers" {
  var timers = Timers<Char>.new(narrow, 0)
  expect fired_until(edit timers, 10_000, ms).is_empty()
  expect timers.now(:steady) == 10_000 * ms
}

test "a counter of any width keeps time through its wraps while there are no timers" {
  counter_bits = each(1..=63)
  limits = Limits {
    ticks_per_second: 4_000_000_000,
    counter_bits,
    min_delay: 1,
    max_delay: u64.max_value(),
  }

  // Three turns of the widest counter would be more ticks than the core can count.
  ticks = u64(3) << min(counter_bits, 62)
  with Hardware, Simulation = Board.new(limits, counter: u64.max_value()) {
    var timers = Timers<Char>.new(limits, 0)
    while Simulation.wait_for_interrupt(ticks - Simulation.elapsed()) { _ = collect(edit timers) }
    expect timers.now(:steady) == ticks / 4
  }
}

test "a canceled timer neither fires nor causes an interrupt" {
  var timers = Timers<Char>.new(narrow, 2)
  first = timers.start_at(:steady, 10 * ms, 'a')
  _ = timers.start_at(:steady, 20 * ms, 'b')
  expect timers.cancel(first) and not timers.cancel(first)
  expect not Simulation.wait_for_interrupt(19)
  expect fired_until(edit timers, 118, ms) == [(20, [('b', 20, 0)])]
}

test "an ended timer's id doesn't reach the timer that takes its slot" {
  var timers = Timers<Char>.new(narrow, 1)
  ended = timers.start_after(:steady, 10 * ms, 'a')
  expect fired_until(edit timers, 10, ms) == [(10, [('a', 10, 0)])]
  current = timers.start_after(:steady, 10 * ms, 'b')
  expect not timers.cancel(ended) and timers.time_left(ended) is none
  expect timers.time_left(current) == 10 * ms
  expect fired_until(edit timers, 109, ms) == [(20, [('b', 20, 0)])]
}

test "a timer that can't be kept is refused" {
  var timers = Timers<Char>.new(narrow, 1)
  expect fired_until(edit timers, 1, ms).is_empty()
  expect timers.start_after(:steady, Int.max_value(), 'a') fails :out_of_range
  far_off = timers.start_at(:steady, Int.max_value(), 'b')
  expect timers.start_at(:steady, 0, 'c') fails :full
  expect fired_until(edit timers, 1000, ms).is_empty() and timers.cancel(far_off)
}

test "firings that outlast a turn of the counter lose no time" {
  var timers = Timers<Char>.new(narrow, 20)
  for _ in 0..20 { _ = timers.start_at(:steady, 10 * ms, 'a') }
  expect Simulation.wait_for_interrupt(10)
  timers.handle_interrupt(_ => Simulation.stay_busy(50))
  expect timers.now(:steady) == 1010 * ms
}

test "an interrupt that comes early fires nothing, and the alarm is set again" {
  var timers = Timers<Char>.new(narrow, 1)
  _ = timers.start_at(:steady, 10 * ms, 'a')
  Hardware.set_alarm(5)
  expect fired_until(edit timers, 99, ms) == [(10, [('a', 10, 0)])]
}

test "a late repeating timer reports what it missed, and stays on its schedule" {
  var timers = Timers<Char>.new(narrow, 1)
  timer = timers.start_after(:steady, 5 * ms, 'a', period: 10 * ms)
  expect fired_until(edit timers, 20, ms) == [(5, [('a', 5, 0)]), (15, [('a', 15, 0)])]
  Simulation.stay_busy(38)
  expect fired_until(edit timers, 78, ms)
    == [(58, [('a', 25, 3)]), (65, [('a', 65, 0)]), (75, [('a', 75, 0)])]
  expect timers.time_left(timer) == 7 * ms
  expect timers.cancel(timer) and fired_until(edit timers, 177, ms).is_empty()
}

test "a period that isn't a whole number of ticks doesn't drift" {
  var timers = Timers<Char>.new(narrow, 1)
  _ = timers.start_at(:steady, 0, 'a', period: 16_666_667)
  interrupts = fired_until(edit timers, 60_001 * ms, unit: 1)
  expect interrupts.size == 3601
  for count, (_, beats) in interrupts { expect beats == [('a', count * 16_666_667, 0)] }
  expect interrupts.last()?.0 == 60_001 * ms
}

test "a period below the minimum delay fires once for each interrupt" {
  var timers = Timers<Char>.new(narrow, 1)
  _ = timers.start_at(:steady, 1 * ms, 'a', period: 1 * ms)
  expect fired_until(edit timers, 9, ms)
    == [(3, [('a', 1, 2)]), (6, [('a', 4, 2)]), (9, [('a', 7, 2)])]
}

test "a firing that takes longer than its period doesn't hold up the interrupt forever" {
  var timers = Timers<Char>.new(narrow, 1)
  _ = timers.start_at(:steady, 10 * ms, 'a', period: 10 * ms)
  expect Simulation.wait_for_interrupt(10)
  timers.handle_interrupt(_ => Simulation.stay_busy(25))
  expect fired_until(edit timers, 38, ms) == [(38, [('a', 20, 1)])]
}

test "a repeating timer ends if no clock could reach its next deadline" {
  var timers = Timers<Char>.new(narrow, 1)
  timer = timers.start_at(:steady, 10 * ms, 'a', period: Int.max_value())
  expect fired_until(edit timers, 99, ms) == [(10, [('a', 10, 0)])]
    and timers.time_left(timer) is none
}

test "sleep counts for wall and boot timers, and not for steady ones" {
  var timers = Timers<Char>.new(narrow, 4)
  _ = timers.start_after(:steady, 30 * ms, 's')
  _ = timers.start_after(:wall, 500 * ms, 'r')
  _ = timers.start_at(:boot, 1050 * ms, 'b')
  _ = timers.start_at(:wall, 1060 * ms, 'w')
  expect fired_until(edit timers, 10, ms).is_empty()
  expect sleep_for(edit timers, 1000 * ms) == 490 * ms
  expect ClockId.all.map(clock => timers.now(clock) / ms) == [10, 1010, 1010]
  expect fired_until(edit timers, 1009, ms)
    == [(13, [('r', 500, 0)]), (30, [('s', 30, 0)]), (50, [('b', 1050, 0)]), (60, [('w', 1060, 0)])]
}

test "a steady timer only keeps the machine awake once it's due" {
  var timers = Timers<Char>.new(narrow, 1)
  _ = timers.start_after(:steady, 30 * ms, 's')
  expect sleep_for(edit timers, 1000 * ms) is none
  Simulation.stay_busy(30)
  expect_no_sleep(edit timers)
  expect fired_until(edit timers, 129, ms) == [(30, [('s', 30, 0)])]
}

test "a kernel that sleeps whenever it's idle still gets its timers" {
  (clock, tick) = each((ClockId.steady, 52), (ClockId.wall, 3), (ClockId.boot, 3))
  var timers = Timers<Char>.new(narrow, 1), fired = List<Interrupt>()
  _ = timers.start_at(clock, 50 * ms, 'a')

  // Each pass is awake for a tick, which is less than the alarm's minimum delay.
  for end in 1..=999 {
    timers.sleep(longest => longest else 0)
    fired.append(fired_until(edit timers, end, ms))
  }

  // That's the minimum delay after the last sleep that began before the deadline.
  expect fired == [(tick, [('a', 50, 0)])]
}

test "the alarm doesn't disturb a sleep that leaves it powered" {
  var timers = Timers<Char>.new(narrow, 0)
  timers.sleep(_ => if Simulation.wait_for_interrupt(1000) { 0 } else { 1000 * ms })
  expect timers.now(:steady) == 0 and timers.now(:boot) == 1000 * ms
}

test "a repeating timer reports the periods that were slept through" {
  var timers = Timers<Char>.new(narrow, 1)
  _ = timers.start_after(:boot, 10 * ms, 'b', period: 10 * ms)
  _ = sleep_for(edit timers, 3_600_001 * ms)
  expect fired_until(edit timers, 9, ms) == [(3, [('b', 10, 359_999)]), (9, [('b', 3_600_010, 0)])]
}

test "an impossibly long sleep is refused, and the timers run on" {
  var timers = Timers<Char>.new(narrow, 1)
  _ = timers.start_after(:boot, 10 * ms, 'b')
  expect sleep_for(edit timers, Int.max_value()) fails :out_of_range
  expect fired_until(edit timers, 99, ms) == [(10, [('b', 10, 0)])]
}

test "a relative timer counts a sleep after the latest date is set" {
  var timers = Timers<Char>.new(narrow, 1)
  _ = timers.start_after(:boot, day, 'b')
  timers.set_date(latest_date)
  expect sleep_for(edit timers, day) == day
  expect fired_until(edit timers, 99, ms) == [(3, [('b', day / ms, 0)])]
}

test "a daily alarm rings once a day" {
  var timers = Timers<Char>.new(narrow, 1)
  timers.set_date(today)
  _ = timers.start_at(:wall, today + day, 'w', period: day)
  for days in 1..=3 {
    expect sleep_for(edit timers, day - 10 * ms) == day
    expect fired_until(edit timers, 10 * days, ms)
      == [(10 * days, [('w', (today + days * day) / ms, 0)])]
  }
}

// The date is built from the answer, so the test doesn't share the code's division.
test "periods and missed counts of every size are kept exactly" (seed: u32) {
  var rng = random.new(seed), timers = Timers<Char>.new(narrow, 1)
  for period_bits in 0..=61 {
    for missed_bits in 0..=61 - period_bits {
      period = (1 << period_bits) + rng.below(1 << period_bits)
      missed = rng.below(1 << missed_bits)
      deadline = rng.below(today)
      late = rng.below(period)
      now = deadline + missed * period + late

      timer = timers.start_at(:wall, deadline, 'w', period)
      timers.set_date(now)
      expect collect(edit timers)
        == [Firing { timer, tag: 'w', clock: :wall, deadline, now, missed }]
      expect timers.time_left(timer) == period - late and timers.cancel(timer)
    }
  }
}

test "a wait of any length takes one interrupt, or one sleep, if the hardware can wait that long" {
  delay = (1 << each(0..=62)) + 1
  limits = Limits {
    ticks_per_second: 1_000_000_000,
    counter_bits: 64,
    min_delay: 1,
    max_delay: 1 << 63,
  }

  with Hardware, Simulation = Board.new(limits) {
    var timers = Timers<Char>.new(limits, 1)
    _ = timers.start_after(:boot, delay, 'b')
    expect sleep_for(edit timers, 0) == delay
    expect Simulation.wait_for_interrupt(limits.max_delay) and Simulation.elapsed() == delay
    expect collect(edit timers).size == 1 and not Simulation.wait_for_interrupt(limits.max_delay)
  }
}
