// Timers that can wait share their wake-ups.

import tickless { ClockId, Nanos, Timers }
import tickless/hardware { Hardware, Limits }
import tickless/simulator { Board, Simulation }
import ./helpers { expect_no_sleep, interrupt, limits, ms, run_until, second, sleep_for }

with Hardware, Simulation = Board.new(limits)

test "timers on all three clocks share the interrupt of the first that's urgent" {
  var timers = Timers<Char>.new(limits, 4)
  _ = timers.start_at(:steady, 10 * second, 'A', slack: 10 * second)
  _ = timers.start_at(:boot, 12 * second, 'B', slack: 3 * second)
  _ = timers.start_at(:wall, 14 * second, 'C', slack: 60 * second)
  _ = timers.start_at(:steady, 16 * second, 'D')
  expect run_until(edit timers, 100)
    == [(15, [('A', 10, 0), ('B', 12, 0), ('C', 14, 0)]), (16, [('D', 16, 0)])]
}

test "the alarm follows a cancel and a start of timers that aren't the first to be due" {
  var timers = Timers<Char>.new(limits, 2)
  a = timers.start_at(:steady, 10 * second, 'A', slack: 20 * second)
  b = timers.start_at(:steady, 15 * second, 'B')
  expect run_until(edit timers, 12).is_empty() and timers.time_left(a) == 0
  expect timers.cancel(b)
  expect run_until(edit timers, 18).is_empty()
  _ = timers.start_at(:steady, 20 * second, 'C', slack: 1 * second)
  expect run_until(edit timers, 100) == [(21, [('A', 10, 0), ('C', 20, 0)])]
}

test "a slack may be longer than the period, and any interrupt collects what's due" {
  var timers = Timers<Char>.new(limits, 1)
  a = timers.start_at(:steady, 10 * second, 'A', period: 10 * second, slack: 25 * second)
  expect run_until(edit timers, 35) == [(35, [('A', 10, 2)])]
  expect timers.time_left(a) == 5 * second
  expect run_until(edit timers, 72) == [(65, [('A', 40, 2)])]
  expect interrupt(edit timers) == [('A', 70, 0)]
  expect run_until(edit timers, 105) == [(105, [('A', 80, 2)])]
}

test "ten repeating tasks take two interrupts a period" {
  var timers = Timers<Char>.new(limits, 10)
  tags = "0123456789".char_list()
  for task, tag in tags {
    _ = timers.start_at(:steady, second + task * 100 * ms, tag, period: second, slack: 450 * ms)
  }

  interrupts = run_until(edit timers, 51_000, unit: ms)
  expect interrupts.size == 100
  for count, (time, beats) in interrupts {
    expect time == 1450 + 500 * count
    expect beats == List.filled_by(5, i => (tags[count % 2 * 5 + i], time - 450 + 100 * i, 0))
  }
}

test "the machine sleeps while timers are due, until one that wakes it is urgent" {
  var timers = Timers<Char>.new(limits, 3)
  _ = timers.start_at(:boot, 10 * second, 'A', slack: 50 * second)
  _ = timers.start_at(:steady, 5 * second, 'B', slack: 20 * second)
  _ = timers.start_at(:wall, 40 * second, 'C', slack: 30 * second)
  expect run_until(edit timers, 12).is_empty()
  expect sleep_for(edit timers, 48 * second) == 48 * second
  expect run_until(edit timers, 100) == [(12, [('A', 10, 0), ('C', 40, 0), ('B', 5, 0)])]
}

test "a timer that doesn't wake the machine counts the sleep, and fires on waking" {
  var timers = Timers<Char>.new(limits, 2)
  p = timers.start_at(:boot, 2 * second, 'P', period: 2 * second, wakes: false)
  expect run_until(edit timers, 5) == [(2, [('P', 2, 0)]), (4, [('P', 4, 0)])]
  expect sleep_for(edit timers, 20 * second) is none
  expect_no_sleep(edit timers)
  expect run_until(edit timers, 5) == [(5, [('P', 6, 9)])]
  expect timers.time_left(p) == 1 * second

  _ = timers.start_at(:wall, 100 * second, 'A')
  expect sleep_for(edit timers, 0) == 75 * second
}

test "only a wall or boot timer that's left to wake the machine limits a sleep" {
  (clock, wakes, is_relative) = (each(ClockId.all), each(true, false), each(true, false))
  var timers = Timers<Char>.new(limits, 1)
  _ = if is_relative {
    timers.start_after(clock, 10 * second, 'A', slack: 5 * second, wakes: wakes)
  } else {
    timers.start_at(clock, 10 * second, 'A', slack: 5 * second, wakes: wakes)
  }

  expected: Nanos? = if wakes and clock != :steady { 15 * second } else { none }
  expect sleep_for(edit timers, 0) == expected
  expect run_until(edit timers, 100) == [(15, [('A', 10, 0)])]
}

test "an appointment that goes back still doesn't wake the machine" {
  var timers = Timers<Char>.new(limits, 1)
  a = timers.start_at(:wall, 1000 * second, 'A', period: 100 * second, wakes: false)
  timers.set_date(1550 * second)
  expect run_until(edit timers, 0) == [(0, [('A', 1000, 5)])]
  timers.set_date(1150 * second)
  expect timers.time_left(a) == 50 * second and sleep_for(edit timers, 0) is none
}

test "a new date uses up slack, and an appointment that goes back keeps its slack" {
  var timers = Timers<Char>.new(limits, 1)
  a = timers.start_at(:wall, 1000 * second, 'A', period: 100 * second, slack: 30 * second)
  timers.set_date(1020 * second)
  expect timers.time_left(a) == 0 and sleep_for(edit timers, 0) == 10 * second

  timers.set_date(1550 * second)
  expect_no_sleep(edit timers)
  expect run_until(edit timers, 0) == [(0, [('A', 1000, 5)])]

  timers.set_date(1150 * second)
  expect timers.time_left(a) == 50 * second and sleep_for(edit timers, 0) == 80 * second
}

test "the largest slack is accepted, and an interrupt that the hardware needs fires its timer" {
  short_alarm = Limits { ..limits, max_delay: 4000 }
  with Hardware, Simulation = Board.new(short_alarm) {
    var timers = Timers<Char>.new(short_alarm, 1)
    _ = timers.start_at(:boot, 1 * second, 'A', slack: 9_223_372_036_854_775_807)
    expect sleep_for(edit timers, 0) == 9_223_372_036_854_775_807
    expect run_until(edit timers, 100) == [(4, [('A', 1, 0)])]
  }
}

test "a relative timer has its slack too, and a new date uses none of it" {
  var timers = Timers<Char>.new(limits, 2)
  clock = each(ClockId.all)
  expect run_until(edit timers, 5).is_empty()
  _ = timers.start_after(clock, 10 * second, 'A', slack: 20 * second)
  _ = timers.start_after(clock, 11 * second, 'B', slack: Int.max_value())
  timers.set_date(1000 * second)
  expect run_until(edit timers, 100) == [(35, [('A', 15, 0), ('B', 16, 0)])]
}

test "a stream of calls doesn't delay the alarm of a timer that's urgent" {
  slow_alarm = Limits { ..limits, min_delay: 3000 }
  with Hardware, Simulation = Board.new(slow_alarm) {
    var timers = Timers<Char>.new(slow_alarm, 2)
    _ = timers.start_at(:wall, 10 * second, 'A', slack: 5 * second)
    timers.set_date(15 * second)
    for end in 0..3 {
      expect run_until(edit timers, end).is_empty()
      expect timers.cancel(timers.start_at(:wall, 0, 'B', slack: each(0, 99 * second)))
      timers.set_date(20 * second)
      expect_no_sleep(edit timers)
    }

    expect run_until(edit timers, 100) == [(3, [('A', 10, 0)])]
  }
}
