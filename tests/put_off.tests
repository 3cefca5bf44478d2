// Putting off a pending timer. What a new date then does to a hold is in set_date_holds.tests.

import tickless { ClockId, Firing, Timers }
import tickless/hardware { Hardware, Limits }
import tickless/simulator { Board, Simulation }
import ./helpers {
  collect, expect_no_sleep, interrupt, jump_to, limits, run_until, second, sleep_for,
  start_appointment,
}

with Hardware, Simulation = Board.new(limits)

test "a backlight's time-out starts over at each key press" {
  var timers = Timers<Char>.new(limits, 1)
  a = timers.start_after(:steady, 10 * second, 'A')
  expect run_until(edit timers, 4).is_empty()
  expect timers.put_off(a, 10 * second) and timers.time_left(a) == 10 * second
  expect run_until(edit timers, 12).is_empty()
  expect timers.put_off(a, 10 * second)

  expect Simulation.wait_for_interrupt(88_000) and Simulation.elapsed() == 22_000
  now = 22 * second
  expect collect(edit timers)
    == [Firing { timer: a, tag: 'A', clock: :steady, deadline: now, now, missed: 0 }]
  expect run_until(edit timers, 100).is_empty()
  expect not timers.put_off(a, 10 * second)
}

test "putting a timer off never makes it due sooner" {
  var timers = Timers<Char>.new(limits, 2)
  a = timers.start_at(:boot, 30 * second, 'A')
  b = timers.start_at(:steady, 20 * second, 'B', period: 20 * second)
  expect run_until(edit timers, 5).is_empty()
  expect timers.put_off(a, 10 * second) and timers.put_off(b, 10 * second)
  expect timers.time_left(a) == 25 * second and timers.time_left(b) == 15 * second
  expect run_until(edit timers, 40)
    == [(20, [('B', 20, 0)]), (30, [('A', 30, 0)]), (40, [('B', 40, 0)])]
}

test "a timer can be put off on a full core, and keeps its place in ties" {
  var timers = Timers<Char>.new(limits, 2)
  a = timers.start_at(:steady, 10 * second, 'A')
  _ = timers.start_at(:steady, 20 * second, 'B')
  expect timers.put_off(a, 20 * second)
  expect run_until(edit timers, 100) == [(20, [('A', 20, 0), ('B', 20, 0)])]
}

test "a timer that's already due waits again, and its slack counts from the new time" {
  var timers = Timers<Char>.new(limits, 2)
  a = timers.start_at(:boot, 10 * second, 'A', slack: 20 * second)
  _ = timers.start_at(:steady, 15 * second, 'B')
  expect run_until(edit timers, 12).is_empty() and timers.time_left(a) == 0
  expect timers.put_off(a, 8 * second) and timers.time_left(a) == 8 * second
  expect run_until(edit timers, 100) == [(15, [('B', 15, 0)]), (40, [('A', 20, 0)])]
}

test "a sleep goes by the new time" {
  var timers = Timers<Char>.new(limits, 2)
  a = timers.start_at(:boot, 10 * second, 'A', slack: 5 * second)
  b = timers.start_at(:wall, 2 * second, 'B', wakes: false)
  expect timers.put_off(a, 30 * second)
  expect sleep_for(edit timers, 20 * second) == 35 * second
  expect_no_sleep(edit timers)
  expect timers.put_off(b, 4 * second)
  expect sleep_for(edit timers, 0) == 15 * second

  // The boot clock is 20 s ahead of the steady one.
  expect run_until(edit timers, 100) == [(4, [('B', 24, 0)]), (15, [('A', 30, 0)])]
}

test "an appointment is still an appointment, and a relative timer is still relative" {
  var timers = Timers<Char>.new(limits, 2)
  timers.set_date(1000 * second)
  a = timers.start_at(:wall, 1010 * second, 'A')
  b = timers.start_after(:wall, 10 * second, 'B')
  expect timers.put_off(a, 60 * second) and timers.put_off(b, 60 * second)
  timers.set_date(1050 * second)
  expect timers.time_left(a) == 10 * second and timers.time_left(b) == 60 * second
}

test "a new time that wouldn't fit is refused" {
  var timers = Timers<Char>.new(limits, 1)
  a = timers.start_at(:steady, 10 * second, 'A')
  expect run_until(edit timers, 1).is_empty()
  expect timers.put_off(a, 9_223_372_036_854_775_807) fails :out_of_range
  expect timers.time_left(a) == 9 * second
  expect run_until(edit timers, 100) == [(10, [('A', 10, 0)])]
}

test "the latest new time that fits is accepted" {
  var timers = Timers<Char>.new(limits, 1)
  a = timers.start_at(:boot, 10 * second, 'A', period: each(none, some(second)), slack: second)
  expect run_until(edit timers, 1).is_empty()
  longest = Int.max_value() - second
  expect timers.put_off(a, longest + 1) fails :out_of_range
  expect timers.put_off(a, longest) and timers.time_left(a) == longest
  expect sleep_for(edit timers, 0) == longest and run_until(edit timers, 100).is_empty()
}

test "an old id puts nothing off, whatever the delay" {
  var timers = Timers<Char>.new(limits, 1)
  a = timers.start_at(:steady, 10 * second, 'A')
  expect timers.cancel(a)
  _ = timers.start_at(:steady, 10 * second, 'B')
  expect not timers.put_off(a, 50 * second)
  expect run_until(edit timers, 1).is_empty() and not timers.put_off(a, Int.max_value())
  expect run_until(edit timers, 100) == [(10, [('B', 10, 0)])]
}

test "a timer whose alarm has rung can still be put off" {
  var timers = Timers<Char>.new(limits, 1)
  a = timers.start_at(each(ClockId.all), 10 * second, 'A')
  Simulation.stay_busy(12_000)
  expect timers.put_off(a, 5 * second)
  expect run_until(edit timers, 100) == [(12, []), (17, [('A', 17, 0)])]
}

test "the alarm follows at once when the only urgent timer is put off" {
  var timers = Timers<Char>.new(limits, 1)
  a = timers.start_at(each(ClockId.all), 0, 'A')
  expect timers.put_off(a, 5 * second)
  expect run_until(edit timers, 100) == [(5, [('A', 5, 0)])]
}

test "putting one timer off again and again doesn't delay another's alarm" {
  slow_alarm = Limits { ..limits, min_delay: 3000 }
  with Hardware, Simulation = Board.new(slow_alarm) {
    var timers = Timers<Char>.new(slow_alarm, 2)
    a = timers.start_at(each(ClockId.all), 0, 'A')
    deadline = each(0, 2, 3)
    _ = timers.start_at(:steady, deadline * second, 'B')
    for _ in 0..3 {
      expect timers.put_off(a, 1_500_000_000)
      Simulation.stay_busy(1000)
    }

    expect run_until(edit timers, 3) == [(3, [('B', deadline, 0)])]
  }
}

test "a repeating timer that's put off fires late, and stays on its schedule" {
  var timers = Timers<Char>.new(limits, 1)
  a = timers.start_at(each(ClockId.all), 10 * second, 'A', period: 10 * second)
  expect timers.put_off(a, 13 * second) and timers.time_left(a) == 13 * second
  expect run_until(edit timers, 22) == [(13, [('A', 10, 0)]), (20, [('A', 20, 0)])]

  expect timers.put_off(a, 12 * second) and timers.put_off(a, 18 * second)
  expect timers.put_off(a, 15 * second) and timers.time_left(a) == 18 * second
  expect run_until(edit timers, 35).is_empty() and interrupt(edit timers).is_empty()
  expect run_until(edit timers, 50) == [(40, [('A', 30, 1)]), (50, [('A', 50, 0)])]
}

test "a repeating timer's turn and slack go by the new time, and not by the deadline it owes" {
  var timers = Timers<Char>.new(limits, 3)
  a = timers.start_at(:steady, 10 * second, 'A', period: 10 * second, slack: 4 * second)
  _ = timers.start_at(each(ClockId.all), 54 * second, 'B', slack: 60 * second)
  _ = timers.start_at(each(ClockId.all), 55 * second, 'C', slack: 60 * second)
  expect timers.put_off(a, 55 * second)
  expect run_until(edit timers, 64)
    == [(59, [('B', 54, 0), ('A', 10, 4), ('C', 55, 0)]), (64, [('A', 60, 0)])]
}

test "a repeating appointment can't be given more than two periods to go" {
  (date, longest, beat) = each((1550, 200, ('A', 1600, 1)), (300, 900, ('A', 1000, 2)))
  var timers = Timers<Char>.new(limits, 1)
  a = start_appointment(edit timers, 'A')
  _ = jump_to(edit timers, date)
  left = timers.time_left(a)
  expect timers.put_off(a, longest * second + 1) fails :out_of_range
  expect timers.time_left(a) == left
  expect timers.put_off(a, longest * second)
  expect run_until(edit timers, longest) == [(longest, [beat])]
}

test "a repeating relative timer on the wall clock can be put off for any number of periods" {
  var timers = Timers<Char>.new(limits, 1)
  a = timers.start_after(:wall, 10 * second, 'A', period: 10 * second)
  timers.set_date(5000 * second)
  expect timers.put_off(a, 95 * second)
  timers.set_date(0)
  expect run_until(edit timers, 100) == [(95, [('A', 10, 8)]), (100, [('A', 100, 0)])]
}

test "a one-shot appointment keeps its new time, however far the date goes back" {
  var timers = Timers<Char>.new(limits, 1)
  a = timers.start_at(:wall, 10 * second, 'A')
  timers.set_date(9000 * second)
  expect timers.put_off(a, 50 * second)
  timers.set_date(0)
  expect run_until(edit timers, 10_000) == [(9050, [('A', 9050, 0)])]
}

test "a sleep uses up a hold on the boot clock, and not one on the steady clock" {
  var timers = Timers<Char>.new(limits, 2)
  a = timers.start_at(:boot, 10 * second, 'A', period: 10 * second)
  b = timers.start_at(:steady, 10 * second, 'B', period: 10 * second)
  expect timers.put_off(a, 25 * second) and timers.put_off(b, 25 * second)
  expect sleep_for(edit timers, 20 * second) == 25 * second
  expect timers.time_left(a) == 5 * second and timers.time_left(b) == 25 * second
  expect run_until(edit timers, 5) == [(5, [('A', 10, 1)])] and timers.now(:boot) == 25 * second
  expect timers.time_left(a) == 5 * second and timers.time_left(b) == 20 * second
}
