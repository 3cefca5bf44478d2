// What becomes of repeating appointments when the date is set back.

import tickless { Timers, latest_date }
import tickless/hardware { Hardware, Limits }
import tickless/simulator { Board, Simulation }
import ./helpers {
  expect_no_sleep, fired_until, jump_to, ms, run_until, second, sleep_for, start_appointment,
}

// The counter wraps during the longer waits.
const limits = Limits { ticks_per_second: 1000, counter_bits: 16, min_delay: 0, max_delay: 30_000 }

with Hardware, Simulation = Board.new(limits)

test "a daily appointment comes back when a date three years ahead is put right" {
  var timers = Timers<Char>.new(limits, 1)
  daily = timers.start_at(:wall, 1_799_218_800 * second, 'A', period: 86_400 * second)
  expect jump_to(edit timers, 1_893_931_200) == [('A', 1_799_218_800, 1096)]

  timers.set_date(1_799_236_800 * second)
  expect timers.time_left(daily) == 68_400 * second

  expect sleep_for(edit timers, 68_400 * second) == 68_400 * second
  expect run_until(edit timers, 0) == [(0, [('A', 1_799_305_200, 0)])]
  expect timers.time_left(daily) == 86_400 * second
}

test "a small correction doesn't ring the alarm twice" {
  var timers = Timers<Char>.new(limits, 1)
  a = start_appointment(edit timers, 'A')
  expect jump_to(edit timers, 1000) == [('A', 1000, 0)]
  timers.set_date(998 * second)
  expect timers.time_left(a) == 102 * second
  expect fired_until(edit timers, 102) == [(102, [('A', 1100, 0)])]
}

test "an appointment only goes back for a date that's over a period before what it reported" {
  var timers = Timers<Char>.new(limits, 1)
  a = start_appointment(edit timers, 'A')
  expect jump_to(edit timers, 1550) == [('A', 1000, 5)]
  timers.set_date(1400 * second)
  expect timers.time_left(a) == 200 * second

  timers.set_date(1400 * second - 1)
  expect timers.time_left(a) == 1 and not Simulation.wait_for_interrupt(0)
  expect run_until(edit timers, 1, ms) == [(1, [('A', 1_400_000, 0)])]
}

test "an appointment never goes back before its first deadline" {
  var timers = Timers<Char>.new(limits, 1)
  a = start_appointment(edit timers, 'A')
  expect jump_to(edit timers, 1550) == [('A', 1000, 5)]
  timers.set_date(250 * second)
  expect timers.time_left(a) == 750 * second
  timers.set_date(0)
  expect timers.time_left(a) == 1000 * second
  expect jump_to(edit timers, 1230) == [('A', 1000, 2)]
}

test "an appointment is due at once if the date goes back onto one of its deadlines" {
  var timers = Timers<Char>.new(limits, 1)
  a = start_appointment(edit timers, 'A')
  expect jump_to(edit timers, 1550) == [('A', 1000, 5)]
  timers.set_date(1200 * second)
  expect timers.time_left(a) == 0
  expect_no_sleep(edit timers)
  expect run_until(edit timers, 0) == [(0, [('A', 1200, 0)])]
  expect timers.time_left(a) == 100 * second
}

test "the other timers stay as they are when an appointment goes back" {
  var timers = Timers<Char>.new(limits, 5)
  a = start_appointment(edit timers, 'A')
  b = timers.start_at(:wall, 1000 * second, 'B', period: 1000 * second)
  c = timers.start_at(:wall, 1100 * second, 'C')
  d = timers.start_at(:wall, 9000 * second, 'D')
  e = timers.start_after(:wall, 300 * second, 'E', period: 300 * second)
  expect jump_to(edit timers, 2550) == [('A', 1000, 15), ('B', 1000, 1), ('C', 1100, 0)]

  timers.set_date(1050 * second)
  expect timers.time_left(a) == 50 * second
  expect timers.time_left(b) == 1950 * second
  expect timers.time_left(c) is none
  expect timers.time_left(d) == 7950 * second
  expect timers.time_left(e) == 300 * second
}

test "an appointment that goes back keeps its id and its place in ties" {
  var timers = Timers<Char>.new(limits, 3)
  a = start_appointment(edit timers, 'A')
  _ = start_appointment(edit timers, 'B')
  expect jump_to(edit timers, 1550) == [('A', 1000, 5), ('B', 1000, 5)]
  timers.set_date(1150 * second)
  _ = timers.start_at(:wall, 1200 * second, 'C')

  expect fired_until(edit timers, 50) == [(50, [('A', 1200, 0), ('B', 1200, 0), ('C', 1200, 0)])]
  expect timers.cancel(a)
  expect fired_until(edit timers, 150) == [(150, [('B', 1300, 0)])]
}

test "a date that's refused brings no appointment back" {
  var timers = Timers<Char>.new(limits, 1)
  a = start_appointment(edit timers, 'A')
  expect jump_to(edit timers, 1550) == [('A', 1000, 5)]
  expect timers.set_date(latest_date + 1) fails :out_of_range
  expect timers.time_left(a) == 50 * second
}

test "deadlines that a wrong date passed aren't reported until an interrupt is handled" {
  var timers = Timers<Char>.new(limits, 1)
  a = start_appointment(edit timers, 'A')
  expect jump_to(edit timers, 1000) == [('A', 1000, 0)]
  timers.set_date(9000 * second)
  timers.set_date(950 * second)
  expect timers.time_left(a) == 150 * second
}

test "an appointment that ran out of deadlines stays ended" {
  var timers = Timers<Char>.new(limits, 1)
  a = timers.start_at(:wall, 1000 * second, 'A', period: Int.max_value())
  expect jump_to(edit timers, 1000) == [('A', 1000, 0)]
  timers.set_date(0)
  expect timers.time_left(a) is none
}
