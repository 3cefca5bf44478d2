// What a new date does to a repeating appointment that's being held.

import tickless { TimerId, Timers }
import tickless/hardware { Hardware }
import tickless/simulator { Board, Simulation }
import ./helpers { jump_to, limits, run_until, second, sleep_for, start_appointment }

with Hardware, Simulation = Board.new(limits)

test "a short put-off at a wrong date doesn't skip the next morning's alarm" {
  var timers = Timers<Char>.new(limits, 1)
  timers.set_date(21_600 * second)
  a = timers.start_at(:wall, 25_200 * second, 'A', period: 86_400 * second)

  // The wall clock is 21,600 s ahead of the steady one.
  expect run_until(edit timers, 7200) == [(3600, [('A', 25_200, 0)])]
  timers.set_date(94_723_200 * second)
  expect timers.put_off(a, 300 * second)
  timers.set_date(28_800 * second)
  expect timers.time_left(a) == 82_800 * second
  expect run_until(edit timers, 90_000) == [(90_000, [('A', 111_600, 0)])]
}

// It repeats every 10 s. The date is 1,000 s, and it owes 1,010 s and is held until 1,020 s.
fn hold_for_the_radio(edit timers: Timers<Char>) -> TimerId {
  id = timers.start_at(:wall, 0, 'A', period: 10 * second)
  timers.set_date(1000 * second)
  expect run_until(edit timers, 0) == [(0, [('A', 0, 100)])]
  expect timers.put_off(id, 20 * second)
  id
}

test "an appointment that goes back is still held for the time that it had left" {
  var timers = Timers<Char>.new(limits, 1)
  a = hold_for_the_radio(edit timers)
  timers.set_date(989 * second)
  expect timers.time_left(a) == 20 * second
  expect run_until(edit timers, 21) == [(20, [('A', 990, 1)]), (21, [('A', 1010, 0)])]
}

test "a hold is only left alone if it ends within two periods of the new date" {
  (date, left) = each((1000 * second, 20), (1000 * second - 1, 15))
  var timers = Timers<Char>.new(limits, 1)
  a = hold_for_the_radio(edit timers)
  expect run_until(edit timers, 5).is_empty()
  timers.set_date(date)
  expect timers.time_left(a) == left * second
}

test "a sleep and the firing go by the time that a hold kept" {
  var timers = Timers<Char>.new(limits, 1)
  a = hold_for_the_radio(edit timers)
  expect run_until(edit timers, 5).is_empty()
  timers.set_date(500 * second)
  expect timers.time_left(a) == 15 * second and sleep_for(edit timers, 0) == 15 * second
  expect run_until(edit timers, 20) == [(20, [('A', 500, 1)])]
}

test "a hold that had run out doesn't come back with the date" {
  var timers = Timers<Char>.new(limits, 1)
  a = hold_for_the_radio(edit timers)
  Simulation.stay_busy(25_000)
  timers.set_date(503 * second)
  expect timers.time_left(a) == 7 * second

  // The alarm rang while interrupts were masked.
  expect run_until(edit timers, 32) == [(25, []), (32, [('A', 510, 0)])]
}

// It goes back to 990 s, and then to 960 s. If it's no longer held, nothing keeps it from that.
test "a hold ends if it would last no later than the next deadline" {
  (date, left) = each((985 * second, 0), (985 * second + 1, 5 * second))
  var timers = Timers<Char>.new(limits, 1)
  a = hold_for_the_radio(edit timers)
  expect run_until(edit timers, 15).is_empty()
  timers.set_date(date)
  expect timers.time_left(a) == 5 * second
  timers.set_date(960 * second)
  expect timers.time_left(a) == left
}

// It owes 1,600 s, and is held until 1,730 s. It goes back for a date before 1,400 s.
test "a new date only moves a hold if it would leave more than two periods to go" {
  (date, left, beat) = each(
    (9000, 0, ('A', 1600, 74)),
    (1800, 0, ('A', 1600, 2)),
    (1700, 30, ('A', 1600, 1)),
    (1530, 200, ('A', 1600, 1)),
    (1499, 180, ('A', 1600, 0)),
    (1400, 200, ('A', 1600, 0)),
    (1399, 180, ('A', 1400, 1)),
    (0, 1000, ('A', 1000, 0)),
  )

  var timers = Timers<Char>.new(limits, 1)
  a = start_appointment(edit timers, 'A')
  expect jump_to(edit timers, 1550) == [('A', 1000, 5)]
  expect timers.put_off(a, 180 * second)
  timers.set_date(date * second)
  expect timers.time_left(a) == left * second
  expect run_until(edit timers, left) == [(left, [beat])]
}

test "an appointment that goes back is still held, if that's within two periods of its first" {
  var timers = Timers<Char>.new(limits, 1)
  a = start_appointment(edit timers, 'A')
  expect jump_to(edit timers, 1000) == [('A', 1000, 0)]
  expect timers.put_off(a, 150 * second)
  timers.set_date(500 * second)
  expect run_until(edit timers, 700) == [(650, [('A', 1000, 1)]), (700, [('A', 1200, 0)])]
}

test "deadlines that an appointment is held past don't count as reported" {
  var timers = Timers<Char>.new(limits, 1)
  a = start_appointment(edit timers, 'A')
  expect jump_to(edit timers, 1000) == [('A', 1000, 0)]
  timers.set_date(9000 * second)
  expect timers.put_off(a, 50 * second)
  timers.set_date(950 * second)
  expect run_until(edit timers, 250) == [(150, [('A', 1100, 0)]), (250, [('A', 1200, 0)])]
}

test "a put-off that ends no later than the next deadline makes no hold" {
  (delay, left, missed) = each((10, 1, 0), (11, 11, 1))
  var timers = Timers<Char>.new(limits, 1)
  a = timers.start_at(:wall, 0, 'A', period: 10 * second)
  expect jump_to(edit timers, 1000) == [('A', 0, 100)]
  expect timers.put_off(a, delay * second)
  timers.set_date(989 * second)
  expect timers.time_left(a) == left * second
  expect run_until(edit timers, left) == [(left, [('A', 990, missed)])]
  expect timers.now(:wall) == (989 + left) * second
}

test "a hold that keeps its time keeps its slack" {
  var timers = Timers<Char>.new(limits, 1)
  a = timers.start_at(:wall, 0, 'A', period: 10 * second, slack: 3 * second)
  expect jump_to(edit timers, 1000) == [('A', 0, 100)]
  expect timers.put_off(a, 20 * second)
  timers.set_date(989 * second)
  expect timers.time_left(a) == 20 * second and sleep_for(edit timers, 0) == 23 * second
  expect run_until(edit timers, 23) == [(23, [('A', 990, 2)])]
  expect timers.now(:wall) == 1012 * second and timers.time_left(a) == 8 * second
}
