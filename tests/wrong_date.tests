// What becomes of repeating appointments when the date is set back.

import tickless { Firing, Nanos, TimerId, Timers, latest_date }
import tickless/hardware { Hardware, Limits }
import tickless/simulator { Board, Simulation }

const limits = Limits { ticks_per_second: 1000, counter_bits: 16, min_delay: 0, max_delay: 30_000 }
const second = 1_000_000_000

with Hardware, Simulation = Board.new(limits)

// The tag, the deadline in seconds and the missed periods of a firing.
type Beat = (Char, Int, Int)

fn beat_of(firing: Firing<Char>) -> Beat {
  expect firing.deadline % second == 0
  (firing.tag, firing.deadline / second, firing.missed)
}

fn interrupt(edit timers: Timers<Char>) -> List<Beat> {
  var beats = List<Beat>()
  timers.handle_interrupt(firing => beats.push(beat_of(firing)))
  beats
}

// Expects the alarm to have rung by now, and handles it.
fn ring(edit timers: Timers<Char>) -> List<Beat> {
  expect Simulation.wait_for_interrupt(0)
  interrupt(edit timers)
}

fn jump_to(edit timers: Timers<Char>, seconds: Int) -> List<Beat> {
  timers.set_date(seconds * second)
  ring(edit timers)
}

fn stay_awake(edit timers: Timers<Char>, seconds: u64) -> List<Beat> {
  end = Simulation.elapsed() + seconds * limits.ticks_per_second
  var beats = List<Beat>()
  while Simulation.wait_for_interrupt(end - Simulation.elapsed()) {
    beats.append(interrupt(edit timers))
  }

  beats
}

// Its deadlines are at 1,000 s, 1,100 s and so on.
fn start_appointment(edit timers: Timers<Char>, tag: Char) -> TimerId {
  timers.start_at(:wall, 1000 * second, tag, period: 100 * second)
}

test "a daily appointment comes back when a date three years ahead is put right" {
  var timers = Timers<Char>.new(limits, 1)
  daily = timers.start_at(:wall, 1_799_218_800 * second, 'A', period: 86_400 * second)
  expect jump_to(edit timers, 1_893_931_200) == [('A', 1_799_218_800, 1096)]

  timers.set_date(1_799_236_800 * second)
  expect timers.time_left(daily) == 68_400 * second

  var asked: Nanos? = none
  timers.sleep(longest => {
    asked = longest
    68_400 * second
  })

  expect asked == 68_400 * second
  expect ring(edit timers) == [('A', 1_799_305_200, 0)]
  expect timers.time_left(daily) == 86_400 * second
}

test "a small correction doesn't ring the alarm twice" {
  var timers = Timers<Char>.new(limits, 1)
  a = start_appointment(edit timers, 'A')
  expect jump_to(edit timers, 1000) == [('A', 1000, 0)]
  timers.set_date(998 * second)
  expect timers.time_left(a) == 102 * second
  expect stay_awake(edit timers, 102) == [('A', 1100, 0)]
}

test "an appointment only goes back for a date that's over a period before what it reported" {
  var timers = Timers<Char>.new(limits, 1)
  a = start_appointment(edit timers, 'A')
  expect jump_to(edit timers, 1550) == [('A', 1000, 5)]
  timers.set_date(1400 * second)
  expect timers.time_left(a) == 200 * second

  timers.set_date(1400 * second - 1)
  expect timers.time_left(a) == 1 and not Simulation.wait_for_interrupt(0)
  Simulation.stay_busy(1)
  expect ring(edit timers) == [('A', 1400, 0)]
}

test "an appointment never goes back before its first deadline" {
  var timers = Timers<Char>.new(limits, 1)
  a = start_appointment(edit timers, 'A')
  _ = jump_to(edit timers, 1550)
  timers.set_date(250 * second)
  expect timers.time_left(a) == 750 * second
  timers.set_date(0)
  expect timers.time_left(a) == 1000 * second
  expect jump_to(edit timers, 1230) == [('A', 1000, 2)]
}

test "an appointment is due at once if the date goes back onto one of its deadlines" {
  var timers = Timers<Char>.new(limits, 1)
  a = start_appointment(edit timers, 'A')
  _ = jump_to(edit timers, 1550)
  timers.set_date(1200 * second)
  expect timers.time_left(a) == 0
  timers.sleep(_ => panic("the machine has to stay awake"))
  expect ring(edit timers) == [('A', 1200, 0)]
  expect timers.time_left(a) == 100 * second
}

test "the other timers stay as they are when an appointment goes back" {
  var timers = Timers<Char>.new(limits, 5)
  a = start_appointment(edit timers, 'A')
  b = timers.start_at(:wall, 1000 * second, 'B', period: 1000 * second)
  c = timers.start_at(:wall, 1100 * second, 'C')
  d = timers.start_at(:wall, 9000 * second, 'D')
  e = timers.start_after(:wall, 300 * second, 'E', period: 300 * second)
  expect jump_to(edit timers, 2550) == [('A', 1000, 15), ('B', 1000, 1), ('C', 1100, 0)]

  timers.set_date(1050 * second)
  expect timers.time_left(a) == 50 * second
  expect timers.time_left(b) == 1950 * second
  expect timers.time_left(c) is none
  expect timers.time_left(d) == 7950 * second
  expect timers.time_left(e) == 300 * second
}

test "an appointment that goes back keeps its id and its place in ties" {
  var timers = Timers<Char>.new(limits, 3)
  a = start_appointment(edit timers, 'A')
  _ = start_appointment(edit timers, 'B')
  _ = jump_to(edit timers, 1550)
  timers.set_date(1150 * second)
  _ = timers.start_at(:wall, 1200 * second, 'C')

  expect stay_awake(edit timers, 49).is_empty()
  Simulation.stay_busy(limits.ticks_per_second)
  expect ring(edit timers) == [('A', 1200, 0), ('B', 1200, 0), ('C', 1200, 0)]
  expect timers.cancel(a)
  expect stay_awake(edit timers, 100) == [('B', 1300, 0)]
}

test "a date that's refused brings no appointment back" {
  var timers = Timers<Char>.new(limits, 1)
  a = start_appointment(edit timers, 'A')
  _ = jump_to(edit timers, 1550)
  expect timers.set_date(latest_date + 1) fails :out_of_range
  expect timers.time_left(a) == 50 * second
}

test "deadlines that a wrong date passed aren't reported until an interrupt is handled" {
  var timers = Timers<Char>.new(limits, 1)
  a = start_appointment(edit timers, 'A')
  _ = jump_to(edit timers, 1000)
  timers.set_date(9000 * second)
  timers.set_date(950 * second)
  expect timers.time_left(a) == 150 * second
}

test "an appointment that ran out of deadlines stays ended" {
  var timers = Timers<Char>.new(limits, 1)
  a = timers.start_at(:wall, 1000 * second, 'A', period: Int.max_value())
  expect jump_to(edit timers, 1000) == [('A', 1000, 0)]
  timers.set_date(0)
  expect timers.time_left(a) is none
}
