// What becomes of repeating appointments when the date is set back.

import tickless { Firing, Nanos, Timers }
import tickless/hardware { Hardware, Limits }
import tickless/simulator { Board, Simulation }

const limits = Limits { ticks_per_second: 1000, counter_bits: 16, min_delay: 0, max_delay: 30_000 }
const second = 1_000_000_000

with Hardware, Simulation = Board.new(limits)

// The tag, the deadline in seconds and the missed periods of a firing.
type Beat = (Char, Int, Int)

fn beat_of(firing: Firing<Char>) -> Beat {
  expect firing.deadline % second == 0
  (firing.tag, firing.deadline / second, firing.missed)
}

fn interrupt(edit timers: Timers<Char>) -> List<Beat> {
  var beats = List<Beat>()
  timers.handle_interrupt(firing => beats.push(beat_of(firing)))
  beats
}

// Expects the alarm to have rung by now, and handles it.
fn ring(edit timers: Timers<Char>) -> List<Beat> {
  expect Simulation.wait_for_interrupt(0)
  interrupt(edit timers)
}

fn jump_to(edit timers: Timers<Char>, seconds: Int) -> List<Beat> {
  timers.set_date(seconds * second)
  ring(edit timers)
}

test "a daily appointment comes back when a date three years ahead is put right" {
  var timers = Timers<Char>.new(limits, 1)
  daily = timers.start_at(:wall, 1_799_218_800 * second, 'A', period: 86_400 * second)
  expect jump_to(edit timers, 1_893_931_200) == [('A', 1_799_218_800, 1096)]

  timers.set_date(1_799_236_800 * second)
  expect timers.time_left(daily) == 68_400 * second

  var asked: Nanos? = none
  timers.sleep(longest => {
    asked = longest
    68_400 * second
  })

  expect asked == 68_400 * second
  expect ring(edit timers) == [('A', 1_799_305_200, 0)]
  expect timers.time_left(daily) == 86_400 * second
}
