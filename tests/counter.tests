// The clocks keep time however often the counter wraps.

import tickless { Timers }
import tickless/hardware { Hardware, Limits }
import tickless/simulator { Board, Simulation }
import ./helpers { collect, fired_until, ms, narrow }

with Hardware, Simulation = Board.new(narrow, counter: 250)

test "the clocks keep time while there are no timers" {
  var timers = Timers<Char>.new(narrow, 0)
  expect fired_until(edit timers, 10_000, ms).is_empty()
  expect timers.now(:steady) == 10_000 * ms
}

test "a counter of any width keeps time through its wraps while there are no timers" {
  counter_bits = each(1..=63)
  fast = Limits {
    ticks_per_second: 4_000_000_000,
    counter_bits,
    min_delay: 1,
    max_delay: u64.max_value(),
  }

  // Three turns of the widest counter would be more ticks than the core can count.
  ticks = u64(3) << min(counter_bits, 62)
  with Hardware, Simulation = Board.new(fast, counter: u64.max_value()) {
    var timers = Timers<Char>.new(fast, 0)
    while Simulation.wait_for_interrupt(ticks - Simulation.elapsed()) { _ = collect(edit timers) }
    expect timers.now(:steady) == ticks / 4
  }
}

test "firings that outlast a turn of the counter lose no time" {
  var timers = Timers<Char>.new(narrow, 20)
  for _ in 0..20 { _ = timers.start_at(:steady, 10 * ms, 'a') }
  expect Simulation.wait_for_interrupt(10)
  timers.handle_interrupt(_ => Simulation.stay_busy(50))
  expect timers.now(:steady) == 1010 * ms
}
