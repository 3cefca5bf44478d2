// This file is only here for its claims, and the package's users can't import it.

import ./core/clocks { Clocks }
import ./hardware { Hardware, Limits, Ticks }
import ./simulator { Board, Simulation }
import ./tickless { ClockId, Nanos, Period, TimerId, Timers }

// Makes each call that the core has, apart from `new`. The claim is here and not on those methods,
// where it would also forbid a user's own closures and driver to allocate.
pub fn make_every_call(
  edit timers: Timers<Int>,
  edit board: Board,
  clock: ClockId,
  time: Nanos,
  period: Period?,
  slack: Nanos,
  wakes: Bool,
) {
  claim never allocates

  with Hardware = edit board {
    timers.set_date(timers.now(clock))
    _ = timers.time_left(timers.start_at(clock, time, 0, period, slack, wakes))
    _ = timers.cancel(timers.start_after(clock, time, 0, period, slack, wakes))
    _ = timers.put_off(timers.start_at(clock, 0, 0, period, slack, wakes), time)
    timers.handle_interrupt(_ => {})
    timers.sleep(_ => time)
  }
}

// Whatever the date is set to, a relative timer on any clock has its whole delay to go, less at
// most the time that these calls took.
pub fn set_date_during_delay(
  edit timers: Timers<Int>,
  clock: ClockId,
  delay: Nanos,
  date: Nanos,
) -> Nanos? {
  claim if succeeds {
    result is some(left) and delay - time_between(old timers, timers) <= left <= delay
  }

  timer = timers.start_after(clock, delay, 0)
  timers.set_date(date)
  timers.time_left(timer)
}

// An appointment has as long to go as its deadline is after the new date, less the same.
pub fn set_date_before_appointment(
  edit timers: Timers<Int>,
  deadline: Nanos,
  date: Nanos,
) -> Nanos? {
  spec wait = max(deadline - date, 0)
  claim if succeeds {
    result is some(left) and wait - time_between(old timers, timers) <= left <= wait
  }

  timer = timers.start_at(:wall, deadline, 0)
  timers.set_date(date)
  timers.time_left(timer)
}

// A timer that's been put off has at least the delay to go, less the time that these calls took.
pub fn put_off_and_ask(edit timers: Timers<Int>, id: TimerId, delay: Nanos) -> Nanos? {
  claim if succeeds and (old timers).schedule_of(id) is not none {
    result is some(left) and left >= delay - time_between(old timers, timers)
  }

  _ = timers.put_off(id, delay)
  timers.time_left(id)
}

// Whatever date is accepted, relative timers count a sleep that ends within 50 years of boot.
pub fn set_date_before_sleep(edit timers: Timers<Int>, date: Nanos, time: Nanos) {
  spec fifty_years = 50 * 365 * 86_400 * 1_000_000_000
  claim every tickless.suspend(_, _) returned slept {
    if succeeds {
      timers.clocks.now(:boot)
        == (old timers).clocks.now(:boot) + time_between(old timers, timers) + slept
    } else {
      timers.clocks.now(:boot) + slept > fifty_years
    }
  }

  timers.set_date(date)
  timers.sleep(_ => time)
}

spec fn time_between(before: Timers<Int>, later: Timers<Int>) -> Int {
  later.clocks.now(:steady) - before.clocks.now(:steady)
}

// The clocks show the exact time that has passed on a board, however often its counter wraps, so
// long as they're read within each turn.
pub fn keep_time(limits: Limits, counter: u64, gaps: [Ticks], clock: ClockId) -> Nanos {
  proved require every gap in gaps { gap < 1 << limits.counter_bits }
  claim result == gaps.sum() * 1_000_000_000 / limits.ticks_per_second

  var board = Board.new(limits, counter)
  var timers = with Hardware = edit board { Timers<Int>.new(limits, 0) }
  var now: Nanos = 0
  for done, gap in gaps {
    invariant board.limits == limits and timers.clocks.counter_bits == limits.counter_bits
    invariant timers.clocks.rate == limits.ticks_per_second
    invariant timers.clocks.last_reading == board.counter & limits.counter_mask()
    invariant timers.clocks.ticks == gaps[..done].sum()
    invariant now == timers.clocks.now(clock) == timers.clocks.now(:steady)

    spec before = timers.clocks
    spec reading = board.counter
    with Hardware, Simulation = edit board {
      Simulation.stay_busy(gap)
      now = timers.now(clock)
    }

    proof gap_is_counted(limits, reading, gap, before, timers.clocks)
  }

  now
}

proof fn gap_is_counted(limits: Limits, counter: u64, gap: Ticks, before: Clocks, later: Clocks) {
  spec turn = 1 << limits.counter_bits

  require before.counter_bits == limits.counter_bits, gap < turn, later.has_counted_from(before)
  require before.last_reading == counter & limits.counter_mask()
  require later.last_reading == (counter +% gap) & limits.counter_mask()

  claim later.ticks == before.ticks + gap

  prove (before.last_reading + gap) % turn == later.last_reading % turn
  unfold later.has_counted_from(before)
}
