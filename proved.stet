// This file is only here for its claim, and the package's users can't import it.

import ./hardware { Hardware }
import ./simulator { Board }
import ./tickless { ClockId, Nanos, Period, Timers }

// Makes each call that the core has, apart from `new`. The claim is here and not on those methods,
// where it would also forbid a user's own closures and driver to allocate.
pub fn make_every_call(
  edit timers: Timers<Int>,
  edit board: Board,
  clock: ClockId,
  time: Nanos,
  period: Period?,
) {
  claim never allocates

  with Hardware = edit board {
    timers.set_date(timers.now(clock))
    _ = timers.time_left(timers.start_at(clock, time, 0, period))
    _ = timers.cancel(timers.start_after(clock, time, 0, period))
    timers.handle_interrupt(_ => {})
    timers.sleep(_ => time)
  }
}
