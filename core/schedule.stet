// The arithmetic of a repeating timer.

import ./clocks { Nanos }

pub type Period = Int where it >= 1

// `missed` counts the later deadlines that have passed too. `next` is the first that hasn't, or
// none if that's after the last time that a clock can show.
pub data CatchUp { missed: Int, next: Nanos? }

// Steps from the deadline and not from now, so that a late interrupt doesn't shift the schedule.
pub fn catch_up(deadline: Nanos, period: Period, now: Nanos) -> CatchUp {
  require deadline <= now

  // Exactly the deadlines up to now are counted, and the next is the one that follows them.
  claim deadline + result.missed * period <= now < deadline + (result.missed + 1) * period
  claim if result.next is some(next) {
    next == deadline + (result.missed + 1) * period
  } else {
    deadline + (result.missed + 1) * period > Int.max_value()
  }

  // The timer doesn't drift, fire twice for one deadline or skip one that's still to come.
  claim if result.next is some(next) {
    (next - deadline) % period == 0 and now < next <= now + period
  }

  // A timer is seldom a whole period late, so it can usually do without the division.
  late = now - deadline
  missed = if late < period { 0 } else { late / period }
  latest_passed = deadline + missed * period
  CatchUp { missed, next: latest_passed.checked_add(period) }
}
