// The arithmetic of a repeating timer.

import ./clocks { Nanos }

pub type Period = Int where it >= 1

// `missed` counts the later deadlines that have passed too. `next` is the first that hasn't, or
// none if that's after the last time that a clock can show.
pub data CatchUp { missed: Int, next: Nanos? }

// Steps from the deadline and not from now, so that a late interrupt doesn't shift the schedule.
pub fn catch_up(deadline: Nanos, period: Period, now: Nanos) -> CatchUp {
  require deadline <= now

  // Exactly the deadlines up to now are counted, and the next is the one that follows them.
  claim deadline + result.missed * period <= now < deadline + (result.missed + 1) * period
  claim if result.next is some(next) {
    next == deadline + (result.missed + 1) * period
  } else {
    deadline + (result.missed + 1) * period > Int.max_value()
  }

  // The timer doesn't drift, fire twice for one deadline or skip one that's still to come.
  claim if result.next is some(next) {
    (next - deadline) % period == 0 and now < next <= now + period
  }

  // A timer is seldom a whole period late, so it can usually do without the division.
  late = now - deadline
  missed = if late < period { 0 } else { late / period }
  latest_passed = deadline + missed * period
  CatchUp { missed, next: latest_passed.checked_add(period) }
}

// The deadline that an appointment goes back to when the date is set, or none if it keeps `next`.
// It has reported each deadline from `first` up to the one before `next`. A step back to within a
// period of that one is taken for a small correction, which mustn't ring the alarm twice.
pub fn go_back(first: Nanos, period: Period, next: Nanos, date: Nanos) -> Nanos? {
  claim (result is not none) == (next - period >= first and next - period > date + period)

  // It's the earliest deadline of the schedule that's at or after the date.
  claim if result is some(earlier) {
    max(first, date) <= earlier < next
      and (earlier - first) % period == 0
      and (earlier == first or earlier - period < date)
  }

  previous = next - period
  if previous < first or previous - date <= period { return none }
  if date <= first { first } else { date + (first - date).floor_mod(period) }
}

// The latest that a repeating appointment may be held until, while the wall clock shows this date.
// Any later, it would have more than two periods to go once the clock was at its first deadline.
pub fn latest_hold(first: Nanos, period: Period, date: Nanos) -> Nanos {
  claim result == min(max(first, date) + 2 * period, Int.max_value())

  max(first, date).saturating_add(period).saturating_add(period)
}

// When a repeating appointment's hold ends, once the wall clock is set from `old_date` to `date`.
// If a step back would leave it too long to go, it keeps the time that it had left.
pub fn carry_hold(first: Nanos, period: Period, end: Nanos, old_date: Nanos, date: Nanos) -> Nanos {
  if date >= old_date or end <= latest_hold(first, period, date) { return end }
  date + max(end - old_date, 0)
}
