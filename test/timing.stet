// How the scripts beside this check that a call takes logarithmic time. They compare two sizes of
// crowd on the same machine, so that it doesn't matter how fast that is, and take the best of many
// short rounds, so that it can be busy too.

import random
import tickless { ClockId, Nanos, Period, TimerId, Timers }
import tickless/hardware { Limits }

pub const limits = Limits {
  ticks_per_second: 1_000_000,
  counter_bits: 32,
  min_delay: 5,
  max_delay: 1 << 24,
}

const few = 1024
pub const many = 524_288

// With `many` timers, logarithmic time is about twice as long as with `few`, or some more for the
// cache. Linear time is 512 times as long.
const most_slowdown = 25

const rounds = 20
pub const calls_per_round = 512  // The clock only shows microseconds.

// A core whose clocks stay at 0. `ids` has the timers that it was made with, in a random order.
pub type Crowd {
  pub readonly size: Size,
  pub timers: Timers<Int>,
  pub readonly ids: List<TimerId> = [],
}

// `make` gives a crowd of each size, and `time_round` is given it with the number of each round.
pub fn expect_logarithmic(
  name: Str,
  make: fn(Size) -> Crowd,
  time_round: fn(edit Crowd, Int) -> Duration,
) {
  (short, long) = (best_time(make(few), time_round), best_time(make(many), time_round))
  Console.print("{name}: {short} among {few} timers, and {long} among {many}")
  if long > max(short, 1us) * most_slowdown { panic("that call isn't logarithmic") }
}

fn best_time(take crowd: Crowd, time_round: fn(edit Crowd, Int) -> Duration) -> Duration {
  var best = 1h
  for round in 0..rounds { best = min(best, time_round(edit crowd, round)) }
  best
}

pub fn timed(work: fn()) -> Duration {
  began = Clock.monotonic()
  work()
  Clock.monotonic() - began
}

// What to start a timer with.
pub data Plan {
  clock: ClockId,
  deadline: Nanos,
  period: Period? = none,
  slack: Nanos = 0,
  wakes: Bool = true,
}

// Starts the timer that's planned for each number below `size`, if any, in a random order. The core
// has room for `spare` more.
pub fn Crowd.new(size: Size, spare: Size, plan_for: fn(Int) -> Plan?) -> Crowd {
  var crowd = Crowd { size, timers: Timers<Int>.new(limits, size + spare) }, rng = random.new(1)
  var numbers = List.filled_by(size, number => number)
  rng.shuffle(edit numbers)
  for number in numbers {
    plan = plan_for(number) else continue
    crowd.ids.push(crowd.start(plan))
  }

  rng.shuffle(edit crowd.ids)
  crowd
}

pub fn Crowd.start(edit self, plan: Plan) -> TimerId {
  Plan { clock, deadline, period, slack, wakes } = plan
  @timers.start_at(clock, deadline, 0, period, slack, wakes) catch _ {
    panic("there's room for each timer")
  }
}

// Starts a round's worth of timers, in order.
pub fn Crowd.start_round(edit self, plan_for: fn(Int) -> Plan) -> List<TimerId> {
  var ids = List<TimerId>()
  for at in 0..calls_per_round { ids.push(@start(plan_for(at))) }
  ids
}

pub fn Crowd.cancel(edit self, ids: [TimerId]) {
  for id in ids {
    if not @timers.cancel(id) { panic("a timer was lost") }
  }
}

pub fn Crowd.put_off(edit self, ids: [TimerId], delay: Nanos) {
  for id in ids {
    is_pending = @timers.put_off(id, delay) catch _ { panic("that delay is in range") }
    if not is_pending { panic("a timer was lost") }
  }
}
