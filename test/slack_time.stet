// Starting, putting off, canceling and firing take logarithmic time, whatever the slacks. As
// cancel_time.stet does, this compares two sizes on the same machine, and takes the best of many
// short rounds.

import random
import tickless { TimerId, Timers }
import tickless/hardware { Hardware, Limits }
import tickless/simulator { Board }

const limits = Limits {
  ticks_per_second: 1_000_000,
  counter_bits: 32,
  min_delay: 5,
  max_delay: 1 << 24,
}

const few = 1024
const many = 524_288
const most_slowdown = 25  // Linear time would be 512 times as long.
const rounds = 20
const calls_per_round = 512

// A search for the first urgent timer would have to pass all of the others in each of these.
type Crowd = last_is_urgent_first | none_is_ever_urgent | none_wakes

data Costs {
  start: Duration = 1h,
  cancel: Duration = 1h,
  fire: Duration = 1h,
  put_off: Duration = 1h,
}

fn main() {
  with Hardware = Board.new(limits) {
    for crowd in Crowd.all {
      (short, long) = (best_times(few, crowd), best_times(many, crowd))
      Console.print("{crowd.name}: {short} among {few} timers, and {long} among {many}")
      compare(short.start, long.start)
      compare(short.cancel, long.cancel)
      compare(short.fire, long.fire)
      compare(short.put_off, long.put_off)
    }
  }
}

fn compare(short: Duration, long: Duration) {
  if long > max(short, 1us) * most_slowdown { panic("a call isn't logarithmic") }
}

fn timed(work: fn()) -> Duration {
  began = Clock.monotonic()
  work()
  Clock.monotonic() - began
}

// The crowd's deadlines are from 1 to `count`, and the clock stays at 0.
fn best_times(count: Size, crowd: Crowd) -> Costs {
  var timers = Timers<Int>.new(limits, count + calls_per_round), rng = random.new(1)
  var deadlines = List.filled_by(count, at => at + 1), best = Costs {}
  rng.shuffle(edit deadlines)
  for deadline in deadlines {
    slack = if crowd is :none_is_ever_urgent { Int.max_value() } else { 10 * count - 2 * deadline }
    _ = start(edit timers, deadline, slack, wakes: crowd is not :none_wakes)
  }

  for _ in 0..rounds {
    // Each of these is the last to be due and the first to be urgent, so it moves the alarm.
    var ids = List<TimerId>()
    starting = timed(
      () => for at in 0..calls_per_round {
        ids.push(start(edit timers, count + 1 + at, 2 * (calls_per_round - at), wakes: true))
      }
    )

    canceling = timed(
      () => for id in reverse ids {
        if not timers.cancel(id) { panic("a timer was lost") }
      }
    )

    firing = timed(() => for _ in 0..calls_per_round { fire_one(edit timers) })
    putting_off = time_putting_off(edit timers, count)
    best = Costs {
      start: min(best.start, starting),
      cancel: min(best.cancel, canceling),
      fire: min(best.fire, firing),
      put_off: min(best.put_off, putting_off),
    }
  }

  best
}

// Each timer is the first to be urgent, and goes from the top of the heap to behind the crowd.
fn time_putting_off(edit timers: Timers<Int>, count: Size) -> Duration {
  var ids = List<TimerId>()
  for at in 0..calls_per_round { ids.push(start(edit timers, 0, at + 1, wakes: true)) }

  took = timed(
    () => for id in ids {
      is_pending = timers.put_off(id, count + 1) catch _ { panic("that delay is in range") }
      if not is_pending { panic("a timer was lost") }
    }
  )

  for id in ids { _ = timers.cancel(id) }
  took
}

// Starts a timer that's due, sleeps while it is, and collects it.
fn fire_one(edit timers: Timers<Int>) {
  _ = start(edit timers, 0, Int.max_value(), wakes: false)
  timers.sleep(_ => 0) catch _ { panic("an empty sleep is in range") }

  var fired = 0
  timers.handle_interrupt(_ => fired += 1)
  if fired != 1 { panic("just one timer was due") }
}

fn start(edit timers: Timers<Int>, deadline: Int, slack: Int, wakes: Bool) -> TimerId {
  timers.start_at(:boot, deadline, 0, slack: slack, wakes: wakes) catch _ {
    panic("there's room for each timer")
  }
}
