// Canceling takes logarithmic time. This compares two sizes on the same machine, so that it doesn't
// matter how fast that is, and takes the best of many short rounds, so that it can be busy too.

import random
import tickless { TimerId, Timers }
import tickless/hardware { Hardware, Limits }
import tickless/simulator { Board }

const limits = Limits {
  ticks_per_second: 1_000_000,
  counter_bits: 32,
  min_delay: 5,
  max_delay: 1 << 24,
}

const few = 1024
const many = 524_288

// With `many` timers, logarithmic time is about twice as long as with `few`, or some more for the
// cache. Linear time is 512 times as long.
const most_slowdown = 25

const rounds = 20
const cancels_per_round = 512  // The clock only shows microseconds.

// A search is slow at one end or the other, and only the earliest timer moves the alarm.
type Victims = earliest | middle | latest

fn main() {
  with Hardware = Board.new(limits) {
    for victims in Victims.all {
      (short, long) = (best_time(few, victims), best_time(many, victims))
      Console.print("{victims.name}: {short} among {few} timers, and {long} among {many}")
      if long > max(short, 1us) * most_slowdown { panic("canceling isn't logarithmic") }
    }
  }
}

// The least time that a round of cancels takes, among `count` timers whose deadlines are their
// tags.
fn best_time(count: Size, victims: Victims) -> Duration {
  var timers = Timers<Int>.new(limits, count), rng = random.new(1)
  var deadlines = List.filled_by(count, deadline => deadline)
  rng.shuffle(edit deadlines)

  first = (count - cancels_per_round) * Int(victims) / 2
  var ids = List<TimerId>()
  for deadline in deadlines {
    if not first <= deadline < first + cancels_per_round { _ = start(edit timers, deadline) }
  }

  var best = 1h
  for _ in 0..rounds {
    ids.clear()
    for deadline in first..first + cancels_per_round { ids.push(start(edit timers, deadline)) }

    began = Clock.monotonic()
    for id in ids {
      if not timers.cancel(id) { panic("a timer was lost") }
    }

    best = min(best, Clock.monotonic() - began)
  }

  best
}

fn start(edit timers: Timers<Int>, deadline: Int) -> TimerId {
  timers.start_at(:steady, deadline, deadline) catch _ { panic("there's room for each timer") }
}
