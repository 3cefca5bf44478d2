// Putting off takes logarithmic time, wherever its timer is in the crowd. As cancel_time.stet does,
// this compares two sizes on the same machine, and takes the best of many short rounds.

import random
import tickless { Period, TimerId, Timers }
import tickless/hardware { Hardware, Limits }
import tickless/simulator { Board }

const limits = Limits {
  ticks_per_second: 1_000_000,
  counter_bits: 32,
  min_delay: 5,
  max_delay: 1 << 24,
}

const few = 1024
const many = 524_288
const most_slowdown = 25  // Linear time would be 512 times as long.
const rounds = 20
const calls_per_round = 512

type Crowd = one_shot | repeating | with_slack

fn main() {
  with Hardware = Board.new(limits) {
    for crowd in Crowd.all {
      (short, long) = (best_time(few, crowd), best_time(many, crowd))
      Console.print("{crowd.name}: {short} among {few} timers, and {long} among {many}")
      if long > max(short, 1us) * most_slowdown { panic("putting off isn't logarithmic") }
    }
  }
}

// The crowd's deadlines are below `count`, and the clock stays at 0. The victims are drawn from all
// of it, so a search is slow whichever end it starts from. Each round moves the same ones again, so
// that the best doesn't time the cache.
fn best_time(count: Size, crowd: Crowd) -> Duration {
  var timers = Timers<Int>.new(limits, count), rng = random.new(1), ids = List<TimerId>()
  var deadlines = List.filled_by(count, deadline => deadline)
  rng.shuffle(edit deadlines)
  for deadline in deadlines { ids.push(start(edit timers, deadline, crowd)) }
  rng.shuffle(edit ids)

  var best = 1h
  for round in 0..rounds {
    began = Clock.monotonic()
    for id in ids[..calls_per_round] {
      is_pending = timers.put_off(id, count + round) catch _ { panic("that delay is in range") }
      if not is_pending { panic("a timer was lost") }
    }

    best = min(best, Clock.monotonic() - began)
  }

  best
}

fn start(edit timers: Timers<Int>, deadline: Int, crowd: Crowd) -> TimerId {
  period: Period? = if crowd is :repeating { many } else { none }
  slack = if crowd is :with_slack { many } else { 0 }
  timers.start_at(:wall, deadline, 0, period, slack) catch _ {
    panic("there's room for each timer")
  }
}
