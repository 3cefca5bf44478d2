// Times each operation with more and more timers pending, on the simulated board. It also checks
// that the timers fire in order and on time.

import random { Rng }
import tickless { Period, TimerId, Timers }
import tickless/hardware { Hardware, Limits }
import tickless/simulator { Board, Simulation }

const limits = Limits {
  ticks_per_second: 19_200_000,
  counter_bits: 32,
  min_delay: 20,
  max_delay: 1 << 24,
}

const span = 800_000_000  // The deadlines are spread over this long, which one alarm can cover.
const calls_per_size = 2_000_000

// The minimum delay is 1,042 ns, and a deadline can be up to 53 ns short of a tick.
const most_lateness = 1095

data Costs {
  start: Duration = 0s,
  put_off: Duration = 0s,
  cancel: Duration = 0s,
  fire: Duration = 0s,
  repeat: Duration = 0s,
}

fn main() {
  with Hardware, Simulation = Board.new(limits) {
    Console.print("Reading a clock takes {time_readings()} ns.")
    Console.print("   timers   start put off  cancel    fire  repeat  (ns each)")
    for count in [10, 1000, 100_000, 1_000_000] {
      Costs { start, put_off, cancel, fire, repeat } = time_timers(count)
      cells = [start, put_off, cancel, fire, repeat].map(total => "{per_call(total)}".pad_start(8))
      Console.print(count.with_commas().pad_start(9) + cells.join(""))
    }
  }
}

fn per_call(total: Duration) -> Int { total.micros() * 1000 / calls_per_size }

fn timed(work: fn()) -> Duration {
  start = Clock.monotonic()
  work()
  Clock.monotonic() - start
}

fn time_readings() -> Int {
  var timers = Timers<Int>.new(limits, 0), last = 0
  per_call(
    timed(
      () => for _ in 0..calls_per_size {
        Simulation.stay_busy(7)
        now = timers.now(:steady)
        if now <= last { panic("the clock didn't go on") }
        last = now
      }
    )
  )
}

fn time_timers(count: Size) -> Costs {
  var timers = Timers<Int>.new(limits, count), rng = random.new(1), costs = Costs {}
  var ids = List<TimerId>()
  for _ in 0..calls_per_size / count {
    costs.start += timed(() => start_timers(edit timers, edit ids, edit rng, count, none))
    rng.shuffle(edit ids)
    costs.put_off += timed(() => put_timers_off(edit timers, ids, edit rng))
    costs.cancel += timed(() => cancel_timers(edit timers, ids))

    start_timers(edit timers, edit ids, edit rng, count, none)
    costs.fire += timed(() => fire_timers(edit timers, count))
  }

  start_timers(edit timers, edit ids, edit rng, count, span)
  costs.repeat = timed(() => fire_timers(edit timers, calls_per_size))
  costs
}

fn start_timers(
  edit timers: Timers<Int>,
  edit ids: List<TimerId>,
  edit rng: Rng,
  count: Size,
  period: Period?,
) {
  ids.clear()
  for tag in 0..count {
    ids.push(timers.start_after(:steady, rng.below(span), tag, period) catch _ {
      panic("there's room for each timer")
    })
  }
}

// Each new time is after all of the deadlines, so each call moves its timer.
fn put_timers_off(edit timers: Timers<Int>, ids: [TimerId], edit rng: Rng) {
  for id in ids {
    is_pending = timers.put_off(id, span + rng.below(span)) catch _ {
      panic("that delay is in range")
    }

    if not is_pending { panic("a timer was lost") }
  }
}

fn cancel_timers(edit timers: Timers<Int>, ids: [TimerId]) {
  for id in ids {
    if not timers.cancel(id) { panic("a timer was lost") }
  }
}

fn fire_timers(edit timers: Timers<Int>, count: Size) {
  var fired = 0, last_deadline = 0
  while fired < count {
    if not Simulation.wait_for_interrupt(limits.max_delay) { panic("the alarm wasn't set") }
    timers.handle_interrupt(firing => {
      if firing.deadline < last_deadline { panic("a timer fired out of order") }
      if not 0 <= firing.now - firing.deadline <= most_lateness { panic("a timer wasn't on time") }
      last_deadline = firing.deadline
      fired += 1
    })
  }
}
