// Runs random histories on drivers of any speed, and compares the core's clocks with the board's
// true count of ticks.

import random { Rng }
import tickless { ClockId, TimerId, Timers }
import tickless/hardware { Hardware, Limits, Ticks }
import tickless/simulator { Board, Simulation }
import ./helpers { SlowDriver, ms }

const capacity = 4

// No driver here is so slow that the 8-bit counter could turn between two readings.
type DriverTime = Ticks where it <= 30

data Pending { id: TimerId, clock: ClockId, deadline: Int, wakes: Bool }

type Truth {
  limits: Limits,
  driver: SlowDriver,
  pending: List<Pending> = [],
  // The time awake that the core can't see, which is its first reading and one for each sleep.
  unseen: Int,
  slept: Int = 0,
  date_change: Int = 0,
}

fn SlowDriver.time_to_read(self) -> Int { Int(@read_time) * ms }

fn Truth.now(self, clock: ClockId) -> Int {
  steady = Int(Simulation.elapsed()) * ms - @unseen
  match clock {
    :steady => steady
    :boot => steady + @slept
    :wall => steady + @slept + @date_change
  }
}

fn Truth.wait(self, timer: Pending) -> Int { max(timer.deadline - @now(timer.clock), 0) }

fn start(edit timers: Timers<Int>, edit truth: Truth, edit rng: Rng) {
  if truth.pending.size == capacity { return }
  clock = ClockId.all[rng.below(3)]
  deadline = truth.now(clock) + rng.below(300) * ms
  wakes = rng.chance(0.7)
  id = timers.start_at(clock, deadline, 0, wakes: wakes)
  truth.pending.push(Pending { id, clock, deadline, wakes })
}

fn cancel(edit timers: Timers<Int>, edit truth: Truth) {
  timer = truth.pending.pop() else return
  expect timers.cancel(timer.id)
}

// A call counts from the end of its first reading.
fn put_off(edit timers: Timers<Int>, edit truth: Truth, delay: Int) {
  var timer = truth.pending.pop() else return
  timer.deadline = max(timer.deadline, truth.now(timer.clock) + truth.driver.time_to_read() + delay)
  expect timers.put_off(timer.id, delay)
  truth.pending.push(timer)
}

fn set_date(edit timers: Timers<Int>, edit truth: Truth, step: Int) {
  date = max(truth.now(:wall) + step, 0)
  truth.date_change += date - truth.now(:wall) - truth.driver.time_to_read()
  timers.set_date(date)
}

fn interrupt(edit timers: Timers<Int>, edit truth: Truth) {
  timers.handle_interrupt(firing => {
    at = truth.pending.find_where(timer => timer.id == firing.timer) else panic("it had ended")
    expect truth.wait(truth.pending.remove(at)) == 0
  })
}

fn sleep(edit timers: Timers<Int>, edit truth: Truth, edit rng: Rng) {
  reported = rng.below(50) * ms + truth.driver.time_to_read()
  var has_slept = false
  timers.sleep(longest => {
    wakers = truth.pending.filter(timer => timer.wakes and timer.clock != :steady)
    expect longest == wakers.map(timer => truth.wait(timer)).min()
    expect truth.pending.all(timer => truth.wait(timer) > 0)
    Simulation.cut_power(rng.next())
    has_slept = true
    reported
  })

  if has_slept {
    truth.slept += reported
    truth.unseen += truth.driver.time_to_read()
  } else {
    // An alarm from an earlier call is late by the time that it took to set.
    expect truth.pending.any(timer => truth.wait(timer) == 0)
    expect Simulation.wait_for_interrupt(truth.limits.min_delay + truth.driver.set_time)
    interrupt(edit timers, edit truth)
  }
}

test "however slow the driver is, the clocks and each sleep allow for its time" (
  read_time: DriverTime,
  set_time: DriverTime,
  stop_time: DriverTime,
  seed: u32,
) {
  limits = Limits { ticks_per_second: 1000, counter_bits: each(8, 64), min_delay: 3, max_delay: 90 }
  driver = SlowDriver { read_time, set_time, stop_time }
  var rng = random.new(seed)
  with Hardware, Simulation = Board.new(limits, counter: rng.next()), Hardware = driver {
    var timers = Timers<Int>.new(limits, capacity)
    var truth = Truth { limits, driver, unseen: driver.time_to_read() }
    for _ in 0..100 {
      match rng.below(8) {
        0 | 1 => start(edit timers, edit truth, edit rng)
        2 => cancel(edit timers, edit truth)
        3 => put_off(edit timers, edit truth, rng.below(200) * ms)
        4 => set_date(edit timers, edit truth, rng.between(-100, 100) * ms)
        else => sleep(edit timers, edit truth, edit rng)
      }

      if Simulation.wait_for_interrupt(u64(rng.below(20))) { interrupt(edit timers, edit truth) }
      clock = ClockId.all[rng.below(3)]
      now = timers.now(clock)
      expect now == truth.now(clock)
    }
  }
}
