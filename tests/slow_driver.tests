// Drivers that take time. On a real board, it doesn't stand still while the core works.

import random { Rng }
import tickless { ClockId, Period, TimerId, Timers }
import tickless/hardware { Hardware, Limits, Ticks }
import tickless/simulator { Board, Simulation }
import ./helpers {
  SlowDriver, expect_no_sleep, interrupt, limits, ms, readings, run_until, second, sleep_for,
}

// A tick is a millisecond, and a few slow operations are a good part of the counter's turn.
const small = Limits { ticks_per_second: 1000, counter_bits: 8, min_delay: 2, max_delay: 50 }

test "a timer that falls due while the alarm is being set still fires" (deadlines: [u8; 6]) {
  access_time: Ticks = each(1, 3)
  driver = SlowDriver { read_time: access_time, set_time: access_time }
  with Hardware, Simulation = Board.new(small), Hardware = driver {
    var timers = Timers<u8>.new(small, 6), fired = List<u8>()
    for deadline in deadlines { _ = timers.start_at(:steady, Int(deadline) * ms, deadline) }
    while Simulation.elapsed() < 400 {
      expect Simulation.wait_for_interrupt(small.max_delay)
      timers.handle_interrupt(firing => {
        expect Simulation.elapsed() >= firing.tag
        fired.push(firing.tag)
      })
    }

    expect fired == deadlines.sorted()
  }
}

test "the alarm is late by the time that the driver takes to set it" {
  set_time: Ticks = each(0, 1, 5)
  with Hardware, Simulation = Board.new(small), Hardware = SlowDriver { set_time } {
    var timers = Timers<u8>.new(small, 1)
    _ = timers.start_at(:steady, 20 * ms, 0)
    expect Simulation.wait_for_interrupt(small.max_delay) and Simulation.elapsed() == 20 + set_time
  }
}

test "an interrupt may be late by under half a turn, less the time that the driver takes" {
  access_time: Ticks = each(0, 1, 3)
  long_alarm = Limits { ..small, max_delay: 255 }
  driver = SlowDriver { read_time: access_time, set_time: access_time }
  with Hardware, Simulation = Board.new(long_alarm), Hardware = driver {
    var timers = Timers<u8>.new(long_alarm, 0)
    expect Simulation.wait_for_interrupt(long_alarm.max_delay)
    Simulation.stay_busy(127 - 2 * access_time)
    timers.handle_interrupt(_ => {})

    // The clocks started at the end of the first access.
    now = timers.now(:steady)
    expect now == Int(Simulation.elapsed() - access_time) * ms
  }
}

// The simulated time only passes in the driver, so the last line is what shows that the counter is
// read often enough.
test "setting the date loses no time, though its appointments outlast turns of the counter" {
  count = 600
  driver = SlowDriver { read_time: 1, set_time: 1 }
  with Hardware, Simulation = Board.new(small), Hardware = driver {
    var timers = Timers<Int>.new(small, count), fired = List<(Int, Int)>()
    for tag in 0..count { _ = timers.start_at(:wall, 0, tag, period: 100 * ms) }
    timers.set_date(1_000_000 * ms)
    timers.handle_interrupt(_ => {})

    // The date is set at the end of the first access.
    set_at = Simulation.elapsed() + 1
    timers.set_date(5000 * ms)
    took = Simulation.elapsed() - set_at
    (wall, steady) = (timers.now(:wall), timers.now(:steady))
    expect wall == (5000 + Int(took) + 1) * ms
    expect steady == Int(Simulation.elapsed() - 1) * ms

    // Each one goes back by the date that was given, however late its turn came.
    expect Simulation.wait_for_interrupt(small.min_delay)
    timers.handle_interrupt(firing => fired.push((firing.tag, firing.deadline)))
    expect fired == List.filled_by(count, tag => (tag, 5000 * ms))

    expect took >= count
  }
}

test "setting the date reads the counter at each appointment, even one that it leaves alone" {
  count = 600
  period: Period? = each(none, some(100 * ms))
  with Hardware, Simulation = Board.new(small), Hardware = SlowDriver { read_time: 1 } {
    var timers = Timers<Int>.new(small, count)
    for tag in 0..count { _ = timers.start_at(:wall, 9000 * ms, tag, period) }

    // Only readings take time, and the date is set at the end of the first.
    date = each(0, 5000, 20_000)
    set_at = Simulation.elapsed() + 1
    timers.set_date(date * ms)
    took = Simulation.elapsed() - set_at
    expect took >= count

    (wall, steady, boot) = (timers.now(:wall), timers.now(:steady), timers.now(:boot))
    expect wall == (date + Int(took) + 1) * ms
    expect steady == Int(set_at + took + 1) * ms and boot == steady + ms
  }
}

test "the time that it takes to stop the alarm is counted, and comes out of a sleep's limit" {
  with Hardware, Simulation = Board.new(limits), Hardware = SlowDriver { stop_time: 2 } {
    var timers = Timers<Char>.new(limits, 1)
    expect readings(edit timers) == [2 * ms, 2 * ms, 2 * ms]
    _ = timers.start_at(:boot, 5 * second, 'A')
    for _ in 0..1000 { timers.sleep(_ => 0) }
    expect readings(edit timers) == [2002 * ms, 2002 * ms, 2002 * ms]
    expect sleep_for(edit timers, 0) == 2996 * ms
    expect run_until(edit timers, 10) == [(5, [('A', 5, 0)])]
  }
}

test "a watch that sleeps each second keeps time for a day" {
  watch = Limits { ticks_per_second: 32_768, counter_bits: 16, min_delay: 3, max_delay: 16_384 }
  driver = SlowDriver { set_time: 2, stop_time: 2 }
  with Hardware, Simulation = Board.new(watch), Hardware = driver {
    var timers = Timers<Char>.new(watch, 0)
    for _ in 0..86_400 {
      timers.sleep(_ => {
        Simulation.cut_power(counter: 0)
        second
      })
    }

    expect Simulation.elapsed() == 345_602
    expect readings(edit timers) == [10_546_936_035, 86_410_546_936_035, 86_410_546_936_035]
  }
}

test "a sleep is skipped if a timer becomes urgent while the alarm is being stopped" {
  with Hardware, Simulation = Board.new(limits), Hardware = SlowDriver { stop_time: 2 } {
    var timers = Timers<Char>.new(limits, 1)
    _ = timers.start_at(:steady, 10 * ms, 'A')
    expect run_until(edit timers, 9, ms).is_empty()
    expect_no_sleep(edit timers)
    expect Simulation.wait_for_interrupt(100) and Simulation.elapsed() == 11
    expect interrupt(edit timers, ms) == [('A', 10, 0)]
  }
}

// The old alarm rings while it's being stopped, and some drivers take that interrupt back.
test "a sleep that's skipped after the alarm was stopped sets it again" {
  slow_alarm = Limits { ..limits, min_delay: 3 }
  with Hardware, Simulation = Board.new(slow_alarm), Hardware = SlowDriver { stop_time: 2 } {
    var timers = Timers<Char>.new(slow_alarm, 1)
    deadline = each(10, 11)
    _ = timers.start_at(each(ClockId.all), deadline * ms, 'A', wakes: each(false, true))
    expect run_until(edit timers, 9, ms).is_empty()
    expect_no_sleep(edit timers)
    expect Simulation.wait_for_interrupt(0)
    expect run_until(edit timers, 100, ms) == [(14, [('A', deadline, 0)])]
  }
}

test "a kernel with a slow counter keeps time by adding one reading to each sleep" {
  driver = SlowDriver { read_time: 1, stop_time: 2 }
  with Hardware, Simulation = Board.new(limits), Hardware = driver {
    var timers = Timers<Char>.new(limits, 0)
    for _ in 0..1000 { timers.sleep(_ => 1 * ms) }

    // The clocks started at the end of the first reading.
    now = timers.now(:boot)
    expect now == Int(Simulation.elapsed() - 1) * ms
  }
}

// The rest of this file runs random histories on drivers of any speed, and compares the core's
// clocks with the board's true count of ticks.

const capacity = 4

// No driver here is so slow that the 8-bit counter could turn between two readings.
type DriverTime = Ticks where it <= 30

data Pending { id: TimerId, clock: ClockId, deadline: Int, wakes: Bool }

type Truth {
  limits: Limits,
  driver: SlowDriver,
  pending: List<Pending> = [],
  // The time awake that the core can't see, which is its first reading and one for each sleep.
  unseen: Int,
  slept: Int = 0,
  date_change: Int = 0,
}

fn SlowDriver.time_to_read(self) -> Int { Int(@read_time) * ms }

fn Truth.now(self, clock: ClockId) -> Int {
  steady = Int(Simulation.elapsed()) * ms - @unseen
  match clock {
    :steady => steady
    :boot => steady + @slept
    :wall => steady + @slept + @date_change
  }
}

fn Truth.wait(self, timer: Pending) -> Int { max(timer.deadline - @now(timer.clock), 0) }

fn Truth.start(edit self, edit timers: Timers<Int>, edit rng: Rng) {
  if @pending.size == capacity { return }
  clock = ClockId.all[rng.below(3)]
  deadline = @now(clock) + rng.below(300) * ms
  wakes = rng.chance(0.7)
  id = timers.start_at(clock, deadline, 0, wakes: wakes)
  @pending.push(Pending { id, clock, deadline, wakes })
}

fn Truth.cancel(edit self, edit timers: Timers<Int>) {
  timer = @pending.pop() else return
  expect timers.cancel(timer.id)
}

// A call counts from the end of its first reading.
fn Truth.put_off(edit self, edit timers: Timers<Int>, delay: Int) {
  var timer = @pending.pop() else return
  timer.deadline = max(timer.deadline, @now(timer.clock) + @driver.time_to_read() + delay)
  expect timers.put_off(timer.id, delay)
  @pending.push(timer)
}

fn Truth.set_date(edit self, edit timers: Timers<Int>, step: Int) {
  date = max(@now(:wall) + step, 0)
  @date_change += date - @now(:wall) - @driver.time_to_read()
  timers.set_date(date)
}

fn Truth.interrupt(edit self, edit timers: Timers<Int>) {
  timers.handle_interrupt(firing => {
    at = @pending.find_where(timer => timer.id == firing.timer) else panic("it had ended")
    expect @wait(@pending.remove(at)) == 0
  })
}

fn Truth.sleep(edit self, edit timers: Timers<Int>, edit rng: Rng) {
  reported = rng.below(50) * ms + @driver.time_to_read()
  var has_slept = false
  timers.sleep(longest => {
    wakers = @pending.filter(timer => timer.wakes and timer.clock != :steady)
    expect longest == wakers.map(timer => @wait(timer)).min()
    expect @pending.all(timer => @wait(timer) > 0)
    Simulation.cut_power(rng.next())
    has_slept = true
    reported
  })

  if has_slept {
    @slept += reported
    @unseen += @driver.time_to_read()
  } else {
    // An alarm from an earlier call is late by the time that it took to set.
    expect @pending.any(timer => @wait(timer) == 0)
    expect Simulation.wait_for_interrupt(@limits.min_delay + @driver.set_time)
    @interrupt(edit timers)
  }
}

test "however slow the driver is, the clocks and each sleep allow for its time" (
  read_time: DriverTime,
  set_time: DriverTime,
  stop_time: DriverTime,
  seed: u32,
) {
  board = Limits { ticks_per_second: 1000, counter_bits: each(8, 64), min_delay: 3, max_delay: 90 }
  driver = SlowDriver { read_time, set_time, stop_time }
  var rng = random.new(seed)
  with Hardware, Simulation = Board.new(board, counter: rng.next()), Hardware = driver {
    var timers = Timers<Int>.new(board, capacity)
    var truth = Truth { limits: board, driver, unseen: driver.time_to_read() }
    for _ in 0..100 {
      match rng.below(8) {
        0 | 1 => truth.start(edit timers, edit rng)
        2 => truth.cancel(edit timers)
        3 => truth.put_off(edit timers, rng.below(200) * ms)
        4 => truth.set_date(edit timers, rng.between(-100, 100) * ms)
        else => truth.sleep(edit timers, edit rng)
      }

      if Simulation.wait_for_interrupt(u64(rng.below(20))) { truth.interrupt(edit timers) }
      clock = ClockId.all[rng.below(3)]
      now = timers.now(clock)
      expect now == truth.now(clock)
    }
  }
}
