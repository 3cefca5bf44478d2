// Runs random histories on both the core and a plain model of the spec, one tick at a time. The
// model gets its time from the simulator's true count of ticks, and never sees the counter.

import random { Rng }
import tickless { ClockId, Firing, Nanos, Period, TimerId, Timers }
import tickless/hardware { Hardware, Limits }
import tickless/simulator { Board, Simulation }

const capacity = 12
const century = 3_155_760_000 * 1_000_000_000

// The wide board is the one that never needs an interrupt just to keep going.
const wide = Limits {
  ticks_per_second: 19_200_000,
  counter_bits: 64,
  min_delay: 2,
  max_delay: 1 << 32,
}

const boards = [
  wide,
  Limits { ticks_per_second: 32_768, counter_bits: 6, min_delay: 3, max_delay: 63 },
  Limits { ticks_per_second: 1_193_182, counter_bits: 16, min_delay: 5, max_delay: 7 },
  Limits { ticks_per_second: 3, counter_bits: 3, min_delay: 4, max_delay: 4 },
  Limits { ticks_per_second: 5_400_000_000, counter_bits: 64, min_delay: 0, max_delay: 9 },
  Limits { ticks_per_second: 1_000_000_000, counter_bits: 40, min_delay: 2, max_delay: 1 << 40 },
]

// A timer's tag is its position in `ids`.
data ModelTimer {
  tag: Int,
  clock: ClockId,
  first: Int,
  deadline: Int,
  period: Int?,
  slack: Int,
  wakes: Bool,
  // The new time that a repeating timer was put off until, if it hasn't fired since.
  held_until: Int? = none,
}

fn ModelTimer.due_at(self) -> Int { max(@deadline, @held_until else 0) }

// Whether it's a repeating appointment that would have more than two periods to go, at this date or
// when the wall clock reached its first deadline.
fn ModelTimer.is_silenced(self, date: Int) -> Bool {
  @clock == :wall and @period is some(period) and @due_at() - max(date, @first) > 2 * period
}

type Model {
  limits: Limits,
  // The chance that a new timer has a slack. Half as many are told not to wake the machine.
  option_chance: F64,
  ids: List<TimerId> = [],
  pending: List<ModelTimer> = [],
  // The tag and the deadline of each one that has been fired for, or counted as missed.
  reported: Set<(Int, Int)> = Set(),
  slept: Int = 0,
  date_change: Int = 0,
  // The tick since which some timer has been urgent, with no interrupt in between.
  urgent_since: Int? = none,
  // How many ticks in a row interrupts have been masked for.
  masked: Int = 0,
}

fn tick() -> Int { Int(Simulation.elapsed()) }

fn Model.nanos(self, ticks: Int) -> Int { ticks * 1_000_000_000 / Int(@limits.ticks_per_second) }

fn Model.now(self, clock: ClockId) -> Int {
  match clock {
    :steady => @nanos(tick())
    :boot => @nanos(tick()) + @slept
    :wall => @nanos(tick()) + @slept + @date_change
  }
}

fn Model.time_left(self, timer: ModelTimer) -> Int { max(timer.due_at() - @now(timer.clock), 0) }

fn Model.time_until_urgent(self, timer: ModelTimer) -> Int {
  urgent_at = timer.due_at().checked_add(timer.slack) else Int.max_value()
  max(urgent_at - @now(timer.clock), 0)
}

fn Model.note_urgent(edit self) {
  is_urgent = @pending.any(timer => @time_until_urgent(timer) == 0)
  @urgent_since = if is_urgent { @urgent_since else tick() } else { none }
}

// Walks each schedule one period at a time, and returns the firings that are owed.
fn Model.fire(edit self) -> List<Firing<Int>> {
  var firings = List<Firing<Int>>(), remaining = List<ModelTimer>()
  for timer in @pending.sorted_by(timer => (timer.due_at() - @now(timer.clock), timer.tag)) {
    if @time_left(timer) > 0 {
      remaining.push(timer)
      continue
    }

    ModelTimer { tag, clock, deadline, period, .. } = timer
    now = @now(clock)
    var next = deadline, passed = 0
    while next <= now and (passed == 0 or period is not none) {
      @reported.add((tag, next))
      next += period else 0
      passed += 1
    }

    firings.push(Firing { timer: @ids[tag], tag, clock, deadline, now, missed: passed - 1 })
    if next > now {
      remaining.push(ModelTimer { ..timer, deadline: next, held_until: none })
    }
  }

  @pending = remaining
  @urgent_since = none
  firings
}

// An appointment that goes back walks its schedule again from the start.
fn Model.set_date(edit self, date: Int) {
  old_date = @now(:wall)
  @date_change += date - old_date
  for edit timer in @pending {
    if timer.clock != :wall { continue }
    period = timer.period else continue
    previous = timer.deadline - period
    if @reported.has((timer.tag, previous)) and previous > date + period {
      timer.deadline = timer.first
      while timer.deadline < date { timer.deadline += period }
    }

    end = timer.held_until else continue
    if end <= max(date, timer.first) + 2 * period { continue }
    new_end = date + max(end - old_date, 0)
    timer.held_until = if new_end > timer.deadline { new_end } else { none }
  }
}

// Up to about this many ticks' worth of nanoseconds. Half are whole tens of ticks, to make ties.
fn Model.some_time(self, edit rng: Rng, ticks: Int) -> Int {
  if rng.chance(0.5) { @nanos(rng.below(ticks) / 10 * 10) } else { rng.below(@nanos(ticks) + 1) }
}

fn Model.some_slack(self, edit rng: Rng) -> Int {
  if not rng.chance(@option_chance) { return 0 }
  if rng.chance(0.1) {
    Int.max_value() - @some_time(edit rng, 90)
  } else {
    @some_time(edit rng, 90)
  }
}

fn start(edit timers: Timers<Int>, edit model: Model, edit rng: Rng) {
  tag = model.ids.size
  clock = ClockId.all[rng.below(3)]
  delay = model.some_time(edit rng, 90)
  period: Period? = if rng.chance(0.3) {
    model.some_time(edit rng, 60) + model.nanos(1) / 2 + 1
  } else {
    none
  }

  slack = model.some_slack(edit rng)
  wakes = not rng.chance(model.option_chance / 2)
  if model.pending.size == capacity {
    expect timers.start_after(clock, delay, tag, period, slack, wakes) fails :full
  } else if rng.chance(0.5) {
    deadline = max(model.now(clock) + delay - model.nanos(10), 0)
    model.ids.push(timers.start_at(clock, deadline, tag, period, slack, wakes))
    model.pending.push(ModelTimer { tag, clock, first: deadline, deadline, period, slack, wakes })
  } else {
    // A relative sleep counts the same time as its clock, but doesn't see the date change.
    counted_by = if clock == :steady { ClockId.steady } else { :boot }
    deadline = model.now(counted_by) + delay
    model.ids.push(timers.start_after(clock, delay, tag, period, slack, wakes))
    model.pending.push(ModelTimer {
      tag,
      clock: counted_by,
      first: deadline,
      deadline,
      period,
      slack,
      wakes,
    })
  }
}

// It's usually a pending timer's.
fn Model.some_tag(self, edit rng: Rng) -> Int? {
  if @ids.is_empty() { return none }
  if rng.chance(0.7) and rng.choice(@pending) is some(timer) {
    timer.tag
  } else {
    rng.below(@ids.size)
  }
}

fn cancel(edit timers: Timers<Int>, edit model: Model, edit rng: Rng) {
  tag = model.some_tag(edit rng) else return
  time_left =
    model.pending.first_where(timer => timer.tag == tag).map(timer => model.time_left(timer))
  expect timers.time_left(model.ids[tag]) == time_left
  expect timers.cancel(model.ids[tag]) == (time_left is not none)
  model.pending.retain(timer => timer.tag != tag)
}

fn put_off(edit timers: Timers<Int>, edit model: Model, edit rng: Rng) {
  tag = model.some_tag(edit rng) else return
  id = model.ids[tag]
  at = model.pending.find_where(timer => timer.tag == tag) else {
    expect not timers.put_off(id, rng.below(Int.max_value()))
    return
  }

  var timer = model.pending[at]
  now = model.now(timer.clock)
  if now > 0 and rng.chance(0.05) {
    expect timers.put_off(id, Int.max_value() - now + 1) fails :out_of_range
    return
  }

  // Some delays are within a nanosecond of the time that's left, or of whole periods.
  delay = match rng.below(4) {
    0 => max(model.time_left(timer) + rng.below(3) - 1, 0)
    1 => max(rng.below(3) * (timer.period else 0) + rng.below(3) - 1, 0)
    else => model.some_time(edit rng, 90)
  }

  if timer.due_at() < now + delay {
    if timer.period is none { timer.deadline = now + delay } else { timer.held_until = now + delay }
  }

  if timer.is_silenced(now) {
    expect timers.put_off(id, delay) fails :out_of_range
  } else {
    expect timers.put_off(id, delay)
    model.pending[at] = timer
  }
}

// Some dates are within a nanosecond of a repeating appointment's earlier deadlines.
fn Model.some_date(self, edit rng: Rng) -> Int {
  if rng.choice(@pending) is some(ModelTimer { clock: :wall, deadline, period: some(period), .. }) {
    deadline - rng.below(5) * period + rng.below(3) - 1
  } else {
    @now(:wall) + @some_time(edit rng, 120) - @nanos(60)
  }
}

fn set_date(edit timers: Timers<Int>, edit model: Model, edit rng: Rng) {
  date = max(model.some_date(edit rng), 0)
  timers.set_date(date)
  model.set_date(date)
}

fn sleep(edit timers: Timers<Int>, edit model: Model, edit rng: Rng) {
  if model.urgent_since is not none {
    timers.sleep(_ => panic("the machine has to stay awake"))
    return
  }

  wakers = model.pending.filter(timer => timer.wakes and timer.clock != :steady)
  slept = model.some_time(edit rng, 100)
  var asked: Nanos? = none
  timers.sleep(longest => {
    asked = longest
    Simulation.cut_power(rng.next())
    slept
  })

  expect asked == wakers.map(timer => model.time_until_urgent(timer)).min()
  model.slept += slept
}

// The core is only promised an interrupt within half a turn of the counter, so that limits this.
fn stay_busy(edit model: Model, ticks: Int) {
  half_turn = u64(1) << (model.limits.counter_bits - 1)
  for _ in 0..ticks {
    if model.masked + 1 >= half_turn { return }
    model.masked += 1
    Simulation.stay_busy(1)
    model.note_urgent()
  }
}

fn interrupt(edit timers: Timers<Int>, edit model: Model) {
  var firings = List<Firing<Int>>()
  timers.handle_interrupt(firing => firings.push(firing))
  expect firings == model.fire()
}

fn idle(edit timers: Timers<Int>, edit model: Model, ticks: Int) {
  model.masked = 0
  for waited in 0..=ticks {
    if waited > 0 { Simulation.stay_busy(1) }
    model.note_urgent()
    while Simulation.wait_for_interrupt(0) {
      // One that was already pending may have been for a timer that's since been canceled or put
      // off.
      if model.limits == wide and waited > 0 { expect model.urgent_since is not none }
      interrupt(edit timers, edit model)
    }

    if model.urgent_since is some(since) { expect tick() - since < model.limits.min_delay }
  }
}

// Moves the boot and wall clocks to where neighboring times differ only in their last bits.
fn skip_decades(edit timers: Timers<Int>, edit model: Model, edit rng: Rng) {
  slept = rng.below(century)
  timers.sleep(_ => slept)
  model.slept += slept

  date = rng.below(2 * century)
  timers.set_date(date)
  model.set_date(date)
}

fn run_history(limits: Limits, is_long_after_boot: Bool, option_chance: F64, edit rng: Rng) {
  var timers = Timers<Int>.new(limits, capacity), model = Model { limits, option_chance }
  if is_long_after_boot { skip_decades(edit timers, edit model, edit rng) }
  for _ in 0..250 {
    match rng.below(16) {
      0..=3 => start(edit timers, edit model, edit rng)
      4 | 5 => cancel(edit timers, edit model, edit rng)
      6 => set_date(edit timers, edit model, edit rng)
      7 => sleep(edit timers, edit model, edit rng)
      8 => stay_busy(edit model, rng.below(30))
      9 => interrupt(edit timers, edit model)
      10..=12 => put_off(edit timers, edit model, edit rng)
      else => idle(edit timers, edit model, rng.below(if rng.chance(0.2) { 150 } else { 6 }))
    }

    model.note_urgent()
  }

  // Reading a clock reads the counter, and doing that at each step could hide a missed wrap.
  expect ClockId.all.all(clock => timers.now(clock) == model.now(clock))
}

test "the core agrees with a plain model" (seed: u32) {
  is_long_after_boot = each(false, true)
  option_chance = each(0.0, 0.7)
  var rng = random.new(seed)
  for limits in boards {
    with Hardware, Simulation = Board.new(limits, counter: u64.max_value() - u64(rng.below(500))) {
      run_history(limits, is_long_after_boot, option_chance, edit rng)
    }
  }
}

// Half of the counters and alarms are so narrow that a short history runs into their limits.
fn some_board(edit rng: Rng) -> Limits {
  ticks_per_second = u64(1 + rng.below(1 << rng.below(36)))
  counter_bits = 1 + rng.below(if rng.chance(0.5) { 8 } else { 64 })
  min_delay = min(u64(rng.below(12)), u64(1) << (counter_bits - 1))
  longest = rng.next() >> (if rng.chance(0.5) { 60 } else { rng.below(64) })
  Limits { ticks_per_second, counter_bits, min_delay, max_delay: max(longest, max(min_delay, 1)) }
}

test "the core agrees with the model on random boards" (seed: u32) {
  var rng = random.new(seed)
  limits = some_board(edit rng)
  with Hardware, Simulation = Board.new(limits, counter: rng.next()) {
    run_history(limits, each(false, true), each(0.0, 0.7), edit rng)
  }
}
