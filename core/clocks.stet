// Keeps the three clocks, from readings of a counter that wraps.
//
// The readings are added up as ticks, and only the total becomes nanoseconds. So rounding never
// accumulates, however often the counter is read.

import ../hardware { Limits, Ticks }
import ./ratio { Ratio, scaling_is_exact }

// A clock's reading, or a length of time, in nanoseconds.
pub type Nanos = Int where it >= 0

// `steady` counts the time awake, and `boot` counts the time asleep too. `wall` is the date, as the
// time since the start of 1970, and is the only one that can be set.
pub type ClockId = steady | wall | boot

// The start of the year 2200. Nanos runs out in 2262, so a clock that's set no later than this
// still has decades to run.
pub const latest_date: Nanos = 7_258_118_400 * nanos_per_second

// The start of 2250, which is as far as a sleep may take a clock. It has to be long after
// latest_date, or setting the date could stop sleeps from being counted.
pub const latest_waking: Nanos = 8_835_955_200 * nanos_per_second

const nanos_per_second = 1_000_000_000

pub type Clocks {
  pub readonly rate: ProofOnly<u64>,
  pub readonly counter_bits: ProofOnly<Int>,
  nanos_per_tick: Ratio,
  ticks_per_nano: Ratio,
  counter_mask: u64,
  pub readonly last_reading: u64,
  pub readonly ticks: Ticks = 0,
  steady: Nanos = 0,
  wall: Nanos = 0,
  boot: Nanos = 0,
}
  claim @rate > 0
  claim 1 <= @counter_bits <= 64 and @counter_mask == (1 << @counter_bits) - 1
  claim @nanos_per_tick.stands_for(nanos_per_second, @rate)
  claim @ticks_per_nano.stands_for(@rate, nanos_per_second)

  // The steady clock is the exact length of the ticks so far, rounded down to a nanosecond.
  claim @steady == @length_of(@ticks)

pub spec fn Clocks.length_of(self, ticks: Int) -> Int { ticks * 1_000_000_000 / @rate }

// Whether these are the clocks from `before`, with nothing done to them but counting ticks.
pub spec fn Clocks.has_run_on_from(self, before: Clocks) -> Bool {
  @rate == before.rate
    and @counter_bits == before.counter_bits
    and @ticks >= before.ticks
    and @wall - before.wall == @boot - before.boot == @steady - before.steady
    and @steady >= before.steady
}

// Whatever number of ticks, short of a turn, took the counter from `before`'s reading to this one,
// just that many have been counted.
pub spec fn Clocks.has_counted_from(self, before: Clocks) -> Bool {
  opaque
  turn = 1 << before.counter_bits
  every passed in 0..turn {
    if (before.last_reading + passed) % turn == @last_reading % turn {
      @ticks == before.ticks + passed
    }
  }
}

// All three clocks start at 0.
pub fn Clocks.new(limits: Limits, reading: u64) -> Clocks {
  claim result.rate == limits.ticks_per_second and result.counter_bits == limits.counter_bits
  claim result.ticks == 0 and result.last_reading == reading
  claim every clock: ClockId { result.now(clock) == 0 }

  Clocks {
    rate: proof_only(limits.ticks_per_second),
    counter_bits: proof_only(limits.counter_bits),
    nanos_per_tick: Ratio.new(nanos_per_second, limits.ticks_per_second),
    ticks_per_nano: Ratio.new(limits.ticks_per_second, nanos_per_second),
    counter_mask: limits.counter_mask(),
    last_reading: reading,
  }
}

// A clock's time at the latest reading.
pub fn Clocks.now(self, clock: ClockId) -> Nanos {
  match clock {
    :steady => @steady
    :wall => @wall
    :boot => @boot
  }
}

// The counter has to have made less than a full turn since the last reading.
pub fn Clocks.update(edit self, reading: u64) {
  // No clock goes backward, and they all go on by the same amount.
  claim @has_run_on_from(old self)

  // The ticks that really passed are counted, whether or not the counter wrapped among them.
  claim @has_counted_from(old self)
  claim if reading == old @last_reading { identical(self, old self) }
  claim @last_reading == reading

  @ticks += (reading -% @last_reading) & @counter_mask
  @last_reading = reading

  proof scaling_is_exact(@nanos_per_tick, @ticks, nanos_per_second, @rate)
  steady = @nanos_per_tick.scale(@ticks) else panic("the steady clock has run for centuries")
  passed = Int(steady) - @steady
  @steady += passed
  @wall += passed
  @boot += passed
}

// Returns false, and changes nothing, if the date is after latest_date.
pub fn Clocks.set_date(edit self, date: Nanos) -> Bool {
  claim result == (date <= latest_date)
  claim identical(self, if result { Clocks { ..old self, wall: date } } else { old self })

  if date > latest_date { return false }
  @wall = date
  true
}

// Counts on from this reading, whatever the counter did while the machine slept.
pub fn Clocks.restart_from(edit self, reading: u64) {
  claim identical(self, Clocks { ..old self, last_reading: reading })

  @last_reading = reading
}

// Returns false, and changes nothing, if the sleep would take a clock past latest_waking.
pub fn Clocks.add_sleep(edit self, slept: Nanos) -> Bool {
  claim result == (old @wall + slept <= latest_waking and old @boot + slept <= latest_waking)
  spec counted = if result { slept } else { 0 }
  claim @steady == old @steady and @wall == old @wall + counted and @boot == old @boot + counted

  if slept > latest_waking - max(@wall, @boot) { return false }
  @wall += slept
  @boot += slept
  true
}

// The first tick, from now on, at which the steady clock will have gone on by `wait`. It's none if
// that's too far off for the ticks to count.
pub fn Clocks.tick_after(self, wait: Nanos) -> Ticks? {
  claim if result is some(tick) {
    tick >= @ticks
      and @length_of(tick) >= @steady + wait
      and (tick == @ticks or @length_of(tick - 1) < @steady + wait)
  } else {
    @length_of(u64.max_value()) < @steady + wait
  }

  if wait == 0 { return @ticks }

  target = u64(@steady) + u64(wait)
  proof scaling_is_exact(@ticks_per_nano, target, @rate, nanos_per_second)
  tick = try @ticks_per_nano.scale(target)
  proof scaling_is_exact(@nanos_per_tick, tick, nanos_per_second, @rate)
  if @nanos_per_tick.scale(tick) == target { tick } else { tick.checked_add(1) }
}
