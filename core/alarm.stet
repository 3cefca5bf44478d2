// Aims the one-shot alarm at a tick, within the hardware's limits.

import ../hardware { Hardware, Limits, Ticks }

// rings_at is the tick that the hardware was last set for, until its interrupt has been handled.
// After a long delay, that can be beyond the last tick that a Ticks holds.
// set_at is the tick on which it was set.
pub type Alarm {
  pub readonly limits: Limits,
  pub readonly rings_at: i128? = none,
  pub readonly set_at: ProofOnly<Ticks> = proof_only(0),
}
  claim every method { @limits == old @limits }

pub spec fn Alarm.rings_no_later_than(self, before: Alarm) -> Bool {
  earlier = before.rings_at else return true
  @rings_at is some(ring) and ring <= earlier
}

// The furthest tick that the hardware could have been set for, without risking a wrap.
pub spec fn Alarm.reach(self) -> Int {
  @set_at + min(@limits.max_delay, 1 << (@limits.counter_bits - 1))
}

pub fn Alarm.new(limits: Limits) -> Alarm { Alarm { limits } }

// Whether the tick that the alarm was set for has come. Aiming at another tick leaves such an
// alarm alone, until it's been forgotten.
pub fn Alarm.has_come(self, now: Ticks) -> Bool { @rings_at is some(ring) and ring <= now }

// Arranges an interrupt on the first tick at which a timer is urgent, or on the way to it. With no
// such tick, the alarm still has to ring often enough for the core to see each wrap of the counter.
pub fn Alarm.aim(edit self, now: Ticks, urgent: Ticks?) {
  require if urgent is some(tick) { tick >= now }
  claim before Hardware.set_alarm(delay) { old @limits.min_delay <= delay <= old @limits.max_delay }

  // The alarm can't sleep through a turn of the counter.
  claim before Hardware.set_alarm(delay) { delay <= 1 << (old @limits.counter_bits - 1) }

  // It isn't set for after the urgent tick, unless the hardware can't ring sooner.
  claim before Hardware.set_alarm(delay) {
    if urgent is some(tick) { now + delay <= tick or delay == old @limits.min_delay }
  }

  // It's only off if there's no such tick and the counter has 64 bits. Otherwise it rings in time.
  claim (@rings_at is none) == (urgent is none and @limits.counter_bits == 64)
  claim if @rings_at is some(ring) { ring <= now + (1 << (@limits.counter_bits - 1)) }
  claim if urgent is some(tick) and @rings_at is some(ring) {
    ring <= max(tick, now + @limits.min_delay)
  }

  // It's only set for before that tick if the hardware can't wait that long.
  claim every Hardware.set_alarm(delay) returned _ {
    @set_at == now
      and if urgent is some(tick) {
        now + delay >= tick or tick > @reach()
      } else {
        now + delay == @reach()
      }
  }

  // One that would be early is only left alone if it has rung already.
  claim if Hardware.set_alarm never called and @rings_at is some(ring) {
    ring <= now or (urgent is some(tick) and ring >= tick)
  }

  // Once the tick has come, no number of calls can delay the alarm.
  claim if urgent == now { @rings_no_later_than(old self) }

  // rings_at is what the hardware was told.
  claim Hardware.set_alarm.calls.size <= 1
  claim every Hardware.set_alarm(delay) returned _ { @rings_at == now + delay }
  claim (Hardware.stop_alarm called) == (@rings_at is none)
  claim Hardware.set_alarm called or @rings_at is none or @rings_at == old @rings_at

  if urgent is some(tick) {
    delay = first_delay(tick - now, @limits)

    // Setting it again would only make it later, and a stream of calls could delay it forever.
    if @has_come(now) or (@rings_at is some(ring) and tick <= ring <= i128(now) + delay) { return }
    @set(now, delay)
  } else if @limits.counter_bits < 64 {
    @set(now, @limits.longest_delay())
  } else {
    @stop()  // The clocks would run out before this counter made a full turn.
  }
}

pub fn Alarm.stop(edit self) {
  claim @rings_at is none and Hardware.stop_alarm called

  Hardware.stop_alarm()
  @rings_at = none
}

// The next `aim` will set the hardware, whether or not the alarm really rang.
pub fn Alarm.forget(edit self) { @rings_at = none }

fn Alarm.set(edit self, now: Ticks, delay: Ticks) {
  Hardware.set_alarm(delay)
  @rings_at = i128(now) + delay
  @set_at = proof_only(now)
}

// A long wait takes several alarms in a row. This one is shortened if that's needed to leave each
// of the others its minimum delay, so that the last of them isn't late.
fn first_delay(wait: Ticks, limits: Limits) -> Ticks {
  longest = limits.longest_delay()
  if wait <= longest { return max(wait, limits.min_delay) }

  later_alarms = (wait - 1) / longest
  (wait - later_alarms * limits.min_delay).clamp(limits.min_delay, longest)
}
