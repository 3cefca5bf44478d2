import ../simulator { Board, Simulation }

fn limits_of(min_delay: Ticks, max_delay: Ticks, counter_bits: Int = 16) -> Limits {
  Limits { ticks_per_second: 1000, counter_bits, min_delay, max_delay }
}

// The tick of the next interrupt, if there's one within a million.
fn next_ring() -> Ticks? {
  if Simulation.wait_for_interrupt(1_000_000) { Simulation.elapsed() } else { none }
}

// The tick of each interrupt that it takes to reach the urgent one.
fn rings_until(urgent: Ticks, limits: Limits) -> List<Ticks> {
  with Hardware, Simulation = Board.new(limits) {
    var alarm = Alarm.new(limits), rings = List<Ticks>()
    while Simulation.elapsed() < urgent {
      alarm.aim(Simulation.elapsed(), urgent)
      rings.push(next_ring() else panic("the alarm wasn't set"))
      alarm.forget()
    }

    rings
  }
}

test "a wait is fitted to the alarm's limits" {
  expect rings_until(3, limits_of(10, 100)) == [10]
  expect rings_until(100, limits_of(10, 100)) == [100]
  expect rings_until(250, limits_of(10, 100)) == [100, 200, 250]
  expect rings_until(201, limits_of(10, 100)) == [100, 191, 201]
  expect rings_until(300, limits_of(10, 999, counter_bits: 8)) == [128, 256, 300]
}

test "a wait takes the fewest alarms, and ends as soon as any could" {
  for shortest in 0..=6 {
    for longest in max(shortest, 1)..=8 {
      for urgent in 1..=30 {
        rings = rings_until(u64(urgent), limits_of(u64(shortest), u64(longest)))
        expect rings.size == urgent.ceil_div(longest)
        expect rings.last() == u64(max(urgent, rings.size * shortest))
      }
    }
  }
}

test "with no urgent tick, it only rings for a counter that can wrap" {
  bits = each(1..=64)
  expected: Ticks? = if bits < 64 { min(u64(1) << (bits - 1), 999) } else { none }
  limits = limits_of(1, 999, bits)
  with Hardware, Simulation = Board.new(limits) {
    var alarm = Alarm.new(limits)
    alarm.aim(0, 50)
    alarm.aim(0, none)
    expect next_ring() == expected
  }
}

test "aiming again never delays the alarm of an urgent timer" {
  limits = limits_of(10, 100)
  with Hardware, Simulation = Board.new(limits) {
    var alarm = Alarm.new(limits)
    while not Simulation.wait_for_interrupt(1) and Simulation.elapsed() < 99 {
      alarm.aim(Simulation.elapsed(), max(Simulation.elapsed(), 20))
    }

    expect Simulation.elapsed() == 20 and Hardware.set_alarm.calls.size == 1
  }
}

test "the alarm follows a tick that moves" {
  urgent: Ticks = each(30, 70)
  limits = limits_of(10, 100)
  with Hardware, Simulation = Board.new(limits) {
    var alarm = Alarm.new(limits)
    alarm.aim(0, 50)
    alarm.aim(0, urgent)
    expect next_ring() == urgent
  }
}

// On some boards, setting the alarm clears an interrupt that's pending.
test "an alarm that has rung is left alone until it's handled" {
  limits = limits_of(10, 100)
  with Hardware, Simulation = Board.new(limits) {
    var alarm = Alarm.new(limits)
    alarm.aim(0, 20)
    Simulation.stay_busy(30)
    alarm.aim(30, 30)
    expect Hardware.set_alarm.calls.size == 1
  }
}

test "the alarm can be aimed past the last tick that the core can count" {
  now = u64.max_value() - 5
  urgent: Ticks? = each(none, some(now))
  limits = limits_of(10, 10)
  with Hardware, Simulation = Board.new(limits) {
    var alarm = Alarm.new(limits)
    alarm.aim(now, urgent)
    alarm.aim(now, urgent)
    expect next_ring() == 10
  }
}
