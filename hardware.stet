// What a board has to provide: a counter that wraps, and a one-shot alarm.

pub module

// A number of the counter's ticks.
pub type Ticks = u64

pub port Hardware {
  // The counter goes up by one each tick, and wraps to 0. Bits above its width are ignored.
  read_counter() -> u64

  // Raises one interrupt after this many ticks, in place of any alarm that hasn't rung yet.
  set_alarm(delay: Ticks)

  // Does nothing if no alarm is set.
  stop_alarm()
}

// The numbers from the board's data sheet. The two delays are the alarm's limits.
pub data Limits { ticks_per_second: u64, counter_bits: Int, min_delay: Ticks, max_delay: Ticks }
  where ticks_per_second >= 1, "the counter has to tick",
    1 <= counter_bits <= 64, "the counter has to have 1 to 64 bits",
    min_delay <= max_delay and max_delay >= 1, "the alarm has to take some delay above 0",
    min_delay <= half_turn(counter_bits), "the alarm has to be able to ring twice per wrap"

// The counter's highest value, which has all of its bits set.
pub fn Limits.counter_mask(self) -> u64 { u64.max_value() >> (64 - @counter_bits) }

// The longest delay that the core asks for. Waking after half a turn of the counter leaves the
// other half for a late interrupt, before a wrap could go unseen.
pub fn Limits.longest_delay(self) -> Ticks { min(@max_delay, half_turn(@counter_bits)) }

fn half_turn(counter_bits: Int) -> Ticks {
  require 1 <= counter_bits <= 64

  u64(1) << (counter_bits - 1)
}
