import time

type Rate = u64 where it >= 1
type Width = Int where 1 <= it <= 64

fn clocks_at(ticks_per_second: u64, counter_bits: Int = 64, reading: u64 = 0) -> Clocks {
  Clocks.new(Limits { ticks_per_second, counter_bits, min_delay: 1, max_delay: 1 }, reading)
}

fn Clocks.readings(self) -> [Int; 3] { [@now(:steady), @now(:wall), @now(:boot)] }

fn exact_nanos(ticks: u64, rate: u64) -> i128 { i128(ticks) * 1_000_000_000 / i128(rate) }

test "time goes on across a wrap" {
  var clocks = clocks_at(1000, counter_bits: 8, reading: 250)
  clocks.update(4)
  expect clocks.readings() == [10_000_000, 10_000_000, 10_000_000]
}

test "no time is gained or lost" (rate: Rate, bits: Width, start: u64, steps: List<u16>) {
  var clocks = clocks_at(rate, bits, start), total: u64 = 0
  for step in steps {
    total += min(u64(step), u64.max_value() >> (64 - bits))
    clocks.update(start +% total)  // The bits above the counter's width have to be ignored.
    expect ClockId.all.all(clock => clocks.now(clock) == exact_nanos(total, rate))
  }
}

test "a century of ticks is exactly a century" {
  rate: u64 = each(32_768, 1_193_182, 24_000_000, 5_400_000_001)
  var clocks = clocks_at(rate)
  for year in 1..=100 { clocks.update(u64(year) * 31_557_600 * rate) }
  expect clocks.now(:steady) == 100 * 31_557_600 * 1_000_000_000
}

test "the date moves only the wall clock, and sleep moves all but the steady one" {
  var clocks = clocks_at(1_000_000_000)
  clocks.update(10)
  expect clocks.set_date(500) and clocks.readings() == [10, 500, 10]
  expect clocks.add_sleep(100) and clocks.readings() == [10, 600, 110]
  clocks.restart_from(7777)
  clocks.update(7778)
  expect clocks.readings() == [11, 601, 111]
}

test "a clock can't jump to where it would soon run out" {
  var clocks = clocks_at(1000)
  expect not clocks.set_date(latest_date + 1)
  expect clocks.set_date(latest_date - 5) and not clocks.add_sleep(latest_waking - latest_date + 6)
  expect clocks.readings() == [0, latest_date - 5, 0]
  expect clocks.set_date(0) and clocks.add_sleep(latest_waking)
  expect clocks.set_date(0) and not clocks.add_sleep(1)
}

test "a wait ends on the first tick that covers it" (rate: Rate, start: u32, wait: Nanos) {
  var clocks = clocks_at(rate)
  clocks.update(start)
  target = exact_nanos(start, rate) + wait
  if clocks.tick_after(wait) is some(tick) {
    expect tick >= start and exact_nanos(tick, rate) >= target
    expect tick == start or exact_nanos(tick - 1, rate) < target
  } else {
    expect exact_nanos(u64.max_value(), rate) < target
  }
}

test "the latest date is the start of 2200, and the latest waking is the start of 2250" {
  ms = 1_000_000
  expect time.format(Moment.from_ms(latest_date / ms)).starts_with("2200-01-01T00:00:00")
  expect time.format(Moment.from_ms(latest_waking / ms)).starts_with("2250-01-01T00:00:00")
}
