import sim
import tasks

fn limits(counter_bits: Int, min_delay: Ticks, max_delay: Ticks) -> Limits {
  Limits { ticks_per_second: 1000, counter_bits, min_delay, max_delay }
}

test "the mask covers the counter's width" {
  expect limits(1, 1, 1).counter_mask() == 1
  expect limits(24, 1, 1).counter_mask() == 0xff_ffff
  expect limits(64, 1, 1).counter_mask() == u64.max_value()
}

test "the longest delay is limited by both the alarm and the counter" {
  expect limits(16, 1, 1000).longest_delay() == 1000
  expect limits(16, 1, 65_535).longest_delay() == 32_768
}

test "limits that no core could work with are refused" {
  (bits, min_delay, max_delay) = each((0, 1, 1), (65, 1, 1), (8, 5, 4), (8, 0, 0), (8, 129, 200))
  sim.allow_panics(1)
  expect tasks.isolated(() => limits(bits, u64(min_delay), u64(max_delay))) fails _
}
