import sim
import tasks

const limits = Limits { ticks_per_second: 1000, counter_bits: 8, min_delay: 3, max_delay: 100 }

with Hardware, Simulation = Board.new(limits, counter: 250)

test "the counter wraps at its width" {
  Simulation.stay_busy(10)
  expect Hardware.read_counter() == 4 and Simulation.elapsed() == 10
}

test "an alarm rings once, on its tick" {
  Hardware.set_alarm(20)
  expect not Simulation.wait_for_interrupt(19)
  expect Simulation.wait_for_interrupt(500) and Simulation.elapsed() == 20
  expect not Simulation.wait_for_interrupt(500) and Simulation.elapsed() == 520
}

test "an alarm can be replaced or stopped" {
  Hardware.set_alarm(20)
  Hardware.set_alarm(50)
  expect Simulation.wait_for_interrupt(500) and Simulation.elapsed() == 50
  Hardware.set_alarm(20)
  Hardware.stop_alarm()
  expect not Simulation.wait_for_interrupt(500)
}

test "an interrupt stays pending while the processor is busy" {
  Hardware.set_alarm(20)
  Simulation.stay_busy(30)
  expect Simulation.wait_for_interrupt(500) and Simulation.elapsed() == 30
}

test "a delay outside the alarm's limits is a bug in the caller" {
  delay: Ticks = each(2, 101)
  sim.allow_panics(1)
  expect tasks.isolated(() => with Hardware = Board.new(limits) {
    Hardware.set_alarm(delay)
  }) fails _
}

test "a power cut loses the alarm, and restarts the counter" {
  Hardware.set_alarm(20)
  Simulation.stay_busy(each(10, 30))
  Simulation.cut_power(7)
  expect Hardware.read_counter() == 7 and not Simulation.wait_for_interrupt(500)
}
