// A million timers share one 16-bit alarm.

import random
import tickless { ClockId, Period, TimerId, Timers }
import tickless/hardware { Hardware, Limits }
import tickless/simulator { Board, Simulation }

const limits = Limits {
  ticks_per_second: 1_000_000,
  counter_bits: 16,
  min_delay: 5,
  max_delay: 65_535,
}

const count = 1_000_000
const second = 1_000_000_000

fn main() {
  cancel_a_third()
  put_the_date_right()
  share_wake_ups()
  put_each_off()
  keep_each_hold()
}

fn cancel_a_third() {
  with Hardware, Simulation = Board.new(limits) {
    var timers = Timers<Int>.new(limits, count), rng = random.new(1)
    deadlines = List.filled_by(count, _ => rng.between(1, 60 * second))
    var ids = List<TimerId>(), is_owed = List.filled(count, true)
    for tag, deadline in deadlines {
      ids.push(timers.start_at(ClockId.all[rng.below(3)], deadline, tag))
    }

    for tag in 0..count by 3 {
      if not timers.cancel(ids[tag]) { panic("a timer couldn't be canceled") }
      is_owed[tag] = false
    }

    while Simulation.elapsed() <= 61 * limits.ticks_per_second {
      if not Simulation.wait_for_interrupt(limits.max_delay) { panic("the alarm wasn't set") }
      now = Int(Simulation.elapsed()) * 1000
      timers.handle_interrupt(firing => {
        if not replace(edit is_owed[firing.tag], false) { panic("a timer fired that had ended") }
        if not 0 <= now - deadlines[firing.tag] < 5000 { panic("a timer wasn't on time") }
      })
    }

    if is_owed.has(true) { panic("a timer never fired") }
  }
}

// Each is a daily appointment, which fires at a date that's 1,096 days ahead and then goes back.
fn put_the_date_right() {
  day = 86_400 * second
  with Hardware, Simulation = Board.new(limits) {
    var timers = Timers<Int>.new(limits, count), rng = random.new(1)
    deadlines = List.filled_by(count, _ => rng.below(day))
    for tag, deadline in deadlines { _ = timers.start_at(:wall, deadline, tag, period: day) }
    timers.set_date(1096 * day)
    timers.handle_interrupt(_ => {})

    timers.set_date(day / 2)
    timers.sleep(_ => day - 1)

    var fired = 0, last_deadline = 0
    timers.handle_interrupt(firing => {
      first = deadlines[firing.tag]
      expected = if first < day / 2 { first + day } else { first }
      if firing.deadline != expected or firing.missed != 0 { panic("a deadline was wrong") }
      if firing.deadline < last_deadline { panic("an appointment fired out of order") }
      last_deadline = firing.deadline
      fired += 1
    })

    if fired != count { panic("an appointment didn't come back") }
  }
}

// Each timer has up to 10 s of slack, and half don't wake the machine, which sleeps when it may.
fn share_wake_ups() {
  wide = Limits { ..limits, counter_bits: 64, min_delay: 0, max_delay: 1 << 40 }
  with Hardware, Simulation = Board.new(wide) {
    var timers = Timers<Int>.new(wide, count), rng = random.new(1)
    deadlines = List.filled_by(count, _ => rng.below(60 * second))
    urgencies = deadlines.map(deadline => deadline + rng.below(10 * second))
    for tag, deadline in deadlines {
      clock = if rng.chance(0.5) { ClockId.wall } else { :boot }
      slack = urgencies[tag] - deadline
      _ = timers.start_at(clock, deadline, tag, slack: slack, wakes: tag % 2 == 0)
    }

    var wakers = List.filled_by(count / 2, half => 2 * half), has_fired = List.filled(count, false)
    wakers.sort_by_int(tag => urgencies[tag])

    var now = 0, fired = 0
    for waker in wakers {
      if has_fired[waker] { continue }
      timers.sleep(longest => {
        if longest != urgencies[waker] - now { panic("a sleep had the wrong limit") }
        urgencies[waker] - now
      })

      now = urgencies[waker]
      if not Simulation.wait_for_interrupt(0) { panic("the alarm didn't ring on waking") }
      timers.handle_interrupt(firing => {
        if replace(edit has_fired[firing.tag], true) { panic("a timer fired twice") }
        if deadlines[firing.tag] > now { panic("a timer fired early") }
        fired += 1
      })
    }

    if fired != deadlines.count(deadline => deadline <= now) { panic("a timer was left behind") }
  }
}

// The core is full, and each timer is put off three times. Half of them repeat once a minute.
fn put_each_off() {
  with Hardware, Simulation = Board.new(limits) {
    var timers = Timers<Int>.new(limits, count), rng = random.new(1), ids = List<TimerId>()
    deadlines = List.filled_by(count, _ => rng.below(50 * second))
    for tag, deadline in deadlines {
      period: Period? = if tag % 2 == 0 { 60 * second } else { none }
      ids.push(timers.start_at(ClockId.all[rng.below(3)], deadline, tag, period))
    }

    var due_times = copy deadlines, is_owed = List.filled(count, true)
    for _ in 0..3 {
      for tag, id in ids {
        delay = rng.below(50 * second)
        if not timers.put_off(id, delay) { panic("a timer was lost") }
        due_times[tag] = max(due_times[tag], delay)
      }
    }

    while Simulation.elapsed() <= 51 * limits.ticks_per_second {
      if not Simulation.wait_for_interrupt(limits.max_delay) { panic("the alarm wasn't set") }
      timers.handle_interrupt(firing => {
        tag = firing.tag
        expected = if tag % 2 == 0 { deadlines[tag] } else { due_times[tag] }
        if not replace(edit is_owed[tag], false) { panic("a timer fired twice") }
        if not 0 <= firing.now - due_times[tag] < 5000 { panic("a timer wasn't on time") }
        if firing.deadline != expected { panic("a deadline was wrong") }
      })
    }

    if is_owed.has(true) { panic("a timer never fired") }
  }
}

// Each is a daily appointment, which is put off at a date that's 1,096 days ahead. Once that's
// put right, most of the holds outlast their first deadlines, and the others end.
fn keep_each_hold() {
  day = 86_400 * second
  with Hardware, Simulation = Board.new(limits) {
    var timers = Timers<Int>.new(limits, count), rng = random.new(1), ids = List<TimerId>()
    deadlines = List.filled_by(count, _ => rng.below(day))
    for tag, deadline in deadlines { ids.push(timers.start_at(:wall, deadline, tag, period: day)) }
    timers.set_date(1096 * day)

    delays = List.filled_by(count, _ => rng.below(2 * day))
    for tag, id in ids {
      if not timers.put_off(id, delays[tag]) { panic("a timer was lost") }
    }

    timers.set_date(day / 2)
    for tag, id in ids {
      left = max(delays[tag], deadlines[tag] - day / 2)
      if timers.time_left(id) != left { panic("a hold didn't keep its time") }
    }
  }
}
