// The terms that tickless.stet's claims are written in. None of this is compiled.

part of tickless

// A pending timer, as the claims see it. `first` is its first deadline, and `deadline` its next.
// It's due `held_for` after that, which is 0 unless it repeats and has been put off.
pub spec data Schedule<Tag: Plain> {
  clock: ClockId,
  first: Nanos,
  deadline: Nanos,
  period: Period?,
  tag: Tag,
  slack: Nanos = 0,
  wakes: Bool = true,
  held_for: Int = 0,
}

// It's none once the timer has ended.
pub spec fn Timers.schedule_of(self, id: TimerId) -> Schedule<Tag>? {
  :pending(Timer { serial, clock, first, deadline, period, tag }) =
    try @slots.get(id.slot) else return none
  if serial != id.serial { return none }
  Entry { due_at, slack, wakes, .. } = try @queues[Int(clock)].entry_of(id.slot)
  held_for = due_at - deadline
  Schedule { clock, first, deadline, period, tag, slack, wakes, held_for }
}

pub spec fn Schedule.due_at(self) -> Int { @deadline + @held_for }

pub spec fn Schedule.time_left_at(self, now: Int) -> Int { max(@due_at() - now, 0) }

pub spec fn Schedule.is_held_appointment(self) -> Bool { @clock == :wall and @held_for > 0 }

pub spec fn Timers.has_same_timers(self, before: Timers<Tag>) -> Bool {
  every id: TimerId { identical(@schedule_of(id), before.schedule_of(id)) }
}

pub spec fn Timers.has_same_timers_except(self, before: Timers<Tag>, changed: TimerId) -> Bool {
  every id: TimerId {
    id == changed or identical(@schedule_of(id), before.schedule_of(id))
  }
}

// Whether the id's timer has been started and is no longer pending.
pub spec fn Timers.has_ended(self, id: TimerId) -> Bool {
  id.serial < @next_serial and @schedule_of(id) is none
}

// How many more timers can be started.
pub spec fn Timers.room(self) -> Int { @slots.count(state => state is :free(_)) }

// Whether the firing is for a pending timer that's due, and has that timer's tag,
// clock and deadline, and the exact number of its later deadlines that have come too.
pub spec fn Timers.owes(self, firing: Firing<Tag>) -> Bool {
  Schedule { clock, deadline, period, tag, held_for, .. } =
    @schedule_of(firing.timer) else return false
  firing.clock == clock
    and firing.deadline == deadline
    and identical(firing.tag, tag)
    and deadline <= deadline + held_for <= firing.now
    and if period is some(step) {
      deadline + firing.missed * step <= firing.now < deadline + (firing.missed + 1) * step
    } else {
      firing.missed == 0
    }
}

// Whether a timer that was pending in `before` has moved on to the first deadline of its schedule
// that this firing didn't count, or has ended if it has no such deadline that a clock can show.
pub spec fn Timers.has_moved_past(self, before: Timers<Tag>, firing: Firing<Tag>) -> Bool {
  was = before.schedule_of(firing.timer) else return false
  period = was.period else return @has_ended(firing.timer)
  next = was.deadline + (firing.missed + 1) * period
  if next > Int.max_value() { return @has_ended(firing.timer) }

  @schedule_of(firing.timer) is some(schedule)
    and schedule.deadline == next
    and schedule.held_for == 0
    and schedule.clock == was.clock
    and schedule.first == was.first
    and schedule.period == period
    and schedule.slack == was.slack
    and schedule.wakes == was.wakes
    and identical(schedule.tag, was.tag)
}

internal spec fn Timers.is_due(self, id: TimerId, times: Clocks) -> Bool {
  @schedule_of(id) is some(schedule) and schedule.due_at() <= times.now(schedule.clock)
}

// When the timer's slack runs out, or the latest time that a clock can show if that's sooner.
pub spec fn Schedule.urgent_at(self) -> Int { min(@due_at() + @slack, Int.max_value()) }

// `wakes` is what the timer was told, which a steady timer ignores.
pub spec fn Schedule.wakes_machine(self) -> Bool { @wakes and @clock != :steady }

spec fn Schedule.counts(self, on: [ClockId], mode: Mode) -> Bool {
  on.has(@clock) and (mode is :awake or @wakes)
}

spec fn Timers.is_urgent(self, id: TimerId, times: Clocks) -> Bool {
  @schedule_of(id) is some(schedule) and schedule.urgent_at() <= times.now(schedule.clock)
}

// Whether no pending timer is more overdue than this, or as overdue and started before this serial.
spec fn Timers.has_none_ahead_of(self, lateness: Int, serial: Int, times: Clocks) -> Bool {
  every id: TimerId {
    if @schedule_of(id) is some(schedule) {
      is_in_order(lateness, serial, times.now(schedule.clock) - schedule.due_at(), id.serial)
    }
  }
}

// How long the firing's timer had been due for, going by its schedule from before it fired.
spec fn Timers.lateness_of(self, firing: Firing<Tag>) -> Int {
  schedule = @schedule_of(firing.timer) else return 0
  firing.now - schedule.due_at()
}

spec fn is_in_order(lateness: Int, serial: Int, next_lateness: Int, next_serial: Int) -> Bool {
  lateness > next_lateness or (lateness == next_lateness and serial <= next_serial)
}

// Whether this time is one of the deadlines that the timer was started with.
pub spec fn Schedule.includes(self, time: Int) -> Bool {
  period = @period else return time == @first
  time >= @first and (time - @first) % period == 0
}

// Whether it's a repeating appointment whose previous deadline has been reported, and is more than
// a period after this date. A timer only gets past a deadline by reporting it.
pub spec fn Schedule.goes_back_at(self, date: Nanos) -> Bool {
  period = @period else return false
  previous = @deadline - period
  @clock == :wall and previous >= @first and previous > date + period
}

// Whether it's a repeating appointment that, if it were due at this time, would have more than two
// periods to go at this date, or once the wall clock reached its first deadline.
pub spec fn Schedule.is_silent_until(self, time: Int, date: Int) -> Bool {
  @clock == :wall and @period is some(period) and time - max(date, @first) > 2 * period
}

// Whether a timer is as it was in `before`, except that one which goes back at this date waits for
// the earliest deadline of its schedule that's at or after the date. A hold only changes if a step
// back would have it silence an appointment. Then it keeps the time that it had left.
pub spec fn Timers.has_followed_date(
  self,
  before: Timers<Tag>,
  id: TimerId,
  old_date: Int,
  date: Nanos,
) -> Bool {
  was = before.schedule_of(id) else return @schedule_of(id) is none
  schedule = @schedule_of(id) else return false
  period = was.period else return identical(schedule, was)
  is_moved = date < old_date and was.is_silent_until(was.due_at(), date)
  held_until = if is_moved { date + was.time_left_at(old_date) } else { was.due_at() }
  identical(schedule, Schedule { ..was, deadline: schedule.deadline, held_for: schedule.held_for })
    and schedule.held_for
      == (if was.held_for > 0 { max(held_until - schedule.deadline, 0) } else { 0 })
    and if was.goes_back_at(date) {
      was.includes(schedule.deadline)
        and schedule.deadline >= date
        and (schedule.deadline == was.first or schedule.deadline - period < date)
    } else {
      schedule.deadline == was.deadline
    }
}

// Whether an appointment that was being held in `before` is still pending, and has no less time
// left unless the date went forward.
pub spec fn Timers.has_cut_no_hold_short(
  self,
  before: Timers<Tag>,
  id: TimerId,
  old_date: Int,
  date: Nanos,
) -> Bool {
  if before.schedule_of(id) is some(was) and was.is_held_appointment() {
    @schedule_of(id) is some(schedule)
      and (date > old_date or schedule.time_left_at(date) >= was.time_left_at(old_date))
  }
}

// Whether an appointment that's being held was in `before` too, and is held until when it was, or
// for no more time than it had left.
pub spec fn Timers.has_made_up_no_hold(
  self,
  before: Timers<Tag>,
  id: TimerId,
  old_date: Int,
  date: Nanos,
) -> Bool {
  if @schedule_of(id) is some(schedule) and schedule.is_held_appointment() {
    before.schedule_of(id) is some(was)
      and was.is_held_appointment()
      and (schedule.due_at() == was.due_at()
        or schedule.time_left_at(date) <= was.time_left_at(old_date))
  }
}

// Whether the timer can't be put off until this time, when its clock shows `now`.
pub spec fn Schedule.cannot_wait_until(self, time: Int, now: Int) -> Bool {
  time > Int.max_value() or (time > @due_at() and @is_silent_until(time, now))
}

// Whether it's the same timer, and is due at this time unless it was due later. A repeating timer
// keeps its schedule, and a one-shot timer's only deadline is when it's due.
pub spec fn Schedule.is_put_off_from(self, was: Schedule<Tag>, time: Int) -> Bool {
  @due_at() == max(was.due_at(), time)
    and if was.period is none {
      identical(self, Schedule { ..was, first: @deadline, deadline: @deadline })
    } else {
      identical(self, Schedule { ..was, held_for: @held_for })
    }
}

// Whether it's the same timer, with the same deadline or one that's whole periods later, and is
// due no sooner.
pub spec fn Schedule.continues(self, was: Schedule<Tag>) -> Bool {
  @clock == was.clock
    and @due_at() >= was.due_at()
    and @first == was.first
    and @period == was.period
    and @slack == was.slack
    and @wakes == was.wakes
    and identical(@tag, was.tag)
    and if was.period is some(period) {
      @deadline >= was.deadline and (@deadline - was.deadline) % period == 0
    } else {
      @deadline == was.deadline
    }
}

// Whether each repeating appointment has at most two periods to go, or will have once the wall
// clock reaches its first deadline.
pub spec fn Timers.has_no_silent_appointment(self) -> Bool {
  every id: TimerId {
    if @schedule_of(id) is some(schedule) {
      not schedule.is_silent_until(schedule.due_at(), @clocks.now(:wall))
    }
  }
}

// Whether the alarm will ring by the time that each timer is urgent, and within half a turn of a
// counter that can wrap.
pub spec fn Timers.is_armed(self) -> Bool {
  bits = @alarm.limits.counter_bits
  (bits == 64 or (@alarm.rings_at is some(ring) and ring <= @clocks.ticks + (1 << (bits - 1))))
    and every id: TimerId {
      if @schedule_of(id) is some(schedule) {
        rings_within(@alarm, @clocks, schedule.urgent_at() - @clocks.now(schedule.clock))
      }
    }
}

// Whether the alarm is off, has rung already, or isn't early.
pub spec fn Timers.wastes_no_slack(self) -> Bool {
  ring = @alarm.rings_at else return true
  ring <= @clocks.ticks or @is_worth_ringing_at(ring)
}

// Whether some timer is urgent by this tick, or else the hardware couldn't wait until one is.
spec fn Timers.is_worth_ringing_at(self, tick: Int) -> Bool {
  @has_urgent_by(tick) or tick == @alarm.reach() or not @has_urgent_by(@alarm.reach())
}

// Whether some timer is urgent by this tick, if the machine stays awake and the date isn't set.
// `urgent_by_is_exact` says that in terms of the timers.
spec fn Timers.has_urgent_by(self, tick: Int) -> Bool {
  opaque
  wait = @clocks.length_of(tick) - @clocks.now(:steady)
  @has_urgent_within(:steady, wait)
    or @has_urgent_within(:wall, wait)
    or @has_urgent_within(:boot, wait)
}

spec fn Timers.has_urgent_within(self, clock: ClockId, wait: Int) -> Bool {
  urgency = @queues[Int(clock)].urgency(:awake)
  urgency < no_time and urgency <= @clocks.now(clock) + wait
}

// Whether the alarm rings by the first tick that covers this wait, or else within its minimum
// delay. A wait that's longer than the ticks can count needs no alarm.
spec fn rings_within(alarm: Alarm, times: Clocks, wait: Int) -> Bool {
  end = times.now(:steady) + wait
  times.length_of(u64.max_value()) < end
    or (alarm.rings_at is some(ring)
      and (ring <= times.ticks + alarm.limits.min_delay or times.length_of(ring - 1) < end))
}

// How long it is until the timer is urgent, as these clocks stand.
spec fn Schedule.wait(self, times: Clocks) -> Int { max(@urgent_at() - times.now(@clock), 0) }

// Whether, as these clocks stand, no timer is urgent and the machine would wake in time for each
// timer that wakes it.
spec fn Timers.may_sleep(self, longest: Nanos?, times: Clocks) -> Bool {
  every id: TimerId {
    if @schedule_of(id) is some(schedule) {
      schedule.wait(times) > 0
        and if schedule.wakes_machine() { longest is some(limit) and limit <= schedule.wait(times) }
    }
  }
}

// Whether some timer that wakes the machine is urgent within this long.
spec fn Timers.must_wake_within(self, time: Int) -> Bool {
  any id: TimerId {
    @schedule_of(id) is some(schedule)
      and schedule.wakes_machine()
      and schedule.wait(@clocks) <= time
  }
}

// How much further a clock has gone since `before` than the steady clock has.
spec fn Timers.jump_since(self, before: Timers<Tag>, clock: ClockId) -> Int {
  (@clocks.now(clock) - before.clocks.now(clock))
    - (@clocks.now(:steady) - before.clocks.now(:steady))
}

// The serial number of the slot's timer, if it has one on this clock.
spec fn serial_on<Tag: Plain>(clock: ClockId, state: SlotState<Tag>?) -> Int? {
  if state is some(:pending(timer)) and timer.clock == clock { timer.serial } else { none }
}

// Whether following the links from `first` gives this chain, and it has each free slot once.
spec fn links_agree<Tag: Plain>(slots: [SlotState<Tag>], first: Slot?, chain: [Int]) -> Bool {
  first == chain.first()
    and (every i, slot in chain {
      slots.get(slot) is some(:free(next)) and next == chain.get(i + 1)
    })
    and (every j in 0..chain.size {
      every i in 0..j { chain[i] != chain[j] }
    })
    and chain.size == slots.count(state => state is :free(_))
}
