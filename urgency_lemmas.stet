// What a queue's urgency says about the timers on its clock. None of this is compiled.

part of tickless

// It's the time at which the first of them is urgent.
proof fn queue_has_first_urgent<Tag: Plain>(timers: Timers<Tag>, clock: ClockId, mode: Mode) {
  spec urgency = timers.queues[Int(clock)].urgency(mode)
  claim every id: TimerId {
    if timers.schedule_of(id) is some(schedule) and schedule.counts([clock], mode) {
      urgency <= schedule.urgent_at()
    }
  }

  claim urgency == no_time or any id: TimerId {
    timers.schedule_of(id) is some(schedule)
      and schedule.counts([clock], mode)
      and urgency == schedule.urgent_at()
  }

  urgency_is_least(timers.queues[Int(clock)], mode)
  prove every slot: Slot {
    if timers.queues[Int(clock)].entry_of(slot) is some(entry) {
      timers.schedule_of(TimerId { slot, serial: entry.serial }) is some(schedule)
        and schedule.clock == clock
        and schedule.due_at() == entry.due_at
        and schedule.slack == entry.slack
        and schedule.wakes == entry.wakes
    }
  }
}

proof fn armed_for_queue<Tag: Plain>(timers: Timers<Tag>, clock: ClockId) {
  spec urgency = timers.queues[Int(clock)].urgency(:awake)

  require timers.is_armed(), urgency < no_time

  claim rings_within(timers.alarm, timers.clocks, urgency - timers.clocks.now(clock))

  queue_has_first_urgent(timers, clock, :awake)
}

proof fn urgent_by_is_exact<Tag: Plain>(timers: Timers<Tag>, tick: Int) {
  spec wait = timers.clocks.length_of(tick) - timers.clocks.now(:steady)
  claim timers.has_urgent_by(tick) == any id: TimerId {
    timers.schedule_of(id) is some(schedule)
      and schedule.urgent_at() <= timers.clocks.now(schedule.clock) + wait
  }

  queue_has_first_urgent(timers, :steady, :awake)
  queue_has_first_urgent(timers, :wall, :awake)
  queue_has_first_urgent(timers, :boot, :awake)
}

// A timer that's urgent by one tick is urgent by each later one, wherever the alarm is aimed.
proof fn urgent_by_grows<Tag: Plain>(one: Timers<Tag>, other: Timers<Tag>, tick: Int, later: Int) {
  require identical(one.queues, other.queues), identical(one.clocks, other.clocks)
  claim if 0 <= tick <= later and one.has_urgent_by(tick) { other.has_urgent_by(later) }
}
