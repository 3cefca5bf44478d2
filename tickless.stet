// A timer core for small kernels. It runs many timers, on three clocks, from one wrapping
// counter and one one-shot alarm, and only asks for an interrupt when it needs one.
//
// All times are in nanoseconds. The board provides the Hardware port, and calls `handle_interrupt`
// whenever the alarm rings.

pub module

part terms, urgency_lemmas

import ./core/alarm { Alarm }
import ./core/clocks { Clocks }
import ./core/queue { Entry, Mode, Queue, Slot, no_time, urgency_is_least }
import ./core/schedule { CatchUp, carry_hold, catch_up, go_back, latest_hold }
import ./hardware { Hardware, Limits, Ticks }

// Only the Alarm touches the hardware's alarm, so what it notes is what the hardware was told.
claim never uses Hardware.set_alarm except [Alarm.aim]
claim never uses Hardware.stop_alarm except [Alarm.stop]
claim never uses Alarm.aim except [Timers.aim_alarm]

// Ticks only come from the counter, and only a sleep skips any.
claim never uses Clocks.update except [Timers.update_clocks]
claim never uses Clocks.restart_from except [Timers.sleep]

pub type Nanos = clocks.Nanos
pub type ClockId = clocks.ClockId
pub type Period = schedule.Period

// The start of the year 2200, which is the latest that the date may be set to.
pub const latest_date: Nanos = clocks.latest_date

// A slot's number has 32 bits.
pub type Capacity = Int where 0 <= it <= 1 << 32

// Refers to one timer of the core that started it. Once that timer has ended, it refers to nothing,
// since no serial number is used twice.
pub type TimerId { slot: Slot, serial: Int }

TimerId is Equal

// `deadline` and `now` are times on `clock`. If later deadlines of a repeating timer have passed
// too, `missed` counts them, and they get no firings of their own.
pub data Firing<Tag: Plain> {
  timer: TimerId,
  tag: Tag,
  clock: ClockId,
  deadline: Nanos,
  now: Nanos,
  missed: Int,
}

pub type Refusal = full | out_of_range

Refusal is Shown {
  fn text(self) -> Text {
    match self {
      :full => "the core has as many timers as its capacity allows"
      :out_of_range => "that time is too far in the future for the clocks"
    }
  }
}

// Each timer has a Tag of the caller's, such as the number of the task that's waiting for it. The
// core is unique because two copies would fight over the alarm.
pub unique type Timers<Tag: Plain> {
  internal readonly clocks: Clocks,
  alarm: Alarm,
  queues: [Queue; 3],
  slots: List<SlotState<Tag>>,
  first_free: Slot?,
  free_slots: ProofOnly<List<Int>>,
  next_serial: Int = 0,
}
  claim every clock: ClockId { @queues[Int(clock)].is_valid() }

  // A pending timer has an entry in its own clock's queue, and there are no other entries.
  claim every clock: ClockId {
    every slot: Slot {
      @queues[Int(clock)].entry_of(slot)?.serial == serial_on(clock, @slots.get(slot))
    }
  }

  claim every state in @slots {
    if state is :pending(timer) { timer.serial < @next_serial }
  }

  // The links go through each free slot once, so no room is ever lost.
  claim links_agree(@slots, @first_free, @free_slots)

  // A timer that has ended never comes back, even when its slot is used again.
  claim every pub method {
    every id: TimerId {
      if (old self).has_ended(id) { @has_ended(id) }
    }
  }

  // Each timer waits for a deadline of its original schedule.
  claim every id: TimerId {
    if @schedule_of(id) is some(Schedule { first, deadline, period, .. }) {
      deadline >= first
        and if period is some(step) { (deadline - first) % step == 0 } else { deadline == first }
    }
  }

  // None is due before that deadline, and only a repeating one is ever held past it.
  claim every id: TimerId {
    if @schedule_of(id) is some(Schedule { period, held_for, .. }) {
      held_for == 0 or (held_for > 0 and period is not none)
    }
  }

  // No call changes that schedule, and only a new date can take a timer back along it. `put_off`
  // claims the same of all but the one-shot timer that it's given.
  claim every pub method except [set_date, put_off] {
    every id: TimerId {
      if (old self).schedule_of(id) is some(was) and @schedule_of(id) is some(schedule) {
        schedule.continues(was)
      }
    }
  }

  // No history of dates can silence a repeating appointment.
  claim every pub method {
    if (old self).has_no_silent_appointment() { @has_no_silent_appointment() }
  }

  // No timer is forgotten.
  claim every pub method {
    if (old self).is_armed() { @is_armed() }
  }

  // No interrupt comes sooner than it's needed.
  claim every pub method {
    if (old self).wastes_no_slack() { @wastes_no_slack() }
  }

  // The claims about the alarm go by these limits, so they have to stay the ones given to `new`.
  claim every method { @alarm.limits == old @alarm.limits }

  // Once a timer is urgent, no run of calls can delay its interrupt. `put_off` claims the same of
  // all but the timer that it moves.
  claim every pub method except [handle_interrupt, put_off] {
    every id: TimerId {
      if (old self).is_urgent(id, old @clocks) and @is_urgent(id, @clocks) {
        @alarm.rings_no_later_than(old @alarm)
      }
    }
  }

  // Nothing but a new date or a sleep moves one clock against another.
  claim every method except [set_date, sleep] { @clocks.has_run_on_from(old @clocks) }

// A free slot names the next free one. A pending timer has an entry in its clock's queue.
type SlotState<Tag: Plain> = free(Slot?) | pending(Timer<Tag>)

// `first` is the first deadline of its schedule, and `deadline` the next. Its entry has the time at
// which it's due, which is only later than that for a repeating timer that's been put off.
type Timer<Tag: Plain> {
  serial: Int,
  clock: ClockId,
  first: Nanos,
  deadline: Nanos,
  period: Period?,
  tag: Tag,
}

// Takes over the alarm, and starts each clock at 0. It allocates room for `capacity` pending
// timers.
pub fn Timers.new(limits: Limits, capacity: Capacity) -> Timers<Tag> uses Hardware {
  claim result.room() == capacity and every id: TimerId { result.schedule_of(id) is none }
  claim result.is_armed() and result.wastes_no_slack() and result.alarm.limits == limits
  claim result.has_no_silent_appointment()

  // Filling the tables may take longer than a turn of the counter, so the clocks start afterward.
  queues = [Queue.new(capacity), Queue.new(capacity), Queue.new(capacity)]
  slots: List<SlotState<Tag>> = List.filled_by(capacity, slot => {
    SlotState<Tag>.free(if slot + 1 < capacity { Slot(slot + 1) } else { none })
  })

  var timers = Timers<Tag> {
    clocks: Clocks.new(limits, Hardware.read_counter()),
    alarm: Alarm.new(limits),
    queues,
    slots,
    first_free: if capacity > 0 { Slot(0) } else { none },
    free_slots: proof_only(range_list(0, capacity)),
  }

  timers.aim_alarm()
  timers
}

pub fn Timers.now(edit self, clock: ClockId) -> Nanos uses Hardware {
  claim result == @clocks.now(clock) and @has_same_timers(old self)
  claim @clocks.has_counted_from(old @clocks)

  @update_clocks()
  @clocks.now(clock)
}

// Sets the wall clock. Timers that this makes due fire at the next interrupt.
//
// A repeating appointment goes back if it has reported the deadline before its next one, and that's
// more than a period after the new date. It then waits for the earliest deadline of its schedule
// that's at or after the date. So this call takes longer the more appointments there are.
//
// If `put_off` is holding one for more than two periods after the new date, or after its first
// deadline if that's later, the hold keeps the time that it had left. It ends if that takes it no
// further than the appointment's next deadline.
pub fn Timers.set_date(edit self, date: Nanos) fails Refusal uses Hardware {
  // Only a date that's too late is refused, and that changes nothing.
  claim fails == (date > latest_date)
  claim if fails {
    @has_same_timers(old self) and @jump_since(old self, :wall) == 0
  }

  // The wall clock shows the date, and any time that the rest of this call took. The ticks from
  // before the call aren't added to it.
  claim before Clocks.set_date(_, _) { Timers.update_clocks called }
  claim if succeeds {
    0 <= @clocks.now(:wall) - date <= @clocks.now(:steady) - (old @clocks).now(:steady)
  }

  // The clocks of relative timers only count on.
  claim @clocks.rate == old @clocks.rate and @clocks.now(:steady) >= (old @clocks).now(:steady)
  claim @jump_since(old self, :boot) == 0

  // No timer changes but by the rules above. As a check on those rules, a step back never shortens
  // a hold's time left, and no date makes up a longer wait.
  claim if succeeds {
    old_date = date - @jump_since(old self, :wall)
    every id: TimerId {
      @has_followed_date(old self, id, old_date, date)
        and @has_cut_no_hold_short(old self, id, old_date, date)
        and @has_made_up_no_hold(old self, id, old_date, date)
    }
  }

  old_date = @now(:wall)
  if not @clocks.set_date(date) { fail Refusal.out_of_range }
  @follow_date(old_date, date)
  @aim_alarm()
}

// Starts a timer that's due when the clock reaches the deadline, and fires at the next interrupt
// from then on. With a period, it's due again at each multiple of that after the deadline, until
// it's canceled.
//
// It may wait for `slack` after each deadline, to share another timer's interrupt. Then it's
// urgent, and gets one of its own as soon as the alarm allows. An urgent timer wakes a sleeping
// machine, unless `wakes` is false or it's on the steady clock.
pub fn Timers.start_at(
  edit self,
  clock: ClockId,
  deadline: Nanos,
  tag: Tag,
  period: Period? = none,
  slack: Nanos = 0,
  wakes: Bool = true,
) -> TimerId fails Refusal uses Hardware {
  claim if (old self).room() == 0 { fails :full } else { succeeds }
  claim if fails { identical(self, old self) }
  claim if succeeds {
    identical(
      @schedule_of(result),
      some(Schedule { clock, first: deadline, deadline, period, tag, slack, wakes }),
    )
      and (old self).schedule_of(result) is none
      and @has_same_timers_except(old self, result)
      and @room() == (old self).room() - 1
  }

  slot = @first_free else fail Refusal.full
  :free(next_free) = @slots[slot] else panic("the free list only has free slots")
  serial = @next_serial
  @first_free = next_free
  @free_slots = proof_only(@free_slots[1..])
  @next_serial += 1
  @slots[slot] = :pending(Timer { serial, clock, first: deadline, deadline, period, tag })

  is_soonest = @queues[Int(clock)].insert(Entry { due_at: deadline, serial, slot, slack, wakes })

  // Otherwise the alarm is already aimed at a timer on this clock that's urgent no later.
  proof if not is_soonest and (old self).is_armed() {
    armed_for_queue(old self, clock)
    prove rings_within(@alarm, @clocks, min(deadline + slack, Int.max_value()) - @clocks.now(clock))
  }

  if is_soonest { @aim_alarm() }
  TimerId { slot, serial }
}

// Starts a timer that fires when the clock has gone on by `delay`, and then once each period if it
// has one. Setting the date mustn't move it, so a delay on the wall clock runs on the boot clock,
// which differs in nothing else. The options are those of `start_at`.
pub fn Timers.start_after(
  edit self,
  clock: ClockId,
  delay: Nanos,
  tag: Tag,
  period: Period? = none,
  slack: Nanos = 0,
  wakes: Bool = true,
) -> TimerId fails Refusal uses Hardware {
  // It counts sleep unless it's on the steady clock, and it's never on the clock that can be set.
  claim if succeeds {
    @schedule_of(result) is some(schedule)
      and schedule.clock == (if clock == :steady { ClockId.steady } else { :boot })
      and schedule.first == schedule.deadline == schedule.due_at()
      and schedule.period == period
      and schedule.slack == slack
      and schedule.wakes == wakes
      and identical(schedule.tag, tag)
      and (old @clocks).now(schedule.clock)
        <= schedule.deadline - delay
        <= @clocks.now(schedule.clock)
      and (old self).schedule_of(result) is none
      and @has_same_timers_except(old self, result)
      and @room() == (old self).room() - 1
  }

  // The delay counts from a fresh reading of the clock.
  claim before Timers.start_at(_, on, deadline) {
    last Timers.now(_, on) returned now and deadline == now + delay
  }

  claim if fails { @has_same_timers(old self) and @room() == (old self).room() }
  claim if fails :full { @room() == 0 }
  claim if fails :out_of_range {
    @clocks.now(if clock == :steady { :steady } else { :boot }) + delay > Int.max_value()
  }

  runs_on = if clock is :wall { ClockId.boot } else { clock }
  deadline = @now(runs_on).checked_add(delay) else fail Refusal.out_of_range
  @start_at(runs_on, deadline, tag, period, slack, wakes)
}

// Returns false if the timer had already ended. Either way, it won't fire after this. It takes
// time that's logarithmic in the number of timers.
pub fn Timers.cancel(edit self, id: TimerId) -> Bool uses Hardware {
  claim result == ((old self).schedule_of(id) is not none)
  claim @schedule_of(id) is none and @has_same_timers_except(old self, id)
  claim @room() == (old self).room() + Int(result)
  claim if result { @has_ended(id) }

  timer = @pending(id) else return false
  was_ahead = @end_timer(timer.clock, id.slot)
  if was_ahead { @aim_alarm() }
  true
}

// Keeps a timer from being due until its clock has gone on by `delay` from now. It never makes one
// due sooner. Returns false if the timer had already ended.
//
// A one-shot timer's deadline moves to the new time. A repeating one mustn't drift, so it's only
// held until then, and fires as a late one does. It fails if the new time wouldn't fit, or would
// leave a repeating appointment more than two periods to go, at or after its first deadline.
pub fn Timers.put_off(edit self, id: TimerId, delay: Nanos) -> Bool fails Refusal uses Hardware {
  claim if (old self).schedule_of(id) is none {
    succeeds and not result and identical(self, old self)
  }

  // The new time counts from a fresh reading of the timer's own clock.
  claim if (old self).schedule_of(id) is some(was) {
    any Timers.now(_, on) returned now {
      on == was.clock
        and (old @clocks).now(on) <= now <= @clocks.now(on)
        and if was.cannot_wait_until(now + delay, now) {
          fails :out_of_range
        } else {
          succeeds
            and result
            and @schedule_of(id) is some(schedule)
            and schedule.is_put_off_from(was, now + delay)
        }
    }
  }

  claim @has_same_timers_except(old self, id) and @room() == (old self).room()
  claim if fails { @has_same_timers(old self) and identical(@alarm, old @alarm) }

  // The timer is never lost or due sooner, and doesn't drift if it repeats.
  claim if (old self).schedule_of(id) is some(was) {
    @schedule_of(id) is some(schedule)
      and schedule.due_at() >= was.due_at()
      and (was.period is none or schedule.continues(was))
  }

  // It delays no interrupt for an urgent timer that it doesn't move.
  claim every other: TimerId {
    if (old self).is_urgent(other, old @clocks)
        and identical(@schedule_of(other), (old self).schedule_of(other)) {
      @alarm.rings_no_later_than(old @alarm)
    }
  }

  timer = @pending(id) else return false
  clock = timer.clock
  now = @now(clock)
  new_time = now.checked_add(delay) else fail Refusal.out_of_range
  if new_time <= @queues[Int(clock)].get(id.slot).due_at { return true }

  if timer.period is some(period) {
    if clock is :wall and new_time > latest_hold(timer.first, period, now) {
      fail Refusal.out_of_range
    }
  } else {
    @slots[id.slot] = :pending(Timer { ..timer, first: new_time, deadline: new_time })
  }

  has_first_urgent_changed = @queues[Int(clock)].postpone(id.slot, new_time)
  if has_first_urgent_changed { @replace_alarm() }
  true
}

// How long a timer's clock has to go before it's due, or none if the timer has ended.
pub fn Timers.time_left(edit self, id: TimerId) -> Nanos? uses Hardware {
  claim @has_same_timers(old self)
  claim if @schedule_of(id) is some(schedule) {
    result == max(schedule.due_at() - @clocks.now(schedule.clock), 0)
  } else {
    result is none
  }

  clock = (try @pending(id)).clock
  due_at = @queues[Int(clock)].get(id.slot).due_at
  max(due_at - @now(clock), 0)
}

// Fires each timer that's due, urgent or not, and sets the alarm for the rest. The most overdue
// come first. A kernel that's awake anyway can call this although the alarm hasn't rung.
pub fn Timers.handle_interrupt(edit self, fire: fn(Firing<Tag>)) uses Hardware {
  // Only a pending timer fires, and not before it's due by its own clock.
  claim before report<Tag>(firing, _) { (old self).owes(firing) }
  claim before report<Tag>(firing, _) {
    (old self).schedule_of(firing.timer) is some(schedule) and schedule.includes(firing.deadline)
  }

  claim every report<Tag>(firing, _) returned _ {
    (old @clocks).now(firing.clock) <= firing.now <= @clocks.now(firing.clock)
  }

  // It fires once, and then ends or goes on to the next deadline of its schedule.
  claim before report<Tag>(firing, _) {
    every report<Tag>(earlier, _) returned _ { earlier.timer != firing.timer }
  }

  claim every report<Tag>(firing, _) returned _ { @has_moved_past(old self, firing) }

  // The most overdue come first, and ties go to the one that was started first.
  claim before report<Tag>(firing, _) {
    every report<Tag>(earlier, _) returned _ {
      is_in_order(
        (old self).lateness_of(earlier),
        earlier.timer.serial,
        (old self).lateness_of(firing),
        firing.timer.serial,
      )
    }
  }

  // Each timer that was due fires, and one that doesn't fire is left alone.
  claim every id: TimerId {
    has_fired<Tag>(id)
      or (not (old self).is_due(id, old @clocks)
        and identical(@schedule_of(id), (old self).schedule_of(id)))
  }

  // The alarm that rang is spent, so it has to be set afresh.
  claim @alarm.rings_at is none or Hardware.set_alarm called

  @update_clocks()

  // Timers that fall due during this call wait for the next, so that it's sure to end.
  at_start = @clocks
  while @take_due(at_start) is some(firing) {
    invariant @clocks.has_run_on_from(at_start)
    invariant every report<Tag>(earlier, _) returned _ {
      earlier.now == at_start.now(earlier.clock)
        and @has_moved_past(old self, earlier)
        and not @is_due(earlier.timer, at_start)
        and @has_none_ahead_of((old self).lateness_of(earlier), earlier.timer.serial, at_start)
    }

    invariant every id: TimerId {
      has_fired<Tag>(id) or identical(@schedule_of(id), (old self).schedule_of(id))
    }

    // Each firing moves its timer on by whole periods, so no timer leaves its schedule.
    invariant every id: TimerId {
      if (old self).schedule_of(id) is some(was) and @schedule_of(id) is some(schedule) {
        schedule.continues(was)
      }
    }

    invariant if (old self).has_no_silent_appointment() { @has_no_silent_appointment() }

    report(firing, fire)
    @update_clocks()  // A long run of firings could outlast a turn of the counter.
  }

  @alarm.forget()
  @aim_alarm()
}

// Puts the machine to sleep. `power_down` is given the time until a timer that wakes it is urgent,
// or none if no timer needs it to wake. Once the machine is awake again, it returns the whole time
// from the core's last reading of the counter to its next, which is its own time and that of one
// reading. Meanwhile the counter may stop, start over or wrap any number of times.
//
// If that time would take a clock into the year 2250, this fails, and runs on without counting it.
//
// If any timer is urgent, or is by the time that the alarm has been stopped, this returns without
// calling `power_down`. Sleeping loses the alarm, so an idle loop could otherwise delay that
// timer's interrupt forever.
pub fn Timers.sleep(edit self, power_down: fn(Nanos?) -> Nanos) fails Refusal uses Hardware {
  claim @has_same_timers(old self)

  // It powers down at most once, and only stays awake for a timer that's urgent.
  claim suspend.calls.size <= 1
  claim suspend called
    or (succeeds
      and @clocks.has_run_on_from(old @clocks)
      and any id: TimerId { @is_urgent(id, @clocks) })

  // It never sleeps while a timer is urgent, or past the slack of one that wakes the machine. That
  // holds by each of its readings, so it allows for the time that the driver has taken.
  claim before suspend(longest, _) {
    has_counted_the_driver()
      and Clocks.update returned _
      and every Clocks.update(times, _) returned _ {
        times.has_run_on_from(old @clocks) and (old self).may_sleep(longest, times)
      }
  }

  // Nor is the sleep cut short. Its limit is the wait of such a timer, less this call's time awake.
  claim every suspend(longest, _) returned _ {
    if longest is some(limit) {
      awake = @clocks.now(:steady) - (old @clocks).now(:steady)
      (old self).must_wake_within(limit + awake)
    }
  }

  // The time asleep is added to the wall and boot clocks, unless that's out of range.
  claim every suspend(_, _) returned slept {
    if succeeds {
      @jump_since(old self, :wall) == slept == @jump_since(old self, :boot)
    } else {
      @jump_since(old self, :wall) == 0 == @jump_since(old self, :boot)
        and max(@clocks.now(:wall), @clocks.now(:boot)) + slept > clocks.latest_waking
    }
  }

  // The only ticks that it skips are between the readings on either side of `power_down`, and it
  // asks nothing else of the driver between those.
  claim Clocks.restart_from.calls.size <= 1
  claim before Clocks.restart_from(_, reading) {
    has_counted_the_driver()
      and Hardware.read_counter.calls.size == Clocks.update.calls.size + 1
      and last Hardware.read_counter returned reading
      and suspend called
      and after suspend(_, _) returned _ {
        Hardware.read_counter called and Clocks.update never called
      }
  }

  // The alarm may have been lost, so it has to be set afresh.
  claim after suspend(_, _) returned _ { @alarm.rings_at is none or Hardware.set_alarm called }

  @update_clocks()
  until_urgent = @shortest_wait(ClockId.all, :awake)
  if until_urgent == 0 { return }

  // Stopping the alarm takes time, in which a timer can become urgent.
  began = @clocks.now(:steady)
  @alarm.stop()
  took = @now(:steady) - began
  if until_urgent is some(wait) and wait <= took {
    @aim_alarm()
    return
  }

  // The steady clock stands still in sleep, so its timers don't limit it.
  slept = suspend(@shortest_wait([:wall, :boot], :asleep), power_down)

  @clocks.restart_from(Hardware.read_counter())
  is_counted = @clocks.add_sleep(slept)
  @aim_alarm()
  if not is_counted { fail Refusal.out_of_range }
}

// A claim can't name the calls of a closure, so the core only calls them through these two.
fn report<Tag: Plain>(firing: Firing<Tag>, fire: fn(Firing<Tag>)) { fire(firing) }
fn suspend(longest: Nanos?, power_down: fn(Nanos?) -> Nanos) -> Nanos { power_down(longest) }

spec fn has_fired<Tag: Plain>(id: TimerId) -> Bool {
  any report<Tag>(firing, _) returned _ { firing.timer == id }
}

// Whether the clocks have been brought up to date since the alarm was last set or stopped.
spec fn has_counted_the_driver() -> Bool {
  Timers.update_clocks called
    and (after Hardware.set_alarm(_) returned _ { Timers.update_clocks called })
    and after Hardware.stop_alarm() returned _ { Timers.update_clocks called }
}

fn Timers.update_clocks(edit self) { @clocks.update(Hardware.read_counter()) }

fn Timers.pending(self, id: TimerId) -> Timer<Tag>? {
  :pending(timer) = try @slots.get(id.slot) else return none
  if timer.serial == id.serial { timer } else { none }
}

// Returns whether the timer was the first in its queue, or was urgent sooner than the rest of it.
fn Timers.end_timer(edit self, clock: ClockId, slot: Slot) -> Bool {
  proved require serial_on(clock, @slots.get(slot)) is not none

  @slots[slot] = :free(@first_free)
  @first_free = slot
  @free_slots = proof_only([Int(slot)] + @free_slots)
  @queues[Int(clock)].remove(slot)
}

// Has each appointment follow a new date. It goes by the two dates and not by the wall clock, which
// runs on meanwhile.
fn Timers.follow_date(edit self, old_date: Nanos, date: Nanos) {
  claim every id: TimerId { @has_followed_date(old self, id, old_date, date) }
  claim @clocks.has_run_on_from(old @clocks)
  claim identical(self, Timers { ..old self, clocks: @clocks, queues: @queues, slots: @slots })

  wall = Int(ClockId.wall)
  count = @queues[wall].size
  for position in 0..count {
    invariant @queues[wall].size == count and @clocks.has_run_on_from(old @clocks)
    invariant every id: TimerId {
      if @queues[wall].has_within(position, id.slot) {
        @has_followed_date(old self, id, old_date, date)
      } else {
        identical(@schedule_of(id), (old self).schedule_of(id))
      }
    }

    Entry { due_at, slot, .. } = @queues[wall].at(position)
    :pending(timer) = @slots[slot] else panic("a queue only has pending timers")
    prove @schedule_of(TimerId { slot, serial: timer.serial }) is some(schedule)
      and schedule.clock == :wall
      and schedule.due_at() == due_at >= timer.deadline

    (deadline, new_due_at) = timer.times_after_new_date(due_at, old_date, date)
    if deadline != timer.deadline { @slots[slot] = :pending(Timer { ..timer, deadline }) }
    if new_due_at != due_at { @queues[wall].bring_forward(position, new_due_at) }
    @update_clocks()  // A long walk could outlast a turn of the counter.
  }
}

// An appointment's next deadline and when it's due, once the date has been set. A repeating one may
// go back, and its hold lasts only if it still ends after that deadline.
fn Timer.times_after_new_date(self, due_at: Nanos, old_date: Nanos, date: Nanos) -> (Nanos, Nanos) {
  period = @period else return (@deadline, due_at)
  deadline = go_back(@first, period, @deadline, date) else @deadline
  is_held = due_at > @deadline
  if not is_held { return (deadline, deadline) }
  (deadline, max(deadline, carry_hold(@first, period, due_at, old_date, date)))
}

// Of two timers that fell due together, it's the one that was started first.
fn Timers.most_overdue(self, times: Clocks) -> (ClockId, Entry)? {
  claim if result is some((on, first)) {
    @queues[Int(on)].first() == first
      and first.due_at <= times.now(on)
      and @is_due(TimerId { slot: first.slot, serial: first.serial }, times)
      and @has_none_ahead_of(times.now(on) - first.due_at, first.serial, times)
  } else {
    every id: TimerId { not @is_due(id, times) }
  }

  var found: (ClockId, Entry)? = none, best = (0, Int.max_value())
  for done, clock in ClockId.all {
    invariant best.0 <= 0
    invariant if found is some((on, first)) {
      @queues[Int(on)].first() == first
        and best.0 == first.due_at - times.now(on)
        and best.1 == first.serial
    } else {
      best == (0, Int.max_value())
    }

    invariant every id: TimerId {
      if @schedule_of(id) is some(schedule) and Int(schedule.clock) < done {
        is_in_order(-best.0, best.1, times.now(schedule.clock) - schedule.due_at(), id.serial)
          and (found is not none or not @is_due(id, times))
      }
    }

    entry = @queues[Int(clock)].first() else continue
    rank = (entry.due_at - times.now(clock), entry.serial)
    if rank < best { (found, best) = (some((clock, entry)), rank) }
  }

  found
}

// Ends or postpones the most overdue timer, and returns its firing.
fn Timers.take_due(edit self, times: Clocks) -> Firing<Tag>? {
  // A firing is for an entry of its own clock's queue, which is due by that clock.
  claim if result is some(firing) {
    (old @queues)[Int(firing.clock)].first() is some(entry)
      and firing.deadline <= entry.due_at <= firing.now
      and firing.now == times.now(firing.clock)
  }

  claim if result is some(firing) {
    (old self).owes(firing)
      and @has_moved_past(old self, firing)
      and @has_same_timers_except(old self, firing.timer)
      and (old self).has_none_ahead_of((old self).lateness_of(firing), firing.timer.serial, times)
  } else {
    identical(self, old self) and every id: TimerId { not @is_due(id, times) }
  }

  claim identical(@clocks, old @clocks) and @next_serial == old @next_serial

  (clock, Entry { serial, slot, .. }) = try @most_overdue(times)
  now = times.now(clock)
  :pending(timer) = @slots[slot] else panic("a queue only has pending timers")
  deadline = timer.deadline
  CatchUp { missed, next } = if timer.period is some(period) {
    catch_up(deadline, period, now)
  } else {
    CatchUp { missed: 0, next: none }
  }

  if next is some(later) {
    @slots[slot] = :pending(Timer { ..timer, deadline: later })
    @queues[Int(clock)].postpone_first(later)
  } else {
    _ = @end_timer(clock, slot)
  }

  Firing { timer: TimerId { slot, serial }, tag: timer.tag, clock, deadline, now, missed }
}

// How long it is until a timer on one of these clocks is urgent, or none if they have no timers
// that count in this mode.
fn Timers.shortest_wait(self, on: [ClockId], mode: Mode) -> Nanos? {
  claim every id: TimerId {
    if @schedule_of(id) is some(schedule) and schedule.counts(on, mode) {
      result is some(wait) and wait <= schedule.wait(@clocks)
    }
  }

  claim if result is some(wait) {
    any id: TimerId {
      @schedule_of(id) is some(schedule)
        and schedule.counts(on, mode)
        and wait == schedule.wait(@clocks)
    }
  }

  var shortest: Nanos? = none
  for clock in on {
    proof queue_has_first_urgent(self, clock, mode)
    urgent_at = @queues[Int(clock)].first_urgent(mode) else continue
    wait = max(urgent_at - @clocks.now(clock), 0)
    shortest = min(wait, shortest else wait)
  }

  shortest
}

// The first tick, from now on, at which a timer is urgent. It's none if the ticks can't count to
// one.
fn Timers.first_urgent_tick(self) -> Ticks? {
  claim every id: TimerId {
    if @schedule_of(id) is some(schedule) {
      end = @clocks.now(:steady) + schedule.urgent_at() - @clocks.now(schedule.clock)
      if result is some(tick) {
        tick == @clocks.ticks or @clocks.length_of(tick - 1) < end
      } else {
        @clocks.length_of(u64.max_value()) < end
      }
    }
  }

  claim every id: TimerId {
    if @is_urgent(id, @clocks) { result == @clocks.ticks }
  }

  claim if result is some(tick) {
    tick >= @clocks.ticks
      and @has_urgent_by(tick)
      and (tick == @clocks.ticks or not @has_urgent_by(tick - 1))
  }

  wait = try @shortest_wait(ClockId.all, :awake)
  tick = try @clocks.tick_after(wait)
  proof urgent_by_is_exact(self, tick - 1)
  tick
}

fn Timers.aim_alarm(edit self) {
  claim @is_armed()
  claim @wastes_no_slack()
  claim if Hardware.set_alarm called {
    @alarm.set_at == @clocks.ticks and @alarm.rings_at is some(ring) and @is_worth_ringing_at(ring)
  }

  claim identical(self, Timers { ..old self, clocks: @clocks, alarm: @alarm })
  claim every id: TimerId {
    if @is_urgent(id, @clocks) { @alarm.rings_no_later_than(old @alarm) }
  }

  claim Hardware.set_alarm called or @alarm.rings_at is none or old @alarm.rings_at is not none

  @update_clocks()
  urgent = @first_urgent_tick()
  spec aimed_from = self
  @alarm.aim(@clocks.ticks, urgent)

  proof if @alarm.rings_at is some(ring) and urgent is some(tick) {
    urgent_by_grows(aimed_from, self, tick, ring)
    urgent_by_grows(self, aimed_from, @alarm.reach(), tick - 1)
  }
}

// Like `aim_alarm`, but it also replaces an alarm whose tick has come, if no timer is urgent any
// more. That saves an empty interrupt when the alarm is about to ring.
fn Timers.replace_alarm(edit self) {
  claim @is_armed() and @wastes_no_slack()
  claim identical(self, Timers { ..old self, clocks: @clocks, alarm: @alarm })
  claim every id: TimerId {
    if (old self).is_urgent(id, old @clocks) { @alarm.rings_no_later_than(old @alarm) }
  }

  if @alarm.has_come(@clocks.ticks) and @shortest_wait(ClockId.all, :awake) != 0 { @alarm.forget() }
  @aim_alarm()
}
