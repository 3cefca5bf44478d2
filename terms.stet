// The terms that tickless.stet's claims are written in. None of this is compiled.

part of tickless

// A pending timer, as the claims see it. `deadline` is its next one.
pub spec data Schedule<Tag: Plain> { clock: ClockId, deadline: Nanos, period: Period?, tag: Tag }

// It's none once the timer has ended.
pub spec fn Timers.schedule_of(self, id: TimerId) -> Schedule<Tag>? {
  :pending(Timer { serial, clock, period, tag }) = try @slots.get(id.slot) else return none
  if serial != id.serial { return none }
  Schedule { clock, deadline: (try @queues[Int(clock)].entry_of(id.slot)).deadline, period, tag }
}

pub spec fn Timers.has_same_timers(self, before: Timers<Tag>) -> Bool {
  every id: TimerId { identical(@schedule_of(id), before.schedule_of(id)) }
}

pub spec fn Timers.has_same_timers_except(self, before: Timers<Tag>, changed: TimerId) -> Bool {
  every id: TimerId {
    id == changed or identical(@schedule_of(id), before.schedule_of(id))
  }
}

// Whether the id's timer has been started and is no longer pending.
pub spec fn Timers.has_ended(self, id: TimerId) -> Bool {
  id.serial < @next_serial and @schedule_of(id) is none
}

// How many more timers can be started.
pub spec fn Timers.room(self) -> Int { @slots.count(state => state is :free(_)) }

// The serial number of the slot's timer, if it has one on this clock.
spec fn serial_on<Tag: Plain>(clock: ClockId, state: SlotState<Tag>?) -> Int? {
  if state is some(:pending(timer)) and timer.clock == clock { timer.serial } else { none }
}

// Whether following the links from `first` gives this chain, and it has each free slot once.
spec fn links_agree<Tag: Plain>(slots: [SlotState<Tag>], first: Slot?, chain: [Int]) -> Bool {
  first == chain.first()
    and (every i, slot in chain {
      slots.get(slot) is some(:free(next)) and next == chain.get(i + 1)
    })
    and (every j in 0..chain.size {
      every i in 0..j { chain[i] != chain[j] }
    })
    and chain.size == slots.count(state => state is :free(_))
}
