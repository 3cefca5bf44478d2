// Finds when the first of a queue's timers is urgent, in a heap that's ordered by when they're due.
//
// Each position has a summary of the entries at and below it, so the root's has the answer. A
// change to the heap only touches a path from the root, and the summaries on it are made again.
//
// An entry with neither option is urgent as soon as it's due, and nothing below it is due any
// sooner. So it needs no stored summary, and a queue that has only had those stores none at all.

part of queue

// While the machine is awake every timer counts, and while it's asleep only those that wake it do.
pub type Mode = awake | asleep

// The first time at which one of some entries is urgent, in each mode, or `no_time` if none counts.
// Optionals would take twice the room.
data Summary { awake: Urgency, asleep: Urgency }

type Urgency = u64 where it <= no_time

// It's after any time that a clock can show.
pub const no_time: u64 = 1 << 63

fn Summary.get(self, mode: Mode) -> Urgency {
  if mode is :awake { @awake } else { @asleep }
}

// When the entry is urgent, if it counts in this mode.
pub spec fn Entry.urgency(self, mode: Mode) -> Int {
  if mode is :awake or @wakes { min(@due_at + @slack, Int.max_value()) } else { no_time }
}

// The least urgency of the queue's entries, as `urgency_is_least` shows.
pub spec fn Queue.urgency(self, mode: Mode) -> Int {
  opaque
  @urgency_at(0, mode)
}

pub proof fn urgency_is_least(queue: Queue, mode: Mode) {
  require queue.is_valid()
  claim every slot: Slot {
    if queue.entry_of(slot) is some(entry) { queue.urgency(mode) <= entry.urgency(mode) }
  }

  claim queue.urgency(mode) == no_time or any slot: Slot {
    queue.entry_of(slot) is some(entry) and entry.urgency(mode) == queue.urgency(mode)
  }

  prove every position in 0..queue.size {
    queue.urgency(mode) <= queue.entries[position].urgency(mode)
  } by {
    root_is_within(queue, mode, position, queue.entries[position].urgency(mode))
  }

  if queue.size > 0 {
    entry = queue.entries[queue.source_of(0, mode)]
    prove queue.entry_of(entry.slot) == entry and entry.urgency(mode) == queue.urgency(mode)
  }
}

// The first time at which an entry that counts in this mode is urgent, or none if none counts.
pub fn Queue.first_urgent(self, mode: Mode) -> Nanos? {
  proved require @is_valid()
  claim if result is some(time) { time == @urgency(mode) } else { @urgency(mode) == no_time }

  if @size == 0 { return none }
  if not @has_had_options { return @entries[0].due_at }

  urgency = @summary_at(0).get(mode)
  if urgency == no_time { none } else { Int(urgency) }
}

fn Entry.has_options(self) -> Bool { @slack > 0 or not @wakes }

fn Entry.urgent_at(self) -> Nanos { @due_at.saturating_add(@slack) }

fn Entry.summary(self) -> Summary {
  urgent_at = u64(@urgent_at())
  Summary { awake: urgent_at, asleep: if @wakes { urgent_at } else { no_time } }
}

fn Summary.join(self, other: Summary) -> Summary {
  Summary { awake: min(@awake, other.awake), asleep: min(@asleep, other.asleep) }
}

fn Queue.summary_at(self, position: Size) -> Summary {
  entry = @entries[position]
  if entry.has_options() { @summaries[position] } else { entry.summary() }
}

// Makes the summaries again, from this position up to the root.
fn Queue.summarize_from(edit self, start: Size) {
  proved require start < @size <= @entries.size == @summaries.size
  claim identical(self, Queue { ..old self, summaries: @summaries })
  claim @summaries.size == old @summaries.size
  claim every i in 0..@size {
    if @has_had_options and (is_above(i, start) or (old self).is_summarized_at(i)) {
      @is_summarized_at(i)
    }
  }

  if not @has_had_options { return }

  var position = start
  loop {
    // It stays on the path from the start to the root.
    invariant position <= start and is_above(position, start)
    invariant every i in 0..@size {
      if is_above(i, start) or (old self).is_summarized_at(i) {
        is_above(i, position) or @is_summarized_at(i)
      }
    }

    if @entries[position].has_options() { @summaries[position] = @summarize(position) }
    if position == 0 { return }
    position = parent_of(position)
  }
}

fn Queue.summarize(self, position: Size) -> Summary {
  proved require position < @size <= @entries.size == @summaries.size
  claim every mode: Mode { result.get(mode) == @urgency_of_family(position, 4, mode) }

  var summary = @entries[position].summary()
  first_child = position * children + 1
  for child in first_child..min(first_child + children, @size) {
    invariant every mode: Mode {
      summary.get(mode) == @urgency_of_family(position, child - first_child, mode)
    }

    summary = summary.join(@summary_at(child))
  }

  summary
}
