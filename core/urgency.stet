// Finds when the first of a queue's timers is urgent, in a heap that's ordered by deadlines alone.
//
// Each position has a summary of the entries at and below it, so the root's has the answer. A
// change to the heap only touches a path from the root, and the summaries on it are made again.
//
// An entry with neither option is urgent at its deadline, before which nothing below it is even
// due. So it needs no stored summary, and a queue that has only had those stores none at all.

part of queue

// While the machine is awake every timer counts, and while it's asleep only those that wake it do.
pub type Mode = awake | asleep

// The first time at which one of some entries is urgent, in each mode.
data Summary { awake: Nanos?, asleep: Nanos? }

fn Summary.get(self, mode: Mode) -> Nanos? {
  if mode is :awake { @awake } else { @asleep }
}

// The first time at which an entry that counts in this mode is urgent, or none if none counts.
pub fn Queue.first_urgent(self, mode: Mode) -> Nanos? {
  if @size == 0 { return none }
  if @has_had_options { @summary_at(0).get(mode) } else { @entries[0].deadline }
}

fn Entry.has_options(self) -> Bool { @slack > 0 or not @wakes }

fn Entry.urgent_at(self) -> Nanos { @deadline.saturating_add(@slack) }

fn Entry.summary(self) -> Summary {
  urgent_at = @urgent_at()
  Summary { awake: urgent_at, asleep: if @wakes { urgent_at } else { none } }
}

fn Summary.join(self, other: Summary) -> Summary {
  Summary { awake: sooner(@awake, other.awake), asleep: sooner(@asleep, other.asleep) }
}

fn sooner(a: Nanos?, b: Nanos?) -> Nanos? {
  time = a else return b
  min(time, b else time)
}

fn Queue.summary_at(self, position: Size) -> Summary {
  entry = @entries[position]
  if entry.has_options() { @summaries[position] } else { entry.summary() }
}

// Makes the summaries again, from this position up to the root.
fn Queue.summarize_from(edit self, start: Size) {
  if not @has_had_options { return }

  var position = start
  loop {
    if @entries[position].has_options() { @summaries[position] = @summarize(position) }
    if position == 0 { return }
    position = parent_of(position)
  }
}

fn Queue.summarize(self, position: Size) -> Summary {
  var summary = @entries[position].summary()
  first_child = position * children + 1
  for child in first_child..min(first_child + children, @size) {
    summary = summary.join(@summary_at(child))
  }

  summary
}
