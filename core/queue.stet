// The timers of one clock, with the first to be due at the front.
//
// It's a heap that remembers where each timer is, so that any of them can be taken out in
// logarithmic time. A node has four children, which halves the levels that a binary heap would
// have. All of its memory is allocated at the start.
//
// The first timer to be due needn't be the first to be urgent. urgency.stet keeps track of that.

part urgency, queue_proofs, urgency_proofs

import ./clocks { Nanos }

// Says which timer an entry is for. It's below the queue's capacity.
pub type Slot = u32

// A queue only knows when a timer is due, which is after its deadline if it's being held.
pub data Entry { due_at: Nanos, serial: Int, slot: Slot, slack: Nanos = 0, wakes: Bool = true }

// Of two entries that are due together, the one with the lower serial number comes first.
pub spec fn Entry.is_before(self, other: Entry) -> Bool {
  @due_at < other.due_at or (@due_at == other.due_at and @serial < other.serial)
}

// The heap is entries[..size]. A slot's position only means anything while the slot is queued.
pub type Queue {
  entries: List<Entry>,
  positions: List<u32>,
  pub readonly size: Size = 0,
  summaries: List<Summary>,
  has_had_options: Bool = false,
}

const children = 4

spec fn parent(position: Int) -> Int { (position - 1) / 4 }

pub spec fn Queue.is_valid(self) -> Bool {
  opaque
  @is_ordered() and @is_summarized()
}

// Each entry is where its slot says, and none comes before its parent.
spec fn Queue.is_ordered(self) -> Bool {
  opaque
  @size <= @entries.size
    and (every i in 0..@size { @positions.get(@entries[i].slot) == i })
    and every i in 1..@size { not @entries[i].is_before(@entries[parent(i)]) }
}

// What the queue holds for a slot. The claims describe a queue by this alone.
pub spec fn Queue.entry_of(self, slot: Slot) -> Entry? {
  opaque
  position = try @positions.get(slot)
  entry = try @entries.get(position)
  if position < @size and entry.slot == slot { entry } else { none }
}

// Whether the slot's entry is at one of the first `count` positions.
pub spec fn Queue.has_within(self, count: Int, slot: Slot) -> Bool {
  @entry_of(slot) is not none and @positions.get(slot) is some(position) and position < count
}

// Whether this is `before`, with only this slot's entry changed.
pub spec fn Queue.is_changed_from(self, before: Queue, changed: Slot, entry: Entry?) -> Bool {
  every slot: Slot {
    @entry_of(slot) == if slot == changed { entry } else { before.entry_of(slot) }
  }
}

pub fn Queue.new(capacity: Size) -> Queue {
  claim result.is_valid() and every slot: Slot { result.entry_of(slot) is none }

  // Tables of zeros are the quickest to make.
  Queue {
    entries: List.filled(capacity, Entry { due_at: 0, serial: 0, slot: 0, wakes: false }),
    positions: List.filled(capacity, u32(0)),
    summaries: List.filled(capacity, Summary { awake: 0, asleep: 0 }),
  }
}

pub fn Queue.first(self) -> Entry? {
  claim if @is_valid() and result is some(first) { @entry_of(first.slot) == first }
  claim every slot: Slot {
    if @is_valid() and @entry_of(slot) is some(entry) {
      result is some(first) and not entry.is_before(first)
    }
  }

  // No entry comes before its parent, so none comes before the root.
  prove every position in 0..@size {
    if @is_valid() { not @entries[position].is_before(@entries[0]) }
  }

  if @size > 0 { @entries[0] } else { none }
}

pub fn Queue.get(self, slot: Slot) -> Entry {
  proved require @entry_of(slot) is not none
  claim result == @entry_of(slot)

  @entries[@positions[slot]]
}

// Each entry has one position below `size`. The positions aren't in order of when they're due.
pub fn Queue.at(self, position: Size) -> Entry {
  proved require @is_valid() and position < @size
  claim @entry_of(result.slot) == result and not @has_within(position, result.slot)
  claim every slot: Slot {
    @has_within(position + 1, slot) == (@has_within(position, slot) or slot == result.slot)
  }

  @entries[position]
}

// Returns whether the entry is urgent sooner than any other.
pub fn Queue.insert(edit self, entry: Entry) -> Bool {
  require @size < @entries.size
  proved require @is_valid() and @entry_of(entry.slot) is none
  claim @is_valid() and @is_changed_from(old self, entry.slot, entry)
  claim result == (entry.urgency(:awake) < (old self).urgency(:awake))
  claim @urgency(:awake) == min(entry.urgency(:awake), (old self).urgency(:awake))

  is_soonest = if @first_urgent(:awake) is some(soonest) {
    entry.urgent_at() < soonest
  } else {
    true
  }

  if entry.has_options() { @has_had_options = true }
  @size += 1
  @sift_up(@size - 1, entry)
  @summarize_from(@size - 1)
  proof urgency_is_least(old self, :awake)
  proof urgency_is_least(self, :awake)
  is_soonest
}

// Returns whether the slot's entry was the first, or was urgent sooner than any other.
pub fn Queue.remove(edit self, slot: Slot) -> Bool {
  proved require @is_valid() and @entry_of(slot) is not none
  claim @is_valid() and @is_changed_from(old self, slot, none)
  claim result
    == ((old self).first()?.slot == slot or @urgency(:awake) != (old self).urgency(:awake))

  hole = Int(@positions[slot])
  if not @has_had_options {
    _ = @close_up(hole)
    proof if hole > 0 {
      prove (old self).first() is some(was) and @entry_of(was.slot) == was
      prove @first()?.due_at == (old self).first()?.due_at
    }

    return hole == 0
  }

  was_urgent_at = @first_urgent(:awake)
  lowest = @close_up(hole)
  if lowest < @size { @summarize_from(lowest) }
  if @size > 0 { @summarize_from(parent_of(@size)) }  // That entry has lost its last child.
  hole == 0 or @first_urgent(:awake) != was_urgent_at
}

// Makes the first entry due at another time. Each firing of a repeating timer calls this, so it
// leaves out the work that `postpone` does to find the entry and to say what changed.
pub fn Queue.postpone_first(edit self, due_at: Nanos) {
  require @size > 0
  proved require @is_valid()
  claim (old self).first() is some(first)
    and @is_changed_from(old self, first.slot, Entry { ..first, due_at })
  claim @is_valid()

  @summarize_from(@sift_down(0, Entry { ..@entries[0], due_at }))
}

// Makes the slot's entry due at a time that's no sooner. Returns whether that changed the first
// time at which an entry is urgent.
pub fn Queue.postpone(edit self, slot: Slot, due_at: Nanos) -> Bool {
  proved require @is_valid() and @entry_of(slot) is some(entry) and entry.due_at <= due_at
  claim (old self).entry_of(slot) is some(was)
    and @is_changed_from(old self, slot, Entry { ..was, due_at })
  claim @is_valid()
  claim result == (@urgency(:awake) != (old self).urgency(:awake))

  was_urgent_at = @first_urgent(:awake)
  @summarize_from(@sift_down(@positions[slot], Entry { ..@get(slot), due_at }))
  @first_urgent(:awake) != was_urgent_at
}

// Makes an entry due at a time that's no later. The entries at later positions stay where they are,
// so a walk up the positions can call this as it goes, and still meet each entry once.
pub fn Queue.bring_forward(edit self, position: Size, due_at: Nanos) {
  proved require @is_valid() and position < @size and due_at <= @at(position).due_at
  spec entry = (old self).at(position)
  claim @is_valid() and @is_changed_from(old self, entry.slot, Entry { ..entry, due_at })
  claim @size == old @size
  claim every slot: Slot {
    @has_within(position + 1, slot) == (old self).has_within(position + 1, slot)
  }

  @sift_up(position, Entry { ..@entries[position], due_at })
  @summarize_from(position)
}

// Compares (due_at, serial) as a subtraction with a borrow. It doesn't branch, since a processor
// can't predict the answer.
fn Entry.precedes(self, other: Entry) -> Bool {
  claim result == @is_before(other)

  @due_at - Int(@serial < other.serial) < other.due_at
}

fn parent_of(position: Size) -> Size {
  require position > 0

  (position - 1) / children
}

// Fills the hole with the last entry, and returns the lowest position whose entry was replaced.
fn Queue.close_up(edit self, hole: Size) -> Size {
  proved require @is_ordered() and hole < @size
  claim @is_ordered() and @is_changed_from(old self, (old @entries)[hole].slot, none)
  claim @size == old @size - 1 and result <= @size and @differs_only_above(old self, result)

  @size -= 1
  if hole == @size { return hole }

  last = @entries[@size]
  if hole > 0 and last.precedes(@entries[parent_of(hole)]) {
    @sift_up(hole, last)
    hole
  } else {
    @sift_down(hole, last)
  }
}

// Moves the hole toward the root until the entry fits in it.
fn Queue.sift_up(edit self, start: Size, entry: Entry) {
  proved require @is_valid_around(start) and @fits_above_children(start, entry)
  proved require @entry_outside(start, entry.slot) is none
  claim @is_ordered() and @is_filled_from(old self, start, entry)
  claim @differs_only_above(old self, start)
  claim every i in start + 1..@size { @entries[i] == (old @entries)[i] }

  var hole = start
  while hole > 0 and entry.precedes(@entries[parent_of(hole)]) {
    invariant @is_valid_around(hole) and @fits_above_children(hole, entry)
    invariant every slot: Slot {
      @entry_outside(hole, slot) == (old self).entry_outside(start, slot)
    }

    // It only touches the path above the start, so only those summaries have to be made again.
    invariant is_above(hole, start) and @differs_only_above(old self, start)

    @put(hole, @entries[parent_of(hole)])
    hole = parent_of(hole)
  }

  @put(hole, entry)
}

// Moves the hole toward the leaves until the entry fits in it, and returns where that is.
fn Queue.sift_down(edit self, start: Size, entry: Entry) -> Size {
  proved require @is_valid_around(start) and @fits_below_parent(start, entry)
  proved require @entry_outside(start, entry.slot) is none
  claim @is_ordered() and @is_filled_from(old self, start, entry)
  claim result < @size and @differs_only_above(old self, result)

  var hole = start
  while hole * children + 1 < @size {
    invariant @is_valid_around(hole) and @fits_below_parent(hole, entry)
    invariant every slot: Slot {
      @entry_outside(hole, slot) == (old self).entry_outside(start, slot)
    }

    // It only touches the path down to the hole.
    invariant @differs_only_above(old self, hole)

    child = @earliest_from(hole * children + 1)
    if not @entries[child].precedes(entry) { break }
    @put(hole, @entries[child])
    hole = child
  }

  @put(hole, entry)
  hole
}

// The position of the earliest entry among a node's children. Every node but one has all four, and
// they play a knockout with no branches.
fn Queue.earliest_from(self, first_child: Size) -> Size {
  proved require first_child < @size <= @entries.size
  spec end = min(first_child + 4, @size)
  claim first_child <= result < end
  claim every child in first_child..end { not @entries[child].is_before(@entries[result]) }

  if first_child + children <= @size {
    family = @entries[first_child..first_child + children]
    left = Int(family[1].precedes(family[0]))
    right = 2 + Int(family[3].precedes(family[2]))
    return first_child + left + (right - left) * Int(family[right].precedes(family[left]))
  }

  var earliest = first_child
  for child in first_child + 1..@size {
    if @entries[child].precedes(@entries[earliest]) { earliest = child }
  }

  earliest
}

fn Queue.put(edit self, position: Size, entry: Entry) {
  @entries[position] = entry
  @positions[entry.slot] = u32(position)
}
