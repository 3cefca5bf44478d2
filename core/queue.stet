// The timers of one clock, with the earliest deadline first.
//
// It's a heap that remembers where each timer is, so that any of them can be taken out in
// logarithmic time. A node has four children, which halves the levels that a binary heap would
// have. All of its memory is allocated at the start.

import ./clocks { Nanos }

// Says which timer an entry is for. It's below the queue's capacity.
pub type Slot = u32

// Of two entries with the same deadline, the one with the lower serial number comes first.
pub data Entry { deadline: Nanos, serial: Int, slot: Slot }

// The heap is entries[..size]. A slot's position only means anything while the slot is queued.
pub type Queue { entries: List<Entry>, positions: List<u32>, size: Size = 0 }

const children = 4

pub fn Queue.new(capacity: Size) -> Queue {
  Queue {
    entries: List.filled(capacity, Entry { deadline: 0, serial: 0, slot: 0 }),
    positions: List.filled(capacity, u32(0)),
  }
}

pub fn Queue.first(self) -> Entry? {
  if @size > 0 { @entries[0] } else { none }
}

// The slot has to be queued.
pub fn Queue.get(self, slot: Slot) -> Entry { @entries[@positions[slot]] }

// The entry's slot mustn't be queued already. Returns whether the entry is now the first.
pub fn Queue.insert(edit self, entry: Entry) -> Bool {
  @size += 1
  @sift_up(@size - 1, entry)
  @positions[entry.slot] == 0
}

// The slot has to be queued. Returns whether its entry was the first.
pub fn Queue.remove(edit self, slot: Slot) -> Bool {
  hole = Int(@positions[slot])
  @size -= 1
  if hole < @size {
    last = @entries[@size]
    if hole > 0 and last.precedes(@entries[parent_of(hole)]) {
      @sift_up(hole, last)
    } else {
      @sift_down(hole, last)
    }
  }

  hole == 0
}

// Gives the first entry another deadline.
pub fn Queue.postpone_first(edit self, deadline: Nanos) {
  require @size > 0

  @sift_down(0, Entry { ..@entries[0], deadline })
}

// Compares (deadline, serial) as a subtraction with a borrow. It doesn't branch, since a processor
// can't predict the answer.
fn Entry.precedes(self, other: Entry) -> Bool {
  @deadline - Int(@serial < other.serial) < other.deadline
}

fn parent_of(position: Size) -> Size {
  require position > 0

  (position - 1) / children
}

// Moves the hole toward the root until the entry fits in it.
fn Queue.sift_up(edit self, start: Size, entry: Entry) {
  var hole = start
  while hole > 0 and entry.precedes(@entries[parent_of(hole)]) {
    @put(hole, @entries[parent_of(hole)])
    hole = parent_of(hole)
  }

  @put(hole, entry)
}

// Moves the hole toward the leaves until the entry fits in it.
fn Queue.sift_down(edit self, start: Size, entry: Entry) {
  var hole = start
  while hole * children + 1 < @size {
    child = @earliest_from(hole * children + 1)
    if not @entries[child].precedes(entry) { break }
    @put(hole, @entries[child])
    hole = child
  }

  @put(hole, entry)
}

// The position of the earliest entry among a node's children. Every node but one has all four, and
// they play a knockout with no branches.
fn Queue.earliest_from(self, first_child: Size) -> Size {
  if first_child + children <= @size {
    family = @entries[first_child..first_child + children]
    left = Int(family[1].precedes(family[0]))
    right = 2 + Int(family[3].precedes(family[2]))
    return first_child + left + (right - left) * Int(family[right].precedes(family[left]))
  }

  var earliest = first_child
  for child in first_child + 1..@size {
    if @entries[child].precedes(@entries[earliest]) { earliest = child }
  }

  earliest
}

fn Queue.put(edit self, position: Size, entry: Entry) {
  @entries[position] = entry
  @positions[entry.slot] = u32(position)
}
