// Why the heap stays in order while an entry is sifted through it.

part of queue

// While an entry is being sifted, one position is a hole, and what's stored there means nothing.
// This is the entry that a slot has outside the hole.
spec fn Queue.entry_outside(self, hole: Int, slot: Slot) -> Entry? {
  position = try @positions.get(slot)
  entry = try @entries.get(position)
  if position < @size and position != hole and entry.slot == slot { entry } else { none }
}

// Outside the hole, each entry is where its slot says, and none of them comes before its parent.
// The hole's children don't come before the hole's parent either.
spec fn Queue.is_valid_around(self, hole: Int) -> Bool {
  0 <= hole < @size <= @entries.size
    and (every i in 0..@size { i == hole or @positions.get(@entries[i].slot) == i })
    and every i in 1..@size {
      if i != hole and parent(i) != hole { not @entries[i].is_before(@entries[parent(i)]) }
    }
    and (hole == 0 or @fits_above_children(hole, @entries[parent(hole)]))
}

spec fn Queue.fits_above_children(self, hole: Int, entry: Entry) -> Bool {
  every i in 1..min(@size, @entries.size) {
    if parent(i) == hole { not @entries[i].is_before(entry) }
  }
}

spec fn Queue.fits_below_parent(self, hole: Int, entry: Entry) -> Bool {
  hole == 0 or (@entries.get(parent(hole)) is some(above) and not entry.is_before(above))
}

// Whether this is `before` with the entry in place of the hole, and then put in order.
spec fn Queue.is_filled_from(self, before: Queue, hole: Int, entry: Entry) -> Bool {
  every slot: Slot {
    @entry_of(slot) == if slot == entry.slot { entry } else { before.entry_outside(hole, slot) }
  }
}
