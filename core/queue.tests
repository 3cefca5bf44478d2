import random

fn drain(edit queue: Queue) -> List<Int> {
  var slots = List<Int>()
  while queue.first() is some(entry) {
    expect queue.remove(entry.slot)
    slots.push(entry.slot)
  }

  slots
}

test "entries come out by when they're due, and then by serial number" {
  var queue = Queue.new(4)
  expect queue.insert(Entry { due_at: 30, serial: 0, slot: 3 })
  expect queue.insert(Entry { due_at: 10, serial: 1, slot: 2 })
  expect not queue.insert(Entry { due_at: 10, serial: 2, slot: 1 })
  expect not queue.insert(Entry { due_at: 20, serial: 3, slot: 0 })
  expect drain(edit queue) == [2, 1, 0, 3]
}

test "an entry that's due a nanosecond sooner comes first, however late that is" {
  later = each(Int.max_value(), 1_800_000_000_000_000_001, (1 << 53) + 1, 1 << 32, 1)
  var queue = Queue.new(2)
  _ = queue.insert(Entry { due_at: later, serial: 0, slot: 0 })
  expect queue.insert(Entry { due_at: later - 1, serial: 1, slot: 1 })
  expect drain(edit queue) == [1, 0]
}

// With 120 slots the heap gets four levels, and with 50 times to be due at it has many ties.
test "a queue agrees with a sorted list" (seed: u32) {
  start = each(0, 1 << 62)
  var rng = random.new(seed), queue = Queue.new(120), model = List<Entry>()
  for serial in start..start + 400 {
    delay = rng.below(50)
    entry = Entry { due_at: start + delay, serial, slot: u32(rng.below(120)) }
    if model.find_where(other => other.slot == entry.slot) is some(at) {
      if rng.chance(0.4) {
        expect queue.get(entry.slot) == model[at]
        expect queue.remove(entry.slot) == (at == 0)
        _ = model.remove(at)
      } else {
        model[0].due_at += delay
        queue.postpone_first(model[0].due_at)
      }
    } else {
      expect queue.insert(entry) == model.all(other => other.due_at > entry.due_at)
      model.push(entry)
    }

    model.sort_by(other => (other.due_at, other.serial))
    expect queue.first() == model.first()
  }

  expect drain(edit queue) == model.map(entry => Int(entry.slot))
}

test "a removal moves at most one entry for each level of the heap" {
  levels = each(1, 3, 5)
  size = (children.pow(levels) - 1) / (children - 1)
  var rng = random.new(levels)
  var queue = Queue.new(size)
  var slots = List.filled_by(size, slot => u32(slot))
  for serial, slot in slots {
    _ = queue.insert(Entry { due_at: rng.below(1000), serial, slot })
  }

  rng.shuffle(edit slots)
  for slot in slots {
    before = copy queue.entries
    _ = queue.remove(slot)
    var moved = 0
    for position, entry in before { moved += Int(entry != queue.entries[position]) }
    expect moved <= levels
  }
}

test "a walk that brings entries forward meets each one once, and leaves them in order" (
  seed: u32,
) {
  var rng = random.new(seed), queue = Queue.new(120), met = List<Entry>()
  size = rng.below(121)
  for serial in 0..size {
    _ = queue.insert(Entry { due_at: rng.below(50), serial, slot: u32(serial) })
  }

  for position in 0..size {
    var entry = queue.at(position)
    if rng.chance(0.5) {
      entry.due_at = rng.below(entry.due_at + 1)
      queue.bring_forward(position, entry.due_at)
    }

    met.push(entry)
  }

  met.sort_by(entry => (entry.due_at, entry.serial))
  expect drain(edit queue) == met.map(entry => Int(entry.slot))
}

test "entries that are postponed from anywhere in the heap come out in order" (seed: u32) {
  var rng = random.new(seed), queue = Queue.new(120)
  var model = List.filled_by(120, at => Entry { due_at: rng.below(50), serial: at, slot: u32(at) })
  for entry in model { _ = queue.insert(entry) }
  for _ in 0..200 {
    edit entry = model[rng.below(120)]
    entry.due_at += rng.below(20)
    _ = queue.postpone(entry.slot, entry.due_at)
  }

  model.sort_by(entry => (entry.due_at, entry.serial))
  expect drain(edit queue) == model.map(entry => Int(entry.slot))
}

fn first_urgent_of(entries: [Entry], mode: Mode) -> i128? {
  entries
    .filter(entry => mode is :awake or entry.wakes)
    .map(entry => min(i128(entry.due_at) + entry.slack, Int.max_value()))
    .min()
}

// The first entries have no options, so the summaries start in a heap that's already deep. With a
// large share, the most urgent entry is often at the bottom.
test "a queue knows when its first entry is urgent, whatever is done to it" (seed: u32) {
  start = each(0, Int.max_value() - 1000)
  share_with_options = each(0.5, 0.95, 1.0)
  var rng = random.new(seed), queue = Queue.new(120), model = List<Entry>()
  for serial in 0..400 {
    var entry = Entry { due_at: start + rng.below(900), serial, slot: u32(rng.below(120)) }
    if serial >= 30 and rng.chance(share_with_options) {
      entry.slack = if rng.chance(0.1) { 0 } else { rng.below(5000) }
      entry.wakes = not rng.chance(0.7)
    }

    was = first_urgent_of(model, :awake)
    if model.find_where(other => other.slot == entry.slot) is some(at) {
      match rng.below(4) {
        0 => {
          _ = model.remove(at)
          expect queue.remove(entry.slot) == (at == 0 or first_urgent_of(model, :awake) != was)
        }
        1 => {
          model[0].due_at = max(model[0].due_at, entry.due_at)
          queue.postpone_first(model[0].due_at)
        }
        2 => {
          model[at].due_at = max(model[at].due_at, entry.due_at)
          expect queue.postpone(entry.slot, model[at].due_at)
            == (first_urgent_of(model, :awake) != was)
        }
        else => {
          model[at].due_at = min(model[at].due_at, entry.due_at)
          queue.bring_forward(queue.positions[entry.slot], model[at].due_at)
        }
      }
    } else {
      model.push(entry)
      expect queue.insert(entry) == (first_urgent_of(model, :awake) != was)
    }

    model.sort_by(other => (other.due_at, other.serial))
    for mode in Mode.all {
      expect queue.first_urgent(mode) == first_urgent_of(model, mode)
    }
  }

  // Taking out the most urgent each time shows every summary that's below it.
  mode = Mode.all[rng.below(2)]
  for entry in model.sorted_by(entry => first_urgent_of([entry], mode) else -1) {
    _ = queue.remove(entry.slot)
    model.retain(other => other != entry)
    expect queue.first_urgent(mode) == first_urgent_of(model, mode)
  }
}
