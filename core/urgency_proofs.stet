// Why the root's summary is that of the whole queue.

part of queue

// What the summary at a position says, whether it's stored or not.
spec fn Queue.urgency_at(self, position: Int, mode: Mode) -> Int {
  if position >= @size { return no_time }
  entry = @entries.get(position) else return no_time
  if not entry.has_options() { return entry.due_at }
  summary = @summaries.get(position) else return no_time
  summary.get(mode)
}

// The least urgency of an entry and the summaries of its first `count` children.
spec fn Queue.urgency_of_family(self, position: Int, count: Int, mode: Mode) -> Int {
  entry = @entries.get(position) else return no_time
  var least = entry.urgency(mode)
  if count >= 1 { least = min(least, @urgency_at(4 * position + 1, mode)) }
  if count >= 2 { least = min(least, @urgency_at(4 * position + 2, mode)) }
  if count >= 3 { least = min(least, @urgency_at(4 * position + 3, mode)) }
  if count >= 4 { least = min(least, @urgency_at(4 * position + 4, mode)) }
  least
}

spec fn Queue.is_summarized_at(self, position: Int) -> Bool {
  opaque
  entry = @entries.get(position) else return true
  not entry.has_options()
    or (@urgency_at(position, :awake) == @urgency_of_family(position, 4, :awake)
      and @urgency_at(position, :asleep) == @urgency_of_family(position, 4, :asleep))
}

spec fn Queue.has_no_options(self) -> Bool {
  every slot: Slot {
    if @entry_of(slot) is some(entry) { not entry.has_options() }
  }
}

spec fn Queue.is_summarized(self) -> Bool {
  @summaries.size == @entries.size
    and (@has_had_options or @has_no_options())
    and every i in 0..@size { @is_summarized_at(i) }
}

// Whether a position is on the path from the root to `low`, which includes both.
spec fn is_above(position: Int, low: Int) -> Bool {
  decreases max(low, 0)
  claim if result { position <= low }

  position == low or (low > 0 and is_above(position, parent(low)))
}

proof fn parent_is_above(position: Int, low: Int) {
  require position > 0, is_above(position, low)
  decreases low

  about is_above(position, low)
  claim is_above(parent(position), low)

  if position != low { parent_is_above(position, parent(low)) }
}

spec fn Queue.differs_only_above(self, before: Queue, low: Int) -> Bool {
  @entries.size == before.entries.size
    and every i in 0..@entries.size { is_above(i, low) or @entries[i] == before.entries[i] }
}

// If a position's entry is due by this time, and its summary is no later, nor is the root's.
proof fn root_is_within(queue: Queue, mode: Mode, position: Int, time: Int) {
  require queue.is_valid(), 0 <= position < queue.size
  require queue.entries[position].due_at <= time, queue.urgency_at(position, mode) <= time
  decreases position
  claim queue.urgency_at(0, mode) <= time

  if position > 0 { root_is_within(queue, mode, parent(position), time) }
}

// The position of the entry that a summary's time comes from.
spec fn Queue.source_of(self, position: Int, mode: Mode) -> Int {
  require @is_valid(), 0 <= position < @size
  decreases @size - position
  claim 0 <= result < @size and @entries[result].urgency(mode) == @urgency_at(position, mode)

  time = @urgency_at(position, mode)
  if @entries[position].urgency(mode) == time { return position }
  if @urgency_at(4 * position + 1, mode) == time { return @source_of(4 * position + 1, mode) }
  if @urgency_at(4 * position + 2, mode) == time { return @source_of(4 * position + 2, mode) }
  if @urgency_at(4 * position + 3, mode) == time { return @source_of(4 * position + 3, mode) }
  @source_of(4 * position + 4, mode)
}
