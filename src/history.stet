// A publisher's latest samples, kept for newcomers. It goes by their numbers, so one that has
// expired can be freed, and still count among the latest.
import shared_state { Visitor }
import ./fifo { Fifo }
import ./sample { Sample, are_in_order }
import ./terms { Depth, Span, Terms }

pub type History {
  samples: Fifo<Frozen<Sample>> = Fifo.new(),
  valid_until: MonotonicTime = MonotonicTime.distant_future(),  // No sample expires before this.
}
  claim are_in_order(@samples.items)
  claim every sample in @samples.items { @valid_until <= sample.taken + sample.lifespan }

// The samples that it holds, oldest first.
pub spec fn History.kept(self) -> [Frozen<Sample>] { @samples.items }

pub spec fn latest(samples: [Frozen<Sample>], count: Int) -> [Frozen<Sample>] {
  samples[samples.size - count.clamp(0, samples.size)..]
}

// Those that are among the latest `depth` that were published.
pub spec fn within_depth(
  samples: [Frozen<Sample>],
  depth: Int,
  last_number: Int,
) -> [Frozen<Sample>] {
  samples.filter(sample => sample.number > last_number - depth)
}

pub spec fn unexpired(samples: [Frozen<Sample>], now: MonotonicTime) -> [Frozen<Sample>] {
  samples.filter(sample => now - sample.taken < sample.lifespan)
}

// The samples that are still valid, and were published with at least this lifespan.
pub spec fn usable(
  samples: [Frozen<Sample>],
  lifespan: Span,
  now: MonotonicTime,
) -> [Frozen<Sample>] {
  samples.filter(sample => now - sample.taken < sample.lifespan and sample.lifespan >= lifespan)
}

pub fn History.new() -> History {
  claim result.kept().is_empty()

  History {}
}

pub fn History.visit_tables(edit self, edit visitor: Visitor) {
  claim @kept() == (old self).kept()

  @samples.visit(edit visitor)
}

pub fn History.add(edit self, sample: Frozen<Sample>, depth: Depth) {
  proved require every earlier in @kept() { earlier.number < sample.number }
  claim @kept() == within_depth((old self).kept() + [sample], depth, sample.number)
  claim @kept().size <= depth

  @push(sample)
  @trim(depth, sample.number)
}

fn History.push(edit self, sample: Frozen<Sample>) {
  proved require every earlier in @kept() { earlier.number < sample.number }
  claim @kept() == (old self).kept() + [sample]

  @valid_until = min(@valid_until, sample.taken + sample.lifespan)
  @samples.push_back(sample)
}

pub fn History.trim(edit self, depth: Depth, last_number: Int) {
  proved require every sample in @kept() { sample.number <= last_number }
  claim @kept() == within_depth((old self).kept(), depth, last_number)
  claim @kept().size <= depth

  while @samples.get(0) is some(oldest) and oldest.number <= last_number - depth {
    invariant within_depth(@kept(), depth, last_number)
      == within_depth((old self).kept(), depth, last_number)

    @samples.pop_front()
  }

  proof numbers_limit_size(@kept(), last_number - depth, last_number)
}

pub fn History.may_have_expired(self, now: MonotonicTime) -> Bool {
  claim result or every sample in @kept() { now - sample.taken < sample.lifespan }

  @valid_until <= now
}

// This is exact unless the lifespan has changed, or samples were backdated out of order.
pub fn History.is_half_expired(self, now: MonotonicTime) -> Bool {
  @samples.get(@samples.size() / 2) is some(middle) and not middle.is_valid(now)
}

// It starts a new queue, since one that has shrunk keeps the room that it had.
pub fn History.free_expired(edit self, now: MonotonicTime) {
  claim @kept() == unexpired((old self).kept(), now)

  valid = @samples.filter(sample => sample.is_valid(now))
  self = History.new()
  for at, sample in valid {
    invariant @kept() == valid[..at]

    @push(sample)
  }
}

// Returns the latest of the samples that meet a request, oldest first. Lifespans and ages differ,
// so one that has expired or is too short-lived may lie between them.
pub fn History.latest_usable(self, requested: Terms, now: MonotonicTime) -> List<Frozen<Sample>> {
  claim result == latest(usable(@kept(), requested.lifespan, now), requested.history)
  claim are_in_order(result)

  found = @samples.filter(sample => sample.is_valid(now) and sample.lifespan >= requested.lifespan)
  copy found.last_items(requested.history)
}

// Freeing what has expired changes no later replay, however many samples have been published since.
pub proof fn freeing_changes_no_replay(
  kept: [Frozen<Sample>],
  freed_at: MonotonicTime,
  newer: [Frozen<Sample>],
  depth: Int,
  last_number: Int,
  lifespan: Span,
  now: MonotonicTime,
) {
  require freed_at <= now
  claim usable(within_depth(unexpired(kept, freed_at) + newer, depth, last_number), lifespan, now)
    == usable(within_depth(kept + newer, depth, last_number), lifespan, now)
}

proof fn numbers_limit_size(samples: [Frozen<Sample>], low: Int, high: Int) {
  require low <= high and are_in_order(samples)
  require every sample in samples { low < sample.number <= high }
  claim samples.size <= high - low

  if samples.last() is some(last) {
    numbers_limit_size(samples[..samples.size - 1], low, last.number - 1)
  }
}
