// A publisher's latest samples, kept for newcomers.
import shared_state { Visitor }
import ./fifo { Fifo }
import ./sample { Sample, are_in_order }
import ./terms { Depth, Span, Terms }

pub type History { samples: Fifo<Frozen<Sample>> = Fifo.new() }
  claim are_in_order(@samples.items)

// The samples that it holds, oldest first.
pub spec fn History.kept(self) -> [Frozen<Sample>] { @samples.items }

pub spec fn latest(samples: [Frozen<Sample>], count: Int) -> [Frozen<Sample>] {
  samples[samples.size - count.clamp(0, samples.size)..]
}

// The samples that are still valid, and were published with at least this lifespan.
pub spec fn usable(
  samples: [Frozen<Sample>],
  lifespan: Span,
  now: MonotonicTime,
) -> [Frozen<Sample>] {
  samples.filter(sample => now - sample.published < sample.lifespan and sample.lifespan >= lifespan)
}

pub fn History.new() -> History {
  claim result.kept().is_empty()

  History {}
}

pub fn History.visit_tables(edit self, edit visitor: Visitor) {
  claim @kept() == (old self).kept()

  @samples.visit(edit visitor)
}

pub fn History.add(edit self, sample: Frozen<Sample>, depth: Depth) {
  proved require every earlier in @kept() { earlier.number < sample.number }
  claim @kept() == latest((old self).kept() + [sample], depth)

  @samples.push_back(sample)
  @trim(depth)
}

pub fn History.trim(edit self, depth: Depth) {
  claim @kept() == latest((old self).kept(), depth)

  while @samples.size() > depth { @samples.pop_front() }
}

// Returns the latest of the samples that meet a request, oldest first. Lifespans can change, so one
// that has expired or is too short-lived may lie between them.
pub fn History.latest_usable(self, requested: Terms, now: MonotonicTime) -> List<Frozen<Sample>> {
  claim result == latest(usable(@kept(), requested.lifespan, now), requested.history)
  claim are_in_order(result)

  found = @samples.filter(sample => sample.is_valid(now) and sample.lifespan >= requested.lifespan)
  copy found.last_items(requested.history)
}
