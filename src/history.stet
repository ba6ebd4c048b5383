// A publisher's latest samples, kept for newcomers.
import shared_state { Visitor }
import ./fifo { Fifo }
import ./sample { Sample, are_in_order }
import ./terms { Depth }

pub type History { samples: Fifo<Frozen<Sample>> = Fifo.new() }
  claim are_in_order(@samples.items)

// The samples that it holds, oldest first.
pub spec fn History.kept(self) -> [Frozen<Sample>] { @samples.items }

pub spec fn latest(samples: [Frozen<Sample>], count: Int) -> [Frozen<Sample>] {
  samples[samples.size - count.clamp(0, samples.size)..]
}

pub spec fn unexpired(samples: [Frozen<Sample>], now: MonotonicTime) -> [Frozen<Sample>] {
  samples.filter(sample => now - sample.published < sample.lifespan)
}

pub fn History.new() -> History {
  claim result.kept().is_empty()

  History {}
}

pub fn History.visit_tables(edit self, edit visitor: Visitor) {
  claim @kept() == (old self).kept()

  @samples.visit(edit visitor)
}

pub fn History.add(edit self, sample: Frozen<Sample>, depth: Depth) {
  proved require every earlier in @kept() { earlier.number < sample.number }
  claim @kept() == latest((old self).kept() + [sample], depth)

  @samples.push_back(sample)
  @trim(depth)
}

pub fn History.trim(edit self, depth: Depth) {
  claim @kept() == latest((old self).kept(), depth)

  while @samples.size() > depth { @samples.pop_front() }
}

// Returns the latest `count` of the samples that are still valid, oldest first. Lifespans can
// change, so an expired sample may lie between valid ones.
pub fn History.latest_valid(self, count: Depth, now: MonotonicTime) -> List<Frozen<Sample>> {
  claim result == latest(unexpired(@kept(), now), count)
  claim are_in_order(result)

  copy @samples.filter(sample => sample.is_valid(now)).last_items(count)
}
