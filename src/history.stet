// A publisher's latest samples, kept for newcomers.
import shared_state { Queue, Visitor }
import ./sample { Sample }
import ./terms { Depth }

pub type History { samples: Queue<Frozen<Sample>> = Queue() }

pub fn History.new() -> History { History {} }

pub fn History.visit_tables(edit self, edit visitor: Visitor) { @samples.visit(edit visitor) }

pub fn History.add(edit self, sample: Frozen<Sample>, depth: Depth) {
  @samples.push_back(sample)
  @trim(depth)
}

pub fn History.trim(edit self, depth: Depth) {
  while @samples.size() > depth { @samples.pop_front() }
}

// Returns the latest `count` of the samples that are still valid, oldest first. Lifespans can
// change, so an expired sample may lie between valid ones.
pub fn History.latest_valid(self, count: Depth, now: MonotonicTime) -> List<Frozen<Sample>> {
  var valid = List<Frozen<Sample>>()
  @samples.each(sample => if sample.is_valid(now) { valid.push(sample) })
  copy valid.last_items(count)
}
