// When to look at each feed's deadline, or at the end of its grace. An alarm may be early, since a
// sample moves the deadline and leaves the alarm alone, but it's never set for later than it's due.
import shared_state { PriorityQueue, Table, Visitor }
import ./feed { FeedKey }

// An entry can't be removed from the middle of the queue, so this is how long a needless one stays.
const max_lead = 1s

pub type Alarms {
  queue: PriorityQueue<(MonotonicTime, FeedKey)> = PriorityQueue(),
  times: Table<FeedKey, MonotonicTime> = Table(),  // which of a feed's entries counts
}

pub spec fn Alarms.time_for(self, key: FeedKey) -> MonotonicTime? { @times.get(key) }

pub fn Alarms.new() -> Alarms { Alarms {} }

pub fn Alarms.visit_tables(edit self, edit visitor: Visitor) {
  @queue.visit(edit visitor)
  @times.visit(edit visitor)
}

// Returns false if the feed already has an alarm that's early enough.
pub fn Alarms.set(edit self, key: FeedKey, due: MonotonicTime, now: MonotonicTime) -> Bool {
  claim @time_for(key) is some(alarm) and alarm <= due
  claim every other: FeedKey {
    other == key or @time_for(other) == (old self).time_for(other)
  }

  claim result == (@time_for(key) != (old self).time_for(key))

  if @times.get(key) is some(existing) and existing <= due { return false }
  time = min(due, now + max_lead)
  @times.put(key, time)
  @queue.push((time, key))
  true
}

pub fn Alarms.next_time(self) -> MonotonicTime? { @queue.first()?.0 }

// Removes an alarm whose time has passed, and returns its feed.
pub fn Alarms.take_passed(edit self, now: MonotonicTime) -> FeedKey? {
  // No other alarm is lost, and it only gives up once the queue has nothing more that's passed.
  claim every key: FeedKey {
    @time_for(key) == if result == key { none } else { (old self).time_for(key) }
  }

  claim if result is some(key) { (old self).time_for(key) is some(alarm) and alarm < now }
  claim if result is none and @next_time() is some(next) { now <= next }

  while @next_time() is some(time) and time < now {
    (_, key) = @queue.pop() else panic("the queue has a first entry")
    if @times.get(key) == time {
      @times.remove(key)
      return key
    }
  }

  none
}
