// When to look at each feed's deadline. An alarm may be early, since a sample moves the deadline
// and leaves the alarm alone, but it's never set for later than the deadline.
import shared_state { PriorityQueue, Table, Visitor }
import ./feed { FeedKey }

// An entry can't be removed from the middle of the queue, so this is how long a needless one stays.
const max_lead = 1s

pub type Alarms {
  queue: PriorityQueue<(MonotonicTime, FeedKey)> = PriorityQueue(),
  times: Table<FeedKey, MonotonicTime> = Table(),  // which of a feed's entries counts
}

pub fn Alarms.new() -> Alarms { Alarms {} }

pub fn Alarms.visit_tables(edit self, edit visitor: Visitor) {
  @queue.visit(edit visitor)
  @times.visit(edit visitor)
}

// Returns false if the feed already has an alarm that's early enough.
pub fn Alarms.set(edit self, key: FeedKey, due: MonotonicTime, now: MonotonicTime) -> Bool {
  if @times.get(key) is some(existing) and existing <= due { return false }
  time = min(due, now + max_lead)
  @times.put(key, time)
  @queue.push((time, key))
  true
}

pub fn Alarms.next_time(self) -> MonotonicTime? { @queue.first()?.0 }

// Removes an alarm whose time has passed, and returns its feed.
pub fn Alarms.take_passed(edit self, now: MonotonicTime) -> FeedKey? {
  while @next_time() is some(time) and time < now {
    (_, key) = @queue.pop() else panic("the queue has a first entry")
    if @times.get(key) == time {
      @times.remove(key)
      return key
    }
  }

  none
}
