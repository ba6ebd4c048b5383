// Lets only so many changes be under way at once. Each keeps a stack and a heap of its own until
// its caller runs again, and a full memory has no room for one from every client.
import runtime
import semaphore { Semaphore }
import tasks

// A change to the widest feed takes half a megabyte, so together they take a 32nd of the limit.
const memory_per_permit = 16 << 20

pub shared port Permits = Semaphore

pub fn new() -> Semaphore {
  limit = runtime.read(:memory_limit) else Int.max_value()
  Semaphore.new(max(limit / memory_per_permit, 1))
}

// `tasks.isolated`, once a permit is free. The work mustn't wait.
pub fn isolated<R: Copy + Owned, E: Copy>(work: concurrent fn() -> R fails E) -> R {
  semaphore.with_permit(Permits, () => tasks.isolated(work)) catch tasks.CancelReason(_) {
    tasks.isolated(work)  // This reports the cancel, as a stop.
  }
}
