// Decides when the broker has to stop adding to its state, and what it frees first. It stops well
// short of the limit, since a client can't even be answered or removed once memory has run out.
import shared_state
import tasks
import server/config
import ./broker { Shared }
import ./history { History }

// A full outbox doubles its room in one step, and those of a topic's subscribers may all do so at
// once. This is what that adds for each message that's waiting.
const growth_per_message = 128

// With no more messages than this waiting, the outboxes aren't what's using the memory.
const small_backlog = 1000

pub fn has_room_for_commands() -> Bool {
  config.has_memory_for_growth(total_backlog() * growth_per_message)
}

// Replies that nobody is reading stop piling up well before they'd get others' commands refused.
pub fn has_room_for_unread_replies() -> Bool {
  config.has_memory_for_growth(total_backlog() * growth_per_message * 4)
}

// Reports of misses go on while memory is short, as long as they're being read.
pub fn has_room_for_reports() -> Bool {
  total_backlog() <= small_backlog or has_room_for_commands()
}

fn total_backlog() -> Int { shared_state.read(Shared, state => state.total_backlog) }

// Frees all the history that has expired. Call this before refusing a command for lack of memory.
pub fn make_room() {
  attempt(() => free_expired_where((history, now) => history.may_have_expired(now)))
}

// The background task that frees most history soon after it expires. If it all waited for memory to
// be short, the valid samples would be scattered over pages that can't be given back.
pub fn tidy() {
  while tasks.sleep(100ms) is :woke {
    // Freeing copies the samples that are left, so it waits until that's worth it.
    attempt(() => free_expired_where((history, now) => history.is_half_expired(now)))
  }
}

// A change copies each feed that it edits, so each has its own. No other task runs between them.
fn free_expired_where(test: fn(History, MonotonicTime) -> Bool) {
  now = Clock.monotonic()
  for key in shared_state.read(Shared, state => state.feeds_where(history => test(history, now))) {
    shared_state.change(Shared, (state, _) => state.free_expired(key, now))
  }
}

// A change may be stopped while memory is short. What it leaves is found again the next time.
fn attempt(work: concurrent fn()) {
  tasks.isolated(work) catch why { Log.line("couldn't free memory: {why}") }
}
