// Frees memory, beginning with what nobody will miss. memory.stet says when that's needed.
import shared_state
import tasks
import ./broker { Shared }
import ./feed { FeedKey }
import ./history { History }
import ./leaving
import ./memory
import ./permits

// Frees all the history that has expired, and the room of tables that are nearly empty. Then, while
// memory is short, it cuts off the clients that are furthest behind, and after those it ends lost
// offers other than the spared one. Returns false if memory is still short.
pub fn make_room(spared: FeedKey? = none) -> Bool {
  // It only gives up when there's nobody left to cut off and no other offer is lost, or a change
  // was stopped.
  claim result
    or last cut_off_slowest returned none
    or (last cut_off_slowest returned false and last end_lost_offers returned false)

  // A client is only cut off if memory is short with the expired history gone.
  claim before cut_off_slowest() {
    free_all_expired called and last memory.is_short returned true
  }

  // The same goes for ending lost offers, and then only once there's nobody left to cut off.
  claim before end_lost_offers(_) {
    free_all_expired called
      and last memory.is_short returned true
      and last cut_off_slowest returned false
  }

  loop {
    free_all_expired()
    attempt(leaving.part_from_cut_off_clients)
    rebuild_if_sparse()
    if not memory.is_short() { return true }
    is_anyone_cut_off = cut_off_slowest() else return false
    if not is_anyone_cut_off and not end_lost_offers(spared) { return false }
  }
}

// The background task, which does the five jobs that no command may come to ask for.
pub fn tidy() {
  while tasks.sleep(100ms) is :woke {
    // If expired history all waited for memory to be short, the valid samples would be scattered
    // over pages that can't be given back. Freeing copies those, so it waits for half to expire.
    attempt(() => free_expired_where((history, now) => history.is_half_expired(now)))

    // Clients that were cut off still have their topics, if make_room was stopped partway.
    attempt(leaving.part_from_cut_off_clients)

    // Offers and requests that have ended leave room behind in the tables.
    rebuild_if_sparse()

    // In a full memory, lost offers make way for whoever connects next.
    if memory.must_end_lost_offers() { _ = make_room() }

    // Making room can take many seconds while clients are crashing, so the watcher doesn't do that.
    if memory.are_reports_short_of_room() { _ = make_room() }
  }
}

fn free_all_expired() {
  attempt(() => free_expired_where((history, now) => history.may_have_expired(now)))
}

// A change copies each feed that it edits, so each has its own. No other task runs between them.
fn free_expired_where(test: fn(History, MonotonicTime) -> Bool) {
  now = Clock.monotonic()
  for key in shared_state.read(Shared, state => state.feeds_where(history => test(history, now))) {
    shared_state.change(Shared, (state, _) => state.free_expired(key, now))
  }
}

fn rebuild_if_sparse() {
  if not shared_state.read(Shared, state => state.is_sparse()) { return }
  attempt(() => {
    shared_state.change(Shared, (state, tx) => state.rebuild_tables(edit tx, Clock.monotonic()))
    shared_state.change(Shared, (_, _) => {})  // What one change replaces is freed by the next.
  })
}

// Returns none if the change was stopped.
fn cut_off_slowest() -> Bool? {
  permits.isolated(
    () => shared_state.change(Shared, (state, tx) => state.cut_off_slowest(edit tx))
  ) catch _ {
    return none
  }
}

// Ends one lost offer, and more while memory is short. It may take thousands of small ones, which
// is too many to look for expired history between them. Returns false if it ended none.
fn end_lost_offers(spared: FeedKey?) -> Bool {
  if not end_longest_lost(spared) { return false }
  while memory.is_short() and end_longest_lost(spared) {}

  true
}

fn end_longest_lost(spared: FeedKey?) -> Bool {
  permits.isolated(() => {
    shared_state.change(
      Shared,
      (state, tx) => state.end_longest_lost(edit tx, spared, Clock.monotonic()),
    )
  }) catch _ {
    false
  }
}

// A change may be stopped while memory is short. What it leaves is found again the next time.
fn attempt(work: concurrent fn()) {
  permits.isolated(work) catch why { Log.line("couldn't free memory: {why}") }
}
