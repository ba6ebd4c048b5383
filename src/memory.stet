// Decides when the broker has to stop adding to its state, and what it frees first. It stops well
// short of the limit, since a client can't even be answered or removed once memory has run out.
import serving
import shared_state
import tasks
import server/listener
import ./broker { Shared }
import ./feed { FeedKey }
import ./history { History }
import ./names { Name, Topic }
import ./turns

// A full outbox doubles its room in one step, and those of a topic's subscribers may all do so at
// once. This is what that adds for each message that's waiting.
const growth_per_message = 128

// The same goes for the queue of lost offers and for their alarms, and no command comes first that
// could be refused.
const growth_per_loss = 256

// The tables of feeds and rosters grow in steps too.
const growth_per_row = 16

// With no more messages than this waiting, the outboxes aren't what's using the memory.
const small_backlog = 1000

const max_report_delay = 2s

// These are shares of the limit, for the memory that lasts. At 75%, the library stops any change
// that adds a row, as a hello, a reply, a loss or a report does.
const short_percent = 65  // Clients that connect after this take up to 6% more.
const full_percent = 73
const no_rows_percent = 75

// Near the limit, two calls in a row may disagree.
fn is_past(percent: Int, more_bytes: Int) -> Bool {
  serving.lasts_past(percent, pages: more_bytes / 4096)
}

fn is_short() -> Bool {
  row_count = shared_state.read(Shared, state => state.row_count())
  is_past(
    short_percent,
    total_backlog() * growth_per_message
      + lost_count() * growth_per_loss
      + row_count * growth_per_row,
  )
}

pub fn is_full() -> Bool { is_past(full_percent, lost_count() * growth_per_loss) }

// Memory can still get this far for a while, as when a replay goes to clients that have stalled.
// The margin is for the library's own test, which comes a little later.
pub fn can_add_rows() -> Bool { not is_past(no_rows_percent, 256 << 10) }

// Returns false if the broker shuts down first.
pub fn wait_for_room_to_join() -> Bool {
  while not can_add_rows() {
    if listener.is_stopping() or tasks.sleep(5ms) is not :woke { return false }
  }

  true
}

// Lost offers can't wait for a command to need their room, if nobody could connect to send one.
pub fn make_room_if_full() {
  if lost_count() > 0 and is_full() { _ = make_room() }
}

pub fn find_room_for_commands(spared: FeedKey? = none) -> Bool {
  not is_short() or make_room(spared)
}

// Replies that nobody is reading stop piling up well before they'd get others' commands refused.
pub fn has_room_for_unread_replies() -> Bool {
  not is_past(short_percent, total_backlog() * growth_per_message * 4)
}

// While memory is short, reports of misses wait for the queues to be read, and so share counts. But
// one slow reader mustn't hold up everyone's, so they soon go ahead in the room that's left.
pub fn has_room_for_reports() -> Bool {
  total_backlog() <= small_backlog
    or not is_short()
    or ((alarm_delay() else 0s) > max_report_delay
      and not is_past(full_percent, total_backlog() * growth_per_message))
}

// Making room can take many seconds while clients are crashing, so the reports don't wait for it.
fn make_room_for_reports() {
  if total_backlog() > small_backlog and alarm_delay() is not none { _ = find_room_for_commands() }
}

fn alarm_delay() -> Duration? {
  shared_state.read(Shared, state => state.alarm_delay(Clock.monotonic()))
}

fn total_backlog() -> Int { shared_state.read(Shared, state => state.total_backlog) }

fn lost_count() -> Size { shared_state.read(Shared, state => state.lost_count()) }

// Frees all the history that has expired, and the room of tables that are nearly empty. Then, while
// memory is short, it cuts off the clients that are furthest behind, and after those it ends lost
// offers other than the spared one. Returns false if memory is still short.
pub fn make_room(spared: FeedKey? = none) -> Bool {
  // It only gives up when there's nobody left to cut off and no other offer is lost, or a change
  // was stopped.
  claim result
    or last cut_off_slowest returned none
    or (last cut_off_slowest returned false and last end_lost_offers returned false)

  // A client is only cut off if memory is short with the expired history gone.
  claim before cut_off_slowest() { free_all_expired called and last is_short returned true }

  // The same goes for ending lost offers, and then only once there's nobody left to cut off.
  claim before end_lost_offers(_) {
    free_all_expired called and last is_short returned true and last cut_off_slowest returned false
  }

  loop {
    free_all_expired()
    attempt(part_from_cut_off_clients)
    rebuild_if_sparse()
    if not is_short() { return true }
    is_anyone_cut_off = cut_off_slowest() else return false
    if not is_anyone_cut_off and not end_lost_offers(spared) { return false }
  }
}

// The background task that frees most history soon after it expires. If it all waited for memory to
// be short, the valid samples would be scattered over pages that can't be given back.
pub fn tidy() {
  while tasks.sleep(100ms) is :woke {
    // Freeing copies the samples that are left, so it waits until that's worth it.
    attempt(() => free_expired_where((history, now) => history.is_half_expired(now)))
    attempt(part_from_cut_off_clients)  // in case that was stopped in make_room
    rebuild_if_sparse()
    make_room_if_full()
    make_room_for_reports()
  }
}

fn free_all_expired() {
  attempt(() => free_expired_where((history, now) => history.may_have_expired(now)))
}

// A change copies each feed that it edits, so each has its own. No other task runs between them.
fn free_expired_where(test: fn(History, MonotonicTime) -> Bool) {
  now = Clock.monotonic()
  for key in shared_state.read(Shared, state => state.feeds_where(history => test(history, now))) {
    shared_state.change(Shared, (state, _) => state.free_expired(key, now))
  }
}

fn rebuild_if_sparse() {
  if not shared_state.read(Shared, state => state.is_sparse()) { return }
  attempt(() => {
    shared_state.change(Shared, (state, tx) => state.rebuild_tables(edit tx, Clock.monotonic()))
    shared_state.change(Shared, (_, _) => {})  // What one change replaces is freed by the next.
  })
}

// Returns none if the change was stopped.
fn cut_off_slowest() -> Bool? {
  turns.isolated(
    () => shared_state.change(Shared, (state, tx) => state.cut_off_slowest(edit tx))
  ) catch _ {
    return none
  }
}

// Ends one lost offer, and more while memory is short. It may take thousands of small ones, which
// is too many to look for expired history between them. Returns false if it ended none.
fn end_lost_offers(spared: FeedKey?) -> Bool {
  if not end_longest_lost(spared) { return false }
  while is_short() and end_longest_lost(spared) {}

  true
}

fn end_longest_lost(spared: FeedKey?) -> Bool {
  turns.isolated(() => {
    shared_state.change(
      Shared,
      (state, tx) => state.end_longest_lost(edit tx, spared, Clock.monotonic()),
    )
  }) catch _ {
    false
  }
}

// Their own connections can't see to this, since a write may hold them up for a minute. It doesn't
// wait, so none of the names can pass to a newcomer meanwhile.
fn part_from_cut_off_clients() {
  for name in shared_state.read(Shared, state => state.cut_off_clients()) {
    for topic in shared_state.read(Shared, state => state.topics_of(name)) {
      leave_topic(name, topic)
    }
  }
}

// Takes a client that has gone, or been cut off, off one topic.
pub fn leave_topic(name: Name, topic: Topic) {
  may_keep_offer = not listener.is_stopping() and may_have_room_for_loss()
  shared_state.change(Shared, (state, tx) => {
    state.leave_topic(edit tx, name, topic, Clock.monotonic(), may_keep_offer)
  })
}

// A loss that's stopped is tried again. But with nothing else to free, it would wait for good.
fn may_have_room_for_loss() -> Bool {
  not is_full()
    or lost_count() > 0
    or shared_state.read(Shared, state => state.is_anyone_far_behind())
}

// A change may be stopped while memory is short. What it leaves is found again the next time.
fn attempt(work: concurrent fn()) {
  turns.isolated(work) catch why { Log.line("couldn't free memory: {why}") }
}
