// Decides when the broker has to stop adding to its state, and what it frees first. It stops well
// short of the limit, since a client can't even be answered or removed once memory has run out.
import serving
import shared_state
import tasks
import server/listener
import ./broker { Shared }
import ./feed { FeedKey }
import ./history { History }
import ./names { Name, Topic }
import ./turns

// A full outbox doubles its room in one step, and those of a topic's subscribers may all do so at
// once. This is what that adds for each message that's waiting.
const message_growth = 128

// The same goes for the queue of lost offers and for their alarms, and no command comes first that
// could be refused.
const loss_growth = 256

// The tables of feeds and rosters grow in steps too.
const row_growth = 16

// A level is reached when the memory that lasts would be past its percent of the limit, with so
// many more bytes for each waiting message, lost offer and row, and the extra bytes on top.
pub table Level | percent: Int | per_message: Int   | per_loss: Int | per_row: Int | extra: Int {
  // A client that isn't reading its replies is slowed down. Messages count four times over here, so
  // that those replies stop piling up well before they'd make memory short for everyone.
  tight         | 65           | message_growth * 4 | 0             | 0            | 0

  // A command that adds anything has room made for it first, or else is refused. Clients that
  // connect after this take up to 6% more.
  short         | 65           | message_growth     | loss_growth   | row_growth   | 0

  // Reports of misses wait for the queues to be read, however long that takes.
  clogged       | 73           | message_growth     | 0             | 0            | 0

  // Lost offers end with no command waiting. If there's nothing to free, no more are kept.
  full          | 73           | 0                  | loss_growth   | 0            | 0

  // The library stops any change that adds a row, so a hello waits, and an error goes around the
  // outbox. Memory can get this far for a while, as when a replay goes to clients that have
  // stalled. The extra is for the library's own test, which comes a little later.
  exhausted     | 75           | 0                  | 0             | 0            | 256 << 10
}

// With no more messages than this waiting, the outboxes aren't what's using the memory.
const small_backlog = 1000

const max_report_delay = 2s

// Near the level, two calls in a row may disagree.
pub fn has_reached(level: Level) -> Bool {
  margin = shared_state.read(Shared, state => {
    state.total_backlog * level.per_message
      + state.lost_count() * level.per_loss
      + state.row_count() * level.per_row
  })

  serving.lasts_past(level.percent, pages: (margin + level.extra) / 4096)
}

// The claims about making room refer to this level by name.
pub fn is_short() -> Bool { has_reached(:short) }

// Returns false if the broker shuts down first.
pub fn wait_for_room_to_join() -> Bool {
  while has_reached(:exhausted) {
    if listener.is_stopping() or tasks.sleep(5ms) is not :woke { return false }
  }

  true
}

// Lost offers can't wait for a command to need their room, if nobody could connect to send one.
pub fn must_end_lost_offers() -> Bool { lost_count() > 0 and has_reached(:full) }

// While memory is short, reports of misses wait for the queues to be read, and so share counts. But
// one slow reader mustn't hold up everyone's, so they soon go ahead in the room that's left.
pub fn may_report() -> Bool {
  not is_short_with_backlog()
    or ((alarm_delay() else 0s) > max_report_delay and not has_reached(:clogged))
}

pub fn are_reports_short_of_room() -> Bool { alarm_delay() is not none and is_short_with_backlog() }

fn is_short_with_backlog() -> Bool {
  shared_state.read(Shared, state => state.total_backlog) > small_backlog and is_short()
}

fn alarm_delay() -> Duration? {
  shared_state.read(Shared, state => state.alarm_delay(Clock.monotonic()))
}

fn lost_count() -> Size { shared_state.read(Shared, state => state.lost_count()) }

// Frees all the history that has expired, and the room of tables that are nearly empty. Then, while
// memory is short, it cuts off the clients that are furthest behind, and after those it ends lost
// offers other than the spared one. Returns false if memory is still short.
pub fn make_room(spared: FeedKey? = none) -> Bool {
  // It only gives up when there's nobody left to cut off and no other offer is lost, or a change
  // was stopped.
  claim result
    or last cut_off_slowest returned none
    or (last cut_off_slowest returned false and last end_lost_offers returned false)

  // A client is only cut off if memory is short with the expired history gone.
  claim before cut_off_slowest() { free_all_expired called and last is_short returned true }

  // The same goes for ending lost offers, and then only once there's nobody left to cut off.
  claim before end_lost_offers(_) {
    free_all_expired called and last is_short returned true and last cut_off_slowest returned false
  }

  loop {
    free_all_expired()
    attempt(part_from_cut_off_clients)
    rebuild_if_sparse()
    if not is_short() { return true }
    is_anyone_cut_off = cut_off_slowest() else return false
    if not is_anyone_cut_off and not end_lost_offers(spared) { return false }
  }
}

// The background task, which does the five jobs that no command may come to ask for.
pub fn tidy() {
  while tasks.sleep(100ms) is :woke {
    // If expired history all waited for memory to be short, the valid samples would be scattered
    // over pages that can't be given back. But freeing copies those, so it waits for half to
    // expire.
    attempt(() => free_expired_where((history, now) => history.is_half_expired(now)))

    // Clients that were cut off still have their topics, if make_room was stopped partway.
    attempt(part_from_cut_off_clients)

    // Offers and requests that have ended leave room behind in the tables.
    rebuild_if_sparse()

    // In a full memory, lost offers make way for whoever connects next.
    if must_end_lost_offers() { _ = make_room() }

    // Making room can take many seconds while clients are crashing, so the watcher doesn't do that.
    if are_reports_short_of_room() { _ = make_room() }
  }
}

fn free_all_expired() {
  attempt(() => free_expired_where((history, now) => history.may_have_expired(now)))
}

// A change copies each feed that it edits, so each has its own. No other task runs between them.
fn free_expired_where(test: fn(History, MonotonicTime) -> Bool) {
  now = Clock.monotonic()
  for key in shared_state.read(Shared, state => state.feeds_where(history => test(history, now))) {
    shared_state.change(Shared, (state, _) => state.free_expired(key, now))
  }
}

fn rebuild_if_sparse() {
  if not shared_state.read(Shared, state => state.is_sparse()) { return }
  attempt(() => {
    shared_state.change(Shared, (state, tx) => state.rebuild_tables(edit tx, Clock.monotonic()))
    shared_state.change(Shared, (_, _) => {})  // What one change replaces is freed by the next.
  })
}

// Returns none if the change was stopped.
fn cut_off_slowest() -> Bool? {
  turns.isolated(
    () => shared_state.change(Shared, (state, tx) => state.cut_off_slowest(edit tx))
  ) catch _ {
    return none
  }
}

// Ends one lost offer, and more while memory is short. It may take thousands of small ones, which
// is too many to look for expired history between them. Returns false if it ended none.
fn end_lost_offers(spared: FeedKey?) -> Bool {
  if not end_longest_lost(spared) { return false }
  while is_short() and end_longest_lost(spared) {}

  true
}

fn end_longest_lost(spared: FeedKey?) -> Bool {
  turns.isolated(() => {
    shared_state.change(
      Shared,
      (state, tx) => state.end_longest_lost(edit tx, spared, Clock.monotonic()),
    )
  }) catch _ {
    false
  }
}

// Their own connections can't see to this, since a write may hold them up for a minute. It doesn't
// wait, so none of the names can pass to a newcomer meanwhile.
fn part_from_cut_off_clients() {
  for name in shared_state.read(Shared, state => state.cut_off_clients()) {
    for topic in shared_state.read(Shared, state => state.topics_of(name)) {
      leave_topic(name, topic)
    }
  }
}

// Takes a client that has gone, or been cut off, off one topic.
pub fn leave_topic(name: Name, topic: Topic) {
  may_keep_offer = not listener.is_stopping() and may_have_room_for_loss()
  shared_state.change(Shared, (state, tx) => {
    state.leave_topic(edit tx, name, topic, Clock.monotonic(), may_keep_offer)
  })
}

// A loss that's stopped is tried again. But with nothing else to free, it would wait for good.
fn may_have_room_for_loss() -> Bool {
  not has_reached(:full)
    or lost_count() > 0
    or shared_state.read(Shared, state => state.is_anyone_far_behind())
}

// A change may be stopped while memory is short. What it leaves is found again the next time.
fn attempt(work: concurrent fn()) {
  turns.isolated(work) catch why { Log.line("couldn't free memory: {why}") }
}
