// What the broker does as its memory fills. It stops adding to its state well short of the limit,
// since a client can't even be answered or removed once memory has run out. This module only looks,
// and reclaim.stet does the freeing.
import serving
import shared_state
import ./broker { Shared }

// A full outbox doubles its room in one step, and those of a topic's subscribers may all do so at
// once. This is what that adds for each message that's waiting.
const message_growth = 128

// The same goes for the queue of lost offers and for their alarms, and no command comes first that
// could be refused.
const loss_growth = 256

// The tables of feeds and rosters grow in steps too.
const row_growth = 16

// A level is reached when the memory that lasts would be past its percent of the limit, with so
// many more bytes for each waiting message, lost offer and row, and the extra bytes on top.
pub table Level | percent: Int | per_message: Int   | per_loss: Int | per_row: Int | extra: Int {
  // A client that isn't reading its replies is slowed down. Messages count four times over here, so
  // that those replies stop piling up well before they'd make memory short for everyone.
  tight         | 65           | message_growth * 4 | 0             | 0            | 0

  // A command that adds anything has room made for it first, or else is refused. Clients that
  // connect after this take up to 6% more.
  short         | 65           | message_growth     | loss_growth   | row_growth   | 0

  // Reports of misses wait for the queues to be read, however long that takes.
  clogged       | 73           | message_growth     | 0             | 0            | 0

  // Lost offers end with no command waiting. If there's nothing to free, no more are kept.
  full          | 73           | 0                  | loss_growth   | 0            | 0

  // The library stops any change that adds a row, so a hello waits, and an error goes around the
  // outbox. Memory can get this far for a while, as when a replay goes to clients that have
  // stalled. The extra is for the library's own test, which comes a little later.
  exhausted     | 75           | 0                  | 0             | 0            | 256 << 10
}

// With no more messages than this waiting, the outboxes aren't what's using the memory.
const small_backlog = 1000

const max_report_delay = 2s

// Near the level, two calls in a row may disagree.
pub fn has_reached(level: Level) -> Bool {
  margin = shared_state.read(Shared, state => {
    state.total_backlog * level.per_message
      + state.lost_count() * level.per_loss
      + state.row_count() * level.per_row
  })

  serving.lasts_past(level.percent, pages: (margin + level.extra) / 4096)
}

// The claims about making room refer to this level by name.
pub fn is_short() -> Bool { has_reached(:short) }

// Lost offers can't wait for a command to need their room, if nobody could connect to send one.
pub fn must_end_lost_offers() -> Bool { lost_count() > 0 and has_reached(:full) }

// A loss that's stopped is tried again. But with nothing else to free, it would wait for good.
pub fn may_keep_lost_offer() -> Bool {
  not has_reached(:full)
    or lost_count() > 0
    or shared_state.read(Shared, state => state.is_anyone_far_behind())
}

// While memory is short, reports of misses wait for the queues to be read, and so share counts. But
// one slow reader mustn't hold up everyone's, so they soon go ahead in the room that's left.
pub fn may_report() -> Bool {
  not is_short_with_backlog()
    or ((alarm_delay() else 0s) > max_report_delay and not has_reached(:clogged))
}

pub fn are_reports_short_of_room() -> Bool { alarm_delay() is not none and is_short_with_backlog() }

fn is_short_with_backlog() -> Bool {
  shared_state.read(Shared, state => state.total_backlog) > small_backlog and is_short()
}

fn alarm_delay() -> Duration? {
  shared_state.read(Shared, state => state.alarm_delay(Clock.monotonic()))
}

fn lost_count() -> Size { shared_state.read(Shared, state => state.lost_count()) }
