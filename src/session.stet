// What a connection's two tasks share, so that they keep pace with each other and end together.
import tasks
import ./memory
import ./messages { Message }
import ./outbox { max_backlog, max_batch_count }

// How long a client may hold up a write, or be silent before its hello or in the middle of a line.
pub const stall_timeout = 60s

// This is more than the largest replay, and with one more replay it still fits in an outbox.
const max_lead = max_backlog / 2

// A client that leads by no more than one batch never has its commands held back.
const small_lead = max_batch_count

pub shared port Session = Progress {
  runner_wakeup,
  ended,
  lead,
  held,
  is_ending,
  count_command,
  count_sent,
  has_error,
  put_error,
  take_error,
  end,
}

pub type Progress {
  mail_added: tasks.Notify,    // what the sender waits on
  runner_woken: tasks.Notify,  // what the runner waits on
  end_came: tasks.Notify,      // what interrupts its wait for input
  lead_size: Int = 0,
  held_size: Int = 0,
  error: Message? = none,  // one that's going around the outbox, as errors.stet says
  has_ended: Bool = false,
}

pub fn new(mail_added: tasks.Notify) -> Progress {
  Progress { mail_added, runner_woken: tasks.Notify.new(), end_came: tasks.Notify.new() }
}

pub fn Progress.runner_wakeup(self) -> tasks.Notify { @runner_woken }

pub fn Progress.ended(self) -> tasks.Notify { @end_came }

// The messages that the client's own commands have queued for it, less those that it has been sent
// since. What others queue for it isn't counted, so they can't hold up its commands.
pub fn Progress.lead(self) -> Int { @lead_size }

// The replies that needn't be sent yet, since the next command's can share their write.
pub fn Progress.held(self) -> Int { @held_size }

pub fn Progress.is_ending(self) -> Bool { @has_ended }

// A command that's ignored adds to the lead too, so a client can't keep its session from ending.
pub fn Progress.count_command(edit self, queued: Int, has_next: Bool) {
  @lead_size += max(queued, 1)
  @held_size = if has_next and queued == 1 and @lead_size < small_lead { @held_size + 1 } else { 0 }
  if @held_size == 0 { @mail_added.wake_all() }
}

pub fn Progress.count_sent(edit self, count: Size) {
  if @lead_size > small_lead { @runner_woken.wake_all() }
  @lead_size = max(@lead_size - count, 0)
  @held_size = 0
}

pub fn Progress.has_error(self) -> Bool { @error is not none }

pub fn Progress.put_error(edit self, take message: Message) {
  @error = message
  @mail_added.wake_all()
}

pub fn Progress.take_error(edit self) -> Message? {
  if @has_error() { @runner_woken.wake_all() }
  @error.take()
}

pub fn Progress.end(edit self) {
  @has_ended = true
  @end_came.wake_all()
  @runner_woken.wake_all()
  @mail_added.wake_all()
}

// Slows down a client that sends faster than it reads the replies, which would be cut off
// otherwise. Returns false if the session ends first.
pub fn wait_to_run() -> Bool {
  Session.runner_wakeup().wait_until(forever, () => may_run() or Session.is_ending()) and may_run()
}

fn may_run() -> Bool {
  lead = Session.lead()
  lead <= small_lead or (lead <= max_lead and not memory.has_reached(:tight))
}
