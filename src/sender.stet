// The task of a connection that writes its client's messages.
import net
import shared_state
import tasks
import ./broker { Shared }
import ./errors
import ./messages { Message }
import ./names { Name }
import ./session { Session, stall_timeout }

pub type Outcome = sent | cut_off | broken

// Sends the client's messages as they're queued, and last those that are waiting when it ends.
pub fn send_mail(socket: net.ConnId, name: Name) -> Outcome {
  loop {
    is_canceled = not broker.mail_for(name).wait_until(forever, () => should_send(name))
    is_last = Session.is_ending() or is_canceled
    outcome = send_backlog(socket, name)
    if outcome is not :sent { return outcome }
    if errors.take_handed_over(name) is some(message) {
      if not send_batch(socket, [message]) { return :broken }
      Session.count_sent(1)
    }

    if is_last { return :sent }
  }
}

fn should_send(name: Name) -> Bool {
  broker.backlog_of(name) > Session.held() or Session.has_error() or Session.is_ending()
}

// Sends what's waiting now, but not all that arrives meanwhile, so that a flooded session can end.
fn send_backlog(socket: net.ConnId, name: Name) -> Outcome {
  var left: Int = broker.backlog_of(name)
  while left > 0 {
    batch = shared_state.change(Shared, (state, _) => state.take_batch(name, Clock.monotonic()))
    if not send_batch(socket, batch) { return :broken }
    if batch.last() is :too_slow { return :cut_off }
    Session.count_sent(batch.size)
    left -= batch.size
    _ = tasks.yield_now()
  }

  :sent
}

// Returns false if the client has gone or has stalled, and may have been sent part of a line.
pub fn send_batch(socket: net.ConnId, batch: [Message]) -> Bool {
  // Each message is written once, in order, on a line of its own, and isn't held in a buffer.
  claim before Net.write(_, bytes) { bytes == batch.flat_map(message => message.line() + "\n") }

  claim Net.write.calls.size == 1
  claim if result { Net.write returned :sent }

  var text = ""
  text.reserve(batch.sum(message => message.rough_size()))
  for message in batch { text.add("{message.line()}\n") }

  tasks.idle_write_timeout(stall_timeout, () => Net.write(socket, text)) is :sent
}
