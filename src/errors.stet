// Gets an `error` reply to its client. It normally goes through the outbox, as an `ok` does, and so
// stays in order with everything else. While memory has no room for that, it takes a second route:
// the runner leaves it in the session, and the sender writes it once the outbox is empty.
import shared_state
import tasks
import ./broker { Shared }
import ./memory
import ./messages { Message }
import ./names { Name }
import ./session { Session }

pub fn send(name: Name, error: Message, has_next: Bool) {
  Session.count_command(1, has_next)
  while memory.has_reached(:exhausted) {
    if hand_over(error) { return }
  }

  shared_state.change(Shared, (state, tx) => state.tell(edit tx, name, error))
}

// The runner's end of the second route. Returns false if the sender is held up, and the error has
// been taken back, so that the client's commands only wait for as long as memory is exhausted.
fn hand_over(error: Message) -> Bool {
  Session.put_error(error)
  _ = Session.runner_wakeup()
    .wait_until(100ms, () => not Session.has_error() or Session.is_ending())

  // There's no waiting any longer, so the error is left for the sender's last write.
  if Session.is_ending() or tasks.is_canceled() { return true }

  is_taken_back = Session.take_error() is not none
  not is_taken_back
}

// The sender's end. An error mustn't overtake what was queued before it.
pub fn take_handed_over(name: Name) -> Message? {
  if broker.backlog_of(name) == 0 { Session.take_error() } else { none }
}
