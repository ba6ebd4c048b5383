// What one client has yet to be sent. Only its own connection waits for it to read.
import shared_state { Queue, Visitor }
import ./messages { Message }

const max_batch_count = 128

pub type Outbox { waiting: Queue<Message> = Queue() }

pub fn Outbox.new() -> Outbox { Outbox {} }

pub fn Outbox.visit_tables(edit self, edit visitor: Visitor) { @waiting.visit(edit visitor) }

pub fn Outbox.backlog(self) -> Size { @waiting.size() }

pub fn Outbox.add(edit self, take message: Message) { @waiting.push_back(message) }

// Removes the oldest messages, for one write.
pub fn Outbox.take_batch(edit self) -> List<Message> {
  var batch = List<Message>()
  while batch.size < max_batch_count and @waiting.pop_front() is some(message) {
    batch.push(message)
  }

  batch
}
