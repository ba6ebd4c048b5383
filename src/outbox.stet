// What one client has yet to be sent. Only its own connection waits for it to read.
import shared_state { Queue, Visitor }
import ./messages { Message }

// Samples can expire while a write waits, so a batch is kept small.
const max_batch_count = 128
const full_batch_payload_size = 16 << 10

pub type Outbox { waiting: Queue<Message> = Queue() }

pub fn Outbox.new() -> Outbox { Outbox {} }

pub fn Outbox.visit_tables(edit self, edit visitor: Visitor) { @waiting.visit(edit visitor) }

pub fn Outbox.backlog(self) -> Size { @waiting.size() }

pub fn Outbox.add(edit self, take message: Message) { @waiting.push_back(message) }

// Removes the oldest messages, for one write that begins now. It's the only way out of an outbox.
pub fn Outbox.take_batch(edit self, now: MonotonicTime) -> List<Message> {
  // No expired sample is sent.
  claim every message in result {
    if message is :sample(sample, _) { now - sample.published < sample.lifespan }
  }

  var batch = List<Message>(), payload_size = 0
  while batch.size < max_batch_count and payload_size < full_batch_payload_size {
    message = @waiting.pop_front() else break
    if message is :sample(sample, _) { payload_size += sample.payload.size }
    batch.push(unless_expired(message, now))
  }

  batch
}

fn unless_expired(take message: Message, now: MonotonicTime) -> Message {
  if message is :sample(sample, _) and not sample.is_valid(now) {
    :expired(sample)
  } else {
    message
  }
}
