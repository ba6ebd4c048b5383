// What one client has yet to be sent. Only its own connection waits for it to read.
import shared_state { Queue, Visitor }
import ./messages { Message }

pub const max_backlog = 100_000

// Samples can expire while a write waits, so a batch is kept small.
const max_batch_count = 128
const full_batch_payload_size = 16 << 10

pub type Outbox { waiting: Queue<Message> = Queue(), pub readonly is_closed: Bool = false }

pub fn Outbox.new() -> Outbox { Outbox {} }

pub fn Outbox.visit_tables(edit self, edit visitor: Visitor) { @waiting.visit(edit visitor) }

pub fn Outbox.backlog(self) -> Size { @waiting.size() }

// A client that falls too far behind is cut off, so that it never carries on with a silent gap.
pub fn Outbox.add(edit self, take message: Message) {
  if @is_closed { return }
  @is_closed = @waiting.size() >= max_backlog
  @waiting.push_back(if @is_closed { :too_slow } else { message })
}

// Removes the oldest messages, for one write that begins now. It's the only way out of an outbox.
pub fn Outbox.take_batch(edit self, now: MonotonicTime) -> List<Message> {
  // No expired sample is sent.
  claim every message in result {
    if message is :sample(sample, _) { now - sample.published < sample.lifespan }
  }

  var batch = List<Message>(), payload_size = 0
  while batch.size < max_batch_count and payload_size < full_batch_payload_size {
    message = @waiting.pop_front() else break
    if message is :sample(sample, _) { payload_size += sample.payload.size }
    batch.push(unless_expired(message, now))
  }

  batch
}

fn unless_expired(take message: Message, now: MonotonicTime) -> Message {
  // Nothing else is held back, so dropping every sample wouldn't do.
  claim result == message
    or (message is :sample(sample, _)
      and now - sample.published >= sample.lifespan
      and result == :expired(sample))

  if message is :sample(sample, _) and not sample.is_valid(now) {
    :expired(sample)
  } else {
    message
  }
}

test "a full outbox keeps what it has, and ends with a goodbye" {
  var outbox = Outbox.new(), sent = List<Message>()
  for _ in 0..max_backlog + 5 { outbox.add(:ok) }

  while outbox.backlog() > 0 {
    sent.append(outbox.take_batch(Clock.monotonic()))
    outbox.add(:ok)
  }

  expect sent.size == 100_001 and sent.find(:too_slow) == 100_000
}
