// What one client has yet to be sent. Only its own connection waits for it to read.
import shared_state { Visitor }
import ./fifo { Fifo }
import ./messages { Message }

pub const max_backlog = 100_000

// Samples can expire while a write waits, and every connection may be holding a batch when memory
// is full, so a batch is kept small.
pub const max_batch_count = 128
const full_batch_size = 8 << 10

pub type Outbox {
  waiting: Fifo<Message> = Fifo.new(),
  pub readonly is_closed: Bool = false,
  pub readonly is_cut_off: Bool = false,  // What was waiting has been dropped, to free its memory.
}
  // Nothing follows a gap but the goodbye.
  claim if @is_cut_off {
    @is_closed and every message in @waiting.items { message == :too_slow }
  }

// The messages that are waiting, oldest first.
pub spec fn Outbox.queued(self) -> [Message] { @waiting.items }

// It has gained just this mail, at its end, unless the client is too far behind to be given it.
pub spec fn Outbox.has_gained(self, mail: [Message], before: Outbox) -> Bool {
  if @is_closed {
    before.is_closed or before.queued().size + mail.size > max_backlog
  } else {
    not before.is_closed and @queued() == before.queued() + mail
  }
}

pub fn Outbox.new() -> Outbox {
  claim result.queued().is_empty() and not result.is_closed

  Outbox {}
}

pub fn Outbox.visit_tables(edit self, edit visitor: Visitor) {
  claim @queued() == (old self).queued() and @is_closed == old @is_closed

  @waiting.visit(edit visitor)
}

pub fn Outbox.backlog(self) -> Size {
  claim result == @queued().size

  @waiting.size()
}

// A client that falls too far behind gets no more, so that it never carries on with a silent gap.
pub fn Outbox.add(edit self, take message: Message) {
  spec before = (old self).queued()
  claim @is_closed == (old @is_closed or before.size >= 100_000)
  claim if not @is_closed { @queued() == before + [message] }
  claim if @is_closed {
    @queued() == if old @is_closed { before } else { before + [:too_slow] }
  }

  if @is_closed { return }
  @is_closed = @waiting.size() >= max_backlog
  @waiting.push_back(if @is_closed { :too_slow } else { message })
}

pub fn Outbox.cut_off(edit self) {
  claim @queued() == [:too_slow] and @is_cut_off

  var waiting = Fifo<Message>.new()
  waiting.push_back(:too_slow)
  self = Outbox { waiting, is_closed: true, is_cut_off: true }
}

// Removes the oldest messages, for one write that begins now. It's the only way that any are sent.
pub fn Outbox.take_batch(edit self, now: MonotonicTime) -> List<Message> {
  spec before = (old self).queued()

  // No message is dropped, repeated or moved, and one that's waiting does come out.
  claim is_batch_of(result, before, now) and @queued() == before[result.size..]
  claim result.is_empty() == before.is_empty()
  claim @is_closed == old @is_closed and result.size <= 128

  // No expired sample is sent.
  claim every message in result {
    if message is :sample(sample, _) { now - sample.taken < sample.lifespan }
  }

  var batch = List<Message>(), size = 0
  while batch.size < max_batch_count and size < full_batch_size {
    invariant is_batch_of(batch, before, now) and @queued() == before[batch.size..]

    message = @waiting.pop_front() else break
    size += message.rough_size()
    batch.push(unless_expired(message, now))
  }

  batch
}

// The batch is the start of what was queued, with a notice in the place of each expired sample.
pub spec fn is_batch_of(batch: [Message], queued: [Message], now: MonotonicTime) -> Bool {
  batch.size <= queued.size and every i, message in batch {
    if queued[i] is :sample(sample, _) and now - sample.taken >= sample.lifespan {
      message == :expired(sample)
    } else {
      message == queued[i]
    }
  }
}

fn unless_expired(take message: Message, now: MonotonicTime) -> Message {
  // Nothing else is held back, so dropping every sample wouldn't do.
  claim result == message
    or (message is :sample(sample, _)
      and now - sample.taken >= sample.lifespan
      and result == :expired(sample))

  if message is :sample(sample, _) and not sample.is_valid(now) {
    :expired(sample)
  } else {
    message
  }
}

test "a full outbox keeps what it has, and ends with a goodbye" {
  var outbox = Outbox.new(), sent = List<Message>()
  for _ in 0..max_backlog + 5 { outbox.add(:ok) }

  while outbox.backlog() > 0 {
    sent.append(outbox.take_batch(Clock.monotonic()))
    outbox.add(:ok)
  }

  expect sent.size == 100_001 and sent.find(:too_slow) == 100_000
}
