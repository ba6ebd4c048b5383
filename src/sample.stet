// One published value.
import ./names { Name, Topic }
import ./terms { Span }

pub const max_payload_size = 4096

// How long before the broker read it that a reading was taken.
pub type Age = Duration where 0s <= it <= 3600s

// A control character could make a payload pass for another line of the protocol.
pub type Payload = Text
  where it.size <= max_payload_size and not it.chars.any(char => char.is_unsafe_to_print())

pub data Sample {
  topic: Topic,
  publisher: Name,
  number: Int,           // counts from 1 for each offer
  taken: MonotonicTime,  // when the reading was taken. Expiry goes by this, and not by the date.
  date_taken: Moment,    // the same time, for subscribers to read
  lifespan: Span,        // as offered when the broker read it
  payload: Payload,
}

// Each sample has a higher number than all those before it, so none is there twice.
pub spec fn are_in_order(samples: [Frozen<Sample>]) -> Bool {
  every later in 0..samples.size {
    every earlier in 0..later { samples[earlier].number < samples[later].number }
  }
}

pub fn Sample.is_valid(self, now: MonotonicTime) -> Bool { now - @taken < @lifespan }
