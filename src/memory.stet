// Decides when the broker has to stop adding to its state. It stops well short of the limit, since
// a client can't even be answered or removed once memory has run out.
import shared_state
import server/config
import ./broker { Shared }

// A full outbox doubles its room in one step, and those of a topic's subscribers may all do so at
// once. This is what that adds for each message that's waiting.
const growth_per_message = 128

// With no more messages than this waiting, the outboxes aren't what's using the memory.
const small_backlog = 1000

pub fn has_room_for_commands() -> Bool {
  config.has_memory_for_growth(total_backlog() * growth_per_message)
}

// Replies that nobody is reading stop piling up well before they'd get others' commands refused.
pub fn has_room_for_unread_replies() -> Bool {
  config.has_memory_for_growth(total_backlog() * growth_per_message * 4)
}

// Reports of misses go on while memory is short, as long as they're being read.
pub fn has_room_for_reports() -> Bool {
  total_backlog() <= small_backlog or has_room_for_commands()
}

fn total_backlog() -> Int { shared_state.read(Shared, state => state.total_backlog) }
