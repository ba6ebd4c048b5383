// Reads a member's lines. The listener could do that, but it lets each connection's buffer grow to
// 64 KB, and a full memory has no room for all of those at once.
import net
import serving
import tasks
import server/listener { EndReason }
import ./commands { max_line_size }
import ./session { Session, stall_timeout }

const capacity = 8 << 10

claim max_line_size + "\r\n".size <= capacity

pub type Inbox {
  socket: net.ConnId,
  bytes: List<u8>,
  at: Size = 0,  // where the next line begins
}

// Carries on from where the listener's reads stopped.
pub fn Inbox.new(connection: listener.Connection) -> Inbox {
  Inbox { socket: connection.socket, bytes: copy connection.buffered() }
}

pub fn Inbox.has_line(self) -> Bool { @bytes[@at..].has('\n') }

// Returns none if the session or the broker is ending, and no more whole lines have arrived.
pub fn Inbox.next_line(edit self) -> List<u8>? fails EndReason {
  loop {
    (start, rest) = @bytes[@at..].cut('\n')
    line = start.strip_suffix("\r") else start
    if line.size > max_line_size { fail :too_long }
    if rest is not none {
      @at += start.size + 1
      return copy line
    }

    @bytes.remove_range(0, replace(edit @at, 0))
    if not @await_more() and not @read_what_arrived() { return none }
  }
}

// Returns false if it gave up because the session or the broker is ending.
fn Inbox.await_more(edit self) -> Bool fails EndReason {
  is_between_lines = @bytes.is_empty()
  if Session.is_ending() or (is_between_lines and listener.is_stopping()) { return false }
  room = capacity - @bytes.size
  outcome = tasks.cancel_on_wake(Session.ended(), () => {
    if is_between_lines {
      // Only a shutdown ends this. A member may just listen, and TCP keepalive drops a dead one.
      serving.limit_idle_waits(forever, () => Net.read(@socket, edit @bytes, room))
    } else {
      tasks.limit_waits(stall_timeout, () => Net.read(@socket, edit @bytes, room))
    }
  })

  match outcome {
    :ok(_) => true
    :closed => fail :closed
    :malformed => fail :aborted
    :timed_out if not is_between_lines => fail :idle
    :timed_out | :canceled => false
  }
}

// Returns false if nothing has.
fn Inbox.read_what_arrived(edit self) -> Bool fails EndReason {
  room = capacity - @bytes.size
  match Net.read_some(@socket, edit @bytes, room) {
    :ok(count) => count > 0
    :closed => fail :closed
    :broken => fail :aborted
  }
}
