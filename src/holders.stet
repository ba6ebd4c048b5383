// Gives each name to one connection at a time, and takes it back when that connection ends.
import net
import shared_state
import tasks
import server/listener
import ./broker { Shared }
import ./leaving
import ./memory
import ./names { Name }

const max_wait_for_name = 10s

// A close that was sent before a hello can arrive after it. This allows for one lost packet.
const max_close_delay = 300ms

// However the connection ends, even in a panic, its Member is dropped, and that runs the cleanup.
pub unique type Member { pub readonly name: Name } cleanup release(name)

// A client that reconnects can arrive while its old connection still has commands to carry out, or
// topics to leave. So it waits, unless the holder is seen to be still there. Returns none if the
// name stays taken.
pub fn join(name: Name, socket: net.ConnId) -> Member? {
  began = Clock.monotonic()
  loop {
    wait_for_room()
    if shared_state.change(Shared, (state, _) => state.join(name)) { break }
    if Holders.time_seen_after(name, began) > max_close_delay { return none }
    if Clock.monotonic() - began > max_wait_for_name or tasks.sleep(5ms) is not :woke {
      return none
    }
  }

  member = Member { name }
  Holders.add(name, socket, Clock.monotonic())
  member
}

fn wait_for_room() fails listener.EndReason {
  while memory.has_reached(:exhausted) {
    if listener.is_stopping() or tasks.sleep(5ms) is not :woke { fail :draining }
  }
}

fn release(name: Name) {
  Holders.remove(name)
  leaving.leave(name)
}

// Tells a name's holder that's still there from one that has closed, and whose last commands have
// yet to be carried out. A close comes behind those commands, so a holder is only seen to be there
// at a moment when its socket has nothing to read, not even its end.
pub shared port Holders = Register { add, remove, time_seen_after, note_command }

pub type Register { holders: Map<Name, Holder> = Map() }

type Holder {
  socket: net.ConnId,
  joined: MonotonicTime,
  last_seen: MonotonicTime,
  is_sought: Bool = false,  // A hello has looked for it, and found input waiting.
}

pub fn new() -> Register { Register {} }

pub fn Register.add(edit self, name: Name, socket: net.ConnId, now: MonotonicTime) {
  @holders[name] = Holder { socket, joined: now, last_seen: now }
}

pub fn Register.remove(edit self, name: Name) { @holders.swap_remove(name) }

// How long the name's holder is known to have stayed after `start`, or after it joined if that was
// later. One that has only just joined may be a script that's about to close.
pub fn Register.time_seen_after(edit self, name: Name, start: MonotonicTime) -> Duration {
  edit holder = @holders.get(name) else return 0s
  holder.look()
  holder.last_seen - max(start, holder.joined)
}

// In a busy broker, the socket of a holder that's keeping up may only be empty right after a read.
pub fn Register.note_command(edit self, name: Name) {
  if edit @holders.get(name) is some(holder) and holder.is_sought { holder.look() }
}

fn Holder.look(edit self) {
  @is_sought = Net.peek(@socket) is not :quiet
  if not @is_sought { @last_seen = Clock.monotonic() }
}
