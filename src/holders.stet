// Tells a name's holder that's still there from one that has closed, and whose last commands have
// yet to be carried out. A close comes behind those commands, so a holder is only seen to be there
// at a moment when its socket has nothing to read, not even its end.
import net
import ./names { Name }

pub shared port Holders = Register { add, remove, time_seen_after, note_command }

pub type Register { holders: Map<Name, Holder> = Map() }

type Holder {
  socket: net.ConnId,
  joined: MonotonicTime,
  last_seen: MonotonicTime,
  is_sought: Bool = false,  // A hello has looked for it, and found input waiting.
}

pub fn new() -> Register { Register {} }

pub fn Register.add(edit self, name: Name, socket: net.ConnId, now: MonotonicTime) {
  @holders[name] = Holder { socket, joined: now, last_seen: now }
}

pub fn Register.remove(edit self, name: Name) { @holders.swap_remove(name) }

// How long the name's holder is known to have stayed after `start`, or after it joined if that was
// later. One that has only just joined may be a script that's about to close.
pub fn Register.time_seen_after(edit self, name: Name, start: MonotonicTime) -> Duration {
  edit holder = @holders.get(name) else return 0s
  holder.look()
  holder.last_seen - max(start, holder.joined)
}

// In a busy broker, the socket of a holder that's keeping up may only be empty right after a read.
pub fn Register.note_command(edit self, name: Name) {
  if edit @holders.get(name) is some(holder) and holder.is_sought { holder.look() }
}

fn Holder.look(edit self) {
  @is_sought = Net.peek(@socket) is not :quiet
  if not @is_sought { @last_seen = Clock.monotonic() }
}
