// Handles one connection: it runs the client's commands, and sends what's in its outbox.
import net
import shared_state
import tasks
import server/listener
import ./broker { Shared }
import ./commands { Command, max_line_size }
import ./memory
import ./messages { Message, Refusal }
import ./names { Name }

pub const options: listener.Options = listener.Options {
  shutdown_timeout: 4s,
  read_timeout: 60s,
  files_per_connection: 0,
  memory_per_connection: 128 << 10,
}

// However the connection ends, even in a panic, its Member is dropped, and that runs the cleanup.
unique type Member { name: Name } cleanup leave(name)

// A change copies each feed that it edits, so one for all the topics might never fit in memory.
fn leave(name: Name) {
  keep_trying(() => shared_state.change(Shared, (state, _) => state.hang_up(name)))
  for topic in shared_state.read(Shared, state => state.topics_of(name)) {
    keep_trying(() => shared_state.change(Shared, (state, tx) => {
      state.leave_topic(edit tx, name, topic, Clock.monotonic())
    }))
  }

  keep_trying(() => shared_state.change(Shared, (state, _) => state.release_name(name)))
}

// A change may be stopped while memory is short. Giving up would keep the client's place for good.
fn keep_trying(step: concurrent fn()) {
  loop {
    tasks.isolated(step) catch _ {
      if tasks.sleep(100ms) is :woke { continue }
    }

    return
  }
}

pub fn handle_connection(edit connection: listener.Connection) {
  connection.mark_idle()
  name = commands.parse_hello(connection.read_line(max_line_size))
    else return connection.send("bye expected-hello\n")
  if not shared_state.change(Shared, (state, _) => state.join(name)) {
    return connection.send("bye name-taken\n")
  }

  member = Member { name }
  connection.send("welcome {member.name}\n")
  connection.idle_timeout = forever  // A member may only listen. TCP keepalive drops a dead one.
  loop {
    if send_backlog(edit connection, name) is :cut_off { return }
    connection.mark_idle()
    line = connection.read_line_or(max_line_size, broker.mail_for(name), () => backlog(name) > 0)
      else continue

    // The client may be speaking some other protocol, so an unknown command ends the connection.
    command = commands.parse(line) catch why {
      if why is :unknown_command { return connection.send("bye unknown-command\n") }
      reply(name, :bad_line(why))
      continue
    }

    run(name, command) catch why { reply(name, :refused(why)) }
  }
}

fn run(name: Name, command: Command) fails Refusal {
  frees_memory = command is :withdraw(_) | :unsubscribe(_)
  if not frees_memory and not memory.has_room_for_commands() { fail :out_of_memory }
  shared_state.change(Shared, (state, tx) => {
    state.run(edit tx, name, command, Clock.monotonic(), Clock.now())
  })
}

// Replies go through the outbox too, so that they stay in order with everything else.
fn reply(name: Name, message: Message) {
  shared_state.change(Shared, (state, tx) => state.tell(edit tx, name, message))
}

fn backlog(name: Name) -> Size { shared_state.read(Shared, state => state.backlog(name)) }

type Standing = connected | cut_off

// Sends what's waiting now, but not all that arrives meanwhile, so that the next command gets a
// turn.
fn send_backlog(edit connection: listener.Connection, name: Name) -> Standing {
  var left: Int = backlog(name)
  while left > 0 {
    batch = shared_state.change(Shared, (state, _) => state.take_batch(name, Clock.monotonic()))
    send_batch(edit connection, batch)
    if batch.last() is :too_slow { return :cut_off }
    left -= batch.size
  }

  :connected
}

fn send_batch(edit connection: listener.Connection, batch: [Message]) {
  // Each message is written once, in order, on a line of its own.
  claim before listener.Connection.send(_, bytes) {
    bytes == batch.flat_map(message => message.line() + "\n")
  }

  claim listener.Connection.send.calls.size == 1

  // `send` may hold text back, which suits replies, but a sample could expire meanwhile.
  claim if succeeds and batch.any(message => message is :sample(_, _)) {
    after listener.Connection.send returned _ { listener.Connection.flush called }
  }

  var text = ""
  for message in batch { text.add("{message.line()}\n") }

  connection.send(text)
  if batch.any(message => message is :sample(_, _)) { connection.flush() }
}

// The listener calls this whenever a connection ends, unless handle_connection returned normally.
pub fn send_goodbye(socket: net.Conn, reason: listener.EndReason) {
  why = match reason {
    :full => "broker-full"
    :draining => "shutting-down"
    :idle => "timed-out"
    :too_long => "line-too-long"
    :stopped(_) | :closed | :aborted => return
  }

  _ = Net.write(socket, "bye {why}\n")
}
