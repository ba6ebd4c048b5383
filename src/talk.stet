// Handles one connection.
import net
import shared_state
import tasks
import server/listener
import ./broker { Shared }
import ./commands { max_line_size }
import ./names { Name }

pub const options: listener.Options = listener.Options {
  shutdown_timeout: 4s,
  read_timeout: 60s,
  files_per_connection: 0,
  limits: tasks.Limits { cpu: :per_slice(10s), memory: 1 << 20 },
}

// However the connection ends, even in a panic, its Member is dropped, and that runs the cleanup.
unique type Member { name: Name } cleanup leave(name)

fn leave(name: Name) {
  shared_state.change(Shared, (broker, _) => broker.leave(name))
}

pub fn handle_connection(edit connection: listener.Connection) {
  connection.mark_idle()
  name = commands.parse_hello(connection.read_line(max_line_size))
    else return connection.send("bye expected-hello\n")
  if not shared_state.change(Shared, (broker, _) => broker.join(name)) {
    return connection.send("bye name-taken\n")
  }

  member = Member { name }
  connection.send("welcome {member.name}\n")
  connection.idle_timeout = forever  // A member may only listen. TCP keepalive drops a dead one.
  connection.mark_idle()
  _ = connection.read_line(max_line_size)
  connection.send("bye unknown-command\n")
}

// The listener calls this whenever a connection ends, unless handle_connection returned normally.
pub fn send_goodbye(socket: net.Conn, reason: listener.EndReason) {
  why = match reason {
    :full => "broker-full"
    :draining => "shutting-down"
    :idle => "timed-out"
    :too_long => "line-too-long"
    :stopped(_) | :closed | :aborted => return
  }

  _ = Net.write(socket, "bye {why}\n")
}
