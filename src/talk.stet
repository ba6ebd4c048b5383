// Handles one connection, from its hello to its goodbye. Between those it has two tasks: the runner
// carries out the client's commands, and the sender writes what's queued for it.
import net
import tasks
import server/listener
import ./broker
import ./commands { max_line_size }
import ./holders
import ./inbox { Inbox }
import ./messages { Goodbye }
import ./runner
import ./sender
import ./session { Session, stall_timeout }

pub const options: listener.Options = listener.Options {
  shutdown_timeout: 6s,  // This allows for the 5 s that `as_cleanup` gives the last writes.
  read_timeout: stall_timeout,
  write_timeout: stall_timeout,
  files_per_connection: 0,
  memory_per_connection: 128 << 10,
}

pub fn handle_connection(edit connection: listener.Connection) {
  connection.mark_idle()
  name = commands.parse_hello(connection.read_line(max_line_size))
    else return dismiss(edit connection, :expected_hello)
  member = holders.join(name, connection.socket) else return dismiss(edit connection, :name_taken)
  connection.send("welcome {member.name}\n")
  connection.flush()
  connection.mark_idle()
  var inbox = Inbox(connection)
  socket = connection.socket
  with Session = session.new(broker.mail_for(name)) {
    (running, sending) = tasks.all(
      () => ending(() => runner.run_commands(edit inbox, name) catch why { :failed(why) }),
      // A shutdown cancels the session, but a client that's behind still has time to catch up.
      () => ending(() => as_cleanup(() => sender.send_mail(socket, name))),
    )
    match (sending, running) {
      (:broken, _) => fail listener.EndReason.aborted
      (:cut_off, _) => {}
      (:sent, :stopped) => fail listener.EndReason.draining
      (:sent, :unknown_command) => dismiss(edit connection, :unknown_command)
      (:sent, :failed(why)) => fail why
    }
  }
}

// Runs one of a session's two tasks, and then tells the other to finish.
fn ending<R: Any>(task: fn() -> R) -> R {
  result = task()
  Session.end()
  result
}

fn dismiss(edit connection: listener.Connection, goodbye: Goodbye) {
  connection.send("{goodbye.line()}\n")
}

// The listener calls this whenever a connection ends, unless handle_connection returned normally.
pub fn send_goodbye(socket: net.Conn, reason: listener.EndReason) {
  goodbye: Goodbye = match reason {
    :full => :broker_full
    :draining => :shutting_down
    :idle => :timed_out
    :too_long => :line_too_long
    :stopped(_) | :closed | :aborted => return
  }

  _ = Net.write(socket, "{goodbye.line()}\n")
}
