// Handles one connection. One task runs the client's commands, and another sends its outbox.
import net
import shared_state
import tasks
import server/listener
import ./broker { Shared }
import ./commands { Command, max_line_size }
import ./feed { FeedKey }
import ./holders { Holders }
import ./inbox { Inbox }
import ./memory
import ./messages { Goodbye, Message, Refusal }
import ./names { Name }
import ./reclaim
import ./session { Session }
import ./turns

const stall_timeout = 60s

pub const options: listener.Options = listener.Options {
  shutdown_timeout: 6s,  // This allows for the 5 s that `as_cleanup` gives the last writes.
  read_timeout: stall_timeout,
  files_per_connection: 0,
  memory_per_connection: 128 << 10,
}

pub fn handle_connection(edit connection: listener.Connection) {
  connection.mark_idle()
  name = commands.parse_hello(connection.read_line(max_line_size))
    else return dismiss(edit connection, :expected_hello)
  member = holders.join(name, connection.socket) else return dismiss(edit connection, :name_taken)
  connection.send("welcome {member.name}\n")
  connection.flush()
  connection.mark_idle()
  var inbox = Inbox(connection, stall_timeout)
  socket = connection.socket
  with Session = session.new(broker.mail_for(name)) {
    (reading, sending) = tasks.all(
      () => ending(() => run_commands(edit inbox, name) catch why { :failed(why) }),
      // A shutdown cancels the session, but a client that's behind still has time to catch up.
      () => ending(() => as_cleanup(() => send_mail(socket, name))),
    )
    match (sending, reading) {
      (:broken, _) => fail listener.EndReason.aborted
      (:cut_off, _) => {}
      (:sent, :stopped) => fail listener.EndReason.draining
      (:sent, :unknown_command) => dismiss(edit connection, :unknown_command)
      (:sent, :failed(why)) => fail why
    }
  }
}

// Runs one of a session's two tasks, and then tells the other to finish.
fn ending<R: Any>(task: fn() -> R) -> R {
  result = task()
  Session.end()
  result
}

type Reading = stopped | unknown_command | failed(listener.EndReason)

// Returns once the session is ending, and the commands that have already arrived have been run.
fn run_commands(edit inbox: Inbox, name: Name) -> Reading {
  // A command never waits for a write. The client may be waiting to write too.
  claim listener.Connection.send never called and send_batch never called

  while tasks.yield_now() and session.wait_for_turn() {
    line = inbox.next_line() else break
    Holders.note_command(name)
    if not answer(name, line, has_next: inbox.has_line()) { return :unknown_command }
  }

  if listener.is_stopping() { tasks.cancel_siblings() }  // The last writes' 5 s run from here.
  :stopped
}

// Returns false for an unknown command, since the client may be speaking some other protocol.
fn answer(name: Name, line: [u8], has_next: Bool) -> Bool {
  command = commands.parse(line) catch why {
    if why is :unknown_command { return false }
    reply(name, :bad_line(why), has_next)
    return true
  }

  run(name, command, has_next) catch Refusal(why) { reply(name, :refused(why), has_next) }
  true
}

fn run(name: Name, command: Command, has_next: Bool) fails Refusal | listener.EndReason {
  // The room that's made for an offer never comes from the lost offer that it would take back.
  claim before broker.Broker.end_longest_lost(_, _, kept, _) {
    if command is :offer(topic, _) { kept == (topic, name) }
  }

  spared: FeedKey? = if command is :offer(topic, _) { (topic, name) } else { none }
  needs_room = shared_state.read(Shared, state => state.needs_room(name, command))
  if needs_room and memory.is_short() and not reclaim.make_room(spared) {
    fail Refusal.out_of_memory
  }

  try_command(name, command, has_next) catch Refusal(:out_of_memory) {
    _ = reclaim.make_room(spared)
    try_command(name, command, has_next)
  }
}

// A replay can need more memory than is left. That stops just this change, which is dropped.
fn try_command(name: Name, command: Command, has_next: Bool) fails Refusal | listener.EndReason {
  turns.isolated(() => {
    before = backlog(name)
    shared_state.change(Shared, (state, tx) => {
      state.run(edit tx, name, command, Clock.monotonic(), Clock.now())
    })

    Session.count_command(backlog(name) - before, has_next)
  }) catch tasks.StopReport(stop) {
    match stop.reason {
      _ if stop.had_side_effect => fail listener.EndReason.aborted
      :memory => fail Refusal.out_of_memory
      // It couldn't add its rows.
      :panic if memory.has_reached(:full) => fail Refusal.out_of_memory
      :canceled | :shutdown => fail listener.EndReason.draining
      :panic | :cpu => fail listener.EndReason.aborted
    }
  }
}

// Replies go through the outbox too, so that they stay in order with everything else. While there's
// no room for that, the reply waits in the session until the outbox has been emptied.
fn reply(name: Name, message: Message, has_next: Bool) {
  Session.count_command(1, has_next)
  while memory.has_reached(:exhausted) {
    if session.hand_over(message) { return }
  }

  shared_state.change(Shared, (state, tx) => state.tell(edit tx, name, message))
}

fn backlog(name: Name) -> Size { shared_state.read(Shared, state => state.backlog(name)) }

type Sending = sent | cut_off | broken

// Sends the client's messages as they're queued, and last those that are waiting when it ends.
fn send_mail(socket: net.ConnId, name: Name) -> Sending {
  loop {
    is_canceled = not broker.mail_for(name).wait_until(forever, () => should_send(name))
    is_last = Session.is_ending() or is_canceled
    sending = send_backlog(socket, name)
    if sending is not :sent { return sending }
    if backlog(name) == 0 and Session.take_reply() is some(message) {
      if not send_batch(socket, [message]) { return :broken }
      Session.count_sent(1)
    }

    if is_last { return :sent }
  }
}

fn should_send(name: Name) -> Bool {
  backlog(name) > Session.held() or Session.has_reply() or Session.is_ending()
}

// Sends what's waiting now, but not all that arrives meanwhile, so that a flooded session can end.
fn send_backlog(socket: net.ConnId, name: Name) -> Sending {
  var left: Int = backlog(name)
  while left > 0 {
    batch = shared_state.change(Shared, (state, _) => state.take_batch(name, Clock.monotonic()))
    if not send_batch(socket, batch) { return :broken }
    if batch.last() is :too_slow { return :cut_off }
    Session.count_sent(batch.size)
    left -= batch.size
    _ = tasks.yield_now()
  }

  :sent
}

// Returns false if the client has gone or has stalled, and may have been sent part of a line.
fn send_batch(socket: net.ConnId, batch: [Message]) -> Bool {
  // Each message is written once, in order, on a line of its own, and isn't held in a buffer.
  claim before Net.write(_, bytes) { bytes == batch.flat_map(message => message.line() + "\n") }

  claim Net.write.calls.size == 1
  claim if result { Net.write returned :sent }

  var text = ""
  text.reserve(batch.sum(message => message.rough_size()))
  for message in batch { text.add("{message.line()}\n") }

  tasks.idle_write_timeout(options.write_timeout, () => Net.write(socket, text)) is :sent
}

fn dismiss(edit connection: listener.Connection, goodbye: Goodbye) {
  connection.send("{goodbye.line()}\n")
}

// The listener calls this whenever a connection ends, unless handle_connection returned normally.
pub fn send_goodbye(socket: net.Conn, reason: listener.EndReason) {
  goodbye: Goodbye = match reason {
    :full => :broker_full
    :draining => :shutting_down
    :idle => :timed_out
    :too_long => :line_too_long
    :stopped(_) | :closed | :aborted => return
  }

  _ = Net.write(socket, "{goodbye.line()}\n")
}
