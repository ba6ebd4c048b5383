// The task of a connection that runs its client's commands.
import shared_state
import tasks
import server/listener
import ./broker { Shared }
import ./commands { Command }
import ./errors
import ./feed { FeedKey }
import ./holders { Holders }
import ./inbox { Inbox }
import ./memory
import ./messages { Refusal }
import ./names { Name }
import ./permits
import ./reclaim
import ./sender
import ./session { Session }

pub type Outcome = stopped | unknown_command | failed(listener.EndReason)

// Returns once the session is ending, and the commands that have already arrived have been run.
pub fn run_commands(edit inbox: Inbox, name: Name) -> Outcome {
  // A command never waits for a write. The client may be waiting to write too.
  claim listener.Connection.send never called and sender.send_batch never called

  while tasks.yield_now() and session.wait_to_run() {
    line = inbox.next_line() else break
    Holders.note_command(name)
    if not answer(name, line, has_next: inbox.has_line()) { return :unknown_command }
  }

  if listener.is_stopping() { tasks.cancel_siblings() }  // The last writes' 5 s run from here.
  :stopped
}

// Returns false for an unknown command, since the client may be speaking some other protocol.
fn answer(name: Name, line: [u8], has_next: Bool) -> Bool {
  command = commands.parse(line) catch why {
    if why is :unknown_command { return false }
    errors.send(name, :bad_line(why), has_next)
    return true
  }

  run(name, command, has_next) catch Refusal(why) { errors.send(name, :refused(why), has_next) }
  true
}

fn run(name: Name, command: Command, has_next: Bool) fails Refusal | listener.EndReason {
  // The room that's made for an offer never comes from the lost offer that it would take back.
  claim before broker.Broker.end_longest_lost(_, _, kept, _) {
    if command is :offer(topic, _) { kept == (topic, name) }
  }

  spared: FeedKey? = if command is :offer(topic, _) { (topic, name) } else { none }
  needs_room = shared_state.read(Shared, state => state.needs_room(name, command))
  if needs_room and memory.is_short() and not reclaim.make_room(spared) {
    fail Refusal.out_of_memory
  }

  try_command(name, command, has_next) catch Refusal(:out_of_memory) {
    _ = reclaim.make_room(spared)
    try_command(name, command, has_next)
  }
}

// A replay can need more memory than is left. That stops just this change, which is dropped.
fn try_command(name: Name, command: Command, has_next: Bool) fails Refusal | listener.EndReason {
  permits.isolated(() => {
    before = broker.backlog_of(name)
    shared_state.change(Shared, (state, tx) => {
      state.run(edit tx, name, command, Clock.monotonic(), Clock.now())
    })

    Session.count_command(broker.backlog_of(name) - before, has_next)
  }) catch tasks.StopReport(stop) {
    match stop.reason {
      _ if stop.had_side_effect => fail listener.EndReason.aborted
      :memory => fail Refusal.out_of_memory
      // It couldn't add its rows.
      :panic if memory.has_reached(:full) => fail Refusal.out_of_memory
      :canceled | :shutdown => fail listener.EndReason.draining
      :panic | :cpu => fail listener.EndReason.aborted
    }
  }
}
