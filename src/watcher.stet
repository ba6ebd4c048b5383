// The background task that reports a missed deadline, or ends a grace, when no command happens to.
import shared_state
import tasks
import ./broker { Shared, alarm_set }
import ./memory

const max_alarms_per_round = 8  // Connections get to run between rounds.

// A later check counts the misses that one leaves, so none is lost by a pause. The same goes for a
// change that's stopped, which is dropped.
pub fn watch_deadlines() {
  var pause = 0s
  while tasks.sleep(pause) is :woke {
    wait_for_alarm()

    // It takes no permit, so that reports don't wait in line behind every client's changes. There's
    // only one watcher, so that adds just one change to those that are under way.
    pause = tasks.isolated(ring_alarms) catch why {
      Log.line("couldn't check the deadlines: {why}")
      1s
    }
  }
}

// Returns once the next alarm's time has passed, or an earlier alarm has been set.
fn wait_for_alarm() {
  next = next_alarm()
  timeout = if next is some(time) { time + 1us - Clock.monotonic() } else { forever }
  _ = alarm_set.wait_until(timeout, () => next_alarm() != next)
}

fn next_alarm() -> MonotonicTime? { shared_state.read(Shared, state => state.next_alarm()) }

// Returns how long to pause before the next round.
fn ring_alarms() -> Duration {
  for _ in 0..max_alarms_per_round {
    now = Clock.monotonic()
    if shared_state.read(Shared, state => state.alarm_delay(now)) is none { break }
    if not memory.may_report() { return 100ms }
    shared_state.change(Shared, (state, tx) => state.ring_alarm(edit tx, now))
  }

  0s
}
