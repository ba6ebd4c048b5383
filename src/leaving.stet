// Takes a client off its topics, when it has gone or has been cut off.
import shared_state
import tasks
import server/listener
import ./broker { Shared }
import ./memory
import ./names { Name, Topic }
import ./permits
import ./reclaim

// A change copies each feed that it edits, so one for all the topics might never fit in memory.
pub fn leave(name: Name) {
  keep_trying(() => shared_state.change(Shared, (state, _) => state.hang_up(name)))
  for topic in shared_state.read(Shared, state => state.topics_of(name)) {
    if memory.must_end_lost_offers() { _ = reclaim.make_room() }
    keep_trying(() => leave_topic(topic, name))
  }

  keep_trying(() => shared_state.change(Shared, (state, _) => state.release_name(name)))
}

// Their own connections can't see to this, since a write may hold them up for a minute. It doesn't
// wait, so none of the names can pass to a newcomer meanwhile.
pub fn part_from_cut_off_clients() {
  for name in shared_state.read(Shared, state => state.cut_off_clients()) {
    for topic in shared_state.read(Shared, state => state.topics_of(name)) {
      leave_topic(topic, name)
    }
  }
}

fn leave_topic(topic: Topic, name: Name) {
  may_keep_offer = not listener.is_stopping() and memory.may_keep_lost_offer()
  shared_state.change(Shared, (state, tx) => {
    state.leave_topic(edit tx, topic, name, Clock.monotonic(), may_keep_offer)
  })
}

// A change may be stopped while memory is short. Giving up would keep the client's place for good.
fn keep_trying(step: concurrent fn()) {
  loop {
    permits.isolated(step) catch _ {
      if tasks.sleep(100ms) is :woke { continue }
    }

    return
  }
}
