// One publisher and one subscriber of a topic, whether or not their terms agree.
import ./history { History }
import ./messages { Letter, Message, Origin, Route }
import ./sample { Sample }
import ./terms { Terms, meets, mismatches }

pub type Pair {
  pub readonly route: Route,
  pub readonly offered: Terms,
  pub readonly requested: Terms,
  pub readonly last_sent: Int = 0,  // It outlasts a mismatch, so that a rematch repeats nothing.
  pub readonly missed: Int = 0,  // the deadlines that were missed while the two were matched
  sent: ProofOnly<List<Int>> = proof_only([]),  // the number of each sample that was forwarded
}
  // No sample is sent twice or out of order.
  claim every i in 1..@sent.size { @sent[i - 1] < @sent[i] }
  claim @last_sent == (@sent.last() else 0)
  claim every method { @last_sent >= old @last_sent }

pub fn Pair.new(route: Route, offered: Terms, requested: Terms) -> Pair {
  Pair { route, offered, requested }
}

pub fn Pair.is_matched(self) -> Bool {
  claim result == meets(@offered, @requested)

  mismatches(@offered, @requested).is_empty()
}

// Tells both sides whether they match, and if they don't, why not. A match begins with the history.
pub fn Pair.announce(edit self, history: History, now: MonotonicTime) -> List<Letter> {
  claim result.has(Letter { to: @route.subscriber, message: @verdict() })
  claim result.has(Letter { to: @route.publisher, message: @verdict() })

  var letters = @route.tell_both(@verdict())
  if @is_matched() { letters.append(@replay(history, now)) }
  letters
}

fn Pair.verdict(self) -> Message {
  claim (result is :matched(_)) == meets(@offered, @requested)
  claim result == :matched(@route)
    or result == :mismatched(@route, mismatches(@offered, @requested))

  if @is_matched() {
    :matched(@route)
  } else {
    :mismatched(@route, mismatches(@offered, @requested))
  }
}

// Both sides hear of it if that changes the verdict or its reasons.
pub fn Pair.set_terms(
  edit self,
  offered: Terms,
  requested: Terms,
  history: History,
  now: MonotonicTime,
) -> List<Letter> {
  claim @offered == offered and @requested == requested
  claim if @verdict() != (old self).verdict() {
    result.has(Letter { to: @route.subscriber, message: @verdict() })
      and result.has(Letter { to: @route.publisher, message: @verdict() })
  }

  before = @verdict()
  @offered = offered
  @requested = requested
  if @verdict() == before { [] } else { @announce(history, now) }
}

// Every sample reaches its subscriber through here, whether it's live or from history.
pub fn Pair.forward(edit self, sample: Frozen<Sample>, origin: Origin) -> Letter? {
  claim (result is not none) == (meets(@offered, @requested) and sample.number > old @last_sent)
  claim if result is some(letter) {
    letter == Letter { to: @route.subscriber, message: :sample(sample, origin) }
  }

  claim @sent == if result is none { old @sent } else { old @sent + [sample.number] }

  if not @is_matched() or sample.number <= @last_sent { return none }
  @last_sent = sample.number
  @sent = proof_only(@sent + [sample.number])
  Letter { to: @route.subscriber, message: :sample(sample, origin) }
}

// Sends what the subscriber asked for of the history, apart from what it has already had.
fn Pair.replay(edit self, history: History, now: MonotonicTime) -> List<Letter> {
  var letters = List<Letter>()
  for sample in history.latest_valid(@requested.history, now) {
    if @forward(sample, :history) is some(letter) { letters.push(letter) }
  }

  letters
}

// Counts the publisher's missed deadlines for this subscriber, if they affect it.
pub fn Pair.record_missed(edit self, count: Size) -> Letter? {
  claim @missed == old @missed + if meets(@offered, @requested) { count } else { 0 }
  claim (result is not none) == meets(@offered, @requested)
  claim if result is some(letter) {
    letter == Letter { to: @route.subscriber, message: :missed(@route, count, @missed) }
  }

  if not @is_matched() { return none }
  @missed += count
  Letter { to: @route.subscriber, message: :missed(@route, count, @missed) }
}

pub fn Pair.farewell(self) -> List<Letter> { @route.tell_both(:parted(@route)) }
