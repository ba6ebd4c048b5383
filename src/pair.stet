// One publisher and one subscriber of a topic, whether or not their terms agree.
import ./history { History, latest, usable }
import ./messages { Letter, Message, Origin, Route, samples_to }
import ./names { Name }
import ./sample { Sample, are_in_order }
import ./terms { Terms, meets, mismatches }

// The publisher hears nothing while its offer is lost, and every verdict as it returns.
pub type Presence = present | lost | returning

pub type Pair {
  pub readonly route: Route,
  pub readonly offered: Terms,
  pub readonly requested: Terms,
  pub readonly last_sent: Int = 0,  // It outlasts a mismatch, so that a rematch repeats nothing.
  pub readonly missed: Int = 0,  // the deadlines that were missed while the two were matched
  pub readonly sent: ProofOnly<List<Frozen<Sample>>> = proof_only([]),  // all that was forwarded
}
  // No sample is sent twice or out of order.
  claim are_in_order(@sent)
  claim @last_sent == (@sent.last()?.number else 0)
  claim every method { @last_sent >= old @last_sent }

pub fn Pair.new(route: Route, offered: Terms, requested: Terms) -> Pair {
  Pair { route, offered, requested }
}

pub fn Pair.is_matched(self) -> Bool {
  claim result == meets(@offered, @requested)

  mismatches(@offered, @requested).is_empty()
}

// Tells both sides whether they match, and if they don't, why not. A match begins with the history.
pub fn Pair.announce(
  edit self,
  history: History,
  presence: Presence,
  now: MonotonicTime,
) -> List<Letter> {
  claim @is_announced_in(result, presence)
  claim every letter in result { @may_announce(letter, presence) }

  spec replayed = if meets(old @offered, old @requested) {
    replay_for(old @requested, old @last_sent, history, now)
  } else {
    []
  }

  claim @gets_only(replayed, result) and @sent == old @sent + replayed

  var letters = @tell(@verdict(), presence)
  if @is_matched() { letters.append(@replay(history, now)) }
  letters
}

pub fn Pair.verdict(self) -> Message {
  claim (result is :matched(_)) == meets(@offered, @requested)
  claim result == :matched(@route)
    or result == :mismatched(@route, mismatches(@offered, @requested))

  if @is_matched() {
    :matched(@route)
  } else {
    :mismatched(@route, mismatches(@offered, @requested))
  }
}

// Both sides hear of it if that changes the verdict or its reasons.
pub fn Pair.set_terms(
  edit self,
  offered: Terms,
  requested: Terms,
  history: History,
  presence: Presence,
  now: MonotonicTime,
) -> List<Letter> {
  claim @offered == offered and @requested == requested
  claim if @verdict() != (old self).verdict() {
    @is_announced_in(result, presence)
  } else if presence is :returning {
    result == [Letter { to: @route.publisher, message: @verdict() }]
  } else {
    result.is_empty()
  }

  claim every letter in result { @may_announce(letter, presence) }

  spec replayed = (old self).replay_on(offered, requested, history, now)
  claim @gets_only(replayed, result) and @sent == old @sent + replayed
  claim @last_sent == old @last_sent or history.kept().any(sample => sample.number == @last_sent)

  before = @verdict()
  @offered = offered
  @requested = requested
  if @verdict() != before { return @announce(history, presence, now) }
  if presence is :returning { [Letter { to: @route.publisher, message: before }] } else { [] }
}

// Every sample reaches its subscriber through here, whether it's live or from history.
pub fn Pair.forward(edit self, sample: Frozen<Sample>, origin: Origin) -> Letter? {
  claim (result is not none) == (meets(@offered, @requested) and sample.number > old @last_sent)
  claim if result is some(letter) {
    letter == Letter { to: @route.subscriber, message: :sample(sample, origin) }
  }

  claim @sent == if result is none { old @sent } else { old @sent + [sample] }

  if not @is_matched() or sample.number <= @last_sent { return none }
  @last_sent = sample.number
  @sent = proof_only(@sent + [sample])
  Letter { to: @route.subscriber, message: :sample(sample, origin) }
}

// Sends what the subscriber asked for of the history, apart from what it has already had.
fn Pair.replay(edit self, history: History, now: MonotonicTime) -> List<Letter> {
  proved require meets(@offered, @requested)
  spec replayed = replay_for(old @requested, old @last_sent, history, now)
  claim @gets_only(replayed, result) and @sent == old @sent + replayed
  claim every letter in result {
    letter.message is :sample(_, :history) and letter.to == @route.subscriber
  }

  var letters = List<Letter>()
  samples = history.latest_usable(@requested, now)
  for at, sample in samples {
    spec done = samples[..at].filter(each => each.number > old @last_sent)

    invariant @gets_only(done, letters) and @sent == old @sent + done
    invariant @last_sent
      == if at == 0 { old @last_sent } else { max(old @last_sent, samples[at - 1].number) }

    if @forward(sample, :history) is some(letter) { letters.push(letter) }
  }

  letters
}

// Counts the publisher's missed deadlines for this subscriber, if they affect it.
pub fn Pair.record_missed(edit self, count: Size) -> Letter? {
  claim @missed == old @missed + if meets(@offered, @requested) { count } else { 0 }
  claim (result is not none) == meets(@offered, @requested)
  claim if result is some(letter) {
    letter == Letter { to: @route.subscriber, message: :missed(@route, count, @missed) }
  }

  if not @is_matched() { return none }
  @missed += count
  Letter { to: @route.subscriber, message: :missed(@route, count, @missed) }
}

pub fn Pair.farewell(self, presence: Presence) -> List<Letter> { @tell(:parted(@route), presence) }

fn Pair.tell(self, message: Message, presence: Presence) -> List<Letter> {
  claim @is_told_in(result, message, presence)
  claim every letter in result { letter.message == message and @may_tell(letter.to, presence) }

  if presence is :lost { return [Letter { to: @route.subscriber, message }] }
  @route.tell_both(message)
}

// The rest is only for the claims above.

// What a match has to begin with: the latest of the kept samples that are still valid and have the
// requested lifespan, as many as are requested, less any that aren't newer than what the pair has
// already sent.
pub spec fn replay_for(
  requested: Terms,
  last_sent: Int,
  history: History,
  now: MonotonicTime,
) -> [Frozen<Sample>] {
  claim every sample in result { sample.lifespan >= requested.lifespan }

  latest(usable(history.kept(), requested.lifespan, now), requested.history)
    .filter(sample => sample.number > last_sent)
}

// A change of terms has a replay just when it turns a mismatch into a match.
pub spec fn Pair.replay_on(
  self,
  offered: Terms,
  requested: Terms,
  history: History,
  now: MonotonicTime,
) -> [Frozen<Sample>] {
  if meets(@offered, @requested) or not meets(offered, requested) { return [] }
  replay_for(requested, @last_sent, history, now)
}

// The letters bring these samples to the subscriber, and bring no sample to anyone else.
pub spec fn Pair.gets_only(self, samples: [Frozen<Sample>], letters: [Letter]) -> Bool {
  every name: Name {
    samples_to(name, letters) == if name == @route.subscriber { samples } else { [] }
  }
}

// A letter about a change of terms is the pair's verdict as it now stands, or a part of its replay.
pub spec fn Pair.may_announce(self, letter: Letter, presence: Presence) -> Bool {
  (letter.message == @verdict() and @may_tell(letter.to, presence))
    or (letter.message is :sample(_, :history) and letter.to == @route.subscriber)
}

pub spec fn Pair.may_tell(self, name: Name, presence: Presence) -> Bool {
  name == @route.subscriber or (name == @route.publisher and presence is not :lost)
}

pub spec fn Pair.is_announced_in(self, letters: [Letter], presence: Presence) -> Bool {
  @is_told_in(letters, @verdict(), presence)
}

pub spec fn Pair.is_parted_in(self, letters: [Letter], presence: Presence) -> Bool {
  @is_told_in(letters, :parted(@route), presence)
}

spec fn Pair.is_told_in(self, letters: [Letter], message: Message, presence: Presence) -> Bool {
  letters.has(Letter { to: @route.subscriber, message })
    and (presence is :lost or letters.has(Letter { to: @route.publisher, message }))
}
