// One publisher and one subscriber of a topic, whether or not their terms agree.
import ./messages { Letter, Message, Route }
import ./sample { Sample }
import ./terms { Terms, meets, mismatches }

pub type Pair {
  pub readonly route: Route,
  pub readonly offered: Terms,
  pub readonly requested: Terms,
}

pub fn Pair.new(route: Route, offered: Terms, requested: Terms) -> Pair {
  Pair { route, offered, requested }
}

pub fn Pair.is_matched(self) -> Bool {
  claim result == meets(@offered, @requested)

  mismatches(@offered, @requested).is_empty()
}

// Tells both sides whether they match, and if they don't, why not.
pub fn Pair.announce(self) -> List<Letter> {
  claim result.has(Letter { to: @route.subscriber, message: @verdict() })
  claim result.has(Letter { to: @route.publisher, message: @verdict() })

  @route.tell_both(@verdict())
}

fn Pair.verdict(self) -> Message {
  claim (result is :matched(_)) == meets(@offered, @requested)

  if @is_matched() {
    :matched(@route)
  } else {
    :mismatched(@route, mismatches(@offered, @requested))
  }
}

// Both sides hear of it if that changes the verdict or its reasons.
pub fn Pair.set_terms(edit self, offered: Terms, requested: Terms) -> List<Letter> {
  claim @offered == offered and @requested == requested
  claim result == if @verdict() == (old self).verdict() { [] } else { @announce() }

  before = @verdict()
  @offered = offered
  @requested = requested
  if @verdict() == before { [] } else { @announce() }
}

// Every sample reaches its subscriber through here.
pub fn Pair.forward(self, sample: Frozen<Sample>) -> Letter? {
  claim (result is not none) == meets(@offered, @requested)
  claim if result is some(letter) {
    letter == Letter { to: @route.subscriber, message: :sample(sample) }
  }

  if not @is_matched() { return none }
  Letter { to: @route.subscriber, message: :sample(sample) }
}

pub fn Pair.farewell(self) -> List<Letter> { @route.tell_both(:parted(@route)) }
