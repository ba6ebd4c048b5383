// Service terms, and the rule for when an offer meets a request.

pub const max_history = 1000

// A deadline or a lifespan. The longest, `forever`, stands for no limit.
pub type Span = Duration where 1ms <= it <= forever
pub type Depth = Int where 0 <= it <= max_history
pub type Grace = Duration where 0s <= it <= 3600s

pub const no_grace: Grace = 0s  // Clients write this as `none`.

// In an offer these are promises, and in a request they're the least that will do.
pub data Terms {
  deadline: Span,           // the longest time from one sample to the next
  lifespan: Span,           // how long a sample stays valid
  history: Depth,           // how many of the latest samples are kept for newcomers
  grace: Grace = no_grace,  // how long the offer outlasts its connection
}

pub const default_offer: Terms = Terms { deadline: forever, lifespan: forever, history: 0 }
pub const default_request: Terms = Terms { deadline: forever, lifespan: 1ms, history: 0 }

pub type Mismatch =
  | deadline(offered: Span, requested: Span)
  | lifespan(offered: Span, requested: Span)
  | history(offered: Depth, requested: Depth)
  | grace(offered: Grace, requested: Grace)

// What claims mean by a match: the publisher sends as often as the subscriber needs, its samples
// last as long, it keeps as many, and its offer outlasts a crash for as long.
pub spec fn meets(offered: Terms, requested: Terms) -> Bool {
  offered.deadline <= requested.deadline
    and offered.lifespan >= requested.lifespan
    and offered.history >= requested.history
    and offered.grace >= requested.grace
}

// Returns each term in which the offer falls short.
pub fn mismatches(offered: Terms, requested: Terms) -> List<Mismatch> {
  claim result.is_empty() == meets(offered, requested)
  claim result.has(:deadline(offered.deadline, requested.deadline))
    == (offered.deadline > requested.deadline)
  claim result.has(:lifespan(offered.lifespan, requested.lifespan))
    == (offered.lifespan < requested.lifespan)
  claim result.has(:history(offered.history, requested.history))
    == (offered.history < requested.history)
  claim result.has(:grace(offered.grace, requested.grace)) == (offered.grace < requested.grace)

  var found = List<Mismatch>()
  if offered.deadline > requested.deadline {
    found.push(:deadline(offered.deadline, requested.deadline))
  }

  if offered.lifespan < requested.lifespan {
    found.push(:lifespan(offered.lifespan, requested.lifespan))
  }

  if offered.history < requested.history {
    found.push(:history(offered.history, requested.history))
  }

  if offered.grace < requested.grace { found.push(:grace(offered.grace, requested.grace)) }

  found
}

pub fn only_lowers_history(before: Terms, after: Terms) -> Bool {
  // Such an offer makes no new match, so it causes no replay.
  claim every requested: Terms {
    if result and meets(after, requested) { meets(before, requested) }
  }

  after.history < before.history and after == Terms { ..before, history: after.history }
}

// Nobody is turned away for getting just what they asked for, or for asking for nothing.
claim every terms: Terms { meets(terms, terms) and meets(terms, default_request) }

test "an offer may be better than the request, but not worse" {
  strong = Terms { deadline: 100ms, lifespan: 2s, history: 5, grace: 3s }
  weak = Terms { deadline: 101ms, lifespan: 1999ms, history: 4, grace: 2999ms }
  expect mismatches(strong, weak).is_empty()
  expect mismatches(weak, strong)
    == [:deadline(101ms, 100ms), :lifespan(1999ms, 2s), :history(4, 5), :grace(2999ms, 3s)]
}
