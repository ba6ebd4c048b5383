// Counts the deadlines that a publisher misses. One falls a period after its latest sample, and
// then another after each further period of silence. A sample that's exactly on time meets it.
import ./terms { Span }

pub type Watch {
  pub readonly period: Span,
  pub readonly due: MonotonicTime,  // the first deadline that's neither met nor counted
  pub readonly began: MonotonicTime,  // the offer, sample or missed deadline before that
  pub readonly heard: ProofOnly<MonotonicTime>,  // when the freshest sample was taken, or the offer
}
  // However the terms have changed, a publisher has a whole period after its latest sample.
  claim @heard <= @began and @began + @period <= @due

pub fn Watch.new(period: Span, now: MonotonicTime) -> Watch {
  claim result.period == period and result.due == now + period
  claim result.began == now and result.heard == now

  Watch { period, due: now + period, began: now, heard: proof_only(now) }
}

// Returns how many deadlines have passed since the last call.
pub fn Watch.count_missed(edit self, now: MonotonicTime) -> Size {
  // Each deadline that it counts has passed, it moves on by just those, and none is left behind.
  claim if result > 0 { old @due + @period * (result - 1) < now }
  claim @due == old @due + @period * result
  claim now <= @due
  claim @period == old @period and @heard == old @heard
  claim @began == if result == 0 { old @began } else { old @due + @period * (result - 1) }

  // A publisher that's on time is never reported.
  claim if now <= @heard + @period { result == 0 }

  if now <= @due { return 0 }
  count = (now - @due).micros().ceil_div(@period.micros())
  @began = @due + @period * (count - 1)
  @due += @period * count
  count
}

// How often the broker looks makes no difference to the count.
pub proof fn an_extra_look_changes_nothing(
  watch: Watch,
  early: MonotonicTime,
  late: MonotonicTime,
) {
  require early <= late
  claim missed_by(watch, early) + missed_by(after_look(watch, early), late)
    == missed_by(watch, late)
  claim after_look(after_look(watch, early), late).due == after_look(watch, late).due
}

pub spec fn missed_by(watch: Watch, now: MonotonicTime) -> Size {
  var looked = watch
  looked.count_missed(now)
}

pub spec fn after_look(watch: Watch, now: MonotonicTime) -> Watch {
  var looked = watch
  _ = looked.count_missed(now)
  looked
}

// Records a sample. It can't make up for a deadline that has passed, so count those first. The next
// period runs from when the sample was taken, unless another has begun since. If that would put the
// deadline in the past, the running one stands.
pub fn Watch.record_sample(edit self, taken: MonotonicTime, now: MonotonicTime) {
  require taken <= now <= @due
  claim @period == old @period
  claim if taken == now { @due == now + @period and @began == now and @heard == now }
  claim if old @began <= taken {
    @began == taken and @due == if now <= taken + @period { taken + @period } else { old @due }
  }

  // However old the sample is, it causes no miss, and no silence is counted a second time.
  claim now <= @due
  claim if old @began <= now { old @began <= @began and @heard == max(old @heard, taken) }
  claim if taken < old @began <= now { @began == old @began and @due == old @due }

  if taken < @began <= now {
    @heard = proof_only(max(@heard, taken))
    return
  }

  @began = taken
  @heard = proof_only(taken)
  if now <= taken + @period { @due = taken + @period }
}

pub spec fn with_sample(watch: Watch, taken: MonotonicTime, now: MonotonicTime) -> Watch {
  require taken <= now <= watch.due

  var changed = watch
  changed.record_sample(taken, now)
  changed
}

// The new period counts from where the running one began, so stating terms is no substitute for a
// sample. If that would put the deadline in the past, the publisher keeps the time that it had
// left, up to one new period.
pub fn Watch.set_period(edit self, period: Span, now: MonotonicTime) {
  require now <= @due
  claim @period == period and @began == old @began and @heard == old @heard
  claim if now <= @began + period { @due == @began + period }
  claim if now > @began + period { @due == min(old @due, now + period) }
  claim now <= @due  // The change itself never causes a miss.
  claim @due <= max(old @due, @began + period)

  @period = period
  @due = if now <= @began + period { @began + period } else { min(@due, now + period) }
}

pub spec fn with_period(watch: Watch, period: Span, now: MonotonicTime) -> Watch {
  require now <= watch.due

  var changed = watch
  changed.set_period(period, now)
  changed
}
