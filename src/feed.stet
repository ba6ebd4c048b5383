// One publisher's offer on one topic, paired with each of the topic's subscribers. Its methods
// return the letters that a change causes, in the order that they have to arrive.
import shared_state { Visitor }
import ./deadline { Watch, after_look, missed_by, with_period, with_sample }
import ./history { History, unexpired, within_depth }
import ./messages { Letter, Message, Route, mail_to, samples_to }
import ./names { Name, Topic }
import ./pair { Pair, Presence, replay_for }
import ./sample { Age, Payload, Sample }
import ./terms { Terms, meets }

// A topic and its publisher. Functions that take a topic and a name take them in this order too.
pub type FeedKey = (Topic, Name)

pub type Change =
  | offer(offered: Terms)
  | request(subscriber: Name, requested: Terms)
  | publish(payload: Payload, age: Age, date_now: Moment)
  | unsubscribe(subscriber: Name)
  | end
  | lose
  | time_passed

// What's kept while an offer outlasts its publisher's connection.
pub data Loss {
  grace_end: MonotonicTime,
  watch: Watch,  // the deadlines as they stood then, since the publisher hears of no more
}

pub type Feed {
  pub readonly topic: Topic,
  pub readonly publisher: Name,
  pub readonly offered: Terms,
  watch: Watch,
  pairs: Map<Name, Pair> = Map(),
  last_number: Int = 0,
  pub readonly history: History = History.new(),
  pub readonly loss: Loss? = none,
}
  // No pair is ever judged by an offer that has been replaced.
  claim every subscriber, pair in @pairs {
    pair.offered == @offered
      and pair.route == Route { topic: @topic, publisher: @publisher, subscriber }
  }

  claim @watch.period == @offered.deadline

  // The next sample is new to every subscriber, so none is passed over as a repeat.
  claim @last_number >= 0 and every _, pair in @pairs { pair.last_sent <= @last_number }

  // The history is this publisher's, and is no longer than it offers.
  claim @history.kept().size <= @offered.history
  claim every sample in @history.kept() {
    sample.topic == @topic
      and sample.publisher == @publisher
      and @last_number - @offered.history < sample.number <= @last_number
  }

  // Nothing else moves a deadline, so a subscriber can't cause a miss or hide one.
  claim every method except [apply, set_offer, take_back, publish, check_deadline] {
    @watch == old @watch
  }

  // Nothing else changes a total, which lasts through a mismatch and starts at 0 for a newcomer.
  claim every method except [apply, check_deadline] {
    every name, pair in @pairs { pair.missed == ((old @pairs).get(name)?.missed else 0) }
  }

pub fn Feed.new(topic: Topic, publisher: Name, offered: Terms, now: MonotonicTime) -> Feed {
  claim result.topic == topic and result.publisher == publisher and result.offered == offered
  claim result.pairs.is_empty() and result.last_number == 0 and result.history.kept().is_empty()
  claim result.watch == Watch.new(offered.deadline, now) and not result.is_lost()

  Feed { topic, publisher, offered, watch: Watch.new(offered.deadline, now) }
}

pub fn Feed.visit_tables(edit self, edit visitor: Visitor) { @history.visit_tables(edit visitor) }

pub fn Feed.is_lost(self) -> Bool { @loss is not none }

// An offer that's taken back exactly at the end of its grace is in time.
pub fn Feed.has_lapsed(self, now: MonotonicTime) -> Bool {
  @loss is some(loss) and loss.grace_end < now
}

// A deadline that falls at the very end of the grace is the last to be counted.
fn Feed.watched_until(self, now: MonotonicTime) -> MonotonicTime {
  if @loss is some(loss) { min(now, loss.grace_end + 1us) } else { now }
}

fn Feed.presence(self) -> Presence {
  if @is_lost() { :lost } else { :present }
}

pub fn Feed.free_expired(edit self, now: MonotonicTime) {
  claim @history.kept() == unexpired((old @history).kept(), now)
  claim identical(self, Feed { ..old self, history: @history })

  @history.free_expired(now)
}

// Every change that a client could notice goes through here. It doesn't rely on the alarms being on
// time: a deadline that has passed is counted first, under the terms and for the subscribers that
// it applied to.
pub fn Feed.apply(edit self, change: Change, now: MonotonicTime) -> List<Letter> {
  proved require @allows(change, now)
  spec before = old self
  spec misses = missed_by(old @watch, before.watched_until(now))
  claim @has_terms_after(change, before)
  claim @has_loss_after(change, before, now)
  claim @announces_news(result, before)
  claim every subscriber, pair in before.pairs {
    if change is :end or not @pairs.has(subscriber) { pair.is_parted_in(result, @presence()) }
  }

  claim change is :unsubscribe(_) or @accounts_for(result, before)
  claim if change is :publish(payload, age, date_now) {
    every name: Name {
      mail_to(name, result) == before.mail_on_publish(name, payload, age, now, date_now)
    }
  } else {
    every name: Name { samples_to(name, result) == @replay_to(name, before, now) }
  }

  // However a sample comes to be sent, it lasts as long as its subscriber is requesting.
  claim every name: Name { @all_last_long_enough(name, samples_to(name, result)) }

  // A miss is for those who were matched before the change, and they hear of it first.
  claim every name: Name {
    before.reports_to(name, misses).is_prefix_of(mail_to(name, result))
  }

  claim every name: Name {
    mail_to(name, result).filter(is_report)
      == before.reports_to(name, misses)
        + if change is :offer(_) { before.owed_to(name, now) } else { [] }
  }

  claim every name, pair in @pairs {
    pair.missed
      == (before.pairs.get(name)?.missed else 0)
        + if before.is_matched_with(name) { misses } else { 0 }
  }

  // A subscriber hears `lost` or `back` just when what it last heard has stopped being true.
  claim every name: Name {
    mail_to(name, result).filter(is_lost_or_back) == @presence_news(name, before)
  }

  claim if before.is_lost() or @is_lost() {
    every letter in result { letter.message is not :sample(_, :live) }
  }

  // The name's holder hears nothing as the publisher until it's back, and then every verdict.
  claim if before.is_lost() and @is_lost() {
    every letter in result { is_for_subscriber(letter) }
  }

  claim if before.is_lost() and not @is_lost() { @tells_publisher_every_verdict(result) }

  // No deadline within a grace is left uncounted once it has passed, and none after it is counted.
  claim if before.loss is some(loss) and change is not :offer(_) {
    (now <= @watch.due or loss.grace_end < @watch.due)
      and (misses == 0 or @watch.due - @watch.period <= loss.grace_end)
  }

  // Only a sample or an offer moves the deadline, or changes the history.
  spec checked = after_look(old @watch, before.watched_until(now))
  claim @watch == match change {
    :offer(offered) => with_period(checked, offered.deadline, now)
    :publish(_, age, _) => with_sample(checked, now - age, now)
    else => checked
  }

  // With no age, the deadline starts afresh. With any, the sample leaves none in the past.
  claim if change is :publish(_, age, _) {
    now <= @watch.due and (age > 0s or @watch == Watch.new(@offered.deadline, now))
  }

  claim @last_number == before.last_number + if change is :publish(_, _, _) { 1 } else { 0 }
  claim @history.kept() == match change {
    :offer(offered) => within_depth(before.history.kept(), offered.history, @last_number)
    :publish(payload, age, date_now) => within_depth(
      before.history.kept() + [before.next_sample(payload, age, now, date_now)],
      @offered.history,
      @last_number,
    )
    else => before.history.kept()
  }

  var letters = @check_deadline(@watched_until(now))
  news: List<Letter> = match change {
    :offer(offered) if @is_lost() => @take_back(offered, now)
    :offer(offered) => @set_offer(offered, now)
    :request(subscriber, requested) => @set_request(subscriber, requested, now)
    :publish(payload, age, date_now) => @publish(payload, age, now, date_now)
    :unsubscribe(subscriber) => @remove_subscriber(subscriber)
    :end => @farewells()
    :lose => @lose(now)
    :time_passed => []
  }

  proof mail_comes_from(news)
  letters.append(news)
  letters
}

fn Feed.lose(edit self, now: MonotonicTime) -> List<Letter> {
  claim @loss == Loss { grace_end: now + @offered.grace, watch: @watch }
  claim @tells_subscribers(result, :lost(@topic, @publisher))
  claim every name: Name { samples_to(name, result).is_empty() }

  @loss = Loss { grace_end: now + @offered.grace, watch: @watch }
  @tell_subscribers(:lost(@topic, @publisher))
}

fn Feed.take_back(edit self, offered: Terms, now: MonotonicTime) -> List<Letter> {
  proved require now <= @watch.due
  claim @offered == offered and @has_same_requests(old self) and not @is_lost()
  claim @watch == with_period(old @watch, offered.deadline, now)
  claim @history.kept() == within_depth((old @history).kept(), offered.history, @last_number)
  claim @announces_news(result, old self) and @accounts_for(result, old self)
  claim every name: Name { samples_to(name, result) == @replay_to(name, old self, now) }
  claim every name: Name {
    mail_to(name, result).filter(is_report) == (old self).owed_to(name, now)
  }

  claim every name: Name {
    mail_to(name, result).filter(is_lost_or_back) == @as_subscriber(name, :back(@topic, @publisher))
  }

  claim every letter in result { letter.message is not :sample(_, :live) }
  claim @tells_publisher_every_verdict(result)

  var letters = @end_loss(now)
  verdicts = @set_offer(offered, now, :returning)
  proof mail_comes_from(verdicts)
  letters.append(verdicts)
  letters
}

fn Feed.end_loss(edit self, now: MonotonicTime) -> List<Letter> {
  claim identical(self, Feed { ..old self, loss: none })
  claim every name: Name {
    mail_to(name, result)
      == @as_subscriber(name, :back(@topic, @publisher)) + (old self).owed_to(name, now)
  }

  claim every name: Name { samples_to(name, result).is_empty() }
  claim every letter in result { letter.message is :back(_, _) | :overdue(_, _) }

  var unheard = (@loss.take() else panic("the offer is lost")).watch
  count = unheard.count_missed(now)
  var letters = @tell_subscribers(:back(@topic, @publisher))
  if count > 0 {
    letters.push(Letter { to: @publisher, message: :overdue(@topic, count) })
  }

  letters
}

fn Feed.tell_subscribers(self, message: Message) -> List<Letter> {
  claim @tells_subscribers(result, message)

  var letters = List<Letter>()
  for subscriber, _ in @pairs {
    invariant every name: Name {
      mail_to(name, letters) == if _rest.has(name) { [] } else { @as_subscriber(name, message) }
    }

    letters.push(Letter { to: subscriber, message })
  }

  letters
}

fn Feed.set_offer(
  edit self,
  offered: Terms,
  now: MonotonicTime,
  presence: Presence = :present,
) -> List<Letter> {
  proved require now <= @watch.due and not @is_lost() and presence is not :lost
  claim @offered == offered and @has_same_requests(old self)
  claim @watch == with_period(old @watch, offered.deadline, now)
  claim @history.kept() == within_depth((old @history).kept(), offered.history, @last_number)
  claim @announces_news(result, old self) and every letter in result { @may_announce(letter) }
  claim every name: Name { samples_to(name, result) == @replay_to(name, old self, now) }
  claim @accounts_for(result, old self)
  claim if presence is :returning { @tells_publisher_every_verdict(result) }

  @offered = offered
  @watch.set_period(offered.deadline, now)
  @history.trim(offered.history, @last_number)
  var letters = List<Letter>()
  for _, edit pair in @pairs {
    invariant every letter in letters {
      not _rest.has(subscriber_in(letter))
        and @pairs.get(subscriber_in(letter)) is some(done)
        and done.may_announce(letter, presence)
    }

    invariant every name: Name {
      samples_to(name, letters)
        == if (old @pairs).get(name) is some(before) and not _rest.has(name) {
          before.replay_on(offered, before.requested, @history, now)
        } else {
          []
        }
    }

    invariant every name, done in @pairs {
      presence is not :returning
        or _rest.has(name)
        or letters.has(Letter { to: @publisher, message: done.verdict() })
    }

    invariant every _, each in @pairs { each.last_sent <= @last_number }
    invariant every name, before in old @pairs {
      @pairs.get(name)?.sent == before.sent + samples_to(name, letters)
    }

    letters.append(pair.set_terms(offered, pair.requested, @history, presence, now))
  }

  letters
}

// Adds a subscriber, or changes what it needs.
fn Feed.set_request(
  edit self,
  subscriber: Name,
  requested: Terms,
  now: MonotonicTime,
) -> List<Letter> {
  claim @offered == old @offered and @request_of(subscriber) == requested
  claim @keeps_pairs_except(subscriber, old self)
  claim @announces_news(result, old self)
  claim every letter in result {
    @may_announce(letter) or letter == Letter { to: subscriber, message: :lost(@topic, @publisher) }
  }

  claim every name: Name { samples_to(name, result) == @replay_to(name, old self, now) }
  claim @accounts_for(result, old self)

  claim every name: Name {
    mail_to(name, result).filter(is_lost_or_back) == @presence_news(name, old self)
  }

  presence = @presence()
  if edit @pairs.get(subscriber) is some(pair) {
    news = pair.set_terms(@offered, requested, @history, presence, now)
    proof mail_comes_from(news)
    return news
  }

  route = Route { topic: @topic, publisher: @publisher, subscriber }
  @pairs[subscriber] = Pair.new(route, @offered, requested)
  var letters = @pairs[subscriber].announce(@history, presence, now)
  proof mail_comes_from(letters)
  if @is_lost() {
    letters.push(Letter { to: subscriber, message: :lost(@topic, @publisher) })
  }

  letters
}

fn Feed.remove_subscriber(edit self, subscriber: Name) -> List<Letter> {
  spec route = Route { topic: old @topic, publisher: old @publisher, subscriber }
  claim @request_of(subscriber) is none and @keeps_pairs_except(subscriber, old self)
  claim result
    == if @is_lost() {
      [Letter { to: subscriber, message: :parted(route) }]
    } else {
      route.tell_both(:parted(route))
    }

  claim every name: Name { samples_to(name, result).is_empty() }

  pair = @pairs.swap_remove(subscriber) else panic("a feed is paired with every subscriber")
  pair.farewell(@presence())
}

fn Feed.publish(
  edit self,
  payload: Payload,
  age: Age,
  now: MonotonicTime,
  date_now: Moment,
) -> List<Letter> {
  proved require now <= @watch.due
  spec added = (old self).next_sample(payload, age, now, date_now)

  // Each matched subscriber gets it once, and nobody else does.
  claim every name: Name {
    mail_to(name, result) == if @is_matched_with(name) { [:sample(added, :live)] } else { [] }
  }

  // It goes to no subscriber with a need that the current offer doesn't meet.
  claim every letter in result {
    @is_matched_with(letter.to) and letter.message == :sample(added, :live)
  }

  claim every name: Name { @all_last_long_enough(name, samples_to(name, result)) }
  claim @accounts_for(result, old self)
  claim @last_number == old @last_number + 1
  claim @last_number == added.number and @watch == with_sample(old @watch, now - age, now)
  claim @history.kept()
    == within_depth((old @history).kept() + [added], @offered.history, @last_number)
  claim @offered == old @offered and @has_same_requests(old self)

  @watch.record_sample(now - age, now)
  sample = @next_sample(payload, age, now, date_now)
  @last_number = sample.number
  @history.add(sample, @offered.history)
  var letters = List<Letter>()
  for _, edit pair in @pairs {
    invariant every name: Name {
      samples_to(name, letters)
        == if (old self).is_matched_with(name) and not _rest.has(name) { [sample] } else { [] }
    }

    invariant every name: Name {
      mail_to(name, letters)
        == if (old self).is_matched_with(name) and not _rest.has(name) {
          [:sample(sample, :live)]
        } else {
          []
        }
    }

    if pair.forward(sample, :live) is some(letter) { letters.push(letter) }
  }

  letters
}

fn Feed.next_sample(
  self,
  payload: Payload,
  age: Age,
  now: MonotonicTime,
  date_now: Moment,
) -> Frozen<Sample> {
  claim result.number == @last_number + 1 and result.payload == payload
  claim result.topic == @topic and result.publisher == @publisher
  claim result.taken == now - age and result.date_taken == date_now - age
  claim result.lifespan == @offered.lifespan

  Frozen.of(Sample {
    topic: @topic,
    publisher: @publisher,
    number: @last_number + 1,
    taken: now - age,
    date_taken: date_now - age,
    lifespan: @offered.lifespan,
    payload,
  })
}

// The next deadline, or the end of the grace if that comes first.
pub fn Feed.next_due(self) -> MonotonicTime? {
  claim if @loss is some(loss) {
    result == min(@watch.due, loss.grace_end)
  } else {
    @offered.deadline == forever or result == @watch.due
  }

  if @loss is some(loss) { return min(@watch.due, loss.grace_end) }
  if @offered.deadline == forever { none } else { @watch.due }
}

// Counts and reports the deadlines that have passed since the last call.
fn Feed.check_deadline(edit self, now: MonotonicTime) -> List<Letter> {
  // Each miss is counted once for each matched subscriber, and for no other.
  claim every subscriber, before in old @pairs {
    @pairs.get(subscriber)?.missed
      == before.missed
        + if meets(@offered, before.requested) { missed_by(old @watch, now) } else { 0 }
  }

  // The publisher and each matched subscriber are told once, and nobody is told anything else.
  claim every name: Name {
    mail_to(name, result) == (old self).reports_to(name, missed_by(old @watch, now))
  }

  claim @offered == old @offered and @has_same_requests(old self)
  claim @accounts_for(result, old self) and every name: Name { samples_to(name, result).is_empty() }
  claim every letter in result {
    is_report(letter.message) and (not @is_lost() or is_for_subscriber(letter))
  }

  claim now <= @watch.due and @watch == after_look(old @watch, now)

  // Nobody hears of a publisher whose latest sample is within the deadline that it offers.
  claim if now <= @watch.heard + @offered.deadline { result.is_empty() }

  count = @watch.count_missed(now)
  if count == 0 { return [] }
  var letters = List<Letter>()
  if not @is_lost() {
    letters.push(Letter { to: @publisher, message: :overdue(@topic, count) })
  }

  for _, edit pair in @pairs {
    invariant every name: Name {
      mail_to(name, letters)
        == if not _rest.has(name) {
          (old self).reports_to(name, count)
        } else if name == @publisher and not @is_lost() {
          [:overdue(@topic, count)]
        } else {
          []
        }
    }

    if pair.record_missed(count) is some(letter) { letters.push(letter) }
  }

  letters
}

// What everyone is told when the offer ends.
fn Feed.farewells(self) -> List<Letter> {
  claim every _, pair in @pairs { pair.is_parted_in(result, @presence()) }
  claim every name: Name { samples_to(name, result).is_empty() }
  claim every letter in result {
    letter.message is :parted(route)
      and route.has_end(letter.to)
      and (not @is_lost() or is_for_subscriber(letter))
  }

  @pairs.values().flat_map(pair => pair.farewell(@presence()))
}

// The rest is only for the claims above.

// A lost offer has no publisher to send a sample, or to be lost again. Once its grace has run out,
// it can't be taken back.
pub spec fn Feed.allows(self, change: Change, now: MonotonicTime) -> Bool {
  match change {
    :publish(_, _, _) | :lose => not @is_lost()
    :offer(_) => not @has_lapsed(now)
    else => true
  }
}

// What a client asks of this feed, if it's a subscriber.
pub spec fn Feed.request_of(self, name: Name) -> Terms? { @pairs.get(name)?.requested }

pub spec fn Feed.has_same_requests(self, other: Feed) -> Bool {
  every name: Name { @request_of(name) == other.request_of(name) }
}

pub spec fn Feed.is_matched_with(self, name: Name) -> Bool {
  @request_of(name) is some(requested) and meets(@offered, requested)
}

// All the samples that a subscriber has been sent since it came. Pair keeps them in order.
spec fn Feed.sent_to(self, name: Name) -> [Frozen<Sample>] { @pairs.get(name)?.sent else [] }

// Each sample in the letters went through its subscriber's pair, and each that did is in them.
spec fn Feed.accounts_for(self, letters: [Letter], before: Feed) -> Bool {
  every name: Name {
    @sent_to(name) == before.sent_to(name) + samples_to(name, letters)
  }
}

// The letters bring this message once to each subscriber, matched or not, and bring nothing else.
spec fn Feed.tells_subscribers(self, letters: [Letter], message: Message) -> Bool {
  every letter in letters { letter.message == message }
    and every name: Name { mail_to(name, letters) == @as_subscriber(name, message) }
}

spec fn Feed.as_subscriber(self, name: Name, message: Message) -> [Message] {
  if @pairs.has(name) { [message] } else { [] }
}

spec fn Feed.keeps_pairs_except(self, subscriber: Name, before: Feed) -> Bool {
  every name: Name {
    name == subscriber or identical(@pairs.get(name), before.pairs.get(name))
  }
}

// What a change of terms has to send a client: a replay if it's newly matched, or else no sample.
spec fn Feed.replay_to(self, name: Name, before: Feed, now: MonotonicTime) -> [Frozen<Sample>] {
  requested = @request_of(name) else return []
  if before.is_matched_with(name) or not meets(@offered, requested) { return [] }
  replay_for(requested, before.sent_to(name).last()?.number else 0, @history, now)
}

spec fn Feed.all_last_long_enough(self, name: Name, samples: [Frozen<Sample>]) -> Bool {
  every sample in samples {
    @request_of(name) is some(requested) and sample.lifespan >= requested.lifespan
  }
}

// The letters tell both sides of each verdict that's new.
spec fn Feed.announces_news(self, letters: [Letter], before: Feed) -> Bool {
  every subscriber, pair in @pairs {
    before.pairs.get(subscriber)?.verdict() == pair.verdict()
      or pair.is_announced_in(letters, @presence())
  }
}

spec fn Feed.may_announce(self, letter: Letter) -> Bool {
  @pairs.get(subscriber_in(letter)) is some(pair) and pair.may_announce(letter, @presence())
}

spec fn subscriber_in(letter: Letter) -> Name {
  if letter.message is :matched(route) | :mismatched(route, _) {
    route.subscriber
  } else {
    letter.to
  }
}

// The terms are those that the change states, and otherwise as they were.
pub spec fn Feed.has_terms_after(self, change: Change, before: Feed) -> Bool {
  @topic == before.topic
    and @publisher == before.publisher
    and @offered == (if change is :offer(offered) { offered } else { before.offered })
    and every name: Name {
      @request_of(name) == match change {
        :request(subscriber, requested) if subscriber == name => requested
        :unsubscribe(subscriber) if subscriber == name => none
        else => before.request_of(name)
      }
    }
}

// A grace begins when the offer is lost, and nothing but taking the offer back changes it.
pub spec fn Feed.has_loss_after(self, change: Change, before: Feed, now: MonotonicTime) -> Bool {
  match change {
    :lose => @loss == Loss { grace_end: now + before.offered.grace, watch: @watch }
    :offer(_) => @loss is none
    else => @loss == before.loss
  }
}

// All that a client is sent when a sample is published: any misses, and then the sample.
pub spec fn Feed.mail_on_publish(
  self,
  name: Name,
  payload: Payload,
  age: Age,
  now: MonotonicTime,
  date_now: Moment,
) -> [Message] {
  reports = @reports_to(name, missed_by(@watch, now))
  if @is_matched_with(name) {
    reports + [:sample(@next_sample(payload, age, now, date_now), :live)]
  } else {
    reports
  }
}

// What a client has to be told when `count` more deadlines have passed.
pub spec fn Feed.reports_to(self, name: Name, count: Size) -> [Message] {
  if count == 0 { return [] }
  as_publisher: [Message] = if name == @publisher and not @is_lost() {
    [:overdue(@topic, count)]
  } else {
    []
  }

  if @pairs.get(name) is some(pair) and meets(@offered, pair.requested) {
    // A larger total would panic, so no claim is about one.
    as_publisher + [:missed(pair.route, count, min(pair.missed + count, Int.max_value()))]
  } else {
    as_publisher
  }
}

// A publisher that takes its offer back is told once of all that it has missed since the loss.
spec fn Feed.owed_to(self, name: Name, now: MonotonicTime) -> [Message] {
  loss = @loss else return []
  count = missed_by(loss.watch, now)
  if name == @publisher and count > 0 { [:overdue(@topic, count)] } else { [] }
}

// What a subscriber has to be told of its publisher. A newcomer takes it to be there.
spec fn Feed.presence_news(self, name: Name, before: Feed) -> [Message] {
  knew_it_lost = before.pairs.has(name) and before.is_lost()
  if not @pairs.has(name) or knew_it_lost == @is_lost() { return [] }
  if @is_lost() { [:lost(@topic, @publisher)] } else { [:back(@topic, @publisher)] }
}

spec fn Feed.tells_publisher_every_verdict(self, letters: [Letter]) -> Bool {
  every _, pair in @pairs {
    letters.has(Letter { to: @publisher, message: pair.verdict() })
  }
}

// A client may be at both ends of a pair, and then it hears these as the subscriber.
spec fn is_for_subscriber(letter: Letter) -> Bool {
  match letter.message {
    :matched(route) | :mismatched(route, _) | :parted(route) => letter.to == route.subscriber
    :overdue(_, _) => false
    else => true
  }
}

spec fn is_lost_or_back(message: Message) -> Bool { message is :lost(_, _) | :back(_, _) }

spec fn is_report(message: Message) -> Bool { message is :missed(_, _, _) | :overdue(_, _) }

// If none of the letters is of some kind, then nobody's mail has a message of that kind.
proof fn mail_comes_from(letters: [Letter]) {
  claim if every letter in letters { not is_report(letter.message) } {
    every name: Name { mail_to(name, letters).filter(is_report).is_empty() }
  }

  claim if every letter in letters { not is_lost_or_back(letter.message) } {
    every name: Name { mail_to(name, letters).filter(is_lost_or_back).is_empty() }
  }
}
