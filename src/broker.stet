// The state that all connections share. A change runs on a draft, so if it fails or panics, the
// state stays as it was and the other connections carry on.
import shared_state { KeyQueue, SharedState, Table, Tx, Visitor }
import tasks
import ./alarms { Alarms }
import ./commands { Command }
import ./feed { Change, Feed, FeedKey }
import ./history { History, unexpired }
import ./messages { Letter, Message, Refusal, mail_to }
import ./names { Name, Topic }
import ./outbox { Outbox, is_batch_of, max_backlog }
import ./tables
import ./terms { Terms, max_history, no_grace, only_lowers_history }

part housekeeping

const max_topics_per_client = 1024
const max_publishers_per_topic = 32
const max_subscribers_per_topic = 256

const mail_added = tasks.Notify.new()
pub const alarm_set = tasks.Notify.new()

// The largest replay, with each publisher's verdict and loss, takes under half of an outbox.
claim max_publishers_per_topic * (max_history + 2) < max_backlog / 2

pub shared port Shared = SharedState<Broker>

// A change copies each row that it edits. So the rows that every sample edits, the feed and the
// outboxes, are apart from those that only change with the terms. A table keeps the room that it
// once had, so the large rows are boxed, and most of their memory is freed when they're removed.
pub type Broker {
  outboxes: Table<Name, Outbox> = Table(),
  feeds: Table<FeedKey, Box<Feed>> = Table(),
  rosters: Table<Topic, Box<Roster>> = Table(),
  // the rosters that each client is on, lost offers aside
  topics_used: Table<Name, Set<Topic>> = Table(),
  lost_offers: KeyQueue<FeedKey> = KeyQueue(),  // with the longest lost first
  alarms: Alarms = Alarms.new(),
  pub readonly total_backlog: Int = 0,  // the messages that are waiting in all the outboxes
  peak_row_count: Int = 0,              // since the tables were last rebuilt
}
  // A change that fails is dropped, so what's true of a new broker stays true.
  claim every method except [visit_tables] {
    if succeeds and (old self).watches_every_deadline() { @watches_every_deadline() }
  }

  claim every method except [visit_tables, change_feed] {
    if succeeds and (old self).pairs_everyone() { @pairs_everyone() }
  }

claim Broker {}.watches_every_deadline() and Broker {}.pairs_everyone()

// Who is on a topic.
type Roster { publishers: Set<Name> = Set(), requests: Map<Name, Terms> = Map() }

fn Broker.visit_tables(edit self, edit visitor: Visitor) {
  @outboxes.visit_with_rows(edit visitor, Outbox.visit_tables)
  @feeds.visit_with_rows(edit visitor, (edit feed, edit inner) => feed.visit_tables(edit inner))
  @rosters.visit(edit visitor)
  @topics_used.visit(edit visitor)
  @lost_offers.visit(edit visitor)
  @alarms.visit_tables(edit visitor)
}

pub fn new() -> SharedState<Broker> { shared_state.new(Broker {}, Broker.visit_tables) }

// Returns false if another client has the name.
pub fn Broker.join(edit self, name: Name) -> Bool {
  claim result == not (old @topics_used).has(name) and @topics_used.has(name)

  if @topics_used.has(name) { return false }
  @outboxes.put(name, Outbox.new())
  @topics_used.put(name, Set())
  true
}

// A client leaves in three steps. This one removes its outbox, which is allowed however short
// memory is. Its name stays taken until the last.
pub fn Broker.hang_up(edit self, name: Name) {
  outbox = @outboxes.get(name) else return
  @total_backlog -= outbox.backlog()
  @outboxes.remove(name)
}

pub fn Broker.topics_of(self, name: Name) -> List<Topic> { @topics_used.at(name).keys() }

// The client's offer is lost if it has a grace and may be kept, and otherwise it ends.
pub fn Broker.leave_topic(
  edit self,
  edit tx: Tx,
  topic: Topic,
  name: Name,
  now: MonotonicTime,
  may_keep_offer: Bool,
) {
  claim not @is_offering(topic, name) and @request_of(topic, name) is none
  claim before Feed.apply(_, _, time) { time == now }

  // A crash begins the grace, and a later holder of the name doesn't begin it again by leaving.
  claim if (old @feeds).get((topic, name)) is some(was) {
    if was.is_lost() {
      @keeps_offer((topic, name), old self, now)
    } else if may_keep_offer and was.offered.grace > 0s {
      @feeds.get((topic, name))?.loss?.grace_end == now + was.offered.grace
    } else {
      not @feeds.has((topic, name))
    }
  }

  if @is_offering(topic, name) {
    if may_keep_offer and @feeds.at((topic, name)).offered.grace != no_grace {
      @lose(edit tx, topic, name, now)
    } else {
      @end_offer(edit tx, (topic, name), now)
    }
  }

  if @is_requesting(topic, name) { @unsubscribe(edit tx, topic, name, now) }
}

pub fn Broker.release_name(edit self, name: Name) {
  require @topics_used.at(name).is_empty()

  @topics_used.remove(name)
}

// The `ok` comes after all that the command causes, so it tells the client that nothing is left.
pub fn Broker.run(
  edit self,
  edit tx: Tx,
  name: Name,
  command: Command,
  now: MonotonicTime,
  date_now: Moment,
) fails Refusal {
  spec before = old self
  spec is_heard = before.outboxes.get(name)?.is_closed == false

  // A client's terms are those that it last stated, and nobody else can change them.
  claim if succeeds and is_heard {
    match command {
      :offer(topic, offered) => @sets_offer(topic, name, offered, before, now)
      :request(topic, requested) => @sets_request(topic, name, requested, before, now)
      :publish(topic, _, _) => @sets_offer(topic, name, before.offer_of(topic, name), before, now)
      :withdraw(topic) => @sets_offer(topic, name, none, before, now)
      :unsubscribe(topic) => @sets_request(topic, name, none, before, now)
    }
  }

  // A publisher's sample is always accepted, and is queued for just the matched subscribers.
  claim if is_heard and command is :publish(topic, payload, age) {
    if before.feeds.get((topic, name)) is some(publishing) and not publishing.is_lost() {
      succeeds and every client: Name {
        @has_queued(
          client,
          publishing.mail_on_publish(client, payload, age, now, date_now)
            + if client == name { [:ok] } else { [] },
          before,
        )
      }
    } else {
      fails :not_offered
    }
  }

  // Feeds go by the command's own time, and none starts again before its grace has run out.
  claim before Feed.apply(_, _, time) { time == now }
  claim before Feed.new(topic, publisher, _, time) {
    time == now and (old @feeds).get((topic, publisher))?.has_lapsed(now) != false
  }

  if @outboxes.at(name).is_closed { return }  // It would never get the reply.

  // The alarms may be late, and these commands mustn't find an offer whose grace has run out.
  if command is :offer(topic, _) | :request(topic, _) | :withdraw(topic) {
    @end_lapsed_offers(edit tx, topic, now)
  }

  match command {
    :offer(topic, offered) => @offer(edit tx, topic, name, offered, now)
    :request(topic, requested) => @request(edit tx, topic, name, requested, now)
    :publish(topic, payload, age) => {
      if not @is_offering(topic, name) { fail :not_offered }
      @change_feed(edit tx, (topic, name), :publish(payload, age, date_now), now)
    }
    :withdraw(topic) => {
      if not @feeds.has((topic, name)) { fail :not_offered }
      @end_offer(edit tx, (topic, name), now)
    }
    :unsubscribe(topic) => {
      if not @is_requesting(topic, name) { fail :not_requested }
      @unsubscribe(edit tx, topic, name, now)
    }
  }

  @tell(edit tx, name, :ok)
}

// A command that only gives memory back needs no room, except for its notices. Nor does one that
// will be ignored, or one that takes back a lost offer, which is already in memory.
pub fn Broker.needs_room(self, name: Name, command: Command) -> Bool {
  if @outboxes.at(name).is_closed { return false }
  match command {
    :offer(topic, offered) => not (@feeds.get((topic, name)) is some(feed)
      and (feed.is_lost() or only_lowers_history(feed.offered, offered)))
    :request(_, _) | :publish(_, _, _) => true
    :withdraw(_) | :unsubscribe(_) => false
  }
}

fn Broker.is_offering(self, topic: Topic, name: Name) -> Bool {
  @feeds.get((topic, name)) is some(feed) and not feed.is_lost()
}

fn Broker.has_lapsed(self, key: FeedKey, now: MonotonicTime) -> Bool {
  @feeds.get(key) is some(feed) and feed.has_lapsed(now)
}

fn Broker.is_requesting(self, topic: Topic, name: Name) -> Bool {
  @rosters.get(topic) is some(roster) and roster.requests.has(name)
}

fn Broker.offer(
  edit self,
  edit tx: Tx,
  topic: Topic,
  name: Name,
  offered: Terms,
  now: MonotonicTime,
) {
  require not @has_lapsed((topic, name), now)
  claim if succeeds { @sets_offer(topic, name, offered, old self, now) }

  if @feeds.get((topic, name)) is some(feed) {
    if feed.is_lost() {
      @use_topic(topic, name)
      @lost_offers.remove((topic, name))
    }

    return @change_feed(edit tx, (topic, name), :offer(offered), now)
  }

  if @rosters.get(topic)?.publishers.size == max_publishers_per_topic {
    fail Refusal.too_many_publishers
  }

  @use_topic(topic, name)
  @rosters.get_or_insert(topic, Box.of(Roster {})).publishers.add(name)
  @feeds.put((topic, name), Box.of(Feed.new(topic, name, offered, now)))
  @note_rows_added()
  @set_alarm(edit tx, (topic, name), now)
  requests = copy @rosters.at(topic).requests
  for subscriber, requested in requests {
    invariant if (old self).pairs_everyone() {
      every key: FeedKey {
        @is_listed(key) and every client: Name {
          @is_paired(key, client) or (key == (topic, name) and _rest.has(client))
        }
      }
    }

    invariant @sets_offer(topic, name, offered, old self, now)

    @change_feed(edit tx, (topic, name), :request(subscriber, requested), now)
  }
}

fn Broker.request(
  edit self,
  edit tx: Tx,
  topic: Topic,
  name: Name,
  requested: Terms,
  now: MonotonicTime,
) {
  claim if succeeds { @sets_request(topic, name, requested, old self, now) }

  is_full = @rosters.get(topic)?.requests.size == max_subscribers_per_topic
  if is_full and not @is_requesting(topic, name) { fail Refusal.too_many_subscribers }
  @use_topic(topic, name)
  @rosters.get_or_insert(topic, Box.of(Roster {})).requests[name] = requested
  @note_rows_added()
  publishers = @rosters.at(topic).publishers.keys()
  for at, publisher in publishers {
    invariant if (old self).pairs_everyone() { @pairs_all_but(topic, publishers[at..], name) }
    invariant @sets_request(topic, name, requested, old self, now)

    @change_feed(edit tx, (topic, publisher), :request(name, requested), now)
  }
}

// An offer ends this way whether it's withdrawn, its client leaves, its grace runs out or it has to
// make way in a full memory.
fn Broker.end_offer(edit self, edit tx: Tx, key: FeedKey, now: MonotonicTime) {
  claim @sets_offer(key.0, key.1, none, old self, now)
  claim every other: FeedKey {
    other == key or identical(@feeds.get(other), (old @feeds).get(other))
  }

  claim every other: FeedKey {
    other == key or @alarms.time_for(other) == (old @alarms).time_for(other)
  }

  claim Broker.change_feed(key: key, change: :end, now: now) called

  (topic, publisher) = key
  @change_feed(edit tx, key, :end, now)
  @feeds.remove(key)
  @lost_offers.remove(key)
  @rosters.at_to_edit(topic).publishers.swap_remove(publisher)
  @forget_if_unused(topic, publisher)
}

// The offer stays on the topic's roster, but is no longer one of the client's topics.
fn Broker.lose(edit self, edit tx: Tx, topic: Topic, name: Name, now: MonotonicTime) {
  proved require @is_offering(topic, name)
  claim @sets_offer(topic, name, (old self).offer_of(topic, name), old self, now)
  claim @feeds.get((topic, name)) is some(feed) and feed.loss?.grace_end == now + feed.offered.grace

  @change_feed(edit tx, (topic, name), :lose, now)
  @lost_offers.push_back((topic, name))
  @forget_if_unused(topic, name)
}

fn Broker.end_lapsed_offers(edit self, edit tx: Tx, topic: Topic, now: MonotonicTime) {
  claim @ends_only_lapsed(old self, now)
  claim if (old self).pairs_everyone() {
    every publisher: Name { not @has_lapsed((topic, publisher), now) }
  }

  roster = @rosters.get(topic) else return
  lapsed = roster.publishers.filter(publisher => @has_lapsed((topic, publisher), now))
  for publisher in lapsed {
    invariant every ended in lapsed { _rest.has(ended) or not @feeds.has((topic, ended)) }

    @end_offer(edit tx, (topic, publisher), now)
  }
}

fn Broker.unsubscribe(edit self, edit tx: Tx, topic: Topic, name: Name, now: MonotonicTime) {
  claim @sets_request(topic, name, none, old self, now)

  @rosters.at_to_edit(topic).requests.swap_remove(name)
  publishers = @rosters.at(topic).publishers.keys()
  for at, publisher in publishers {
    invariant if (old self).pairs_everyone() { @pairs_all_but(topic, publishers[at..], name) }
    invariant @sets_request(topic, name, none, old self, now)

    @change_feed(edit tx, (topic, publisher), :unsubscribe(name), now)
  }

  @forget_if_unused(topic, name)
}

fn Broker.use_topic(edit self, topic: Topic, name: Name) {
  edit used = @topics_used.at_to_edit(name)
  if used.size == max_topics_per_client and not used.has(topic) { fail Refusal.too_many_topics }
  used.add(topic)
}

fn Broker.forget_if_unused(edit self, topic: Topic, name: Name) {
  claim every key: FeedKey {
    @request_of(key.0, key.1) == (old self).request_of(key.0, key.1)
  }

  if @is_offering(topic, name) or @is_requesting(topic, name) { return }
  if edit @topics_used.get_to_edit(name) is some(used) { used.swap_remove(topic) }
  roster = @rosters.at(topic)
  if roster.publishers.is_empty() and roster.requests.is_empty() { @rosters.remove(topic) }
}

// Every change to a feed that a client could notice goes through here.
fn Broker.change_feed(edit self, edit tx: Tx, key: FeedKey, change: Change, now: MonotonicTime) {
  proved require @feeds.get(key)?.allows(change, now) != false
  claim @feeds.get(key) is some(after)
    and (old @feeds).get(key) is some(before)
    and after.has_terms_after(change, before)
    and after.has_loss_after(change, before, now)
  claim @watches(key)
  claim every other: FeedKey {
    other == key
      or (identical(@feeds.get(other), (old @feeds).get(other))
        and @alarms.time_for(other) == (old @alarms).time_for(other))
  }

  // Each client is queued just the letters that are addressed to it.
  claim Feed.apply.calls.size == 1
  claim every Feed.apply returned letters {
    every name: Name { @has_queued(name, mail_to(name, letters), old self) }
  }

  claim if change is :publish(payload, age, date_now) {
    every name: Name {
      @has_queued(
        name,
        (old @feeds).at(key).mail_on_publish(name, payload, age, now, date_now),
        old self,
      )
    }
  }

  @post(edit tx, @feeds.at_to_edit(key).apply(change, now))
  @set_alarm(edit tx, key, now)
}

fn Broker.post(edit self, edit tx: Tx, take letters: List<Letter>) {
  claim every name: Name { @has_queued(name, mail_to(name, letters), old self) }

  for at, letter in take letters {
    invariant every name: Name {
      @has_queued(name, mail_to(name, (old letters)[..at]), old self)
    }

    @tell(edit tx, letter.to, letter.message)
  }
}

fn Broker.set_alarm(edit self, edit tx: Tx, key: FeedKey, now: MonotonicTime) {
  claim @watches(key)
  claim every other: FeedKey {
    other == key or @alarms.time_for(other) == (old @alarms).time_for(other)
  }

  due = @feeds.at(key).next_due() else return
  if @alarms.set(key, due, now) { tx.wake_all(alarm_set) }
}

pub fn Broker.next_alarm(self) -> MonotonicTime? { @alarms.next_time() }

// How long the earliest alarm has been waiting to ring, if its time has passed.
pub fn Broker.alarm_delay(self, now: MonotonicTime) -> Duration? {
  time = try @next_alarm()
  if time < now { now - time } else { none }
}

// Reports one feed's deadlines that have passed, or ends it if its grace has run out. A full memory
// may have no room for a change to several wide feeds, and then none would ever be reported.
pub fn Broker.ring_alarm(edit self, edit tx: Tx, now: MonotonicTime) {
  claim before Feed.apply(_, _, time) { time == now }
  claim every key: FeedKey { @keeps_offer(key, old self, now) }

  key = @alarms.take_passed(now) else return
  feed = @feeds.get(key) else return
  if feed.has_lapsed(now) {
    @end_offer(edit tx, key, now)
  } else {
    @change_feed(edit tx, key, :time_passed, now)
  }
}

pub fn Broker.tell(edit self, edit tx: Tx, name: Name, take message: Message) {
  claim every client: Name {
    @has_queued(client, if client == name { [message] } else { [] }, old self)
  }

  edit outbox = @outboxes.get_to_edit(name) else return  // It has hung up.
  if not outbox.is_closed { @total_backlog += 1 }
  outbox.add(message)
  tx.wake_all(mail_for(name))
}

// What a client's connection waits on.
pub fn mail_for(name: Name) -> tasks.Notify { mail_added.derive_from_text(name) }

pub fn backlog_of(name: Name) -> Size { shared_state.read(Shared, state => state.backlog(name)) }

pub fn Broker.backlog(self, name: Name) -> Size { @outboxes.at(name).backlog() }

pub fn Broker.take_batch(edit self, name: Name, now: MonotonicTime) -> List<Message> {
  spec before = (old @outboxes).at(name).queued()
  claim is_batch_of(result, before, now) and result.is_empty() == before.is_empty()
  claim @outboxes.at(name).queued() == before[result.size..]
  claim every other: Name { other == name or @has_queued(other, [], old self) }

  batch = @outboxes.at_to_edit(name).take_batch(now)
  @total_backlog -= batch.size
  batch
}

// The rest is only for the claims above.

// What a client asks of a topic, if it's a subscriber.
spec fn Broker.request_of(self, topic: Topic, name: Name) -> Terms? {
  @rosters.get(topic)?.requests.get(name)
}

// What a client promises on a topic, if it's a publisher.
spec fn Broker.offer_of(self, topic: Topic, name: Name) -> Terms? {
  @feeds.get((topic, name))?.offered
}

// The client's offer is now this one, and all other terms are as they were.
spec fn Broker.sets_offer(
  self,
  topic: Topic,
  name: Name,
  offered: Terms?,
  before: Broker,
  now: MonotonicTime,
) -> Bool {
  @offer_of(topic, name) == offered and every key: FeedKey {
    @request_of(key.0, key.1) == before.request_of(key.0, key.1)
      and (key == (topic, name) or @keeps_offer(key, before, now))
  }
}

// The same, for its request.
spec fn Broker.sets_request(
  self,
  topic: Topic,
  name: Name,
  requested: Terms?,
  before: Broker,
  now: MonotonicTime,
) -> Bool {
  @request_of(topic, name) == requested and every key: FeedKey {
    @keeps_offer(key, before, now)
      and (key == (topic, name) or @request_of(key.0, key.1) == before.request_of(key.0, key.1))
  }
}

// The offer and any loss are as they were, unless it has ended because its grace had run out.
spec fn Broker.keeps_offer(self, key: FeedKey, before: Broker, now: MonotonicTime) -> Bool {
  (@offer_of(key.0, key.1) == before.offer_of(key.0, key.1)
      and @feeds.get(key)?.loss == before.feeds.get(key)?.loss)
    or (before.has_lapsed(key, now) and not @feeds.has(key))
}

// No offer has changed, except that some have ended whose grace had run out.
spec fn Broker.ends_only_lapsed(self, before: Broker, now: MonotonicTime) -> Bool {
  every key: FeedKey {
    @request_of(key.0, key.1) == before.request_of(key.0, key.1)
      and (identical(@feeds.get(key), before.feeds.get(key))
        or (before.has_lapsed(key, now) and not @feeds.has(key)))
  }
}

// Each feed is paired with just its topic's subscribers, on the terms that they last requested.
spec fn Broker.pairs_everyone(self) -> Bool {
  every key: FeedKey {
    @is_listed(key) and every name: Name { @is_paired(key, name) }
  }
}

// The same, except that some of a topic's feeds have yet to hear from one client.
spec fn Broker.pairs_all_but(self, topic: Topic, publishers: [Name], client: Name) -> Bool {
  every key: FeedKey {
    @is_listed(key) and every name: Name {
      @is_paired(key, name) or (key.0 == topic and publishers.has(key.1) and name == client)
    }
  }
}

spec fn Broker.is_listed(self, key: FeedKey) -> Bool {
  feed = @feeds.get(key) else return true
  roster = @rosters.get(key.0) else return false
  feed.topic == key.0 and feed.publisher == key.1 and roster.publishers.has(key.1)
}

spec fn Broker.is_paired(self, key: FeedKey, name: Name) -> Bool {
  feed = @feeds.get(key) else return true
  feed.request_of(name) == @request_of(key.0, name)
}

// Each feed that has a deadline or is lost has an alarm, which is set for no later than that
// deadline or the end of its grace.
spec fn Broker.watches_every_deadline(self) -> Bool {
  every key: FeedKey { @watches(key) }
}

spec fn Broker.watches(self, key: FeedKey) -> Bool {
  due = @feeds.get(key)?.next_due() else return true
  @alarms.time_for(key) is some(alarm) and alarm <= due
}

// The client's outbox has gained just this mail.
spec fn Broker.has_queued(self, name: Name, mail: [Message], before: Broker) -> Bool {
  earlier = before.outboxes.get(name) else return not @outboxes.has(name)
  @outboxes.get(name) is some(later) and later.has_gained(mail, earlier)
}
