// The broker's changes that free memory, in the order that reclaim.stet resorts to them: expired
// history, the tables' spare room, clients that are far behind, and lost offers.
part of broker

const max_spared_backlog = 2000  // No client is cut off for memory with so few messages waiting.
const min_sparse_peak = 1024     // Tables that never had more rows aren't worth rebuilding.
const sparse_ratio = 16          // Rebuilding copies what's left, so that has to be small.

pub fn Broker.feeds_where(self, test: fn(History) -> Bool) -> List<FeedKey> {
  @feeds.keys_where((_, feed) => test(feed.history))
}

pub fn Broker.free_expired(edit self, key: FeedKey, now: MonotonicTime) {
  claim @feeds.at(key).history.kept() == unexpired((old @feeds).at(key).history.kept(), now)
  claim every other: FeedKey {
    other == key or identical(@feeds.get(other), (old @feeds).get(other))
  }

  claim identical(self, Broker { ..old self, feeds: @feeds })

  @feeds.at_to_edit(key).free_expired(now)
}

pub fn Broker.row_count(self) -> Int { @feeds.size() + @rosters.size() }

// The tables keep the room that their most rows took, and can't say how much that is. So whatever
// adds a row calls this, for `is_sparse` to go by.
fn Broker.note_rows_added(edit self) { @peak_row_count = max(@peak_row_count, @row_count()) }

// Whether nearly all the rows that the tables have held are gone. A pair weighs as much as a row.
pub fn Broker.is_sparse(self) -> Bool {
  var weight = @row_count()
  if @peak_row_count < max(min_sparse_peak, weight * sparse_ratio) { return false }
  @rosters.each((_, roster) => weight += roster.requests.size * (roster.publishers.size + 1))
  weight * sparse_ratio <= @peak_row_count
}

// Frees the room that the tables once needed, and the alarms of offers that have ended.
pub fn Broker.rebuild_tables(edit self, edit tx: Tx, now: MonotonicTime) {
  claim every key: FeedKey { identical(@feeds.get(key), (old @feeds).get(key)) }
  claim every topic: Topic { identical(@rosters.get(topic), (old @rosters).get(topic)) }
  claim every name: Name {
    identical(@topics_used.get(name), (old @topics_used).get(name))
  }

  claim identical(@outboxes, old @outboxes)

  @feeds = tables.rebuilt(@feeds)
  @rosters = tables.rebuilt(@rosters)
  @topics_used = tables.rebuilt(@topics_used)
  for key in replace(edit @lost_offers, KeyQueue()).keys() { @lost_offers.push_back(key) }

  @alarms = Alarms.new()
  keys = tables.all_keys(@feeds)
  for at, key in keys {
    invariant every done in keys[..at] { @watches(done) }

    @set_alarm(edit tx, key, now)
  }

  @peak_row_count = @row_count()
}

// Drops what's waiting for the client that's furthest behind. Returns false if all are spared.
pub fn Broker.cut_off_slowest(edit self, edit tx: Tx) -> Bool {
  spec before = old @outboxes
  claim result == any name: Name { (before.get(name)?.backlog() else 0) > 2000 }

  claim if result {
    any name: Name {
      @outboxes.get(name)?.backlog() != before.get(name)?.backlog()
    }
  }

  // At most one client's messages change. It had over 2,000, and nobody had more.
  claim every name: Name {
    identical(@outboxes.get(name), before.get(name))
      or (before.get(name) is some(had)
        and had.backlog() > 2000
        and @outboxes.get(name)?.is_cut_off == true
        and @outboxes.at(name).queued() == [:too_slow]
        and every other: Name {
          (before.get(other)?.backlog() else 0) <= had.backlog()
            and (other == name or identical(@outboxes.get(other), before.get(other)))
        })
  }

  behind = @outboxes.keys_where((_, outbox) => outbox.backlog() > max_spared_backlog)
  prove every name: Name {
    behind.has(name) == ((before.get(name)?.backlog() else 0) > 2000)
  }

  slowest = behind.max_by(name => @backlog(name)) else return false
  prove behind.has(slowest)
  @total_backlog -= @backlog(slowest) - 1
  @outboxes.at_to_edit(slowest).cut_off()
  tx.wake_all(mail_for(slowest))
  true
}

// The clients that have been cut off, and are still connected.
pub fn Broker.cut_off_clients(self) -> List<Name> {
  @outboxes.keys_where((_, outbox) => outbox.is_cut_off)
}

pub fn Broker.is_anyone_far_behind(self) -> Bool {
  @outboxes.any((_, outbox) => outbox.backlog() > max_spared_backlog)
}

pub fn Broker.lost_count(self) -> Size { @lost_offers.size() }

// Ends an offer before its grace has run out. Returns false if none is lost but the spared one.
pub fn Broker.end_longest_lost(
  edit self,
  edit tx: Tx,
  spared: FeedKey?,
  now: MonotonicTime,
) -> Bool {
  claim if spared is some(kept) { identical(@feeds.get(kept), (old @feeds).get(kept)) }

  key = @longest_lost_except(spared) else return false
  if not @feeds.at(key).is_lost() { panic("only lost offers are in the queue") }
  @end_offer(edit tx, key, now)
  true
}

// The queue only shows its first key, so a spared one steps aside and then has its place back.
fn Broker.longest_lost_except(edit self, spared: FeedKey?) -> FeedKey? {
  claim result is none or result != spared

  first = try @lost_offers.first()
  if first != spared { return first }
  @lost_offers.remove(first)
  second = @lost_offers.first()
  @lost_offers.push_front(first)
  second
}
