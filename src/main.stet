// broker --listen HOST:PORT
//
// Connects publishers and subscribers whose service terms agree. README.md has the protocol.

import cli
import net
import tasks
import server/listener
import ./broker { Shared }
import ./feed
import ./holders { Holders }
import ./outbox
import ./permits { Permits }
import ./reclaim
import ./sender
import ./talk
import ./watcher

// Each of these has one way in, so new code can't go around what's proved there.
claim never uses feed.Feed.apply except [broker.Broker.change_feed]
claim never uses outbox.Outbox.add except [broker.Broker.tell]
claim never uses outbox.Outbox.take_batch except [sender.send_backlog]
claim never uses outbox.Outbox.cut_off except [broker.Broker.cut_off_slowest]
claim never uses broker.Broker.end_longest_lost except [reclaim.make_room]

data Options is cli.Cli {
  listen: net.Address,  // where clients connect
}

// The exit code is 2 for a bad option, and 1 for any other failure.
fn main() {
  Options { listen: address } = cli.read<Options>("broker")
  with Shared = broker.new(), Holders = holders.new(), Permits = permits.new() {
    has_listened = listener.serve(
      address.host,
      address.port,
      talk.options,
      port => Console.line("listening on {address.line_with_port(port)}"),
      connection => talk.handle_connection(edit connection),
      talk.send_goodbye,
      background: () => { _ = tasks.all(watcher.watch_deadlines, reclaim.tidy) },
    )
    if not has_listened { tasks.quit(1) }
  }
}
