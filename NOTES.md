# Notes

## Open questions

- **May a slow subscriber use up the memory?** Rule 6 only holds while there's room for its queue, which README.md says to allow for. Otherwise the others' samples are refused, and they're reported for the deadlines that this makes them miss. That ends after 60 s if the subscriber has stalled, but never if it keeps reading slowly. Cutting it off would spare them, but it would lose what was queued for it.

## Rules that must always hold

1. I get a publisher's samples only while its offer meets every one of my terms, and then I get them all, unless I'm told otherwise.
2. If we don't match, we're both told every term that's in the way.
3. I'm never sent a sample that has expired.
4. I never get a sample twice or out of order, whether it comes from history, live or after a rematch.
5. Each deadline that a publisher misses while we're matched is counted for me exactly once, and no other is.
6. A tool that stops reading doesn't hold up the others.
7. My commands don't wait behind what others have sent me.
8. I'm never sent a sample whose lifespan is shorter than the one that I was requesting when it was queued for me.
9. Expired history never costs anyone a command.

## Other rules

- The deadline that's watched is the one that the publisher offered. Every subscriber that's matched when it passes is affected, even one that asked for a looser deadline or for none.
- A requested lifespan is a minimum: samples have to stay valid for at least that long. It isn't a limit on a sample's age.
- A sample is delivered when the broker begins to write it to the subscriber's socket, in a batch of up to 128 messages. It isn't recalled after that, even if the write has to wait.
- History ends with its offer, and nothing is saved to disk.
- There's no sign-in. Anyone who can reach the port may use any free name and any topic.
- The first deadline runs from the offer, and each later one from the latest sample or missed deadline. A sample that's exactly on time meets it.
- A new deadline counts from the same point as the running one, so offering again buys no time. If that would put it in the past, the publisher keeps the time that it had left, up to one new period.
- A subscriber that's matched partway through a period is affected if that deadline is missed.
- Times are those at which the broker reads a command, on a clock that setting the date doesn't move. So a delay in the network or in the broker counts against the publisher.
- A sample expires when its age reaches the lifespan that was offered when it was published. Later terms don't change that.
- A replay is the latest of the kept samples that are valid and were published with at least the requested lifespan, as many as were requested, less any that aren't newer than what the pair has already sent. Those left out cause no notice, and are still there for other subscribers. Asking for more history while matched replays nothing.
- Expired history is freed before any command is refused for lack of memory, even if its publisher has gone quiet. That changes no replay: an expired sample still counts among the latest that are kept.
- Offering less history drops the oldest samples for good.
- A pair's place in the samples and its total of misses outlast a mismatch. They start afresh once it has parted, so a subscriber that comes back is a newcomer.
- Samples are numbered from 1, and start again when a publisher withdraws and offers anew. Order is kept for each publisher, but not among them.
- What was queued for a subscriber before a mismatch or a parting is still sent, ahead of that notice.
- A client may subscribe to its own topic, and then gets each notice about that pair once.
- A payload may be empty. A blank line is an unknown command.
- A client is disconnected if it stalls for 60 s before its hello, in the middle of a line, or while the broker is writing to it. Otherwise it may stay silent.
- A client's commands wait while they've queued over 50,000 more messages for it than it has been sent since. They wait at 128 if the queues are close to making memory short.
- What's already queued for a client is sent before its goodbye. In a shutdown it has 5 s to read that, and then it's disconnected without one.
- Once a client is too slow, its further commands are ignored.
- Memory is shared. While it's short, every client's `offer`, `request` and `publish` is refused, even if a stalled subscriber's queue is the cause. An offer that only lowers its `history` is still carried out, as `withdraw` and `unsubscribe` are. It counts as short once there's no room for the queues to double.
- A command whose replays or notices won't fit in memory is refused too, even if memory isn't short yet.
- While memory is short and over 1,000 messages are waiting, reports of misses wait too. Those misses are reported later, in one count.
- A client that disconnects leaves its topics one at a time, and its name is free after the last. While memory is short, that may have to wait.
- A `hello` for a name that's taken waits 50 ms for its holder to disconnect, and then up to 10 s for it to leave its topics.
- `forever` is a billion seconds, and a longer span is refused.
