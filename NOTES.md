# Notes

## Open questions

- **Should a replay that won't fit get someone cut off?** Clients are only cut off while memory is short. So a large replay can be refused while a slow client holds the room that it needed, if memory isn't short yet. Cutting that client off might not make the replay fit.
- **Is a count of messages the right limit?** 2,000 samples of the largest size take about 9 MB. So in 64 MB, five clients that stall on different topics can get commands refused, and none may be cut off. Rule 10 doesn't cover them.

## Rules that must always hold

1. I get a publisher's samples only while its offer meets every one of my terms, and then I get them all, unless I'm told otherwise.
2. If we don't match, we're both told every term that's in the way.
3. I'm never sent a sample that has expired.
4. I never get a sample twice or out of order, whether it comes from history, live or after a rematch.
5. Each deadline that a publisher misses while we're matched is counted for me exactly once, and no other is.
6. A tool that stops reading doesn't hold up the others.
7. My commands don't wait behind what others have sent me.
8. I'm never sent a sample whose lifespan is shorter than the one that I was requesting when it was queued for me.
9. Expired history never costs anyone a command.
10. A tool that falls far behind never costs another tool a sample, and never has a gap without being cut off.

## Other rules

- The deadline that's watched is the one that the publisher offered. Every subscriber that's matched when it passes is affected, even one that asked for a looser deadline or for none.
- A requested lifespan is a minimum: samples have to stay valid for at least that long. It isn't a limit on a sample's age.
- A sample is delivered when the broker begins to write it to the subscriber's socket, in a batch of up to 128 messages. It isn't recalled after that, even if the write has to wait.
- History ends with its offer, and nothing is saved to disk.
- There's no sign-in. Anyone who can reach the port may use any free name and any topic.
- The first deadline runs from the offer, and each later one from the latest sample or missed deadline. A sample that's exactly on time meets it.
- A new deadline counts from the same point as the running one, so offering again buys no time. If that would put it in the past, the publisher keeps the time that it had left, up to one new period.
- A subscriber that's matched partway through a period is affected if that deadline is missed.
- Times are those at which the broker reads a command, on a clock that setting the date doesn't move. So a delay in the network or in the broker counts against the publisher.
- A sample expires when its age reaches the lifespan that was offered when it was published. Later terms don't change that.
- A replay is the latest of the kept samples that are valid and were published with at least the requested lifespan, as many as were requested, less any that aren't newer than what the pair has already sent. Those left out cause no notice, and are still there for other subscribers. Asking for more history while matched replays nothing.
- Expired history is freed before any command is refused for lack of memory, even if its publisher has gone quiet. That changes no replay: an expired sample still counts among the latest that are kept.
- A sample that expires while it's queued for a subscriber isn't history. It holds its memory, and counts as waiting, until its notice is sent.
- Offering less history drops the oldest samples for good.
- A pair's place in the samples and its total of misses outlast a mismatch. They start afresh once it has parted, so a subscriber that comes back is a newcomer.
- Samples are numbered from 1, and start again when a publisher withdraws and offers anew. Order is kept for each publisher, but not among them.
- What was queued for a subscriber before a mismatch or a parting is still sent, ahead of that notice, unless it's cut off for memory.
- A client may subscribe to its own topic, and then gets each notice about that pair once.
- A payload may be empty. A blank line is an unknown command.
- A client is disconnected if it stalls for 60 s before its hello, in the middle of a line, or while the broker is writing to it. Otherwise it may stay silent.
- A client's commands wait while they've queued over 50,000 more messages for it than it has been sent since. They wait at 128 if the queues are close to making memory short.
- What's already queued for a client is sent before its goodbye, unless it's cut off for memory. In a shutdown it has 5 s to read that, and then it's disconnected without one.
- Once a client is too slow, its further commands are ignored.
- Memory is shared, and counts as short once there's no room for the queues to double. If it's still short after clients have been cut off, every client's `offer`, `request` and `publish` is refused. An offer that only lowers its `history` is carried out, as `withdraw` and `unsubscribe` are, provided that its notices fit.
- Any client may be cut off for memory: the one whose command needed the room, one that's still reading a long replay, or one that's already 100,000 behind. In a tie, either may go.
- A client that's cut off for memory leaves all its topics, and its peers hear `parted` within a second, even if it never reads again. Its name is its own until its connection ends.
- A client that's 100,000 messages behind keeps what's queued for it, and its topics, until it's disconnected or cut off for memory.
- A command whose replays or notices won't fit in memory is refused too, even if memory isn't short yet. Its client stays connected.
- Room is made for reports of misses as it is for a command. If memory is still short and over 1,000 messages are waiting, the reports wait. Those misses are reported later, in one count.
- A client that disconnects leaves its topics one at a time, and its name is free after the last. While memory is short, that may have to wait.
- A `hello` for a name that's taken waits 50 ms for its holder to disconnect, and then up to 10 s for it to leave its topics.
- `forever` is a billion seconds, and a longer span is refused.
