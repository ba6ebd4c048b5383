# Notes

## Rules that must always hold

1. I get a publisher's samples only while its offer meets every one of my terms, and then I get them all, unless I'm told otherwise. None has a shorter lifespan than I was requesting when it was queued for me.
2. If we don't match, we're both told every term that's in the way. A publisher whose offer is lost is told when it's back.
3. I'm never sent a sample that has expired, and none passes for fresher than its publisher said. Its `at` and its expiry go by when it was taken, whether I get it live or from history.
4. I never get a sample or a sample number twice, or out of order, whether it comes from history, live, after a rematch or from a publisher that's back within its grace.
5. Each deadline that a publisher misses while we're matched is counted for me exactly once, and no other is. That includes those that pass while its offer is lost, and none that falls after its grace.
6. A tool that stops reading doesn't hold up the others. One that's more than 2,000 messages behind never costs another tool a sample, and never has a gap without being cut off.
7. My commands don't wait behind what others have sent me. The exception is a memory that's three quarters full: after an `error`, my next command waits until that reply has been sent to me, or until there's room again.
8. Expired history never costs anyone a command.
9. I always know whether my publisher is there. While a pair lasts, `lost` and `back` take turns, beginning with `lost`, and no live sample comes between a `lost` and its `back`.
10. `backdate` with an age of `0ms` does just what `publish` does.
11. Once I've closed my connection, I can have my name back. Two connections never hold one name at once.
12. A full memory may get my command refused. But unless I'm more than 2,000 messages behind, it never costs me a reply or my connection, and while every client keeps reading, it never stops my reports of misses.

## Other rules

### Deadlines

- The deadline that's watched is the one that the publisher offered. Every subscriber that's matched when it passes is affected, even one that asked for a looser deadline or for none, or was matched partway through the period.
- The first deadline runs from the offer, and each later one from the latest sample or missed deadline. A sample that's exactly on time meets it.
- A new deadline counts from the same point as the running one, so offering again buys no time. If that would put it in the past, the publisher keeps the time that it had left, up to one new period.
- Times are those at which the broker reads a command, on a clock that setting the date doesn't move. So a delay in the network or in the broker counts against the publisher's deadline.
- An old reading never causes a miss, but a gateway that only sends readings older than its deadline is reported as if it were silent.

### Samples and history

- A sample expires when its age reaches the lifespan that was offered when the broker read it. Later terms don't change that, and a requested lifespan is no limit on its age.
- A sample is delivered when the broker begins to write it to the subscriber's socket, in a batch of up to 128 messages. It isn't recalled after that, even if the write has to wait.
- Samples are numbered from 1. When an offer ends, so does its history, and a new offer starts from 1 again. Order is kept for each publisher, but not among them.
- An expired sample still counts among the latest that are kept, even if it arrived expired or has been freed. Offering less history drops the oldest samples for good.
- A sample that's left out of a replay causes no notice. Asking for more history while matched replays nothing.
- A pair's place in the samples and its total of misses outlast a mismatch. They start afresh once it has parted, so a subscriber that comes back is a newcomer.
- A client may subscribe to its own topic, and then gets each notice about that pair once. While its offer is lost, it hears just what any subscriber does.

### Lines and connections

- `forever` is a billion seconds, and a longer span is refused.
- A payload may be empty. A blank line is an unknown command.
- A client is disconnected if it stalls for 60 s before its hello, in the middle of a line, or while the broker is writing to it. Otherwise it may stay silent.
- A client's commands wait while they've queued over 50,000 more messages for it than it has been sent since. They wait at 128 if the queues are close to making memory short.
- What's already queued for a client is sent ahead of a mismatch, a parting or its goodbye, unless it's cut off for memory. In a shutdown it has 5 s to read that, and then it's disconnected without a goodbye.
- Once a client is too slow, its further commands are ignored. One that's 100,000 messages behind keeps what's queued for it, and its topics, until it's disconnected or cut off for memory.
- A client that disconnects leaves its topics one at a time, and its name is free after the last. While memory is short, that may have to wait.
- A `hello` for a name that's taken is refused once the holder is seen to be connected, with all its input read, 300 ms after that `hello` and after its own. A holder that has only closed its sending side keeps the name until it has been sent what was queued.

### Grace

- A grace begins when the broker takes the client off that topic, and has the length that was last offered. Only taking the offer back and losing it again starts another.
- An `offer` or a `withdraw` exactly at the end of the grace is in time. After that the offer is gone for every command, even if `parted` has yet to be sent. A deadline that falls exactly then is counted, unless the publisher is back and meets it.
- The `overdue` that a publisher hears when it's back leaves out the deadlines that passed before the loss, even if it never read of them.
- Taking back an offer counts toward the client's 1,024 topics, so it can get `error too-many-topics`.

### Memory

- Memory is shared, and counts as short at 65% of the limit, less the room for the queues and the list of lost offers to double, and for the tables to grow. That leaves room for every client that may still connect.
- When no room can be made, every client's `offer`, `request`, `publish` and `backdate` is refused. An offer that only lowers its `history`, or takes back a lost one, is carried out without making room, as `withdraw` and `unsubscribe` are, provided that its notices fit.
- A command whose replays or notices won't fit is refused too, even if memory isn't short yet. It cuts nobody off, and ends no lost offer, unless memory is short.
- If a return won't fit and memory is short, other lost offers make way until memory is no longer short. If it's still refused, its offer keeps its turn among them, so a later command that needs room may end it, even that client's own.
- Some of the memory of offers and requests that have ended is held until only a sixteenth as many are left as there once were.
- A sample that expires while it's queued for a subscriber isn't history. It holds its memory, and counts as waiting, until its notice is sent.
- The limit for being cut off is 2,000 messages, whatever their size. So in 64 MB, about five clients that stall on different topics with the largest samples can get commands refused.
- Any client may be cut off for memory: the one whose command needed the room, one that's still reading a long replay, or one that's already 100,000 behind. In a tie, either may go. Its peers hear `parted` or `lost` within a second, even if it never reads again, and its name is its own until its connection ends.
- Room is made for reports of misses as it is for a command, so that too can end lost offers early. While memory is short and over 1,000 messages are waiting, the reports wait for 2 s. They only wait longer if messages that aren't being read have taken memory to 73%.
- Near three quarters of the memory limit nobody can connect, so at 73% lost offers end early even with no command waiting. If none is lost and nobody can be cut off, an offer whose client leaves then ends at once, with `parted` and no `lost`. A `hello` that still finds no room waits until there is some. Even a `withdraw` may then get `error out-of-memory`.
