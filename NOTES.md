# Notes

## Open questions

- **Whose deadline is missed?** The spec says that every broken promise is reported, so the broker watches the deadline that the publisher *offered*. Every subscriber that's matched when it passes is affected, even one that asked for a looser deadline or for none.
- **What does a requested lifespan mean?** It's taken as a minimum: samples have to stay valid for at least that long. It isn't a limit on a sample's age.
- **When is a sample delivered?** It's taken to be when the broker passes it to the subscriber's socket. TCP can't recall it after that, so each sample also carries its time and lifespan, for a subscriber that reads late.
- **Does history outlive its publisher?** It doesn't. It ends with the offer, and nothing is saved to disk.
- **Who may connect?** The spec has no accounts, so anyone who can reach the port may use any free name and any topic.

## Rules that must always hold

1. I get a publisher's samples only while its offer meets every one of my terms, and then I get them all, unless I'm told otherwise.
2. If we don't match, we're both told every term that's in the way.
3. I'm never sent a sample that has expired.
4. I never get a sample twice or out of order, whether it comes from history, live or after a rematch.
5. Each deadline that a publisher misses while we're matched is counted for me exactly once, and no other is.
6. A tool that stops reading doesn't hold up the others.
