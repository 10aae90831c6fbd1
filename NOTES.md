# Notes

## Open questions about the spec
- **Does a block work both ways?** Here it doesn't. If Bob blocks Ann, her posts leave his feed, but she can still follow him.
- **What is a "recent" post?** Here it's one of the author's latest few by posting time, however old they are.
- **What should happen to an event that can't be read, or is missing?** It might be a deletion or a block, so the worker doesn't go past it. One bad event therefore holds up all later ones until it's mended.

## Rules that must always hold
1. Once work settles, I have every post that I should: those made since I followed its author, and the recent ones from before, each with its latest text.
2. Once work settles, nobody's feed holds a deleted post, even if it was deleted while it was still spreading.
3. Once work settles, my feed holds nothing from an author whom I've blocked.
4. I see each post once, even if its author crossed the popularity threshold midway.
5. My feed is in order of posting time, whatever order the writes finished in.
6. Stopping the worker loses nothing. The next run carries on from where each post had got to.
7. If I was active more recently than another reader, I don't wait behind them.
