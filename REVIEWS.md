# Reviews

## 2027-01-07, at a67b4bc
**No bug found.** Five things that README.md or NOTES.md allow could still hurt a user, and are listed below for the owner.

### What was tried
All of it went through a caller that added the package with `stet add`. "A by B" is A left records and B right records.
- 60,000 random joins, with up to 256 workers and with counts and costs up to the largest Int, each under five limits. None panicked. The order of counting changed nothing, and nor did the senders change the routing without a limit. Each routing came back from JSON and was kept for the same counts.
- 8,000 joins of alike keys, with up to 2,048 workers, with and without a limit. The worst peak was 1% above the plain plan's.
- 5,000 whole joins at their least limit, with right or wrong counts, up to 8 senders taking turns, and repeated summaries. Each pair met once, each unmatched record was reported once, and with right counts no worker was over the limit.
- 3,000 joins whose counts then drifted by up to 2%, with and without a limit. Each kept plan's peak and need matched a separate calculation.
- JSON with empty and non-UTF-8 keys, a seed near 2^64 and a million grids, which read back. Ragged or empty grids, repeated keys or workers, and workers that don't exist were refused.
- Times for nine kinds of join, with up to a million keys or 10,000 workers, with limits and earlier routings.

### For the owner to decide
1. **A slightly higher limit can give a far worse plan.** Keys "k0" to "k5" are 9,000 by 30, 90 by 8,000, 800 by 600, 10 by 2, 60,000 by 8 and 900 by 3, with 27 workers and cost 1. The least limit is 3,030. A limit of 3,078 gives a peak of 144,011. A limit of 3,100 gives 482,844, which is 3.4 times as high, though the first plan fits it too. NOTES.md allows this, but the worst that README.md had seen was 80% above the best. In 40 of 20,000 small joins, some higher limit gave a peak more than 15% higher, each time within 17% of the least limit. Is that acceptable?
2. **One cut key that goes quiet moves nearly all the others** (the first open question in NOTES.md). Take keys "k1" to "k1000", where key i is 1,000,000 / i by 100,000 / i, and "sale" at 40,000 by 40,000, with 64 workers and cost 10. Plan again without "sale". The earlier routing's peak would be 2,615,949,240, which is 1.1% above the fresh 2,587,737,669, so it meets the ticket's three conditions. It isn't kept, and 48 other keys get a different grid. Among the drifting joins above, a cut key that had turned light stopped 41 of the 5,449 routings that met those conditions. Keeping them would copy a light key, against SPEC.md. Which should win?
3. **A routing that's barely busier than hashing isn't kept** (the second open question). "a" is 1,100 by 1,000 and "d" is 900 by 1,000, with 2 workers and cost 0, and both are cut. Then both become 1,000 by 1,000. The earlier routing's peak would be 1,003,000, against hashing's 1,002,000, so it's dropped and both keys move, to gain 0.1%. This stopped 3 of those 5,449. Should the 3% outrank rule 4?
4. **One key more than the workers can take minutes to plan.** With keys of 100,000 by 100,000 and cost 10, 100,001 keys for 100,000 workers took 15 s. 1,000,001 keys for 1,000,000 workers took almost 8 minutes, on a busy machine. Both plans have the same peak and the same copies. Do joins with that many workers matter?
5. **An earlier routing with a million grids misses "about twice as long".** A million keys, where key i is 1,000,000 / i by 400,000 / i, were planned for 1,000 workers at cost 10 with a threshold of 0. With the default threshold, planning took 0.44 s with that routing and 0.09 s without. Is half a second fine?
