# Reviews

## 2027-01-07, at a67b4bc
**No bug found.** Five things that README.md or NOTES.md allow could still hurt a user, and are listed below for the owner.

### What was tried
All of it went through a caller that added the package with `stet add`. "A by B" is A left records and B right records.
- 60,000 random joins, with up to 256 workers and with counts and costs up to the largest Int, each under five limits. None panicked. The order of counting changed nothing, and nor did the senders change the routing without a limit. Each routing came back from JSON and was kept for the same counts.
- 8,000 joins of alike keys, with up to 2,048 workers, with and without a limit. The worst peak was 1% above the plain plan's.
- 5,000 whole joins at their least limit, with right or wrong counts, up to 8 senders taking turns, and repeated summaries. Each pair met once, each unmatched record was reported once, and with right counts no worker was over the limit.
- 3,000 joins whose counts then drifted by up to 2%, with and without a limit. Each kept plan's peak and need matched a separate calculation.
- JSON with empty and non-UTF-8 keys, a seed near 2^64 and a million grids, which read back. Ragged or empty grids, repeated keys or workers, and workers that don't exist were refused.
- Times for nine kinds of join, with up to a million keys or 10,000 workers, with limits and earlier routings.

### For the owner to decide
1. **A slightly higher limit can give a far worse plan.** Keys "k0" to "k5" are 9,000 by 30, 90 by 8,000, 800 by 600, 10 by 2, 60,000 by 8 and 900 by 3, with 27 workers and cost 1. The least limit is 3,030. A limit of 3,078 gives a peak of 144,011. A limit of 3,100 gives 482,844, which is 3.4 times as high, though the first plan fits it too. NOTES.md allows this, but the worst that README.md had seen was 80% above the best. In 40 of 20,000 small joins, some higher limit gave a peak more than 15% higher, each time within 17% of the least limit. Is that acceptable?
2. **One cut key that goes quiet moves nearly all the others** (the first open question in NOTES.md). Take keys "k1" to "k1000", where key i is 1,000,000 / i by 100,000 / i, and "sale" at 40,000 by 40,000, with 64 workers and cost 10. Plan again without "sale". The earlier routing's peak would be 2,615,949,240, which is 1.1% above the fresh 2,587,737,669, so it meets the ticket's three conditions. It isn't kept, and 48 other keys get a different grid. Among the drifting joins above, a cut key that had turned light stopped 41 of the 5,449 routings that met those conditions. Keeping them would copy a light key, against SPEC.md. Which should win?
3. **A routing that's barely busier than hashing isn't kept** (the second open question). "a" is 1,100 by 1,000 and "d" is 900 by 1,000, with 2 workers and cost 0, and both are cut. Then both become 1,000 by 1,000. The earlier routing's peak would be 1,003,000, against hashing's 1,002,000, so it's dropped and both keys move, to gain 0.1%. This stopped 3 of those 5,449. Should the 3% outrank rule 4?
4. **One key more than the workers can take minutes to plan.** With keys of 100,000 by 100,000 and cost 10, 100,001 keys for 100,000 workers took 15 s. 1,000,001 keys for 1,000,000 workers took almost 8 minutes, on a busy machine. Both plans have the same peak and the same copies. Do joins with that many workers matter?
5. **An earlier routing with a million grids misses "about twice as long".** A million keys, where key i is 1,000,000 / i by 400,000 / i, were planned for 1,000 workers at cost 10 with a threshold of 0. With the default threshold, planning took 0.44 s with that routing and 0.09 s without. Is half a second fine?

## 2027-01-07, at 7df8d09
**No bug found.** This review looked where the one above didn't. Five more things that README.md or NOTES.md allow could hurt a user, and are numbered on from those above.

### What was tried
All of it went through a separate caller. Keys are "k0", "k1" and so on, unless they're named.
- 20,000 joins built from a known, perfectly even plan. Without a limit, two tiny ones were over 10% above its peak, and the worst was 14%. With a limit 5% above its need, none was refused, 17 were over 10% above, and the worst was 50%, which is more of 1 above.
- 20,000 joins with one thing changed: another worker, the sides swapped, another seed, a threshold of 0, or 1% fewer records. No peak rose by 5%. The least limit did three times, each with fewer records (see 6).
- Rule 8 against a separate model, on 61,000 joins of alike keys, with no limit and with two tight ones. They had tiny, one-sided and empty keys, costs up to a million, and up to 30,000 keys. None was refused, and the worst peak was 1% above the plain plan's.
- 20,000 joins whose total load is at or just under the largest Int, with up to a million senders, each under three limits from the least up. All were planned.
- Times for 400 mixed joins with 1,000 to 4,000 workers, up to as many senders, and limits near the least. The slowest took 1.1 s.
- 720 hourly plans in a row, each given the last one's routing through JSON, with no limit and with five limits. Each plan had the earlier routing or the fresh one, and was within 3%.
- A routing's and a summary's JSON cut short at every byte, and with missing or null fields. All were refused.
- Senders with equal shares, from the real Routers' starts, for every grid of up to 1,000 rows and up to as many senders. No tile would be off by more than 3 records.

### For the owner to decide
6. **Fewer records can turn a limit that worked into a refusal.** Three keys are 3,000 by 0, 2,000 by 1,000 and 0 by 2,000, with 6 workers, cost 1 and a limit of 1,700. That's planned, with a need of 1,667. Then "k0" shrinks to 2,970 by 0, and the call is refused with a least limit of 1,833. It's refused even with the earlier routing, which sends no worker more than 1,667 of the new records. The ticket asks that no refusal changes, but an hourly job would stop here. Taking 1% off one count raised the least limit in 323 of 60,000 small joins, and by over 5% in two. Should an earlier routing that fits prevent a refusal?
7. **One more key can raise the peak and the least limit by 39%.** 64,000 keys of 1,000 by 1,000, with 1,000 workers and cost 1, have a peak of 64,256,000 and a least limit of 128,000. With 64,001 keys none is heavy, and those become 89,356,000 and 178,000. So a limit of 150,000 is refused, though with a threshold of 0 it's planned, with a need of 129,000. README.md warns of this for the peak, but the refusal gives no hint that a lower threshold would help. Should the default threshold be lowered further before a limit is refused?
8. **With a limit, a key that hasn't changed at all can drop the earlier routing.** This is 2 above, with no key going quiet. Plan the ticket's case 5 with a limit of 237,500, to leave room for growth. Then let "k1" grow by 2% as it does there, and give a limit of 250,000. The earlier routing would need 237,498, and its peak would be 0.9% above the fresh plan's, so it meets the ticket's three conditions. But it cuts "k546", and the lowered threshold has risen from 357,227 to 357,809, just past that key. So it isn't kept, and 535 of its 546 grids change. Giving the earlier plan's threshold keeps it. Should a caller have to know that?
9. **Last hour's summary can hide an unmatched key, with no warning.** Plan "home" at 1,000 by 1, with 4 workers and cost 2, and run that join. An hour later the routing is kept, and "home" has 1,000 left records and no right one, so it's reported once. But if the first join's summary is delivered again, as well as the new one, every Receiver accepts both, and "home" is never reported. NOTES.md leaves keeping joins apart to the caller, and README.md only warns of the opposite mistake. Now that joins repeat every hour, should a summary carry a join id?
10. **If only the even-numbered senders have a key, cutting it can gain nothing.** "home" is 500 by 500, with 4 workers, cost 2 and 1,000 senders, and the forecast peak is 64,000. Senders 0, 2, 4 and so on each send one record on each side. One worker gets all 1,000 records, and a load of 253,000, the same as with hashing. That's within rule 5 and the need, and takes few records for each sender. With 100,000 by 100,000 scattered at random over 1,000 senders and 64 workers, the peak was only 0.2% off. Do joins with a record or two for each sender matter?
