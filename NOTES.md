# Notes

## Rules that must always hold
1. Every left record meets every right record with the same key at exactly one worker, even if the key is missing from the counts or they're wrong.
2. A key below the plan's heaviness threshold, or missing from the counts, is never copied.
3. A key that's on only one side is reported as unmatched once, and so is each of its records, even if the counts are wrong. A key that's on both sides never is. A repeated summary does no harm, and a worker that's been given two different ones from one sender never reports.
4. No worker is swamped: a heavy key is shared out, and the busiest worker's forecast load is never above what plain hashing would give. A limit on records outranks this rule, but only if plain hashing doesn't fit.
5. If the counts are right, the forecast is what really happens. That's exact for sender 0 alone. Several senders don't coordinate, so a tile may be off by a record on each side for each of them, which may leave a worker busier than plain hashing would. The copies are still exact.
6. Every machine routes alike. The same counts, in any order, and the same settings give the same plan. A routing that's sent as JSON routes as the original does, so neither that JSON nor the hash (XXH64 modulo the number of workers) may change.
7. A number of workers is either planned for or refused, and those from 1 to 1,000,000 are never refused for being too many.
8. When all keys are heavy and have the same counts, the busiest worker's load is at most 5% above the plain plan's. The fresh plan's threshold says which keys are heavy, even if a kept plan's is lower. In the plain plan, every worker takes the same number of whole keys, as many as will go round. Each key that's left over gets its own group of workers, all groups the same size and as large as they can be, and is cut into the grid with the lightest largest tile that fits its group. A limit on records outranks this rule. But with one sender and a limit that's at least 5% above the plain plan's need, the join is planned and the rule holds.
9. If the counts are right, no worker is sent more records than the plan's need, however the records are divided among the senders. The need is never above the caller's limit. If the counts are wrong, a worker may be sent more, and no record is dropped.
10. A limit is too low exactly when it's below the least limit, which depends on the counts and the other settings, and not on the limit that was tried. The least limit is never above the need of the fresh plan without a limit, or of plain hashing.
11. If the fresh plan without a limit fits, it's also the fresh plan with that limit. Without a limit, the number of senders affects only the need.
12. The caller gets either the earlier routing unchanged or exactly the fresh plan, which is the one that they'd get without it, and is told which. An earlier routing never raises the peak more than 3% above the fresh plan's, never raises the least limit, and affects no other refusal. Rules 1 to 10 hold with one too, on the new counts.

## Other rules
**Counts and refusals**
- Counts that are added for the same key and side are summed. A negative count, or a sum that doesn't fit in an Int, is refused and changes nothing.
- More than 1,000,000 workers are refused as too many, whatever else is wrong. A negative limit, a bad number of senders and a limit that's too low come after every other refusal, in that order.
- A routing that's read from JSON may have more workers than can be planned for.

**Cutting keys in a fresh plan**
- The default threshold is rounded up, and is at least 1.
- A heavy key has at most one tile on each worker, and no more rows or columns than it has counted records on that side, though always at least one.
- A heavy key that isn't cut has a grid of one tile, so that it can be put on a quiet worker. But if plain hashing has as low a peak, and fits any limit, no key has a grid.
- Keys that are left over are shared out even if the heavy keys are only nearly alike, or have light ones beside them, but only if that lowers the peak.
- The planner stops cutting finer once the busiest worker is within 1% of the average load, or of the most that hashed keys put on one worker.

**The limit**
- A worker's need is its forecast records on both sides, plus spare room. With several senders, each of its tiles adds the number of senders if the grid has several rows, and again if it has several columns. A plan's need is the largest of its workers', and it fits if that's at most the limit.
- If the plan without a limit doesn't fit, the default threshold is lowered just until every key is heavy that has a record and at least 1/64 of an even share of the counted records. That's done even if a plan would fit without it, and the plan gives the lowered threshold even if it has no grids. If the limit is too low even then, the plan is the one for a threshold of 1. If that's refused too, the least limit is the lower of the two.
- The searches for the lowest peak that fits and for the least limit each stop within 1% of a figure that can't be beaten, or that they failed to meet.

**An earlier routing**
- It isn't kept if it cuts a key that's missing, or is below the caller's threshold, or with none given, below 90% of the fresh plan's. A grid of one tile copies nothing, so such a key may keep one. Nor is it kept if it would break rule 4, or if its copies or its need wouldn't fit in an Int.
- A kept plan has the fresh plan's peak if hashed, and the lower of that plan's threshold and the load of the lightest key that it cuts.
- If the limit is too low for any fresh plan, the plan's threshold is the caller's, or else 1, and that's all that a cut key has to reach. So a cut key that's counted, but has no records, stops the routing unless the caller gives a threshold of 0. If only its need stops it, the least limit is the lower of that need and the fresh least limit.
- A kept routing may have more rows or columns than a key now has records, no grid for a key that's now heavy, or grids where hashing would do as well.

**Senders and summaries**
- Sender 0 starts dealing a key's records at its first row and column. The other senders' starts are spread evenly, and no row or column is a start twice until each has been one.
- A summary from a sender that the Receiver doesn't expect is refused, and changes nothing. A Receiver with no senders panics if it's given a record.
- A summary is a repeat if it has the same keys on each side as that sender's first, in any order. Once a sender's summaries have differed, its first is still accepted if it comes again, and so are other senders'. The reports stay refused, and name the lowest such sender, even if another summary is missing.
