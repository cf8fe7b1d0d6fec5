# Notes

## Open questions about the spec
- Should rule 8 cover keys that are only heavy because a kept routing lowered the threshold? Take 64,001 keys of 1,000 by 1,000, 1,000 workers, cost 1, and an earlier routing that cuts only "k0", in two. It's kept, and every key then reaches the plan's threshold, though the peak is 39% above the plain plan's, as the fresh plan's is. The ticket says to keep such a routing, so for now rule 8 goes by the fresh plan's threshold.

## Rules that must always hold
1. Every left record meets every right record with the same key at exactly one worker, even if the key is missing from the counts or they're wrong.
2. A key below the plan's heaviness threshold, or missing from the counts, is never copied.
3. A key that's on only one side is reported as unmatched once, and so is each of its records. A key that's on both sides never is.
4. No worker is swamped: a heavy key is shared out, and the busiest worker is never busier than plain hashing would make it. That's exact for sender 0 alone. With several senders, a tile may be off as rule 5 allows, and where it has few records for each sender, that may leave a worker busier than plain hashing would. A limit on records outranks this rule, but only if plain hashing doesn't fit.
5. If the counts are right, the predicted loads and copies are what really happens. That's exact for sender 0 alone. With several senders, who don't coordinate, a tile may be off by a record on each side for each sender, though the copies are still exact.
6. Every machine routes alike: the same counts and settings give the same plan, and a routing that's sent as JSON routes as the original does.
7. A number of workers is either planned for or refused, and those from 1 to 1,000,000 are never refused for being too many.
8. When all keys are heavy and have the same counts, the busiest worker's load is at most 5% above the plain plan's. In the plain plan, every worker takes the same number of whole keys, as many as will go round. Each key that's left over gets its own group of workers, all groups the same size and as large as they can be, and is cut into the grid with the lightest largest tile that fits its group. A limit on records outranks this rule. But with one sender and a limit that's at least 5% above the plain plan's need, the join is planned and the rule holds.
9. If the counts are right, no worker is sent more records than the plan's need, however the records are divided among the senders. The need is never above the caller's limit. If the counts are wrong, a worker may be sent more, and no record is dropped.
10. With or without an earlier routing, a limit is too low exactly when it's below the least limit, which depends on the counts and the other settings, and not on the limit that was tried. The least limit is never above the need of the fresh plan without a limit, or of plain hashing.
11. If the fresh plan without a limit fits, it's also the fresh plan with that limit, with the same threshold. Without a limit, the number of senders changes only the need.
12. The caller gets either the earlier routing unchanged or exactly the fresh plan, and is told which. The fresh plan is the one that they'd get with no earlier routing. Giving one never raises the least limit, and changes no refusal but that of a limit that's too low.
13. An earlier routing never raises the peak more than 3% above the fresh plan's, if there is one. Rules 1 to 9 hold for a kept plan too, on the new counts, though in rule 8 it's the fresh plan's threshold that says which keys are heavy.
14. A worker that's been given two different summaries from one sender never gives an unmatched report, and a true repeat does no harm.

## Other rules
- An earlier routing is kept if it has the workers and the seed that are asked for, its peak on the new counts is at most 3% above the fresh plan's, and its need is within any limit. A kept plan has the fresh plan's peak if hashed, and the lower of that plan's threshold and the load of the lightest key that it cuts.
- But it isn't kept if it cuts a key that's missing, or is below the caller's threshold, or with none given, below 90% of the fresh plan's. Nor is it if that would break rule 4, or if its copies or its need wouldn't fit in an Int. A grid of one tile copies nothing, so a light or missing key may keep one.
- If the limit is too low for any fresh plan, the routing's peak doesn't matter, and the plan's threshold is the caller's, or else 1. So a cut key that's counted, but has no records, stops it unless the caller gives a threshold of 0.
- The lines below on how keys are cut and placed, and on the plan without a limit, are about fresh plans. A kept routing may have more rows or columns than a key now has records, no grid for a key that's now heavy, or grids where hashing would do as well.
- The cost of copying is a whole number of pairs, charged to a worker for each record that's sent to it.
- The package works out the heaviness threshold, as 1/64 of an even share of the join, and the caller may give another, which always stands.
- If the plan without a limit doesn't fit, the default threshold is lowered just until every key is heavy that has a record and at least 1/64 of an even share of the counted records. That's done even if a plan would fit without it, and the plan gives the lowered threshold even if it has no grids. If the limit is too low even then, the plan is the one for a threshold of 1.
- A worker's need is its forecast records on both sides, plus spare room. With several senders, each of its tiles adds the number of senders if the grid has several rows, and again if it has several columns. A plan's need is the largest of its workers', and it fits if that's at most the limit.
- If the plan without a limit doesn't fit, the planner looks for the lowest peak among plans that do. That search and the one for the least limit each stop within 1% of a figure that can't be beaten, or that they failed to meet. They're greedy, so a higher limit doesn't always give a lower peak.
- The need only holds for records that go through Routers numbered from 0 to one less than the number of senders.
- A negative limit is refused, and so is a number of senders outside 1 to 1,000,000. All other refusals of the settings and counts come first, then those two in that order, and then a limit that's too low.
- Both unmatched keys and their records can be reported, and both are right even if the counts were wrong.
- A summary carries no join id. Keeping joins apart is the caller's job.
- Counts that are added for the same key and side are summed. A negative count, or a sum that doesn't fit in an Int, is refused and changes nothing.
- More than 1,000,000 workers are refused as too many, whatever else is wrong with the counts or the settings. That limit is only on planning, so a routing that's read from JSON may have more.
- A heavy key has at most one tile on each worker, and no more rows or columns than it has counted records on that side, though always at least one.
- A heavy key that isn't cut has a grid of one tile, so that it can be put on a quiet worker. But if plain hashing has as low a peak, and fits any limit, no key has a grid.
- Keys that are left over are shared out even if the heavy keys are only nearly alike, or have light ones beside them. That's only done if it lowers the peak, so no join's peak is higher than with one limit for every key's tiles.
- The planner stops cutting finer once the busiest worker is within 1% of the average load, or of the most that hashed keys put on one worker.
- Sender 0 starts dealing a key's records at its first row and column. The other senders' starts are spread evenly, and no row or column is a start twice until each has been one.
- A summary from a sender that the Receiver doesn't expect is refused, and changes nothing.
- Once a sender's summaries have differed, its first is still accepted if it comes again, and so are other senders'. The reports stay refused.
- A routing's JSON, and its hash (XXH64 modulo the number of workers), are shared between machines, so they mustn't change.
