# skewjoin
Plans how two keyed collections are divided among workers for a join, so that every matching pair meets once and no worker is swamped by a common key.

An ordinary key is hashed to one worker. A heavy key's grid of pairs is cut into tiles, each on a different worker. Its left records are copied along one row of tiles, and its right records down one column. Each worker then runs any ordinary join on what it was sent. The package does no input or output, so moving the records is up to you.

## Using it
Add it with `stet add DIR local/skewjoin`, where DIR is this folder. demo/main.stet is a whole join, which `stet run demo/main.stet` builds and runs.

```stet
import local/skewjoin { Counts, Router }

fn main() {
  var counts = Counts.new()
  counts.add(:left, "home", 1000)
  counts.add(:right, "home", 1000)

  plan = skewjoin.plan(counts, workers: 4, copy_cost: 2)
  Console.print("{plan.forecast.peak_load()}, not {plan.peak_load_if_hashed}")  // 253000, not 1006000

  // Send each record to all of the workers that its router names.
  var router = Router.new(plan.routing, sender: 0)
  Console.print("{router.route(:left, "home")}")  // [0, 1]
  Console.print("{router.route(:right, "home")}")  // [0, 2]
  Console.print("{router.route(:left, "a")}")  // [3]
}
```

- **Counts** may be estimates, or cover only the commonest keys. Wrong counts spoil the balance and the forecast, but not the join. Scale a sample's counts up to the whole. A key is any bytes or text.
- **Load** is measured in pairs. A worker's load is 1 for each pair that it finds, and 1 + `copy_cost` for each record that it's sent. The planner looks for the lowest load on the busiest worker. If keys of about one size don't go evenly round the workers, it can keep most of them whole and cut just those that are left over.
- **A key is heavy** if its own load reaches `heavy_threshold`, which by default is 1/64 of an even share of the join. Heavy keys are only cut if the plan then beats plain hashing, or if hashing doesn't fit your limit. A lower threshold evens out more of the hash's bad luck, and makes a larger plan. `seed` changes the hash, which isn't meant to withstand an attacker.
- **`plan.forecast`** has each worker's records, pairs and load, and the number of extra copies on each side. With exact counts it's exact for sender 0 alone. Otherwise a tile can be off by a record on each side for each sender, though the copies are still exact. Senders start dealing at rows and columns that are far apart, so if they have equal shares of a key, a tile is only off by a few records.
- **There can be 1 to 1,000,000 workers.** More are refused with `:too_many_workers`, whose message gives the limit. Planning takes about 70 bytes for each worker, and more for each tile. Sharing one key among a million workers takes about 75 MB and 1.7 s, and a million keys about 600 MB and half a minute in most joins tried. But 1,000,001 keys of 100,000 by 100,000 took more than four minutes.
- **On several machines,** send each one `json.encode(plan.routing)`, and give each sender its own Router, numbered from 0. To route with no state, call `routing.route(side, key, turn)`, where `turn` is a random number or the record's position among those with its key and side.

## Limiting each worker's records
Even loads don't mean even memory, since records with no partners add little load. `plan.need` is the most records that any worker is sent, if the counts are right. To cap it, give a `record_limit`:

```stet
plan = skewjoin.plan(counts, 200, 1, record_limit: 600_000, senders: 10) catch :limit_too_low(least) {
  Log.line("each worker needs room for {least} records")
  return
}
```

- **`senders`** is how many Routers you'll use, from 1, the default, to 1,000,000. Number them from 0. They don't coordinate, so with several, each of a worker's tiles adds `senders` to its need if the grid has several rows, and again if it has several columns. The need doesn't cover turns that you choose for `routing.route`.
- **If the plan without a limit fits,** that's the one you get. Otherwise the planner looks for the lowest peak load that fits, which may be above plain hashing's if hashing doesn't fit.
- **The default threshold is then lowered,** just until every key with 1/64 of an even share of the records is heavy. If the limit is too low even then, you get the plan for a threshold of 1, or if that's refused too, the lower of the two least limits. Such a call takes as long as both tries. `plan.heavy_threshold` is the one that was used. A threshold that you give always stands, and can keep a flood of records on one worker.
- **A limit that's too low** is refused with `:limit_too_low(least)`. Every limit from `least` up is planned. Close to it, the peak load can be many times higher, so look at the forecast. A negative limit is refused with `:negative_limit`, and a bad number of senders with `:senders_out_of_range`.
- **The limit is a promise about the counts.** If they're wrong, a worker may be sent more, and no record is dropped.

## Planning the same join again
New counts can move many keys for little gain. If your workers cache records, give the `earlier_routing`, straight from a plan or read from JSON:

```stet
next = skewjoin.plan(new_counts, 4, 2, earlier_routing: plan.routing)
if not next.kept_earlier_routing { Log.line("keys may have moved") }
```

The *fresh plan* is the one that you'd get without that setting. What's said above about how keys are cut, and about the plan without a limit, is about fresh plans.
- **The routing is kept** if it has the workers and the seed that you ask for, its peak load on the new counts is at most 3% above the fresh plan's, and its need is within any limit. Your plan then has that routing unchanged, its forecast and need for the new counts, and the fresh plan's `peak_load_if_hashed`. Its threshold is the lower of the fresh plan's and the load of the lightest key that it cuts.
- **But it's never kept at the cost of another promise.** It mustn't cut a key that's missing from the counts, or is now below your threshold, or if you give none, below 90% of the fresh plan's. Such a key may keep a grid of one tile. The routing mustn't be busier than plain hashing, unless hashing doesn't fit your limit. And its copies and its need have to fit in an Int.
- **Otherwise you get the fresh plan,** which is no error. `kept_earlier_routing` says which you got, and is false if you gave none.
- **If your limit is too low for any fresh plan,** the routing is kept if it fits, whatever its peak. The plan's threshold is then yours, or else 1. The routing must still have your workers and seed, cut no key that's missing or below that threshold, and have figures that fit in an Int. If only its need stops it, the least limit is the lower of that need and the fresh plan's least limit. No other refusal changes.

## Unmatched keys
A worker that has only a tile can't tell whether a key has no partners, or they all went to other tiles. So for an outer join, send every record through a Router, since `routing.route` alone leaves no summary. A Receiver with no senders panics if it's given a record.
1. Each worker makes a `Receiver.new(routing, worker, senders)`, and calls `add_record(side, key)` for each record that arrives.
2. After its last record, each sender gives `router.finish()` to every worker. That's a Summary of the tiled keys that it saw, which can be sent as JSON. The worker passes it to `add_summary`, after that sender's records.
3. `unmatched_keys(side)` then lists the one-sided keys that this worker should report. To report records, emit those on that side whose key is in `keys_of_unmatched_records(side)`. Both fail if a sender's summary is missing.

A summary may come twice, if it has the same keys on each side, in any order. One that differs from that sender's first is refused with `ConflictingSummaries { sender }`. From then on that worker refuses both reports in the same way, naming the lowest such sender, even if another summary is missing. To compare them, a Receiver keeps each sender's first summary, which takes about 40 bytes for each short key in it.

A summary carries no join id, so **an old summary that comes alone isn't noticed.** It can hide an unmatched key, as well as invent one. It's up to you to keep joins apart.

## What's proved
The proofs are about calls that return. They assume that memory doesn't run out, and don't rule out a panic. Those about a whole join are in proved.stet.

They also stop at the network. It's up to you to deliver every record once, and to give every Router and Receiver the same routing. Each sender has to keep one Router for the whole join, with its own number, counting from 0. A sender that restarts with a new Router can take a worker over its forecast and your limit.

**Routing**
- Any left record and right record with the same key have exactly one worker in common, whatever the counts were. Each record goes to at least one worker, only to workers that exist, and to none twice. That holds for every Routing, since each is checked as it's planned or read, and for every Router that uses it.
- A key that's below the plan's threshold, or missing from the counts, is never copied. Without a limit, a fresh plan's default threshold is 1/64 of an even share, rounded up, and at least 1.
- A key that has no grid goes to the XXH64 hash of the whole key, with the caller's seed, modulo the number of workers.
- Apart from a limit that's too low, planning is refused exactly when the workers or the senders are outside 1 to 1,000,000, a setting is negative, or the join's total load doesn't fit in an Int.
- If several of those are wrong, too many workers is reported first. A negative limit and then a bad number of senders are reported last.

**The limit**
- A plan's need is the largest of its workers' forecast records plus spare room. If the counts are exact, no worker is sent more than that, however the records are divided among the senders' Routers.
- The need is never above the limit. This is checked on every call: the planner works out the need of the routing that it's about to return, and would panic if it were over.
- A limit that's too low is refused with a least limit. Every limit from that number up is planned, and every one from 0 to just below it is refused with the same number. That holds with or without an earlier routing. The least limit is never above the need of the plan without a limit, or of plain hashing.
- With no earlier routing, if the plan without a limit fits, it's the one that's returned. If not, the default threshold is lowered just until every key is heavy that has a record and at least 1/64 of an even share of all the records, or else to 1, which only happens if plain hashing doesn't fit. A threshold that you give always stands.
- With no threshold and no earlier routing, a limit is only too low if it's too low for a threshold of 1 as well, and the least limit is no higher than with that threshold.

**An earlier routing**
- A plan either has that routing unchanged, or is exactly the fresh plan. `kept_earlier_routing` says which, and is false if you gave none.
- It's kept exactly when "Planning the same join again" says so, and then has the threshold that's described there. Being within 3% and within your limit isn't always enough, since that section has exceptions.
- If there's a fresh plan, it never raises the forecast's peak by more than 3%.
- It never causes a refusal, or raises the least limit. It only prevents the refusal of a limit that's too low, and lowers the least limit exactly as that section says.
- What's proved here about routing, the need and the forecast holds for a kept plan too, on the new counts. So its need is within your limit.

**Unmatched keys**
- If the three steps under "Unmatched keys" above are followed, each key that's on only one side is reported exactly once, and so is each of its records. No other key or record is reported. That holds for any routing, any records and any number of senders, so wrong counts can't break it.
- Senders may overlap, and the same summary may come twice. Which keys a Receiver reports depends only on the keys and summaries that it has been given, though it may list them in a different order.
- A Receiver refuses to answer exactly when a summary is missing, or it has been given two different ones from one of its senders. In that case it names the lowest such sender. It can't tell that records are still on their way, or that a sender's only summary is from another routing or join. Either can make it hide an unmatched key, or report a matched one.

**The forecast,** if the counts are exact
- When sender 0 sends everything, each worker gets exactly the predicted records, pairs and load.
- With several senders, the number of a key's records that a worker gets on each side is off by at most the number of senders. The predicted copies are exact for any senders.
- `peak_load_if_hashed` is the load that the busiest worker would really have if every key were hashed.
- When sender 0 sends everything, no worker's load is above that, unless there's a limit that plain hashing doesn't fit. This is checked on every call: the planner compares the two forecasts, and keeps plain hashing if it's as good. With several senders, the errors above can put a worker over it.

## What's only tested
- Balance, including that a heavy key is cut at all. The search is greedy, and needn't find the best plan. On the small joins tried, it's within a quarter of an exhaustive search, and on Zipf-distributed keys within 5% of an even share, with several seeds. Other joins can be further off. If every key is just under the default threshold, hashing can put the busiest of 1,000 workers 40% over an even share. Where the search stops, and how few copies a grid makes, are only tested too.
- That when all keys are heavy and alike, the peak is at most 5% above the plain plan's, which NOTES.md describes. It's compared with a slow model on generated joins of up to 200 keys and 60 workers, and so are keys that are only nearly alike and have light ones beside them. Heavy here means by the fresh plan's threshold. For alike keys, the fresh peak is also tested to be low enough that a kept routing's extra 3% stays within the 5%.
- How low the least limit is, and the peak within a limit. The search is greedy. On nine in ten of the small joins tried, both are within 5% of an exhaustive search, but the worst can be far off. On one small join, raising the limit by under 1% more than tripled the peak. With alike heavy keys, one sender and a limit 5% or more above the plain plan's need, the peak is compared with the plain plan's as above.
- That a threshold of 1 is only used if the limit is too low for the lowered default, and that the plan or the least limit is then the one described above.
- That without a limit, the number of senders changes only the need.
- That sharing out leftover keys never raises the forecast's peak. The planner checks its own figures for that on every call, and tests compare them with the tiles that it placed, and with peaks recorded from the version before.
- That senders with equal shares of a key put a tile off by at most 3 records on each side. It's tried on generated joins with up to 120 senders and workers, and on an example with 1,000 workers. The error grows slowly beyond that, to about 4 with 10,000 rows.
- That planning doesn't panic or run out of memory. It's tried on generated counts, settings and limits with up to 20 workers, and on examples with up to 1,000,000 and no limit. With an earlier routing, it's tried on generated counts of any size, and on examples whose copies or need overflow.
- That the order of counting doesn't change the plan.
- That routings and summaries keep their JSON form and read back the same, and that the hash agrees with the reference implementation of XXH64.

Whole joins are also compared with a nested loop, with right, wrong and missing counts, and with several senders taking turns.

test/large.stet plans a million keys for a thousand workers in about 0.1 s, and routes about 17 million records a second. With a limit, such joins took 0.1 to 2.5 s, and test/large_limit.stet is one of the slowest. A limit that's too low for the default threshold took 4.5 to 6.5 s, whether it was then planned or refused. A limit starts from the plan without one, which can itself take 10 s if you give a threshold that makes all million keys heavy. For a million workers, the joins tried took up to a minute and a half with a limit.

With an earlier routing, a million keys for a thousand workers took 1 to 1.9 times as long as without, and test/large_earlier.stet times one such join. The exception is a routing with far more grids than the fresh plan. One with a million, from a threshold of 0, took 0.2 to 0.4 s with the default threshold, where the fresh plan took 0.05 to 0.1 s.
