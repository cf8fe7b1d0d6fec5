# skewjoin
This package plans how two keyed collections are divided among workers for a join, so that every matching pair meets once and no worker is swamped by a common key.

An ordinary key is hashed to one worker. A *heavy* key's grid of pairs is cut into tiles, each on a different worker. Its left records are copied along one row of tiles, and its right records down one column. Each worker then runs any ordinary join on what it was sent. The package does no input or output, so moving the records is up to you.

## Planning and running a join
Add the package with `stet add DIR local/skewjoin`, where DIR is this folder. This program plans a join, sends its records to four workers, and finds the keys that have no partner.

```stet
import local/skewjoin { Counts, Receiver, Router, Side }

const workers = 4

fn main() {
  var records = List<(Side, Text)>()
  records.grow_by(1000, (:left, "home"))
  records.grow_by(1000, (:right, "home"))
  records.grow_by(5, (:left, "404"))
  records.grow_by(3, (:right, "draft"))

  // 1. Count the keys, and make a plan.
  var counts = Counts.new()
  for (side, key) in records { counts.add(side, key) }
  plan = skewjoin.plan(counts, workers, copy_cost: 2)
  Console.print("The peak load is {plan.forecast.peak_load()}, not {plan.peak_load_if_hashed}.")

  // 2. Each sender sends each record to all of the workers that its Router names.
  var router = Router.new(plan.routing, sender: 0)
  var receivers = List.filled_by(workers, worker => Receiver.new(plan.routing, worker, senders: 1))
  for (side, key) in records {
    // A real worker would also keep the record, to join it with the others that it gets.
    for worker in router.route(side, key) { receivers[worker].add_record(side, key) }
  }

  // 3. After its last record, each sender gives its summary to every worker.
  summary = router.finish()
  for edit receiver in receivers { receiver.add_summary(summary) }

  // 4. Each worker reports its share of the unmatched keys.
  for receiver in receivers {
    for side in Side.all {
      for key in receiver.unmatched_keys(side) {
        Console.print("Worker {receiver.worker} finds {key.utf8_lossy()} only on the {side.name}.")
      }
    }
  }
}
```

It prints:

```text
The peak load is 253015, not 1006015.
Worker 0 finds draft only on the right.
Worker 3 finds 404 only on the left.
```

`stet run demo/main.stet` runs a longer example, whose workers find the pairs too.

### The plan
A key is any bytes or text. The counts may be estimates, or cover only the commonest keys, but scale a sample's counts up to the whole. Wrong counts spoil the balance and the forecast, and never the join.

The planner looks for the lowest *peak*, which is the load on the busiest worker. A worker's load is 1 for each pair that it finds, and 1 + `copy_cost` for each record that it's sent. `plan.forecast` predicts each worker's records, pairs and load, and the extra copies on each side.

A key is heavy if its own load reaches `heavy_threshold`, which by default is 1/64 of an even share of the join. A lower threshold evens out more of the hash's bad luck, and makes a larger plan. `plan.heavy_threshold` is the one that was used. `seed` changes the hash, which isn't meant to withstand an attacker.

### Several senders
Send `json.encode(plan.routing)` to each machine, so that every Router and Receiver has the same routing. Number the senders from 0, and have each keep one Router for the whole join. One that restarts with a new Router can take a worker over its forecast and your limit.

To route with no state, call `routing.route(side, key, turn)`, where `turn` is a random number or the record's position among those with its key and side. That leaves no summary, so it can't be used to find what's unmatched, and a limit doesn't cover it.

### Unmatched keys and records
A worker with only a tile can't tell whether a key has no partners, or they all went to other tiles. The summaries tell it, and can be sent as JSON. If you don't need what's unmatched, leave out the Receivers and the summaries. For an outer join, each worker emits its records whose key is in `keys_of_unmatched_records(side)`.

Both reports fail until every sender's summary has come. A summary may come twice. But one that differs from its sender's first is refused with `ConflictingSummaries`, and so is every report of that worker from then on.

A summary carries no join id, so **an old summary that comes alone isn't noticed.** It can hide an unmatched key, or invent one. It's up to you to keep joins apart, and to add a summary only after its sender's records.

## Limiting each worker's records
Even loads don't mean even memory, since records with no partners add little load. `plan.need` is the most records that any worker is sent, if the counts are right. To hold it down, give a `record_limit`, and say how many `senders` there will be, since several need spare room.

```stet
plan = skewjoin.plan(counts, 200, 1, record_limit: 600_000, senders: 10) catch :limit_too_low(least) {
  Log.line("each worker needs room for {least} records")
  return
}
```

If the plan without a limit doesn't fit, the planner lowers the default threshold, as far as 1 if it has to, and looks for the lowest peak that fits. A threshold that you give always stands, and can keep a flood of records on one worker.

**Close to the least limit, the peak can be many times higher,** so look at the forecast. A higher limit doesn't always give a lower peak, either. On one small join, raising the limit by under 1% more than tripled it. And if the counts are wrong, a worker may be sent more than the limit, since no record is ever dropped.

## Planning the same join again
New counts can move many keys for little gain. If your workers cache records, give the `earlier_routing`, straight from a plan or read from JSON.

```stet
next = skewjoin.plan(new_counts, 4, 2, earlier_routing: plan.routing)
if not next.kept_earlier_routing { Log.line("keys may have moved") }
```

The *fresh plan* is the one that you'd get without that setting. The earlier routing is kept instead if it has your workers and seed, fits any limit, and has a peak on the new counts that's at most 3% above the fresh plan's. If your limit is too low for any fresh plan, its peak doesn't matter. There are exceptions, which NOTES.md lists, such as a routing that would copy a key that's now light.

## Times and sizes
These figures are rough. The scripts in test/ run some of the same joins.

| The job | What it took |
|-|-|
| Planning a million keys for 1,000 workers | 0.1 s, or 10 s if the threshold makes them all heavy |
| Planning those keys with a limit | 0.1 to 2.5 s, or up to 6.5 s if it's too low for the default threshold |
| Planning those keys with an earlier routing | Up to twice as long as without, or 0.4 s if it has a million grids |
| Planning one key for a million workers | 1.7 s and 75 MB |
| Planning a million keys for a million workers | Usually 30 s and 600 MB, or up to 90 s with a limit, but over four minutes for 1,000,001 large, alike keys |
| Routing | 17 million records a second |
| Keeping the senders' summaries | 40 bytes on each worker for each short key in each summary |

## What's proved
The proofs are about calls that return, and assume that memory doesn't run out. They also stop at the network, so it's up to you to deliver every record once. The laws on whole joins start in proved.stet, and NOTES.md has the exact rules.

**Routing**
- Any left record and right record with the same key have exactly one worker in common, for every routing. Each record goes to at least one worker, only to workers that exist, and to none twice.
- A key that's below the plan's threshold, or missing from the counts, is never copied. A key with no grid goes to the worker that its hash gives.
- Apart from a limit that's too low, planning is refused exactly when the workers or the senders are outside 1 to 1,000,000, a setting is negative, or the join's total load doesn't fit in an Int.
- A plan has the threshold that you gave. If you gave none, a fresh plan has the default, unless a limit lowers it.

**The forecast and the need,** if the counts are exact
- When sender 0 sends everything, each worker gets exactly the predicted records, pairs and load. With several senders, a worker's records of one key are off by at most the number of senders on each side, and the copies are still exact.
- `peak_load_if_hashed` is the peak that hashing every key would really give. The forecast's peak is never above it, unless hashing doesn't fit your limit. That's checked on every call.
- No worker is sent more than the need, however the records are divided among the senders' Routers.

**The limit**
- The need is never above the limit. That's checked on every call, and the planner would panic if it were over.
- Every limit from the least up is planned, and every one from 0 to just below it is refused with that same number. It's never above the need of plain hashing, or of the fresh plan without a limit. With no threshold and no earlier routing, it's no higher than with a threshold of 1.
- If the fresh plan without a limit fits, it's also the fresh plan with that limit.

**An earlier routing**
- You get either that routing unchanged or exactly the fresh plan, and `kept_earlier_routing` says which. It's kept exactly when the section above and NOTES.md say so, and then has the threshold that NOTES.md gives.
- It never causes a refusal or raises the least limit. What's proved about routing, the forecast and the need holds for a kept plan too, on the new counts.

**Unmatched keys**
- If you follow the example's steps, each key that's on only one side is reported exactly once, and so is each of its records. Nothing else is reported. That holds for any routing, records and number of senders.
- Even if a record is lost or a summary is old, no two workers with the same routing report the same key or record.
- A Receiver refuses to report exactly when a summary is missing, or one of its senders has given two different ones. Which keys it reports doesn't depend on the order in which the senders' messages came.

## What's only tested
- Balance is only tested, including that a heavy key is cut at all, and how few copies that makes. The search is greedy. On the small joins tried, the peak is within a quarter of the best possible, and on Zipf-distributed keys it's within 5% of an even share. Other joins can be further off. If every key is just under the default threshold, the busiest of 1,000 workers can be 40% over an even share.
- Keys that are all heavy and alike are compared with the plain plan in rule 8 of NOTES.md, on joins of up to 200 keys and 60 workers, with and without a limit.
- On nine in ten of the small joins tried, the least limit and the peak within a limit are within 5% of the best possible. The worst can be far off.
- Senders with equal shares of a key put a tile off by at most 3 records on each side, on joins with up to 120 senders and workers. That grows slowly, to about 4 with 10,000 rows of tiles.
- Tests on small generated joins check that planning doesn't panic, that a threshold of 1 is only used when the default fails, that the order of counting doesn't matter, and that without a limit the senders affect only the need.
- Routings and summaries keep their JSON form and read back the same, and the hash agrees with the reference implementation of XXH64.
- Whole joins are compared with a nested loop, with right, wrong and missing counts, and with several senders taking turns.
