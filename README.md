# skewjoin
Plans how two keyed collections are divided among workers for a join, so that every matching pair meets once and no worker is swamped by a common key.

An ordinary key is hashed to one worker. A heavy key's grid of pairs is cut into tiles, each on a different worker. Its left records are copied along one row of tiles, and its right records down one column. Each worker then runs any ordinary join on what it was sent. The package does no input or output, so moving the records is up to you.

## Using it
Add it with `stet add DIR local/skewjoin`, where DIR is this folder. demo/main.stet is a whole join, which `stet run demo/main.stet` builds and runs.

```stet
import local/skewjoin { Counts, Router }

fn main() {
  var counts = Counts.new()
  counts.add(:left, "home", 1000)
  counts.add(:right, "home", 1000)

  plan = skewjoin.plan(counts, workers: 4, copy_cost: 2)
  Console.print("{plan.forecast.peak_load()}, not {plan.peak_load_if_hashed}")  // 253000, not 1006000

  // Send each record to all of the workers that its router names.
  var router = Router.new(plan.routing, sender: 0)
  Console.print("{router.route(:left, "home")}")  // [0, 1]
  Console.print("{router.route(:right, "home")}")  // [0, 2]
  Console.print("{router.route(:left, "a")}")  // [3]
}
```

- **Counts** may be estimates, or cover only the commonest keys. Wrong counts spoil the balance and the forecast, but not the join. Scale a sample's counts up to the whole. A key is any bytes or text.
- **Load** is measured in pairs. A worker's load is 1 for each pair that it finds, and 1 + `copy_cost` for each record that it's sent. The planner looks for the lowest load on the busiest worker.
- **A key is heavy** if its own load reaches `heavy_threshold`, which by default is 1/64 of an even share of the join. A heavy key is only cut if that helps. A lower threshold evens out more of the hash's bad luck, and makes a larger plan. `seed` changes the hash, which isn't meant to withstand an attacker.
- **`plan.forecast`** has each worker's records, pairs and load, and the number of extra copies on each side. With exact counts it's exact for sender 0 alone. Otherwise a tile can be off by a record on each side for each sender.
- **On several machines,** send each one `json.encode(plan.routing)`, and give each sender its own Router, numbered from 0. To route with no state, call `routing.route(side, key, turn)`, where `turn` is a random number or the record's position among those with its key and side.

## Unmatched keys
A worker that has only a tile can't tell whether a key has no partners, or they all went to other tiles. So for an outer join:
1. Each worker makes a `Receiver.new(routing, worker, senders)`, and calls `add_record(side, key)` for each record that arrives.
2. After its last record, each sender gives `router.finish()` to every worker. That's a Summary of the tiled keys that it saw, which can be sent as JSON. The worker passes it to `add_summary`, after that sender's records.
3. `unmatched_keys(side)` then lists the one-sided keys that this worker should report. To report records, emit those on that side whose key is in `keys_of_unmatched_records(side)`. Both fail if a sender's summary is missing.

## What's proved
- Any left record and right record with the same key have exactly one worker in common, whatever the counts were. Each record goes to at least one worker, only to workers that exist, and to none twice. That holds for every Routing, since each is checked as it's planned or read, and for every Router that uses it.
- A key that's below the threshold, or missing from the counts, is never copied.
- Planning is refused exactly when there are no workers, a setting is negative, or the join's total load doesn't fit in an Int.
- The forecast's peak load is never above `peak_load_if_hashed`. The planner compares the two on every call, and keeps plain hashing if it's as good.
- Only one worker can list a key as unmatched, and only one of those that got a record can be told to report it.

## What's only tested
- That every unmatched key and record is reported, and that no matched one is. Whole joins are compared with a nested loop, with right, wrong and missing counts, and several senders.
- That the forecast and `peak_load_if_hashed` are what really happens.
- Balance. The search is greedy, and needn't find the best plan. On the small joins tried, it's within a quarter of an exhaustive search, and on Zipf-distributed keys within 5% of an even share.
- That planning never panics, that the order of counting doesn't matter, and that JSON reads back the same.

test/large.stet plans a million keys for a thousand workers in about 0.1 s, and routes about 17 million records a second.
